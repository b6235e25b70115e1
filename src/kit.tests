import random

fn weight(grams: Grams, count: Int) -> Weight { Weight { grams, count } }

// Every choice of weights, as its grams and its number of pieces.
fn every_load(weights: [Weight]) -> List<(Grams, Int)> {
  var loads: List<(Grams, Int)> = [(0, 0)]
  for each in weights {
    loads = loads.flat_map(
      ((grams, pieces)) => List.filled_by(each.count + 1, n => (grams + each.grams * n, pieces + n))
    )
  }

  loads
}

test "finds a sum that taking the largest weight first would miss" {
  expect choose([weight(50, 1), weight(30, 2)], 59, 61) == Load { counts: [0, 2], grams: 60 }
}

test "hundredths add up exactly" {
  expect choose([weight(0.1, 9), weight(0.2, 1)], 0.3, 0.3) == Load { counts: [1, 1], grams: 0.3 }
}

test "a tie goes to the lighter load" { expect choose([weight(10, 9)], 20, 50).grams == 30 }

test "never goes over, however near the next load is" {
  expect choose([weight(100, 9)], 190, 199.99).grams == 100
}

test "an empty kit makes an empty load" {
  expect choose([], 5, 9) == Load { counts: [], grams: 0 }
  expect choose([weight(6, 0)], 5, 9) == Load { counts: [0], grams: 0 }
}

test "a large stock isn't searched beyond the limit" {
  expect choose([weight(1_000_000, 1_000_000), weight(0.01, 1_000_000)], 9, 11).counts == [0, 1000]
}

test "the claims refuse a wrong sum, a weight that isn't in stock, and a missing count" {
  weights = [weight(5, 2), weight(1, 1)]
  claim Load { counts: [2, 1], grams: 11 }.is_made_of(weights)
  claim not Load { counts: [2, 1], grams: 11.01 }.is_made_of(weights)
  claim not Load { counts: [1, 2], grams: 7 }.is_made_of(weights)
  claim not Load { counts: [1, -1], grams: 4 }.is_made_of(weights)
  claim not Load { counts: [2], grams: 10 }.is_made_of(weights)
}

test "agrees with trying every choice of weights" (seed: u64) {
  var rng = random.new(seed), weights = List<Weight>()
  unit = rng.between(1, 4)
  for _ in 0..rng.below(5) {
    weights.push(weight(Grams.units(unit * rng.between(1, 90)), rng.below(7)))
  }

  (low, high) = (Grams.units(rng.between(-300, 900)), Grams.units(rng.below(900)))

  load = choose(weights, low, high)
  allowed = every_load(weights).filter(((grams, _)) => grams <= high)
  best = allowed.min_by(((grams, pieces)) => ((grams * 2 - low - high).abs(), grams, pieces))
  expect best == (load.grams, load.counts.sum())

  // What the engineer relies on, whatever the rule for choosing is.
  if allowed.any(((grams, _)) => grams >= low) {
    expect load.grams >= low
  } else {
    expect allowed.all(((grams, _)) => grams <= load.grams)
  }
}

test "the widest range and the largest stock don't overflow" {
  weights = [weight(1_000_000, 1_000_000), weight(500_000, 1_000_000)]
  expect choose(weights, decisive, decisive) == Load { counts: [10, 0], grams: decisive }
  expect choose(weights, -decisive, decisive).grams == 0
}
