// Why the knapsack table has every sum that the weights can make, and no other.
part of kit

spec fn divides_all(step: Int, weights: [Weight]) -> Bool {
  step > 0 and every weight in weights { weight.grams.units % step == 0 }
}

// Like `hundredths`, but in steps.
spec fn steps_of(weights: [Weight], step: Int, counts: [Int], kinds: Int) -> Int {
  require 0 <= kinds <= weights.size, kinds <= counts.size, step > 0

  if kinds == 0 { return 0 }
  steps_of(weights, step, counts, kinds - 1)
    + counts[kinds - 1] * (weights[kinds - 1].grams.units / step)
}

spec fn is_bundle_of(weights: [Weight], step: Int, bundle: Bundle) -> Bool {
  bundle.kind < weights.size
    and 1 <= bundle.pieces <= min(bundle.steps, 1_000_000)
    and bundle.steps * step == bundle.pieces * weights[bundle.kind].grams.units
}

spec fn pieces_of(bundles: [Bundle], kind: Int) -> Int {
  claim result >= 0

  last = bundles.last() else return 0
  pieces_of(bundles[..bundles.size - 1], kind) + if last.kind == kind { last.pieces } else { 0 }
}

// Whether some of the bundles add up to `sum`.
spec fn can_make(bundles: [Bundle], sum: Int) -> Bool {
  claim if result { sum >= 0 }
  claim if sum == 0 { result }

  last = bundles.last() else return sum == 0
  earlier = bundles[..bundles.size - 1]
  can_make(earlier, sum) or can_make(earlier, sum - last.steps)
}

// Whether they can make `sum` with any number of pieces added to it, up to `most`.
spec fn can_add(bundles: [Bundle], sum: Int, steps: Int, most: Int) -> Bool {
  every pieces in 0..most + 1 { can_make(bundles, sum + pieces * steps) }
}

// Each piece is at least a step, so a count of pieces is never mistaken for `no_way`.
spec fn is_entry(bundles: [Bundle], sum: Int, pieces: Int) -> Bool {
  if can_make(bundles, sum) { pieces <= sum } else { pieces == no_way }
}

// Taking the bundle just when `improved` says to leaves a sum that the earlier ones can make.
spec fn shows_the_way(earlier: [Bundle], bundle: Bundle, improved: BitSet, max_steps: Int) -> Bool {
  every sum in 0..max_steps + 1 {
    if improved.has(sum) {
      can_make(earlier, sum - bundle.steps)
    } else {
      can_make(earlier, sum) or not can_make(earlier, sum - bundle.steps)
    }
  }
}

proof fn can_add_some(bundles: [Bundle], sum: Int, steps: Int, most: Int, pieces: Int) {
  require can_add(bundles, sum, steps, most), 0 <= pieces <= most

  claim can_make(bundles, sum + pieces * steps)
}

// A bundle leaves no gap if it's at most one piece more than all that came before.
proof fn bundle_adds(bundles: [Bundle], bundle: Bundle, sum: Int, steps: Int, most: Int) {
  require can_add(bundles, sum, steps, most)
  require bundle.pieces <= most + 1, bundle.steps == bundle.pieces * steps

  claim can_add(bundles + [bundle], sum, steps, most + bundle.pieces)

  prove every pieces in 0..most + bundle.pieces + 1 {
    can_make(bundles + [bundle], sum + pieces * steps)
  } by {
    if pieces > most {
      prove can_make(bundles, sum + (pieces - bundle.pieces) * steps)
    }
  }
}

proof fn steps_add_up(weights: [Weight], step: Int, counts: [Int], kinds: Int) {
  require divides_all(step, weights), is_in_stock(weights, counts), 0 <= kinds <= weights.size

  claim steps_of(weights, step, counts, kinds) * step == hundredths(weights, counts, kinds)
  claim steps_of(weights, step, counts, kinds) >= 0

  if kinds > 0 { steps_add_up(weights, step, counts, kinds - 1) }
}

proof fn one_count_changes(weights: [Weight], before: [Int], after: [Int], kind: Int, kinds: Int) {
  require before.size == weights.size, after.size == weights.size
  require 0 <= kind < weights.size, 0 <= kinds <= weights.size
  require every i in 0..weights.size { i == kind or after[i] == before[i] }

  claim hundredths(weights, after, kinds)
    == hundredths(weights, before, kinds)
      + if kind < kinds { (after[kind] - before[kind]) * weights[kind].grams.units } else { 0 }

  if kinds > 0 { one_count_changes(weights, before, after, kind, kinds - 1) }
}
