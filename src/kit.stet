// Chooses weights from those that the engineer has.
part proofs/kit

import bitset { BitSet }
import ./design { Ballast, Grams, Weight, decisive }

// `counts` says how many to take of each of the kit's weights.
pub data Load { counts: List<Int>, grams: Ballast }

pub spec fn Load.is_made_of(self, weights: [Weight]) -> Bool {
  is_in_stock(weights, @counts) and @grams.units == hundredths(weights, @counts, weights.size)
}

spec fn is_in_stock(weights: [Weight], counts: [Int]) -> Bool {
  counts.size == weights.size and every i in 0..weights.size { 0 <= counts[i] <= weights[i].count }
}

// What these counts of the first few kinds weigh.
spec fn hundredths(weights: [Weight], counts: [Int], kinds: Int) -> Int {
  require 0 <= kinds <= weights.size, kinds <= counts.size

  if kinds == 0 { return 0 }
  hundredths(weights, counts, kinds - 1) + counts[kinds - 1] * weights[kinds - 1].grams.units
}

// Some pieces of one weight, which are taken or left together.
data Bundle { kind: Size, pieces: Size, steps: Size }

// Splits each weight's stock into bundles of 1, 2, 4 and so on, of which any count can be made.
fn bundles_of(weights: [Weight], step: Int) -> List<Bundle> {
  require step > 0
  proved require divides_all(step, weights)

  claim every bundle in result { is_bundle_of(weights, step, bundle) }
  claim every kind in 0..weights.size { pieces_of(result, kind) == weights[kind].count }
  claim every load: Load {
    if is_in_stock(weights, load.counts) {
      can_make(result, steps_of(weights, step, load.counts, weights.size))
    }
  }

  var bundles = List<Bundle>()
  for kind, weight in weights {
    invariant every bundle in bundles { is_bundle_of(weights, step, bundle) }
    invariant every i in 0..weights.size {
      pieces_of(bundles, i) == if i < kind { weights[i].count } else { 0 }
    }

    // The bundles so far can make any choice from the kinds so far.
    invariant every load: Load {
      if is_in_stock(weights, load.counts) {
        can_make(bundles, steps_of(weights, step, load.counts, kind))
      }
    }

    spec earlier = bundles
    steps = weight.grams.units / step
    prove steps >= 1 and steps * step == weight.grams.units
    var left: Size = weight.count, wanted: Size = 1
    while left > 0 {
      invariant left <= weight.count and (left == 0 or wanted == weight.count - left + 1)
      invariant every i in 0..weights.size {
        pieces_of(bundles, i)
          == pieces_of(earlier, i) + if i == kind { weight.count - left } else { 0 }
      }

      invariant every load: Load {
        if is_in_stock(weights, load.counts) {
          can_add(bundles, steps_of(weights, step, load.counts, kind), steps, weight.count - left)
        }
      }

      decreases left

      pieces = min(wanted, left)
      bundle = Bundle { kind, pieces, steps: pieces * steps }
      prove every load: Load {
        if is_in_stock(weights, load.counts) {
          can_add(
            bundles + [bundle],
            steps_of(weights, step, load.counts, kind),
            steps,
            weight.count - left + pieces,
          )
        }
      } by {
        bundle_adds(
          bundles,
          bundle,
          steps_of(weights, step, load.counts, kind),
          steps,
          weight.count - left,
        )
      }

      bundles.push(bundle)
      (left, wanted) = (left - pieces, wanted * 2)
    }

    prove every load: Load {
      if is_in_stock(weights, load.counts) {
        can_make(bundles, steps_of(weights, step, load.counts, kind + 1))
      }
    } by {
      can_add_some(
        bundles,
        steps_of(weights, step, load.counts, kind),
        steps,
        weight.count,
        load.counts[kind],
      )
    }
  }

  bundles
}

const no_way: u32 = 1 << 31

// A knapsack table, with an entry for each multiple of the weights' common step.
data Sums {
  fewest_pieces: List<u32>,  // `no_way` if the sum can't be made
  improved: List<BitSet>,    // for each bundle, the sums that it made with fewer pieces than before
}

fn sums_up_to(bundles: [Bundle], max_steps: Size) -> Sums {
  proved require max_steps < no_way
  proved require every bundle in bundles { 1 <= bundle.pieces <= min(bundle.steps, 1_000_000) }

  claim result.fewest_pieces.size == max_steps + 1 and result.improved.size == bundles.size
  claim every sum in 0..max_steps + 1 { is_entry(bundles, sum, result.fewest_pieces[sum]) }
  claim every i in 0..bundles.size {
    shows_the_way(bundles[..i], bundles[i], result.improved[i], max_steps)
  }

  var fewest_pieces = List.filled(max_steps + 1, no_way), improved = List<BitSet>()
  fewest_pieces[0] = 0
  for done, bundle in bundles {
    invariant every sum in 0..max_steps + 1 { is_entry(bundles[..done], sum, fewest_pieces[sum]) }

    var sums = BitSet.new()
    spec before = fewest_pieces
    for sum in reverse bundle.steps..max_steps + 1 {
      invariant every i in 0..max_steps + 1 {
        if i >= sum and i >= bundle.steps and before[i - bundle.steps] + bundle.pieces < before[i] {
          sums.has(i) and fewest_pieces[i] == before[i - bundle.steps] + bundle.pieces
        } else {
          not sums.has(i) and fewest_pieces[i] == before[i]
        }
      }

      pieces = fewest_pieces[sum - bundle.steps] + u32(bundle.pieces)
      if pieces < fewest_pieces[sum] {
        fewest_pieces[sum] = pieces
        sums.add(sum)
      }
    }

    improved.push(sums)
  }

  Sums { fewest_pieces, improved }
}

// Returns the load that's nearest the middle of `low` and `high`, of those that weigh no more than
// `high`. So it's at least `low` if any of them is, and otherwise it's the heaviest of them. A tie
// goes to the lighter load, and then to the one with fewer pieces.
pub fn choose(weights: [Weight], low: Ballast, high: Ballast) -> Load {
  require high >= 0

  claim never panics
  claim terminates
  claim result.is_made_of(weights) and 0 <= result.grams <= high
  claim every other: Load {
    if other.is_made_of(weights) and other.grams <= high {
      is_no_further(result.grams.units, other.grams.units, low.units + high.units)
    }
  }

  // What the engineer relies on, whatever the rule for choosing is.
  claim every other: Load {
    if other.is_made_of(weights) and other.grams <= high { result.grams >= min(other.grams, low) }
  }

  step = common_step(weights)
  bundles = bundles_of(weights, step)
  max_steps = min(total_hundredths(weights), high.units) / step
  sums = sums_up_to(bundles, max_steps)
  best = nearest_sum(sums.fewest_pieces, step, low.units + high.units)
  prove every other: Load {
    if other.is_made_of(weights) and other.grams <= high {
      is_no_further(best * step, other.grams.units, low.units + high.units)
    }
  } by {
    steps_add_up(weights, step, other.counts, weights.size)
  }

  Load { counts: counts_for(weights, step, bundles, sums, best), grams: Grams.units(best * step) }
}

// The most hundredths of a gram that every weight is a multiple of.
fn common_step(weights: [Weight]) -> Int {
  claim 1 <= result <= decisive.units and divides_all(result, weights)

  var step = 0
  for done, weight in weights {
    invariant if done > 0 { step > 0 and divides_all(step, weights[..done]) }

    step = step.gcd(weight.grams.units)
  }

  max(step, 1)  // There may be no weights.
}

// What all the weights come to, or the most that a ballast can be if that's less.
fn total_hundredths(weights: [Weight]) -> Int {
  claim 0 <= result <= decisive.units
  claim every load: Load {
    if is_in_stock(weights, load.counts) {
      min(hundredths(weights, load.counts, weights.size), decisive.units) <= result
    }
  }

  var total = 0
  for weight in weights {
    total = min(total + weight.grams.units * weight.count, decisive.units)
  }

  total
}

// Follows the table back from a sum, to the weights that make it.
fn counts_for(weights: [Weight], step: Int, bundles: [Bundle], sums: Sums, sum: Size) -> List<Int> {
  proved require every bundle in bundles { is_bundle_of(weights, step, bundle) }
  proved require every kind in 0..weights.size { pieces_of(bundles, kind) == weights[kind].count }
  proved require can_make(bundles, sum)
    and sum < sums.fewest_pieces.size
    and sums.improved.size == bundles.size
  proved require every i in 0..bundles.size {
    shows_the_way(bundles[..i], bundles[i], sums.improved[i], sums.fewest_pieces.size - 1)
  }

  claim is_in_stock(weights, result) and hundredths(weights, result, weights.size) == sum * step

  var counts = List.filled(weights.size, 0), left: Int = sum
  for i, bundle in reverse bundles {
    invariant 0 <= left <= sum and can_make(bundles[..i], left) and counts.size == weights.size
    invariant hundredths(weights, counts, weights.size) == (sum - left) * step
    invariant every kind in 0..weights.size {
      0 <= counts[kind] <= weights[kind].count - pieces_of(bundles[..i], kind)
    }

    if sums.improved[i].has(left) {
      spec before = counts
      counts[bundle.kind] += bundle.pieces
      left -= bundle.steps
      proof one_count_changes(weights, before, counts, bundle.kind, weights.size)
    }
  }

  counts
}

// The aim is doubled, since it may lie halfway between two hundredths of a gram.
fn nearest_sum(fewest_pieces: [u32], step: Int, twice_aim: Int) -> Size {
  proved require fewest_pieces.size > 0 and fewest_pieces[0] != no_way and step > 0

  claim result < fewest_pieces.size and fewest_pieces[result] != no_way
  claim every sum, pieces in fewest_pieces {
    if pieces != no_way { is_no_further(result * step, sum * step, twice_aim) }
  }

  var best: Size = 0
  for sum, pieces in fewest_pieces {
    invariant best <= sum and best < fewest_pieces.size and fewest_pieces[best] != no_way

    if pieces != no_way
        and (2 * sum * step - twice_aim).abs() < (2 * best * step - twice_aim).abs() {
      best = sum
    }
  }

  best
}

// Whether `a` is nearer the aim than `b`, or as near and no heavier.
spec fn is_no_further(a: Int, b: Int, twice_aim: Int) -> Bool {
  (from_a, from_b) =
    (max(2 * a - twice_aim, twice_aim - 2 * a), max(2 * b - twice_aim, twice_aim - 2 * b))
  from_a < from_b or from_a == from_b and a <= b
}
