// Chooses weights from those that the engineer has.
import bitset { BitSet }
import ./design { Grams, Weight }

// `counts` says how many to take of each of the kit's weights.
pub data Load { counts: List<Int>, grams: Grams }

pub fn Load.is_made_of(self, weights: [Weight]) -> Bool {
  @counts.size == weights.size
    and every i in 0..weights.size { 0 <= @counts[i] <= weights[i].count }
    and @grams.units == List.filled_by(weights.size, i => @counts[i] * weights[i].grams.units).sum()
}

// Some pieces of one weight, which are taken or left together.
data Bundle { kind: Size, pieces: Size, steps: Size }

// Splits each weight's stock into bundles of 1, 2, 4 and so on, of which any count can be made.
fn bundles_of(weights: [Weight], step: Int) -> List<Bundle> {
  require step > 0

  var bundles = List<Bundle>()
  for kind, weight in weights {
    var left: Size = weight.count, wanted: Size = 1
    while left > 0 {
      pieces = min(wanted, left)
      bundles.push(Bundle { kind, pieces, steps: pieces * (weight.grams.units / step) })
      (left, wanted) = (left - pieces, wanted * 2)
    }
  }

  bundles
}

const no_way: u32 = 1 << 31

// A knapsack table, with an entry for each multiple of the weights' common step.
data Sums {
  fewest_pieces: List<u32>,  // `no_way` if the sum can't be made
  improved: List<BitSet>,    // for each bundle, the sums that it made with fewer pieces than before
}

fn sums_up_to(bundles: [Bundle], max_steps: Size) -> Sums {
  var fewest_pieces = List.filled(max_steps + 1, no_way), improved = List<BitSet>()
  fewest_pieces[0] = 0
  for bundle in bundles {
    var sums = BitSet.new()
    for sum in reverse bundle.steps..max_steps + 1 {
      pieces = fewest_pieces[sum - bundle.steps] + u32(bundle.pieces)
      if pieces < fewest_pieces[sum] {
        fewest_pieces[sum] = pieces
        sums.add(sum)
      }
    }

    improved.push(sums)
  }

  Sums { fewest_pieces, improved }
}

// Returns the load that's nearest the middle of `low` and `high`, of those that weigh no more than
// `high`. So it's at least `low` if any of them is, and otherwise it's the heaviest of them. A tie
// goes to the lighter load, and then to the one with fewer pieces.
pub fn choose(weights: [Weight], low: Grams, high: Grams) -> Load {
  require high >= 0

  claim result.is_made_of(weights) and result.grams <= high

  var step = 0, total: i128 = 0
  for weight in weights {
    step = step.gcd(weight.grams.units)
    total += weight.grams.units * weight.count
  }

  step = max(step, 1)  // There may be no weights.
  bundles = bundles_of(weights, step)
  sums = sums_up_to(bundles, Int(min(total, high.units)) / step)

  best = nearest_sum(sums.fewest_pieces, step, low.units + high.units)

  var counts = List.filled(weights.size, 0), left = best
  for i, bundle in reverse bundles {
    if sums.improved[i].has(left) {
      counts[bundle.kind] += bundle.pieces
      left -= bundle.steps
    }
  }

  load = Load { counts, grams: Grams.units(best * step) }
  if not load.is_made_of(weights) or load.grams > high { panic("the weights don't add up") }
  load
}

// The aim is doubled, since it may lie halfway between two hundredths of a gram.
fn nearest_sum(fewest_pieces: [u32], step: Int, twice_aim: Int) -> Size {
  var best: Size = 0
  for sum, pieces in fewest_pieces {
    if pieces != no_way
        and (2 * sum * step - twice_aim).abs() < (2 * best * step - twice_aim).abs() {
      best = sum
    }
  }

  best
}
