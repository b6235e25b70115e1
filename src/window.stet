// Finds the range of ballast that works in each profile, whatever weights there are.
//
// More ballast never makes a dive shallower, and is never safer. So each lane
// can close in on the two edges of its own profile's range.
import ./column { Level, Row, Table, lane_of, lanes }
import ./design { Ballast, Design, Grams, decisive }
import ./drift { Drift }
import ./forces
import ./layers { Layer, is_water_of }
import ./model { craft }
import ./probe

// Either edge is negative if mass has to come out of the hull. If `lightest` is above `heaviest`,
// no ballast does both jobs.
pub data Window {
  lightest: Ballast,  // that reaches the target, or the end of a short profile
  heaviest: Ballast,  // that's safe
}

pub spec fn Window.is_right(self, float: Design, water: [Layer]) -> Bool {
  model.is_lightest(float, water, @lightest) and model.is_heaviest(float, water, @heaviest)
}

// A guess needn't be inside its bracket. This range only rules out overflow.
type Guess = Grams where -100_000_000 <= it <= 100_000_000

// Two ballasts with an edge between them.
data Bracket { guess: Guess, light: Ballast = -decisive, heavy: Ballast = decisive }

fn Bracket.is_closed(self) -> Bool { @heavy - @light <= 0.01 }

// A poor estimate just costs time, so any will do.
fn grams_of(estimate: F32) -> Ballast {
  Grams.units(
    (F64(estimate) * 100.0).round_half_even().to_int_clamped(-decisive.units, decisive.units)
  )
}

// Tries the guess, then steps away from it twice as far each time, and then bisects.
fn Bracket.next_try(self) -> Grams {
  middle = (@light + @heavy).div(2, :down)
  if @guess <= @light {
    min(@light + max(@light - @guess, 0.01), middle)
  } else if @guess >= @heavy {
    max(@heavy - max(@guess - @heavy, 0.01), middle)
  } else {
    @guess
  }
}

fn Bracket.narrow(edit self, tried: Grams, is_past_edge: Bool) {
  if not (@light < tried < @heavy) { return }
  if is_past_edge { @heavy = tried } else { @light = tried }
}

spec fn are_around_edges(
  float: Design,
  water: [Layer],
  reaching: Bracket,
  sticking: Bracket,
) -> Bool {
  not craft(float, reaching.light).reaches(water)
    and craft(float, reaching.heavy).reaches(water)
    and craft(float, sticking.light).is_safe(water)
    and not craft(float, sticking.heavy).is_safe(water)
}

// Returns a window for each lane, as if there were only these levels.
fn search_levels(float: Design, levels: [Level]) -> List<Window> {
  proved require column.is_plausible(levels)
  claim result.size == lanes
    and every k in 0..lanes { result[k].is_right(float, lane_of(levels, k)) }

  (lightest, heaviest) = probe.estimate_edges(float, levels)
  var reaching = lightest.map(guess => Bracket { guess: grams_of(guess) })
  var sticking = heaviest.map(guess => Bracket { guess: grams_of(guess) })
  prove every k in 0..lanes {
    are_around_edges(float, lane_of(levels, k), reaching[k], sticking[k])
  } by {
    model.decisive_is_enough(float, lane_of(levels, k))
  }

  while not (reaching.all(each => each.is_closed()) and sticking.all(each => each.is_closed())) {
    invariant every k in 0..lanes {
      are_around_edges(float, lane_of(levels, k), reaching[k], sticking[k])
    }

    var to_reach: [Ballast; lanes] = [0; lanes], to_be_safe: [Ballast; lanes] = [0; lanes]
    for k in 0..lanes {
      (to_reach[k], to_be_safe[k]) = (reaching[k].next_try(), sticking[k].next_try())
    }

    found = probe.verdicts(float, levels, to_reach, to_be_safe)
    for k in 0..lanes {
      reaching[k].narrow(to_reach[k], forces.has(found.reaches, k))
      sticking[k].narrow(to_be_safe[k], not forces.has(found.safe, k))
    }
  }

  prove every k in 0..lanes {
    Window { lightest: reaching[k].heavy, heaviest: sticking[k].light }.is_right(
      float,
      lane_of(levels, k),
    )
  } by {
    model.lightest_is_between(float, lane_of(levels, k), reaching[k].light, reaching[k].heavy)
    model.heaviest_is_between(float, lane_of(levels, k), sticking[k].light, sticking[k].heavy)
  }

  List.filled_by(lanes, k => Window { lightest: reaching[k].heavy, heaviest: sticking[k].light })
}

// A first estimate of the edges only looks at one level in this many.
const stride = 64

// Returns a window for each lane.
//
// Only a few levels come near to stopping a float, so it searches those that matter between two
// ballasts. If a window's edges turn out to be between them, it's the window of the whole table.
pub fn search_group(float: Design, levels: [Level]) -> List<Window> {
  proved require column.is_plausible(levels)
  claim never panics
  claim result.size == lanes
    and every k in 0..lanes { result[k].is_right(float, lane_of(levels, k)) }

  // The estimates skip levels, so they miss some of the water that stops a float. That makes
  // `least` too low and `most` too high, which is the right way round for a range.
  //
  // But a soft hull may only be safe while denser water keeps it from sinking. Missing some of that
  // makes `most` too low as well. Such a hull's limit is mostly below `least`, so the range goes up
  // to the larger of the two.
  (lightest, heaviest) = probe.estimate_edges(float, levels, stride)
  var light: [Ballast; lanes] = [0; lanes], heavy: [Ballast; lanes] = [0; lanes]
  for k in 0..lanes {
    (least, most) = (grams_of(lightest[k]), grams_of(heaviest[k]))
    (light[k], heavy[k]) = (below(min(least, most)), above(max(least, most)))
  }

  // If an edge is outside the range, the true one is between it and the range. So once the range
  // has been widened to take it in, a second try is enough. That isn't proved, which is why the
  // whole table is still searched if both fail.
  for _ in 0..2 {
    risky = probe.risky_levels(float, levels, light, heavy)
    windows = search_levels(float, risky)
    if (every k in 0..lanes { windows[k].is_between(light[k], heavy[k]) }) {
      prove every k in 0..lanes { windows[k].is_right(float, lane_of(levels, k)) } by {
        model.edges_are_alike(
          float,
          lane_of(risky, k),
          lane_of(levels, k),
          light[k],
          heavy[k],
          windows[k].lightest,
          windows[k].heaviest,
        )
      }

      return windows
    }

    for k, window in windows {
      light[k] = min(light[k], below(min(window.lightest, window.heaviest)))
      heavy[k] = max(heavy[k], above(window.heaviest))
    }
  }

  search_levels(float, levels)
}

// `lightest` may be above `heavy`, since more ballast can't stop a float from sinking.
fn Window.is_between(self, light: Grams, heavy: Grams) -> Bool {
  light < @lightest and light <= @heaviest < heavy
}

// These leave room for an estimate's error.
fn below(grams: Ballast) -> Ballast { (grams - leeway(grams)).clamp(-decisive, decisive) }

fn above(grams: Ballast) -> Ballast { (grams + leeway(grams)).clamp(-decisive, decisive) }

fn leeway(grams: Ballast) -> Grams { grams.abs().div(1_000_000, :down) + 0.03 }

pub spec fn Window.is_of(self, float: Design, drift: Drift, index: Size) -> Bool {
  any water: List<Layer> {
    is_water_of(float, drift, index, water) and @is_right(float, water)
  }
}

// Returns a window for each of the profiles that have these indexes.
pub fn search(float: Design, drift: Drift, indexes: [Size]) -> List<Window> {
  claim result.size == indexes.size
  claim every i in 0..indexes.size { result[i].is_of(float, drift, indexes[i]) }

  var windows = List.filled(indexes.size, Window { lightest: 0, heaviest: 0 })
  windows.parallel_chunks(column.batch_size(indexes.size), (first, edit batch) => {
    search_batch(float, drift, indexes[first..][..batch.size], edit batch)
  })

  windows
}

fn search_batch(float: Design, drift: Drift, indexes: [Size], edit windows: [Window]) {
  require windows.size == indexes.size

  claim every i in 0..indexes.size { windows[i].is_of(float, drift, indexes[i]) }

  var table = Table.new(float)
  order = column.flying_order(float, drift, indexes)
  for first in 0..order.size by lanes {
    // The profiles of earlier groups keep their own windows, and `order` leaves none out.
    invariant every i in order[..first] {
      i < indexes.size and windows[i].is_of(float, drift, indexes[i])
    }

    group = order[first..].first_items(lanes)
    table.fill(float, drift, group.map(i => indexes[i]))
    found = search_group(float, table.levels())
    for k, position in group {
      invariant every i in order[..first + k] {
        i < indexes.size and windows[i].is_of(float, drift, indexes[i])
      }

      proof is_of_its_profile(float, drift, indexes[position], lane_of(table.levels(), k), found[k])
      windows[position] = found[k]
    }
  }
}

proof fn is_of_its_profile(float: Design, drift: Drift, index: Size, lane: [Layer], found: Window) {
  require layers.is_plausible(lane), layers.can_fill_lane(float, drift, index, lane)
  require found.is_right(float, lane)

  claim found.is_of(float, drift, index)

  spec count = layers.count_in(float, drift, index)
  model.repeats_keep_the_edges(float, lane, count, found.lightest, found.heaviest)
}
