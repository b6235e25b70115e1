// One cycle of a float: descent, parking, any second descent, ascent and transmission. Each SIMD
// lane flies one ballast in one profile. plain.tests states the same model one dive at a time.
//
// The lanes step through pressure and not through time. So they all read the same level at once,
// with no gathers, and no step can jump over a layer of light water that's a decibar thick.
import masks
import ./column { Level, Row, lane_of, lanes }
import ./design { Ballast, Bladder, Design }
import ./forces {
  Controls, Lanes, Loads, all_lanes, can_rise, can_sink, can_sink_if_heavier, craft_in, has,
  is_in_range, neutral_oil, neutrals_are_in_range, set_up,
}
import ./layers { Layer }
import ./model { Craft, craft }

const joules_per_cm3_dbar = 0.01

pub data Dive {
  parked_dbar: Int,
  deepest_dbar: Int,
  // If this is false, the other figures stop where the float got stuck.
  surfaces: Bool,
  // It could also rise from where it would have stopped if it were heavier by its reserve.
  is_safe: Bool,
  // The oil only falls on the way down and only rises otherwise, so these cover the whole cycle.
  least_oil_cm3: F32,  // in either descent
  parked_oil_cm3: F32,
  final_oil_cm3: F32,
  descent_s: F64,  // for both descents
  ascent_s: F64,
  pump_j: F64,
  cycle_j: F64,
}

// A descent's first level, and the oil that it comes to it with.
data Start { dbar: Size, oil: Row }

data Descent {
  levels_passed: [u32; lanes],
  oil: Row,
  pace: Row,  // the sum over those levels
}

data Ascent {
  stuck: Lanes,
  safe: Lanes,
  oil: Row,
  pace: Row,
  oil_dbar: Row,  // the sum of each cm³ pumped, times the pressure against it
}

// Each lane's speed, up to a factor that's the same for all of them. The time to cross the decibar
// above a level, up to another, is its specific volume over this, which is called its pace. The
// surface has no decibar above it, and so no pace.
data Speeds { excess_oil: Row, roots: Row }

inline fn root_of(excess_oil: F32, stall_oil: F32) -> F32 {
  (if excess_oil > stall_oil { excess_oil } else { stall_oil }).sqrt()
}

spec fn Speeds.are_for(self, excess_oil: Row, stall_oil: F32) -> Bool {
  every k in 0..lanes { identical(@roots[k], root_of(excess_oil[k], stall_oil)) }
}

inline fn Speeds.at_rest(stall_oil: F32) -> Speeds {
  claim result.are_for(result.excess_oil, stall_oil)

  Speeds { excess_oil: [0.0; lanes], roots: [root_of(0.0, stall_oil); lanes] }
}

// At most levels every lane is holding the mission's speed, so the slow square root is skipped.
inline fn Speeds.set(edit self, excess_oil: Row, stall_oil: F32) {
  proved require stall_oil > 0.0 and @are_for(@excess_oil, stall_oil)
  claim @are_for(excess_oil, stall_oil) and @are_for(@excess_oil, stall_oil)

  if masks.bitmask_x16(k => excess_oil[k] == @excess_oil[k]) == all_lanes { return }

  for k in 0..lanes {
    @excess_oil[k] = excess_oil[k]
    @roots[k] = root_of(excess_oil[k], stall_oil)
  }
}

spec fn holds(bladder: Bladder, oil: F32) -> Bool { bladder.min_cm3 <= oil <= bladder.max_cm3 }

// The valve: moves the oil down toward `wanted`, as far as the bladder allows.
inline fn drained(oil: F32, wanted: F32, bladder: Bladder) -> F32 {
  proved require holds(bladder, oil)
  claim holds(bladder, result) and result <= oil

  allowed = if wanted > bladder.min_cm3 { wanted } else { bladder.min_cm3 }
  if allowed < oil { allowed } else { oil }
}

// The pump: moves the oil up toward `wanted`, as far as the bladder allows.
inline fn pumped(oil: F32, wanted: F32, bladder: Bladder) -> F32 {
  proved require holds(bladder, oil)
  claim holds(bladder, result) and result >= oil

  allowed = if wanted < bladder.max_cm3 { wanted } else { bladder.max_cm3 }
  if allowed > oil { allowed } else { oil }
}

// What drives a lane down, and up. With the oil that it wanted, that's just `cruise_oil`, which may
// be too small beside the oil for a subtraction to give it back.
inline fn sinking_force(neutral: F32, oil: F32, cruise_oil: F32) -> F32 {
  if oil == neutral - cruise_oil { cruise_oil } else { neutral - oil }
}

inline fn rising_force(neutral: F32, oil: F32, cruise_oil: F32) -> F32 {
  if oil == neutral + cruise_oil { cruise_oil } else { oil - neutral }
}

// The model's descent and ascent in lane k, as far as the top of one of the levels.
spec fn descent_in(
  controls: Controls,
  levels: [Level],
  loads: Loads,
  start: Start,
  k: Int,
  index: Int,
) -> model.Descent {
  require 0 <= k < lanes, 0 <= index <= levels.size

  craft_in(controls, loads, k).descent(lane_of(levels, k), start.dbar, start.oil[k], index)
}

spec fn ascent_in(
  controls: Controls,
  levels: [Level],
  loads: Loads,
  start_oil: Row,
  k: Int,
  dbar: Int,
) -> model.Ascent {
  require 0 <= k < lanes, 0 <= dbar <= levels.size, 1 <= levels.size <= 10_001

  craft_in(controls, loads, k).ascent(lane_of(levels, k), start_oil[k], dbar)
}

spec fn Descent.is_right(
  self,
  controls: Controls,
  levels: [Level],
  loads: Loads,
  start: Start,
) -> Bool {
  every k in 0..lanes {
    @levels_passed[k] == craft_in(controls, loads, k).passed(lane_of(levels, k))
      and identical(
        model.Descent { oil: @oil[k], pace: @pace[k] },
        descent_in(controls, levels, loads, start, k, levels.size),
      )
  }
}

spec fn Ascent.is_right(
  self,
  controls: Controls,
  levels: [Level],
  loads: Loads,
  start_oil: Row,
) -> Bool {
  1 <= levels.size <= 10_001 and every k in 0..lanes {
    identical(
      model.Ascent {
        oil: @oil[k],
        pace: @pace[k],
        oil_dbar: @oil_dbar[k],
        is_stuck: has(@stuck, k),
      },
      ascent_in(controls, levels, loads, start_oil, k, 0),
    ) and has(@safe, k) == craft_in(controls, loads, k).is_safe(lane_of(levels, k))
  }
}

spec fn holds_all(bladder: Bladder, oil: Row) -> Bool {
  every k in 0..lanes { holds(bladder, oil[k]) }
}

simd fn descend(controls: Controls, levels: [Level], loads: Loads, start: Start) -> Descent {
  proved require is_in_range(controls, levels, loads), holds_all(controls.bladder, start.oil)
  claim holds_all(controls.bladder, result.oil)
  claim result.is_right(controls, levels, loads, start)

  bladder = controls.bladder
  var oil = start.oil, total_pace = [F32(0); lanes]
  var sinking = all_lanes
  var levels_passed = [u32(0); lanes]
  var speeds = Speeds.at_rest(controls.stall_oil)
  for index, level in levels {
    invariant every k in 0..lanes {
      levels_passed[k] == min(index, craft_in(controls, loads, k).passed(lane_of(levels, k)))
        and has(sinking, k) == (levels_passed[k] == index)
    }

    invariant every k in 0..lanes { holds(bladder, oil[k]) }
    invariant every k in 0..lanes {
      identical(
        model.Descent { oil: oil[k], pace: total_pace[k] },
        descent_in(controls, levels, loads, start, k, index),
      )
    }

    // A lane that has stopped has already emptied its bladder, so its oil needs no mask.
    prove every k in 0..lanes { has(sinking, k) or oil[k] == bladder.min_cm3 } by {
      model.stops_empty(
        craft_in(controls, loads, k),
        lane_of(levels, k),
        start.dbar,
        start.oil[k],
        index,
      )
    }

    var neutral = [F32(0); lanes], excess_oil = [F32(0); lanes]
    for k in 0..lanes {
      neutral[k] = neutral_oil(level, loads, k)
      oil[k] = drained(oil[k], neutral[k] - controls.cruise_oil, bladder)
    }

    sinking &= masks.bitmask_x16(k => can_sink(controls, neutral[k]))
    for k in 0..lanes {
      force = sinking_force(neutral[k], oil[k], controls.cruise_oil)
      excess_oil[k] = if has(sinking, k) { force } else { 0.0 }
    }

    speeds.set(excess_oil, controls.stall_oil)
    timed: Lanes = if start.dbar + index > 0 { sinking } else { 0 }
    for k in 0..lanes {
      pace = level.specific_volume[k] / speeds.roots[k]
      total_pace[k] = if has(timed, k) { total_pace[k] + pace } else { total_pace[k] }
      levels_passed[k] = if has(sinking, k) { levels_passed[k] +% 1 } else { levels_passed[k] }
    }
  }

  Descent { levels_passed, oil, pace: total_pace }
}

simd fn ascend(
  controls: Controls,
  levels: [Level],
  loads: Loads,
  deepest: [u32; lanes],
  start_oil: Row,
) -> Ascent {
  proved require is_in_range(controls, levels, loads), holds_all(controls.bladder, start_oil)
  proved require every k in 0..lanes {
    deepest[k] == craft_in(controls, loads, k).deepest_dbar(lane_of(levels, k))
  }

  claim every k in 0..lanes { start_oil[k] <= result.oil[k] <= controls.bladder.max_cm3 }
  claim result.is_right(controls, levels, loads, start_oil)

  bladder = controls.bladder
  var oil = start_oil, total_pace = [F32(0); lanes], oil_dbar = [F32(0); lanes]
  var stuck: Lanes = 0, trapped: Lanes = 0, speeds = Speeds.at_rest(controls.stall_oil)
  for dbar, level in reverse levels {
    invariant every k in 0..lanes {
      identical(
        model.Ascent {
          oil: oil[k],
          pace: total_pace[k],
          oil_dbar: oil_dbar[k],
          is_stuck: has(stuck, k),
        },
        ascent_in(controls, levels, loads, start_oil, k, dbar),
      )
    }

    invariant every k in 0..lanes { start_oil[k] <= oil[k] <= bladder.max_cm3 }
    invariant every k in 0..lanes {
      has(trapped, k) == craft_in(controls, loads, k).is_trapped_from(lane_of(levels, k), dbar)
    }

    rising = masks.bitmask_x16(k => u32.wrap(dbar) <= deepest[k]) & ~stuck
    oil_below = oil
    var neutral = [F32(0); lanes], excess_oil = [F32(0); lanes]
    for k in 0..lanes {
      neutral[k] = neutral_oil(level, loads, k)
      oil[k] = if has(rising, k) {
        pumped(oil[k], neutral[k] + controls.cruise_oil, bladder)
      } else {
        oil[k]
      }
    }

    for k in 0..lanes {
      work = oil_dbar[k] + (oil[k] - oil_below[k]) * F32(dbar)
      oil_dbar[k] = if has(rising, k) { work } else { oil_dbar[k] }
      force = rising_force(neutral[k], oil[k], controls.cruise_oil)
      excess_oil[k] = if has(rising, k) { force } else { 0.0 }
    }

    lifted = masks.bitmask_x16(k => can_rise(controls, neutral[k], level.specific_volume[k]))
    sinks_if_heavier =
      masks.bitmask_x16(k => can_sink_if_heavier(controls, neutral[k], level.specific_volume[k]))
    trapped = sinks_if_heavier & (trapped | ~lifted)
    if dbar == 0 { trapped |= ~lifted }

    moving = rising & lifted
    stuck |= rising ^ moving
    speeds.set(excess_oil, controls.stall_oil)
    timed: Lanes = if dbar > 0 { moving } else { 0 }
    for k in 0..lanes {
      pace = level.specific_volume[k] / speeds.roots[k]
      total_pace[k] = if has(timed, k) { total_pace[k] + pace } else { total_pace[k] }
    }
  }

  Ascent { stuck, safe: ~trapped, oil, pace: total_pace, oil_dbar }
}

// What `descend` returns if no lane stops, or none if one does. It takes fewer instructions, since
// it has no masks.
simd fn descend_freely(
  controls: Controls,
  levels: [Level],
  loads: Loads,
  start: Start,
) -> Descent? {
  require not levels.is_empty()

  proved require is_in_range(controls, levels, loads), holds_all(controls.bladder, start.oil)
  claim if result is some(descent) {
    descent.is_right(controls, levels, loads, start) and every k in 0..lanes {
      descent.levels_passed[k] == levels.size and holds(controls.bladder, descent.oil[k])
    }
  }

  // A float that stops mostly can't sink at the last level, and that's quick to see.
  proof neutrals_are_in_range(controls, levels, loads, levels.size - 1)
  var least_neutral = [F32(0); lanes]
  for k in 0..lanes {
    least_neutral[k] = neutral_oil(levels[levels.size - 1], loads, k)
  }

  if masks.bitmask_x16(k => can_sink(controls, least_neutral[k])) != all_lanes { return none }

  bladder = controls.bladder
  var oil = start.oil
  var total_pace = [F32(0); lanes]
  var speeds = Speeds.at_rest(controls.stall_oil)
  for index, level in levels {
    invariant every k in 0..lanes {
      -1e8 <= least_neutral[k] <= 1e8 and every i in 0..index {
        least_neutral[k] <= craft_in(controls, loads, k).neutral_oil(lane_of(levels, k)[i])
      }
    }

    invariant every k in 0..lanes { holds(bladder, oil[k]) }
    invariant every k in 0..lanes {
      if craft_in(controls, loads, k).reaches(lane_of(levels, k)) {
        identical(
          model.Descent { oil: oil[k], pace: total_pace[k] },
          descent_in(controls, levels, loads, start, k, index),
        )
      }
    }

    spec (least_above, oil_above) = (least_neutral, oil)
    proof neutrals_are_in_range(controls, levels, loads, index)
    var excess_oil = [F32(0); lanes]
    for k in 0..lanes {
      invariant every j in 0..lanes {
        if j < k {
          -1e8 <= least_neutral[j] <= least_above[j]
            and least_neutral[j] <= neutral_oil(level, loads, j)
            and holds(bladder, oil[j])
            and identical(
              oil[j],
              drained(oil_above[j], neutral_oil(level, loads, j) - controls.cruise_oil, bladder),
            )
            and identical(
              excess_oil[j],
              sinking_force(neutral_oil(level, loads, j), oil[j], controls.cruise_oil),
            )
        } else {
          identical(least_neutral[j], least_above[j]) and identical(oil[j], oil_above[j])
        }
      }

      neutral = neutral_oil(level, loads, k)
      least_neutral[k] = if neutral < least_neutral[k] { neutral } else { least_neutral[k] }
      oil[k] = drained(oil[k], neutral - controls.cruise_oil, bladder)
      excess_oil[k] = sinking_force(neutral, oil[k], controls.cruise_oil)
    }

    speeds.set(excess_oil, controls.stall_oil)
    if start.dbar + index > 0 {
      for k in 0..lanes { total_pace[k] += level.specific_volume[k] / speeds.roots[k] }
    }
  }

  if masks.bitmask_x16(k => can_sink(controls, least_neutral[k])) != all_lanes { return none }
  prove every k in 0..lanes { craft_in(controls, loads, k).reaches(lane_of(levels, k)) } by {
    model.sinks_through_all(craft_in(controls, loads, k), lane_of(levels, k), least_neutral[k])
  }

  Descent { levels_passed: [u32(levels.size); lanes], oil, pace: total_pace }
}

// What `ascend` returns if every lane rises from the last level, or none if one may get stuck.
simd fn ascend_freely(
  controls: Controls,
  levels: [Level],
  loads: Loads,
  start_oil: Row,
) -> Ascent? {
  proved require is_in_range(controls, levels, loads), holds_all(controls.bladder, start_oil)
  proved require every k in 0..lanes { craft_in(controls, loads, k).reaches(lane_of(levels, k)) }
  claim if result is some(ascent) {
    ascent.is_right(controls, levels, loads, start_oil)
      and every k in 0..lanes { start_oil[k] <= ascent.oil[k] <= controls.bladder.max_cm3 }
  }

  bladder = controls.bladder
  var oil = start_oil
  var total_pace = [F32(0); lanes]
  var oil_dbar = [F32(0); lanes]
  var speeds = Speeds.at_rest(controls.stall_oil)
  var most_neutral = [-F32.infinity(); lanes]
  var most_volume = [F32(0); lanes]
  for dbar, level in reverse levels {
    invariant every k in 0..lanes {
      most_neutral[k] <= 1e8 and 0.0 <= most_volume[k] <= 1.1 and every i in dbar..levels.size {
        craft_in(controls, loads, k).neutral_oil(lane_of(levels, k)[i]) <= most_neutral[k]
          and lane_of(levels, k)[i].specific_volume <= most_volume[k]
      }
    }

    invariant every k in 0..lanes { start_oil[k] <= oil[k] <= bladder.max_cm3 }
    invariant every k in 0..lanes {
      if craft_in(controls, loads, k).surfaces(lane_of(levels, k)) {
        identical(
          model.Ascent { oil: oil[k], pace: total_pace[k], oil_dbar: oil_dbar[k], is_stuck: false },
          ascent_in(controls, levels, loads, start_oil, k, dbar),
        )
      }
    }

    spec (most_below, volume_below) = (most_neutral, most_volume)
    proof neutrals_are_in_range(controls, levels, loads, dbar)
    oil_below = oil
    var excess_oil = [F32(0); lanes]
    for k in 0..lanes {
      invariant every j in 0..lanes {
        if j < k {
          most_below[j] <= most_neutral[j] <= 1e8
            and neutral_oil(level, loads, j) <= most_neutral[j]
            and volume_below[j] <= most_volume[j] <= 1.1
            and level.specific_volume[j] <= most_volume[j]
            and start_oil[j] <= oil[j] <= bladder.max_cm3
            and identical(
              oil[j],
              pumped(oil_below[j], neutral_oil(level, loads, j) + controls.cruise_oil, bladder),
            )
            and identical(
              excess_oil[j],
              rising_force(neutral_oil(level, loads, j), oil[j], controls.cruise_oil),
            )
        } else {
          identical(most_neutral[j], most_below[j])
            and identical(most_volume[j], volume_below[j])
            and identical(oil[j], oil_below[j])
        }
      }

      (neutral, volume) = (neutral_oil(level, loads, k), level.specific_volume[k])
      most_neutral[k] = if neutral > most_neutral[k] { neutral } else { most_neutral[k] }
      most_volume[k] = if volume > most_volume[k] { volume } else { most_volume[k] }
      after = pumped(oil[k], neutral + controls.cruise_oil, bladder)
      oil[k] = after
      excess_oil[k] = rising_force(neutral, after, controls.cruise_oil)
    }

    for k in 0..lanes { oil_dbar[k] += (oil[k] - oil_below[k]) * F32(dbar) }

    speeds.set(excess_oil, controls.stall_oil)
    if dbar > 0 {
      for k in 0..lanes { total_pace[k] += level.specific_volume[k] / speeds.roots[k] }
    }
  }

  if masks.bitmask_x16(k => can_rise(controls, most_neutral[k], most_volume[k])) != all_lanes {
    return none
  }

  prove every k in 0..lanes { craft_in(controls, loads, k).surfaces(lane_of(levels, k)) } by {
    model.rises_through_all(
      craft_in(controls, loads, k),
      lane_of(levels, k),
      most_neutral[k],
      most_volume[k],
    )
  }

  Ascent { stuck: 0, safe: all_lanes, oil, pace: total_pace, oil_dbar }
}

fn sink(controls: Controls, levels: [Level], loads: Loads, start: Start) -> Descent {
  proved require is_in_range(controls, levels, loads), holds_all(controls.bladder, start.oil)
  claim holds_all(controls.bladder, result.oil) and result.is_right(controls, levels, loads, start)

  descend_freely(controls, levels, loads, start) else descend(controls, levels, loads, start)
}

// All that comes before the ascent.
data WayDown {
  parked: [u32; lanes],  // the level where it parks
  passed: [u32; lanes],  // the levels that it sinks through, in both descents
  first_oil: Row,
  parked_oil: Row,
  last_oil: Row,  // after any second descent
  first_pace: Row,
  second_pace: Row,
}

spec fn WayDown.is_right(self, k: Int, flier: Craft, water: [Layer], upper_size: Size) -> Bool {
  require 0 <= k < lanes, 1 <= upper_size <= water.size

  (upper, lower) = (water[..upper_size], water[upper_size..])
  @parked[k] == flier.deepest_dbar(upper)
    and @passed[k] == flier.passed(water)
    and identical(
      model.Descent { oil: @first_oil[k], pace: @first_pace[k] },
      flier.first_descent(upper),
    )
    and identical(@parked_oil[k], flier.parked_oil(upper))
    and identical(
      model.Descent { oil: @last_oil[k], pace: @second_pace[k] },
      flier.second_descent(upper, lower),
    )
}

// Descends through the first `upper_size` levels, parks, and descends through any others.
fn go_down(controls: Controls, levels: [Level], loads: Loads, upper_size: Size) -> WayDown {
  proved require is_in_range(controls, levels, loads), 1 <= upper_size <= levels.size
  claim every k in 0..lanes {
    result.is_right(k, craft_in(controls, loads, k), lane_of(levels, k), upper_size)
  }

  claim every k in 0..lanes {
    controls.bladder.min_cm3
        <= result.first_oil[k]
        <= result.parked_oil[k]
        <= controls.bladder.max_cm3
      and holds(controls.bladder, result.last_oil[k])
  }

  (upper, lower, bladder) = (levels[..upper_size], levels[upper_size..], controls.bladder)
  prove every k in 0..lanes {
    identical(lane_of(upper, k), lane_of(levels, k)[..upper_size])
      and identical(lane_of(lower, k), lane_of(levels, k)[upper_size..])
  }

  first = sink(controls, upper, loads, Start { dbar: 0, oil: [bladder.max_cm3; lanes] })
  var parked = [u32(0); lanes], parked_oil = [F32(0); lanes]
  for k in 0..lanes {
    parked[k] = max(first.levels_passed[k], 1) - 1
    parked_oil[k] = pumped(first.oil[k], neutral_oil(upper[Int(parked[k])], loads, k), bladder)
  }

  prove every k in 0..lanes {
    identical(parked_oil[k], craft_in(controls, loads, k).parked_oil(lane_of(upper, k)))
  }

  var passed = first.levels_passed, last_oil = parked_oil, second_pace = [F32(0); lanes]
  if not lower.is_empty() {
    second = sink(controls, lower, loads, Start { dbar: upper_size, oil: parked_oil })
    for k in 0..lanes {
      if first.levels_passed[k] == upper_size {
        passed[k] += second.levels_passed[k]
        (last_oil[k], second_pace[k]) = (second.oil[k], second.pace[k])
      }
    }
  }

  prove every k in 0..lanes {
    passed[k] == craft_in(controls, loads, k).passed(lane_of(levels, k))
  } by {
    model.parking_keeps_the_depth(craft_in(controls, loads, k), lane_of(levels, k), upper_size)
  }

  WayDown {
    parked,
    passed,
    first_oil: first.oil,
    parked_oil,
    last_oil,
    first_pace: first.pace,
    second_pace,
  }
}

// The levels from the surface to where the float is meant to park.
fn upper_levels(float: Design, levels: [Level]) -> [Level] {
  levels.first_items(float.mission.parking_dbar() + 1)
}

// Flies each lane's ballast through that lane's water. It's a deep cycle if there are levels below
// the upper ones. A negative ballast is mass that's taken out of the hull.
pub fn fly(float: Design, levels: [Level], ballasts: [Ballast; lanes]) -> List<Dive> {
  require not levels.is_empty()
  proved require column.is_plausible(levels)

  claim never panics
  claim result.size == lanes
  claim every k, flown in result {
    identical(flown, model.dive_in(float, lane_of(levels, k), ballasts[k]))
  }

  claim every flown in result {
    float.bladder.min_cm3 <= flown.least_oil_cm3 <= flown.parked_oil_cm3 <= float.bladder.max_cm3
      and flown.least_oil_cm3 <= flown.final_oil_cm3 <= float.bladder.max_cm3
  }

  // Only a second descent lets oil out after parking.
  claim if levels.size <= float.mission.parking_dbar() + 1 {
    every flown in result { flown.parked_oil_cm3 <= flown.final_oil_cm3 }
  }

  (controls, loads) = set_up(float, ballasts)
  down = go_down(controls, levels, loads, upper_levels(float, levels).size)
  var deepest = [u32(0); lanes]
  for k in 0..lanes { deepest[k] = max(down.passed[k], 1) - 1 }

  free_ascent = if down.passed.all(count => count == levels.size) {
    ascend_freely(controls, levels, loads, down.last_oil)
  } else {
    none
  }

  ascent = free_ascent else ascend(controls, levels, loads, deepest, down.last_oil)

  // A level is 100,000 dyn/cm² thick, and the speed in cm/s is the root of the excess over the
  // drag.
  seconds_per_pace = 100_000.0 / forces.gravity * forces.drag_oil(float).sqrt()
  List.filled_by(lanes, k => {
    surfaces = not has(ascent.stuck, k)
    final_oil = if surfaces { float.bladder.max_cm3 } else { ascent.oil[k] }

    // The pump runs to park, and on the way up.
    (first_oil, parked_oil, last_oil) = (down.first_oil[k], down.parked_oil[k], down.last_oil[k])
    pumped_cm3 = F64(parked_oil) - F64(first_oil) + (F64(final_oil) - F64(last_oil))
    oil_dbar = F64(parked_oil - first_oil) * F64(down.parked[k]) + F64(ascent.oil_dbar[k])
    pump_j = pumped_cm3 * float.pump.base_j_per_cm3
      + oil_dbar * joules_per_cm3_dbar / float.pump.efficiency
    descent_s = F64(down.first_pace[k] + down.second_pace[k]) * seconds_per_pace
    ascent_s = F64(ascent.pace[k]) * seconds_per_pace
    moving_s = descent_s + ascent_s + pumped_cm3 / float.pump.flow_cm3_per_s
    Dive {
      parked_dbar: Int(down.parked[k]),
      deepest_dbar: Int(deepest[k]),
      surfaces,
      is_safe: has(ascent.safe, k),
      least_oil_cm3: if last_oil < first_oil { last_oil } else { first_oil },
      parked_oil_cm3: parked_oil,
      final_oil_cm3: final_oil,
      descent_s,
      ascent_s,
      pump_j,
      cycle_j: pump_j + electronics_j(float, moving_s, surfaces),
    }
  })
}

// Flies a cycle that has the parking depth as its target.
pub fn fly_shallow(float: Design, levels: [Level], ballasts: [Ballast; lanes]) -> List<Dive> {
  require not levels.is_empty()
  proved require column.is_plausible(levels)

  claim never panics
  claim result.size == lanes
  claim every k, flown in result {
    identical(flown, model.shallow_dive_in(float, lane_of(levels, k), ballasts[k]))
  }

  fly(float, upper_levels(float, levels), ballasts)
}

fn electronics_j(float: Design, moving_s: F64, does_transmit: Bool) -> F64 {
  (power, mission) = (float.power, float.mission)
  transmit_s = if does_transmit { mission.transmit_minutes * 60.0 } else { 0.0 }
  power.moving_w * moving_s
    + power.parked_w * mission.park_hours * 3600.0
    + power.transmitting_w * transmit_s
}
