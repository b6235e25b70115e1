// One cycle of a float: descent, parking, ascent and transmission. Each SIMD lane flies one ballast
// in one profile. plain.tests states the same model one dive at a time.
//
// The lanes step through pressure and not through time. So they all read the same level at once,
// with no gathers, and no step can jump over a layer of light water.
//
// Forces are measured in cm³ of oil away from neutral. Drag and buoyancy both scale with the
// water's density, so a given excess of oil means the same speed at any depth.
import ./column { Level, Row, lanes }
import ./design { Bladder, Design, Grams }

const gravity = 980.665  // cm/s²
const stall_speed = 1.0  // cm/s. A float that can't go this fast has stopped.
const joules_per_cm3_dbar = 0.01

pub data Dive {
  deepest_dbar: Int,
  // If this is false, the other figures stop where the float got stuck.
  surfaces: Bool,
  // The oil only falls on the way down and only rises after that, so these cover the whole cycle.
  least_oil_cm3: F32,
  parked_oil_cm3: F32,
  final_oil_cm3: F32,
  descent_s: F64,
  ascent_s: F64,
  pump_j: F64,
  cycle_j: F64,
}

// Each lane's ballast.
data Loads {
  grams: Row,
  cm3_per_gram: Row,  // of water that it displaces, which is 0 inside the hull
}

// What all the lanes share.
pub data Controls {
  bladder: Bladder,
  cruise_oil: F32,  // the excess that gives the mission's speed
  stall_oil: F32,
  reserve_g: F32,
  weight_cm3_per_gram: F32,
}

// The excess of oil that drag balances at 1 cm/s.
fn drag_oil(float: Design) -> F64 { 0.5 * float.hull.drag_area_cm2 / gravity }

pub fn controls_of(float: Design) -> Controls {
  speed = float.mission.speed_m_per_s * 100.0
  Controls {
    bladder: float.bladder,
    cruise_oil: F32(drag_oil(float) * speed * speed),
    stall_oil: F32(drag_oil(float) * stall_speed * stall_speed),
    reserve_g: F32(float.mission.reserve_lift_g),
    weight_cm3_per_gram: F32(float.weight_density_g_per_cm3.map(density => 1.0 / density) else 0.0),
  }
}

data Descent {
  levels_passed: [u32; lanes],
  oil: Row,
  pace: Row,  // the sum of `pace` over those levels
}

data Ascent {
  is_stuck: [u32; lanes],
  oil: Row,
  pace: Row,
  oil_dbar: Row,  // the sum of each cm³ pumped, times the pressure against it
}

// The oil that makes a lane's float neutral. Even after rounding, it never falls as the ballast
// grows, which the search for the ballast relies on.
inline fn neutral_oil(level: Level, loads: Loads, k: Size) -> F32 {
  require k < lanes

  level.neutral_oil[k] + loads.grams[k] * (level.specific_volume[k] - loads.cm3_per_gram[k])
}

// The time to cross a level, up to a factor that's the same for all of them.
inline fn pace(specific_volume: F32, excess_oil: F32, stall_oil: F32) -> F32 {
  // Only a stopped lane's excess is really below `stall_oil`, and its pace isn't used.
  specific_volume / (if excess_oil > stall_oil { excess_oil } else { stall_oil }).sqrt()
}

spec fn holds(bladder: Bladder, oil: F32) -> Bool { bladder.min_cm3 <= oil <= bladder.max_cm3 }

// The valve: moves the oil down toward `wanted`, as far as the bladder allows.
inline fn drained(oil: F32, wanted: F32, bladder: Bladder) -> F32 {
  proved require holds(bladder, oil)
  claim holds(bladder, result) and result <= oil

  allowed = if wanted > bladder.min_cm3 { wanted } else { bladder.min_cm3 }
  if allowed < oil { allowed } else { oil }
}

// The pump: moves the oil up toward `wanted`, as far as the bladder allows.
inline fn pumped(oil: F32, wanted: F32, bladder: Bladder) -> F32 {
  proved require holds(bladder, oil)
  claim holds(bladder, result) and result >= oil

  allowed = if wanted < bladder.max_cm3 { wanted } else { bladder.max_cm3 }
  if allowed > oil { allowed } else { oil }
}

simd fn descend(controls: Controls, levels: [Level], loads: Loads) -> Descent {
  claim every k in 0..lanes { holds(controls.bladder, result.oil[k]) }

  bladder = controls.bladder
  var oil: Row = [bladder.max_cm3; lanes], total_pace = [F32(0); lanes]
  var is_sinking = [u32(1); lanes], levels_passed = [u32(0); lanes]
  for level in levels {
    invariant every k in 0..lanes { holds(bladder, oil[k]) }

    // A lane that has stopped has already emptied its bladder, so its oil needs no mask.
    for k in 0..lanes {
      neutral = neutral_oil(level, loads, k)
      oil[k] = drained(oil[k], neutral - controls.cruise_oil, bladder)
      is_sinking[k] = if neutral - bladder.min_cm3 >= controls.stall_oil {
        is_sinking[k]
      } else {
        0
      }

      step = pace(level.specific_volume[k], neutral - oil[k], controls.stall_oil)
      total_pace[k] += if is_sinking[k] != 0 { step } else { 0.0 }
      levels_passed[k] = levels_passed[k] +% is_sinking[k]
    }
  }

  Descent { levels_passed, oil, pace: total_pace }
}

simd fn ascend(
  controls: Controls,
  levels: [Level],
  loads: Loads,
  deepest: [u32; lanes],
  parked_oil: Row,
) -> Ascent {
  proved require every k in 0..lanes { holds(controls.bladder, parked_oil[k]) }
  claim every k in 0..lanes { holds(controls.bladder, result.oil[k]) }

  bladder = controls.bladder
  var oil = parked_oil, total_pace = [F32(0); lanes], oil_dbar = [F32(0); lanes]
  var is_stuck = [u32(0); lanes]
  for index, level in reverse levels {
    invariant every k in 0..lanes { holds(bladder, oil[k]) }

    dbar = u32(index)
    for k in 0..lanes {
      is_rising = (dbar <= deepest[k]) & (is_stuck[k] == 0)
      neutral = neutral_oil(level, loads, k)
      after = if is_rising {
        pumped(oil[k], neutral + controls.cruise_oil, bladder)
      } else {
        oil[k]
      }

      oil_dbar[k] += (after - oil[k]) * F32(dbar)
      oil[k] = after

      spare = bladder.max_cm3 - neutral
      can_rise =
        (spare >= controls.stall_oil) & (spare >= controls.reserve_g * level.specific_volume[k])
      is_stuck[k] = if is_rising & (not can_rise) { 1 } else { is_stuck[k] }
      step = pace(level.specific_volume[k], after - neutral, controls.stall_oil)
      total_pace[k] += if is_rising & can_rise { step } else { 0.0 }
    }
  }

  Ascent { is_stuck, oil, pace: total_pace, oil_dbar }
}

// Flies each lane's ballast through that lane's water. A negative ballast is mass that's taken out
// of the hull.
pub fn fly(float: Design, levels: [Level], ballasts: [Grams; lanes]) -> List<Dive> {
  require not levels.is_empty()

  claim every flown in result {
    holds(float.bladder, flown.least_oil_cm3)
      and holds(float.bladder, flown.parked_oil_cm3)
      and holds(float.bladder, flown.final_oil_cm3)
  }

  controls = controls_of(float)
  var loads = Loads { grams: [0.0; lanes], cm3_per_gram: [0.0; lanes] }
  for k, ballast in ballasts {
    loads.grams[k] = F32(ballast)
    if ballast > 0 { loads.cm3_per_gram[k] = controls.weight_cm3_per_gram }
  }

  descent = descend(controls, levels, loads)

  var deepest = [u32(0); lanes], parked_oil = [F32(0); lanes]
  for k in 0..lanes {
    deepest[k] = max(descent.levels_passed[k], 1) - 1
    parked_oil[k] =
      pumped(descent.oil[k], neutral_oil(levels[Int(deepest[k])], loads, k), float.bladder)
  }

  ascent = ascend(controls, levels, loads, deepest, parked_oil)

  // A level is 100,000 dyn/cm² thick, and the speed in cm/s is the root of the excess over the
  // drag.
  seconds_per_pace = 100_000.0 / gravity * drag_oil(float).sqrt()
  List.filled_by(lanes, k => {
    surfaces = ascent.is_stuck[k] == 0
    final_oil = if surfaces { float.bladder.max_cm3 } else { ascent.oil[k] }
    pumped_cm3 = F64(final_oil) - F64(descent.oil[k])
    oil_dbar = F64(parked_oil[k] - descent.oil[k]) * F64(deepest[k]) + F64(ascent.oil_dbar[k])
    pump_j = pumped_cm3 * float.pump.base_j_per_cm3
      + oil_dbar * joules_per_cm3_dbar / float.pump.efficiency
    descent_s = F64(descent.pace[k]) * seconds_per_pace
    ascent_s = F64(ascent.pace[k]) * seconds_per_pace
    moving_s = descent_s + ascent_s + pumped_cm3 / float.pump.flow_cm3_per_s
    Dive {
      deepest_dbar: Int(deepest[k]),
      surfaces,
      least_oil_cm3: descent.oil[k],
      parked_oil_cm3: parked_oil[k],
      final_oil_cm3: final_oil,
      descent_s,
      ascent_s,
      pump_j,
      cycle_j: pump_j + electronics_j(float, moving_s, surfaces),
    }
  })
}

fn electronics_j(float: Design, moving_s: F64, does_transmit: Bool) -> F64 {
  (power, mission) = (float.power, float.mission)
  transmit_s = if does_transmit { mission.transmit_minutes * 60.0 } else { 0.0 }
  power.moving_w * moving_s
    + power.parked_w * mission.park_hours * 3600.0
    + power.transmitting_w * transmit_s
}

// Estimates each lane's lightest ballast that reaches the last level, and its heaviest that rises
// through them all. It only tells the search where to start, so a poor estimate just costs time.
pub simd fn estimate_edges(float: Design, levels: [Level]) -> (Row, Row) {
  controls = controls_of(float)
  var lightest = [-F32.infinity(); lanes], heaviest = [F32.infinity(); lanes]
  for level in levels {
    for k in 0..lanes {
      (least, most) = edges_at(controls, level.neutral_oil[k], level.specific_volume[k])
      lightest[k] = if least > lightest[k] { least } else { lightest[k] }
      heaviest[k] = if most < heaviest[k] { most } else { heaviest[k] }
    }
  }

  (lightest, heaviest)
}

// About the least ballast that sinks through a level, and the most that rises through it.
pub inline fn edges_at(controls: Controls, neutral_oil: F32, volume: F32) -> (F32, F32) {
  reserve_oil = controls.reserve_g * volume
  spare = if reserve_oil > controls.stall_oil { reserve_oil } else { controls.stall_oil }
  to_sink = controls.bladder.min_cm3 + controls.stall_oil - neutral_oil
  to_rise = controls.bladder.max_cm3 - spare - neutral_oil
  (ballast_for(to_sink, volume, controls), ballast_for(to_rise, volume, controls))
}

// The ballast that adds this much to the neutral oil.
inline fn ballast_for(oil: F32, specific_volume: F32, controls: Controls) -> F32 {
  oil / (specific_volume - if oil > 0.0 { controls.weight_cm3_per_gram } else { 0.0 })
}
