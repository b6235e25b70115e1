// Whether the float in each SIMD lane can sink or rise at a level. A whole cycle and the search for
// the limits both go by these, so that they agree to the last bit.
//
// Forces are measured in cm³ of oil away from neutral. Drag and buoyancy both scale with the
// water's density, so a given excess of oil means the same speed at any depth.
import ./column { Level, Row, lane_of, lanes }
import ./design { Ballast, Bladder, Design }
import ./model { Craft, craft }

pub const gravity = 980.665  // cm/s²
const stall_speed = 1.0      // cm/s. A float that can't go this fast has stopped.

// Each lane's ballast.
pub data Loads {
  grams: Row,
  cm3_per_gram: Row,  // of water that it displaces, which is 0 inside the hull
}

// What all the lanes share.
pub data Controls {
  bladder: Bladder,
  cruise_oil: F32,  // the excess that gives the mission's speed
  stall_oil: F32,
  reserve_g: F32,
  weight_cm3_per_gram: F32,
}

// The excess of oil that drag balances at 1 cm/s.
pub fn drag_oil(float: Design) -> F64 { 0.5 * float.hull.drag_area_cm2 / gravity }

pub fn controls_of(float: Design) -> Controls {
  speed = float.mission.speed_m_per_s * 100.0
  Controls {
    bladder: float.bladder,
    cruise_oil: F32(drag_oil(float) * speed * speed),
    stall_oil: F32(drag_oil(float) * stall_speed * stall_speed),
    reserve_g: F32(float.mission.reserve_lift_g),
    weight_cm3_per_gram: float.weight_density_g_per_cm3.map(density => F32(1.0 / density)) else 0.0,
  }
}

pub fn Loads.of(controls: Controls, ballasts: [Ballast; lanes]) -> Loads {
  claim every k in 0..lanes {
    identical(result.grams[k], F32(F64(ballasts[k].units) / 100.0))
      and identical(
        result.cm3_per_gram[k],
        if ballasts[k] > 0 { controls.weight_cm3_per_gram } else { 0.0 },
      )
  }

  var loads = Loads { grams: [0.0; lanes], cm3_per_gram: [0.0; lanes] }
  for k, ballast in ballasts {
    loads.grams[k] = F32(F64(ballast.units) / 100.0)
    if ballast > 0 { loads.cm3_per_gram[k] = controls.weight_cm3_per_gram }
  }

  loads
}

pub spec fn craft_in(controls: Controls, loads: Loads, k: Int) -> Craft {
  require 0 <= k < lanes

  Craft {
    empty: controls.bladder.min_cm3,
    full: controls.bladder.max_cm3,
    stall_oil: controls.stall_oil,
    cruise_oil: controls.cruise_oil,
    reserve_g: controls.reserve_g,
    grams: loads.grams[k],
    cm3_per_gram: loads.cm3_per_gram[k],
  }
}

// No lane has a number that could lead to a NaN.
pub spec fn is_in_range(controls: Controls, levels: [Level], loads: Loads) -> Bool {
  column.is_plausible(levels) and every k in 0..lanes { craft_in(controls, loads, k).is_in_range() }
}

pub proof fn neutrals_are_in_range(controls: Controls, levels: [Level], loads: Loads, dbar: Int) {
  require is_in_range(controls, levels, loads), 0 <= dbar < levels.size

  claim every k in 0..lanes { -1e8 <= neutral_oil(levels[dbar], loads, k) <= 1e8 } by {
    model.neutral_is_in_range(craft_in(controls, loads, k), lane_of(levels, k)[dbar])
  }
}

pub fn set_up(float: Design, ballasts: [Ballast; lanes]) -> (Controls, Loads) {
  claim every k in 0..lanes {
    identical(craft_in(result.0, result.1, k), craft(float, ballasts[k]))
      and craft_in(result.0, result.1, k).is_in_range()
  }

  prove every k in 0..lanes { craft(float, ballasts[k]).is_in_range() } by {
    model.craft_is_in_range(float, ballasts[k])
  }

  controls = controls_of(float)
  (controls, Loads.of(controls, ballasts))
}

// A set of lanes, with a bit for each.
pub type Lanes = u16

pub const all_lanes: Lanes = 0xffff

pub inline fn has(set: Lanes, k: Size) -> Bool {
  require k < lanes

  (set >> k) & 1 == 1
}

// The oil that makes a lane's float neutral. Even after rounding, it never falls as the ballast
// grows, which the search for the ballast relies on.
pub inline fn neutral_oil(level: Level, loads: Loads, k: Size) -> F32 {
  require k < lanes

  level.neutral_oil[k] + loads.grams[k] * (level.specific_volume[k] - loads.cm3_per_gram[k])
}

pub inline fn can_sink(controls: Controls, neutral: F32) -> Bool {
  neutral - controls.bladder.min_cm3 >= controls.stall_oil
}

// If the float's mass were larger by its reserve.
pub inline fn can_sink_if_heavier(controls: Controls, neutral: F32, specific_volume: F32) -> Bool {
  can_sink(controls, neutral + controls.reserve_g * specific_volume)
}

pub inline fn can_rise(controls: Controls, neutral: F32, specific_volume: F32) -> Bool {
  spare = controls.bladder.max_cm3 - neutral
  (spare >= controls.stall_oil) & (spare >= controls.reserve_g * specific_volume)
}

// The excess of oil that gives both the reserve and 1 cm/s.
pub inline fn oil_to_rise(controls: Controls, specific_volume: F32) -> F32 {
  reserve_oil = controls.reserve_g * specific_volume
  if reserve_oil > controls.stall_oil { reserve_oil } else { controls.stall_oil }
}
