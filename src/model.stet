// What the claims mean by a dive: one float, in one profile's water, with no lanes and no
// shortcuts. None of this is compiled. It rounds as the lanes do, so that they can be proved to
// match exactly.
//
// The water has a layer for each decibar, from the surface to the target or, in a short profile, to
// the last whole decibar of its cast.
part proofs/model

import ./design { Ballast, Design, Grams, decisive }
import ./dive { Dive }
import ./layers { Layer }

const gravity = 980.665  // cm/s²
const stall_speed = 1.0  // cm/s

// A float with its ballast. Forces are in cm³ of oil away from neutral.
pub spec data Craft {
  empty: F32,
  full: F32,
  stall_oil: F32,   // the force that moves it at 1 cm/s
  cruise_oil: F32,  // and at the mission's speed
  reserve_g: F32,
  grams: F32,
  cm3_per_gram: F32,  // of water that the ballast displaces
}

spec fn drag_oil(float: Design) -> F64 { 0.5 * float.hull.drag_area_cm2 / gravity }

pub spec fn craft(float: Design, ballast: Ballast) -> Craft {
  speed = float.mission.speed_m_per_s * 100.0
  Craft {
    empty: float.bladder.min_cm3,
    full: float.bladder.max_cm3,
    stall_oil: F32(drag_oil(float) * stall_speed * stall_speed),
    cruise_oil: F32(drag_oil(float) * speed * speed),
    reserve_g: F32(float.mission.reserve_lift_g),
    grams: F32(F64(ballast.units) / 100.0),
    cm3_per_gram: if ballast > 0 and float.weight_density_g_per_cm3 is some(density) {
      F32(1.0 / density)
    } else {
      0.0
    },
  }
}

pub spec fn Craft.neutral_oil(self, layer: Layer) -> F32 {
  layer.neutral_oil + @grams * (layer.specific_volume - @cm3_per_gram)
}

// An empty bladder gives it 1 cm/s.
pub spec fn Craft.sinks_through(self, layer: Layer) -> Bool {
  @neutral_oil(layer) - @empty >= @stall_oil
}

// A full bladder gives it both 1 cm/s and the reserve.
pub spec fn Craft.rises_through(self, layer: Layer) -> Bool {
  lift = @full - @neutral_oil(layer)
  lift >= @stall_oil and lift >= @reserve_g * layer.specific_volume
}

// The number of layers that it sinks through, before one stops it.
pub spec fn Craft.passed(self, water: [Layer]) -> Int {
  claim 0 <= result <= water.size
  claim every dbar in 0..result { @sinks_through(water[dbar]) }
  claim result == water.size or not @sinks_through(water[result])

  water.find_where(layer => not @sinks_through(layer)) else water.size
}

pub spec fn Craft.reaches(self, water: [Layer]) -> Bool { @passed(water) == water.size }

pub spec fn Craft.deepest_dbar(self, water: [Layer]) -> Int { max(@passed(water) - 1, 0) }

// It rises through every layer from where it stopped, up to and including the surface.
pub spec fn Craft.surfaces(self, water: [Layer]) -> Bool {
  every dbar, layer in water {
    if dbar <= @deepest_dbar(water) { @rises_through(layer) }
  }
}

// `sinks_through`, if the float's mass is `extra_g` more than was given.
pub spec fn Craft.sinks_through_with(self, layer: Layer, extra_g: F32) -> Bool {
  @neutral_oil(layer) + extra_g * layer.specific_volume - @empty >= @stall_oil
}

pub spec fn Craft.passed_if_heavier(self, water: [Layer]) -> Int {
  claim 0 <= result <= water.size
  claim every dbar in 0..result { @sinks_through_with(water[dbar], @reserve_g) }
  claim result == water.size or not @sinks_through_with(water[result], @reserve_g)

  water.find_where(layer => not @sinks_through_with(layer, @reserve_g)) else water.size
}

// The test that a ballast has to pass. At its true mass, the float rises through every layer from
// where it would stop if it were heavier by its reserve.
pub spec fn Craft.is_safe(self, water: [Layer]) -> Bool {
  every dbar, layer in water {
    if dbar == 0 or dbar < @passed_if_heavier(water) { @rises_through(layer) }
  }
}

// What the reserve is for: the float gets back even if it's heavier by anything less than that.
pub spec fn Craft.forgives_errors(self, water: [Layer]) -> Bool {
  every extra_g: F32 {
    if 0.0 <= extra_g < @reserve_g { @forgives(water, extra_g) }
  }
}

// With this extra mass, it has lift at the surface and at every layer that it sinks to.
spec fn Craft.forgives(self, water: [Layer], extra_g: F32) -> Bool {
  every dbar, layer in water {
    if dbar == 0 or (every i in 0..=dbar { @sinks_through_with(water[i], extra_g) }) {
      @lifts(layer, extra_g)
    }
  }
}

// A full bladder has more lift than this extra mass takes, bar a part in a million for rounding.
spec fn Craft.lifts(self, layer: Layer, extra_g: F32) -> Bool {
  F64(@full - @neutral_oil(layer)) > F64(extra_g) * F64(layer.specific_volume) * (1.0 - 1e-6)
}

// This ballast reaches the target, as does any heavier one, and no lighter one does.
pub spec fn is_lightest(float: Design, water: [Layer], grams: Grams) -> Bool {
  every ballast: Ballast { craft(float, ballast).reaches(water) == (ballast >= grams) }
}

// This ballast is safe, as is any lighter one, and no heavier one is.
pub spec fn is_heaviest(float: Design, water: [Layer], grams: Grams) -> Bool {
  every ballast: Ballast { craft(float, ballast).is_safe(water) == (ballast <= grams) }
}

// The time to cross the decibar above a layer, up to a factor that's the same for all of them. The
// surface has none above it.
spec fn Craft.pace(self, layer: Layer, force: F32) -> F32 {
  layer.specific_volume / (if force > @stall_oil { force } else { @stall_oil }).sqrt()
}

spec fn Craft.drained(self, oil: F32, wanted: F32) -> F32 {
  allowed = if wanted > @empty { wanted } else { @empty }
  if allowed < oil { allowed } else { oil }
}

spec fn Craft.pumped(self, oil: F32, wanted: F32) -> F32 {
  allowed = if wanted < @full { wanted } else { @full }
  if allowed > oil { allowed } else { oil }
}

// What drives it down, and up. With the oil that it wanted, that's just `cruise_oil`.
spec fn Craft.sinking_force(self, layer: Layer, oil: F32) -> F32 {
  if oil == @neutral_oil(layer) - @cruise_oil { @cruise_oil } else { @neutral_oil(layer) - oil }
}

spec fn Craft.rising_force(self, layer: Layer, oil: F32) -> F32 {
  if oil == @neutral_oil(layer) + @cruise_oil { @cruise_oil } else { oil - @neutral_oil(layer) }
}

pub spec data Descent { oil: F32, pace: F32 }

// A descent that starts with `start_oil`, as far as the top of `water[index]`. This water's first
// layer is the one at `top_dbar`.
pub spec fn Craft.descent(
  self,
  water: [Layer],
  top_dbar: Int,
  start_oil: F32,
  index: Int,
) -> Descent {
  require 0 <= index <= water.size

  if index == 0 { return Descent { oil: start_oil, pace: 0.0 } }
  (above, layer) = (@descent(water, top_dbar, start_oil, index - 1), water[index - 1])
  if index - 1 > @passed(water) { return above }

  oil = @drained(above.oil, @neutral_oil(layer) - @cruise_oil)
  if top_dbar + index - 1 == 0 or not @sinks_through(layer) {
    return Descent { oil, pace: above.pace }
  }

  Descent { oil, pace: above.pace + @pace(layer, @sinking_force(layer, oil)) }
}

// The layers from the surface to where the float is meant to park.
pub spec fn upper_water(float: Design, water: [Layer]) -> [Layer] {
  park_dbar = float.mission.park_dbar else float.mission.target_dbar
  water[..min(park_dbar + 1, water.size)]
}

pub spec fn Craft.first_descent(self, upper: [Layer]) -> Descent {
  @descent(upper, 0, @full, upper.size)
}

pub spec fn Craft.parked_oil(self, upper: [Layer]) -> F32 {
  require upper.size > 0

  @pumped(@first_descent(upper).oil, @neutral_oil(upper[@deepest_dbar(upper)]))
}

// If it parked where it was meant to, it goes on through any layers below.
pub spec fn Craft.second_descent(self, upper: [Layer], lower: [Layer]) -> Descent {
  require upper.size > 0

  if not @reaches(upper) { return Descent { oil: @parked_oil(upper), pace: 0.0 } }
  @descent(lower, upper.size, @parked_oil(upper), lower.size)
}

pub spec data Ascent { oil: F32, pace: F32, oil_dbar: F32, is_stuck: Bool }

// An ascent that starts with `start_oil`, as far as the top of the layer at `dbar`.
pub spec fn Craft.ascent(self, water: [Layer], start_oil: F32, dbar: Int) -> Ascent {
  require 0 <= dbar <= water.size, 1 <= water.size <= 10_001
  decreases water.size - dbar

  claim result.is_stuck == any i in dbar..@deepest_dbar(water) + 1 { not @rises_through(water[i]) }

  if dbar > @deepest_dbar(water) {
    return Ascent { oil: start_oil, pace: 0.0, oil_dbar: 0.0, is_stuck: false }
  }

  (below, layer) = (@ascent(water, start_oil, dbar + 1), water[dbar])
  if below.is_stuck { return below }

  oil = @pumped(below.oil, @neutral_oil(layer) + @cruise_oil)
  oil_dbar = below.oil_dbar + (oil - below.oil) * F32(dbar)
  if not @rises_through(layer) {
    return Ascent { oil, pace: below.pace, oil_dbar, is_stuck: true }
  }

  pace = if dbar == 0 { below.pace } else { below.pace + @pace(layer, @rising_force(layer, oil)) }
  Ascent { oil, pace, oil_dbar, is_stuck: false }
}

spec fn seconds(float: Design, pace: F32) -> F64 {
  F64(pace) * (100_000.0 / gravity * drag_oil(float).sqrt())
}

// A cm³ takes a hundredth of a joule for each decibar that it's pumped against.
spec fn pump_energy(float: Design, cm3: F64, oil_dbar: F64) -> F64 {
  cm3 * float.pump.base_j_per_cm3 + oil_dbar * 0.01 / float.pump.efficiency
}

spec fn electronics_energy(float: Design, moving_s: F64, surfaces: Bool) -> F64 {
  transmit_s = if surfaces { float.mission.transmit_minutes * 60.0 } else { 0.0 }
  float.power.moving_w * moving_s
    + float.power.parked_w * float.mission.park_hours * 3600.0
    + float.power.transmitting_w * transmit_s
}

// A whole cycle, which is a deep one if the water goes on below where the float is meant to park.
pub spec fn dive_in(float: Design, water: [Layer], ballast: Ballast) -> Dive {
  require 1 <= water.size <= 10_001

  flier = craft(float, ballast)
  upper = upper_water(float, water)
  (first, second) = (flier.first_descent(upper), flier.second_descent(upper, water[upper.size..]))
  up = flier.ascent(water, second.oil, 0)
  (deepest_dbar, surfaces) = (flier.deepest_dbar(water), flier.surfaces(water))
  (parked_dbar, parked_oil) = (flier.deepest_dbar(upper), flier.parked_oil(upper))
  final_oil = if surfaces { flier.full } else { up.oil }

  pumped_cm3 = F64(parked_oil) - F64(first.oil) + (F64(final_oil) - F64(second.oil))
  oil_dbar = F64(parked_oil - first.oil) * F64(parked_dbar) + F64(up.oil_dbar)
  pump_j = pump_energy(float, pumped_cm3, oil_dbar)
  (descent_s, ascent_s) = (seconds(float, first.pace + second.pace), seconds(float, up.pace))
  moving_s = descent_s + ascent_s + pumped_cm3 / float.pump.flow_cm3_per_s
  Dive {
    parked_dbar,
    deepest_dbar,
    surfaces,
    is_safe: flier.is_safe(water),
    least_oil_cm3: if second.oil < first.oil { second.oil } else { first.oil },
    parked_oil_cm3: parked_oil,
    final_oil_cm3: final_oil,
    descent_s,
    ascent_s,
    pump_j,
    cycle_j: pump_j + electronics_energy(float, moving_s, surfaces),
  }
}

// A cycle that has the parking depth as its target.
pub spec fn shallow_dive_in(float: Design, water: [Layer], ballast: Ballast) -> Dive {
  require 1 <= water.size <= 10_001

  dive_in(float, upper_water(float, water), ballast)
}

// What the ranges of a Design come to.
pub spec fn Craft.is_in_range(self) -> Bool {
  0.0 <= @empty < @full <= 1e6
    and 1e-7 <= @stall_oil <= 1e3
    and @stall_oil <= @cruise_oil <= 1e8
    and 0.0 <= @reserve_g <= 1e6
    and -2e7 <= @grams <= 2e7
    and 0.0 <= @cm3_per_gram <= 0.5
}
