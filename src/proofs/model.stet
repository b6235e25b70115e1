// Facts about the model, which the lanes' shortcuts rely on.
part of model

pub proof fn craft_is_in_range(float: Design, ballast: Ballast) {
  claim craft(float, ballast).is_in_range()
}

pub proof fn neutral_is_in_range(craft: Craft, layer: Layer) {
  require craft.is_in_range(), layer.is_plausible()

  claim -1e8 <= craft.neutral_oil(layer) <= 1e8
}

// It's enough to test the least neutral oil of any layer.
pub proof fn sinks_through_all(craft: Craft, water: [Layer], least: F32) {
  require craft.is_in_range(), least - craft.empty >= craft.stall_oil
  require every layer in water { least <= craft.neutral_oil(layer) }

  claim craft.reaches(water)

  prove every layer in water { craft.sinks_through(layer) } by {
    prove least - craft.empty <= craft.neutral_oil(layer) - craft.empty
  }
}

// Or the most, along with the most specific volume.
pub proof fn rises_through_all(craft: Craft, water: [Layer], most: F32, most_volume: F32) {
  require craft.is_in_range(), layers.is_plausible(water), most_volume <= 1.1
  require craft.full - most >= craft.stall_oil, craft.full - most >= craft.reserve_g * most_volume
  require every layer in water {
    craft.neutral_oil(layer) <= most and layer.specific_volume <= most_volume
  }

  claim every layer in water { craft.rises_through(layer) }

  prove every layer in water { craft.rises_through(layer) } by {
    prove craft.full - most <= craft.full - craft.neutral_oil(layer)
    prove craft.reserve_g * layer.specific_volume <= craft.reserve_g * most_volume
  }
}

// A float that has stopped sinking has emptied its bladder in trying.
pub proof fn stops_empty(craft: Craft, water: [Layer], top_dbar: Int, start_oil: F32, index: Int) {
  require craft.is_in_range(), layers.is_plausible(water), 0 <= index <= water.size
  require craft.empty <= start_oil <= craft.full

  spec oil = craft.descent(water, top_dbar, start_oil, index).oil
  claim craft.empty <= oil <= start_oil
  claim if index > craft.passed(water) { oil == craft.empty }

  if index > 0 {
    stops_empty(craft, water, top_dbar, start_oil, index - 1)
    neutral_is_in_range(craft, water[index - 1])
    neutral = craft.neutral_oil(water[index - 1])
    prove if neutral - craft.empty < craft.stall_oil { neutral - craft.cruise_oil <= craft.empty }
  }
}

// `is_safe` from the bottom up, as an ascent meets the layers: whether the heavier float, if it got
// to the top of this layer, would go on to one that it can't rise through.
pub spec fn Craft.is_trapped_from(self, water: [Layer], dbar: Int) -> Bool {
  require 0 <= dbar <= water.size
  decreases water.size - dbar

  claim if dbar <= @passed_if_heavier(water) {
    result == any i in dbar..water.size {
      (i == 0 or i < @passed_if_heavier(water)) and not @rises_through(water[i])
    }
  }

  if dbar == water.size { return false }
  sinks = @sinks_through_with(water[dbar], @reserve_g)
  ((dbar == 0 or sinks) and not @rises_through(water[dbar]))
    or (sinks and @is_trapped_from(water, dbar + 1))
}

// Even after rounding, and even where the ballast changes from none to some outside the hull.
proof fn heavier_needs_more_oil(float: Design, layer: Layer, light: Ballast, heavy: Ballast) {
  require layer.is_plausible(), light <= heavy

  claim craft(float, light).neutral_oil(layer) <= craft(float, heavy).neutral_oil(layer)

  craft_is_in_range(float, light)
  craft_is_in_range(float, heavy)
  spec (a, b) = (craft(float, light), craft(float, heavy))
  spec (per_a, per_b) =
    (layer.specific_volume - a.cm3_per_gram, layer.specific_volume - b.cm3_per_gram)
  prove F64(light.units) / 100.0 <= F64(heavy.units) / 100.0
  prove a.grams <= b.grams
  prove 0.3 <= per_a <= 1.2 and 0.3 <= per_b <= 1.2
  if light <= 0 < heavy {
    prove a.grams <= 0.0 <= b.grams
    prove a.grams * per_a <= 0.0 <= b.grams * per_b
  } else {
    prove identical(per_a, per_b)
    prove a.grams * per_a <= b.grams * per_a
  }

  prove a.grams * per_a <= b.grams * per_b
}

pub proof fn heavier_in_a_layer(float: Design, layer: Layer, light: Ballast, heavy: Ballast) {
  require layer.is_plausible(), light <= heavy

  claim if craft(float, light).sinks_through(layer) { craft(float, heavy).sinks_through(layer) }
  claim if craft(float, light).sinks_through_with(layer, craft(float, light).reserve_g) {
    craft(float, heavy).sinks_through_with(layer, craft(float, heavy).reserve_g)
  }

  claim if craft(float, heavy).rises_through(layer) { craft(float, light).rises_through(layer) }

  heavier_needs_more_oil(float, layer, light, heavy)
  spec (a, b) = (craft(float, light).neutral_oil(layer), craft(float, heavy).neutral_oil(layer))
  prove a - float.bladder.min_cm3 <= b - float.bladder.min_cm3
  prove float.bladder.max_cm3 - b <= float.bladder.max_cm3 - a
  craft_is_in_range(float, light)
  spec reserve_oil = craft(float, light).reserve_g * layer.specific_volume
  prove 0.0 <= reserve_oil <= 2e6
  prove a + reserve_oil <= b + reserve_oil
  prove a + reserve_oil - float.bladder.min_cm3 <= b + reserve_oil - float.bladder.min_cm3
}

// More mass never keeps a float from sinking.
proof fn more_mass_sinks(craft: Craft, layer: Layer, extra_g: F32) {
  require craft.is_in_range(), layer.is_plausible(), 0.0 <= extra_g <= craft.reserve_g

  claim if craft.sinks_through(layer) or craft.sinks_through_with(layer, extra_g) {
    craft.sinks_through_with(layer, craft.reserve_g)
  }

  spec neutral = craft.neutral_oil(layer)
  spec (less, more) = (extra_g * layer.specific_volume, craft.reserve_g * layer.specific_volume)
  prove neutral - craft.empty <= neutral + less - craft.empty <= neutral + more - craft.empty
}

// Parking on the way doesn't change where the float stops.
pub proof fn parking_keeps_the_depth(craft: Craft, water: [Layer], size: Int) {
  require 1 <= size <= water.size

  claim craft.passed(water)
    == if craft.reaches(water[..size]) {
      size + craft.passed(water[size..])
    } else {
      craft.passed(water[..size])
    }
}

// A safe ballast surfaces. The test asks no more than that of one that reaches the target, or of a
// float with no reserve.
pub proof fn safe_ballast_surfaces(craft: Craft, water: [Layer]) {
  require craft.is_in_range(), layers.is_plausible(water)

  claim if craft.is_safe(water) { craft.surfaces(water) }
  claim if craft.reaches(water) or craft.reserve_g == 0.0 {
    craft.is_safe(water) == craft.surfaces(water)
  }

  prove every layer in water {
    if craft.sinks_through(layer) { craft.sinks_through_with(layer, craft.reserve_g) }
  }

  if craft.reserve_g == 0.0 {
    prove every layer in water {
      craft.sinks_through(layer) == craft.sinks_through_with(layer, craft.reserve_g)
    } by {
      prove craft.neutral_oil(layer) + craft.reserve_g * layer.specific_volume
        == craft.neutral_oil(layer)
    }
  }
}

pub proof fn safe_ballast_forgives_errors(craft: Craft, water: [Layer]) {
  require craft.is_in_range(), layers.is_plausible(water), craft.is_safe(water)

  claim craft.forgives_errors(water)

  prove every extra_g: F32 {
    if 0.0 <= extra_g < craft.reserve_g { craft.forgives(water, extra_g) }
  } by {
    spec stop = craft.passed_if_heavier(water)
    if stop < water.size { more_mass_sinks(craft, water[stop], extra_g) }
    prove every dbar, layer in water {
      if craft.rises_through(layer) { craft.lifts(layer, extra_g) }
    }
  }
}

// More ballast never makes a dive shallower, and is never safer.
pub proof fn heavier_sinks(float: Design, water: [Layer], light: Ballast, heavy: Ballast) {
  require layers.is_plausible(water), light <= heavy

  claim craft(float, light).passed(water) <= craft(float, heavy).passed(water)
  claim if craft(float, heavy).is_safe(water) { craft(float, light).is_safe(water) }

  spec (a, b) = (craft(float, light), craft(float, heavy))
  prove every layer in water {
    (not a.sinks_through(layer) or b.sinks_through(layer))
      and (not a.sinks_through_with(layer, a.reserve_g) or b.sinks_through_with(layer, b.reserve_g))
      and (not b.rises_through(layer) or a.rises_through(layer))
  } by {
    heavier_in_a_layer(float, layer, light, heavy)
  }
}

pub proof fn decisive_is_enough(float: Design, water: [Layer]) {
  require layers.is_plausible(water)

  claim craft(float, decisive).reaches(water) and not craft(float, decisive).is_safe(water)
  claim craft(float, -decisive).is_safe(water) and not craft(float, -decisive).reaches(water)

  craft_is_in_range(float, decisive)
  craft_is_in_range(float, -decisive)
  spec (light, heavy) = (craft(float, -decisive), craft(float, decisive))
  prove light.grams == -1e7 and heavy.grams == 1e7
  prove every layer in water {
    heavy.sinks_through(layer) and not heavy.rises_through(layer)
  } by {
    prove heavy.neutral_oil(layer) >= 1.9e6
  }

  prove every layer in water {
    light.rises_through(layer) and not light.sinks_through(layer)
  } by {
    prove light.neutral_oil(layer) <= -1.9e6
  }

  prove not light.sinks_through(water[0]) and not heavy.rises_through(water[0])
}

// Two ballasts that are next to each other are enough to place an edge.
pub proof fn lightest_is_between(float: Design, water: [Layer], light: Ballast, heavy: Ballast) {
  require layers.is_plausible(water), heavy.units - light.units <= 1
  require not craft(float, light).reaches(water), craft(float, heavy).reaches(water)

  claim is_lightest(float, water, heavy)

  prove every ballast: Ballast { craft(float, ballast).reaches(water) == (ballast >= heavy) } by {
    if ballast >= heavy {
      heavier_sinks(float, water, heavy, ballast)
    } else {
      heavier_sinks(float, water, ballast, light)
    }
  }
}

pub proof fn heaviest_is_between(float: Design, water: [Layer], light: Ballast, heavy: Ballast) {
  require layers.is_plausible(water), heavy.units - light.units <= 1
  require craft(float, light).is_safe(water), not craft(float, heavy).is_safe(water)

  claim is_heaviest(float, water, light)

  prove every ballast: Ballast { craft(float, ballast).is_safe(water) == (ballast <= light) } by {
    if ballast <= light {
      heavier_sinks(float, water, ballast, light)
    } else {
      heavier_sinks(float, water, heavy, ballast)
    }
  }
}

spec fn Craft.reaches_if_heavier(self, water: [Layer]) -> Bool {
  @passed_if_heavier(water) == water.size
}

// Two columns of water give the same verdicts for the ballasts from `light` to `heavy`, and agree
// on whether any heavier one reaches the target.
pub spec fn are_alike(
  float: Design,
  a: [Layer],
  b: [Layer],
  light: Ballast,
  heavy: Ballast,
) -> Bool {
  every ballast: Ballast {
    if ballast >= light {
      craft(float, ballast).reaches(a) == craft(float, ballast).reaches(b)
        and craft(float, ballast).reaches_if_heavier(a)
          == craft(float, ballast).reaches_if_heavier(b)
        and (ballast > heavy
          or craft(float, ballast).is_safe(a) == craft(float, ballast).is_safe(b))
    }
  }
}

pub proof fn keeping_a_layer(
  float: Design,
  kept: [Layer],
  water: [Layer],
  layer: Layer,
  light: Ballast,
  heavy: Ballast,
) {
  require kept.size > 0, water.size > 0, are_alike(float, kept, water, light, heavy)

  claim are_alike(float, kept + [layer], water + [layer], light, heavy)
}

pub proof fn skipping_a_layer(
  float: Design,
  water: [Layer],
  layer: Layer,
  light: Ballast,
  heavy: Ballast,
) {
  require water.size > 0, layer.is_plausible()
  require craft(float, light).sinks_through(layer), craft(float, heavy).rises_through(layer)

  claim are_alike(float, water, water + [layer], light, heavy)

  prove every ballast: Ballast {
    if ballast >= light {
      craft(float, ballast).reaches(water) == craft(float, ballast).reaches(water + [layer])
        and craft(float, ballast).reaches_if_heavier(water)
          == craft(float, ballast).reaches_if_heavier(water + [layer])
        and (ballast > heavy
          or craft(float, ballast).is_safe(water) == craft(float, ballast).is_safe(water + [layer]))
    }
  } by {
    heavier_in_a_layer(float, layer, light, ballast)
    craft_is_in_range(float, ballast)
    more_mass_sinks(craft(float, ballast), layer, 0.0)
    if ballast <= heavy { heavier_in_a_layer(float, layer, ballast, heavy) }
  }
}

// Edges that are between the two ballasts are the same in both.
pub proof fn edges_are_alike(
  float: Design,
  kept: [Layer],
  water: [Layer],
  light: Ballast,
  heavy: Ballast,
  lightest: Ballast,
  heaviest: Ballast,
) {
  require layers.is_plausible(water), are_alike(float, kept, water, light, heavy)
  require is_lightest(float, kept, lightest), is_heaviest(float, kept, heaviest)
  require light < lightest, light <= heaviest < heavy

  claim is_lightest(float, water, lightest) and is_heaviest(float, water, heaviest)

  lightest_is_between(float, water, lightest - 0.01, lightest)
  heaviest_is_between(float, water, heaviest, heaviest + 0.01)
}

// Repeating a profile's last layer moves neither edge.
pub proof fn repeats_keep_the_edges(
  float: Design,
  lane: [Layer],
  count: Int,
  lightest: Ballast,
  heaviest: Ballast,
) {
  require layers.repeats_after(lane, count)
  require is_lightest(float, lane, lightest), is_heaviest(float, lane, heaviest)

  claim is_lightest(float, lane[..count], lightest) and is_heaviest(float, lane[..count], heaviest)

  prove every ballast: Ballast {
    craft(float, ballast).reaches(lane) == craft(float, ballast).reaches(lane[..count])
      and craft(float, ballast).is_safe(lane) == craft(float, ballast).is_safe(lane[..count])
  }
}

proof fn pace_is_in_range(craft: Craft, layer: Layer, force: F32) {
  require craft.is_in_range(), layer.is_plausible()

  claim 0.0 <= craft.pace(layer, force) <= 4e3

  prove (if force > craft.stall_oil { force } else { craft.stall_oil }).sqrt() >= 3e-4
}

proof fn descent_is_in_range(
  craft: Craft,
  water: [Layer],
  top_dbar: Int,
  start_oil: F32,
  index: Int,
) {
  require craft.is_in_range(), layers.is_plausible(water), 0 <= index <= water.size

  spec here = craft.descent(water, top_dbar, start_oil, index)
  claim 0.0 <= F64(here.pace) <= F64(index) * 5e3

  if index > 0 {
    descent_is_in_range(craft, water, top_dbar, start_oil, index - 1)
    spec (above, layer) = (craft.descent(water, top_dbar, start_oil, index - 1), water[index - 1])
    pace_is_in_range(craft, layer, craft.sinking_force(layer, here.oil))
    sum_grows(above.pace, craft.pace(layer, craft.sinking_force(layer, here.oil)), index - 1, 5e3)
  }
}

proof fn ascent_is_in_range(craft: Craft, water: [Layer], start_oil: F32, dbar: Int) {
  require craft.is_in_range(), layers.is_plausible(water), 0 <= dbar <= water.size
  require craft.empty <= start_oil <= craft.full
  decreases water.size - dbar

  spec here = craft.ascent(water, start_oil, dbar)
  claim start_oil <= here.oil <= craft.full
  claim 0.0 <= F64(here.pace) <= F64(water.size - dbar) * 5e3
  claim 0.0 <= F64(here.oil_dbar) <= F64(water.size - dbar) * 2e10

  if dbar <= craft.deepest_dbar(water) {
    ascent_is_in_range(craft, water, start_oil, dbar + 1)
    spec (below, layer, oil) = (craft.ascent(water, start_oil, dbar + 1), water[dbar], here.oil)
    prove craft.empty <= below.oil <= oil <= craft.full
    pace_is_in_range(craft, layer, craft.rising_force(layer, oil))
    sum_grows(
      below.pace,
      craft.pace(layer, craft.rising_force(layer, oil)),
      water.size - dbar - 1,
      5e3,
    )
    sum_grows(below.oil_dbar, (oil - below.oil) * F32(dbar), water.size - dbar - 1, 2e10)
  }
}

// The terms leave room for the sum's rounding.
proof fn sum_grows(sum: F32, term: F32, count: Int, each: F64) {
  require 0 <= count <= 10_001, each == 5e3 or each == 2e10
  require 0.0 <= F64(sum) <= F64(count) * each, 0.0 <= F64(term) <= 0.9 * each

  claim 0.0 <= F64(sum + term) <= F64(count + 1) * each
  claim F64(sum) <= F64(count + 1) * each
}

// No part of a dive gives energy back, and no figure is infinite or NaN.
pub proof fn costs_are_in_range(float: Design, water: [Layer], ballast: Ballast) {
  require layers.is_plausible(water)

  claim 0.0
    <= dive_in(float, water, ballast).pump_j
    <= dive_in(float, water, ballast).cycle_j
    <= 1e30
  claim if dive_in(float, water, ballast).surfaces {
    dive_in(float, water, ballast).cycle_j >= 1e-5
  }

  spec (flier, flown) = (craft(float, ballast), dive_in(float, water, ballast))
  craft_is_in_range(float, ballast)
  spec upper = upper_water(float, water)
  spec (lower, parked_oil) = (water[upper.size..], flier.parked_oil(upper))
  spec (first, second) = (flier.first_descent(upper), flier.second_descent(upper, lower))
  spec up = flier.ascent(water, second.oil, 0)
  stops_empty(flier, upper, 0, flier.full, upper.size)
  descent_is_in_range(flier, upper, 0, flier.full, upper.size)
  prove flier.empty <= first.oil <= parked_oil <= flier.full
  if lower.size > 0 {
    stops_empty(flier, lower, upper.size, parked_oil, lower.size)
    descent_is_in_range(flier, lower, upper.size, parked_oil, lower.size)
  }

  prove flier.empty <= second.oil <= parked_oil
  ascent_is_in_range(flier, water, second.oil, 0)
  prove 0.0 <= second.oil <= flown.final_oil_cm3 <= 1e6
  prove 0.0 <= first.pace <= 6e7 and 0.0 <= second.pace <= 6e7
  prove 0.0 <= up.pace <= 1e8 and 0.0 <= up.oil_dbar <= 1e15
  seconds_are_in_range(float, first.pace + second.pace)
  seconds_are_in_range(float, up.pace)
  spec cm3 = F64(parked_oil) - F64(first.oil) + (F64(flown.final_oil_cm3) - F64(second.oil))
  spec oil_dbar = F64(parked_oil - first.oil) * F64(flown.parked_dbar) + F64(up.oil_dbar)
  pumping_is_in_range(
    first.oil, parked_oil, second.oil, flown.final_oil_cm3, flown.parked_dbar, up.oil_dbar,
  )
  energy_is_in_range(float, cm3, oil_dbar, flown.descent_s, flown.ascent_s, flown.surfaces)
}

proof fn seconds_are_in_range(float: Design, pace: F32) {
  require 0.0 <= pace <= 2e8

  claim 0.0 <= seconds(float, pace) <= 1e13

  prove 0.0 <= drag_oil(float).sqrt() <= 30.0
}

proof fn pumping_is_in_range(
  first: F32,
  parked: F32,
  second: F32,
  last: F32,
  dbar: Int,
  rising: F32,
) {
  require 0.0 <= first <= parked <= 1e6, 0.0 <= second <= parked, second <= last <= 1e6
  require 0 <= dbar <= 10_001, 0.0 <= rising <= 1e15

  claim 0.0 <= F64(parked) - F64(first) + (F64(last) - F64(second)) <= 3e6
  claim 0.0 <= F64(parked - first) * F64(dbar) + F64(rising) <= 1e16

  prove 0.0 <= F64(parked) - F64(first) <= 1.1e6 and 0.0 <= F64(last) - F64(second) <= 1.1e6
}

proof fn energy_is_in_range(
  float: Design,
  cm3: F64,
  oil_dbar: F64,
  descent_s: F64,
  ascent_s: F64,
  surfaces: Bool,
) {
  require 0.0 <= cm3 <= 3e6,
    0.0 <= oil_dbar <= 1e16,
    0.0 <= descent_s <= 1e13,
    0.0 <= ascent_s <= 1e13

  spec pump_j = pump_energy(float, cm3, oil_dbar)
  spec moving_s = descent_s + ascent_s + cm3 / float.pump.flow_cm3_per_s
  claim 0.0 <= pump_j <= pump_j + electronics_energy(float, moving_s, surfaces) <= 1e30
  claim if surfaces {
    pump_j + electronics_energy(float, moving_s, surfaces) >= 1e-5
  }

  prove 0.0 <= pump_j <= 1e20 and 0.0 <= moving_s <= 1e14
  prove 0.0 <= electronics_energy(float, moving_s, surfaces) <= 1e25
  prove if surfaces { electronics_energy(float, moving_s, surfaces) >= 5e-5 }
}
