// The steps from one profile's dive to the rules about a whole drift.
part of plan

// Nor is any ballast deeper than a dive that reached the target.
proof fn lighter_is_no_deeper(
  float: Design,
  drift: Drift,
  index: Size,
  flown: Outcome,
  ballast: Ballast,
  other: Ballast,
) {
  require index < drift.size(), flown.is_of(float, drift, index, ballast)
  require other <= ballast or flown.deepest_dbar >= float.mission.target_dbar

  claim is_unsafe_or_stops_by(float, drift, other, flown.deepest_dbar)

  prove every water: List<Layer> {
    if is_water_of(float, drift, index, water) and flown.is_right(float, water, ballast) {
      craft(float, other).deepest_dbar(water) <= flown.deepest_dbar
    }
  } by {
    if other <= ballast { model.heavier_sinks(float, water, other, ballast) }
  }
}

proof fn other_is_no_better(
  float: Design,
  drift: Drift,
  heaviest: Limit,
  dives: [Outcome],
  ballast: Ballast,
  other: Ballast,
) {
  require heaviest.is_heaviest(float, drift), dives.size == drift.size()
  require every i, flown in dives { flown.is_of(float, drift, i, ballast) }
  require other > heaviest.grams
    or other <= ballast
    or every flown in dives { flown.deepest_dbar >= float.mission.target_dbar }

  claim is_no_better(float, drift, other, dives)

  prove every i, flown in dives {
    is_unsafe_or_stops_by(float, drift, other, flown.deepest_dbar)
  } by {
    // Anything heavier isn't safe in the profile that sets that limit.
    if other <= heaviest.grams { lighter_is_no_deeper(float, drift, i, flown, ballast, other) }
  }
}

proof fn dive_fits_window(
  float: Design,
  drift: Drift,
  index: Size,
  ballast: Ballast,
  flown: Outcome,
  detail: Detail,
) {
  require is_row_of(float, drift, index, ballast, flown, detail)

  claim flown.is_safe == (ballast <= detail.window.heaviest)
  claim (flown.deepest_dbar >= float.mission.target_dbar) == (ballast >= detail.window.lightest)
}

proof fn cycle_is_in_range(
  float: Design,
  drift: Drift,
  index: Size,
  flown: Outcome,
  ballast: Ballast,
) {
  require flown.is_of(float, drift, index, ballast), flown.is_safe

  claim flown.costs().are_in_range()

  prove every water: List<Layer> {
    if is_water_of(float, drift, index, water) and flown.is_right(float, water, ballast) {
      flown.costs().are_in_range()
    }
  } by {
    model.craft_is_in_range(float, ballast)
    model.safe_ballast_surfaces(craft(float, ballast), water)
    model.costs_are_in_range(float, water, ballast)
  }
}

proof fn safe_dive_comes_back(
  float: Design,
  drift: Drift,
  index: Size,
  flown: Outcome,
  ballast: Ballast,
) {
  require flown.is_of(float, drift, index, ballast), flown.is_safe

  claim comes_back(float, drift, index, ballast)

  prove every water: List<Layer> {
    if is_water_of(float, drift, index, water) and flown.is_right(float, water, ballast) {
      craft(float, ballast).surfaces(water) and craft(float, ballast).forgives_errors(water)
    }
  } by {
    model.craft_is_in_range(float, ballast)
    model.safe_ballast_surfaces(craft(float, ballast), water)
    model.safe_ballast_forgives_errors(craft(float, ballast), water)
  }
}

spec fn room_to_retry(bounds: Limits, with_windows: Bool) -> Int {
  width = bounds.heaviest.grams.units - bounds.lightest.grams.units
  width + 2 * design.decisive.units + if with_windows { 0 } else { 1 }
}
