// The steps from one profile's dive to the rules about a whole drift.
part of plan

// Nor is any ballast deeper than a dive that reached the target.
proof fn lighter_is_no_deeper(
  float: Design,
  drift: Drift,
  flown: Outcome,
  ballast: Ballast,
  other: Ballast,
) {
  require flown.profile < drift.size(), not drift.is_short(flown.profile, float.mission.target_dbar)
  require flown.is_of(float, drift, ballast)
  require other <= ballast or flown.deepest_dbar >= float.mission.target_dbar

  claim is_unsafe_or_stops_by(float, drift, other, flown.deepest_dbar)

  prove every water: List<Layer> {
    if is_water_of(float, drift, flown.profile, water) and flown.is_right(float, water, ballast) {
      craft(float, other).deepest_dbar(water) <= flown.deepest_dbar
    }
  } by {
    if other <= ballast { model.heavier_sinks(float, water, other, ballast) }
  }
}

proof fn other_is_no_better(
  float: Design,
  drift: Drift,
  heaviest: Limit,
  whole: [Size],
  dives: [Outcome],
  ballast: Ballast,
  other: Ballast,
) {
  require heaviest.is_heaviest(float, drift),
    limits.are_whole(float, drift, whole),
    flight.are_for(dives, whole)
  require every flown in dives { flown.is_of(float, drift, ballast) }
  require other > heaviest.grams
    or other <= ballast
    or every flown in dives { flown.deepest_dbar >= float.mission.target_dbar }

  claim is_no_better(float, drift, other, dives)

  prove every flown in dives {
    is_unsafe_or_stops_by(float, drift, other, flown.deepest_dbar)
  } by {
    // Anything heavier isn't safe in the profile that sets that limit.
    if other <= heaviest.grams { lighter_is_no_deeper(float, drift, flown, ballast, other) }
  }
}

// In a whole profile the flight shows it, and in a short one the limit does.
proof fn is_safe_anywhere(
  float: Design,
  drift: Drift,
  bounds: Limits,
  whole: [Size],
  dives: [Outcome],
  ballast: Ballast,
  index: Size,
) {
  require bounds.cover_short_profiles(float, drift),
    ballast <= bounds.heaviest.grams,
    index < drift.size()
  require drift.is_short(index, float.mission.target_dbar) or whole.has(index)
  require flight.are_for(dives, whole)
  require every flown in dives { flown.is_of(float, drift, ballast) and flown.is_safe }

  claim is_safe_in(float, drift, index, ballast)
}

proof fn dive_fits_window(
  float: Design,
  drift: Drift,
  ballast: Ballast,
  flown: Outcome,
  detail: Detail,
) {
  require flown.profile < drift.size(), not drift.is_short(flown.profile, float.mission.target_dbar)
  require is_row_of(float, drift, ballast, flown, detail)

  claim flown.is_safe == (ballast <= detail.window.heaviest)
  claim (flown.deepest_dbar >= float.mission.target_dbar) == (ballast >= detail.window.lightest)
}

proof fn cycle_is_in_range(float: Design, drift: Drift, flown: Outcome, ballast: Ballast) {
  require flown.is_of(float, drift, ballast), flown.is_safe

  claim flown.costs.are_in_range()

  prove every water: List<Layer> {
    if is_water_of(float, drift, flown.profile, water) and flown.is_right(float, water, ballast) {
      flown.costs.are_in_range()
    }
  } by {
    model.craft_is_in_range(float, ballast)
    model.safe_ballast_surfaces(craft(float, ballast), water)
    model.costs_are_in_range(float, water, ballast)
    model.costs_are_in_range(float, model.upper_water(float, water), ballast)
  }
}

proof fn safe_ballast_comes_back(float: Design, drift: Drift, index: Size, ballast: Ballast) {
  require is_safe_in(float, drift, index, ballast)

  claim comes_back(float, drift, index, ballast)

  prove every water: List<Layer> {
    if is_water_of(float, drift, index, water) and craft(float, ballast).is_safe(water) {
      craft(float, ballast).surfaces(water)
        and craft(float, ballast).surfaces(model.upper_water(float, water))
        and craft(float, ballast).forgives_errors(water)
    }
  } by {
    model.craft_is_in_range(float, ballast)
    model.safe_ballast_surfaces(craft(float, ballast), water)
    model.safe_ballast_forgives_errors(craft(float, ballast), water)
  }
}

spec fn room_to_retry(bounds: Limits, with_windows: Bool) -> Int {
  width = bounds.heaviest.grams.units - bounds.lightest.grams.units
  width + 2 * design.decisive.units + if with_windows { 0 } else { 1 }
}
