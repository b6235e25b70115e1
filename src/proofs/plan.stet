// The steps from one profile's dive to the rules about a whole drift.
part of plan

proof fn heavier_is_lost(float: Design, drift: Drift, heaviest: Limit, other: Ballast, dbar: Int) {
  require heaviest.is_heaviest(float, drift), other > heaviest.grams

  claim is_lost_or_stops_by(float, drift, other, dbar)
}

// And no ballast goes deeper than the target.
proof fn lighter_is_no_deeper(
  float: Design,
  drift: Drift,
  index: Size,
  flown: Outcome,
  ballast: Ballast,
  other: Ballast,
) {
  require index < drift.size(), flown.is_of(float, drift, index, ballast)
  require other <= ballast or flown.deepest_dbar >= float.mission.target_dbar

  claim is_lost_or_stops_by(float, drift, other, flown.deepest_dbar)

  prove every water: List<Layer> {
    if is_water_of(float, drift, index, water) and flown.is_right(float, water, ballast) {
      craft(float, other).deepest_dbar(water) <= flown.deepest_dbar
    }
  } by {
    if other <= ballast { model.heavier_sinks(float, water, other, ballast) }
  }
}

proof fn dive_fits_window(
  float: Design,
  drift: Drift,
  index: Size,
  ballast: Ballast,
  flown: Outcome,
  detail: Detail,
) {
  require is_row_of(float, drift, index, ballast, flown, detail)

  claim flown.surfaces == (ballast <= detail.window.heaviest)
  claim (flown.deepest_dbar >= float.mission.target_dbar) == (ballast >= detail.window.lightest)
}

proof fn cycle_is_in_range(
  float: Design,
  drift: Drift,
  index: Size,
  flown: Outcome,
  ballast: Ballast,
) {
  require flown.is_of(float, drift, index, ballast), flown.surfaces

  claim 1e-5 <= flown.cycle_j <= 1e30

  prove every water: List<Layer> {
    if is_water_of(float, drift, index, water) and flown.is_right(float, water, ballast) {
      1e-5 <= flown.cycle_j <= 1e30
    }
  } by {
    model.costs_are_in_range(float, water, ballast)
  }
}
