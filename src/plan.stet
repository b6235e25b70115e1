// Recommends a ballast for a whole drift.
part proofs/plan

import ./battery { Promise }
import ./design { Ballast, Design, Grams }
import ./drift { Drift }
import ./flight { Detail, Outcome, is_flown, is_row_of }
import ./kit { Load }
import ./layers { Layer, is_water_of }
import ./limits { Limit, Limits }
import ./model { craft }

pub data Plan {
  limits: Limits,
  load: Load,
  dives: List<Outcome>,   // one for each whole profile, in the drift's order
  details: List<Detail>,  // one for each dive, if they were asked for
  promise: Promise,
}

// The float wouldn't be safe in this profile even with no ballast, unless it shed these grams.
pub data TooHeavy { grams: Grams, profile: Size }

// At least one of the profiles has to be whole.
pub fn recommend(float: Design, drift: Drift, with_details: Bool = false) -> Plan {
  claim if succeeds {
    result.keeps_the_rules(float, drift) and result.has_rows(float, drift, with_details)
  }

  claim if succeeds {
    every index in 0..drift.size() { comes_back(float, drift, index, result.load.grams) }
  }

  claim if succeeds {
    every route: List<Outcome> {
      if route.size <= result.promise.cycles and battery.is_route(result.dives, route) {
        battery.lasts_for(float, route)
      }
    }
  }

  claim if fails TooHeavy(excess) { excess.is_right(float, drift) }

  chosen = settle(float, drift, limits.find(float, drift), with_details)
  prove every index in 0..drift.size() { comes_back(float, drift, index, chosen.load.grams) } by {
    safe_ballast_comes_back(float, drift, index, chosen.load.grams)
  }

  prove every flown in chosen.dives { flown.costs.are_in_range() } by {
    cycle_is_in_range(float, drift, flown, chosen.load.grams)
  }

  prove every route: List<Outcome> {
    if route.size <= chosen.promise.cycles and battery.is_route(chosen.dives, route) {
      battery.lasts_for(float, route)
    }
  } by {
    if route.size <= 1 << 40 {
      battery.any_route_is_paid(float, chosen.dives, chosen.promise, route)
    }
  }

  chosen
}

// Rule 2 of NOTES.md. The float surfaces in this profile, short or whole, from both kinds of cycle.
// It has lift all the way up even if it's heavier than was given, by less than its reserve.
spec fn comes_back(float: Design, drift: Drift, index: Size, ballast: Ballast) -> Bool {
  any water: List<Layer> {
    is_water_of(float, drift, index, water)
      and craft(float, ballast).surfaces(water)
      and craft(float, ballast).surfaces(model.upper_water(float, water))
      and craft(float, ballast).forgives_errors(water)
  }
}

// Rules 1, 2, 3 and 6 of NOTES.md.
pub spec fn Plan.keeps_the_rules(self, float: Design, drift: Drift) -> Bool {
  @load.is_made_of(float.weights)
    and (every index in 0..drift.size() { is_safe_in(float, drift, index, @load.grams) })
    and flight.are_for(@dives, drift.whole(float.mission.target_dbar))
    and (every flown in @dives { flown.is_of(float, drift, @load.grams) and flown.is_safe })
    and (every other: Load {
      if other.is_made_of(float.weights) { is_no_better(float, drift, other.grams, @dives) }
    })
    and @promise.is_right(float, @dives)
    and @limits.are_exact(float, drift)
    and @limits.cover_short_profiles(float, drift)
}

spec fn is_safe_in(float: Design, drift: Drift, index: Size, ballast: Ballast) -> Bool {
  any water: List<Layer> {
    is_water_of(float, drift, index, water) and craft(float, ballast).is_safe(water)
  }
}

// This ballast isn't safe in some profile, or its worst dive is no deeper than any of these. The
// end of a short profile doesn't count as a place where it stops.
spec fn is_no_better(float: Design, drift: Drift, ballast: Ballast, dives: [Outcome]) -> Bool {
  every flown in dives {
    is_unsafe_or_stops_by(float, drift, ballast, flown.deepest_dbar)
  }
}

spec fn is_unsafe_or_stops_by(float: Design, drift: Drift, ballast: Ballast, dbar: Int) -> Bool {
  any index in 0..drift.size() {
    any water: List<Layer> {
      is_water_of(float, drift, index, water)
        and (not craft(float, ballast).is_safe(water)
          or (not drift.is_short(index, float.mission.target_dbar)
            and craft(float, ballast).deepest_dbar(water) <= dbar))
    }
  }
}

spec fn Plan.has_rows(self, float: Design, drift: Drift, with_details: Bool) -> Bool {
  @details.size == (if with_details { @dives.size } else { 0 })
    and every i, detail in @details { is_row_of(float, drift, @load.grams, @dives[i], detail) }
}

spec fn TooHeavy.is_right(self, float: Design, drift: Drift) -> Bool {
  0 < @grams <= design.decisive
    and Limit { grams: -@grams, profile: @profile }.is_heaviest(float, drift)
}

// Chooses a ballast within the limits, and flies it in every whole profile.
//
// The first flight always bears the limits out, unless a sure range was wrong and hid a tighter
// one. Then it's flown again with every profile's window, so the rules don't depend on those
// ranges.
fn settle(float: Design, drift: Drift, proposed: Limits, with_details: Bool) -> Plan {
  proved require proposed.are_exact(float, drift), proposed.cover_short_profiles(float, drift)
  claim if succeeds {
    result.keeps_the_rules(float, drift) and result.has_rows(float, drift, with_details)
  }

  claim if fails TooHeavy(excess) { excess.is_right(float, drift) }

  whole = drift.whole(float.mission.target_dbar)
  var bounds = proposed, with_windows = with_details
  loop {
    invariant bounds.are_exact(float, drift) and bounds.cover_short_profiles(float, drift)
    invariant with_windows or not with_details

    spec room = room_to_retry(bounds, with_windows)
    Limits { lightest, heaviest } = bounds
    if heaviest.grams < 0 {
      fail TooHeavy { grams: -heaviest.grams, profile: heaviest.profile }
    }

    load = kit.choose(float.weights, lightest.grams, heaviest.grams)
    (dives, details) = flight.fly_all(float, drift, whole, load.grams, with_windows)
    promised_dbar = if load.grams >= lightest.grams { float.mission.target_dbar } else { 0 }
    if dives.all(flown => flown.is_safe and flown.deepest_dbar >= promised_dbar) {
      prove every index in 0..drift.size() { is_safe_in(float, drift, index, load.grams) } by {
        is_safe_anywhere(float, drift, bounds, whole, dives, load.grams, index)
      }

      prove every other: Load {
        if other.is_made_of(float.weights) { is_no_better(float, drift, other.grams, dives) }
      } by {
        other_is_no_better(float, drift, heaviest, whole, dives, load.grams, other.grams)
      }

      prove every flown in dives { flown.costs.are_in_range() } by {
        cycle_is_in_range(float, drift, flown, load.grams)
      }

      return Plan {
        limits: bounds,
        load,
        dives,
        details: if with_details { details } else { [] },
        promise: battery.promise(float, dives),
      }
    }

    prove every i, detail in details { detail.window.is_of(float, drift, whole[i]) }

    if with_windows {
      bounds.tighten(float, drift, whole, details.map(detail => detail.window))
    }

    prove every i, detail in details {
      dives[i].is_safe == (load.grams <= detail.window.heaviest)
        and (dives[i].deepest_dbar >= float.mission.target_dbar)
          == (load.grams >= detail.window.lightest)
    } by {
      dive_fits_window(float, drift, load.grams, dives[i], detail)
    }

    with_windows = true

    // So it can't go round for ever. A `decreases` wouldn't be checked here.
    prove 0 <= room_to_retry(bounds, with_windows) < room
  }
}

// The number of whole profiles in which the float stops above the target.
pub fn Plan.shortfall_count(self, float: Design) -> Size {
  claim (result == 0) == every flown in @dives { flown.deepest_dbar >= float.mission.target_dbar }

  @dives.count(flown => flown.deepest_dbar < float.mission.target_dbar)
}

// The first of the dives that stop highest.
pub fn Plan.shallowest(self) -> Outcome {
  claim any flown in @dives { identical(flown, result) }
  claim every flown in @dives { result.deepest_dbar <= flown.deepest_dbar }

  @dives.min_by(flown => flown.deepest_dbar) else panic("there's a profile")
}
