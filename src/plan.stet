// Recommends a ballast for a whole drift.
part proofs/plan

import ./design { Ballast, Design, Grams }
import ./drift { Drift }
import ./flight { Costs, Detail, Outcome, is_flown, is_row_of }
import ./kit { Load }
import ./layers { Layer, is_water_of }
import ./limits { Limit, Limits }
import ./model { craft }

pub data Plan {
  limits: Limits,
  load: Load,
  dives: List<Outcome>,   // one for each whole profile, in the drift's order
  details: List<Detail>,  // one for each dive, if they were asked for
  promised_cycles: Int,   // that the battery lasts, whichever of them the float meets
}

// The float wouldn't be safe in this profile even with no ballast, unless it shed these grams.
pub data TooHeavy { grams: Grams, profile: Size }

// At least one of the profiles has to be whole.
pub fn recommend(float: Design, drift: Drift, with_details: Bool = false) -> Plan {
  claim if succeeds {
    result.keeps_the_rules(float, drift) and result.has_rows(float, drift, with_details)
  }

  claim if succeeds {
    every index in 0..drift.size() { comes_back(float, drift, index, result.load.grams) }
  }

  claim if succeeds {
    every route: List<Outcome> {
      if route.size <= result.promised_cycles and is_route(result.dives, route) {
        lasts_for(float, route)
      }
    }
  }

  claim if fails TooHeavy(excess) { excess.is_right(float, drift) }

  chosen = settle(float, drift, limits.find(float, drift), with_details)
  prove every index in 0..drift.size() { comes_back(float, drift, index, chosen.load.grams) } by {
    safe_ballast_comes_back(float, drift, index, chosen.load.grams)
  }

  prove every flown in chosen.dives { flown.costs.are_in_range() } by {
    cycle_is_in_range(float, drift, flown, chosen.load.grams)
  }

  prove every route: List<Outcome> {
    if route.size <= chosen.promised_cycles and is_route(chosen.dives, route) {
      lasts_for(float, route)
    }
  } by {
    if route.size <= 1 << 40 {
      any_route_is_paid(float, chosen.dives, chosen.promised_cycles, route)
    }
  }

  chosen
}

// A route has a profile's outcome for each cycle.
spec fn is_route(dives: [Outcome], route: [Outcome]) -> Bool {
  every met in route {
    any flown in dives { identical(met, flown) }
  }
}

// Rule 6 as the float meets it, a cycle at a time. Each cycle adds a little room for rounding, so
// this stops at a trillion.
spec fn lasts_for(float: Design, route: [Outcome]) -> Bool {
  route.size > 1 << 40
    or spent_on(float, route, route.size)
      <= float.power.battery_wh * 3600.0 * (1.0 + 2e-12) * room_for(route.size)
}

spec fn room_for(count: Int) -> F64 {
  require 0 <= count <= 1 << 40

  1.0 + F64(count) * 1e-14
}

spec fn spent_on(float: Design, route: [Outcome], count: Int) -> F64 {
  require 0 <= count <= route.size

  if count == 0 { return 0.0 }
  met = route[count - 1]
  is_deep = (count - 1) % (float.mission.deep_every else 1) == 0
  spent_on(float, route, count - 1) + if is_deep { met.costs.deep_j } else { met.costs.shallow_j }
}

// Rule 2 of NOTES.md. The float surfaces in this profile, short or whole, from both kinds of cycle.
// It has lift all the way up even if it's heavier than was given, by less than its reserve.
spec fn comes_back(float: Design, drift: Drift, index: Size, ballast: Ballast) -> Bool {
  any water: List<Layer> {
    is_water_of(float, drift, index, water)
      and craft(float, ballast).surfaces(water)
      and craft(float, ballast).surfaces(model.upper_water(float, water))
      and craft(float, ballast).forgives_errors(water)
  }
}

// Rules 1, 2, 3 and 6 of NOTES.md.
pub spec fn Plan.keeps_the_rules(self, float: Design, drift: Drift) -> Bool {
  @load.is_made_of(float.weights)
    and (every index in 0..drift.size() { is_safe_in(float, drift, index, @load.grams) })
    and flight.are_for(@dives, drift.whole(float.mission.target_dbar))
    and (every flown in @dives { flown.is_of(float, drift, @load.grams) and flown.is_safe })
    and (every other: Load {
      if other.is_made_of(float.weights) { is_no_better(float, drift, other.grams, @dives) }
    })
    and is_battery_life(float, @dives, @promised_cycles)
    and @limits.are_exact(float, drift)
    and @limits.cover_short_profiles(float, drift)
}

spec fn is_safe_in(float: Design, drift: Drift, index: Size, ballast: Ballast) -> Bool {
  any water: List<Layer> {
    is_water_of(float, drift, index, water) and craft(float, ballast).is_safe(water)
  }
}

// This ballast isn't safe in some profile, or its worst dive is no deeper than any of these. The
// end of a short profile doesn't count as a place where it stops.
spec fn is_no_better(float: Design, drift: Drift, ballast: Ballast, dives: [Outcome]) -> Bool {
  every flown in dives {
    is_unsafe_or_stops_by(float, drift, ballast, flown.deepest_dbar)
  }
}

spec fn is_unsafe_or_stops_by(float: Design, drift: Drift, ballast: Ballast, dbar: Int) -> Bool {
  any index in 0..drift.size() {
    any water: List<Layer> {
      is_water_of(float, drift, index, water)
        and (not craft(float, ballast).is_safe(water)
          or (not drift.is_short(index, float.mission.target_dbar)
            and craft(float, ballast).deepest_dbar(water) <= dbar))
    }
  }
}

spec fn Plan.has_rows(self, float: Design, drift: Drift, with_details: Bool) -> Bool {
  @details.size == (if with_details { @dives.size } else { 0 })
    and every i, detail in @details { is_row_of(float, drift, @load.grams, @dives[i], detail) }
}

spec fn TooHeavy.is_right(self, float: Design, drift: Drift) -> Bool {
  0 < @grams <= design.decisive
    and Limit { grams: -@grams, profile: @profile }.is_heaviest(float, drift)
}

// Chooses a ballast within the limits, and flies it in every whole profile.
//
// The first flight always bears the limits out, unless a sure range was wrong and hid a tighter
// one. Then it's flown again with every profile's window, so the rules don't depend on those
// ranges.
fn settle(float: Design, drift: Drift, proposed: Limits, with_details: Bool) -> Plan {
  proved require proposed.are_exact(float, drift), proposed.cover_short_profiles(float, drift)
  claim if succeeds {
    result.keeps_the_rules(float, drift) and result.has_rows(float, drift, with_details)
  }

  claim if fails TooHeavy(excess) { excess.is_right(float, drift) }

  whole = drift.whole(float.mission.target_dbar)
  var bounds = proposed, with_windows = with_details
  loop {
    invariant bounds.are_exact(float, drift) and bounds.cover_short_profiles(float, drift)
    invariant with_windows or not with_details

    spec room = room_to_retry(bounds, with_windows)
    Limits { lightest, heaviest } = bounds
    if heaviest.grams < 0 {
      fail TooHeavy { grams: -heaviest.grams, profile: heaviest.profile }
    }

    load = kit.choose(float.weights, lightest.grams, heaviest.grams)
    (dives, details) = flight.fly_all(float, drift, whole, load.grams, with_windows)
    promised_dbar = if load.grams >= lightest.grams { float.mission.target_dbar } else { 0 }
    if dives.all(flown => flown.is_safe and flown.deepest_dbar >= promised_dbar) {
      prove every index in 0..drift.size() { is_safe_in(float, drift, index, load.grams) } by {
        is_safe_anywhere(float, drift, bounds, whole, dives, load.grams, index)
      }

      prove every other: Load {
        if other.is_made_of(float.weights) { is_no_better(float, drift, other.grams, dives) }
      } by {
        other_is_no_better(float, drift, heaviest, whole, dives, load.grams, other.grams)
      }

      prove every flown in dives { flown.costs.are_in_range() } by {
        cycle_is_in_range(float, drift, flown, load.grams)
      }

      return Plan {
        limits: bounds,
        load,
        dives,
        details: if with_details { details } else { [] },
        promised_cycles: cycles_in_all(float, dives),
      }
    }

    prove every i, detail in details { detail.window.is_of(float, drift, whole[i]) } by {
      prove is_flown(float, drift, whole[i], load.grams, dives, details, i)
    }

    if with_windows {
      bounds.tighten(float, drift, whole, details.map(detail => detail.window))
    }

    prove every i, detail in details {
      dives[i].is_safe == (load.grams <= detail.window.heaviest)
        and (dives[i].deepest_dbar >= float.mission.target_dbar)
          == (load.grams >= detail.window.lightest)
    } by {
      dive_fits_window(float, drift, load.grams, dives[i], detail)
    }

    with_windows = true

    // So it can't go round for ever. A `decreases` wouldn't be checked here.
    prove 0 <= room_to_retry(bounds, with_windows) < room
  }
}

// The number of whole profiles in which the float stops above the target.
pub fn Plan.shortfall_count(self, float: Design) -> Size {
  claim (result == 0) == every flown in @dives { flown.deepest_dbar >= float.mission.target_dbar }

  @dives.count(flown => flown.deepest_dbar < float.mission.target_dbar)
}

// The first of the dives that stop highest.
pub fn Plan.shallowest(self) -> Outcome {
  claim any flown in @dives { identical(flown, result) }
  claim every flown in @dives { result.deepest_dbar <= flown.deepest_dbar }

  @dives.min_by(flown => flown.deepest_dbar) else panic("there's a profile")
}

pub fn Plan.costliest(self) -> Outcome {
  @dives.max_by(flown => flown.costs.deep_j) else panic("there's a profile")
}

pub fn Plan.costliest_shallow(self) -> Outcome {
  @dives.max_by(flown => flown.costs.shallow_j) else panic("there's a profile")
}

pub fn Plan.mean_costs(self) -> Costs {
  Costs {
    deep_j: @dives.sum(flown => flown.costs.deep_j) / F64(@dives.size),
    shallow_j: @dives.sum(flown => flown.costs.shallow_j) / F64(@dives.size),
  }
}

// The cycles before the first that the battery can't pay for in full.
pub fn cycles(float: Design, costs: Costs) -> Int {
  claim if costs.are_in_range() {
    can_pay_for(float, result, costs) and not can_spare(float, result + 1, costs)
  }

  // A round is a deep cycle and the shallow ones that follow it.
  (battery_j, period) = (float.power.battery_wh * 3600.0, float.mission.period())
  round_j = costs.deep_j + F64(period - 1) * costs.shallow_j
  prove if costs.are_in_range() { 1e-5 <= round_j <= 1e34 }
  rounds = times_in(battery_j, round_j)
  prove if costs.are_in_range() { 0 <= rounds <= 1 << 49 and 0.0 <= F64(rounds) * round_j }
  left_j = battery_j - F64(rounds) * round_j - costs.deep_j
  prove if costs.are_in_range() { left_j <= 4e9 }
  more = if left_j < 0.0 { 0 } else { 1 + times_in(left_j, costs.shallow_j) }
  proof if costs.are_in_range() { life_is_right(float, costs, rounds, more) }
  prove if costs.are_in_range() { 0 <= rounds * period <= 1 << 49 }

  // The last round is unfinished, however `left_j` was rounded.
  rounds * period + min(more, period - 1)
}

fn times_in(budget_j: F64, each_j: F64) -> Int {
  claim if 0.0 <= budget_j <= 4e9 and 1e-5 <= each_j <= 1e34 {
    is_times_in(budget_j, each_j, result)
  }

  (budget_j / each_j).floor().to_int() else panic("transmitting takes energy")
}

spec fn is_times_in(budget_j: F64, each_j: F64, count: Int) -> Bool {
  0 <= count <= 1 << 49
    and F64(count) * each_j <= budget_j * (1.0 + 1e-14) + 1e-30
    and F64(count) * each_j + each_j >= budget_j * (1.0 - 1e-14)
}

// How many of the first `count` cycles are deep.
pub fn deep_cycles(float: Design, count: Int) -> Int { count.ceil_div(float.mission.period()) }

// What the first `count` cycles take. The deep ones are the first, and each that's a whole number
// of periods after it.
spec fn energy_of(float: Design, count: Int, costs: Costs) -> F64 {
  require 0 <= count <= 1 << 52

  deep = if count == 0 { 0 } else { 1 + (count - 1) / (float.mission.deep_every else 1) }
  F64(deep) * costs.deep_j + F64(count - deep) * costs.shallow_j
}

// These two leave a part in a trillion for rounding.
spec fn can_pay_for(float: Design, count: Int, costs: Costs) -> Bool {
  0 <= count <= 1 << 52
    and energy_of(float, count, costs) <= float.power.battery_wh * 3600.0 * (1.0 + 1e-12)
}

spec fn can_spare(float: Design, count: Int, costs: Costs) -> Bool {
  0 <= count <= 1 << 52
    and energy_of(float, count, costs) < float.power.battery_wh * 3600.0 * (1.0 - 1e-12)
}

// The cycles that the battery can pay for, whichever profile the float meets on each.
fn cycles_in_all(float: Design, dives: [Outcome]) -> Int {
  proved require dives.size > 0 and every flown in dives { flown.costs.are_in_range() }
  claim never panics
  claim is_battery_life(float, dives, result)

  deep = dives.max_by(flown => flown.costs.deep_j) else panic("there's a profile")
  shallow = dives.max_by(flown => flown.costs.shallow_j) else panic("there's a profile")
  cycles(float, Costs { deep_j: deep.costs.deep_j, shallow_j: shallow.costs.shallow_j })
}

// Rule 6, and that the promise isn't needlessly low. The battery pays for just this many cycles if
// each is charged as the costliest of its kind.
spec fn is_battery_life(float: Design, dives: [Outcome], count: Int) -> Bool {
  any worst: Costs {
    are_costliest(dives, worst)
      and can_pay_for(float, count, worst)
      and not can_spare(float, count + 1, worst)
  }
}

spec fn are_costliest(dives: [Outcome], worst: Costs) -> Bool {
  (every flown in dives {
    flown.costs.deep_j <= worst.deep_j and flown.costs.shallow_j <= worst.shallow_j
  })
    and (any flown in dives { flown.costs.deep_j == worst.deep_j })
    and any flown in dives { flown.costs.shallow_j == worst.shallow_j }
}
