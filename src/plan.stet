// Recommends a ballast for a whole drift.
part proofs/plan

import parallel
import ./column { Table, lane_of, lanes }
import ./design { Ballast, Design, Grams }
import ./dive { Dive }
import ./drift { Drift }
import ./kit { Load }
import ./layers { Layer, is_water_of }
import ./model { craft }
import ./limits { Limit, Limits }
import ./window { Window }

// What the summary needs to know of a profile's deep cycle, and what its shallow one costs.
pub data Outcome {
  cycle_j: F64 = 0.0,
  shallow_cycle_j: F64 = 0.0,
  parked_dbar: u16 = 0,
  deepest_dbar: u16 = 0,
  is_safe: Bool = false,
}

// The rest of what's listed about a profile.
pub data Detail {
  window: Window = Window { lightest: 0, heaviest: 0 },
  least_oil_cm3: F32 = 0.0,
  parked_oil_cm3: F32 = 0.0,
  descent_s: F64 = 0.0,
  ascent_s: F64 = 0.0,
  pump_j: F64 = 0.0,
}

pub data Plan {
  limits: Limits,
  load: Load,
  whole: List<Size>,      // the indexes of the profiles that were flown
  dives: List<Outcome>,   // one for each of those
  details: List<Detail>,  // likewise, if they were asked for
  promised_cycles: Int,   // that the battery lasts, whichever of them the float meets
}

// The float wouldn't be safe in this profile even with no ballast, unless it shed these grams.
pub data TooHeavy { grams: Grams, profile: Size }

// At least one of the profiles has to be whole.
pub fn recommend(float: Design, drift: Drift, with_details: Bool = false) -> Plan {
  claim if succeeds {
    result.keeps_the_rules(float, drift) and result.has_rows(float, drift, with_details)
  }

  claim if succeeds {
    every index in 0..drift.size() { comes_back(float, drift, index, result.load.grams) }
  }

  claim if succeeds {
    every route: List<Outcome> {
      if route.size <= result.promised_cycles and is_route(result.dives, route) {
        lasts_for(float, route)
      }
    }
  }

  claim if fails TooHeavy(excess) { excess.is_right(float, drift) }

  chosen = settle(float, drift, limits.find(float, drift), with_details)
  prove every index in 0..drift.size() { comes_back(float, drift, index, chosen.load.grams) } by {
    safe_ballast_comes_back(float, drift, index, chosen.load.grams)
  }

  prove every i, flown in chosen.dives { flown.costs().are_in_range() } by {
    cycle_is_in_range(float, drift, chosen.whole[i], flown, chosen.load.grams)
  }

  prove every route: List<Outcome> {
    if route.size <= chosen.promised_cycles and is_route(chosen.dives, route) {
      lasts_for(float, route)
    }
  } by {
    if route.size <= 1 << 40 {
      any_route_is_paid(float, chosen.dives, chosen.promised_cycles, route)
    }
  }

  chosen
}

// A route has a profile's outcome for each cycle.
spec fn is_route(dives: [Outcome], route: [Outcome]) -> Bool {
  every met in route {
    any flown in dives { identical(met, flown) }
  }
}

// Rule 6 as the float meets it, a cycle at a time. Each cycle adds a little room for rounding, so
// this stops at a trillion.
spec fn lasts_for(float: Design, route: [Outcome]) -> Bool {
  route.size > 1 << 40
    or spent_on(float, route, route.size)
      <= float.power.battery_wh * 3600.0 * (1.0 + 2e-12) * room_for(route.size)
}

spec fn room_for(count: Int) -> F64 {
  require 0 <= count <= 1 << 40

  1.0 + F64(count) * 1e-14
}

spec fn spent_on(float: Design, route: [Outcome], count: Int) -> F64 {
  require 0 <= count <= route.size

  if count == 0 { return 0.0 }
  met = route[count - 1]
  is_deep = (count - 1) % (float.mission.deep_every else 1) == 0
  spent_on(float, route, count - 1) + if is_deep { met.cycle_j } else { met.shallow_cycle_j }
}

// Rule 2 of NOTES.md. The float surfaces in this profile, short or whole, from both kinds of cycle.
// It has lift all the way up even if it's heavier than was given, by less than its reserve.
spec fn comes_back(float: Design, drift: Drift, index: Size, ballast: Ballast) -> Bool {
  any water: List<Layer> {
    is_water_of(float, drift, index, water)
      and craft(float, ballast).surfaces(water)
      and craft(float, ballast).surfaces(model.upper_water(float, water))
      and craft(float, ballast).forgives_errors(water)
  }
}

// Rules 1, 2, 3 and 6 of NOTES.md.
pub spec fn Plan.keeps_the_rules(self, float: Design, drift: Drift) -> Bool {
  @load.is_made_of(float.weights)
    and (every index in 0..drift.size() { is_safe_in(float, drift, index, @load.grams) })
    and @whole == drift.whole(float.mission.target_dbar)
    and @dives.size == @whole.size
    and (every i, flown in @dives {
      flown.is_of(float, drift, @whole[i], @load.grams) and flown.is_safe
    })
    and (every other: Load {
      if other.is_made_of(float.weights) { is_no_better(float, drift, other.grams, @dives) }
    })
    and is_battery_life(float, @dives, @promised_cycles)
    and @limits.are_exact(float, drift)
    and @limits.cover_short_profiles(float, drift)
}

spec fn is_safe_in(float: Design, drift: Drift, index: Size, ballast: Ballast) -> Bool {
  any water: List<Layer> {
    is_water_of(float, drift, index, water) and craft(float, ballast).is_safe(water)
  }
}

// This ballast isn't safe in some profile, or its worst dive is no deeper than any of these. The
// end of a short profile doesn't count as a place where it stops.
spec fn is_no_better(float: Design, drift: Drift, ballast: Ballast, dives: [Outcome]) -> Bool {
  every flown in dives {
    is_unsafe_or_stops_by(float, drift, ballast, flown.deepest_dbar)
  }
}

spec fn is_unsafe_or_stops_by(float: Design, drift: Drift, ballast: Ballast, dbar: Int) -> Bool {
  any index in 0..drift.size() {
    any water: List<Layer> {
      is_water_of(float, drift, index, water)
        and (not craft(float, ballast).is_safe(water)
          or (not drift.is_short(index, float.mission.target_dbar)
            and craft(float, ballast).deepest_dbar(water) <= dbar))
    }
  }
}

spec fn Plan.has_rows(self, float: Design, drift: Drift, with_details: Bool) -> Bool {
  @details.size == (if with_details { @dives.size } else { 0 })
    and @whole.size == @dives.size
    and every i, detail in @details {
      is_row_of(float, drift, @whole[i], @load.grams, @dives[i], detail)
    }
}

spec fn TooHeavy.is_right(self, float: Design, drift: Drift) -> Bool {
  0 < @grams <= design.decisive
    and Limit { grams: -@grams, profile: @profile }.is_heaviest(float, drift)
}

// Chooses a ballast within the limits, and flies it in every whole profile.
//
// The first flight always bears the limits out, unless a sure range was wrong and hid a tighter
// one. Then it's flown again with every profile's window, so the rules don't depend on those
// ranges.
fn settle(float: Design, drift: Drift, proposed: Limits, with_details: Bool) -> Plan {
  proved require proposed.are_exact(float, drift), proposed.cover_short_profiles(float, drift)
  claim if succeeds {
    result.keeps_the_rules(float, drift) and result.has_rows(float, drift, with_details)
  }

  claim if fails TooHeavy(excess) { excess.is_right(float, drift) }

  whole = drift.whole(float.mission.target_dbar)
  var bounds = proposed, with_windows = with_details
  loop {
    invariant bounds.are_exact(float, drift) and bounds.cover_short_profiles(float, drift)
    invariant with_windows or not with_details

    spec room = room_to_retry(bounds, with_windows)
    Limits { lightest, heaviest } = bounds
    if heaviest.grams < 0 {
      fail TooHeavy { grams: -heaviest.grams, profile: heaviest.profile }
    }

    load = kit.choose(float.weights, lightest.grams, heaviest.grams)
    (dives, details) = fly_all(float, drift, whole, load.grams, with_windows)
    promised_dbar = if load.grams >= lightest.grams { float.mission.target_dbar } else { 0 }
    if dives.all(flown => flown.is_safe and flown.deepest_dbar >= promised_dbar) {
      prove every index in 0..drift.size() { is_safe_in(float, drift, index, load.grams) } by {
        is_safe_anywhere(float, drift, bounds, whole, dives, load.grams, index)
      }

      prove every other: Load {
        if other.is_made_of(float.weights) { is_no_better(float, drift, other.grams, dives) }
      } by {
        other_is_no_better(float, drift, heaviest, whole, dives, load.grams, other.grams)
      }

      prove every i, flown in dives { flown.costs().are_in_range() } by {
        cycle_is_in_range(float, drift, whole[i], flown, load.grams)
      }

      return Plan {
        limits: bounds,
        load,
        whole,
        dives,
        details: if with_details { details } else { [] },
        promised_cycles: cycles_in_all(float, dives),
      }
    }

    prove every i, detail in details { detail.window.is_of(float, drift, whole[i]) } by {
      prove is_flown(float, drift, whole[i], load.grams, dives, details, i)
    }

    if with_windows {
      bounds.tighten(float, drift, whole, details.map(detail => detail.window))
    }

    prove every i, detail in details {
      dives[i].is_safe == (load.grams <= detail.window.heaviest)
        and (dives[i].deepest_dbar >= float.mission.target_dbar)
          == (load.grams >= detail.window.lightest)
    } by {
      dive_fits_window(float, drift, whole[i], load.grams, dives[i], detail)
    }

    with_windows = true

    // So it can't go round for ever. A `decreases` wouldn't be checked here.
    prove 0 <= room_to_retry(bounds, with_windows) < room
  }
}

// What came of flying this ballast in this profile's own water.
pub spec fn Outcome.is_of(
  self,
  float: Design,
  drift: Drift,
  index: Size,
  ballast: Ballast,
) -> Bool {
  any water: List<Layer> {
    is_water_of(float, drift, index, water) and @is_right(float, water, ballast)
  }
}

spec fn Outcome.is_right(self, float: Design, water: [Layer], ballast: Ballast) -> Bool {
  require layers.is_plausible(water)

  flown = model.dive_in(float, water, ballast)
  @is_safe == flown.is_safe
    and @deepest_dbar == flown.deepest_dbar
    and @parked_dbar == flown.parked_dbar
    and identical(@cycle_j, flown.cycle_j)
    and identical(@shallow_cycle_j, model.shallow_dive_in(float, water, ballast).cycle_j)
}

// The same for the whole of a profile's row in --dives.
spec fn is_row_of(
  float: Design,
  drift: Drift,
  index: Size,
  ballast: Ballast,
  outcome: Outcome,
  detail: Detail,
) -> Bool {
  any water: List<Layer> {
    is_water_of(float, drift, index, water)
      and outcome.is_right(float, water, ballast)
      and detail.is_right(float, water, ballast)
  }
}

spec fn Detail.is_right(self, float: Design, water: [Layer], ballast: Ballast) -> Bool {
  require layers.is_plausible(water)

  flown = model.dive_in(float, water, ballast)
  @window.is_right(float, water)
    and identical((@least_oil_cm3, @parked_oil_cm3), (flown.least_oil_cm3, flown.parked_oil_cm3))
    and identical((@descent_s, @ascent_s, @pump_j), (flown.descent_s, flown.ascent_s, flown.pump_j))
}

// Whether item `i` of these lists is about the profile at `index`. There may be no details.
spec fn is_flown(
  float: Design,
  drift: Drift,
  index: Size,
  ballast: Ballast,
  outcomes: [Outcome],
  details: [Detail],
  i: Int,
) -> Bool {
  0 <= i < outcomes.size
    and outcomes[i].is_of(float, drift, index, ballast)
    and (i >= details.size or is_row_of(float, drift, index, ballast, outcomes[i], details[i]))
}

fn fly_all(
  float: Design,
  drift: Drift,
  indexes: [Size],
  ballast: Ballast,
  with_details: Bool,
) -> (List<Outcome>, List<Detail>) {
  proved require limits.are_whole(float, drift, indexes)
  claim result.0.size == indexes.size
    and result.1.size == if with_details { indexes.size } else { 0 }
  claim every i in 0..indexes.size {
    is_flown(float, drift, indexes[i], ballast, result.0, result.1, i)
  }

  (count, size) = (indexes.size, column.batch_size(indexes.size))
  var outcomes = List.filled(count, Outcome {})
  var details = List.filled(if with_details { count } else { 0 }, Detail {})
  parallel.each_index(count.ceil_div(size), batch => {
    edit batch_outcomes = outcomes.chunk_up_to(batch, size)
    var batch_details = List.filled(if with_details { batch_outcomes.size } else { 0 }, Detail {})
    batch_indexes = indexes[batch * size..][..batch_outcomes.size]
    fly_batch(float, drift, batch_indexes, ballast, edit batch_outcomes, edit batch_details)
    if with_details { details.chunk_up_to(batch, size).copy_from(batch_details) }
  })

  (outcomes, details)
}

// It skips the details if their list is empty.
fn fly_batch(
  float: Design,
  drift: Drift,
  indexes: [Size],
  ballast: Ballast,
  edit outcomes: [Outcome],
  edit details: [Detail],
) {
  require outcomes.size == indexes.size
  proved require limits.are_whole(float, drift, indexes)

  claim every i in 0..outcomes.size {
    is_flown(float, drift, indexes[i], ballast, outcomes, details, i)
  }

  var table = Table.new(float)
  order = column.flying_order(float, drift, indexes)
  for first in 0..order.size by lanes {
    invariant every i in order[..first] {
      i < outcomes.size and is_flown(float, drift, indexes[i], ballast, outcomes, details, i)
    }

    group = order[first..].first_items(lanes)
    table.fill(float, drift, group.map(i => indexes[i]))
    flown = dive.fly(float, table.levels(), [ballast; lanes])
    shallow = if float.mission.parking_dbar() < float.mission.target_dbar {
      dive.fly_shallow(float, table.levels(), [ballast; lanes])
    } else {
      copy flown
    }

    windows = if details.is_empty() {
      List<Window>()
    } else {
      window.search_group(float, table.levels())
    }

    for k, position in group {
      invariant every i in order[..first + k] {
        i < outcomes.size and is_flown(float, drift, indexes[i], ballast, outcomes, details, i)
      }

      outcomes[position] = outcome_of(flown[k], shallow[k])
      if not details.is_empty() { details[position] = detail_of(flown[k], windows[k]) }
    }
  }
}

fn outcome_of(deep: Dive, shallow: Dive) -> Outcome {
  Outcome {
    cycle_j: deep.cycle_j,
    shallow_cycle_j: shallow.cycle_j,
    parked_dbar: u16(deep.parked_dbar),
    deepest_dbar: u16(deep.deepest_dbar),
    is_safe: deep.is_safe,
  }
}

fn detail_of(flown: Dive, window: Window) -> Detail {
  Dive { least_oil_cm3, parked_oil_cm3, descent_s, ascent_s, pump_j, .. } = flown
  Detail { window, least_oil_cm3, parked_oil_cm3, descent_s, ascent_s, pump_j }
}

// The number of whole profiles in which the float stops above the target.
pub fn Plan.shortfall_count(self, float: Design) -> Size {
  claim (result == 0) == every flown in @dives { flown.deepest_dbar >= float.mission.target_dbar }

  @dives.count(flown => flown.deepest_dbar < float.mission.target_dbar)
}

pub fn Plan.shallowest(self) -> Size {
  claim result < @dives.size
    and every flown in @dives { @dives[result].deepest_dbar <= flown.deepest_dbar }

  @dives.find_min_by(flown => flown.deepest_dbar) else panic("there's a profile")
}

pub fn Plan.costliest(self) -> Size {
  @dives.find_max_by(flown => flown.cycle_j) else panic("there's a profile")
}

pub fn Plan.costliest_shallow(self) -> Size {
  @dives.find_max_by(flown => flown.shallow_cycle_j) else panic("there's a profile")
}

// The energy of a cycle of each kind.
pub data Costs { deep_j: F64, shallow_j: F64 }

spec fn Costs.are_in_range(self) -> Bool { 1e-5 <= @deep_j <= 1e30 and 1e-5 <= @shallow_j <= 1e30 }

pub fn Outcome.costs(self) -> Costs { Costs { deep_j: @cycle_j, shallow_j: @shallow_cycle_j } }

pub fn Plan.mean_costs(self) -> Costs {
  Costs {
    deep_j: @dives.sum(flown => flown.cycle_j) / F64(@dives.size),
    shallow_j: @dives.sum(flown => flown.shallow_cycle_j) / F64(@dives.size),
  }
}

// The cycles before the first that the battery can't pay for in full.
pub fn cycles(float: Design, costs: Costs) -> Int {
  claim if costs.are_in_range() {
    can_pay_for(float, result, costs) and not can_spare(float, result + 1, costs)
  }

  // A round is a deep cycle and the shallow ones that follow it.
  (battery_j, period) = (float.power.battery_wh * 3600.0, float.mission.period())
  round_j = costs.deep_j + F64(period - 1) * costs.shallow_j
  prove if costs.are_in_range() { 1e-5 <= round_j <= 1e34 }
  rounds = times_in(battery_j, round_j)
  prove if costs.are_in_range() { 0 <= rounds <= 1 << 49 and 0.0 <= F64(rounds) * round_j }
  left_j = battery_j - F64(rounds) * round_j - costs.deep_j
  prove if costs.are_in_range() { left_j <= 4e9 }
  more = if left_j < 0.0 { 0 } else { 1 + times_in(left_j, costs.shallow_j) }
  proof if costs.are_in_range() { life_is_right(float, costs, rounds, more) }
  prove if costs.are_in_range() { 0 <= rounds * period <= 1 << 49 }

  // The last round is unfinished, however `left_j` was rounded.
  rounds * period + min(more, period - 1)
}

fn times_in(budget_j: F64, each_j: F64) -> Int {
  claim if 0.0 <= budget_j <= 4e9 and 1e-5 <= each_j <= 1e34 {
    is_times_in(budget_j, each_j, result)
  }

  (budget_j / each_j).floor().to_int() else panic("transmitting takes energy")
}

spec fn is_times_in(budget_j: F64, each_j: F64, count: Int) -> Bool {
  0 <= count <= 1 << 49
    and F64(count) * each_j <= budget_j * (1.0 + 1e-14) + 1e-30
    and F64(count) * each_j + each_j >= budget_j * (1.0 - 1e-14)
}

// How many of the first `count` cycles are deep.
pub fn deep_cycles(float: Design, count: Int) -> Int { count.ceil_div(float.mission.period()) }

// What the first `count` cycles take. The deep ones are the first, and each that's a whole number
// of periods after it.
spec fn energy_of(float: Design, count: Int, costs: Costs) -> F64 {
  require 0 <= count <= 1 << 52

  deep = if count == 0 { 0 } else { 1 + (count - 1) / (float.mission.deep_every else 1) }
  F64(deep) * costs.deep_j + F64(count - deep) * costs.shallow_j
}

// These two leave a part in a trillion for rounding.
spec fn can_pay_for(float: Design, count: Int, costs: Costs) -> Bool {
  0 <= count <= 1 << 52
    and energy_of(float, count, costs) <= float.power.battery_wh * 3600.0 * (1.0 + 1e-12)
}

spec fn can_spare(float: Design, count: Int, costs: Costs) -> Bool {
  0 <= count <= 1 << 52
    and energy_of(float, count, costs) < float.power.battery_wh * 3600.0 * (1.0 - 1e-12)
}

// The cycles that the battery can pay for, whichever profile the float meets on each.
fn cycles_in_all(float: Design, dives: [Outcome]) -> Int {
  proved require dives.size > 0 and every flown in dives { flown.costs().are_in_range() }
  claim never panics
  claim is_battery_life(float, dives, result)

  deep = dives.max_by(flown => flown.cycle_j) else panic("there's a profile")
  shallow = dives.max_by(flown => flown.shallow_cycle_j) else panic("there's a profile")
  cycles(float, Costs { deep_j: deep.cycle_j, shallow_j: shallow.shallow_cycle_j })
}

// Rule 6, and that the promise isn't needlessly low. The battery pays for just this many cycles if
// each is charged as the costliest of its kind.
spec fn is_battery_life(float: Design, dives: [Outcome], count: Int) -> Bool {
  any worst: Costs {
    are_costliest(dives, worst)
      and can_pay_for(float, count, worst)
      and not can_spare(float, count + 1, worst)
  }
}

spec fn are_costliest(dives: [Outcome], worst: Costs) -> Bool {
  (every flown in dives {
    flown.cycle_j <= worst.deep_j and flown.shallow_cycle_j <= worst.shallow_j
  })
    and (any flown in dives { flown.cycle_j == worst.deep_j })
    and any flown in dives { flown.shallow_cycle_j == worst.shallow_j }
}
