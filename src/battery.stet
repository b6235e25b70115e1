// How many cycles the battery lasts.
part proofs/battery

import ./design { Design }
import ./flight { Costs, Outcome }

// The cycles that the battery can pay for, whichever profile the float meets on each, and the dives
// that those are charged as. Of dives that cost the same, it has the first.
pub data Promise { cycles: Int, costliest_deep: Outcome, costliest_shallow: Outcome }

pub fn promise(float: Design, dives: [Outcome]) -> Promise {
  proved require dives.size > 0 and every flown in dives { flown.costs.are_in_range() }
  claim never panics
  claim result.is_right(float, dives)

  deep = dives.max_by(flown => flown.costs.deep_j) else panic("there's a profile")
  shallow = dives.max_by(flown => flown.costs.shallow_j) else panic("there's a profile")
  worst = Costs { deep_j: deep.costs.deep_j, shallow_j: shallow.costs.shallow_j }
  Promise { cycles: cycles(float, worst), costliest_deep: deep, costliest_shallow: shallow }
}

// Rule 6 of NOTES.md, and that the promise isn't needlessly low. The battery pays for just this
// many cycles if each is charged as the costliest of its kind.
pub spec fn Promise.is_right(self, float: Design, dives: [Outcome]) -> Bool {
  (any flown in dives { identical(flown, @costliest_deep) })
    and (any flown in dives { identical(flown, @costliest_shallow) })
    and (every flown in dives {
      flown.costs.deep_j <= @worst().deep_j and flown.costs.shallow_j <= @worst().shallow_j
    })
    and can_pay_for(float, @cycles, @worst())
    and not can_spare(float, @cycles + 1, @worst())
}

spec fn Promise.worst(self) -> Costs {
  Costs { deep_j: @costliest_deep.costs.deep_j, shallow_j: @costliest_shallow.costs.shallow_j }
}

pub fn mean_costs(dives: [Outcome]) -> Costs {
  Costs {
    deep_j: dives.sum(flown => flown.costs.deep_j) / F64(dives.size),
    shallow_j: dives.sum(flown => flown.costs.shallow_j) / F64(dives.size),
  }
}

// The cycles before the first that the battery can't pay for in full.
pub fn cycles(float: Design, costs: Costs) -> Int {
  claim if costs.are_in_range() {
    can_pay_for(float, result, costs) and not can_spare(float, result + 1, costs)
  }

  // A round is a deep cycle and the shallow ones that follow it.
  (battery_j, period) = (float.power.battery_wh * 3600.0, float.mission.period())
  round_j = costs.deep_j + F64(period - 1) * costs.shallow_j
  prove if costs.are_in_range() { 1e-5 <= round_j <= 1e34 }
  rounds = times_in(battery_j, round_j)
  prove if costs.are_in_range() { 0 <= rounds <= 1 << 49 and 0.0 <= F64(rounds) * round_j }
  left_j = battery_j - F64(rounds) * round_j - costs.deep_j
  prove if costs.are_in_range() { left_j <= 4e9 }
  more = if left_j < 0.0 { 0 } else { 1 + times_in(left_j, costs.shallow_j) }
  proof if costs.are_in_range() { life_is_right(float, costs, rounds, more) }
  prove if costs.are_in_range() { 0 <= rounds * period <= 1 << 49 }

  // The last round is unfinished, however `left_j` was rounded.
  rounds * period + min(more, period - 1)
}

fn times_in(budget_j: F64, each_j: F64) -> Int {
  claim if 0.0 <= budget_j <= 4e9 and 1e-5 <= each_j <= 1e34 {
    is_times_in(budget_j, each_j, result)
  }

  (budget_j / each_j).floor().to_int() else panic("transmitting takes energy")
}

spec fn is_times_in(budget_j: F64, each_j: F64, count: Int) -> Bool {
  0 <= count <= 1 << 49
    and F64(count) * each_j <= budget_j * (1.0 + 1e-14) + 1e-30
    and F64(count) * each_j + each_j >= budget_j * (1.0 - 1e-14)
}

// How many of the first `count` cycles are deep.
pub fn deep_cycles(float: Design, count: Int) -> Int { count.ceil_div(float.mission.period()) }

// What the first `count` cycles take. The deep ones are the first, and each that's a whole number
// of periods after it.
spec fn energy_of(float: Design, count: Int, costs: Costs) -> F64 {
  require 0 <= count <= 1 << 52

  deep = if count == 0 { 0 } else { 1 + (count - 1) / (float.mission.deep_every else 1) }
  F64(deep) * costs.deep_j + F64(count - deep) * costs.shallow_j
}

// These two leave a part in a trillion for rounding.
spec fn can_pay_for(float: Design, count: Int, costs: Costs) -> Bool {
  0 <= count <= 1 << 52
    and energy_of(float, count, costs) <= float.power.battery_wh * 3600.0 * (1.0 + 1e-12)
}

spec fn can_spare(float: Design, count: Int, costs: Costs) -> Bool {
  0 <= count <= 1 << 52
    and energy_of(float, count, costs) < float.power.battery_wh * 3600.0 * (1.0 - 1e-12)
}

// A route has a profile's outcome for each cycle.
pub spec fn is_route(dives: [Outcome], route: [Outcome]) -> Bool {
  every met in route {
    any flown in dives { identical(met, flown) }
  }
}

// Rule 6 as the float meets it, a cycle at a time. Each cycle adds a little room for
// rounding, so this stops at a trillion.
pub spec fn lasts_for(float: Design, route: [Outcome]) -> Bool {
  route.size > 1 << 40
    or spent_on(float, route, route.size)
      <= float.power.battery_wh * 3600.0 * (1.0 + 2e-12) * room_for(route.size)
}

spec fn room_for(count: Int) -> F64 {
  require 0 <= count <= 1 << 40

  1.0 + F64(count) * 1e-14
}

spec fn spent_on(float: Design, route: [Outcome], count: Int) -> F64 {
  require 0 <= count <= route.size

  if count == 0 { return 0.0 }
  met = route[count - 1]
  is_deep = (count - 1) % (float.mission.deep_every else 1) == 0
  spent_on(float, route, count - 1) + if is_deep { met.costs.deep_j } else { met.costs.shallow_j }
}
