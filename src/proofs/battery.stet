// The arithmetic of the battery's life, with its rounding.
part of battery

spec fn round_energy(period: Int, costs: Costs) -> F64 {
  require 1 <= period <= 1000

  costs.deep_j + F64(period - 1) * costs.shallow_j
}

// The arithmetic of `cycles`.
proof fn life_is_right(float: Design, costs: Costs, rounds: Int, more: Int) {
  spec (battery_j, period) = (float.power.battery_wh * 3600.0, float.mission.period())
  spec round_j = round_energy(period, costs)

  require costs.are_in_range(), is_times_in(battery_j, round_j, rounds)

  spec left_j = battery_j - F64(rounds) * round_j - costs.deep_j

  require if left_j < 0.0 { more == 0 } else { is_times_in(left_j, costs.shallow_j, more - 1) }

  spec last = min(more, period - 1)
  claim 0 <= rounds * period <= 1 << 49 and can_pay_for(float, rounds * period + last, costs)
  claim not can_spare(float, rounds * period + last + 1, costs)

  prove 1e-5 <= round_j <= 1e34 and 3.0 <= battery_j <= 3.7e9
  prove 0.0 <= F64(rounds) * round_j <= 4e9
  rounds_are_few(rounds, period, costs)
  rounds_add_up(float, rounds, last, costs)
  rounds_add_up(float, rounds, last + 1, costs)
  last_round_is_paid(battery_j, F64(rounds) * round_j, costs, more, last)
  next_cycle_is_not(battery_j, F64(rounds) * round_j, costs, more, period)
}

spec fn part_energy(count: Int, costs: Costs) -> F64 {
  require 0 <= count <= 1000

  if count == 0 { 0.0 } else { costs.deep_j + F64(count - 1) * costs.shallow_j }
}

proof fn last_round_is_paid(battery_j: F64, whole_j: F64, costs: Costs, more: Int, last: Int) {
  require costs.are_in_range(), 3.0 <= battery_j <= 3.7e9, 0 <= last <= min(more, 1000)
  require 0.0 <= whole_j <= battery_j * (1.0 + 1e-14) + 1e-30

  spec left_j = battery_j - whole_j - costs.deep_j

  require if left_j < 0.0 { more == 0 } else { is_times_in(left_j, costs.shallow_j, more - 1) }

  claim 0.0 <= whole_j + part_energy(last, costs) <= battery_j * (1.0 + 1e-13)

  if last > 0 {
    prove F64(last - 1) <= F64(more - 1)
    prove 0.0 <= F64(last - 1) * costs.shallow_j <= F64(more - 1) * costs.shallow_j
  }
}

proof fn next_cycle_is_not(battery_j: F64, whole_j: F64, costs: Costs, more: Int, period: Int) {
  require costs.are_in_range(), 3.0 <= battery_j <= 3.7e9, 1 <= period <= 1000
  require 0.0 <= whole_j <= 4e9, whole_j + round_energy(period, costs) >= battery_j * (1.0 - 1e-14)

  spec left_j = battery_j - whole_j - costs.deep_j

  require if left_j < 0.0 { more == 0 } else { is_times_in(left_j, costs.shallow_j, more - 1) }

  claim battery_j * (1.0 - 1e-13) <= whole_j + part_energy(min(more, period - 1) + 1, costs) <= 1e35

  if more > 0 and more >= period - 1 {
    prove identical(part_energy(min(more, period - 1) + 1, costs), round_energy(period, costs))
  }
}

proof fn rounds_are_few(rounds: Int, period: Int, costs: Costs) {
  require costs.are_in_range(), 1 <= period <= 1000, 0 <= rounds <= 1 << 49
  require F64(rounds) * round_energy(period, costs) <= 4e9

  claim rounds * period <= 1 << 49

  is_few(rounds * period)
}

proof fn is_few(count: Int) {
  require 0 <= count <= 1 << 60, F64(count) <= 5.1e14

  claim count <= 1 << 49
}

// The energy of some whole rounds and `more` cycles, taken a round at a time.
proof fn rounds_add_up(float: Design, rounds: Int, more: Int, costs: Costs) {
  spec period = float.mission.period()

  require costs.are_in_range(),
    0 <= more <= period,
    0 <= rounds <= 1 << 49,
    rounds * period <= 1 << 49

  spec total_j = F64(rounds) * round_energy(period, costs) + part_energy(more, costs)
  claim total_j * (1.0 - 1e-14)
    <= energy_of(float, rounds * period + more, costs)
    <= total_j * (1.0 + 1e-14)

  spec count = rounds * period + more
  prove if count > 0 {
    1 + (count - 1) / period == if more == 0 { rounds } else { rounds + 1 }
  }

  spec (deep, shallow) = if more == 0 {
    (rounds, rounds * (period - 1))
  } else {
    (rounds + 1, rounds * (period - 1) + more - 1)
  }

  prove count - deep == shallow and 0 <= shallow <= 1 << 50
  prove identical(
    energy_of(float, count, costs),
    F64(deep) * costs.deep_j + F64(shallow) * costs.shallow_j,
  )
  spec (r, n) = (F64(rounds), F64(period - 1))
  if more == 0 {
    regroup(r, n, 0.0, 0.0, F64(deep), F64(shallow), costs)
  } else {
    regroup(r, n, 1.0, F64(more - 1), F64(deep), F64(shallow), costs)
  }
}

proof fn regroup(r: F64, n: F64, d: F64, s: F64, deep: F64, shallow: F64, costs: Costs) {
  require costs.are_in_range(), r == 0.0 or 1.0 <= r <= 1e15, n == 0.0 or 1.0 <= n <= 1e3
  require d == 0.0 or d == 1.0, s == 0.0 or 1.0 <= s <= 1e3
  require (r + d) * (1.0 - 2e-15) <= deep <= (r + d) * (1.0 + 2e-15)
  require (r * n + s) * (1.0 - 2e-15) <= shallow <= (r * n + s) * (1.0 + 2e-15)

  spec total_j = r * (costs.deep_j + n * costs.shallow_j) + (d * costs.deep_j + s * costs.shallow_j)
  claim total_j * (1.0 - 0.8e-14)
    <= deep * costs.deep_j + shallow * costs.shallow_j
    <= total_j * (1.0 + 0.8e-14)
}

pub proof fn any_route_is_paid(float: Design, dives: [Outcome], given: Promise, route: [Outcome]) {
  require given.is_right(float, dives), every flown in dives { flown.costs.are_in_range() }
  require route.size <= min(given.cycles, 1 << 40), is_route(dives, route)

  claim lasts_for(float, route)

  spec worst = given.worst()
  prove worst.are_in_range()
  route_costs_no_more(float, route, route.size, worst)
  fewer_cost_no_more(float, route.size, given.cycles, worst)
  is_within(
    spent_on(float, route, route.size),
    energy_of(float, route.size, worst),
    float.power.battery_wh * 3600.0,
    room_for(route.size),
  )
}

proof fn is_within(spent_j: F64, worst_j: F64, battery_j: F64, room: F64) {
  require 3.0 <= battery_j <= 4e9, 1.0 <= room <= 2.0
  require 0.0 <= worst_j <= battery_j * (1.0 + 1e-12), spent_j <= worst_j * room

  claim spent_j <= battery_j * (1.0 + 2e-12) * room
}

spec fn deep_count(count: Int, period: Int) -> Int {
  require count >= 0, period >= 1

  if count == 0 { 0 } else { 1 + (count - 1) / period }
}

proof fn deep_count_grows(count: Int, period: Int) {
  require count >= 0, period >= 1

  claim 0 <= deep_count(count, period) <= count
  claim deep_count(count + 1, period)
    == deep_count(count, period) + if count % period == 0 { 1 } else { 0 }
}

proof fn both_kinds_grow(few: Int, many: Int, period: Int) {
  require 0 <= few <= many, period >= 1
  decreases many

  claim 0 <= deep_count(many, period) - deep_count(few, period) <= many - few

  if few < many { both_kinds_grow(few, many - 1, period) }
}

proof fn fewer_cost_no_more(float: Design, few: Int, many: Int, costs: Costs) {
  require 0 <= few <= many <= 1 << 52, costs.are_in_range()

  claim 0.0 <= energy_of(float, few, costs) <= energy_of(float, many, costs)

  spec (a, b) = (deep_count(few, float.mission.period()), deep_count(many, float.mission.period()))
  deep_count_grows(few, float.mission.period())
  both_kinds_grow(few, many, float.mission.period())
  prove 0.0 <= F64(a) * costs.deep_j <= F64(b) * costs.deep_j
  prove 0.0 <= F64(few - a) * costs.shallow_j <= F64(many - b) * costs.shallow_j
}

proof fn route_costs_no_more(float: Design, route: [Outcome], count: Int, worst: Costs) {
  require 0 <= count <= route.size <= 1 << 40, worst.are_in_range()
  require every met in route {
    0.0 <= met.costs.deep_j <= worst.deep_j and 0.0 <= met.costs.shallow_j <= worst.shallow_j
  }

  claim 0.0 <= spent_on(float, route, count) <= energy_of(float, count, worst) * room_for(count)

  if count > 0 {
    route_costs_no_more(float, route, count - 1, worst)
    energy_grows(float, count - 1, worst)
    spec (met, is_deep) = (route[count - 1], (count - 1) % float.mission.period() == 0)
    one_more_cycle(
      (
        spent_on(float, route, count - 1),
        if is_deep { met.costs.deep_j } else { met.costs.shallow_j },
      ),
      (energy_of(float, count - 1, worst), if is_deep { worst.deep_j } else { worst.shallow_j }),
      energy_of(float, count, worst),
      (room_for(count - 1), room_for(count)),
    )
  }
}

proof fn energy_grows(float: Design, count: Int, costs: Costs) {
  require 0 <= count < 1 << 40, costs.are_in_range()

  spec next_j = if count % float.mission.period() == 0 { costs.deep_j } else { costs.shallow_j }
  claim 0.0 <= energy_of(float, count, costs) <= 1e43
  claim (energy_of(float, count, costs) + next_j) * (1.0 - 3e-15)
    <= energy_of(float, count + 1, costs)
    <= 1e43

  deep_count_grows(count, float.mission.period())
  spec deep = deep_count(count, float.mission.period())
  one_more_of_a_kind(deep, count - deep, costs)
}

proof fn one_more_of_a_kind(deep: Int, shallow: Int, costs: Costs) {
  require 0 <= deep < 1 << 40, 0 <= shallow < 1 << 40, costs.are_in_range()

  spec (deep_j, shallow_j) = (F64(deep) * costs.deep_j, F64(shallow) * costs.shallow_j)
  claim 0.0 <= deep_j + shallow_j <= 1e43
  claim (deep_j + shallow_j + costs.deep_j) * (1.0 - 3e-15)
    <= F64(deep + 1) * costs.deep_j + shallow_j
    <= 1e43
  claim (deep_j + shallow_j + costs.shallow_j) * (1.0 - 3e-15)
    <= deep_j + F64(shallow + 1) * costs.shallow_j
    <= 1e43
}

// `spent` and `worst` each have the energy so far and the next cycle's. `room` is before and after.
proof fn one_more_cycle(spent: (F64, F64), worst: (F64, F64), total_j: F64, room: (F64, F64)) {
  require 1.0 <= room.0 <= 1.1, room.0 + 0.9e-14 <= room.1 <= 1.1
  require 0.0 <= worst.0 <= 1e43, 1e-5 <= worst.1 <= 1e30
  require 0.0 <= spent.0 <= worst.0 * room.0, 0.0 <= spent.1 <= worst.1
  require (worst.0 + worst.1) * (1.0 - 3e-15) <= total_j <= 1e43

  claim 0.0 <= spent.0 + spent.1 <= total_j * room.1
}
