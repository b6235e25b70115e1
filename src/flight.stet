// Flies one ballast in many whole profiles, a batch on each core, and keeps what the report needs.
import parallel
import ./column { Table, lanes }
import ./design { Ballast, Design }
import ./dive { Dive }
import ./drift { Drift }
import ./layers { Layer, is_water_of }
import ./limits
import ./model
import ./window { Window }

// The energy of a cycle of each kind.
pub data Costs { deep_j: F64, shallow_j: F64 }

pub spec fn Costs.are_in_range(self) -> Bool {
  1e-5 <= @deep_j <= 1e30 and 1e-5 <= @shallow_j <= 1e30
}

// What the summary needs to know of a profile's dives.
pub data Outcome {
  profile: Size = 0,  // as an index into the drift
  costs: Costs = Costs { deep_j: 0.0, shallow_j: 0.0 },
  parked_dbar: u16 = 0,
  deepest_dbar: u16 = 0,
  is_safe: Bool = false,
}

// The rest of what's listed about a profile.
pub data Detail {
  window: Window = Window { lightest: 0, heaviest: 0 },
  least_oil_cm3: F32 = 0.0,
  parked_oil_cm3: F32 = 0.0,
  descent_s: F64 = 0.0,
  ascent_s: F64 = 0.0,
  pump_j: F64 = 0.0,
}

// There's an outcome for each of the profiles that have these indexes, in the same order.
pub spec fn are_for(outcomes: [Outcome], indexes: [Size]) -> Bool {
  outcomes.size == indexes.size and every i, flown in outcomes { flown.profile == indexes[i] }
}

// What came of flying this ballast in the profile's own water.
pub spec fn Outcome.is_of(self, float: Design, drift: Drift, ballast: Ballast) -> Bool {
  any water: List<Layer> {
    is_water_of(float, drift, @profile, water) and @is_right(float, water, ballast)
  }
}

pub spec fn Outcome.is_right(self, float: Design, water: [Layer], ballast: Ballast) -> Bool {
  require layers.is_plausible(water)

  flown = model.dive_in(float, water, ballast)
  @is_safe == flown.is_safe
    and @deepest_dbar == flown.deepest_dbar
    and @parked_dbar == flown.parked_dbar
    and identical(@costs.deep_j, flown.cycle_j)
    and identical(@costs.shallow_j, model.shallow_dive_in(float, water, ballast).cycle_j)
}

// The same for the whole of a profile's row in --dives.
pub spec fn is_row_of(
  float: Design,
  drift: Drift,
  ballast: Ballast,
  outcome: Outcome,
  detail: Detail,
) -> Bool {
  any water: List<Layer> {
    is_water_of(float, drift, outcome.profile, water)
      and outcome.is_right(float, water, ballast)
      and detail.is_right(float, water, ballast)
  }
}

spec fn Detail.is_right(self, float: Design, water: [Layer], ballast: Ballast) -> Bool {
  require layers.is_plausible(water)

  flown = model.dive_in(float, water, ballast)
  @window.is_right(float, water)
    and identical((@least_oil_cm3, @parked_oil_cm3), (flown.least_oil_cm3, flown.parked_oil_cm3))
    and identical((@descent_s, @ascent_s, @pump_j), (flown.descent_s, flown.ascent_s, flown.pump_j))
}

// Whether item `i` of these lists is about the profile at `index`. There may be no details.
pub spec fn is_flown(
  float: Design,
  drift: Drift,
  index: Size,
  ballast: Ballast,
  outcomes: [Outcome],
  details: [Detail],
  i: Int,
) -> Bool {
  0 <= i < outcomes.size
    and outcomes[i].profile == index
    and outcomes[i].is_of(float, drift, ballast)
    and (i >= details.size or is_row_of(float, drift, ballast, outcomes[i], details[i]))
}

// Returns an outcome for each of the profiles that have these indexes, and details if asked.
pub fn fly_all(
  float: Design,
  drift: Drift,
  indexes: [Size],
  ballast: Ballast,
  with_details: Bool,
) -> (List<Outcome>, List<Detail>) {
  proved require limits.are_whole(float, drift, indexes)
  claim result.0.size == indexes.size
    and result.1.size == if with_details { indexes.size } else { 0 }
  claim every i in 0..indexes.size {
    is_flown(float, drift, indexes[i], ballast, result.0, result.1, i)
  }

  (count, size) = (indexes.size, column.batch_size(indexes.size))
  var outcomes = List.filled(count, Outcome {})
  var details = List.filled(if with_details { count } else { 0 }, Detail {})
  parallel.each_index(count.ceil_div(size), batch => {
    edit batch_outcomes = outcomes.chunk_up_to(batch, size)
    var batch_details = List.filled(if with_details { batch_outcomes.size } else { 0 }, Detail {})
    batch_indexes = indexes[batch * size..][..batch_outcomes.size]
    fly_batch(float, drift, batch_indexes, ballast, edit batch_outcomes, edit batch_details)
    if with_details { details.chunk_up_to(batch, size).copy_from(batch_details) }
  })

  (outcomes, details)
}

// It skips the details if their list is empty.
fn fly_batch(
  float: Design,
  drift: Drift,
  indexes: [Size],
  ballast: Ballast,
  edit outcomes: [Outcome],
  edit details: [Detail],
) {
  require outcomes.size == indexes.size
  proved require limits.are_whole(float, drift, indexes)

  claim every i in 0..outcomes.size {
    is_flown(float, drift, indexes[i], ballast, outcomes, details, i)
  }

  var table = Table.new(float)
  order = column.flying_order(float, drift, indexes)
  for first in 0..order.size by lanes {
    invariant every i in order[..first] {
      i < outcomes.size and is_flown(float, drift, indexes[i], ballast, outcomes, details, i)
    }

    group = order[first..].first_items(lanes)
    table.fill(float, drift, group.map(i => indexes[i]))
    flown = dive.fly(float, table.levels(), [ballast; lanes])
    shallow = if float.mission.parking_dbar() < float.mission.target_dbar {
      dive.fly_shallow(float, table.levels(), [ballast; lanes])
    } else {
      copy flown
    }

    windows = if details.is_empty() {
      List<Window>()
    } else {
      window.search_group(float, table.levels())
    }

    for k, position in group {
      invariant every i in order[..first + k] {
        i < outcomes.size and is_flown(float, drift, indexes[i], ballast, outcomes, details, i)
      }

      outcomes[position] = outcome_of(indexes[position], flown[k], shallow[k])
      if not details.is_empty() { details[position] = detail_of(flown[k], windows[k]) }
    }
  }
}

fn outcome_of(profile: Size, deep: Dive, shallow: Dive) -> Outcome {
  Outcome {
    profile,
    costs: Costs { deep_j: deep.cycle_j, shallow_j: shallow.cycle_j },
    parked_dbar: u16(deep.parked_dbar),
    deepest_dbar: u16(deep.deepest_dbar),
    is_safe: deep.is_safe,
  }
}

fn detail_of(flown: Dive, window: Window) -> Detail {
  Dive { least_oil_cm3, parked_oil_cm3, descent_s, ascent_s, pump_j, .. } = flown
  Detail { window, least_oil_cm3, parked_oil_cm3, descent_s, ascent_s, pump_j }
}
