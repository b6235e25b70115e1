// Recommends a ballast for a whole drift.
import parallel
import ./column { lanes }
import ./design { Ballast, Design, Grams }
import ./dive { Dive }
import ./drift { Drift }
import ./kit { Load }
import ./limits { Limit, Limits }
import ./window { Window }

// What the summary needs to know of a dive.
pub data Outcome { cycle_j: F64 = 0.0, deepest_dbar: u16 = 0, surfaces: Bool = false }

// The rest of what's listed about a profile.
pub data Detail {
  window: Window = Window { lightest: 0, heaviest: 0 },
  least_oil_cm3: F32 = 0.0,
  parked_oil_cm3: F32 = 0.0,
  descent_s: F64 = 0.0,
  ascent_s: F64 = 0.0,
  pump_j: F64 = 0.0,
}

pub data Plan {
  lightest: Limit,  // that reaches the target in every profile
  heaviest: Limit,  // that surfaces in every profile
  load: Load,
  dives: List<Outcome>,   // one for each profile
  details: List<Detail>,  // likewise, if they were asked for
}

// The float would be lost in this profile even with no ballast, unless it shed these grams.
pub data TooHeavy { grams: Grams, profile: Size }

pub fn recommend(float: Design, drift: Drift, with_details: Bool = false) -> Plan {
  require drift.size() > 0

  claim if succeeds { result.load.is_made_of(float.weights) }
  claim if succeeds {
    result.dives.size == drift.size() and result.dives.all(flown => flown.surfaces)
  }

  Limits { lightest, heaviest } = limits.find(float, drift)
  if heaviest.grams < 0 {
    fail TooHeavy { grams: -heaviest.grams, profile: heaviest.profile }
  }

  load = kit.choose(float.weights, lightest.grams, heaviest.grams)

  // The search may never have tried this very ballast, so it's flown before it's recommended.
  (dives, details) = fly_all(float, drift, load.grams, with_details)
  if dives.size != drift.size() or not dives.all(flown => flown.surfaces) {
    panic("a ballast that's lighter than one that surfaced got stuck")
  }

  Plan { lightest, heaviest, load, dives, details }
}

fn fly_all(
  float: Design,
  drift: Drift,
  ballast: Ballast,
  with_details: Bool,
) -> (List<Outcome>, List<Detail>) {
  (count, size) = (drift.size(), column.batch_size(drift.size()))
  var outcomes = List.filled(count, Outcome {})
  var details = List.filled(if with_details { count } else { 0 }, Detail {})
  parallel.each_index(count.ceil_div(size), batch => {
    edit batch_outcomes = outcomes.chunk_up_to(batch, size)
    var batch_details = List.filled(if with_details { batch_outcomes.size } else { 0 }, Detail {})
    indexes: List<Size> = List.filled_by(batch_outcomes.size, i => batch * size + i)
    column.each_group(float, drift, indexes, (levels, positions) => {
      flown = dive.fly(float, levels, [ballast; lanes])
      for k, position in positions { batch_outcomes[position] = outcome_of(flown[k]) }
      if with_details {
        windows = window.search_group(float, levels)
        for k, position in positions { batch_details[position] = detail_of(flown[k], windows[k]) }
      }
    })

    if with_details { details.chunk_up_to(batch, size).copy_from(batch_details) }
  })

  (outcomes, details)
}

fn outcome_of(flown: Dive) -> Outcome {
  Outcome {
    cycle_j: flown.cycle_j,
    deepest_dbar: u16(flown.deepest_dbar),
    surfaces: flown.surfaces,
  }
}

fn detail_of(flown: Dive, window: Window) -> Detail {
  Dive { least_oil_cm3, parked_oil_cm3, descent_s, ascent_s, pump_j, .. } = flown
  Detail { window, least_oil_cm3, parked_oil_cm3, descent_s, ascent_s, pump_j }
}

// The number of profiles in which the float stops above the target.
pub fn Plan.short_count(self, float: Design) -> Size {
  @dives.count(flown => flown.deepest_dbar < float.mission.target_dbar)
}

pub fn Plan.shallowest(self) -> Size {
  @dives.find_min_by(flown => flown.deepest_dbar) else panic("there's a profile")
}

pub fn Plan.costliest(self) -> Size {
  @dives.find_max_by(flown => flown.cycle_j) else panic("there's a profile")
}

pub fn Plan.mean_cycle_j(self) -> F64 { @dives.sum(flown => flown.cycle_j) / F64(@dives.size) }

// The whole cycles that the battery can pay for.
pub fn cycles(float: Design, cycle_j: F64) -> Int {
  (float.power.battery_wh * 3600.0 / cycle_j).floor().to_int()
    else panic("transmitting takes energy")
}
