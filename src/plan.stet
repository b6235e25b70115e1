// Recommends a ballast for a whole drift.
import ./column { lanes }
import ./design { Design, Grams }
import ./dive { Dive }
import ./kit { Load }
import ./drift { Drift }
import ./limits { Limit, Limits }
import ./window { Window }

pub data Plan {
  lightest: Limit,  // that reaches the target in every profile
  heaviest: Limit,  // that surfaces in every profile
  load: Load,
  dives: List<Dive>,      // one for each profile
  windows: List<Window>,  // likewise, if they were asked for
}

// The float would be lost in this profile even with no ballast, unless it shed these grams.
pub data TooHeavy { grams: Grams, profile: Size }

pub fn recommend(float: Design, drift: Drift, with_windows: Bool = false) -> Plan {
  require drift.size() > 0

  claim if succeeds { result.load.is_made_of(float.weights) }
  claim if succeeds {
    result.dives.size == drift.size() and result.dives.all(flown => flown.surfaces)
  }

  Limits { lightest, heaviest } = limits.find(float, drift)
  if heaviest.grams < 0 {
    fail TooHeavy { grams: -heaviest.grams, profile: heaviest.profile }
  }

  load = kit.choose(float.weights, lightest.grams, heaviest.grams)

  // The search may never have tried this very ballast, so it's flown before it's recommended.
  indexes: List<Size> = List.filled_by(drift.size(), i => i)
  dives =
    column.map_groups(float, drift, indexes, levels => dive.fly(float, levels, [load.grams; lanes]))
  windows: List<Window> = if with_windows { window.search(float, drift, indexes) } else { [] }

  if dives.size != drift.size() or not dives.all(flown => flown.surfaces) {
    panic("a ballast that's lighter than one that surfaced got stuck")
  }

  Plan { lightest, heaviest, load, windows, dives }
}

// The number of profiles in which the float stops above the target.
pub fn Plan.short_count(self, float: Design) -> Size {
  @dives.count(flown => flown.deepest_dbar < float.mission.target_dbar)
}

pub fn Plan.shallowest(self) -> Size {
  @dives.find_min_by(flown => flown.deepest_dbar) else panic("there's a profile")
}

pub fn Plan.costliest(self) -> Size {
  @dives.find_max_by(flown => flown.cycle_j) else panic("there's a profile")
}

pub fn Plan.mean_cycle_j(self) -> F64 { @dives.sum(flown => flown.cycle_j) / F64(@dives.size) }

// The whole cycles that the battery can pay for.
pub fn cycles(float: Design, cycle_j: F64) -> Int {
  (float.power.battery_wh * 3600.0 / cycle_j).floor().to_int()
    else panic("transmitting takes energy")
}
