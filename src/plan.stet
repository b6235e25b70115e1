// Recommends a ballast for a whole drift.
import ./column { lanes }
import ./design { Design, Grams }
import ./dive { Dive }
import ./kit { Load }
import ./drift { Drift }
import ./window { Window }

// A limit on the ballast, and the index of the first profile that sets it.
pub data Limit { grams: Grams, profile: Size }

pub data Plan {
  lightest: Limit,  // that reaches the target in every profile
  heaviest: Limit,  // that surfaces in every profile
  load: Load,
  // One for each profile.
  windows: List<Window>,
  dives: List<Dive>,
}

// The float would be lost in this profile even with no ballast, unless it shed these grams.
pub data TooHeavy { grams: Grams, profile: Size }

pub fn recommend(float: Design, drift: Drift) -> Plan {
  require drift.size() > 0

  claim if succeeds { result.load.is_made_of(float.weights) }
  claim if succeeds {
    result.dives.size == drift.size() and result.dives.all(flown => flown.surfaces)
  }

  windows = window.search(float, drift)
  hardest_to_sink = windows.find_max_by(each => each.lightest) else panic("there's a profile")
  hardest_to_lift = windows.find_min_by(each => each.heaviest) else panic("there's a profile")
  lightest = Limit { grams: windows[hardest_to_sink].lightest, profile: hardest_to_sink }
  heaviest = Limit { grams: windows[hardest_to_lift].heaviest, profile: hardest_to_lift }
  if heaviest.grams < 0 {
    fail TooHeavy { grams: -heaviest.grams, profile: hardest_to_lift }
  }

  load = kit.choose(float.weights, lightest.grams, heaviest.grams)

  // The search may never have tried this very ballast, so it's flown before it's recommended.
  dives = column.map_groups(
    float,
    drift,
    List.filled_by(drift.size(), i => i),
    levels => dive.fly(float, levels, [load.grams; lanes]),
  )

  if dives.size != drift.size() or not dives.all(flown => flown.surfaces) {
    panic("a ballast that's lighter than one that surfaced got stuck")
  }

  Plan { lightest, heaviest, load, windows, dives }
}

// The number of profiles in which the float stops above the target.
pub fn Plan.short_count(self, float: Design) -> Size {
  @dives.count(flown => flown.deepest_dbar < float.mission.target_dbar)
}

pub fn Plan.shallowest(self) -> Size {
  @dives.find_min_by(flown => flown.deepest_dbar) else panic("there's a profile")
}

pub fn Plan.costliest(self) -> Size {
  @dives.find_max_by(flown => flown.cycle_j) else panic("there's a profile")
}

pub fn Plan.mean_cycle_j(self) -> F64 { @dives.sum(flown => flown.cycle_j) / F64(@dives.size) }

// The whole cycles that the battery can pay for.
pub fn cycles(float: Design, cycle_j: F64) -> Int {
  (float.power.battery_wh * 3600.0 / cycle_j).floor().to_int()
    else panic("transmitting takes energy")
}
