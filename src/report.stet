// Puts a plan into words.
import printf
import ./battery
import ./design { Design }
import ./drift { Drift }
import ./lift
import ./limits { Limits }
import ./plan { Plan, TooHeavy }
import ./sheet { Sheet }

pub fn summary(float: Design, drift: Drift, chosen: Plan) -> Text {
  [
    weights(float, chosen),
    short_profiles(float, drift) + depths(float, drift, chosen),
    margins(drift, chosen),
    battery_life(float, drift, chosen) + warnings(float, drift, chosen),
  ].join("\n")
}

pub fn too_heavy(drift: Drift, excess: TooHeavy) -> Text {
  "No ballast is safe. Even with none, the float is {excess.grams} g too heavy to surface in {name(drift, excess.profile)}.\n"
}

fn name(drift: Drift, index: Size) -> Text {
  "\"{printf.replace_control_chars(drift.name(index))}\""
}

fn weights(float: Design, chosen: Plan) -> Text {
  var text = "Ballast: {chosen.load.grams} g\n"
  for kind, count in chosen.load.counts {
    if count > 0 { text.add("  {count} x {float.weights[kind].grams} g\n") }
  }

  text
}

// Counts some of the profiles in the file, and names the first.
fn some_of(drift: Drift, indexes: [Size]) -> Text {
  require not indexes.is_empty()

  of_all = "of {drift.size().with_noun("profile", "profiles")}"
  "{indexes.size.with_commas()} {of_all} (the first is {name(drift, indexes[0])})"
}

fn short_profiles(float: Design, drift: Drift) -> Text {
  short = drift.short(float.mission.target_dbar)
  if short.is_empty() { return "" }
  "Too short to fly, but checked for surfacing: {some_of(drift, short)}.\n"
}

// How far the float gets in the whole profiles, and the cause of any shortfall.
fn depths(float: Design, drift: Drift, chosen: Plan) -> Text {
  (target, shortfall_count) = (float.mission.target_dbar, chosen.shortfall_count(float))
  of_all = "of {chosen.dives.size.with_noun("profile", "profiles")}"
  surfaces = "Surfaces in {chosen.dives.size.with_commas()} {of_all}.\n"
  parks = if float.mission.park_dbar is some(dbar) {
    count = chosen.dives.count(flown => flown.parked_dbar == dbar)
    "Parks at {dbar} dbar in {count.with_commas()} {of_all}.\n"
  } else {
    ""
  }

  reaches =
    "Reaches {target} dbar in {(chosen.dives.size - shortfall_count).with_commas()} {of_all}.\n"
  if shortfall_count == 0 { return surfaces + parks + reaches }

  worst = chosen.shallowest()
  depth = Int(worst.deepest_dbar)
  (lightest, heaviest) = (chosen.limits.lightest.grams, chosen.limits.heaviest.grams)
  cause = if lightest <= heaviest {
    "No sum of these weights is from {lightest} to {heaviest} g."
  } else {
    "No ballast can do both, since the bladder's range is {lift.lacking(float, drift, lightest)} g of lift too small."
  }

  "{surfaces}{parks}{reaches}SHORTFALL: {target - depth} dbar. It stops at {depth} dbar in {name(drift, worst.profile)}.\n{cause}\n"
}

fn margins(drift: Drift, chosen: Plan) -> Text {
  ballast = chosen.load.grams
  Limits { lightest, heaviest } = chosen.limits
  depth_margin = if ballast >= lightest.grams {
    "{ballast - lightest.grams} g to spare"
  } else {
    "{lightest.grams - ballast} g short"
  }

  "To reach depth: at least {lightest.grams} g, in {name(drift, lightest.profile)} ({depth_margin})\n"
    + "To surface: at most {heaviest.grams} g, in {name(drift, heaviest.profile)} ({heaviest.grams - ballast} g to spare)\n"
}

fn battery_life(float: Design, drift: Drift, chosen: Plan) -> Text {
  if float.mission.period() == 1 {
    deep_battery(float, drift, chosen)
  } else {
    mixed_battery(float, drift, chosen)
  }
}

fn deep_battery(float: Design, drift: Drift, chosen: Plan) -> Text {
  (costliest, mean) = (chosen.promise.costliest_deep, battery.mean_costs(chosen.dives))
  "Battery: {life(chosen.promise.cycles, costliest.costs.deep_j)} in the costliest profile, {name(drift, costliest.profile)}\n"
    + "         {life(battery.cycles(float, mean), mean.deep_j)} if it meets them all equally often\n"
}

fn mixed_battery(float: Design, drift: Drift, chosen: Plan) -> Text {
  (deep, shallow) = (chosen.promise.costliest_deep, chosen.promise.costliest_shallow)
  "Costliest deep cycle: {kilojoules(deep.costs.deep_j)}, in {name(drift, deep.profile)}\n"
    + "Costliest shallow cycle: {kilojoules(shallow.costs.shallow_j)}, in {name(drift, shallow.profile)}\n"
    + "Battery: {mixed_life(float, chosen.promise.cycles)}, whichever profiles it meets\n"
    + "         {mixed_life(float, battery.cycles(float, battery.mean_costs(chosen.dives)))}, if it meets them all equally often\n"
}

// A rule of thumb: sea water itself shrinks by a little more than this.
const soft_shrinkage_per_dbar = 4e-6

fn warnings(float: Design, drift: Drift, chosen: Plan) -> Text {
  var dangers = List<Text>()
  unmeasured = drift.indexes().filter(index => not drift.span(index).has_surface)
  if not unmeasured.is_empty() {
    dangers.push(
      "No sample at the surface in {some_of(drift, unmeasured)}. Lighter water there could keep the float down."
    )
  }

  if float.hull.shrinkage_per_dbar > soft_shrinkage_per_dbar {
    dangers.push(
      "This hull may be too soft to park without trimming, which the battery life leaves out. Untrimmed, the float could sink and be lost."
    )
  }

  if chosen.promise.cycles == 0 {
    dangers.push("The battery can't pay for one cycle, so the float may never come up.")
  }

  dangers.map(danger => "WARNING: {danger}\n").join("")
}

fn life(cycles: Int, cycle_j: F64) -> Text {
  "{cycles.with_noun("cycle", "cycles")} of {kilojoules(cycle_j)}"
}

fn mixed_life(float: Design, cycles: Int) -> Text {
  "{cycles.with_noun("cycle", "cycles")}, {battery.deep_cycles(float, cycles).with_commas()} deep"
}

fn kilojoules(joules: F64) -> Text { "{(joules / 1000.0).to_fixed(2)} kJ" }

pub fn dives_header(float: Design) -> Text {
  parking = if float.mission.park_dbar is none { "" } else { ",parked_dbar,shallow_cycle_j" }
  "profile,lightest_g,heaviest_g,deepest_dbar,least_oil_cm3,parked_oil_cm3,descent_hours,ascent_hours,pump_j,cycle_j,cycles{parking}\n"
}

// A row of CSV for each of the plan's dives from `start` to `end`, with its profile's own range of
// ballast.
pub fn dive_rows(float: Design, drift: Drift, chosen: Plan, start: Size, end: Size) -> List<u8> {
  var rows = Sheet.new(end - start)
  for i in start..end {
    (outcome, detail) = (chosen.dives[i], chosen.details[i])
    rows.add_name(drift.name(outcome.profile))
    rows.add_units(detail.window.lightest.units, 2)
    rows.add_units(detail.window.heaviest.units, 2)
    rows.add_units(outcome.deepest_dbar, 0)
    rows.add_rounded(F64(detail.least_oil_cm3), 1)
    rows.add_rounded(F64(detail.parked_oil_cm3), 1)
    rows.add_rounded(detail.descent_s / 3600.0, 2)
    rows.add_rounded(detail.ascent_s / 3600.0, 2)
    rows.add_rounded(detail.pump_j, 0)
    rows.add_rounded(outcome.costs.deep_j, 0)
    rows.add_units(battery.cycles(float, outcome.costs), 0)
    if float.mission.park_dbar is not none {
      rows.add_units(outcome.parked_dbar, 0)
      rows.add_rounded(outcome.costs.shallow_j, 0)
    }

    rows.end_row()
  }

  rows.into_bytes()
}
