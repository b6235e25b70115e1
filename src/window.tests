import random
import ./dive
import ./fixtures {
  any_calm_drift, any_drift, any_float, any_marginal_float, example_drift, example_float, tabulate,
  water,
}
import ./plain
import ./profiles

fn search_all(float: Design, drift: Drift) -> List<Window> { search(float, drift, drift.indexes()) }

// The plain version changes its answer within a tolerance of each edge.
fn expect_edges(float: Design, drift: [profiles.Profile]) {
  windows = search_all(float, :loose(drift))
  expect windows.size == drift.size

  target = float.mission.target_dbar
  for i, profile in drift {
    (lightest, heaviest) = (windows[i].lightest, windows[i].heaviest)
    slack = plain.tolerance(float, max(lightest.abs(), heaviest.abs()))
    expect plain.fly(float, profile, lightest + slack).deepest_dbar == target
    expect plain.fly(float, profile, lightest - 0.01 - slack).deepest_dbar < target
    expect plain.fly(float, profile, heaviest - slack).is_safe
    expect not plain.fly(float, profile, heaviest + 0.01 + slack).is_safe
  }
}

test "the example's edges are the plain version's" {
  expect_edges(example_float(), example_drift())
}

test "each profile's edges are the plain version's" (seed: u64) {
  var rng = random.new(seed)
  float = any_float(edit rng, 40)
  expect_edges(float, any_drift(edit rng, rng.between(1, 35), float.mission.target_dbar))
}

test "so are those of a float that's near its limits" (seed: u64) {
  var rng = random.new(seed)
  float = any_marginal_float(edit rng, 60)
  expect_edges(float, any_calm_drift(edit rng, rng.between(1, 5), float.mission.target_dbar))
}

// This takes floats from the whole of a Design's ranges, however unlike a real one they are.
test "the lanes change their answers at the edges, and nowhere else" (drawn: Design, seed: u64) {
  var rng = random.new(seed), float = copy drawn
  fixtures.set_target(edit float, 1 + float.mission.target_dbar % 30)
  drift = any_drift(edit rng, 1, float.mission.target_dbar)
  window = search_all(float, :loose(drift))[0]

  var ballasts: [Ballast; lanes] = [window.lightest; lanes]
  for k, edit ballast in ballasts {
    edge = if k % 2 == 0 { window.lightest } else { window.heaviest }
    ballast = edge + Grams.units(rng.between(-2, 2) * Int(10).pow(k / 4))
  }

  for k, flown in dive.fly(float, tabulate(float, drift), ballasts) {
    expect (flown.deepest_dbar == float.mission.target_dbar) == (ballasts[k] >= window.lightest)
    expect flown.is_safe == (ballasts[k] <= window.heaviest)
    expect flown.cycle_j.is_finite() and flown.cycle_j >= 0.0
    if flown.surfaces { expect flown.cycle_j > 0.0 }  // A stuck float doesn't pay to transmit.
  }
}

test "the search starts wide enough for the most extreme floats" {
  var float = example_float()
  float.mass_g = each(Grams(0.01), 1_000_000)
  float.hull.volume_cm3 = each(0.001, 1e6)
  (float.hull.shrinkage_per_c, float.hull.reference_temperature_c) = (1e-3, -3.0)
  (float.hull.drag_area_cm2, float.mission.reserve_lift_g) = (1e6, 1e6)
  float.bladder = design.Bladder { min_cm3: each(F32(0), 999_999.0), max_cm3: 1e6 }
  float.weight_density_g_per_cm3 = 2.0
  float.mission.target_dbar = 2
  salinity = each(0.0, 42.0)
  window =
    search(float, :loose([water("hot", [(0.0, 40.0, salinity), (2.0, 40.0, salinity)])]), [0])[0]
  expect window.lightest.abs() < 5_000_000 and window.heaviest.abs() < 5_000_000
}

test "a bracket closes on its edge from any guess, and quickly from a good one" (
  guess: i32,
  edge: i32,
) {
  first_heavy = Grams.units(Int(edge) / 3)
  for (start, max_tries) in [
    (Grams.units(Int(guess)), 64),
    (first_heavy, 2),
    (first_heavy - 0.01, 2),
  ] {
    var bracket = Bracket { guess: start }, tries = 0
    while not bracket.is_closed() {
      tried = bracket.next_try()
      bracket.narrow(tried, tried >= first_heavy)
      tries += 1
      expect tries <= max_tries
    }

    expect (bracket.light, bracket.heavy) == (first_heavy - 0.01, first_heavy)
  }
}

test "the example's edges are estimated to a hundredth of a gram" {
  (float, drift) = (example_float(), example_drift())
  (lightest, heaviest) = probe.estimate_edges(float, tabulate(float, drift))
  for k, window in search_all(float, :loose(drift)) {
    expect F64(lightest[k]).is_near(F64(window.lightest), 0.011)
    expect F64(heaviest[k]).is_near(F64(window.heaviest), 0.011)
  }
}

test "so are a soft hull's, which the search would otherwise have to feel for" {
  var float = example_float()
  float.hull.shrinkage_per_dbar = each(1.3e-5, 1.5e-5)
  float.weight_density_g_per_cm3 = each(none, 2.7)
  drift = example_drift()
  (_, heaviest) = probe.estimate_edges(float, tabulate(float, drift))
  for k, window in search_all(float, :loose(drift)) {
    expect F64(heaviest[k]).is_near(F64(window.heaviest), 0.011)
  }
}

test "the levels that matter give the windows of the whole table" (drawn: Design, seed: u64) {
  var rng = random.new(seed)
  var float = if rng.chance(0.2) { copy drawn } else { any_float(edit rng, 1) }
  fixtures.set_target(edit float, rng.between(1, 200))
  var group = any_drift(edit rng, rng.below(3), float.mission.target_dbar)
  group.push(fixtures.any_smooth_profile(edit rng, "smooth", float.mission.target_dbar))
  levels = tabulate(float, group)
  expect search_group(float, levels) == search_levels(float, levels)
}
