import random
import ./design { Weight }
import ./dive { Dive }
import ./fixtures {
  any_calm_drift, any_drift, any_float, any_marginal_float, example_drift, example_float, grams,
}
import ./plain
import ./profiles
import ./window

test "the example gets a ballast near the middle of its range" {
  float = example_float()
  plan = recommend(float, :loose(example_drift()))
  expect plan.shortfall_count(float) == 0

  // The plume has both the lightest surface and the saltiest deep water.
  expect (plan.limits.lightest.profile, plan.limits.heaviest.profile) == (3, 3)
  expect (plan.load.grams * 2 - plan.limits.lightest.grams - plan.limits.heaviest.grams).abs() < 5
}

test "a tie between profiles goes to the first" {
  twin = example_drift()[1]
  plan = recommend(each(example_float(), fixtures.going_deep_every(4)), :loose([twin, twin]))
  expect plan.promise.costliest_shallow.profile == 0
  expect [
    plan.limits.lightest.profile,
    plan.limits.heaviest.profile,
    plan.shallowest().profile,
    plan.promise.costliest_deep.profile,
  ] == [0; 4]
}

test "so does one between a short profile and a whole one" {
  plume = example_drift()[3]
  var top = copy plume
  top.samples.truncate(2)
  drift = each([top, plume, top], [plume, top, plume])
  expect recommend(example_float(), :loose(drift)).limits.heaviest
    == Limit { grams: 620.23, profile: 0 }
}

test "a short profile whose end the float can't reach doesn't ask for more ballast" {
  (float, whole) = (example_float(), example_drift())
  brine = fixtures.water("brine", [(0.0, 0.0, 42.0), (1999.0, 0.0, 42.0)])
  plan = recommend(float, :loose(whole + [brine]), with_details: true)
  expect plan == recommend(float, :loose(whole), with_details: true)
}

test "coarse weights fall short instead of sinking the float" {
  var float = example_float()
  float.weights = [Weight { grams: 350, count: 2 }]
  plan = recommend(float, :loose(example_drift()))
  expect plan.load.grams == 350 and plan.shortfall_count(float) == 4
}

test "shedding just the reported grams lets a heavy float surface" {
  var float = example_float()
  float.mass_g = 26_000
  _ = recommend(float, :loose(example_drift())) catch TooHeavy(too_heavy) {
    float.mass_g -= too_heavy.grams
    expect recommend(float, :loose(example_drift())).load.grams == 0
    float.mass_g += 0.01
    expect recommend(float, :loose(example_drift())) fails TooHeavy { grams: 0.01, profile: 3 }
    return
  }

  expect false
}

test "parking elsewhere never changes the ballast, the limits or the depths" (seed: u64) {
  var rng = random.new(seed)
  float = if rng.chance(0.5) { any_float(edit rng, 60) } else { any_marginal_float(edit rng, 60) }
  drift = Drift.loose(any_calm_drift(edit rng, rng.between(1, 20), float.mission.target_dbar))
  var parking = copy float
  parking.mission.park_dbar = rng.between(1, float.mission.target_dbar)
  before = recommend(float, drift, with_details: true) catch excess {
    expect recommend(parking, drift) fails TooHeavy { grams: excess.grams, profile: excess.profile }
    return
  }

  after = recommend(parking, drift, with_details: true)
  expect (after.load, after.limits) == (before.load, before.limits)
  expect after.details.map(row => row.window) == before.details.map(row => row.window)
  expect after.dives.map(flown => flown.deepest_dbar)
    == before.dives.map(flown => flown.deepest_dbar)
}

// Limits from the Labrador Sea alone stand in for a sure range that wrongly ruled out the plume.
test "a limit that was missed is found by the flight" {
  var float = example_float()
  if each(false, true) { float.weights = [Weight { grams: 530.2, count: 1 }] }  // Just too light.
  (drift, with_details) = (Drift.loose(example_drift()), each(false, true))
  missed = limits.among(float, drift, [0])
  expect settle(float, drift, missed, with_details) == recommend(float, drift, with_details)
}

// With the Labrador Sea's limit the float comes back everywhere, but only at just its given mass.
test "so is one that only a heavier float would meet" {
  var float = example_float()
  float.hull.shrinkage_per_dbar = 1.5e-5
  float.weights = [Weight { grams: 175, count: 2 }]
  drift = Drift.loose(example_drift())
  missed = limits.among(float, drift, [0])
  expect missed.heaviest.grams >= 350
  expect example_drift().all(profile => plain.fly(float, profile, 350).surfaces)
  expect settle(float, drift, missed, false).load.grams == 175
}

test "any one profile's limits lead to as deep a dive as the true ones" (seed: u64) {
  var rng = random.new(seed), float = any_float(edit rng, 25)
  drift = Drift.loose(any_drift(edit rng, 5, float.mission.target_dbar))
  float.weights = [any_weight(edit rng, float, 0.012), any_weight(edit rng, float, 0.003)]
  missed = limits.among(float, drift, [rng.below(5)])
  best = recommend(float, drift) catch _ {
    expect settle(float, drift, missed, false) fails TooHeavy { .. }
    return
  }

  plan = settle(float, drift, missed, false)
  expect plan.dives.all(flown => flown.is_safe)
  expect plan.shallowest().deepest_dbar == best.shallowest().deepest_dbar
}

// The plain version gets one surface sample at a time, so it has none to choose between.
test "the heaviest ballast surfaces in every water that was sampled at the surface" (seed: u64) {
  var rng = random.new(seed)
  float = any_float(edit rng, 25)
  celsius = 30.0 * rng.float()
  below = [(1.0, celsius, 35.0), (25.0, 0.5 * celsius, 35.5)]
  var surface = List<(F64, F64, F64)>(), dbar = -5.0 * rng.float()
  for _ in 0..rng.between(1, 40) {
    surface.push((dbar, celsius, 30.0 + 6.0 * rng.float()))
    if dbar == 0.0 { break }
    dbar = if rng.chance(0.1) { 0.0 } else { 0.8 * dbar }
  }

  heaviest = limits.find(float, :loose([fixtures.water("all", surface + below)])).heaviest.grams
  slack = plain.tolerance(float, heaviest)
  alone = surface.map(((_, t, s)) => fixtures.water("one", [(0.0, t, s)] + below))
  expect alone.all(profile => plain.fly(float, profile, heaviest - slack).is_safe)
  expect alone.any(profile => not plain.fly(float, profile, heaviest + 0.01 + slack).is_safe)
}

test "a float that's heavier by less than its reserve still has lift all the way up" (seed: u64) {
  var rng = random.new(seed), float = any_marginal_float(edit rng, 60)
  drift = any_calm_drift(edit rng, rng.between(1, 3), float.mission.target_dbar)
  ballast = (recommend(float, :loose(drift)) catch _ { return }).load.grams
  slack = plain.tolerance(float, ballast)
  for share in [0.0, rng.float(), 1.0] {
    var heavier = copy float
    heavier.mass_g += grams(share * float.mission.reserve_lift_g) - 0.01
    for profile in drift {
      expect plain.least_lift(heavier, profile, ballast - slack) > 0.0
    }
  }
}

test "the battery lasts as promised, whichever profile it meets on each cycle" (seed: u64) {
  var rng = random.new(seed), float = any_float(edit rng, 40)
  float.mass_g = grams(float.hull.volume_cm3 * 0.99)
  float.weights = [Weight { grams: grams(float.hull.volume_cm3 * 0.001), count: 60 }]
  float.power.battery_wh = 2000.0 * rng.float() + 0.001
  float.mission.park_dbar = rng.between(1, float.mission.target_dbar)
  float.mission.deep_every = rng.between(1, 12)
  drift = any_calm_drift(edit rng, rng.between(1, 5), float.mission.target_dbar)
  plan = recommend(float, :loose(drift)) catch _ { return }

  (ballast, slack) = (plan.load.grams, plain.tolerance(float, plan.load.grams))
  deep = drift.map(
    profile => [ballast - slack, ballast + slack].map(tried => plain.fly(float, profile, tried))
  )
  shallow = drift.map(
    profile => [ballast - slack, ballast + slack].map(
      tried => plain.fly_shallow(float, profile, tried)
    )
  )
  expect (deep + shallow).all(pair => pair[0].surfaces)

  // The plain version may be 0.1% off.
  (deep_j, shallow_j) = (deep.map(pair => least_j(pair)), shallow.map(pair => least_j(pair)))
  wandering = plain.life(
    float,
    is_deep => 0.999 * (if is_deep { deep_j } else { shallow_j })[rng.below(drift.size)],
  )
  unluckiest = plain.life(
    float,
    is_deep => 0.999 * ((if is_deep { deep_j } else { shallow_j }).max() else panic("no profiles")),
  )
  expect wandering.0 >= plan.promise.cycles and unluckiest.0 >= plan.promise.cycles
}

fn least_j(dives: [Dive]) -> F64 {
  dives.map(flown => flown.cycle_j).min() else panic("no dives")
}

test "a shortfall gets the heaviest sum that's safe in every profile" (seed: u64) {
  var rng = random.new(seed), float = any_marginal_float(edit rng, 60)
  drift = any_calm_drift(edit rng, rng.between(1, 3), float.mission.target_dbar)
  plan = recommend(float, :loose(drift)) catch _ { return }
  (ballast, step) = (plan.load.grams, float.weights[0].grams)
  slack = plain.tolerance(float, ballast)
  expect drift.all(profile => plain.fly(float, profile, ballast - slack).is_safe)
  if plan.shortfall_count(float) > 0 {
    expect drift.any(profile => not plain.fly(float, profile, ballast + step + slack).is_safe)
  }
}

// Rules 1, 2, 3 and 6 of NOTES.md, checked by flying every choice of weights in the plain version.
test "no other choice of weights does better" (seed: u64) {
  var rng = random.new(seed), float = any_float(edit rng, 25)
  target = float.mission.target_dbar
  var drift = any_drift(edit rng, rng.choice([1, 2, 3, 17]) else 1, target)
  for _ in 0..if rng.chance(0.5) { 0 } else { 2 } {
    var extra = fixtures.any_profile(edit rng, "extra", target)
    fixtures.cut_short(edit rng, edit extra)
    drift.insert(rng.below(drift.size), extra)
  }

  whole = drift.filter(profile => plain.target_in(float, profile) == target)
  (large, small) = (any_weight(edit rng, float, 0.012), any_weight(edit rng, float, 0.003))
  float.weights = [large, small]

  plan = recommend(float, :loose(drift), with_details: true) catch too_heavy {
    expect not plain.is_safe(float, drift[too_heavy.profile], plain.tolerance(float, 0))
    return
  }

  // A short profile has no row, so it's searched alone.
  Limits { lightest, heaviest } = plan.limits
  expect plan.details.size == whole.size
  expect window_in(plan, lightest.profile)?.lightest == lightest.grams
  expect (window_in(plan, heaviest.profile)
      else window.search(float, :loose(drift), [heaviest.profile])[0]).heaviest
    == heaviest.grams
  expect plan.details.all(
    each => each.window.lightest <= lightest.grams and each.window.heaviest >= heaviest.grams
  )

  ballast = plan.load.grams
  slack = plain.tolerance(float, ballast)
  expect ballast == large.grams * plan.load.counts[0] + small.grams * plan.load.counts[1]
  expect plan.load.counts[0] <= large.count and plan.load.counts[1] <= small.count
  expect drift.all(profile => plain.is_safe(float, profile, ballast - slack))

  depth = plan.shallowest().deepest_dbar
  expect least_depth(float, whole, ballast - slack)
    <= depth
    <= least_depth(float, whole, ballast + slack)
  expect (plan.shortfall_count(float) == 0) == (depth == target)
  for i in 0..=large.count {
    for j in 0..=small.count {
      other = large.grams * i + small.grams * j
      if drift.all(profile => plain.is_safe(float, profile, other + slack)) {
        expect least_depth(float, whole, other - slack) <= depth
      }
    }
  }

  expect plan.promise.cycles == battery.cycles(float, plan.promise.costliest_deep.costs)
  promised = F64(plan.promise.cycles)
  for profile in whole {
    cycle_j = min(
      plain.fly(float, profile, ballast - slack).cycle_j,
      plain.fly(float, profile, ballast + slack).cycle_j,
    )
    expect promised * cycle_j * 0.999 <= float.power.battery_wh * 3600.0
  }
}

// The window in this profile's row, if it has one.
fn window_in(plan: Plan, profile: Size) -> window.Window? {
  plan.details[try plan.dives.find_where(flown => flown.profile == profile)].window
}

fn any_weight(edit rng: random.Rng, float: Design, share: F64) -> Weight {
  Weight { grams: grams(float.hull.volume_cm3 * share * (0.1 + rng.float())), count: rng.below(4) }
}

fn least_depth(float: Design, drift: [profiles.Profile], ballast: Grams) -> Int {
  drift.map(profile => plain.fly(float, profile, ballast).deepest_dbar).min()
    else panic("no profiles")
}
