import random
import ./fixtures { any_drift, any_float, any_smooth_profile, example_drift, example_float, water }
import ./plain
import ./plain_seawater
import ./profiles { Profile }
import ./taylor { Point }

fn range_of(float: Design, profile: Profile) -> SureRange {
  var samples = Samples {}
  samples.load(profile)
  samples.merge_surface()
  samples.cut_at(F64(float.mission.target_dbar))
  sure_range(float, samples)
}

fn expect_sure(float: Design, casts: [Profile]) {
  drift = Drift.loose(casts)
  for i, exact in window.search(float, drift, drift.indexes()) {
    range = range_of(float, casts[i])
    expect F64(exact.lightest - 0.01) < F64(range.lightest)
    expect F64(exact.heaviest + 0.01) > F64(range.heaviest)
  }
}

fn any_mixed_drift(edit rng: random.Rng, count: Size, target: design.Dbar) -> List<Profile> {
  var drift = any_drift(edit rng, count, target)
  for _ in 0..count { drift.push(any_smooth_profile(edit rng, "smooth", target)) }
  drift
}

test "a sure range is inside its profile's window" (seed: u64) {
  var rng = random.new(seed)
  float = any_float(edit rng, 60)
  expect_sure(float, any_mixed_drift(edit rng, 8, float.mission.target_dbar))
}

test "a sure range holds for any float at all" (drawn: Design, seed: u64) {
  var rng = random.new(seed), float = copy drawn
  fixtures.set_target(edit float, 1 + float.mission.target_dbar % 30)
  expect_sure(float, any_mixed_drift(edit rng, 8, float.mission.target_dbar))
}

test "a sure range holds for a float that's near its limits" (seed: u64) {
  var rng = random.new(seed)
  float = fixtures.any_marginal_float(edit rng, 60)
  expect_sure(float, fixtures.any_calm_drift(edit rng, 8, float.mission.target_dbar))
}

test "a sure range allows for water that's densest between two samples" {
  var float = example_float()
  (float.hull.shrinkage_per_c, float.hull.shrinkage_per_dbar) = (0.0, 5e-6)
  float.mission.target_dbar = 50
  expect_sure(float, [
    water("fresh", [(0.0, -3.0, 0.0), (50.0, 11.0, 0.0)]),
    water("mixing", [(0.0, -3.0, 10.0), (50.0, 40.0, 22.0)]),
    water("brackish", [(0.0, 10.0, 0.0), (50.0, 15.0, 0.9)]),
  ])
}

test "closely sampled water has a sure range that's nearly its window" {
  float = example_float()
  profile =
    water("even", List.filled_by(70, i => (4.0 + 30.0 * F64(i), 20.0 - 0.25 * F64(i), 35.0)))
  (range, exact) = (range_of(float, profile), window.search(float, :loose([profile]), [0])[0])
  expect F64(range.lightest).is_near(F64(exact.lightest), 0.07)
  expect F64(range.heaviest).is_near(F64(exact.heaviest), 0.07)
}

test "the limits are those of all the windows, and a tie goes to the first" (seed: u64) {
  var rng = random.new(seed)
  float = any_float(edit rng, 30)
  casts = any_mixed_drift(edit rng, rng.between(1, 8), float.mission.target_dbar)
  drift = Drift.loose(casts + casts.reversed())
  expect find(float, drift) == among(float, drift, drift.indexes())
}

test "a short profile can only set the heaviest limit, and a tie still goes to the first" (
  seed: u64,
) {
  var rng = random.new(seed)
  float = any_float(edit rng, 30)
  var drift = any_mixed_drift(edit rng, rng.between(1, 20), float.mission.target_dbar)
  drift.append(drift.reversed())
  fixtures.cut_some_short(edit rng, edit drift)

  // Each is searched alone, so no layer of its table is repeated.
  indexes = Drift.loose(drift).indexes()
  alone = indexes.map(index => window.search(float, :loose(drift), [index])[0])
  whole = indexes.filter(index => plain.target_in(float, drift[index]) == float.mission.target_dbar)
  deepest = try whole.max_by(index => alone[index].lightest)
  freshest = try indexes.min_by(index => alone[index].heaviest)
  expect find(float, :loose(drift)) == Limits {
    lightest: Limit { grams: alone[deepest].lightest, profile: deepest },
    heaviest: Limit { grams: alone[freshest].heaviest, profile: freshest },
  }
}

test "a tie goes to the first in the drift, in whatever order the windows come" {
  (float, twin) = (example_float(), example_drift()[1])
  found = among(float, :loose([twin, twin, twin]), each([0, 1, 2], [2, 0, 1], [1, 2, 0]))
  expect (found.lightest.profile, found.heaviest.profile) == (0, 0)
}

fn allowed_bend(change: Point) -> F64 {
  F64(change_of(F32(change.dbar), F32(change.celsius), F32(change.salinity))).powi(2)
}

// A curve is within a quarter of its largest second Taylor term of its chord.
test "the bound on a bend follows from the equation's second derivatives, in salt water" {
  for at in taylor.grid([1.0, 4.0, 15.0, 30.0, 42.0]) {
    for change in taylor.changes(Point { celsius: 6.0, salinity: 10.0, dbar: 2000.0 }) {
      expect taylor.series(at, change)[2].abs() / 4.0 <= allowed_bend(change)
    }
  }
}

// The most that a segment strays from its chord, beyond what `change_of` allows.
fn excess_bend(top: Point, change: Point) -> F64 {
  volumes = List.filled_by(10, i => {
    x = F64(i) / 9.0
    1.0 / plain_seawater.density(
      top.celsius + x * change.celsius,
      top.salinity + x * change.salinity,
      top.dbar + x * change.dbar,
    )
  })

  gaps = List.filled_by(
    10,
    i => (volumes[i] - samples.between(volumes[0], volumes[9], F64(i) / 9.0)).abs(),
  )
  (gaps.max() else panic("there are some")) - allowed_bend(change)
}

// The second derivative has no bound in fresh water, so there the bend itself is measured.
test "the allowance on the volume covers both rounding and nearly fresh water" {
  var bend = 0.0, rounding = 0.0, rng = random.new(1)
  for top in taylor.grid([0.0, 0.1]) {
    for salinity in [0.1, 0.3, 0.5, 0.7, 1.0, 3.0] {
      for celsius in [-0.1, 0.0, 0.1] {
        bend = max(bend, excess_bend(top, Point { celsius, salinity, dbar: 0.0 }))
      }
    }
  }

  for _ in 0..20_000 {
    (t, s, p) = (43.0 * rng.float() - 3.0, 42.0 * rng.float(), 10_000.0 * rng.float())
    (rough, exact) =
      (seawater.specific_volume(F32(t), F32(s), F32(p), true), seawater.specific_volume(t, s, p))
    rounding = max(rounding, (F64(rough) - exact).abs())
    expect exact > F64(least_volume)
  }

  // A table rounds the volume once more, and a dive rounds its product with the ballast.
  expect bend + rounding + 2.0 * F64(F32.epsilon()) <= F64(volume_rounding)
}

// In even water the margin is all for rounding, and a large float makes that more than 0.01 g.
test "a sure range allows for rounding, whichever of a float's terms is the largest" {
  var rng = random.new(1), float = example_float()
  float.mission.target_dbar = 1
  for _ in 0..300 {
    sizes = List.filled_by(5, _ => rng.float() * if rng.chance(0.5) { 9e5 } else { 10.0 })
    (float.mass_g, float.hull.volume_cm3) = (fixtures.grams(1.0 + sizes[0]), 1.0 + sizes[1])
    if rng.chance(0.5) { float.mass_g = fixtures.grams(float.hull.volume_cm3 * 1.02) }
    float.bladder = design.Bladder {
      min_cm3: F32(sizes[2]),
      max_cm3: F32(sizes[2] + 1.0 + 0.1 * sizes[3]),
    }

    float.mission.reserve_lift_g = sizes[4]
    float.weight_density_g_per_cm3 = if rng.chance(0.5) { 2.0 } else { none }
    expect_sure(float, List.filled_by(4, _ => water("even", [
      (1.0, 43.0 * rng.float() - 3.0, 42.0 * rng.float()),
    ])))
  }
}
