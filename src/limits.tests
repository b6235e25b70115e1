import random
import ./fixtures { any_drift, any_float, any_smooth_profile, example_drift, example_float, water }
import ./profiles { Profile }

fn range_of(float: Design, profile: Profile) -> SureRange {
  var samples = Samples {}
  samples.load(profile)
  samples.cut_at(F64(float.mission.target_dbar))
  sure_range(float, samples)
}

fn expect_sure(float: Design, drift: [Profile]) {
  for i, exact in window.search(float, :loose(drift), fixtures.indexes_of(drift)) {
    range = range_of(float, drift[i])
    expect F64(exact.lightest - 0.01) < F64(range.lightest)
    expect F64(exact.heaviest + 0.01) > F64(range.heaviest)
  }
}

fn any_mixed_drift(edit rng: random.Rng, count: Size, target: design.Dbar) -> List<Profile> {
  var drift = any_drift(edit rng, count, target)
  for _ in 0..count { drift.push(any_smooth_profile(edit rng, "smooth", target)) }
  drift
}

test "a sure range is inside its profile's window" (seed: u64) {
  var rng = random.new(seed)
  float = any_float(edit rng, 60)
  expect_sure(float, any_mixed_drift(edit rng, 8, float.mission.target_dbar))
}

test "a sure range holds for any float at all" (drawn: Design, seed: u64) {
  var rng = random.new(seed), float = copy drawn
  float.mission.target_dbar = 1 + float.mission.target_dbar % 30
  expect_sure(float, any_mixed_drift(edit rng, 8, float.mission.target_dbar))
}

test "a sure range allows for water that's densest between two samples" {
  var float = example_float()
  (float.hull.shrinkage_per_c, float.hull.shrinkage_per_dbar) = (0.0, 5e-6)
  float.mission.target_dbar = 50
  expect_sure(float, [
    water("fresh", [(0.0, -3.0, 0.0), (50.0, 11.0, 0.0)]),
    water("mixing", [(0.0, -3.0, 10.0), (50.0, 40.0, 22.0)]),
    water("brackish", [(0.0, 10.0, 0.0), (50.0, 15.0, 0.9)]),
  ])
}

test "closely sampled water has a sure range that's nearly its window" {
  float = example_float()
  profile =
    water("even", List.filled_by(70, i => (4.0 + 30.0 * F64(i), 20.0 - 0.25 * F64(i), 35.0)))
  (range, exact) = (range_of(float, profile), window.search(float, :loose([profile]), [0])[0])
  expect F64(range.lightest).is_near(F64(exact.lightest), 0.07)
  expect F64(range.heaviest).is_near(F64(exact.heaviest), 0.07)
}

test "the limits are those of all the windows, and a tie goes to the first" (seed: u64) {
  var rng = random.new(seed)
  float = any_float(edit rng, 30)
  var drift = any_mixed_drift(edit rng, rng.between(1, 8), float.mission.target_dbar)
  drift.append(drift.reversed())
  expect find(float, :loose(drift)) == among(float, :loose(drift), fixtures.indexes_of(drift))
}
