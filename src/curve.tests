import random
import ./fixtures { any_float, water }

// Fits one segment, and returns how many of its levels are in doubt.
fn expect_bounded(given: Design, top: (F64, F64, F64), end: (F64, F64, F64)) -> Size {
  var float = copy given
  float.mission.target_dbar = 10_000
  var samples = Samples {}, curves = Curves {}, doubts = 0
  samples.load(water("segment", [top, end]))
  (mass, hull) = (F64(float.mass_g), float.hull)
  curves.fit(float, samples, 0, 1)
  for level in Int(curves.starts[0])..Int(curves.starts[1]) {
    dbar = F64(level)
    share = (dbar - top.0) / (end.0 - top.0)
    celsius = top.1 + share * (end.1 - top.1)
    volume = seawater.specific_volume(celsius, top.2 + share * (end.2 - top.2), dbar)
    shrinkage = hull.shrinkage_per_c * (hull.reference_temperature_c - celsius)
      + hull.shrinkage_per_dbar * dbar
    oil = mass * volume - hull.volume_cm3 * (1.0 - shrinkage)

    (volumes, oils) = curves.at(0, curves.start_x[0] + F32(level - curves.starts[0]), F32(mass))
    expect not (F32(volume) < volumes.low or F32(volume) > volumes.high)
    expect not (F32(oil) < oils.low or F32(oil) > oils.high)
    if volumes.low != volumes.high or oils.low != oils.high { doubts += 1 }
  }

  doubts
}

test "the equation's values are within a curve's bounds" (seed: u64) {
  var rng = random.new(seed), float = any_float(edit rng, 1)
  top = (rng.float() * 9_900.0, rng.float() * 43.0 - 3.0, rng.float() * 42.0)
  end = (
    top.0 + 300.0.pow(rng.float() * 1.5 - 0.5),
    (top.1 + (rng.float() - 0.5) * 80.0.pow(rng.float() * 2.0 - 1.0)).clamp(-3.0, 40.0),
    (top.2 + (rng.float() - 0.5) * 80.0.pow(rng.float() * 2.0 - 1.0)).clamp(0.0, 42.0),
  )

  // With this mass the oil is near 0, where an F32 is fine enough to show a far smaller error.
  if rng.chance(0.5) {
    (float.hull.shrinkage_per_c, float.hull.shrinkage_per_dbar) = (0.0, 0.0)
    float.mass_g =
      fixtures.grams(float.hull.volume_cm3 / seawater.specific_volume(top.1, top.2, top.0))
  }

  _ = expect_bounded(float, top, end)
}

test "the bounds hold from each corner of the equation's range" {
  (celsius, salinity) = (
    each((-3.0, 1.0), (40.0, 36.0), (-3.0, 40.0)),
    each((0.0, 0.5), (0.1, 0.2), (42.0, 30.0), (35.0, 35.0)),
  )
  dbar = each(-5.0, 9_950.0)
  _ = expect_bounded(
    fixtures.example_float(),
    (dbar, celsius.0, salinity.0),
    (dbar + 50.0, celsius.1, salinity.1),
  )
}

test "ordinary water leaves no level in doubt" {
  expect expect_bounded(fixtures.example_float(), (1500.3, 4.1, 34.8), (1551.7, 3.9, 34.82)) == 0
  expect expect_bounded(fixtures.example_float(), (200.3, 18.0, 36.1), (217.0, 17.1, 36.0)) == 0
}
