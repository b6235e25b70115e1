import random
import ./fixtures { any_float, water }
import ./taylor { Point }

// Fits one segment, and returns how many of its levels are in doubt.
fn expect_bounded(given: Design, top: (F64, F64, F64), end: (F64, F64, F64)) -> Size {
  var float = copy given
  float.mission.target_dbar = 10_000
  var samples = Samples {}, curves = Curves {}, doubts = 0
  samples.load(water("segment", [top, end]))
  (mass, hull) = (F64(float.mass_g), float.hull)
  curves.fit(float, samples, 0, 1, float.mission.target_dbar + 1)
  for level in Int(curves.starts[0])..Int(curves.starts[1]) {
    dbar = F64(level)
    share = (dbar - top.0) / (end.0 - top.0)
    celsius = top.1 + share * (end.1 - top.1)
    volume = seawater.specific_volume(celsius, top.2 + share * (end.2 - top.2), dbar)
    shrinkage = hull.shrinkage_per_c * (hull.reference_temperature_c - celsius)
      + hull.shrinkage_per_dbar * dbar
    oil = mass * volume - hull.volume_cm3 * (1.0 - shrinkage)

    (volumes, oils) = curves.at(0, curves.start_x[0] + F32(level - curves.starts[0]), F32(mass))
    expect not (F32(volume) < volumes.low or F32(volume) > volumes.high)
    expect not (F32(oil) < oils.low or F32(oil) > oils.high)
    if volumes.low != volumes.high or oils.low != oils.high { doubts += 1 }
  }

  doubts
}

test "the equation's values are within a curve's bounds" (seed: u64) {
  var rng = random.new(seed), float = any_float(edit rng, 1)
  top = (rng.float() * 9_900.0, rng.float() * 43.0 - 3.0, rng.float() * 42.0)
  end = (
    top.0 + 300.0.pow(rng.float() * 1.5 - 0.5),
    (top.1 + (rng.float() - 0.5) * 80.0.pow(rng.float() * 2.0 - 1.0)).clamp(-3.0, 40.0),
    (top.2 + (rng.float() - 0.5) * 80.0.pow(rng.float() * 2.0 - 1.0)).clamp(0.0, 42.0),
  )

  // With this mass the oil is near 0, where an F32 is fine enough to show a far smaller error.
  if rng.chance(0.5) {
    (float.hull.shrinkage_per_c, float.hull.shrinkage_per_dbar) = (0.0, 0.0)
    float.mass_g =
      fixtures.grams(float.hull.volume_cm3 / seawater.specific_volume(top.1, top.2, top.0))
  }

  _ = expect_bounded(float, top, end)
}

test "the bounds hold from each corner of the equation's range" {
  (celsius, salinity) = (
    each((-3.0, 1.0), (40.0, 36.0), (-3.0, 40.0)),
    each((0.0, 0.5), (0.1, 0.2), (42.0, 30.0), (35.0, 35.0)),
  )
  dbar = each(-5.0, 9_950.0)
  _ = expect_bounded(
    fixtures.example_float(),
    (dbar, celsius.0, salinity.0),
    (dbar + 50.0, celsius.1, salinity.1),
  )
}

test "ordinary water leaves no level in doubt" {
  expect expect_bounded(fixtures.example_float(), (1500.3, 4.1, 34.8), (1551.7, 3.9, 34.82)) == 0
  expect expect_bounded(fixtures.example_float(), (200.3, 18.0, 36.1), (217.0, 17.1, 36.0)) == 0
}

// An interpolant misses by a fifth Taylor term somewhere, times the distances from the nodes.
fn most_miss_per_term() -> F64 {
  distances = List.filled_by(1001, i => {
    x = F64(i) / 1000.0
    x * (1.0 - x * x) * (node * node - x * x).abs()
  })

  distances.max() else panic("there are some")
}

// Returns the largest share of `fit_error` that this water needs.
fn fit_error_needed(at: Point, miss_per_term: F64) -> F64 {
  changes = taylor.changes(Point { celsius: 100.0, salinity: 5.0 * at.salinity, dbar: 40_000.0 })
  changes
      .map(change => {
        allowed = fit_error(change.dbar.abs(), change.celsius, change.salinity / at.salinity)
        taylor.series(at, change)[5].abs() * miss_per_term / allowed
      })
      .max()
    else panic("there are some")
}

test "the bound on a fit follows from the equation's fifth derivatives, all over its range" {
  miss_per_term = most_miss_per_term()
  for at in taylor.grid([1e-6, 1.0, 15.0, 42.0]) {
    expect fit_error_needed(at, miss_per_term) <= 1.0
  }
}

test "and from those between the grid's points" (seed: u64) {
  var rng = random.new(seed)
  at = Point {
    celsius: 43.0 * rng.float() - 3.0,
    salinity: 42.0 * (1.0 - rng.float()),
    dbar: 12_000.0 * rng.float(),
  }

  expect fit_error_needed(at, most_miss_per_term()) <= 1.0
}

// The fit's own bound is so roomy that it hides the bound on rounding. Here the curve is exact.
test "rounding to F32 stays within a curve's bounds" {
  var rng = random.new(1), curves = Curves {}
  for _ in 0..20_000 {
    // Roundings add up the most when one term outweighs the rest, at the far end of the curve.
    (reach, mass) = (F64(rng.between(1, 3000)), F64(fixtures.grams(1.0 + 1e6 * rng.float())))
    var a = [0.0; 5]
    for n in 0..5 {
      a[n] = (rng.float() - 0.5) * 1e-6.pow(rng.float()) / reach.powi(n)
    }

    if rng.chance(0.3) {
      // A line that crosses 0 at its end leaves only the fine part there.
      a = [-a[1] * reach * (1.0 + 1e-8 * rng.float()), a[1], 0.0, 0.0, 0.0]
    }

    hull = HullLine {
      base: mass * a[0] * rng.float(),
      slope: mass * a[1] * rng.float(),
      size: mass,
    }

    curves.set(
      0,
      Quartic { a0: a[0], a1: a[1], a2: a[2], a3: a[3], a4: a[4] },
      reach,
      0.0,
      mass,
      hull,
    )
    for x in [-reach, reach, (reach * rng.float()).round()] {
      volume = a[0] + x * (a[1] + x * (a[2] + x * (a[3] + x * a[4])))
      (volumes, oils) = curves.at(0, F32(x), F32(mass))
      expect volumes.low <= F32(volume) <= volumes.high
      expect oils.low <= F32(mass * volume - (hull.base + hull.slope * x)) <= oils.high
    }
  }
}

// In even water a fit misses by next to nothing. And if the hull is as soft as the water, the oil
// is all bend, so that no larger term hides how that's rounded.
test "the bounds hold for a float that's neutral all along a segment" {
  var rng = random.new(1), float = fixtures.example_float()
  for _ in 0..20 {
    (t, s, middle) =
      (43.0 * rng.float() - 3.0, 1.0 + 41.0 * rng.float(), 200.0 + 9000.0 * rng.float())
    volume = seawater.specific_volume(t, s, middle)
    per_dbar =
      seawater.specific_volume(t, s, middle - 0.5) - seawater.specific_volume(t, s, middle + 0.5)
    at_surface = volume + per_dbar * middle
    float.hull.volume_cm3 = F64(float.mass_g) * at_surface
    (float.hull.shrinkage_per_c, float.hull.shrinkage_per_dbar) = (0.0, per_dbar / at_surface)
    _ = expect_bounded(float, (middle - 150.0, t, s), (middle + 150.0, t, s))
  }
}

// The bound has to hold for the worst case, which no sample is likely to meet. A term is rounded as
// it's stored, by four `mul_add`s and by the product of x and the mass, and the mass is rounded
// too.
test "the bound on rounding allows for every rounding going the same way" {
  expect (1.0 + F64(F32.epsilon()) / 2.0).powi(7) - 1.0 < f32_error
}

// Roundings seldom all go one way, so comparing values misses a margin that's a few times too
// small.
test "a fitted curve's margin covers that at its farthest level" (seed: u64) {
  var rng = random.new(seed), float = fixtures.example_float()
  float.mission.target_dbar = 10_000
  (t, s, top) = (43.0 * rng.float() - 3.0, 1.0 + 41.0 * rng.float(), 9000.0 * rng.float())
  var samples = Samples {}, curves = Curves {}
  samples.load(water("even", [(top, t, s), (top + 200.0 + 200.0 * rng.float(), t, s)]))
  curves.fit(float, samples, 0, 1, float.mission.target_dbar + 1)

  first_x = F64(curves.start_x[0])
  x = max(-first_x, first_x + F64(curves.starts[1] - curves.starts[0] - 1))
  terms = F64(curves.volume.fine_slope[0]).abs() * x + F64(curves.square[0]).abs() * x * x
  margin = (F64(curves.volume.high[0]) - F64(curves.volume.low[0])) / 2.0
  expect margin >= 7.0 * F64(F32.epsilon()) / 2.0 * terms
}

// With no change along a segment, all that a curve can miss by is the F64s' rounding.
test "the fused equation and a fit round by less than their bound" {
  var rng = random.new(1)
  for _ in 0..5000 {
    (t, s, p) = (43.0 * rng.float() - 3.0, 42.0 * rng.float(), 12_000.0 * rng.float())
    volumes = [-1.0, -node, 0.0, node, 1.0].map(x => seawater.specific_volume(t, s, p + x, true))
    q = Quartic.through(volumes[0], volumes[1], volumes[2], volumes[3], volumes[4])
    x = 2.0 * rng.float() - 1.0
    fitted = q.a0 + x * (q.a1 + x * (q.a2 + x * (q.a3 + x * q.a4)))
    expect fitted.is_near(seawater.specific_volume(t, s, p + x), f64_error / 4.0)
  }
}
