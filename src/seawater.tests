import random
import ./plain_seawater

test "matches the check values that were published with the equation" {
  // Salinity, temperature on the 1968 scale, decibars, and kg/m³.
  for (salinity, t68, dbar, density) in [
    (0.0, 5.0, 0.0, 999.96675),
    (0.0, 5.0, 10_000.0, 1044.12802),
    (0.0, 25.0, 0.0, 997.04796),
    (0.0, 25.0, 10_000.0, 1037.90204),
    (35.0, 5.0, 0.0, 1027.67547),
    (35.0, 5.0, 10_000.0, 1069.48914),
    (35.0, 25.0, 0.0, 1023.34306),
    (35.0, 25.0, 10_000.0, 1062.53817),
  ] {
    expect (1000.0 / specific_volume(t68 / 1.00024, salinity, dbar) - density).abs() < 1e-5
  }
}

test "salt and pressure make any water denser" (celsius: Celsius, salinity: Salinity, step: u8) {
  dbar = F64(step) * 39.0
  volume = specific_volume(celsius, salinity, dbar)
  expect 0.92 < volume < 1.01
  expect specific_volume(celsius, salinity + 0.1, dbar) < volume
  expect specific_volume(celsius, salinity, dbar + 1.0) < volume
}

test "matches the published values at the ends of its range" {
  // Salinity, temperature on the 1968 scale, decibars, and kg/m³.
  for (salinity, t68, dbar, density) in [
    (0.0, 0.0, 0.0, 999.842594),
    (0.0, 0.0, 10_000.0, 1045.33710972),
    (0.0, 30.0, 0.0, 995.65113374),
    (0.0, 30.0, 10_000.0, 1036.03148891),
    (35.0, 0.0, 0.0, 1028.10633141),
    (35.0, 0.0, 10_000.0, 1070.95838408),
    (35.0, 30.0, 0.0, 1021.72863949),
    (35.0, 30.0, 10_000.0, 1060.55058771),
  ] {
    expect (1000.0 / specific_volume(t68 / 1.00024, salinity, dbar)).is_near(density, 1e-8)
  }

  expect (1000.0 / specific_volume(40.0 / 1.00024, 40.0, 10_000.0)).is_near(1059.82037, 1e-5)
}

// This formula (Tanaka and others, 2001) was fitted to other measurements, on the 1990 scale.
test "fresh water at the surface is within ten parts in a million of a later standard" {
  t = F64(each(0..=40))
  density =
    0.99997495 * (1.0 - (t - 3.983035).powi(2) * (t + 301.797) / (522_528.9 * (t + 69.34881)))
  expect (density * specific_volume(t, 0.0, 0.0)).is_near(1.0, 1e-5)
}

fn expect_plain(celsius: F64, salinity: F64, dbar: F64) {
  density = plain_seawater.density(celsius, salinity, dbar)
  for is_fused in [false, true] {
    expect (density * specific_volume(celsius, salinity, dbar, is_fused)).is_near(1.0, 4e-15)
  }
}

// The grid has more points along each measure than the equation has powers of it.
test "matches the plain equation all over its range" {
  for celsius in [-3.0, 0.0, 4.0, 11.0, 19.0, 26.0, 33.0, 40.0] {
    for salinity in [0.0, 0.01, 3.0, 12.0, 24.0, 35.0, 42.0] {
      for dbar in [-5.0, 0.0, 500.0, 2000.0, 6000.0, 12_000.0] {
        expect_plain(celsius, salinity, dbar)
      }
    }
  }
}

test "matches the plain equation between those points" (seed: u64) {
  var rng = random.new(seed)
  expect_plain(43.0 * rng.float() - 3.0, 42.0 * rng.float(), 12_000.0 * rng.float())
}
