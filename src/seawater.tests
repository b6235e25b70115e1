test "matches the check values that were published with the equation" {
  // Salinity, temperature on the 1968 scale, decibars, and kg/m³.
  for (salinity, t68, dbar, density) in [
    (0.0, 5.0, 0.0, 999.96675),
    (0.0, 5.0, 10_000.0, 1044.12802),
    (0.0, 25.0, 0.0, 997.04796),
    (0.0, 25.0, 10_000.0, 1037.90204),
    (35.0, 5.0, 0.0, 1027.67547),
    (35.0, 5.0, 10_000.0, 1069.48914),
    (35.0, 25.0, 0.0, 1023.34306),
    (35.0, 25.0, 10_000.0, 1062.53817),
  ] {
    expect (1000.0 / specific_volume(t68 / 1.00024, salinity, dbar) - density).abs() < 1e-5
  }
}

test "salt and pressure make any water denser" (celsius: Celsius, salinity: Salinity, step: u8) {
  dbar = F64(step) * 39.0
  volume = specific_volume(celsius, salinity, dbar)
  expect 0.92 < volume < 1.01
  expect specific_volume(celsius, salinity + 0.1, dbar) < volume
  expect specific_volume(celsius, salinity, dbar + 1.0) < volume
}
