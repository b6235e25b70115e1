// The density of seawater, by the international equation of state EOS-80 (UNESCO, 1981).

// These are the equation's ranges, with one more degree of cold for the water under ice shelves.
pub type Celsius = F64 where -3.0 <= it <= 40.0, "must be -3 to 40"
pub type Salinity = F64 where 0.0 <= it <= 42.0, "must be 0 to 42"

pub const max_dbar = 10_000

// Returns the volume of a gram of water, in cm³. It has no branches, so a loop that calls it can be
// vectorized.
pub inline fn specific_volume(celsius: F64, salinity: F64, dbar: F64) -> F64 {
  t = celsius * 1.00024  // The equation uses the 1968 temperature scale, and instruments the 1990.
  s = salinity
  root = salinity.sqrt()
  bar = dbar * 0.1

  pure_density =
    999.842594 + t * quartic(t, 6.793952e-2, -9.095290e-3, 1.001685e-4, -1.120083e-6, 6.536332e-9)
  salt_density = quartic(t, 0.824493, -4.0899e-3, 7.6438e-5, -8.2467e-7, 5.3875e-9)
    + root * quadratic(t, -5.72466e-3, 1.0227e-4, -1.6546e-6)
    + s * 4.8314e-4
  surface_density = pure_density + s * salt_density

  // The secant bulk modulus, in bars, is a quadratic in the pressure.
  constant = quartic(t, 19_652.21, 148.4206, -2.327105, 1.360477e-2, -5.155288e-5)
    + s * cubic(t, 54.6746, -0.603459, 1.09987e-2, -6.1670e-5)
    + s * root * quadratic(t, 7.944e-2, 1.6483e-2, -5.3009e-4)
  linear = cubic(t, 3.239908, 1.43713e-3, 1.16092e-4, -5.77905e-7)
    + s * (quadratic(t, 2.2838e-3, -1.0981e-5, -1.6078e-6) + root * 1.91075e-4)
  square = quadratic(t, 8.50935e-5, -6.12293e-6, 5.2787e-8)
    + s * quadratic(t, -9.9348e-7, 2.0816e-8, 9.1697e-10)
  modulus = quadratic(bar, constant, linear, square)

  1000.0 * (modulus - bar) / (surface_density * modulus)
}

inline fn quadratic(x: F64, a: F64, b: F64, c: F64) -> F64 { a + x * (b + x * c) }

inline fn cubic(x: F64, a: F64, b: F64, c: F64, d: F64) -> F64 { a + x * quadratic(x, b, c, d) }

inline fn quartic(x: F64, a: F64, b: F64, c: F64, d: F64, e: F64) -> F64 {
  a + x * cubic(x, b, c, d, e)
}
