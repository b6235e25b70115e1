// The density of seawater, by the international equation of state EOS-80 (UNESCO, 1981).

// These are the equation's ranges, with one more degree of cold for the water under ice shelves.
pub type Celsius = F64 where -3.0 <= it <= 40.0, "must be -3 to 40"
pub type Salinity = F64 where 0.0 <= it <= 42.0, "must be 0 to 42"

pub const max_dbar = 10_000

// Returns the volume of a gram of water, in cm³. It has no branches, so a loop that calls it can be
// vectorized. If `is_fused`, it takes half the instructions, and its last few bits differ.
pub inline fn specific_volume<T: Float>(
  celsius: T,
  salinity: T,
  dbar: T,
  is_fused: Bool = false,
) -> T {
  // The equation uses the 1968 temperature scale, and instruments the 1990.
  t = Variable { value: celsius * 1.00024, is_fused }
  s = Variable { value: salinity, is_fused }
  root = Variable { value: salinity.sqrt(), is_fused }
  s_root = Variable { value: salinity * root.value, is_fused }
  bar = Variable { value: dbar * 0.1, is_fused }

  pure_density = t.linear(
    999.842594,
    t.quartic(6.793952e-2, -9.095290e-3, 1.001685e-4, -1.120083e-6, 6.536332e-9),
  )
  dilute_density = root.linear(
    t.quartic(0.824493, -4.0899e-3, 7.6438e-5, -8.2467e-7, 5.3875e-9),
    t.quadratic(-5.72466e-3, 1.0227e-4, -1.6546e-6),
  )
  surface_density = s.linear(pure_density, s.linear(dilute_density, 4.8314e-4))

  // The secant bulk modulus, in bars, is a quadratic in the pressure.
  dilute_constant = s.linear(
    t.quartic(19_652.21, 148.4206, -2.327105, 1.360477e-2, -5.155288e-5),
    t.cubic(54.6746, -0.603459, 1.09987e-2, -6.1670e-5),
  )
  constant = s_root.linear(dilute_constant, t.quadratic(7.944e-2, 1.6483e-2, -5.3009e-4))
  linear = s.linear(
    t.cubic(3.239908, 1.43713e-3, 1.16092e-4, -5.77905e-7),
    root.linear(t.quadratic(2.2838e-3, -1.0981e-5, -1.6078e-6), 1.91075e-4),
  )
  square = s.linear(
    t.quadratic(8.50935e-5, -6.12293e-6, 5.2787e-8),
    t.quadratic(-9.9348e-7, 2.0816e-8, 9.1697e-10),
  )
  modulus = bar.quadratic(constant, linear, square)

  1000.0 * (modulus - bar.value) / (surface_density * modulus)
}

// What a polynomial is in. Its methods take the coefficients, from the constant one up.
data Variable<T> { value: T, is_fused: Bool }

inline fn Variable.linear<T: Float>(self, a: T, b: T) -> T {
  if @is_fused { @value.mul_add(b, a) } else { a + @value * b }
}

inline fn Variable.quadratic<T: Float>(self, a: T, b: T, c: T) -> T { @linear(a, @linear(b, c)) }

inline fn Variable.cubic<T: Float>(self, a: T, b: T, c: T, d: T) -> T {
  @linear(a, @quadratic(b, c, d))
}

inline fn Variable.quartic<T: Float>(self, a: T, b: T, c: T, d: T, e: T) -> T {
  @linear(a, @cubic(b, c, d, e))
}
