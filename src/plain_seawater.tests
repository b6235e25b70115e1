// EOS-80 as it's laid out in UNESCO's Technical Paper 44 (1983), sharing nothing with
// seawater.stet.
//
// Each term is a polynomial in the temperature on the 1968 scale, from the constant up, times a
// power of the salinity and a power of the pressure in bars.
pub data Term { salinity_power: F64, bar_power: Size, coefficients: List<F64> }

fn term(salinity_power: F64, bar_power: Size, take coefficients: List<F64>) -> Term {
  Term { salinity_power, bar_power, coefficients }
}

// In kg/m³.
pub const surface_density: List<Term> = [
  term(0.0, 0, [999.842594, 6.793952e-2, -9.095290e-3, 1.001685e-4, -1.120083e-6, 6.536332e-9]),
  term(1.0, 0, [8.24493e-1, -4.0899e-3, 7.6438e-5, -8.2467e-7, 5.3875e-9]),
  term(1.5, 0, [-5.72466e-3, 1.0227e-4, -1.6546e-6]),
  term(2.0, 0, [4.8314e-4]),
]

// In bars.
pub const secant_bulk_modulus: List<Term> = [
  term(0.0, 0, [19_652.21, 148.4206, -2.327105, 1.360477e-2, -5.155288e-5]),
  term(1.0, 0, [54.6746, -0.603459, 1.09987e-2, -6.1670e-5]),
  term(1.5, 0, [7.944e-2, 1.6483e-2, -5.3009e-4]),
  term(0.0, 1, [3.239908, 1.43713e-3, 1.16092e-4, -5.77905e-7]),
  term(1.0, 1, [2.2838e-3, -1.0981e-5, -1.6078e-6]),
  term(1.5, 1, [1.91075e-4]),
  term(0.0, 2, [8.50935e-5, -6.12293e-6, 5.2787e-8]),
  term(1.0, 2, [-9.9348e-7, 2.0816e-8, 9.1697e-10]),
]

pub const t68_per_t90 = 1.00024

fn sum_of(terms: [Term], t68: F64, salinity: F64, bar: F64) -> F64 {
  var total = 0.0
  for each in terms {
    var factor = salinity.pow(each.salinity_power) * bar.powi(each.bar_power)
    for coefficient in each.coefficients {
      total += coefficient * factor
      factor *= t68
    }
  }

  total
}

// In g/cm³.
pub fn density(celsius: F64, salinity: F64, dbar: F64) -> F64 {
  (t68, bar) = (celsius * t68_per_t90, dbar / 10.0)
  compression = bar / sum_of(secant_bulk_modulus, t68, salinity, bar)
  sum_of(surface_density, t68, salinity, bar) / (1.0 - compression) / 1000.0
}
