// Works out the Taylor series of the specific volume along a line, for the tests of the bounds in
// curve.stet and limits.stet. It's exact apart from rounding, since it does EOS-80's arithmetic on
// series in place of numbers.
import ./plain_seawater { Term }

// A kind of water, or a change in it.
pub data Point { celsius: F64, salinity: F64, dbar: F64 }

// The coefficients of x⁰ to x⁵.
type Series = [F64; 6]

fn line(start: F64, slope: F64) -> Series { [start, slope, 0.0, 0.0, 0.0, 0.0] }

fn plus(a: Series, b: Series) -> Series {
  var sum = a
  for n in 0..6 { sum[n] += b[n] }
  sum
}

fn times(a: Series, b: Series) -> Series {
  var product = [0.0; 6]
  for n in 0..6 {
    for i in 0..=n { product[n] += a[i] * b[n - i] }
  }

  product
}

fn over(a: Series, b: Series) -> Series {
  var quotient = a
  for n in 0..6 {
    for i in 0..n { quotient[n] -= quotient[i] * b[n - i] }
    quotient[n] /= b[0]
  }

  quotient
}

// The binomial series of a line that starts above 0.
fn power(base: Series, exponent: F64) -> Series {
  var series = [base[0].pow(exponent); 6]
  for n in 1..6 {
    series[n] = series[n - 1] * (exponent - F64(n - 1)) / F64(n) * base[1] / base[0]
  }

  series
}

fn sum_of(terms: [Term], t68: Series, salinity: Series, bar: Series) -> Series {
  var total = [0.0; 6]
  for each in terms {
    var value = [0.0; 6]
    for _, coefficient in reverse each.coefficients {
      value = plus(times(value, t68), line(coefficient, 0.0))
    }

    for _ in 0..each.bar_power { value = times(value, bar) }
    total = plus(total, times(value, power(salinity, each.salinity_power)))
  }

  total
}

// The specific volume of `at` plus x times `change`. The water can't be quite fresh.
pub fn series(at: Point, change: Point) -> [F64; 6] {
  t68 = times(line(at.celsius, change.celsius), line(plain_seawater.t68_per_t90, 0.0))
  (salinity, bar) = (line(at.salinity, change.salinity), line(at.dbar / 10.0, change.dbar / 10.0))
  compression = over(bar, sum_of(plain_seawater.secant_bulk_modulus, t68, salinity, bar))
  remaining = plus(line(1000.0, 0.0), times(compression, line(-1000.0, 0.0)))
  over(remaining, sum_of(plain_seawater.surface_density, t68, salinity, bar))
}

// Water from all over the input's range, at these salinities.
pub fn grid(salinities: [F64]) -> List<Point> {
  var points = List<Point>()
  for celsius in [-3.0, 4.0, 15.0, 28.0, 40.0] {
    for salinity in salinities {
      for dbar in [-5.0, 6000.0, 12_000.0] { points.push(Point { celsius, salinity, dbar }) }
    }
  }

  points
}

// Changes in one, two or all of the measures, in each mix of quarters of `size` and of signs.
pub fn changes(size: Point) -> List<Point> {
  var all = List<Point>()
  for t in 0..=4 {
    for s in t - 4..=4 - t {
      for p in [4 - t - s.abs(), t + s.abs() - 4] {
        all.push_unique(Point {
          celsius: size.celsius * F64(t) / 4.0,
          salinity: size.salinity * F64(s) / 4.0,
          dbar: size.dbar * F64(p) / 4.0,
        })
      }
    }
  }

  all
}

test "each term of the series is needed to follow the equation" {
  at = Point { celsius: 10.0, salinity: 20.0, dbar: 3000.0 }
  change = each(
    Point { celsius: 0.5, salinity: 0.0, dbar: 0.0 },
    Point { celsius: 0.0, salinity: 2.0, dbar: 0.0 },
    Point { celsius: -0.5, salinity: 1.0, dbar: 400.0 },
  )
  volume = 1.0 / plain_seawater.density(
    at.celsius + change.celsius,
    at.salinity + change.salinity,
    at.dbar + change.dbar,
  )
  var left = volume
  for coefficient in series(at, change) {
    left -= coefficient
    expect left.abs() < 0.2 * coefficient.abs()
  }
}
