// Quartics that follow the water from one sample to the next, so that a level costs a few F32
// instructions in place of the equation of state.
//
// Each comes with a bound on its error. Where the whole of that margin rounds to one F32, that's
// the F32 that the equation would give. It does at all but about one level in 10,000.
import ./design { Design }
import ./samples { Samples }
import ./seawater

// The segments that are fitted at once.
pub const batch = 8

// The parts of a curve that are constant and linear in x, the decibars from its center. `base` and
// `slope` have so few bits that `base + slope * x` is exact. What they leave is so small that an
// F32 holds it well, and its constant part is from `low` to `high`.
pub data Lines {
  base: [F32; batch] = [0.0; batch],
  slope: [F32; batch] = [0.0; batch],
  fine_slope: [F32; batch] = [0.0; batch],
  low: [F32; batch] = [0.0; batch],
  high: [F32; batch] = [0.0; batch],
}

pub data Curves {
  center: [F32; batch] = [0.0; batch],  // a whole number of decibars
  volume: Lines = Lines {},
  oil: Lines = Lines {},
  // The volume's higher terms. The oil's are these times the float's mass.
  square: [F32; batch] = [0.0; batch],
  cube: [F32; batch] = [0.0; batch],
  fourth: [F32; batch] = [0.0; batch],
}

// The hull's volume in cm³, which is linear in the temperature and the pressure.
pub data Hull { at_zero: F64, per_c: F64, per_dbar: F64 }

pub fn Hull.of(float: Design) -> Hull {
  per_c = float.hull.volume_cm3 * float.hull.shrinkage_per_c
  Hull {
    at_zero: float.hull.volume_cm3 - per_c * float.hull.reference_temperature_c,
    per_c,
    per_dbar: -float.hull.volume_cm3 * float.hull.shrinkage_per_dbar,
  }
}

// The specific volume at a batch of samples, from `first`.
pub inline fn volumes_at(samples: Samples, first: Size) -> [F64; batch] {
  (dbar, celsius, salinity) = columns_at(samples, first)
  var volumes = [0.0; batch]
  for k in 0..batch {
    volumes[k] = seawater.specific_volume(celsius[k], salinity[k], dbar[k], true)
  }

  volumes
}

inline fn columns_at(samples: Samples, first: Size) -> ([F64; batch], [F64; batch], [F64; batch]) {
  (row_at(samples.dbar, first), row_at(samples.celsius, first), row_at(samples.salinity, first))
}

inline fn row_at(column: [F64], first: Size) -> [F64; batch] {
  values = column[first..][..batch]
  var row = [0.0; batch]
  for k in 0..batch { row[k] = values[k] }
  row
}

// With a segment running from -1 to 1, the curve meets the equation at 0, ±1 and ± this.
const node = 0.7071067811865476

// Fits the segments that start at sample `first` and those after it. `above` is the specific volume
// at that sample. Returns it at the last segment's end.
pub inline fn Curves.fit(
  edit self,
  mass: F64,
  hull: Hull,
  samples: Samples,
  first: Size,
  above: F64,
) -> F64 {
  (top_dbar, top_celsius, top_salinity) = columns_at(samples, first)
  (end_dbar, end_celsius, end_salinity) = columns_at(samples, first + 1)
  ends = volumes_at(samples, first + 1)
  var tops = [0.0; batch]
  for k in 0..batch {
    tops[k] = if k == 0 { above } else { ends[k - 1] }
  }

  for k in 0..batch {
    dbar = Span.of(top_dbar[k], end_dbar[k])
    celsius = Span.of(top_celsius[k], end_celsius[k])
    salinity = Span.of(top_salinity[k], end_salinity[k])
    through = Quartic.through(
      tops[k],
      seawater.specific_volume(celsius.at(-node), salinity.at(-node), dbar.at(-node), true),
      seawater.specific_volume(celsius.middle, salinity.middle, dbar.middle, true),
      seawater.specific_volume(celsius.at(node), salinity.at(node), dbar.at(node), true),
      ends[k],
    )

    // One division gives both inverses. Fresh water makes them NaN, and so every level doubtful.
    freshest = salinity.middle - salinity.half.abs()
    inverse = 1.0 / (dbar.half * freshest)
    per_dbar = inverse * freshest
    center = dbar.middle.round_half_even()
    offset = (center - top_dbar[k]) - dbar.half
    volume = through.scaled(per_dbar).shifted(offset)

    reach = dbar.half + 0.5
    bend = volume.a4.abs().mul_add(reach, volume.a3.abs()).mul_add(reach, volume.a2.abs()) * reach
      * reach
    error = bend.mul_add(
      f32_error,
      fit_error(dbar.half, celsius.half, salinity.half * (inverse * dbar.half)),
    )
    @volume.set(k, volume.a0, volume.a1, reach, error)

    warming = celsius.half * per_dbar
    hull_base = hull.per_c.mul_add(
      warming.mul_add(offset, celsius.middle),
      hull.per_dbar.mul_add(center, hull.at_zero),
    )
    hull_slope = hull.per_c.mul_add(warming, hull.per_dbar)
    oil_error = mass.mul_add(error, hull.at_zero * f64_error)
    @oil.set(
      k,
      mass.mul_add(volume.a0, -hull_base),
      mass.mul_add(volume.a1, -hull_slope),
      reach,
      oil_error,
    )

    (@square[k], @cube[k], @fourth[k]) = (F32(volume.a2), F32(volume.a3), F32(volume.a4))
    @center[k] = F32(center)
  }

  ends[batch - 1]
}

// What rounding can do to a result, as a share of its terms: about a hundred F64 roundings, here
// and in the plain equation, and the eight F32 roundings between a coefficient and a level's value.
const f64_error = 2e-14
const f32_error = 5e-7

// The most that a quartic through the nodes can miss the specific volume by, given half of each
// measure's change. The salinity's is a share of its lower end.
//
// The fifth power bounds the equation's fifth Taylor term along the segment, anywhere in its range.
// The factor bounds the product of a point's distances from the nodes.
inline fn fit_error(dbar: F64, celsius: F64, salinity: F64) -> F64 {
  change = celsius.abs().mul_add(0.008, salinity.abs().mul_add(0.15, dbar * 2e-5))
  square = change * change
  (square * square).mul_add(change * 0.12, f64_error)
}

inline fn Lines.set(edit self, k: Size, constant: F64, slope: F64, reach: F64, error: F64) {
  require k < batch

  // Adding and removing this rounds off the bits that an F32 as large as the line couldn't hold.
  rounder = slope.abs().mul_add(reach, constant.abs()) * 2_147_483_648.0
  (base, coarse_slope) = ((constant + rounder) - rounder, (slope + rounder) - rounder)
  (rest, fine_slope) = (constant - base, slope - coarse_slope)
  margin = fine_slope.abs().mul_add(reach, rest.abs()).mul_add(f32_error, error)
  (@base[k], @slope[k], @fine_slope[k]) = (F32(base), F32(coarse_slope), F32(fine_slope))
  (@low[k], @high[k]) = (F32(rest - margin), F32(rest + margin))
}

// A measure along a segment, which runs from -1 to 1.
data Span { middle: F64, half: F64 }

inline fn Span.of(top: F64, end: F64) -> Span {
  half = (end - top) * 0.5
  Span { middle: top + half, half }
}

inline fn Span.at(self, position: F64) -> F64 { @half.mul_add(position, @middle) }

data Quartic { a0: F64, a1: F64, a2: F64, a3: F64, a4: F64 }

// The one that has these values at the five nodes.
inline fn Quartic.through(top: F64, upper: F64, middle: F64, lower: F64, end: F64) -> Quartic {
  (outer_even, inner_even) =
    ((top + end).mul_add(0.5, -middle), (upper + lower).mul_add(0.5, -middle))
  (outer_odd, inner_odd) = ((end - top) * 0.5, (lower - upper) * node)
  a2 = inner_even.mul_add(4.0, -outer_even)
  a1 = inner_odd.mul_add(2.0, -outer_odd)
  Quartic { a0: middle, a1, a2, a3: outer_odd - a1, a4: outer_even - a2 }
}

// Its value at x is this one's at x times `factor`.
inline fn Quartic.scaled(self, factor: F64) -> Quartic {
  square = factor * factor
  Quartic {
    a0: @a0,
    a1: @a1 * factor,
    a2: @a2 * square,
    a3: @a3 * (square * factor),
    a4: @a4 * (square * square),
  }
}

// Its value at x is this one's at x plus `offset`.
inline fn Quartic.shifted(self, offset: F64) -> Quartic {
  var a = [@a0, @a1, @a2, @a3, @a4]
  for done in 0..4 {
    for i in reverse done..4 { a[i] = a[i + 1].mul_add(offset, a[i]) }
  }

  Quartic { a0: a[0], a1: a[1], a2: a[2], a3: a[3], a4: a[4] }
}

// A level's value is at least `low` and at most `high`, unless either is NaN.
pub data Bounds { low: F32, high: F32 }

// The specific volume and the neutral oil, `x` decibars from the center of curve `k`.
pub inline fn Curves.at(self, k: Size, x: F32, mass: F32) -> (Bounds, Bounds) {
  require k < batch

  bend = @fourth[k].mul_add(x, @cube[k]).mul_add(x, @square[k])
  (
    @volume.at(k, x, bend.mul_add(x, @volume.fine_slope[k])),
    @oil.at(k, x, bend.mul_add(x * mass, @oil.fine_slope[k])),
  )
}

inline fn Lines.at(self, k: Size, x: F32, fine_slope: F32) -> Bounds {
  require k < batch

  coarse = @slope[k].mul_add(x, @base[k])
  Bounds {
    low: coarse + fine_slope.mul_add(x, @low[k]),
    high: coarse + fine_slope.mul_add(x, @high[k]),
  }
}
