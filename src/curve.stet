// Quartics that follow the water from one sample to the next, so that a level costs a few F32
// instructions in place of the equation of state.
//
// Each comes with a bound on its error. Where the whole of that margin rounds to one F32, that's
// the F32 that the equation would give. In ordinary water, few levels are left in doubt.
import ./design { Design }
import ./samples { Samples }
import ./seawater

// Segments are fitted a vector of this many at a time, and a few such batches in a row.
pub const batch = 8
pub const max_batches = 8

// A number for each segment.
type Column<T> = [T; batch * max_batches]

// The parts of a curve that are constant and linear in x, the whole decibars from its center.
// `base` and `slope` have so few bits that `base + slope * x` is exact. What they leave is so small
// that an F32 holds it well, and its constant part is from `low` to `high`.
pub data Lines {
  base: Column<F32> = [0.0; batch * max_batches],
  slope: Column<F32> = [0.0; batch * max_batches],
  fine_slope: Column<F32> = [0.0; batch * max_batches],
  low: Column<F32> = [0.0; batch * max_batches],
  high: Column<F32> = [0.0; batch * max_batches],
}

pub data Curves {
  // Each has the levels from its start to the next one's.
  starts: [i32; batch * max_batches + 1] = [0; batch * max_batches + 1],
  start_x: Column<F32> = [0.0; batch * max_batches],
  volume: Lines = Lines {},
  oil: Lines = Lines {},
  // The volume's higher terms. The oil's are these times the float's mass.
  square: Column<F32> = [0.0; batch * max_batches],
  cube: Column<F32> = [0.0; batch * max_batches],
  fourth: Column<F32> = [0.0; batch * max_batches],
  // The specific volume at each segment's nodes, apart from its top.
  nodes: [Column<F64>; 4] = [[0.0; batch * max_batches]; 4],
}

// The hull's volume in cm³, which is linear in the temperature and the pressure.
pub data HullVolume { at_zero: F64, per_c: F64, per_dbar: F64 }

pub fn HullVolume.of(float: Design) -> HullVolume {
  per_c = float.hull.volume_cm3 * float.hull.shrinkage_per_c
  HullVolume {
    at_zero: float.hull.volume_cm3 - per_c * float.hull.reference_temperature_c,
    per_c,
    per_dbar: -float.hull.volume_cm3 * float.hull.shrinkage_per_dbar,
  }
}

inline fn HullVolume.at(self, celsius: F64, dbar: F64) -> F64 {
  @per_c.mul_add(celsius, @per_dbar.mul_add(dbar, @at_zero))
}

// A measure along a batch of segments.
data Spans { middle: [F64; batch], half: [F64; batch] }

inline fn Spans.of(column: [F64], first: Size) -> Spans {
  (tops, ends) = (row_at(column, first), row_at(column, first + 1))
  var spans = Spans { middle: [0.0; batch], half: [0.0; batch] }
  for k in 0..batch {
    spans.half[k] = (ends[k] - tops[k]) * 0.5
    spans.middle[k] = tops[k] + spans.half[k]
  }

  spans
}

// A segment runs from -1 to 1.
inline fn Spans.at(self, k: Size, position: F64) -> F64 { @half[k].mul_add(position, @middle[k]) }

inline fn row_at(column: [F64], first: Size) -> [F64; batch] {
  values = column[first..][..batch]
  var row = [0.0; batch]
  for k in 0..batch { row[k] = values[k] }
  row
}

// A curve meets the equation at 0, ±1 and ± this.
const node = 0.7071067811865476

// Fits batches of segments, of which the first starts at sample `first`. No curve has a level
// from `level_count` on.
//
// Each stage is a long chain of instructions. They get a loop each, so that the processor can work
// on several batches at once.
pub simd fn Curves.fit(
  edit self,
  float: Design,
  samples: Samples,
  first: Size,
  batches: Size,
  level_count: Size,
) {
  require batches <= max_batches

  var above = seawater.specific_volume(
    samples.celsius[first],
    samples.salinity[first],
    samples.dbar[first],
    true,
  )
  for index in 0..batches { @sample_nodes(samples, first + index * batch, index * batch) }

  (mass, hull, end) = (F64(float.mass_g), HullVolume.of(float), F64(level_count))
  for index in 0..batches {
    at = index * batch
    @fit_batch(mass, hull, end, samples, first + at, at, above)
    above = @nodes[3][at + batch - 1]
  }

  @starts[batches * batch] =
    i32(level_below(samples.dbar[first + batches * batch], end).to_int_clamped(0, 16_384))
}

// The first level below a pressure, or `end` if that's less.
inline fn level_below(dbar: F64, end: F64) -> F64 {
  level = dbar.floor() + 1.0
  if level < 0.0 { 0.0 } else if level < end { level } else { end }
}

inline fn Curves.sample_nodes(edit self, samples: Samples, first: Size, at: Size) {
  require at <= batch * (max_batches - 1)

  dbar = Spans.of(samples.dbar, first)
  (celsius, salinity) = (Spans.of(samples.celsius, first), Spans.of(samples.salinity, first))
  var t = [0.0; 4 * batch], s = [0.0; 4 * batch], p = [0.0; 4 * batch], volumes = [0.0; 4 * batch]
  for j, position in [-node, 0.0, node, 1.0] {
    for k in 0..batch {
      i = j * batch + k
      (t[i], s[i], p[i]) = (celsius.at(k, position), salinity.at(k, position), dbar.at(k, position))
    }
  }

  for i in 0..4 * batch {
    volumes[i] = seawater.specific_volume(t[i], s[i], p[i], true)
  }

  for j in 0..4 {
    for k in 0..batch { @nodes[j][at + k] = volumes[j * batch + k] }
  }
}

// `above` is the specific volume at the top of the first segment.
inline fn Curves.fit_batch(
  edit self,
  mass: F64,
  hull: HullVolume,
  end: F64,
  samples: Samples,
  first: Size,
  at: Size,
  above: F64,
) {
  require at <= batch * (max_batches - 1)

  (top_dbar, dbar) = (row_at(samples.dbar, first), Spans.of(samples.dbar, first))
  (celsius, salinity) = (Spans.of(samples.celsius, first), Spans.of(samples.salinity, first))
  (upper, middle) = (row_at(@nodes[0], at), row_at(@nodes[1], at))
  (lower, ends) = (row_at(@nodes[2], at), row_at(@nodes[3], at))
  var tops = [0.0; batch]
  for k in 0..batch {
    tops[k] = if k == 0 { above } else { ends[k - 1] }
  }

  for k in 0..batch {
    // One division gives both inverses. Fresh water makes them NaN, and so every level doubtful.
    (half, freshest) = (dbar.half[k], salinity.middle[k] - salinity.half[k].abs())
    inverse = 1.0 / (half * freshest)
    per_dbar = inverse * freshest
    center = dbar.middle[k].round_half_even()
    offset = (center - top_dbar[k]) - half
    through = Quartic.through(tops[k], upper[k], middle[k], lower[k], ends[k])
    volume = through.scaled(per_dbar).shifted(offset)

    warming = celsius.half[k] * per_dbar
    hull_base = hull.at(warming.mul_add(offset, celsius.middle[k]), center)
    hull_slope = hull.per_c.mul_add(warming, hull.per_dbar)
    miss = fit_error(half, celsius.half[k], salinity.half[k] * (inverse * half))
    @set(at + k, volume, half + 0.5, miss, mass, HullLine {
      base: hull_base,
      slope: hull_slope,
      size: hull.at_zero,
    })

    start = level_below(top_dbar[k], end)
    @start_x[at + k] = F32(start - center)
    @starts[at + k] = i32(start.to_int_clamped(0, 16_384))
  }
}

// The hull's volume along a curve, and the size of the terms that that was worked out from.
data HullLine { base: F64, slope: F64, size: F64 }

// Rounds a curve to F32s. Within `reach` of its center, `volume` is off by no more than `miss`.
inline fn Curves.set(
  edit self,
  k: Size,
  volume: Quartic,
  reach: F64,
  miss: F64,
  mass: F64,
  hull: HullLine,
) {
  require k < batch * max_batches

  error = volume.max_bend(reach).mul_add(f32_error, miss)
  @volume.set(k, volume.a0, volume.a1, reach, error)
  (oil, oil_slope) = (mass.mul_add(volume.a0, -hull.base), mass.mul_add(volume.a1, -hull.slope))
  @oil.set(k, oil, oil_slope, reach, mass.mul_add(error, hull.size * f64_error))
  (@square[k], @cube[k], @fourth[k]) = (F32(volume.a2), F32(volume.a3), F32(volume.a4))
}

// What rounding can do to a result, as a share of its terms: about a hundred F64 roundings, here
// and in the plain equation, and the eight F32 roundings between a coefficient and a level's value.
const f64_error = 2e-14
const f32_error = 5e-7

// The most that a quartic through the nodes can miss the specific volume by, given half of each
// measure's change. The salinity's is a share of its lower end.
//
// The fifth power bounds the equation's fifth Taylor term along the segment, anywhere in its range.
// The factor bounds the product of a point's distances from the nodes.
inline fn fit_error(dbar: F64, celsius: F64, salinity: F64) -> F64 {
  change = celsius.abs().mul_add(0.008, salinity.abs().mul_add(0.15, dbar * 2e-5))
  square = change * change
  (square * square).mul_add(change * 0.12, f64_error)
}

inline fn Lines.set(edit self, k: Size, constant: F64, slope: F64, reach: F64, error: F64) {
  require k < batch * max_batches

  // Adding and removing this rounds off the bits that an F32 as large as the line couldn't hold.
  rounder = slope.abs().mul_add(reach, constant.abs()) * 2_147_483_648.0
  (base, coarse_slope) = ((constant + rounder) - rounder, (slope + rounder) - rounder)
  (rest, fine_slope) = (constant - base, slope - coarse_slope)
  margin = fine_slope.abs().mul_add(reach, rest.abs()).mul_add(f32_error, error)
  (@base[k], @slope[k], @fine_slope[k]) = (F32(base), F32(coarse_slope), F32(fine_slope))
  (@low[k], @high[k]) = (F32(rest - margin), F32(rest + margin))
}

data Quartic { a0: F64, a1: F64, a2: F64, a3: F64, a4: F64 }

// The one that has these values at the five nodes.
inline fn Quartic.through(top: F64, upper: F64, middle: F64, lower: F64, end: F64) -> Quartic {
  (outer_even, inner_even) =
    ((top + end).mul_add(0.5, -middle), (upper + lower).mul_add(0.5, -middle))
  (outer_odd, inner_odd) = ((end - top) * 0.5, (lower - upper) * node)
  a2 = inner_even.mul_add(4.0, -outer_even)
  a1 = inner_odd.mul_add(2.0, -outer_odd)
  Quartic { a0: middle, a1, a2, a3: outer_odd - a1, a4: outer_even - a2 }
}

// The most that its terms above the linear one can add up to, within `reach` of 0.
inline fn Quartic.max_bend(self, reach: F64) -> F64 {
  @a4.abs().mul_add(reach, @a3.abs()).mul_add(reach, @a2.abs()) * (reach * reach)
}

// Its value at x is this one's at x times `factor`.
inline fn Quartic.scaled(self, factor: F64) -> Quartic {
  square = factor * factor
  Quartic {
    a0: @a0,
    a1: @a1 * factor,
    a2: @a2 * square,
    a3: @a3 * (square * factor),
    a4: @a4 * (square * square),
  }
}

// Its value at x is this one's at x plus `offset`.
inline fn Quartic.shifted(self, offset: F64) -> Quartic {
  var a = [@a0, @a1, @a2, @a3, @a4]
  for done in 0..4 {
    for i in reverse done..4 { a[i] = a[i + 1].mul_add(offset, a[i]) }
  }

  Quartic { a0: a[0], a1: a[1], a2: a[2], a3: a[3], a4: a[4] }
}

// A level's value is at least `low` and at most `high`, unless either is NaN.
pub data Bounds { low: F32, high: F32 }

// The specific volume and the neutral oil, `x` decibars from the center of curve `k`.
pub inline fn Curves.at(self, k: Size, x: F32, mass: F32) -> (Bounds, Bounds) {
  require k < batch * max_batches

  bend = @fourth[k].mul_add(x, @cube[k]).mul_add(x, @square[k])
  (
    @volume.at(k, x, bend.mul_add(x, @volume.fine_slope[k])),
    @oil.at(k, x, bend.mul_add(x * mass, @oil.fine_slope[k])),
  )
}

inline fn Lines.at(self, k: Size, x: F32, fine_slope: F32) -> Bounds {
  require k < batch * max_batches

  coarse = @slope[k].mul_add(x, @base[k])
  Bounds {
    low: coarse + fine_slope.mul_add(x, @low[k]),
    high: coarse + fine_slope.mul_add(x, @high[k]),
  }
}
