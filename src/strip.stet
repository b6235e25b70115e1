// The water in one profile, at every decibar. Vectors here hold 16 levels, one below another.
//
// A float's mass and displacement agree to a few parts in a thousand, and only their difference
// matters. That is taken here, in F64, so the dives lose nothing by running in F32.
import masks
import ./curve { Curves, batch, max_batches }
import ./design { Design }
import ./samples { Samples, between, block }
import ./seawater

// Where a batch of segments spans fewer decibars than this, fitting curves costs more than it
// saves.
const min_fitted_dbar = 40.0

// The room that a strip needs. Levels are written a block at a time, and go past the target.
pub fn size_for(float: Design) -> Size { (float.mission.target_dbar + 1).round_up(block) + block }

// The most levels that are interpolated before the equation of state is applied to them.
const max_run = 256

// Scratch space, which is reused from one profile to the next.
pub type Filler {
  curves: Curves = Curves {},
  celsius: [F64; max_run + 2 * block] = [0.0; max_run + 2 * block],
  salinity: [F64; max_run + 2 * block] = [0.0; max_run + 2 * block],
}

pub fn Filler.new() -> Filler { Filler {} }

// The first level that's still to do, and the sample that starts its segment or an earlier one.
data Cursor { level: Size, segment: Size }

// Fills in the oil that would make the float neutral with no ballast, and the specific volume,
// at the levels above `end`. The samples have to go as deep as the last of those.
pub fn Filler.fill(
  edit self,
  float: Design,
  samples: Samples,
  end: Size,
  edit oils: [F32],
  edit volumes: [F32],
) {
  var next = Cursor { level: 0, segment: 0 }
  while next.level < end {
    next = if suits_curves(samples, next) {
      @follow_curves(float, samples, next.segment, end, edit oils, edit volumes)
    } else {
      @apply_equation(
        float,
        samples,
        next,
        min(next.level + max_run, end),
        true,
        edit oils,
        edit volumes,
      )
    }
  }
}

inline fn spans_enough(samples: Samples, segment: Size) -> Bool {
  samples.dbar[segment + batch] - samples.dbar[segment] >= min_fitted_dbar
}

// No curve covers the water above the first sample.
inline fn suits_curves(samples: Samples, next: Cursor) -> Bool {
  spans_enough(samples, next.segment) and F64(next.level) > samples.dbar[0]
}

// Does the levels in a run of segments, from the one that starts at sample `first`.
simd fn Filler.follow_curves(
  edit self,
  float: Design,
  samples: Samples,
  first: Size,
  end: Size,
  edit oils: [F32],
  edit volumes: [F32],
) -> Cursor {
  var batches: Size = 1
  while batches < max_batches
      and first + batches * batch < samples.count
      and samples.dbar[first + batches * batch] < F64(end - 1)
      and spans_enough(samples, first + batches * batch) {
    batches += 1
  }

  @curves.fit(float, samples, first, batches, end)
  var next = Cursor { level: Int(@curves.starts[0]), segment: 0 }
  (count, mass) = (batches * batch, F32(float.mass_g))
  var last_doubted: Size? = none
  while follow(@curves, next, count, mass, edit oils, edit volumes) is some(doubt) {
    // A second doubt suggests that the curve is too rough, so more of its levels are worked out.
    curve_end = Int(@curves.starts[doubt.segment + 1])
    until = min(doubt.level + if doubt.segment == last_doubted { max_run } else { 1 }, curve_end)
    from = Cursor { level: doubt.level, segment: first + doubt.segment }
    reached = @apply_equation(float, samples, from, until, false, edit oils, edit volumes)
    next = Cursor { level: reached.level, segment: doubt.segment }
    last_doubted = doubt.segment
  }

  Cursor { level: Int(@curves.starts[count]), segment: first + count }
}

// Reads levels off the first `count` curves, a block at a time, and stops at a block that's in
// doubt. Here a Cursor's segment is a curve.
simd fn follow(
  curves: Curves,
  from: Cursor,
  count: Size,
  mass: F32,
  edit oils: [F32],
  edit volumes: [F32],
) -> Cursor? {
  require count <= batch * max_batches, oils.size == volumes.size

  var skipped = from.level - curves.starts[from.segment]
  for k in from.segment..count {
    var level = Int(curves.starts[k]) + skipped, x = [F32(0); block]
    for i in 0..block { x[i] = curves.start_x[k] + F32(skipped) + F32(i) }
    skipped = 0
    end = Int(curves.starts[k + 1])
    while level < end {
      oils.prefetch(level + 6 * block)
      volumes.prefetch(level + 6 * block)
      var oil = [F32(0); block], other_oil = [F32(0); block]
      var volume = [F32(0); block], other_volume = [F32(0); block]
      for i in 0..block {
        (volume_bounds, oil_bounds) = curves.at(k, x[i], mass)
        (volume[i], other_volume[i]) = (volume_bounds.low, volume_bounds.high)
        (oil[i], other_oil[i]) = (oil_bounds.low, oil_bounds.high)
        x[i] += F32(block)
      }

      certain = masks.bitmask_x16(i => (volume[i] == other_volume[i]) & (oil[i] == other_oil[i]))
      if certain != 0xffff { return Cursor { level, segment: k } }
      store(edit oils, level, oil)
      store(edit volumes, level, volume)
      level += block
    }
  }

  none
}

inline fn store(edit strip: [F32], level: Size, values: [F32; block]) {
  edit place = strip[level..][..block]
  for i in 0..block { place[i] = values[i] }
}

// Works out levels by the equation of state, until it reaches `end` or, if `prefers_curves`, water
// that suits them.
simd fn Filler.apply_equation(
  edit self,
  float: Design,
  samples: Samples,
  from: Cursor,
  end: Size,
  prefers_curves: Bool,
  edit oils: [F32],
  edit volumes: [F32],
) -> Cursor {
  var next = copy from
  loop {
    at = next.level - from.level
    next = interpolate(samples, next, edit @celsius[at..][..block], edit @salinity[at..][..block])
    if next.level >= end or prefers_curves and suits_curves(samples, next) { break }
  }

  (hull, mass) = (float.hull, F64(float.mass_g))
  for level in from.level..min(next.level, float.mission.target_dbar + 1) by block {
    (celsius, salinity) =
      (@celsius[level - from.level..][..block], @salinity[level - from.level..][..block])
    var oil = [F32(0); block], volume = [F32(0); block]
    for i in 0..block {
      dbar = F64(level) + F64(i)
      specific_volume = seawater.specific_volume(celsius[i], salinity[i], dbar)
      shrinkage = hull.shrinkage_per_c * (hull.reference_temperature_c - celsius[i])
        + hull.shrinkage_per_dbar * dbar
      oil[i] = F32(mass * specific_volume - hull.volume_cm3 * (1.0 - shrinkage))
      volume[i] = F32(specific_volume)
    }

    store(edit oils, level, oil)
    store(edit volumes, level, volume)
  }

  next
}

// Finds the water at a block of levels, and returns where to go on. It may get through fewer, since
// it only looks at a block of segments.
inline fn interpolate(
  samples: Samples,
  from: Cursor,
  edit celsius: [F64],
  edit salinity: [F64],
) -> Cursor {
  require celsius.size == block, salinity.size == block

  var dbar = [0.0; block], segments = [u32(0); block]
  for i in 0..block { dbar[i] = F64(from.level) + F64(i) }

  // Each level bisects for the number of segments that end above it. Rounding down can't change
  // that.
  ends = samples.dbar[from.segment + 1..][..block]
  var floors = [F32(0); block]
  for i in 0..block { floors[i] = F32(ends[i].floor()) }
  for step in [u32(8), 4, 2, 1] {
    for i in 0..block {
      is_above = floors[Int((segments[i] +% (step - 1)) & 15)] < F32(from.level) + F32(i)
      segments[i] = if is_above { segments[i] +% step } else { segments[i] }
    }
  }

  (top_dbar, end_dbar) = ends_of(samples.dbar, from.segment, segments)
  (top_celsius, end_celsius) = ends_of(samples.celsius, from.segment, segments)
  (top_salinity, end_salinity) = ends_of(samples.salinity, from.segment, segments)
  var t = [0.0; block], s = [0.0; block]
  for i in 0..block {
    // Above the first sample, the water is like it.
    ratio = (dbar[i] - top_dbar[i]) / (end_dbar[i] - top_dbar[i])
    share = if dbar[i] > top_dbar[i] { ratio } else { 0.0 }
    t[i] = between(top_celsius[i], end_celsius[i], share)
    s[i] = between(top_salinity[i], end_salinity[i], share)
  }

  for i in 0..block { celsius[i] = t[i] }
  for i in 0..block { salinity[i] = s[i] }

  var level = from.level + block
  if ends[block - 1] < F64(level) {
    level = max(ends[block - 1].floor().to_int_clamped(-8, 16_384) + 1, from.level)
  }

  passed = masks.bitmask_x16(i => floors[i] < F32(level)).count_ones()
  Cursor { level, segment: from.segment + passed }
}

// A measure at the top and the end of each of these segments, which count from `first`.
inline fn ends_of(
  column: [F64],
  first: Size,
  segments: [u32; block],
) -> ([F64; block], [F64; block]) {
  near = column[first..][..block + 1]
  var upper = [0.0; block], lower = [0.0; block], tops = [0.0; block], ends = [0.0; block]
  for i in 0..block { (upper[i], lower[i]) = (near[i], near[i + 1]) }
  for i in 0..block {
    (tops[i], ends[i]) = (upper[Int(segments[i] & 15)], lower[Int(segments[i] & 15)])
  }

  (tops, ends)
}
