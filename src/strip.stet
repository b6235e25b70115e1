// The water in one profile, at every decibar. Vectors here hold 16 levels, one below another.
//
// A float's mass and displacement agree to a few parts in a thousand, and only their difference
// matters. That is taken here, in F64, so the dives lose nothing by running in F32.
import hint
import masks
import ./curve { Curves, Hull, batch }
import ./design { Design }
import ./samples { Samples, between, block }
import ./seawater

// Where a batch of segments spans fewer decibars than this, fitting curves costs more than it
// saves.
const min_fitted_dbar = 40.0

// The room that a strip needs. Levels are written a block at a time, and go past the target.
pub fn size_for(float: Design) -> Size { (float.mission.target_dbar + 1).round_up(block) + block }

// Fills in the oil that would make the float neutral with no ballast, and the specific volume.
pub simd fn fill(float: Design, samples: Samples, edit oils: [F32], edit volumes: [F32]) {
  (mass, hull, end) = (F64(float.mass_g), Hull.of(float), float.mission.target_dbar + 1)
  var curves = Curves {}, next = Cursor { level: 0, segment: 0 }, above: F64? = none
  while next.level < end {
    span = samples.dbar[next.segment + batch] - samples.dbar[next.segment]
    if span < min_fitted_dbar or F64(next.level) <= samples.dbar[0] {
      next = work_out(float, samples, next, edit oils, edit volumes)
      above = none
      continue
    }

    top_volume = above else curve.volumes_at(samples, next.segment)[0]
    above = curves.fit(mass, hull, samples, next.segment, top_volume)
    ends = levels_after(samples.dbar[next.segment + 1..][..batch], end)
    var level = next.level
    for k in 0..batch {
      while level < Int(ends[k]) {
        if not follow(curves, k, level, F32(mass), edit oils, edit volumes) {
          hint.cold_path()
          _ = work_out(
            float,
            samples,
            Cursor { level, segment: next.segment + k },
            edit oils,
            edit volumes,
          )
        }

        level += block
      }

      level = max(Int(ends[k]), next.level)
    }

    next = Cursor { level, segment: next.segment + batch }
  }
}

// The first level that's still to do, and the sample that starts its segment or an earlier one.
data Cursor { level: Size, segment: Size }

// The first level below each of these pressures, or `end` if that's less.
inline fn levels_after(dbar: [F64], end: Size) -> [i32; batch] {
  require dbar.size == batch

  var levels = [i32(0); batch]
  for k in 0..batch {
    levels[k] = min(i32(dbar[k].floor().to_int_clamped(-8, 16_384)) + 1, i32(end))
  }

  levels
}

// Reads a block of levels off curve `k`, and says whether they're certainly right.
inline fn follow(
  curves: Curves,
  k: Size,
  level: Size,
  mass: F32,
  edit oils: [F32],
  edit volumes: [F32],
) -> Bool {
  require k < batch

  start = F32(level) - curves.center[k]
  var oil = [F32(0); block]
  var volume = [F32(0); block]
  var other_oil = [F32(0); block]
  var other_volume = [F32(0); block]
  for i in 0..block {
    (volume_bounds, oil_bounds) = curves.at(k, start + F32(i), mass)
    (volume[i], other_volume[i]) = (volume_bounds.low, volume_bounds.high)
    (oil[i], other_oil[i]) = (oil_bounds.low, oil_bounds.high)
  }

  store(edit oils, level, oil)
  store(edit volumes, level, volume)
  masks.bitmask_x16(i => (volume[i] == other_volume[i]) & (oil[i] == other_oil[i])) == 0xffff
}

inline fn store(edit strip: [F32], level: Size, values: [F32; block]) {
  edit place = strip[level..][..block]
  for i in 0..block { place[i] = values[i] }
}

// Works out a block of levels by the equation of state, and returns where to go on. It may be
// fewer, since it only looks at a block of segments.
simd fn work_out(
  float: Design,
  samples: Samples,
  from: Cursor,
  edit oils: [F32],
  edit volumes: [F32],
) -> Cursor {
  var dbar = [0.0; block], segments = [u32(0); block]
  for i in 0..block { dbar[i] = F64(from.level) + F64(i) }

  // Each level bisects for the number of segments that end above it. Rounding down can't change
  // that.
  ends = samples.dbar[from.segment + 1..][..block]
  var floors = [F32(0); block]
  for i in 0..block { floors[i] = F32(ends[i].floor()) }
  for step in [u32(8), 4, 2, 1] {
    for i in 0..block {
      is_above = floors[Int((segments[i] +% (step - 1)) & 15)] < F32(from.level) + F32(i)
      segments[i] = if is_above { segments[i] +% step } else { segments[i] }
    }
  }

  (top_dbar, end_dbar) = ends_of(samples.dbar, from.segment, segments)
  (top_celsius, end_celsius) = ends_of(samples.celsius, from.segment, segments)
  (top_salinity, end_salinity) = ends_of(samples.salinity, from.segment, segments)
  (hull, mass) = (float.hull, F64(float.mass_g))
  var oil = [F32(0); block], volume = [F32(0); block]
  for i in 0..block {
    // Above the first sample, the water is like it.
    ratio = (dbar[i] - top_dbar[i]) / (end_dbar[i] - top_dbar[i])
    share = if dbar[i] > top_dbar[i] { ratio } else { 0.0 }
    celsius = between(top_celsius[i], end_celsius[i], share)
    salinity = between(top_salinity[i], end_salinity[i], share)
    specific_volume = seawater.specific_volume(celsius, salinity, dbar[i])
    shrinkage = hull.shrinkage_per_c * (hull.reference_temperature_c - celsius)
      + hull.shrinkage_per_dbar * dbar[i]
    oil[i] = F32(mass * specific_volume - hull.volume_cm3 * (1.0 - shrinkage))
    volume[i] = F32(specific_volume)
  }

  store(edit oils, from.level, oil)
  store(edit volumes, from.level, volume)

  level = Int(
    F32(from.level + block - 1).min_ignoring_nan(floors[block - 1]).to_int_clamped(-8, 16_384)
  ) + 1
  passed = masks.bitmask_x16(i => floors[i] < F32(level)).count_ones()
  Cursor { level: max(level, from.level), segment: from.segment + passed }
}

// A measure at the top and the end of each of these segments, which count from `first`.
inline fn ends_of(
  column: [F64],
  first: Size,
  segments: [u32; block],
) -> ([F64; block], [F64; block]) {
  near = column[first..][..block + 1]
  var upper = [0.0; block], lower = [0.0; block], tops = [0.0; block], ends = [0.0; block]
  for i in 0..block { (upper[i], lower[i]) = (near[i], near[i + 1]) }
  for i in 0..block {
    (tops[i], ends[i]) = (upper[Int(segments[i] & 15)], lower[Int(segments[i] & 15)])
  }

  (tops, ends)
}
