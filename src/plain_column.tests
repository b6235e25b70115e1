// The plain version of a table of water, which works out every level by the equation of state. The
// program's tables are tested to be the same, to the last bit.
import ./column { Level, lanes }
import ./design { Design }
import ./plain
import ./profiles { Profile }
import ./seawater

// For each lane, the two samples that the current pressure lies between.
data Segments {
  next: [Size; lanes] = [0; lanes],
  top_dbar: [F64; lanes] = [0.0; lanes],
  bottom_dbar: [F64; lanes] = [-1.0; lanes],
  top_celsius: [F64; lanes] = [0.0; lanes],
  bottom_celsius: [F64; lanes] = [0.0; lanes],
  top_salinity: [F64; lanes] = [0.0; lanes],
  bottom_salinity: [F64; lanes] = [0.0; lanes],
}

inline fn Segments.advance(edit self, lane: Size, profile: Profile, dbar: F64) {
  require lane < lanes

  var next = @next[lane]
  while profile.samples[next].dbar < dbar { next += 1 }
  @next[lane] = next

  // Above the first sample, both ends have its water, and any top that's higher will do.
  (top, bottom) = (profile.samples[max(next - 1, 0)], profile.samples[next])
  (@top_dbar[lane], @bottom_dbar[lane]) = (if next == 0 { -1.0 } else { top.dbar }, bottom.dbar)
  (@top_celsius[lane], @bottom_celsius[lane]) = (top.celsius, bottom.celsius)
  (@top_salinity[lane], @bottom_salinity[lane]) = (top.salinity, bottom.salinity)
}

// Returns a level for each decibar from the surface to the target, or to the end of the deepest
// profile. A shorter one repeats its last level, and spare lanes repeat the last profile.
pub fn tabulate(float: Design, sampled: [Profile]) -> List<Level> {
  require 1 <= sampled.size <= lanes

  group = sampled.map(plain.from_surface)
  (hull, mass) = (float.hull, F64(float.mass_g))
  var levels = List<Level>(), at = Segments {}
  ends = group.map(profile => plain.target_in(float, profile))
  for step in 0..=(ends.max() else panic("there's a profile")) {
    var neutral_oil = [F32(0); lanes], specific_volume = [F32(0); lanes]
    for k in 0..lanes {
      index = min(k, group.size - 1)
      dbar = F64(min(step, ends[index]))
      if at.bottom_dbar[k] < dbar { at.advance(k, group[index], dbar) }

      share = (dbar - at.top_dbar[k]) / (at.bottom_dbar[k] - at.top_dbar[k])
      celsius = between(at.top_celsius[k], at.bottom_celsius[k], share)
      salinity = between(at.top_salinity[k], at.bottom_salinity[k], share)
      volume = seawater.specific_volume(celsius, salinity, dbar)
      shrinkage = hull.shrinkage_per_c * (hull.reference_temperature_c - celsius)
        + hull.shrinkage_per_dbar * dbar
      neutral_oil[k] = F32(mass * volume - hull.volume_cm3 * (1.0 - shrinkage))
      specific_volume[k] = F32(volume)
    }

    levels.push(Level { neutral_oil, specific_volume })
  }

  levels
}

// For a share from 0 to 1, rounding can't make this negative unless an end is.
inline fn between(top: F64, bottom: F64, share: F64) -> F64 { top + share * (bottom - top) }
