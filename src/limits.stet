// Finds the profiles that set the two limits on the ballast.
//
// A profile's exact window takes a table of its water. But its samples alone give a range of
// ballast that certainly works in it, so most whole profiles can be ruled out by that.
import ./curve { HullVolume }
import ./design { Ballast, Design }
import ./drift { Drift }
import ./forces
import ./layers { Layer, is_water_of }
import ./model
import ./probe
import ./samples { Samples, block }
import ./seawater
import ./window { Window }

// A limit on the ballast, and the first profile that sets it, as an index into the drift.
pub data Limit { grams: Ballast, profile: Size }

pub data Limits {
  lightest: Limit,  // that reaches the target in every whole profile
  heaviest: Limit,  // that's safe in every profile
}

// Each limit is exactly that of the profile that it names.
pub spec fn Limits.are_exact(self, float: Design, drift: Drift) -> Bool {
  @lightest.is_lightest(float, drift) and @heaviest.is_heaviest(float, drift)
}

// No short profile has a tighter limit. That no whole one has rests on the sure ranges, which are
// only tested.
pub spec fn Limits.cover_short_profiles(self, float: Design, drift: Drift) -> Bool {
  every index in 0..drift.size() {
    if drift.is_short(index, float.mission.target_dbar) {
      is_safe_up_to(float, drift, index, @heaviest.grams)
    }
  }
}

pub spec fn is_safe_up_to(float: Design, drift: Drift, index: Size, grams: Ballast) -> Bool {
  any water: List<Layer> {
    is_water_of(float, drift, index, water) and every ballast: Ballast {
      if ballast <= grams { model.craft(float, ballast).is_safe(water) }
    }
  }
}

pub spec fn Limit.is_lightest(self, float: Design, drift: Drift) -> Bool {
  @profile < drift.size()
    and not drift.is_short(@profile, float.mission.target_dbar)
    and any water: List<Layer> {
      is_water_of(float, drift, @profile, water) and model.is_lightest(float, water, @grams)
    }
}

pub spec fn Limit.is_heaviest(self, float: Design, drift: Drift) -> Bool {
  @profile < drift.size() and any water: List<Layer> {
    is_water_of(float, drift, @profile, water) and model.is_heaviest(float, water, @grams)
  }
}

// Narrows the limits to the windows of the profiles that have these indexes. A short profile isn't
// flown, so it can only set the heaviest. Of profiles that tie, the first in the drift is named.
pub fn Limits.tighten(edit self, float: Design, drift: Drift, indexes: [Size], windows: [Window]) {
  proved require @are_exact(float, drift), windows.size == indexes.size
  proved require every i, exact in windows { exact.is_of(float, drift, indexes[i]) }
  claim @are_exact(float, drift) and @are_within(old self)
  claim every i, exact in windows { @fit(float, drift, indexes[i], exact) }

  for i, exact in windows {
    profile = indexes[i]
    if (-exact.lightest, profile) < (-@lightest.grams, @lightest.profile)
        and not drift.is_short(profile, float.mission.target_dbar) {
      @lightest = Limit { grams: exact.lightest, profile }
    }

    if (exact.heaviest, profile) < (@heaviest.grams, @heaviest.profile) {
      @heaviest = Limit { grams: exact.heaviest, profile }
    }
  }
}

pub spec fn Limits.are_within(self, other: Limits) -> Bool {
  @lightest.grams >= other.lightest.grams and @heaviest.grams <= other.heaviest.grams
}

// This profile's window can't narrow them.
pub spec fn Limits.fit(self, float: Design, drift: Drift, index: Size, exact: Window) -> Bool {
  index < drift.size()
    and @heaviest.grams <= exact.heaviest
    and (drift.is_short(index, float.mission.target_dbar) or @lightest.grams >= exact.lightest)
}

// Any ballast from `lightest` up reaches the target, and any up to `heaviest` is safe.
data SureRange { lightest: F32, heaviest: F32 }

const batch_size = 512

pub fn find(float: Design, drift: Drift) -> Limits {
  claim result.are_exact(float, drift) and result.cover_short_profiles(float, drift)

  var found = among(float, drift, contenders(float, drift))

  // A short profile isn't flown, so nothing would show that its sure range was wrong. Each gets its
  // exact window, which takes about as long as a flight.
  short = drift.short(float.mission.target_dbar)
  found.tighten(float, drift, short, window.search(float, drift, short))
  found
}

// The whole profiles that could set a limit.
fn contenders(float: Design, drift: Drift) -> List<Size> {
  claim are_whole(float, drift, result)

  whole = drift.whole(float.mission.target_dbar)
  var ranges = List.filled(whole.size, SureRange { lightest: 0.0, heaviest: 0.0 })
  ranges.parallel_chunks(batch_size, (first, edit batch) => {
    var samples = Samples {}
    for i, edit range in batch {
      drift.load(whole[first + i], edit samples)
      samples.merge_surface()
      samples.cut_at(F64(float.mission.target_dbar))
      range = sure_range(float, samples)
    }
  })

  hardest_to_sink = ranges.find_max_by(range => range.lightest) else panic("there's a profile")
  hardest_to_lift = ranges.find_min_by(range => range.heaviest) else panic("there's a profile")
  likely = among(float, drift, [whole[hardest_to_sink], whole[hardest_to_lift]])

  // A window's edges are whole hundredths of a gram, so they may be that far inside a sure range.
  (low, high) = (F64(likely.lightest.grams - 0.01), F64(likely.heaviest.grams + 0.01))
  var near = List<Size>()
  for i, range in ranges {
    if F64(range.lightest) >= low or F64(range.heaviest) <= high { near.push(whole[i]) }
  }

  near
}

pub spec fn are_whole(float: Design, drift: Drift, indexes: [Size]) -> Bool {
  every index in indexes {
    index < drift.size() and not drift.is_short(index, float.mission.target_dbar)
  }
}

// The limits that just these profiles set.
pub fn among(float: Design, drift: Drift, indexes: [Size]) -> Limits {
  proved require are_whole(float, drift, indexes)
  claim result.are_exact(float, drift)

  windows = window.search(float, drift, indexes)
  first = windows.first() else panic("there's a profile")
  var found = Limits {
    lightest: Limit { grams: first.lightest, profile: indexes[0] },
    heaviest: Limit { grams: first.heaviest, profile: indexes[0] },
  }

  found.tighten(float, drift, indexes, windows)
  found
}

type Block = [F32; block]

// If the specific volume went in a straight line from one sample to the next, the ballasts that
// just sink and just rise would be at their worst at a sample. This allows for how far it can bend.
simd fn sure_range(float: Design, samples: Samples) -> SureRange {
  (controls, hull, mass) = (forces.controls_of(float), HullVolume.of(float), F32(float.mass_g))
  (at_zero, per_c, per_dbar) = (F32(hull.at_zero), F32(hull.per_c), F32(hull.per_dbar))
  other_terms = 2.0 * at_zero + controls.bladder.max_cm3 + controls.stall_oil + mass
  grams_per_cm3 = 1.0 / (least_volume - controls.weight_cm3_per_gram)

  var lightest = [-F32.infinity(); block], heaviest = [F32.infinity(); block]
  var last_dbar = [F32(0); block], last_change = [F32(0); block]
  var last_celsius = [F32(samples.celsius[0]); block]
  var last_salinity = [F32(samples.salinity[0]); block]
  for first in 0..=samples.count by block {
    // The surface comes before the first sample, so each lane has the sample before its own.
    (next_dbar, next_celsius, next_salinity) = (
      block_at(samples.dbar, first),
      block_at(samples.celsius, first),
      block_at(samples.salinity, first),
    )
    (dbar, celsius, salinity) = (
      delayed(last_dbar, next_dbar),
      delayed(last_celsius, next_celsius),
      delayed(last_salinity, next_salinity),
    )
    var change = [F32(0); block]
    for k in 0..block {
      change[k] = change_of(
        next_dbar[k] - dbar[k],
        next_celsius[k] - celsius[k],
        next_salinity[k] - salinity[k],
      )
    }

    change_above = delayed(last_change, change)
    for k in 0..block {
      volume = seawater.specific_volume(celsius[k], salinity[k], dbar[k], true)
      neutral = mass.mul_add(volume, -per_c.mul_add(celsius[k], per_dbar.mul_add(dbar[k], at_zero)))
      (least, most) = probe.edges_at(controls, neutral, volume)

      larger = if change[k] > change_above[k] { change[k] } else { change_above[k] }
      volume_error = larger.mul_add(larger, volume_rounding)
      weight = mass + controls.reserve_g + least.abs() + most.abs()
      margin = weight.mul_add(volume_error, other_terms * oil_rounding) * grams_per_cm3
      lightest[k] = if least + margin > lightest[k] { least + margin } else { lightest[k] }
      heaviest[k] = if most - margin < heaviest[k] { most - margin } else { heaviest[k] }
    }

    for k in 0..block {
      (last_dbar[k], last_change[k]) = (next_dbar[k], change[k])
      (last_celsius[k], last_salinity[k]) = (next_celsius[k], next_salinity[k])
    }
  }

  SureRange { lightest: extreme(lightest, 1.0), heaviest: extreme(heaviest, -1.0) }
}

// No water has fewer cm³ to the gram.
const least_volume: F32 = 0.9

// What F32s lose of the specific volume, with the sharper bend that it has in nearly fresh water.
const volume_rounding: F32 = 8e-7

// What they lose of the other terms of a level's oil, here and in a dive, as a share of those.
const oil_rounding: F32 = 2e-7

// The square of this bounds how far the specific volume is from a straight line along a segment.
// It's a quarter of a bound on the equation's second Taylor term, anywhere in its range.
inline fn change_of(dbar: F32, celsius: F32, salinity: F32) -> F32 {
  celsius.abs().mul_add(1.65e-3, salinity.abs().mul_add(1e-3, dbar.abs() * 5e-6))
}

inline fn block_at(column: [F64], first: Size) -> Block {
  values = column[first..][..block]
  var row = [F32(0); block]
  for k in 0..block { row[k] = F32(values[k]) }
  row
}

// The last value of one block, and then all but the last of the next.
inline fn delayed(last: Block, next: Block) -> Block {
  var row = [F32(0); block]
  for k in 0..block {
    row[k] = if k == 0 { last[block - 1] } else { next[k - 1] }
  }

  row
}

// The greatest of the values if `sign` is 1, and the least if it's -1.
inline fn extreme(values: Block, sign: F32) -> F32 {
  var best = [F32(0); block]
  for k in 0..block { best[k] = values[k] * sign }
  for distance in [8, 4, 2, 1] {
    var other = [F32(0); block]
    for k in 0..block { other[k] = best[k ^ distance] }
    for k in 0..block {
      best[k] = if other[k] > best[k] { other[k] } else { best[k] }
    }
  }

  best[0] * sign
}
