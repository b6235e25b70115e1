// What the search for the limits asks of a table: where its edges may be, which levels matter, and
// whether a ballast works. None of these flies a whole cycle.
import masks
import ./column { Level, Row, lane_of, lanes }
import ./design { Ballast, Design }
import ./forces {
  Controls, Lanes, all_lanes, can_rise, can_sink, can_sink_if_heavier, controls_of, craft_in, has,
  neutral_oil, oil_to_rise, set_up,
}
import ./model { craft }

// Which lanes pass every level, and which are safe.
pub data Verdicts { reaches: Lanes, safe: Lanes }

// Tries two ballasts in each lane, one for each question. It's quicker than `dive.fly`, since it
// doesn't follow the oil or the clock.
pub simd fn verdicts(
  float: Design,
  levels: [Level],
  to_reach: [Ballast; lanes],
  to_be_safe: [Ballast; lanes],
) -> Verdicts {
  claim every k in 0..lanes {
    has(result.reaches, k) == craft(float, to_reach[k]).reaches(lane_of(levels, k))
      and has(result.safe, k) == craft(float, to_be_safe[k]).is_safe(lane_of(levels, k))
  }

  (controls, reaching_loads) = set_up(float, to_reach)
  (_, loads) = set_up(float, to_be_safe)
  var sinking = all_lanes, sinking_if_heavier = all_lanes, stuck: Lanes = 0
  for index, level in levels {
    invariant every k in 0..lanes {
      has(sinking, k) == (index <= craft_in(controls, reaching_loads, k).passed(lane_of(levels, k)))
    }

    invariant every k in 0..lanes {
      has(sinking_if_heavier, k)
        == (index <= craft_in(controls, loads, k).passed_if_heavier(lane_of(levels, k)))
    }

    invariant every k in 0..lanes {
      has(stuck, k) == any i in 0..index {
        (i == 0 or i < craft_in(controls, loads, k).passed_if_heavier(lane_of(levels, k)))
          and not craft_in(controls, loads, k).rises_through(lane_of(levels, k)[i])
      }
    }

    sinking &= masks.bitmask_x16(k => can_sink(controls, neutral_oil(level, reaching_loads, k)))

    var neutral = [F32(0); lanes]
    for k in 0..lanes { neutral[k] = neutral_oil(level, loads, k) }
    sinking_if_heavier &= masks.bitmask_x16(
      k => can_sink_if_heavier(controls, neutral[k], level.specific_volume[k])
    )

    // Even a float that never sinks has to rise at the surface.
    here = if index == 0 { all_lanes } else { sinking_if_heavier }
    stuck |= here
      & ~masks.bitmask_x16(k => can_rise(controls, neutral[k], level.specific_volume[k]))
  }

  Verdicts { reaches: sinking, safe: ~stuck }
}

// The levels that may stop a lane from sinking with its `light` ballast, or from rising with its
// `heavy` one, along with the surface. The rest can't change a verdict between the two.
pub simd fn risky_levels(
  float: Design,
  levels: [Level],
  light: [Ballast; lanes],
  heavy: [Ballast; lanes],
) -> List<Level> {
  proved require column.is_plausible(levels)
  claim column.is_plausible(result)
  claim every k in 0..lanes {
    model.are_alike(float, lane_of(result, k), lane_of(levels, k), light[k], heavy[k])
  }

  (controls, light_loads) = set_up(float, light)
  (_, heavy_loads) = set_up(float, heavy)
  var risky: List<Level> = [levels[0]]
  for dbar in 1..levels.size {
    invariant every k in 0..lanes {
      model.are_alike(float, lane_of(risky, k), lane_of(levels[..dbar], k), light[k], heavy[k])
    }

    level = levels[dbar]
    prove every k in 0..lanes {
      lane_of(levels, k)[dbar].is_plausible() and level.layer(k).is_plausible()
    }

    prove every k in 0..lanes {
      identical(lane_of(levels[..dbar + 1], k), lane_of(levels[..dbar], k) + [level.layer(k)])
    }

    harmless = masks.bitmask_x16(
      k => can_sink(controls, neutral_oil(level, light_loads, k))
        & can_rise(controls, neutral_oil(level, heavy_loads, k), level.specific_volume[k])
    )
    if harmless == all_lanes {
      prove every k in 0..lanes {
        model.are_alike(
          float,
          lane_of(levels[..dbar], k),
          lane_of(levels[..dbar + 1], k),
          light[k],
          heavy[k],
        )
      } by {
        model.skipping_a_layer(
          float,
          lane_of(levels[..dbar], k),
          level.layer(k),
          light[k],
          heavy[k],
        )
      }
    } else {
      prove every k in 0..lanes {
        identical(lane_of(risky + [level], k), lane_of(risky, k) + [level.layer(k)])
      }

      prove every k in 0..lanes {
        model.are_alike(
          float,
          lane_of(risky + [level], k),
          lane_of(levels[..dbar + 1], k),
          light[k],
          heavy[k],
        )
      } by {
        model.keeping_a_layer(
          float,
          lane_of(risky, k),
          lane_of(levels[..dbar], k),
          level.layer(k),
          light[k],
          heavy[k],
        )
      }

      risky.push(level)
    }
  }

  risky
}

// Estimates each lane's lightest ballast that reaches the last level, and its heaviest that's safe,
// from the surface and every `stride`th level that leads to the last. It only tells the search
// where to start, so a poor estimate just costs time.
pub simd fn estimate_edges(float: Design, levels: [Level], stride: Size = 1) -> (Row, Row) {
  require stride > 0

  controls = controls_of(float)
  var lightest = [-F32.infinity(); lanes], heaviest = [F32.infinity(); lanes]
  var lightest_if_heavier = [-F32.infinity(); lanes]  // that gets as far as this level
  for step in reverse 0..(levels.size - 1).ceil_div(stride) + 1 {
    dbar = max(levels.size - 1 - step * stride, 0)
    level = levels[dbar]
    for k in 0..lanes {
      (neutral, volume) = (level.neutral_oil[k], level.specific_volume[k])
      (least, most) = edges_at(controls, neutral, volume)
      lightest[k] = if least > lightest[k] { least } else { lightest[k] }

      // A level that it can't rise through only counts if the heavier float gets there.
      (to_pass, _) = edges_at(controls, neutral + controls.reserve_g * volume, volume)
      to_get_here = if to_pass > lightest_if_heavier[k] { to_pass } else { lightest_if_heavier[k] }
      lightest_if_heavier[k] = to_get_here
      limit = if dbar > 0 and to_get_here > most { to_get_here } else { most }
      heaviest[k] = if limit < heaviest[k] { limit } else { heaviest[k] }
    }
  }

  (lightest, heaviest)
}

// About the least ballast that sinks through a level, and the most that rises through it.
pub inline fn edges_at(controls: Controls, neutral_oil: F32, volume: F32) -> (F32, F32) {
  to_sink = controls.bladder.min_cm3 + controls.stall_oil - neutral_oil
  to_rise = controls.bladder.max_cm3 - oil_to_rise(controls, volume) - neutral_oil
  (ballast_for(to_sink, volume, controls), ballast_for(to_rise, volume, controls))
}

// The ballast that adds this much to the neutral oil.
inline fn ballast_for(oil: F32, specific_volume: F32, controls: Controls) -> F32 {
  oil / (specific_volume - if oil > 0.0 { controls.weight_cm3_per_gram } else { 0.0 })
}
