// How much too small a bladder is, when no ballast can both reach the target and surface.
//
// The gap between the limits doesn't tell that. Weights outside the hull need less lift than they
// weigh, and 0.01 g more may take a soft hull from the surface to far below where it can rise.
import masks
import parallel
import ./column { Level, Table, lanes }
import ./design { Ballast, Design, Grams }
import ./drift { Drift }
import ./forces { all_lanes, can_sink_if_heavier, has, neutral_oil, oil_to_rise, set_up }

// The lift that a full bladder lacks for this ballast to be safe in every profile.
pub fn lacking(float: Design, drift: Drift, ballast: Ballast) -> Grams {
  indexes = drift.indexes()
  size = column.batch_size(indexes.size)
  lacking = parallel.filled_by(indexes.size.ceil_div(size), batch => {
    var table = Table.new(float), most = F32(0)
    batch_indexes = indexes[batch * size..].first_items(size)
    for group in column.flying_order(float, drift, batch_indexes).chunks(lanes) {
      table.fill(float, drift, group.map(i => batch_indexes[i]))
      most = max(most, lacking_in(float, table.levels(), ballast))
    }

    most
  })

  most = lacking.max() else panic("there's a profile")
  Grams.from_float(F64(most), :up) else panic("a table's numbers are in range")
}

// The most grams that it lacks in any lane.
simd fn lacking_in(float: Design, levels: [Level], ballast: Ballast) -> F32 {
  (controls, loads) = set_up(float, [ballast; lanes])
  var most = [F32(0); lanes], sinking_if_heavier = all_lanes
  for dbar, level in levels {
    sinking_if_heavier &= masks.bitmask_x16(
      k => can_sink_if_heavier(controls, neutral_oil(level, loads, k), level.specific_volume[k])
    )

    here = if dbar == 0 { all_lanes } else { sinking_if_heavier }
    for k in 0..lanes {
      volume = level.specific_volume[k]
      spare = controls.bladder.max_cm3 - neutral_oil(level, loads, k)
      lacking = (oil_to_rise(controls, volume) - spare) / volume
      most[k] = if has(here, k) & (lacking > most[k]) { lacking } else { most[k] }
    }
  }

  most.max() else panic("there are lanes")
}
