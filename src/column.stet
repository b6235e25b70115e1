// The water under a group of floats, one profile to a SIMD lane, tabulated at every decibar.
import masks
import ./design { Design }
import ./drift { Drift }
import ./strip
import ./layers { Layer, Scratch, layers_of }

pub const lanes = 16

pub type Row = [F32; lanes]

pub data Level {
  neutral_oil: Row,      // cm³ that would make the float neutral if it had no ballast
  specific_volume: Row,  // cm³ of water to the gram
}

pub spec fn Level.layer(self, k: Int) -> Layer {
  require 0 <= k < lanes

  Layer { neutral_oil: @neutral_oil[k], specific_volume: @specific_volume[k] }
}

spec fn Level.is_plausible(self) -> Bool {
  every k in 0..lanes { @layer(k).is_plausible() }
}

// The water in one lane.
pub spec fn lane_of(levels: [Level], k: Int) -> [Layer] {
  require 0 <= k < lanes

  levels.map(level => level.layer(k))
}

pub spec fn is_plausible(levels: [Level]) -> Bool {
  every k in 0..lanes { layers.is_plausible(lane_of(levels, k)) }
}

// Its memory is reused from one group to the next.
pub type Table {
  pub readonly max_levels: Size,
  level_count: Size = 0,
  blocks: List<Level>,  // room for the most levels, rounded up to a multiple of `lanes`
  scratch: Scratch = Scratch {},
  // Each lane's strip, one after another.
  strip_size: Size,
  oils: List<F32>,
  volumes: List<F32>,
}
  claim @level_count <= @max_levels <= @blocks.size <= @strip_size and @blocks.size % lanes == 0
  claim @oils.size == lanes * @strip_size and @volumes.size == @oils.size

pub fn Table.new(float: Design) -> Table {
  claim result.max_levels == float.mission.target_dbar + 1

  (max_levels, strip_size) = (float.mission.target_dbar + 1, strip.size_for(float))
  empty = Level { neutral_oil: [0.0; lanes], specific_volume: [0.0; lanes] }
  Table {
    max_levels,
    blocks: List.filled(max_levels.round_up(lanes), empty),
    strip_size,
    oils: List.filled(lanes * strip_size, 0.0),
    volumes: List.filled(lanes * strip_size, 0.0),
  }
}

// A level for each decibar from the surface to the target, or to the deepest of the profiles if
// they're all short.
pub fn Table.levels(self) -> [Level] { @blocks[..@level_count] }

// Tabulates the profiles that have these indexes. Spare lanes repeat the last.
pub fn Table.fill(edit self, float: Design, drift: Drift, group: [Size]) {
  require 1 <= group.size <= lanes
  proved require @max_levels == float.mission.target_dbar + 1

  claim @max_levels == old @max_levels and is_plausible(@levels())
  claim @levels().size <= @max_levels
  claim every k, index in group {
    layers.can_fill_lane(float, drift, index, lane_of(@levels(), k))
  }

  count = group.map(index => layers.count_in(float, drift, index)).max() else panic("it has one")
  size = @strip_size
  for lane in 0..lanes {
    invariant every k in 0..lane {
      layers.can_fill_lane(
        float,
        drift,
        group[min(k, group.size - 1)],
        strip_of(count, @oils, @volumes, size, k),
      )
    }

    spec oils = @oils
    spec volumes = @volumes
    if lane < group.size {
      layers.fill(
        float,
        drift,
        group[lane],
        count,
        edit @scratch,
        edit @oils[lane * size..][..size],
        edit @volumes[lane * size..][..size],
      )
    } else {
      @oils.copy_items((lane - 1) * size, lane * size, size)
      @volumes.copy_items((lane - 1) * size, lane * size, size)
      prove identical(
        strip_of(count, @oils, @volumes, size, lane),
        strip_of(count, oils, volumes, size, lane - 1),
      )
    }
  }

  @level_count = count
  interleave(@oils, @volumes, size, count, edit @blocks[..count.round_up(lanes)])
  prove every k in 0..lanes {
    identical(lane_of(@blocks[..count], k), strip_of(count, @oils, @volumes, size, k))
  }
}

spec fn strip_of(count: Int, oils: [F32], volumes: [F32], size: Size, k: Int) -> [Layer] {
  require 0 <= k < lanes, oils.size == lanes * size, volumes.size == oils.size

  layers_of(count, oils[k * size..][..size], volumes[k * size..][..size])
}

const half = lanes / 2

// It checks the first `count` levels while they're still in the cache, since a NaN would fly as if
// nothing were wrong.
simd fn interleave(
  oils: [F32],
  volumes: [F32],
  strip_size: Size,
  count: Size,
  edit levels: [Level],
) {
  require oils.size == lanes * strip_size, volumes.size == oils.size, levels.size <= strip_size
  proved require levels.size % half == 0

  claim every i in 0..levels.size {
    is_row_of(oils, strip_size, i, levels[i].neutral_oil)
      and is_row_of(volumes, strip_size, i, levels[i].specific_volume)
  }

  claim every i in 0..min(count, levels.size) { levels[i].is_plausible() }

  for first in 0..levels.size - (half - 1) by half {
    invariant every i in 0..min(count, first) { levels[i].is_plausible() }
    invariant first % half == 0
    invariant every i in 0..first {
      is_row_of(oils, strip_size, i, levels[i].neutral_oil)
        and is_row_of(volumes, strip_size, i, levels[i].specific_volume)
    }

    oil_rows = transposed(oils, strip_size, first)
    for i in 0..half { levels[first + i].neutral_oil = oil_rows[i] }
    volume_rows = transposed(volumes, strip_size, first)
    for i in 0..half { levels[first + i].specific_volume = volume_rows[i] }

    var passed: u16 = 0xffff
    for i in 0..half {
      invariant if passed == 0xffff {
        every j in first..min(count, first + i) { levels[j].is_plausible() }
      }

      plausible = plausible_lanes(levels[first + i].neutral_oil, levels[first + i].specific_volume)
      passed &= if first + i < count { plausible } else { 0xffff }
    }

    if passed != 0xffff { panic("no water is like this") }
  }
}

inline fn plausible_lanes(oil: Row, volume: Row) -> u16 {
  claim (result == 0xffff) == Level { neutral_oil: oil, specific_volume: volume }.is_plausible()

  masks.bitmask_x16(k => (oil[k].abs() <= 2e6) & (volume[k] >= 0.9) & (volume[k] <= 1.1))
}

spec fn is_row_of(strips: [F32], strip_size: Size, level: Int, row: Row) -> Bool {
  strips.size == lanes * strip_size
    and 0 <= level < strip_size
    and every k in 0..lanes { identical(row[k], strips[k * strip_size + level]) }
}

// Turns eight levels of each strip into a row for each level.
inline fn transposed(strips: [F32], strip_size: Size, first: Size) -> [Row; half] {
  require strips.size == lanes * strip_size, first + half <= strip_size

  claim every i in 0..half { is_row_of(strips, strip_size, first + i, result[i]) }

  // The left halves of the rows have the first eight strips, and the right halves the others.
  var rows = [[F32(0); lanes]; half]
  for j in 0..half {
    for i in 0..half { rows[j][i] = strips[j * strip_size + first + i] }
    for i in 0..half {
      rows[j][half + i] = strips[(half + j) * strip_size + first + i]
    }
  }

  // Three perfect shuffles of each half's 64 values swap their rows and columns.
  for _ in 0..3 {
    var next = [[F32(0); lanes]; half]
    for j in 0..half / 2 {
      next[2 * j] = zipped(rows[j], rows[j + half / 2], 0)
      next[2 * j + 1] = zipped(rows[j], rows[j + half / 2], half / 2)
    }

    for j in 0..half { rows[j] = next[j] }
  }

  rows
}

// In each half, takes values from `a` and `b` in turn, starting at `first`.
inline fn zipped(a: Row, b: Row, first: Size) -> Row {
  var both = [F32(0); lanes]
  for k in 0..lanes {
    source = k / half * half + first + k % half / 2
    both[k] = if k % 2 == 0 { a[source] } else { b[source] }
  }

  both
}

// How many profiles a core takes at a time. A few are spread thinly, and many share a table.
pub fn batch_size(count: Size) -> Size { lanes * (count / 256).clamp(1, 32) }

// The order in which to tabulate these profiles, as positions in `indexes`.
//
// Profiles with many samples tend to have noisy water, which slows all the lanes that they fly
// with. So they're put together, and so are short ones that end near each other.
pub fn flying_order(float: Design, drift: Drift, indexes: [Size]) -> List<Size> {
  claim every position in 0..indexes.size { result.has(position) }

  target = float.mission.target_dbar
  var sparse = List<Size>(), dense = List<Size>(), short = List<Size>()
  for position, index in indexes {
    invariant every done in 0..position { sparse.has(done) or dense.has(done) or short.has(done) }

    if drift.is_short(index, target) {
      short.push(position)
    } else if drift.sample_count(index) > target / 8 {
      dense.push(position)
    } else {
      sparse.push(position)
    }
  }

  short.sort_by_int(position => drift.target_in(indexes[position], target))
  sparse + dense + short
}
