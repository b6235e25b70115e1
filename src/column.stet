// The water under a group of floats, one profile to a SIMD lane, tabulated at every decibar.
import ./design { Design }
import ./drift { Drift }
import ./samples { Samples }
import ./strip { Filler }

pub const lanes = 16

pub type Row = [F32; lanes]

pub data Level {
  neutral_oil: Row,      // cm³ that would make the float neutral if it had no ballast
  specific_volume: Row,  // cm³ of water to the gram
}

// Its memory is reused from one group to the next.
pub type Table {
  level_count: Size,
  blocks: List<Level>,  // the levels, and then as many as make a multiple of `lanes`
  samples: Samples = Samples {},
  filler: Filler = Filler.new(),
  // Each lane's strip, one after another.
  strip_size: Size,
  oils: List<F32>,
  volumes: List<F32>,
}

pub fn Table.new(float: Design) -> Table {
  (level_count, strip_size) = (float.mission.target_dbar + 1, strip.size_for(float))
  empty = Level { neutral_oil: [0.0; lanes], specific_volume: [0.0; lanes] }
  Table {
    level_count,
    blocks: List.filled(level_count.round_up(lanes), empty),
    strip_size,
    oils: List.filled(lanes * strip_size, 0.0),
    volumes: List.filled(lanes * strip_size, 0.0),
  }
}

// A level for each decibar from the surface to the target.
pub fn Table.levels(self) -> [Level] { @blocks[..@level_count] }

// Tabulates the profiles that have these indexes. Spare lanes repeat the last.
pub fn Table.fill(edit self, float: Design, drift: Drift, group: [Size]) {
  require 1 <= group.size <= lanes

  size = @strip_size
  for lane, index in group {
    drift.load(index, edit @samples)
    @filler.fill(
      float,
      @samples,
      edit @oils[lane * size..][..size],
      edit @volumes[lane * size..][..size],
    )
  }

  for lane in group.size..lanes {
    @oils.copy_items((lane - 1) * size, lane * size, size)
    @volumes.copy_items((lane - 1) * size, lane * size, size)
  }

  interleave(@oils, @volumes, size, edit @blocks)
}

const half = lanes / 2

simd fn interleave(oils: [F32], volumes: [F32], strip_size: Size, edit levels: [Level]) {
  require oils.size == lanes * strip_size, volumes.size == oils.size, levels.size <= strip_size

  for first in 0..levels.size - (half - 1) by half {
    oil_rows = transposed(oils, strip_size, first)
    for i in 0..half { levels[first + i].neutral_oil = oil_rows[i] }
    volume_rows = transposed(volumes, strip_size, first)
    for i in 0..half { levels[first + i].specific_volume = volume_rows[i] }
  }
}

// Turns eight levels of each strip into a row for each level.
inline fn transposed(strips: [F32], strip_size: Size, first: Size) -> [Row; half] {
  require strips.size == lanes * strip_size, first + half <= strip_size

  // The left halves of the rows have the first eight strips, and the right halves the others.
  var rows = [[F32(0); lanes]; half]
  for j in 0..half {
    for i in 0..half { rows[j][i] = strips[j * strip_size + first + i] }
    for i in 0..half {
      rows[j][half + i] = strips[(half + j) * strip_size + first + i]
    }
  }

  // Three perfect shuffles of each half's 64 values swap their rows and columns.
  for _ in 0..3 {
    var next = [[F32(0); lanes]; half]
    for j in 0..half / 2 {
      next[2 * j] = zipped(rows[j], rows[j + half / 2], 0)
      next[2 * j + 1] = zipped(rows[j], rows[j + half / 2], half / 2)
    }

    for j in 0..half { rows[j] = next[j] }
  }

  rows
}

// In each half, takes values from `a` and `b` in turn, starting at `first`.
inline fn zipped(a: Row, b: Row, first: Size) -> Row {
  var both = [F32(0); lanes]
  for k in 0..lanes {
    source = k / half * half + first + k % half / 2
    both[k] = if k % 2 == 0 { a[source] } else { b[source] }
  }

  both
}

// How many profiles a core takes at a time. A few are spread thinly, and many share a table.
pub fn batch_size(count: Size) -> Size { lanes * (count / 256).clamp(1, 32) }

// Tabulates these profiles a group at a time. `f` gets the group's levels, and for each lane that's
// in use, its position in `indexes`.
//
// Profiles with many samples tend to have noisy water, which slows all the lanes that they fly
// with. So they're put together.
pub inline fn each_group(float: Design, drift: Drift, indexes: [Size], f: fn([Level], [Size])) {
  var table = Table.new(float), positions = List<Size>(), dense = List<Size>()
  for position, index in indexes {
    is_dense = drift.sample_count(index) > float.mission.target_dbar / 8
    if is_dense { dense.push(position) } else { positions.push(position) }
  }

  positions.append(dense)
  for group in positions.chunks(lanes) {
    table.fill(float, drift, group.map(i => indexes[i]))
    f(table.levels(), group)
  }
}
