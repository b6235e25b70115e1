// Packs a column of decimal numbers into a few bits each, and unpacks it as the very F64s that
// parsing their text would give.
//
// Neighbouring samples are alike, so a column is kept as the steps from each number to the next.
// Each takes the same number of bits, which say how much more it is than the column's least step.
import ./samples { block, padding }

// Numbers without their decimal point. They have at most `max_digits`, so that no step overflows.
pub type Block = [i32; block]

pub const max_digits = 8

// The digits after the decimal point.
pub type Places = Int where 0 <= it < max_digits

pub const powers_of_ten: [i32; max_digits] = [
  1, 10, 100, 1000, 10_000, 100_000, 1_000_000, 10_000_000,
]

// A packed column begins with the number before its first, its least step, its width and its
// places.
const header_bytes = 10

// Columns are read and written a whole vector at a time, which may go this far past their end.
pub const slack_bytes = 64

// The bits in a step. It's even, so that four steps fill whole bytes. Above 16 it's always 32.
type Width = Int where 0 <= it <= 32

// With one number there are no steps, so `least_step` is the largest i32 and `most_step` the least.
pub data Extent { least: i32, most: i32, least_step: i32, most_step: i32 }

// Each number less the one before it.
inline fn steps_of(previous: Block, numbers: Block) -> Block {
  var before = [i32(0); block], steps = [i32(0); block]
  for k in 0..block {
    before[k] = if k == 0 { previous[block - 1] } else { numbers[k - 1] }
  }

  for k in 0..block { steps[k] = numbers[k] -% before[k] }
  steps
}

// Whether the number in lane `k` of the block that starts at `at` is one of those that have a step.
inline fn has_step(at: Size, k: Size, count: Size) -> Bool {
  // The subtraction wraps for the first number, which has none.
  u32.wrap(at) +% u32(k) -% 1 < u32.wrap(count) -% 1
}

// Copies a block into a vector.
inline fn loaded(numbers: Block) -> Block {
  var row = [i32(0); block]
  for k in 0..block { row[k] = numbers[k] }
  row
}

// The last block has to be filled up with copies of the last number.
pub simd fn extent_of(blocks: [Block], count: Size) -> Extent {
  var least = [i32.max_value(); block], most = [i32.min_value(); block], previous = [i32(0); block]
  var least_step = [i32.max_value(); block], most_step = [i32.min_value(); block]
  for index in 0..blocks.size {
    numbers = loaded(blocks[index])
    steps = steps_of(previous, numbers)
    for k in 0..block {
      (least[k], most[k]) = (min(least[k], numbers[k]), max(most[k], numbers[k]))
      counts = has_step(index * block, k, count)
      least_step[k] = if counts { min(least_step[k], steps[k]) } else { least_step[k] }
      most_step[k] = if counts { max(most_step[k], steps[k]) } else { most_step[k] }
    }

    for k in 0..block { previous[k] = numbers[k] }
  }

  Extent {
    least: least_of(least),
    most: most_of(most),
    least_step: least_of(least_step),
    most_step: most_of(most_step),
  }
}

inline fn least_of(numbers: Block) -> i32 {
  var least = i32.max_value()
  for k in 0..block { least = min(least, numbers[k]) }
  least
}

inline fn most_of(numbers: Block) -> i32 {
  var most = i32.min_value()
  for k in 0..block { most = max(most, numbers[k]) }
  most
}

// The room that `pack` needs, which is more than it ends up using.
pub fn max_bytes(count: Size) -> Size { header_bytes + 4 * count + slack_bytes }

inline fn packed_bytes(count: Size, width: Width) -> Size {
  header_bytes + (count * width).ceil_div(8)
}

// Writes a column at the start of `out`, and returns the bytes that it takes.
pub simd fn pack(
  edit out: [u8],
  blocks: [Block],
  count: Size,
  extent: Extent,
  places: Places,
) -> Size {
  least_step = min(extent.least_step, max(extent.most_step, 0))
  bits = u64(max(Int(extent.most_step) - least_step, 0)).bit_width()
  width: Width = if bits > 16 { 32 } else { bits.round_up(2) }
  out.store_le32(0, u32.wrap(blocks[0][0] - least_step))
  out.store_le32(4, u32.wrap(least_step))
  (out[8], out[9]) = (u8(width), u8(places))

  var previous = [i32(0); block]
  for index in 0..blocks.size {
    numbers = loaded(blocks[index])
    steps = steps_of(previous, numbers)
    var extras = [u32(0); block]
    for k in 0..block {
      extras[k] = if has_step(index * block, k, count) {
        u32.wrap(steps[k] -% least_step)
      } else {
        0
      }
    }

    at = header_bytes + index * 2 * width
    store_block(edit out[at..at + slack_bytes], extras, width)
    for k in 0..block { previous[k] = numbers[k] }
  }

  packed_bytes(count, width)
}

inline fn store_block(edit out: [u8], extras: [u32; block], width: Width) {
  require out.size == slack_bytes

  if width > 16 {
    for k in 0..block { out.store_le32(4 * k, extras[k]) }
    return
  }

  var pairs = [u64(0); 8], fours = [u64(0); 4]
  for k in 0..8 {
    pairs[k] = u64(extras[2 * k]) | (u64(extras[2 * k + 1]) <<% width)
  }

  for k in 0..4 { fours[k] = pairs[2 * k] | (pairs[2 * k + 1] <<% (2 * width)) }
  for k in 0..4 { out.store_le64(k * (width / 2), fours[k]) }
}

// Where a block's steps are, for one width.
data Layout {
  bytes: [u8; 4 * block],  // the four that hold each step
  shifts: [u32; block],
}

const layouts: List<Layout> = List.filled_by(17, half_width => layout_of(2 * half_width))

fn layout_of(width: Width) -> Layout {
  var layout = Layout { bytes: [0; 4 * block], shifts: [0; block] }
  for k in 0..block {
    for j in 0..4 { layout.bytes[4 * k + j] = u8(k * width / 8 + j) }
    layout.shifts[k] = u32(k * width % 8)
  }

  layout
}

// Adds to each number the one that's `distance` lanes before it.
inline fn add_earlier(numbers: Block, distance: Size) -> Block {
  var earlier = [i32(0); block]
  for k in 0..block {
    earlier[k] = if k >= distance { numbers[k - distance] } else { 0 }
  }

  for k in 0..block { earlier[k] = earlier[k] +% numbers[k] }
  earlier
}

// Reads the column at the start of `bytes` into `out`, with its padding, and returns the bytes that
// it took.
pub simd fn unpack(bytes: [u8], count: Size, edit out: [F64]) -> Size {
  require count > 0, out.size >= count.round_up(block) + padding

  least_step = i32.wrap(bytes.load_le32(4))
  width: Width = Int(bytes[8])
  (picks, shifts) = (layouts[width / 2].bytes, layouts[width / 2].shifts)
  mask = u32((u64(1) << width) - 1)
  scale = F64(powers_of_ten[Int(bytes[9])])
  unit = 1.0 / scale

  var last = [i32.wrap(bytes.load_le32(0)); block]
  for index in 0..count.ceil_div(block) {
    source = bytes[header_bytes + index * 2 * width..][..slack_bytes]
    bytes.prefetch(index * 2 * width + 512)
    left = i32(min(count - index * block, block))
    var window = [u8(0); 64], spread = [u8(0); 64], numbers = [i32(0); block]
    for k in 0..64 { window[k] = source[k] }
    for k in 0..64 { spread[k] = window[Int(picks[k] & 63)] }
    for k in 0..block {
      step = i32.wrap((spread.load_le32(4 * k) >> Int(shifts[k] & 31)) & mask) +% least_step
      numbers[k] = if i32(k) < left { step } else { 0 }
    }

    sums = add_earlier(add_earlier(add_earlier(add_earlier(numbers, 1), 2), 4), 8)
    for k in 0..block { numbers[k] = sums[k] +% last[k] }
    for k in 0..block { last[k] = last[k] +% sums[block - 1] }

    edit values = out[index * block..][..block]
    for k in 0..block { values[k] = divide(F64(numbers[k]), scale, unit) }
  }

  edit after = out[count.round_up(block)..][..padding]
  for k in 0..padding { after[k] = divide(F64(last[k % block]), scale, unit) }
  packed_bytes(count, width)
}

// Equals `number / scale`, without a slow division. The correction leaves an error of about 2^-104,
// and a quotient of two such small whole numbers is never that near halfway between two F64s.
inline fn divide(number: F64, scale: F64, unit: F64) -> F64 {
  estimate = number * unit
  estimate.mul_add(-scale, number).mul_add(unit, estimate)
}
