import random

// Packs a column and unpacks it again, and returns the bytes that it took.
fn expect_round_trip(numbers: [i32], places: Places) -> Size {
  count = numbers.size
  var blocks = List.filled(count.ceil_div(block), [i32(0); block])
  for i in 0..blocks.size * block { blocks[i / block][i % block] = numbers[min(i, count - 1)] }

  extent = extent_of(blocks, count)
  expect extent.least == numbers.min() and extent.most == numbers.max()
  expect (extent.least_step > 0) == every i in 1..count { numbers[i - 1] < numbers[i] }

  var bytes = List.filled(max_bytes(count), u8(0xff))
  size = pack(edit bytes, blocks, count, extent, places)
  bytes[size..].fill(0xff)

  var values = List.filled(count.round_up(block) + padding, 0.0)
  expect unpack(bytes, count, edit values) == size
  for i, value in values {
    expect value == "{numbers[min(i, count - 1)]}e-{places}".to_float()
  }

  size
}

test "a column comes back as parsing would give it" (seed: u64, places: Places) {
  var rng = random.new(seed), numbers = [i32(rng.between(-99_999_999, 99_999_999))].map(n => n)
  (drift, spread) = (rng.between(-50, 50), 1 << rng.below(28))
  for i in 0..rng.below(70) {
    numbers.push(i32((numbers[i] + drift + rng.below(spread)).clamp(-99_999_999, 99_999_999)))
  }

  _ = expect_round_trip(numbers, places)
}

test "the widest steps fit" {
  _ = expect_round_trip([99_999_999, -99_999_999, 99_999_999], each(0, 7))
  _ = expect_round_trip([0, 0, each(i32(65_535), 65_536), 0], 3)
}

test "steps that are alike take little room" {
  expect expect_round_trip(List.filled_by(100, i => i32(20 * i)), 1) == header_bytes
  expect expect_round_trip(List.filled_by(100, i => i32(20 * i + i % 2)), 1) == header_bytes + 25
}

test "every temperature and salinity to three places is divided exactly" {
  for number in -3000..=42_000 {
    expect divide(F64(number), 1e3, 1.0 / 1e3) == F64(number) / 1e3
  }
}
