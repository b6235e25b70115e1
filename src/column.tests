import random
import ./fixtures { any_drift, any_float, example_drift, example_float, tabulate, water }
import ./plain_column
import ./seawater

fn volume_at(celsius: F64, salinity: F64, dbar: F64) -> F32 {
  F32(seawater.specific_volume(celsius, salinity, dbar))
}

test "each lane follows its own samples" {
  var float = example_float()
  float.mission.target_dbar = 20
  late = water("late", [(4.0, 20.0, 30.0), (20.0, 4.0, 34.0)])
  dense = water("dense", [
    (-1.0, 9.0, 0.0),
    (0.2, 9.0, 0.0),
    (0.5, 2.0, 30.0),
    (1.5, 4.0, 32.0),
    (99.0, 4.0, 32.0),
  ])
  levels = tabulate(float, [late, dense])

  expect levels.size == 21
  expect levels[0].specific_volume[0] == volume_at(20.0, 30.0, 0.0)
  expect levels[8].specific_volume[0] == volume_at(16.0, 31.0, 8.0)
  expect levels[20].specific_volume[0] == volume_at(4.0, 34.0, 20.0)
  expect levels[0].specific_volume[1] == volume_at(9.0, 0.0, 0.0)
  expect levels[1].specific_volume[1] == volume_at(3.0, 31.0, 1.0)
  expect levels[1].specific_volume[lanes - 1] == volume_at(3.0, 31.0, 1.0)
}

test "the hull shrinks with cold and pressure" {
  // At 2000 dbar and 3.2 °C, the hull has lost 120 cm³ to pressure and 28.98 cm³ to cold.
  level = tabulate(example_float(), example_drift())[2000]
  displaced = 25_250.0 * seawater.specific_volume(3.2, 34.92, 2000.0)
  expect F64(level.neutral_oil[0]).is_near(displaced - (25_000.0 - 148.98), 1e-3)
}

test "samples that are as close as numbers can be don't spoil a level" {
  var float = example_float()
  float.mission.target_dbar = 1
  thin = water("thin", [(-5e-324, 0.0, 42.0), (0.0, 40.0, 0.0), (1.0, 4.0, 35.0)])
  expect tabulate(float, [thin])[0].specific_volume[0] == volume_at(40.0, 0.0, 0.0)
}

test "the example's table is the plain one" {
  expect tabulate(example_float(), example_drift())
    == plain_column.tabulate(example_float(), example_drift())
}

test "every level is the plain one, to the last bit" (seed: u64) {
  var rng = random.new(seed)
  float = any_float(edit rng, 300)
  var group = any_drift(edit rng, 2, float.mission.target_dbar)
  for _ in 0..rng.below(lanes - 1) {
    group.push(fixtures.any_smooth_profile(edit rng, "smooth", float.mission.target_dbar))
  }

  expect tabulate(float, group) == plain_column.tabulate(float, group)
}

test "so is every level of a short profile, in a table that has been used" (seed: u64) {
  var rng = random.new(seed)
  float = any_float(edit rng, 300)
  var table = Table.new(float)
  for _ in 0..2 {
    var group = any_drift(edit rng, 2, float.mission.target_dbar)
    for _ in 0..rng.below(lanes - 1) {
      group.push(fixtures.any_smooth_profile(edit rng, "smooth", float.mission.target_dbar))
    }

    for edit profile in group {
      if rng.chance(0.8) { fixtures.cut_short(edit rng, edit profile) }
    }

    drift = Drift.loose(group)
    table.fill(float, drift, drift.indexes())
    expect table.levels() == plain_column.tabulate(float, group)
  }
}

test "a table ends at its deepest profile's last whole decibar" {
  (dbar, count) = each((-5.0, 1), (0.0, 1), (0.999, 1), (1.0, 2), (9.5, 10))
  levels = tabulate(example_float(), [water("one", [(dbar, 4.0, 35.0)])])
  expect levels.size == count
  expect levels[count - 1].specific_volume[0] == volume_at(4.0, 35.0, F64(count - 1))
}

test "a table is the plain one for any float at all" (drawn: Design, seed: u64) {
  var rng = random.new(seed), float = copy drawn
  fixtures.set_target(edit float, 1 + float.mission.target_dbar % 200)
  group = [fixtures.any_smooth_profile(edit rng, "smooth", float.mission.target_dbar)]
  expect tabulate(float, group) == plain_column.tabulate(float, group)
}

test "one sample is enough for a shallow dive, and so are a great many" {
  var float = example_float()
  float.mission.target_dbar = 7
  fine = List.filled_by(800, i => (F64(i - 99) / 100.0, F64(i % 7), F64(i % 40)))
  group = [water("one", [(7.0, 4.0, 35.0)]), water("fine", fine)]
  expect tabulate(float, group) == plain_column.tabulate(float, group)
}

test "samples that are closer than the levels don't carry a strip past its end" {
  var float = example_float()
  float.mission.target_dbar = 111

  // The curves end at a level that isn't a multiple of a block, and the close samples follow.
  start = F64(each(64..80))
  sparse = List.filled_by(12, i => (start * F64(i) / 12.0, 4.0, 35.0))
  close = List.filled_by(90, i => (start + F64(i) * 0.8, F64(i % 7), 35.0))
  group = [water("mixed", sparse + close)]
  expect tabulate(float, group) == plain_column.tabulate(float, group)
}

test "the most extreme floats and water pass the check on a table" {
  var float = example_float()
  float.mass_g = each(design.Grams(0.01), 1_000_000)
  float.hull.volume_cm3 = each(0.001, 1e6)
  (float.hull.shrinkage_per_c, float.hull.reference_temperature_c) = (1e-3, each(-3.0, 40.0))
  (float.hull.shrinkage_per_dbar, float.mission.target_dbar) = (5e-5, 10_000)
  corners = [(-3.0, 0.0), (-3.0, 42.0), (40.0, 0.0), (40.0, 42.0)].map(((t, s)) => water("corner", [
    (0.0, t, s),
    (10_000.0, t, s),
  ]))
  expect tabulate(float, corners).size == 10_001
}

test "the check finds a lane that can't be water" {
  var oil: Row = [0.0; lanes], volume: Row = [1.0; lanes]
  expect plausible_lanes(oil, volume) == 0xffff
  (oil[1], oil[2], volume[3], volume[4]) = (F32.nan(), -3e6, F32.nan(), 0.0)
  expect plausible_lanes(oil, volume) == 0xffe1
}
