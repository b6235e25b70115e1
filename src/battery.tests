import random
import ./fixtures { example_float, going_deep_every }
import ./plain

test "a cycle that the battery can't finish isn't counted" {
  var float = example_float()
  float.power.battery_wh = 1.0
  expect [1200.0, 1200.1, 3601.0].map(deep_j => cycles(float, Costs { deep_j, shallow_j: 1.0 }))
    == [3, 2, 0]
}

test "nor is a cheaper one after it" {
  float = going_deep_every(4)
  expect cycles(float, Costs { deep_j: 3601.0, shallow_j: 1.0 }) == 0
  expect cycles(float, Costs { deep_j: 1800.0, shallow_j: 1.0 }) == 4
  expect cycles(float, Costs { deep_j: 1500.0, shallow_j: 200.0 }) == 5
  expect cycles(float, Costs { deep_j: 1.0, shallow_j: 1800.0 }) == 2
}

// Whole hundreds of joules add up exactly, and often to just what the battery has.
test "the life is what paying for a cycle at a time gives" (seed: u64) {
  var rng = random.new(seed)
  float = going_deep_every(rng.between(1, if rng.chance(0.8) { 6 } else { 1000 }))
  unit_j = if rng.chance(0.5) { 100.0 } else { 0.25 }
  costs = Costs {
    deep_j: F64(rng.between(1, 40)) * unit_j,
    shallow_j: F64(rng.between(1, 12)) * unit_j,
  }

  count = cycles(float, costs)
  expect (count, deep_cycles(float, count))
    == plain.life(float, is_deep => if is_deep { costs.deep_j } else { costs.shallow_j })
}
