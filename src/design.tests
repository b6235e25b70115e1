const example: Str = embed "../examples/float.json"

fn refusal(from: Str, to: Str) -> Text {
  _ = parse(example.replace(from, to)) catch e { return "{e}" }
  "accepted"
}

test "reads the example, with exact weights" {
  design = parse(example)
  expect design.mission.target_dbar == 2000
  expect design.weights[2] == Weight { grams: 28.35, count: 3 }
  expect design.weight_density_g_per_cm3 is none
}

test "says which field is wrong" {
  expect refusal("2.4e-6", "2.4") == `"hull.shrinkage_per_dbar": must be 0 to 0.00005`
  expect refusal(`"min_cm3": 10`, `"min_cm3": 400`)
    == `"bladder": min_cm3 must be less than max_cm3`
  expect refusal(`"count": 3`, `"count": -3`) == `"weights[2].count": must be 0 to 1000000`
  expect refusal(`"mass_g": 25250,`, "") == `"mass_g": is needed`
}

test "a weight is never rounded" {
  expect refusal("28.35", "28.355")
    == `"weights[2].grams": must have at most 2 digits after the point`
}

test "a misspelled field isn't ignored" {
  expect refusal(`"weights"`, `"weight_density": 11.3, "weights"`)
    .ends_with("isn't allowed here. Did you mean weight_density_g_per_cm3?")
}
