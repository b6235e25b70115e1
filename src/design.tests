import ./fixtures { example_json }

fn refusal(from: Str, to: Str) -> Text {
  _ = parse(example_json.replace(from, to)) catch e { return "{e}" }
  "accepted"
}

test "reads the example, with exact weights" {
  design = parse(example_json)
  expect design.mission.target_dbar == 2000
  expect design.weights[2] == Weight { grams: 28.35, count: 3 }
  expect design.weight_density_g_per_cm3 is none
}

test "says which field is wrong" {
  expect refusal("2.4e-6", "2.4") == `"hull.shrinkage_per_dbar": must be 0 to 0.00005`
  expect refusal(`"min_cm3": 10`, `"min_cm3": 400`)
    == `"bladder": min_cm3 must be less than max_cm3`
  expect refusal(`"count": 3`, `"count": -3`) == `"weights[2].count": must be 0 to 1000000`
  expect refusal(`"mass_g": 25250,`, "") == `"mass_g": is needed`
}

test "a weight is never rounded" {
  expect refusal("28.35", "28.355")
    == `"weights[2].grams": must have at most 2 digits after the point`
}

test "a misspelled field isn't ignored" {
  expect refusal(`"weights"`, `"weight_density": 11.3, "weights"`)
    .ends_with("isn't allowed here. Did you mean weight_density_g_per_cm3?")
}

// What comes of adding these fields to the example's mission.
fn with_mission(fields: Str) -> Text { refusal(`"park_hours"`, "{fields}, \"park_hours\"") }

test "park_dbar is a whole number from 1 to the target" {
  expect with_mission(`"park_dbar": ` + each("1", "2000")) == "accepted"
  expect with_mission(`"park_dbar": 2001`) == `"mission": park_dbar must be 1 to target_dbar`
  expect with_mission(`"park_dbar": ` + each("0", "-5", "10001", "999.5", `"1000"`, "true", "null"))
    .starts_with(`"mission.park_dbar": `)
}

test "deep_every is a whole number from 1 to 1000, and needs park_dbar" {
  start = `"park_dbar": 1000, "deep_every": `
  expect with_mission(start + each("1", "1000")) == "accepted"
  expect with_mission(start + each("0", "-1", "1001", "2.5", `"4"`, "null"))
    .starts_with(`"mission.deep_every": `)
  expect with_mission(`"deep_every": ` + each("1", "4")) == `"mission": deep_every needs park_dbar`
}
