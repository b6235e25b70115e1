// These tests run the real main on a simulated machine. The helpers come first, and then the tests,
// by subject.
import json
import random
import sim
import server/scenarios { CommandResult, run_command, start_command, write_file }
import ./design { Grams, Weight }
import ./fixtures { csv_header, example_csv, example_float, example_json, grams_in, words_after }
import ./plain
import ./profiles { Profile, Sample }

// --- Running the command ---

fn with_tool(scene: fn()) {
  scenarios.run(
    main,
    autostart: false,
    files: [("float.json", example_json), ("drift.csv", example_csv)],
    scene,
  )
}

// Runs the command on this float and these profiles, inside `with_tool`. The profiles are given
// both as a file and through a pipe with no last line ending, and the two answers have to agree.
fn run_tool(float_json: Str, csv: Str = example_csv, options: Str = "") -> CommandResult {
  write_file("given.json", float_json)
  write_file("given.csv", csv)
  outcome = run_command("given.json given.csv {options}")
  expect run_command("given.json - {options}", input: csv.trim_suffix("\n"))
    == CommandResult { ..outcome, stderr: outcome.stderr.replace("given.csv", "-") }
  outcome
}

fn refused(message: Str) -> CommandResult {
  CommandResult { exit_code: 2, stderr: "ballast: {message}\n" }
}

// The warning of an unmeasured surface counts short profiles too, so deleting them changes it.
fn without_surface_warning(outcome: CommandResult) -> CommandResult {
  lines = outcome.stdout.split('\n').filter(line => not line.starts_with("WARNING: No sample"))
  CommandResult { ..outcome, stdout: lines.join("\n") }
}

// --- Floats and profiles to give it ---

// The example's float, nudged so that no figure in a test's report is near an edge at which it
// would round the other way. Values such as 7.93 and 25000.2 mean nothing more than that, and nor
// does the lower draw while moving, which makes the energies less sensitive to the times.
fn nudged_float(base_j_per_cm3: F64, park_hours: F64, volume_cm3: F64 = 25000.0) -> Design {
  var float = example_float()
  float.hull.volume_cm3 = volume_cm3
  float.pump.base_j_per_cm3 = base_j_per_cm3
  float.power.moving_w = 0.05
  float.mission.park_hours = park_hours
  float
}

// The example's float, with its shrinkage spelled in this way.
fn with_shrinkage(per_dbar: Str) -> Text {
  example_json.replace(`"shrinkage_per_dbar": 2.4e-6`, "\"shrinkage_per_dbar\": {per_dbar}")
}

// Each kind of weight is its grams and its count.
fn weights_of(kinds: [(Grams, Int)]) -> List<Weight> {
  kinds.map(((grams, count)) => Weight { grams, count })
}

fn csv_of(rows: [Text]) -> Text { csv_header + rows.join("") }

// The example's rows for one profile.
fn rows_of(name: Str) -> Text {
  example_csv.lines().filter(line => line.starts_with(name)).map(line => "{line}\n").join("")
}

// A cast in cold water that ends at this pressure.
fn cast_to(name: Str, dbar: Int) -> Text {
  "{name},0,4.1,34.85\n{name},300,3.9,34.88\n{name},1000,3.5,34.89\n{name},{dbar},3.3,34.92\n"
}

// The plume, with this salinity at the surface, if its cast ends at 1990 dbar.
fn short_plume(salinity: Str) -> Text {
  rows_of("amazon-plume").replace("31.50", salinity).replace(",2000,", ",1990,")
}

// Up to eight casts, of which some may be short. Each has few enough digits for the quick reader.
fn any_casts(edit rng: random.Rng, target: Dbar) -> List<Profile> {
  var casts = fixtures.any_calm_drift(edit rng, rng.between(1, 8), target)
  fixtures.cut_some_short(edit rng, edit casts)
  for edit cast in casts {
    cast.samples = cast.samples.map(sample => Sample {
      dbar: (sample.dbar * 100.0).ceil() / 100.0,
      celsius: (sample.celsius * 1000.0).round() / 1000.0,
      salinity: (sample.salinity * 1000.0).round() / 1000.0,
    })
  }

  casts
}

// Half the time the rows are mixed, which takes the plain reader.
fn any_rows_of(edit rng: random.Rng, casts: [Profile]) -> List<Text> {
  var rows = casts.flat_map(
    cast => cast.samples.map(at => "{cast.name},{at.dbar},{at.celsius},{at.salinity}\n")
  )
  if rng.chance(0.5) { rng.shuffle(edit rows) }
  rows
}

// --- What a report should say ---

const example_report = """
  Ballast: 576.70 g
    2 x 250.00 g
    2 x 28.35 g
    4 x 5.00 g

  Surfaces in 4 of 4 profiles.
  Reaches 2000 dbar in 4 of 4 profiles.

  To reach depth: at least 530.45 g, in "amazon-plume" (46.25 g to spare)
  To surface: at most 620.23 g, in "amazon-plume" (43.53 g to spare)

  Battery: 228 cycles of 17.34 kJ in the costliest profile, "amazon-plume"
           230 cycles of 17.17 kJ if it meets them all equally often

  """

fn named_in(casts: [Profile], line: [Str]) -> Profile {
  casts.first_where(cast => line.any(word => word.starts_with("\"{cast.name}\"")))
    else panic("the line names no cast")
}

fn expect_heaviest(float: Design, casts: [Profile], named: Profile, limit: Grams) {
  slack = plain.tolerance(float, limit)
  expect casts.all(cast => plain.is_safe(float, cast, limit - slack))
  expect not plain.is_safe(float, named, limit + 0.01 + slack)
}

// The warnings that this float, these rows and the line on its battery call for.
fn warnings_for(float: Design, casts: [Profile], rows: [Text], battery: Str) -> List<Text> {
  var warnings = List<Text>()
  unseen = casts.filter(cast => cast.samples.all(sample => sample.dbar > 0.0))
  if rows.first_where(row => unseen.any(cast => row.starts_with("{cast.name},"))) is some(row) {
    of_all = "of {casts.size.with_noun("profile", "profiles")}"
    warnings.push(
      "WARNING: No sample at the surface in {unseen.size} {of_all} (the first is \"{row.cut(',').0}\"). Lighter water there could keep the float down."
    )
  }

  if float.hull.shrinkage_per_dbar > 4e-6 {
    warnings.push(
      "WARNING: This hull may be too soft to park without trimming, which the battery life leaves out. Untrimmed, the float could sink and be lost."
    )
  }

  if battery.starts_with("Battery: 0 ") {
    warnings.push("WARNING: The battery can't pay for one cycle, so the float may never come up.")
  }

  warnings
}

// --- The ballast ---

test "recommends weights for the example" with scenarios {
  with_tool(() => {
    expect run_command("float.json drift.csv") == CommandResult { stdout: example_report }
    expect run_command("float.json -", input: example_csv)
      == CommandResult { stdout: example_report }
  })
}

test "--dives adds a row for each profile" with scenarios {
  rows = """
    profile,lightest_g,heaviest_g,deepest_dbar,least_oil_cm3,parked_oil_cm3,descent_hours,ascent_hours,pump_j,cycle_j,cycles
    labrador-sea,530.02,779.79,2000,42.8,55.2,6.10,6.10,6670,16911,234
    gulf-stream,529.87,739.64,2000,42.9,55.3,6.10,6.10,6874,17119,231
    equator,530.25,711.44,2000,42.6,55.0,6.10,6.10,7074,17319,228
    amazon-plume,530.45,620.23,2000,42.4,54.8,6.10,6.10,7092,17337,228
    """
  with_tool(() => {
    expect run_command("float.json drift.csv --dives")
      == CommandResult { stdout: "{example_report}\n{rows}\n" }
  })
}

test "a surface sample that reads below zero still sets the limit" with scenarios {
  with_tool(() => {
    low_reading = example_csv.replace("amazon-plume,0,", "amazon-plume,-2,")
    expect run_tool(example_json, low_reading) == CommandResult { stdout: example_report }
  })
}

// The proofs start after the file is read, so this goes from its rows to what's printed.
test "the ballast is the best that surfaces in all the water in the file" (seed: u64)
    with scenarios {
  var rng = random.new(seed), float = fixtures.any_marginal_float(edit rng, 40)
  if rng.chance(0.3) { float.bladder.max_cm3 += F32(0.01 * float.hull.volume_cm3) }
  if rng.chance(0.1) { float.mass_g = fixtures.grams(1.03 * float.hull.volume_cm3) }
  fixtures.park_anywhere(edit rng, edit float)
  casts = any_casts(edit rng, float.mission.target_dbar)
  rows = any_rows_of(edit rng, casts)
  with_tool(() => {
    outcome = run_tool(json.encode(float), csv_of(rows))
    expect outcome.stderr == ""
    if words_after(outcome.stdout, "No ballast is safe. Even with none, the float is")
        is some(line) {
      expect_heaviest(float, casts, named_in(casts, line), -grams_in(line[0]))
      return
    }

    ballast = grams_in((words_after(outcome.stdout, "Ballast:") else panic("no ballast"))[0])
    slack = plain.tolerance(float, ballast)
    var heavier = copy float
    heavier.mass_g += fixtures.grams(rng.float() * float.mission.reserve_lift_g) - 0.01
    for cast in casts {
      expect plain.is_safe(float, cast, ballast - slack)
      expect plain.least_lift(heavier, cast, ballast - slack) > 0.0
    }

    line = words_after(outcome.stdout, "To surface: at most") else panic("no limit")
    expect_heaviest(float, casts, named_in(casts, line), grams_in(line[0]))
    if outcome.exit_code != 0 { expect ballast + float.weights[0].grams > grams_in(line[0]) }
  })
}

test "the ballast may be nothing, and a limit may be negative" with scenarios {
  expected = """
    Ballast: 0.00 g

    Surfaces in 4 of 4 profiles.
    Reaches 2000 dbar in 4 of 4 profiles.

    To reach depth: at least -19.45 g, in "amazon-plume" (19.45 g to spare)
    To surface: at most 70.33 g, in "amazon-plume" (70.33 g to spare)

    Battery: 304 cycles of 12.99 kJ in the costliest profile, "amazon-plume"
             308 cycles of 12.83 kJ if it meets them all equally often

    """
  var float = nudged_float(base_j_per_cm3: 7.96, park_hours: 228.2, volume_cm3: 25000.1)
  float.mass_g = 25_800
  float.weights = weights_of([(250, 2), (100, 4)])
  with_tool(() => {
    expect run_tool(json.encode(float)) == CommandResult { stdout: expected }
  })
}

// 600 and 641.69 g are each 20.845 g from the middle.
test "of two sums as near the middle, the lighter is made from the fewest pieces" with scenarios {
  expected = """
    Ballast: 600.00 g
      2 x 300.00 g

    Surfaces in 1 of 1 profile.
    Reaches 2000 dbar in 1 of 1 profile.

    To reach depth: at least 530.25 g, in "equator" (69.75 g to spare)
    To surface: at most 711.44 g, in "equator" (111.44 g to spare)

    Battery: 314 cycles of 12.57 kJ in the costliest profile, "equator"
             314 cycles of 12.57 kJ if it meets them all equally often

    """
  var float = nudged_float(base_j_per_cm3: 7.93, park_hours: 227.0)
  float.weights = weights_of([(641.69, 1), (300, 2), (150, 4)])
  csv = csv_of([rows_of("equator")])
  with_tool(() => {
    expect run_tool(json.encode(float), csv) == CommandResult { stdout: expected }
  })
}

test "light water between two whole decibars doesn't stop the float" with scenarios {
  expected = """
    Ballast: 655.00 g
      1 x 250.00 g
      4 x 100.00 g
      1 x 5.00 g

    Surfaces in 1 of 1 profile.
    Reaches 2000 dbar in 1 of 1 profile.

    To reach depth: at least 530.02 g, in "labrador-sea" (124.98 g to spare)
    To surface: at most 779.79 g, in "labrador-sea" (124.79 g to spare)

    Battery: 336 cycles of 11.76 kJ in the costliest profile, "labrador-sea"
             336 cycles of 11.76 kJ if it meets them all equally often

    profile,lightest_g,heaviest_g,deepest_dbar,least_oil_cm3,parked_oil_cm3,descent_hours,ascent_hours,pump_j,cycle_j,cycles
    labrador-sea,530.02,779.79,2000,118.3,130.7,6.10,6.10,6063,11761,336

    """
  float = nudged_float(base_j_per_cm3: 7.93, park_hours: 228.7)
  lens = "labrador-sea,50,3.4,34.65\nlabrador-sea,50.5,3.4,5.00\nlabrador-sea,51,3.4,34.65\n"
  csv = csv_of([rows_of("labrador-sea").replace("labrador-sea,200,", lens + "labrador-sea,200,")])
  with_tool(() => {
    expect run_tool(json.encode(float), csv, "--dives") == CommandResult { stdout: expected }
  })
}

// --- Shortfalls, and floats that are too heavy ---

test "reports the shortfall of a bladder that's too small" with scenarios {
  expected = """
    Ballast: 466.70 g
      4 x 100.00 g
      2 x 28.35 g
      2 x 5.00 g

    Surfaces in 4 of 4 profiles.
    Reaches 2000 dbar in 0 of 4 profiles.
    SHORTFALL: 1206 dbar. It stops at 794 dbar in "labrador-sea".
    No ballast can do both, since the bladder's range is 63.14 g of lift too small.

    To reach depth: at least 530.45 g, in "amazon-plume" (63.75 g short)
    To surface: at most 467.31 g, in "amazon-plume" (0.61 g to spare)

    Battery: 404 cycles of 9.79 kJ in the costliest profile, "equator"
             415 cycles of 9.54 kJ if it meets them all equally often

    """
  var float = example_float()
  float.bladder.max_cm3 = 250.0
  with_tool(() => {
    expect run_tool(json.encode(float)) == CommandResult { exit_code: 1, stdout: expected }
  })
}

// The figures are from an F64 model: 67.395 cm³ at the surface, and 134.448 cm³ at the target.
test "says how much lift a bladder lacks, for outside weights or a soft hull" with scenarios {
  var outside = example_float(), soft = example_float()
  outside.bladder.max_cm3 = 250.0
  outside.weight_density_g_per_cm3 = 2.7
  soft.hull.shrinkage_per_dbar = 1.5e-5
  with_tool(() => {
    expect run_tool(json.encode(outside)).stdout.contains("is 68.71 g of lift too small")
    expect run_tool(json.encode(soft), csv_of([rows_of("gulf-stream")])).stdout
      .contains("is 139.42 g of lift too small")
  })
}

test "says when it's the weights that fall short" with scenarios {
  // Each kind that would fit has run out, and the rest are too heavy.
  var float = example_float()
  float.weights = float.weights.flat_map(kind => weights_of([(kind.grams, 0), (1000, kind.count)]))
  with_tool(() => {
    outcome = run_tool(json.encode(float))
    expect outcome.exit_code == 1
    expect outcome.stdout.starts_with("Ballast: 0.00 g\n\nSurfaces in 4 of 4 profiles.\n")
    expect outcome.stdout.contains("SHORTFALL: 2000 dbar. It stops at 0 dbar")
    expect outcome.stdout.contains("No sum of these weights is from 530.45 to 620.23 g.\n")
  })
}

test "recommends nothing for a float that can't surface" with scenarios {
  var float = example_float()
  float.mass_g = 26_000
  with_tool(() => {
    expect run_tool(json.encode(float)) == CommandResult {
      exit_code: 3,
      stdout: "No ballast is safe. Even with none, the float is 129.77 g too heavy to surface in \"amazon-plume\".\n",
    }
  })
}

// --- The reserve of a soft hull ---

// With 370.89 g this float sinks to the target in the plume, and can't rise from there.
test "a soft hull's ballast stays a reserve away from losing the float" with scenarios {
  expected = """
    Ballast: 328.35 g
      3 x 100.00 g
      1 x 28.35 g

    Surfaces in 4 of 4 profiles.
    Reaches 2000 dbar in 0 of 4 profiles.
    SHORTFALL: 2000 dbar. It stops at 0 dbar in "labrador-sea".
    No ballast can do both, since the bladder's range is 178.38 g of lift too small.

    To reach depth: at least 419.22 g, in "labrador-sea" (90.87 g short)
    To surface: at most 330.88 g, in "amazon-plume" (2.53 g to spare)

    Battery: 571 cycles of 6.93 kJ in the costliest profile, "amazon-plume"
             579 cycles of 6.83 kJ if it meets them all equally often
    WARNING: This hull may be too soft to park without trimming, which the battery life leaves out. Untrimmed, the float could sink and be lost.

    """
  var float = example_float()
  float.hull.shrinkage_per_dbar = 1.5e-5
  with_tool(() => {
    expect run_tool(json.encode(float)) == CommandResult { exit_code: 1, stdout: expected }
  })
}

test "a row's heaviest ballast keeps the reserve too" with scenarios {
  expected = """
    Ballast: 340.05 g
      1 x 250.00 g
      3 x 28.35 g
      1 x 5.00 g

    Surfaces in 1 of 1 profile.
    Reaches 2000 dbar in 0 of 1 profile.
    SHORTFALL: 2000 dbar. It stops at 0 dbar in "gulf-stream".
    No ballast can do both, since the bladder's range is 139.42 g of lift too small.

    To reach depth: at least 380.26 g, in "gulf-stream" (40.21 g short)
    To surface: at most 340.25 g, in "gulf-stream" (0.20 g to spare)

    Battery: 582 cycles of 6.80 kJ in the costliest profile, "gulf-stream"
             582 cycles of 6.80 kJ if it meets them all equally often
    WARNING: This hull may be too soft to park without trimming, which the battery life leaves out. Untrimmed, the float could sink and be lost.

    profile,lightest_g,heaviest_g,deepest_dbar,least_oil_cm3,parked_oil_cm3,descent_hours,ascent_hours,pump_j,cycle_j,cycles
    gulf-stream,380.26,340.25,0,10.0,10.0,0.00,0.00,3120,6796,582

    """
  var float = example_float()
  float.hull.shrinkage_per_dbar = 1.5e-5
  csv = csv_of([rows_of("gulf-stream")])
  with_tool(() => {
    expect run_tool(json.encode(float), csv, "--dives")
      == CommandResult { exit_code: 1, stdout: expected }
  })
}

test "it takes more of a weight outside the hull to make up the reserve" with scenarios {
  expected = """
    Ballast: 543.35 g
      2 x 250.00 g
      1 x 28.35 g
      3 x 5.00 g

    Surfaces in 1 of 1 profile.
    Reaches 2000 dbar in 0 of 1 profile.
    SHORTFALL: 2000 dbar. It stops at 0 dbar in "equator".
    No ballast can do both, since the bladder's range is 128.58 g of lift too small.

    To reach depth: at least 608.52 g, in "equator" (65.17 g short)
    To surface: at most 543.95 g, in "equator" (0.60 g to spare)

    Battery: 582 cycles of 6.80 kJ in the costliest profile, "equator"
             582 cycles of 6.80 kJ if it meets them all equally often
    WARNING: This hull may be too soft to park without trimming, which the battery life leaves out. Untrimmed, the float could sink and be lost.

    """
  var float = example_float()
  float.hull.volume_cm3 = 25005.0  // A nudge, as in `nudged_float`.
  float.hull.shrinkage_per_dbar = 1.5e-5
  float.weight_density_g_per_cm3 = 2.7
  csv = csv_of([rows_of("equator")])
  with_tool(() => {
    expect run_tool(json.encode(float), csv) == CommandResult { exit_code: 1, stdout: expected }
  })
}

test "a soft hull's limit comes from a profile that it couldn't rise in" with scenarios {
  expected = """
    Ballast: 345.05 g
      1 x 250.00 g
      3 x 28.35 g
      2 x 5.00 g

    Surfaces in 4 of 4 profiles.
    Reaches 2000 dbar in 0 of 4 profiles.
    SHORTFALL: 2000 dbar. It stops at 0 dbar in "labrador-sea".
    No ballast can do both, since the bladder's range is 74.70 g of lift too small.

    To reach depth: at least 420.24 g, in "labrador-sea" (75.19 g short)
    To surface: at most 345.54 g, in "gulf-stream" (0.49 g to spare)

    Battery: 568 cycles of 6.97 kJ in the costliest profile, "amazon-plume"
             578 cycles of 6.84 kJ if it meets them all equally often
    WARNING: This hull may be too soft to park without trimming, which the battery life leaves out. Untrimmed, the float could sink and be lost.

    """
  var float = example_float()
  float.hull.volume_cm3 = 25001.0  // A nudge, as in `nudged_float`.
  float.hull.shrinkage_per_dbar = 1.3e-5
  with_tool(() => {
    expect run_tool(json.encode(float)) == CommandResult { exit_code: 1, stdout: expected }
  })
}

test "with no reserve, a soft hull gets no margin" with scenarios {
  expected = """
    Ballast: 378.35 g
      1 x 250.00 g
      1 x 100.00 g
      1 x 28.35 g

    Surfaces in 1 of 1 profile.
    Reaches 2000 dbar in 0 of 1 profile.
    SHORTFALL: 2000 dbar. It stops at 0 dbar in "gulf-stream".
    No ballast can do both, since the bladder's range is 99.59 g of lift too small.

    To reach depth: at least 381.28 g, in "gulf-stream" (2.93 g short)
    To surface: at most 381.27 g, in "gulf-stream" (2.92 g to spare)

    Battery: 582 cycles of 6.80 kJ in the costliest profile, "gulf-stream"
             582 cycles of 6.80 kJ if it meets them all equally often
    WARNING: This hull may be too soft to park without trimming, which the battery life leaves out. Untrimmed, the float could sink and be lost.

    """
  var float = example_float()
  float.hull.volume_cm3 = 25001.0  // A nudge, as in `nudged_float`.
  float.hull.shrinkage_per_dbar = 1.5e-5
  float.mission.reserve_lift_g = 0.0
  csv = csv_of([rows_of("gulf-stream")])
  with_tool(() => {
    expect run_tool(json.encode(float), csv) == CommandResult { exit_code: 1, stdout: expected }
  })
}

test "a soft hull that's within its reserve of being lost is too heavy" with scenarios {
  var float = example_float()
  float.hull.shrinkage_per_dbar = 1.5e-5
  float.mass_g = 25_600
  with_tool(() => {
    expect run_tool(json.encode(float)) == CommandResult {
      exit_code: 3,
      stdout: "No ballast is safe. Even with none, the float is 19.12 g too heavy to surface in \"amazon-plume\".\n",
    }
  })
}

// --- Parking, and shallow cycles ---

test "parks at one depth, and profiles from another" with scenarios {
  expected = """
    Ballast: 576.70 g
      2 x 250.00 g
      2 x 28.35 g
      4 x 5.00 g

    Surfaces in 2 of 2 profiles.
    Parks at 1000 dbar in 2 of 2 profiles.
    Reaches 2000 dbar in 2 of 2 profiles.

    To reach depth: at least 531.37 g, in "amazon-plume" (45.33 g to spare)
    To surface: at most 621.15 g, in "amazon-plume" (44.45 g to spare)

    Battery: 299 cycles of 13.24 kJ in the costliest profile, "amazon-plume"
             303 cycles of 13.03 kJ if it meets them all equally often

    profile,lightest_g,heaviest_g,deepest_dbar,least_oil_cm3,parked_oil_cm3,descent_hours,ascent_hours,pump_j,cycle_j,cycles,parked_dbar,shallow_cycle_j
    labrador-sea,530.95,780.71,2000,41.9,105.1,6.10,6.10,7108,12818,308,1000,8375
    amazon-plume,531.37,621.15,2000,41.5,109.8,6.10,6.10,7530,13241,299,1000,8563

    """
  var float = nudged_float(base_j_per_cm3: 8.06, park_hours: 227.9, volume_cm3: 25000.9)
  float.mission.park_dbar = 1000
  csv = csv_of([rows_of("labrador-sea"), rows_of("amazon-plume")])
  with_tool(() => {
    expect run_tool(json.encode(float), csv, "--dives") == CommandResult { stdout: expected }
  })
}

test "parking at the target is the old cycle" with scenarios {
  expected = """
    Ballast: 620.00 g
      2 x 250.00 g
      1 x 100.00 g
      4 x 5.00 g

    Surfaces in 1 of 1 profile.
    Parks at 2000 dbar in 1 of 1 profile.
    Reaches 2000 dbar in 1 of 1 profile.

    To reach depth: at least 530.25 g, in "equator" (89.75 g to spare)
    To surface: at most 711.44 g, in "equator" (91.44 g to spare)

    Battery: 317 cycles of 12.46 kJ in the costliest profile, "equator"
             317 cycles of 12.46 kJ if it meets them all equally often

    profile,lightest_g,heaviest_g,deepest_dbar,least_oil_cm3,parked_oil_cm3,descent_hours,ascent_hours,pump_j,cycle_j,cycles,parked_dbar,shallow_cycle_j
    equator,530.25,711.44,2000,84.3,96.7,6.10,6.10,6766,12464,317,2000,12464

    """
  var float = nudged_float(base_j_per_cm3: 8.05, park_hours: 227.5)
  float.mission.park_dbar = 2000
  float.mission.deep_every = 1
  csv = csv_of([rows_of("equator")])
  with_tool(() => {
    expect run_tool(json.encode(float), csv, "--dives") == CommandResult { stdout: expected }
  })
}

test "goes deep on every fourth cycle" with scenarios {
  expected = """
    Ballast: 576.70 g
      2 x 250.00 g
      2 x 28.35 g
      4 x 5.00 g

    Surfaces in 4 of 4 profiles.
    Parks at 1000 dbar in 4 of 4 profiles.
    Reaches 2000 dbar in 4 of 4 profiles.

    To reach depth: at least 530.55 g, in "amazon-plume" (46.15 g to spare)
    To surface: at most 620.33 g, in "amazon-plume" (43.63 g to spare)

    Costliest deep cycle: 13.20 kJ, in "amazon-plume"
    Costliest shallow cycle: 8.53 kJ, in "amazon-plume"
    Battery: 408 cycles, 102 deep, whichever profiles it meets
             412 cycles, 103 deep, if it meets them all equally often

    """
  var float = nudged_float(base_j_per_cm3: 7.96, park_hours: 228.2, volume_cm3: 25000.1)
  float.power.battery_wh = 1102.0  // This is a nudge too.
  float.mission.park_dbar = 1000
  float.mission.deep_every = 4
  with_tool(() => {
    expect run_tool(json.encode(float)) == CommandResult { stdout: expected }
  })
}

test "the costliest deep and shallow cycles may be in different profiles" with scenarios {
  expected = """
    Ballast: 620.00 g
      2 x 250.00 g
      1 x 100.00 g
      4 x 5.00 g

    Surfaces in 2 of 2 profiles.
    Parks at 1000 dbar in 2 of 2 profiles.
    Reaches 2000 dbar in 2 of 2 profiles.

    To reach depth: at least 530.25 g, in "equator" (89.75 g to spare)
    To surface: at most 711.44 g, in "equator" (91.44 g to spare)

    Costliest deep cycle: 12.88 kJ, in "equator"
    Costliest shallow cycle: 8.20 kJ, in "gulf-stream"
    Battery: 456 cycles, 46 deep, whichever profiles it meets
             457 cycles, 46 deep, if it meets them all equally often

    profile,lightest_g,heaviest_g,deepest_dbar,least_oil_cm3,parked_oil_cm3,descent_hours,ascent_hours,pump_j,cycle_j,cycles,parked_dbar,shallow_cycle_j
    gulf-stream,529.87,739.64,2000,84.7,149.0,6.10,6.10,6969,12677,457,1000,8203
    equator,530.25,711.44,2000,84.3,153.3,6.10,6.10,7169,12877,458,1000,8169

    """
  var float = nudged_float(base_j_per_cm3: 8.03, park_hours: 228.6)
  float.mission.park_dbar = 1000
  float.mission.deep_every = 10
  csv = csv_of([rows_of("gulf-stream"), rows_of("equator")])
  with_tool(() => {
    expect run_tool(json.encode(float), csv, "--dives") == CommandResult { stdout: expected }
  })
}

test "a float may stop above, at or below its parking depth" with scenarios {
  expected = """
    Ballast: 478.35 g
      1 x 250.00 g
      2 x 100.00 g
      1 x 28.35 g

    Surfaces in 3 of 3 profiles.
    Parks at 1025 dbar in 2 of 3 profiles.
    Reaches 2000 dbar in 0 of 3 profiles.
    SHORTFALL: 990 dbar. It stops at 1010 dbar in "labrador-sea".
    No sum of these weights is from 530.25 to 711.44 g.

    To reach depth: at least 530.25 g, in "equator" (51.90 g short)
    To surface: at most 711.44 g, in "equator" (233.09 g to spare)

    Costliest deep cycle: 9.48 kJ, in "equator"
    Costliest shallow cycle: 9.13 kJ, in "equator"
    Battery: 425 cycles, 213 deep, whichever profiles it meets
             435 cycles, 218 deep, if it meets them all equally often

    profile,lightest_g,heaviest_g,deepest_dbar,least_oil_cm3,parked_oil_cm3,descent_hours,ascent_hours,pump_j,cycle_j,cycles,parked_dbar,shallow_cycle_j
    labrador-sea,530.02,779.79,1010,10.0,10.2,3.67,3.09,4140,8872,446,1010,8872
    gulf-stream,529.87,739.64,1025,10.0,10.2,3.61,3.14,4365,9096,435,1025,9090
    equator,530.25,711.44,1103,10.0,14.6,3.90,3.37,4656,9481,425,1025,9134

    """
  var float = nudged_float(base_j_per_cm3: 8.05, park_hours: 227.5)
  float.mission.park_dbar = 1025
  float.mission.deep_every = 2
  float.weights = weights_of([(250, 1), (100, 2), (28.35, 1), (5, 0)])
  csv = csv_of([rows_of("labrador-sea"), rows_of("gulf-stream"), rows_of("equator")])
  with_tool(() => {
    expect run_tool(json.encode(float), csv, "--dives")
      == CommandResult { exit_code: 1, stdout: expected }
  })
}

test "counts of cycles have their nouns and commas" with scenarios {
  var float = example_float()
  float.mission.park_dbar = 1000
  float.mission.deep_every = 2
  (battery_wh, life) = each(
    (0.001, "0 cycles, 0 deep"),
    (6.0, "1 cycle, 1 deep"),
    (11_000.0, "2,843 cycles, 1,422 deep"),  // 1,421.9 times 17.39 and 10.46 kJ
  )
  float.power.battery_wh = battery_wh
  with_tool(() => {
    expect run_tool(json.encode(float), csv_of([rows_of("equator")])).stdout
      .contains("Battery: {life}, whichever profiles it meets\n")
  })
}

test "deep_every is refused without park_dbar" with scenarios {
  float = example_json.replace(`"park_hours"`, `"deep_every": 4, "park_hours"`)
  with_tool(() => {
    expect run_tool(float) == refused(`given.json: "mission": deep_every needs park_dbar`)
  })
}

test "parking below the target is refused" with scenarios {
  float = example_json.replace(`"park_hours"`, `"park_dbar": 2001, "park_hours"`)
  with_tool(() => {
    expect run_tool(float) == refused(`given.json: "mission": park_dbar must be 1 to target_dbar`)
  })
}

// --- Short profiles ---

test "doesn't fly a short profile, and says so" with scenarios {
  expected = """
    Ballast: 576.70 g
      2 x 250.00 g
      2 x 28.35 g
      4 x 5.00 g

    Too short to fly, but checked for surfacing: 1 of 5 profiles (the first is "irminger").
    Surfaces in 4 of 4 profiles.
    Reaches 2000 dbar in 4 of 4 profiles.

    To reach depth: at least 530.55 g, in "amazon-plume" (46.15 g to spare)
    To surface: at most 620.33 g, in "amazon-plume" (43.63 g to spare)

    Battery: 309 cycles of 12.79 kJ in the costliest profile, "amazon-plume"
             313 cycles of 12.62 kJ if it meets them all equally often

    """
  float = nudged_float(base_j_per_cm3: 7.96, park_hours: 228.2, volume_cm3: 25000.1)
  csv = csv_of([
    rows_of("labrador-sea"),
    cast_to("irminger", 1990),
    rows_of("gulf-stream"),
    rows_of("equator"),
    rows_of("amazon-plume"),
  ])
  with_tool(() => {
    expect run_tool(json.encode(float), csv) == CommandResult { stdout: expected }
  })
}

test "names the short profile that appears first, and gives short ones no rows" with scenarios {
  expected = """
    Ballast: 620.00 g
      2 x 250.00 g
      1 x 100.00 g
      4 x 5.00 g

    Too short to fly, but checked for surfacing: 2 of 4 profiles (the first is "rockall").
    Surfaces in 2 of 2 profiles.
    Reaches 2000 dbar in 2 of 2 profiles.

    To reach depth: at least 530.25 g, in "equator" (89.75 g to spare)
    To surface: at most 711.44 g, in "equator" (91.44 g to spare)

    Battery: 317 cycles of 12.47 kJ in the costliest profile, "equator"
             322 cycles of 12.26 kJ if it meets them all equally often

    profile,lightest_g,heaviest_g,deepest_dbar,least_oil_cm3,parked_oil_cm3,descent_hours,ascent_hours,pump_j,cycle_j,cycles
    equator,530.25,711.44,2000,84.3,96.7,6.10,6.10,6760,12465,317
    labrador-sea,530.02,779.79,2000,84.5,96.9,6.10,6.10,6355,12059,328

    """
  rows = """
    rockall,1999.9,3.3,34.92
    irminger,0,4.1,34.85
    irminger,300,3.9,34.88
    irminger,1000,3.5,34.89
    irminger,1500,3.3,34.92
    equator,0,27.8,35.90
    equator,60,26.5,36.20
    equator,150,13.5,35.35
    rockall,0,4.1,34.85
    rockall,300,3.9,34.88
    rockall,1000,3.5,34.89
    labrador-sea,0,3.4,34.60
    labrador-sea,200,3.6,34.80
    labrador-sea,1000,3.5,34.86
    labrador-sea,2000,3.2,34.92
    equator,500,7.0,34.60
    equator,1000,4.5,34.65
    equator,2000,3.5,34.96
    """
  float = nudged_float(base_j_per_cm3: 8.03, park_hours: 228.6)
  with_tool(() => {
    expect run_tool(json.encode(float), csv_of([rows]), "--dives")
      == CommandResult { stdout: expected }
  })
}

test "short profiles are counted and named as on the other lines" with scenarios {
  with_tool(() => {
    short = List.filled_by(1200, i => "{Char(u8(27))}é{i},1,4,35\n")
    printed = run_tool(example_json, csv_of(short + [rows_of("equator")])).stdout
    expect printed.contains("surface in 1,200 of 1,201 profiles (the first is \"\u{fffd}é0\"). ")
    expect printed.contains(
      "\n\nToo short to fly, but checked for surfacing: 1,200 of 1,201 profiles (the first is \"\u{fffd}é0\").\nSurfaces"
    )
    expect run_tool(example_json, csv_of([rows_of("equator"), cast_to("", 1990)])).stdout
      .contains(`1 of 2 profiles (the first is "").`)
  })
}

test "a profile is short whether it ends above or below the parking depth" with scenarios {
  expected = """
    Ballast: 576.70 g
      2 x 250.00 g
      2 x 28.35 g
      4 x 5.00 g

    Too short to fly, but checked for surfacing: 2 of 4 profiles (the first is "irminger").
    Surfaces in 2 of 2 profiles.
    Parks at 1000 dbar in 2 of 2 profiles.
    Reaches 2000 dbar in 2 of 2 profiles.

    To reach depth: at least 531.37 g, in "amazon-plume" (45.33 g to spare)
    To surface: at most 621.15 g, in "amazon-plume" (44.45 g to spare)

    Costliest deep cycle: 13.24 kJ, in "amazon-plume"
    Costliest shallow cycle: 8.56 kJ, in "amazon-plume"
    Battery: 406 cycles, 102 deep, whichever profiles it meets
             408 cycles, 102 deep, if it meets them all equally often

    profile,lightest_g,heaviest_g,deepest_dbar,least_oil_cm3,parked_oil_cm3,descent_hours,ascent_hours,pump_j,cycle_j,cycles,parked_dbar,shallow_cycle_j
    gulf-stream,530.80,740.56,2000,42.0,106.1,6.10,6.10,7312,13023,409,1000,8557
    amazon-plume,531.37,621.15,2000,41.5,109.8,6.10,6.10,7530,13241,406,1000,8563

    """
  var float = nudged_float(base_j_per_cm3: 8.06, park_hours: 227.9, volume_cm3: 25000.9)
  float.mission.park_dbar = 1000
  float.mission.deep_every = 4
  csv = csv_of([
    cast_to("irminger", 1500),
    rows_of("gulf-stream"),
    "rockall,0,4.1,34.85\nrockall,300,3.9,34.88\nrockall,600,3.3,34.92\n",
    rows_of("amazon-plume"),
  ])
  with_tool(() => {
    expect run_tool(json.encode(float), csv, "--dives") == CommandResult { stdout: expected }
  })
}

test "a short cast's light water limits the ballast" with scenarios {
  expected = """
    Ballast: 543.35 g
      2 x 250.00 g
      1 x 28.35 g
      3 x 5.00 g

    Too short to fly, but checked for surfacing: 1 of 4 profiles (the first is "amazon-plume").
    Surfaces in 3 of 3 profiles.
    Reaches 2000 dbar in 3 of 3 profiles.

    To reach depth: at least 530.25 g, in "equator" (13.10 g to spare)
    To surface: at most 553.62 g, in "amazon-plume" (10.27 g to spare)

    Battery: 304 cycles of 13.02 kJ in the costliest profile, "equator"
             309 cycles of 12.82 kJ if it meets them all equally often

    """
  float = nudged_float(base_j_per_cm3: 7.93, park_hours: 228.7)
  csv = csv_of([
    rows_of("labrador-sea"),
    rows_of("gulf-stream"),
    rows_of("equator"),
    short_plume("28.00"),
  ])
  with_tool(() => {
    expect run_tool(json.encode(float), csv) == CommandResult { stdout: expected }
  })
}

test "a mistyped name doesn't hide light water" with scenarios {
  expected = """
    Ballast: 478.35 g
      1 x 250.00 g
      2 x 100.00 g
      1 x 28.35 g

    Too short to fly, but checked for surfacing: 1 of 5 profiles (the first is "amazon-plme").
    Surfaces in 4 of 4 profiles.
    Reaches 2000 dbar in 0 of 4 profiles.
    SHORTFALL: 1009 dbar. It stops at 991 dbar in "labrador-sea".
    No ballast can do both, since the bladder's range is 52.82 g of lift too small.

    To reach depth: at least 531.48 g, in "amazon-plume" (53.13 g short)
    To surface: at most 478.66 g, in "amazon-plme" (0.31 g to spare)

    Battery: 428 cycles of 9.25 kJ in the costliest profile, "amazon-plume"
             436 cycles of 9.08 kJ if it meets them all equally often
    WARNING: No sample at the surface in 1 of 5 profiles (the first is "amazon-plume"). Lighter water there could keep the float down.

    profile,lightest_g,heaviest_g,deepest_dbar,least_oil_cm3,parked_oil_cm3,descent_hours,ascent_hours,pump_j,cycle_j,cycles
    labrador-sea,531.05,780.81,991,10.0,10.2,3.61,3.03,4086,8800,449
    gulf-stream,530.90,740.66,1009,10.0,10.2,3.56,3.09,4305,9021,438
    equator,531.28,712.47,1085,10.0,10.2,3.83,3.32,4444,9249,428
    amazon-plume,531.48,637.15,1074,10.0,10.2,3.81,3.28,4455,9252,428

    """
  float = nudged_float(base_j_per_cm3: 7.99, park_hours: 227.9, volume_cm3: 25001.0)
  csv = csv_of([
    rows_of("labrador-sea"),
    rows_of("gulf-stream"),
    rows_of("equator"),
    "amazon-plme,0,28.9,24.00\n",
    rows_of("amazon-plume").replace(",0,28.9,31.50", ",5,28.8,32.30"),
  ])
  with_tool(() => {
    expect run_tool(json.encode(float), csv, "--dives")
      == CommandResult { exit_code: 1, stdout: expected }
  })
}

test "a short cast is tested down to its last whole decibar" with scenarios {
  expected = """
    Ballast: 550.05 g
      1 x 250.00 g
      2 x 100.00 g
      3 x 28.35 g
      3 x 5.00 g

    Too short to fly, but checked for surfacing: 1 of 3 profiles (the first is "deep-basin").
    Surfaces in 2 of 2 profiles.
    Parks at 500 dbar in 2 of 2 profiles.
    Reaches 1000 dbar in 2 of 2 profiles.

    To reach depth: at least 419.42 g, in "labrador-sea" (130.63 g to spare)
    To surface: at most 680.95 g, in "deep-basin" (130.90 g to spare)

    Costliest deep cycle: 8.79 kJ, in "labrador-sea"
    Costliest shallow cycle: 6.86 kJ, in "labrador-sea"
    Battery: 539 cycles, 135 deep, whichever profiles it meets
             552 cycles, 138 deep, if it meets them all equally often
    WARNING: This hull may be too soft to park without trimming, which the battery life leaves out. Untrimmed, the float could sink and be lost.

    profile,lightest_g,heaviest_g,deepest_dbar,least_oil_cm3,parked_oil_cm3,descent_hours,ascent_hours,pump_j,cycle_j,cycles,parked_dbar,shallow_cycle_j
    labrador-sea,419.42,695.93,1000,124.9,176.5,2.01,1.60,4651,8794,539,500,6858
    gulf-stream,396.50,694.77,1000,147.4,182.0,2.25,1.69,4147,8345,567,500,6522

    """
  var float = nudged_float(base_j_per_cm3: 8.01, park_hours: 227.4, volume_cm3: 25000.2)
  float.hull.shrinkage_per_dbar = 8e-6
  float.mission.target_dbar = 1000
  float.mission.park_dbar = 500
  float.mission.deep_every = 4
  csv = csv_of([
    rows_of("labrador-sea"),
    "deep-basin,0,4.0,34.60\ndeep-basin,400,3.8,34.00\ndeep-basin,800.6,3.6,33.20\n",
    rows_of("gulf-stream"),
  ])
  with_tool(() => {
    expect run_tool(json.encode(float), csv, "--dives") == CommandResult { stdout: expected }
  })
}

test "a cast with no sample below the surface sets the limit by its lightest water" with scenarios {
  expected = """
    Ballast: 566.70 g
      2 x 250.00 g
      2 x 28.35 g
      2 x 5.00 g

    Too short to fly, but checked for surfacing: 1 of 2 profiles (the first is "bucket").
    Surfaces in 1 of 1 profile.
    Reaches 2000 dbar in 1 of 1 profile.

    To reach depth: at least 530.46 g, in "equator" (36.24 g to spare)
    To surface: at most 604.01 g, in "bucket" (37.31 g to spare)

    Battery: 308 cycles of 12.83 kJ in the costliest profile, "equator"
             308 cycles of 12.83 kJ if it meets them all equally often

    """
  float = nudged_float(base_j_per_cm3: 7.91, park_hours: 228.7, volume_cm3: 25000.2)
  csv = csv_of([
    rows_of("equator"),
    "bucket,-2,27.0,35.00\nbucket,-1,28.5,30.50\nbucket,-0.2,27.5,34.00\n",
  ])
  with_tool(() => {
    expect run_tool(json.encode(float), csv) == CommandResult { stdout: expected }
  })
}

test "a shortfall's depth is about the whole profiles" with scenarios {
  expected = """
    Ballast: 510.00 g
      2 x 250.00 g
      2 x 5.00 g

    Too short to fly, but checked for surfacing: 1 of 2 profiles (the first is "irminger").
    Surfaces in 1 of 1 profile.
    Reaches 2000 dbar in 0 of 1 profile.
    SHORTFALL: 354 dbar. It stops at 1646 dbar in "equator".
    No sum of these weights is from 530.25 to 711.44 g.

    To reach depth: at least 530.25 g, in "equator" (20.25 g short)
    To surface: at most 711.44 g, in "equator" (201.44 g to spare)

    Battery: 356 cycles of 11.11 kJ in the costliest profile, "equator"
             356 cycles of 11.11 kJ if it meets them all equally often

    """
  var float = nudged_float(base_j_per_cm3: 7.93, park_hours: 228.7)
  float.weights = weights_of([(250, 2), (100, 0), (28.35, 0), (5, 2)])
  csv = csv_of([rows_of("equator"), cast_to("irminger", 1200)])
  with_tool(() => {
    expect run_tool(json.encode(float), csv) == CommandResult { exit_code: 1, stdout: expected }
  })
}

test "a float can be too heavy for a short cast" with scenarios {
  var float = nudged_float(base_j_per_cm3: 7.93, park_hours: 228.7)
  float.mass_g = 25_900
  csv = csv_of([rows_of("equator"), short_plume("31.50")])
  with_tool(() => {
    expect run_tool(json.encode(float), csv) == CommandResult {
      exit_code: 3,
      stdout: "No ballast is safe. Even with none, the float is 29.77 g too heavy to surface in \"amazon-plume\".\n",
    }
  })
}

test "a float that's too heavy gets no line on short profiles" with scenarios {
  var float = nudged_float(base_j_per_cm3: 7.93, park_hours: 228.7)
  float.mass_g = 25_900
  csv = csv_of([cast_to("irminger", 1990), rows_of("amazon-plume")])
  with_tool(() => {
    expect run_tool(json.encode(float), csv) == CommandResult {
      exit_code: 3,
      stdout: "No ballast is safe. Even with none, the float is 29.77 g too heavy to surface in \"amazon-plume\".\n",
    }
  })
}

// The short ones are salty enough that they can't set the limit.
test "short profiles in dense water give the answer that deleting them does" (seed: u64)
    with scenarios {
  var rng = random.new(seed), all_rows = List<Text>(), deep_rows = List<Text>()
  var short_names = List<Text>()
  count = rng.between(2, 8)
  for i in 0..count {
    var profile = fixtures.any_profile(edit rng, "p{i}", 20)
    is_cut = rng.chance(0.5) and short_names.size < count - 1
    if is_cut {
      profile.samples.retain(sample => sample.dbar < 19.99)
      for edit sample in profile.samples { sample.salinity = 42.0 - sample.salinity / 100.0 }
    }

    rows = profile.samples.map(
      sample => "p{i},{sample.dbar.to_fixed(2)},{sample.celsius.to_fixed(3)},{sample.salinity.to_fixed(3)}\n"
    )
    all_rows.extend(rows)
    if is_cut { short_names.push("p{i}") } else { deep_rows.extend(rows) }
  }

  first = short_names.first() else return
  line = "Too short to fly, but checked for surfacing: {short_names.size} of {count} profiles (the first is \"{first}\")."
  var float = example_float()
  float.mission.target_dbar = 20
  with_tool(() => {
    by_hand = without_surface_warning(run_tool(json.encode(float), csv_of(deep_rows), "--dives"))
    expect by_hand.stderr == ""
    expect without_surface_warning(run_tool(json.encode(float), csv_of(all_rows), "--dives"))
      == CommandResult {
        ..by_hand,
        stdout: by_hand.stdout.replace("Surfaces in", "{line}\nSurfaces in"),
      }
  })
}

test "a file of nothing but short profiles is refused" with scenarios {
  csv = csv_of([cast_to("irminger", 1990), cast_to("rockall", 1500)])
  with_tool(() => {
    expect run_tool(example_json, csv)
      == refused(`given.csv: profile "irminger" ends at 1990 dbar, above the target`)
  })
}

test "a short profile with a mistake is refused" with scenarios {
  with_tool(() => {
    (good, short) = (rows_of("equator"), cast_to("irminger", 1500))
    expect run_tool(example_json, csv_of([good, short, "irminger,300,3.8,34.87\n"]))
      == refused(`given.csv: profile "irminger" has two samples at 300 dbar`)
    expect run_tool(example_json, csv_of([good, short.replace("irminger,0,", "irminger,50,")]))
      == refused(
        `given.csv: profile "irminger" starts at 50 dbar, and needs a sample in the top 10`
      )
  })
}

// --- Warnings ---

test "warns of profiles with no sample at the surface, short or whole" with scenarios {
  expected = """
    Ballast: 583.35 g
      1 x 250.00 g
      3 x 100.00 g
      1 x 28.35 g
      1 x 5.00 g

    Too short to fly, but checked for surfacing: 2 of 4 profiles (the first is "irminger").
    Surfaces in 2 of 2 profiles.
    Reaches 2000 dbar in 2 of 2 profiles.

    To reach depth: at least 530.65 g, in "amazon-plume" (52.70 g to spare)
    To surface: at most 636.34 g, in "amazon-plume" (52.99 g to spare)

    Battery: 311 cycles of 12.72 kJ in the costliest profile, "amazon-plume"
             311 cycles of 12.72 kJ if it meets them all equally often
    WARNING: No sample at the surface in 2 of 4 profiles (the first is "irminger"). Lighter water there could keep the float down.

    """
  float = nudged_float(base_j_per_cm3: 7.91, park_hours: 228.7, volume_cm3: 25000.2)
  csv = csv_of([
    cast_to("irminger", 1500).replace(",0,", ",0.5,"),
    rows_of("equator").replace(",0,", ",-1,"),
    "red-sea,0,25.0,40.20\nred-sea,300,21.6,40.55\nred-sea,1500,21.6,40.60\n",
    rows_of("amazon-plume").replace(",0,28.9,31.50", ",5,28.8,32.30"),
  ])
  with_tool(() => {
    expect run_tool(json.encode(float), csv) == CommandResult { stdout: expected }
  })
}

test "a sample misses the surface if it's below 0 dbar, by however little" with scenarios {
  (top, misses) = each(("0.0", false), ("-0", false), ("0.001", true), ("1e-300", true))
  with_tool(() => {
    outcome = run_tool(example_json, csv_of([rows_of("equator").replace(",0,", ",{top},")]))
    expect outcome.exit_code == 0
    expect outcome.stdout.contains(`surface in 1 of 1 profile (the first is "equator").`) == misses
  })
}

test "warns that a soft hull could be lost without trimming" with scenarios {
  expected = """
    Ballast: 520.00 g
      2 x 250.00 g
      4 x 5.00 g

    Surfaces in 4 of 4 profiles.
    Reaches 2000 dbar in 4 of 4 profiles.

    To reach depth: at least 419.22 g, in "labrador-sea" (100.78 g to spare)
    To surface: at most 620.23 g, in "amazon-plume" (100.23 g to spare)

    Battery: 271 cycles of 14.59 kJ in the costliest profile, "labrador-sea"
             278 cycles of 14.23 kJ if it meets them all equally often
    WARNING: This hull may be too soft to park without trimming, which the battery life leaves out. Untrimmed, the float could sink and be lost.

    """
  var float = example_float()
  float.hull.shrinkage_per_dbar = 6e-6
  with_tool(() => {
    expect run_tool(json.encode(float)) == CommandResult { stdout: expected }
  })
}

test "the warning starts just above 4e-6" with scenarios {
  spelling = each("4e-6", "4e-06", "0.000004")
  expected = """
    Ballast: 533.35 g
      2 x 250.00 g
      1 x 28.35 g
      1 x 5.00 g

    Surfaces in 4 of 4 profiles.
    Reaches 2000 dbar in 4 of 4 profiles.

    To reach depth: at least 447.49 g, in "amazon-plume" (85.86 g to spare)
    To surface: at most 620.23 g, in "amazon-plume" (86.88 g to spare)

    Battery: 264 cycles of 15.00 kJ in the costliest profile, "amazon-plume"
             266 cycles of 14.83 kJ if it meets them all equally often

    """
  with_tool(() => {
    expect run_tool(with_shrinkage(spelling)) == CommandResult { stdout: expected }
    expect run_tool(with_shrinkage("4.000001e-6")).stdout.contains("WARNING")
  })
}

test "a soft hull's warning goes under all four of the battery's lines" with scenarios {
  expected = """
    Ballast: 648.35 g
      2 x 250.00 g
      1 x 100.00 g
      1 x 28.35 g
      4 x 5.00 g

    Surfaces in 2 of 2 profiles.
    Parks at 500 dbar in 2 of 2 profiles.
    Reaches 2000 dbar in 2 of 2 profiles.

    To reach depth: at least 482.01 g, in "labrador-sea" (166.34 g to spare)
    To surface: at most 814.46 g, in "gulf-stream" (166.11 g to spare)

    Costliest deep cycle: 11.44 kJ, in "labrador-sea"
    Costliest shallow cycle: 6.53 kJ, in "labrador-sea"
    Battery: 484 cycles, 162 deep, whichever profiles it meets
             492 cycles, 164 deep, if it meets them all equally often
    WARNING: This hull may be too soft to park without trimming, which the battery life leaves out. Untrimmed, the float could sink and be lost.

    profile,lightest_g,heaviest_g,deepest_dbar,least_oil_cm3,parked_oil_cm3,descent_hours,ascent_hours,pump_j,cycle_j,cycles,parked_dbar,shallow_cycle_j
    labrador-sea,482.01,814.65,2000,138.6,164.9,4.02,3.30,6631,11444,484,500,6533
    gulf-stream,461.48,814.46,2000,156.2,170.6,4.42,3.38,6066,10961,501,500,6345

    """
  var float = nudged_float(base_j_per_cm3: 8.06, park_hours: 227.8, volume_cm3: 25000.1)
  float.hull.shrinkage_per_dbar = 6e-6
  float.weight_density_g_per_cm3 = 7.9
  float.mission.park_dbar = 500
  float.mission.deep_every = 3
  csv = csv_of([rows_of("labrador-sea"), rows_of("gulf-stream")])
  with_tool(() => {
    expect run_tool(json.encode(float), csv, "--dives") == CommandResult { stdout: expected }
  })
}

test "warns of a battery that can't pay for one cycle, after the other warnings" with scenarios {
  expected = """
    Ballast: 576.70 g
      2 x 250.00 g
      2 x 28.35 g
      4 x 5.00 g

    Surfaces in 2 of 2 profiles.
    Parks at 1000 dbar in 2 of 2 profiles.
    Reaches 2000 dbar in 2 of 2 profiles.

    To reach depth: at least 437.13 g, in "equator" (139.57 g to spare)
    To surface: at most 711.65 g, in "equator" (134.95 g to spare)

    Costliest deep cycle: 10.19 kJ, in "equator"
    Costliest shallow cycle: 7.55 kJ, in "equator"
    Battery: 0 cycles, 0 deep, whichever profiles it meets
             0 cycles, 0 deep, if it meets them all equally often
    WARNING: No sample at the surface in 1 of 2 profiles (the first is "equator"). Lighter water there could keep the float down.
    WARNING: This hull may be too soft to park without trimming, which the battery life leaves out. Untrimmed, the float could sink and be lost.
    WARNING: The battery can't pay for one cycle, so the float may never come up.

    """
  var float = nudged_float(base_j_per_cm3: 7.91, park_hours: 228.7, volume_cm3: 25000.2)
  float.hull.shrinkage_per_dbar = 4.2e-6
  float.power.battery_wh = 1.1
  float.mission.park_dbar = 1000
  float.mission.deep_every = 4
  csv = csv_of([rows_of("labrador-sea"), rows_of("equator").replace(",0,", ",10,")])
  with_tool(() => {
    expect run_tool(json.encode(float), csv) == CommandResult { stdout: expected }
  })
}

// The costliest cycle takes 4.816 Wh, and the mean one 4.77.
test "it's the costliest cycle that the battery has to pay for" with scenarios {
  var too_weak = example_float(), enough = example_float()
  (too_weak.power.battery_wh, enough.power.battery_wh) = (4.8, 4.82)
  with_tool(() => {
    expect run_tool(json.encode(too_weak)).stdout.ends_with(
      " 1 cycle of 17.17 kJ if it meets them all equally often\nWARNING: The battery can't pay for one cycle, so the float may never come up.\n"
    )
    expect run_tool(json.encode(enough)).stdout.ends_with("equally often\n")
  })
}

test "a report ends with just the warnings that it calls for" (seed: u64) with scenarios {
  var rng = random.new(seed), float = fixtures.any_marginal_float(edit rng, 20)
  if rng.chance(0.5) { float.hull.shrinkage_per_dbar = F64(rng.below(9)) / 1e6 }
  if rng.chance(0.1) { float.mass_g = fixtures.grams(1.03 * float.hull.volume_cm3) }
  fixtures.park_anywhere(edit rng, edit float)
  if float.mission.park_dbar is not none { float.mission.deep_every = rng.between(1, 3) }
  float.power.battery_wh = 10.0.pow(3.0 * rng.float() - 1.0)
  var casts = any_casts(edit rng, float.mission.target_dbar)
  for edit cast in casts {
    if cast.samples[0].dbar > 0.0 and rng.chance(0.6) {
      cast.samples.insert(0, Sample { ..cast.samples[0], dbar: -F64(rng.below(2)) })
    }
  }

  rows = any_rows_of(edit rng, casts)
  with_tool(() => {
    outcome = run_tool(json.encode(float), csv_of(rows))
    lines = outcome.stdout.lines()
    if outcome.exit_code == 3 {
      expect lines.size == 1
      return
    }

    battery = lines.find_where(line => line.starts_with("Battery: ")) else panic("no battery")
    expect lines[battery + 2..].join("\n")
      == warnings_for(float, casts, rows, lines[battery]).join("\n")
  })
}

// --- Reading the input ---

test "a file that only the plain reader takes gets the same report" with scenarios {
  unusual = each(
    example_csv.replace(",2000,", ",2e3,"),
    example_csv.replace("equator,60,26.5,36.20\n", "") + "equator,60,26.5,36.20\n",
  )
  with_tool(() => {
    expect run_tool(example_json, unusual) == CommandResult { stdout: example_report }
  })
}

test "columns may come in any order, with CR LF and a quoted name" with scenarios {
  expected = """
    Ballast: 576.70 g
      2 x 250.00 g
      2 x 28.35 g
      4 x 5.00 g

    Surfaces in 2 of 2 profiles.
    Reaches 2000 dbar in 2 of 2 profiles.

    To reach depth: at least 530.65 g, in "plume, north" (46.05 g to spare)
    To surface: at most 620.43 g, in "plume, north" (43.73 g to spare)

    Battery: 309 cycles of 12.78 kJ in the costliest profile, "plume, north"
             315 cycles of 12.56 kJ if it meets them all equally often

    profile,lightest_g,heaviest_g,deepest_dbar,least_oil_cm3,parked_oil_cm3,descent_hours,ascent_hours,pump_j,cycle_j,cycles
    labrador-sea,530.23,779.99,2000,42.6,55.0,6.10,6.10,6640,12353,320
    "plume, north",530.65,620.43,2000,42.2,54.6,6.10,6.10,7061,12776,309

    """
  float = nudged_float(base_j_per_cm3: 7.91, park_hours: 228.7, volume_cm3: 25000.2)
  csv = [
    `salinity_psu,temperature_c,profile,pressure_dbar`,
    `34.60,3.4,labrador-sea,0`,
    `34.80,3.6,labrador-sea,200`,
    `34.86,3.5,labrador-sea,1000`,
    `34.92,3.2,labrador-sea,2000`,
    `31.50,28.9,"plume, north",0`,
    `33.80,28.6,"plume, north",15`,
    `36.20,27.9,"plume, north",40`,
    `36.00,17.0,"plume, north",150`,
    `34.75,7.6,"plume, north",500`,
    `34.72,4.9,"plume, north",1000`,
    `34.97,3.5,"plume, north",2000`,
  ].join("\r\n")
  with_tool(() => {
    expect run_tool(json.encode(float), csv, "--dives") == CommandResult { stdout: expected }
  })
}

test "two ignored columns may have one name" with scenarios {
  expected = """
    Ballast: 576.70 g
      2 x 250.00 g
      2 x 28.35 g
      4 x 5.00 g

    Too short to fly, but checked for surfacing: 1 of 3 profiles (the first is "plume-top").
    Surfaces in 2 of 2 profiles.
    Reaches 2000 dbar in 2 of 2 profiles.

    To reach depth: at least 530.55 g, in "amazon-plume" (46.15 g to spare)
    To surface: at most 620.33 g, in "plume-top" (43.63 g to spare)

    Battery: 309 cycles of 12.79 kJ in the costliest profile, "amazon-plume"
             309 cycles of 12.78 kJ if it meets them all equally often

    """
  top = "plume-top,0,28.9,31.50\nplume-top,15,28.6,33.80\n"
  rows = (rows_of("equator") + top + rows_of("amazon-plume")).lines().map(row => "1,{row},2\n")
  float = nudged_float(base_j_per_cm3: 7.96, park_hours: 228.2, volume_cm3: 25000.1)
  csv = "qc,profile,pressure_dbar,temperature_c,salinity_psu,qc\n{rows.join("")}"
  with_tool(() => {
    expect run_tool(json.encode(float), csv) == CommandResult { stdout: expected }
  })
}

test "a needed column that appears twice is refused by name" with scenarios {
  rows = rows_of("equator").replace("\n", ",35.00\n")
  csv = "profile,pressure_dbar,temperature_c,salinity_psu,salinity_psu\n{rows}"
  with_tool(() => {
    expect run_tool(example_json, csv) == refused("given.csv: two columns are named salinity_psu")
  })
}

test "a misspelled field, or a weight that's finer than 0.01 g, is refused" with scenarios {
  misspelled = example_json.replace(`"weights"`, `"weight_density": 11.3, "weights"`)
  too_fine = example_json.replace(`"grams": 28.35`, `"grams": 28.355`)
  with_tool(() => {
    expect run_tool(misspelled) == refused(
      `given.json: line 20: the name at column 3 isn't allowed here. Did you mean weight_density_g_per_cm3?`
    )
    expect run_tool(too_fine)
      == refused(`given.json: "weights[2].grams": must have at most 2 digits after the point`)
  })
}

test "one empty cell in a needed column refuses the whole file" with scenarios {
  csv = csv_of([rows_of("equator").replace(",13.5,35.35", ",13.5,")])
  with_tool(() => {
    expect run_tool(example_json, csv)
      == refused("given.csv: salinity_psu: is empty, but must be a number, on line 4")
  })
}

test "bad input is refused with its file's name" with scenarios {
  with_tool(() => {
    expect run_command("x drift.csv") == refused(`"x": no such file or folder`)
    expect run_command("float.json x") == refused(`"x": no such file or folder`)
    expect run_tool(example_json.replace(`"efficiency": 0.4`, `"efficiency": 40`))
      == refused(`given.json: "pump.efficiency": must be 0.001 to 1`)
    expect run_tool(example_json.replace(`"target_dbar": 2000`, `"target_dbar": 2500`))
      == refused(`given.csv: profile "labrador-sea" ends at 2000 dbar, above the target`)
    expect run_command("float.json -", input: "") == refused("-: there are no profiles")
    write_file("latin.csv", [u8(0xe9)])
    expect run_command("float.json latin.csv") == refused("latin.csv: it isn't UTF-8")
    expect run_command("float.json").exit_code == 2
  })
}

// Both versions have the plume, but the new one's first bytes are a whole drift without it.
test "profiles that are rewritten while they're read aren't mixed" with scenarios {
  plume = rows_of("amazon-plume").trim_suffix("\n")
  longer = example_csv.replace("amazon-plume", "salty-tropic").replace("31.50", "35.50") + plume
  operation = each(1..=12)
  with_tool(() => {
    (outcome, rewrite) = sim.pause_at_file_operation(
      operation,
      1m,
      () => run_command("float.json drift.csv"),
      _ => write_file("drift.csv", longer),
    )

    if operation == 12 { expect rewrite is none }  // So no operation was left out.
    expect outcome == CommandResult { stdout: example_report }
      or outcome == run_command("float.json drift.csv")
      or outcome == refused(`"drift.csv": it has changed since it was read`)
  })
}

test "damaged profiles are refused or flown, and never crash" (position: u16, new_byte: u8?) {
  var bytes = copy example_csv.bytes, float = example_float()
  index = Int(position) % bytes.size
  if new_byte is some(byte) { bytes[index] = byte } else { bytes.truncate(index) }
  float.mission.target_dbar = 20

  drift = parse_bytes(bytes.utf8_lossy(), float.mission.target_dbar) catch _ { return }
  chosen = plan.recommend(float, drift) catch _ { return }
  expect report.summary(float, drift, chosen).starts_with("Ballast: ")
}

// --- Writing the output ---

test "a profile's name can't control the terminal" with scenarios {
  with_tool(() => {
    escape = "{Char(u8(27))}"
    outcome = run_tool(example_json, example_csv.replace("amazon", escape))
    expect outcome.exit_code == 0 and not outcome.stdout.contains(escape)
  })
}

test "a reader that goes away ends the tool with 141" with scenarios {
  with_tool(() => {
    process = start_command("float.json drift.csv")
    process.close_output()
    expect process.wait_for_exit(1m) == 141
  })
}
