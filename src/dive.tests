import random
import ./design { Grams }
import ./fixtures {
  any_drift, any_float, example_drift, example_float, grams, park_anywhere, tabulate, water,
}
import ./forces { controls_of }
import ./plain
import ./probe
import ./profiles { Profile }

// A rigid 25-litre hull, in water whose density was published with the equation of state: 1.027675
// g/cm³ at the surface, and 0.000463 more at 100 dbar. The figures below were worked out by hand.
fn rigid_float() -> Design {
  var float = example_float()
  (float.hull.shrinkage_per_c, float.hull.shrinkage_per_dbar) = (0.0, 0.0)
  float.mission.target_dbar = 100
  float
}

fn uniform_water() -> Profile {
  water("uniform", [(0.0, 4.9988, 35.0), (100.0, 4.9988, 35.0)])
}

// Flies a lane, and compares it with the plain version on the way.
fn fly_one(float: Design, profile: Profile, ballast: Ballast) -> Dive {
  dive = fly(float, tabulate(float, [profile]), [ballast; lanes])[0]
  expect_plain(dive, float, profile, ballast)
  dive
}

fn fly_rigid(ballast: Ballast) -> Dive { fly_one(rigid_float(), uniform_water(), ballast) }

test "a whole cycle matches a calculation by hand" {
  dive = fly_rigid(600)
  expect dive.surfaces and dive.deepest_dbar == 100

  // 25,850 g is neutral with 25,142.5 cm³ at 100 dbar, and 9 cm/s takes 12.39 cm³ more or less.
  expect F64(dive.parked_oil_cm3).is_near(142.5, 0.1)
  expect F64(dive.least_oil_cm3).is_near(130.1, 0.1)
  expect dive.final_oil_cm3 == 400.0

  // 100 steps of 0.992 m, at 0.09 m/s.
  expect dive.descent_s.is_near(1102.3, 0.5) and dive.ascent_s.is_near(1102.3, 0.5)

  // 269.9 cm³ at 8 J. Of that, 24.8 cm³ is against 100 dbar and 11.3 against about 50, at 40%.
  expect dive.pump_j.is_near(2159.2 + 62.0 + 14.0, 1.0)
  expect (dive.cycle_j - dive.pump_j).is_near(0.15 * (2204.6 + 1079.6) + 1641.6 + 1800.0, 1.0)
}

fn parked_at_50() -> Design {
  var float = rigid_float()
  float.mission.park_dbar = 50
  float
}

test "so does a deep cycle that parks halfway" {
  (dive, direct) = (fly_one(parked_at_50(), uniform_water(), 600), fly_rigid(600))
  expect dive.surfaces and dive.parked_dbar == 50 and dive.deepest_dbar == 100
  expect F64(dive.parked_oil_cm3).is_near(148.2, 0.1)
  expect F64(dive.least_oil_cm3).is_near(130.1, 0.1)
  expect dive.descent_s.is_near(1102.3, 0.5) and dive.ascent_s.is_near(1102.3, 0.5)

  // Parking pumps 12.39 cm³ more, at 8 J and against 50 dbar, and that takes 49.6 s.
  expect (dive.pump_j - direct.pump_j).is_near(99.1 + 15.5, 0.1)
  expect (dive.cycle_j - direct.cycle_j).is_near(99.1 + 15.5 + 0.15 * 49.6, 0.1)
}

test "a second descent that gains no depth still empties the bladder" {
  dive = fly_one(parked_at_50(), uniform_water(), 458.17)
  direct = fly_rigid(458.17)
  expect dive.parked_dbar == 50 and dive.deepest_dbar == 50 and dive.parked_oil_cm3 > 10.1

  // So the oil for parking is pumped twice, at 8 J and against 50 dbar.
  expect (dive.pump_j - direct.pump_j).is_near(9.25 * (F64(dive.parked_oil_cm3) - 10.0), 0.001)
}

test "a float that stops above its parking depth has no second descent" {
  var float = rigid_float()
  float.mission.park_dbar = each(51, 99, 100)
  expect fly_one(float, uniform_water(), 458.17) == fly_rigid(458.17)
}

test "a soft hull has its least oil in the first descent" {
  var float = parked_at_50()
  float.hull.shrinkage_per_dbar = 2e-5

  // It's neutral with 153.9 cm³ at the surface, and with 25 less 5.7 cm³ more at 50 dbar.
  dive = fly_one(float, uniform_water(), 600)
  expect F64(dive.least_oil_cm3).is_near(153.9 - 12.39, 0.1)
  expect F64(dive.parked_oil_cm3).is_near(173.2, 0.1)
}

test "a dive to 10 dbar goes 9.92 m each way" {
  var float = rigid_float()
  float.mission.target_dbar = 10
  dive = fly_one(float, uniform_water(), 600)
  expect dive.descent_s.is_near(110.25, 0.05) and dive.ascent_s.is_near(110.25, 0.05)
}

test "a float with very little drag still goes at the mission's speed" {
  var float = rigid_float()
  float.hull.drag_area_cm2 = 0.001
  dive = fly_one(float, uniform_water(), 600)
  expect dive.descent_s.is_near(1102.3, 0.5) and dive.ascent_s.is_near(1102.3, 0.5)
}

// The seconds that it takes to go this deep in `uniform_water`, at the mission's speed.
fn travel_s(float: Design, dbar: Int) -> F64 {
  kg_per_m3 = 1027.675 + 0.00463 * F64(dbar) / 2.0
  F64(dbar) * 1e4 / (kg_per_m3 * 9.80665) / float.mission.speed_m_per_s
}

test "each way takes the depth that's reached over the speed" (seed: u64) {
  var rng = random.new(seed), float = rigid_float()
  float.mission.target_dbar = rng.between(1, 100)
  float.mission.speed_m_per_s = 0.02 + 0.2 * rng.float()
  if rng.chance(0.5) {
    float.hull.drag_area_cm2 = 0.001 * 300_000.0.pow(rng.float())
  }

  // This ballast holds the speed both ways. A lighter one stops short, and holds it on the way up.
  var ballasts: [Ballast; lanes] = [600; lanes]
  if rng.chance(0.5) { ballasts[1] = grams(450.0 + 15.0 * rng.float()) }
  dives = fly(float, tabulate(float, [uniform_water()]), ballasts)
  expected = travel_s(float, float.mission.target_dbar)
  expect dives[0].descent_s.is_near(expected, 0.001 * expected)
  for dive in dives {
    ascent_s = travel_s(float, dive.deepest_dbar)
    expect dive.ascent_s.is_near(ascent_s, 0.001 * ascent_s)
  }
}

test "a gram decides whether the float surfaces" {
  // A full float displaces 26,102.96 g, which leaves 812.96 g for ballast after the reserve.
  expect fly_rigid(812.5).surfaces
  expect not fly_rigid(813.5).surfaces
}

test "a light float stops where the water is as dense as it is" {
  // An empty float displaces 25,702.16 g at the surface and 0.116 g more for each decibar, and it
  // takes 0.16 g to keep moving.
  expect fly_rigid(458.17).deepest_dbar == 50
  expect fly_rigid(450).deepest_dbar == 0 and fly_rigid(450).descent_s == 0.0
}

test "a thin layer of light water traps a float that could float above it" {
  lens = water("lens", [
    (0.0, 5.0, 35.0),
    (49.0, 5.0, 35.0),
    (50.0, 5.0, 20.0),
    (51.0, 5.0, 35.0),
    (100.0, 5.0, 35.0),
  ])
  expect not fly_one(rigid_float(), lens, 600).surfaces
}

test "weights outside the hull displace water" {
  var float = rigid_float()
  float.weight_density_g_per_cm3 = 11.34

  // Lead loses 9.06% of its weight in this water, so the limit rises from 812.96 g to 893.98 g.
  expect fly_one(float, uniform_water(), 893.5).surfaces
  expect not fly_one(float, uniform_water(), 894.5).surfaces
}

// A float that's just stopping may go on a long way with a little more ballast. So a lane is
// compared with plain dives whose ballasts are a tolerance to either side of its own.
fn expect_plain(dive: Dive, float: Design, profile: Profile, ballast: Grams) {
  expect_near(dive, float, ballast, tried => plain.fly(float, profile, tried))
}

fn expect_near(dive: Dive, float: Design, ballast: Grams, fly_plainly: fn(Grams) -> Dive) {
  tolerance = plain.tolerance(float, ballast)
  light = fly_plainly(ballast - tolerance)
  exact = fly_plainly(ballast)
  heavy = fly_plainly(ballast + tolerance)
  expect light.deepest_dbar <= dive.deepest_dbar <= heavy.deepest_dbar
  expect light.parked_dbar <= dive.parked_dbar <= heavy.parked_dbar
  expect dive.surfaces == light.surfaces or dive.surfaces == heavy.surfaces
  expect dive.is_safe == light.is_safe or dive.is_safe == heavy.is_safe

  // The other figures can only be compared with a dive that turned at the same level.
  if light.deepest_dbar != heavy.deepest_dbar or light.surfaces != heavy.surfaces { return }
  for i, figure in oils(dive) { expect figure.is_near(oils(exact)[i], F64(tolerance)) }
  for i, figure in costs(dive) {
    expected = [costs(light)[i], costs(exact)[i], costs(heavy)[i]]
    expect expected.any(cost => cost * 0.999 <= figure)
      and expected.any(cost => figure <= cost * 1.001)
  }
}

fn oils(dive: Dive) -> [F64; 3] {
  [F64(dive.least_oil_cm3), F64(dive.parked_oil_cm3), F64(dive.final_oil_cm3)]
}

fn costs(dive: Dive) -> [F64; 4] { [dive.descent_s, dive.ascent_s, dive.pump_j, dive.cycle_j] }

// Ballasts from too light to sink to too heavy to rise.
fn any_ballasts(edit rng: random.Rng, float: Design, levels: [Level]) -> [Ballast; lanes] {
  var ballasts: [Ballast; lanes] = [0; lanes]
  for k, edit ballast in ballasts {
    oil = F64(float.bladder.max_cm3) * (1.4 * rng.float() - 0.2)
    ballast = grams(oil - F64(levels[0].neutral_oil[k]))
  }

  ballasts
}

// A float, with a profile and a ballast for each lane, and the table of their water.
data Group { float: Design, drift: List<Profile>, levels: List<Level>, ballasts: [Ballast; lanes] }

// The float may park anywhere.
fn any_group(edit rng: random.Rng, take float: Design, is_calm: Bool = false) -> Group {
  park_anywhere(edit rng, edit float)
  drift = if is_calm {
    fixtures.any_calm_drift(edit rng, lanes, float.mission.target_dbar)
  } else {
    any_drift(edit rng, lanes, float.mission.target_dbar)
  }

  levels = tabulate(float, drift)
  ballasts = any_ballasts(edit rng, float, levels)
  Group { float, drift, levels, ballasts }
}

test "every lane matches the plain version" (seed: u64) {
  var rng = random.new(seed)
  Group { float, drift, levels, ballasts } = any_group(edit rng, any_float(edit rng, 120))
  for k, dive in fly(float, levels, ballasts) { expect_plain(dive, float, drift[k], ballasts[k]) }
}

test "so does a shallow cycle, which parks as the deep one does" (seed: u64) {
  var rng = random.new(seed)
  Group { float, drift, levels, ballasts } = any_group(edit rng, any_float(edit rng, 120))
  deep = fly(float, levels, ballasts)
  for k, dive in fly_shallow(float, levels, ballasts) {
    expect_near(dive, float, ballasts[k], tried => plain.fly_shallow(float, drift[k], tried))
    expect dive.deepest_dbar == deep[k].parked_dbar
      and dive.parked_oil_cm3 == deep[k].parked_oil_cm3
    expect dive.surfaces or not deep[k].surfaces
  }
}

// Below this share an F32 is too coarse for a float that coasts, as README.md says.
test "so does any lane whose drag is a five-thousandth of its ballast and bladder" (seed: u64) {
  var rng = random.new(seed), drawn = any_float(edit rng, 120)
  drawn.hull.drag_area_cm2 = 0.1 * 1e7.pow(rng.float())
  drawn.mission.speed_m_per_s = 0.02 * 100.0.pow(rng.float())
  Group { float, drift, levels, ballasts } = any_group(edit rng, drawn)
  for k, dive in fly(float, levels, ballasts) {
    scale = F64(ballasts[k]).abs() + F64(float.bladder.max_cm3)
    if F64(controls_of(float).cruise_oil) >= scale / 5000.0 {
      expect_plain(dive, float, drift[k], ballasts[k])
    }
  }
}

test "the example's dives match the plain version" {
  var float = example_float()
  if each(false, true) { float.mission.park_dbar = 1000 }
  for profile in example_drift() {
    for ballast in [Grams(0), 400, 540, 600, 700, 900] { _ = fly_one(float, profile, ballast) }
  }
}

test "the deepest dive matches the plain version" {
  var float = example_float()
  (float.mission.target_dbar, float.bladder.max_cm3) = (10_000, 1000.0)
  if each(false, true) { float.mission.park_dbar = 1000 }
  trench = water("trench", [(0.0, 28.0, 34.5), (1000.0, 4.0, 34.5), (10_000.0, 2.4, 34.7)])
  dive = fly_one(float, trench, 1000)
  expect dive.deepest_dbar == 10_000 and dive.surfaces
}

test "a lane isn't affected by the others" (seed: u64) {
  var rng = random.new(seed)
  Group { float, drift, levels, ballasts } = any_group(edit rng, any_float(edit rng, 120))
  k = rng.below(lanes)
  alone = fly(float, tabulate(float, [drift[k]]), [ballasts[k]; lanes])[0]
  expect fly(float, levels, ballasts)[k] == alone
}

test "a lane's verdict is that of its whole dive" (seed: u64) {
  var rng = random.new(seed)
  Group { float, levels, ballasts, .. } = any_group(edit rng, any_float(edit rng, 120))
  found = probe.verdicts(float, levels, ballasts, ballasts)
  for k, dive in fly(float, levels, ballasts) {
    expect has(found.reaches, k) == (dive.deepest_dbar == float.mission.target_dbar)
    expect has(found.safe, k) == dive.is_safe
  }
}

test "so is that of a float that's near its limits, and both are the plain version's" (seed: u64) {
  var rng = random.new(seed)
  Group { float, drift, levels, ballasts } =
    any_group(edit rng, fixtures.any_marginal_float(edit rng, 60), is_calm: true)
  found = probe.verdicts(float, levels, ballasts, ballasts)
  for k, dive in fly(float, levels, ballasts) {
    expect has(found.safe, k) == dive.is_safe
    expect_plain(dive, float, drift[k], ballasts[k])
  }
}

fn from_surface(float: Design) -> Start { Start { dbar: 0, oil: [float.bladder.max_cm3; lanes] } }

test "lanes that all get through fly as they would with masks" (seed: u64) {
  var rng = random.new(seed)
  float = any_float(edit rng, 120)
  levels = tabulate(float, any_drift(edit rng, rng.between(1, 2), float.mission.target_dbar))
  controls = controls_of(float)
  loads = Loads.of(controls, [any_ballasts(edit rng, float, levels)[0]; lanes])
  var start = from_surface(float)
  if rng.chance(0.5) {
    (empty, full) = (float.bladder.min_cm3, float.bladder.max_cm3)
    start = Start { dbar: 1, oil: [empty + F32(0.9 * rng.float()) * (full - empty); lanes] }
  }

  descent = descend(controls, levels, loads, start)
  all_pass = descent.levels_passed.all(count => count == levels.size)
  expect descend_freely(controls, levels, loads, start) == if all_pass { descent } else { none }
  if ascend_freely(controls, levels, loads, descent.oil) is some(ascent) {
    expect ascent == ascend(controls, levels, loads, [u32(levels.size - 1); lanes], descent.oil)
  }
}

test "the example's dives need no masks" {
  (float, controls) = (example_float(), controls_of(example_float()))
  (levels, loads) = (tabulate(float, example_drift()), Loads.of(controls, [576.7; lanes]))
  descent =
    descend_freely(controls, levels, loads, from_surface(float)) else panic("a lane stopped")
  expect ascend_freely(controls, levels, loads, descent.oil) is not none
}
