import ./design { Design, Grams }
import ./fixtures { example_drift, example_float, water }
import ./plain
import ./profiles { Profile }

// A rigid 25-litre hull, in water whose density was published with the equation of state: 1.027675
// g/cm³ at the surface, and 0.000463 more at 100 dbar. The figures below were worked out by hand.
fn rigid_float() -> Design {
  var float = example_float()
  (float.hull.shrinkage_per_c, float.hull.shrinkage_per_dbar) = (0.0, 0.0)
  float.mission.target_dbar = 100
  float
}

fn uniform_water() -> Profile {
  water("uniform", [(0.0, 4.9988, 35.0), (100.0, 4.9988, 35.0)])
}

fn fly_rigid(ballast: Grams) -> Dive { plain.fly(rigid_float(), uniform_water(), ballast) }

test "a whole cycle matches a calculation by hand" {
  dive = fly_rigid(600)
  expect dive.surfaces and dive.deepest_dbar == 100

  // 25,850 g is neutral with 25,142.5 cm³ at 100 dbar, and 9 cm/s takes 12.39 cm³ more or less.
  expect F64(dive.parked_oil_cm3).is_near(142.5, 0.1)
  expect F64(dive.least_oil_cm3).is_near(130.1, 0.1)
  expect dive.final_oil_cm3 == 400.0

  // 101 steps of 0.992 m, at 0.09 m/s.
  expect dive.descent_s.is_near(1113.3, 0.5) and dive.ascent_s.is_near(1113.3, 0.5)

  // 269.9 cm³ at 8 J. Of that, 24.8 cm³ is against 100 dbar and 11.3 against about 50, at 40%.
  expect dive.pump_j.is_near(2159.2 + 62.0 + 14.0, 1.0)
  expect (dive.cycle_j - dive.pump_j).is_near(0.15 * (2226.6 + 1079.6) + 1641.6 + 1800.0, 1.0)
}

test "a gram decides whether the float surfaces" {
  // A full float displaces 26,102.96 g, which leaves 812.96 g for ballast after the reserve.
  expect fly_rigid(812.5).surfaces
  expect not fly_rigid(813.5).surfaces
}

test "a light float stops where the water is as dense as it is" {
  // An empty float displaces 25,702.16 g at the surface and 0.116 g more for each decibar, and it
  // takes 0.16 g to keep moving.
  expect fly_rigid(458.17).deepest_dbar == 50
  expect fly_rigid(450).deepest_dbar == 0 and fly_rigid(450).descent_s == 0.0
}

test "a thin layer of light water traps a float that could float above it" {
  lens = water("lens", [
    (0.0, 5.0, 35.0),
    (49.0, 5.0, 35.0),
    (50.0, 5.0, 20.0),
    (51.0, 5.0, 35.0),
    (100.0, 5.0, 35.0),
  ])
  expect not plain.fly(rigid_float(), lens, 600).surfaces
}

test "weights outside the hull displace water" {
  var float = rigid_float()
  float.weight_density_g_per_cm3 = 11.34

  // Lead loses 9.06% of its weight in this water, so the limit rises from 812.96 g to 893.98 g.
  expect plain.fly(float, uniform_water(), 893.5).surfaces
  expect not plain.fly(float, uniform_water(), 894.5).surfaces
}
