import ./fixtures { example_drift, example_float }
import ./plan

fn lacking_for_target(float: Design, drift: Drift) -> Grams {
  lacking(float, drift, plan.recommend(float, drift).limits.lightest.grams)
}

// No bladder could lift the float from the fresh water. With 10 g more the brine still holds it up,
// and with 60 g it doesn't.
test "a short profile's water only adds to the lacking lift if the heavier float gets down to it" {
  var float = example_float()
  float.bladder.max_cm3 = 250.0
  (reserve_g, sinks) = each((10.0, false), (60.0, true))
  float.mission.reserve_lift_g = reserve_g
  lid = fixtures.water("lid", [(0.0, 0.0, 42.0), (10.0, 0.0, 42.0), (20.0, 0.0, 0.0)])
  (without, both) = (Drift.loose(example_drift()), Drift.loose([lid] + example_drift()))
  usual = lacking_for_target(float, without)
  with_lid = lacking_for_target(float, both)
  expect if sinks { with_lid > usual + 500 } else { with_lid == usual }
}
