import random
import ./fixtures { any_drift, example_float }
import ./plan { Plan }

test "each profile of several batches gets its own dive, with or without the details" {
  var rng = random.new(1), float = example_float()
  float.mission.target_dbar = 20
  if each(false, true) { float.mission.park_dbar = 8 }
  float.mass_g = 25_000
  var drift = any_drift(edit rng, 40, 20)
  drift[3] = fixtures.water("sparse", [(0.0, 9.0, 35.0), (20.0, 8.0, 35.0)])
  chosen = plan.recommend(float, :loose(drift), with_details: true)
  expect plan.recommend(float, :loose(drift)) == Plan { ..chosen, details: [] }
  for i, profile in drift {
    levels = fixtures.tabulate(float, [profile])
    alone = dive.fly(float, levels, [chosen.load.grams; lanes])[0]
    shallow = dive.fly_shallow(float, levels, [chosen.load.grams; lanes])[0]
    expect chosen.dives[i] == outcome_of(i, alone, shallow)
    expect chosen.details[i] == detail_of(alone, window.search_group(float, levels)[0])
  }
}
