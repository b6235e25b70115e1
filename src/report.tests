import random
import ./design { Grams, Weight }
import ./fixtures { any_drift, any_float, grams, grams_in, words_after }
import ./limits
import ./plain

fn whole(word: Str) -> Int {
  word.replace(",", "").to_int() else panic("not a whole number")
}

// The proofs end at the Plan. This reads the printed figures back, and flies what they say to fit.
test "what's printed holds in the plain version" (seed: u64) {
  var rng = random.new(seed), float = any_float(edit rng, 25)
  (target, volume) = (float.mission.target_dbar, float.hull.volume_cm3)
  drift = any_drift(edit rng, rng.between(1, 5), target)
  float.mass_g = grams(volume * (1.0 + 0.015 * rng.float()))
  float.weights =
    [0.01, 0.003, 0.0005].map(share => Weight { grams: grams(volume * share), count: rng.below(5) })
  chosen = plan.recommend(float, :loose(drift)) catch _ { return }
  text = summary(float, :loose(drift), chosen)

  ballast = grams_in((try words_after(text, "Ballast:"))[0])
  var fitted: Grams = 0
  for line in text.lines() {
    if line.words().list() is [count, "x", each, "g"] {
      expect float.weights.any(
        weight => weight.grams == grams_in(each) and weight.count >= whole(count)
      )
      fitted += grams_in(each) * whole(count)
    }
  }

  expect fitted == ballast

  slack = plain.tolerance(float, ballast)
  light = drift.map(profile => plain.fly(float, profile, ballast - slack))
  heavy = drift.map(profile => plain.fly(float, profile, ballast + slack))
  expect light.all(flown => flown.surfaces and flown.is_safe)
  expect light.count(flown => flown.deepest_dbar == target)
    <= whole((try words_after(text, "Reaches {target} dbar in"))[0])
    <= heavy.count(flown => flown.deepest_dbar == target)

  shortfall = words_after(text, "SHORTFALL:").map(words => whole(words[0])) else 0
  expect light.any(flown => flown.deepest_dbar <= target - shortfall)
  expect heavy.all(flown => flown.deepest_dbar >= target - shortfall)

  (cycles, battery_j) =
    (F64(whole((try words_after(text, "Battery:"))[0])), float.power.battery_wh * 3600.0)
  for i in 0..drift.size {
    expect cycles * min(light[i].cycle_j, heavy[i].cycle_j) * 0.999 <= battery_j
  }

  if heavy.all(flown => flown.surfaces) {
    expect (light + heavy).any(flown => (cycles + 1.0) * flown.cycle_j * 1.001 > battery_j)
  }
}

// Whether some ballast reaches the target and surfaces everywhere, with this much more oil.
fn can_do_both(given: Design, drift: Drift, more_cm3: F64) -> Bool {
  var float = copy given
  float.bladder.max_cm3 += F32(max(more_cm3, 0.0))
  found = limits.find(float, drift)
  found.lightest.grams <= found.heaviest.grams
}

test "a bladder that's larger by the lift that it lacks is just enough" (seed: u64) {
  var rng = random.new(seed), float = any_float(edit rng, 60)
  var casts = any_drift(edit rng, rng.between(1, 40), float.mission.target_dbar)
  if rng.chance(0.5) { fixtures.cut_some_short(edit rng, edit casts) }
  drift = Drift.loose(casts)
  float.mass_g = grams(float.hull.volume_cm3 * 0.99)
  float.bladder.max_cm3 =
    float.bladder.min_cm3 + F32(float.hull.volume_cm3 * 0.004 * rng.float()) + 0.1
  chosen = plan.recommend(float, drift) catch _ { return }
  words = words_after(summary(float, drift, chosen), "No ballast can do both,")
  expect (words is none) == can_do_both(float, drift, 0.0)

  // A gram of this water takes up 0.96 to 0.99 cm³.
  lacking = F64(grams_in((words else return)[5]))
  slack = F64(plain.tolerance(float, chosen.limits.lightest.grams))
  expect can_do_both(float, drift, 0.99 * lacking + slack)
  expect not can_do_both(float, drift, 0.96 * lacking - slack)
}
