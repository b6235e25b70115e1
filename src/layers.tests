import random
import ./fixtures { any_float, any_profile, any_smooth_profile }
import ./plain_column

// The proofs leave this open, so here the memory is as unhelpful as it can be.
test "a profile's layers don't depend on what was in memory" (filler: Filler, seed: u64) {
  var rng = random.new(seed)
  float = any_float(edit rng, 300)
  target = float.mission.target_dbar
  var profile = if rng.chance(0.5) {
    any_profile(edit rng, "rough", target)
  } else {
    any_smooth_profile(edit rng, "smooth", target)
  }

  if rng.chance(0.3) { fixtures.cut_short(edit rng, edit profile) }

  junk = rng.choice([F64.nan(), F64.infinity(), -1e9, 0.0, 17.0]) else panic("there are choices")
  column = List.filled(rng.below(400), junk)
  samples = Samples { count: rng.below(400), dbar: column, celsius: column, salinity: column }
  var scratch = Scratch { samples, filler }
  var oils = List.filled(strip.size_for(float), F32(junk)), volumes = copy oils
  fill(float, :loose([profile]), 0, target + 1, edit scratch, edit oils, edit volumes)
  for dbar, level in plain_column.tabulate(float, [profile]) {
    expect (oils[dbar], volumes[dbar]) == (level.neutral_oil[0], level.specific_volume[0])
  }
}
