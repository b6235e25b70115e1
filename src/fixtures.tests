// Floats and water for the tests of several modules.
import random
import ./column { Level, Table }
import ./design { Design, Grams }
import ./drift { Drift }
import ./profiles { Profile, Sample }
import ./samples { Samples }

pub const example_json: Str = embed "../examples/float.json"
pub const example_csv: Str = embed "../examples/drift.csv"
pub const csv_header = "profile,pressure_dbar,temperature_c,salinity_psu\n"

pub fn example_float() -> Design { design.parse(example_json) }

pub fn example_drift() -> List<Profile> { profiles.parse(example_csv, 2000) }

// The example's float, parked at 1000 dbar, with 3,600 J in its battery.
pub fn going_deep_every(period: design.Period) -> Design {
  var float = example_float()
  float.power.battery_wh = 1.0
  float.mission.park_dbar = 1000
  float.mission.deep_every = period
  float
}

// Each sample is a pressure, a temperature and a salinity.
pub fn water(name: Str, samples: [(F64, F64, F64)]) -> Profile {
  Profile {
    name,
    samples: samples.map(((dbar, celsius, salinity)) => Sample { dbar, celsius, salinity }),
  }
}

pub fn list_of(samples: Samples) -> List<Sample> {
  List.filled_by(samples.count, i => Sample {
    dbar: samples.dbar[i],
    celsius: samples.celsius[i],
    salinity: samples.salinity[i],
  })
}

pub fn tabulate(float: Design, group: [Profile]) -> List<Level> {
  var table = Table.new(float)
  drift = Drift.loose(group)
  table.fill(float, drift, drift.indexes())
  table.levels()
}

fn uniform(edit rng: random.Rng, low: F64, high: F64) -> F64 { low + (high - low) * rng.float() }

pub fn grams(value: F64) -> Grams { Grams.from_float(value, :half_even) else panic("too heavy") }

// The words of the line that has this start, after it.
pub fn words_after(text: Str, start: Str) -> List<Str>? {
  line = try text.lines().first_where(line => line.starts_with(start))
  line.trim_prefix(start).words().list()
}

pub fn grams_in(word: Str) -> Grams { Grams.read(word) else panic("not a mass") }

// A float of 1 to 900 litres that needs a ballast of about 2% of its mass. Its hull may be stiffer
// or softer than water, and its bladder may be too small for the dive.
pub fn any_float(edit rng: random.Rng, max_dbar: design.Dbar) -> Design {
  var float = example_float()
  volume = rng.choice([1e3, 2.5e4, 2.5e4, 9e5]) else panic("there are choices")
  float.hull.volume_cm3 = volume
  float.mass_g = grams(volume * uniform(edit rng, 1.0, 1.03))
  float.hull.shrinkage_per_c = uniform(edit rng, 0.0, 2e-4)
  float.hull.shrinkage_per_dbar = uniform(edit rng, 0.0, if rng.chance(0.3) { 5e-5 } else { 4e-6 })
  float.hull.drag_area_cm2 = uniform(edit rng, 0.1, 0.5) * volume.pow(2.0 / 3.0)
  empty = volume * uniform(edit rng, 0.0, 0.002)
  float.bladder = design.Bladder {
    min_cm3: F32(empty),
    max_cm3: F32(empty + volume * uniform(edit rng, 0.001, 0.03)),
  }

  float.mission.target_dbar = rng.between(1, max_dbar)
  float.mission.speed_m_per_s = uniform(edit rng, 0.02, 0.3)
  float.mission.reserve_lift_g = if rng.chance(0.3) {
    0.0
  } else {
    volume * uniform(edit rng, 0.0, 0.002)
  }

  if rng.chance(0.5) {
    float.weight_density_g_per_cm3 = uniform(edit rng, 2.0, 20.0)
  }

  float
}

// One with a reserve, whose bladder is often too small for the dive or for its soft hull. Its
// weights can make any ballast, to a 200,000th of its mass.
pub fn any_marginal_float(edit rng: random.Rng, max_dbar: design.Dbar) -> Design {
  var float = any_float(edit rng, max_dbar)
  volume = float.hull.volume_cm3
  float.mass_g = grams(volume * uniform(edit rng, 1.0, 1.02))
  if rng.chance(0.7) {
    float.hull.shrinkage_per_dbar = uniform(edit rng, 1e-5, 5e-5)
  }

  float.bladder.max_cm3 = float.bladder.min_cm3 + F32(volume * uniform(edit rng, 0.0005, 0.004))
  float.mission.reserve_lift_g = volume * uniform(edit rng, 0.0, 0.001)
  float.weights = [design.Weight { grams: grams(0.01 + volume * 5e-6), count: 20_000 }]
  float
}

// A mission can't park below its target, so that's raised along with it.
pub fn set_target(edit float: Design, target: design.Dbar) {
  float.mission.park_dbar = float.mission.park_dbar.map(dbar => min(dbar, target))
  float.mission.target_dbar = target
}

// Mostly gives the mission a depth to park at, which is often the least or one of the greatest.
pub fn park_anywhere(edit rng: random.Rng, edit float: Design) {
  if rng.chance(0.3) { return }
  target = float.mission.target_dbar
  float.mission.park_dbar = if rng.chance(0.7) {
    rng.between(1, target)
  } else {
    rng.choice([1, max(target - 1, 1), target]) else panic("there are choices")
  }
}

// Water that wanders, so it often has light layers below heavy ones.
pub fn any_profile(edit rng: random.Rng, name: Str, target: design.Dbar) -> Profile {
  var dbar = uniform(edit rng, -1.0, 10.0), samples = List<(F64, F64, F64)>()
  var celsius = uniform(edit rng, 0.0, 25.0), salinity = uniform(edit rng, 33.0, 36.0)
  loop {
    samples.push((dbar, celsius, salinity))
    if dbar >= F64(target) { return water(name, samples) }
    dbar += uniform(edit rng, 0.1, if rng.chance(0.5) { 3.0 } else { 1.0 + F64(target) / 5.0 })
    celsius = (celsius + uniform(edit rng, -2.0, 1.0)).clamp(-2.0, 35.0)
    salinity = (salinity + uniform(edit rng, -0.5, 0.7)).clamp(0.0, 42.0)
  }
}

pub fn any_drift(edit rng: random.Rng, count: Size, target: design.Dbar) -> List<Profile> {
  var drift = List<Profile>()
  for i in 0..count { drift.push(any_profile(edit rng, "p{i}", target)) }
  drift
}

// The same with its changes scaled down, often so far that a soft hull outweighs them.
pub fn any_calm_drift(edit rng: random.Rng, count: Size, target: design.Dbar) -> List<Profile> {
  var drift = any_drift(edit rng, count, target)
  scale = rng.float().powi(3)
  for edit profile in drift {
    for edit sample in profile.samples {
      sample.celsius = 10.0 + scale * (sample.celsius - 10.0)
      sample.salinity = 35.0 + scale * (sample.salinity - 35.0)
    }
  }

  drift
}

// Ends the cast early. It may be left with one sample, or with none below the surface.
pub fn cut_short(edit rng: random.Rng, edit profile: Profile) {
  profile.samples.truncate(rng.between(1, max(profile.samples.size - 1, 1)))
  if rng.chance(0.8) { return }
  profile.samples.truncate(3)
  for i, edit sample in profile.samples { sample.dbar = 1.5 * F64(i) - 3.0 }
}

// Cuts about half of the casts short, but never all of them.
pub fn cut_some_short(edit rng: random.Rng, edit drift: [Profile]) {
  spared = rng.below(drift.size)
  for i, edit profile in drift {
    if i != spared and rng.chance(0.5) { cut_short(edit rng, edit profile) }
  }
}

// Water that changes slowly, as the real sea does, in a mix of long, short and tiny segments.
pub fn any_smooth_profile(edit rng: random.Rng, name: Str, target: design.Dbar) -> Profile {
  var dbar = uniform(edit rng, -5.0, 10.0).round(), samples = List<(F64, F64, F64)>()
  var celsius = uniform(edit rng, -3.0, 40.0)
  var salinity = uniform(edit rng, -2.0, 44.0).clamp(0.0, 42.0)
  (longest, roughness) =
    (F64(target) * uniform(edit rng, 0.01, 0.4), 10.0.pow(uniform(edit rng, -2.5, 0.7)))
  loop {
    samples.push((dbar, celsius, salinity))
    if dbar >= F64(target) and rng.chance(0.7) or dbar == 12_000.0 { return water(name, samples) }
    gap = rng.choice([1e-9, 0.3, 2.0, longest, longest]) else panic("there are choices")
    dbar =
      min(dbar + gap * if rng.chance(0.3) { 1.0 } else { uniform(edit rng, 0.5, 1.5) }, 12_000.0)
    celsius = (celsius + roughness * uniform(edit rng, -1.0, 0.7)).clamp(-3.0, 40.0)
    salinity = (salinity + roughness * uniform(edit rng, -0.2, 0.2)).clamp(0.0, 42.0)
  }
}
