// Floats and water for the tests of several modules.
import ./design { Design }
import ./profiles { Profile, Sample }

pub const example_json: Str = embed "../examples/float.json"
pub const example_csv: Str = embed "../examples/drift.csv"

pub fn example_float() -> Design { design.parse(example_json) }

pub fn example_drift() -> List<Profile> { profiles.parse(example_csv, 2000) }

// Each sample is a pressure, a temperature and a salinity.
pub fn water(name: Str, samples: [(F64, F64, F64)]) -> Profile {
  Profile {
    name,
    samples: samples.map(((dbar, celsius, salinity)) => Sample { dbar, celsius, salinity }),
  }
}
