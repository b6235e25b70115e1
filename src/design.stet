// What the engineer supplies about a float, as it's written in FLOAT.json. The ranges are far wider
// than any real float needs. They catch wrong units, and keep every dive's arithmetic finite.
import json { Json }
import ./seawater { Celsius }

// Ballast is counted in hundredths of a gram, so that weights add up exactly.
pub type Grams = Decimal(2)

// Within the ranges of a Design, this much ballast sinks any float for good, and taking this much
// away leaves any float on the surface.
pub const decisive: Grams = 10_000_000

// A negative ballast is mass that's taken out of the hull.
pub type Ballast = Grams where -decisive <= it <= decisive

pub type Mass = Grams where 0.01 <= it <= 1_000_000, "must be 0.01 to 1000000"
pub type Dbar = Int where 1 <= it <= seawater.max_dbar
pub type Period = Int where 1 <= it <= 1000
pub type Count = Int where 0 <= it <= 1_000_000

type Amount = F64 where 0.0 <= it <= 1e6, "must be 0 to 1000000"
type Positive = F64 where 0.001 <= it <= 1e6, "must be 0.001 to 1000000"
type PerDegree = F64 where 0.0 <= it <= 1e-3, "must be 0 to 0.001"
type PerDbar = F64 where 0.0 <= it <= 5e-5, "must be 0 to 0.00005"
type Efficiency = F64 where 0.001 <= it <= 1.0, "must be 0.001 to 1"
type Speed = F64 where 0.02 <= it <= 2.0, "must be 0.02 to 2"
type Density = F64 where 2.0 <= it <= 25.0, "must be 2 to 25"

// The lanes hold oil as an F32, so the bladder's limits are read as that, and are met exactly.
pub type Oil = F32 where 0.0 <= it <= 1e6, "must be 0 to 1000000"

pub data Design {
  mass_g: Mass,  // with its oil, and without ballast
  hull: Hull,
  bladder: Bladder,
  pump: Pump,
  power: Power,
  mission: Mission,
  weights: List<Weight>,
  // Given only if the weights go outside the hull, where they displace water.
  weight_density_g_per_cm3: Density? = none,
}

pub data Hull {
  volume_cm3: Positive,  // at the surface and the reference temperature, without the bladder's oil
  reference_temperature_c: Celsius,
  shrinkage_per_c: PerDegree,  // the fraction of its volume that's lost for each degree colder
  shrinkage_per_dbar: PerDbar,
  drag_area_cm2: Positive,  // the frontal area times the drag coefficient
}

pub data Bladder { min_cm3: Oil, max_cm3: Oil }
  where min_cm3 < max_cm3, "min_cm3 must be less than max_cm3"

pub data Pump {
  flow_cm3_per_s: Positive,
  base_j_per_cm3: Amount,  // what it costs to pump against no pressure
  efficiency: Efficiency,  // the share of the remaining energy that works against the pressure
}

pub data Power {
  battery_wh: Positive,
  moving_w: Amount,
  parked_w: Amount,
  transmitting_w: Positive,
}

pub data Mission {
  target_dbar: Dbar,
  speed_m_per_s: Speed,
  park_hours: Amount,
  transmit_minutes: Positive,
  reserve_lift_g: Amount,  // what a full bladder must have to spare, all the way up
  park_dbar: Dbar? = none,
  deep_every: Period? = none,
}
  where (park_dbar else target_dbar) <= target_dbar, "park_dbar must be 1 to target_dbar",
    deep_every is none or park_dbar is not none, "deep_every needs park_dbar"

// Where the float parks, unless it stops on the way.
pub fn Mission.parking_dbar(self) -> Dbar { @park_dbar else @target_dbar }

// The cycles from one deep one to the next.
pub fn Mission.period(self) -> Period { @deep_every else 1 }

pub data Weight { grams: Mass, count: Count }

pub Design is Json
pub Mission is Json { null_is_none = false }

// An unknown field is refused, since a misspelled one could leave the float with the wrong ballast.
pub fn parse(source: [u8]) -> Design {
  json.decode_strict<Design>(source, accepts_non_finite: false)
}
