// The plain version of a dive, which the lanes are tested against. It flies one float in F64, works
// in grams of force, and shares no code with the program.
import ./design { Design, Grams }
import ./dive { Dive }
import ./plain_seawater
import ./profiles { Profile, Sample }

const gravity = 980.665  // cm/s²
const stall_speed = 1.0  // cm/s

// The float at one pressure.
data Place {
  density: F64,           // g/cm³
  lift_without_oil: F64,  // g
  drag: F64,              // g, at a speed of 1 cm/s
}

// The surface has the lightest water that was sampled at 0 dbar or less.
pub fn from_surface(profile: Profile) -> Profile {
  surface = profile.samples.filter(sample => sample.dbar <= 0.0)
  lightest = surface.min_by(sample => plain_seawater.density(sample.celsius, sample.salinity, 0.0))
    else return profile
  below = profile.samples.filter(sample => sample.dbar > 0.0)
  Profile { ..profile, samples: [Sample { ..lightest, dbar: 0.0 }] + below }
}

fn place_at(float: Design, profile: Profile, ballast: Grams, dbar: Int) -> Place {
  pressure = F64(dbar)
  below = profile.samples.first_where(sample => sample.dbar >= pressure) else panic("too shallow")
  above = profile.samples.last_where(sample => sample.dbar < pressure) else below
  share = if above.dbar < below.dbar {
    (pressure - above.dbar) / (below.dbar - above.dbar)
  } else {
    0.0
  }

  celsius = above.celsius + share * (below.celsius - above.celsius)
  salinity = above.salinity + share * (below.salinity - above.salinity)
  density = plain_seawater.density(celsius, salinity, pressure)

  hull = float.hull
  shrinkage = hull.shrinkage_per_c * (hull.reference_temperature_c - celsius)
    + hull.shrinkage_per_dbar * pressure
  var volume = hull.volume_cm3 * (1.0 - shrinkage)
  if ballast > 0 and float.weight_density_g_per_cm3 is some(weight_density) {
    volume += F64(ballast) / weight_density
  }

  Place {
    density,
    lift_without_oil: density * volume - F64(float.mass_g) - F64(ballast),
    drag: 0.5 * density * hull.drag_area_cm2 / gravity,
  }
}

fn Place.lift(self, oil: F64) -> F64 { @lift_without_oil + @density * oil }

fn Place.oil_for_lift(self, lift: F64) -> F64 { (lift - @lift_without_oil) / @density }

fn Place.drag_at(self, speed: F64) -> F64 { @drag * speed * speed }

// The time to cross the decibar above here, at the speed at which drag balances the force.
fn Place.crossing_time(self, force: F64) -> F64 {
  height = 100_000.0 / (@density * gravity)  // A decibar is 100,000 dyn/cm².
  height / (force / @drag).sqrt()
}

fn pump_cost(float: Design, cm3: F64, dbar: Int) -> F64 {
  work = (cm3 * 1e-6) * (F64(dbar) * 1e4)  // m³ times pascals
  cm3 * float.pump.base_j_per_cm3 + work / float.pump.efficiency
}

// The target, or for a short profile its deepest sample rounded down, and at least 0.
pub fn target_in(float: Design, profile: Profile) -> Int {
  var dbar = float.mission.target_dbar
  while dbar > 0 and profile.samples.all(sample => sample.dbar < F64(dbar)) { dbar -= 1 }
  dbar
}

// Whether the float can rise from where it would stop if its mass were larger by its reserve.
pub fn is_safe(float: Design, sampled: Profile, ballast: Grams) -> Bool {
  profile = from_surface(sampled)
  (empty, full) = (F64(float.bladder.min_cm3), F64(float.bladder.max_cm3))
  reserve = float.mission.reserve_lift_g
  var deepest = 0
  for dbar in 0..=target_in(float, profile) {
    here = place_at(float, profile, ballast, dbar)
    if reserve - here.lift(empty) < here.drag_at(stall_speed) { break }
    deepest = dbar
  }

  for dbar in 0..=deepest {
    here = place_at(float, profile, ballast, dbar)
    if here.lift(full) < max(here.drag_at(stall_speed), reserve) { return false }
  }

  true
}

// A float on its way down.
data Sinking { oil: F64, deepest: Int = 0, seconds: F64 = 0.0 }

// The valve lets out just enough oil to keep the float at its speed.
fn Sinking.descend(edit self, float: Design, profile: Profile, ballast: Grams, from: Int, to: Int) {
  (empty, speed) = (F64(float.bladder.min_cm3), float.mission.speed_m_per_s * 100.0)
  for dbar in from..=to {
    here = place_at(float, profile, ballast, dbar)
    @oil = here.oil_for_lift(-here.drag_at(speed)).clamp(empty, @oil)
    if -here.lift(empty) < here.drag_at(stall_speed) { break }
    if dbar > 0 { @seconds += here.crossing_time(-here.lift(@oil)) }
    @deepest = dbar
  }
}

// A deep cycle.
pub fn fly(float: Design, sampled: Profile, ballast: Grams) -> Dive {
  profile = from_surface(sampled)
  (full, speed) = (F64(float.bladder.max_cm3), float.mission.speed_m_per_s * 100.0)
  target = float.mission.target_dbar
  park = float.mission.park_dbar else target

  // Descent.
  var down = Sinking { oil: full }
  down.descend(float, profile, ballast, 0, park)
  (first_oil, parked_dbar) = (down.oil, down.deepest)

  // Parking. The pump makes the float neutral.
  parked_oil =
    place_at(float, profile, ballast, parked_dbar).oil_for_lift(0.0).clamp(first_oil, full)
  var pump_j = pump_cost(float, parked_oil - first_oil, parked_dbar)

  // The second descent.
  down.oil = parked_oil
  if parked_dbar == park and target > park {
    down.descend(float, profile, ballast, park + 1, target)
  }

  (deepest, descent_s) = (down.deepest, down.seconds)

  // Ascent. The pump adds just enough oil to keep the float at its speed.
  var oil = down.oil, surfaces = true, ascent_s = 0.0
  for dbar in reverse 0..deepest + 1 {
    here = place_at(float, profile, ballast, dbar)
    before = oil
    oil = here.oil_for_lift(here.drag_at(speed)).clamp(oil, full)
    pump_j += pump_cost(float, oil - before, dbar)
    if here.lift(full) < max(here.drag_at(stall_speed), float.mission.reserve_lift_g) {
      surfaces = false
      break
    }

    if dbar > 0 { ascent_s += here.crossing_time(here.lift(oil)) }
  }

  // Transmission. A full bladder holds the antenna out of the water.
  var transmit_s = 0.0
  if surfaces {
    pump_j += pump_cost(float, full - oil, 0)
    oil = full
    transmit_s = float.mission.transmit_minutes * 60.0
  }

  pump_s = ((parked_oil - first_oil) + (oil - down.oil)) / float.pump.flow_cm3_per_s
  Dive {
    parked_dbar,
    deepest_dbar: deepest,
    surfaces,
    is_safe: is_safe(float, profile, ballast),
    least_oil_cm3: F32(min(first_oil, down.oil)),
    parked_oil_cm3: F32(parked_oil),
    final_oil_cm3: F32(oil),
    descent_s,
    ascent_s,
    pump_j,
    cycle_j: pump_j
      + float.power.moving_w * (descent_s + ascent_s + pump_s)
      + float.power.parked_w * float.mission.park_hours * 3600.0
      + float.power.transmitting_w * transmit_s,
  }
}

// A shallow cycle is one with the parking depth as its target.
pub fn fly_shallow(given: Design, sampled: Profile, ballast: Grams) -> Dive {
  var float = copy given
  float.mission.deep_every = none
  float.mission.park_dbar = none
  float.mission.target_dbar = given.mission.park_dbar else given.mission.target_dbar
  fly(float, sampled, ballast)
}

// Pays for one cycle after another until it can't, and returns how many there were and how many
// were deep. `cost` is told whether the next is deep.
pub fn life(float: Design, cost: fn(Bool) -> F64) -> (Int, Int) {
  var left_j = float.power.battery_wh * 3600.0, count = 0, deep_count = 0
  loop {
    is_deep = count % (float.mission.deep_every else 1) == 0
    left_j -= cost(is_deep)
    if left_j < 0.0 { return (count, deep_count) }
    count += 1
    if is_deep { deep_count += 1 }
  }
}

// The least lift that a full bladder gives, in grams, from where the float stops up to the surface.
pub fn least_lift(float: Design, sampled: Profile, ballast: Grams) -> F64 {
  profile = from_surface(sampled)
  full = F64(float.bladder.max_cm3)
  var down = Sinking { oil: full }
  down.descend(float, profile, ballast, 0, target_in(float, profile))
  lifts =
    List.filled_by(down.deepest + 1, dbar => place_at(float, profile, ballast, dbar).lift(full))
  lifts.min() else panic("there's a surface")
}

// How far a lane may be from this version, in grams of ballast or cm³ of oil: 0.01, and a millionth
// of the ballast and the bladder, since an F32 has seven digits.
pub fn tolerance(float: Design, ballast: Grams) -> Grams {
  scale = F64(ballast).abs() + F64(float.bladder.max_cm3)
  0.01 + (Grams.from_float(scale * 1e-6, :half_even) else panic("too heavy"))
}
