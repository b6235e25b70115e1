// What the claims mean by a dive: one float, in one profile's water, with no lanes and no
// shortcuts. None of this is compiled. It rounds as the lanes do, so that they can be proved to
// match exactly.
//
// The water has a layer for each decibar, from the surface to the target.
import ./design { Ballast, Design }
import ./layers { Layer }

const gravity = 980.665  // cm/s²
const stall_speed = 1.0  // cm/s

// A float with its ballast. Forces are in cm³ of oil away from neutral.
pub spec data Craft {
  empty: F32,
  full: F32,
  stall_oil: F32,   // the force that moves it at 1 cm/s
  cruise_oil: F32,  // and at the mission's speed
  reserve_g: F32,
  grams: F32,
  cm3_per_gram: F32,  // of water that the ballast displaces
}

spec fn drag_oil(float: Design) -> F64 { 0.5 * float.hull.drag_area_cm2 / gravity }

pub spec fn craft(float: Design, ballast: Ballast) -> Craft {
  speed = float.mission.speed_m_per_s * 100.0
  Craft {
    empty: float.bladder.min_cm3,
    full: float.bladder.max_cm3,
    stall_oil: F32(drag_oil(float) * stall_speed * stall_speed),
    cruise_oil: F32(drag_oil(float) * speed * speed),
    reserve_g: F32(float.mission.reserve_lift_g),
    grams: F32(F64(ballast.units) / 100.0),
    cm3_per_gram: if ballast > 0 and float.weight_density_g_per_cm3 is some(density) {
      F32(1.0 / density)
    } else {
      0.0
    },
  }
}

pub spec fn Craft.neutral_oil(self, layer: Layer) -> F32 {
  layer.neutral_oil + @grams * (layer.specific_volume - @cm3_per_gram)
}

// An empty bladder gives it 1 cm/s.
pub spec fn Craft.sinks_through(self, layer: Layer) -> Bool {
  @neutral_oil(layer) - @empty >= @stall_oil
}

// A full bladder gives it both 1 cm/s and the reserve.
pub spec fn Craft.rises_through(self, layer: Layer) -> Bool {
  lift = @full - @neutral_oil(layer)
  lift >= @stall_oil and lift >= @reserve_g * layer.specific_volume
}

// The number of layers that it sinks through, before one stops it.
pub spec fn Craft.passed(self, water: [Layer]) -> Int {
  claim 0 <= result <= water.size
  claim every dbar in 0..result { @sinks_through(water[dbar]) }
  claim result == water.size or not @sinks_through(water[result])

  water.find_where(layer => not @sinks_through(layer)) else water.size
}

pub spec fn Craft.reaches(self, water: [Layer]) -> Bool { @passed(water) == water.size }

pub spec fn Craft.deepest_dbar(self, water: [Layer]) -> Int { max(@passed(water) - 1, 0) }

// It rises through every layer from where it stopped, up to and including the surface.
pub spec fn Craft.surfaces(self, water: [Layer]) -> Bool {
  every dbar, layer in water {
    if dbar <= @deepest_dbar(water) { @rises_through(layer) }
  }
}

// What the ranges of a Design come to.
pub spec fn Craft.is_in_range(self) -> Bool {
  0.0 <= @empty < @full <= 1e6
    and 1e-7 <= @stall_oil <= 1e3
    and @stall_oil <= @cruise_oil <= 1e8
    and 0.0 <= @reserve_g <= 1e6
    and -2e7 <= @grams <= 2e7
    and 0.0 <= @cm3_per_gram <= 0.5
}

pub proof fn craft_is_in_range(float: Design, ballast: Ballast) {
  claim craft(float, ballast).is_in_range()
}

pub proof fn neutral_is_in_range(craft: Craft, layer: Layer) {
  require craft.is_in_range(), layer.is_plausible()

  claim -1e8 <= craft.neutral_oil(layer) <= 1e8
}

// It's enough to test the least neutral oil of any layer.
pub proof fn sinks_through_all(craft: Craft, water: [Layer], least: F32) {
  require craft.is_in_range(), least - craft.empty >= craft.stall_oil
  require every layer in water { least <= craft.neutral_oil(layer) }

  claim craft.reaches(water)

  prove every layer in water { craft.sinks_through(layer) } by {
    prove least - craft.empty <= craft.neutral_oil(layer) - craft.empty
  }
}

// Or the most, along with the most specific volume.
pub proof fn rises_through_all(craft: Craft, water: [Layer], most: F32, most_volume: F32) {
  require craft.is_in_range(), layers.is_plausible(water), most_volume <= 1.1
  require craft.full - most >= craft.stall_oil, craft.full - most >= craft.reserve_g * most_volume
  require every layer in water {
    craft.neutral_oil(layer) <= most and layer.specific_volume <= most_volume
  }

  claim every layer in water { craft.rises_through(layer) }

  prove every layer in water { craft.rises_through(layer) } by {
    prove craft.full - most <= craft.full - craft.neutral_oil(layer)
    prove craft.reserve_g * layer.specific_volume <= craft.reserve_g * most_volume
  }
}
