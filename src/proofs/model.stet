// Facts about the model, which the lanes' shortcuts rely on.
part of model

pub proof fn craft_is_in_range(float: Design, ballast: Ballast) {
  claim craft(float, ballast).is_in_range()
}

pub proof fn neutral_is_in_range(craft: Craft, layer: Layer) {
  require craft.is_in_range(), layer.is_plausible()

  claim -1e8 <= craft.neutral_oil(layer) <= 1e8
}

// It's enough to test the least neutral oil of any layer.
pub proof fn sinks_through_all(craft: Craft, water: [Layer], least: F32) {
  require craft.is_in_range(), least - craft.empty >= craft.stall_oil
  require every layer in water { least <= craft.neutral_oil(layer) }

  claim craft.reaches(water)

  prove every layer in water { craft.sinks_through(layer) } by {
    prove least - craft.empty <= craft.neutral_oil(layer) - craft.empty
  }
}

// Or the most, along with the most specific volume.
pub proof fn rises_through_all(craft: Craft, water: [Layer], most: F32, most_volume: F32) {
  require craft.is_in_range(), layers.is_plausible(water), most_volume <= 1.1
  require craft.full - most >= craft.stall_oil, craft.full - most >= craft.reserve_g * most_volume
  require every layer in water {
    craft.neutral_oil(layer) <= most and layer.specific_volume <= most_volume
  }

  claim every layer in water { craft.rises_through(layer) }

  prove every layer in water { craft.rises_through(layer) } by {
    prove craft.full - most <= craft.full - craft.neutral_oil(layer)
    prove craft.reserve_g * layer.specific_volume <= craft.reserve_g * most_volume
  }
}

// A float that has stopped sinking has emptied its bladder in trying.
pub proof fn stops_empty(craft: Craft, water: [Layer], dbar: Int) {
  require craft.is_in_range(), layers.is_plausible(water), 0 <= dbar <= water.size

  claim craft.empty <= craft.descent(water, dbar).oil <= craft.full
  claim if dbar > craft.passed(water) { craft.descent(water, dbar).oil == craft.empty }

  if dbar > 0 {
    stops_empty(craft, water, dbar - 1)
    neutral_is_in_range(craft, water[dbar - 1])
    neutral = craft.neutral_oil(water[dbar - 1])
    prove if neutral - craft.empty < craft.stall_oil { neutral - craft.cruise_oil <= craft.empty }
  }
}
