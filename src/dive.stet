// One cycle of a float: descent, parking, ascent and transmission. plain.tests states the model one
// dive at a time.

pub data Dive {
  deepest_dbar: Int,
  // If this is false, the other figures stop where the float got stuck.
  surfaces: Bool,
  // The oil only falls on the way down and only rises after that, so these cover the whole cycle.
  least_oil_cm3: F32,
  parked_oil_cm3: F32,
  final_oil_cm3: F32,
  descent_s: F64,
  ascent_s: F64,
  pump_j: F64,
  cycle_j: F64,
}
