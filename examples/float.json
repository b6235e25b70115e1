{
  "mass_g": 25250,
  "hull": {
    "volume_cm3": 25000,
    "reference_temperature_c": 20,
    "shrinkage_per_c": 6.9e-5,
    "shrinkage_per_dbar": 2.4e-6,
    "drag_area_cm2": 300
  },
  "bladder": { "min_cm3": 10, "max_cm3": 400 },
  "pump": { "flow_cm3_per_s": 0.25, "base_j_per_cm3": 8, "efficiency": 0.4 },
  "power": { "battery_wh": 1100, "moving_w": 0.15, "parked_w": 0.002, "transmitting_w": 2.5 },
  "mission": {
    "target_dbar": 2000,
    "speed_m_per_s": 0.09,
    "park_hours": 228,
    "transmit_minutes": 12,
    "reserve_lift_g": 40
  },
  "weights": [
    { "grams": 250, "count": 2 },
    { "grams": 100, "count": 4 },
    { "grams": 28.35, "count": 3 },
    { "grams": 5, "count": 4 }
  ]
}
