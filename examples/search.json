{
  "foil": { "radius_mm": 4.45, "tension_n_per_m": 3160, "mass_g_per_m2": 44.5 },
  "gap_um": 21,
  "backplate": {
    "radius_mm": 3.6,
    "profile": [
      { "radius_mm": 0, "depth_um": 2 },
      { "radius_mm": 1.8, "depth_um": 1.5 },
      { "radius_mm": 3.6, "depth_um": 0 }
    ],
    "holes": [{ "circle_radius_mm": 2.0, "count": 6, "diameter_mm": 1.0 }]
  },
  "bias_v": 200,
  "margin_percent": 50,
  "stray_capacitance_pf": 1.5,
  "back_volume_mm3": 130,
  "tolerances": {
    "tension_n_per_m": { "minus": 160, "plus": 160 },
    "gap_um": { "minus": 1, "plus": 0.5 },
    "bias_v": { "minus": 2, "plus": 2 }
  },
  "search": {
    "tension_n_per_m": [1500, 1750, 3160],
    "backplate_radius_mm": [3],
    "min_resonance_khz": 15.5,
    "max_spread_db": 1.8
  }
}
