{
  "mass_kg": 32.5,
  "hinge": { "x": 0, "y": 380 },
  "center_of_mass": { "along": 690, "above": 15 },
  "handle": { "along": 1350, "above": 40 },
  "lowered_deg": -12.5,
  "stowed_deg": 90,
  "coldest_c": -5,
  "hottest_c": 65,
  "strut_count": 2,
  "hinge_friction_nm": 2,
  "drill_tolerance_mm": 2,
  "gas_loss_pct": 10,
  "van_areas": [
    { "name": "sill bracket", "x": [-50, 60], "y": [230, 340] },
    { "name": "floor rail", "x": [-700, -120], "y": [290, 340] }
  ],
  "ramp_areas": [
    { "name": "side rail", "along": [150, 900], "above": [-10, 45] }
  ],
  "clear_space": [
    { "name": "wheelchair bay", "x": [-1400, -60], "y": [380, 1780] }
  ]
}
