{
  "axles": [
    {"role": "steer", "wheels": "single", "load_kg": 6600, "diameter_mm": {"min": 970, "max": 1020}, "tires": [
      {"serial": "R1", "grooves_mm": [9, 9, 9, 9], "diameter_mm": 1000, "repairs": [], "is_retread": false, "single_rating_kg": 3550, "dual_rating_kg": 3250},
      {"serial": "R2", "grooves_mm": [9, 9, 9, 9], "diameter_mm": 1000, "repairs": [], "is_retread": false, "single_rating_kg": 3550, "dual_rating_kg": 3250}
    ]},
    {"role": "drive", "wheels": "dual", "load_kg": 12000, "diameter_mm": {"min": 970, "max": 1020}, "tires": [
      null,
      {"serial": "R4", "grooves_mm": [9, 9, 9, 9], "diameter_mm": 1000, "repairs": [], "is_retread": true, "single_rating_kg": 3550, "dual_rating_kg": 3250},
      {"serial": "R5", "grooves_mm": [9, 9, 9, 9], "diameter_mm": 1000, "repairs": [], "is_retread": true, "single_rating_kg": 3550, "dual_rating_kg": 3250},
      {"serial": "R6", "grooves_mm": [9, 9, 9, 9], "diameter_mm": 1000, "repairs": [], "is_retread": true, "single_rating_kg": 3550, "dual_rating_kg": 3250}
    ]}
  ],
  "spares": [
    {"serial": "S1", "grooves_mm": [6.5, 6.5, 6.5, 6.5], "diameter_mm": 1000, "repairs": [], "is_retread": true, "single_rating_kg": 3550, "dual_rating_kg": 3250},
    {"serial": "S2", "grooves_mm": [6.5, 6.5, 6.5, 6.5], "diameter_mm": 1000, "repairs": [], "is_retread": true, "single_rating_kg": 3550, "dual_rating_kg": 3250}
  ]
}
