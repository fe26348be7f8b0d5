{
  "axles": [
    {"role": "steer", "wheels": "single", "load_kg": 6600, "diameter_mm": {"min": 970, "max": 1020}, "tires": [
      {"serial": "A101", "grooves_mm": [9.5, 9, 9, 9.5], "diameter_mm": 998, "repairs": ["section"], "is_retread": false, "single_rating_kg": 3550, "dual_rating_kg": 3250},
      {"serial": "A102", "grooves_mm": [10, 10, 9.5, 10], "diameter_mm": 999, "repairs": [], "is_retread": false, "single_rating_kg": 3550, "dual_rating_kg": 3250}
    ]},
    {"role": "drive", "wheels": "dual", "load_kg": 12000, "diameter_mm": {"min": 970, "max": 1020}, "tires": [
      {"serial": "B201", "grooves_mm": [9, 9, 9, 9], "diameter_mm": 997, "repairs": [], "is_retread": true, "single_rating_kg": 3550, "dual_rating_kg": 3250},
      {"serial": "B202", "grooves_mm": [9.5, 9.5, 9, 9.5], "diameter_mm": 998, "repairs": [], "is_retread": false, "single_rating_kg": 3550, "dual_rating_kg": 3250},
      {"serial": "B203", "grooves_mm": [8.5, 8, 8, 8.5], "diameter_mm": 995, "repairs": ["puncture"], "is_retread": true, "single_rating_kg": 3550, "dual_rating_kg": 3250},
      {"serial": "B204", "grooves_mm": [1.5, 3, 4.5, 5], "diameter_mm": 985, "repairs": [], "is_retread": true, "single_rating_kg": 3550, "dual_rating_kg": 3250}
    ]}
  ],
  "spares": [
    {"serial": "S301", "grooves_mm": [9, 8.5, 8.5, 9], "diameter_mm": 996, "repairs": [], "is_retread": true, "single_rating_kg": 3550, "dual_rating_kg": 3250},
    {"serial": "S302", "grooves_mm": [17, 17, 17, 17], "diameter_mm": 1014, "repairs": [], "is_retread": false, "single_rating_kg": 3550, "dual_rating_kg": 3250}
  ]
}
