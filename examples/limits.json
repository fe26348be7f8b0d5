{
  "steer":    {"min_tread_mm": 3.2, "watch_tread_mm": 5, "max_punctures": 1, "max_sections": 0, "allows_retreads": false},
  "drive":    {"min_tread_mm": 1.6, "watch_tread_mm": 3, "max_punctures": 2, "max_sections": 1, "allows_retreads": true},
  "trailing": {"min_tread_mm": 1.6, "watch_tread_mm": 3, "max_punctures": 2, "max_sections": 1, "allows_retreads": true},
  "uneven_wear_mm": 2,
  "pair": {"diameter_mm": {"watch": 4, "max": 6}, "tread_mm": {"watch": 2, "max": 3}},
  "axle": {"diameter_mm": {"watch": 10, "max": 13}, "tread_mm": {"watch": 4, "max": 5}}
}
