{
  "time_zone": "Europe/Oslo",
  "meal_window_seconds": 86400,
  "poll_seconds": 2,
  "pulse_timeout_seconds": 3,
  "blowers": [
    {
      "name": "north",
      "url": "http://127.0.0.1:8470/blowers/north",
      "pens": [
        {
          "name": "A1",
          "probe_url": "http://127.0.0.1:8470/probes/A1",
          "meal_times": ["00:00", "12:00"],
          "pulse_grams": 500,
          "daily_ration_grams": 2400,
          "min_oxygen_mg_per_l": 6.5,
          "max_reading_age_seconds": 60
        },
        {
          "name": "A2",
          "probe_url": "http://127.0.0.1:8470/probes/A2",
          "meal_times": ["00:00", "12:00"],
          "pulse_grams": 400,
          "daily_ration_grams": 1600,
          "min_oxygen_mg_per_l": 6.5,
          "max_reading_age_seconds": 60
        }
      ]
    }
  ]
}
