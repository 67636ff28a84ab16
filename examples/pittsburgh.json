{
  "name": "A temple in Pittsburgh",
  "latitude": 40.44,
  "longitude": -79.81,
  "time_zone": "America/New_York",
  "sunrise_altitude": -0.833,
  "tithi_margin_seconds": 120,
  "sankranti_margin_seconds": 900,
  "months": "amanta"
}
