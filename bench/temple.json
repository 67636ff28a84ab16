{
  "name": "A temple in Pittsburgh",
  "latitude": 40.44,
  "longitude": -79.81,
  "time_zone": "America/New_York",
  "sunrise_altitude": -0.833,
  "tithi_margin_seconds": 120,
  "sankranti_margin_seconds": 900,
  "months": "amanta",
  "festivals": [
    {"name": "Observance 1", "paksha": "shukla", "tithi": 1, "at": "sunrise"},
    {"name": "Observance 2", "paksha": "krishna", "tithi": 8, "at": "sunrise", "if_twice": "later", "if_missed": "earlier"},
    {"name": "Observance 3", "paksha": "shukla", "tithi": 15, "at": "sunrise", "if_twice": "earlier", "if_missed": "later"},
    {"name": "Observance 4", "paksha": "krishna", "tithi": 7, "at": "midday", "if_twice": "later", "if_missed": "later"},
    {"name": "Observance 5", "paksha": "shukla", "tithi": 14, "at": "sunrise", "if_twice": "earlier", "if_missed": "earlier"},
    {"name": "Observance 6", "paksha": "krishna", "tithi": 6, "at": "sunrise", "if_missed": "earlier"},
    {"name": "Observance 7", "paksha": "shukla", "tithi": 13, "at": "sunrise", "if_twice": "earlier", "if_missed": "later"},
    {"name": "Observance 8", "paksha": "krishna", "tithi": 5, "at": "sunset", "if_twice": "later"},
    {"name": "Observance 9", "paksha": "shukla", "tithi": 12, "at": "sunrise", "if_twice": "earlier", "if_missed": "earlier"},
    {"name": "Observance 10", "paksha": "krishna", "tithi": 4, "at": "sunrise", "if_twice": "later", "if_missed": "earlier"},
    {"name": "Observance 11", "month": "magha", "paksha": "shukla", "tithi": 11, "at": "sunrise", "if_missed": "later", "if_leap_month": "regular"},
    {"name": "Observance 12", "month": "phalguna", "paksha": "krishna", "tithi": 3, "at": "midnight", "if_twice": "later", "if_missed": "later", "if_leap_month": "regular"},
    {"name": "Observance 13", "month": "chaitra", "paksha": "shukla", "tithi": 10, "at": "sunrise", "if_twice": "earlier", "if_missed": "earlier", "if_leap_month": "regular"},
    {"name": "Observance 14", "month": "vaishakha", "paksha": "krishna", "tithi": 2, "at": "sunrise", "if_twice": "later", "if_missed": "earlier", "if_leap_month": "regular"},
    {"name": "Observance 15", "month": "jyeshtha", "paksha": "shukla", "tithi": 9, "at": "sunrise", "if_twice": "earlier", "if_leap_month": "regular"},
    {"name": "Observance 16", "month": "ashadha", "paksha": "krishna", "tithi": 1, "at": "midday", "if_missed": "later", "if_leap_month": "regular"},
    {"name": "Observance 17", "month": "shravana", "paksha": "shukla", "tithi": 8, "at": "sunrise", "if_twice": "earlier", "if_missed": "earlier", "if_leap_month": "regular"},
    {"name": "Observance 18", "month": "bhadrapada", "paksha": "krishna", "tithi": 15, "at": "sunrise", "if_twice": "later", "if_missed": "earlier", "if_leap_month": "regular"},
    {"name": "Observance 19", "month": "ashvina", "paksha": "shukla", "tithi": 7, "at": "sunrise", "if_twice": "earlier", "if_missed": "later"},
    {"name": "Observance 20", "month": "kartika", "paksha": "krishna", "tithi": 14, "at": "sunset", "if_twice": "later", "if_missed": "later", "if_leap_month": "regular"},
    {"name": "Observance 21", "month": "margashirsha", "paksha": "shukla", "tithi": 6, "at": "sunrise", "if_missed": "earlier", "if_leap_month": "regular"},
    {"name": "Observance 22", "month": "pausha", "paksha": "krishna", "tithi": 13, "at": "sunrise", "if_twice": "later", "if_leap_month": "regular"},
    {"name": "Observance 23", "month": "magha", "paksha": "shukla", "tithi": 5, "at": "sunrise", "if_twice": "earlier", "if_missed": "later", "if_leap_month": "regular"},
    {"name": "Observance 24", "month": "phalguna", "paksha": "krishna", "tithi": 12, "at": "midnight", "if_twice": "later", "if_missed": "later", "if_leap_month": "regular"},
    {"name": "Observance 25", "month": "chaitra", "paksha": "shukla", "tithi": 4, "at": "sunrise", "if_twice": "earlier", "if_missed": "earlier", "if_leap_month": "regular"},
    {"name": "Observance 26", "month": "vaishakha", "paksha": "krishna", "tithi": 11, "at": "sunrise", "if_missed": "earlier", "if_leap_month": "regular"},
    {"name": "Observance 27", "month": "jyeshtha", "paksha": "shukla", "tithi": 3, "at": "sunrise", "if_twice": "earlier", "if_missed": "later", "if_leap_month": "regular"},
    {"name": "Observance 28", "month": "ashadha", "paksha": "krishna", "tithi": 10, "at": "midday", "if_twice": "later", "if_missed": "later"},
    {"name": "Observance 29", "month": "shravana", "paksha": "shukla", "tithi": 2, "at": "sunrise", "if_twice": "earlier", "if_leap_month": "regular"},
    {"name": "Observance 30", "month": "bhadrapada", "paksha": "krishna", "tithi": 9, "at": "sunrise", "if_twice": "later", "if_missed": "earlier", "if_leap_month": "regular"},
    {"name": "Observance 31", "month": "ashvina", "paksha": "shukla", "tithi": 1, "at": "sunrise", "if_missed": "later", "if_leap_month": "regular"},
    {"name": "Observance 32", "month": "kartika", "paksha": "krishna", "tithi": 8, "at": "sunset", "if_twice": "later", "if_missed": "later", "if_leap_month": "regular"},
    {"name": "Observance 33", "month": "margashirsha", "paksha": "shukla", "tithi": 15, "at": "sunrise", "if_twice": "earlier", "if_missed": "earlier", "if_leap_month": "regular"},
    {"name": "Observance 34", "month": "pausha", "paksha": "krishna", "tithi": 7, "at": "sunrise", "if_twice": "later", "if_missed": "earlier", "if_leap_month": "regular"},
    {"name": "Observance 35", "month": "magha", "paksha": "shukla", "tithi": 14, "at": "sunrise", "if_twice": "earlier", "if_missed": "later", "if_leap_month": "regular"},
    {"name": "Observance 36", "month": "phalguna", "paksha": "krishna", "tithi": 6, "at": "midnight", "if_leap_month": "regular"},
    {"name": "Observance 37", "month": "chaitra", "paksha": "shukla", "tithi": 13, "at": "sunrise", "if_twice": "earlier", "if_missed": "earlier"},
    {"name": "Observance 38", "month": "vaishakha", "paksha": "krishna", "tithi": 5, "at": "sunrise", "if_twice": "later", "if_missed": "earlier", "if_leap_month": "regular"},
    {"name": "Observance 39", "month": "jyeshtha", "paksha": "shukla", "tithi": 12, "at": "sunrise", "if_twice": "earlier", "if_missed": "later", "if_leap_month": "regular"},
    {"name": "Observance 40", "month": "ashadha", "paksha": "krishna", "tithi": 4, "at": "midday", "if_twice": "later", "if_missed": "later", "if_leap_month": "regular"},
    {"name": "Observance 41", "month": "shravana", "paksha": "shukla", "tithi": 11, "at": "sunrise", "if_missed": "earlier", "if_leap_month": "regular"},
    {"name": "Observance 42", "month": "bhadrapada", "paksha": "krishna", "tithi": 3, "at": "sunrise", "if_twice": "later", "if_missed": "earlier", "if_leap_month": "regular"},
    {"name": "Observance 43", "month": "ashvina", "paksha": "shukla", "tithi": 10, "at": "sunrise", "if_twice": "earlier", "if_leap_month": "regular"},
    {"name": "Observance 44", "month": "kartika", "paksha": "krishna", "tithi": 2, "at": "sunset", "if_twice": "later", "if_missed": "later", "if_leap_month": "regular"},
    {"name": "Observance 45", "month": "margashirsha", "paksha": "shukla", "tithi": 9, "at": "sunrise", "if_twice": "earlier", "if_missed": "earlier", "if_leap_month": "regular"},
    {"name": "Observance 46", "month": "pausha", "paksha": "krishna", "tithi": 1, "at": "sunrise", "if_missed": "earlier"},
    {"name": "Observance 47", "month": "magha", "paksha": "shukla", "tithi": 8, "at": "sunrise", "if_twice": "earlier", "if_missed": "later", "if_leap_month": "regular"},
    {"name": "Observance 48", "month": "phalguna", "paksha": "krishna", "tithi": 15, "at": "midnight", "if_twice": "later", "if_missed": "later", "if_leap_month": "regular"},
    {"name": "Observance 49", "month": "chaitra", "paksha": "shukla", "tithi": 7, "at": "sunrise", "if_twice": "earlier", "if_missed": "earlier", "if_leap_month": "regular"},
    {"name": "Observance 50", "month": "vaishakha", "paksha": "krishna", "tithi": 14, "at": "sunrise", "if_twice": "later", "if_leap_month": "regular"},
    {"name": "Observance 51", "month": "jyeshtha", "paksha": "shukla", "tithi": 6, "at": "sunrise", "if_missed": "later", "if_leap_month": "regular"},
    {"name": "Observance 52", "month": "ashadha", "paksha": "krishna", "tithi": 13, "at": "midday", "if_twice": "later", "if_missed": "later", "if_leap_month": "regular"},
    {"name": "Observance 53", "month": "shravana", "paksha": "shukla", "tithi": 5, "at": "sunrise", "if_twice": "earlier", "if_missed": "earlier", "if_leap_month": "regular"},
    {"name": "Observance 54", "month": "bhadrapada", "paksha": "krishna", "tithi": 12, "at": "sunrise", "if_twice": "later", "if_missed": "earlier", "if_leap_month": "regular"},
    {"name": "Observance 55", "month": "ashvina", "paksha": "shukla", "tithi": 4, "at": "sunrise", "if_twice": "earlier", "if_missed": "later"},
    {"name": "Observance 56", "month": "kartika", "paksha": "krishna", "tithi": 11, "at": "sunset", "if_missed": "later", "if_leap_month": "regular"},
    {"name": "Observance 57", "month": "margashirsha", "paksha": "shukla", "tithi": 3, "at": "sunrise", "if_twice": "earlier", "if_leap_month": "regular"},
    {"name": "Observance 58", "month": "pausha", "paksha": "krishna", "tithi": 10, "at": "sunrise", "if_twice": "later", "if_missed": "earlier", "if_leap_month": "regular"},
    {"name": "Observance 59", "month": "magha", "paksha": "shukla", "tithi": 2, "at": "sunrise", "if_twice": "earlier", "if_missed": "later", "if_leap_month": "regular"},
    {"name": "Observance 60", "month": "phalguna", "paksha": "krishna", "tithi": 9, "at": "midnight", "if_twice": "later", "if_missed": "later", "if_leap_month": "regular"}
  ]
}
