{
  "name": "A temple in Pittsburgh",
  "latitude": 40.44,
  "longitude": -79.81,
  "time_zone": "America/New_York",
  "sunrise_altitude": -0.833,
  "tithi_margin_seconds": 120,
  "sankranti_margin_seconds": 900,
  "months": "amanta",
  "festivals": [
    {
      "name": "Maha Shivaratri",
      "month": "magha", "paksha": "krishna", "tithi": 14, "at": "midnight",
      "if_twice": "later", "if_missed": "earlier", "if_leap_month": "regular"
    },
    {
      "name": "Holika Dahan",
      "month": "phalguna", "paksha": "shukla", "tithi": 15, "at": "sunset",
      "if_leap_month": "regular"
    },
    {
      "name": "Ugadi",
      "month": "chaitra", "paksha": "shukla", "tithi": 1, "at": "sunrise",
      "if_twice": "earlier", "if_missed": "earlier"
    },
    {
      "name": "Rama Navami",
      "month": "chaitra", "paksha": "shukla", "tithi": 9, "at": "midday",
      "if_twice": "later", "if_missed": "later", "if_leap_month": "regular"
    },
    {
      "name": "Guru Purnima",
      "month": "ashadha", "paksha": "shukla", "tithi": 15, "at": "sunrise",
      "if_twice": "earlier", "if_missed": "earlier", "if_leap_month": "regular"
    },
    {
      "name": "Krishna Janmashtami",
      "month": "shravana", "paksha": "krishna", "tithi": 8, "at": "midnight",
      "if_twice": "later", "if_missed": "later", "if_leap_month": "regular"
    },
    {
      "name": "Ganesha Chaturthi",
      "month": "bhadrapada", "paksha": "shukla", "tithi": 4, "at": "midday",
      "if_twice": "earlier", "if_missed": "earlier", "if_leap_month": "regular"
    },
    {
      "name": "Navaratri begins",
      "month": "ashvina", "paksha": "shukla", "tithi": 1, "at": "sunrise",
      "if_twice": "earlier", "if_missed": "earlier", "if_leap_month": "regular"
    },
    {
      "name": "Deepavali",
      "month": "ashvina", "paksha": "krishna", "tithi": 15, "at": "sunset",
      "if_missed": "earlier", "if_leap_month": "regular"
    },
    {
      "name": "Shukla Ekadashi",
      "paksha": "shukla", "tithi": 11, "at": "sunrise",
      "if_twice": "later"
    },
    {
      "name": "Krishna Ekadashi",
      "paksha": "krishna", "tithi": 11, "at": "sunrise",
      "if_twice": "later"
    }
  ]
}
