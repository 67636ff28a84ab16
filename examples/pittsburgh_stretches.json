{
  "name": "A temple in Pittsburgh that goes by stretches",
  "latitude": 40.44,
  "longitude": -79.81,
  "time_zone": "America/New_York",
  "sunrise_altitude": -0.833,
  "tithi_margin_seconds": 120,
  "sankranti_margin_seconds": 900,
  "months": "amanta",
  "stretches": {
    "arunodaya": {"of": "night_before", "parts": 15, "first": 14, "last": 15},
    "madhyahna": {"of": "day", "parts": 5, "first": 3, "last": 3},
    "aparahna": {"of": "day", "parts": 5, "first": 4, "last": 4},
    "pradosha": {"of": "night", "parts": 5, "first": 1, "last": 1},
    "nishita": {"of": "night", "parts": 15, "first": 8, "last": 8}
  },
  "festivals": [
    {
      "name": "Maha Shivaratri",
      "month": "magha", "paksha": "krishna", "tithi": 14, "during": "nishita", "covering": "most",
      "if_twice": "later", "if_missed": "earlier", "if_leap_month": "regular"
    },
    {
      "name": "Holika Dahan",
      "month": "phalguna", "paksha": "shukla", "tithi": 15, "during": "pradosha", "covering": "most"
    },
    {
      "name": "Holi",
      "month": "phalguna", "paksha": "shukla", "tithi": 15, "during": "pradosha", "covering": "most",
      "days_after": 1
    },
    {
      "name": "Ugadi",
      "month": "chaitra", "paksha": "shukla", "tithi": 1, "at": "sunrise",
      "if_twice": "earlier", "if_missed": "earlier"
    },
    {
      "name": "Ganesha Chaturthi",
      "month": "bhadrapada", "paksha": "shukla", "tithi": 4, "during": "madhyahna", "covering": "any",
      "if_twice": "earlier", "if_missed": "earlier", "if_leap_month": "regular"
    },
    {
      "name": "Vijayadashami",
      "month": "ashvina", "paksha": "shukla", "tithi": 10, "during": "aparahna", "covering": "most",
      "if_twice": "earlier", "if_leap_month": "regular"
    },
    {
      "name": "Deepavali",
      "month": "ashvina", "paksha": "krishna", "tithi": 15, "during": "pradosha", "covering": "most",
      "if_leap_month": "regular"
    },
    {
      "name": "Shukla Ekadashi",
      "paksha": "shukla", "tithi": 11, "during": "arunodaya", "covering": "all",
      "if_twice": "later", "if_missed": "later"
    },
    {
      "name": "Krishna Ekadashi",
      "paksha": "krishna", "tithi": 11, "during": "arunodaya", "covering": "all",
      "if_twice": "later", "if_missed": "later"
    },
    {
      "name": "Shukla Pradosha",
      "paksha": "shukla", "tithi": 13, "during": "pradosha", "covering": "most",
      "if_twice": "earlier"
    },
    {
      "name": "Krishna Pradosha",
      "paksha": "krishna", "tithi": 13, "during": "pradosha", "covering": "most",
      "if_twice": "earlier"
    }
  ]
}
