{
  "first_year": 1950,
  "last_year": 2199,
  "delta_t": [64, 15, 30],
  "obliquity": [23.439291, -0.013004],
  "ayanamsa": [23.85709, 1.396888, 0.000307],
  "angles": {
    "D": [297.8501921, 445267.1114034, -0.0018819],
    "M": [357.5291092, 35999.0502909, -0.0001536],
    "M'": [134.9633964, 477198.8675055, 0.0087414],
    "F": [93.272095, 483202.0175233, -0.0036539],
    "node": [125.04452, -1934.136261],
    "A1": [119.75, 131.849],
    "A2": [53.09, 479264.29],
    "venus1": [81.98, 22518.7541],
    "venus2": [344.08, 45037.5082],
    "jupiter": [247.05, 32964.3577],
    "slow": [251.39, 20.2]
  },
  "sun": {
    "mean": [280.46021, 36000.76953, 0.0003025],
    "terms": [
      {"amplitude": [1.914602, -0.004817], "sin": {"M": 1}},
      {"amplitude": [0.019993, -0.000101], "sin": {"M": 2}},
      {"amplitude": [0.000289], "sin": {"M": 3}},
      {"amplitude": [0.00134], "sin": {"venus1": 1}},
      {"amplitude": [0.00154], "sin": {"venus2": 1}},
      {"amplitude": [0.002], "sin": {"jupiter": 1}},
      {"amplitude": [0.00179], "sin": {"D": 1}},
      {"amplitude": [0.00178], "sin": {"slow": 1}}
    ]
  },
  "moon": {
    "mean": [218.3164477, 481267.88123421, -0.0015786],
    "terms": [
      {"amplitude": [6.288774], "sin": {"M'": 1}},
      {"amplitude": [1.274027], "sin": {"D": 2, "M'": -1}},
      {"amplitude": [0.658314], "sin": {"D": 2}},
      {"amplitude": [0.213618], "sin": {"M'": 2}},
      {"amplitude": [-0.185116, 0.000466], "sin": {"M": 1}},
      {"amplitude": [-0.114332], "sin": {"F": 2}},
      {"amplitude": [0.058793], "sin": {"D": 2, "M'": -2}},
      {"amplitude": [0.057066, -0.000144], "sin": {"D": 2, "M": -1, "M'": -1}},
      {"amplitude": [0.053322], "sin": {"D": 2, "M'": 1}},
      {"amplitude": [0.045758, -0.000115], "sin": {"D": 2, "M": -1}},
      {"amplitude": [-0.040923, 0.000103], "sin": {"M": 1, "M'": -1}},
      {"amplitude": [-0.034720], "sin": {"D": 1}},
      {"amplitude": [-0.030383, 0.000076], "sin": {"M": 1, "M'": 1}},
      {"amplitude": [0.015327], "sin": {"D": 2, "F": -2}},
      {"amplitude": [-0.012528], "sin": {"M'": 1, "F": 2}},
      {"amplitude": [0.010980], "sin": {"M'": 1, "F": -2}},
      {"amplitude": [0.010675], "sin": {"D": 4, "M'": -1}},
      {"amplitude": [0.010034], "sin": {"M'": 3}},
      {"amplitude": [0.008548], "sin": {"D": 4, "M'": -2}},
      {"amplitude": [-0.007888, 0.000020], "sin": {"D": 2, "M": 1, "M'": -1}},
      {"amplitude": [-0.006766, 0.000017], "sin": {"D": 2, "M": 1}},
      {"amplitude": [-0.005163], "sin": {"D": 1, "M'": -1}},
      {"amplitude": [0.004987, -0.000013], "sin": {"D": 1, "M": 1}},
      {"amplitude": [0.004036, -0.000010], "sin": {"D": 2, "M": -1, "M'": 1}},
      {"amplitude": [0.003994], "sin": {"D": 2, "M'": 2}},
      {"amplitude": [0.003861], "sin": {"D": 4}},
      {"amplitude": [0.003665], "sin": {"D": 2, "M'": -3}},
      {"amplitude": [-0.002689, 0.000007], "sin": {"M": 1, "M'": -2}},
      {"amplitude": [-0.002602], "sin": {"D": 2, "M'": -1, "F": 2}},
      {"amplitude": [0.002390, -0.000006], "sin": {"D": 2, "M": -1, "M'": -2}},
      {"amplitude": [-0.002348], "sin": {"D": 1, "M'": 1}},
      {"amplitude": [0.002236, -0.000011], "sin": {"D": 2, "M": -2}},
      {"amplitude": [-0.002120, 0.000005], "sin": {"M": 1, "M'": 2}},
      {"amplitude": [-0.002069, 0.000010], "sin": {"M": 2}},
      {"amplitude": [0.002048, -0.000010], "sin": {"D": 2, "M": -2, "M'": -1}},
      {"amplitude": [-0.001773], "sin": {"D": 2, "M'": 1, "F": -2}},
      {"amplitude": [-0.001595], "sin": {"D": 2, "F": 2}},
      {"amplitude": [0.001215], "sin": {"D": 4, "M": -1, "M'": -1}},
      {"amplitude": [-0.001110], "sin": {"M'": 2, "F": 2}},
      {"amplitude": [-0.000892], "sin": {"D": 3, "M'": -1}},
      {"amplitude": [-0.000810], "sin": {"D": 2, "M": 1, "M'": 1}},
      {"amplitude": [0.000759], "sin": {"D": 4, "M": -1, "M'": -2}},
      {"amplitude": [-0.000713], "sin": {"M": 2, "M'": -1}},
      {"amplitude": [-0.000700], "sin": {"D": 2, "M": 2, "M'": -1}},
      {"amplitude": [0.000691], "sin": {"D": 2, "M": 1, "M'": -2}},
      {"amplitude": [0.000596], "sin": {"D": 2, "M": -1, "F": -2}},
      {"amplitude": [0.000549], "sin": {"D": 4, "M'": 1}},
      {"amplitude": [0.000537], "sin": {"M'": 4}},
      {"amplitude": [0.000520], "sin": {"D": 4, "M": -1}},
      {"amplitude": [-0.000487], "sin": {"D": 1, "M'": -2}},
      {"amplitude": [-0.000399], "sin": {"D": 2, "M": 1, "F": -2}},
      {"amplitude": [-0.000381], "sin": {"M'": 2, "F": -2}},
      {"amplitude": [0.000351], "sin": {"D": 1, "M": 1, "M'": 1}},
      {"amplitude": [-0.000340], "sin": {"D": 3, "M'": -2}},
      {"amplitude": [0.000330], "sin": {"D": 4, "M'": -3}},
      {"amplitude": [0.000327], "sin": {"D": 2, "M": -1, "M'": 2}},
      {"amplitude": [-0.000323], "sin": {"M": 2, "M'": 1}},
      {"amplitude": [0.000299], "sin": {"D": 1, "M": 1, "M'": -1}},
      {"amplitude": [0.000294], "sin": {"D": 2, "M'": 3}},
      {"amplitude": [0.003958], "sin": {"A1": 1}},
      {"amplitude": [0.001962], "sin": {"node": 1}},
      {"amplitude": [0.000318], "sin": {"A2": 1}}
    ]
  }
}
