# panchang

Proposes a Hindu temple's festival dates for its own location, with reasons, for the priest to
review. It solves for lunar day boundaries and sunrises from the committee's own formulas, by
bisection, one in each SIMD lane, and then applies the committee's rules.

    stet build -o tmp/panchang
    tmp/panchang examples/formulas.json examples/pittsburgh.json --from 2027 --to 2036
    tmp/panchang examples/formulas.json examples/pittsburgh.json --from 2027 --list tithis
    tmp/panchang examples/formulas.json examples/pittsburgh.json --from 2027 --list sunrises

The last two print tables to check a proposal against. The first prints entries like these:

    2027-04-07 Wed  Ugadi
        Chaitra Shukla Pratipada runs from 2027-04-06 19:51:05 EDT to 2027-04-07 18:58:58 EDT.
        It holds at sunrise on 2027-04-07 (06:53:34 EDT).

    2034-11-21 Tue or 2034-11-22 Wed  Shukla Ekadashi  [too close to call]  [for the committee to decide]
        Kartika Shukla Ekadashi runs from 2034-11-21 09:18:38 EST to 2034-11-22 07:14:33 EST.
        It ends 59 s after sunrise on 2034-11-22 (07:13:34 EST), which is within the margin of 120 s.
        Either it falls between sunrise on 2034-11-21 (07:12:27 EST) and sunrise on 2034-11-22 (07:13:34 EST), and there's no if_missed rule.
        Or it holds at sunrise on 2034-11-22 (07:13:34 EST).

It exits with 0 even if some entries are flagged, with 1 if it refuses a file or the years, and with
2 for a wrong command line or a file that it can't read. A century takes about 0.03 s on four cores.

## The temple's file
Start from [examples/pittsburgh.json](examples/pittsburgh.json). Its rules are only an illustration.

| Field | Meaning |
|-|-|
| `name` | The temple's name, for the heading |
| `latitude`, `longitude` | In degrees. South and west are negative |
| `time_zone` | An IANA name, such as `America/New_York` |
| `sunrise_altitude` | The height of the sun's center at sunrise and sunset: -0.833 for its upper edge as it's seen, or 0 for its center without refraction |
| `tithi_margin_seconds` | A lunar day's boundary this near a sunrise is too close to call. At most 21600 |
| `sankranti_margin_seconds` | The same for a sankranti near a new moon, which decides a month's name |
| `months` | `amanta` or `purnimanta` |
| `festivals` | A list, with the fields below |

| Field | Meaning |
|-|-|
| `name` | The festival's name |
| `month` | `chaitra`, `vaishakha`, `jyeshtha`, `ashadha`, `shravana`, `bhadrapada`, `ashvina`, `kartika`, `margashirsha`, `pausha`, `magha` or `phalguna`. Leave it out for every month |
| `paksha`, `tithi` | `shukla` or `krishna`, and 1 to 15. Purnima is shukla 15, and Amavasya is krishna 15 |
| `at` | When the lunar day has to hold: `sunrise`, `midday`, `sunset` or `midnight` |
| `if_twice` | If it holds at that time on two days, the `earlier` or the `later` |
| `if_missed` | If it holds on none, the `earlier` or the `later` of the days that it falls between |
| `if_leap_month` | If the month is doubled (adhika), the `leap` or the `regular` one |
| `if_lost_month` | If the month is lost (kshaya), the `earlier` or the `later` of those on each side |

Any of the `if_` rules may be left out, and that case is then left for the committee to decide.

## The formulas file
[examples/formulas.json](examples/formulas.json) follows Jean Meeus's series, with the Lahiri
ayanamsa. A list of numbers `[a, b, c]` means a + bT + cT², with as many powers as you like, where T
counts Julian centuries from noon on 1 January 2000.

| Field | Meaning |
|-|-|
| `first_year`, `last_year` | The years for which the committee trusts these formulas, within 2 to 9997 |
| `delta_t` | Seconds to add to UTC, to get the formulas' uniform time |
| `obliquity`, `ayanamsa` | In degrees |
| `angles` | Named angles in degrees, for the terms to use |
| `sun`, `moon` | Tropical longitudes in degrees: a `mean`, plus `terms`. `{"amplitude": [1.27], "sin": {"D": 2, "M'": -1}}` is 1.27 sin(2D − M'). For a cosine, add an angle of `[90]` |

For sidereal formulas, add the ayanamsa to both means, or the sunrises will be wrong.

## What's proved, and what isn't
**Proved,** for whatever boundaries and sunrises were found:
- Each lunar day starts when the one before it ends, no two overlap, and every instant between the
  first and last boundaries is in one. That the boundaries are in order is checked on every run.
- Wherever a lunar day's boundaries really are within the margin, the rule's answer there is among
  the dates that are kept. If the rule has no answer there, the case is left open. The same goes for
  the choice of month, and putting the month and the day together drops no date and no flag.
- If a lunar day holds at any of the sunrises around it, a single date is only chosen if it holds at
  that one, even if its boundaries are off by the margin.
- A lunar day that holds at one sunrise, with no boundary near any, gets that date with no flag.

**Only tested:** the solving itself, gathering the sunrises around a lunar day, finding each
festival's lunar day and month, naming, and all that's printed. Boundaries and sunrises have to
match a plain version's to the second. The printed dates and flags have to match its own too, for
generated temples and rules. The sample formulas are compared with a few well-known eclipse times,
sunrises and festival dates.

**Checked on every run:** that the formulas make the moon gain on the sun at all times, so that
bisection has just one boundary to find.
