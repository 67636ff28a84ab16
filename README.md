# panchang

Proposes a Hindu temple's festival dates for its own location, with reasons, for the priest to
review. It solves for lunar day boundaries and sunrises from the committee's own formulas, by
bisection, one in each SIMD lane, and then applies the committee's rules.

    stet build -o tmp/panchang
    tmp/panchang examples/formulas.json examples/pittsburgh.json --from 2027 --to 2036
    tmp/panchang examples/formulas.json examples/pittsburgh.json --from 2027 --list tithis
    tmp/panchang examples/formulas.json examples/pittsburgh.json --from 2027 --list sunrises

The last two print tables to check a proposal against. The first prints entries like these:

    2027-04-07 Wed  Ugadi
        Chaitra Shukla Pratipada runs from 2027-04-06 19:51:05 EDT to 2027-04-07 18:58:58 EDT.
        It holds at sunrise on 2027-04-07 (06:53:34 EDT).

    2034-11-21 Tue or 2034-11-22 Wed  Shukla Ekadashi  [too close to call]  [for the committee to decide]
        Kartika Shukla Ekadashi runs from 2034-11-21 09:18:38 EST to 2034-11-22 07:14:33 EST.
        It ends 59 s after sunrise on 2034-11-22 (07:13:34 EST), which is within the margin of 120 s.
        Either it falls between sunrise on 2034-11-21 (07:12:27 EST) and sunrise on 2034-11-22 (07:13:34 EST), and there's no if_missed rule.
        Or it holds at sunrise on 2034-11-22 (07:13:34 EST).

It exits with 0 even if some entries are flagged, with 1 if it refuses a file or the years, and with
2 for a wrong command line or a file that it can't read.

## Speed
On four cores, a century of 60 observances takes about 4 ms. All 9,996 years take 0.05 to 0.1 s for
any of the three lists, or as long as it takes to write their 300 MB, and about 10 MB of memory.
`bench/load.py tmp/panchang` times that.

The years are solved and printed in batches. The formulas are sampled once for each day and lunar
day, and each lane bisects a short curve through those samples. Its second only counts if the curve
clears a bound on its own error on both sides. The few that don't, and the days that lead into and
out of polar night and day, are bisected on the formulas themselves. So the curves change no answer.
Formulas with a sizable term that repeats every day or two defeat them, and take over a second for
all the years.

## The temple's file
Start from [examples/pittsburgh.json](examples/pittsburgh.json). Its rules are only an illustration.

| Field | Meaning |
|-|-|
| `name` | The temple's name, for the heading |
| `latitude`, `longitude` | In degrees. South and west are negative |
| `time_zone` | An IANA name, such as `America/New_York` |
| `sunrise_altitude` | The height of the sun's center at sunrise and sunset: -0.833 for its upper edge as it's seen, or 0 for its center without refraction |
| `tithi_margin_seconds` | A lunar day's boundary this near a sunrise is too close to call. At most 21600 |
| `sankranti_margin_seconds` | The same for a sankranti near a new moon, which decides a month's name |
| `months` | `amanta` or `purnimanta` |
| `festivals` | A list, with the fields below |

| Field | Meaning |
|-|-|
| `name` | The festival's name |
| `month` | `chaitra`, `vaishakha`, `jyeshtha`, `ashadha`, `shravana`, `bhadrapada`, `ashvina`, `kartika`, `margashirsha`, `pausha`, `magha` or `phalguna`. Leave it out for every month |
| `paksha`, `tithi` | `shukla` or `krishna`, and 1 to 15. Purnima is shukla 15, and Amavasya is krishna 15 |
| `at` | When the lunar day has to hold: `sunrise`, `midday`, `sunset` or `midnight` |
| `if_twice` | If it holds at that time on two days, the `earlier` or the `later` |
| `if_missed` | If it holds on none, the `earlier` or the `later` of the days that it falls between |
| `if_leap_month` | If the month is doubled (adhika), the `leap` or the `regular` one |
| `if_lost_month` | If the month is lost (kshaya), the `earlier` or the `later` of those on each side |

Any of the `if_` rules may be left out, and that case is then left for the committee to decide.

## The formulas file
[examples/formulas.json](examples/formulas.json) follows Jean Meeus's series, with the Lahiri
ayanamsa. A list of numbers `[a, b, c]` means a + bT + cT², with as many powers as you like, where T
counts Julian centuries from noon on 1 January 2000.

| Field | Meaning |
|-|-|
| `first_year`, `last_year` | The years for which the committee trusts these formulas, within 2 to 9997 |
| `delta_t` | Seconds to add to UTC, to get the formulas' uniform time |
| `obliquity`, `ayanamsa` | In degrees |
| `angles` | Named angles in degrees, for the terms to use |
| `sun`, `moon` | Tropical longitudes in degrees: a `mean`, plus `terms`. `{"amplitude": [1.27], "sin": {"D": 2, "M'": -1}}` is 1.27 sin(2D − M'). For a cosine, add an angle of `[90]` |

For sidereal formulas, add the ayanamsa to both means, or the sunrises will be wrong.

## What's proved, and what isn't
**Proved,** for whatever boundaries and sunrises were found:
- Each lunar day starts when the one before it ends, no two overlap, and every instant between the
  first and last boundaries is in one. That the boundaries are in order is checked on every run.
- Wherever a lunar day's boundaries really are within the margin, the rule's answer there is among
  the dates that are kept. If the rule has no answer there, the case is left open. The same goes for
  the choice of month, and putting the month and the day together drops no date and no flag.
- If a lunar day holds at any of the sunrises around it, a single date is only chosen if it holds at
  that one, even if its boundaries are off by the margin.
- A lunar day that holds at one sunrise, with no boundary near any, gets that date with no flag.
- Those three are about the rule in full. Most lunar days and months take a shortcut, which finds
  the sunrises or new moons that they hold. Whenever it gives an answer, that's the only one that's
  possible within the margin, and the only one that the full rule would consider.

**Only tested:** the solving itself and the curves' error bounds, gathering the sunrises around a
lunar day, finding each festival's lunar day and month, making an entry from the shortcut's answer,
joining the batches, naming, and all that's printed. Boundaries and sunrises have to match a plain
version's to the second, and for generated formulas, those that bisection finds without curves. The
printed dates and flags have to match the plain version's too, for generated temples and rules, and
every printed byte has to match a plain wording that uses no shortcut and no batches.
The sample formulas are compared with a few well-known eclipse times, sunrises and festival dates.

**Checked on every run:** that the formulas make the moon gain on the sun at all times, so that
bisection has just one boundary to find.
