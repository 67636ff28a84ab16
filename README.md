# panchang

This command proposes a Hindu temple's festival dates, and gives its reasons for the priest to
review. Festivals follow the moon, and their dates depend on when the sun rises where they're kept.
So a temple abroad can't just copy a calendar from India.

The temple's committee writes two files. One has the formulas that it trusts for the sun and moon,
and the other has the temple's place and its rule for each festival. The program has no rules of its
own. Where the committee's rules don't settle a date, it shows the choices and says why.

## The words that it uses
- A **lunar day** (tithi) lasts while the moon gains twelve degrees on the sun, which takes about a
  day. It can begin at any hour, so it may hold two sunrises, or none. Its start and its end are its
  **boundaries.**
- A **fortnight** (paksha) has 15 lunar days. The bright one (shukla) ends with Purnima, at the full
  moon, and the dark one (krishna) ends with Amavasya, at the new moon. The other lunar days are
  named for their numbers, so **Ekadashi** is the eleventh of either fortnight, and Dashami the
  tenth.
- A **sankranti** is the moment when the sun enters a sign of the zodiac. The **ayanamsa** is the
  angle by which those signs, which are fixed among the stars, differ from the tropical ones, which
  follow the seasons.
- A lunar **month** is named for the sign that the sun is in at its new moon. If two new moons come
  between one sankranti and the next, the month is doubled, and one of the two is a **leap month**
  (adhika). If none does, the month is **lost** (kshaya).
- A **margin** is how many seconds the committee thinks that its formulas may be off by.

A festival's rule names a month, a lunar day and a time, such as "the ninth of Chaitra's bright
fortnight, at midday". There are no rules for the moon's constellations (nakshatras), or for solar
festivals such as Makara Sankranti.

## Planning a year
From the top of this project, build the program and run it on the two sample files:

    stet build -o tmp/panchang
    tmp/panchang examples/formulas.json examples/pittsburgh.json --from 2034

Add `--to 2043` to plan ten years at once. The files in examples/ are only samples, and nobody's
ruling. The report for 2034 begins like this:

    A temple in Pittsburgh: proposed festival dates for 2034, for the priest to review
    Place: 40.440 north, 79.810 west, America/New_York
    Sunrise: the sun's center 0.833 degrees below the horizon
    Months: amanta, ending at the new moon

    2034-01-15 Sun  Krishna Ekadashi
        Pausha Krishna Ekadashi runs from 2034-01-15 02:36:08 EST to 2034-01-16 04:22:47 EST.
        It holds at sunrise on 2034-01-15 (07:40:17 EST).

    2034-01-30 Mon  Shukla Ekadashi
        Magha Shukla Ekadashi runs from 2034-01-29 10:47:26 EST to 2034-01-30 09:05:18 EST.
        It holds at sunrise on 2034-01-30 (07:30:18 EST).

Check the heading first, since a lost minus sign or the wrong `months` in the temple's file may be
accepted, and would give wrong dates.

### Reading an entry
The entries come in order of date. An entry's first line has the proposed date and the festival's
name, and the lines below it are the reasons, with times on the temple's clock. The first entry
above says that the eleventh lunar day of Pausha's dark fortnight begins at 02:36 on 15 January, and
ends at 04:22 on the 16th. The sample's rule goes by sunrise, and the one sunrise in that time is
the 15th's, so that's the date.

An entry that needs a decision shows each possible date, and has one or both of these flags:
- **`[too close to call]`** means that an error within the margin could change what the rules say. A
  boundary may be very near a sunrise, or whichever time the festival goes by, or a sankranti may be
  very near a new moon. If the rules give the same answer either way, the reasons mention the close
  boundary, and this flag is left off.
- **`[for the committee to decide]`** means that the rules don't cover a case that's possible, such
  as a lunar day that holds two sunrises or none. Near the poles, it can also mean that a day has no
  sunrise or sunset to go by.

One entry in the same report has both:

    2034-11-21 Tue or 2034-11-22 Wed  Shukla Ekadashi  [too close to call]  [for the committee to decide]
        Kartika Shukla Ekadashi runs from 2034-11-21 09:18:38 EST to 2034-11-22 07:14:33 EST.
        It ends 59 s after sunrise on 2034-11-22 (07:13:34 EST), which is within the margin of 120 s.
        Either it falls between sunrise on 2034-11-21 (07:12:27 EST) and sunrise on 2034-11-22 (07:13:34 EST), and there's no if_missed rule.
        Or it holds at sunrise on 2034-11-22 (07:13:34 EST).

If the formulas are right, the date is the 22nd. If this lunar day really ends a minute sooner, it
holds no sunrise, and the sample has no rule for that. The report's last line counts the entries,
and counts one that has both flags as too close to call:

    32 proposed, 1 too close to call, 0 more for the committee to decide

### Checking a date
These two commands print tables to check a proposal against, with no heading. The first lists each
lunar day and the sunrises that it holds, and the second lists each date's sunrise and sunset.

    tmp/panchang examples/formulas.json examples/pittsburgh.json --from 2034 --list tithis
    tmp/panchang examples/formulas.json examples/pittsburgh.json --from 2034 --list sunrises

The program exits with 0 even if some entries are flagged. It exits with 1 if it refuses a file or
the years, and with 2 for a wrong command line or a file that it can't read.

## The temple's file
Start from a copy of [examples/pittsburgh.json](examples/pittsburgh.json), which has these fields.

| Field | Meaning |
|-|-|
| `name` | The temple's name, for the heading |
| `latitude`, `longitude` | In degrees. South and west are negative |
| `time_zone` | An IANA name, such as `America/New_York` |
| `sunrise_altitude` | The height of the sun's center at sunrise and sunset: -0.833 for its upper edge as it's seen, or 0 for its center without refraction |
| `tithi_margin_seconds` | A lunar day's boundary this near a sunrise is too close to call. At most 21600 |
| `sankranti_margin_seconds` | The same for a sankranti near a new moon, which decides a month's name. If `tithi_margin_seconds` is larger, that's used |
| `months` | `amanta` or `purnimanta`, as [below](#amanta-and-purnimanta) |
| `stretches` | Optional. Named stretches of the day, as [below](#stretches-of-the-day) |
| `festivals` | A list of the festivals |

Each festival has these fields.

| Field | Meaning |
|-|-|
| `name` | The festival's name |
| `month` | `chaitra`, `vaishakha`, `jyeshtha`, `ashadha`, `shravana`, `bhadrapada`, `ashvina`, `kartika`, `margashirsha`, `pausha`, `magha` or `phalguna`. Leave it out for every month |
| `paksha`, `tithi` | `shukla` or `krishna`, and 1 to 15. Purnima is shukla 15, and Amavasya is krishna 15 |
| `at` | When the lunar day has to hold: `sunrise`, `midday`, `sunset` or `midnight` |
| `during`, `covering` | In place of `at`: a stretch's name, and `any`, `all` or `most` of it |
| `if_twice` | If it holds at that time on two days, the `earlier` or the `later` |
| `if_missed` | If it holds on none, the `earlier` or the `later` of the days that it falls between |
| `if_leap_month` | If the month is doubled (adhika), the `leap` or the `regular` one |
| `if_lost_month` | If the month is lost (kshaya), the `earlier` or the `later` of those on each side |
| `days_after` | Optional. Keep it 1 to 30 days after the date that those rules give, as [below](#some-days-after-a-lunar-day) |

Any of the `if_` rules may be left out, and that case is then left for the committee to decide.

### Amanta and purnimanta
An `amanta` month ends at the new moon, so it's a bright (shukla) fortnight and then a dark
(krishna) one. A `purnimanta` month ends at the full moon, so its dark fortnight comes first. The
two give a bright fortnight the same name, but by purnimanta, a dark fortnight has the next month's
name. So Deepavali is krishna 15 of `ashvina` by amanta, and of `kartika` by purnimanta. A leap
month runs from new moon to new moon by either.

The samples are amanta. If you change `months`, give each krishna festival the next `month` too, or
it will be a month early: 2027's Deepavali would be on 29 September, and not 28 October.

### Stretches of the day
A committee may go by a stretch of the day, such as the early evening (pradosha), and by how much of
it the lunar day covers. No stretch is built in, so the temple's file defines each one by name.
[examples/pittsburgh_stretches.json](examples/pittsburgh_stretches.json) defines five, and mixes
`at` and `during`. The entries in this section and the next come from that file. Here's one
definition:

    "stretches": {"arunodaya": {"of": "night_before", "parts": 15, "first": 14, "last": 15}}

| Field | Meaning |
|-|-|
| `of` | A date's `day` (sunrise to sunset), its `night` (sunset to the next sunrise), or its `night_before` (the previous date's night) |
| `parts` | How many equal parts that's cut into, up to 60. Each cut is rounded down to a second |
| `first`, `last` | The first and last parts in the stretch, counting from 1 |

A festival's `covering` says which dates count.

| `covering` | A date counts if |
|-|-|
| `any` | The lunar day overlaps its stretch |
| `all` | The lunar day covers its whole stretch |
| `most` | As `any`, but of two dates, the one with fewer seconds uncovered wins. `if_twice` only applies if both are wholly covered, and any other tie is too close to call |

If one date counts, it's proposed. Two go to `if_twice`, and three or more to the committee. If none
counts, `if_missed` chooses between the last date whose stretch begins before the lunar day does,
and the next. Near the poles, a stretch may lack its sunrise or sunset, or have no length, and the
festival is then left to the committee, as it is for a missing time of day. The entry shows the days
that the lunar day touches, and each date whose time of day it could hold, or whose stretch it could
overlap, within the margin.

The sample's arunodaya is the last two fifteenths of the night, which end at sunrise. It's of the
`night_before`, so that it belongs to the date that's dawning. Ekadashi has to cover `all` of it, so
a date on which Dashami lasts into arunodaya is passed over, even if Ekadashi holds at its sunrise:

    2029-01-26 Fri  Shukla Ekadashi
        Magha Shukla Ekadashi runs from 2029-01-25 06:20:52 EST to 2029-01-26 06:43:39 EST.
        It covers 4407 of 6769 s of arunodaya on 2029-01-25 (2029-01-25 05:41:30 EST to 2029-01-25 07:34:19 EST).
        It covers 3759 of 6753 s of arunodaya on 2029-01-26 (2029-01-26 05:41:00 EST to 2029-01-26 07:33:33 EST).
        It counts on neither 2029-01-25 nor 2029-01-26, and if_missed takes the later.

Its Deepavali goes by `most` of pradosha, the first fifth of the night. Each end of the lunar day
may be off by the margin, so uncovered times that differ by twice the margin can be too close to
call. Here they're 5349 s and 5499 s:

    2044-10-19 Wed or 2044-10-20 Thu  Deepavali  [too close to call]
        Ashvina Amavasya runs from 2044-10-19 20:01:25 EDT to 2044-10-20 19:36:30 EDT.
        It covers 4060 of 9409 s of pradosha on 2044-10-19 (2044-10-19 18:32:16 EDT to 2044-10-19 21:09:05 EDT).
        It covers 3940 of 9439 s of pradosha on 2044-10-20 (2044-10-20 18:30:50 EDT to 2044-10-20 21:08:09 EDT).
        The margin of 120 s allows more than one reading.
        Either it counts on 2044-10-19 and 2044-10-20, and misses less of the earlier.
        Or it counts on 2044-10-19 and 2044-10-20, and misses less of the later.

### Some days after a lunar day
Holi is the day after Holika Dahan, so the sample that goes by stretches gives it the same rules,
and `"days_after": 1`. Any festival may have that field, by `at` or by `during`, with or without a
month. Its rules are applied as usual, and it's kept that many days after the date that they give:

    2027-03-22 Mon  Holi
        Phalguna Purnima runs from 2027-03-21 08:52:02 EDT to 2027-03-22 06:43:45 EDT.
        It covers 8488 of 8488 s of pradosha on 2027-03-21 (2027-03-21 19:32:14 EDT to 2027-03-21 21:53:42 EDT).
        It counts on 2027-03-21.
        The festival is kept 1 day after 2027-03-21.

The later date decides its place in the report, and which year's report it's in. If the rules leave
several dates, each is moved, the flags stay, and the last line names them all, as in "1 day after
2034-11-21 or 2034-11-22". Days are counted as they're lived. So where the calendar skipped a date,
as Apia's did 30 December 2011, the day after the 29th is the 31st, and a repeated date counts
twice.

## The formulas file
[examples/formulas.json](examples/formulas.json) follows Jean Meeus's series, with the Lahiri
ayanamsa. A list of numbers `[a, b, c]` means a + bT + cT², with as many powers as you like, where T
counts Julian centuries from noon on 1 January 2000.

| Field | Meaning |
|-|-|
| `first_year`, `last_year` | The years for which the committee trusts these formulas, within 2 to 9997 |
| `delta_t` | Seconds to add to UTC, to get the formulas' uniform time |
| `obliquity` | In degrees |
| `ayanamsa` | In degrees. Its first number has to be 0 to 40, and its second, if it has one, 0 or else 1 to 2. That's degrees a century, so 50.29 seconds of arc a year is 1.397. `[0]` gives months by the tropical signs |
| `angles` | Named angles in degrees, for the terms to use |
| `sun`, `moon` | Tropical longitudes in degrees: a `mean`, plus `terms`. `{"amplitude": [1.27], "sin": {"D": 2, "M'": -1}}` is 1.27 sin(2D − M'). For a cosine, add an angle of `[90]`. The first number of the sun's `mean` has to be 275 to 285, whole turns aside |

For sidereal formulas, add the ayanamsa to both means, and give it as `ayanamsa`.

Formulas outside the ranges for the ayanamsa and the sun's `mean` are refused. The ends of each
range are allowed. That catches a wrong sign, a rate in seconds of arc or sidereal means, but
**smaller slips pass,** and can still move a date. The ayanamsa's later numbers have no such range.

The sun's `mean` also sets the time of day, at about 4 minutes a degree. So a constant correction to
the sun belongs there, and not in a term, where it would put every sunrise off by that much.

## What's proved, and what's only tested
**In short:** the program first works out when the lunar days, sunrises and sankrantis are. Then it
applies the committee's rules to those times, and prints the result. The middle step is proved,
which means that a computer has checked the reasoning for every possible case. If the times are
right to within the margins, an entry shows the dates that the rules could give, any doubt is
flagged, and no festival is left out or repeated. That has two limits. For a month's name, the
errors in a new moon and a sankranti have to fit within the larger margin together. And near the
poles, an entry that's left to the committee may lack a date that only `if_missed` would give.

Reading the files, working out the times and printing the report are only tested, which means that
they've been tried on many examples. Nothing shows that the committee's formulas are as accurate as
its margins say, or that its files say what it meant. So the priest should still review the report.

The rest of this section has the details. A *plain version* is a slow, simple one that's kept for
the tests to compare with, and a *panic* is the program stopping because one of its own checks
failed. *Bisection* finds a moment by halving the time that it could be in, again and again.

### Where the proofs stop
The proofs are about applying the committee's rules. They take the temple's file as it was read, and
the boundaries, sankrantis, times of day and stretches as they were found. They stop before anything
is worded or printed, and say nothing of a run that panics. The years are worked out in batches of
up to eight. That two batches find the same times where they meet is only tested.

### Proved
The rules that the code is held to are its claims, and the main ones are in `src/*_claims.stet`.
- **Lunar days** follow one another without gaps or overlaps, given that their boundaries are in
  order, which is checked on every run. Each is listed by just one batch.
- **An entry has just the dates that the rules could give,** wherever the boundaries really are
  within the margins. A tie to the second counts either way. That covers its month and its day, by a
  time of day or by a stretch. For the month, a new moon and a sankranti may together be off by the
  larger of the two margins, but not by their sum.
- **It's too close to call** if, and only if, such an error could change what the rules say.
- **It's left to the committee** if, and only if, one of its possible cases has no rule. So a clear
  case that the rules cover gets one date and no flag, even if it takes `if_twice` or `if_missed`.
- **Near the poles, those three have an exception.** If a day in or next to the lunar day lacks the
  festival's time of day or stretch, the entry is left to the committee, and its day isn't called
  close. It shows just the days that the lunar day touches, and each date whose time of day it could
  hold, or whose stretch it could overlap, within the margin. So no date that fits is left out,
  though one that only `if_missed` would give may be.
- **If any date fits, a proposed date does,** even with the boundaries off by the margin. A date
  fits if the lunar day holds at its time of day, or if it counts by its stretch. By `most`, no
  other date that fits has fewer seconds uncovered.
- **`days_after` only moves the dates.** The rules above are about the dates before they're moved.
  Each is then exactly that many days later, counting days as they're lived, and the flags are the
  same.
- **A month is adhika** just when the sun enters no sign between its two new moons. If a month is
  clearly doubled, `if_leap_month` takes the one that it says, by either system.
- **No festival is left out or repeated,** given that the search reaches far enough beyond the
  years, which is checked on every run. Each occurrence gets one entry if any of its dates is in the
  years asked for, and otherwise none.
- **No report is begun** until both files and the years have been accepted. Formulas are never
  accepted if the ayanamsa or the sun's `mean`, as they were read, is outside its range.
- **Bisection** finds the first second at which a formula isn't negative, if it changes sign just
  once in the time that's searched. An answer from one of the [short curves](#speed) only stands if
  the curve clears its error bound on both sides. Any other is set aside for the formulas to settle.

### Checked on every run
Formulas are refused unless the moon gains on the sun at all times, so that bisection has just one
boundary to find. The program panics if the boundaries, times of day or stretches are out of order,
or if the search doesn't reach far enough.

### Only tested
- **Reading the two files** is only tested. So are the other refusals, and that good files and years
  are accepted. The tests try both sides of the ranges for the ayanamsa and the sun's `mean`, and of
  the limits on the formulas' motion and on the temple's clock.
- **The astronomy** is only tested, including which days have no sunrise or sunset, midday and
  midnight, and each day's date on the calendar. Boundaries and sunrises have to match a plain
  version's to the second, and for generated formulas, those that bisection finds without curves.
  The sample formulas are compared with a few well-known eclipse times, sunrises and festival dates.
  In a one-time comparison with a textbook method, sunrises agreed within 5 s as far north as
  Reykjavik, but only within 67 s at Longyearbyen.
- **Bisection needs a formula to change sign just once** where it's searched, and that isn't proved.
  Very close to a pole, the sun's height may not.
- **`days_after` makes the program solve further** beyond the years. It's only tested that this
  changes no boundary or time of day.
- **Cutting a stretch** out of its day or night is only tested, as are finding the dates that lack
  one, and the order of its readings. They have to match a plain version's, for generated stretches
  in any place.
- **The curves' error bounds** were worked out by hand. They're only tested, as is settling the
  answers that are set aside. The curves are measured against the formulas, including formulas that
  are made to strain one part of a bound at a time. Three small terms in the sun's bounds, two for a
  drifting obliquity and one cross term, are covered by the slack in the others, so no test would
  notice if one were lost.
- **It isn't proved that a run never panics,** which needs each batch to solve far enough beyond its
  years. The tests try formulas at every limit at once, in any place.
- **All that's printed** is only tested: the heading, headlines, names, reasons and summary, the two
  `--list` tables, and joining the batches. The printed dates and flags have to match a plain
  version's, for generated temples and rules, and every printed byte has to match a plain wording
  that uses no shortcut and no batches.

To check all of this, run `stet prove --thorough` and then `stet test --thorough --scripts`.

## Speed
On four cores, a century of 60 observances takes about 4 ms. All 9,996 years take 0.05 to 0.1 s for
any of the three lists, or as long as it takes to write their 300 MB, and about 10 MB of memory.
`bench/load.py tmp/panchang` times that. Festivals that go by stretches, or have `days_after`, take
about four times as long.

The years are solved and printed in batches. Boundaries and sunrises are found by bisection, with
one in each lane of the processor's vector (SIMD) instructions. The formulas are sampled once for
each day and lunar day, and each lane bisects a short curve through those samples. The second that
it finds only counts if the curve clears a bound on its own error on both sides. The few that don't,
and the days that lead into and out of polar night and day, are bisected on the formulas themselves.
So the curves change no answer. Formulas with a sizable term that repeats every day or two defeat
the curves, and take over a second for all the years, or minutes if they have thousands of such
terms.
