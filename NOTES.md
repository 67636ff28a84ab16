# Notes

## Open questions about the spec
None.

## Rules that must always hold
1. Lunar days follow one another without gaps or overlaps.
2. The proposed dates are the ones that a plain version finds, one day at a time.
3. An entry shows just the dates that the rules could give, wherever the boundaries really are
   within the margins. It's too close to call if, and only if, such an error could change what the
   rules say, so a single date is never proposed if one could change it. Rule 4 is the exception.
4. If a festival's time of day or stretch is missing, its entry is left to the committee. It shows
   the days that the lunar day touches, and each date whose time of day the lunar day could hold, or
   whose stretch it could overlap, within the margin.
5. A case that the committee's rules don't cover is left for them to decide. The program has no
   default rule of its own.
6. No festival is silently left out, and its date doesn't depend on which years were asked for.
7. Formulas or rules that the program can't follow are refused, with the reason, before anything is
   printed. So are formulas whose ayanamsa or sun's mean is outside the ranges in README.md.
8. A shortcut changes no answer. Every boundary and sunrise is the second that bisection on the
   formulas themselves gives, and how the years are split among the cores changes no byte.
9. A festival with `days_after` is exactly that many days later than the same festival without it.

## Other rules that a user would notice
### Times and margins
- Times are whole seconds, and a boundary is the first second of its lunar day. Even with a margin
  of 0, a boundary in the same second as a time of day, or as a stretch's start or end, may be on
  either side of it, and a tie in the seconds uncovered may go either way.
- The margin for a lunar day has to allow for error in the sunrise too, and the sankranti's for
  error in the new moon. If a sankranti and a new moon could each be off by a whole margin at once,
  the temple has to give the sum as the sankranti's.
- Midday is halfway from sunrise to sunset. A date's midnight is halfway from its sunset to the next
  sunrise, so the clock may already show the next date.
- A sunrise is looked for in the twelve hours before noon, and a sunset in the twelve after. Very
  close to a pole, as at 89.9 degrees, the sun may rise or set on a day when it's said not to.
- Clock times follow the time zone data that was built into the program, and assume that today's
  daylight saving rules go on. A change to those rules wouldn't move any date.

### Dates
- A festival with no month is kept in leap months too.
- `if_lost_month` takes the very next month on its side, even if that's adhika and `if_leap_month`
  says `regular`. So with `later`, Magha's festivals of 1983 get one date in Adhika Phalguna.
- For rule 4, it's enough that the time or stretch is missing on the date before or after those that
  the lunar day could meet, even if the rules could do without that one. The days that it touches
  run from one mean midnight to the next, which may be hours from 00:00 on the clock. A tie to the
  second counts, and so does any overlap, even by `all`. A date that lacks the time is only shown if
  it's touched. The reason names what's missing, and the date of the first sunrise or sunset that it
  lacks, or its own date if it's a stretch with no length.

### The report
- An entry that's in doubt across a new year is in both years' reports. Entries are in order of
  their first date, and then of the temple's file.
- A stretch's readings are in order of the first date that could count, and then of how many do. By
  `most`, the one that goes to `if_twice` comes between those that the earlier and the later win.
- The heading's numbers have three decimals. A negative one is south, west or below, even if it
  rounds to 0.000, and any other is north, east or above, even -0. One that's written halfway, as
  40.4405 is, may round either way. The time zone is as the temple wrote it.

### Refusals
- An unknown field in either file is refused, so that a misspelled rule isn't taken for a missing
  one. So is a stretch that's wrong, even if no festival uses it.
- `null` is refused for `days_after` and `stretches`, though a festival's other optional fields take
  it as left out. `1.0` is refused for `days_after`, as it is for `tithi`.
- Formulas are refused unless, at worst, the moon gains 8 to 18 degrees a day, the sun moves 0.9 to
  1.1 and stays within 5 of its mean, the obliquity is 20 to 27, and delta_t is under 10 days and
  changes by under an hour a year. So are polynomials that pass a billion degrees, or stray 100 days
  from steady motion. Years outside the formulas' own are refused.
- A refusal gives one reason. The ayanamsa's ranges come first, then the range of the sun's mean,
  and then those other limits.
- A temple is refused if its clock puts mean noon over four hours from 12:00 on any day of the
  years asked for, which usually means that the longitude has the wrong sign. As far from Greenwich
  as Johannesburg, or from the date line as Sydney, the wrong sign is accepted, since real places'
  noons can be three hours off. So is a wrong sign on the latitude or the sun's altitude.
