# Notes

## Open questions about the spec
None.

## Rules that must always hold
1. Lunar days follow one another without gaps or overlaps.
2. The proposed dates are the ones that a plain version finds, one day at a time.
3. A boundary that's too close to sunrise to call is flagged with both dates. A single date is never
   proposed if an error within the temple's margin could change it.
4. A case that the committee's rules don't cover is left for them to decide. The program has no
   default rule of its own.
5. No festival is silently left out, and its date doesn't depend on which years were asked for.
6. Formulas or rules that the program can't follow are refused, with the reason, before anything is
   printed. So are formulas whose ayanamsa or sun's mean is outside the ranges in README.md.
7. A shortcut changes no answer. Every boundary and sunrise is the second that bisection on the
   formulas themselves gives, and how the years are split among the cores changes no byte.
8. Unless its stretch is missing, an entry by a stretch shows just the dates that the rules could
   give, wherever the boundaries really are within the margin. It's too close to call if, and only
   if, such an error could change what the rules say.
9. A festival with `days_after` is exactly that many days later than the same festival without it.
10. When a missing time of day or stretch leaves an entry to the committee, it shows each date whose
    time of day the lunar day could hold, or whose stretch it could overlap, within the margin.

## Other rules that a user would notice
- The formulas and the rules are two files that the committee writes, and the temple's file says how
  close is too close to call. The files in examples/ are samples, and nobody's ruling.
- If a close boundary leads to the same date either way, that date is proposed, and its reasons say
  that the boundary is close.
- A festival may go by midday, sunset or midnight as well as sunrise, and a boundary that's close to
  that time is flagged in the same way.
- Times are whole seconds. A boundary is the first second of its lunar day, and one in the same
  second as a sunrise is too close to call even with a margin of 0.
- The two ends of a lunar day may each be off by the margin, in either direction. The margin has to
  allow for error in the sunrise too. In the same way, the sankranti's margin has to allow for error
  in the new moon. A month goes by the larger of the two margins, and never their sum. If both could
  be off by a whole margin at once, the temple has to give the sum as the sankranti's.
- `if_lost_month` takes the very next month on its side, even if that's adhika and `if_leap_month`
  says `regular`. So with `later`, Magha's festivals of 1983 get one date in Adhika Phalguna.
- Midday is halfway from sunrise to sunset. A date's midnight is halfway from its sunset to the next
  sunrise, so the clock may already show the next date.
- A festival is left to the committee if its time of day doesn't happen on a day in or next to its
  lunar day, as near the poles. The dates shown are those of rule 10, and the days that the lunar
  day touches. Those run from one mean midnight to the next, which may be hours from 00:00 on the
  clock. A tie to the second counts, and so does any overlap, even by `all`. A date that lacks the
  time is only shown if it's touched, and so is one that only `if_missed` would give.
- A stretch that lacks its sunrise or sunset, or has no length, is missing in the same way. The
  reason names the stretch, and the date of the first sunrise or sunset that it lacks. If it only
  lacks length, that's its own date.
- As for a time of day, it's enough that the stretch is missing on the date before or after those
  that the lunar day could overlap. That's so even on the first and last dates of polar night or
  day, when the rules could sometimes do without that one.
- A stretch is some of the equal parts of a date's day, its night or the night before, and each cut
  is rounded down to a second. None is built in, and one that's wrong is refused even if it's
  unused.
- A festival has either `at`, or `during` and `covering`. A date counts if the lunar day overlaps
  its stretch (`any` and `most`), or covers the whole of it (`all`). One date is proposed, two go to
  `if_twice`, and more to the committee. With none, `if_missed` chooses between the last date whose
  stretch begins before the lunar day does, and the next.
- By `most`, of two dates the one with fewer seconds uncovered wins, and `if_twice` only applies if
  both are wholly covered. Any other tie is too close to call, even with a margin of 0.
- A boundary in the same second as a stretch's start or end may be on either side of it. So a
  stretch that's covered to the very second may not be wholly covered.
- A stretch's readings are in order of the first date that could count, and then of how many do. By
  `most`, the one that goes to `if_twice` comes between those that the earlier and the later win.
- A sunrise is looked for in the twelve hours before noon, and a sunset in the twelve after. Very
  close to a pole, as at 89.9 degrees, the sun may rise or set on a day when it's said not to.
- A festival with no month is kept in leap months too.
- `days_after` is a whole number from 1 to 30, and anything else is refused. That includes `null`,
  which a festival's other optional fields take as left out, and `1.0`, as for `tithi`.
- `days_after` moves every date of an entry that's in doubt, and leaves its flags as they are. The
  last reason then names each date that the rules could give, joined by "or".
- `days_after` counts days as they're lived. So where the calendar skipped a date, as Apia's did 30
  December 2011, the day after the 29th is the 31st. A date that was repeated counts twice.
- An entry is printed if any of its possible dates is in the years asked for, so one that's in doubt
  across a new year is in both years' reports. Entries are in order of their first date, and then of
  the temple's file. With `days_after`, both go by the later dates, so a lunar day in December may
  give an entry in the next year's report alone.
- Rules go by the lunar day at one time of day, or in one stretch. There are none for nakshatras, or
  for solar festivals such as Makara Sankranti.
- Formulas are refused unless, at worst, the moon gains 8 to 18 degrees a day, the sun moves 0.9 to
  1.1 and stays within 5 of its mean, the obliquity is 20 to 27, and delta_t is under 10 days and
  changes by under an hour a year. So are polynomials that pass a billion degrees, or stray 100 days
  from steady motion. Years outside the formulas' own are refused.
- A refusal gives one reason. The ayanamsa's ranges come first, then the range of the sun's mean,
  and then those other limits.
- A temple is refused if its clock puts mean noon over four hours from 12:00 on any day of the
  years asked for, which usually means that the longitude has the wrong sign. As far from Greenwich
  as Johannesburg, or from the date line as Sydney, the wrong sign is accepted, since real places'
  noons can be three hours off. So is a wrong sign on the latitude or the sun's altitude.
- The report's heading gives the place and the sun's altitude to three decimals, with no sign. A
  negative number is south, west or below, even if it rounds to 0.000, and any other is north, east
  or above, even -0. One that's written halfway, as 40.4405 is, may round either way. The time zone
  is as the temple wrote it. The two tables have no heading.
- Clock times follow the time zone data that was built into the program, and assume that today's
  daylight saving rules go on. A change to those rules wouldn't move any date.
- An unknown field in either file is refused, so that a misspelled rule isn't taken for a missing
  one.
