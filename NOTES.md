# Notes

## Open questions about the spec
- **What are the committee's formulas and rules?** The spec doesn't give them, so they are two files
  that the committee writes. The files in examples/ are samples, and nobody's ruling.
- **How close is too close to call?** It depends on the formulas, so the temple's file has to say.
- **What if a close boundary leads to the same date either way?** That date is proposed, and its
  reasons say that the boundary is close.
- **Is sunrise the only time that counts?** The spec names no other, but temples keep Deepavali by
  sunset and Shivaratri by midnight. So a festival may name midday, sunset or midnight, and a
  boundary that's close to that time is flagged in the same way.
- **May `if_lost_month` lead into a leap month?** It takes the very next month on its side, even if
  that's adhika and `if_leap_month` says `regular`. So with `later`, Magha's festivals of 1983 get
  one date in Adhika Phalguna, with no flag. It could go on to the regular month, or be left open.
- **Should the two margins be added for a month?** The larger is used. If a sankranti and a new moon
  could each be off by a whole margin at once, the temple has to give the sum as the sankranti's.
- **Which dates should be shown beside polar day or night?** They're the days that the lunar day
  touches, by the sun. In Tromsø, one that runs from 00:51 on 27 July 2031 shows only that date,
  though it holds at the 26th's midnight. The days on each side could be shown too.
- **Should more wrong longitudes be refused?** Four hours from 12:00 lets the wrong sign through near
  Greenwich or the date line. In Johannesburg, that changes 7 of the sample's 34 entries for 2027. A
  tighter limit would refuse real places, whose noon can be three hours off, so the report could
  print the place for the priest to check.

## Rules that must always hold
1. Lunar days follow one another without gaps or overlaps.
2. The proposed dates are the ones that a plain version finds, one day at a time.
3. A boundary that's too close to sunrise to call is flagged with both dates. A single date is never
   proposed if an error within the temple's margin could change it.
4. A case that the committee's rules don't cover is left for them to decide. The program has no
   default rule of its own.
5. No festival is silently left out, and its date doesn't depend on which years were asked for.
6. Formulas or rules that the program can't follow are refused, with the reason, before anything is
   printed.
7. A shortcut changes no answer. Every boundary and sunrise is the second that bisection on the
   formulas themselves gives, and how the years are split among the cores changes no byte.

## Other rules that a user would notice
- Times are whole seconds. A boundary is the first second of its lunar day, and one in the same
  second as a sunrise is too close to call even with a margin of 0.
- The two ends of a lunar day may each be off by the margin, in either direction. The margin has to
  allow for error in the sunrise too. In the same way, the sankranti's margin has to allow for error
  in the new moon, and the two margins are never added together.
- Midday is halfway from sunrise to sunset. A date's midnight is halfway from its sunset to the next
  sunrise, so the clock may already show the next date.
- A festival is left to the committee if its time of day doesn't happen on a day in or next to its
  lunar day, as near the poles. The dates shown are the days that the lunar day touches. Those run
  from one mean midnight to the next, which may be hours from 00:00 on the clock.
- A sunrise is looked for in the twelve hours before noon, and a sunset in the twelve after. Very
  close to a pole, as at 89.9 degrees, the sun may rise or set on a day when it's said not to.
- A festival with no month is kept in leap months too.
- An entry is printed if any of its possible dates is in the years asked for, so one that's in doubt
  across a new year is in both years' reports. Entries are in order of their first date, and then of
  the temple's file.
- Rules go by the lunar day at one time of day. There are none for nakshatras, for how long a lunar
  day lasts after sunrise, or for solar festivals such as Makara Sankranti.
- Formulas are refused unless, at worst, the moon gains 8 to 18 degrees a day, the sun moves 0.9 to
  1.1 and stays within 5 of its mean, the obliquity is 20 to 27, and delta_t is under 10 days and
  changes by under an hour a year. So are polynomials that pass a billion degrees, or stray 100 days
  from steady motion. Years outside the formulas' own are refused.
- A temple is refused if its clock puts mean noon over four hours from 12:00 on any day of the
  years asked for, which usually means that the longitude has the wrong sign.
- Clock times follow the time zone data that was built into the program, and assume that today's
  daylight saving rules go on. A change to those rules wouldn't move any date.
- An unknown field in either file is refused, so that a misspelled rule isn't taken for a missing one.
