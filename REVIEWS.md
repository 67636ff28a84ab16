# Reviews

## 2027-01-07, at 5b812fc: no bug found

### For the owner to decide
README.md or NOTES.md names each of these gaps, so none counts as a bug, but each could hurt a user.
The runs use examples/formulas.json and examples/pittsburgh.json, changed as shown.

1. **Sidereal formulas give wrong dates, with no warning.** Take the ayanamsa off both means, and
   set `ayanamsa` to `[0]`, as a committee with traditional formulas might. The file is accepted.
   Sunrise on 2027-04-07 is 07:33:57 and not 06:53:34, and 8 of the 338 entries for 2027 to 2036
   change. Shukla Ekadashi moves from 2031-05-03 to 2031-05-02, with no flag. One line of README.md
   warns of this. Should the file have to say which kind it is?
2. **A lost minus sign can be accepted.** NOTES.md says that's near Greenwich or the date line, but
   it reaches Sydney (-33.87, 151.2, `Australia/Sydney`). With a longitude of -151.2, 3 of 2027's 34
   entries change, and in Johannesburg 7 do. A latitude's sign is never checked: Johannesburg at
   26.2 north changes 4. The report doesn't print the place, so the priest can't see the slip.

The owner has settled the next three, and they still behave as NOTES.md says.

3. **Beside polar day, the date that the rule gives may not be shown.** In Tromsø (69.65, 18.96,
   `Europe/Oslo`), Shravana shukla 8 at `midnight` shows only 2031-07-27, for the committee to
   decide. The one midnight that it holds is the 26th's.
4. **A lost month may lead into a leap month that the committee ruled out.** Magha shukla 5, with
   `if_lost_month` `later` and `if_leap_month` `regular`, gets 1983-02-17 in Adhika Phalguna, with
   no flag. It doesn't happen from 2027 to 2199.
5. **The two margins aren't added.** With both at 1800, Rama Navami gets 2029-04-22 and no flag. The
   new moon is 2522 s from the sankranti, so both errors together could make it 2029-03-24.

### What was tried
- **A separate model,** written in Python for this review and not committed. Its dates, flags and
  order matched on about 210,000 entries, for 600 random temples at real places from 1950 to 2197.
  They mixed times of day, stretches, both month systems, leap and lost months, `days_after` and
  margins from 0 to 21600. It left out entries beside polar day or night. It also matched for three
  bare sets of formulas, with `delta_t` near both its limits.
- **The two tables,** for a year in each of some 400 time zones, including the dates that Apia and
  Kiritimati skipped and the one that Kwajalein repeated. Every time matched the model's to the
  second, but for Inuvik's clocks, where the program's time zone data is the newer.
- **Panics and splits.** About 850 random temples ran for 2,000 to 9,996 years in all three lists,
  most of them from 60 degrees to the poles, and some with odd altitudes or a fast or slow moon.
  None panicked. For each, 18 years asked for one at a time gave the same entries as together. One
  core printed the same bytes as four.
- **Input.** Wrong and odd values of `days_after`, repeated fields and festivals, names in
  other scripts, wrong zones and years, and files that were cut short, doubled, swapped, linked or
  piped, including the program's own output. Each was followed, or refused with a reason. A full
  disk is reported. README.md's sample entries are what the program prints.
- **Size.** 55,000 festivals for ten years take 1 s, and 1,100 for all the years take 9 s. With
  20,000 more small terms for the moon, all the years take 4 s. Making those larger and quicker
  defeats the curves, as README.md warns: a century then took 3 s, and all the years 272 s. Those
  terms were made up for the purpose, so that isn't counted as a bug.
