# Reviews

## 2027-01-07, at 5b812fc: no bug found

### For the owner to decide
README.md or NOTES.md names each of these gaps, so none counts as a bug, but each could hurt a user.
The runs use examples/formulas.json and examples/pittsburgh.json, changed as shown.

1. **Sidereal formulas give wrong dates, with no warning.** Take the ayanamsa off both means, and
   set `ayanamsa` to `[0]`, as a committee with traditional formulas might. The file is accepted.
   Sunrise on 2027-04-07 is 07:33:57 and not 06:53:34, and 8 of the 338 entries for 2027 to 2036
   change. Shukla Ekadashi moves from 2031-05-03 to 2031-05-02, with no flag. One line of README.md
   warns of this. Should the file have to say which kind it is?
2. **A lost minus sign can be accepted.** NOTES.md says that's near Greenwich or the date line, but
   it reaches Sydney (-33.87, 151.2, `Australia/Sydney`). With a longitude of -151.2, 3 of 2027's 34
   entries change, and in Johannesburg 7 do. A latitude's sign is never checked: Johannesburg at
   26.2 north changes 4. The report doesn't print the place, so the priest can't see the slip.

The owner has settled the next three, and they still behave as NOTES.md says.

3. **Beside polar day, the date that the rule gives may not be shown.** In Tromsø (69.65, 18.96,
   `Europe/Oslo`), Shravana shukla 8 at `midnight` shows only 2031-07-27, for the committee to
   decide. The one midnight that it holds is the 26th's.
4. **A lost month may lead into a leap month that the committee ruled out.** Magha shukla 5, with
   `if_lost_month` `later` and `if_leap_month` `regular`, gets 1983-02-17 in Adhika Phalguna, with
   no flag. It doesn't happen from 2027 to 2199.
5. **The two margins aren't added.** With both at 1800, Rama Navami gets 2029-04-22 and no flag. The
   new moon is 2522 s from the sankranti, so both errors together could make it 2029-03-24.

### What was tried
- **A separate model,** written in Python for this review and not committed. Its dates, flags and
  order matched on about 210,000 entries, for 600 random temples at real places from 1950 to 2197.
  They mixed times of day, stretches, both month systems, leap and lost months, `days_after` and
  margins from 0 to 21600. It left out entries beside polar day or night. It also matched for three
  bare sets of formulas, with `delta_t` near both its limits.
- **The two tables,** for a year in each of some 400 time zones, including the dates that Apia and
  Kiritimati skipped and the one that Kwajalein repeated. Every time matched the model's to the
  second, but for Inuvik's clocks, where the program's time zone data is the newer.
- **Panics and splits.** About 850 random temples ran for 2,000 to 9,996 years in all three lists,
  most of them from 60 degrees to the poles, and some with odd altitudes or a fast or slow moon.
  None panicked. For each, 18 years asked for one at a time gave the same entries as together. One
  core printed the same bytes as four.
- **Input.** Wrong and odd values of `days_after`, repeated fields and festivals, names in
  other scripts, wrong zones and years, and files that were cut short, doubled, swapped, linked or
  piped, including the program's own output. Each was followed, or refused with a reason. A full
  disk is reported. README.md's sample entries are what the program prints.
- **Size.** 55,000 festivals for ten years take 1 s, and 1,100 for all the years take 9 s. With
  20,000 more small terms for the moon, all the years take 4 s. Making those larger and quicker
  defeats the curves, as README.md warns: a century then took 3 s, and all the years 272 s. Those
  terms were made up for the purpose, so that isn't counted as a bug.

## 2027-01-07, at 8830ad5: no bug found in a second look

### For the owner to decide
The five gaps above still stand. In these three, the program does what the file says, so none counts
as a bug, but each gives wrong dates with no warning. The runs use the same two samples.

6. **Changing `months` moves the dark fortnights' festivals a month.** README.md says to start from
   the sample, and lists `amanta` or `purnimanta` without explaining them. Change just that word,
   and 2027's Deepavali is 09-29 and not 10-28. Maha Shivaratri and Janmashtami move too. That's
   right for the months as the sample names them. But both reports say "Ashvina Amavasya", and
   neither says which system it uses. Should the heading say so?
7. **A slip in the ayanamsa or the sun's altitude is accepted.** With the ayanamsa's rate in the
   usual seconds of arc a year, as `[23.857, 50.29]`, 52 of the 338 entries for 2027 to 2036 change.
   Ganesha Chaturthi moves from 2027-09-03 to 2027-10-03. With the wrong sign, 90 change. With a
   `sunrise_altitude` of 0.833 for -0.833, 4 do. Should unlikely values be refused?
8. **The sun's `mean` also sets the time of day,** which README.md doesn't say. Take 2 off its
   constant, and add that back as a term of amplitude `[2]` with an angle of `[90]`. The sun is
   where it was, and no boundary moves, but sunrise on 2027-04-07 is 07:01:34 and not 06:53:34.
   Krishna Ekadashi moves from 2033-12-17 to 2033-12-16, with no flag. The error is 4 minutes a
   degree, so it takes a large correction that's written as a term.

One line of NOTES.md says too much. It says that the other optional fields take `null` as left out.
A festival's do, but `"stretches": null` is refused, with status 1 and a reason that names it.

### What was tried
The scripts were written in Python for this review, and aren't committed.
- **The reasons, which the last review didn't compare.** Every sentence of about 440,000 entries was
  held against the two tables, the temple's rules and its own headline, and so was each summary.
  They came from 400 random temples at 17 places, many of them polar, and 73,000 of the reasons were
  for a missing sunrise or sunset. The names and sunrises of 1.1 million lines of `--list tithis`
  matched too, by both month systems and through leap and lost months.
- **Real errors within the margins.** The moon and the ayanamsa were put off by up to about 0.2
  degrees, in 160 runs of 248 years. None of the 1.8 million entries had a date that the unchanged
  formulas hadn't shown, with margins of 1800 and 21600.
- **Sunrises by another method,** scanning five years with textbook sidereal time at nine places.
  They agree within 5 s up to Reykjavik, and 67 s at Longyearbyen. The scan found no sunrise or
  sunset that the program lacks. The program has one more day there, 7 minutes long, on which the
  two suns differ by enough to decide it. At 89.9 degrees, every entry is left to the committee.
- **The curves,** against the same sky with a quick term and its negative added to defeat them. The
  sunrises of all 9,996 years at eight latitudes, and Pittsburgh's other two lists, were the same
  bytes. So were 600 years under valgrind, which has no AVX-512.
- **Other formulas.** Means that count whole turns from the Kali epoch, and terms that are shuffled
  or split, gave the same bytes. Meeus's fourth powers, Laskar's obliquity and three published
  `delta_t` polynomials are accepted, and the first two take 0.5 s for all the years.
- **Input and output.** A byte order mark, UTF-16, repeated angles and stretches, a `cos` term,
  joiners in Indic names, and odd zones and options were each followed, or refused with a reason. A
  reader that waited two minutes, a non-blocking pipe, and stopping and resuming lost no byte.
  Memory stayed under 9 MB while the reader waited.
