// These tests run the real main on a simulated machine.
import json
import server/scenarios { CommandResult, run_command, write_file }
import ./formulas { FormulasFile }
import ./names { MonthSystem }
import ./observance { Margin }
import ./plain_report
import ./samples { Rules, Town, festival }
import ./temple { Festival, TempleFile }
import ./stretch

pub fn listing_names() -> List<Str> { Listing.all.map(listing => listing.name) }

// Runs a scene with the two files on the disk, as "sky" and "temple".
pub fn with_files(sky: [u8], temple_text: [u8], scene: fn()) {
  scenarios.run(main, autostart: false, files: [("sky", sky), ("temple", temple_text)], scene)
}

fn run_on_texts(sky: [u8], temple_text: [u8], options: Str) -> CommandResult {
  var printed = CommandResult {}
  with_files(sky, temple_text, () => printed = run_command("sky temple {options}"))
  printed
}

pub fn run_on(
  file: TempleFile,
  options: Str,
  sky: FormulasFile = samples.formulas_file(),
) -> CommandResult {
  run_on_texts(json.encode(sky), json.encode(file), options)
}

// Replaces a piece of the temple's text, for a mistake that no TempleFile can hold.
fn run_with_slip(file: TempleFile, right: Str, wrong: Str) -> CommandResult {
  text = json.encode(file)
  expect text.count(right) == 1
  run_on_texts(samples.formulas_text, text.replace(right, wrong), "--from 2027")
}

// The sample's margins and months, with a test's own festivals. If any goes by a stretch, the
// sample's stretches are defined too.
fn temple_keeping(name: Str, place: TempleFile, festivals: [Festival]) -> TempleFile {
  var file = TempleFile { ..place, name, festivals }
  if festivals.any(kept => kept.during is not none) {
    file.stretches = samples.stretches_temple_file().stretches
  }

  file
}

pub fn pittsburgh(festivals: [Festival]) -> TempleFile {
  temple_keeping("Pittsburgh", samples.temple_file(), festivals)
}

pub fn delhi(festivals: [Festival]) -> TempleFile {
  temple_keeping("Delhi", samples.delhi(), festivals)
}

pub fn tromso(festivals: [Festival]) -> TempleFile {
  temple_keeping("Tromso", samples.tromso(), festivals)
}

// Expects the plain version's heading, and then these entries and their summary.
pub fn expect_report(file: TempleFile, from: Int, to: Int, entries: Str) {
  options = if from == to { "--from {from}" } else { "--from {from} --to {to}" }
  stdout = plain_report.heading(file, from, to) + entries
  expect run_on(file, options) == CommandResult { exit_code: 0, stdout }
}

// Returns the report's entry whose first line has this text.
pub fn entry_in(file: TempleFile, year: Int, headline: Str) -> Text {
  output = run_on(file, "--from {year}").stdout
  for entry in output.split_text("\n\n") {
    if entry.cut('\n').0.contains(headline) { return entry }
  }

  panic("no entry has {headline}")
}

fn refusal(exit_code: u8, message: Str) -> CommandResult {
  CommandResult { exit_code, stderr: "panchang: {message}\n" }
}

test "sunrises follow the temple's clock through a change" with scenarios {
  output = run_on(samples.temple_file(), "--from 2027 --list sunrises").stdout
  lines = output.lines()
  expect lines.size == 365
  expect lines[71]
    == "2027-03-13 Sat  sunrise 2027-03-13 06:34:20 EST  sunset 2027-03-13 18:23:45 EST"
  expect lines[72]
    == "2027-03-14 Sun  sunrise 2027-03-14 07:32:43 EDT  sunset 2027-03-14 19:24:49 EDT"
}

test "what can't be planned is refused, with the reason" with scenarios {
  with_files(samples.formulas_text, samples.temple_text, () => {
    not_covered = refusal(1, "the formulas only cover the years 1950 to 2199")
    expect run_command("sky temple --from 1949 --to 1950") == not_covered
    expect run_command("sky temple --from 2199 --to 2200") == not_covered
    expect run_command("sky temple --from 2028 --to 2027").exit_code == 2
    expect run_command("sky nowhere --from 2027") == refusal(2, `"nowhere": no such file or folder`)

    write_file("north", samples.temple_text.replace("40.44", "404.4"))
    expect run_command("sky north --from 2027")
      == refusal(1, `north: "latitude": must be -90 to 90`)
    write_file("tilted", samples.formulas_text.replace("23.439291", "0.409"))
    expect run_command("tilted temple --from 2027")
      == refusal(1, "tilted: obliquity must stay between 20 and 27 degrees")
  })
}

test "an ayanamsa in the wrong units, or with the wrong sign, is refused" with scenarios {
  ayanamsa: List<F64> = each([23.857, 50.29], [-23.857, 1.397])
  sky = FormulasFile { ..samples.formulas_file(), ayanamsa }
  expect run_on(samples.temple_file(), "--from 2027", sky) == refusal(
    1,
    "sky: ayanamsa must start at 0 to 40 degrees, and grow by 0 or else 1 to 2 degrees a century",
  )
}

// These are the sample's means, less its ayanamsa.
test "sidereal formulas are refused" with scenarios {
  var sky = FormulasFile { ..samples.formulas_file(), ayanamsa: [0.0] }
  sky.sun.mean = [256.60312, 35_999.372642, -4.5e-6]
  sky.moon.mean = [194.4593577, 481_266.48434621, -0.0018856]
  options = "--from 2027 --list {each(listing_names())}"
  expect run_on(samples.temple_file(), options, sky) == refusal(
    1,
    "sky: the sun's mean must start at 275 to 285 degrees, whole turns aside, so sidereal formulas need the ayanamsa added to both means",
  )
}

test "each printed lunar day starts when the one before it ends" with scenarios {
  output = run_on(samples.temple_file(), "--from 2027 --to 2028 --list tithis").stdout
  lines = output.lines()
  expect lines[0].starts_with("2026-12-31")
    and lines[lines.size - 1][27..].starts_with("2029-01-01")
  for i in 1..lines.size { expect lines[i][..23] == lines[i - 1][27..50] }
}

test "the report says how its months are named" with scenarios {
  var file = pittsburgh([festival("Deepavali", :kartika, :krishna, 15, :at(:sunset))])
  file.months = :purnimanta
  expected = """
    Pittsburgh: proposed festival dates for 2027, for the priest to review
    Place: 40.440 north, 79.810 west, America/New_York
    Sunrise: the sun's center 0.833 degrees below the horizon
    Months: purnimanta, ending at the full moon

    2027-10-28 Thu  Deepavali
        Kartika Amavasya runs from 2027-10-28 11:18:29 EDT to 2027-10-29 09:36:28 EDT.
        It holds at sunset on 2027-10-28 (18:21:11 EDT).

    1 proposed, 0 too close to call, 0 more for the committee to decide

    """
  expect run_on(file, "--from 2027") == CommandResult { exit_code: 0, stdout: expected }
}

fn two_festivals() -> List<Festival> {
  [
    festival("Ugadi", :chaitra, :shukla, 1, :at(:sunrise)),
    festival("Ganesha Chaturthi", :bhadrapada, :shukla, 4, :at(:midday)),
  ]
}

test "the report says where it's for, and what it takes for sunrise" with scenarios {
  place = samples.temple_at(-26.20413, 28.04731, "Africa/Johannesburg")
  var file = temple_keeping("Johannesburg", place, two_festivals())
  file.sunrise_altitude = 0.833
  expected = """
    Johannesburg: proposed festival dates for 2027, for the priest to review
    Place: 26.204 south, 28.047 east, Africa/Johannesburg
    Sunrise: the sun's center 0.833 degrees above the horizon
    Months: amanta, ending at the new moon

    2027-04-07 Wed  Ugadi
        Chaitra Shukla Pratipada runs from 2027-04-07 01:51:05 SAST to 2027-04-08 00:58:58 SAST.
        It holds at sunrise on 2027-04-07 (06:27:10 SAST).

    2027-09-03 Fri  Ganesha Chaturthi
        Bhadrapada Shukla Chaturthi runs from 2027-09-03 10:49:31 SAST to 2027-09-04 08:56:23 SAST.
        It holds at midday on 2027-09-03 (12:07:27 SAST).

    2 proposed, 0 too close to call, 0 more for the committee to decide

    """
  expect run_on(file, "--from 2027") == CommandResult { exit_code: 0, stdout: expected }
}

test "months may go by the tropical signs, and an altitude of 0 is above the horizon"
    with scenarios {
  var sky = FormulasFile { ..samples.formulas_file(), ayanamsa: [0.0] }
  (sky.sun.mean[0], sky.moon.mean[0]) = (-79.53979, -141.6835523)
  var file = delhi(two_festivals())
  file.sunrise_altitude = 0.0
  expected = """
    Delhi: proposed festival dates for 2027, for the priest to review
    Place: 28.610 north, 77.210 east, Asia/Kolkata
    Sunrise: the sun's center 0.000 degrees above the horizon
    Months: amanta, ending at the new moon

    2027-03-09 Tue  Ugadi
        Chaitra Shukla Pratipada runs from 2027-03-08 14:59:27 IST to 2027-03-09 15:41:11 IST.
        It holds at sunrise on 2027-03-09 (06:42:01 IST).

    2027-08-05 Thu  Ganesha Chaturthi
        Bhadrapada Shukla Chaturthi runs from 2027-08-05 05:09:25 IST to 2027-08-06 02:28:02 IST.
        It holds at midday on 2027-08-05 (12:27:03 IST).

    2 proposed, 0 too close to call, 0 more for the committee to decide

    """
  expect run_on(file, "--from 2027", sky) == CommandResult { exit_code: 0, stdout: expected }
}

test "a proposed date comes with its reasons" with scenarios {
  file = samples.temple_file()
  expect entry_in(file, 2027, "Pittsburgh") == """
    A temple in Pittsburgh: proposed festival dates for 2027, for the priest to review
    Place: 40.440 north, 79.810 west, America/New_York
    Sunrise: the sun's center 0.833 degrees below the horizon
    Months: amanta, ending at the new moon
    """
  expect entry_in(file, 2027, "Shivaratri") == """
    2027-03-06 Sat  Maha Shivaratri
        Magha Krishna Chaturdashi runs from 2027-03-06 01:33:58 EST to 2027-03-07 03:16:49 EST.
        It holds at midnight on 2027-03-06 (2027-03-07 00:30:01 EST).
    """
  expect entry_in(file, 2042, "Janmashtami") == """
    2042-09-06 Sat  Krishna Janmashtami
        The solar month whose new moon names Shravana runs from 2042-07-16 16:36:09 EDT to 2042-08-17 00:59:09 EDT.
        It holds at the new moon of 2042-07-17 01:51:46 EDT and at the new moon of 2042-08-15 14:01:07 EDT, and if_leap_month takes the later.
        Shravana Krishna Ashtami runs from 2042-09-06 01:54:42 EDT to 2042-09-07 00:30:55 EDT.
        It falls between midnight on 2042-09-05 (2042-09-06 01:17:57 EDT) and midnight on 2042-09-06 (2042-09-07 01:17:37 EDT), and if_missed takes the later.
    """
}

test "a boundary that's too close to sunrise is flagged with both dates" with scenarios {
  file = samples.temple_file()
  expect entry_in(file, 2034, "2034-11-22") == """
    2034-11-21 Tue or 2034-11-22 Wed  Shukla Ekadashi  [too close to call]  [for the committee to decide]
        Kartika Shukla Ekadashi runs from 2034-11-21 09:18:38 EST to 2034-11-22 07:14:33 EST.
        It ends 59 s after sunrise on 2034-11-22 (07:13:34 EST), which is within the margin of 120 s.
        Either it falls between sunrise on 2034-11-21 (07:12:27 EST) and sunrise on 2034-11-22 (07:13:34 EST), and there's no if_missed rule.
        Or it holds at sunrise on 2034-11-22 (07:13:34 EST).
    """
  expect run_on(file, "--from 2034 --list tithis").stdout.contains(
    "Kartika Shukla Ekadashi: between the sunrises of 2034-11-21 and 2034-11-22, or sunrise on 2034-11-22 [too close to call]\n"
  )
}

test "a close boundary that can't change the date is only mentioned" with scenarios {
  var file = samples.temple_file()
  for edit kept in file.festivals {
    if kept.month is none { (kept.if_twice, kept.if_missed) = (none, :later) }
  }

  entry = entry_in(file, 2034, "2034-11-22")
  expect entry.starts_with("2034-11-22 Wed  Shukla Ekadashi\n")
  expect entry.contains("It ends 59 s after sunrise")
  expect entry.ends_with("The outcome is the same either way.")
}

test "a day with no sunrise is left to the committee" with scenarios {
  file = TempleFile { ..samples.temple_file(), latitude: 75.0 }
  expect entry_in(file, 2027, "Guru") == """
    2027-07-17 Sat or 2027-07-18 Sun  Guru Purnima  [for the committee to decide]
        Ashadha Purnima runs from 2027-07-17 09:18:44 EDT to 2027-07-18 11:44:59 EDT.
        The sun doesn't rise and set as usual on 2027-07-17, so there's no sunrise to go by.
    """
  expect run_on(file, "--from 2027 --list sunrises").stdout
    .starts_with("2027-01-01 Fri  no sunrise  no sunset\n")
}

// Tromsø's sun rises and sets on 27 November 2027, and doesn't rise on the 28th.
test "a midnight that's missing is put down to the day with no sunrise" with scenarios {
  var file = samples.tromso()
  file.festivals[0].month = :kartika
  expect entry_in(file, 2027, "Shivaratri").ends_with(
    "The sun doesn't rise and set as usual on 2027-11-28, so there's no midnight to go by."
  )
}

test "the summary counts each entry once" with scenarios {
  output = run_on(samples.temple_file(), "--from 2034").stdout
  headlines = output.lines().filter(line => line.starts_with("2034-"))
  settled = headlines.count(line => not line.contains("["))
  open = headlines.size - settled - 1
  expect output.ends_with(
    "\n{settled} proposed, 1 too close to call, {open} more for the committee to decide\n"
  )
}

fn expect_plain_output(sky: FormulasFile, file: TempleFile, from: Int, to: Int) {
  plain = plain_report.Years(formulas.Formulas.of(sky), temple.Temple.of(file), from, to)
  for (list, expected) in [
    ("festivals", plain.festival_report()),
    ("tithis", plain.tithi_list()),
    ("sunrises", plain.sunrise_list()),
  ] {
    printed = run_on(file, "--from {from} --to {to} --list {list}", sky)
    expect printed == CommandResult { exit_code: 0, stdout: expected }
  }
}

test "every byte that's printed for 60 observances is the plain version's" with scenarios {
  set_time_limit(120s)
  file = samples.busy_temple_file()
  expect_plain_output(samples.formulas_file(), file, 1980, 2000)
}

// New York's clocks were first set to standard time in 1883, and Apia skipped a date in 2011.
test "so it is in the first and last years, and where clocks jumped" with scenarios {
  set_time_limit(120s)
  (file, year) = each(
    (samples.temple_file(), 2),
    (samples.temple_file(), 1883),
    (samples.temple_file(), 9996),
    (samples.temple_at(-13.83, -171.76, "Pacific/Apia"), 1892),
    (samples.temple_at(-13.83, -171.76, "Pacific/Apia"), 2011),
  )

  expect_plain_output(samples.widened_formulas_file(), file, year, year + 1)
}

type FirstYear = Int where 1950 <= it < 2199

test "so it is for any temple" (
  town: Town,
  year: FirstYear,
  months: MonthSystem,
  margin: Margin,
  rules: Rules,
) with scenarios {
  set_time_limit(120s)
  file = samples.temple_in(town, months, margin, rules)
  expect_plain_output(samples.formulas_file(), file, year, year + 1)
}

// With this many festivals, each year is a batch. The margin puts entries in doubt across new year.
test "so it is where batches meet" with scenarios {
  set_time_limit(120s)
  var file = samples.busy_temple_file()
  file.tithi_margin_seconds = 21_600
  file.festivals = file.festivals.repeat(7)
  expect_plain_output(samples.formulas_file(), file, 1981, 1984)
}

// The cores share the spare sheets, and finish their batches in any order.
test "so it is whichever core is quickest" with scenarios {
  set_time_limit(120s)
  var file = samples.temple_file()
  file.festivals = file.festivals.repeat(1400 / temple.Temple.of(file).entries_a_year())
  plain = plain_report.Years(samples.sample_formulas(), temple.Temple.of(file), 2027, 2032)
  expected = CommandResult { exit_code: 0, stdout: plain.festival_report() }
  with_files(samples.formulas_text, json.encode(file), () => {
    expect simulate(only: [], () => run_command("sky temple --from 2027 --to 2032")) == expected
  })
}

// The almanacs have to reach far enough for the longest lunations, and the widest margins.
test "so it is for the slowest and fastest moons" (
  months: MonthSystem,
  rules: Rules,
  year: FirstYear,
) with scenarios {
  set_time_limit(120s)
  var sky = samples.formulas_file()
  sky.moon = formulas.WrittenSeries { mean: [218.0, each(9.03, 18.94) * 36_525.0], terms: [] }
  file = samples.temple_in(:london, months, 21_600, rules)
  expect_plain_output(sky, file, year, year)
}

// Kiritimati's clocks went 40 minutes forward in 1979, which takes this place's noon past 16:00.
test "the first year in which noon is far off is reported, before anything is printed"
    with scenarios {
  file = samples.temple_at(1.87, 148.0, "Pacific/Kiritimati")
  expect run_on(file, "--from 1400 --to 2500", samples.widened_formulas_file()) == refusal(
    1,
    "longitude and time_zone put noon over four hours from 12:00 in 1979. West is negative",
  )
}

test "any, all and most can each give another date" with scenarios {
  by_any = festival("Shivaratri by any", :magha, :krishna, 14, :during("nishita", :any))
  file = delhi([
    Festival { ..by_any, if_twice: :later },
    Festival { ..by_any, name: "Shivaratri by all", covering: :all, if_twice: :later },
    Festival { ..by_any, name: "Shivaratri by most", covering: :most, if_twice: :later },
  ])

  expected = """
    2018-02-13 Tue  Shivaratri by all
        Magha Krishna Chaturdashi runs from 2018-02-13 22:34:55 IST to 2018-02-15 00:46:50 IST.
        It covers 3083 of 3083 s of nishita on 2018-02-13 (2018-02-14 00:09:26 IST to 2018-02-14 01:00:49 IST).
        It counts on 2018-02-13.

    2018-02-13 Tue  Shivaratri by most
        Magha Krishna Chaturdashi runs from 2018-02-13 22:34:55 IST to 2018-02-15 00:46:50 IST.
        It covers 3083 of 3083 s of nishita on 2018-02-13 (2018-02-14 00:09:26 IST to 2018-02-14 01:00:49 IST).
        It covers 2243 of 3077 s of nishita on 2018-02-14 (2018-02-15 00:09:27 IST to 2018-02-15 01:00:44 IST).
        It counts on 2018-02-13 and 2018-02-14, and misses less of the earlier.

    2018-02-14 Wed  Shivaratri by any
        Magha Krishna Chaturdashi runs from 2018-02-13 22:34:55 IST to 2018-02-15 00:46:50 IST.
        It covers 3083 of 3083 s of nishita on 2018-02-13 (2018-02-14 00:09:26 IST to 2018-02-14 01:00:49 IST).
        It covers 2243 of 3077 s of nishita on 2018-02-14 (2018-02-15 00:09:27 IST to 2018-02-15 01:00:44 IST).
        It counts on 2018-02-13 and 2018-02-14, and if_twice takes the later.

    3 proposed, 0 too close to call, 0 more for the committee to decide

    """
  expect_report(file, 2018, 2018, expected)
}

test "by most, two stretches that are wholly covered go to if_twice" with scenarios {
  shravana = festival("Shravana Pradosha", :shravana, :shukla, 13, :during("pradosha", :most))
  file = pittsburgh([
    Festival { ..shravana, name: "Pausha Pradosha", month: :pausha },
    shravana,
    Festival { ..shravana, name: "Shravana Pradosha, ruled", if_twice: :earlier },
  ])

  expected = """
    2027-01-19 Tue  Pausha Pradosha
        Pausha Shukla Trayodashi runs from 2027-01-19 18:11:47 EST to 2027-01-20 14:42:00 EST.
        It covers 7270 of 10275 s of pradosha on 2027-01-19 (2027-01-19 17:21:42 EST to 2027-01-19 20:12:57 EST).
        It counts on 2027-01-19.

    2027-08-13 Fri or 2027-08-14 Sat  Shravana Pradosha  [for the committee to decide]
        Shravana Shukla Trayodashi runs from 2027-08-13 19:51:39 EDT to 2027-08-14 22:24:15 EDT.
        It covers 7312 of 7312 s of pradosha on 2027-08-13 (2027-08-13 20:19:36 EDT to 2027-08-13 22:21:28 EDT).
        It covers 7340 of 7340 s of pradosha on 2027-08-14 (2027-08-14 20:18:16 EDT to 2027-08-14 22:20:36 EDT).
        It counts on 2027-08-13 and 2027-08-14, and there's no if_twice rule.

    2027-08-13 Fri  Shravana Pradosha, ruled
        Shravana Shukla Trayodashi runs from 2027-08-13 19:51:39 EDT to 2027-08-14 22:24:15 EDT.
        It covers 7312 of 7312 s of pradosha on 2027-08-13 (2027-08-13 20:19:36 EDT to 2027-08-13 22:21:28 EDT).
        It covers 7340 of 7340 s of pradosha on 2027-08-14 (2027-08-14 20:18:16 EDT to 2027-08-14 22:20:36 EDT).
        It counts on 2027-08-13 and 2027-08-14, and if_twice takes the earlier.

    2 proposed, 0 too close to call, 1 more for the committee to decide

    """
  expect_report(file, 2027, 2027, expected)
}

test "a lunar day that covers no whole stretch goes to if_missed" with scenarios {
  file = pittsburgh([
    festival("Jaya Ekadashi", :magha, :shukla, 11, :during("arunodaya", :all), if_missed: :later),
    festival("Jaya Ekadashi, unruled", :magha, :shukla, 11, :during("arunodaya", :all)),
    festival("Jaya Ekadashi by any", :magha, :shukla, 11, :during("arunodaya", :any)),
  ])

  expected = """
    2029-01-25 Thu or 2029-01-26 Fri  Jaya Ekadashi, unruled  [for the committee to decide]
        Magha Shukla Ekadashi runs from 2029-01-25 06:20:52 EST to 2029-01-26 06:43:39 EST.
        It covers 4407 of 6769 s of arunodaya on 2029-01-25 (2029-01-25 05:41:30 EST to 2029-01-25 07:34:19 EST).
        It covers 3759 of 6753 s of arunodaya on 2029-01-26 (2029-01-26 05:41:00 EST to 2029-01-26 07:33:33 EST).
        It counts on neither 2029-01-25 nor 2029-01-26, and there's no if_missed rule.

    2029-01-25 Thu or 2029-01-26 Fri  Jaya Ekadashi by any  [for the committee to decide]
        Magha Shukla Ekadashi runs from 2029-01-25 06:20:52 EST to 2029-01-26 06:43:39 EST.
        It covers 4407 of 6769 s of arunodaya on 2029-01-25 (2029-01-25 05:41:30 EST to 2029-01-25 07:34:19 EST).
        It covers 3759 of 6753 s of arunodaya on 2029-01-26 (2029-01-26 05:41:00 EST to 2029-01-26 07:33:33 EST).
        It counts on 2029-01-25 and 2029-01-26, and there's no if_twice rule.

    2029-01-26 Fri  Jaya Ekadashi
        Magha Shukla Ekadashi runs from 2029-01-25 06:20:52 EST to 2029-01-26 06:43:39 EST.
        It covers 4407 of 6769 s of arunodaya on 2029-01-25 (2029-01-25 05:41:30 EST to 2029-01-25 07:34:19 EST).
        It covers 3759 of 6753 s of arunodaya on 2029-01-26 (2029-01-26 05:41:00 EST to 2029-01-26 07:33:33 EST).
        It counts on neither 2029-01-25 nor 2029-01-26, and if_missed takes the later.

    1 proposed, 0 too close to call, 2 more for the committee to decide

    """
  expect_report(file, 2029, 2029, expected)
}

test "uncovered times within twice the margin are too close to call" with scenarios {
  dashami = festival("Vijayadashami", :ashvina, :shukla, 10, :during("aparahna", :most))
  file = pittsburgh([
    festival("Deepavali", :ashvina, :krishna, 15, :during("pradosha", :most)),
    Festival { ..dashami, if_twice: :earlier },
  ])

  expected = """
    2044-10-01 Sat  Vijayadashami
        Ashvina Shukla Dashami runs from 2044-09-30 15:11:59 EDT to 2044-10-01 17:26:33 EDT.
        It covers 5314 of 8477 s of aparahna on 2044-09-30 (2044-09-30 14:19:16 EDT to 2044-09-30 16:40:33 EDT).
        It covers 8446 of 8446 s of aparahna on 2044-10-01 (2044-10-01 14:18:41 EDT to 2044-10-01 16:39:27 EDT).
        It counts on 2044-09-30 and 2044-10-01, and misses less of the later.

    2044-10-19 Wed or 2044-10-20 Thu  Deepavali  [too close to call]
        Ashvina Amavasya runs from 2044-10-19 20:01:25 EDT to 2044-10-20 19:36:30 EDT.
        It covers 4060 of 9409 s of pradosha on 2044-10-19 (2044-10-19 18:32:16 EDT to 2044-10-19 21:09:05 EDT).
        It covers 3940 of 9439 s of pradosha on 2044-10-20 (2044-10-20 18:30:50 EDT to 2044-10-20 21:08:09 EDT).
        The margin of 120 s allows more than one reading.
        Either it counts on 2044-10-19 and 2044-10-20, and misses less of the earlier.
        Or it counts on 2044-10-19 and 2044-10-20, and misses less of the later.

    1 proposed, 1 too close to call, 0 more for the committee to decide

    """
  expect_report(file, 2044, 2044, expected)
}

test "a stretch that's barely missed is listed, though it can't change the date" with scenarios {
  file =
    pittsburgh([festival("Kartika Pradosha", :kartika, :shukla, 13, :during("pradosha", :most))])

  expected = """
    2031-11-25 Tue  Kartika Pradosha
        Kartika Shukla Trayodashi runs from 2031-11-25 16:51:40 EST to 2031-11-26 16:54:29 EST.
        It covers 10346 of 10346 s of pradosha on 2031-11-25 (2031-11-25 16:55:30 EST to 2031-11-25 19:47:56 EST).
        It covers 0 of 10364 s of pradosha on 2031-11-26 (2031-11-26 16:55:02 EST to 2031-11-26 19:47:46 EST).
        The margin of 120 s allows more than one reading.
        Either it counts on 2031-11-25.
        Or it counts on 2031-11-25 and 2031-11-26, and misses less of the earlier.
        The outcome is the same either way.

    1 proposed, 0 too close to call, 0 more for the committee to decide

    """
  expect_report(file, 2031, 2031, expected)
}

test "a stretch that's barely covered may leave the date to the committee" with scenarios {
  file = pittsburgh([
    festival("Prabodhini Ekadashi", :kartika, :shukla, 11, :during("arunodaya", :all)),
    festival("Deepavali", :ashvina, :krishna, 15, :during("pradosha", :most)),
  ])

  expected = """
    2034-11-10 Fri  Deepavali
        Ashvina Amavasya runs from 2034-11-09 17:50:18 EST to 2034-11-10 20:16:04 EST.
        It covers 7401 of 9991 s of pradosha on 2034-11-09 (2034-11-09 17:07:08 EST to 2034-11-09 19:53:39 EST).
        It covers 10017 of 10017 s of pradosha on 2034-11-10 (2034-11-10 17:06:09 EST to 2034-11-10 19:53:06 EST).
        It counts on 2034-11-09 and 2034-11-10, and misses less of the later.

    2034-11-21 Tue or 2034-11-22 Wed  Prabodhini Ekadashi  [too close to call]  [for the committee to decide]
        Kartika Shukla Ekadashi runs from 2034-11-21 09:18:38 EST to 2034-11-22 07:14:33 EST.
        It covers 0 of 6835 s of arunodaya on 2034-11-21 (2034-11-21 05:18:32 EST to 2034-11-21 07:12:27 EST).
        It covers 6849 of 6849 s of arunodaya on 2034-11-22 (2034-11-22 05:19:25 EST to 2034-11-22 07:13:34 EST).
        The margin of 120 s allows more than one reading.
        Either it counts on neither 2034-11-21 nor 2034-11-22, and there's no if_missed rule.
        Or it counts on 2034-11-22.

    1 proposed, 1 too close to call, 0 more for the committee to decide

    """
  expect_report(file, 2034, 2034, expected)
}

test "a festival needs a time of day, or else a stretch that's defined and how to cover it"
    with scenarios {
  one_time = `"festivals[0]": needs either at or during, and not both`
  a_pair = `"festivals[0]": needs both during and covering, or neither`
  (members, reason) = each(
    (
      `, "during": "pradosa", "covering": "most"`,
      `during "pradosa" isn't one of the temple's stretches`,
    ),
    (`, "during": "pradosha", "covering": "most", "at": "sunset"`, one_time),
    ("", one_time),
    (`, "covering": "most"`, one_time),
    (`, "during": "pradosha"`, a_pair),
    (`, "covering": "most", "at": "sunset"`, a_pair),
  )

  file = pittsburgh([festival("Deepavali", :ashvina, :krishna, 15, :during("pradosha", :most))])
  expect run_with_slip(file, `,"during":"pradosha","covering":"most"`, members)
    == refusal(1, "temple: {reason}")
}

test "a stretch that lacks its sunset is left to the committee, by name" with scenarios {
  var file =
    pittsburgh([festival("Guru Purnima", :ashadha, :shukla, 15, :during("pradosha", :any))])
  file.latitude = 75.0
  expect entry_in(file, 2027, "Guru") == """
    2027-07-17 Sat or 2027-07-18 Sun  Guru Purnima  [for the committee to decide]
        Ashadha Purnima runs from 2027-07-17 09:18:44 EDT to 2027-07-18 11:44:59 EDT.
        The sun doesn't rise and set as usual on 2027-07-17, so there's no pradosha to go by.
    """
}

// It takes a long lunar day, and nights as short as Akureyri's.
test "three dates that count are left to the committee" with scenarios {
  var file = samples.temple_at(65.68, -18.09, "Atlantic/Reykjavik")
  file.stretches["daytime"] = stretch.Stretch { of: :day, parts: 1, first: 1, last: 1 }
  file.festivals[9] = Festival { ..file.festivals[9], at: none, during: "daytime", covering: :most }

  expect entry_in(file, 2051, "2051-06-18") == """
    2051-06-18 Sun or 2051-06-19 Mon or 2051-06-20 Tue  Shukla Ekadashi  [for the committee to decide]
        Jyeshtha Shukla Ekadashi runs from 2051-06-19 00:06:29 GMT to 2051-06-20 02:22:08 GMT.
        It covers 2900 of 84008 s of daytime on 2051-06-18 (2051-06-18 01:34:41 GMT to 2051-06-19 00:54:49 GMT).
        It covers 84253 of 84253 s of daytime on 2051-06-19 (2051-06-19 01:32:32 GMT to 2051-06-20 00:56:45 GMT).
        It covers 3065 of 84407 s of daytime on 2051-06-20 (2051-06-20 01:31:03 GMT to 2051-06-21 00:57:50 GMT).
        It counts on 2051-06-18 and 2051-06-19 and 2051-06-20, which no rule covers.
    """
}

test "every byte that's printed for any stretches is the plain version's" (
  town: Town,
  year: FirstYear,
  months: MonthSystem,
  margin: Margin,
  rules: Rules,
  seed: u32,
) with scenarios {
  set_time_limit(120s)
  file = samples.with_stretches(samples.temple_in(town, months, margin, rules), seed)
  expect_plain_output(samples.formulas_file(), file, year, year + 1)
}

// Each year is a batch, and Tromsø goes into and out of polar night and day.
test "so it is for stretches where batches meet, and near the pole" with scenarios {
  set_time_limit(120s)
  var file = samples.busy_temple_file()
  (file.latitude, file.longitude, file.time_zone) = (each(60.0, 69.65), 18.96, "Europe/Oslo")
  file.tithi_margin_seconds = each(120, 21_600)
  file.festivals = file.festivals.repeat(4)
  mixed = samples.with_stretches(file, 1)
  expect_plain_output(samples.formulas_file(), mixed, 1981, 1984)
}

test "any days_after but a whole number from 1 to 30 is refused, by name" with scenarios {
  value = each("0", "31", "-1", "1.5", "1.0", "99999999999999999999", `"1"`, "true", "[1]", "null")
  file =
    delhi([festival("Holi", :phalguna, :shukla, 15, :during("pradosha", :most), days_after: 1)])
  printed = run_with_slip(file, `"days_after":1`, "\"days_after\":{value}")
  expect printed.exit_code == 1 and printed.stdout == ""
  expect printed.stderr.contains("days_after")
}

test "Holi is kept the day after Holika Dahan" with scenarios {
  file = delhi([
    festival("Holika Dahan", :phalguna, :shukla, 15, :during("pradosha", :most)),
    festival("Holi", :phalguna, :shukla, 15, :during("pradosha", :most), days_after: 1),
    festival("Pratipada at sunrise", :phalguna, :krishna, 1, :at(:sunrise)),
  ])

  expected = """
    2025-03-13 Thu  Holika Dahan
        Phalguna Purnima runs from 2025-03-13 10:36:28 IST to 2025-03-14 12:24:47 IST.
        It covers 8683 of 8683 s of pradosha on 2025-03-13 (2025-03-13 18:28:26 IST to 2025-03-13 20:53:09 IST).
        It counts on 2025-03-13.

    2025-03-14 Fri  Holi
        Phalguna Purnima runs from 2025-03-13 10:36:28 IST to 2025-03-14 12:24:47 IST.
        It covers 8683 of 8683 s of pradosha on 2025-03-13 (2025-03-13 18:28:26 IST to 2025-03-13 20:53:09 IST).
        It counts on 2025-03-13.
        The festival is kept 1 day after 2025-03-13.

    2025-03-15 Sat  Pratipada at sunrise
        Phalguna Krishna Pratipada runs from 2025-03-14 12:24:47 IST to 2025-03-15 14:33:53 IST.
        It holds at sunrise on 2025-03-15 (06:30:55 IST).

    3 proposed, 0 too close to call, 0 more for the committee to decide

    """
  expect_report(file, 2025, 2025, expected)
}

test "a festival that's kept later takes its place by the later date" with scenarios {
  var chaturthi = festival("Ganesha Chaturthi", :bhadrapada, :shukla, 4, :at(:midday))
  (chaturthi.if_twice, chaturthi.if_missed) = (:earlier, :earlier)
  file = pittsburgh([
    Festival { ..chaturthi, name: "Tenth day's visarjan", days_after: 9 },
    Festival { ..chaturthi, name: "Fifth day's visarjan", days_after: 4 },
    chaturthi,
    Festival { ..chaturthi, name: "Radha Ashtami", tithi: 8, at: :sunrise },
  ])

  expected = """
    2027-09-03 Fri  Ganesha Chaturthi
        Bhadrapada Shukla Chaturthi runs from 2027-09-03 04:49:31 EDT to 2027-09-04 02:56:23 EDT.
        It holds at midday on 2027-09-03 (13:18:16 EDT).

    2027-09-07 Tue  Fifth day's visarjan
        Bhadrapada Shukla Chaturthi runs from 2027-09-03 04:49:31 EDT to 2027-09-04 02:56:23 EDT.
        It holds at midday on 2027-09-03 (13:18:16 EDT).
        The festival is kept 4 days after 2027-09-03.

    2027-09-07 Tue  Radha Ashtami
        Bhadrapada Shukla Ashtami runs from 2027-09-07 01:58:34 EDT to 2027-09-08 03:14:48 EDT.
        It holds at sunrise on 2027-09-07 (06:52:11 EDT).

    2027-09-12 Sun  Tenth day's visarjan
        Bhadrapada Shukla Chaturthi runs from 2027-09-03 04:49:31 EDT to 2027-09-04 02:56:23 EDT.
        It holds at midday on 2027-09-03 (13:18:16 EDT).
        The festival is kept 9 days after 2027-09-03.

    4 proposed, 0 too close to call, 0 more for the committee to decide

    """
  expect_report(file, 2027, 2027, expected)
}

test "the days count from the date that if_missed takes" with scenarios {
  ugadi =
    festival("Ugadi", :chaitra, :shukla, 1, :at(:sunrise), if_twice: :earlier, if_missed: :earlier)
  file = pittsburgh([ugadi, Festival { ..ugadi, name: "Feast after Ugadi", days_after: 2 }])
  expected = """
    2035-04-08 Sun  Ugadi
        Chaitra Shukla Pratipada runs from 2035-04-08 06:57:53 EDT to 2035-04-09 04:22:20 EDT.
        It falls between sunrise on 2035-04-08 (06:51:53 EDT) and sunrise on 2035-04-09 (06:50:19 EDT), and if_missed takes the earlier.

    2035-04-10 Tue  Feast after Ugadi
        Chaitra Shukla Pratipada runs from 2035-04-08 06:57:53 EDT to 2035-04-09 04:22:20 EDT.
        It falls between sunrise on 2035-04-08 (06:51:53 EDT) and sunrise on 2035-04-09 (06:50:19 EDT), and if_missed takes the earlier.
        The festival is kept 2 days after 2035-04-08.

    2 proposed, 0 too close to call, 0 more for the committee to decide

    """
  expect_report(file, 2035, 2035, expected)
}

test "a monthly festival is kept later each month" with scenarios {
  parana = festival("Parana", none, :shukla, 11, :during("arunodaya", :all), days_after: 1)
  file = pittsburgh([Festival { ..parana, if_twice: :later, if_missed: :later }])
  expected = """
    2027-01-19 Tue  Parana
        Pausha Shukla Ekadashi runs from 2027-01-17 23:57:34 EST to 2027-01-18 21:19:57 EST.
        It covers 6878 of 6878 s of arunodaya on 2027-01-18 (2027-01-18 05:44:27 EST to 2027-01-18 07:39:05 EST).
        It counts on 2027-01-18.
        The festival is kept 1 day after 2027-01-18.

    2027-02-18 Thu  Parana
        Magha Shukla Ekadashi runs from 2027-02-16 09:49:49 EST to 2027-02-17 07:02:17 EST.
        It covers 0 of 6379 s of arunodaya on 2027-02-16 (2027-02-16 05:25:18 EST to 2027-02-16 07:11:37 EST).
        It covers 5878 of 6359 s of arunodaya on 2027-02-17 (2027-02-17 05:24:19 EST to 2027-02-17 07:10:18 EST).
        It counts on neither 2027-02-16 nor 2027-02-17, and if_missed takes the later.
        The festival is kept 1 day after 2027-02-17.

    2027-03-19 Fri  Parana
        Phalguna Shukla Ekadashi runs from 2027-03-17 18:51:47 EDT to 2027-03-18 16:21:40 EDT.
        It covers 5746 of 5746 s of arunodaya on 2027-03-18 (2027-03-18 05:50:26 EDT to 2027-03-18 07:26:12 EDT).
        It counts on 2027-03-18.
        The festival is kept 1 day after 2027-03-18.

    2027-04-17 Sat  Parana
        Chaitra Shukla Ekadashi runs from 2027-04-16 01:52:03 EDT to 2027-04-16 23:58:19 EDT.
        It covers 5132 of 5132 s of arunodaya on 2027-04-16 (2027-04-16 05:14:04 EDT to 2027-04-16 06:39:36 EDT).
        It counts on 2027-04-16.
        The festival is kept 1 day after 2027-04-16.

    2027-05-17 Mon  Parana
        Vaishakha Shukla Ekadashi runs from 2027-05-15 08:47:58 EDT to 2027-05-16 07:43:55 EDT.
        It covers 4588 of 4588 s of arunodaya on 2027-05-16 (2027-05-16 04:45:40 EDT to 2027-05-16 06:02:08 EDT).
        It counts on 2027-05-16.
        The festival is kept 1 day after 2027-05-16.

    2027-06-15 Tue  Parana
        Jyeshtha Shukla Ekadashi runs from 2027-06-13 16:42:39 EDT to 2027-06-14 16:38:38 EDT.
        It covers 4304 of 4304 s of arunodaya on 2027-06-14 (2027-06-14 04:36:40 EDT to 2027-06-14 05:48:24 EDT).
        It counts on 2027-06-14.
        The festival is kept 1 day after 2027-06-14.

    2027-07-14 Wed  Parana
        Ashadha Shukla Ekadashi runs from 2027-07-13 02:39:25 EDT to 2027-07-14 03:40:54 EDT.
        It covers 4401 of 4401 s of arunodaya on 2027-07-13 (2027-07-13 04:46:48 EDT to 2027-07-13 06:00:09 EDT).
        It counts on 2027-07-13.
        The festival is kept 1 day after 2027-07-13.

    2027-08-13 Fri  Parana
        Shravana Shukla Ekadashi runs from 2027-08-11 15:29:17 EDT to 2027-08-12 17:30:13 EDT.
        It covers 4839 of 4839 s of arunodaya on 2027-08-12 (2027-08-12 05:06:22 EDT to 2027-08-12 06:27:01 EDT).
        It counts on 2027-08-12.
        The festival is kept 1 day after 2027-08-12.

    2027-09-12 Sun  Parana
        Bhadrapada Shukla Ekadashi runs from 2027-09-10 07:30:52 EDT to 2027-09-11 10:06:28 EDT.
        It covers 5435 of 5435 s of arunodaya on 2027-09-11 (2027-09-11 05:25:26 EDT to 2027-09-11 06:56:01 EDT).
        It counts on 2027-09-11.
        The festival is kept 1 day after 2027-09-11.

    2027-10-11 Mon  Parana
        Ashvina Shukla Ekadashi runs from 2027-10-10 02:10:55 EDT to 2027-10-11 04:38:55 EDT.
        It covers 6048 of 6048 s of arunodaya on 2027-10-10 (2027-10-10 05:43:54 EDT to 2027-10-10 07:24:42 EDT).
        It counts on 2027-10-10.
        The festival is kept 1 day after 2027-10-10.

    2027-11-10 Wed  Parana
        Kartika Shukla Ekadashi runs from 2027-11-08 21:04:58 EST to 2027-11-09 22:41:41 EST.
        It covers 6639 of 6639 s of arunodaya on 2027-11-09 (2027-11-09 05:07:34 EST to 2027-11-09 06:58:13 EST).
        It counts on 2027-11-09.
        The festival is kept 1 day after 2027-11-09.

    2027-12-10 Fri  Parana
        Margashirsha Shukla Ekadashi runs from 2027-12-08 16:29:29 EST to 2027-12-09 16:50:28 EST.
        It covers 7024 of 7024 s of arunodaya on 2027-12-09 (2027-12-09 05:33:23 EST to 2027-12-09 07:30:27 EST).
        It counts on 2027-12-09.
        The festival is kept 1 day after 2027-12-09.

    12 proposed, 0 too close to call, 0 more for the committee to decide

    """
  expect_report(file, 2027, 2027, expected)
}

test "30 days later counts a leap day" with scenarios {
  file = pittsburgh([festival("Recital ends", :magha, :shukla, 5, :at(:sunrise), days_after: 30)])

  expected = """
    2028-03-01 Wed  Recital ends
        Magha Shukla Panchami runs from 2028-01-30 20:45:08 EST to 2028-01-31 22:58:13 EST.
        It holds at sunrise on 2028-01-31 (07:29:55 EST).
        The festival is kept 30 days after 2028-01-31.

    1 proposed, 0 too close to call, 0 more for the committee to decide

    """
  expect_report(file, 2028, 2028, expected)
}

test "an entry that's in doubt has each of its dates moved, and keeps its flags" with scenarios {
  file = pittsburgh([festival("Parana", :kartika, :shukla, 11, :at(:sunrise), days_after: 1)])

  expected = """
    2034-11-22 Wed or 2034-11-23 Thu  Parana  [too close to call]  [for the committee to decide]
        Kartika Shukla Ekadashi runs from 2034-11-21 09:18:38 EST to 2034-11-22 07:14:33 EST.
        It ends 59 s after sunrise on 2034-11-22 (07:13:34 EST), which is within the margin of 120 s.
        Either it falls between sunrise on 2034-11-21 (07:12:27 EST) and sunrise on 2034-11-22 (07:13:34 EST), and there's no if_missed rule.
        Or it holds at sunrise on 2034-11-22 (07:13:34 EST).
        The festival is kept 1 day after 2034-11-21 or 2034-11-22.

    0 proposed, 1 too close to call, 0 more for the committee to decide

    """
  expect_report(file, 2034, 2034, expected)
}

// Each year is a batch. 1983 has a lost month, and Apia repeated a date in 1892 and skipped one in
// 2011.
test "every byte that's printed with days_after is the plain version's" with scenarios {
  set_time_limit(120s)
  (town, year) =
    each((Town.tromso, 1982), (:apia, 1891), (:apia, 2010), (:london, 2), (:sydney, 9995))
  var file = samples.busy_temple_file()
  (file.latitude, file.longitude, file.time_zone) = (town.latitude, town.longitude, town.time_zone)
  file.tithi_margin_seconds = each(120, 21_600)
  file.festivals = file.festivals.repeat(4)
  delayed = samples.with_delays(samples.with_stretches(file, 1), u32(year))
  expect_plain_output(samples.widened_formulas_file(), delayed, year, year + 2)
}

test "beside polar day, the date whose midnight the lunar day holds is shown" with scenarios {
  file = tromso([festival("Ashtami", :shravana, :shukla, 8, :at(:midnight))])

  expected = """
    2031-07-26 Sat or 2031-07-27 Sun  Ashtami  [for the committee to decide]
        Shravana Shukla Ashtami runs from 2031-07-27 00:51:05 CEST to 2031-07-28 00:08:31 CEST.
        The sun doesn't rise and set as usual on 2031-07-25, so there's no midnight to go by.

    0 proposed, 0 too close to call, 1 more for the committee to decide

    """
  expect_report(file, 2031, 2031, expected)
}

test "beside polar night, so is the date whose stretch it overlaps" with scenarios {
  file = tromso([
    festival("Vigil", :pausha, :krishna, 14, :during("nishita", :any)),
    festival("Feast", :pausha, :krishna, 14, :during("nishita", :any), days_after: 1),
  ])

  expected = """
    2045-01-15 Sun or 2045-01-16 Mon or 2045-01-17 Tue  Vigil  [for the committee to decide]
        Pausha Krishna Chaturdashi runs from 2045-01-16 00:13:43 CET to 2045-01-17 02:46:10 CET.
        The sun doesn't rise and set as usual on 2045-01-14, so there's no nishita to go by.

    2045-01-16 Mon or 2045-01-17 Tue or 2045-01-18 Wed  Feast  [for the committee to decide]
        Pausha Krishna Chaturdashi runs from 2045-01-16 00:13:43 CET to 2045-01-17 02:46:10 CET.
        The sun doesn't rise and set as usual on 2045-01-14, so there's no nishita to go by.
        The festival is kept 1 day after 2045-01-15 or 2045-01-16 or 2045-01-17.

    0 proposed, 0 too close to call, 2 more for the committee to decide

    """
  expect_report(file, 2045, 2045, expected)
}
