// These tests run the real main on a simulated machine. This file has their helpers, and the parts
// of an ordinary report. Each main_*.tests has one more subject.
import json
import server/scenarios { CommandResult, run_command }
import ./formulas { FormulasFile }
import ./plain_report
import ./samples { festival }
import ./temple { Festival, TempleFile }

pub fn listing_names() -> List<Str> { Listing.all.map(listing => listing.name) }

// Runs a scene with the two files on the disk, as "sky" and "temple".
pub fn with_files(sky: [u8], temple_text: [u8], scene: fn()) {
  scenarios.run(main, autostart: false, files: [("sky", sky), ("temple", temple_text)], scene)
}

pub fn run_on_texts(sky: [u8], temple_text: [u8], options: Str) -> CommandResult {
  var printed = CommandResult {}
  with_files(sky, temple_text, () => printed = run_command("sky temple {options}"))
  printed
}

pub fn run_on(
  file: TempleFile,
  options: Str,
  sky: FormulasFile = samples.formulas_file(),
) -> CommandResult {
  run_on_texts(json.encode(sky), json.encode(file), options)
}

// The sample's margins and months, with a test's own festivals. If any goes by a stretch, the
// sample's stretches are defined too.
fn temple_keeping(name: Str, place: TempleFile, festivals: [Festival]) -> TempleFile {
  var file = TempleFile { ..place, name, festivals }
  if festivals.any(kept => kept.during is not none) {
    file.stretches = samples.stretches_temple_file().stretches
  }

  file
}

pub fn pittsburgh(festivals: [Festival]) -> TempleFile {
  temple_keeping("Pittsburgh", samples.temple_file(), festivals)
}

pub fn delhi(festivals: [Festival]) -> TempleFile {
  temple_keeping("Delhi", samples.delhi(), festivals)
}

pub fn tromso(festivals: [Festival]) -> TempleFile {
  temple_keeping("Tromso", samples.tromso(), festivals)
}

// Expects the plain version's heading, and then these entries and their summary.
pub fn expect_report(file: TempleFile, from: Int, to: Int, entries: Str) {
  options = if from == to { "--from {from}" } else { "--from {from} --to {to}" }
  stdout = plain_report.heading(file, from, to) + entries
  expect run_on(file, options) == CommandResult { exit_code: 0, stdout }
}

// Returns the report's entry whose first line has this text.
pub fn entry_in(file: TempleFile, year: Int, headline: Str) -> Text {
  output = run_on(file, "--from {year}").stdout
  for entry in output.split_text("\n\n") {
    if entry.cut('\n').0.contains(headline) { return entry }
  }

  panic("no entry has {headline}")
}

test "the report says how its months are named" with scenarios {
  var file = pittsburgh([festival("Deepavali", :kartika, :krishna, 15, :at(:sunset))])
  file.months = :purnimanta
  expected = """
    Pittsburgh: proposed festival dates for 2027, for the priest to review
    Place: 40.440 north, 79.810 west, America/New_York
    Sunrise: the sun's center 0.833 degrees below the horizon
    Months: purnimanta, ending at the full moon

    2027-10-28 Thu  Deepavali
        Kartika Amavasya runs from 2027-10-28 11:18:29 EDT to 2027-10-29 09:36:28 EDT.
        It holds at sunset on 2027-10-28 (18:21:11 EDT).

    1 proposed, 0 too close to call, 0 more for the committee to decide

    """
  expect run_on(file, "--from 2027") == CommandResult { exit_code: 0, stdout: expected }
}

fn two_festivals() -> List<Festival> {
  [
    festival("Ugadi", :chaitra, :shukla, 1, :at(:sunrise)),
    festival("Ganesha Chaturthi", :bhadrapada, :shukla, 4, :at(:midday)),
  ]
}

test "the report says where it's for, and what it takes for sunrise" with scenarios {
  place = samples.temple_at(-26.20413, 28.04731, "Africa/Johannesburg")
  var file = temple_keeping("Johannesburg", place, two_festivals())
  file.sunrise_altitude = 0.833
  expected = """
    Johannesburg: proposed festival dates for 2027, for the priest to review
    Place: 26.204 south, 28.047 east, Africa/Johannesburg
    Sunrise: the sun's center 0.833 degrees above the horizon
    Months: amanta, ending at the new moon

    2027-04-07 Wed  Ugadi
        Chaitra Shukla Pratipada runs from 2027-04-07 01:51:05 SAST to 2027-04-08 00:58:58 SAST.
        It holds at sunrise on 2027-04-07 (06:27:10 SAST).

    2027-09-03 Fri  Ganesha Chaturthi
        Bhadrapada Shukla Chaturthi runs from 2027-09-03 10:49:31 SAST to 2027-09-04 08:56:23 SAST.
        It holds at midday on 2027-09-03 (12:07:27 SAST).

    2 proposed, 0 too close to call, 0 more for the committee to decide

    """
  expect run_on(file, "--from 2027") == CommandResult { exit_code: 0, stdout: expected }
}

test "months may go by the tropical signs, and an altitude of 0 is above the horizon"
    with scenarios {
  var sky = FormulasFile { ..samples.formulas_file(), ayanamsa: [0.0] }
  (sky.sun.mean[0], sky.moon.mean[0]) = (-79.53979, -141.6835523)
  var file = delhi(two_festivals())
  file.sunrise_altitude = 0.0
  expected = """
    Delhi: proposed festival dates for 2027, for the priest to review
    Place: 28.610 north, 77.210 east, Asia/Kolkata
    Sunrise: the sun's center 0.000 degrees above the horizon
    Months: amanta, ending at the new moon

    2027-03-09 Tue  Ugadi
        Chaitra Shukla Pratipada runs from 2027-03-08 14:59:27 IST to 2027-03-09 15:41:11 IST.
        It holds at sunrise on 2027-03-09 (06:42:01 IST).

    2027-08-05 Thu  Ganesha Chaturthi
        Bhadrapada Shukla Chaturthi runs from 2027-08-05 05:09:25 IST to 2027-08-06 02:28:02 IST.
        It holds at midday on 2027-08-05 (12:27:03 IST).

    2 proposed, 0 too close to call, 0 more for the committee to decide

    """
  expect run_on(file, "--from 2027", sky) == CommandResult { exit_code: 0, stdout: expected }
}

test "a proposed date comes with its reasons" with scenarios {
  file = samples.temple_file()
  expect entry_in(file, 2027, "Pittsburgh") == """
    A temple in Pittsburgh: proposed festival dates for 2027, for the priest to review
    Place: 40.440 north, 79.810 west, America/New_York
    Sunrise: the sun's center 0.833 degrees below the horizon
    Months: amanta, ending at the new moon
    """
  expect entry_in(file, 2027, "Shivaratri") == """
    2027-03-06 Sat  Maha Shivaratri
        Magha Krishna Chaturdashi runs from 2027-03-06 01:33:58 EST to 2027-03-07 03:16:49 EST.
        It holds at midnight on 2027-03-06 (2027-03-07 00:30:01 EST).
    """
  expect entry_in(file, 2042, "Janmashtami") == """
    2042-09-06 Sat  Krishna Janmashtami
        The solar month whose new moon names Shravana runs from 2042-07-16 16:36:09 EDT to 2042-08-17 00:59:09 EDT.
        It holds at the new moon of 2042-07-17 01:51:46 EDT and at the new moon of 2042-08-15 14:01:07 EDT, and if_leap_month takes the later.
        Shravana Krishna Ashtami runs from 2042-09-06 01:54:42 EDT to 2042-09-07 00:30:55 EDT.
        It falls between midnight on 2042-09-05 (2042-09-06 01:17:57 EDT) and midnight on 2042-09-06 (2042-09-07 01:17:37 EDT), and if_missed takes the later.
    """
}

test "a boundary that's too close to sunrise is flagged with both dates" with scenarios {
  file = samples.temple_file()
  expect entry_in(file, 2034, "2034-11-22") == """
    2034-11-21 Tue or 2034-11-22 Wed  Shukla Ekadashi  [too close to call]  [for the committee to decide]
        Kartika Shukla Ekadashi runs from 2034-11-21 09:18:38 EST to 2034-11-22 07:14:33 EST.
        It ends 59 s after sunrise on 2034-11-22 (07:13:34 EST), which is within the margin of 120 s.
        Either it falls between sunrise on 2034-11-21 (07:12:27 EST) and sunrise on 2034-11-22 (07:13:34 EST), and there's no if_missed rule.
        Or it holds at sunrise on 2034-11-22 (07:13:34 EST).
    """
  expect run_on(file, "--from 2034 --list tithis").stdout.contains(
    "Kartika Shukla Ekadashi: between the sunrises of 2034-11-21 and 2034-11-22, or sunrise on 2034-11-22 [too close to call]\n"
  )
}

test "a close boundary that can't change the date is only mentioned" with scenarios {
  var file = samples.temple_file()
  for edit kept in file.festivals {
    if kept.month is none { (kept.if_twice, kept.if_missed) = (none, :later) }
  }

  entry = entry_in(file, 2034, "2034-11-22")
  expect entry.starts_with("2034-11-22 Wed  Shukla Ekadashi\n")
  expect entry.contains("It ends 59 s after sunrise")
  expect entry.ends_with("The outcome is the same either way.")
}

test "a close sunrise is only flagged if the rules could give another date" with scenarios {
  ekadashi = festival("Prabodhini Ekadashi", :kartika, :shukla, 11, :at(:sunrise))
  file = pittsburgh([
    Festival { ..ekadashi, if_missed: :earlier },
    Festival { ..ekadashi, name: "Ekadashi, later", if_missed: :later },
  ])

  expected = """
    2034-11-21 Tue or 2034-11-22 Wed  Prabodhini Ekadashi  [too close to call]
        Kartika Shukla Ekadashi runs from 2034-11-21 09:18:38 EST to 2034-11-22 07:14:33 EST.
        It ends 59 s after sunrise on 2034-11-22 (07:13:34 EST), which is within the margin of 120 s.
        Either it falls between sunrise on 2034-11-21 (07:12:27 EST) and sunrise on 2034-11-22 (07:13:34 EST), and if_missed takes the earlier.
        Or it holds at sunrise on 2034-11-22 (07:13:34 EST).

    2034-11-22 Wed  Ekadashi, later
        Kartika Shukla Ekadashi runs from 2034-11-21 09:18:38 EST to 2034-11-22 07:14:33 EST.
        It ends 59 s after sunrise on 2034-11-22 (07:13:34 EST), which is within the margin of 120 s.
        Either it falls between sunrise on 2034-11-21 (07:12:27 EST) and sunrise on 2034-11-22 (07:13:34 EST), and if_missed takes the later.
        Or it holds at sunrise on 2034-11-22 (07:13:34 EST).
        The outcome is the same either way.

    1 proposed, 1 too close to call, 0 more for the committee to decide

    """
  expect_report(file, 2034, 2034, expected)
}

test "the summary counts each entry once" with scenarios {
  output = run_on(samples.temple_file(), "--from 2034").stdout
  headlines = output.lines().filter(line => line.starts_with("2034-"))
  settled = headlines.count(line => not line.contains("["))
  open = headlines.size - settled - 1
  expect output.ends_with(
    "\n{settled} proposed, 1 too close to call, {open} more for the committee to decide\n"
  )
}
