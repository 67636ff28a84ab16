import random
import ./daylight { Altitude, Latitude, Longitude }
import ./formulas { Formulas, FormulasFile, Year }
import ./listings
import ./names { MonthSystem }
import ./observance { Margin }
import ./plain_planner
import ./samples { Rules, Town, temple_in }
import ./temple { TempleFile }

fn entries_of(
  file: TempleFile,
  from: Year,
  to: Year,
  sky: Formulas = samples.sample_formulas(),
) -> List<Text> {
  here = Temple.of(file) catch _ { panic("the test's temple is valid") }
  text = entries(Observatory(sky, here), Batch { from, to }, Sheet.blank()).0.text().utf8_lossy()
  var found = List<Text>()
  for entry in text.split_text("\n\n") {
    if not entry.is_empty() { found.push(entry) }
  }

  found
}

fn expect_plain_dates(file: TempleFile, year: Year, sky: FormulasFile = samples.formulas_file()) {
  headlines = entries_of(file, year, year, Formulas.of(sky)).map(text => "{text.cut('\n').0}")
  expect headlines == plain_planner.headlines(sky, file, year)
}

// A temple with only times of day, the same with stretches too, and that with days_after. Tests
// loop over these, since `each` would share their generated inputs among the three.
fn with_each_kind_of_rule(file: TempleFile, seed: u32) -> List<TempleFile> {
  mixed = samples.with_stretches(file, seed)
  [file, mixed, samples.with_delays(mixed, seed)]
}

// 1983 has two leap months and a lost one, 2029 a leap Chaitra, and 2034 a close call.
test "the sample's dates are the plain version's" {
  set_time_limit(120s)
  expect_plain_dates(samples.temple_file(), each(1950, 1983, 2027, 2029, 2034, 2199))
}

test "the dates of the sample with stretches are the plain version's" {
  set_time_limit(120s)
  expect_plain_dates(samples.stretches_temple_file(), each(1983, 2029, 2044))
}

test "the dates in Apia, which skipped 30 December 2011, are the plain version's" {
  expect_plain_dates(samples.temple_at(-13.83, -171.76, "Pacific/Apia"), each(2011, 2012))
}

// The first sunrise after polar day is at 23:58 on the date before its own, and a lunar day's
// margin begins a minute later. So the last day with no sunrise has no bearing on that lunar day.
test "the dates are the plain version's when the sun rises before mean midnight, after polar day" {
  var file = samples.temple_at(83.6, 0.0, "UTC")
  (file.sunrise_altitude, file.tithi_margin_seconds) = (-12.0, 15_540)
  file.festivals = file.festivals.filter(festival => festival.name == "Navaratri begins")
  file.festivals[0].tithi = 5
  expect_plain_dates(file, 2024)
  expect entries_of(file, 2024, 2024)[0].starts_with("2024-10-08 Tue  Navaratri begins\n")
}

type SampleYear = Int where 1950 <= it < 2199

test "any temple's dates are the plain version's" (
  town: Town,
  year: SampleYear,
  months: MonthSystem,
  margin: Margin,
  rules: Rules,
  seed: u32,
) {
  set_time_limit(120s)
  for file in with_each_kind_of_rule(temple_in(town, months, margin, rules), seed) {
    expect_plain_dates(file, year)
  }
}

test "the dates around a lost month are the plain version's" (
  months: MonthSystem,
  margin: Margin,
  sankranti_margin_seconds: Margin,
  rules: Rules,
) {
  set_time_limit(120s)
  file = TempleFile { ..temple_in(:london, months, margin, rules), sankranti_margin_seconds }
  expect_plain_dates(file, 1983)
}

test "years planned apart have the entries that they have together" (
  town: Town,
  year: SampleYear,
  months: MonthSystem,
  margin: Margin,
  rules: Rules,
  seed: u32,
) {
  set_time_limit(120s)
  for file in with_each_kind_of_rule(temple_in(town, months, margin, rules), seed) {
    apart = entries_of(file, year, year) + entries_of(file, year + 1, year + 1)
    expect Set.of(apart) == Set.of(entries_of(file, year, year + 1))
  }
}

// The almanac has to reach far enough for the longest lunations. Lost and leap months are common
// here.
test "the slowest and fastest moons that are accepted give the plain version's dates" (
  months: MonthSystem,
  margin: Margin,
  rules: Rules,
) {
  set_time_limit(120s)
  var sky = samples.formulas_file()
  sky.moon = formulas.WrittenSeries { mean: [218.0, each(9.03, 18.94) * 36_525.0], terms: [] }
  file = temple_in(:london, months, margin, rules)
  expect_plain_dates(file, 2027, sky)
}

// A search that didn't reach far enough, or an almanac with too little padding, would panic here.
test "formulas at every limit at once give the plain version's dates, in any place" (
  year: Year,
  months: MonthSystem,
  rules: Rules,
  seed: u32,
) {
  set_time_limit(120s)
  var rng = random.new(seed)
  sky = samples.extreme_formulas_file(year, edit rng)
  moved = samples.moved_anywhere(temple_in(:london, months, 21_600, rules), edit rng)
  for file in with_each_kind_of_rule(moved, seed) { expect_plain_dates(file, year, sky) }
}

type PolarTenths = Int where 680 <= it <= 900

// Every lunar day has a festival, so each way into and out of polar night and day is met.
test "the dates beside polar night and day are the plain version's" (
  tenths: PolarTenths,
  year: SampleYear,
  margin: Margin,
  rules: Rules,
  seed: u32,
) {
  set_time_limit(120s)
  var file = temple_in(:tromso, :amanta, margin, Rules { ..rules, paksha: :shukla })
  file.latitude = F64(tenths) / 10.0
  bright = file.festivals.filter(festival => festival.month is none)
  file.festivals = bright + bright.map(festival => Festival { ..festival, paksha: :krishna })
  expect_plain_dates(samples.with_stretches(file, seed), year)
}

test "a day that's said not to rise and set as usual lacks a sunrise or a sunset" (
  tenths: PolarTenths,
  year: SampleYear,
  rules: Rules,
) {
  set_time_limit(120s)
  var file = temple_in(:tromso, :amanta, 120, Rules { ..rules, at: each(Checkpoint.all) })
  file.latitude = F64(tenths) / 10.0
  observatory = Observatory(samples.sample_formulas(), Temple.of(file))
  listed = listings.day_lines(observatory, Batch { from: year - 1, to: year + 1 }, Sheet.blank())
  lines = listed.text().utf8_lossy()
  unusual =
    Set.of(lines.lines().filter(line => line.contains("no sun")).map(line => "{line[..10]}"))

  var named = 0
  for entry in entries_of(file, year, year) {
    (_, some(rest)) = entry.cut_text("as usual on ") else continue
    expect unusual.has(rest[..10])
    named += 1
  }

  expect named > 0
}

// It takes the slowest moon, the widest margin, and sunrises that come earlier each day.
test "a lunar day that may hold three sunrises is said to have no rule" {
  here = Temple.of(samples.temple_at(0.0, 0.0, "UTC"))
  calendar = Calendar(here, Span { start: 0, end: 300_000 })
  marks = Marks { first: 0, times: [21_600, 107_000, 192_400] }
  rule = Rule { if_twice: :earlier, if_missed: :earlier }
  var page = Page(calendar)
  Question { subject: :time_of_day(:sunrise), marks, rule }.write_reading(edit page, Reading {
    first: 0,
    end: 3,
  })

  expect page.finish().text().ends_with("on 1970-01-03 (05:26:40 UTC), which no rule covers.\n")
}

// Reads a number back from the heading, as the priest would, from its size and the word for its
// side.
fn expect_degrees(written: F64, size: Str, side: Str, sides: (Str, Str)) {
  expect side == if written < 0.0 { sides.0 } else { sides.1 }
  expect size.cut('.') is (whole, some(decimals))
    and whole.to_u64() is not none
    and decimals.size == 3
  expect size.to_float() is some(shown) and (shown - written.abs()).abs() < 0.000_500_001
}

test "any temple's place, sunrise and months can be read back from its heading" (
  latitude: Latitude,
  longitude: Longitude,
  sunrise_altitude: Altitude,
  town: Town,
  months: MonthSystem,
) {
  place = samples.temple_at(latitude, longitude, town.time_zone)
  text = heading(Temple.of(TempleFile { ..place, sunrise_altitude, months }), 2027, 2036)
  lines = text.lines()
  expect lines.size == 5 and lines[4] == ""

  words = lines[1..4].map(line => line.words().list())
  expect_degrees(latitude, words[0][1], words[0][2], ("south,", "north,"))
  expect_degrees(longitude, words[0][3], words[0][4], ("west,", "east,"))
  expect words[0][5] == town.time_zone
  expect_degrees(sunrise_altitude, words[1][4], words[1][6], ("below", "above"))
  expect words[2][1] == "{months.name},"
}

test "the heading's sides go by the numbers before they're rounded" {
  file = TempleFile { ..samples.temple_at(-0.0004, -0.0, "US/Eastern"), sunrise_altitude: -0.9996 }
  text = heading(Temple.of(file), 2027, 2027)
  expect text.lines()[1] == "Place: 0.000 south, 0.000 east, US/Eastern"
  expect text.lines()[2] == "Sunrise: the sun's center 1.000 degrees below the horizon"
}
