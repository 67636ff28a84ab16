import ./formulas { Year }
import ./names { MonthSystem }
import ./observance { Margin }
import ./plain_planner
import ./samples { Rules, Town, temple_in }
import ./temple { TempleFile }

fn entry(almanac: Almanac, proposal: Proposal) -> Text {
  var out = List<u8>()
  write_entry(edit out, almanac, proposal)
  out.into_text_lossy()
}

fn entries_of(file: TempleFile, from: Year, to: Year) -> List<Text> {
  almanac = samples.almanac_of(file, from, to)
  planner.propose(almanac).map(proposal => entry(almanac, proposal))
}

fn expect_plain_dates(file: TempleFile, year: Year) {
  headlines = entries_of(file, year, year).map(text => "{text.cut('\n').0}")
  expect headlines == plain_planner.headlines(samples.formulas_file(), file, year)
}

// 1983 has two leap months and a lost one, 2029 a leap Chaitra, and 2034 a close call.
test "the sample's dates are the plain version's" {
  set_time_limit(120s)
  expect_plain_dates(samples.temple_file(), each(1950, 1983, 2027, 2029, 2034, 2199))
}

test "so are those of Apia, which skipped 30 December 2011" {
  expect_plain_dates(samples.temple_at(-13.83, -171.76, "Pacific/Apia"), each(2011, 2012))
}

type SampleYear = Int where 1950 <= it < 2199

test "so are any temple's" (
  town: Town,
  year: SampleYear,
  months: MonthSystem,
  margin: Margin,
  rules: Rules,
) {
  set_time_limit(120s)
  expect_plain_dates(temple_in(town, months, margin, rules), year)
}

test "so are those around a lost month" (months: MonthSystem, margin: Margin, rules: Rules) {
  set_time_limit(120s)
  expect_plain_dates(temple_in(:london, months, margin, rules), 1983)
}

test "years planned apart have the entries that they have together" (
  town: Town,
  year: SampleYear,
  months: MonthSystem,
  margin: Margin,
  rules: Rules,
) {
  set_time_limit(120s)
  file = temple_in(town, months, margin, rules)
  apart = entries_of(file, year, year) + entries_of(file, year + 1, year + 1)
  expect Set.of(apart) == Set.of(entries_of(file, year, year + 1))
}

// The almanac has to reach far enough for the longest lunations. Lost and leap months are common
// here.
test "the slowest and fastest moons that are accepted give the plain version's dates" (
  months: MonthSystem,
  margin: Margin,
  rules: Rules,
) {
  set_time_limit(120s)
  var sky = samples.formulas_file()
  sky.moon = formulas.WrittenSeries { mean: [218.0, each(9.03, 18.94) * 36_525.0], terms: [] }
  file = temple_in(:london, months, margin, rules)
  almanac = samples.almanac_of(file, 2027, 2027, formulas.Formulas.of(sky))
  headlines = planner.propose(almanac).map(proposal => "{entry(almanac, proposal).cut('\n').0}")
  expect headlines == plain_planner.headlines(sky, file, 2027)
}
