import random
import ./formulas { Formulas, Year }
import ./samples
import ./stretch { Stretch }
import ./temple { TempleFile }

fn outcome_of(entry: Entry) -> Outcome {
  match entry {
    :simple(simple) => Outcome { options: [simple.day] }
    :involved(proposal) => proposal.outcome
  }
}

// Returns a line for each occurrence of a festival, such as "2024-10-31 2024-11-01 open".
fn dates_of(file: TempleFile, name: Str, from: Int, to: Int) -> List<Text> {
  only = TempleFile { ..file, festivals: file.festivals.filter(festival => festival.name == name) }
  almanac = samples.almanac_of(only, from, to)
  var lines = List<Text>()
  propose(almanac, entry => {
    outcome = outcome_of(entry)
    var words = outcome.options.sorted().map(day => "{almanac.temple.date_of(day)}")
    if outcome.is_open { words.push("open") }
    if outcome.is_close { words.push("close") }
    lines.push(words.join(" "))
  })

  lines
}

fn in_delhi(name: Str) -> List<Text> { dates_of(samples.delhi(), name, 2023, 2025) }

test "the sample rules give the dates that were kept in Delhi" {
  expect in_delhi("Maha Shivaratri") == ["2023-02-18", "2024-03-08", "2025-02-26"]
  expect in_delhi("Ugadi") == ["2023-03-22", "2024-04-09", "2025-03-30"]
  expect in_delhi("Rama Navami") == ["2023-03-30", "2024-04-17", "2025-04-06"]
  expect in_delhi("Guru Purnima") == ["2023-07-03", "2024-07-21", "2025-07-10"]
  expect in_delhi("Ganesha Chaturthi") == ["2023-09-19", "2024-09-07", "2025-08-27"]
  expect in_delhi("Navaratri begins") == ["2023-10-15", "2024-10-03", "2025-09-22"]
}

// Almanacs did disagree in 2024 and 2025, when Amavasya held two sunsets.
test "a case that the rules don't cover has both dates" {
  expect in_delhi("Deepavali")
    == ["2023-11-12", "2024-10-31 2024-11-01 open", "2025-10-20 2025-10-21 open"]
}

// Janmashtami's lunar day, in Shravana, which was doubled in 2023.
fn in_leap_year(months: names.MonthSystem, pick: temple.LeapPick?) -> List<Text> {
  var file = TempleFile { ..samples.delhi(), months }
  for edit festival in file.festivals {
    if festival.month == :shravana { festival.if_leap_month = pick }
  }

  dates_of(file, "Krishna Janmashtami", 2023, 2023)
}

test "a leap month goes by the rule, or is left open" {
  expect in_leap_year(:amanta, :regular) == ["2023-09-06"]
  expect in_leap_year(:amanta, :leap) == ["2023-08-08"]
  expect in_leap_year(:amanta, none) == ["2023-08-08 2023-09-06 open"]
  expect in_leap_year(:purnimanta, :regular) == ["2023-07-09"]
  expect in_leap_year(:purnimanta, :leap) == ["2023-08-08"]
}

test "a festival in the lost Magha of 1983 isn't lost with it" {
  var file = samples.delhi()
  expect dates_of(file, "Maha Shivaratri", 1983, 1983) == ["1983-02-11 1983-03-12 open"]
  file.festivals[0].if_lost_month = :earlier
  expect dates_of(file, "Maha Shivaratri", 1983, 1983) == ["1983-02-11"]
  file.festivals[0].if_lost_month = :later
  expect dates_of(file, "Maha Shivaratri", 1983, 1983) == ["1983-03-12"]
}

test "a sankranti that's close to a new moon gives a date in both months" {
  var file = TempleFile { ..samples.delhi(), sankranti_margin_seconds: 21_600 }
  file.festivals[0].if_lost_month = :earlier
  expect dates_of(file, "Maha Shivaratri", 1983, 1983) == ["1983-02-11 1983-03-12 close"]
}

// The new moon of 13 April 2029 is 42 minutes before a sankranti. After it, there's no leap
// Chaitra.
test "a new moon that's within a lunar day's margin of a sankranti gives a date in both months" {
  var file = samples.temple_file()
  expect dates_of(file, "Rama Navami", 2029, 2029) == ["2029-04-22"]
  file.tithi_margin_seconds = 3600
  expect dates_of(file, "Rama Navami", 2029, 2029) == ["2029-03-24 2029-04-22 close"]
}

test "a festival under the midnight sun is left open" {
  expect dates_of(samples.tromso(), "Guru Purnima", 2027, 2027) == ["2027-07-17 2027-07-18 open"]
}

// In Tromsø, Vaishakha Krishna Navami begins at 01:57:53 on 17 May 2028. The last night before
// polar day is the 16th's, whose midnight is 4666 s before that, and whose nishita ends 4557 s
// before.
test "a date that's just the margin from a lunar day is offered, even if all has to be covered" {
  var file = samples.tromso()
  file.stretches["nishita"] = Stretch { of: :night, parts: 15, first: 8, last: 8 }
  by_midnight = Festival { ..file.festivals[0], name: "Navami", month: :vaishakha, tithi: 9 }
  by_nishita = Festival { ..by_midnight, at: none, during: "nishita", covering: :all }
  (festival, seconds) = each((copy by_midnight, 4666), (copy by_nishita, 4557))
  file.festivals = [festival]
  file.tithi_margin_seconds = seconds
  expect dates_of(file, "Navami", 2028, 2028) == ["2028-05-16 2028-05-17 2028-05-18 open"]
  file.tithi_margin_seconds = seconds - 1
  expect dates_of(file, "Navami", 2028, 2028) == ["2028-05-17 2028-05-18 open"]
}

// This is quick enough to try many more phases than the plain version can.
test "each festival is kept about once a year, with formulas at every limit" (
  year: Year,
  months: names.MonthSystem,
  rules: samples.Rules,
  seed: u32,
) {
  set_time_limit(120s)
  var rng = random.new(seed)
  for _ in 0..8 {
    sky = Formulas.of(samples.extreme_formulas_file(year, edit rng))
    file = samples.temple_in(:london, months, 21_600, rules)
    almanac = samples.almanac_of(file, year, year, sky)
    var entries = 0
    propose(almanac, _ => entries += 1)

    // There are 15 monthly festivals and 12 yearly ones, in 8 to 19 lunations.
    expect 15 * 8 + 9 <= entries <= 15 * 19 + 17
  }
}

fn outcomes_of(almanac: Almanac) -> List<Outcome> {
  var outcomes = List<Outcome>()
  propose(almanac, entry => outcomes.push(outcome_of(entry)))
  outcomes
}

type LaterYear = Int where 1950 < it <= 2199

// Some of the year's entries come from the December before, and some of its own December's leave.
test "days_after makes each festival that many days later, and changes nothing else" (
  town: samples.Town,
  year: LaterYear,
  months: names.MonthSystem,
  margin: observance.Margin,
  rules: samples.Rules,
  days: temple.DaysAfter,
) {
  var file = samples.temple_in(town, months, margin, rules)
  before = outcomes_of(samples.almanac_of(file, year - 1, year))
  for edit festival in file.festivals { festival.days_after = days }
  almanac = samples.almanac_of(file, year, year)
  expect outcomes_of(almanac)
    == before
      .map(outcome => Outcome { ..outcome, options: outcome.options.map(day => day + days) })
      .filter(outcome => outcome.options.any(day => almanac.temple.date_of(day).year == year))
}

// By sunrise, Pausha Shukla Panchami was on 28 December 2011, and Apia had no 30th.
test "a date that the calendar skipped isn't counted" {
  (days, date) = each((1, "2011-12-29"), (2, "2011-12-31"), (3, "2012-01-01"))
  var file = samples.temple_at(-13.83, -171.76, "Pacific/Apia")
  ugadi = file.festivals.first_where(festival => festival.name == "Ugadi") else panic("it's there")
  file.festivals = [Festival { ..ugadi, month: :pausha, tithi: 5, days_after: days }]
  expect dates_of(file, "Ugadi", 2011, 2012).last() == date
}
