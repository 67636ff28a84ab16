// The sample files, for every module's tests.
import json
import random
import time
import ./almanac { Almanac, Observatory }
import ./batch { Batch }
import ./coverage { Covering }
import ./daylight { Checkpoint }
import ./formulas { Formulas, FormulasFile, WrittenSeries, WrittenTerm, Year }
import ./names { Month, MonthSystem }
import ./observance { Margin, Pick }
import ./planner
import ./stretch { Period, Stretch }
import ./temple { DaysAfter, Festival, LeapPick, Temple, TempleFile, Timing, TithiNumber }
import ./timeline { Span }

pub const formulas_text: [u8] = embed "../examples/formulas.json"

pub fn formulas_file() -> FormulasFile {
  json.decode<FormulasFile>(formulas_text) catch _ { panic("the sample formulas are valid") }
}

pub fn widened_formulas_file() -> FormulasFile {
  FormulasFile { ..formulas_file(), first_year: 2, last_year: 9997 }
}

pub fn sample_formulas() -> Formulas {
  Formulas.of(formulas_file()) catch _ { panic("the sample formulas pass their checks") }
}

// Reads a time such as 2024-04-08T18:21:00Z.
pub fn at(text: Str) -> Int { (time.parse(text) else panic("a valid time")).seconds() }

pub const temple_text: [u8] = embed "../examples/pittsburgh.json"
const stretches_temple_text: [u8] = embed "../examples/pittsburgh_stretches.json"
const busy_temple_text: [u8] = embed "../bench/temple.json"

pub fn temple_file() -> TempleFile {
  json.decode<TempleFile>(temple_text) catch _ { panic("the sample temple is valid") }
}

pub fn stretches_temple_file() -> TempleFile {
  json.decode<TempleFile>(stretches_temple_text) catch _ { panic("the sample temple is valid") }
}

// It has 60 observances.
pub fn busy_temple_file() -> TempleFile {
  json.decode<TempleFile>(busy_temple_text) catch _ { panic("the benchmark's temple is valid") }
}

// The sample temple, with its rules, in another place.
pub fn temple_at(latitude: F64, longitude: F64, time_zone: Str) -> TempleFile {
  TempleFile { ..temple_file(), latitude, longitude, time_zone }
}

pub fn delhi() -> TempleFile { temple_at(28.61, 77.21, "Asia/Kolkata") }
pub fn tromso() -> TempleFile { temple_at(69.65, 18.96, "Europe/Oslo") }

pub fn festival(
  name: Str,
  month: Month?,
  paksha: names.Paksha,
  tithi: TithiNumber,
  timing: Timing,
  if_twice: Pick? = none,
  if_missed: Pick? = none,
  if_leap_month: LeapPick? = none,
  if_lost_month: Pick? = none,
  days_after: DaysAfter? = none,
) -> Festival {
  Festival {
    name,
    month,
    paksha,
    tithi,
    at: if timing is :at(checkpoint) { checkpoint } else { none },
    during: if timing is :during(stretch_name, _) { stretch_name } else { none },
    covering: if timing is :during(_, how) { how } else { none },
    if_twice,
    if_missed,
    if_leap_month,
    if_lost_month,
    days_after: if days_after is some(days) { some(some(days)) } else { none },
  }
}

pub fn almanac_of(
  file: TempleFile,
  from: Year,
  to: Year,
  sky: Formulas = sample_formulas(),
) -> Almanac {
  here = Temple.of(file) catch _ { panic("the test's temple is valid") }
  Almanac(Observatory(sky, here), Batch { from, to }, planner.scope_for(here))
}

pub table Town | latitude: F64 | longitude: F64 | time_zone: Str {
  london       | 51.55         | -0.26          | "Europe/London"
  livermore    | 37.71         | -121.75        | "America/Los_Angeles"
  sydney       | -34.18        | 150.98         | "Australia/Sydney"
  nadi         | -17.81        | 177.42         | "Pacific/Fiji"
  apia         | -13.83        | -171.76        | "Pacific/Apia"
  reykjavik    | 64.15         | -21.94         | "Atlantic/Reykjavik"
  tromso       | 69.65         | 18.96          | "Europe/Oslo"
}

pub data Rules {
  tithi: TithiNumber,
  paksha: names.Paksha,
  at: Checkpoint,
  if_twice: Pick?,
  if_missed: Pick?,
  if_leap_month: LeapPick?,
  if_lost_month: Pick?,
}

// The same rules for a festival in each month, so that a leap month is never missed. And for a
// monthly one on each lunar day of the fortnight, so that neither is a long or a short lunar day.
fn festivals_with(rules: Rules) -> List<Festival> {
  template = festival(
    "Festival",
    none,
    rules.paksha,
    rules.tithi,
    :at(rules.at),
    rules.if_twice,
    rules.if_missed,
  )

  var festivals = List<Festival>()
  for tithi in 1..=15 {
    festivals.push(Festival { ..template, name: "Day {tithi}", tithi })
  }

  for month in Month.all {
    festivals.push(Festival {
      ..template,
      name: month.title,
      month,
      if_leap_month: rules.if_leap_month,
      if_lost_month: rules.if_lost_month,
    })
  }

  festivals
}

pub fn temple_in(town: Town, months: MonthSystem, margin: Margin, rules: Rules) -> TempleFile {
  TempleFile {
    ..temple_at(town.latitude, town.longitude, town.time_zone),
    months,
    tithi_margin_seconds: margin,
    sankranti_margin_seconds: margin,
    festivals: festivals_with(rules),
  }
}

// Gives each festival a twin that goes by a stretch of its own. Many of those are long, so that a
// lunar day can overlap three, or lie inside one.
pub fn with_stretches(file: TempleFile, seed: u32) -> TempleFile {
  var rng = random.new(seed), mixed = file
  for position, festival in file.festivals {
    parts = 1 + rng.below([2, 5, 60][rng.below(3)])
    (a, b) = (1 + rng.below(parts), 1 + rng.below(parts))
    (name, period) = ("stretch {position}", Period.all[rng.below(3)])
    mixed.stretches[name] = Stretch { of: period, parts, first: min(a, b), last: max(a, b) }
    mixed.festivals.push(Festival {
      ..festival,
      name: "{festival.name} by {name}",
      at: none,
      during: name,
      covering: [Covering.any, :all, :most][rng.below(3)],
    })
  }

  mixed
}

// Keeps most of the festivals some days later, and many of them as late as can be.
pub fn with_delays(file: TempleFile, seed: u32) -> TempleFile {
  var rng = random.new(seed), delayed = file
  longest = [30, 1 + rng.below(30)][rng.below(2)]
  for edit festival in delayed.festivals {
    days = [0, rng.below(longest + 1), longest][rng.below(3)]
    if days > 0 { festival.days_after = days }
  }

  delayed
}

// Formulas for a year and those around it, which are the sample with one oddity or several: quick
// or slow terms, amplitudes that drift, and polynomials that bend. Some strain the curves that
// stand in for the formulas, and some defeat them.
pub fn odd_formulas(year: Year, seed: u32) -> Formulas {
  var rng = random.new(seed)
  var file = FormulasFile { ..formulas_file(), first_year: year, last_year: year }
  max_centuries = F64((year - 2000).abs() + 3) / 100.0
  for name in ["x", "y", "z"] {
    // Its angle turns up to 1,000 degrees a day, short of the billion in all that would be refused.
    // It changes a body's speed by a few percent at most.
    daily = up_to(edit rng, min(1000.0, 20_000.0 / max_centuries), 5.0)
    bend = up_to(edit rng, min(daily, 1.0) * 1000.0 / max_centuries, 6.0)
    file.angles[name] = [rng.float() * 360.0, daily * 36_525.0, bend]
    is_moon = rng.below(2) == 0
    most = min(0.005 / daily.to_radians(), 0.2) * if is_moon { 40.0 } else { 1.0 }
    size = up_to(edit rng, most, 4.0)
    amplitude = [
      size,
      up_to(edit rng, size / max_centuries, 4.0),
      0.0,
      up_to(edit rng, size / max_centuries.powi(3), 8.0),
    ]
    edit body = if is_moon { file.moon } else { file.sun }
    body.terms.push(WrittenTerm { amplitude, sin: Map.of_pairs([(name, 1)]) })
  }

  match rng.below(8) {
    0 => file.moon.mean.push(up_to(edit rng, 50.0 / max_centuries.powi(3), 6.0))
    1 => file.sun.mean.push(up_to(edit rng, 3.0 / max_centuries.powi(3), 6.0))
    2 => file.delta_t = [-500_000.0, 0.0, 0.0, up_to(edit rng, 1000.0 / max_centuries.powi(3), 4.0)]
    3 => file.obliquity = [
      23.5,
      1.5 / max_centuries,
      up_to(edit rng, 1.5 / max_centuries.powi(2), 6.0),
    ]
    4 => file.moon.terms = file.moon.terms.last_items(3)
    else => {}
  }

  Formulas.of(file) catch e { panic("the oddities are within the limits: {e}") }
}

// Formulas that are only just accepted: the slowest or fastest sun and moon, with a clock that's
// days off and a large slow term for each. The moon has any phase, and the sun's goes by the year.
pub fn extreme_formulas_file(year: Year, edit rng: random.Rng) -> FormulasFile {
  (sun, gain) = ([0.9011, 1.0989][rng.below(2)], [8.011, 17.989][rng.below(2)])
  slow_term = WrittenTerm { amplitude: [4.99], sin: Map.of_pairs([("slow", 1)]) }
  FormulasFile {
    first_year: year,
    last_year: year,
    delta_t: [[-863_000.0, 863_000.0][rng.below(2)]],
    obliquity: [[20.0, 27.0][rng.below(2)]],
    ayanamsa: [40.0 * rng.float()],
    angles: Map.of_pairs([("slow", [360.0 * rng.float(), 30.0])]),
    sun: WrittenSeries { mean: [275.0 + 10.0 * rng.float(), sun * 36_525.0], terms: [slow_term] },
    moon: WrittenSeries {
      mean: [360.0 * rng.float(), (sun + gain) * 36_525.0],
      terms: [WrittenTerm { ..slow_term, amplitude: [690.0 * rng.float()] }],
    },
  }
}

// Moves a temple to any place and altitude, with a clock that's up to 3.9 hours from its sun.
pub fn moved_anywhere(file: TempleFile, edit rng: random.Rng) -> TempleFile {
  hours_west = rng.below(17) - 8
  TempleFile {
    ..file,
    latitude: 180.0 * rng.float() - 90.0,
    longitude: 15.0 * (7.8 * rng.float() - 3.9 - F64(hours_west)),
    time_zone: "Etc/GMT{if hours_west < 0 { "" } else { "+" }}{hours_west}",
    sunrise_altitude: 89.0 * (2.0 * rng.float() - 1.0).powi(7),
  }
}

// Returns a number that's below `most` by up to some powers of ten.
fn up_to(edit rng: random.Rng, most: F64, powers: F64) -> F64 {
  most * 10.0.pow(-powers * rng.float())
}

// Returns some days from the start of the year before, which is as early as planning looks.
pub fn days_from_before(year: Year, count: Int) -> Span {
  start = at("{(year - 1).zero_pad(4)}-01-01T00:00:00Z")
  Span { start, end: start + count * 86_400 }
}
