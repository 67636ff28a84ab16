// The sample files, for every module's tests.
import json
import time
import ./almanac { Almanac }
import ./batch { Batch }
import ./daylight { Checkpoint }
import ./formulas { Formulas, FormulasFile, Year }
import ./names { Month, MonthSystem }
import ./observance { Margin, Pick }
import ./temple { Festival, LeapPick, Temple, TempleFile, TithiNumber }

pub const formulas_text: [u8] = embed "../examples/formulas.json"

pub fn formulas_file() -> FormulasFile {
  json.decode<FormulasFile>(formulas_text) catch _ { panic("the sample formulas are valid") }
}

pub fn widened_formulas_file() -> FormulasFile {
  FormulasFile { ..formulas_file(), first_year: 2, last_year: 9997 }
}

pub fn sample_formulas() -> Formulas {
  Formulas.of(formulas_file()) catch _ { panic("the sample formulas pass their checks") }
}

// Reads a time such as 2024-04-08T18:21:00Z.
pub fn at(text: Str) -> Int { (time.parse(text) else panic("a valid time")).seconds() }

pub const temple_text: [u8] = embed "../examples/pittsburgh.json"
pub const busy_temple_text: [u8] = embed "../bench/temple.json"

pub fn temple_file() -> TempleFile {
  json.decode<TempleFile>(temple_text) catch _ { panic("the sample temple is valid") }
}

// The sample temple, with its rules, in another place.
pub fn temple_at(latitude: F64, longitude: F64, time_zone: Str) -> TempleFile {
  TempleFile { ..temple_file(), latitude, longitude, time_zone }
}

pub fn delhi() -> TempleFile { temple_at(28.61, 77.21, "Asia/Kolkata") }

pub fn almanac_of(file: TempleFile, from: Year, to: Year) -> Almanac {
  Almanac(sample_formulas(), Temple.of(file), Batch { from, to }) catch _ {
    panic("the test's temple is valid")
  }
}

pub table Town | latitude: F64 | longitude: F64 | time_zone: Str {
  london       | 51.55         | -0.26          | "Europe/London"
  livermore    | 37.71         | -121.75        | "America/Los_Angeles"
  sydney       | -34.18        | 150.98         | "Australia/Sydney"
  nadi         | -17.81        | 177.42         | "Pacific/Fiji"
  apia         | -13.83        | -171.76        | "Pacific/Apia"
  reykjavik    | 64.15         | -21.94         | "Atlantic/Reykjavik"
  tromso       | 69.65         | 18.96          | "Europe/Oslo"
}

pub data Rules {
  tithi: TithiNumber,
  paksha: names.Paksha,
  at: Checkpoint,
  if_twice: Pick?,
  if_missed: Pick?,
  if_leap_month: LeapPick?,
  if_lost_month: Pick?,
}

// The same rules for a festival in each month, so that a leap month is never missed. And for a
// monthly one on each lunar day of the fortnight, so that neither is a long or a short lunar day.
fn festivals_with(rules: Rules) -> List<Festival> {
  template = Festival {
    name: "Festival",
    month: none,
    paksha: rules.paksha,
    tithi: rules.tithi,
    at: rules.at,
    if_twice: rules.if_twice,
    if_missed: rules.if_missed,
    if_leap_month: none,
    if_lost_month: none,
  }

  var festivals = List<Festival>()
  for tithi in 1..=15 {
    festivals.push(Festival { ..template, name: "Day {tithi}", tithi })
  }

  for month in Month.all {
    festivals.push(Festival {
      ..template,
      name: month.title,
      month,
      if_leap_month: rules.if_leap_month,
      if_lost_month: rules.if_lost_month,
    })
  }

  festivals
}

pub fn temple_in(town: Town, months: MonthSystem, margin: Margin, rules: Rules) -> TempleFile {
  TempleFile {
    ..temple_at(town.latitude, town.longitude, town.time_zone),
    months,
    tithi_margin_seconds: margin,
    sankranti_margin_seconds: margin,
    festivals: festivals_with(rules),
  }
}
