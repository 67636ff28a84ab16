// Every byte of the report and the two tables, against the plain version in plain_report.tests.
import json
import server/scenarios { CommandResult, run_command }
import ./formulas { FormulasFile }
import ./main { run_on, with_files }
import ./names { MonthSystem }
import ./observance { Margin }
import ./plain_report
import ./samples { Rules, Town }
import ./temple { TempleFile }

fn expect_plain_output(sky: FormulasFile, file: TempleFile, from: Int, to: Int) {
  plain = plain_report.Years(formulas.Formulas.of(sky), temple.Temple.of(file), from, to)
  for (list, expected) in [
    ("festivals", plain.festival_report()),
    ("tithis", plain.tithi_list()),
    ("sunrises", plain.sunrise_list()),
  ] {
    printed = run_on(file, "--from {from} --to {to} --list {list}", sky)
    expect printed == CommandResult { exit_code: 0, stdout: expected }
  }
}

type FirstYear = Int where 1950 <= it < 2199

test "the output is the plain version's for 60 observances" with scenarios {
  set_time_limit(120s)
  file = samples.busy_temple_file()
  expect_plain_output(samples.formulas_file(), file, 1980, 2000)
}

// New York's clocks were first set to standard time in 1883, and Apia skipped a date in 2011.
test "the output is the plain version's in the first and last years, and where clocks jumped"
    with scenarios {
  set_time_limit(120s)
  (file, year) = each(
    (samples.temple_file(), 2),
    (samples.temple_file(), 1883),
    (samples.temple_file(), 9996),
    (samples.temple_at(-13.83, -171.76, "Pacific/Apia"), 1892),
    (samples.temple_at(-13.83, -171.76, "Pacific/Apia"), 2011),
  )

  expect_plain_output(samples.widened_formulas_file(), file, year, year + 1)
}

test "the output is the plain version's for any temple's times of day" (
  town: Town,
  year: FirstYear,
  months: MonthSystem,
  margin: Margin,
  rules: Rules,
) with scenarios {
  set_time_limit(120s)
  file = samples.temple_in(town, months, margin, rules)
  expect_plain_output(samples.formulas_file(), file, year, year + 1)
}

test "the output is the plain version's for any temple's stretches" (
  town: Town,
  year: FirstYear,
  months: MonthSystem,
  margin: Margin,
  rules: Rules,
  seed: u32,
) with scenarios {
  set_time_limit(120s)
  file = samples.with_stretches(samples.temple_in(town, months, margin, rules), seed)
  expect_plain_output(samples.formulas_file(), file, year, year + 1)
}

// The almanacs have to reach far enough for the longest lunations, and the widest margins.
test "the output is the plain version's for the slowest and fastest moons" (
  months: MonthSystem,
  rules: Rules,
  year: FirstYear,
) with scenarios {
  set_time_limit(120s)
  var sky = samples.formulas_file()
  sky.moon = formulas.WrittenSeries { mean: [218.0, each(9.03, 18.94) * 36_525.0], terms: [] }
  file = samples.temple_in(:london, months, 21_600, rules)
  expect_plain_output(sky, file, year, year)
}

// With this many festivals, each year is a batch. The margin puts entries in doubt across new year.
test "the output is the plain version's where batches meet" with scenarios {
  set_time_limit(120s)
  var file = samples.busy_temple_file()
  file.tithi_margin_seconds = 21_600
  file.festivals = file.festivals.repeat(7)
  expect_plain_output(samples.formulas_file(), file, 1981, 1984)
}

// Each year is a batch, and Tromsø goes into and out of polar night and day.
test "the output is the plain version's for stretches where batches meet near the pole"
    with scenarios {
  set_time_limit(120s)
  var file = samples.busy_temple_file()
  (file.latitude, file.longitude, file.time_zone) = (each(60.0, 69.65), 18.96, "Europe/Oslo")
  file.tithi_margin_seconds = each(120, 21_600)
  file.festivals = file.festivals.repeat(4)
  mixed = samples.with_stretches(file, 1)
  expect_plain_output(samples.formulas_file(), mixed, 1981, 1984)
}

// Each year is a batch. 1983 has a lost month, and Apia repeated a date in 1892 and skipped one in
// 2011.
test "the output is the plain version's with days_after where batches meet" with scenarios {
  set_time_limit(120s)
  (town, year) =
    each((Town.tromso, 1982), (:apia, 1891), (:apia, 2010), (:london, 2), (:sydney, 9995))
  var file = samples.busy_temple_file()
  (file.latitude, file.longitude, file.time_zone) = (town.latitude, town.longitude, town.time_zone)
  file.tithi_margin_seconds = each(120, 21_600)
  file.festivals = file.festivals.repeat(4)
  delayed = samples.with_delays(samples.with_stretches(file, 1), u32(year))
  expect_plain_output(samples.widened_formulas_file(), delayed, year, year + 2)
}

// The cores share the spare sheets, and finish their batches in any order.
test "the report is the plain version's whichever core is quickest" with scenarios {
  set_time_limit(120s)
  var file = samples.temple_file()
  file.festivals = file.festivals.repeat(1400 / temple.Temple.of(file).entries_a_year())
  plain = plain_report.Years(samples.sample_formulas(), temple.Temple.of(file), 2027, 2032)
  expected = CommandResult { exit_code: 0, stdout: plain.festival_report() }
  with_files(samples.formulas_text, json.encode(file), () => {
    expect simulate(only: [], () => run_command("sky temple --from 2027 --to 2032")) == expected
  })
}
