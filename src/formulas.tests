import ./planner
import ./samples
import ./temple { Temple }

// Reads the sample with one piece of its text replaced.
fn edited(from: Str, to: Str) -> Formulas { parse(samples.formulas_text.replace(from, to)) }

test "the sample is accepted, and its boundaries are within about a day of steady motion" {
  sample = parse(samples.formulas_text)
  expect sample.elongation.series.terms.size == 70
  expect 70_000 < sample.elongation.slack < 90_000
}

test "formulas that bisection can't be trusted on are refused" {
  expect edited("6.288774", "62.88774") fails :odd_moon
  expect edited("481267.88123421", "-481267.88123421") fails :odd_moon
  expect edited("6.288774", "1e308, 1e308") fails :odd_moon
  expect edited("36000.76953", "360.0076953") fails :odd_sun
  expect edited("0.00178", "4") fails :odd_sun
  expect edited("0.000307", "3070") fails :odd_sun
  expect edited("23.439291", "0.409") fails :odd_obliquity
  expect edited("[64, 15, 30]", "[64, 15, 3e6]") fails :delta_t_too_large
  expect edited("297.8501921", "1e300") fails :too_large
  expect edited("218.3164477", "1e300") fails :too_large
  expect edited("0.000307", "1e300") fails :too_large
  expect edited("0.003958", "5000") fails :too_large
}

// Steady formulas for 2000, which are checked 0.03 centuries each way.
fn steady(sun: F64 = 1.0, gain: F64 = 12.0) -> FormulasFile {
  FormulasFile {
    first_year: 2000,
    last_year: 2000,
    delta_t: [0.0],
    obliquity: [23.0],
    ayanamsa: [0.0],
    angles: Map.of_pairs([("radian_a_day", [0.0, 36_525.0.to_degrees()]), ("fixed", [90.0])]),
    sun: WrittenSeries { mean: [280.0, sun * 36_525.0], terms: [] },
    moon: WrittenSeries { mean: [0.0, (sun + gain) * 36_525.0], terms: [] },
  }
}

fn WrittenSeries.add(edit self, amplitude: Polynomial, angle: Str) {
  @terms.push(WrittenTerm { amplitude, sin: Map.of_pairs([("{angle}", 1)]) })
}

// Formulas are accepted just short of a limit, and refused just past it.
fn expect_limit(problem: Problem, formulas_at: fn(F64) -> FormulasFile) {
  expect Formulas.of(formulas_at(0.999)) succeeds
  expect Formulas.of(formulas_at(1.001)) fails e and e == problem
}

fn steady_but(change: fn(edit FormulasFile)) -> FormulasFile {
  var file = steady()
  change(edit file)
  file
}

test "the moon's limits count its terms, their drift and its mean's bend" {
  expect_limit(:odd_moon, x => steady(gain: 18.0 * x))
  expect_limit(:odd_moon, x => steady(gain: 8.0 / x))
  expect_limit(:odd_moon, x => steady_but((edit f) => f.moon.add([-4.0 * x], "radian_a_day")))
  expect_limit(
    :odd_moon,
    x => steady_but((edit f) => f.moon.add([0.0, 4.0 * x / 0.03], "radian_a_day")),
  )
  expect_limit(:too_large, x => steady_but((edit f) => f.moon.add([1200.0 * x], "fixed")))
  expect Formulas.of(
    steady_but((edit f) => f.moon.add([0.0, 4.01 * 36_525.0], "fixed"))
  ) fails :odd_moon
  expect_limit(:odd_moon, x => steady_but((edit f) => {
    f.moon.mean = [0.0, 10.0 * 36_525.0, x * 36_525.0 / 0.06]
  }))
}

test "the sun's limits count its terms, and hold among the stars too" {
  expect_limit(:odd_sun, x => steady(sun: 1.1 * x))
  expect_limit(:odd_sun, x => steady(sun: 0.9 / x))
  expect_limit(:odd_sun, x => steady_but((edit f) => f.sun.add([0.1 * x], "radian_a_day")))
  expect_limit(:odd_sun, x => steady_but((edit f) => f.sun.add([5.0 * x], "fixed")))
  sign = each(-1.0, 1.0)

  // The ayanamsa's bend takes the sun to a limit among the stars alone. If the sun's mean has that
  // bend too, it's steady among the stars, and only its tropical motion is at the limit.
  is_tropical = each(false, true)
  expect_limit(:odd_sun, x => {
    var file = steady(sun: 1.0 + sign * 0.05)
    bend = 0.05 * x * 36_525.0 / 0.06
    file.ayanamsa = [0.0, 0.0, bend]
    if is_tropical { file.sun.mean.push(bend) }
    file
  })
}

fn with_ayanamsa(take ayanamsa: Polynomial) -> Formulas {
  Formulas.of(FormulasFile { ..samples.formulas_file(), ayanamsa })
}

test "the ayanamsa's ranges include their ends, and nothing beyond" {
  start = each(0.0, -0.0, 40.0)
  expect with_ayanamsa([start]) succeeds
  expect with_ayanamsa([start, each(0.0, -0.0, 1.0, 2.0)]) succeeds
  expect with_ayanamsa([start, each(-1.397, -1e-9, 1e-9, 0.999_999, 2.000_001)]) fails :odd_ayanamsa
  expect with_ayanamsa([each(-1e-9, 40.000_001, 383.857)]) fails :odd_ayanamsa
}

test "the range of the sun's mean includes its ends, and nothing beyond, in any turn" {
  turns = 360.0 * each(-2.0, -1.0, 0.0, 1.0, 5100.0)
  expect edited("280.46021", "{each(275.0, 285.0) + turns}") succeeds
  expect edited(
    "280.46021",
    "{each(274.999_999, 285.000_001, -280.46) + turns}",
  ) fails :not_tropical
}

test "the ayanamsa's or the sun's range is the reason, even if another limit is broken too" {
  expect edited("280.46021, 36000.76953", "4.895, 628.332") fails :not_tropical
  expect edited("1.396888", "13968.88") fails :odd_ayanamsa
  expect edited("23.85709", "1e300") fails :odd_ayanamsa
}

test "the other limits are where NOTES.md says" {
  tilt = each(21.0, 26.0)
  expect_limit(:odd_obliquity, x => FormulasFile { ..steady(), obliquity: [27.0 * x] })
  expect_limit(:odd_obliquity, x => FormulasFile { ..steady(), obliquity: [20.0 / x] })
  expect_limit(:odd_obliquity, x => FormulasFile { ..steady(), obliquity: [tilt, x / 0.03] })
  expect_limit(:delta_t_too_large, x => FormulasFile { ..steady(), delta_t: [-864_000.0 * x] })
  expect_limit(:delta_t_too_large, x => FormulasFile { ..steady(), delta_t: [0.0, 360_000.0 * x] })
  expect_limit(:too_large, x => steady_but((edit f) => f.moon.mean[0] = 1e9 * x))
}

test "the checks cover all that planning solves, even with the longest days_after" {
  var file = samples.temple_file()
  file.festivals[0].days_after = temple.max_days_after
  padding = planner.scope_for(Temple.of(file)).month_padding
  expect padding + 3 * max_slack / series.seconds_per_day <= spare_years * 365
}

test "a slip in the file is refused" {
  expect edited(`"A2": 1`, `"A3": 1`) fails :unknown_angle("A3")
  expect edited("[64, 15, 30]", "[]") fails json.Error { path: "delta_t", .. }
  expect edited("ayanamsa", "ayanamsha") fails json.Error { .. }
  expect edited("2199", "1949") fails json.Error { .. }
  expect edited("2199", "9998") fails json.Error { path: "last_year", .. }
}
