import ./formulas { FormulasFile, Year }
import ./plain_sky
import ./samples { at }
import ./strains { Strain }

// The new and full moons of eclipses, as almanacs publish them.
const published_phases: [(Str, Int); 6] = [
  ("1999-08-11T11:08:30Z", 0),
  ("2017-08-21T18:30:10Z", 0),
  ("2018-07-27T20:20:20Z", 15),
  ("2024-04-08T18:20:50Z", 0),
  ("2025-03-14T06:54:40Z", 15),
  ("2027-08-02T10:05:10Z", 0),
]

test "the sample formulas give published new and full moons to within a minute" {
  for (text, phase) in published_phases {
    days =
      Moon(samples.sample_formulas()).lunar_days(Span { start: at(text), end: at(text) + 3600 })
    number = days.number_at(at(text) + 1800)
    expect number.floor_mod(30) == phase
    expect (days.start_of(number) - at(text)).abs() < 60
  }
}

test "the sun enters Makara in mid-January" {
  sankranti = at("2025-01-14T03:30:00Z")
  months = solar_months(samples.sample_formulas(), Span { start: sankranti, end: sankranti + 9000 })
  number = months.number_at(sankranti + 3600)
  expect number.floor_mod(12) == 9
  expect (months.start_of(number) - sankranti).abs() < 900
}

// Each boundary has to be the very second at which the plain version's count goes up.
fn expect_plain_boundaries(file: FormulasFile, span: Span) {
  sky = Formulas.of(file)
  days = Moon(sky).lunar_days(span)
  expect days.start_of(days.first) <= span.start and span.end < days.start_of(days.end())
  for number in days.first..=days.end() {
    expect plain_sky.lunar_day_at(file, days.start_of(number) - 1) == number - 1
    expect plain_sky.lunar_day_at(file, days.start_of(number)) == number
  }

  months = solar_months(sky, span)
  expect months.start_of(months.first) <= span.start and span.end < months.start_of(months.end())
  for number in months.first..=months.end() {
    expect plain_sky.solar_month_at(file, months.start_of(number) - 1) == number - 1
    expect plain_sky.solar_month_at(file, months.start_of(number)) == number
  }
}

type DayFrom1950 = Int where 0 <= it < 250 * 365
type Length = Int where 1 <= it <= 70

test "boundaries are the plain version's, to the second" (day: DayFrom1950, length: Length) {
  start = at("1950-01-01T00:00:00Z") + day * 86_400
  expect_plain_boundaries(samples.formulas_file(), Span { start, end: start + length * 86_400 })
}

test "the brackets hold in the first and last years that formulas can have" {
  start = at(each("0001-03-01T00:00:00Z", "9998-09-01T00:00:00Z"))
  file = FormulasFile { ..samples.formulas_file(), first_year: 2, last_year: 9997 }
  expect_plain_boundaries(file, Span { start, end: start + 60 * 86_400 })
}

// By the tropical signs, Mesha begins at the March equinox. No calendar has it sooner, or in
// summer.
test "however the ayanamsa's start or rate is scaled, Mesha begins in spring or it's refused" {
  (year, power) = (each(1950, 2027, 2199), each(0, 1))
  spring = Span { start: at("{year}-03-19T00:00:00Z"), end: at("{year}-05-07T00:00:00Z") }
  var accepted = 0
  for sign in [1.0, -1.0] {
    for tenths in -40..=40 {
      var file = samples.formulas_file()
      file.ayanamsa[power] *= sign * 10.0.pow(F64(tenths) / 10.0)
      sky = Formulas.of(file) catch _ { continue }
      months = solar_months(sky, spring)
      expect months.number_at(spring.start).floor_mod(12) >= 10
      expect months.number_at(spring.end).floor_mod(12) <= 1
      accepted += 1
    }
  }

  expect accepted > 0
}

test "formulas with no terms have the narrowest brackets" {
  var file = samples.formulas_file()
  (file.delta_t, file.ayanamsa) = ([0.0], each(copy file.ayanamsa, [23.86]))
  file.sun = formulas.WrittenSeries { mean: [280.46, 36_000.77], terms: [] }
  file.moon = formulas.WrittenSeries { mean: [218.32, 481_267.88], terms: [] }
  expect_plain_boundaries(file, Span { start: 0, end: 400 * 86_400 })
}

// The plain way is to bisect the formulas themselves, from the widest brackets.
fn expect_whole_bisection(sky: Formulas, span: Span) {
  days = Moon(sky).lunar_days(span)
  angle = Angle { motion: sky.elongation, delta_t: sky.delta_t, first: days.first, degrees: 12.0 }
  var expected = List.filled(days.boundaries.size, 0)
  for positions in lanes.positions(expected.size).chunks(width) {
    angle.solve_row(positions, edit expected)
  }

  expect days.boundaries == expected
}

test "the curves give the seconds that the formulas do, over several blocks" {
  set_time_limit(120s)
  sky = Formulas.of(samples.widened_formulas_file())
  expect_whole_bisection(sky, samples.days_from_before(each(2, 2027, 9993), 2200))
}

test "the curves give the boundaries that odd formulas do" (year: Year, seed: u32) {
  set_time_limit(120s)
  expect_whole_bisection(samples.odd_formulas(year, seed), samples.days_from_before(year, 1090))
}

// Leaving every boundary to the formulas would be right, and slow.
test "the curves settle nearly all of the sample's boundaries" {
  moon = Moon(Formulas.of(samples.widened_formulas_file()))
  var found = List.filled(block_size, 0), doubts = Doubts {}
  moon.solve_block(each(-740_000, 0, 2_900_000), 0, block_size, edit found, edit doubts)
  expect doubts.lost.is_empty() and doubts.close.size < block_size / 16
}

// Returns the largest part of their tolerance by which a block's curves miss the formulas.
fn tolerance_used(sky: Formulas, start: Instant) -> F64 {
  moon = Moon(sky)
  first = steady_number(sky.elongation, tithi_degrees, start)
  angle = Angle { motion: sky.elongation, delta_t: sky.delta_t, first, degrees: tithi_degrees }
  var most = 0.0
  moon.each_row(first, block_size, (position, row) => {
    for half in 0..curves.width by width {
      targets = angle.targets(List.filled_by(width, k => position + half + k))
      for x in [-257.0, 0.0, 257.0] {
        excess = angle.excess(targets, row_of(k => row.centers[half + k] + x))
        for k in 0..width {
          curve = row.values[half + k] + row.slopes[half + k] * x + row.bends[half + k] * x * x
          allowed = moon.tolerance.base + moon.tolerance.cubic * x.abs().powi(3)
          most = max(most, (curve - excess[k]).abs() / allowed)
        }
      }
    }
  })

  most
}

// The lower limit shows that the strain is a hard one, so a bound can't shrink much unnoticed.
test "each part of the moon's tolerance holds, for the formulas that strain it most" {
  (strain, least) = each(
    (Strain.rounding, 0.05),
    (Strain.bent_mean, 0.9),
    (Strain.bent_clock, 0.9),
    (Strain.bent_angle, 0.9),
    (Strain.bent_amplitude, 0.9),
    (Strain.still_wave, 0.1),
    (Strain.quick_wave, 0.7),
  )

  expect least < tolerance_used(strains.accepted(strain.file(:moon)), strain.start()) <= 1.0
}

test "the moon's tolerance holds for odd formulas" (year: Year, seed: u32) {
  set_time_limit(120s)
  start = samples.days_from_before(year, 1).start
  expect tolerance_used(samples.odd_formulas(year, seed), start) <= 1.0
}

// A curve leaves out a sixth of the third derivative, times the distance cubed. That's too small to
// measure beside the rest of the tolerance.
test "the cubic part covers the quickest wave that samples can follow" {
  var file = Strain.bent_mean.file(:moon)
  strains.add_term(edit file, :moon, [1.0], [0.0, 180.0 * 36_525.0])
  radians_a_second = 180.0.to_radians() / 86_400.0
  expect Moon(Formulas.of(file)).tolerance.cubic >= radians_a_second.powi(3) / 6.0
}
