// Reads the committee's sun and moon formulas, and checks that they're likely to be what was meant,
// and that bisection can be trusted on them.
import json { Json }
import ./series { Polynomial, Series, Term, plus_multiple, rate_bound, size_bound }

// Dates run from year 0 to 9999, and planning looks into the years on each side.
pub type Year = Int where 2 <= it <= 9997

// The formulas file, as README.md describes it.
pub data FormulasFile is Json {
  first_year: Year,
  last_year: Year,
  delta_t: Polynomial,
  obliquity: Polynomial,
  ayanamsa: Polynomial,
  angles: Map<Text, Polynomial>,
  sun: WrittenSeries,
  moon: WrittenSeries,
} where first_year <= last_year, "first_year is after last_year"

pub data WrittenSeries is Json { mean: Polynomial, terms: List<WrittenTerm> }
pub data WrittenTerm is Json { amplitude: Polynomial, sin: Map<Text, Int> }

// Formulas that have passed the checks in `Formulas.of`.
pub type Formulas {
  pub readonly first_year: Year,
  pub readonly last_year: Year,
  pub readonly max_centuries: F64,  // the checks cover this far on each side of the epoch
  pub readonly delta_t: Polynomial,
  pub readonly obliquity: Polynomial,
  pub readonly sun: Series,
  pub readonly elongation: Motion,    // what the moon has gained on the sun
  pub readonly sidereal_sun: Motion,  // the sun's place among the signs
}

// An angle that always grows. It reaches any value within `slack` seconds of when its steady part,
// the first two coefficients of its mean, does.
pub data Motion { series: Series, slack: Int }

pub type Problem =
  | unknown_angle(Text)
  | too_large
  | delta_t_too_large
  | odd_ayanamsa
  | not_tropical
  | odd_obliquity
  | odd_sun
  | odd_moon

pub Problem is Shown {
  fn text(self) -> Text {
    match self {
      :unknown_angle(name) => "a term uses the angle \"{name}\", which isn't in angles"
      :too_large => "a polynomial grows too large between first_year and last_year"
      :delta_t_too_large => "delta_t must stay under 10 days, and change by under an hour a year"
      :odd_ayanamsa =>
        "ayanamsa must start at 0 to 40 degrees, and grow by 0 or else 1 to 2 degrees a century"
      :not_tropical => "the sun's mean must start at 275 to 285 degrees, whole turns aside, so sidereal formulas need the ayanamsa added to both means"
      :odd_obliquity => "obliquity must stay between 20 and 27 degrees"
      :odd_sun => "the sun must move 0.9 to 1.1 degrees a day, and stay within 5 of its mean"
      :odd_moon =>
        "the moon must gain 8 to 18 degrees a day on the sun, whatever its terms add up to"
    }
  }
}

// Below this many degrees, rounding is about a thousandth of what the moon gains in a second.
const max_degrees = 1e9

// The checks cover this many years on each side of the committee's. That has to be enough for the
// padding in `planner.scope_for`, which grows with days_after, and for the brackets of bisection,
// which go up to three times `max_slack` beyond it. A test adds those up.
const spare_years = 2
const max_slack = 100 * series.seconds_per_day

pub fn parse(text: [u8]) -> Formulas {
  Formulas.of(json.decode_strict<FormulasFile>(text, accepts_non_finite: false))
}

// Each test is worded so that a NaN fails it.
pub fn Formulas.of(file: FormulasFile) -> Formulas {
  // A slip in the ayanamsa would rename the months, with no other sign of it.
  claim if succeeds { 0.0 <= file.ayanamsa[0] <= 40.0 }
  claim if succeeds and file.ayanamsa.size > 1 {
    file.ayanamsa[1] == 0.0 or 1.0 <= file.ayanamsa[1] <= 2.0
  }

  // And a sun that isn't tropical would move the sunrises.
  claim if succeeds { 275.0 <= file.sun.mean[0].floor_mod(360.0) <= 285.0 }

  // These two come first, since the wrong units can also break the limits on the sun.
  precession = series.coefficient(file.ayanamsa, 1)
  if not (0.0 <= file.ayanamsa[0] <= 40.0 and (precession == 0.0 or 1.0 <= precession <= 2.0)) {
    fail Problem.odd_ayanamsa
  }

  if not (275.0 <= file.sun.mean[0].floor_mod(360.0) <= 285.0) { fail Problem.not_tropical }

  max_centuries = F64(max(2000 - file.first_year, file.last_year + 1 - 2000) + spare_years) / 100.0
  sun = resolve(file.sun, file.angles, max_centuries)
  elongation = resolve(file.moon, file.angles, max_centuries).minus(sun)
  sidereal_sun = sun.minus(Series { mean: file.ayanamsa, terms: [] })
  check_size(file.ayanamsa, max_centuries)

  clock_error = size_bound(file.delta_t, max_centuries)
  if not (clock_error < 864_000.0 and rate_bound(file.delta_t, max_centuries) < 360_000.0) {
    fail Problem.delta_t_too_large
  }

  tilt_drift = size_bound(file.obliquity, max_centuries, from_power: 1)
  if not (20.0 + tilt_drift <= file.obliquity[0] <= 27.0 - tilt_drift) {
    fail Problem.odd_obliquity
  }

  if not (sun.keeps_pace(max_centuries, 0.9, 1.1)
      and sidereal_sun.keeps_pace(max_centuries, 0.9, 1.1)
      and sun.terms_bound(max_centuries) <= 5.0) {
    fail Problem.odd_sun
  }

  // So a lunar day lasts 16 to 36 hours, and has two sunrises at most.
  if not elongation.keeps_pace(max_centuries, 8.0, 18.0) { fail Problem.odd_moon }

  Formulas {
    first_year: file.first_year,
    last_year: file.last_year,
    max_centuries,
    delta_t: file.delta_t,
    obliquity: file.obliquity,
    sun,
    elongation: motion(elongation, max_centuries, clock_error),
    sidereal_sun: motion(sidereal_sun, max_centuries, clock_error),
  }
}

fn check_size(degrees: [F64], max_centuries: F64) {
  if not (size_bound(degrees, max_centuries) < max_degrees) { fail Problem.too_large }
}

// Folds each term's named angles into one polynomial.
fn resolve(written: WrittenSeries, angles: Map<Text, Polynomial>, max_centuries: F64) -> Series {
  check_size(written.mean, max_centuries)
  var terms = List<Term>()
  for term in written.terms {
    var degrees: Polynomial = [0.0]
    for name, multiple in term.sin {
      angle = angles.get(name) else fail Problem.unknown_angle(name)
      degrees = plus_multiple(degrees, F64(multiple), angle)
    }

    check_size(degrees, max_centuries)
    terms.push(Term { amplitude: term.amplitude, turns: plus_multiple([], 1.0 / 360.0, degrees) })
  }

  Series { mean: written.mean, terms }
}

fn motion(angle: Series, max_centuries: F64, clock_error: F64) -> Motion {
  stray = size_bound(angle.mean, max_centuries, from_power: 2) + angle.terms_bound(max_centuries)
  seconds = stray / series.coefficient(angle.mean, 1) * series.seconds_per_century + clock_error
  slack = (seconds + 2.0).ceil().to_int(0, max_slack) else fail Problem.too_large
  Motion { series: angle, slack }
}
