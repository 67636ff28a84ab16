// Finds when a growing angle reaches each multiple of a step: 12 degrees for lunar days, and 30 for
// the sun's signs.
import ./formulas { Formulas, Motion }
import ./lanes { row_of }
import ./series { Instant, Polynomial }
import ./timeline { Span, Timeline }

// Lunar day n starts when the moon has gained 12 × n degrees, so every thirtieth starts at a new
// moon.
pub fn lunar_days(sky: Formulas, period: Span) -> Timeline {
  crossings(sky.elongation, sky.delta_t, 12.0, period)
}

// Solar month n starts when the sun reaches 30 × n degrees, so every twelfth starts as it enters
// Mesha.
pub fn solar_months(sky: Formulas, period: Span) -> Timeline {
  crossings(sky.sidereal_sun, sky.delta_t, 30.0, period)
}

// Returns a timeline that covers at least the period.
fn crossings(motion: Motion, delta_t: Polynomial, step: F64, period: Span) -> Timeline {
  first = steady_number(motion, step, period.start - motion.slack)
  last = steady_number(motion, step, period.end + motion.slack) + 1
  var boundaries = List.filled(last - first + 1, 0)
  for at in 0..boundaries.size by lanes.width {
    solve_row(motion, delta_t, step, first + at, edit boundaries[at..].first_items(lanes.width))
  }

  Timeline(first, boundaries)
}

// Returns the number of the span that an instant would be in, if the motion were steady.
fn steady_number(motion: Motion, step: F64, instant: Instant) -> Int {
  mean = motion.series.mean
  degrees = mean[0] + mean[1] * series.centuries(F64(instant))
  (degrees / step).floor().to_int() else panic("checked formulas give finite angles")
}

// Solves for boundary `first` and those after it, one in each lane.
simd fn solve_row(motion: Motion, delta_t: Polynomial, step: F64, first: Int, edit out: [Instant]) {
  require out.size <= lanes.width

  mean = motion.series.mean
  (offset, rate, slack) = (mean[0], mean[1], F64(motion.slack))
  targets = row_of(k => (F64(first) + F64(k)) * step)
  starts = row_of(k => {
    ((targets[k] - offset) / rate * series.seconds_per_century + series.epoch).floor() - slack
  })

  found = lanes.bisect(starts, 2 * motion.slack, instants => {
    time = lanes.formula_time(delta_t, instants)
    terms = lanes.terms_at(motion.series, time)
    means = lanes.polynomial_at(mean, time)
    row_of(k => means[k] - targets[k] + terms[k])
  })

  for k in 0..out.size { out[k] = lanes.instant(found[k]) }
}
