// Finds when a growing angle reaches each multiple of a step: 12 degrees for lunar days, and 30 for
// the sun's signs.
import ./curves { Curves, Doubts, Tolerance }
import ./formulas { Formulas, Motion }
import ./lanes { Row, row_of, width }
import ./sampling { Block, Bounds, Line, Samples, block_size }
import ./series { Instant, Polynomial, Term }
import ./stencil
import ./timeline { Span, Timeline }

const tithi_degrees = 12.0
const sign_degrees = 30.0

// The moon's formulas, which are sampled once in each mean lunar day of `step` seconds.
pub type Moon {
  motion: Motion,
  delta_t: Polynomial,
  step: Int,
  terms: List<Term>,  // those with constant amplitudes together, which is quicker to sample
  tolerance: Tolerance,
}

pub fn Moon.new(sky: Formulas) -> Moon {
  Motion { series: angle, slack: _ } = sky.elongation
  step = lanes.instant((tithi_degrees / angle.mean[1] * series.seconds_per_century).round())
  bounds = Bounds { delta_t: sky.delta_t, max_centuries: sky.max_centuries, step }
  tolerance = Tolerance {
    base: bounds.line_error(angle.mean)
      + bounds.terms_error(angle.terms)
      + bounds.derivative(angle.terms, stencil.size) * stencil.error_factor,
    cubic: bounds.derivative(angle.terms, 0) * stencil.cubic_factor / F64(step).powi(3),
  }

  terms = angle.terms.sorted_by(term => term.amplitude.size)
  Moon { motion: sky.elongation, delta_t: sky.delta_t, step, terms, tolerance }
}

// Lunar day n starts when the moon has gained 12 × n degrees, so every thirtieth starts at a new
// moon. The timeline covers at least the span.
pub fn Moon.lunar_days(self, span: Span) -> Timeline {
  (first, count) = numbers_covering(@motion, tithi_degrees, span)
  var found = List.filled(count.round_up(curves.width), 0), doubts = Doubts {}
  for at in 0..count by block_size {
    @solve_block(first, at, min(block_size, count - at), edit found, edit doubts)
  }

  found.truncate(count)
  angle = Angle { motion: @motion, delta_t: @delta_t, first, degrees: tithi_degrees }
  for positions in doubts.close.chunks(width) { angle.settle_row(positions, edit found) }
  for positions in doubts.lost.chunks(width) { angle.solve_row(positions, edit found) }
  Timeline(first, found)
}

// Solar month n starts when the sun reaches 30 × n degrees, so every twelfth starts as it enters
// Mesha. There are few enough of these to solve on the formulas themselves.
pub fn solar_months(sky: Formulas, span: Span) -> Timeline {
  (first, count) = numbers_covering(sky.sidereal_sun, sign_degrees, span)
  angle = Angle { motion: sky.sidereal_sun, delta_t: sky.delta_t, first, degrees: sign_degrees }
  var found = List.filled(count, 0)
  for positions in lanes.positions(count).chunks(width) { angle.solve_row(positions, edit found) }
  Timeline(first, found)
}

// Returns the number of a boundary before the span, and how many it takes to get past it.
fn numbers_covering(motion: Motion, degrees: F64, span: Span) -> (Int, Size) {
  first = steady_number(motion, degrees, span.start - motion.slack)
  (first, steady_number(motion, degrees, span.end + motion.slack) + 2 - first)
}

// Returns the number of the span that an instant would be in, if the motion were steady.
fn steady_number(motion: Motion, step: F64, instant: Instant) -> Int {
  mean = motion.series.mean
  degrees = mean[0] + mean[1] * series.centuries(F64(instant))
  (degrees / step).floor().to_int() else panic("checked formulas give finite angles")
}

// Returns the second in which steady motion reaches an angle.
inline fn steady_time(mean: Polynomial, degrees: F64) -> F64 {
  ((degrees - mean[0]) / mean[1] * series.seconds_per_century + series.epoch).floor()
}

// Returns about when the mean moon reaches an angle. The real one is seldom a lunar day from it.
fn Moon.mean_time(self, degrees: F64) -> Instant {
  mean = @motion.series.mean
  steady = lanes.instant(steady_time(mean, degrees))
  line = Block(@delta_t, steady, @step, 1).line(mean)
  steady + lanes.instant(((degrees - line.start) / line.slope * F64(@step)).round())
}

// Solves for `count` boundaries from `out[at]` on, where `out[0]` is boundary `first`.
simd fn Moon.solve_block(
  self,
  first: Int,
  at: Size,
  count: Size,
  edit out: [Instant],
  edit doubts: Doubts,
) {
  @each_row(first + at, count, (start, row) => {
    row.solve(@tolerance, curves.first_lanes(count - start), edit out, at + start, edit doubts)
  })
}

// Passes on the curves for `count` boundaries from number `first` on, with each row's position.
inline fn Moon.each_row(self, first: Int, count: Size, visit: fn(Size, Curves)) {
  require count <= block_size

  target = F64(first) * tithi_degrees
  center = @mean_time(target + F64(count / 2) * tithi_degrees) - count / 2 * @step
  block = Block(@delta_t, center - stencil.side * @step, @step, count + stencil.size - 1)
  var terms: Samples = [0.0; block_size + width]
  block.add_terms(@terms, edit terms)

  // How far the mean moon is past each boundary, at the sample that's meant to be near it.
  mean = block.line(@motion.series.mean)
  lead = Line { start: mean.at(F64(stencil.side)) - target, slope: mean.slope - tithi_degrees }
  step = F64(@step)
  per_second = 1.0 / step

  for row in 0..count.ceil_div(curves.width) {
    start = row * curves.width
    var centers = [0.0; curves.width]
    var values = [0.0; curves.width]
    var slopes = [0.0; curves.width]
    var bends = [0.0; curves.width]

    // In one loop of 64, the compiler gives up on vectorizing this.
    for half in 0..curves.width by width {
      for lane in 0..width {
        k = half + lane
        position = F64(start + half) + F64(lane)
        var excess = stencil.polynomial(i => terms[start + k + i])
        excess[0] += lead.at(position)
        excess[1] += mean.slope

        // If the crossing is beyond the stencil's reach, this curve will miss it.
        shift = (rough_root(excess) * step).round_half_even()
        seconds = if shift.abs() <= step * stencil.reach { shift } else { 0.0 }
        (value, slope, bend) = stencil.expand(excess, seconds * per_second)
        centers[k] = position.mul_add(step, F64(center)) + seconds
        values[k] = value
        slopes[k] = slope * per_second
        bends[k] = bend * (per_second * per_second)
      }
    }

    visit(start, Curves { centers, values, slopes, bends })
  }
}

// A cubic that's mostly a straight line crosses zero about here.
inline fn rough_root(polynomial: stencil.Coefficients) -> F64 {
  inverse = -1.0 / polynomial[1]
  x = polynomial[0] * inverse
  (polynomial[3].mul_add(x, polynomial[2]) * inverse).mul_add(x * x, x)
}

// The formulas themselves, for a list of boundaries that starts with number `first`.
type Angle { motion: read Motion, delta_t: read Polynomial, first: Int, degrees: F64 }

inline fn Angle.targets(self, positions: [Size]) -> Row {
  lanes.gather(positions, at => F64(@first + at) * @degrees)
}

inline fn Angle.excess(self, targets: Row, instants: Row) -> Row {
  time = lanes.formula_time(@delta_t, instants)
  terms = lanes.terms_at(@motion.series, time)
  means = lanes.polynomial_at(@motion.series.mean, time)
  row_of(k => means[k] - targets[k] + terms[k])
}

simd fn Angle.settle_row(self, positions: [Size], edit out: [Instant]) {
  targets = @targets(positions)
  curves.settle(positions, edit out, instants => @excess(targets, instants))
}

// Solves for the boundaries at some positions, one in each lane, from their widest brackets.
simd fn Angle.solve_row(self, positions: [Size], edit out: [Instant]) {
  targets = @targets(positions)
  starts = row_of(k => steady_time(@motion.series.mean, targets[k]) - F64(@motion.slack))
  found = lanes.bisect(starts, i32(2 * @motion.slack), instants => @excess(targets, instants))
  for k, at in positions { out[at] = lanes.instant(found[k]) }
}
