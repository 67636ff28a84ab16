// Samples the formulas at evenly spaced instants, far more cheaply than by working them out at
// each.
//
// Over a block of a few years, every polynomial is nearly a straight line. A sine term is then a
// steady wave, and each vector of its samples follows from the two before it. `Bounds` says how far
// that can be from the real formulas.
import math { tau }
import ./lanes { cosine, row_of, sine, width }
import ./series {
  Instant, Polynomial, Term, bend_bound, rate_bound, seconds_per_century, size_bound,
}

// A longer block costs less to start, but its lines stray further.
pub const block_size = 32 * width

// A block has a row more than it solves for, since each answer needs the samples on both sides.
pub type Samples = [F64; block_size + width]

// Its value at a block's first sample, and its change from one sample to the next.
pub data Line { start: F64, slope: F64 }

pub inline fn Line.at(self, sample: F64) -> F64 { @slope.mul_add(sample, @start) }

// Samples that are `step` seconds apart. The lines touch their polynomials at sample `middle`,
// where the formulas' time is `time`, and grows by `pace` from one sample to the next.
pub type Block { pub readonly rows: Size, middle: F64, time: F64, pace: F64 }

// Plans `count` samples from `start` on. Any more that fill up the last row mean nothing.
pub fn Block.new(delta_t: Polynomial, start: Instant, step: Int, count: Size) -> Block {
  require count <= block_size + width

  middle = count / 2
  clock = series.centuries(F64(start + middle * step))
  (correction, rate) = value_and_rate(delta_t, clock)
  Block {
    rows: count.ceil_div(width),
    middle: F64(middle),
    time: clock + correction / seconds_per_century,
    pace: F64(step) / seconds_per_century * (1.0 + rate / seconds_per_century),
  }
}

inline fn value_and_rate(polynomial: Polynomial, x: F64) -> (F64, F64) {
  var value = 0.0, rate = 0.0
  for coefficient in reverse polynomial {
    (value, rate) = (value.mul_add(x, coefficient), rate.mul_add(x, value))
  }

  (value, rate)
}

pub inline fn Block.line(self, polynomial: Polynomial) -> Line {
  (value, rate) = value_and_rate(polynomial, @time)
  slope = rate * @pace
  Line { start: value - slope * @middle, slope }
}

// A wave is started from two vectors of sines, so short ones keep that cheap. Several waves then
// run side by side, so that none waits for its own last step.
const stride = 8
const waves_at_once = 4
type Vector = [F64; stride]

// Adds the sum of the terms to each sample, in degrees.
pub simd fn Block.add_terms(self, terms: [Term], edit samples: Samples) {
  require @rows * width <= samples.size

  for group in terms.chunks(waves_at_once) {
    var sizes = [[0.0; stride]; waves_at_once], growths = [0.0; waves_at_once]
    var evens = [[0.0; stride]; waves_at_once], odds = [[0.0; stride]; waves_at_once]
    var factors = [0.0; waves_at_once]
    for w in 0..waves_at_once {
      term = group.get(w) else continue
      (amplitude, turns) = (@line(term.amplitude), @line(term.turns))
      phase = Line { ..turns, start: turns.start - turns.start.round_half_even() }
      for k in 0..stride {
        sizes[w][k] = amplitude.at(F64(k))
        evens[w][k] = sine(phase.at(F64(k)))
        odds[w][k] = sine(phase.at(F64(k + stride)))
      }

      growths[w] = amplitude.slope * F64(stride)
      factors[w] = 2.0 * cosine(phase.slope * F64(stride))
    }

    // Most amplitudes are constant, which saves a third of the work.
    if growths.all(growth => growth == 0.0) {
      for at in 0..@rows * width by 2 * stride {
        advance(edit samples, at, sizes, edit evens, odds, factors)
        advance(edit samples, at + stride, sizes, edit odds, evens, factors)
      }
    } else {
      for at in 0..@rows * width by 2 * stride {
        advance(edit samples, at, sizes, edit evens, odds, factors)
        grow(edit sizes, growths)
        advance(edit samples, at + stride, sizes, edit odds, evens, factors)
        grow(edit sizes, growths)
      }
    }
  }
}

type Waves = [Vector; waves_at_once]

// Adds each wave's sines to a vector of samples, and replaces them with those after the next ones,
// since sin(a + 2b) = 2 cos(b) sin(a + b) - sin(a).
inline fn advance(
  edit samples: Samples,
  at: Size,
  sizes: Waves,
  edit sines: Waves,
  next: Waves,
  factors: [F64; waves_at_once],
) {
  require at + stride <= samples.size

  var sums = [0.0; stride]
  for k in 0..stride { sums[k] = samples[at + k] }
  for w in 0..waves_at_once {
    for k in 0..stride {
      sums[k] = sizes[w][k].mul_add(sines[w][k], sums[k])
      sines[w][k] = factors[w].mul_add(next[w][k], -sines[w][k])
    }
  }

  for k in 0..stride { samples[at + k] = sums[k] }
}

inline fn grow(edit sizes: Waves, growths: [F64; waves_at_once]) {
  for w in 0..waves_at_once {
    for k in 0..stride { sizes[w][k] += growths[w] }
  }
}

// What holds for every block with a given step, at any time within `max_centuries` of the epoch.
pub data Bounds { delta_t: read Polynomial, max_centuries: F64, step: Int }

// Bounds the formulas' time from one sample to the next, in centuries.
fn Bounds.pace(self) -> F64 {
  F64(@step) / seconds_per_century
    * (1.0 + rate_bound(@delta_t, @max_centuries) / seconds_per_century)
}

// Bounds the slope of a polynomial's line.
pub fn Bounds.slope(self, polynomial: Polynomial) -> F64 {
  rate_bound(polynomial, @max_centuries) * @pace()
}

// Bounds how far a polynomial's line is from what `lanes.polynomial_at` gives. That's Taylor's
// remainder, through the polynomial's own bend and delta_t's, and the rounding in both.
pub fn Bounds.line_error(self, polynomial: Polynomial) -> F64 {
  away = F64(block_size + width) / 2.0 * @pace()
  bend = bend_bound(polynomial, @max_centuries)
    + rate_bound(polynomial, @max_centuries) * bend_bound(@delta_t, @max_centuries)
      / seconds_per_century
  roundings = 6.0 * F64(polynomial.size + @delta_t.size)
  bend * away * away / 2.0 + roundings * F64.epsilon() * size_bound(polynomial, @max_centuries)
}

// The sine's own error, after a block's vectors have each passed it on.
const wave_error = 4e-9

// Bounds how far the sampled sum is from what `lanes.terms_at` gives, in degrees.
pub fn Bounds.terms_error(self, terms: [Term]) -> F64 {
  terms.sum(term => {
    @line_error(term.amplitude)
      + size_bound(term.amplitude, @max_centuries) * (tau * @line_error(term.turns) + wave_error)
  })
}

// Bounds a derivative of the sampled sum, in degrees and steps. Order 0 is the sum itself.
pub fn Bounds.derivative(self, terms: [Term], order: Size) -> F64 {
  terms.sum(term => {
    speed = tau * @slope(term.turns)
    size = size_bound(term.amplitude, @max_centuries) + @line_error(term.amplitude)
    size * speed.powi(order) + F64(order) * @slope(term.amplitude) * speed.powi(max(order - 1, 0))
  })
}
