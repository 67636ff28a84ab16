// Samples the formulas at evenly spaced instants, far more cheaply than by working them out at
// each.
//
// Over a block of a few years, every polynomial is nearly a straight line. A sine term is then a
// steady wave, and each row of its samples follows from the two before it. `Bounds` says how far
// that can be from the real formulas.
import math { tau }
import ./lanes { cosine, row_of, sine, width }
import ./series {
  Instant, Polynomial, Term, bend_bound, rate_bound, seconds_per_century, size_bound,
}

// A longer block costs less to start, but its lines stray further.
pub const block_size = 32 * width

// A block has a row more than it solves for, since each answer needs the samples on both sides.
pub type Samples = [F64; block_size + width]

// Its value at a block's first sample, and its change from one sample to the next.
pub data Line { start: F64, slope: F64 }

pub inline fn Line.at(self, sample: F64) -> F64 { @slope.mul_add(sample, @start) }

// Samples that are `step` seconds apart. The lines touch their polynomials at sample `middle`,
// where the formulas' time is `time`, and grows by `pace` from one sample to the next.
pub type Block { pub readonly rows: Size, middle: F64, time: F64, pace: F64 }

// Plans `count` samples from `start` on. Any more that fill up the last row mean nothing.
pub fn Block.new(delta_t: Polynomial, start: Instant, step: Int, count: Size) -> Block {
  require count <= block_size + width

  middle = count / 2
  clock = series.centuries(F64(start + middle * step))
  (correction, rate) = value_and_rate(delta_t, clock)
  Block {
    rows: count.ceil_div(width),
    middle: F64(middle),
    time: clock + correction / seconds_per_century,
    pace: F64(step) / seconds_per_century * (1.0 + rate / seconds_per_century),
  }
}

inline fn value_and_rate(polynomial: Polynomial, x: F64) -> (F64, F64) {
  var value = 0.0, rate = 0.0
  for coefficient in reverse polynomial {
    (value, rate) = (value.mul_add(x, coefficient), rate.mul_add(x, value))
  }

  (value, rate)
}

pub inline fn Block.line(self, polynomial: Polynomial) -> Line {
  (value, rate) = value_and_rate(polynomial, @time)
  slope = rate * @pace
  Line { start: value - slope * @middle, slope }
}

// Sets each sample to the sum of the terms there, in degrees.
pub simd fn Block.sum_terms(self, terms: [Term], edit samples: Samples) {
  require @rows * width <= samples.size

  samples[..@rows * width].fill(0.0)
  for term in terms {
    (amplitude, turns) = (@line(term.amplitude), @line(term.turns))
    phase = Line { ..turns, start: turns.start - turns.start.round_half_even() }
    var sizes = row_of(k => amplitude.at(F64(k)))
    var sines = row_of(k => sine(phase.at(F64(k))))
    var earlier = row_of(k => sine(phase.at(F64(k - width))))

    // sin(a + b) = 2 cos(b) sin(a) - sin(a - b)
    factor = 2.0 * cosine(phase.slope * F64(width))
    growth = amplitude.slope * F64(width)
    for row in 0..@rows {
      for k in 0..width {
        samples[row * width + k] = sizes[k].mul_add(sines[k], samples[row * width + k])
        (earlier[k], sines[k]) = (sines[k], factor.mul_add(sines[k], -earlier[k]))
        sizes[k] += growth
      }
    }
  }
}

// What holds for every block with a given step, at any time within `reach` centuries of the epoch.
pub data Bounds { delta_t: read Polynomial, reach: F64, step: Int }

// Bounds the formulas' time from one sample to the next, in centuries.
fn Bounds.pace(self) -> F64 {
  F64(@step) / seconds_per_century * (1.0 + rate_bound(@delta_t, @reach) / seconds_per_century)
}

// Bounds the slope of a polynomial's line.
pub fn Bounds.slope(self, polynomial: Polynomial) -> F64 {
  rate_bound(polynomial, @reach) * @pace()
}

// Bounds how far a polynomial's line is from what `lanes.polynomial_at` gives. That's Taylor's
// remainder, through the polynomial's own bend and delta_t's, and the rounding in both.
pub fn Bounds.line_error(self, polynomial: Polynomial) -> F64 {
  away = F64(block_size + width) / 2.0 * @pace()
  bend = bend_bound(polynomial, @reach)
    + rate_bound(polynomial, @reach) * bend_bound(@delta_t, @reach) / seconds_per_century
  roundings = 6.0 * F64(polynomial.size + @delta_t.size)
  bend * away * away / 2.0 + roundings * F64.epsilon() * size_bound(polynomial, @reach)
}

// The sine's own error, after a block's rows have each passed it on.
const wave_error = 1e-9

// Bounds how far the sampled sum is from what `lanes.terms_at` gives, in degrees.
pub fn Bounds.terms_error(self, terms: [Term]) -> F64 {
  terms.sum(term => {
    @line_error(term.amplitude)
      + size_bound(term.amplitude, @reach) * (tau * @line_error(term.turns) + wave_error)
  })
}

// Bounds a derivative of the sampled sum, in degrees and steps. Order 0 is the sum itself.
pub fn Bounds.derivative(self, terms: [Term], order: Size) -> F64 {
  terms.sum(term => {
    speed = tau * @slope(term.turns)
    size = size_bound(term.amplitude, @reach) + @line_error(term.amplitude)
    size * speed.powi(order) + F64(order) * @slope(term.amplitude) * speed.powi(max(order - 1, 0))
  })
}
