// Arithmetic on rows of numbers, where each lane holds a separate problem. It's all inlined into
// the `simd` functions that call it, so that the rows stay in vector registers.
import ./series { Instant, Polynomial, Series }

// Several vectors wide, so that one vector's multiplication needn't wait for another's. Of 16, 24,
// 32 and 64, this was the quickest with both AVX2 and AVX-512.
pub const width = 32

pub type Row = [F64; width]

pub inline fn row_of(lane: fn(Int) -> F64) -> Row {
  var row = [0.0; width]
  for k in 0..width { row[k] = lane(k) }
  row
}

// Fills a row from up to `width` positions. Any spare lanes repeat the first.
pub inline fn gather(positions: [Size], lane: fn(Size) -> F64) -> Row {
  var row = [lane(positions[0]); width]
  for k, at in positions { row[k] = lane(at) }
  row
}

pub fn positions(count: Size) -> List<Size> { List<Size>.filled_by(count, at => at) }

// Returns the sine of an angle in whole turns, to within 1e-13. The polynomial is a Chebyshev fit
// over half a turn each way, which is quicker than folding into a quarter turn first.
pub inline fn sine(turns: F64) -> F64 {
  x = turns - turns.round_half_even()
  square = x * x
  ratio = square
    .mul_add(0.0908283622463694, -0.7115650886950196)
    .mul_add(square, 3.818178542061625)
    .mul_add(square, -15.094356065300259)
    .mul_add(square, 42.05866591441837)
    .mul_add(square, -76.70585814000931)
    .mul_add(square, 81.6052492257494)
    .mul_add(square, -41.341702239685596)
    .mul_add(square, 6.283185307176612)

  x * ratio
}

pub inline fn cosine(turns: F64) -> F64 { sine(turns + 0.25) }

pub inline fn polynomial_at(polynomial: Polynomial, x: Row) -> Row {
  var value = [polynomial[polynomial.size - 1]; width]
  for power in reverse 0..polynomial.size - 1 {
    coefficient = polynomial[power]
    for k in 0..width { value[k] = value[k].mul_add(x[k], coefficient) }
  }

  value
}

// Converts from instants on the clock to the uniform time that the formulas take.
pub inline fn formula_time(delta_t: Polynomial, instants: Row) -> Row {
  clock = row_of(k => (instants[k] - series.epoch) * (1.0 / series.seconds_per_century))
  correction = polynomial_at(delta_t, clock)
  row_of(k => correction[k].mul_add(1.0 / series.seconds_per_century, clock[k]))
}

// Returns the sum of a series' sine terms, in degrees.
pub inline fn terms_at(angle: Series, time: Row) -> Row {
  var sum = [0.0; width]
  for term in angle.terms {
    turns = polynomial_at(term.turns, time)
    sines = row_of(k => sine(turns[k]))
    amplitude = polynomial_at(term.amplitude, time)
    for k in 0..width { sum[k] = amplitude[k].mul_add(sines[k], sum[k]) }
  }

  sum
}

// Finds, in each lane, the first whole second at which `excess` isn't negative. That has to be
// after the lane's `start`, by at most `span` seconds. All the brackets shrink alike, so no lane
// waits.
pub inline fn bisect(start: Row, span: Bracket, excess: fn(Row) -> Row) -> Row {
  claim every k in 0..width {
    every crossing in 1..=span {
      if crosses_at(excess, k, start[k], span, crossing) {
        identical(result[k], start[k] + F64(crossing))
      }
    }
  }

  var before = [i32(0); width], left = span
  while left > 1 {
    invariant every k in 0..width {
      every crossing in 1..=span {
        if crosses_at(excess, k, start[k], span, crossing) {
          0 <= before[k] < crossing <= before[k] + left
        }
      }
    }

    invariant every k in 0..width { 0 <= before[k] and before[k] + left <= span }

    half = left / 2
    middle = row_of(k => start[k] + F64(before[k] + half))
    found = excess(middle)
    for k in 0..width {
      before[k] += if found[k] < 0.0 { half } else { 0 }
    }

    left -= half
  }

  row_of(k => start[k] + F64(before[k] + 1))
}

// A number of seconds to search.
pub type Bracket = i32 where it >= 1

// Whether lane k's excess is negative until so many seconds after `start`, and not from then on,
// whatever the other lanes hold.
spec fn crosses_at(excess: fn(Row) -> Row, k: Int, start: F64, span: Int, crossing: Int) -> Bool {
  0 <= k < width and every row: Row {
    every offset in 1..span {
      if identical(row[k], start + F64(offset)) { (excess(row)[k] < 0.0) == (offset < crossing) }
    }
  }
}

pub fn instant(lane: F64) -> Instant {
  lane.to_int() else panic("checked formulas give finite times")
}
