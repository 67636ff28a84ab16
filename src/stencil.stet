// The polynomial through 11 evenly spaced samples. Its variable counts steps from the middle one.

pub const side = 5
pub const size = 2 * side + 1

// With the constant first.
pub type Coefficients = [F64; size]

// A curve's center may be this many steps from the middle. The two factors hold a little further,
// to cover its bracket.
pub const reach = 1.1
const bounded_reach = 1.2

// The polynomial is off by at most this, times a bound on the sampled function's 11th derivative.
pub const error_factor = 1.25e-4

// What `expand` leaves out is at most this, times the largest sample and the distance cubed.
pub const cubic_factor = cubic_bound()

// `weights[i][power]` is what sample i adds to a coefficient.
const weights: [Coefficients; size] = lagrange_weights()

fn lagrange_weights() -> [Coefficients; size] {
  var found = [[0.0; size]; size]
  for i in 0..size {
    edit product = found[i]
    product[0] = 1.0
    for other in 0..size {
      if other == i { continue }
      for power in reverse 0..size {
        lower = if power == 0 { 0.0 } else { product[power - 1] }
        product[power] = (lower - F64(other - side) * product[power]) / F64(i - other)
      }
    }
  }

  found
}

fn cubic_bound() -> F64 {
  var bound = 0.0
  for power in 3..size {
    choices = F64(power * (power - 1) * (power - 2) / 6)
    bound += choices * bounded_reach.powi(power - 3) * weights.sum(row => row[power].abs())
  }

  bound
}

// The even powers depend on the sums of opposite samples, and the odd ones on their differences.
pub inline fn polynomial(sample: fn(Size) -> F64) -> Coefficients {
  var found = [0.0; size]
  found[0] = sample(side)
  for i in 1..side + 1 {
    (earlier, later) = (sample(side - i), sample(side + i))
    (odd, even) = (later - earlier, found[0].mul_add(-2.0, later + earlier))
    for power in 1..size {
      found[power] =
        weights[side + i][power].mul_add(if power % 2 == 1 { odd } else { even }, found[power])
    }
  }

  found
}

// Returns the first three coefficients of the same polynomial, with its variable counted from x.
pub inline fn expand(coefficients: Coefficients, x: F64) -> (F64, F64, F64) {
  var value = coefficients[size - 1], slope = value, bend = value
  for power in reverse 0..size - 1 {
    value = value.mul_add(x, coefficients[power])
    if power >= 1 { slope = slope.mul_add(x, value) }
    if power >= 2 { bend = bend.mul_add(x, slope) }
  }

  (value, slope, bend)
}
