type Hundredths = Int where -120 <= it <= 120

test "a wave is followed to within the error factor" (at: Hundredths, speed: u8, phase: u8) {
  (x, radians) = (F64(at) / 100.0, F64(speed) / 100.0)
  coefficients = polynomial(i => (F64(phase) + radians * F64(i - side)).sin())
  error = (expand(coefficients, x).0 - (F64(phase) + radians * x).sin()).abs()
  expect error <= error_factor * radians.powi(size) + 1e-12
}

test "an expansion is good to within the cubic factor" (a: Hundredths, b: Hundredths, signs: u16) {
  (x, y) = (F64(a) / 100.0, F64(b) / 100.0)
  coefficients = polynomial(i => if (signs >> i) & 1 == 1 { 1.0 } else { -1.0 })
  (value, slope, bend) = expand(coefficients, x)
  away = y - x
  error = (value + slope * away + bend * away * away - expand(coefficients, y).0).abs()
  expect error <= cubic_factor * away.abs().powi(3) + 1e-12
}

// A curve's bracket goes a hundredth of a step beyond the reach, at most.
const farthest = reach + 0.01

expect farthest <= bounded_reach

// An 11th power has the same 11th derivative everywhere, so it has the largest error.
test "the error factor holds as far as a curve can reach" {
  coefficients = polynomial(i => F64(i - side).powi(size) / 39_916_800.0)
  errors = List.filled_by(201, i => {
    x = farthest * F64(i - 100) / 100.0
    (expand(coefficients, x).0 - x.powi(size) / 39_916_800.0).abs()
  })

  expect errors.max() is some(most) and 0.9 * error_factor < most <= error_factor
}

test "the cubic factor holds as far as a curve can reach, for samples of every sign" {
  var most = 0.0
  for signs in 0..1 << size {
    coefficients = polynomial(i => if (signs >> i) & 1 == 1 { 1.0 } else { -1.0 })
    for x in [0.0, 0.5, farthest] {
      (value, slope, bend) = expand(coefficients, x - 0.01)
      error = (value + slope * 0.01 + bend * 0.0001 - expand(coefficients, x).0).abs()
      most = max(most, error / 0.01.powi(3))
    }
  }

  expect 0.1 * cubic_factor < most <= cubic_factor
}
