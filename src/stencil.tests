type Hundredths = Int where -120 <= it <= 120

test "a wave is followed to within the error factor" (at: Hundredths, speed: u8, phase: u8) {
  (x, radians) = (F64(at) / 100.0, F64(speed) / 100.0)
  coefficients = polynomial(i => (F64(phase) + radians * F64(i - side)).sin())
  error = (expand(coefficients, x).0 - (F64(phase) + radians * x).sin()).abs()
  expect error <= error_factor * radians.powi(size) + 1e-12
}

test "an expansion is good to within the cubic factor" (a: Hundredths, b: Hundredths, signs: u16) {
  (x, y) = (F64(a) / 100.0, F64(b) / 100.0)
  coefficients = polynomial(i => if (signs >> i) & 1 == 1 { 1.0 } else { -1.0 })
  (value, slope, bend) = expand(coefficients, x)
  away = y - x
  error = (value + slope * away + bend * away * away - expand(coefficients, y).0).abs()
  expect error <= cubic_factor * away.abs().powi(3) + 1e-12
}
