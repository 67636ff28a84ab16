import math { tau }

test "the sine agrees with the library's" {
  for step in -3000..=3000 {
    turns = F64(step) / 1000.0
    expect (sine(turns) - (turns * tau).sin()).abs() < 1e-13
  }

  expect (sine(1_000_000.25) - 1.0).abs() < 1e-13
}

test "bisection finds each lane's own second, anywhere in a bracket of any size" {
  for span in 1..=70 {
    for shift in 0..span by width {
      start = row_of(k => F64(100 * k - 1000))
      answer = row_of(k => start[k] + F64(1 + (shift + k) % span))
      expect bisect(start, i32(span), at => row_of(k => at[k] - answer[k])) == answer
    }
  }
}
