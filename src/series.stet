// The shape of the committee's formulas: polynomials in time, and sums of sine terms. Their
// variable counts Julian centuries from noon on 1 January 2000.

// Whole seconds since 1970 began, in UTC. Every boundary and sunrise is solved to one of these.
pub type Instant = Int

pub const seconds_per_day = 86_400
pub const days_per_century = 36_525.0
pub const seconds_per_century = days_per_century * 86_400.0
pub const epoch = 946_728_000.0

// Its coefficients, with the constant first.
pub type Polynomial = List<F64> where it.size > 0, "needs at least one number"

// Stands for amplitude × sin(angle). The amplitude is in degrees, and the angle is in whole turns.
pub data Term { amplitude: Polynomial, turns: Polynomial }

// An angle in degrees, which goes on growing past 360.
pub data Series { mean: Polynomial, terms: List<Term> }

pub fn centuries(instant: F64) -> F64 { (instant - epoch) / seconds_per_century }

pub fn coefficient(polynomial: [F64], power: Size) -> F64 {
  if power < polynomial.size { polynomial[power] } else { 0.0 }
}

// Returns a + factor × b.
pub fn plus_multiple(a: [F64], factor: F64, b: Polynomial) -> Polynomial {
  List.filled_by(
    max(a.size, b.size),
    power => coefficient(a, power) + factor * coefficient(b, power),
  )
}

// Bounds the size of a polynomial, leaving out its powers below `from_power`, at every time that's
// within `max_centuries` of the epoch.
pub fn size_bound(polynomial: [F64], max_centuries: F64, from_power: Size = 0) -> F64 {
  var bound = 0.0
  for power in from_power..polynomial.size {
    bound += polynomial[power].abs() * max_centuries.powi(power)
  }

  bound
}

// Bounds a polynomial's change per century in the same way.
pub fn rate_bound(polynomial: [F64], max_centuries: F64, from_power: Size = 1) -> F64 {
  var bound = 0.0
  for power in from_power..polynomial.size {
    bound += F64(power) * polynomial[power].abs() * max_centuries.powi(power - 1)
  }

  bound
}

// And its second derivative.
pub fn bend_bound(polynomial: [F64], max_centuries: F64) -> F64 {
  var bound = 0.0
  for power in 2..polynomial.size {
    bound += F64(power * (power - 1)) * polynomial[power].abs() * max_centuries.powi(power - 2)
  }

  bound
}

pub fn Series.minus(self, other: Series) -> Series {
  negated =
    other.terms.map(term => Term { ..term, amplitude: plus_multiple([], -1.0, term.amplitude) })
  Series { mean: plus_multiple(@mean, -1.0, other.mean), terms: @terms + negated }
}

// Bounds how many degrees the sine terms can add up to.
pub fn Series.terms_bound(self, max_centuries: F64) -> F64 {
  var bound = 0.0
  for term in @terms { bound += size_bound(term.amplitude, max_centuries) }
  bound
}

// Returns whether the angle is sure to grow by `slowest` to `fastest` degrees a day, at every time
// within `max_centuries`. It supposes the worst, which is that all the terms pull the same way at
// once.
pub fn Series.keeps_pace(self, max_centuries: F64, slowest: F64, fastest: F64) -> Bool {
  var swing = rate_bound(@mean, max_centuries, from_power: 2)
  for term in @terms {
    swing += rate_bound(term.amplitude, max_centuries)
    swing += size_bound(term.amplitude, max_centuries) * 360.0.to_radians()
      * rate_bound(term.turns, max_centuries)
  }

  steady = coefficient(@mean, 1)
  slowest <= (steady - swing) / days_per_century and (steady + swing) / days_per_century <= fastest
}

expect plus_multiple([1.0], 2.0, [3.0, 4.0]) == [7.0, 8.0]
expect size_bound([1.0, -2.0, 3.0], 2.0) == 17.0
expect size_bound([1.0, -2.0, 3.0], 2.0, from_power: 2) == 12.0
expect rate_bound([1.0, -2.0, 3.0], 2.0) == 14.0
expect bend_bound([1.0, -2.0, 3.0, -1.0], 2.0) == 18.0
