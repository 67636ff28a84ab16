// The plain version of the astronomy. It works on the file as it was written, one instant at a
// time, with the library's trigonometry, and calls none of the program's code.
import ./formulas { FormulasFile, WrittenSeries }

fn value(polynomial: [F64], x: F64) -> F64 {
  var sum = 0.0
  for power, coefficient in polynomial { sum += coefficient * x.powi(power) }
  sum
}

fn sin(degrees: F64) -> F64 { degrees.floor_mod(360.0).to_radians().sin() }

fn centuries(file: FormulasFile, instant: Int) -> F64 {
  julian_day = F64(instant - 946_728_000) / 86_400.0
  (julian_day + value(file.delta_t, julian_day / 36_525.0) / 86_400.0) / 36_525.0
}

fn longitude(file: FormulasFile, body: WrittenSeries, instant: Int) -> F64 {
  time = centuries(file, instant)
  var degrees = 0.0
  for term in body.terms {
    var angle = 0.0
    for name, multiple in term.sin {
      angle += F64(multiple) * value(file.angles.get(name) else panic("a known angle"), time)
    }

    degrees += value(term.amplitude, time) * sin(angle)
  }

  value(body.mean, time) + degrees
}

fn whole_steps(degrees: F64, step: F64) -> Int {
  (degrees / step).floor().to_int() else panic("a finite angle")
}

pub fn lunar_day_at(file: FormulasFile, instant: Int) -> Int {
  whole_steps(longitude(file, file.moon, instant) - longitude(file, file.sun, instant), 12.0)
}

pub fn solar_month_at(file: FormulasFile, instant: Int) -> Int {
  ayanamsa = value(file.ayanamsa, centuries(file, instant))
  whole_steps(longitude(file, file.sun, instant) - ayanamsa, 30.0)
}
