// The plain version of the astronomy. It works on the file as it was written, one instant at a
// time, with the library's trigonometry, and calls none of the program's code.
import ./daylight { Place }
import ./formulas { FormulasFile, WrittenSeries }
import ./horizon { Daylight }

fn value(polynomial: [F64], x: F64) -> F64 {
  var sum = 0.0
  for power, coefficient in polynomial { sum += coefficient * x.powi(power) }
  sum
}

fn sin(degrees: F64) -> F64 { degrees.floor_mod(360.0).to_radians().sin() }

fn centuries(file: FormulasFile, instant: Int) -> F64 {
  julian_day = F64(instant - 946_728_000) / 86_400.0
  (julian_day + value(file.delta_t, julian_day / 36_525.0) / 86_400.0) / 36_525.0
}

fn longitude(file: FormulasFile, body: WrittenSeries, instant: Int) -> F64 {
  time = centuries(file, instant)
  var degrees = 0.0
  for term in body.terms {
    var angle = 0.0
    for name, multiple in term.sin {
      angle += F64(multiple) * value(file.angles.get(name) else panic("a known angle"), time)
    }

    degrees += value(term.amplitude, time) * sin(angle)
  }

  value(body.mean, time) + degrees
}

fn whole_steps(degrees: F64, step: F64) -> Int {
  (degrees / step).floor().to_int() else panic("a finite angle")
}

pub fn lunar_day_at(file: FormulasFile, instant: Int) -> Int {
  whole_steps(longitude(file, file.moon, instant) - longitude(file, file.sun, instant), 12.0)
}

pub fn solar_month_at(file: FormulasFile, instant: Int) -> Int {
  ayanamsa = value(file.ayanamsa, centuries(file, instant))
  whole_steps(longitude(file, file.sun, instant) - ayanamsa, 30.0)
}

fn cos(degrees: F64) -> F64 { degrees.floor_mod(360.0).to_radians().cos() }

// Returns the sun's hour angle, from -180 to 180, and its declination.
fn sun_in_sky(file: FormulasFile, place: Place, instant: Int) -> (F64, F64) {
  time = centuries(file, instant)
  sun = longitude(file, file.sun, instant)
  obliquity = value(file.obliquity, time)
  right_ascension = (cos(obliquity) * sin(sun)).atan2(cos(sun)).to_degrees()
  since_noon = F64((instant - 43_200).floor_mod(86_400)) / 240.0
  hour_angle = value(file.sun.mean, time) + since_noon + place.longitude - right_ascension
  ((hour_angle + 180.0).floor_mod(360.0) - 180.0, (sin(obliquity) * sin(sun)).asin().to_degrees())
}

fn is_sun_up(file: FormulasFile, place: Place, instant: Int) -> Bool {
  (hour_angle, declination) = sun_in_sky(file, place, instant)
  height = sin(place.latitude) * sin(declination)
    + cos(place.latitude) * cos(declination) * cos(hour_angle)
  height.asin().to_degrees() >= place.horizon
}

// Returns the first second after `low` at which something has happened, if that's by `high`.
pub fn first_second(low: Int, high: Int, has_happened: fn(Int) -> Bool) -> Int? {
  if has_happened(low) or not has_happened(high) { return none }
  var before = low, after = high
  while after - before > 1 {
    middle = before + (after - before) / 2
    if has_happened(middle) { after = middle } else { before = middle }
  }

  after
}

// `midday` is any instant within five hours of the day's noon.
pub fn daylight_around(file: FormulasFile, place: Place, midday: Int) -> Daylight {
  noon = first_second(midday - 21_600, midday + 21_600, at => sun_in_sky(file, place, at).0 >= 0.0)
    else panic("the sun crosses the meridian")
  Daylight {
    sunrise: first_second(noon - 43_200, noon, at => is_sun_up(file, place, at)),
    sunset: first_second(noon, noon + 43_200, at => not is_sun_up(file, place, at)),
  }
}
