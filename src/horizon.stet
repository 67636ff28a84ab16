// Finds sunrises and sunsets by bisection on the formulas themselves. That's slow, so it's kept for
// the days that a curve can't settle.
import math { tau }
import ./curves
import ./daylight { Place, half_day }
import ./formulas { Formulas }
import ./lanes { Row, cosine, row_of, sine }
import ./series { Instant }

// Near the poles, a day may lack either or both.
pub data Daylight { sunrise: Instant?, sunset: Instant? }

// A Place, with the sines that each step needs.
pub data Site { place: Place, sin_latitude: F64, cos_latitude: F64, sin_horizon: F64 }

pub fn Site.new(place: Place) -> Site {
  latitude = place.latitude / 360.0
  Site {
    place,
    sin_latitude: sine(latitude),
    cos_latitude: cosine(latitude),
    sin_horizon: sine(place.horizon / 360.0),
  }
}

// The direction of the sun: toward the celestial pole, toward where the equator crosses the local
// meridian, and toward the west.
type Direction { polar: Row, meridian: Row, west: Row }

inline fn sun_direction(sky: Formulas, longitude: F64, instants: Row) -> Direction {
  time = lanes.formula_time(sky.delta_t, instants)
  terms = lanes.terms_at(sky.sun, time)
  mean = lanes.polynomial_at(sky.sun.mean, time)
  obliquity = lanes.polynomial_at(sky.obliquity, time)

  var polar = [0.0; lanes.width], meridian = [0.0; lanes.width], west = [0.0; lanes.width]
  for k in 0..lanes.width {
    sun = (mean[k] + terms[k]) * (1.0 / 360.0)
    tilt = obliquity[k] * (1.0 / 360.0)
    (x, y) = (cosine(sun), sine(sun) * cosine(tilt))

    // The mean sun is on the meridian at mean noon, so sidereal time needs no formula of its own.
    sidereal = (mean[k] + longitude) * (1.0 / 360.0) + instants[k] * (1.0 / 86_400.0) + 0.5
    polar[k] = sine(sun) * sine(tilt)
    meridian[k] = cosine(sidereal) * x + sine(sidereal) * y
    west[k] = sine(sidereal) * x - cosine(sidereal) * y
  }

  Direction { polar, meridian, west }
}

// Returns a number that's positive while the sun is up, and negative while it's down. With a `sign`
// of -1 it's the other way round, so that it grows through a sunset.
pub inline fn Site.heights(self, sky: Formulas, instants: Row, sign: F64 = 1.0) -> Row {
  sun = sun_direction(sky, @place.longitude, instants)
  row_of(
    k => sign * (@sin_latitude * sun.polar[k] + @cos_latitude * sun.meridian[k] - @sin_horizon)
  )
}

pub simd fn Site.settle_row(
  self,
  sky: Formulas,
  sign: F64,
  positions: [Size],
  edit out: [Instant],
) {
  curves.settle(positions, edit out, instants => @heights(sky, instants, sign))
}

// Solves for the days that are at some positions after day `first`, one in each lane.
pub simd fn Site.solve_row(self, sky: Formulas, first: Int, positions: [Size]) -> List<Daylight> {
  // The brackets run from true noon, since the shortest days don't include mean noon. The hour
  // angle is small, so its tangent serves for it.
  mean_noons = lanes.gather(positions, at => F64(@place.mean_noon(first + at)))
  sun = sun_direction(sky, @place.longitude, mean_noons)
  noons = row_of(k => (mean_noons[k] - sun.west[k] / sun.meridian[k] * (86_400.0 / tau)).floor())
  dawn_starts = row_of(k => noons[k] - F64(half_day))
  dusk_ends = row_of(k => noons[k] + F64(half_day))

  rises = lanes.bisect(dawn_starts, half_day, instants => @heights(sky, instants))
  sets = lanes.bisect(noons, half_day, instants => @heights(sky, instants, -1.0))

  // A bisection's answer only counts if the sun is on opposite sides at the ends of its bracket.
  (before, at_noon, after) =
    (@heights(sky, dawn_starts), @heights(sky, noons), @heights(sky, dusk_ends))
  List.filled_by(positions.size, k => Daylight {
    sunrise: if before[k] < 0.0 <= at_noon[k] { lanes.instant(rises[k]) } else { none },
    sunset: if after[k] <= 0.0 < at_noon[k] { lanes.instant(sets[k]) } else { none },
  })
}
