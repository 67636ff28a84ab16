// Finds a place's sunrises and sunsets.
//
// Days here are numbered by the sun and not by the clock: day n is the one around the place's nth
// mean noon since 1970 began. So time zones and clock changes play no part in the solving.
import json { Json }
import math { tau }
import ./formulas { Formulas }
import ./lanes { Row, cosine, row_of, sine }
import ./series { Instant, seconds_per_day }

pub type Latitude = F64 where -90.0 <= it <= 90.0, "must be -90 to 90"
pub type Longitude = F64 where -180.0 <= it <= 180.0, "must be -180 to 180"
pub type Altitude = F64 where -90.0 < it < 90.0, "must be between -90 and 90"

// In degrees, with north and east positive. `horizon` is the height of the sun's center at sunrise.
pub data Place { latitude: Latitude, longitude: Longitude, horizon: Altitude }

// Near the poles, a day may lack either or both.
pub data Daylight { sunrise: Instant?, sunset: Instant? }

// The daylight of day `first` and those after it.
pub data Days { first: Int, daylight: List<Daylight> }

// The time of day at which a lunar day has to be current. A day's midnight is the one that follows
// it.
pub type Checkpoint = sunrise | midday | sunset | midnight
pub Checkpoint is Json

const half_day = seconds_per_day / 2

pub fn Place.mean_noon(self, day: Int) -> Instant {
  ahead = (@longitude * 240.0).round().to_int() else panic("a longitude is finite")
  day * seconds_per_day + half_day - ahead
}

// Returns the day whose mean noon is nearest.
pub fn Place.day_at(self, instant: Instant) -> Int {
  (instant - @mean_noon(0) + half_day).floor_div(seconds_per_day)
}

pub fn Days.on(self, day: Int) -> Daylight { @daylight[day - @first] }

// Midday and midnight are the middles of the light and the dark, and not times on the clock.
pub fn Days.time_of(self, day: Int, checkpoint: Checkpoint) -> Instant? {
  match checkpoint {
    :sunrise => @on(day).sunrise
    :midday => middle(try @on(day).sunrise, try @on(day).sunset)
    :sunset => @on(day).sunset
    :midnight => middle(try @on(day).sunset, try @on(day + 1).sunrise)
  }
}

fn middle(from: Instant, to: Instant) -> Instant { from + (to - from) / 2 }

// Solves for the days `first..end`.
pub fn solve(sky: Formulas, place: Place, first: Int, end: Int) -> Days {
  var daylight = List.filled(end - first, Daylight { sunrise: none, sunset: none })
  for at in 0..daylight.size by lanes.width {
    solve_row(sky, place, first + at, edit daylight[at..].first_items(lanes.width))
  }

  Days { first, daylight }
}

// The direction of the sun: toward the celestial pole, toward where the equator crosses the local
// meridian, and toward the west.
type Direction { polar: Row, meridian: Row, west: Row }

inline fn sun_direction(sky: Formulas, longitude: F64, instants: Row) -> Direction {
  time = lanes.formula_time(sky.delta_t, instants)
  terms = lanes.terms_at(sky.sun, time)
  mean = lanes.polynomial_at(sky.sun.mean, time)
  obliquity = lanes.polynomial_at(sky.obliquity, time)

  var polar = [0.0; lanes.width], meridian = [0.0; lanes.width], west = [0.0; lanes.width]
  for k in 0..lanes.width {
    sun = (mean[k] + terms[k]) * (1.0 / 360.0)
    tilt = obliquity[k] * (1.0 / 360.0)
    (x, y) = (cosine(sun), sine(sun) * cosine(tilt))

    // The mean sun is on the meridian at mean noon, so sidereal time needs no formula of its own.
    sidereal = (mean[k] + longitude) * (1.0 / 360.0) + instants[k] * (1.0 / 86_400.0) + 0.5
    polar[k] = sine(sun) * sine(tilt)
    meridian[k] = cosine(sidereal) * x + sine(sidereal) * y
    west[k] = sine(sidereal) * x - cosine(sidereal) * y
  }

  Direction { polar, meridian, west }
}

// Solves for day `first` and those after it, one in each lane.
simd fn solve_row(sky: Formulas, place: Place, first: Int, edit out: [Daylight]) {
  require out.size <= lanes.width

  // The brackets run from true noon, since the shortest days don't include mean noon. The hour
  // angle is small, so its tangent serves for it.
  first_noon = F64(place.mean_noon(first))
  mean_noons = row_of(k => first_noon + F64(k) * 86_400.0)
  sun = sun_direction(sky, place.longitude, mean_noons)
  noons = row_of(k => (mean_noons[k] - sun.west[k] / sun.meridian[k] * (86_400.0 / tau)).floor())
  dawn_starts = row_of(k => noons[k] - F64(half_day))
  dusk_ends = row_of(k => noons[k] + F64(half_day))

  latitude = place.latitude / 360.0
  site = Site {
    longitude: place.longitude,
    sin_latitude: sine(latitude),
    cos_latitude: cosine(latitude),
    sin_horizon: sine(place.horizon / 360.0),
  }

  rises = lanes.bisect(dawn_starts, half_day, instants => site.heights(sky, instants))
  sets = lanes.bisect(noons, half_day, instants => {
    heights = site.heights(sky, instants)
    row_of(k => -heights[k])
  })

  // A bisection's answer only counts if the sun is on opposite sides at the ends of its bracket.
  (before, at_noon, after) =
    (site.heights(sky, dawn_starts), site.heights(sky, noons), site.heights(sky, dusk_ends))
  for k in 0..out.size {
    out[k] = Daylight {
      sunrise: if before[k] < 0.0 <= at_noon[k] { lanes.instant(rises[k]) } else { none },
      sunset: if after[k] <= 0.0 < at_noon[k] { lanes.instant(sets[k]) } else { none },
    }
  }
}

// A Place, with the sines that each step needs.
type Site { longitude: F64, sin_latitude: F64, cos_latitude: F64, sin_horizon: F64 }

// Returns a number that's positive while the sun is up, and negative while it's down.
inline fn Site.heights(self, sky: Formulas, instants: Row) -> Row {
  sun = sun_direction(sky, @longitude, instants)
  row_of(k => @sin_latitude * sun.polar[k] + @cos_latitude * sun.meridian[k] - @sin_horizon)
}
