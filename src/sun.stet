// Finds a place's sunrises and sunsets, from a sample of the formulas at each mean noon.
//
// At `a` radians of the earth's turn after mean noon, the sun's height is
//
//     level + meridian × cos(a) - west × sin(a)
//
// Those three parts change slowly, so a parabola through three noons follows each. With the sun at
// longitude λ, which is τ ahead of its mean, and with obliquity ε, they are
//
//     level = sin(latitude) sin(ε) sin(λ) - sin(horizon)
//     meridian + i × west = cos(latitude) exp(-iτ) (cos²(ε/2) + sin²(ε/2) exp(2iλ))
import math { tau }
import ./curves { Curves, Doubts, LaneSet, Tolerance }
import ./daylight { Checkpoint, Days, Place }
import ./formulas { Formulas }
import ./horizon { Site }
import ./lanes { cosine, sine, width }
import ./observance { Marks }
import ./sampling { Block, Bounds, Samples, block_size }
import ./series { Instant, seconds_per_day }
import ./timetable { Timetable }

const day_seconds = 86_400.0

// If the sun's daily circle gets `clearance` past the horizon on both sides, it rises once and sets
// once. If it misses the horizon by as much, it does neither.
pub type Sun { sky: Formulas, site: Site, tolerance: Tolerance, clearance: F64 }

// A parabola is off by at most this times the third derivative, between its three samples.
const parabola_error = 0.0642

// A sixth of the height's third derivative is below this, in days. The earth's turn gives tau³ / 6.
const turning_bound = 50.0

// The sines' own error, and the rounding of an angle that's millions of turns.
const rounding_error = 2e-8

pub fn Sun.new(sky: Formulas, place: Place) -> Sun {
  site = Site(place)
  bounds = Bounds { delta_t: sky.delta_t, max_centuries: sky.max_centuries, step: seconds_per_day }
  (first, third) = drift_bounds(sky, site, bounds)
  degrees = bounds.terms_error(sky.sun.terms)
    + 2.0 * bounds.line_error(sky.sun.mean)
    + bounds.line_error(sky.obliquity)
  base = degrees.to_radians() + third * parabola_error + rounding_error

  // Any clearance over 1.3 × first lets the earth's turn outrun the drift wherever the height is 0.
  Sun {
    sky,
    site,
    tolerance: Tolerance { base, cubic: turning_bound / day_seconds.powi(3) },
    clearance: 2.0 * (first + base),
  }
}

// Bounds the first and third derivatives, in days, of the height at a fixed hour of the day.
fn drift_bounds(sky: Formulas, site: Site, bounds: Bounds) -> (F64, F64) {
  lead = bounds.derivative(sky.sun.terms, 1).to_radians()
  lead_second = bounds.derivative(sky.sun.terms, 2).to_radians()
  lead_third = bounds.derivative(sky.sun.terms, 3).to_radians()
  (mean, tilting) =
    (bounds.slope(sky.sun.mean).to_radians(), bounds.slope(sky.obliquity).to_radians())

  // Each part is a wave, times a function of ε. Here are its share of the height, the largest that
  // the function gets, and the wave's fastest speed.
  waves = [
    (site.sin_latitude.abs(), 0.46, lead + mean),
    (site.cos_latitude.abs(), 1.0, lead),
    (site.cos_latitude.abs(), 0.06, lead + 2.0 * mean),
  ]

  var first = 0.0, third = 0.0
  for (weight, size, speed) in waves {
    // The first is the wave's own third derivative, and the second is what the change in ε adds.
    steady = lead_third + 3.0 * speed * lead_second + speed.powi(3)
    tilted = 3.0 * tilting * lead_second + (speed + tilting).powi(3) - speed.powi(3)
    first += weight * (size * speed + tilting)
    third += weight * (size * steady + tilted)
  }

  (first, third)
}

// One event's times so far, by position. `sign` is 1 for sunrise and -1 for sunset.
data Search { sign: F64, found: List<Instant>, doubts: Doubts = Doubts {}, gaps: List<Size> = [] }

// Solves for the days `first..end`.
pub fn Sun.days(self, first: Int, end: Int, wanted: [Checkpoint]) -> Days {
  count: Size = end - first
  signs: List<F64> = if wanted.all(at => at is :sunrise) { [1.0] } else { [1.0, -1.0] }
  var searches =
    signs.map(sign => Search { sign, found: List.filled(count.round_up(curves.width), 0) })
  for at in 0..count by block_size {
    @solve_block(first, at, min(block_size, count - at), edit searches)
  }

  // A day that either search has lost is solved once, for both.
  var lost = searches.flat_map(search => search.doubts.lost).sorted()
  lost.dedup()
  solved = lost.chunks(width).list().flat_map(positions => @site.solve_row(@sky, first, positions))

  var sunrises = Timetable.empty(), sunsets = Timetable.empty()
  for edit search in searches {
    for positions in search.doubts.close.chunks(width) {
      @site.settle_row(@sky, search.sign, positions, edit search.found)
    }

    is_sunrise = search.sign > 0.0
    for k, at in lost {
      match if is_sunrise { solved[k].sunrise } else { solved[k].sunset } {
        some(instant) => search.found[at] = instant
        none => search.gaps.push(at)
      }
    }

    for at in search.gaps { search.found[at] = @site.place.mean_noon(first + at) }
    search.found.truncate(count)
    edit event = if is_sunrise { sunrises } else { sunsets }
    marks = Marks { first, times: search.found.take() }
    event = Timetable.of_instants(marks, search.gaps.map(at => first + at).sorted())
  }

  Days(sunrises, sunsets, wanted)
}

// Solves for `count` days from position `at` on, where position 0 is day `first`.
simd fn Sun.solve_block(self, first: Int, at: Size, count: Size, edit searches: [Search]) {
  require count <= block_size

  noon = @site.place.mean_noon(first + at)
  var levels: Samples = [0.0; block_size + width]
  var meridians: Samples = [0.0; block_size + width], wests: Samples = [0.0; block_size + width]
  @sample(noon - seconds_per_day, count + 2, edit levels, edit meridians, edit wests)

  (clearance, first_noon) = (@clearance, F64(noon))
  for row in 0..count.ceil_div(curves.width) {
    start = row * curves.width
    var crossing: LaneSet = 0, missing: LaneSet = 0
    var transits = [F32(0); curves.width], arcs = [F32(0); curves.width]
    for k in 0..curves.width {
      (level, meridian, west) =
        (levels[start + k + 1], meridians[start + k + 1], wests[start + k + 1])
      radius_squared = meridian.mul_add(meridian, west * west)
      (outer, inner) = (level.abs() + clearance, level.abs() - clearance)
      crossing |= if outer * outer < radius_squared { u64(1) << k } else { 0 }
      missing |= if inner * inner.abs() > radius_squared { u64(1) << k } else { 0 }
      (transits[k], arcs[k]) = rough_day(F32(level), F32(meridian), F32(west))
    }

    wanted = curves.first_lanes(count - start)
    for edit search in searches {
      sign = search.sign
      var centers = [0.0; curves.width]
      var values = [0.0; curves.width]
      var slopes = [0.0; curves.width]
      var bends = [0.0; curves.width]
      for k in 0..curves.width {
        guess = F64(arcs[k].mul_add(F32(-sign), transits[k]).round_half_even())
        seconds = if guess.abs() < 0.6 * day_seconds { guess } else { 0.0 }
        x = seconds * (1.0 / day_seconds)
        (value, slope, bend) = height_near(
          x,
          parabola_near(x, i => levels[start + k + i]),
          parabola_near(x, i => meridians[start + k + i]),
          parabola_near(x, i => wests[start + k + i]),
        )

        centers[k] = (F64(start) + F64(k)).mul_add(day_seconds, first_noon) + seconds
        values[k] = value * sign
        slopes[k] = slope * (sign / day_seconds)
        bends[k] = bend * (sign / (day_seconds * day_seconds))
      }

      Curves { centers, values, slopes, bends }.solve(
        @tolerance,
        wanted & crossing,
        edit search.found,
        at + start,
        edit search.doubts,
      )
      curves.push_positions(edit search.gaps, at + start, wanted & missing)
      curves.push_positions(edit search.doubts.lost, at + start, wanted & ~(crossing | missing))
    }
  }
}

// Works out the height's three parts at `count` mean noons, from `start` on.
inline fn Sun.sample(
  self,
  start: Instant,
  count: Size,
  edit levels: Samples,
  edit meridians: Samples,
  edit wests: Samples,
) {
  block = Block(@sky.delta_t, start, seconds_per_day, count)
  block.add_terms(@sky.sun.terms, edit levels)
  (mean, obliquity) = (block.line(@sky.sun.mean), block.line(@sky.obliquity))
  Site { place, sin_latitude, cos_latitude, sin_horizon } = @site

  // Mean noon is a whole second, so the mean sun is a little off the meridian then.
  offset = place.longitude + F64(place.mean_noon(0) - daylight.half_day) / 240.0
  for row in 0..block.rows {
    for k in 0..width {
      (i, position) = (row * width + k, F64(row * width) + F64(k))
      longitude = (mean.at(position) + levels[i]) * (1.0 / 360.0)
      (sin_sun, cos_sun) = (sine(longitude), cosine(longitude))
      (sin_tilt, cos_tilt) = small_sine_and_cosine(obliquity.at(position).to_radians())
      (sin_lag, cos_lag) = small_sine_and_cosine((offset - levels[i]).to_radians())

      flattening = (1.0 - cos_tilt) * sin_sun
      (x, y) = (cos_latitude * (1.0 - flattening * sin_sun), cos_latitude * flattening * cos_sun)
      levels[i] = (sin_latitude * sin_tilt).mul_add(sin_sun, -sin_horizon)
      meridians[i] = x.mul_add(cos_lag, -y * sin_lag)
      wests[i] = x.mul_add(sin_lag, y * cos_lag)
    }
  }
}

// Good to 4e-9 for up to 27 degrees, given in radians.
inline fn small_sine_and_cosine(x: F64) -> (F64, F64) {
  square = x * x
  ratio =
    square.mul_add(-1.0 / 5040.0, 1.0 / 120.0).mul_add(square, -1.0 / 6.0).mul_add(square, 1.0)
  (
    x * ratio,
    square
      .mul_add(1.0 / 40_320.0, -1.0 / 720.0)
      .mul_add(square, 1.0 / 24.0)
      .mul_add(square, -0.5)
      .mul_add(square, 1.0),
  )
}

// Returns the seconds from mean noon to true noon, and from then to sunset, as if the sun didn't
// drift. They only place the brackets.
inline fn rough_day(level: F32, meridian: F32, west: F32) -> (F32, F32) {
  inverse = 1.0 / meridian
  hour_angle = west * inverse
  cos_arc = level * inverse * (hour_angle * hour_angle).mul_add(0.5, -1.0)

  // Abramowitz and Stegun's arc cosine, 4.4.45.
  size = cos_arc.abs()
  acute = (1.0 - size).sqrt()
    * size.mul_add(-0.0187293, 0.074261).mul_add(size, -0.2121144).mul_add(size, 1.5707288)
  arc = if cos_arc < 0.0 { F32(tau / 2.0) - acute } else { acute }
  (hour_angle * F32(-day_seconds / tau), arc * F32(day_seconds / tau))
}

// The first three coefficients of a function near some point, in days.
type Expansion = (F64, F64, F64)

// Expands the parabola through three noons, at x days from the middle one.
inline fn parabola_near(x: F64, sample: fn(Size) -> F64) -> Expansion {
  (before, middle, after) = (sample(0), sample(1), sample(2))
  bend = (before + after).mul_add(0.5, -middle)
  chord = bend.mul_add(x, (after - before) * 0.5)
  (chord.mul_add(x, middle), bend.mul_add(x, chord), bend)
}

inline fn height_near(x: F64, level: Expansion, meridian: Expansion, west: Expansion) -> Expansion {
  (sin, cos) = (sine(x), cosine(x))
  swing = meridian.0.mul_add(cos, -west.0 * sin)
  fall = meridian.0.mul_add(sin, west.0 * cos)
  drift = meridian.1.mul_add(cos, west.1.mul_add(-sin, level.1))
  drift_fall = meridian.1.mul_add(sin, west.1 * cos)
  drift_bend = meridian.2.mul_add(cos, west.2.mul_add(-sin, level.2))
  (
    level.0 + swing,
    fall.mul_add(-tau, drift),
    swing.mul_add(-tau * tau / 2.0, drift_fall.mul_add(-tau, drift_bend)),
  )
}
