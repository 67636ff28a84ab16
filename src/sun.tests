import random
import ./daylight { Latitude, Longitude }
import ./formulas { Year }
import ./horizon { Daylight }
import ./plain_sky
import ./samples { at }
import ./strains { Strain }

fn place_at(latitude: Latitude, longitude: Longitude) -> Place {
  Place { latitude, longitude, horizon: -0.833 }
}

fn solve(sky: Formulas, place: Place, first: Int, end: Int) -> Days {
  Sun(sky, place).days(first, end, [:sunrise, :sunset])
}

fn daylight_on(days: Days, day: Int) -> Daylight {
  Daylight { sunrise: days.at(:sunrise).on(day), sunset: days.at(:sunset).on(day) }
}

fn daylight_near(place: Place, midday: Str) -> Daylight {
  day = place.day_at(at(midday))
  daylight_on(solve(samples.sample_formulas(), place, day, day + 1), day)
}

fn is_within_a_minute(found: Instant?, published: Str) -> Bool {
  found is some(instant) and (instant - at(published)).abs() <= 60
}

test "the sample formulas give published sunrises and sunsets to within a minute" {
  london = daylight_near(place_at(51.507, -0.128), "2024-06-21T12:00:00Z")
  expect is_within_a_minute(london.sunrise, "2024-06-21T04:43:00+01:00")
  expect is_within_a_minute(london.sunset, "2024-06-21T21:21:30+01:00")

  sydney = daylight_near(place_at(-33.868, 151.209), "2024-06-21T12:00:00+10:00")
  expect is_within_a_minute(sydney.sunrise, "2024-06-21T07:00:00+10:00")
  expect is_within_a_minute(sydney.sunset, "2024-06-21T16:54:00+10:00")

  new_york = daylight_near(place_at(40.713, -74.006), "2024-11-03T12:00:00-05:00")
  expect is_within_a_minute(new_york.sunrise, "2024-11-03T06:29:00-05:00")
  expect is_within_a_minute(new_york.sunset, "2024-11-03T16:49:00-05:00")
}

// Moving both means together changes no lunar day, so only the sunrises would show it.
test "wherever the longitudes are counted from, sunrise is within ten minutes or they're refused" {
  place = place_at(40.44, -79.81)
  midday = "2027-{each("01", "04", "07", "10")}-07T12:00:00-05:00"
  (day, expected) = (place.day_at(at(midday)), daylight_near(place, midday).sunrise)
  var accepted = 0
  for halves in -1440..=1440 {
    var file = samples.formulas_file()
    file.sun.mean[0] += F64(halves) / 2.0
    file.moon.mean[0] += F64(halves) / 2.0
    sky = Formulas.of(file) catch _ { continue }
    found = daylight_on(solve(sky, place, day, day + 1), day).sunrise
    expect (found, expected) is (some(a), some(b)) and (a - b).abs() <= 600
    accepted += 1
  }

  expect accepted > 0
}

test "Tromsø has no sunrise at either solstice" {
  midday = each("2027-06-21T12:00:00Z", "2027-12-21T12:00:00Z")
  expect daylight_near(place_at(69.65, 18.96), midday) == Daylight { sunrise: none, sunset: none }
}

fn expect_plain_daylight(place: Place, first: Int, count: Int) {
  file = samples.formulas_file()
  days = solve(samples.sample_formulas(), place, first, first + count)
  for day in first..first + count {
    expect daylight_on(days, day) == plain_sky.daylight_around(file, place, place.mean_noon(day))
  }
}

type Tenths = Int where -900 <= it <= 900
type SampleDay = Int where -20 * 365 <= it < 229 * 365
type Count = Int where 1 <= it <= 40

test "daylight is the plain version's, to the second" (
  north: Tenths,
  east: Tenths,
  first: SampleDay,
  count: Count,
) {
  expect_plain_daylight(place_at(F64(north) / 10.0, F64(east) / 5.0), first, count)
}

test "daylight is the plain version's on the way into and out of polar night and day" {
  expect_plain_daylight(place_at(each(69.65, -77.85, 89.7, 90.0), 18.96), 20_819, 365)
}

// The plain way is to bisect the formulas themselves, over each half of the day.
fn expect_whole_bisection(sky: Formulas, place: Place, year: Year) {
  (first, count) = (place.day_at(samples.days_from_before(year, 1).start), block_size + 40)
  days = solve(sky, place, first, first + count)
  for positions in lanes.positions(count).chunks(width) {
    expect positions.map(at => daylight_on(days, first + at))
      == Site(place).solve_row(sky, first, positions)
  }
}

test "the curves give the seconds that the formulas do, from the equator to the poles" {
  set_time_limit(120s)
  sky = Formulas.of(samples.widened_formulas_file())
  expect_whole_bisection(sky, place_at(each(0.0, 40.44, -65.7, 78.2, 89.9), -79.813), each(2, 9997))
}

test "the curves give the daylight that odd formulas do, at any place and altitude" (
  year: Year,
  seed: u32,
) {
  set_time_limit(120s)
  expect_whole_bisection(samples.odd_formulas(year, seed), any_place(seed), year)
}

// Leaving every day to the formulas would be right, and slow.
test "the curves settle nearly all of the sample's sunrises and sunsets" {
  sun = Sun(Formulas.of(samples.widened_formulas_file()), place_at(each(-34.2, 12.9, 59.9), -79.81))
  var searches = [Search { sign: each(1.0, -1.0), found: List.filled(block_size, 0) }]
  sun.solve_block(each(-718_000, 0, 2_900_000), 0, block_size, edit searches)
  expect searches[0].doubts.lost.is_empty() and searches[0].doubts.close.size < block_size / 16
}

test "the small sine and cosine agree with the library's" {
  for degrees in -27..=27 {
    x = F64(degrees).to_radians()
    (sin, cos) = small_sine_and_cosine(x)
    expect (sin - x.sin()).abs() < 4e-9 and (cos - x.cos()).abs() < 4e-9
  }
}

// Returns the largest part of their tolerance by which a block's curves miss the formulas. A curve
// may be centered up to 0.6 days from noon.
fn tolerance_used(sky: Formulas, place: Place, start: Instant) -> F64 {
  (sun, first) = (Sun(sky, place), place.day_at(start))
  var levels: Samples = [0.0; block_size + width]
  var meridians: Samples = [0.0; block_size + width], wests: Samples = [0.0; block_size + width]
  sun.sample(place.mean_noon(first - 1), block_size + 2, edit levels, edit meridians, edit wests)

  var most = 0.0
  for row in 0..block_size by width {
    for center in [-49_884, -21_600, 0, 36_000, 51_839] {
      for away in [-257, 0, 257] {
        instants = lanes.row_of(k => F64(place.mean_noon(first + row + k) + center + away))
        heights = sun.site.heights(sky, instants)
        (x, dx) = (F64(center) / day_seconds, F64(away) / day_seconds)
        allowed = sun.tolerance.base + sun.tolerance.cubic * F64(away.abs()).powi(3)
        for k in 0..width {
          (value, slope, bend) = height_near(
            x,
            parabola_near(x, i => levels[row + k + i]),
            parabola_near(x, i => meridians[row + k + i]),
            parabola_near(x, i => wests[row + k + i]),
          )

          most = max(most, (value + slope * dx + bend * dx * dx - heights[k]).abs() / allowed)
        }
      }
    }
  }

  most
}

// The lower limit shows that the strain is a hard one, so a bound can't shrink much unnoticed.
test "each part of the sun's tolerance holds, for the formulas that strain it most" {
  (strain, least) = each(
    (Strain.rounding, 0.8),
    (Strain.bent_mean, 0.15),
    (Strain.bent_clock, 0.15),
    (Strain.bent_obliquity, 0.5),
    (Strain.bent_angle, 0.9),
    (Strain.bent_amplitude, 0.9),
    (Strain.still_wave, 0.8),
    (Strain.quick_wave, 0.8),
  )

  sky = strains.accepted(strain.file(:sun))
  used = [0.0, 45.0, 90.0].map(north => tolerance_used(sky, place_at(north, 0.002), strain.start()))
  expect used.all(part => part <= 1.0) and used.any(part => part > least)
}

fn any_place(seed: u32) -> Place {
  var rng = random.new(seed)
  Place {
    latitude: 180.0 * rng.float() - 90.0,
    longitude: 360.0 * rng.float() - 180.0,
    horizon: 89.0 * (2.0 * rng.float() - 1.0).powi(5),
  }
}

test "the sun's tolerance holds for odd formulas, at any place" (year: Year, seed: u32) {
  set_time_limit(120s)
  start = samples.days_from_before(year, 1).start
  expect tolerance_used(samples.odd_formulas(year, seed), any_place(seed), start) <= 1.0
}

// At a sample the parabola has no error, so none of its allowance can make up for the rest.
test "a sample is off by no more than the allowance for rounding" {
  sky = strains.accepted(each(Strain.rounding, Strain.still_wave).file(:sun))
  place = place_at(each(0.0, 90.0), 0.002)
  (sun, first) = (Sun(sky, place), place.day_at(samples.days_from_before(sky.first_year, 1).start))
  var levels: Samples = [0.0; block_size + width]
  var meridians: Samples = [0.0; block_size + width], wests: Samples = [0.0; block_size + width]
  sun.sample(place.mean_noon(first), block_size, edit levels, edit meridians, edit wests)

  bounds = Bounds { delta_t: sky.delta_t, max_centuries: sky.max_centuries, step: seconds_per_day }
  allowed = sun.tolerance.base - drift_bounds(sky, sun.site, bounds).1 * parabola_error
  for row in 0..block_size by width {
    heights = sun.site.heights(sky, lanes.row_of(k => F64(place.mean_noon(first + row + k))))
    for k in 0..width {
      expect (levels[row + k] + meridians[row + k] - heights[k]).abs() <= allowed
    }
  }
}

test "the height at a fixed hour drifts within its bounds" {
  var file = Strain.quick_wave.file(:sun)
  match each(0..5) {
    0 => {}
    1 => file.sun.terms = []
    2 => file.sun.terms[0].amplitude = [0.12]
    3 => (file.sun.terms[0].amplitude, file.angles["angle 0"]) = ([1.6], [0.0, 2.9 * 36_525.0])
    else => (file.sun.terms, file.obliquity) = ([], [23.5, 116.0])
  }

  (sky, site) = (Formulas.of(file), Site(place_at(each(0.0, 60.0, 90.0), 0.0)))
  bounds = Bounds { delta_t: sky.delta_t, max_centuries: sky.max_centuries, step: seconds_per_day }
  (first, third) = drift_bounds(sky, site, bounds)
  expect Sun(sky, site.place).clearance > 1.3 * first
  start = at("2001-01-01T00:00:00Z") + each(6, 12) * 3600
  for day in 0..730 by width - 3 {
    heights = site.heights(sky, lanes.row_of(k => F64(start + (day + k) * seconds_per_day)))
    for k in 3..width {
      expect (heights[k] - heights[k - 1]).abs() <= first
      expect (heights[k] - 3.0 * (heights[k - 1] - heights[k - 2]) - heights[k - 3]).abs() <= third
    }
  }
}

// Here the sun's drift in half a day decides whether it rises, so too little clearance would show.
test "the curves leave the days in doubt to the formulas, close to the poles" {
  set_time_limit(120s)
  sky = strains.accepted(Strain.still_wave.file(:sun))
  for hundredths in 8000..9000 by 37 {
    expect_whole_bisection(sky, place_at(F64(hundredths) / 100.0, 0.0), 2000)
  }
}
