import ./plain_sky
import ./samples { at }

fn place_at(latitude: Latitude, longitude: Longitude) -> Place {
  Place { latitude, longitude, horizon: -0.833 }
}

fn daylight_near(place: Place, midday: Str) -> Daylight {
  day = place.day_at(at(midday))
  solve(samples.sample_formulas(), place, day, day + 1).on(day)
}

fn is_within_a_minute(found: Instant?, published: Str) -> Bool {
  found is some(instant) and (instant - at(published)).abs() <= 60
}

test "the sample formulas give published sunrises and sunsets to within a minute" {
  london = daylight_near(place_at(51.507, -0.128), "2024-06-21T12:00:00Z")
  expect is_within_a_minute(london.sunrise, "2024-06-21T04:43:00+01:00")
  expect is_within_a_minute(london.sunset, "2024-06-21T21:21:30+01:00")

  sydney = daylight_near(place_at(-33.868, 151.209), "2024-06-21T12:00:00+10:00")
  expect is_within_a_minute(sydney.sunrise, "2024-06-21T07:00:00+10:00")
  expect is_within_a_minute(sydney.sunset, "2024-06-21T16:54:00+10:00")

  new_york = daylight_near(place_at(40.713, -74.006), "2024-11-03T12:00:00-05:00")
  expect is_within_a_minute(new_york.sunrise, "2024-11-03T06:29:00-05:00")
  expect is_within_a_minute(new_york.sunset, "2024-11-03T16:49:00-05:00")
}

test "Tromsø has no sunrise at either solstice" {
  midday = each("2027-06-21T12:00:00Z", "2027-12-21T12:00:00Z")
  expect daylight_near(place_at(69.65, 18.96), midday) == Daylight { sunrise: none, sunset: none }
}

fn expect_plain_daylight(place: Place, first: Int, count: Int) {
  file = samples.formulas_file()
  days = solve(samples.sample_formulas(), place, first, first + count)
  for day in first..first + count {
    expect days.on(day) == plain_sky.daylight_around(file, place, place.mean_noon(day))
  }
}

type Tenths = Int where -900 <= it <= 900
type SampleDay = Int where -20 * 365 <= it < 229 * 365
type Count = Int where 1 <= it <= 40

test "daylight is the plain version's, to the second" (
  north: Tenths,
  east: Tenths,
  first: SampleDay,
  count: Count,
) {
  expect_plain_daylight(place_at(F64(north) / 10.0, F64(east) / 5.0), first, count)
}

test "so are the days that lead into and out of polar night and day" {
  expect_plain_daylight(place_at(each(69.65, -77.85, 89.7, 90.0), 18.96), 20_819, 365)
}
