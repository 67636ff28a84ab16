const greenwich = Place { latitude: 0.0, longitude: 0.0, horizon: 0.0 }

// Days 0 to 4, on which the sun is up from 06:00 for so many seconds. Some may have no sunrise.
fn days_of(seconds: Int, no_sunrise: [Int] = []) -> Days {
  rises = List.filled_by(5, day => day * 86_400 + 21_600)
  Days(
    Timetable.of_instants(Marks { first: 0, times: rises }, no_sunrise),
    Timetable.of_instants(Marks { first: 0, times: rises.map(rise => rise + seconds) }, []),
    [:sunrise, :sunset],
  )
}

test "each cut is rounded down to a second by itself" {
  expect Stretch { of: :day, parts: 7, first: 3, last: 5 }.within(1000, 1100)
    == Span { start: 1028, end: 1071 }
  expect Stretch { of: :day, parts: 7, first: 1, last: 7 }.within(-1100, -1000)
    == Span { start: -1100, end: -1000 }
}

test "a date's night follows its day, and its night before is the previous date's night" {
  days = days_of(40_000)
  whole = Stretch { of: :day, parts: 1, first: 1, last: 1 }
  expect whole.on(days, 1) == Span { start: 108_000, end: 148_000 }
  expect Stretch { ..whole, of: :night }.on(days, 1) == Span { start: 148_000, end: 194_400 }
  expect Stretch { ..whole, of: :night_before }.on(days, 2) == Span { start: 148_000, end: 194_400 }
}

test "a missing sunrise is a gap in each stretch that needs it, and is named as the cause" {
  (period, gap) = each((Period.day, 2), (Period.night, 1), (Period.night_before, 2))
  (stretch, days) = (Stretch { of: period, parts: 5, first: 1, last: 1 }, days_of(40_000, [2]))
  expect stretch.timetable(days, greenwich).gaps == [gap]
  expect stretch.cause_of_gap(days, gap) == 2
}

test "a stretch with no length is a gap too" {
  (first_minute, days) = (Stretch { of: :day, parts: 60, first: 1, last: 1 }, days_of(59))
  expect first_minute.timetable(days, greenwich).gaps == [1, 2, 3]
  expect first_minute.cause_of_gap(days, 2) == 2
  expect first_minute.timetable(days_of(60), greenwich).gaps == []
}
