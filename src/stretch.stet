// A stretch of the day, such as pradosha, as a temple's file defines it, and its times on each
// date.
import json { Json }
import ./coverage { Windows }
import ./daylight { Checkpoint, Days, Place, half_day }
import ./observance { Marks }
import ./series { Instant }
import ./timeline { Span }
import ./timetable { Timetable }

// A period runs from one event to another, each of them so many days after its own date.
pub table Period | opens: Checkpoint | opening_day: Int | closes: Checkpoint | closing_day: Int {
  day            | :sunrise          | 0                | :sunset            | 0
  night          | :sunset           | 0                | :sunrise           | 1
  night_before   | :sunset           | -1               | :sunrise           | 0
}

pub Period is Json

pub type Part = Int where 1 <= it <= 60

// The period is cut into equal parts, and the stretch has those from `first` to `last`.
pub data Stretch is Json { of: Period, parts: Part, first: Part, last: Part }
  where first <= last <= parts, "needs first <= last <= parts"

// Returns none if the stretch has no length.
fn Stretch.within(self, start: Instant, end: Instant) -> Span? {
  from = start + ((end - start) * (@first - 1)).floor_div(@parts)
  to = start + ((end - start) * @last).floor_div(@parts)
  if from < to { Span { start: from, end: to } } else { none }
}

fn Stretch.on(self, days: Days, day: Int) -> Span? {
  start = try days.at(@of.opens).on(day + @of.opening_day)
  end = try days.at(@of.closes).on(day + @of.closing_day)
  @within(start, end)
}

// Covers all but the first and last of the days, which need both their sunrises and their sunsets.
pub fn Stretch.timetable(self, days: Days, place: Place) -> Timetable {
  sunrises = days.at(:sunrise).marks()
  first = sunrises.first + 1
  var starts = List<Instant>(), ends = List<Instant>(), gaps = List<Int>()
  for day in first..sunrises.first + sunrises.times.size - 1 {
    if @on(days, day) is some(span) {
      starts.push(span.start)
      ends.push(span.end)
    } else {
      middle = place.mean_noon(day) + (@of.opening_day + @of.closing_day) * half_day
      starts.push(middle)
      ends.push(middle)
      gaps.push(day)
    }
  }

  windows = Windows(Marks { first, times: starts }, Marks { first, times: ends })

  Timetable { windows, gaps }
}

// For a day that has no such stretch, returns the day of the first sunrise or sunset that it lacks,
// or else its own.
pub fn Stretch.cause_of_gap(self, days: Days, day: Int) -> Int {
  (opening, closing) = (day + @of.opening_day, day + @of.closing_day)
  if days.at(@of.opens).on(opening) is none { return opening }
  if days.at(@of.closes).on(closing) is none { closing } else { day }
}
