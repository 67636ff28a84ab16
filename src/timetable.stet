// When one time of day or one stretch comes on each day, and the days on which it doesn't, as in
// polar night.
part timetable_claims

import ./coverage { Windows }
import ./observance { Margin, Marks, Reading, count_cuts, first_mark_from, has_no_repeats }
import ./series { Instant }
import ./timeline { Span }

// `gaps` has the days that lack the time of day or the stretch, in order. Their windows only keep
// the others in order.
pub data Timetable { windows: Windows, gaps: List<Int> } where gaps.is_sorted()

// The timetable of a time of day.
pub fn Timetable.of_instants(take marks: Marks, take gaps: List<Int>) -> Timetable {
  claim result.is_of_instants()

  Timetable { windows: Windows.of_instants(marks), gaps }
}

pub fn Timetable.empty() -> Timetable { Timetable.of_instants(Marks { first: 0, times: [] }, []) }

// A time of day's marks, including the stand-ins for its gaps.
pub inline fn Timetable.marks(self) -> read Marks { @windows.starts }

// Returns a day's time of day, unless it's a gap.
pub inline fn Timetable.on(self, day: Int) -> Instant? {
  if @has_gap(day, day) { none } else { @windows.start_on(day) }
}

inline fn Timetable.gaps_from(self, first: Int) -> [Int] {
  claim every day: Int { result.has(day) == (@gaps.has(day) and first <= day) }
  claim result.is_sorted()

  @gaps[@gaps.partition_point(day => day < first)..]
}

inline fn Timetable.has_gap(self, first: Int, last: Int) -> Bool {
  claim result == any day in @gaps { first <= day <= last }

  not @gaps.is_empty() and @gaps_from(first).first() is some(day) and day <= last
}

// Returns the last day whose window is wholly before some time and its margin, and the first whose
// is wholly after.
pub fn Timetable.days_beside(self, start: Instant, end: Instant, margin: Margin) -> (Int, Int) {
  claim result == @outer_days(start, end, margin)

  (@windows.ends.next_from(start - margin) - 1, @windows.starts.next_from(end + margin + 1))
}

// Returns a gap that's among the days whose windows a lunar day could meet, or next to them. If
// there are several, it's `near` or the nearest before, or else the nearest after.
pub fn Timetable.gap_beside(self, tithi: Span, margin: Margin, near: Int) -> Int? {
  spec outer = @outer_days(tithi.start, tithi.end, margin)
  claim (result is not none) == @has_gap_beside(tithi.start, tithi.end, margin)
  claim if result is some(day) { @gaps.has(day) and outer.0 <= day <= outer.1 }

  // Most places have no gaps, and this saves them the search for the days.
  if @gaps.is_empty() { return none }
  (before, after) = @days_beside(tithi.start, tithi.end, margin)
  gaps = @gaps_from(before)
  var found = try gaps.first()
  if found > after { return none }
  for day in gaps {
    if day > min(near, after) { break }
    found = day
  }

  found
}

// Returns the days whose time of day a lunar day could hold, or whose stretch it could overlap.
pub fn Timetable.days_met(self, tithi: Span, margin: Margin) -> List<Int> {
  claim every day: Int {
    result.has(day) == @could_meet(tithi.start, tithi.end, margin, day)
  }

  claim has_no_repeats(result)

  (before, after) = @days_beside(tithi.start, tithi.end, margin)
  var days = List<Int>()
  for day in before + 1..after {
    invariant every other: Int {
      days.has(other) == (before < other < day and not @gaps.has(other))
    }

    if not @has_gap(day, day) { days.push(day) }
  }

  proof days_met_are_between_the_outer_days(self, tithi.start, tithi.end, margin)
  days
}

// Returns which days' times of day a lunar day holds, if that's beyond doubt and none is missing.
// `near` is about the day on which it begins.
pub inline fn Timetable.clear_reading(self, tithi: Span, margin: Margin, near: Int) -> Reading? {
  proved require @is_of_instants()
  claim if result is some(reading) {
    observance.is_only(reading, observance.leeway(@marks(), tithi.start, tithi.end, margin))
      and not @has_gap_beside(tithi.start, tithi.end, margin)
  }

  reading = try @marks().clear_reading(tithi, margin, near)
  if @has_gap(reading.first - 1, reading.end) { none } else { reading }
}
