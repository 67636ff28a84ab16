// What it means for a lunar day to meet a day's window, or to have a gap beside it.
part of timetable

pub spec fn Timetable.is_of_instants(self) -> Bool { @windows.starts == @windows.ends }

// The last day whose window is wholly before a span and its margin, and the first whose is wholly
// after.
pub spec fn Timetable.outer_days(self, start: Int, end: Int, margin: Int) -> (Int, Int) {
  (
    first_mark_from(@windows.ends, start - margin) - 1,
    first_mark_from(@windows.starts, end + margin + 1),
  )
}

pub spec fn Timetable.has_gap_beside(self, start: Int, end: Int, margin: Int) -> Bool {
  (before, after) = @outer_days(start, end, margin)
  any day in @gaps { before <= day <= after }
}

// Whether a day has its time of day or stretch, and a span could hold the one or overlap the other,
// within the margin. A tie to the second counts.
pub spec fn Timetable.could_meet(self, start: Int, end: Int, margin: Int, day: Int) -> Bool {
  not @gaps.has(day)
    and @windows.starts.times.get(day - @windows.starts.first) is some(from)
    and @windows.ends.times.get(day - @windows.ends.first) is some(to)
    and start - margin <= to
    and from <= end + margin
}

pub proof fn days_met_are_between_the_outer_days(
  timetable: Timetable,
  start: Int,
  end: Int,
  margin: Int,
) {
  spec outer = timetable.outer_days(start, end, margin)
  claim every day: Int {
    timetable.could_meet(start, end, margin, day)
      == (outer.0 < day < outer.1 and not timetable.gaps.has(day))
  }

  count_cuts(timetable.windows.ends.times, start - margin)
  count_cuts(timetable.windows.starts.times, end + margin + 1)
}
