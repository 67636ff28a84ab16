// The plain version of the rule for a stretch. It puts the lunar day's ends in each place that they
// could be, and measures how much of each stretch is covered. It calls none of the program's code.
//
// The ends are in tenths of a second, and just off the whole ones, so that each tie goes both ways.
import ./coverage { Coverage, Covering }
import ./horizon { Daylight }
import ./observance { Pick, Reading }
import ./stretch { Stretch }
import ./timeline { Span }

// The days are positions among the stretches.
fn reading_at(start: Int, end: Int, stretches: [Span], covering: Covering) -> Coverage {
  var counted = List<Int>(), uncovered = List<Int>(), begun = 0
  for day, stretch in stretches {
    (from, to) = (10 * stretch.start, 10 * stretch.end)
    covered = min(end, to) - max(start, from)
    if from < start { begun += 1 }
    if covered == to - from or (covered > 0 and covering is not :all) {
      counted.push(day)
      uncovered.push(to - from - covered)
    }
  }

  first = counted.first() else begun
  days = Reading { first, end: first + counted.size }
  if covering is not :most or counted.size != 2 or uncovered.sum() == 0 { return Coverage { days } }
  Coverage { days, misses_less: if uncovered[0] < uncovered[1] { Pick.earlier } else { :later } }
}

fn readings_at(
  starts: [Int],
  ends: [Int],
  stretches: [Span],
  covering: Covering,
) -> List<Coverage> {
  var found = List<Coverage>()
  for start in starts {
    for end in ends {
      for (a, b) in nudges {
        found.push_unique(reading_at(10 * start + a, 10 * end + b, stretches, covering))
      }
    }
  }

  found.sorted_by(reading => {
    lean = Int(reading.misses_less == :later) - Int(reading.misses_less == :earlier)
    (reading.days.first, reading.days.end, lean)
  })
}

// One end always moves further than the other, so that no tie is left.
const nudges: List<(Int, Int)> = [
  (-2, -1),
  (-2, 1),
  (-1, -2),
  (-1, 2),
  (1, -2),
  (1, 2),
  (2, -1),
  (2, 1),
]

pub fn readings_by_every_error(
  span: Span,
  stretches: [Span],
  covering: Covering,
  margin: Int,
) -> List<Coverage> {
  starts = List.filled_by(2 * margin + 1, i => span.start - margin + i)
  ends = List.filled_by(2 * margin + 1, i => span.end - margin + i)
  readings_at(starts, ends, stretches, covering)
}

// A real margin has too many seconds to try. This tries its limits, and each stretch's ends.
pub fn readings(span: Span, stretches: [Span], covering: Covering, margin: Int) -> List<Coverage> {
  cuts = stretches.flat_map(stretch => [stretch.start, stretch.end])
  places = [span.start, span.end].map(at => {
    cuts.filter(cut => (cut - at).abs() <= margin) + [at - margin, at + margin]
  })

  readings_at(places[0], places[1], stretches, covering)
}

// A day that has no such stretch, and the one to blame.
pub data NoStretch { cause: Int }

pub fn stretch_on(stretch: Stretch, day: Int, light: fn(Int) -> Daylight) -> Span {
  date = if stretch.of is :night_before { day - 1 } else { day }
  (start, end) = if stretch.of is :day {
    (light(date).sunrise, light(date).sunset)
  } else {
    (light(date).sunset, light(date + 1).sunrise)
  }

  from = start else fail NoStretch { cause: date }
  to = end else fail NoStretch { cause: date + Int(stretch.of is not :day) }
  cuts = [stretch.first - 1, stretch.last].map(k => from + (to - from) * k / stretch.parts)
  if cuts[0] >= cuts[1] { fail NoStretch { cause: day } }
  Span { start: cuts[0], end: cuts[1] }
}

// Walks out from a day that's close to the span's start, until it's past both ends and the margin.
// Returns the first day, and each one's stretch.
pub fn stretches_around(
  stretch: Stretch,
  span: Span,
  margin: Int,
  near: Int,
  light: fn(Int) -> Daylight,
) -> (Int, List<Span>) {
  var first = near
  loop {
    next = stretch_on(stretch, first + 1, light) catch _ { break }
    if next.end >= span.start - margin { break }
    first += 1
  }

  while stretch_on(stretch, first, light).end >= span.start - margin { first -= 1 }

  var found = List<Span>()
  loop {
    next = stretch_on(stretch, first + found.size, light)
    found.push(next)
    if next.start > span.end + margin { return (first, found) }
  }
}

// The days that a reading names.
pub fn named(reading: Coverage) -> List<Int> {
  Reading { first, end } = reading.days
  if first == end { [first - 1, first] } else { List.filled_by(end - first, i => first + i) }
}

// Returns the day that the rules give, or those that the committee has to choose from.
pub fn answer(reading: Coverage, if_twice: Pick?, if_missed: Pick?) -> List<Int> {
  count = reading.days.end - reading.days.first
  pick = if count == 0 {
    if_missed
  } else if count == 2 {
    reading.misses_less else if_twice
  } else {
    none
  }

  days = named(reading)
  if pick is some(side) { [days[Int(side is :later)]] } else { days }
}
