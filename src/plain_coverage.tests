// The plain version of the rule for a stretch. It puts the lunar day's ends in each place that they
// could be, and measures how much of each stretch is covered. It calls none of the program's code.
//
// The ends are in tenths of a second, and just off the whole ones, so that each tie goes both ways.
import ./coverage { Coverage, Covering }
import ./observance { Pick, Reading }
import ./timeline { Span }

// The days are positions among the stretches.
fn reading_at(start: Int, end: Int, stretches: [Span], covering: Covering) -> Coverage {
  var counted = List<Int>(), uncovered = List<Int>(), begun = 0
  for day, stretch in stretches {
    (from, to) = (10 * stretch.start, 10 * stretch.end)
    covered = min(end, to) - max(start, from)
    if from < start { begun += 1 }
    if covered == to - from or (covered > 0 and covering is not :all) {
      counted.push(day)
      uncovered.push(to - from - covered)
    }
  }

  first = counted.first() else begun
  days = Reading { first, end: first + counted.size }
  if covering is not :most or counted.size != 2 or uncovered.sum() == 0 { return Coverage { days } }
  Coverage { days, misses_less: if uncovered[0] < uncovered[1] { Pick.earlier } else { :later } }
}

fn readings_at(
  starts: [Int],
  ends: [Int],
  stretches: [Span],
  covering: Covering,
) -> List<Coverage> {
  var found = List<Coverage>()
  for start in starts {
    for end in ends {
      for (a, b) in nudges {
        found.push_unique(reading_at(10 * start + a, 10 * end + b, stretches, covering))
      }
    }
  }

  found.sorted_by(reading => {
    lean = Int(reading.misses_less == :later) - Int(reading.misses_less == :earlier)
    (reading.days.first, reading.days.end, lean)
  })
}

// One end always moves further than the other, so that no tie is left.
const nudges: List<(Int, Int)> = [
  (-2, -1),
  (-2, 1),
  (-1, -2),
  (-1, 2),
  (1, -2),
  (1, 2),
  (2, -1),
  (2, 1),
]

pub fn readings_by_every_error(
  span: Span,
  stretches: [Span],
  covering: Covering,
  margin: Int,
) -> List<Coverage> {
  starts = List.filled_by(2 * margin + 1, i => span.start - margin + i)
  ends = List.filled_by(2 * margin + 1, i => span.end - margin + i)
  readings_at(starts, ends, stretches, covering)
}
