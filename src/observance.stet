// Applies a committee's rule to a span of time and a series of marks.
//
// It serves two questions that have the same shape. A festival is kept on the day whose sunrise
// falls in its lunar day. And it's kept in the lunar month whose new moon falls in its solar month.
// Either span may hold two marks or none, and either may have a boundary that's too close to a mark
// to call.
import json { Json }
import ./series { Instant }
import ./timeline { Span }

// How many seconds a boundary may be off by. Six hours keeps a lunar day's two ends apart.
pub type Margin = Int where 0 <= it <= 21_600

pub type Pick = earlier | later
pub Pick is Json

// A part that's none is a case that the committee hasn't covered.
pub data Rule { if_twice: Pick?, if_missed: Pick? }

// The times of mark `first` and those after it, in order. They have to reach past both ends of a
// span and its margin.
pub data Marks { first: Int, times: List<Instant> }

// One way that things may stand: the span holds the marks `first..end`. If that's none of them, it
// lies just before mark `first`.
pub data Reading { first: Int, end: Int }

pub type Ruling = chosen(Int) | open(earliest: Int, latest: Int)

// `options` has every mark that's still possible.
pub data Outcome { options: List<Int> = [], is_open: Bool = false, is_close: Bool = false }

// A mark that doesn't happen, such as a sunrise in polar night.
pub data NoSuchMark { number: Int }

// Gathers the marks from the last one before a span and its margin to the first one after. `near`
// is a mark's number that's close to the span's start.
pub fn Marks.around(span: Span, margin: Margin, near: Int, time_of: fn(Int) -> Instant?) -> Marks {
  var first = near
  while (time_of(first) else fail NoSuchMark { number: first }) >= span.start - margin {
    first -= 1
  }

  var times = List<Instant>()
  loop {
    number = first + times.size
    time = time_of(number) else fail NoSuchMark { number }
    times.push(time)
    if time > span.end + margin { return Marks { first, times } }
  }
}

// Returns the number of the first mark that isn't before the instant.
fn Marks.next_from(self, instant: Instant) -> Int { @first + @times.count(time => time < instant) }

// Returns each reading that's possible if either boundary is off by up to the margin. A boundary in
// the same second as a mark could be on either side of it, even with no margin.
pub fn readings(span: Span, marks: Marks, margin: Margin) -> List<Reading> {
  var found = List<Reading>()
  for first in marks.next_from(span.start - margin)..marks.next_from(span.start + margin + 1) + 1 {
    for end in marks.next_from(span.end - margin)..marks.next_from(span.end + margin + 1) + 1 {
      if first <= end { found.push(Reading { first, end }) }
    }
  }

  found
}

pub fn Rule.apply(self, reading: Reading) -> Ruling {
  match reading.end - reading.first {
    0 => choose(@if_missed, reading.first - 1, reading.first)
    1 => :chosen(reading.first)
    2 => choose(@if_twice, reading.first, reading.first + 1)
    else => :open(reading.first, reading.end - 1)
  }
}

fn choose(pick: Pick?, earlier: Int, later: Int) -> Ruling {
  match pick {
    some(:earlier) => :chosen(earlier)
    some(:later) => :chosen(later)
    none => :open(earlier, later)
  }
}

pub fn Rule.decide(self, span: Span, marks: Marks, margin: Margin) -> Outcome {
  possible = readings(span, marks, margin)
  var outcome = Outcome {}
  for reading in possible {
    ruling = @apply(reading)
    if ruling != @apply(possible[0]) { outcome.is_close = true }
    match ruling {
      :chosen(mark) => outcome.options.push_unique(mark)
      :open(earliest, latest) => outcome.leave_open(earliest, latest)
    }
  }

  outcome
}

pub fn Outcome.leave_open(edit self, earliest: Int, latest: Int) {
  @is_open = true
  for mark in earliest..latest + 1 { @options.push_unique(mark) }
}

pub fn Outcome.include(edit self, other: Outcome) {
  for mark in other.options { @options.push_unique(mark) }
  @is_open = @is_open or other.is_open
  @is_close = @is_close or other.is_close
}

// Returns the mark to propose, unless someone has to choose.
pub fn Outcome.settled(self) -> Int? {
  if @options.size == 1 and not @is_open and not @is_close { @options[0] } else { none }
}
