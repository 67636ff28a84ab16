// Applies a committee's rule to a span of time and a series of marks.
//
// It serves two questions that have the same shape. A festival is kept on the day whose sunrise
// falls in its lunar day. And it's kept in the lunar month whose new moon falls in its solar month.
// Either span may hold two marks or none, and either may have a boundary that's too close to a mark
// to call.
part observance_claims

import json { Json }
import ./series { Instant }
import ./timeline { Span }

// How many seconds a boundary may be off by. Six hours keeps a lunar day's two ends apart.
pub type Margin = Int where 0 <= it <= 21_600

pub type Pick = earlier | later
pub Pick is Json

// A part that's none is a case that the committee hasn't covered.
pub data Rule { if_twice: Pick?, if_missed: Pick? }

// The times of mark `first` and those after it, in order. They have to reach past both ends of a
// span and its margin.
pub data Marks { first: Int, times: List<Instant> }
  where Int.min_value() < first < Int.max_value() - times.size
    and every i in 1..times.size { times[i - 1] < times[i] }

// One way that things may stand: the span holds the marks `first..end`. If that's none of them, it
// lies just before mark `first`.
pub data Reading { first: Int, end: Int }

pub inline fn Reading.count(self) -> Int { @end - @first }

// Returns the first and last marks that a reading names: those that the span holds, or if it holds
// none, the two that it lies between.
pub inline fn Reading.named_marks(self) -> (Int, Int) {
  if @first == @end { (@first - 1, @first) } else { (@first, @end - 1) }
}

pub type Ruling = chosen(Int) | open(earliest: Int, latest: Int)

// `options` has every mark that's still possible.
pub data Outcome { options: List<Int> = [], is_open: Bool = false, is_close: Bool = false }

// Returns the marks from the last one before a span and its margin to the first one after. The
// others have no bearing on it.
pub fn Marks.around(self, span: Span, margin: Margin) -> Marks {
  spec room = leeway(self, span.start, span.end, margin)
  claim result.first == room.low_first - 1
  claim result.times == @times[room.low_first - 1 - @first..room.high_end + 1 - @first]
  claim leeway(result, span.start, span.end, margin) == room

  before = @next_from(span.start - margin) - 1 - @first
  after = @next_from(span.end + margin + 1) - @first
  gathered = Marks { first: @first + before, times: @times[before..after + 1] }
  proof count_cuts(@times, span.end + margin + 1)
  proof is_counted_alike(self, gathered, span.start - margin)
  proof is_counted_alike(self, gathered, span.start + margin + 1)
  proof is_counted_alike(self, gathered, span.end - margin)
  gathered
}

// Returns the number of the first mark from an instant on.
pub fn Marks.next_from(self, instant: Instant) -> Int {
  claim result == first_mark_from(self, instant)

  @first + @times.partition_point(time => time < instant)
}

// Returns the lowest and highest numbers that the first mark from a boundary on could have.
fn Marks.next_within(self, boundary: Instant, margin: Margin) -> (Int, Int) {
  claim result.0 == first_mark_from(self, boundary - margin)
  claim result.1 == first_mark_from(self, boundary + margin + 1)

  (earliest, latest) = (boundary - margin, boundary + margin + 1)
  (@first + @times.count(time => time < earliest), @first + @times.count(time => time < latest))
}

// Returns each reading that's possible if either boundary is off by up to the margin. A boundary in
// the same second as a mark could be on either side of it, even with no margin.
pub fn readings(span: Span, marks: Marks, margin: Margin) -> List<Reading> {
  claim every reading in result { reading.first <= reading.end }
  claim every reading in result {
    could_be_next(marks, span.start, margin, reading.first)
      and could_be_next(marks, span.end, margin, reading.end)
  }

  claim every first: Int, end: Int {
    if first <= end
        and could_be_next(marks, span.start, margin, first)
        and could_be_next(marks, span.end, margin, end) {
      result.has(Reading { first, end })
    }
  }

  (low_first, high_first) = marks.next_within(span.start, margin)
  (low_end, high_end) = marks.next_within(span.end, margin)
  var found = List<Reading>()
  for first in low_first..high_first + 1 {
    for end in low_end..high_end + 1 {
      invariant every r in found {
        low_first <= r.first <= high_first and low_end <= r.end <= high_end and r.first <= r.end
      }

      invariant every f in low_first..first {
        every e in low_end..high_end + 1 {
          if f <= e { found.has(Reading { first: f, end: e }) }
        }
      }

      invariant every e in low_end..end {
        if first <= e { found.has(Reading { first, end: e }) }
      }

      if first <= end { found.push(Reading { first, end }) }
    }
  }

  found
}

// Returns the only reading of a span whose ends are both clear of the marks, as nearly all are. It
// looks at a few marks from `near` - 2 on, and returns none if those don't show that.
pub inline fn Marks.clear_reading(self, span: Span, margin: Margin, near: Int) -> Reading? {
  claim if result is some(reading) { is_only(reading, leeway(self, span.start, span.end, margin)) }

  (times, at) = (@times, near - @first)
  if not 2 <= at < times.size - 3 { return none }
  first = at - 1 + Int(times[at - 1] < span.start) + Int(times[at] < span.start)
  end = first + Int(times[first] < span.end) + Int(times[first + 1] < span.end)
  is_clear = times[first - 1] < span.start - margin
    and span.start + margin < times[first]
    and times[end - 1] < span.end - margin
    and span.end + margin < times[end]
  proof count_cuts(times, span.start - margin)
  proof count_cuts(times, span.end - margin)
  if is_clear { Reading { first: @first + first, end: @first + end } } else { none }
}

pub fn Rule.apply(self, reading: Reading) -> Ruling {
  claim if reading.first <= reading.end {
    (earliest, latest) = answer(self, reading.first, reading.end)
    match result {
      :chosen(mark) => earliest == mark and mark == latest
      :open(from, to) => from == earliest and to == latest and from < to
    }
  }

  (first, last) = reading.named_marks()
  match reading.count() {
    0 => choose(@if_missed, first, last)
    1 => :chosen(first)
    2 => choose(@if_twice, first, last)
    else => :open(first, last)
  }
}

fn choose(pick: Pick?, earlier: Int, later: Int) -> Ruling {
  match pick {
    some(:earlier) => :chosen(earlier)
    some(:later) => :chosen(later)
    none => :open(earlier, later)
  }
}

pub fn Rule.decide(self, span: Span, marks: Marks, margin: Margin) -> Outcome {
  claim is_outcome(result, self, leeway(marks, span.start, span.end, margin))

  possible = readings(span, marks, margin)
  spec room = leeway(marks, span.start, span.end, margin)
  prove possible.has(Reading { first: room.low_first, end: room.low_end })
  @outcome_of(possible)
}

fn Rule.outcome_of(self, possible: [Reading]) -> Outcome {
  proved require every reading in possible { reading.first <= reading.end }

  claim every mark: Int {
    result.options.has(mark) == any r in possible { offers(self, r.first, r.end, mark) }
  }

  claim result.is_open == any r in possible { not covers(self, r.first, r.end) }
  claim result.is_close == any r in possible {
    answer(self, r.first, r.end) != answer(self, possible[0].first, possible[0].end)
  }

  claim has_no_repeats(result.options)

  var outcome = Outcome {}
  for at, reading in possible {
    invariant every mark: Int {
      outcome.options.has(mark) == any r in possible[..at] { offers(self, r.first, r.end, mark) }
    }

    outcome.allow(@apply(reading))
  }

  outcome.is_close = possible.any(reading => @apply(reading) != @apply(possible[0]))
  outcome
}

pub fn Outcome.allow(edit self, ruling: Ruling) {
  match ruling {
    :chosen(mark) => @offer(mark)
    :open(earliest, latest) => @leave_open(earliest, latest)
  }
}

fn Outcome.offer(edit self, mark: Int) {
  claim every other: Int {
    @options.has(other) == (other == mark or (old @options).has(other))
  }

  claim if has_no_repeats(old @options) { has_no_repeats(@options) }
  claim @is_open == old @is_open and @is_close == old @is_close

  @options.push_unique(mark)
}

pub fn Outcome.leave_open(edit self, earliest: Int, latest: Int) {
  claim every mark: Int {
    @options.has(mark) == (earliest <= mark <= latest or (old @options).has(mark))
  }

  claim if has_no_repeats(old @options) { has_no_repeats(@options) }
  claim @is_open and @is_close == old @is_close

  for next in earliest..latest + 1 { @offer(next) }

  @is_open = true
}

pub fn Outcome.include(edit self, other: Outcome) {
  claim every mark: Int {
    @options.has(mark) == (other.options.has(mark) or (old @options).has(mark))
  }

  claim if has_no_repeats(old @options) { has_no_repeats(@options) }
  claim @is_open == (other.is_open or old @is_open)
  claim @is_close == (other.is_close or old @is_close)

  for next in other.options { @offer(next) }
  @is_open = @is_open or other.is_open
  @is_close = @is_close or other.is_close
}

// Returns the mark to propose, unless someone has to choose.
pub fn Outcome.settled(self) -> Int? {
  if @options.size == 1 and not @is_open and not @is_close { @options[0] } else { none }
}
