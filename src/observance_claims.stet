// What the priest can rely on, for any rule, any span and any marks.
part of observance

// The first and last marks that a rule offers for a span that holds the marks `first..end`. They
// differ if it leaves the choice to the committee.
pub spec fn answer(rule: Rule, first: Int, end: Int) -> (Int, Int) {
  if end != first and end != first + 2 { return (first, end - 1) }

  pick = if end == first { rule.if_missed } else { rule.if_twice }
  (earlier, later) = if end == first { (first - 1, first) } else { (first, first + 1) }
  match pick {
    some(:earlier) => (earlier, earlier)
    some(:later) => (later, later)
    none => (earlier, later)
  }
}

pub spec fn offers(rule: Rule, first: Int, end: Int, mark: Int) -> Bool {
  answer(rule, first, end).0 <= mark <= answer(rule, first, end).1
}

pub spec fn covers(rule: Rule, first: Int, end: Int) -> Bool {
  answer(rule, first, end).0 == answer(rule, first, end).1
}

// What the margin leaves in doubt: the lowest and highest numbers that a span's first mark could
// have, and the same for the first mark after it.
pub spec data Leeway { low_first: Int, high_first: Int, low_end: Int, high_end: Int }

pub spec fn leeway(marks: Marks, start: Int, end: Int, margin: Int) -> Leeway {
  Leeway {
    low_first: first_mark_from(marks, start - margin),
    high_first: first_mark_from(marks, start + margin + 1),
    low_end: first_mark_from(marks, end - margin),
    high_end: first_mark_from(marks, end + margin + 1),
  }
}

spec fn is_possible(room: Leeway, first: Int, end: Int) -> Bool {
  room.low_first <= first <= room.high_first
    and room.low_end <= end <= room.high_end
    and first <= end
}

pub spec fn is_only(reading: Reading, room: Leeway) -> Bool {
  room.low_first == reading.first == room.high_first
    and room.low_end == reading.end == room.high_end
    and reading.first <= reading.end
}

pub spec fn could_choose(rule: Rule, room: Leeway, mark: Int) -> Bool {
  any first in room.low_first..=room.high_first {
    any end in room.low_end..=room.high_end { first <= end and offers(rule, first, end, mark) }
  }
}

pub spec fn could_be_open(rule: Rule, room: Leeway) -> Bool {
  any first in room.low_first..=room.high_first {
    any end in room.low_end..=room.high_end { first <= end and not covers(rule, first, end) }
  }
}

pub spec fn could_change(rule: Rule, room: Leeway) -> Bool {
  any first in room.low_first..=room.high_first {
    any end in room.low_end..=room.high_end {
      first <= end and answer(rule, first, end) != answer(rule, room.low_first, room.low_end)
    }
  }
}

// Whether an outcome has just the marks that are possible, and just the flags that are due.
pub spec fn is_outcome(outcome: Outcome, rule: Rule, room: Leeway) -> Bool {
  (every mark: Int { outcome.options.has(mark) == could_choose(rule, room, mark) })
    and has_no_repeats(outcome.options)
    and outcome.is_open == could_be_open(rule, room)
    and outcome.is_close == could_change(rule, room)
}

pub spec fn has_no_repeats(numbers: [Int]) -> Bool {
  every j in 0..numbers.size {
    every i in 0..j { numbers[i] != numbers[j] }
  }
}

// Wherever the boundaries really are within the margin, the rule's answer there is among the
// options. And if the rule has no answer there, the outcome is left open.
pub proof fn no_possible_answer_is_hidden(
  rule: Rule,
  span: Span,
  marks: Marks,
  margin: Margin,
  real: Span,
) {
  require (real.start - span.start).abs() <= margin and (real.end - span.end).abs() <= margin

  claim allows(
    rule.decide(span, marks, margin),
    rule,
    first_mark_from(marks, real.start),
    first_mark_from(marks, real.end),
  )

  (first, end) = (first_mark_from(marks, real.start), first_mark_from(marks, real.end))
  prove is_possible(leeway(marks, span.start, span.end, margin), first, end)
  prove could_choose(rule, leeway(marks, span.start, span.end, margin), answer(rule, first, end).0)
}

// The harm to avoid is a confident date on which the lunar day doesn't hold, although there's a day
// on which it does.
pub proof fn a_settled_mark_is_in_the_span(
  rule: Rule,
  span: Span,
  marks: Marks,
  margin: Margin,
  real: Span,
  mark: Int,
) {
  require (real.start - span.start).abs() <= margin and (real.end - span.end).abs() <= margin
  require any time in marks.times { real.start <= time < real.end }

  claim if rule.decide(span, marks, margin).settled() == mark {
    real.start <= marks.times[mark - marks.first] < real.end
  }

  no_possible_answer_is_hidden(rule, span, marks, margin, real)
  count_cuts(marks.times, real.start)
  count_cuts(marks.times, real.end)
}

// Each option is the rule's answer for some place that the boundaries could really be. The extra
// second is for a boundary in the same second as a mark, which could be on either side of it.
pub proof fn each_option_is_possible(
  rule: Rule,
  span: Span,
  marks: Marks,
  margin: Margin,
  mark: Int,
) {
  claim if rule.decide(span, marks, margin).options.has(mark) {
    any start in span.start - margin..=span.start + margin + 1 {
      any end in span.end - margin..=span.end + margin + 1 {
        offers(rule, first_mark_from(marks, start), first_mark_from(marks, end), mark)
      }
    }
  }

  room = leeway(marks, span.start, span.end, margin)
  prove every first: Int, end: Int {
    if is_possible(room, first, end) and offers(rule, first, end, mark) {
      any s in span.start - margin..=span.start + margin + 1 {
        any e in span.end - margin..=span.end + margin + 1 {
          offers(rule, first_mark_from(marks, s), first_mark_from(marks, e), mark)
        }
      }
    }
  } by {
    is_next_somewhere(marks, span.start - margin, span.start + margin + 1, first)
    is_next_somewhere(marks, span.end - margin, span.end + margin + 1, end)
  }
}

proof fn is_next_somewhere(marks: Marks, from: Int, to: Int, mark: Int) {
  require from <= to and first_mark_from(marks, from) <= mark <= first_mark_from(marks, to)

  claim any instant in from..=to { first_mark_from(marks, instant) == mark }

  if mark > first_mark_from(marks, from) {
    instant = marks.times[mark - 1 - marks.first] + 1
    count_cuts(marks.times, from)
    count_cuts(marks.times, instant)
  }
}

// If an error within the margin could change the answer, that's flagged, and no mark is proposed.
pub proof fn a_close_call_is_flagged(
  rule: Rule,
  span: Span,
  marks: Marks,
  margin: Margin,
  real: Span,
) {
  require (real.start - span.start).abs() <= margin and (real.end - span.end).abs() <= margin
  require answer(rule, first_mark_from(marks, real.start), first_mark_from(marks, real.end))
    != answer(rule, first_mark_from(marks, span.start), first_mark_from(marks, span.end))

  claim rule.decide(span, marks, margin).is_close
  claim rule.decide(span, marks, margin).settled() is none

  room = leeway(marks, span.start, span.end, margin)
  prove is_possible(room, first_mark_from(marks, real.start), first_mark_from(marks, real.end))
  prove is_possible(room, first_mark_from(marks, span.start), first_mark_from(marks, span.end))
}

// Flagging everything would be safe, and useless. A clear case is never called close, and it's
// settled if it holds one mark, or if `if_twice` or `if_missed` covers it.
pub proof fn a_clear_case_is_settled(rule: Rule, span: Span, marks: Marks, margin: Margin) {
  require every time in marks.times {
    (time - span.start).abs() > margin and (time - span.end).abs() > margin
  }

  spec first = first_mark_from(marks, span.start)
  spec count = first_mark_from(marks, span.end) - first
  spec outcome = rule.decide(span, marks, margin)

  claim not outcome.is_close
  claim if count == 1 { outcome.settled() == first }
  claim if count == 2 and rule.if_twice is some(pick) {
    outcome.settled() == if pick is :earlier { first } else { first + 1 }
  }

  claim if count == 0 and rule.if_missed is some(pick) {
    outcome.settled() == if pick is :earlier { first - 1 } else { first }
  }

  prove first_mark_from(marks, span.start - margin) == first_mark_from(marks, span.start)
  prove first_mark_from(marks, span.start + margin + 1) == first_mark_from(marks, span.start)
  prove first_mark_from(marks, span.end - margin) == first_mark_from(marks, span.end)
  prove first_mark_from(marks, span.end + margin + 1) == first_mark_from(marks, span.end)
  prove outcome.options.has(answer(rule, first, first + count).0)
}

// The shortcut for clear cases gives the only reading that the long way would. Wherever the
// boundaries really are within the margin, that's the true one.
pub proof fn a_clear_reading_is_the_only_one(
  span: Span,
  marks: Marks,
  margin: Margin,
  near: Int,
  real: Span,
) {
  require (real.start - span.start).abs() <= margin and (real.end - span.end).abs() <= margin

  claim if marks.clear_reading(span, margin, near) is some(clear) {
    readings(span, marks, margin).has(clear)
      and every reading in readings(span, marks, margin) { reading == clear }
  }

  claim if marks.clear_reading(span, margin, near) is some(clear) {
    clear.first == first_mark_from(marks, real.start)
      and clear.end == first_mark_from(marks, real.end)
  }
}

pub proof fn a_choice_is_beside_its_span(rule: Rule, room: Leeway, mark: Int) {
  claim if could_choose(rule, room, mark) { room.low_first - 1 <= mark <= room.high_end }
}

pub proof fn moving_marks_is_like_moving_an_instant(
  times: [Instant],
  moved: [Instant],
  margin: Int,
  instant: Int,
) {
  require moved.size == times.size and every i, time in moved { (time - times[i]).abs() <= margin }

  claim times.count(time => time < instant - margin)
    <= moved.count(time => time < instant)
    <= times.count(time => time < instant + margin)

  if times.size > 0 {
    last = times.size - 1
    moving_marks_is_like_moving_an_instant(times[..last], moved[..last], margin, instant)
  }
}

// Some of the marks give an instant the same next mark as all of them do, if they reach past it.
proof fn is_counted_alike(whole: Marks, piece: Marks, instant: Int) {
  spec skipped = piece.first - whole.first

  require 0 <= skipped and 0 < piece.times.size <= whole.times.size - skipped
  require piece.times == whole.times[skipped..skipped + piece.times.size]
  require piece.times[0] < instant <= piece.times[piece.times.size - 1]

  claim first_mark_from(piece, instant) == first_mark_from(whole, instant)

  count_cuts(whole.times, instant)
  count_cuts(piece.times, instant)
  next = piece.times.count(time => time < instant)
  prove 0 < next < piece.times.size
  prove whole.times[skipped + next - 1] < instant <= whole.times[skipped + next]
}

pub proof fn count_cuts(times: [Instant], instant: Int) {
  require every i in 1..times.size { times[i - 1] < times[i] }

  claim every i, time in times {
    (time < instant) == (i < times.count(each => each < instant))
  }

  if times.size > 0 { count_cuts(times[..times.size - 1], instant) }
}

pub spec fn first_mark_from(marks: Marks, instant: Int) -> Int {
  marks.first + marks.times.count(time => time < instant)
}

// Whether a mark could be the first one from a boundary on, given the margin.
spec fn could_be_next(marks: Marks, boundary: Int, margin: Int, mark: Int) -> Bool {
  first_mark_from(marks, boundary - margin) <= mark <= first_mark_from(marks, boundary + margin + 1)
}

// Whether an outcome has what the rule says of a span that holds the marks `first..end`.
spec fn allows(outcome: Outcome, rule: Rule, first: Int, end: Int) -> Bool {
  if end == first + 1 { return outcome.options.has(first) }
  if end > first + 2 { return outcome.is_open }

  pick = if end == first { rule.if_missed } else { rule.if_twice }
  (earlier, later) = if end == first { (first - 1, first) } else { (first, first + 1) }
  match pick {
    some(:earlier) => outcome.options.has(earlier)
    some(:later) => outcome.options.has(later)
    none => outcome.is_open and outcome.options.has(earlier) and outcome.options.has(later)
  }
}
