// What the priest can rely on, for any rule, any span and any marks.
part of observance

// Wherever the boundaries really are within the margin, the rule's answer there is among the
// options. And if the rule has no answer there, the outcome is left open.
pub proof fn no_possible_answer_is_hidden(
  rule: Rule,
  span: Span,
  marks: Marks,
  margin: Margin,
  real: Span,
) {
  require (real.start - span.start).abs() <= margin and (real.end - span.end).abs() <= margin

  claim allows(
    rule.decide(span, marks, margin),
    rule,
    first_mark_from(marks, real.start),
    first_mark_from(marks, real.end),
  )

  (first, end) = (first_mark_from(marks, real.start), first_mark_from(marks, real.end))
  prove could_be_next(marks, span.start, margin, first)
  prove could_be_next(marks, span.end, margin, end)
}

// The harm to avoid is a confident date on which the lunar day doesn't hold, although there's a day
// on which it does.
pub proof fn a_settled_mark_is_in_the_span(
  rule: Rule,
  span: Span,
  marks: Marks,
  margin: Margin,
  real: Span,
  mark: Int,
) {
  require (real.start - span.start).abs() <= margin and (real.end - span.end).abs() <= margin
  require any time in marks.times { real.start <= time < real.end }

  claim if rule.decide(span, marks, margin).settled() == mark {
    real.start <= marks.times[mark - marks.first] < real.end
  }

  no_possible_answer_is_hidden(rule, span, marks, margin, real)
  count_cuts(marks.times, real.start)
}

// Flagging everything would be safe, and useless.
pub proof fn a_clear_case_is_settled(rule: Rule, span: Span, marks: Marks, margin: Margin) {
  require every time in marks.times {
    (time - span.start).abs() > margin and (time - span.end).abs() > margin
  }

  require first_mark_from(marks, span.end) == first_mark_from(marks, span.start) + 1

  claim rule.decide(span, marks, margin).settled() == first_mark_from(marks, span.start)

  prove first_mark_from(marks, span.start - margin) == first_mark_from(marks, span.start)
  prove first_mark_from(marks, span.start + margin + 1) == first_mark_from(marks, span.start)
  prove first_mark_from(marks, span.end - margin) == first_mark_from(marks, span.end)
  prove first_mark_from(marks, span.end + margin + 1) == first_mark_from(marks, span.end)

  (first, end) = (first_mark_from(marks, span.start), first_mark_from(marks, span.end))
  prove readings(span, marks, margin).has(Reading { first, end })
}

// The shortcut for clear cases gives the only reading that the long way would. Wherever the
// boundaries really are within the margin, that's the true one.
pub proof fn a_clear_reading_is_the_only_one(
  span: Span,
  marks: Marks,
  margin: Margin,
  near: Int,
  real: Span,
) {
  require (real.start - span.start).abs() <= margin and (real.end - span.end).abs() <= margin

  claim if marks.clear_reading(span, margin, near) is some(clear) {
    readings(span, marks, margin).has(clear)
      and every reading in readings(span, marks, margin) { reading == clear }
  }

  claim if marks.clear_reading(span, margin, near) is some(clear) {
    clear.first == first_mark_from(marks, real.start)
      and clear.end == first_mark_from(marks, real.end)
  }
}

proof fn count_cuts(times: [Instant], instant: Int) {
  require times.is_sorted()

  claim every i, time in times {
    (time < instant) == (i < times.count(each => each < instant))
  }

  if times.size > 0 { count_cuts(times[..times.size - 1], instant) }
}

spec fn first_mark_from(marks: Marks, instant: Int) -> Int {
  marks.first + marks.times.count(time => time < instant)
}

// Whether a mark could be the first one from a boundary on, given the margin.
spec fn could_be_next(marks: Marks, boundary: Int, margin: Int, mark: Int) -> Bool {
  first_mark_from(marks, boundary - margin) <= mark <= first_mark_from(marks, boundary + margin + 1)
}

// Whether it's the only one that could be.
spec fn is_surely_next(marks: Marks, boundary: Int, margin: Int, mark: Int) -> Bool {
  first_mark_from(marks, boundary - margin) == mark
    and first_mark_from(marks, boundary + margin + 1) == mark
}

// Whether an outcome has what the rule says of a span that holds the marks `first..end`.
spec fn allows(outcome: Outcome, rule: Rule, first: Int, end: Int) -> Bool {
  if end == first + 1 { return outcome.options.has(first) }
  if end > first + 2 { return outcome.is_open }

  pick = if end == first { rule.if_missed } else { rule.if_twice }
  (earlier, later) = if end == first { (first - 1, first) } else { (first, first + 1) }
  match pick {
    some(:earlier) => outcome.options.has(earlier)
    some(:later) => outcome.options.has(later)
    none => outcome.is_open and outcome.options.has(earlier) and outcome.options.has(later)
  }
}
