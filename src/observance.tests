const no_rule = Rule { if_twice: none, if_missed: none }
const earlier = Rule { if_twice: :earlier, if_missed: :earlier }
const later = Rule { if_twice: :later, if_missed: :later }

// Mark n is at 100 × n.
fn outcome_of(rule: Rule, start: Int, end: Int, margin: Margin = 5) -> Outcome {
  marks = Marks { first: -1, times: [-100, 0, 100, 200, 300, 400] }
  rule.decide(Span { start, end }, marks, margin)
}

test "a span that holds one mark needs no rule" {
  expect outcome_of(each(no_rule, earlier, later), 50, 150).settled() == 1
}

test "two marks or none go by the rule" {
  expect outcome_of(earlier, 90, 210).settled() == 1
  expect outcome_of(later, 90, 210).settled() == 2
  expect outcome_of(earlier, 110, 190).settled() == 1
  expect outcome_of(later, 110, 190).settled() == 2
}

test "what the rule doesn't cover is left open" {
  both = Outcome { options: [1, 2], is_open: true }
  expect outcome_of(Rule { ..later, if_twice: none }, 90, 210) == both
  expect outcome_of(Rule { ..later, if_missed: none }, 110, 190) == both
  expect outcome_of(earlier, 90, 310) == Outcome { options: [1, 2, 3], is_open: true }
  expect both.settled() is none
}

test "a boundary within the margin, on either side, gives both marks" {
  expect outcome_of(earlier, each(95..=105), 250) == Outcome { options: [1, 2], is_close: true }
  expect outcome_of(earlier, 94, 250).settled() == 1
  expect outcome_of(earlier, 106, 250).settled() == 2
}

test "a span's end within the margin, on either side, gives both marks" {
  expect outcome_of(later, 50, each(195..=205)) == Outcome { options: [1, 2], is_close: true }
  expect outcome_of(later, 50, 194).settled() == 1
  expect outcome_of(later, 50, 206).settled() == 2
}

test "a tie is too close to call even with no margin" {
  expect outcome_of(earlier, 100, 250, margin: 0) == Outcome { options: [1, 2], is_close: true }
}

test "a close boundary that changes nothing still settles" {
  expect outcome_of(later, 100, 250).settled() == 2
}

test "a close boundary may lead to a case that the rule doesn't cover" {
  expect outcome_of(no_rule, 100, 200) == Outcome { options: [1, 2], is_open: true, is_close: true }
}

test "a span whose ends are clear of the marks has its one reading found quickly" {
  marks = Marks { first: -3, times: List.filled_by(10, i => 100 * (i - 3)) }
  for start in -99..=100 {
    for end in start + 1..=start + 200 by 3 {
      span = Span { start, end }
      possible = readings(span, marks, 5)
      is_clear = marks.times.all(time => (time - start).abs() > 5 and (time - end).abs() > 5)
      expect marks.clear_reading(span, 5, 0) == if is_clear { possible[0] } else { none }
    }
  }
}

test "the marks around a span run from the last before its margin to the first after" {
  marks = Marks { first: -1, times: [-100, 0, 100, 200, 300, 400] }
  expect marks.around(Span { start: 106, end: 194 }, 5) == Marks { first: 1, times: [100, 200] }
  expect marks.around(Span { start: 105, end: 195 }, 5)
    == Marks { first: 0, times: [0, 100, 200, 300] }
}

test "a reading names the marks that it holds, or else the two that it lies between" {
  expect Reading { first: 4, end: 4 }.named_marks() == (3, 4)
  expect Reading { first: 4, end: 5 }.named_marks() == (4, 4)
  expect Reading { first: 4, end: 7 }.named_marks() == (4, 6)
}
