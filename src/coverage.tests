import ./plain_coverage

const no_rule = Rule { if_twice: none, if_missed: none }
const earlier = Rule { if_twice: :earlier, if_missed: :earlier }
const later = Rule { if_twice: :later, if_missed: :later }

// Day n's stretch runs for 40 s from 100 × n.
fn decide(covering: Covering, rule: Rule, start: Int, end: Int, margin: Margin = 5) -> Outcome {
  windows = Windows(
    Marks { first: 0, times: [0, 100, 200, 300, 400] },
    Marks { first: 0, times: [40, 140, 240, 340, 440] },
  )

  windows.decide(rule, Span { start, end }, covering, margin).0
}

const either = Outcome { options: [1, 2], is_close: true }
const left_open = Outcome { options: [1, 2], is_open: true }

test "a day counts if its stretch is overlapped, or for all, if it's covered" {
  expect decide(each(:any, :most), no_rule, 130, 190).settled() == 1
  expect decide(:all, no_rule, 130, 250).settled() == 2
  expect decide(:any, no_rule, 130, 250) == left_open
  expect decide(:any, earlier, 130, 250).settled() == 1
  expect decide(:all, later, 90, 250).settled() == 2
}

test "if none counts, the choice is from the last stretch to begin before the lunar day" {
  expect decide(each(:any, :all, :most), no_rule, 150, 190) == left_open
  expect decide(:all, no_rule, 110, each(130, 190, 230)) == left_open
  expect decide(:all, earlier, 110, 230).settled() == 1
  expect decide(:all, later, 110, 130).settled() == 2
}

test "by most, if_twice only applies if both are wholly covered" {
  expect decide(:most, later, 110, 210).settled() == 1
  expect decide(:most, earlier, 130, 230).settled() == 2
  expect decide(:most, later, 90, 250).settled() == 2
  expect decide(:most, no_rule, 90, 250) == left_open
}

test "three days go to the committee, however little of one is covered" {
  expect decide(:most, earlier, 130, 310) == Outcome { options: [1, 2, 3], is_open: true }
}

test "uncovered times that differ by up to twice the margin are too close to call" {
  expect decide(:most, earlier, 120, each(210..=230)) == either
  expect decide(:most, earlier, 120, 209).settled() == 1
  expect decide(:most, earlier, 120, 231).settled() == 2
}

test "a tie is too close to call even with no margin" {
  expect decide(:most, each(no_rule, earlier, later), 120, 220, margin: 0) == either
  expect decide(:most, earlier, 100, 250, margin: 0) == either
  expect decide(:any, earlier, 140, 250, margin: 0) == either
  expect decide(:all, later, 90, 240, margin: 0) == either
}

type Seconds = Int where 1 <= it <= 9
type SmallMargin = Int where 0 <= it <= 3

// With times this small, every kind of tie is common.
test "the readings are the plain version's, in its order" (
  lengths: [Seconds; 4],
  pauses: [Seconds; 4],
  margin: SmallMargin,
) {
  var spans = List<Span>(), start = 0
  for day in 0..40 {
    spans.push(Span { start, end: start + lengths[day % 4] })
    start += lengths[day % 4] + pauses[day % 4]
  }

  windows = Windows(
    Marks { first: 0, times: spans.map(span => span.start) },
    Marks { first: 0, times: spans.map(span => span.end) },
  )

  for covering in [Covering.any, :all, :most] {
    for from in spans[5].start..spans[7].start {
      for to in from + 2 * margin + 1..from + 24 {
        span = Span { start: from, end: to }
        plain = plain_coverage.readings_by_every_error(span, spans, covering, margin)
        expect windows.readings(span, covering, margin) == plain
        expect plain_coverage.readings(span, spans, covering, margin) == plain
      }
    }
  }
}
