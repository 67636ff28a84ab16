// Applies a committee's rule to a lunar day and a stretch of each date, such as its pradosha.
part coverage_claims

import json { Json }
import ./observance {
  Margin, Marks, Outcome, Pick, Reading, Rule, Ruling, count_cuts, first_mark_from, has_no_repeats,
}
import ./series { Instant }
import ./timeline { Span }

// How much of a date's stretch the lunar day has to cover.
pub type Covering = any | all | most
pub Covering is Json

// A window is one day's start and end of a stretch or a time of day. These have one for each day,
// and have to reach past both ends of a lunar day and its margin.
pub type Windows { pub readonly starts: Frozen<Marks>, pub readonly ends: Frozen<Marks> }
  claim are_in_order(@starts, @ends)

fn are_in_order(starts: Marks, ends: Marks) -> Bool {
  starts.first == ends.first
    and starts.times.size == ends.times.size
    and (every i in 0..starts.times.size { starts.times[i] <= ends.times[i] })
    and every i in 1..starts.times.size { ends.times[i - 1] < starts.times[i] }
}

pub fn Windows.new(take starts: Marks, take ends: Marks) -> Windows {
  require are_in_order(starts, ends)

  Windows { starts: Frozen.of(starts), ends: Frozen.of(ends) }
}

// A time of day ends as it starts. So its marks serve as both, with no copy and no second check.
pub fn Windows.of_instants(take marks: Marks) -> Windows {
  claim result.starts == result.ends

  instants = Frozen.of(marks)
  Windows { starts: instants, ends: instants }
}

// One way that things may stand: the days that count, and by `most`, which of two has less of its
// stretch uncovered. That's none if both are wholly covered.
pub data Coverage { days: Reading, misses_less: Pick? = none }

pub fn Windows.start_on(self, day: Int) -> Instant { @starts.times[day - @starts.first] }
pub fn Windows.end_on(self, day: Int) -> Instant { @ends.times[day - @ends.first] }

// Returns how many seconds of a day's stretch a span covers.
pub fn Windows.covered(self, day: Int, span: Span) -> Int {
  max(min(span.end, @end_on(day)) - max(span.start, @start_on(day)), 0)
}

// Returns each reading that's possible if either boundary is off by up to the margin, earliest
// first. A tie to the second could go either way, even with no margin.
pub fn Windows.readings(self, span: Span, covering: Covering, margin: Margin) -> List<Coverage> {
  spec asked = trial(self, covering, span, margin)
  claim every reading: Coverage { result.has(reading) == is_possible(asked, reading) }

  // To be covered, a stretch has to start after the lunar day does, and end before it does. To be
  // overlapped, it only has to end after the lunar day starts, and start before it ends.
  for_start = if covering is :all { @starts } else { @ends }
  for_end = if covering is :all { @ends } else { @starts }
  (low_first, high_first) =
    (for_start.next_from(span.start - margin), for_start.next_from(span.start + margin + 1))
  (low_end, high_end) =
    (for_end.next_from(span.end - margin), for_end.next_from(span.end + margin + 1))

  var found = List<Coverage>()
  for first in low_first..high_first + 1 {
    // A lunar day that's inside one stretch covers none.
    for end in max(first, low_end)..max(first, high_end) + 1 {
      invariant every reading: Coverage {
        found.has(reading)
          == (is_in_reach(asked, reading)
            and (reading.days.first < first
              or (reading.days.first == first and reading.days.end < end)))
      }

      if covering is :most and end == first + 2 {
        found.append(@weighings(span, margin, first))
      } else {
        found.push(Coverage { days: Reading { first, end } })
      }
    }
  }

  prove every reading: Coverage { is_possible(asked, reading) == is_in_reach(asked, reading) } by {
    possible_is_in_reach(asked, reading)
  }

  found
}

// Returns each way that `first` and the next day could compare, while both of them count.
fn Windows.weighings(self, span: Span, margin: Margin, first: Int) -> List<Coverage> {
  claim every reading: Coverage {
    result.has(reading)
      == (reading.days.first == first
        and reading.days.end == first + 2
        and could_weigh(self, span.start, span.end, margin, first, reading.misses_less))
  }

  // How long after the earlier stretch the lunar day could start, and how long before the later one
  // it could end. Those are the seconds uncovered, unless they're negative.
  least_late = span.start - margin - @start_on(first)
  most_late = min(span.start + margin, @end_on(first)) - @start_on(first)
  least_early = @end_on(first + 1) - (span.end + margin)
  most_early = @end_on(first + 1) - max(span.end - margin, @start_on(first + 1))

  days = Reading { first, end: first + 2 }
  var found = List<Coverage>()
  if max(least_late, 0) <= most_early { found.push(Coverage { days, misses_less: :earlier }) }
  if least_late <= 0 and least_early <= 0 { found.push(Coverage { days }) }
  if max(least_early, 0) <= most_late { found.push(Coverage { days, misses_less: :later }) }
  found
}

// The day that misses less wins, whatever `if_twice` says.
pub fn Coverage.ruling(self, rule: Rule) -> Ruling {
  claim if @days.first <= @days.end {
    (earliest, latest) = answer(rule, self)
    match result {
      :chosen(day) => earliest == day and day == latest
      :open(from, to) => from == earliest and to == latest and from < to
    }
  }

  Rule { ..rule, if_twice: @misses_less else rule.if_twice }.apply(@days)
}

// Returns what a rule comes to, and the readings that it comes from.
pub fn Windows.decide(
  self,
  rule: Rule,
  span: Span,
  covering: Covering,
  margin: Margin,
) -> (Outcome, List<Coverage>) {
  claim is_outcome(result.0, rule, trial(self, covering, span, margin))

  possible = @readings(span, covering, margin)
  (outcome_of(rule, possible), possible)
}

fn outcome_of(rule: Rule, possible: [Coverage]) -> Outcome {
  proved require every reading in possible { reading.days.first <= reading.days.end }

  claim every day: Int {
    result.options.has(day) == any r in possible { answer(rule, r).0 <= day <= answer(rule, r).1 }
  }

  claim result.is_open == any r in possible { answer(rule, r).0 != answer(rule, r).1 }
  claim result.is_close == any r in possible { answer(rule, r) != answer(rule, possible[0]) }
  claim has_no_repeats(result.options)

  var outcome = Outcome {}
  for at, reading in possible {
    invariant every day: Int {
      outcome.options.has(day)
        == any r in possible[..at] { answer(rule, r).0 <= day <= answer(rule, r).1 }
    }

    outcome.allow(reading.ruling(rule))
  }

  outcome.is_close = possible.any(reading => reading.ruling(rule) != possible[0].ruling(rule))
  outcome
}
