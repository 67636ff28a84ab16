// What the priest can rely on, for any rule, any lunar day and any windows.
part of coverage

// A lunar day as it was found, and what it's held against.
pub spec data Trial { windows: Windows, covering: Covering, start: Int, end: Int, margin: Int }

pub spec fn trial(windows: Windows, covering: Covering, span: Span, margin: Int) -> Trial {
  Trial { windows, covering, start: span.start, end: span.end, margin }
}

// A day that's beyond the marks has its time at 0. No reading depends on that.
spec fn time_on(marks: Marks, day: Int) -> Int { marks.times.get(day - marks.first) else 0 }

spec fn uncovered(windows: Windows, day: Int, start: Int, end: Int) -> Int {
  (from, to) = (time_on(windows.starts, day), time_on(windows.ends, day))
  to - from - max(min(end, to) - max(start, from), 0)
}

// Whether a mark is the first from an instant on, counting a tie to the second either way.
spec fn is_next(marks: Marks, instant: Int, mark: Int) -> Bool {
  first_mark_from(marks, instant) <= mark <= first_mark_from(marks, instant + 1)
}

// Whether the days that count could be these, if the lunar day is really from `start` to `end`.
spec fn are_counted(
  windows: Windows,
  covering: Covering,
  start: Int,
  end: Int,
  days: Reading,
) -> Bool {
  for_start = if covering is :all { windows.starts } else { windows.ends }
  for_end = if covering is :all { windows.ends } else { windows.starts }
  is_next(for_start, start, days.first)
    and max(days.first, first_mark_from(for_end, end)) <= days.end
    and days.end <= max(days.first, first_mark_from(for_end, end + 1))
}

// Whether `first` and the next day could compare in this way. A tie goes to either, unless the
// other is wholly covered with time to spare.
spec fn is_weighed(windows: Windows, start: Int, end: Int, first: Int, misses_less: Pick?) -> Bool {
  (earlier, later) =
    (uncovered(windows, first, start, end), uncovered(windows, first + 1, start, end))
  match misses_less {
    some(:earlier) => earlier <= later and end <= time_on(windows.ends, first + 1)
    some(:later) => later <= earlier and start >= time_on(windows.starts, first)
    none => earlier == 0 and later == 0
  }
}

// Whether things could stand so, if the lunar day is really from `start` to `end`.
spec fn is_reading_at(
  windows: Windows,
  covering: Covering,
  start: Int,
  end: Int,
  reading: Coverage,
) -> Bool {
  are_counted(windows, covering, start, end, reading.days)
    and if covering is :most and reading.days.end == reading.days.first + 2 {
      is_weighed(windows, start, end, reading.days.first, reading.misses_less)
    } else {
      reading.misses_less is none
    }
}

// Each end of the lunar day may be off by the margin, independently.
pub spec fn is_possible(trial: Trial, reading: Coverage) -> Bool {
  opaque

  any start in trial.start - trial.margin..=trial.start + trial.margin {
    any end in trial.end - trial.margin..=trial.end + trial.margin {
      is_reading_at(trial.windows, trial.covering, start, end, reading)
    }
  }
}

// The first and last days that the rules offer. They differ if the committee has to choose.
pub spec fn answer(rule: Rule, reading: Coverage) -> (Int, Int) {
  Reading { first, end } = reading.days
  match reading.misses_less {
    some(:earlier) if end == first + 2 => (first, first)
    some(:later) if end == first + 2 => (first + 1, first + 1)
    else => observance.answer(rule, first, end)
  }
}

pub spec fn could_choose(rule: Rule, trial: Trial, day: Int) -> Bool {
  any reading: Coverage {
    is_possible(trial, reading) and answer(rule, reading).0 <= day <= answer(rule, reading).1
  }
}

pub spec fn could_be_open(rule: Rule, trial: Trial) -> Bool {
  any reading: Coverage {
    is_possible(trial, reading) and answer(rule, reading).0 != answer(rule, reading).1
  }
}

pub spec fn could_change(rule: Rule, trial: Trial) -> Bool {
  any one: Coverage, other: Coverage {
    is_possible(trial, one)
      and is_possible(trial, other)
      and answer(rule, one) != answer(rule, other)
  }
}

// Whether an outcome has just the days that are possible, and just the flags that are due.
pub spec fn is_outcome(outcome: Outcome, rule: Rule, trial: Trial) -> Bool {
  (every day: Int { outcome.options.has(day) == could_choose(rule, trial, day) })
    and has_no_repeats(outcome.options)
    and outcome.is_open == could_be_open(rule, trial)
    and outcome.is_close == could_change(rule, trial)
}

// Whether a date counts, in the temple's words, if the lunar day is really this span.
spec fn counts(windows: Windows, covering: Covering, real: Span, day: Int) -> Bool {
  (from, to) = (time_on(windows.starts, day), time_on(windows.ends, day))
  0 <= day - windows.starts.first < windows.starts.times.size
    and if covering is :all {
      real.start <= from and to <= real.end
    } else {
      real.start < to and from < real.end
    }
}

// The reading of a lunar day that's known exactly, with any tie in the seconds uncovered going to
// the earlier day.
spec fn exact_reading(windows: Windows, covering: Covering, real: Span) -> Coverage {
  Windows { starts, ends } = windows
  first = if covering is :all {
    first_mark_from(starts, real.start)
  } else {
    first_mark_from(ends, real.start + 1)
  }

  next = if covering is :all {
    first_mark_from(ends, real.end + 1)
  } else {
    first_mark_from(starts, real.end)
  }

  days = Reading { first, end: max(first, next) }
  earlier = uncovered(windows, first, real.start, real.end)
  later = uncovered(windows, first + 1, real.start, real.end)
  if covering is not :most or next != first + 2 or (earlier == 0 and later == 0) {
    return Coverage { days }
  }

  Coverage { days, misses_less: if earlier <= later { Pick.earlier } else { :later } }
}

// Wherever the boundaries really are within the margin, one of the readings has just the dates that
// count there. If none does, it's just after the last date whose stretch begins before the lunar
// day.
pub proof fn no_real_reading_is_hidden(
  windows: Windows,
  covering: Covering,
  span: Span,
  margin: Margin,
  real: Span,
) {
  require (real.start - span.start).abs() <= margin and (real.end - span.end).abs() <= margin

  spec reading = exact_reading(windows, covering, real)
  claim is_possible(trial(windows, covering, span, margin), reading)
  claim every day: Int {
    counts(windows, covering, real, day) == (reading.days.first <= day < reading.days.end)
  }

  claim if reading.days.first == reading.days.end {
    every i, time in windows.starts.times {
      // One with no length is a gap, so no rule is applied to it.
      if time < windows.ends.times[i] {
        (time < real.start) == (windows.starts.first + i < reading.days.first)
      }
    }
  }

  Windows { starts, ends } = windows
  count_cuts(starts.times, real.start)
  count_cuts(starts.times, real.end)
  count_cuts(ends.times, real.start + 1)
  count_cuts(ends.times, real.end + 1)
  prove are_counted(windows, covering, real.start, real.end, reading.days)
}

// The harm to avoid is a confident date that doesn't count although another does, or by `most`, one
// that misses more of its stretch than another.
pub proof fn no_date_is_better_than_a_settled_one(
  rule: Rule,
  windows: Windows,
  covering: Covering,
  span: Span,
  margin: Margin,
  real: Span,
  day: Int,
  other: Int,
) {
  require (real.start - span.start).abs() <= margin and (real.end - span.end).abs() <= margin
  require counts(windows, covering, real, other)

  claim if windows.decide(rule, span, covering, margin).0.settled() == day {
    counts(windows, covering, real, day)
      and if covering is :most {
        uncovered(windows, day, real.start, real.end)
          <= uncovered(windows, other, real.start, real.end)
      }
  }

  no_real_reading_is_hidden(windows, covering, span, margin, real)
  reading = exact_reading(windows, covering, real)
  prove could_choose(rule, trial(windows, covering, span, margin), answer(rule, reading).0)
}

// And the other way round: in any reading, a date only counts, or doesn't, as it really does or
// would if a tie to the second went the other way.
pub proof fn no_reading_is_made_up(
  windows: Windows,
  covering: Covering,
  real: Span,
  reading: Coverage,
  day: Int,
) {
  spec (from, to) = (time_on(windows.starts, day), time_on(windows.ends, day))

  require is_reading_at(windows, covering, real.start, real.end, reading)
  require real.start != from and real.start != to and real.end != from and real.end != to

  claim counts(windows, covering, real, day) == (reading.days.first <= day < reading.days.end)

  Windows { starts, ends } = windows
  count_cuts(starts.times, real.start)
  count_cuts(starts.times, real.start + 1)
  count_cuts(starts.times, real.end)
  count_cuts(starts.times, real.end + 1)
  count_cuts(ends.times, real.start)
  count_cuts(ends.times, real.start + 1)
  count_cuts(ends.times, real.end)
  count_cuts(ends.times, real.end + 1)
}

pub proof fn a_choice_is_beside_its_span(rule: Rule, trial: Trial, day: Int) {
  require trial.margin >= 0 and trial.start <= trial.end

  claim if could_choose(rule, trial, day) {
    first_mark_from(trial.windows.ends, trial.start - trial.margin) - 1
      <= day
      <= first_mark_from(trial.windows.starts, trial.end + trial.margin + 1)
  }

  Trial { windows, covering: _, start, end, margin } = trial
  more_have_started_than_ended(windows, start - margin)
  prove every reading: Coverage {
    if is_possible(trial, reading) { is_in_reach(trial, reading) }
  } by {
    possible_is_in_reach(trial, reading)
  }
}

proof fn more_have_started_than_ended(windows: Windows, instant: Int) {
  claim first_mark_from(windows.ends, instant) <= first_mark_from(windows.starts, instant)
}

// What `is_possible` comes to, with no search for the real boundaries.
spec fn is_in_reach(trial: Trial, reading: Coverage) -> Bool {
  Trial { windows, covering, start, end, margin } = trial
  for_start = if covering is :all { windows.starts } else { windows.ends }
  for_end = if covering is :all { windows.ends } else { windows.starts }
  first = reading.days.first
  first_mark_from(for_start, start - margin)
      <= first
      <= first_mark_from(for_start, start + margin + 1)
    and max(first, first_mark_from(for_end, end - margin)) <= reading.days.end
    and reading.days.end <= max(first, first_mark_from(for_end, end + margin + 1))
    and if covering is :most and reading.days.end == first + 2 {
      could_weigh(windows, start, end, margin, first, reading.misses_less)
    } else {
      reading.misses_less is none
    }
}

spec fn could_weigh(
  windows: Windows,
  start: Int,
  end: Int,
  margin: Int,
  first: Int,
  misses_less: Pick?,
) -> Bool {
  (opens, closes) = (time_on(windows.starts, first), time_on(windows.ends, first + 1))
  match misses_less {
    some(:earlier) => max(start - margin - opens, 0)
      <= closes - max(end - margin, time_on(windows.starts, first + 1))
    some(:later) =>
      max(closes - end - margin, 0) <= min(start + margin, time_on(windows.ends, first)) - opens
    none => start - margin <= opens and closes <= end + margin
  }
}

proof fn possible_is_in_reach(trial: Trial, reading: Coverage) {
  require trial.margin >= 0

  claim is_possible(trial, reading) == is_in_reach(trial, reading)

  prove every start in trial.start - trial.margin..=trial.start + trial.margin {
    every end in trial.end - trial.margin..=trial.end + trial.margin {
      if is_reading_at(trial.windows, trial.covering, start, end, reading) {
        is_in_reach(trial, reading)
      }
    }
  } by {
    a_real_reading_is_in_reach(trial, start, end, reading)
  }

  if is_in_reach(trial, reading) { a_reading_in_reach_is_possible(trial, reading) }
}

proof fn a_real_reading_is_in_reach(trial: Trial, start: Int, end: Int, reading: Coverage) {
  require (start - trial.start).abs() <= trial.margin and (end - trial.end).abs() <= trial.margin
  require is_reading_at(trial.windows, trial.covering, start, end, reading)

  claim is_in_reach(trial, reading)

  Windows { starts, ends } = trial.windows
  for_start = if trial.covering is :all { starts } else { ends }
  for_end = if trial.covering is :all { ends } else { starts }

  // Each real end is between the two that the margin allows, and so is its next mark.
  next_marks_are_in_order(for_start, trial.start - trial.margin, start)
  next_marks_are_in_order(for_start, start + 1, trial.start + trial.margin + 1)
  next_marks_are_in_order(for_end, trial.end - trial.margin, end)
  next_marks_are_in_order(for_end, end + 1, trial.end + trial.margin + 1)
  if trial.covering is :most and reading.days.end == reading.days.first + 2 {
    two_days_miss_only_their_outer_ends(trial.windows, start, end, reading.days.first)
  }
}

// The earlier day does best if the lunar day is as early as it can be with the same days counting,
// and the later if it's as late. Both do best if it's as long.
proof fn a_reading_in_reach_is_possible(trial: Trial, reading: Coverage) {
  require trial.margin >= 0 and is_in_reach(trial, reading)

  claim is_possible(trial, reading)

  Trial { windows, covering, start: found_start, end: found_end, margin } = trial
  for_start = if covering is :all { windows.starts } else { windows.ends }
  for_end = if covering is :all { windows.ends } else { windows.starts }
  (first, next) =
    (reading.days.first, min(reading.days.end, first_mark_from(for_end, found_end + margin + 1)))
  starts = places_before(for_start, found_start - margin, found_start + margin, first)
  ends = places_before(for_end, found_end - margin, found_end + margin, next)
  places_are_before(for_start, found_start - margin, found_start + margin, first)
  places_are_before(for_end, found_end - margin, found_end + margin, next)
  start = if reading.misses_less == :later { starts.1 } else { starts.0 }
  end = if reading.misses_less == :earlier { ends.0 } else { ends.1 }
  prove are_counted(windows, covering, start, end, reading.days)
}

// The first and last instants from `low` to `high` that have this as their next mark.
spec fn places_before(marks: Marks, low: Int, high: Int, mark: Int) -> (Int, Int) {
  (
    if mark > marks.first { max(low, time_on(marks, mark - 1)) } else { low },
    if mark < marks.first + marks.times.size { min(high, time_on(marks, mark)) } else { high },
  )
}

proof fn places_are_before(marks: Marks, low: Int, high: Int, mark: Int) {
  require low <= high and first_mark_from(marks, low) <= mark <= first_mark_from(marks, high + 1)

  spec earliest = places_before(marks, low, high, mark).0
  spec latest = places_before(marks, low, high, mark).1
  claim low <= earliest <= latest <= high
  claim is_next(marks, earliest, mark) and is_next(marks, latest, mark)

  // The marks are in order, so each end of the range cuts them in two.
  count_cuts(marks.times, low)
  count_cuts(marks.times, high + 1)

  // Both lie between this mark and the one before it.
  next_is_between(marks, earliest, mark)
  next_is_between(marks, latest, mark)
}

proof fn next_is_between(marks: Marks, instant: Int, mark: Int) {
  spec end = marks.first + marks.times.size
  claim is_next(marks, instant, mark)
    == (marks.first <= mark <= end
      and (mark == marks.first or time_on(marks, mark - 1) <= instant)
      and (mark == end or instant <= time_on(marks, mark)))

  count_cuts(marks.times, instant)
  count_cuts(marks.times, instant + 1)
}

proof fn next_marks_are_in_order(marks: Marks, earlier: Int, later: Int) {
  require earlier <= later

  claim first_mark_from(marks, earlier) <= first_mark_from(marks, later)
}

proof fn two_days_miss_only_their_outer_ends(windows: Windows, start: Int, end: Int, first: Int) {
  require is_next(windows.ends, start, first)
  require first_mark_from(windows.starts, end)
    <= first + 2
    <= first_mark_from(windows.starts, end + 1)

  spec (opens, closes) = (time_on(windows.starts, first), time_on(windows.ends, first + 1))
  claim start <= time_on(windows.ends, first) and time_on(windows.starts, first + 1) <= end
  claim opens <= time_on(windows.ends, first) and time_on(windows.starts, first + 1) <= closes
  claim if first > windows.starts.first { time_on(windows.ends, first - 1) < opens }
  claim if first + 2 < windows.starts.first + windows.starts.times.size {
    closes < time_on(windows.starts, first + 2)
  }

  claim uncovered(windows, first, start, end) == max(start - opens, 0)
  claim uncovered(windows, first + 1, start, end) == max(closes - end, 0)

  // The lunar day starts by the end of the earlier stretch, and lasts until the later one starts.
  next_is_between(windows.ends, start, first)
  next_is_between(windows.starts, end, first + 2)
}
