// What an occurrence of a festival should come to, given an almanac's boundaries and times of day.
// This is the rule in full, with no shortcut. An occurrence goes by the number of its solar month,
// or of its lunation if the festival is kept every month.
part of planner

// A boundary that's beyond the timeline counts as the nearest one that it has.
spec fn boundary(timeline: Timeline, number: Int) -> Int {
  timeline.boundaries[min(max(number - timeline.first, 0), timeline.boundaries.size - 1)]
}

// Shukla 1 is a lunation's first lunar day, and krishna 15 is its last.
spec fn lunar_day_in(festival: Festival, lunation: Int) -> Int {
  30 * lunation + festival.tithi + if festival.paksha is :krishna { 14 } else { -1 }
}

spec fn day_margin(almanac: Almanac) -> Int { almanac.temple.file.tithi_margin_seconds }

spec fn timetable_for(almanac: Almanac, festival: Festival) -> Timetable {
  almanac.timetable_or_empty(festival.timing())
}

spec fn day_leeway(almanac: Almanac, festival: Festival, lunation: Int, at: Checkpoint) -> Leeway {
  number = lunar_day_in(festival, lunation)
  (start, end) = (boundary(almanac.tithis, number), boundary(almanac.tithis, number + 1))
  observance.leeway(almanac.days.at(at).marks(), start, end, day_margin(almanac))
}

spec fn stretch_trial(
  almanac: Almanac,
  festival: Festival,
  lunation: Int,
  name: Str,
  covering: Covering,
) -> Trial {
  number = lunar_day_in(festival, lunation)
  Trial {
    windows: almanac.timetable_or_empty(:during(name, covering)).windows,
    covering,
    start: boundary(almanac.tithis, number),
    end: boundary(almanac.tithis, number + 1),
    margin: day_margin(almanac),
  }
}

spec fn rule_for_day(festival: Festival) -> Rule {
  Rule { if_twice: festival.if_twice, if_missed: festival.if_missed }
}

spec fn lacks_time(almanac: Almanac, festival: Festival, lunation: Int) -> Bool {
  number = lunar_day_in(festival, lunation)
  (start, end) = (boundary(almanac.tithis, number), boundary(almanac.tithis, number + 1))
  timetable_for(almanac, festival).has_gap_beside(start, end, day_margin(almanac))
}

spec fn rules_could_give(almanac: Almanac, festival: Festival, lunation: Int, day: Int) -> Bool {
  opaque

  if lacks_time(almanac, festival, lunation) {
    number = lunar_day_in(festival, lunation)
    (start, end) = (boundary(almanac.tithis, number), boundary(almanac.tithis, number + 1))
    midnight = almanac.first_midnight + (day - almanac.share.first) * 86_400
    return (start < midnight + 86_400 and midnight <= end)
      or timetable_for(almanac, festival).could_meet(start, end, day_margin(almanac), day)
  }

  rule = rule_for_day(festival)
  match festival.timing() {
    :at(at) => could_choose(rule, day_leeway(almanac, festival, lunation, at), day)
    :during(name, covering) =>
      coverage.could_choose(rule, stretch_trial(almanac, festival, lunation, name, covering), day)
  }
}

// How many days a festival is kept after the date that its rules give.
spec fn days_later(festival: Festival) -> Int {
  if festival.days_after is some(some(days)) { days } else { 0 }
}

spec fn could_fall_on(almanac: Almanac, festival: Festival, lunation: Int, day: Int) -> Bool {
  opaque

  rules_could_give(almanac, festival, lunation, day - days_later(festival))
}

spec fn is_day_open(almanac: Almanac, festival: Festival, lunation: Int) -> Bool {
  opaque

  rule = rule_for_day(festival)
  lacks_time(almanac, festival, lunation) or match festival.timing() {
    :at(at) => could_be_open(rule, day_leeway(almanac, festival, lunation, at))
    :during(name, covering) =>
      coverage.could_be_open(rule, stretch_trial(almanac, festival, lunation, name, covering))
  }
}

spec fn is_day_close(almanac: Almanac, festival: Festival, lunation: Int) -> Bool {
  opaque

  rule = rule_for_day(festival)
  not lacks_time(almanac, festival, lunation) and match festival.timing() {
    :at(at) => could_change(rule, day_leeway(almanac, festival, lunation, at))
    :during(name, covering) =>
      coverage.could_change(rule, stretch_trial(almanac, festival, lunation, name, covering))
  }
}

// Whether an outcome has just the dates and the flags that a festival gets in one lunation.
spec fn is_day_outcome(
  outcome: Outcome,
  almanac: Almanac,
  festival: Festival,
  lunation: Int,
) -> Bool {
  (every day: Int {
    outcome.options.has(day) == could_fall_on(almanac, festival, lunation, day)
  })
    and outcome.is_open == is_day_open(almanac, festival, lunation)
    and outcome.is_close == is_day_close(almanac, festival, lunation)
}

// Whether it gets one date there, and no flag.
spec fn is_settled_in(almanac: Almanac, festival: Festival, lunation: Int, day: Int) -> Bool {
  (every other: Int {
    could_fall_on(almanac, festival, lunation, other) == (other == day)
  })
    and not is_day_open(almanac, festival, lunation)
    and not is_day_close(almanac, festival, lunation)
}

// How many lunations a festival is before the new moon that names its month. By purnimanta, a month
// begins with its dark fortnight.
spec fn lunations_early(almanac: Almanac, festival: Festival) -> Int {
  Int(almanac.temple.file.months is :purnimanta and festival.paksha is :krishna)
}

spec fn month_leeway(almanac: Almanac, solar_month: Int) -> Leeway {
  observance.leeway(
    almanac.new_moons,
    boundary(almanac.solar_months, solar_month),
    boundary(almanac.solar_months, solar_month + 1),
    almanac.temple.month_margin(),
  )
}

spec fn rule_for_month(almanac: Almanac, festival: Festival) -> Rule {
  if_twice: Pick? = match (festival.if_leap_month, lunations_early(almanac, festival) == 1) {
    (some(:leap), false) | (some(:regular), true) => :earlier
    (some(:regular), false) | (some(:leap), true) => :later
    (none, _) => none
  }

  Rule { if_twice, if_missed: festival.if_lost_month }
}

spec fn is_month_outcome(
  outcome: Outcome,
  almanac: Almanac,
  festival: Festival,
  number: Int,
) -> Bool {
  observance.is_outcome(outcome, rule_for_month(almanac, festival), month_leeway(almanac, number))
}

spec fn is_sole_new_moon(almanac: Almanac, solar_month: Int, new_moon: Int) -> Bool {
  opaque

  room = month_leeway(almanac, solar_month)
  room.low_first == new_moon == room.high_first and room.low_end == new_moon + 1 == room.high_end
}

spec fn could_be_in(almanac: Almanac, festival: Festival, number: Int, lunation: Int) -> Bool {
  opaque

  if festival.month is none { return lunation == number }
  new_moon = lunation + lunations_early(almanac, festival)
  could_choose(rule_for_month(almanac, festival), month_leeway(almanac, number), new_moon)
}

spec fn is_month_open(almanac: Almanac, festival: Festival, number: Int) -> Bool {
  opaque

  festival.month is not none
    and could_be_open(rule_for_month(almanac, festival), month_leeway(almanac, number))
}

spec fn is_month_close(almanac: Almanac, festival: Festival, number: Int) -> Bool {
  opaque

  festival.month is not none
    and could_change(rule_for_month(almanac, festival), month_leeway(almanac, number))
}

// Whether an occurrence has one possible lunation, and its month has no flag.
spec fn is_surely_in(almanac: Almanac, festival: Festival, number: Int, lunation: Int) -> Bool {
  (every other: Int {
    could_be_in(almanac, festival, number, other) == (other == lunation)
  })
    and not is_month_open(almanac, festival, number)
    and not is_month_close(almanac, festival, number)
}

spec fn could_be_kept_on(almanac: Almanac, festival: Festival, number: Int, day: Int) -> Bool {
  opaque

  any lunation: Int {
    could_be_in(almanac, festival, number, lunation)
      and could_fall_on(almanac, festival, lunation, day)
  }
}

spec fn is_left_open(almanac: Almanac, festival: Festival, number: Int) -> Bool {
  opaque

  is_month_open(almanac, festival, number) or any lunation: Int {
    could_be_in(almanac, festival, number, lunation) and is_day_open(almanac, festival, lunation)
  }
}

spec fn is_too_close(almanac: Almanac, festival: Festival, number: Int) -> Bool {
  opaque

  is_month_close(almanac, festival, number) or any lunation: Int {
    could_be_in(almanac, festival, number, lunation) and is_day_close(almanac, festival, lunation)
  }
}

// Whether an outcome has just the dates and the flags of an occurrence, and no date twice.
spec fn is_full_outcome(
  outcome: Outcome,
  almanac: Almanac,
  festival: Festival,
  number: Int,
) -> Bool {
  (every day: Int {
    outcome.options.has(day) == could_be_kept_on(almanac, festival, number, day)
  })
    and has_no_repeats(outcome.options)
    and outcome.is_open == is_left_open(almanac, festival, number)
    and outcome.is_close == is_too_close(almanac, festival, number)
}

// Chaitra is named by solar month -1, which is Mina, and by every twelfth from that.
spec fn names_its_month(festival: Festival, number: Int) -> Bool {
  if festival.month is some(month) { (number + 1).floor_mod(12) == Int(month) } else { true }
}

// Whether the almanac's batch is the one to print an occurrence.
spec fn is_due(almanac: Almanac, festival: Festival, number: Int) -> Bool {
  opaque

  share = almanac.share
  names_its_month(festival, number)
    and (any day in share.first..share.end { could_be_kept_on(almanac, festival, number, day) })
    and not any day in share.run_start..share.first {
      could_be_kept_on(almanac, festival, number, day)
    }
}

// Whether an entry has just an occurrence's dates and flags, and `first_day` is the first of those.
spec fn is_entry_for(
  entry: Entry,
  first_day: Int,
  almanac: Almanac,
  festival: Festival,
  number: Int,
) -> Bool {
  opaque

  match entry {
    :simple(simple) => first_day == simple.day
      and (every day: Int {
        could_be_kept_on(almanac, festival, number, day) == (day == simple.day)
      })
      and not is_left_open(almanac, festival, number)
      and not is_too_close(almanac, festival, number)
    :involved(proposal) => proposal.outcome.options.has(first_day)
      and (every day in proposal.outcome.options { first_day <= day })
      and is_full_outcome(proposal.outcome, almanac, festival, number)
  }
}

spec fn position_of(entry: Entry) -> Int {
  match entry {
    :simple(simple) => simple.festival
    :involved(proposal) => proposal.festival
  }
}

spec fn Plan.has_right_entries(self, almanac: Almanac) -> Bool {
  festivals = almanac.temple.file.festivals
  @entries.size == @occurrences.size
    and @first_days.size == @occurrences.size
    and every i, occurrence in @occurrences {
      0 <= occurrence.festival < festivals.size
        and position_of(@entries[i]) == occurrence.festival
        and is_entry_for(
          @entries[i],
          @first_days[i],
          almanac,
          festivals[occurrence.festival],
          occurrence.number,
        )
    }
}

spec fn precedes(occurrence: Occurrence, festival: Int, number: Int) -> Bool {
  occurrence.festival < festival or (occurrence.festival == festival and occurrence.number < number)
}

// They go by the temple's file and then by time, so none is there twice.
spec fn is_in_order(occurrences: [Occurrence]) -> Bool {
  every j, later in occurrences {
    every i in 0..j { precedes(occurrences[i], later.festival, later.number) }
  }
}

// The harm would be to keep a festival in a leap month that the committee ruled out, or the other
// way round. A leap month is a lunation in which the sun enters no sign.
pub proof fn a_doubled_month_goes_by_its_rule(
  almanac: Almanac,
  festival: Festival,
  solar_month: Int,
  first: Int,
  lunation: Int,
) {
  require festival.month is not none and festival.if_leap_month is not none
  require month_leeway(almanac, solar_month)
    == Leeway { low_first: first, high_first: first, low_end: first + 2, high_end: first + 2 }
  require could_be_in(almanac, festival, solar_month, lunation)

  // Lunation `first` runs from one of the solar month's new moons to the other.
  claim (lunation == first) == (festival.if_leap_month == :leap)
  claim first - 1 <= lunation <= first + 1
}

// Another harm would be a date that's a month out, with no flag. A new moon is a lunar day's
// boundary, so it may be off by as much as any other. Wherever the new moons really are, each month
// that the rule offers there is among the festival's.
pub proof fn no_month_is_hidden_by_a_new_moon_that_is_off(
  almanac: Almanac,
  festival: Festival,
  solar_month: Int,
  real: Marks,
  new_moon: Int,
) {
  spec (found, margin) = (almanac.new_moons, almanac.temple.file.tithi_margin_seconds)
  spec start = boundary(almanac.solar_months, solar_month)
  spec end = boundary(almanac.solar_months, solar_month + 1)
  spec rule = rule_for_month(almanac, festival)

  require festival.month is not none
  require real.first == found.first and real.times.size == found.times.size
  require every i, time in real.times { (time - found.times[i]).abs() <= margin }
  require offers(rule, first_mark_from(real, start), first_mark_from(real, end), new_moon)

  claim could_be_in(almanac, festival, solar_month, new_moon - lunations_early(almanac, festival))

  // At both ends of the solar month, moving the new moons is like moving the sankranti.
  observance.moving_marks_is_like_moving_an_instant(found.times, real.times, margin, start)
  observance.moving_marks_is_like_moving_an_instant(found.times, real.times, margin, end)
  boundaries_are_in_order(almanac.solar_months, solar_month, solar_month + 1)
  room = month_leeway(almanac, solar_month)
  prove room.low_first <= first_mark_from(real, start) <= room.high_first
  prove room.low_end <= first_mark_from(real, end) <= room.high_end
  prove first_mark_from(real, start) <= first_mark_from(real, end)
  prove could_choose(rule, room, new_moon)
}

// Near the poles, the harm would be to have the committee choose among dates that leave out the
// right one. Wherever the lunar day really is within the margin, it's offered each date whose time
// of day it holds there, or of whose stretch it covers anything.
pub proof fn a_missing_time_hides_no_date_that_fits(
  almanac: Almanac,
  festival: Festival,
  number: Int,
  lunation: Int,
  real: Span,
  day: Int,
) {
  spec lunar_day = lunar_day_in(festival, lunation)
  spec margin = almanac.temple.file.tithi_margin_seconds

  require could_be_in(almanac, festival, number, lunation)
    and lacks_time(almanac, festival, lunation)
  require (real.start - boundary(almanac.tithis, lunar_day)).abs() <= margin
  require (real.end - boundary(almanac.tithis, lunar_day + 1)).abs() <= margin
  require match festival.timing() {
    :at(at) => almanac.days.at(at).on(day) is some(time) and real.start <= time < real.end
    :during(_, _) => not timetable_for(almanac, festival).gaps.has(day)
      and timetable_for(almanac, festival).windows.covered(day, real) > 0
  }

  claim could_be_kept_on(almanac, festival, number, day + days_later(festival))
}

// A festival with `days_after` is exactly that many days later than the same one without it, and is
// in just the same doubt.
pub proof fn days_after_only_moves_the_dates(
  almanac: Almanac,
  festival: Festival,
  days: temple.DaysAfter,
  number: Int,
) {
  spec later = Festival { ..festival, days_after: some(some(days)) }

  require festival.days_after is none

  claim every day: Int {
    could_be_kept_on(almanac, later, number, day + days)
      == could_be_kept_on(almanac, festival, number, day)
  }

  claim is_left_open(almanac, later, number) == is_left_open(almanac, festival, number)
  claim is_too_close(almanac, later, number) == is_too_close(almanac, festival, number)
}

// The shortcut's month is the one that the rule in full settles on, whatever that rule is.
pub proof fn a_sole_new_moon_settles_the_month(
  almanac: Almanac,
  festival: Festival,
  solar_month: Int,
  new_moon: Int,
) {
  require festival.month is not none and is_sole_new_moon(almanac, solar_month, new_moon)

  claim is_surely_in(almanac, festival, solar_month, new_moon - lunations_early(almanac, festival))
}

proof fn cases_make_the_occurrence(
  almanac: Almanac,
  festival: Festival,
  number: Int,
  lunations: [Int],
  cases: [Case],
) {
  require every lunation: Int {
    lunations.has(lunation) == could_be_in(almanac, festival, number, lunation)
  }

  require every lunation in lunations { Int.min_value() <= lunation <= Int.max_value() }
  require cases.size == lunations.size
  require every i, case in cases {
    is_day_outcome(case.outcome, almanac, festival, lunations[i])
  }

  claim every day: Int {
    could_be_kept_on(almanac, festival, number, day)
      == any case in cases { case.outcome.options.has(day) }
  }

  claim is_left_open(almanac, festival, number)
    == (is_month_open(almanac, festival, number) or any case in cases { case.outcome.is_open })
  claim is_too_close(almanac, festival, number)
    == (is_month_close(almanac, festival, number) or any case in cases { case.outcome.is_close })

  prove every lunation in lunations { could_be_in(almanac, festival, number, lunation) }
}
