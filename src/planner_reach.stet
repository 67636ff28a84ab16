// Why a search that only looks near the years leaves nothing out.
part of planner

spec fn is_at(almanac: Almanac, position: Int, festival: Festival) -> Bool {
  0 <= position < almanac.temple.file.festivals.size
    and identical(almanac.temple.file.festivals[position], festival)
}

// Whether a plan has what's due before one festival's occurrence, and nothing else.
spec fn Plan.is_done_before(self, almanac: Almanac, position: Int, number: Int) -> Bool {
  opaque

  @has_right_entries(almanac)
    and is_in_order(@occurrences)
    and (every occurrence in @occurrences { precedes(occurrence, position, number) })
    and every at, festival in almanac.temple.file.festivals {
      every other: Int {
        if at < position or (at == position and other < number) {
          @occurrences.has(Occurrence { festival: at, number: other })
            == is_due(almanac, festival, other)
        }
      }
    }
}

proof fn one_lunation_is_the_occurrence(
  almanac: Almanac,
  festival: Festival,
  number: Int,
  lunation: Int,
) {
  require Int.min_value() <= lunation <= Int.max_value()
    and is_surely_in(almanac, festival, number, lunation)

  claim every day: Int {
    could_be_kept_on(almanac, festival, number, day)
      == could_fall_on(almanac, festival, lunation, day)
  }

  claim is_left_open(almanac, festival, number) == is_day_open(almanac, festival, lunation)
  claim is_too_close(almanac, festival, number) == is_day_close(almanac, festival, lunation)
}

// Whether a festival has no possible date in the years, if it's in this lunation.
spec fn is_outside(almanac: Almanac, festival: Festival, lunation: Int) -> Bool {
  opaque

  every day in almanac.share.first..almanac.share.end {
    not could_fall_on(almanac, festival, lunation, day)
  }
}

proof fn is_not_due_outside(almanac: Almanac, festival: Festival, number: Int) {
  require every lunation: Int {
    if could_be_in(almanac, festival, number, lunation) { is_outside(almanac, festival, lunation) }
  }

  claim not is_due(almanac, festival, number)
}

proof fn boundaries_are_in_order(timeline: Timeline, earlier: Int, later: Int) {
  require earlier <= later

  claim boundary(timeline, earlier) <= boundary(timeline, later)
}

// The rules give no date beyond the days on each side of the lunar day, or of any span that it's
// in. If a time is missing, that leaves aside the days that the lunar day touches.
proof fn dates_are_within_reach(
  almanac: Almanac,
  festival: Festival,
  lunation: Int,
  from: Int,
  to: Int,
) {
  spec number = lunar_day_in(festival, lunation)
  spec (start, end) = (boundary(almanac.tithis, number), boundary(almanac.tithis, number + 1))
  spec (times, margin) = (timetable_for(almanac, festival), day_margin(almanac))
  spec is_missing = lacks_time(almanac, festival, lunation)

  claim every day: Int {
    if (not is_missing and rules_could_give(almanac, festival, lunation, day))
        or times.could_meet(start, end, margin, day) {
      (if from <= start { times.outer_days(from, to, margin).0 <= day })
        and (if end <= to { day <= times.outer_days(from, to, margin).1 })
    }
  }

  days_met_are_between_the_outer_days(times, start, end, margin)
  rule = rule_for_day(festival)
  (first, last) = times.outer_days(start, end, margin)
  prove every day: Int {
    if not is_missing and rules_could_give(almanac, festival, lunation, day) {
      first <= day <= last
    }
  } by {
    match festival.timing() {
      :at(at) => observance.a_choice_is_beside_its_span(
        rule,
        day_leeway(almanac, festival, lunation, at),
        day,
      )
      :during(name, covering) => coverage.a_choice_is_beside_its_span(
        rule,
        stretch_trial(almanac, festival, lunation, name, covering),
        day,
      )
    }
  }
}

// A lunar day that ends before the first that's searched has all its dates before the years.
proof fn is_too_early(almanac: Almanac, festival: Festival, lunation: Int, first_tithi: Int) {
  spec start = boundary(almanac.tithis, first_tithi)
  spec delay = days_later(festival)

  require lunar_day_in(festival, lunation) < first_tithi
  require start + delay * 86_400 < almanac.first_midnight
  require timetable_for(almanac, festival).outer_days(start, start, day_margin(almanac)).1 + delay
    < almanac.share.first

  claim is_outside(almanac, festival, lunation)

  // It has ended by the time that the first one starts.
  boundaries_are_in_order(almanac.tithis, lunar_day_in(festival, lunation) + 1, first_tithi)
  dates_are_within_reach(almanac, festival, lunation, start, start)
}

// And one that starts after the last that's searched has all its dates after them.
proof fn is_too_late(almanac: Almanac, festival: Festival, lunation: Int, end_tithi: Int) {
  spec end = boundary(almanac.tithis, end_tithi)

  require lunar_day_in(festival, lunation) >= end_tithi
  require end >= almanac.first_midnight + (almanac.share.end - almanac.share.first) * 86_400
  require timetable_for(almanac, festival).outer_days(end, end, day_margin(almanac)).0
    >= almanac.share.end

  claim is_outside(almanac, festival, lunation)

  boundaries_are_in_order(almanac.tithis, end_tithi, lunar_day_in(festival, lunation))
  dates_are_within_reach(almanac, festival, lunation, end, end)
}

proof fn is_beyond_the_months(
  almanac: Almanac,
  festival: Festival,
  number: Int,
  first_month: Int,
  end_month: Int,
  first: Int,
  last: Int,
) {
  require festival.month is not none and not first_month <= number < end_month
  require every lunation: Int {
    if not first <= lunation <= last { is_outside(almanac, festival, lunation) }
  }

  require month_leeway(almanac, first_month).high_first < first
  require month_leeway(almanac, end_month).low_first - 2 > last

  claim not is_due(almanac, festival, number)

  // On either side, the month's new moons are outside the lunations that are searched.
  room = month_leeway(almanac, number)
  if number < first_month {
    boundaries_are_in_order(almanac.solar_months, number + 1, first_month)
    prove room.high_end < first
  } else {
    boundaries_are_in_order(almanac.solar_months, end_month, number)
    prove room.low_first - 2 > last
  }

  // So is any that a rule could choose, and those have no date in the years.
  prove every lunation: Int {
    if could_be_in(almanac, festival, number, lunation) { not first <= lunation <= last }
  } by {
    observance.a_choice_is_beside_its_span(
      rule_for_month(almanac, festival),
      room,
      lunation + lunations_early(almanac, festival),
    )
  }

  is_not_due_outside(almanac, festival, number)
}
