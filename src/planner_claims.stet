// What an occurrence of a festival should come to, given an almanac's boundaries and times of day.
// This is the rule in full, with no shortcut. An occurrence goes by the number of its solar month,
// or of its lunation if the festival is kept every month.
part of planner

// A boundary that's beyond the timeline counts as the nearest one that it has.
spec fn boundary(timeline: Timeline, number: Int) -> Int {
  timeline.boundaries[min(max(number - timeline.first, 0), timeline.boundaries.size - 1)]
}

// Shukla 1 is a lunation's first lunar day, and krishna 15 is its last.
spec fn lunar_day_in(festival: Festival, lunation: Int) -> Int {
  30 * lunation + festival.tithi + if festival.paksha is :krishna { 14 } else { -1 }
}

spec fn day_leeway(almanac: Almanac, festival: Festival, lunation: Int) -> Leeway {
  number = lunar_day_in(festival, lunation)
  (start, end) = (boundary(almanac.tithis, number), boundary(almanac.tithis, number + 1))
  almanac.day_leeway(start, end, festival.at)
}

spec fn rule_for_day(festival: Festival) -> Rule {
  Rule { if_twice: festival.if_twice, if_missed: festival.if_missed }
}

spec fn lacks_time(almanac: Almanac, festival: Festival, lunation: Int) -> Bool {
  almanac.lacks(day_leeway(almanac, festival, lunation), festival.at)
}

spec fn could_fall_on(almanac: Almanac, festival: Festival, lunation: Int, day: Int) -> Bool {
  opaque

  if lacks_time(almanac, festival, lunation) {
    number = lunar_day_in(festival, lunation)
    midnight = almanac.first_midnight + (day - almanac.share.first) * 86_400
    return boundary(almanac.tithis, number) < midnight + 86_400
      and midnight <= boundary(almanac.tithis, number + 1)
  }

  could_choose(rule_for_day(festival), day_leeway(almanac, festival, lunation), day)
}

spec fn is_day_open(almanac: Almanac, festival: Festival, lunation: Int) -> Bool {
  opaque

  lacks_time(almanac, festival, lunation)
    or could_be_open(rule_for_day(festival), day_leeway(almanac, festival, lunation))
}

spec fn is_day_close(almanac: Almanac, festival: Festival, lunation: Int) -> Bool {
  opaque

  not lacks_time(almanac, festival, lunation)
    and could_change(rule_for_day(festival), day_leeway(almanac, festival, lunation))
}

// Whether an outcome has just the dates and the flags that a festival gets in one lunation.
spec fn is_day_outcome(
  outcome: Outcome,
  almanac: Almanac,
  festival: Festival,
  lunation: Int,
) -> Bool {
  (every day: Int {
    outcome.options.has(day) == could_fall_on(almanac, festival, lunation, day)
  })
    and outcome.is_open == is_day_open(almanac, festival, lunation)
    and outcome.is_close == is_day_close(almanac, festival, lunation)
}

// Whether it gets one date there, and no flag.
spec fn is_settled_in(almanac: Almanac, festival: Festival, lunation: Int, day: Int) -> Bool {
  (every other: Int {
    could_fall_on(almanac, festival, lunation, other) == (other == day)
  })
    and not is_day_open(almanac, festival, lunation)
    and not is_day_close(almanac, festival, lunation)
}

// The shortcut's date is the one that the rule in full settles on.
pub proof fn the_shortcut_changes_no_date(
  almanac: Almanac,
  position: Size,
  festival: Festival,
  lunation: Int,
) {
  claim if settle(almanac, position, festival, lunation) returns some(settled)
      and day_case(almanac, festival, lunation) returns case {
    case.outcome.settled() == settled.day
  }

  prove if settle(almanac, position, festival, lunation) returns some(settled)
      and day_case(almanac, festival, lunation) returns case {
    case.outcome.options.has(settled.day)
  }
}
