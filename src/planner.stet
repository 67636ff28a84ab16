// Finds each festival's month and then its day, and keeps the evidence for the priest.
import ./almanac { Almanac, festival_reach }
import ./names { tithis_per_month, tithis_per_paksha }
import ./observance { Marks, Outcome, Rule }
import ./temple { Festival }
import ./timeline { Span }

// One occurrence of a festival. It has a case for each lunation that's still possible, and the
// outcome's options are solar days.
pub data Proposal {
  festival: Size,  // its position in the temple's file
  month: MonthChoice?,
  cases: List<Case>,
  outcome: Outcome,
}

// The outcome's options are the numbers of new moons.
pub data MonthChoice { solar_month: Int, new_moons: Marks, rule: Rule, outcome: Outcome }

pub data Case { lunar_day: Int, evidence: Evidence, outcome: Outcome }

pub type Evidence = checkpoints(Marks) | lacks_checkpoint(day: Int)

// Returns every occurrence that has a possible date in the almanac's years, in order of date, apart
// from those that an earlier batch has.
pub fn propose(almanac: Almanac) -> List<Proposal> {
  var proposals = List<Proposal>()
  for festival in 0..almanac.temple.file.festivals.size {
    proposals.append(occurrences(almanac, festival))
  }

  proposals.retain(proposal => {
    proposal.outcome.options.any(day => almanac.first_day <= day < almanac.end_day)
      and (almanac.is_first or proposal.first_day() >= almanac.first_day)
  })

  proposals.sort_by_int(proposal => proposal.first_day())
  proposals
}

fn Proposal.first_day(self) -> Int { @outcome.options.min() else panic("it has a date") }

// Returns a festival's occurrences in the almanac's years, and some on each side.
fn occurrences(almanac: Almanac, position: Size) -> List<Proposal> {
  festival = almanac.temple.file.festivals[position]
  (from, to) = (almanac.years.start - festival_reach, almanac.years.end + festival_reach)
  var found = List<Proposal>()
  if festival.month is none {
    for lunation in almanac.lunation_at(from)..=almanac.lunation_at(to) {
      found.push(Proposal.of(position, none, [day_case(almanac, festival, lunation)]))
    }

    return found
  }

  shift = if precedes_its_new_moon(almanac, festival) { 1 } else { 0 }
  for solar_month in almanac.solar_months.number_at(from) + 1..=almanac.solar_months.number_at(to) {
    if festival.month != names.month_named_by(solar_month) { continue }
    month = month_choice(almanac, festival, solar_month)
    cases =
      month.outcome.options.sorted().map(new_moon => day_case(almanac, festival, new_moon - shift))
    found.push(Proposal.of(position, month, cases))
  }

  found
}

fn Proposal.of(festival: Size, take month: MonthChoice?, take cases: List<Case>) -> Proposal {
  // No possible date is dropped, and neither is any doubt about the month or the day.
  claim every case in old cases {
    every day in case.outcome.options { result.outcome.options.has(day) }
  }

  claim result.outcome.is_open
    == ((old month)?.outcome.is_open == true or any case in old cases { case.outcome.is_open })
  claim result.outcome.is_close
    == ((old month)?.outcome.is_close == true or any case in old cases { case.outcome.is_close })

  var outcome = Outcome {}
  if month is some(choice) { outcome = Outcome { ..choice.outcome, options: [] } }
  for case in cases { outcome.include(case.outcome) }
  Proposal { festival, month, cases, outcome }
}

// By purnimanta, a month's dark fortnight is the one that ends at the new moon that names it.
fn precedes_its_new_moon(almanac: Almanac, festival: Festival) -> Bool {
  almanac.temple.file.months is :purnimanta and festival.paksha is :krishna
}

fn month_choice(almanac: Almanac, festival: Festival, solar_month: Int) -> MonthChoice {
  // A leap month lies between its solar month's two new moons. So it follows the earlier, and
  // precedes the later.
  if_twice: observance.Pick? = festival.if_leap_month.map(pick => {
    if (pick is :leap) == precedes_its_new_moon(almanac, festival) {
      observance.Pick.later
    } else {
      :earlier
    }
  })

  rule = Rule { if_twice, if_missed: festival.if_lost_month }
  span = almanac.solar_months.span(solar_month)
  new_moons = almanac.new_moons_around(span)
  outcome = rule.decide(span, new_moons, almanac.temple.file.sankranti_margin_seconds)
  MonthChoice { solar_month, new_moons, rule, outcome }
}

pub fn day_rule(festival: Festival) -> Rule {
  Rule { if_twice: festival.if_twice, if_missed: festival.if_missed }
}

fn day_case(almanac: Almanac, festival: Festival, lunation: Int) -> Case {
  paksha_start = if festival.paksha is :krishna { tithis_per_paksha } else { 0 }
  lunar_day = lunation * tithis_per_month + paksha_start + festival.tithi - 1
  span = almanac.tithis.span(lunar_day)
  checkpoints = almanac.checkpoints_around(span, festival.at) catch e {
    return Case {
      lunar_day,
      evidence: :lacks_checkpoint(e.number),
      outcome: days_touched(almanac, span),
    }
  }

  outcome = day_rule(festival).decide(span, checkpoints, almanac.temple.file.tithi_margin_seconds)
  Case { lunar_day, evidence: :checkpoints(checkpoints), outcome }
}

// With no sunrise to go by, the committee chooses among the days that the lunar day touches.
fn days_touched(almanac: Almanac, span: Span) -> Outcome {
  place = almanac.temple.place
  var outcome = Outcome {}
  outcome.leave_open(place.day_at(span.start), place.day_at(span.end))
  outcome
}
