// Finds each festival's month and then its day, and keeps the evidence for the priest.
import ./almanac { Almanac, Scope, days_beside_tithi, longest_lunation }
import ./daylight { Checkpoint }
import ./names { tithis_per_month, tithis_per_paksha }
import ./observance { Marks, Outcome, Rule }
import ./series { seconds_per_day }
import ./temple { Festival, Temple }
import ./timeline { Span }

// One occurrence of a festival. It has a case for each lunation that's still possible, and the
// outcome's options are solar days.
pub data Proposal {
  festival: Size,  // its position in the temple's file
  month: MonthChoice?,
  cases: List<Case>,
  outcome: Outcome,
}

// The outcome's options are the numbers of new moons.
pub data MonthChoice { solar_month: Int, new_moons: Marks, rule: Rule, outcome: Outcome }

pub data Case { lunar_day: Int, evidence: Evidence, outcome: Outcome }

pub type Evidence = checkpoints(Marks) | lacks_checkpoint(day: Int)

// How many days a festival can be from the start of its solar month: that month, two lunations, and
// the days beside its lunar day.
const festival_reach = 34 + 2 * longest_lunation + days_beside_tithi

// Every solar month within reach of the years is looked at, and so is all that's within its reach.
// A festival is only followed up if it's beside the years, but its other month may be a lunation
// off.
pub fn scope_for(temple: Temple) -> Scope {
  Scope {
    month_padding: 2 * festival_reach,
    day_padding: longest_lunation + 3 * days_beside_tithi,
    checkpoints: Checkpoint.all.filter(
      at => temple.file.festivals.any(festival => festival.at == at)
    ),
  }
}

// Returns every occurrence that has a possible date in the almanac's years, in order of date, apart
// from those that an earlier batch has.
pub fn propose(almanac: Almanac) -> List<Proposal> {
  var proposals = List<Proposal>()
  for festival in 0..almanac.temple.file.festivals.size {
    proposals.append(occurrences(almanac, festival))
  }

  proposals.retain(proposal => {
    proposal.outcome.options.any(day => almanac.first_day <= day < almanac.end_day)
      and (almanac.is_first or proposal.first_day() >= almanac.first_day)
  })

  proposals.sort_by_int(proposal => proposal.first_day())
  proposals
}

fn Proposal.first_day(self) -> Int { @outcome.options.min() else panic("it has a date") }

// Returns a festival's occurrences that have a lunar day in or beside the almanac's years.
fn occurrences(almanac: Almanac, position: Size) -> List<Proposal> {
  festival = almanac.temple.file.festivals[position]
  beside = almanac.years.widened(days_beside_tithi * seconds_per_day)
  offset = day_in_lunation(festival)
  first = (almanac.tithis.number_at(beside.start) - offset).ceil_div(tithis_per_month)
  last = (almanac.tithis.number_at(beside.end) - offset).floor_div(tithis_per_month)
  var found = List<Proposal>()
  if festival.month is none {
    for lunation in first..=last {
      found.push(Proposal.of(position, none, [day_case(almanac, festival, lunation)]))
    }

    return found
  }

  shift = if precedes_its_new_moon(almanac, festival) { 1 } else { 0 }
  reach = almanac.years.widened(festival_reach * seconds_per_day)
  for solar_month in almanac.solar_months.number_at(reach.start) + 1
      ..=almanac.solar_months.number_at(reach.end) {
    if festival.month != names.month_named_by(solar_month) { continue }
    month = month_choice(almanac, festival, solar_month)
    lunations = month.outcome.options.sorted().map(new_moon => new_moon - shift)
    if not lunations.any(lunation => first <= lunation <= last) { continue }
    cases = lunations.map(lunation => day_case(almanac, festival, lunation))
    found.push(Proposal.of(position, month, cases))
  }

  found
}

fn day_in_lunation(festival: Festival) -> Int {
  festival.tithi - 1 + if festival.paksha is :krishna { tithis_per_paksha } else { 0 }
}

fn Proposal.of(festival: Size, take month: MonthChoice?, take cases: List<Case>) -> Proposal {
  // No possible date is dropped, and neither is any doubt about the month or the day.
  claim every case in old cases {
    every day in case.outcome.options { result.outcome.options.has(day) }
  }

  claim result.outcome.is_open
    == ((old month)?.outcome.is_open == true or any case in old cases { case.outcome.is_open })
  claim result.outcome.is_close
    == ((old month)?.outcome.is_close == true or any case in old cases { case.outcome.is_close })

  var outcome = Outcome {}
  if month is some(choice) { outcome = Outcome { ..choice.outcome, options: [] } }
  for case in cases { outcome.include(case.outcome) }
  Proposal { festival, month, cases, outcome }
}

// By purnimanta, a month's dark fortnight is the one that ends at the new moon that names it.
fn precedes_its_new_moon(almanac: Almanac, festival: Festival) -> Bool {
  almanac.temple.file.months is :purnimanta and festival.paksha is :krishna
}

fn month_choice(almanac: Almanac, festival: Festival, solar_month: Int) -> MonthChoice {
  // A leap month lies between its solar month's two new moons. So it follows the earlier, and
  // precedes the later.
  if_twice: observance.Pick? = festival.if_leap_month.map(pick => {
    if (pick is :leap) == precedes_its_new_moon(almanac, festival) {
      observance.Pick.later
    } else {
      :earlier
    }
  })

  rule = Rule { if_twice, if_missed: festival.if_lost_month }
  span = almanac.solar_months.span(solar_month)
  new_moons = almanac.new_moons_around(span)
  outcome = rule.decide(span, new_moons, almanac.temple.file.sankranti_margin_seconds)
  MonthChoice { solar_month, new_moons, rule, outcome }
}

pub fn day_rule(festival: Festival) -> Rule {
  Rule { if_twice: festival.if_twice, if_missed: festival.if_missed }
}

fn day_case(almanac: Almanac, festival: Festival, lunation: Int) -> Case {
  lunar_day = lunation * tithis_per_month + day_in_lunation(festival)
  span = almanac.tithis.span(lunar_day)
  checkpoints = almanac.checkpoints_around(span, festival.at) catch e {
    return Case {
      lunar_day,
      evidence: :lacks_checkpoint(e.number),
      outcome: days_touched(almanac, span),
    }
  }

  outcome = day_rule(festival).decide(span, checkpoints, almanac.temple.file.tithi_margin_seconds)
  Case { lunar_day, evidence: :checkpoints(checkpoints), outcome }
}

// With no sunrise to go by, the committee chooses among the days that the lunar day touches.
fn days_touched(almanac: Almanac, span: Span) -> Outcome {
  place = almanac.temple.place
  var outcome = Outcome {}
  outcome.leave_open(place.day_at(span.start), place.day_at(span.end))
  outcome
}
