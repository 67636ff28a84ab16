// Finds each festival's month and then its day, and keeps the evidence for the priest.
part planner_claims, planner_reach

import ./almanac { Almanac, Scope, days_beside_tithi, longest_lunation }
import ./coverage { Coverage, Covering, Trial }
import ./daylight { Checkpoint }
import ./names { tithis_per_month, tithis_per_paksha }
import ./observance {
  Leeway, Marks, Outcome, Pick, Reading, Rule, could_be_open, could_change, could_choose,
  first_mark_from, has_no_repeats, offers,
}
import ./ordering { order_of }
import ./series { seconds_per_day }
import ./temple { Festival, Temple }
import ./timeline { Span, Timeline }
import ./timetable { Timetable, days_met_are_between_the_outer_days }

// One occurrence of a festival. It has a case for each lunation that's still possible, and the
// outcome's options are the solar days on which it may be kept.
pub data Proposal {
  festival: Size,  // its position in the temple's file
  month: MonthChoice?,
  cases: List<Case>,
  outcome: Outcome,
}

// The outcome's options are the numbers of new moons.
pub data MonthChoice { solar_month: Int, new_moons: Marks, rule: Rule, outcome: Outcome }

pub data Case { lunar_day: Int, evidence: Evidence, outcome: Outcome }

pub type Evidence =
  | checkpoints(Checkpoint, Marks)
  | coverage(stretch: Text, List<Coverage>)
  | lacks_time(day: Int)

// How many days a festival can be from the start of its solar month: that month, two lunations, and
// the days beside its lunar day.
const festival_reach = 34 + 2 * longest_lunation + days_beside_tithi

// Every solar month within reach of the years is looked at, and so is all that's within its reach.
// A festival is only followed up if it's beside the years, but its other month may be a lunation
// off. One that's kept days later may come from that much further back.
pub fn scope_for(temple: Temple) -> Scope {
  festivals = temple.file.festivals
  stretches = Set.of(festivals.filter_map(festival => festival.during)).keys()
  delay = temple.longest_delay()
  Scope {
    month_padding: 2 * festival_reach + delay,
    day_padding: longest_lunation + 3 * days_beside_tithi + delay,
    checkpoints: Checkpoint.all.filter(at => {
      festivals.any(festival => festival.at == at) or (at is :sunset and not stretches.is_empty())
    }),
    stretches,
  }
}

// Most occurrences have one possible month, one reading of their lunar day and a rule for it.
// That's all the evidence there is, so they need no lists.
pub type Entry = simple(SimpleEntry) | involved(Box<Proposal>)
pub data SimpleEntry { festival: Size, lunar_day: Int, at: Checkpoint, reading: Reading, day: Int }

// Passes on every occurrence that has a possible date in the almanac's years, apart from those that
// an earlier batch has. They come in order of their first date, and then of the temple's file.
pub inline fn propose(almanac: Almanac, visit: fn(Entry)) {
  plan = Plan.of(almanac)
  for at in order_of(plan.first_days) { visit(plan.entries[at]) }
}

// A festival's position in the temple's file, and the number of its solar month, or of its lunation
// if it's kept every month.
data Occurrence { festival: Int, number: Int }

// Each list has an item for each entry.
type Plan {
  entries: List<Entry> = [],
  first_days: List<Int> = [],
  occurrences: ProofOnly<List<Occurrence>> = proof_only([]),
}

fn Plan.of(almanac: Almanac) -> Plan {
  spec festivals = almanac.temple.file.festivals

  // No festival is left out, however far its lunar day or its month is from the years.
  claim every position, festival in festivals {
    every number: Int {
      result.occurrences.has(Occurrence { festival: position, number })
        == is_due(almanac, festival, number)
    }
  }

  // Each has one entry, with the dates and flags of the rule in full.
  claim is_in_order(result.occurrences) and result.has_right_entries(almanac)

  search = Search(almanac)
  expected = (almanac.temple.entries_a_year() + 6) * (search.sole_new_moons.size / 12 + 1)
  var plan = Plan {}
  plan.entries.reserve(expected)
  plan.first_days.reserve(expected)
  for position, festival in almanac.temple.file.festivals {
    // The plan is complete for the festivals before this one.
    invariant plan.is_done_before(almanac, position, Int.min_value())

    search.add_occurrences(edit plan, position, festival)
  }

  plan
}

type Search {
  almanac: read Almanac,

  // The lunar days that are in or beside the years, or that a delay could carry into them.
  first_tithi: Int,
  last_tithi: Int,

  // For each solar month within reach, its new moon if it clearly has just one.
  first_month: Int,
  sole_new_moons: List<Int?>,
}
  claim every i, sole in @sole_new_moons {
    if sole is some(new_moon) { is_sole_new_moon(@almanac, @first_month + i, new_moon) }
  }

fn Search.new(almanac: Almanac) -> Search {
  claim identical(result.almanac, almanac)

  delay = almanac.temple.longest_delay() * seconds_per_day
  searched = Span { start: almanac.years.start - delay, end: almanac.years.end }
  beside = searched.widened(days_beside_tithi * seconds_per_day)
  reach = searched.widened(festival_reach * seconds_per_day)
  months = almanac.solar_months
  first_month = months.number_at(reach.start) + 1
  var near = almanac.new_moons.first, sole_new_moons = List<Int?>()
  for month in first_month..months.number_at(reach.end) + 1 {
    while almanac.new_moon(near) < months.start_of(month) { near += 1 }
    sole_new_moons.push(sole_new_moon(almanac, month, near))
  }

  Search {
    almanac,
    first_tithi: almanac.tithis.number_at(beside.start),
    last_tithi: almanac.tithis.number_at(beside.end),
    first_month,
    sole_new_moons,
  }
}

// Returns the first and last lunations in which a festival is beside the years.
fn Search.lunations(self, festival: Festival) -> (Int, Int) {
  claim result.0 <= result.1 + 1
  claim every lunation: Int {
    if not result.0 <= lunation <= result.1 { is_outside(@almanac, festival, lunation) }
  }

  almanac = @almanac
  (start, end) = (almanac.tithis.start_of(@first_tithi), almanac.tithis.start_of(@last_tithi + 1))
  first_day = almanac.share.first - festival.delay()
  (times, margin) = (almanac.timetable(festival.timing()), almanac.temple.file.tithi_margin_seconds)
  is_far_enough = times.days_beside(start, start, margin).1 < first_day
    and almanac.day_at(start) < first_day
    and times.days_beside(end, end, margin).0 >= almanac.share.end
    and almanac.day_at(end) >= almanac.share.end
  if not is_far_enough {
    panic("days_beside_tithi reaches every lunar day that has a date in the years")
  }

  offset = day_in_lunation(festival)
  first = (@first_tithi - offset).ceil_div(tithis_per_month)
  last = (@last_tithi - offset).floor_div(tithis_per_month)
  prove every lunation: Int {
    if lunation < first { is_outside(almanac, festival, lunation) }
  } by {
    is_too_early(almanac, festival, lunation, @first_tithi)
  }

  // The same goes for those after the last.
  prove every lunation: Int {
    if lunation > last { is_outside(almanac, festival, lunation) }
  } by {
    is_too_late(almanac, festival, lunation, @last_tithi + 1)
  }

  (first, last)
}

// Makes sure that no solar month beyond the search could lead to one of those lunations.
fn Search.check_months(self, festival: Festival, first: Int, last: Int) {
  proved require festival.month is not none
  proved require every lunation: Int {
    if not first <= lunation <= last { is_outside(@almanac, festival, lunation) }
  }

  claim every number: Int {
    if not @first_month <= number < @first_month + @sole_new_moons.size {
      not is_due(@almanac, festival, number)
    }
  }

  almanac = @almanac
  (months, margin) = (almanac.solar_months, almanac.temple.month_margin())
  end_month = @first_month + @sole_new_moons.size
  is_far_enough = almanac.new_moons.next_from(months.start_of(@first_month) + margin + 1) < first
    and almanac.new_moons.next_from(months.start_of(end_month) - margin) - 2 > last
  if not is_far_enough {
    panic("festival_reach reaches every month that has a date in the years")
  }

  prove every number: Int {
    if not @first_month <= number < end_month { not is_due(almanac, festival, number) }
  } by {
    is_beyond_the_months(almanac, festival, number, @first_month, end_month, first, last)
  }
}

fn Search.add_occurrences(self, edit plan: Plan, position: Size, festival: Festival) {
  proved require is_at(@almanac, position, festival)
    and plan.is_done_before(@almanac, position, Int.min_value())
  claim plan.is_done_before(@almanac, position + 1, Int.min_value())

  almanac = @almanac
  (first, last) = @lunations(festival)
  month = festival.month else {
    prove every number: Int {
      if not first <= number <= last { not is_due(almanac, festival, number) }
    }

    for lunation in first..last + 1 {
      plan.add_in_lunation(almanac, position, festival, lunation, lunation)
    }

    return
  }

  @check_months(festival, first, last)
  var number = @first_month + (Int(month) - Int(names.month_named_by(@first_month))).floor_mod(12)
  prove names_its_month(festival, number)
  while number < @first_month + @sole_new_moons.size {
    // The plan is complete for this festival's earlier months.
    invariant plan.is_done_before(almanac, position, number)

    @add_in_month(edit plan, position, festival, number, first, last)
    number += 12
  }
}

// Adds a solar month's occurrence, if it could be in one of the lunations from `first` to `last`.
inline fn Search.add_in_month(
  self,
  edit plan: Plan,
  position: Size,
  festival: Festival,
  number: Int,
  first: Int,
  last: Int,
) {
  proved require is_at(@almanac, position, festival)
    and festival.month is not none
    and names_its_month(festival, number)
  proved require plan.is_done_before(@almanac, position, number)
  proved require every lunation: Int {
    if not first <= lunation <= last { is_outside(@almanac, festival, lunation) }
  }

  claim plan.is_done_before(@almanac, position, number + 1)

  almanac = @almanac
  shift = Int(precedes_its_new_moon(almanac, festival))
  if @sole_new_moons[number - @first_month] is some(new_moon) {
    proof a_sole_new_moon_settles_the_month(almanac, festival, number, new_moon)
    if first <= new_moon - shift <= last {
      return plan.add_in_lunation(almanac, position, festival, number, new_moon - shift)
    }
  } else {
    choice = month_choice(almanac, festival, number)
    if choice.outcome.options.any(new_moon => first <= new_moon - shift <= last) {
      return plan.add_proposal(
        almanac,
        festival,
        number,
        proposal_in_month(almanac, position, festival, choice),
      )
    }
  }

  proof is_not_due_outside(almanac, festival, number)
}

// Adds an occurrence whose month isn't in question.
inline fn Plan.add_in_lunation(
  edit self,
  almanac: Almanac,
  position: Size,
  festival: Festival,
  number: Int,
  lunation: Int,
) {
  proved require is_at(almanac, position, festival) and names_its_month(festival, number)
  proved require is_surely_in(almanac, festival, number, lunation)
  proved require @is_done_before(almanac, position, number)
  claim @is_done_before(almanac, position, number + 1)

  proof one_lunation_is_the_occurrence(almanac, festival, number, lunation)
  simple = simple_entry(almanac, position, festival, lunation) else {
    proposal = Proposal.of(position, none, [day_case(almanac, festival, lunation)])
    return @add_proposal(almanac, festival, number, proposal)
  }

  prove is_due(almanac, festival, number) == almanac.share.has(simple.day)
  if almanac.share.has(simple.day) {
    @push(almanac, festival, number, :simple(simple), simple.day)
  }
}

fn Plan.add_proposal(
  edit self,
  almanac: Almanac,
  festival: Festival,
  number: Int,
  take proposal: Proposal,
) {
  proved require is_at(almanac, proposal.festival, festival) and names_its_month(festival, number)
  proved require is_full_outcome(proposal.outcome, almanac, festival, number)
  proved require @is_done_before(almanac, proposal.festival, number)
  claim @is_done_before(almanac, (old proposal).festival, number + 1)

  days = proposal.outcome.options
  first_day = days.min() else panic("it has a date")
  if almanac.share.prints(days) {
    @push(almanac, festival, number, :involved(Box.of(proposal)), first_day)
  }
}

inline fn Plan.push(
  edit self,
  almanac: Almanac,
  festival: Festival,
  number: Int,
  take entry: Entry,
  first_day: Int,
) {
  spec position = position_of(old entry)
  proved require is_at(almanac, position_of(entry), festival) and is_due(almanac, festival, number)
  proved require is_entry_for(entry, first_day, almanac, festival, number)
  proved require @is_done_before(almanac, position_of(entry), number)
  claim @is_done_before(almanac, position, number + 1)

  @occurrences = proof_only(@occurrences + [Occurrence { festival: position_of(entry), number }])
  @entries.push(entry)
  @first_days.push(first_day)
}

// The shortcut, for a lunar day that has one reading at a time of day, a rule for it and no delay.
inline fn simple_entry(
  almanac: Almanac,
  position: Size,
  festival: Festival,
  lunation: Int,
) -> SimpleEntry? {
  claim if result is some(simple) {
    is_settled_in(almanac, festival, lunation, simple.day)
      and simple.festival == position
      and simple.lunar_day == lunar_day_in(festival, lunation)
      and festival.at == simple.at
      and observance.is_only(simple.reading, day_leeway(almanac, festival, lunation, simple.at))
  }

  if festival.delay() > 0 { return none }
  lunar_day = lunation * tithis_per_month + day_in_lunation(festival)
  at = try festival.at
  reading = try almanac.clear_reading(almanac.tithis.span(lunar_day), almanac.days.at(at))
  :chosen(day) = day_rule(festival).apply(reading) else return none
  prove observance.is_only(reading, day_leeway(almanac, festival, lunation, at))
  prove not lacks_time(almanac, festival, lunation)
  SimpleEntry { festival: position, lunar_day, at, reading, day }
}

fn day_in_lunation(festival: Festival) -> Int {
  festival.tithi - 1 + if festival.paksha is :krishna { tithis_per_paksha } else { 0 }
}

fn Proposal.of(festival: Size, take month: MonthChoice?, take cases: List<Case>) -> Proposal {
  // No possible date is dropped or added, and neither is any doubt about the month or the day.
  claim every case in old cases {
    every day in case.outcome.options { result.outcome.options.has(day) }
  }

  claim every day in result.outcome.options {
    any case in old cases { case.outcome.options.has(day) }
  }

  claim has_no_repeats(result.outcome.options) and result.festival == festival
  claim result.outcome.is_open
    == ((old month)?.outcome.is_open == true or any case in old cases { case.outcome.is_open })
  claim result.outcome.is_close
    == ((old month)?.outcome.is_close == true or any case in old cases { case.outcome.is_close })

  var outcome = Outcome {}
  if month is some(choice) { outcome = Outcome { ..choice.outcome, options: [] } }
  for case in cases { outcome.include(case.outcome) }
  Proposal { festival, month, cases, outcome }
}

// By purnimanta, a month's dark fortnight is the one that ends at the new moon that names it.
fn precedes_its_new_moon(almanac: Almanac, festival: Festival) -> Bool {
  almanac.temple.file.months is :purnimanta and festival.paksha is :krishna
}

// The shortcut for a solar month that clearly has one new moon. `near` is about its number.
inline fn sole_new_moon(almanac: Almanac, solar_month: Int, near: Int) -> Int? {
  claim if result is some(new_moon) { is_sole_new_moon(almanac, solar_month, new_moon) }

  span = almanac.solar_months.span(solar_month)
  reading = try almanac.new_moons.clear_reading(span, almanac.temple.month_margin(), near)
  if reading.count() == 1 { reading.first } else { none }
}

// Follows a festival into each lunation that's possible.
fn proposal_in_month(
  almanac: Almanac,
  position: Size,
  festival: Festival,
  take choice: MonthChoice,
) -> Proposal {
  spec number = (old choice).solar_month
  proved require festival.month is not none
  proved require is_month_outcome(choice.outcome, almanac, festival, choice.solar_month)

  claim result.festival == position and is_full_outcome(result.outcome, almanac, festival, number)

  shift = Int(precedes_its_new_moon(almanac, festival))
  lunations = choice.outcome.options.sorted().map(new_moon => new_moon - shift)

  // These are just the lunations that the rule in full allows.
  prove every lunation: Int {
    lunations.has(lunation) == could_be_in(almanac, festival, number, lunation)
  }

  cases = lunations.map(lunation => day_case(almanac, festival, lunation))
  proof cases_make_the_occurrence(almanac, festival, number, lunations, cases)
  Proposal.of(position, choice, cases)
}

fn month_choice(almanac: Almanac, festival: Festival, solar_month: Int) -> MonthChoice {
  claim result.solar_month == solar_month
    and is_month_outcome(result.outcome, almanac, festival, solar_month)

  // A leap month lies between its solar month's two new moons. So it follows the earlier, and
  // precedes the later.
  if_twice: Pick? = festival.if_leap_month.map(pick => {
    if (pick is :leap) == precedes_its_new_moon(almanac, festival) { Pick.later } else { :earlier }
  })

  rule = Rule { if_twice, if_missed: festival.if_lost_month }
  span = almanac.solar_months.span(solar_month)
  margin = almanac.temple.month_margin()
  new_moons = almanac.new_moons.around(span, margin)
  outcome = rule.decide(span, new_moons, margin)
  MonthChoice { solar_month, new_moons, rule, outcome }
}

pub fn day_rule(festival: Festival) -> Rule {
  Rule { if_twice: festival.if_twice, if_missed: festival.if_missed }
}

fn day_case(almanac: Almanac, festival: Festival, lunation: Int) -> Case {
  claim result.lunar_day == lunar_day_in(festival, lunation)
  claim is_day_outcome(result.outcome, almanac, festival, lunation)
  claim has_no_repeats(result.outcome.options)

  var case = apply_rules(almanac, festival, lunation)
  for edit day in case.outcome.options { day += festival.delay() }
  case
}

// The outcome has the dates that the rules give, before any delay.
fn apply_rules(almanac: Almanac, festival: Festival, lunation: Int) -> Case {
  claim result.lunar_day == lunar_day_in(festival, lunation)
  claim every day: Int {
    result.outcome.options.has(day) == rules_could_give(almanac, festival, lunation, day)
  }

  claim result.outcome.is_open == is_day_open(almanac, festival, lunation)
  claim result.outcome.is_close == is_day_close(almanac, festival, lunation)
  claim has_no_repeats(result.outcome.options)

  lunar_day = lunation * tithis_per_month + day_in_lunation(festival)
  span = almanac.tithis.span(lunar_day)
  timing = festival.timing()
  times = almanac.timetable(timing)
  if almanac.gap_beside(span, times) is some(day) {
    outcome = left_to_committee(almanac, span, times)
    return Case { lunar_day, evidence: :lacks_time(day), outcome }
  }

  (rule, margin) = (day_rule(festival), almanac.temple.file.tithi_margin_seconds)
  match timing {
    :at(at) => {
      marks = times.marks().around(span, margin)
      outcome = rule.decide(span, marks, margin)
      Case { lunar_day, evidence: :checkpoints(at, marks), outcome }
    }
    :during(name, covering) => {
      (outcome, readings) = times.windows.decide(rule, span, covering, margin)
      Case { lunar_day, evidence: :coverage(name, readings), outcome }
    }
  }
}

// With a time missing, the committee chooses among the days that the lunar day touches, and any
// others whose time it could meet, such as the day before by its midnight.
fn left_to_committee(almanac: Almanac, span: Span, times: Timetable) -> Outcome {
  margin = almanac.temple.file.tithi_margin_seconds
  var outcome = Outcome { options: times.days_met(span, margin) }
  outcome.leave_open(almanac.day_at(span.start), almanac.day_at(span.end))
  outcome
}
