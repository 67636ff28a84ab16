// Finds each festival's month and then its day, and keeps the evidence for the priest.
part planner_claims

import ./almanac { Almanac, Scope, days_beside_tithi, longest_lunation }
import ./daylight { Checkpoint }
import ./names { tithis_per_month, tithis_per_paksha }
import ./observance {
  Leeway, Marks, Outcome, Pick, Reading, Rule, could_be_open, could_change, could_choose,
  has_no_repeats,
}
import ./ordering { order_of }
import ./series { seconds_per_day }
import ./temple { Festival, Temple }
import ./timeline { Span, Timeline }

// One occurrence of a festival. It has a case for each lunation that's still possible, and the
// outcome's options are solar days.
pub data Proposal {
  festival: Size,  // its position in the temple's file
  month: MonthChoice?,
  cases: List<Case>,
  outcome: Outcome,
}

// The outcome's options are the numbers of new moons.
pub data MonthChoice { solar_month: Int, new_moons: Marks, rule: Rule, outcome: Outcome }

pub data Case { lunar_day: Int, evidence: Evidence, outcome: Outcome }

pub type Evidence = checkpoints(Marks) | lacks_checkpoint(day: Int)

// How many days a festival can be from the start of its solar month: that month, two lunations, and
// the days beside its lunar day.
const festival_reach = 34 + 2 * longest_lunation + days_beside_tithi

// Every solar month within reach of the years is looked at, and so is all that's within its reach.
// A festival is only followed up if it's beside the years, but its other month may be a lunation
// off.
pub fn scope_for(temple: Temple) -> Scope {
  Scope {
    month_padding: 2 * festival_reach,
    day_padding: longest_lunation + 3 * days_beside_tithi,
    checkpoints: Checkpoint.all.filter(
      at => temple.file.festivals.any(festival => festival.at == at)
    ),
  }
}

// Most occurrences have one possible month, one reading of their lunar day and a rule for it.
// That's all the evidence there is, so they need no lists.
pub type Entry = settled(Settled) | involved(Box<Proposal>)
pub data Settled { festival: Size, lunar_day: Int, reading: Reading, day: Int }

// Passes on every occurrence that has a possible date in the almanac's years, apart from those that
// an earlier batch has. They come in order of their first date, and then of the temple's file.
pub inline fn propose(almanac: Almanac, visit: fn(Entry)) {
  festivals = almanac.temple.file.festivals
  var search = Search(almanac)
  for position, festival in festivals { search.add_occurrences(position, festival) }
  for at in order_of(search.first_days) { visit(search.entries[at]) }
}

type Search {
  almanac: read Almanac,

  // The lunar days that are in or beside the years.
  first_tithi: Int,
  last_tithi: Int,

  // For each solar month within reach, its new moon if it clearly has just one.
  first_month: Int,
  sole_new_moons: List<Int?>,

  entries: List<Entry>,
  first_days: List<Int>,  // one for each entry
}

fn Search.new(almanac: Almanac) -> Search {
  beside = almanac.years.widened(days_beside_tithi * seconds_per_day)
  reach = almanac.years.widened(festival_reach * seconds_per_day)
  months = almanac.solar_months
  first_month = months.number_at(reach.start) + 1
  var near = almanac.new_moons.first
  sole_new_moons = List.filled_by(months.number_at(reach.end) + 1 - first_month, i => {
    while almanac.new_moon(near) < months.start_of(first_month + i) { near += 1 }
    sole_new_moon(almanac, first_month + i, near)
  })

  expected = (almanac.temple.entries_a_year() + 6) * (sole_new_moons.size / 12 + 1)
  var entries = List<Entry>(), first_days = List<Int>()
  entries.reserve(expected)
  first_days.reserve(expected)
  Search {
    almanac,
    first_tithi: almanac.tithis.number_at(beside.start),
    last_tithi: almanac.tithis.number_at(beside.end),
    first_month,
    sole_new_moons,
    entries,
    first_days,
  }
}

fn Search.add_occurrences(edit self, position: Size, festival: Festival) {
  almanac = @almanac
  offset = day_in_lunation(festival)
  first = (@first_tithi - offset).ceil_div(tithis_per_month)
  last = (@last_tithi - offset).floor_div(tithis_per_month)
  month = festival.month else {
    for lunation in first..last + 1 { @add_in_lunation(position, festival, lunation) }
    return
  }

  shift = if precedes_its_new_moon(almanac, festival) { 1 } else { 0 }
  skipped = (Int(month) - Int(names.month_named_by(@first_month))).floor_mod(12)
  for i in skipped..@sole_new_moons.size by 12 {
    if @sole_new_moons[i] is some(new_moon) {
      if first <= new_moon - shift <= last {
        @add_in_lunation(position, festival, new_moon - shift)
      }

      continue
    }

    choice = month_choice(almanac, festival, @first_month + i)
    if not choice.outcome.options.any(new_moon => first <= new_moon - shift <= last) { continue }
    @add_proposal(proposal_in_month(almanac, position, festival, choice))
  }
}

// Adds an occurrence whose month isn't in question.
inline fn Search.add_in_lunation(edit self, position: Size, festival: Festival, lunation: Int) {
  almanac = @almanac
  if settle(almanac, position, festival, lunation) is some(settled) {
    if not almanac.share.has(settled.day) { return }
    @entries.push(:settled(settled))
    @first_days.push(settled.day)
  } else {
    @add_proposal(Proposal.of(position, none, [day_case(almanac, festival, lunation)]))
  }
}

// The shortcut, for a lunar day that has one reading and a rule for it.
inline fn settle(almanac: Almanac, position: Size, festival: Festival, lunation: Int) -> Settled? {
  claim if result is some(settled) {
    is_settled_in(almanac, festival, lunation, settled.day)
      and settled.festival == position
      and settled.lunar_day == lunar_day_in(festival, lunation)
      and observance.is_only(settled.reading, day_leeway(almanac, festival, lunation))
  }

  lunar_day = lunation * tithis_per_month + day_in_lunation(festival)
  reading = try almanac.clear_reading(almanac.tithis.span(lunar_day), festival.at)
  :chosen(day) = day_rule(festival).apply(reading) else return none
  prove observance.is_only(reading, day_leeway(almanac, festival, lunation))
  prove not lacks_time(almanac, festival, lunation)
  proof observance.one_reading_has_one_answer(
    rule_for_day(festival),
    reading,
    day_leeway(almanac, festival, lunation),
  )
  Settled { festival: position, lunar_day, reading, day }
}

fn Search.add_proposal(edit self, take proposal: Proposal) {
  days = proposal.outcome.options
  first_day = days.min() else panic("it has a date")
  if not @almanac.share.prints(days) { return }
  @entries.push(:involved(Box.of(proposal)))
  @first_days.push(first_day)
}

fn day_in_lunation(festival: Festival) -> Int {
  festival.tithi - 1 + if festival.paksha is :krishna { tithis_per_paksha } else { 0 }
}

fn Proposal.of(festival: Size, take month: MonthChoice?, take cases: List<Case>) -> Proposal {
  // No possible date is dropped or added, and neither is any doubt about the month or the day.
  claim every case in old cases {
    every day in case.outcome.options { result.outcome.options.has(day) }
  }

  claim every day in result.outcome.options {
    any case in old cases { case.outcome.options.has(day) }
  }

  claim has_no_repeats(result.outcome.options) and result.festival == festival
  claim result.outcome.is_open
    == ((old month)?.outcome.is_open == true or any case in old cases { case.outcome.is_open })
  claim result.outcome.is_close
    == ((old month)?.outcome.is_close == true or any case in old cases { case.outcome.is_close })

  var outcome = Outcome {}
  if month is some(choice) { outcome = Outcome { ..choice.outcome, options: [] } }
  for case in cases { outcome.include(case.outcome) }
  Proposal { festival, month, cases, outcome }
}

// By purnimanta, a month's dark fortnight is the one that ends at the new moon that names it.
fn precedes_its_new_moon(almanac: Almanac, festival: Festival) -> Bool {
  almanac.temple.file.months is :purnimanta and festival.paksha is :krishna
}

// The shortcut for a solar month that clearly has one new moon. `near` is about its number.
inline fn sole_new_moon(almanac: Almanac, solar_month: Int, near: Int) -> Int? {
  claim if result is some(new_moon) { is_sole_new_moon(almanac, solar_month, new_moon) }

  span = almanac.solar_months.span(solar_month)
  reading =
    try almanac.new_moons.clear_reading(span, almanac.temple.file.sankranti_margin_seconds, near)
  if reading.end == reading.first + 1 { reading.first } else { none }
}

// Follows a festival into each lunation that's possible.
fn proposal_in_month(
  almanac: Almanac,
  position: Size,
  festival: Festival,
  take choice: MonthChoice,
) -> Proposal {
  spec number = (old choice).solar_month
  proved require festival.month is not none
  proved require is_month_outcome(choice.outcome, almanac, festival, choice.solar_month)

  claim result.festival == position and is_full_outcome(result.outcome, almanac, festival, number)

  shift = Int(precedes_its_new_moon(almanac, festival))
  lunations = choice.outcome.options.sorted().map(new_moon => new_moon - shift)
  prove every lunation: Int {
    lunations.has(lunation) == could_be_in(almanac, festival, number, lunation)
  }

  cases = lunations.map(lunation => day_case(almanac, festival, lunation))
  proof cases_make_the_occurrence(almanac, festival, number, lunations, cases)
  Proposal.of(position, choice, cases)
}

fn month_choice(almanac: Almanac, festival: Festival, solar_month: Int) -> MonthChoice {
  claim result.solar_month == solar_month
    and is_month_outcome(result.outcome, almanac, festival, solar_month)

  // A leap month lies between its solar month's two new moons. So it follows the earlier, and
  // precedes the later.
  if_twice: Pick? = festival.if_leap_month.map(pick => {
    if (pick is :leap) == precedes_its_new_moon(almanac, festival) { Pick.later } else { :earlier }
  })

  rule = Rule { if_twice, if_missed: festival.if_lost_month }
  span = almanac.solar_months.span(solar_month)
  margin = almanac.temple.file.sankranti_margin_seconds
  new_moons = almanac.new_moons.around(span, margin)
  outcome = rule.decide(span, new_moons, margin)
  MonthChoice { solar_month, new_moons, rule, outcome }
}

pub fn day_rule(festival: Festival) -> Rule {
  Rule { if_twice: festival.if_twice, if_missed: festival.if_missed }
}

fn day_case(almanac: Almanac, festival: Festival, lunation: Int) -> Case {
  claim result.lunar_day == lunar_day_in(festival, lunation)
  claim is_day_outcome(result.outcome, almanac, festival, lunation)
  claim has_no_repeats(result.outcome.options)

  lunar_day = lunation * tithis_per_month + day_in_lunation(festival)
  span = almanac.tithis.span(lunar_day)
  checkpoints = almanac.checkpoints_around(span, festival.at) catch e {
    return Case {
      lunar_day,
      evidence: :lacks_checkpoint(e.day),
      outcome: days_touched(almanac, span),
    }
  }

  outcome = day_rule(festival).decide(span, checkpoints, almanac.temple.file.tithi_margin_seconds)
  Case { lunar_day, evidence: :checkpoints(checkpoints), outcome }
}

// With no sunrise to go by, the committee chooses among the days that the lunar day touches.
fn days_touched(almanac: Almanac, span: Span) -> Outcome {
  var outcome = Outcome {}
  outcome.leave_open(almanac.day_at(span.start), almanac.day_at(span.end))
  outcome
}
