// Words the proposals and their reasons, for the priest to review.
import ./almanac { Almanac, Observatory }
import ./batch { Batch }
import ./page { DateNumber, Page, Sheet }
import ./calendar { Calendar }
import ./coverage { Coverage, Windows }
import ./daylight { Checkpoint }
import ./names
import ./observance { Margin, Marks, Outcome, Pick, Reading, Rule }
import ./phrase { Phrase }
import ./planner { Case, MonthChoice, Proposal, SimpleEntry }
import ./series { Instant }
import ./temple { Festival, Temple, Timing }
import ./timeline { Span }

pub fn heading(temple: Temple, from: Int, to: Int) -> Text {
  years = if from == to { "{from}" } else { "{from} to {to}" }
  file = temple.file
  (latitude, north_or_south) = size_and_side(file.latitude, "north", "south")
  (longitude, east_or_west) = size_and_side(file.longitude, "east", "west")
  (altitude, above_or_below) = size_and_side(file.sunrise_altitude, "above", "below")
  last_moon = if file.months is :amanta { "new" } else { "full" }
  """
    {file.name}: proposed festival dates for {years}, for the priest to review
    Place: {latitude} {north_or_south}, {longitude} {east_or_west}, {file.time_zone}
    Sunrise: the sun's center {altitude} degrees {above_or_below} the horizon
    Months: {file.months.name}, ending at the {last_moon} moon


    """
}

// A wrong word is easier to notice than a lost minus sign.
fn size_and_side(degrees: F64, positive: Str, negative: Str) -> (Text, Str) {
  (degrees.abs().to_fixed(3), if degrees < 0.0 { negative } else { positive })
}

// Each entry is counted once, so one that's both close and open counts as close.
pub data Tally { settled: Int = 0, close: Int = 0, open: Int = 0 }

fn Tally.count(edit self, outcome: Outcome) {
  if outcome.settled() is not none {
    @settled += 1
  } else if outcome.is_close {
    @close += 1
  } else {
    @open += 1
  }
}

pub fn Tally.add(edit self, other: Tally) {
  @settled += other.settled
  @close += other.close
  @open += other.open
}

pub fn Tally.summary(self) -> Text {
  "{@settled} proposed, {@close} too close to call, {@open} more for the committee to decide\n"
}

// Returns a batch's entries, and counts them.
pub fn entries(observatory: Observatory, batch: Batch, take sheet: Sheet) -> (Sheet, Tally) {
  almanac = Almanac(observatory, batch, planner.scope_for(observatory.temple))
  titles = almanac.temple.file.festivals.map(festival => Phrase<32>.of("  {festival.name}\n    "))
  expected_entries = almanac.temple.entries_a_year() * (batch.to - batch.from + 1)
  calendar = Calendar(almanac.temple, almanac.padded)
  var page = Page(calendar, sheet, expected_entries * entry_bytes), aside = Page(calendar)
  var tally = Tally {}
  planner.propose(almanac, entry => match entry {
    :simple(simple) => {
      write_simple_entry(edit page, edit aside, almanac, titles[simple.festival], simple)
      tally.settled += 1
    }
    :involved(proposal) => {
      write_proposal(edit aside, almanac, proposal)
      page.move_from(edit aside)
      tally.count(proposal.outcome)
    }
  })

  (page.finish(), tally)
}

// Entries are seldom longer than this on average, so a page seldom has to grow.
const entry_bytes = 208

inline fn write_simple_entry(
  edit page: Page,
  edit aside: Page,
  almanac: Almanac,
  title: Phrase<32>,
  simple: SimpleEntry,
) {
  SimpleEntry { festival: position, lunar_day, at, reading, day } = simple
  date = page.date_of(day)
  page.add_day(date)
  page.add_phrase(title)
  almanac.month_names.write(edit page, lunar_day)
  write_runs(edit page, almanac.tithis.span(lunar_day))
  marks = almanac.days.at(at).marks()
  if reading.count() == 1 {
    page.add("    It holds at ")
    write_checkpoint(edit page, at, date, marks.times[day - marks.first])
    return page.add(".\n\n")
  }

  page.add("    It ")
  festival = almanac.temple.file.festivals[position]
  question = Question { subject: :time_of_day(at), marks, rule: planner.day_rule(festival) }

  question.write_reading(edit aside, reading)
  page.move_from(edit aside)
  page.add("\n")
}

fn write_proposal(edit page: Page, almanac: Almanac, proposal: Proposal) {
  festival = almanac.temple.file.festivals[proposal.festival]
  write_headline(edit page, festival, proposal.outcome)
  if proposal.month is some(month) { explain_month(edit page, almanac, month) }
  for case in proposal.cases { explain_day(edit page, almanac, festival, case) }
  if festival.delay() > 0 { explain_delay(edit page, festival.delay(), proposal.outcome) }
  page.add("\n")
}

fn write_headline(edit page: Page, festival: Festival, outcome: Outcome) {
  for i, day in outcome.options.sorted() {
    if i > 0 { page.add(" or ") }
    page.add_day(page.date_of(day))
  }

  page.add("  ")
  page.add(festival.name)
  if outcome.is_close { page.add("  [too close to call]") }
  if outcome.is_open { page.add("  [for the committee to decide]") }
  page.add("\n")
}

fn explain_delay(edit page: Page, delay: Size, outcome: Outcome) {
  page.add("    The festival is kept {delay} {if delay == 1 { "day" } else { "days" }} after ")
  for i, day in outcome.options.sorted() {
    if i > 0 { page.add(" or ") }
    page.add_date(page.date_of(day - delay))
  }

  page.add(".\n")
}

// An ordinary month, with one new moon that's clear of both its ends, needs no explaining.
fn explain_month(edit page: Page, almanac: Almanac, month: MonthChoice) {
  span = almanac.solar_months.span(month.solar_month)
  margin = almanac.temple.month_margin()
  readings = observance.readings(span, month.new_moons, margin)
  if readings is [only] and only.count() == 1 { return }

  page.add("    The solar month whose new moon names ")
  page.add(names.month_named_by(month.solar_month).title)
  write_runs(edit page, span)
  question = Question { subject: :month, marks: month.new_moons, rule: month.rule }

  question.explain(edit page, span, margin, month.outcome)
}

fn explain_day(edit page: Page, almanac: Almanac, festival: Festival, case: Case) {
  span = almanac.tithis.span(case.lunar_day)
  page.add("    ")
  almanac.month_names.write(edit page, case.lunar_day)
  write_runs(edit page, span)
  (rule, margin) = (planner.day_rule(festival), almanac.temple.file.tithi_margin_seconds)
  match case.evidence {
    :checkpoints(at, marks) => {
      question = Question { subject: :time_of_day(at), marks, rule }
      question.explain(edit page, span, margin, case.outcome)
    }
    :coverage(name, readings) => {
      windows = almanac.timetable(festival.timing()).windows
      write_covers(edit page, name, windows, span, readings)
      question = Question { subject: :stretch, marks: windows.starts, rule }
      question.explain_coverage(edit page, readings, margin, case.outcome)
    }
    :lacks_time(day) => explain_gap(edit page, almanac, festival.timing(), day)
  }
}

fn explain_gap(edit page: Page, almanac: Almanac, timing: Timing, day: Int) {
  (missing, cause) = match timing {
    :at(at) => (at.name, almanac.days.cause_of_gap(at, day))
    :during(name, _) => (name, almanac.temple.stretch(name).cause_of_gap(almanac.days, day))
  }

  page.add("    The sun doesn't rise and set as usual on ")
  page.add_date(page.date_of(cause))
  page.add(", so there's no ")
  page.add(missing)
  page.add(" to go by.\n")
}

// Writes a line for each day that any of the readings names.
fn write_covers(edit page: Page, name: Str, windows: Windows, span: Span, readings: [Coverage]) {
  var days = List<Int>()
  for reading in readings {
    (first, last) = reading.days.named_marks()
    for day in first..=last { days.push_unique(day) }
  }

  days.sort()
  for day in days {
    (start, end) = (windows.start_on(day), windows.end_on(day))
    page.add("    It covers {windows.covered(day, span)} of {end - start} s of {name} on ")
    page.add_date(page.date_of(day))
    page.add(" (")
    page.add_span(page.stamp(start), page.stamp(end))
    page.add(").\n")
  }
}

inline fn write_runs(edit page: Page, span: Span) {
  page.add(" runs from ")
  page.add_span(page.stamp(span.start), page.stamp(span.end))
  page.add(".\n")
}

// What a rule was asked about a span. The marks are new moons, times of day or a stretch's starts.
type Question { subject: Subject, marks: read Marks, rule: Rule }
type Subject = month | time_of_day(Checkpoint) | stretch

fn Question.explain(self, edit page: Page, span: Span, margin: Margin, outcome: Outcome) {
  readings = observance.readings(span, @marks, margin)
  if readings.size > 1 {
    @explain_closeness(edit page, "begins", span.start, margin)
    @explain_closeness(edit page, "ends", span.end, margin)
  }

  write_each(
    edit page,
    readings,
    outcome,
    (edit line, reading) => @write_reading(edit line, reading),
  )
}

fn Question.explain_coverage(
  self,
  edit page: Page,
  readings: [Coverage],
  margin: Margin,
  outcome: Outcome,
) {
  if readings.size > 1 {
    page.add("    The margin of {margin} s allows more than one reading.\n")
  }

  write_each(edit page, readings, outcome, (edit line, reading) => {
    @write_reading(edit line, reading.days, reading.misses_less)
  })
}

// Begins a sentence for each reading, and has `finish` end it.
fn write_each<T>(edit page: Page, readings: [T], outcome: Outcome, finish: fn(edit Page, T)) {
  if readings is [only] {
    page.add("    It ")
    return finish(edit page, only)
  }

  for i, reading in readings {
    page.add(if i == 0 { "    Either it " } else { "    Or it " })
    finish(edit page, reading)
  }

  if not outcome.is_close { page.add("    The outcome is the same either way.\n") }
}

fn Question.explain_closeness(self, edit page: Page, verb: Str, boundary: Instant, margin: Margin) {
  for i, time in @marks.times {
    gap = (boundary - time).abs()
    if gap > margin { continue }
    page.add("    It {verb} {gap} s {if boundary > time { "after" } else { "before" }} ")
    @write_mark(edit page, @marks.first + i)
    page.add(", which is within the margin of {margin} s.\n")
  }
}

// Ends a sentence about the span. `misses_less` is for two stretches that are compared by `most`.
fn Question.write_reading(self, edit page: Page, reading: Reading, misses_less: Pick? = none) {
  (first, last) = reading.named_marks()
  (opening, separator) = words_for_marks(@subject, is_missed: reading.count() == 0)
  for number in first..=last {
    page.add(if number == first { opening } else { separator })
    @write_mark(edit page, number)
  }

  if misses_less is some(pick) {
    page.add(", and misses less of the ")
    page.add(pick.name)
  } else if reading.count() != 1 {
    @write_ruling(edit page, reading)
  }

  page.add(".\n")
}

// What comes before the first of a reading's marks, and before each of the others.
table words_for_marks(subject: Subject, is_missed: Bool) -> (Str, Str) {
  :month or :time_of_day(_) | false => ("holds at ", " and at ")
  :month or :time_of_day(_) | true  => ("falls between ", " and ")
  :stretch                  | false => ("counts on ", " and ")
  :stretch                  | true  => ("counts on neither ", " nor ")
}

fn Question.write_ruling(self, edit page: Page, reading: Reading) {
  name = rule_name(@subject, is_missed: reading.count() == 0)
  match @rule.apply(reading) {
    :chosen(mark) => {
      (_, later) = reading.named_marks()
      page.add(", and ")
      page.add(name)
      page.add(if mark == later { " takes the later" } else { " takes the earlier" })
    }
    :open(_, _) if reading.count() > 2 => page.add(", which no rule covers")
    :open(_, _) => {
      page.add(", and there's no ")
      page.add(name)
      page.add(" rule")
    }
  }
}

table rule_name(subject: Subject, is_missed: Bool) -> Str {
  :month                      | false => "if_leap_month"
  :month                      | true  => "if_lost_month"
  :time_of_day(_) or :stretch | false => "if_twice"
  :time_of_day(_) or :stretch | true  => "if_missed"
}

fn Question.write_mark(self, edit page: Page, number: Int) {
  time = @marks.times[number - @marks.first]
  match @subject {
    :month => {
      page.add("the new moon of ")
      page.add_time(page.stamp(time))
    }
    :time_of_day(at) => write_checkpoint(edit page, at, page.date_of(number), time)
    :stretch => page.add_date(page.date_of(number))
  }
}

const checkpoint_phrases: List<Phrase<16>> =
  Checkpoint.all.map(at => Phrase<16>.of("{at.name} on "))

inline fn write_checkpoint(edit page: Page, at: Checkpoint, date: DateNumber, time: Instant) {
  page.add_phrase(checkpoint_phrases[Int(at)])
  page.add_date_and_time(date, page.stamp(time))
}
