// Words the proposals and their reasons, for the priest to review.
import ./almanac { Almanac, Observatory }
import ./batch { Batch }
import ./calendar { Calendar }
import ./daylight { Checkpoint }
import ./names
import ./observance { Margin, Marks, Outcome, Reading, Rule }
import ./phrase { Phrase }
import ./planner { Case, MonthChoice, Proposal, Settled }
import ./series { Instant }
import ./temple { Festival, Temple }
import ./timeline { Span }

pub fn heading(temple: Temple, from: Int, to: Int) -> Text {
  years = if from == to { "{from}" } else { "{from} to {to}" }
  "{temple.file.name}: proposed festival dates for {years}, for the priest to review\n\n"
}

// Each entry is counted once, so one that's both close and open counts as close.
pub data Tally { settled: Int = 0, close: Int = 0, open: Int = 0 }

fn Tally.count(edit self, outcome: Outcome) {
  if outcome.settled() is not none {
    @settled += 1
  } else if outcome.is_close {
    @close += 1
  } else {
    @open += 1
  }
}

pub fn Tally.add(edit self, other: Tally) {
  @settled += other.settled
  @close += other.close
  @open += other.open
}

pub fn Tally.summary(self) -> Text {
  "{@settled} proposed, {@close} too close to call, {@open} more for the committee to decide\n"
}

// Returns a batch's entries, and counts them.
pub fn entries(observatory: Observatory, batch: Batch) -> (List<u8>, Tally) {
  almanac = Almanac(observatory, batch, planner.scope_for(observatory.temple))
  titles = almanac.temple.file.festivals.map(festival => Phrase<32>.of("  {festival.name}\n    "))
  var out = List<u8>(), tally = Tally {}
  out.reserve(almanac.temple.entries_a_year() * (batch.to - batch.from + 1) * entry_bytes)
  planner.propose(almanac, entry => match entry {
    :settled(settled) => {
      write_settled(edit out, almanac, titles[settled.festival], settled)
      tally.settled += 1
    }
    :involved(proposal) => {
      write_proposal(edit out, almanac, proposal)
      tally.count(proposal.outcome)
    }
  })

  (out, tally)
}

// Entries are seldom longer than this on average, so a page seldom has to grow.
const entry_bytes = 208

inline fn write_settled(edit out: List<u8>, almanac: Almanac, title: Phrase<32>, settled: Settled) {
  Settled { festival: position, lunar_day, reading, day } = settled
  (calendar, festival) = (almanac.calendar, almanac.temple.file.festivals[position])
  calendar.write_day(edit out, day)
  title.write(edit out)
  almanac.write_name(edit out, lunar_day)
  write_runs(edit out, calendar, almanac.tithis.span(lunar_day))
  marks = almanac.days.at(festival.at).marks
  if reading.end == reading.first + 1 {
    out.extend("    It holds at ")
    write_checkpoint(edit out, calendar, festival.at, day, marks.times[day - marks.first])
    return out.extend(".\n\n")
  }

  out.extend("    It ")
  question = Question {
    calendar,
    subject: :day(festival.at),
    marks,
    rule: planner.day_rule(festival),
  }

  question.write_reading(edit out, reading)
  out.push('\n')
}

fn write_proposal(edit out: List<u8>, almanac: Almanac, proposal: Proposal) {
  festival = almanac.temple.file.festivals[proposal.festival]
  write_headline(edit out, almanac.calendar, festival, proposal.outcome)
  if proposal.month is some(month) { explain_month(edit out, almanac, month) }
  for case in proposal.cases { explain_day(edit out, almanac, festival, case) }
  out.push('\n')
}

fn write_headline(edit out: List<u8>, calendar: Calendar, festival: Festival, outcome: Outcome) {
  for i, day in outcome.options.sorted() {
    if i > 0 { out.extend(" or ") }
    calendar.write_day(edit out, day)
  }

  out.extend("  ")
  out.extend(festival.name)
  if outcome.is_close { out.extend("  [too close to call]") }
  if outcome.is_open { out.extend("  [for the committee to decide]") }
  out.push('\n')
}

// An ordinary month, with one new moon that's clear of both its ends, needs no explaining.
fn explain_month(edit out: List<u8>, almanac: Almanac, month: MonthChoice) {
  span = almanac.solar_months.span(month.solar_month)
  margin = almanac.temple.file.sankranti_margin_seconds
  readings = observance.readings(span, month.new_moons, margin)
  if readings is [only] and only.end - only.first == 1 { return }

  out.extend("    The solar month whose new moon names ")
  out.extend(names.month_named_by(month.solar_month).title)
  write_runs(edit out, almanac.calendar, span)
  question = Question {
    calendar: almanac.calendar,
    subject: :month,
    marks: month.new_moons,
    rule: month.rule,
  }

  question.explain(edit out, span, margin, month.outcome)
}

fn explain_day(edit out: List<u8>, almanac: Almanac, festival: Festival, case: Case) {
  span = almanac.tithis.span(case.lunar_day)
  out.extend("    ")
  almanac.write_name(edit out, case.lunar_day)
  write_runs(edit out, almanac.calendar, span)
  match case.evidence {
    :checkpoints(marks) => {
      question = Question {
        calendar: almanac.calendar,
        subject: :day(festival.at),
        marks,
        rule: planner.day_rule(festival),
      }

      question.explain(edit out, span, almanac.temple.file.tithi_margin_seconds, case.outcome)
    }
    :lacks_checkpoint(day) => {
      out.extend("    The sun doesn't rise and set as usual on ")
      almanac.calendar.write_date(edit out, day)
      out.extend(", so there's no ")
      out.extend(festival.at.name)
      out.extend(" to go by.\n")
    }
  }
}

inline fn write_runs(edit out: List<u8>, calendar: Calendar, span: Span) {
  out.extend(" runs from ")
  calendar.write_span(edit out, span)
  out.extend(".\n")
}

// What a rule was asked about a span.
type Question { calendar: read Calendar, subject: Subject, marks: read Marks, rule: Rule }
type Subject = month | day(Checkpoint)

fn Question.explain(self, edit out: List<u8>, span: Span, margin: Margin, outcome: Outcome) {
  readings = observance.readings(span, @marks, margin)
  if readings is [only] {
    out.extend("    It ")
    return @write_reading(edit out, only)
  }

  @explain_closeness(edit out, "begins", span.start, margin)
  @explain_closeness(edit out, "ends", span.end, margin)
  for i, reading in readings {
    out.extend(if i == 0 { "    Either it " } else { "    Or it " })
    @write_reading(edit out, reading)
  }

  if not outcome.is_close { out.extend("    The outcome is the same either way.\n") }
}

fn Question.explain_closeness(
  self,
  edit out: List<u8>,
  verb: Str,
  boundary: Instant,
  margin: Margin,
) {
  for i, time in @marks.times {
    gap = (boundary - time).abs()
    if gap > margin { continue }
    out.extend("    It {verb} {gap} s {if boundary > time { "after" } else { "before" }} ")
    @write_mark(edit out, @marks.first + i)
    out.extend(", which is within the margin of {margin} s.\n")
  }
}

// Ends a sentence about the span.
fn Question.write_reading(self, edit out: List<u8>, reading: Reading) {
  count = reading.end - reading.first
  if count == 0 {
    out.extend("falls between ")
    @write_mark(edit out, reading.first - 1)
    out.extend(" and ")
  } else {
    out.extend("holds at ")
  }

  @write_mark(edit out, reading.first)
  for number in reading.first + 1..reading.end {
    out.extend(" and at ")
    @write_mark(edit out, number)
  }

  if count != 1 { @write_ruling(edit out, reading) }
  out.extend(".\n")
}

fn Question.write_ruling(self, edit out: List<u8>, reading: Reading) {
  count = reading.end - reading.first
  name = rule_name(@subject, is_missed: count == 0)
  match @rule.apply(reading) {
    :chosen(mark) => {
      later = if count == 0 { reading.first } else { reading.first + 1 }
      out.extend(", and ")
      out.extend(name)
      out.extend(if mark == later { " takes the later" } else { " takes the earlier" })
    }
    :open(_, _) if count > 2 => out.extend(", which no rule covers")
    :open(_, _) => {
      out.extend(", and there's no ")
      out.extend(name)
      out.extend(" rule")
    }
  }
}

table rule_name(subject: Subject, is_missed: Bool) -> Str {
  :month  | false => "if_leap_month"
  :month  | true  => "if_lost_month"
  :day(_) | false => "if_twice"
  :day(_) | true  => "if_missed"
}

fn Question.write_mark(self, edit out: List<u8>, number: Int) {
  time = @marks.times[number - @marks.first]
  match @subject {
    :month => {
      out.extend("the new moon of ")
      @calendar.write_time(edit out, time)
    }
    :day(checkpoint) => write_checkpoint(edit out, @calendar, checkpoint, number, time)
  }
}

const checkpoint_phrases: List<Phrase<16>> =
  Checkpoint.all.map(at => Phrase<16>.of("{at.name} on "))

inline fn write_checkpoint(
  edit out: List<u8>,
  calendar: Calendar,
  at: Checkpoint,
  day: Int,
  time: Instant,
) {
  checkpoint_phrases[Int(at)].write(edit out)
  calendar.write_date_and_time(edit out, day, time)
}
