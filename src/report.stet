// Words the proposals and their reasons, for the priest to review.
import ./almanac { Almanac }
import ./daylight { Checkpoint }
import ./names
import ./observance { Marks, Outcome, Reading, Rule }
import ./planner { Case, MonthChoice, Proposal }
import ./series { Instant }
import ./temple { Festival, Temple }
import ./timeline { Span }

const indent = "    "

pub fn heading(temple: Temple, from: Int, to: Int) -> Text {
  years = if from == to { "{from}" } else { "{from} to {to}" }
  "{temple.file.name}: proposed festival dates for {years}, for the priest to review\n\n"
}

// Each entry is counted once, so one that's both close and open counts as close.
pub data Tally { settled: Int = 0, close: Int = 0, open: Int = 0 }

pub fn Tally.count(edit self, outcome: Outcome) {
  if outcome.settled() is not none {
    @settled += 1
  } else if outcome.is_close {
    @close += 1
  } else {
    @open += 1
  }
}

pub fn Tally.add(edit self, other: Tally) {
  @settled += other.settled
  @close += other.close
  @open += other.open
}

pub fn Tally.summary(self) -> Text {
  "{@settled} proposed, {@close} too close to call, {@open} more for the committee to decide\n"
}

pub fn entry(almanac: Almanac, proposal: Proposal) -> Text {
  festival = almanac.temple.file.festivals[proposal.festival]
  var text = headline(almanac.temple, festival, proposal.outcome)
  if proposal.month is some(month) { explain_month(edit text, almanac, month) }
  for case in proposal.cases { explain_day(edit text, almanac, festival, case) }
  text + "\n"
}

fn headline(temple: Temple, festival: Festival, outcome: Outcome) -> Text {
  if outcome.settled() is some(day) { return "{temple.day_text(day)}  {festival.name}\n" }

  dates = outcome.options.sorted().map(day => temple.day_text(day)).join(" or ")
  close = if outcome.is_close { "  [too close to call]" } else { "" }
  open = if outcome.is_open { "  [for the committee to decide]" } else { "" }
  "{dates}  {festival.name}{close}{open}\n"
}

// An ordinary month, with one new moon that's clear of both its ends, needs no explaining.
fn explain_month(edit text: Text, almanac: Almanac, month: MonthChoice) {
  temple = almanac.temple
  span = almanac.solar_months.span(month.solar_month)
  question = Question {
    subject: :month,
    span,
    marks: month.new_moons,
    margin: temple.file.sankranti_margin_seconds,
    rule: month.rule,
  }

  if question.readings() is [only] and only.end - only.first == 1 { return }
  name = names.month_named_by(month.solar_month).title
  text.add("{indent}The solar month whose new moon names {name} runs {span_text(temple, span)}.\n")
  question.explain(edit text, temple, month.outcome)
}

fn explain_day(edit text: Text, almanac: Almanac, festival: Festival, case: Case) {
  temple = almanac.temple
  span = almanac.tithis.span(case.lunar_day)
  text.add("{indent}{almanac.name_of(case.lunar_day)} runs {span_text(temple, span)}.\n")
  match case.evidence {
    :checkpoints(marks) => {
      question = Question {
        subject: :day(festival.at),
        span,
        marks,
        margin: temple.file.tithi_margin_seconds,
        rule: planner.day_rule(festival),
      }

      question.explain(edit text, temple, case.outcome)
    }
    :lacks_checkpoint(day) => {
      text.add("{indent}The sun doesn't rise and set as usual on {temple.date_of(day)}, ")
      text.add("so there's no {festival.at.name} to go by.\n")
    }
  }
}

fn span_text(temple: Temple, span: Span) -> Text {
  "from {temple.time_text(span.start)} to {temple.time_text(span.end)}"
}

// What a rule was asked.
type Question { subject: Subject, span: Span, marks: Marks, margin: observance.Margin, rule: Rule }
type Subject = month | day(Checkpoint)

fn Question.readings(self) -> List<Reading> { observance.readings(@span, @marks, @margin) }

fn Question.explain(self, edit text: Text, temple: Temple, outcome: Outcome) {
  readings = @readings()
  if readings is [only] {
    return text.add("{indent}It {@reading_text(temple, only)}.\n")
  }

  @explain_closeness(edit text, temple, "begins", @span.start)
  @explain_closeness(edit text, temple, "ends", @span.end)
  for i, reading in readings {
    text.add(
      "{indent}{if i == 0 { "Either" } else { "Or" }} it {@reading_text(temple, reading)}.\n"
    )
  }

  if not outcome.is_close { text.add("{indent}The outcome is the same either way.\n") }
}

fn Question.explain_closeness(self, edit text: Text, temple: Temple, verb: Str, boundary: Instant) {
  for i, time in @marks.times {
    if (boundary - time).abs() > @margin { continue }
    gap = "{(boundary - time).abs()} s {if boundary > time { "after" } else { "before" }}"
    mark = @mark_text(temple, @marks.first + i)
    text.add("{indent}It {verb} {gap} {mark}, which is within the margin of {@margin} s.\n")
  }
}

fn Question.reading_text(self, temple: Temple, reading: Reading) -> Text {
  count = reading.end - reading.first
  first = @mark_text(temple, reading.first)
  if count == 1 { return "holds at {first}" }

  facts = if count == 0 {
    "falls between {@mark_text(temple, reading.first - 1)} and {first}"
  } else {
    marks = List.filled_by(count, i => @mark_text(temple, reading.first + i))
    "holds at {marks.join(" and at ")}"
  }

  name = rule_name(@subject, is_missed: count == 0)
  match @rule.apply(reading) {
    :chosen(mark) => {
      later = if count == 0 { reading.first } else { reading.first + 1 }
      "{facts}, and {name} takes the {if mark == later { "later" } else { "earlier" }}"
    }
    :open(_, _) if count > 2 => "{facts}, which no rule covers"
    :open(_, _) => "{facts}, and there's no {name} rule"
  }
}

table rule_name(subject: Subject, is_missed: Bool) -> Str {
  :month  | false => "if_leap_month"
  :month  | true  => "if_lost_month"
  :day(_) | false => "if_twice"
  :day(_) | true  => "if_missed"
}

fn Question.mark_text(self, temple: Temple, number: Int) -> Text {
  time = temple.time_text(@marks.times[number - @marks.first])
  :day(checkpoint) = @subject else return "the new moon of {time}"

  // The time keeps its own date only if that's another, as a midnight's often is.
  date = "{temple.date_of(number)}"
  "{checkpoint.name} on {date} ({time.trim_prefix("{date} ")})"
}
