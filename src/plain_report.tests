// The plain version of all that's printed. It takes the years in one piece, puts every festival
// through the whole rule, and has the library word each time. It shares only the solvers and the
// proved rule with the program, and plain_sky and plain_planner check those.
import time { Date }
import ./boundaries
import ./coverage { Coverage }
import ./daylight { Checkpoint }
import ./formulas { Formulas }
import ./horizon { Daylight, Site }
import ./lanes
import ./names
import ./observance { Marks, Outcome, Pick, Reading, Rule }
import ./plain_coverage
import ./plain_planner
import ./temple { Festival, Temple, TempleFile }
import ./timeline { Span, Timeline }

const day_seconds = 86_400

pub type Years {
  temple: Temple,
  from: Int,
  to: Int,
  span: Span,
  tithis: Timeline,
  solar_months: Timeline,
  first_day: Int,
  daylight: List<Daylight>,
}

pub fn Years.new(sky: Formulas, temple: Temple, from: Int, to: Int) -> Years {
  span = Span { start: temple.start_of(from), end: temple.start_of(to + 1) }
  padded = Span { start: span.start - 290 * day_seconds, end: span.end + 260 * day_seconds }
  first_day = temple.place.day_at(padded.start)
  days = lanes.positions(temple.place.day_at(padded.end) - first_day).chunks(lanes.width).list()
  Years {
    temple,
    from,
    to,
    span,
    tithis: boundaries.Moon(sky).lunar_days(padded),
    solar_months: boundaries.solar_months(sky, padded),
    first_day,
    daylight: days.flat_map(row => Site(temple.place).solve_row(sky, first_day, row)),
  }
}

fn Years.time_text(self, at: Int) -> Text {
  @temple.zone.format("%F %T %Z", Moment.from_seconds(at))
}

fn Years.day_text(self, day: Int) -> Text {
  @temple.zone.format("%F %a", Moment.from_seconds(@temple.place.mean_noon(day)))
}

fn Years.date(self, day: Int) -> Date { @temple.date_of(day) }

fn Years.span_text(self, span: Span) -> Text {
  "{@time_text(span.start)} to {@time_text(span.end)}"
}

fn Years.name_of(self, lunar_day: Int) -> Text {
  first = lunar_day - lunar_day.floor_mod(30)
  new_moons = [@tithis.start_of(first), @tithis.start_of(first + 30)]
  signs = new_moons.map(at => @solar_months.number_at(at))
  by_next = @temple.file.months is :purnimanta and lunar_day - first >= 15
  margin = max(@temple.file.sankranti_margin_seconds, @temple.file.tithi_margin_seconds)
  is_close = @solar_months.boundaries.any(at => new_moons.any(moon => (moon - at).abs() <= margin))

  leap = if signs[0] == signs[1] { "Adhika " } else { "" }
  doubt = if is_close { " (month too close to call)" } else { "" }
  "{leap}{names.month_named_by(signs[Int(by_next)]).title} {names.tithi_name(lunar_day)}{doubt}"
}

fn Years.time_of(self, day: Int, checkpoint: Checkpoint) -> Int? {
  plain_planner.checkpoint_time(
    checkpoint,
    @daylight[day - @first_day],
    @daylight[day - @first_day + 1],
  )
}

data NoSuchMark { number: Int }

// Walks out from a mark that's close to the span's start, until it's past both ends and the margin.
fn marks_around(span: Span, margin: Int, near: Int, time_of: fn(Int) -> Int?) -> Marks {
  var first = near
  while time_of(first + 1) is some(next) and next < span.start - margin { first += 1 }
  while (time_of(first) else fail NoSuchMark { number: first }) >= span.start - margin {
    first -= 1
  }

  var times = List<Int>()
  loop {
    number = first + times.size
    time = time_of(number) else fail NoSuchMark { number }
    times.push(time)
    if time > span.end + margin { return Marks { first, times } }
  }
}

fn Years.checkpoints(self, span: Span, checkpoint: Checkpoint) -> Marks {
  margin = @temple.file.tithi_margin_seconds
  near = @temple.place.day_at(span.start - margin)
  marks_around(span, margin, near, day => @time_of(day, checkpoint))
}

pub fn Years.sunrise_list(self) -> Text {
  var text = ""
  for day in @temple.first_day_of(@from)..@temple.first_day_of(@to + 1) {
    text.add(@day_text(day))
    for event in [Checkpoint.sunrise, Checkpoint.sunset] {
      time = @time_of(day, event).map(at => "{event.name} {@time_text(at)}")
      text.add("  {time else "no {event.name}"}")
    }

    text.add("\n")
  }

  text
}

pub fn Years.tithi_list(self) -> Text {
  var text = ""
  for number in @tithis.number_at(@span.start)..=@tithis.number_at(@span.end - 1) {
    span = @tithis.span(number)
    text.add("{@span_text(span)}  {@name_of(number)}: {@sunrises_text(span)}\n")
  }

  text
}

fn Years.sunrises_text(self, span: Span) -> Text {
  marks = @checkpoints(span, :sunrise) catch e {
    return "the sun doesn't rise on {@date(e.number)}"
  }

  texts = observance.readings(span, marks, @temple.file.tithi_margin_seconds).map(reading => {
    Reading { first, end } = reading
    if first == end {
      return "between the sunrises of {@date(first - 1)} and {@date(first)}"
    }

    "sunrise on {List.filled_by(end - first, i => "{@date(first + i)}").join(" and ")}"
  })

  texts.join(", or ") + if texts.size > 1 { " [too close to call]" } else { "" }
}

data Entry { name: Text, outcome: Outcome = Outcome {}, reasons: Text = "" }

pub fn Years.festival_report(self) -> Text {
  (first, end) = (@temple.first_day_of(@from), @temple.first_day_of(@to + 1))
  entries = @temple.file.festivals
    .flat_map(festival => @entries(festival).map(entry => @as_kept(entry, festival)))
    .filter(entry => entry.outcome.options.any(day => first <= day < end))
    .sorted_by(entry => entry.outcome.options.sorted()[0])

  var text = heading(@temple.file, @from, @to)
  for entry in entries {
    text.add(entry.outcome.options.sorted().map(day => @day_text(day)).join(" or "))
    text.add("  {entry.name}")
    if entry.outcome.is_close { text.add("  [too close to call]") }
    if entry.outcome.is_open { text.add("  [for the committee to decide]") }
    text.add("\n{entry.reasons}\n")
  }

  settled = entries.count(entry => entry.outcome.settled() is not none)
  close = entries.count(entry => entry.outcome.is_close)
  open = entries.size - settled - close
  text + "{settled} proposed, {close} too close to call, {open} more for the committee to decide\n"
}

pub fn heading(file: TempleFile, from: Int, to: Int) -> Text {
  years = if from == to { "{from}" } else { "{from} to {to}" }
  numbers = [file.latitude, file.longitude, file.sunrise_altitude]
  sizes = numbers.map(number => "{number.to_fixed(3).trim_prefix("-")}")
  signs = numbers.map(number => Int(number >= 0.0))
  months = match file.months {
    :amanta => "amanta, ending at the new moon"
    :purnimanta => "purnimanta, ending at the full moon"
  }

  "{file.name}: proposed festival dates for {years}, for the priest to review\n"
    + "Place: {sizes[0]} {["south", "north"][signs[0]]}, {sizes[1]} {["west", "east"][signs[1]]}, "
    + "{file.time_zone}\n"
    + "Sunrise: the sun's center {sizes[2]} degrees {["below", "above"][signs[2]]} the horizon\n"
    + "Months: {months}\n\n"
}

fn Years.as_kept(self, take entry: Entry, festival: Festival) -> Entry {
  some(some(days)) = festival.days_after else return entry
  dates = entry.outcome.options.sorted().map(day => "{@date(day)}").join(" or ")
  count = if days == 1 { "1 day" } else { "{days} days" }
  entry.reasons.add("    The festival is kept {count} after {dates}.\n")
  entry.outcome.options = entry.outcome.options.map(day => day + days)
  entry
}

fn Years.lunation_at(self, at: Int) -> Int { @tithis.number_at(at).floor_div(30) }

fn Years.entries(self, festival: Festival) -> List<Entry> {
  (from, to) = (@span.start - 160 * day_seconds, @span.end + 130 * day_seconds)
  var entries = List<Entry>()
  month = festival.month else {
    for lunation in @lunation_at(from)..=@lunation_at(to) {
      var entry = Entry { name: festival.name }
      @add_day(edit entry, festival, lunation)
      entries.push(entry)
    }

    return entries
  }

  is_early = @temple.file.months is :purnimanta and festival.paksha is :krishna
  if_twice = festival.if_leap_month.map(pick => {
    if (pick is :leap) == is_early { Pick.later } else { Pick.earlier }
  })

  rule = Rule { if_twice, if_missed: festival.if_lost_month }
  margin = max(@temple.file.sankranti_margin_seconds, @temple.file.tithi_margin_seconds)
  for sign in @solar_months.number_at(from) + 1..=@solar_months.number_at(to) {
    if names.month_named_by(sign) != month { continue }
    span = @solar_months.span(sign)
    near = @lunation_at(span.start - margin)
    marks = marks_around(span, margin, near, n => @tithis.start_of(30 * n)) catch _ {
      panic("every lunation has a new moon")
    }

    outcome = rule.decide(span, marks, margin)
    var entry = Entry { name: festival.name, outcome: Outcome { ..outcome, options: [] } }
    if not (observance.readings(span, marks, margin) is [only] and only.end - only.first == 1) {
      entry.reasons = "    The solar month whose new moon names {month.title} runs from "
        + "{@span_text(span)}.\n{@reasons(Question { at: none, span, marks, margin, rule })}"
    }

    for moon in outcome.options.sorted() { @add_day(edit entry, festival, moon - Int(is_early)) }
    entries.push(entry)
  }

  entries
}

fn Years.add_day(self, edit entry: Entry, festival: Festival, lunation: Int) {
  number = 30 * lunation + festival.tithi + if festival.paksha is :krishna { 14 } else { -1 }
  span = @tithis.span(number)
  entry.reasons.add("    {@name_of(number)} runs from {@span_text(span)}.\n")
  at = festival.at else return @add_by_stretch(edit entry, festival, span)
  marks = @checkpoints(span, at) catch e {
    is_next_day = at is :midnight and @time_of(e.number, :sunset) is not none
    return @add_gap(edit entry, festival, span, at.name, e.number + Int(is_next_day))
  }

  rule = Rule { if_twice: festival.if_twice, if_missed: festival.if_missed }
  margin = @temple.file.tithi_margin_seconds
  entry.outcome.include(rule.decide(span, marks, margin))
  entry.reasons.add(@reasons(Question { at, span, marks, margin, rule }))
}

fn Years.add_gap(
  self,
  edit entry: Entry,
  festival: Festival,
  span: Span,
  missing: Str,
  cause: Int,
) {
  (first, last) = (@temple.place.day_at(span.start), @temple.place.day_at(span.end))
  entry.outcome.leave_open(first, last)
  for day in first - 5..=last + 5 {
    if plain_planner.could_fit(@temple.file, festival, span, day, n => @daylight[n - @first_day]) {
      entry.outcome.options.push_unique(day)
    }
  }

  entry.reasons.add("    The sun doesn't rise and set as usual on {@date(cause)}, ")
  entry.reasons.add("so there's no {missing} to go by.\n")
}

fn Years.add_by_stretch(self, edit entry: Entry, festival: Festival, span: Span) {
  (some(name), some(covering)) = (festival.during, festival.covering) else panic("it has both")
  stretch = @temple.file.stretches.get(name) else panic("it's defined")
  margin = @temple.file.tithi_margin_seconds
  near = @temple.place.day_at(span.start - margin)
  (first, stretches) = plain_coverage.stretches_around(
    stretch,
    span,
    margin,
    near,
    day => @daylight[day - @first_day],
  ) catch e {
    return @add_gap(edit entry, festival, span, name, e.cause)
  }

  readings = plain_coverage.readings(span, stretches, covering, margin)
  answers = readings.map(each => plain_coverage.answer(each, festival.if_twice, festival.if_missed))
  is_close = answers.any(answer => answer != answers[0])
  entry.outcome.include(Outcome {
    options: answers.flat_map(answer => answer.map(at => first + at)),
    is_open: answers.any(answer => answer.size > 1),
    is_close,
  })

  for at, times in stretches {
    if not readings.any(reading => plain_coverage.named(reading).has(at)) { continue }
    covered = times.end.clamp(span.start, span.end) - times.start.clamp(span.start, span.end)
    entry.reasons.add("    It covers {covered} of {times.end - times.start} s of {name} on ")
    entry.reasons.add("{@date(first + at)} ({@span_text(times)}).\n")
  }

  texts = readings.map(reading => @coverage_text(festival, first, reading))
  if texts is [only] { return entry.reasons.add("    It {only}.\n") }
  entry.reasons.add("    The margin of {margin} s allows more than one reading.\n")
  entry.reasons.add("    Either it {texts.join(".\n    Or it ")}.\n")
  if not is_close {
    entry.reasons.add("    The outcome is the same either way.\n")
  }
}

fn Years.coverage_text(self, festival: Festival, first_day: Int, reading: Coverage) -> Text {
  dates = plain_coverage.named(reading).map(at => "{@date(first_day + at)}")
  both = "counts on {dates.join(" and ")}"
  if reading.misses_less is some(pick) { return "{both}, and misses less of the {pick.name}" }
  match reading.days.end - reading.days.first {
    0 => "counts on neither {dates[0]} nor {dates[1]}, and {rule_text("if_missed", festival.if_missed)}"
    1 => both
    2 => "{both}, and {rule_text("if_twice", festival.if_twice)}"
    else => "{both}, which no rule covers"
  }
}

fn rule_text(name: Str, rule: Pick?) -> Text {
  if rule is some(pick) { "{name} takes the {pick.name}" } else { "there's no {name} rule" }
}

// One with no time of day is about the month.
data Question { at: Checkpoint?, span: Span, marks: Marks, margin: Int, rule: Rule }

fn Years.reasons(self, question: Question) -> Text {
  Question { at: _, span, marks, margin, rule } = question
  readings = observance.readings(span, marks, margin)
  if readings is [only] { return "    It {@reading_text(question, only)}.\n" }

  var text = ""
  for (verb, boundary) in [("begins", span.start), ("ends", span.end)] {
    for i, time in marks.times {
      if (boundary - time).abs() > margin { continue }
      gap = "{(boundary - time).abs()} s {if boundary > time { "after" } else { "before" }}"
      mark = @mark_text(question, marks.first + i)
      text.add("    It {verb} {gap} {mark}, which is within the margin of {margin} s.\n")
    }
  }

  for i, reading in readings {
    text.add("    {if i == 0 { "Either" } else { "Or" }} it {@reading_text(question, reading)}.\n")
  }

  is_close = rule.decide(span, marks, margin).is_close
  if is_close { text } else { text + "    The outcome is the same either way.\n" }
}

fn Years.reading_text(self, question: Question, reading: Reading) -> Text {
  count = reading.end - reading.first
  first = if count == 0 { reading.first - 1 } else { reading.first }
  marks = List.filled_by(if count == 0 { 2 } else { count }, i => @mark_text(question, first + i))
  if count == 1 { return "holds at {marks[0]}" }

  facts = if count == 0 {
    "falls between {marks.join(" and ")}"
  } else {
    "holds at {marks.join(" and at ")}"
  }

  rules = ["if_lost_month", "if_leap_month", "if_missed", "if_twice"]
  name = rules[2 * Int(question.at is not none) + Int(count > 0)]
  match question.rule.apply(reading) {
    :chosen(mark) if mark == first => "{facts}, and {name} takes the earlier"
    :chosen(_) => "{facts}, and {name} takes the later"
    :open(_, _) if count > 2 => "{facts}, which no rule covers"
    :open(_, _) => "{facts}, and there's no {name} rule"
  }
}

fn Years.mark_text(self, question: Question, number: Int) -> Text {
  time = @time_text(question.marks.times[number - question.marks.first])
  checkpoint = question.at else return "the new moon of {time}"
  "{checkpoint.name} on {@date(number)} ({time.trim_prefix("{@date(number)} ")})"
}
