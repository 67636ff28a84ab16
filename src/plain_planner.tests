// The plain version of the planner. It walks the calendar a date at a time, and asks the plain
// astronomy which lunar day it is at each sunrise. It calls none of the program's code.
import time { Date }
import tzdata
import zone { Zone }
import ./daylight { Checkpoint, Place }
import ./formulas { FormulasFile }
import ./horizon { Daylight }
import ./observance { Pick }
import ./plain_coverage
import ./plain_sky { first_second, lunar_day_at, solar_month_at }
import ./temple { Festival, TempleFile }
import ./timeline { Span }

const day = 86_400

// A sunrise or a new moon, with the lowest and highest numbers that its lunar day or solar month
// could have, given the margin.
data Sighting { low: Int, high: Int }

// What the rules say under each way of being wrong by the margin. Each lists one position among the
// sightings, or several that the committee has to choose from.
fn answers(seen: [Sighting?], number: Int, if_twice: Pick?, if_missed: Pick?) -> List<List<Int>>? {
  before = seen.find_last_where(each => each is some(s) and s.high < number) else return none
  after = seen.find_where(each => each is some(s) and s.low > number) else return none
  if seen[before..after].any(each => each is none) { return none }

  var found = List<List<Int>>()
  for (starts_early, ends_early) in [(true, true), (true, false), (false, true), (false, false)] {
    var held = List<Int>(), last_unbegun = before
    for at in before..after {
      sighting = seen[at] else panic("none is missing")
      has_begun = (if starts_early { sighting.high } else { sighting.low }) >= number
      has_ended = (if ends_early { sighting.high } else { sighting.low }) > number
      if has_begun and not has_ended { held.push(at) }
      if not has_begun { last_unbegun = at }
    }

    pick = if held.size == 0 { if_missed } else if held.size == 2 { if_twice } else { none }
    if held.size == 0 { held = [last_unbegun, last_unbegun + 1] }
    if pick == :earlier { held = [held[0]] }
    if pick == :later { held = [held[1]] }
    found.push_unique(held)
  }

  found
}

data Calendar {
  sky: FormulasFile,
  temple: TempleFile,
  clock: Zone,
  dates: List<Date>,
  light: List<Daylight>,
  sightings: Map<Checkpoint, List<Sighting?>>,  // one for each date
  first_lunation: Int,
  new_moons: List<Sighting?>,
}

fn noon_of(clock: Zone, date: Date) -> Int { clock.start_of_day(date).seconds() + day / 2 }

fn is_on_calendar(clock: Zone, date: Date) -> Bool {
  clock.to_local(clock.start_of_day(date)).date == date
}

// Turns the calendar's pages, one at a time.
fn date_after(clock: Zone, date: Date, days: Int) -> Date {
  if days == 0 { return date }
  next = date.plus_days(1) else panic("a date")
  date_after(clock, next, days - Int(is_on_calendar(clock, next)))
}

fn lunar_day_start(sky: FormulasFile, number: Int, near: Int) -> Int {
  first_second(near - 900 * day, near + 900 * day, at => lunar_day_at(sky, at) >= number)
    else panic("the lunar day is near")
}

pub fn checkpoint_time(checkpoint: Checkpoint, today: Daylight, tomorrow: Daylight) -> Int? {
  match checkpoint {
    :sunrise => today.sunrise
    :midday => ((try today.sunrise) + (try today.sunset)).floor_div(2)
    :sunset => today.sunset
    :midnight => ((try today.sunset) + (try tomorrow.sunrise)).floor_div(2)
  }
}

// Covers the year, 180 days before it and 150 after.
fn Calendar.new(sky: FormulasFile, temple: TempleFile, year: Int) -> Calendar {
  clock = tzdata.load(temple.time_zone) else panic("a known zone")
  place = Place {
    latitude: temple.latitude,
    longitude: temple.longitude,
    horizon: temple.sunrise_altitude,
  }

  dates = List
    .filled_by(697, n => Date.of(year, 1, 1)?.plus_days(n - 180) else panic("a date"))
    .filter(date => is_on_calendar(clock, date))
  light = dates.map(date => plain_sky.daylight_around(sky, place, noon_of(clock, date)))

  var sightings = Map<Checkpoint, List<Sighting?>>()
  margin = temple.tithi_margin_seconds
  for checkpoint in Set.of(temple.festivals.filter_map(festival => festival.at)) {
    sightings[checkpoint] = List.filled_by(dates.size - 1, n => {
      checkpoint_time(checkpoint, light[n], light[n + 1]).map(at => Sighting {
        low: lunar_day_at(sky, at - margin - 1),
        high: lunar_day_at(sky, at + margin),
      })
    })
  }

  start = noon_of(clock, dates[0])
  first_lunation = lunar_day_at(sky, start).floor_div(30) + 1
  month_margin = max(temple.sankranti_margin_seconds, margin)
  var new_moons = List<Sighting?>()
  for lunation in first_lunation..lunar_day_at(sky, start + 690 * day).floor_div(30) {
    at = lunar_day_start(sky, lunation * 30, start)
    new_moons.push(Sighting {
      low: solar_month_at(sky, at - month_margin - 1),
      high: solar_month_at(sky, at + month_margin),
    })
  }

  Calendar { sky, temple, clock, dates, light, sightings, first_lunation, new_moons }
}

data Entry { dates: List<Date> = [], is_close: Bool = false, is_open: Bool = false }

fn Entry.note(edit self, found: [List<Int>]) {
  if found.size > 1 { @is_close = true }
  if found.any(answer => answer.size > 1) { @is_open = true }
}

// Returns the date of the mean solar day that an instant is in.
fn Calendar.date_at(self, instant: Int) -> Date {
  ahead = (@temple.longitude * 240.0).round().to_int() else panic("finite")
  noon = (instant + ahead).floor_div(day) * day + day / 2 - ahead
  @clock.to_local(Moment.from_seconds(noon)).date
}

fn Calendar.day_answers(self, festival: Festival, number: Int) -> List<List<Int>>? {
  if festival.at is some(at) {
    seen = @sightings.get(at) else panic("each festival's are there")
    return answers(seen, number, festival.if_twice, festival.if_missed)
  }

  (some(name), some(covering)) = (festival.during, festival.covering) else panic("it has both")
  stretch = @temple.stretches.get(name) else panic("it's defined")
  (noon, margin) = (noon_of(@clock, @dates[0]), @temple.tithi_margin_seconds)
  span = Span {
    start: lunar_day_start(@sky, number, noon),
    end: lunar_day_start(@sky, number + 1, noon),
  }

  near = try @dates.find(@date_at(span.start - margin))
  (first, stretches) = plain_coverage.stretches_around(stretch, span, margin, near, at => {
    @light.get(at) else Daylight { sunrise: none, sunset: none }
  }) catch _ {
    return none
  }

  var found = List<List<Int>>()
  for reading in plain_coverage.readings(span, stretches, covering, margin) {
    answer = plain_coverage.answer(reading, festival.if_twice, festival.if_missed)
    found.push_unique(answer.map(at => first + at))
  }

  found
}

fn Calendar.add_dates(self, edit entry: Entry, festival: Festival, lunation: Int) {
  number = lunation * 30 + festival.tithi + if festival.paksha is :krishna { 14 } else { -1 }
  if @day_answers(festival, number) is some(found) {
    entry.note(found)
    for answer in found {
      for at in answer { entry.dates.push_unique(@dates[at]) }
    }

    return
  }

  entry.is_open = true
  near = noon_of(@clock, @dates[0])
  span = Span {
    start: lunar_day_start(@sky, number, near),
    end: lunar_day_start(@sky, number + 1, near),
  }

  for date in @date_at(span.start).through(@date_at(span.end)) { entry.dates.push_unique(date) }

  // No date that's a week away has a time in the lunar day.
  position = (span.start - near).floor_div(day)
  for at in max(position - 7, 1)..min(position + 9, @dates.size - 1) {
    if could_fit(@temple, festival, span, at, n => @light[n]) {
      entry.dates.push_unique(@dates[at])
    }
  }
}

// Whether a lunar day could hold a date's time of day, or overlap its stretch, within the margin.
pub fn could_fit(
  temple: TempleFile,
  festival: Festival,
  span: Span,
  date: Int,
  light: fn(Int) -> Daylight,
) -> Bool {
  (earliest, latest) =
    (span.start - temple.tithi_margin_seconds, span.end + temple.tithi_margin_seconds)
  if festival.at is some(at) {
    time = checkpoint_time(at, light(date), light(date + 1)) else return false
    return earliest <= time <= latest
  }

  stretch =
    temple.stretches.get(festival.during else panic("it has one")) else panic("it's defined")
  times = plain_coverage.stretch_on(stretch, date, light) catch _ { return false }
  max(times.start, earliest) <= min(times.end, latest)
}

fn Calendar.entries(self, festival: Festival) -> List<Entry> {
  var entries = List<Entry>()
  month = festival.month else {
    for at in 0..@new_moons.size {
      var entry = Entry {}
      @add_dates(edit entry, festival, @first_lunation + at)
      entries.push(entry)
    }

    return entries
  }

  // Of a doubled month's two bright fortnights, the leap one comes first. By purnimanta, of its two
  // dark ones, the regular one does.
  is_before_new_moon = @temple.months is :purnimanta and festival.paksha is :krishna
  if_twice: Pick? = match (festival.if_leap_month, is_before_new_moon) {
    (some(:leap), false) | (some(:regular), true) => :earlier
    (some(:regular), false) | (some(:leap), true) => :later
    (none, _) => none
  }

  first = solar_month_at(@sky, noon_of(@clock, @dates[0]))
  for solar_month in first..first + 25 {
    // Vaishakha, the second month, begins while the sun is in the first sign.
    if (solar_month - Int(month) + 1).floor_mod(12) != 0 { continue }
    found = answers(@new_moons, solar_month, if_twice, festival.if_lost_month) else continue
    var entry = Entry {}
    entry.note(found)
    for answer in found {
      for at in answer {
        @add_dates(edit entry, festival, @first_lunation + at - Int(is_before_new_moon))
      }
    }

    entries.push(entry)
  }

  entries
}

// Returns the first line of each entry that the year's report should have, in order.
pub fn headlines(sky: FormulasFile, temple: TempleFile, year: Int) -> List<Text> {
  calendar = Calendar(sky, temple, year)
  weekdays = ["Mon", "Tue", "Wed", "Thu", "Fri", "Sat", "Sun"]
  var lines = List<Text>()
  for festival in temple.festivals {
    days = if festival.days_after is some(some(given)) { given } else { 0 }
    for entry in calendar.entries(festival) {
      dates = entry.dates.map(date => date_after(calendar.clock, date, days))
      if not dates.any(date => date.year == year) { continue }
      var line = dates.sorted().map(date => "{date} {weekdays[date.weekday() - 1]}").join(" or ")
      line.add("  {festival.name}")
      if entry.is_close { line.add("  [too close to call]") }
      if entry.is_open { line.add("  [for the committee to decide]") }
      lines.push(line)
    }
  }

  lines.sorted_by(line => line[..10])
}
