// The tables that the priest can check a proposal against.
import ./almanac { Almanac }
import ./observance { Reading }
import ./series { Instant }
import ./temple { Temple }
import ./timeline { Span }

pub fn day_line(almanac: Almanac, day: Int) -> Text {
  temple = almanac.temple
  light = almanac.days.on(day)
  sunrise = event_text(temple, "sunrise", light.sunrise)
  "{temple.day_text(day)}  {sunrise}  {event_text(temple, "sunset", light.sunset)}\n"
}

fn event_text(temple: Temple, name: Str, instant: Instant?) -> Text {
  if instant is some(at) { "{name} {temple.time_text(at)}" } else { "no {name}" }
}

pub fn tithi_line(almanac: Almanac, lunar_day: Int) -> Text {
  temple = almanac.temple
  span = almanac.tithis.span(lunar_day)
  times = "{temple.time_text(span.start)} to {temple.time_text(span.end)}"
  "{times}  {almanac.name_of(lunar_day)}: {sunrises_text(almanac, span)}\n"
}

fn sunrises_text(almanac: Almanac, tithi: Span) -> Text {
  temple = almanac.temple
  sunrises = almanac.checkpoints_around(tithi, :sunrise) catch e {
    return "the sun doesn't rise on {temple.date_of(e.number)}"
  }

  readings = observance.readings(tithi, sunrises, temple.file.tithi_margin_seconds)
  texts = readings.map(reading => reading_text(temple, reading)).join(", or ")
  if readings.size > 1 { "{texts} [too close to call]" } else { texts }
}

fn reading_text(temple: Temple, reading: Reading) -> Text {
  if reading.first == reading.end {
    return "between the sunrises of {temple.date_of(reading.first - 1)} and {temple.date_of(reading.first)}"
  }

  dates = List.filled_by(reading.end - reading.first, i => "{temple.date_of(reading.first + i)}")
  "sunrise on {dates.join(" and ")}"
}
