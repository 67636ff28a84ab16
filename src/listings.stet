// The tables that the priest can check a proposal against.
import ./almanac { Almanac }
import ./calendar { Calendar }
import ./observance { Reading }
import ./timeline { Span }

// Few lines are longer than these, so a page seldom has to grow.
const day_line_bytes = 88
const tithi_line_bytes = 112

pub fn day_lines(almanac: Almanac) -> List<u8> {
  calendar = almanac.calendar
  var out = List<u8>()
  out.reserve((almanac.end_day - almanac.first_day) * day_line_bytes)
  for day in almanac.first_day..almanac.end_day {
    calendar.write_day(edit out, day)
    if almanac.days.at(:sunrise).on(day) is some(at) {
      out.extend("  sunrise ")
      calendar.write_time(edit out, at)
    } else {
      out.extend("  no sunrise")
    }

    if almanac.days.at(:sunset).on(day) is some(at) {
      out.extend("  sunset ")
      calendar.write_time(edit out, at)
    } else {
      out.extend("  no sunset")
    }

    out.push('\n')
  }

  out
}

pub fn tithi_lines(almanac: Almanac) -> List<u8> {
  var out = List<u8>()
  out.reserve((almanac.end_tithi - almanac.first_tithi) * tithi_line_bytes)
  for lunar_day in almanac.first_tithi..almanac.end_tithi {
    span = almanac.tithis.span(lunar_day)
    almanac.calendar.write_span(edit out, span)
    out.extend("  ")
    almanac.write_name(edit out, lunar_day)
    out.extend(": ")
    write_sunrises(edit out, almanac, span)
    out.push('\n')
  }

  out
}

fn write_sunrises(edit out: List<u8>, almanac: Almanac, tithi: Span) {
  sunrises = almanac.checkpoints_around(tithi, :sunrise) catch e {
    out.extend("the sun doesn't rise on ")
    return almanac.calendar.write_date(edit out, e.number)
  }

  readings = observance.readings(tithi, sunrises, almanac.temple.file.tithi_margin_seconds)
  for i, reading in readings {
    if i > 0 { out.extend(", or ") }
    write_reading(edit out, almanac.calendar, reading)
  }

  if readings.size > 1 { out.extend(" [too close to call]") }
}

inline fn write_reading(edit out: List<u8>, calendar: Calendar, reading: Reading) {
  var first = reading.first, end = reading.end
  if first == end {
    out.extend("between the sunrises of ")
    (first, end) = (first - 1, first + 1)
  } else {
    out.extend("sunrise on ")
  }

  calendar.write_date(edit out, first)
  for day in first + 1..end {
    out.extend(" and ")
    calendar.write_date(edit out, day)
  }
}
