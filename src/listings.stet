// The tables that the priest can check a proposal against.
import ./almanac { Almanac, Observatory, Scope, days_beside_tithi, longest_lunation }
import ./batch { Batch }
import ./calendar { Calendar }
import ./observance { Reading }
import ./timeline { Span }

// Few lines are longer than these, so a page seldom has to grow.
const day_line_bytes = 88
const tithi_line_bytes = 112

// This needs no almanac, since the moon plays no part in it.
pub fn day_lines(observatory: Observatory, batch: Batch) -> List<u8> {
  temple = observatory.temple
  (first, end) = (temple.first_day_of(batch.from), temple.first_day_of(batch.to + 1))
  days = observatory.sun.days(first, end, [:sunrise, :sunset])
  calendar = Calendar(temple, Span {
    start: temple.place.mean_noon(first - 1),
    end: temple.place.mean_noon(end),
  })

  var out = List<u8>()
  out.reserve((end - first) * day_line_bytes)
  for day in first..end {
    calendar.write_day(edit out, day)
    if days.at(:sunrise).on(day) is some(at) {
      out.extend("  sunrise ")
      calendar.write_time(edit out, at)
    } else {
      out.extend("  no sunrise")
    }

    if days.at(:sunset).on(day) is some(at) {
      out.extend("  sunset ")
      calendar.write_time(edit out, at)
    } else {
      out.extend("  no sunset")
    }

    out.push('\n')
  }

  out
}

pub fn tithi_lines(observatory: Observatory, batch: Batch) -> List<u8> {
  // A lunar day's name depends on both ends of its lunation.
  scope = Scope {
    month_padding: longest_lunation,
    day_padding: 2 * days_beside_tithi,
    checkpoints: [:sunrise],
  }

  almanac = Almanac(observatory, batch, scope)
  (tithis, years) = (almanac.tithis, almanac.years)
  first = if batch.is_first {
    tithis.number_at(years.start)
  } else {
    tithis.number_at(years.start - 1) + 1
  }

  end = tithis.number_at(years.end - 1) + 1

  var out = List<u8>()
  out.reserve((end - first) * tithi_line_bytes)
  for lunar_day in first..end {
    span = almanac.tithis.span(lunar_day)
    almanac.calendar.write_span(edit out, span)
    out.extend("  ")
    almanac.write_name(edit out, lunar_day)
    out.extend(": ")
    if almanac.clear_reading(span, :sunrise) is some(reading) {
      write_reading(edit out, almanac.calendar, reading)
    } else {
      write_sunrises(edit out, almanac, span)
    }

    out.push('\n')
  }

  out
}

fn write_sunrises(edit out: List<u8>, almanac: Almanac, tithi: Span) {
  sunrises = almanac.checkpoints_around(tithi, :sunrise) catch e {
    out.extend("the sun doesn't rise on ")
    return almanac.calendar.write_date(edit out, e.number)
  }

  readings = observance.readings(tithi, sunrises, almanac.temple.file.tithi_margin_seconds)
  for i, reading in readings {
    if i > 0 { out.extend(", or ") }
    write_reading(edit out, almanac.calendar, reading)
  }

  if readings.size > 1 { out.extend(" [too close to call]") }
}

inline fn write_reading(edit out: List<u8>, calendar: Calendar, reading: Reading) {
  var first = reading.first, end = reading.end
  if first == end {
    out.extend("between the sunrises of ")
    (first, end) = (first - 1, first + 1)
  } else {
    out.extend("sunrise on ")
  }

  calendar.write_date(edit out, first)
  for day in first + 1..end {
    out.extend(" and ")
    calendar.write_date(edit out, day)
  }
}
