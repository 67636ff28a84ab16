// The tables that the priest can check a proposal against.
import ./almanac { Almanac, Observatory, Scope, days_beside_tithi, longest_lunation }
import ./batch { Batch }
import ./page { Page, Sheet }
import ./calendar { Calendar }
import ./observance { Reading }
import ./timeline { Span, Timeline }

// Few lines are longer than these, so a page seldom has to grow.
const day_line_bytes = 88
const tithi_line_bytes = 112

// This needs no almanac, since the moon plays no part in it.
pub fn day_lines(observatory: Observatory, batch: Batch, take sheet: Sheet) -> Sheet {
  temple = observatory.temple
  (first, end) = (temple.first_day_of(batch.from), temple.first_day_of(batch.to + 1))
  days = observatory.sun.days(first, end, [:sunrise, :sunset])
  span = Span { start: temple.place.mean_noon(first - 1), end: temple.place.mean_noon(end) }
  calendar = Calendar(temple, span)
  var page = Page(calendar, sheet, (end - first) * day_line_bytes)
  (sunrises, sunsets) = (days.at(:sunrise), days.at(:sunset))
  for day in first..end {
    page.add_day(page.date_of(day))
    if sunrises.on(day) is some(at) {
      page.add("  sunrise ")
      page.add_time(page.stamp(at))
    } else {
      page.add("  no sunrise")
    }

    if sunsets.on(day) is some(at) {
      page.add("  sunset ")
      page.add_time(page.stamp(at))
    } else {
      page.add("  no sunset")
    }

    page.add("\n")
  }

  page.finish()
}

pub fn tithi_lines(observatory: Observatory, batch: Batch, take sheet: Sheet) -> Sheet {
  // A lunar day's name depends on both ends of its lunation.
  scope = Scope {
    month_padding: longest_lunation,
    day_padding: 2 * days_beside_tithi,
    checkpoints: [:sunrise],
  }

  almanac = Almanac(observatory, batch, scope)
  (tithis, sunrises) = (almanac.tithis, almanac.days.at(:sunrise))
  (first, end) = tithis_to_list(tithis, almanac.years, is_first: batch.years_before == 0)
  calendar = Calendar(almanac.temple, almanac.padded)
  var page = Page(calendar, sheet, (end - first) * tithi_line_bytes), aside = Page(calendar)
  var start_time = page.stamp(tithis.start_of(first))
  for lunar_day in first..end {
    span = almanac.tithis.span(lunar_day)
    end_time = page.stamp(span.end)
    page.add_span(start_time, end_time)
    start_time = end_time
    page.add("  ")
    almanac.month_names.write(edit page, lunar_day)
    page.add(": ")
    if almanac.clear_reading(span, sunrises) is some(reading) {
      write_reading(edit page, reading)
    } else {
      write_sunrises(edit aside, almanac, span)
      page.move_from(edit aside)
    }

    page.add("\n")
  }

  page.finish()
}

// Returns the lunar days `first..end` that a batch lists.
fn tithis_to_list(tithis: Timeline, years: Span, is_first: Bool) -> (Int, Int) {
  // Each is listed by the batch that it starts in, or by the first if it's under way by then. So
  // the batches' lists follow one another without gaps or overlaps.
  claim every number in tithis.first..tithis.end() {
    (start, end) =
      (tithis.boundaries[number - tithis.first], tithis.boundaries[number - tithis.first + 1])
    (result.0 <= number < result.1)
      == (years.start <= start < years.end or (is_first and start < years.start < end))
  }

  first = if is_first {
    tithis.number_at(years.start)
  } else {
    tithis.number_at(years.start - 1) + 1
  }

  (first, tithis.number_at(years.end - 1) + 1)
}

fn write_sunrises(edit page: Page, almanac: Almanac, tithi: Span) {
  sunrises = almanac.days.at(:sunrise)
  if almanac.gap_beside(tithi, sunrises) is some(day) {
    page.add("the sun doesn't rise on ")
    return page.add_date(page.date_of(day))
  }

  margin = almanac.temple.file.tithi_margin_seconds
  readings = observance.readings(tithi, sunrises.marks().around(tithi, margin), margin)
  for i, reading in readings {
    if i > 0 { page.add(", or ") }
    write_reading(edit page, reading)
  }

  if readings.size > 1 { page.add(" [too close to call]") }
}

inline fn write_reading(edit page: Page, reading: Reading) {
  if reading.count() == 0 { page.add("between the sunrises of ") } else { page.add("sunrise on ") }

  (first, last) = reading.named_marks()
  page.add_date(page.date_of(first))
  for day in first + 1..last + 1 {
    page.add(" and ")
    page.add_date(page.date_of(day))
  }
}
