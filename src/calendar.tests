import tzdata
import ./formulas { Year }
import ./samples

fn written(write: fn(edit List<u8>)) -> Text {
  var out = List<u8>()
  write(edit out)
  out.into_text_lossy()
}

// Tries both ends of the years, the seconds on each side of each change, and a spread of others.
fn expect_library_wording(zone_name: Str, from: Year, to: Year) {
  temple = Temple.of(samples.temple_at(0.0, 0.0, zone_name))
  span = Span { start: temple.start_of(from), end: temple.start_of(to + 1) }
  calendar = Calendar(temple, span)
  var instants = List.filled_by(51, i => span.start + (span.end - span.start) * i / 50)
  var last = Moment.from_seconds(span.start)
  while temple.zone.next_change(last) is some(change) and change.seconds() < span.end {
    instants.extend([change.seconds() - 1, change.seconds()])
    last = change
  }

  for instant in instants {
    expect written((edit out) => calendar.write_time(edit out, instant))
      == temple.zone.format("%F %T %Z", Moment.from_seconds(instant))
    day = temple.place.day_at(instant)
    expect written((edit out) => calendar.write_day(edit out, day))
      == temple.zone.format("%F %a", Moment.from_seconds(temple.place.mean_noon(day)))
  }
}

test "dates and times are worded as the library does, in any zone" (pick: u16, year: Year) {
  zones = tzdata.names()
  expect_library_wording(zones[Int(pick) % zones.size], year, year)
}

test "so they are through the history of the oddest clocks" {
  zone_name = each(
    "America/New_York",
    "Africa/Casablanca",
    "America/Juneau",
    "Asia/Kathmandu",
    "Asia/Manila",
    "Australia/Lord_Howe",
    "Pacific/Kwajalein",
  )

  expect_library_wording(zone_name, 1840, 2101)
}
