import tzdata
import ./formulas { Year }
import ./samples
import ./temple { Temple }
import ./timeline { Span }

fn Page.take_text(edit self) -> Text { @finish().text().utf8_lossy() }

// Tries both ends of the years, the seconds on each side of each change, and a spread of others.
fn expect_library_wording(zone_name: Str, from: Year, to: Year) {
  temple = Temple.of(samples.temple_at(0.0, 0.0, zone_name))
  span = Span { start: temple.start_of(from), end: temple.start_of(to + 1) }
  dates = Calendar(temple, span)
  var page = Page(dates)
  var instants = List.filled_by(51, i => span.start + (span.end - span.start) * i / 50)
  var last = Moment.from_seconds(span.start)
  while temple.zone.next_change(last) is some(change) and change.seconds() < span.end {
    instants.extend([change.seconds() - 1, change.seconds()])
    last = change
  }

  for instant in instants {
    page.add_time(page.stamp(instant))
    expect page.take_text() == temple.zone.format("%F %T %Z", Moment.from_seconds(instant))
    day = temple.place.day_at(instant)
    page.add_day(page.date_of(day))
    expect page.take_text()
      == temple.zone.format("%F %a", Moment.from_seconds(temple.place.mean_noon(day)))
  }
}

test "dates and times are worded as the library does, in any zone" (pick: u16, year: Year) {
  zones = tzdata.names()
  expect_library_wording(zones[Int(pick) % zones.size], year, year)
}

test "dates and times are worded as the library does, through the oddest clocks' history" {
  zone_name = each(
    "America/New_York",
    "Africa/Casablanca",
    "America/Juneau",
    "Asia/Kathmandu",
    "Asia/Manila",
    "Australia/Lord_Howe",
    "Pacific/Kwajalein",
  )

  expect_library_wording(zone_name, 1840, 2101)
}

test "every name that any zone's clocks have had fits" {
  set_time_limit(120s)
  for name in tzdata.names() {
    temple = Temple.of(samples.temple_at(0.0, 0.0, name))
    var at = Moment.from_seconds(temple.start_of(2))
    loop {
      expect ClockSize.of("hh:mm:ss {temple.zone.offset_at(at).name}".size) is not none
      at = temple.zone.next_change(at) else break
      if at.seconds() > temple.start_of(2200) { break }
    }
  }
}

test "a phrase of any length is written whole" (before: List<u8>, text: List<u8>) {
  temple = Temple.of(samples.temple_file())
  dates = Calendar(temple, Span { start: 0, end: 1 })
  var page = Page(dates)
  page.add(before)
  page.add_phrase(Phrase<4>.of(text))
  expect page.finish().text() == before + text
}

test "nothing shows through from a sheet's last use" (first: List<u8>, second: List<u8>) {
  dates = Calendar(Temple.of(samples.temple_file()), Span { start: 0, end: 1 })
  var page = Page(dates)
  page.add(first)
  page = Page(dates, page.finish())
  page.add(second)
  expect page.finish().text() == second
}
