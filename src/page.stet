// A batch's text, with dates and times as the temple's clocks show them.
//
// Every method is inlined, so that a page stays in registers. That only lasts while it's never
// passed to a function that isn't inlined, so rare lines are worded on a second page, and moved.
import ./calendar { Calendar, ClockOffset, ClockSize }
import ./phrase { Phrase }
import ./series { Instant, seconds_per_day }

pub type Page {
  bytes: List<u8>,  // the text, and then room for more
  size: Size,
  calendar: read Calendar,

  // Times come nearly in order, so the last one's offset is kept at hand.
  position: Size,
  offset: read ClockOffset,
}

// A finished page. Its memory can be used for another, with no need to clear it.
pub type Sheet { bytes: List<u8> = [], size: Size = 0 }

pub fn Sheet.blank() -> Sheet { Sheet {} }
pub fn Sheet.text(self) -> [u8] { @bytes[..@size] }

// A date's position in the calendar.
pub type DateNumber = distinct Int

// An instant that's ready to be written, perhaps more than once.
pub type Stamp { date: DateNumber, clock: u64, blank: [u8; 16], size: ClockSize }

// A page that runs out of room gets this many bytes to spare.
const growth = 4096

// Dates and times are put in blocks of 16 bytes, and no method puts more than this.
const most_room = 80
const date_size = 10

// Writes over a sheet, and makes it at least as large as the text is expected to be.
pub inline fn Page.new(
  calendar: Calendar,
  take sheet: Sheet = Sheet {},
  expected_bytes: Size = 0,
) -> Page {
  var bytes = sheet.bytes
  if expected_bytes > bytes.size { bytes = List.filled(expected_bytes + growth, 0) }
  Page { bytes, size: 0, calendar, position: 0, offset: calendar.offsets[0] }
}

pub inline fn Page.finish(edit self) -> Sheet {
  Sheet { bytes: @bytes.take(), size: replace(edit @size, 0) }
}

inline fn Page.make_room(edit self, size: Size) {
  if @size + size > @bytes.size { @bytes.grow_to(@size + size + growth, 0) }
}

// Writes a whole block in room that has been made, and keeps `size` bytes of it.
inline fn Page.put(edit self, block: [u8], size: Size) {
  @bytes[@size..@size + block.size].copy_from(block)
  @size += size
}

pub inline fn Page.add(edit self, text: [u8]) {
  @make_room(text.size)
  @put(text, text.size)
}

pub inline fn Page.add_phrase<n>(edit self, phrase: Phrase<n>) {
  @make_room(n)
  @put(phrase.head, phrase.head_size)
  if not phrase.rest.is_empty() { @add(phrase.rest) }
}

pub inline fn Page.move_from(edit self, edit other: Page) {
  @add(other.bytes[..other.size])
  other.size = 0
}

// Returns the seconds on the clock since the calendar's first date began.
inline fn Page.local(edit self, instant: Instant) -> Size {
  while not @offset.start <= instant < @offset.end {
    @position += if instant < @offset.start { -1 } else { 1 }
    @offset = @calendar.offsets[@position]
  }

  instant - @offset.origin
}

// A solar day has the date that the temple's calendar shows at its noon.
pub inline fn Page.date_of(edit self, day: Int) -> DateNumber {
  DateNumber(@local(@calendar.noon + day * seconds_per_day) / seconds_per_day)
}

pub inline fn Page.stamp(edit self, instant: Instant) -> Stamp {
  seconds = @local(instant)
  Stamp {
    date: DateNumber(seconds / seconds_per_day),
    clock: calendar.clock_word(u32(seconds % seconds_per_day)),
    blank: @offset.blank,
    size: @offset.clock_size,
  }
}

inline fn Page.put_date(edit self, date: DateNumber, size: Size) {
  @put(@calendar.dates[Int(date)], size)
}

inline fn Page.put_clock(edit self, time: Stamp) {
  at = @size
  @put(time.blank, time.size)
  @bytes.store_le64(at, time.clock)
}

inline fn Page.put_time(edit self, time: Stamp) {
  @put_date(time.date, date_size + 1)
  @put_clock(time)
}

// Such as "2027-03-14".
pub inline fn Page.add_date(edit self, date: DateNumber) {
  @make_room(most_room)
  @put_date(date, date_size)
}

// Such as "2027-03-14 Sun".
pub inline fn Page.add_day(edit self, date: DateNumber) {
  @make_room(most_room)
  @put_date(date, date_size + 4)
}

// Such as "2027-03-14 07:32:10 EDT".
pub inline fn Page.add_time(edit self, time: Stamp) {
  @make_room(most_room)
  @put_time(time)
}

// Such as "2027-03-14 07:32:10 EDT to 2027-03-15 06:01:44 EDT".
pub inline fn Page.add_span(edit self, start: Stamp, end: Stamp) {
  @make_room(most_room)
  @put_time(start)
  @put(" to ", 4)
  @put_time(end)
}

// Such as "2027-03-14 (07:32:10 EDT)". The time keeps its own date only if that's another, as a
// midnight's often is.
pub inline fn Page.add_date_and_time(edit self, date: DateNumber, time: Stamp) {
  @make_room(most_room)
  @put_date(date, date_size)
  @put(" (", 2)
  @put_date(time.date, Int(time.date != date) * (date_size + 1))
  @put_clock(time)
  @put(")", 1)
}
