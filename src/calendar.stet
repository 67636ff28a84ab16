// Words the dates and times of a stretch of years as a temple's clocks show them. It asks the time
// zone once for each change of the clocks, and spells each date once.
import time { Date }
import ./phrase { Phrase }
import ./series { Instant, seconds_per_day }
import ./temple { Temple }
import ./timeline { Span }

pub type Calendar {
  origin: Instant,  // when dates[0] begins in UTC
  noon: Instant,    // the mean noon of solar day 0
  dates: List<DateText>,
  periods: List<Period>,
  period_starts: List<u32>,  // the period that each stretch since the origin starts in
}

// The 16 bytes of a text such as "2027-03-14 Sun  ".
data DateText { head: u64, tail: u64 }

// Until `end`, the clocks keep one offset. `name` is such as " EDT".
data Period { end: Instant, offset: Int, name: Phrase<8> }

// A stretch is about 12 days, so few have a change of the clocks in them.
const stretch_bits = 20

// A position in the calendar's dates and periods, and the seconds since midnight.
data Local { date: Size, period: Size, second: Int }

fn word_of(text: Str) -> u64 { text.bytes.load_le64_padded() }

const pair_words: List<u64> = List.filled_by(100, n => word_of(n.zero_pad(2)))

const minute_words: List<u64> =
  List.filled_by(1440, n => word_of("{(n / 60).zero_pad(2)}:{(n % 60).zero_pad(2)}:"))

// Starting on Thursday, as 1970 did. Each goes after the two digits of a day of the month.
const weekday_words: List<u64> =
  ["Thu", "Fri", "Sat", "Sun", "Mon", "Tue", "Wed"].map(name => word_of(" {name}  ") << 16)

// Covers every instant in the span, and the solar days that they're in.
pub fn Calendar.new(temple: Temple, span: Span) -> Calendar {
  // No time zone is two days from the sun, or from UTC.
  first_date = span.start.floor_div(seconds_per_day) - 3
  end_date = span.end.floor_div(seconds_per_day) + 4
  (origin, end) = (first_date * seconds_per_day, end_date * seconds_per_day)

  var periods = List<Period>(), period_starts = List<u32>(), start = origin
  while start < end {
    moment = Moment.from_seconds(start)
    offset = temple.zone.offset_at(moment)
    start = min(temple.zone.next_change(moment)?.seconds() else end, end)
    period_starts.grow_to((start - origin).ceil_div(1 << stretch_bits), u32(periods.size))
    periods.push(Period { end: start, offset: offset.seconds, name: Phrase.of(" {offset.name}") })
  }

  dates = date_texts(first_date, end_date)
  Calendar { origin, noon: temple.place.mean_noon(0), dates, periods, period_starts }
}

// Spells the dates whose day numbers are `first..end`, and the rest of the last one's month.
fn date_texts(first: Int, end: Int) -> List<DateText> {
  var texts = List<DateText>(), weekday = first.floor_mod(7)
  texts.reserve(end - first + 31)
  while first + texts.size < end {
    Date { year, month, day } = Date.from_day_number(first + texts.size)
    digits = pair_words[year / 100] | pair_words[year % 100] << 16 | pair_words[month] << 40
    head = digits | u64('-') << 32 | u64('-') << 56
    for day_word in pair_words[day..time.days_in_month(year, month) + 1] {
      texts.push(DateText { head, tail: day_word | weekday_words[weekday] })
      weekday = if weekday == 6 { 0 } else { weekday + 1 }
    }
  }

  texts
}

inline fn Calendar.local(self, instant: Instant) -> Local {
  var period: Size = @period_starts[(instant - @origin) >> stretch_bits]
  while instant >= @periods[period].end { period += 1 }
  seconds: Size = instant - @origin + @periods[period].offset
  Local { date: seconds / seconds_per_day, period, second: seconds % seconds_per_day }
}

// A solar day has the date that the temple's calendar shows at its noon.
inline fn Calendar.date_of(self, day: Int) -> Size { @local(@noon + day * seconds_per_day).date }

// Writes the first `size` bytes of a date's text.
inline fn Calendar.spell_date(self, edit out: List<u8>, date: Size, size: Size) {
  end = out.size + size
  text = @dates[date]
  out.put_le64(text.head)
  out.put_le64(text.tail)
  out.truncate(end)
}

inline fn Calendar.spell_clock(self, edit out: List<u8>, local: Local) {
  out.put_le64(minute_words[local.second / 60] | pair_words[local.second % 60] << 48)
  @periods[local.period].name.write(edit out)
}

// Such as "2027-03-14", for a solar day.
pub inline fn Calendar.write_date(self, edit out: List<u8>, day: Int) {
  @spell_date(edit out, @date_of(day), 10)
}

// Such as "2027-03-14 Sun".
pub inline fn Calendar.write_day(self, edit out: List<u8>, day: Int) {
  @spell_date(edit out, @date_of(day), 14)
}

// Such as "2027-03-14 07:32:10 EDT".
pub inline fn Calendar.write_time(self, edit out: List<u8>, instant: Instant) {
  local = @local(instant)
  @spell_date(edit out, local.date, 11)
  @spell_clock(edit out, local)
}

// Such as "2027-03-14 (07:32:10 EDT)". The time keeps its own date only if that's another, as a
// midnight's often is.
pub inline fn Calendar.write_date_and_time(self, edit out: List<u8>, day: Int, instant: Instant) {
  (date, local) = (@date_of(day), @local(instant))
  @spell_date(edit out, date, 10)
  out.extend(" (")
  @spell_date(edit out, local.date, if local.date == date { 0 } else { 11 })
  @spell_clock(edit out, local)
  out.push(')')
}

// Such as "2027-03-14 07:32:10 EDT to 2027-03-15 06:01:44 EDT".
pub inline fn Calendar.write_span(self, edit out: List<u8>, span: Span) {
  @write_time(edit out, span.start)
  out.extend(" to ")
  @write_time(edit out, span.end)
}
