// The dates and clock changes of a batch of years. It asks the time zone once for each change, and
// spells each date once.
import time { Date }
import ./series { Instant, seconds_per_day }
import ./temple { Temple }
import ./timeline { Span }

// `noon` is the mean noon of solar day 0.
pub data Calendar { noon: Instant, dates: List<DateText>, offsets: List<ClockOffset> }

// Such as "2027-03-14 Sun  ".
pub type DateText = [u8; 16]

// From `start` to `end` the clocks keep one offset, by which the first date began at `origin`.
// `blank` is a time's text with only the zone's name filled in.
pub data ClockOffset {
  start: Instant,
  end: Instant,
  origin: Instant,
  blank: [u8; 16],
  clock_size: ClockSize,
}

// The time zone data is built in, and a test shows that all its names fit.
pub type ClockSize = Int where 0 <= it <= 16

// Texts of up to eight bytes, which are put together by shifting them into place.
fn words_of<n>(text_of: fn(Int) -> Text) -> [u64; n] {
  var words = [u64(0); n]
  for i in 0..n { words[i] = text_of(i).bytes.load_le64_padded() }
  words
}

const pair_words = words_of<100>(n => n.zero_pad(2))
const minute_words = words_of<1440>(n => "{(n / 60).zero_pad(2)}:{(n % 60).zero_pad(2)}:")

// Thursday comes first, as in 1970.
const weekdays: [Str; 7] = ["Thu", "Fri", "Sat", "Sun", "Mon", "Tue", "Wed"]

// The second halves of a month's dates, for each weekday that it can start on.
const month_words: List<[u64; 31]> = List.filled_by(7, first => {
  words_of<31>(day => "{(day + 1).zero_pad(2)} {weekdays[(first + day) % 7]}  ")
})

// Covers every instant in the span, and the solar days that they're in.
pub fn Calendar.new(temple: Temple, span: Span) -> Calendar {
  // No time zone is two days from the sun, or from UTC.
  first_date =
    Date.from_day_number(span.start.floor_div(seconds_per_day) - 3).with_day(1).day_number()
  end_date = span.end.floor_div(seconds_per_day) + 4
  (first_second, last_second) = (first_date * seconds_per_day, end_date * seconds_per_day)

  var offsets = List<ClockOffset>(), start = first_second
  while start < last_second {
    moment = Moment.from_seconds(start)
    offset = temple.zone.offset_at(moment)
    end = min(temple.zone.next_change(moment)?.seconds() else last_second, last_second)
    text = "hh:mm:ss {offset.name}"
    var blank = [u8(0); 16]
    blank[..text.size].copy_from(text)
    offsets.push(ClockOffset {
      start,
      end,
      origin: first_second - offset.seconds,
      blank,
      clock_size: text.size,
    })

    start = end
  }

  Calendar { noon: temple.place.mean_noon(0), dates: date_texts(first_date, end_date), offsets }
}

// Spells whole months, from the one that starts on day number `first` until they reach `end`.
fn date_texts(first: Int, end: Int) -> List<DateText> {
  var texts = List<DateText>()
  texts.reserve(end - first + 31)
  while first + texts.size < end {
    Date { year, month, day: _ } = Date.from_day_number(first + texts.size)
    digits = pair_words[year / 100] | pair_words[year % 100] << 16 | pair_words[month] << 40
    head = digits | u64('-') << 32 | u64('-') << 56
    for tail in month_words[(first + texts.size).floor_mod(7)][..time.days_in_month(year, month)] {
      var text = [u8(0); 16]
      text.store_le64(0, head)
      text.store_le64(8, tail)
      texts.push(text)
    }
  }

  texts
}

// The eight bytes of a time of day, such as "07:32:10".
pub inline fn clock_word(second: u32) -> u64 {
  minute = second / 60
  minute_words[minute] | pair_words[second - minute * 60] << 48
}
