// Everything that's solved for one temple and a batch of years.
import ./batch { Batch }
import ./boundaries { Moon }
import ./calendar { Calendar }
import ./daylight { Checkpoint, Days }
import ./formulas { Formulas, Year }
import ./names { MonthName, tithis_per_month }
import ./observance { Marks }
import ./series { Instant, seconds_per_day }
import ./sun { Sun }
import ./temple { Temple }
import ./timeline { Span, Timeline }

// A lunation is an amanta month by its number: lunation n starts with lunar day 30 × n.
pub data Almanac {
  temple: Temple,
  is_first: Bool,

  // The batch's years: as time, as solar days, and as the lunar days that it prints.
  years: Span,
  first_day: Int,
  end_day: Int,
  first_tithi: Int,
  end_tithi: Int,

  // These go on for most of a year on each side.
  tithis: Timeline,
  solar_months: Timeline,
  days: Days,
  calendar: Calendar,

  // The names of lunation `first_lunation` and those after it.
  first_lunation: Int,
  month_names: List<MonthName>,
}

pub data YearsNotCovered { first_year: Year, last_year: Year }

pub YearsNotCovered is Shown {
  fn text(self) -> Text {
    "the formulas only cover the years {@first_year} to {@last_year}"
  }
}

// How far a festival can be from the start of its solar month: that month, two of the longest
// lunations that formulas can have, and a few days.
pub const festival_reach = (34 + 2 * 45 + 6) * seconds_per_day

// Every solar month within reach of the years is looked at, and so is all that's within its reach.
const padding = 2 * festival_reach

// This comes before any batch is solved, so that a run that's refused prints nothing.
pub fn check_years(sky: Formulas, temple: Temple, from: Year, to: Year) {
  if from < sky.first_year or to > sky.last_year {
    fail YearsNotCovered { first_year: sky.first_year, last_year: sky.last_year }
  }

  for year in from..=to { temple.check_clock(year) }
}

pub fn Almanac.new(sky: Formulas, moon: Moon, sun: Sun, temple: Temple, batch: Batch) -> Almanac {
  require sky.first_year <= batch.from and batch.to <= sky.last_year

  Batch { from, to, is_first } = batch
  years = Span { start: temple.start_of(from), end: temple.start_of(to + 1) }
  padded = Span { start: years.start - padding, end: years.end + padding }
  tithis = moon.lunar_days(padded)
  solar_months = boundaries.solar_months(sky, padded)

  // These are the lunations that lie wholly in the padded years.
  first_lunation = tithis.number_at(padded.start).floor_div(tithis_per_month) + 1
  end_lunation = tithis.number_at(padded.end).floor_div(tithis_per_month)
  month_names = List.filled_by(end_lunation - first_lunation, i => {
    first = (first_lunation + i) * tithis_per_month
    lunation = Span {
      start: tithis.start_of(first),
      end: tithis.start_of(first + tithis_per_month),
    }

    month_name(temple, solar_months, lunation)
  })

  place = temple.place
  Almanac {
    is_first,
    years,
    first_day: temple.first_day_of(from),
    end_day: temple.first_day_of(to + 1),
    first_tithi: if is_first {
      tithis.number_at(years.start)
    } else {
      tithis.number_at(years.start - 1) + 1
    },
    end_tithi: tithis.number_at(years.end - 1) + 1,
    tithis,
    solar_months,
    days: sun.days(place.day_at(padded.start), place.day_at(padded.end), Checkpoint.all),
    calendar: Calendar(temple, padded),
    first_lunation,
    month_names,
    temple,
  }
}

pub fn Almanac.new_moon(self, lunation: Int) -> Instant {
  @tithis.start_of(lunation * tithis_per_month)
}

pub fn Almanac.lunation_at(self, instant: Instant) -> Int {
  @tithis.number_at(instant).floor_div(tithis_per_month)
}

pub fn Almanac.new_moons_around(self, solar_month: Span) -> Marks {
  margin = @temple.file.sankranti_margin_seconds
  near = @lunation_at(solar_month.start - margin)
  Marks.around(solar_month, margin, near, lunation => @new_moon(lunation)) catch _ {
    panic("every lunation has a new moon")
  }
}

// Fails if a day beside the lunar day has no such time.
pub fn Almanac.checkpoints_around(self, tithi: Span, checkpoint: Checkpoint) -> Marks {
  margin = @temple.file.tithi_margin_seconds
  near = @temple.place.day_at(tithi.start - margin)
  Marks.around(tithi, margin, near, day => @days.at(checkpoint).on(day))
}

// Such as "Adhika Jyeshtha Shukla Navami".
pub inline fn Almanac.write_name(self, edit out: List<u8>, lunar_day: Int) {
  since_first: Size = lunar_day - @first_lunation * tithis_per_month
  @month_names[since_first / tithis_per_month].write(edit out, since_first % tithis_per_month)
}

// A month is adhika, or a leap month, if the sun enters no sign during it.
fn month_name(temple: Temple, solar_months: Timeline, lunation: Span) -> MonthName {
  (own, next) = (solar_months.number_at(lunation.start), solar_months.number_at(lunation.end))
  margin = temple.file.sankranti_margin_seconds
  MonthName {
    bright: names.month_named_by(own),
    dark: names.month_named_by(if temple.file.months is :purnimanta { next } else { own }),
    is_leap: own == next,
    is_close: distance_to_edge(solar_months.span(own), lunation.start) <= margin
      or distance_to_edge(solar_months.span(next), lunation.end) <= margin,
  }
}

fn distance_to_edge(span: Span, instant: Instant) -> Int {
  min(instant - span.start, span.end - instant)
}
