// Names each lunation for the sign that the sun is in at its new moon.
import ./names { MonthName, tithis_per_month }
import ./page { Page }
import ./series { Instant }
import ./temple { Temple }
import ./timeline { Span, Timeline }

// The names of lunation `first` and those after it.
pub type MonthNames { first: Int, by_lunation: List<MonthName> }

// Names the lunations `first..end`.
pub fn MonthNames.new(
  temple: Temple,
  tithis: Timeline,
  solar_months: Timeline,
  first: Int,
  end: Int,
) -> MonthNames {
  by_lunation = List.filled_by(end - first, i => {
    first_tithi = (first + i) * tithis_per_month
    lunation = Span {
      start: tithis.start_of(first_tithi),
      end: tithis.start_of(first_tithi + tithis_per_month),
    }

    month_name(temple, solar_months, lunation)
  })

  MonthNames { first, by_lunation }
}

// Writes a lunar day's whole name, such as "Adhika Jyeshtha Shukla Navami".
pub inline fn MonthNames.write(self, edit page: Page, lunar_day: Int) {
  since_first: Size = lunar_day - @first * tithis_per_month
  @by_lunation[since_first / tithis_per_month].write(edit page, since_first % tithis_per_month)
}

// A month is adhika, or a leap month, if the sun enters no sign during it.
fn month_name(temple: Temple, solar_months: Timeline, lunation: Span) -> MonthName {
  spec sankrantis = solar_months.boundaries
  spec within = max(temple.file.sankranti_margin_seconds, temple.file.tithi_margin_seconds)
  claim result.is_leap == not any at in sankrantis { lunation.start < at <= lunation.end }
  claim result.is_close == any at in sankrantis {
    (at - lunation.start).abs() <= within or (at - lunation.end).abs() <= within
  }

  (own, next) = (solar_months.number_at(lunation.start), solar_months.number_at(lunation.end))
  margin = temple.month_margin()
  MonthName {
    bright: names.month_named_by(own),
    dark: names.month_named_by(if temple.file.months is :purnimanta { next } else { own }),
    is_leap: own == next,
    is_close: distance_to_edge(solar_months.span(own), lunation.start) <= margin
      or distance_to_edge(solar_months.span(next), lunation.end) <= margin,
  }
}

fn distance_to_edge(span: Span, instant: Instant) -> Int {
  min(instant - span.start, span.end - instant)
}
