// Everything that's solved for one temple and a run of years.
import ./daylight { Days }
import ./formulas { Formulas, Year }
import ./temple { Temple }

// The years that were asked for are the days `first_day..end_day`.
pub data Almanac { first_day: Int, end_day: Int, days: Days }

pub data YearsNotCovered { first_year: Year, last_year: Year }

pub YearsNotCovered is Shown {
  fn text(self) -> Text {
    "the formulas only cover the years {@first_year} to {@last_year}"
  }
}

pub fn Almanac.new(sky: Formulas, temple: Temple, from: Year, to: Year) -> Almanac {
  require from <= to

  if from < sky.first_year or to > sky.last_year {
    fail YearsNotCovered { first_year: sky.first_year, last_year: sky.last_year }
  }

  for year in from..=to { temple.check_clock(year) }
  (first_day, end_day) = (temple.first_day_of(from), temple.first_day_of(to + 1))
  Almanac { first_day, end_day, days: daylight.solve(sky, temple.place, first_day, end_day) }
}
