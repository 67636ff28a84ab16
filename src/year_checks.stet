// Refuses years that the formulas don't cover, or in which the temple's clock is far from its sun.
import cores
import ./formulas { Formulas, Year }
import ./temple { Problem, Temple }

pub data YearsNotCovered { first_year: Year, last_year: Year }

pub YearsNotCovered is Shown {
  fn text(self) -> Text {
    "the formulas only cover the years {@first_year} to {@last_year}"
  }
}

// This comes before any batch is solved, so that a run that's refused prints nothing.
pub fn check_years(sky: Formulas, temple: Temple, from: Year, to: Year) {
  claim if succeeds { sky.first_year <= from and to <= sky.last_year }

  if from < sky.first_year or to > sky.last_year {
    fail YearsNotCovered { first_year: sky.first_year, last_year: sky.last_year }
  }

  // Thousands of years are worth sharing among the cores. The earliest problem is the one to
  // report.
  starts = List.filled_by((to - from) / years_per_check + 1, i => from + i * years_per_check)
  problems =
    cores.map(starts, start => clock_problem(temple, start, min(start + years_per_check - 1, to)))
  for problem in problems {
    if problem is some(found) { fail found }
  }
}

const years_per_check = 500

fn clock_problem(temple: Temple, from: Year, to: Year) -> Problem? {
  for year in from..=to {
    temple.check_clock(year) catch e { return e }
  }

  none
}
