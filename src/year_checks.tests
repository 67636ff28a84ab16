import ./samples

// This place's noon is first far off in October 1979. The years are checked in runs of 500.
test "the clock is checked in every year, wherever that falls in a run" {
  sky = Formulas.of(samples.widened_formulas_file())
  here = Temple.of(samples.temple_at(1.87, 148.0, "Pacific/Kiritimati"))
  from = 1979 - each(1, years_per_check - 1, years_per_check, years_per_check + 1)
  expect check_years(sky, here, from, 1978) succeeds
  expect check_years(sky, here, from, each(1979, 1980)) fails Problem.noon_is_far_off(1979)
}
