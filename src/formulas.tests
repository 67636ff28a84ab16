import ./samples

// Reads the sample with one piece of its text replaced.
fn edited(from: Str, to: Str) -> Formulas { parse(samples.formulas_text.replace(from, to)) }

test "the sample is accepted, and its boundaries are within about a day of steady motion" {
  sample = parse(samples.formulas_text)
  expect sample.elongation.series.terms.size == 70
  expect 70_000 < sample.elongation.slack < 90_000
}

test "formulas that bisection can't be trusted on are refused" {
  expect edited("6.288774", "62.88774") fails :odd_moon
  expect edited("481267.88123421", "-481267.88123421") fails :odd_moon
  expect edited("6.288774", "1e308, 1e308") fails :odd_moon
  expect edited("36000.76953", "360.0076953") fails :odd_sun
  expect edited("0.00178", "4") fails :odd_sun
  expect edited("1.396888", "13968.88") fails :odd_sun
  expect edited("23.439291", "0.409") fails :odd_obliquity
  expect edited("[64, 15, 30]", "[64, 15, 3e6]") fails :delta_t_too_large
  expect edited("297.8501921", "1e300") fails :too_large
  expect edited("23.85709", "1e300") fails :too_large
  expect edited("0.003958", "5000") fails :too_large
}

test "a slip in the file is refused" {
  expect edited(`"A2": 1`, `"A3": 1`) fails :unknown_angle("A3")
  expect edited("[64, 15, 30]", "[]") fails json.Error { path: "delta_t", .. }
  expect edited("ayanamsa", "ayanamsha") fails json.Error { .. }
  expect edited("2199", "1949") fails json.Error { .. }
  expect edited("2199", "9998") fails json.Error { path: "last_year", .. }
}
