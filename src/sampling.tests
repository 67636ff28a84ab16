import ./formulas { Year }
import ./samples
import ./stencil
import ./strains { Strain }

test "a block's samples and lines are within their bounds of the formulas" (year: Year, seed: u32) {
  set_time_limit(120s)
  sky = samples.odd_formulas(year, seed)
  (angle, start, step) = (sky.elongation.series, samples.days_from_before(year, 1).start, 85_000)
  block = Block(sky.delta_t, start, step, block_size + width)
  var sums: Samples = [0.0; block_size + width]
  block.add_terms(angle.terms, edit sums)

  bounds = Bounds { delta_t: sky.delta_t, max_centuries: sky.max_centuries, step }
  (terms_error, mean_error) = (bounds.terms_error(angle.terms), bounds.line_error(angle.mean))
  most_rise = bounds.derivative(angle.terms, 1)
  for first in [0, block_size / 2, block_size] {
    time = lanes.formula_time(sky.delta_t, row_of(k => F64(start + (first + k) * step)))
    (terms, means) = (lanes.terms_at(angle, time), lanes.polynomial_at(angle.mean, time))
    for k in 0..width {
      expect (sums[first + k] - terms[k]).abs() <= terms_error
      expect (block.line(angle.mean).at(F64(first + k)) - means[k]).abs() <= mean_error
      if k > 0 {
        expect (sums[first + k] - sums[first + k - 1]).abs() <= most_rise
      }
    }
  }
}

// A wave's differences come close to its derivatives, if it's slow enough. One that stands still
// only changes by its amplitude's drift.
test "the samples' differences are within the bounds on their derivatives, and close to them" {
  var file = Strain.bent_mean.file(:moon)
  (amplitude, daily, orders) = each(([2.0, 0.0], 20.0, stencil.size), ([0.0, 100.0], 0.0, 1))
  strains.add_term(edit file, :moon, amplitude, [90.0, daily * 36_525.0])
  sky = strains.accepted(file)
  terms = sky.elongation.series.terms
  var sums: Samples = [0.0; block_size + width]
  Block(sky.delta_t, Strain.bent_mean.start(), 86_400, block_size).add_terms(terms, edit sums)

  bounds = Bounds { delta_t: sky.delta_t, max_centuries: sky.max_centuries, step: 86_400 }
  var differences: List<F64> = sums[..block_size]
  for order in 1..=orders {
    differences = List.filled_by(differences.size - 1, i => differences[i + 1] - differences[i])
    most = differences.map(change => change.abs()).max() else panic("there are some")
    expect 0.9 < most / bounds.derivative(terms, order) < 1.000_001
  }
}
