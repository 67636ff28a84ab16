// Formulas that each strain one part of the curves' error bounds, while the other parts are tiny.
// With real formulas, slack in one part would hide another that's too small.
import ./formulas { Formulas, FormulasFile, WrittenSeries, WrittenTerm }
import ./samples
import ./series { Polynomial }

pub type Strain =
  | rounding  // steady motion, in the last year that there is
  | bent_mean
  | bent_clock
  | bent_obliquity
  | bent_angle
  | bent_amplitude
  | still_wave  // it passes on each error of the sine's without canceling any
  | quick_wave

pub type Body = sun | moon

pub fn Strain.year(self) -> Int {
  if self is :rounding { 9997 } else { 2000 }
}

pub fn Strain.file(self, body: Body) -> FormulasFile {
  var file = FormulasFile {
    first_year: @year(),
    last_year: @year(),
    delta_t: [0.0],
    obliquity: [27.0],
    ayanamsa: [0.0],
    angles: Map(),
    sun: WrittenSeries { mean: [280.46, 36_000.77], terms: [] },
    moon: WrittenSeries { mean: [218.32, 481_267.88], terms: [] },
  }

  match self {
    :rounding => {}
    :bent_mean => {
      edit series = if body is :sun { file.sun } else { file.moon }
      series.mean.push(100.0)
    }
    :bent_clock => file.delta_t = [0.0, 0.0, 5e6]
    :bent_obliquity => file.obliquity = [20.1, 0.0, 100.0]
    :bent_angle => add_term(edit file, body, [4.0], [0.0, 0.0, 1000.0])
    :bent_amplitude => add_term(edit file, body, [0.0, 0.0, 100.0], [90.0])
    :still_wave => add_term(edit file, body, [4.0], [90.0])
    :quick_wave => {
      add_term(edit file, body, [if body is :moon { 2.0 } else { 0.05 }], [0.0, 40.0 * 36_525.0])

      // This moves the boundaries away from the samples, where the stencil has no error.
      if body is :moon { add_term(edit file, body, [12.0], [0.0, 36_525.0]) }
    }
  }

  file
}

pub fn add_term(edit file: FormulasFile, body: Body, amplitude: Polynomial, angle: Polynomial) {
  name = "angle {file.angles.size}"
  file.angles[name] = angle
  edit series = if body is :sun { file.sun } else { file.moon }
  series.terms.push(WrittenTerm { amplitude, sin: Map.of_pairs([(name, 1)]) })
}

pub fn accepted(file: FormulasFile) -> Formulas {
  Formulas.of(file) catch e { panic("the strain is within the limits: {e}") }
}

// The start of a block of about three years, which has the year in its middle.
pub fn Strain.start(self) -> Int { samples.days_from_before(@year(), 1).start }
