import random
import ./lanes { row_of }

// Solves straight lines that cross zero at 1,000 s and so many more.
fn solved(crossings: [F64], tolerance: Tolerance) -> (List<Instant>, Doubts) {
  var values = [0.0; width]
  for k, crossing in crossings { values[k] = -crossing }
  curves = Curves { centers: [1000.0; width], values, slopes: [1.0; width], bends: [0.0; width] }

  var found = List.filled(width, 0), doubts = Doubts {}
  curves.solve(tolerance, first_lanes(crossings.size), edit found, 0, edit doubts)
  (found[..crossings.size], doubts)
}

const tenth = Tolerance { base: 0.1, cubic: 0.0 }

test "a crossing that's clear of both its seconds is settled" {
  expect solved([-255.5, -0.2, 0.2, 255.5], tenth) == ([745, 1000, 1001, 1256], Doubts {})
}

test "one within the tolerance of a second is left for the formulas" {
  var (found, doubts) = solved([6.95, 7.0, 7.05], tenth)
  expect doubts == Doubts { close: [0, 1, 2] }
  settle(doubts.close, edit found, now => row_of(k => now[k] - [1007.02, 1007.0, 1006.98][k % 3]))
  expect found == [1008, 1007, 1007]
}

test "one that's outside the bracket, or on a curve that's too rough, is lost" {
  expect solved([-300.0, 300.0, F64.nan()], tenth).1 == Doubts { lost: [0, 1, 2] }
  expect solved([0.5, 200.5], Tolerance { base: 0.1, cubic: 1e-6 }).1 == Doubts { lost: [1] }
  expect solved([0.5], Tolerance { ..tenth, base: each(1.0, F64.nan()) }).1 == Doubts { lost: [0] }
}

test "the tolerance's cubic part only makes a crossing close, on either side of a second" {
  expect solved([99.95, 100.05], Tolerance { base: 0.0, cubic: 1e-7 }).1 == Doubts { close: [0, 1] }
}

// Each curve crosses zero a hair from a whole second, where single precision can get its sign
// wrong. The formulas may be anywhere within the tolerance of it, so both extremes have to agree.
test "an answer is right for any formulas within the tolerance, however the curve rounds" (
  seed: u32,
) {
  var rng = random.new(seed)
  scale = 10.0.pow(-3.0 - 4.0 * rng.float())
  tolerance = each(
    Tolerance { base: 0.0, cubic: 0.0 },
    Tolerance { base: 0.01 * scale, cubic: 0.0 },
    Tolerance { base: 0.0, cubic: 1e-8 * scale },
    Tolerance { base: 0.0, cubic: 1e-3 * scale },
  )

  var curves = Curves {
    centers: [0.0; width],
    values: [0.0; width],
    slopes: [0.0; width],
    bends: [0.0; width],
  }

  for k in 0..width {
    second = (250.0 * (2.0 * rng.float() - 1.0).powi(3)).round()
    crossing = second + (2.0 * rng.float() - 1.0).powi(9)
    (slope, bend) = (scale * (1.0 + rng.float()), scale * (rng.float() - 0.5) * 1e-3)
    (curves.values[k], curves.slopes[k], curves.bends[k]) =
      (-(slope + bend * crossing) * crossing, slope, bend)
  }

  var found = List.filled(width, 0), doubts = Doubts {}
  curves.solve(tolerance, first_lanes(width), edit found, 0, edit doubts)
  for k in 0..width {
    if doubts.lost.has(k) { continue }
    (early, late) = (F64(found[k] - 1), F64(found[k] + Int(doubts.close.has(k))))
    expect curves.exactly_at(k, early) < -tolerance.exactly_at(early)
    expect curves.exactly_at(k, late) >= tolerance.exactly_at(late)
  }
}

fn Curves.exactly_at(self, k: Size, x: F64) -> F64 {
  @values[k] + @slopes[k] * x + @bends[k] * x * x
}

fn Tolerance.exactly_at(self, x: F64) -> F64 { @base + @cubic * x.abs().powi(3) }
