import ./lanes { row_of }

// Solves straight lines that cross zero at 1,000 s and so many more.
fn solved(crossings: [F64], tolerance: Tolerance) -> (List<Instant>, Doubts) {
  var values = [0.0; width]
  for k, crossing in crossings { values[k] = -crossing }
  curves = Curves { centers: [1000.0; width], values, slopes: [1.0; width], bends: [0.0; width] }

  var found = List.filled(width, 0), doubts = Doubts {}
  curves.solve(tolerance, first_lanes(crossings.size), edit found, 0, edit doubts)
  (found[..crossings.size], doubts)
}

const tenth = Tolerance { base: 0.1, cubic: 0.0 }

test "a crossing that's clear of both its seconds is settled" {
  expect solved([-255.5, -0.2, 0.2, 255.5], tenth) == ([745, 1000, 1001, 1256], Doubts {})
}

test "one within the tolerance of a second is left for the formulas" {
  var (found, doubts) = solved([6.95, 7.0, 7.05], tenth)
  expect doubts == Doubts { close: [0, 1, 2] }
  settle(doubts.close, edit found, now => row_of(k => now[k] - [1007.02, 1007.0, 1006.98][k % 3]))
  expect found == [1008, 1007, 1007]
}

test "one that's outside the bracket, or on a curve that's too rough, is lost" {
  expect solved([-300.0, 300.0, F64.nan()], tenth).1 == Doubts { lost: [0, 1, 2] }
  expect solved([0.5, 200.5], Tolerance { base: 0.1, cubic: 1e-6 }).1 == Doubts { lost: [1] }
  expect solved([0.5], Tolerance { ..tenth, base: each(1.0, F64.nan()) }).1 == Doubts { lost: [0] }
}

test "the tolerance's cubic part only makes a crossing close, on either side of a second" {
  expect solved([99.95, 100.05], Tolerance { base: 0.0, cubic: 1e-7 }).1 == Doubts { close: [0, 1] }
}
