// Bisects a short curve that stands in for the formulas near a crossing, one in each lane. Its
// answer only counts if the curve clears its own error on both sides. Any other lane is left for
// the formulas themselves, so every answer is the very second that they would give.
import ./lanes { Row, row_of, width }
import ./series { Instant }

// x seconds after the whole second at its center, a lane's curve is value + slope × x + bend × x².
pub data Curves { centers: Row, values: Row, slopes: Row, bends: Row }

// There the formulas are within base + cubic × |x|³ of it.
pub data Tolerance { base: F64, cubic: F64 }

// A crossing is looked for within this many seconds of its curve's center.
const reach = 256

// The positions that the curves couldn't settle. A `close` one has its answer or the second before
// it, and nothing is known of a `lost` one.
pub data Doubts { close: List<Size> = [], lost: List<Size> = [] }

inline fn Curves.at(self, x: Row) -> Row {
  row_of(k => @bends[k].mul_add(x[k], @slopes[k]).mul_add(x[k], @values[k]))
}

// Finds the first whole second at which each lane's formulas aren't negative, given that they cross
// zero once. The answers go at `out[first..]`, and only the lanes that have a bit in `wanted`
// count.
pub inline fn Curves.solve(
  self,
  tolerance: Tolerance,
  wanted: u32,
  edit out: [Instant],
  first: Size,
  edit doubts: Doubts,
) {
  require first + width <= out.size

  // Adding the tolerance gives the first second that may not be negative, and so the earlier of
  // two.
  seconds = lanes.bisect([-F64(reach); width], 2 * reach, x => {
    found = @at(x)
    row_of(k => found[k] + tolerance.base)
  })

  found = @at(seconds)
  var is_known: u32 = 0, is_sure: u32 = 0
  for k in 0..width {
    far = seconds[k].abs() + 1.0
    error = (far * far).mul_add(far * tolerance.cubic, tolerance.base)
    rise = (2.0 * @bends[k]).mul_add(seconds[k], @slopes[k])
    (before, after) = (found[k] + @bends[k] - rise, found[k] + @bends[k] + rise)
    is_known |= if (before < -error) & (after > error) { u32(1) << k } else { 0 }
    is_sure |= if found[k] > error { u32(1) << k } else { 0 }
  }

  for k in 0..width { out[first + k] = lanes.instant(@centers[k] + seconds[k]) }
  lanes.push_positions(edit doubts.close, first, wanted & is_known & ~is_sure)
  lanes.push_positions(edit doubts.lost, first, wanted & ~is_known)
}

// Takes the last step of bisection on the formulas themselves, for a row of `close` positions.
pub inline fn settle(positions: [Size], edit out: [Instant], excess: fn(Row) -> Row) {
  found = excess(lanes.gather(positions, at => F64(out[at])))
  for k, at in positions { out[at] += Int(found[k] < 0.0) }
}
