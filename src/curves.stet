// Bisects a short curve that stands in for the formulas near a crossing, one in each lane. Its
// answer only counts if the curve clears its own error on both sides. Any other lane is left for
// the formulas themselves, so every answer is the very second that they would give.
import ./lanes { Row }
import ./series { Instant }

// Bisection is in single precision, which is plenty over so few seconds. It takes four vectors of
// that to hide a step's delay.
pub const width = 64
pub type Numbers = [F64; width]

// x seconds after the whole second at its center, a lane's curve is value + slope × x + bend × x².
pub data Curves { centers: Numbers, values: Numbers, slopes: Numbers, bends: Numbers }

// There the formulas are within base + cubic × |x|³ of it.
pub data Tolerance { base: F64, cubic: F64 }

// Single precision loses less than this part of a curve's value and its rise.
const rounding: F32 = 1e-6

// A crossing is looked for within 256 seconds of its curve's center.
const halvings = 9

// The positions that the curves couldn't settle. A `close` one has its answer or the second before
// it, and nothing is known of a `lost` one.
pub data Doubts { close: List<Size> = [], lost: List<Size> = [] }

// Finds the first whole second at which each lane's formulas aren't negative, given that they cross
// zero once. The answers go at `out[first..]`, and only the `wanted` lanes count.
pub inline fn Curves.solve(
  self,
  tolerance: Tolerance,
  wanted: LaneSet,
  edit out: [Instant],
  first: Size,
  edit doubts: Doubts,
) {
  require first + width <= out.size

  // Each wanted lane is left in doubt, or its curve clears its error on both sides of its answer.
  claim every k in 0..width {
    if has_lane(wanted, k) and not doubts.lost.has(first + k) {
      any near: F32, before: F32 {
        out[first + k] == whole(@centers[k] + F64(before + 1.0))
          and @is_bracket(tolerance, k, near, before, doubts.close.has(first + k))
      }
    }
  }

  // Other rows keep their answers and their doubts.
  claim out.size == old out.size
  claim every i in 0..out.size { first <= i < first + width or out[i] == (old out)[i] }
  claim (old doubts).close.is_prefix_of(doubts.close)
    and (old doubts).lost.is_prefix_of(doubts.lost)

  (values, slopes, bends) = (single(@values), single(@slopes), single(@bends))
  (base, cubic) = (F32(tolerance.base), F32(tolerance.cubic))

  var half = F32(1 << (halvings - 1)), before = [-half; width]
  for _ in 0..halvings {
    for k in 0..width {
      middle = before[k] + half
      found = at(values[k], slopes[k], bends[k], middle)
      before[k] = if found < 0.0 { middle } else { before[k] }
    }

    half *= 0.5
  }

  spec near = before
  var errors = [F32(0); width]
  for k in 0..width {
    invariant every j in 0..k {
      identical(errors[j], error_near(values[j], slopes[j], base, cubic, near[j]))
        and (identical(before[j], near[j] - 0.0) or identical(before[j], near[j] - 1.0))
    }

    errors[k] = error_near(values[k], slopes[k], base, cubic, before[k])

    // If the curve is only just negative there, the answer may be that very second.
    is_near = at(values[k], slopes[k], bends[k], before[k]) >= -errors[k]
    before[k] -= if is_near { 1.0 } else { 0.0 }
  }

  is_early = lanes_where(k => at(values[k], slopes[k], bends[k], before[k]) < -errors[k])
  is_sure = lanes_where(k => at(values[k], slopes[k], bends[k], before[k] + 1.0) > errors[k])
  is_late = lanes_where(k => at(values[k], slopes[k], bends[k], before[k] + 2.0) > errors[k])
  is_known = is_early & is_late

  for k in 0..width {
    invariant every j in 0..k { out[first + j] == whole(@centers[j] + F64(before[j] + 1.0)) }

    out[first + k] = whole(@centers[k] + F64(before[k] + 1.0))
  }

  push_positions(edit doubts.close, first, wanted & is_known & ~is_sure)
  push_positions(edit doubts.lost, first, wanted & ~is_known)
  prove every k in 0..width {
    if has_lane(wanted, k) and not doubts.lost.has(first + k) {
      has_lane(is_early, k)
        and has_lane(is_late, k)
        and (has_lane(is_sure, k) or doubts.close.has(first + k))
    }
  }

  prove every k in 0..width {
    if has_lane(wanted, k) and not doubts.lost.has(first + k) {
      @is_bracket(tolerance, k, near[k], before[k], doubts.close.has(first + k))
    }
  }
}

// Whether a lane's curve is below its error at `before`, and above it a second later, or two if
// it's `close`.
spec fn Curves.is_bracket(
  self,
  tolerance: Tolerance,
  k: Int,
  near: F32,
  before: F32,
  is_close: Bool,
) -> Bool {
  require 0 <= k < width

  (value, slope, bend) = (F32(@values[k]), F32(@slopes[k]), F32(@bends[k]))
  error = error_near(value, slope, F32(tolerance.base), F32(tolerance.cubic), near)
  (identical(before, near - 0.0) or identical(before, near - 1.0))
    and at(value, slope, bend, before) < -error
    and (at(value, slope, bend, before + 1.0) > error
      or (is_close and at(value, slope, bend, before + 2.0) > error))
}

// Bounds a curve's error within two seconds of `near`.
inline fn error_near(value: F32, slope: F32, base: F32, cubic: F32, near: F32) -> F32 {
  // It's at least the tolerance there, but for its own rounding.
  claim every x: F32 {
    if value.abs() <= 1000.0
        and slope.abs() <= 1.0
        and 1e-20 <= base <= 1000.0
        and 0.0 <= cubic <= 1.0
        and near.abs() <= 256.0
        and x.abs() <= near.abs() + 2.0 {
      F64(result) >= 0.999 * (F64(base) + F64(cubic) * F64(x).abs() * F64(x).abs() * F64(x).abs())
    }
  }

  far = near.abs() + 3.0
  size = slope.abs().mul_add(far, value.abs())
  (far * far).mul_add(far * cubic, rounding.mul_add(size, base))
}

inline fn single(numbers: Numbers) -> [F32; width] {
  claim every k in 0..width { identical(result[k], F32(numbers[k])) }

  var singles = [F32(0); width]
  for k in 0..width { singles[k] = F32(numbers[k]) }
  singles
}

inline fn at(value: F32, slope: F32, bend: F32, x: F32) -> F32 {
  bend.mul_add(x, slope).mul_add(x, value)
}

// Converts a whole number below 2^51 in a way that's vectorized. Adding 1.5 × 2^52 leaves it in the
// low bits.
inline fn whole(x: F64) -> Int {
  shift = 6_755_399_441_055_744.0
  Int((x + shift).bits()) - Int(shift.bits())
}

// It has a bit for each lane.
pub type LaneSet = u64

spec fn has_lane(set: LaneSet, k: Int) -> Bool { 0 <= k < width and (set >> k) & 1 == 1 }

// Each half is tested in a loop of its own, since 32 bits fit a vector of singles and 64 don't.
pub inline fn lanes_where(holds: fn(Size) -> Bool) -> LaneSet {
  claim every k in 0..width { has_lane(result, k) == holds(k) }

  var low: u32 = 0, high: u32 = 0
  for k in 0..32 {
    low |= if holds(k) { u32(1) << k } else { 0 }
  }

  for k in 0..32 {
    high |= if holds(32 + k) { u32(1) << k } else { 0 }
  }

  u64(high) << 32 | u64(low)
}

pub inline fn first_lanes(count: Size) -> LaneSet {
  claim every k in 0..width { has_lane(result, k) == (k < count) }

  if count < width { (u64(1) << count) - 1 } else { u64.max_value() }
}

// Adds the positions of some lanes, in a row that starts at position `first`.
pub inline fn push_positions(edit list: List<Size>, first: Size, set: LaneSet) {
  claim (old list).is_prefix_of(list)
  claim every k in 0..width {
    if has_lane(set, k) { list.has(first + k) }
  }

  var left = set
  while left != 0 {
    invariant every k in 0..width {
      if has_lane(set, k) { has_lane(left, k) or list.has(first + k) }
    }

    list.push(first + left.trailing_zeros())
    left &= left - 1
  }
}

// Takes the last step of bisection on the formulas themselves, for a row of `close` positions.
pub inline fn settle(positions: [Size], edit out: [Instant], excess: fn(Row) -> Row) {
  found = excess(lanes.gather(positions, i => F64(out[i])))
  for k, i in positions { out[i] += Int(found[k] < 0.0) }
}
