// Puts entries in order of day. It counts the days, since they're close together.

// Returns the days' positions, in a stable order of day.
pub fn order_of(days: [Int]) -> List<Size> {
  claim is_order_of(result, days)

  (some(lowest), some(highest)) = (days.min(), days.max()) else return []
  var starts = List<Size>.filled(highest - lowest + 2, 0)
  for at, day in days {
    invariant every i in 0..starts.size { starts[i] == days[..at].count_of(lowest + i - 1) }

    starts[day - lowest + 1] += 1
  }

  for next in 1..starts.size {
    invariant every i in 0..next { starts[i] == count_before(days, lowest + i) }
    invariant every i in next..starts.size { starts[i] == days.count_of(lowest + i - 1) }

    starts[next] += starts[next - 1]
  }

  var order = List<Size>.filled(days.size, 0)
  for at, day in days {
    invariant every i in 0..starts.size {
      starts[i] == count_before(days, lowest + i) + days[..at].count_of(lowest + i)
    }

    invariant every earlier in 0..at { order[place_of(days, earlier)] == earlier }

    prove every earlier in 0..at { place_of(days, earlier) != place_of(days, at) } by {
      places_are_in_order(days, earlier, at)
      places_are_in_order(days, at, earlier)
    }

    order[starts[day - lowest]] = at
    starts[day - lowest] += 1
  }

  proof places_make_an_order(days, order)
  order
}

// No position is lost or repeated, and those with the same day stay in their own order.
pub spec fn is_order_of(order: [Size], days: [Int]) -> Bool {
  order.size == days.size
    and (every at in order { at < days.size })
    and (every at in 0..days.size {
      any placed in order { placed == at }
    })
    and every j in 0..order.size {
      every i in 0..j { comes_before(days, order[i], order[j]) }
    }
}

spec fn comes_before(days: [Int], a: Int, b: Int) -> Bool {
  0 <= a < days.size
    and 0 <= b < days.size
    and (days[a] < days[b] or (days[a] == days[b] and a < b))
}

spec fn count_before(days: [Int], day: Int) -> Int { days.count(each => each < day) }

spec fn place_of(days: [Int], at: Int) -> Int {
  require 0 <= at < days.size

  claim 0 <= result < days.size

  proof counts_add_up(days, days[at])
  proof counts_grow(days, at, days.size)

  count_before(days, days[at]) + days[..at].count_of(days[at])
}

proof fn counts_add_up(days: [Int], day: Int) {
  claim count_before(days, day + 1) == count_before(days, day) + days.count_of(day)
}

proof fn counts_grow(days: [Int], at: Int, end: Int) {
  require 0 <= at < end <= days.size

  claim days[..at].count_of(days[at]) < days[..end].count_of(days[at])
}

proof fn places_are_in_order(days: [Int], a: Int, b: Int) {
  claim if comes_before(days, a, b) { place_of(days, a) < place_of(days, b) }

  if comes_before(days, a, b) {
    counts_grow(days, a, if days[a] == days[b] { b } else { days.size })
  }
}

proof fn places_make_an_order(days: [Int], order: [Size]) {
  require order.size == days.size and every at in 0..days.size { order[place_of(days, at)] == at }

  claim is_order_of(order, days)

  // There are as many places as positions, so every place is taken.
  pigeonhole_in_range(
    range_list(0, days.size),
    at => if 0 <= at < days.size { place_of(days, at) } else { 0 },
    0,
    days.size,
  )
  prove every j in 0..order.size {
    every i in 0..j { comes_before(days, order[i], order[j]) }
  } by {
    places_are_in_order(days, order[j], order[i])
  }
}

test "counting the days puts them in the order that a stable sort does" (days: List<i8>) {
  expect order_of(days.map(day => Int(day))) == days.sorted_indexes((a, b) => a < b)
}
