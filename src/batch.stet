// The years are solved and printed in batches, so that each core works within its own cache, and
// memory doesn't grow with the number of years.
import ./formulas { Year }
import ./temple { Temple }

// `years_before` counts the years that the earlier batches have.
pub data Batch { from: Year, to: Year, years_before: Size = 0 } where from <= to

// A batch's solar days are `first..end`, and the first batch's begin at `run_start`.
pub data Share { run_start: Int, first: Int, end: Int } where run_start <= first < end

pub fn Batch.share(self, temple: Temple) -> Share {
  claim result.run_start == temple.first_day_of(@from - @years_before)
  claim result.first == temple.first_day_of(@from) and result.end == temple.first_day_of(@to + 1)

  Share {
    run_start: temple.first_day_of(@from - @years_before),
    first: temple.first_day_of(@from),
    end: temple.first_day_of(@to + 1),
  }
}

pub inline fn Share.has(self, day: Int) -> Bool { @first <= day < @end }

// Whether a batch prints an entry with these possible days. One that straddles two batches is
// printed by the earlier.
pub fn Share.prints(self, days: [Int]) -> Bool {
  days.any(day => @has(day)) and not days.any(day => @run_start <= day < @first)
}

// Longer batches waste less work on the months to each side, and shorter ones take less memory.
const most_years = 8
const most_entries = 1400

pub fn split(from: Year, to: Year, entries_a_year: Size) -> List<Batch> {
  require from <= to

  // The batches have each year once, in order.
  claim result.size > 0 and result[0].from == from and result[result.size - 1].to == to
  claim every i in 1..result.size { result[i].from == result[i - 1].to + 1 }
  claim every batch in result { batch.from - batch.years_before == from }

  years = (most_entries / max(entries_a_year, 1)).clamp(1, most_years)
  var batches = List<Batch>()
  for start in from..=to by years {
    batches.push(Batch { from: start, to: min(start + years - 1, to), years_before: start - from })
  }

  batches
}

// However the years are split, an entry is printed once if any of its days is in them, and
// otherwise not at all.
pub proof fn one_batch_prints_each_entry(
  temple: Temple,
  from: Year,
  to: Year,
  entries_a_year: Size,
  shares: [Share],
  days: [Int],
) {
  require from <= to

  spec batches = split(from, to, entries_a_year)

  require every batch in batches { batch.share(temple) returns _ }
  require shares.size == batches.size
    and every i, batch in batches { shares[i] == batch.share(temple) }

  claim shares.count(share => share.prints(days)) == Int(any day in days {
    temple.first_day_of(from) <= day < temple.first_day_of(to + 1)
  })

  one_share_prints(shares, days)
}

proof fn one_share_prints(shares: [Share], days: [Int]) {
  require shares.size > 0
  require every share in shares { share.run_start == shares[0].first }
  require every i in 1..shares.size { shares[i].first == shares[i - 1].end }

  claim shares.count(share => share.prints(days))
    == Int(any day in days { shares[0].first <= day < shares[shares.size - 1].end })

  if shares.size > 1 { one_share_prints(shares[..shares.size - 1], days) }
}

test "an entry that straddles two batches is printed by the earlier, unless that isn't in the run" {
  (earlier, later) =
    (Share { run_start: 0, first: 0, end: 10 }, Share { run_start: 0, first: 10, end: 20 })
  expect earlier.prints([10, 9]) and not later.prints([10, 9])
  expect earlier.prints([-1, 0]) and later.prints([19, 20]) and not later.prints([20])
}

test "the batches have each year once, in order" (a: Year, b: Year, entries_a_year: Size) {
  batches = split(min(a, b), max(a, b), entries_a_year)
  expect batches[0].from == min(a, b) and batches[0].years_before == 0
  expect batches[batches.size - 1].to == max(a, b)
  for i in 1..batches.size {
    expect batches[i].from == batches[i - 1].to + 1
      and batches[i].years_before == batches[i].from - min(a, b)
  }
}
