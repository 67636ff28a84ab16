// The years are solved and printed in batches, so that each core works within its own cache, and
// memory doesn't grow with the number of years.
import ./formulas { Year }

// Whatever straddles two batches is printed by the earlier. So only the first batch prints what
// began before it.
pub data Batch { from: Year, to: Year, is_first: Bool = true } where from <= to

// Longer batches waste less work on the months to each side, and shorter ones take less memory.
const most_years = 8
const most_entries = 1400

pub fn split(from: Year, to: Year, entries_a_year: Size) -> List<Batch> {
  require from <= to

  years = (most_entries / max(entries_a_year, 1)).clamp(1, most_years)
  var batches = List<Batch>()
  for start in from..=to by years {
    batches.push(Batch { from: start, to: min(start + years - 1, to), is_first: start == from })
  }

  batches
}

test "the batches have each year once, in order" (a: Year, b: Year, entries_a_year: Size) {
  batches = split(min(a, b), max(a, b), entries_a_year)
  expect batches[0].from == min(a, b) and batches[0].is_first
  expect batches[batches.size - 1].to == max(a, b)
  for i in 1..batches.size {
    expect batches[i].from == batches[i - 1].to + 1 and not batches[i].is_first
  }
}
