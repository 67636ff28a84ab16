// Time that's cut into numbered spans, such as lunar days. A boundary is stored once, as both the
// end of one span and the start of the next.
import ./series { Instant }

// It includes its start, but not its end.
pub data Span { start: Instant, end: Instant } where start < end

pub fn Span.widened(self, seconds: Size) -> Span {
  Span { start: @start - seconds, end: @end + seconds }
}

pub type Timeline { pub readonly first: Int, pub readonly boundaries: List<Instant> }
  where boundaries.size > 0 and every i in 1..boundaries.size { boundaries[i - 1] < boundaries[i] }

pub fn Timeline.new(first: Int, take boundaries: List<Instant>) -> Timeline {
  Timeline { first, boundaries }
}

// The spans are numbered `first..end()`.
pub fn Timeline.end(self) -> Int { @first + @boundaries.size - 1 }

pub fn Timeline.start_of(self, number: Int) -> Instant { @boundaries[number - @first] }

pub inline fn Timeline.span(self, number: Int) -> Span {
  Span { start: @start_of(number), end: @start_of(number + 1) }
}

// Returns the number of the span that an instant is in.
pub fn Timeline.number_at(self, instant: Instant) -> Int {
  require @boundaries[0] <= instant < @boundaries[@boundaries.size - 1]

  // No gaps: every instant is in a span.
  claim @first <= result < @end()
  claim @span(result).start <= instant < @span(result).end

  @first + @boundaries.partition_point(boundary => boundary <= instant) - 1
}

pub proof fn spans_follow_one_another(timeline: Timeline, earlier: Int, later: Int) {
  require timeline.first <= earlier < later < timeline.end()

  // Each span starts when the one before it ends, and no two overlap.
  claim if later == earlier + 1 { timeline.span(earlier).end == timeline.span(later).start }
  claim timeline.span(earlier).end <= timeline.span(later).start
}

test "a boundary belongs to the span that it starts" {
  timeline = Timeline(-1, [10, 20, 35])
  expect timeline.end() == 1
  expect timeline.span(0) == Span { start: 20, end: 35 }
  expect [10, 19, 20, 34].map(instant => timeline.number_at(instant)) == [-1, -1, 0, 0]
}
