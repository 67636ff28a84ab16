// Everything that's solved for one temple and a batch of years.
import ./batch { Batch, Share }
import ./boundaries { Moon }
import ./coverage { Covering, Windows }
import ./daylight { Checkpoint, Days, Times }
import ./formulas { Formulas }
import ./month_names { MonthNames }
import ./names { tithis_per_month }
import ./observance { Leeway, Marks, Reading, first_mark_from }
import ./series { Instant, seconds_per_day }
import ./stretch { StretchTimes }
import ./sun { Sun }
import ./temple { Temple, Timing }
import ./timeline { Span, Timeline }

// What all the batches of a run share.
pub data Observatory { sky: Formulas, moon: Moon, sun: Sun, temple: Frozen<Temple> }

pub fn Observatory.new(take sky: Formulas, take temple: Temple) -> Observatory {
  Observatory { moon: Moon(sky), sun: Sun(sky, temple.place), sky, temple: Frozen.of(temple) }
}

// How many days beyond the years an almanac's months and its days go on, and which times it has.
// Stretches need sunsets among the checkpoints.
pub data Scope {
  month_padding: Int,
  day_padding: Int,
  checkpoints: List<Checkpoint>,
  stretches: List<Text> = [],
}

// The most days that a lunation can last, with any formulas that are accepted.
pub const longest_lunation = 46

// A lunar day's dates, and the times of day that decide them, are within this many days of it.
pub const days_beside_tithi = 5

// A lunation is an amanta month by its number: lunation n starts with lunar day 30 × n.
pub data Almanac {
  temple: Frozen<Temple>,

  // The batch's years, as time and as solar days.
  years: Span,
  share: Share,
  first_midnight: Instant,  // half a day before the first day's mean noon

  padded: Span,  // what the timelines cover
  tithis: Timeline,
  solar_months: Timeline,
  days: Days,
  stretches: Map<Text, StretchTimes>,

  // The start and the name of each lunation that lies wholly in the padded years.
  new_moons: Marks,
  month_names: MonthNames,
}

pub fn Almanac.new(observatory: Observatory, batch: Batch, scope: Scope) -> Almanac {
  require observatory.sky.first_year <= batch.from and batch.to <= observatory.sky.last_year

  claim result.share == batch.share(observatory.temple)
  claim result.first_midnight
    == observatory.temple.place.mean_noon(result.share.first) - daylight.half_day
  claim every i, time in result.new_moons.times {
    time == result.tithis.start_of(30 * (result.new_moons.first + i))
  }

  Observatory { sky, moon, sun, temple } = observatory
  (from, to) = (batch.from, batch.to)
  years = Span { start: temple.start_of(from), end: temple.start_of(to + 1) }
  padded = years.widened(scope.month_padding * seconds_per_day)
  tithis = moon.lunar_days(padded)
  solar_months = boundaries.solar_months(sky, padded)

  first_lunation = tithis.number_at(padded.start).floor_div(tithis_per_month) + 1
  end_lunation = tithis.number_at(padded.end).floor_div(tithis_per_month)
  month_names = MonthNames(temple, tithis, solar_months, first_lunation, end_lunation)
  starts = List.filled_by(end_lunation - first_lunation, i => {
    tithis.start_of((first_lunation + i) * tithis_per_month)
  })

  new_moons = Marks { first: first_lunation, times: starts }
  share = batch.share(temple)
  days = sun.days(share.first - scope.day_padding, share.end + scope.day_padding, scope.checkpoints)
  stretches =
    Map.of(scope.stretches, name => (name, temple.stretch(name).times(days, temple.place)))
  Almanac {
    years,
    share,
    first_midnight: temple.place.mean_noon(share.first) - daylight.half_day,
    tithis,
    solar_months,
    days,
    stretches,
    padded,
    new_moons,
    month_names,
    temple,
  }
}

pub fn Almanac.new_moon(self, lunation: Int) -> Instant {
  @tithis.start_of(lunation * tithis_per_month)
}

// Returns the day whose mean noon is nearest.
pub inline fn Almanac.day_at(self, instant: Instant) -> Int {
  @share.first + (instant - @first_midnight).floor_div(seconds_per_day)
}

pub fn Almanac.stretch_times(self, name: Str) -> read StretchTimes {
  claim result == @times_of(name)

  @stretches.get(name) else panic("the scope has each stretch that a festival goes by")
}

// A stretch that's not in the scope counts as having no days.
pub spec fn Almanac.times_of(self, name: Str) -> StretchTimes {
  no_marks = Marks { first: 0, times: [] }
  @stretches.get(name)
    else StretchTimes { windows: Windows { starts: no_marks, ends: no_marks }, gaps: [] }
}

// Returns the last day whose checkpoint or stretch is wholly before some time and its margin, and
// the first whose is wholly after.
pub fn Almanac.days_beside(self, start: Instant, end: Instant, timing: Timing) -> (Int, Int) {
  claim result == @outer_days(start, end, timing)

  (from, to) = (start - @temple.file.tithi_margin_seconds, end + @temple.file.tithi_margin_seconds)
  match timing {
    :at(checkpoint) => {
      marks = @days.at(checkpoint).marks
      (marks.next_from(from) - 1, marks.next_from(to + 1))
    }
    :during(name, _) => {
      Windows { starts, ends } = @stretch_times(name).windows
      (ends.next_from(from) - 1, starts.next_from(to + 1))
    }
  }
}

pub spec fn Almanac.outer_days(self, start: Int, end: Int, timing: Timing) -> (Int, Int) {
  margin = @temple.file.tithi_margin_seconds
  (starts, ends) = match timing {
    :at(checkpoint) => (@days.at(checkpoint).marks, @days.at(checkpoint).marks)
    :during(name, _) => (@times_of(name).windows.starts, @times_of(name).windows.ends)
  }

  (first_mark_from(ends, start - margin) - 1, first_mark_from(starts, end + margin + 1))
}

// Which days' checkpoints a span of time could hold, of all that the almanac has.
pub spec fn Almanac.day_leeway(self, start: Int, end: Int, checkpoint: Checkpoint) -> Leeway {
  observance.leeway(@days.at(checkpoint).marks, start, end, @temple.file.tithi_margin_seconds)
}

// Whether a day has no such time, and is in or next to a span with that leeway.
pub spec fn Almanac.is_gap_beside(self, room: Leeway, checkpoint: Checkpoint, day: Int) -> Bool {
  @days.at(checkpoint).gaps.has(day) and room.low_first - 1 <= day <= room.high_end
}

pub spec fn Almanac.lacks(self, room: Leeway, checkpoint: Checkpoint) -> Bool {
  any day in @days.at(checkpoint).gaps { room.low_first - 1 <= day <= room.high_end }
}

pub spec fn Almanac.lacks_stretch(
  self,
  start: Int,
  end: Int,
  name: Str,
  covering: Covering,
) -> Bool {
  (first, last) = @outer_days(start, end, :during(name, covering))
  any day in @times_of(name).gaps { first <= day <= last }
}

// Returns the days whose checkpoint a lunar day could hold, or whose stretch it could overlap.
pub fn Almanac.days_met(self, tithi: Span, timing: Timing) -> List<Int> {
  claim every day: Int {
    result.has(day) == @could_meet(tithi.start, tithi.end, timing, day)
  }

  (before, after) = @days_beside(tithi.start, tithi.end, timing)
  gaps = match timing {
    :at(checkpoint) => @days.at(checkpoint).gaps[..]
    :during(name, _) => @stretch_times(name).gaps[..]
  }

  var days = List<Int>()
  for day in before + 1..after {
    invariant every other: Int {
      days.has(other) == (before < other < day and not gaps.has(other))
    }

    if gaps.get(gaps.partition_point(gap => gap < day)) != day { days.push(day) }
  }

  proof days_met_are_within_reach(self, tithi.start, tithi.end, timing)
  days
}

// Whether a day has its checkpoint or stretch, and a span could hold the one or overlap the other,
// within the margin. A tie to the second counts.
pub spec fn Almanac.could_meet(self, start: Int, end: Int, timing: Timing, day: Int) -> Bool {
  margin = @temple.file.tithi_margin_seconds
  match timing {
    :at(checkpoint) => {
      Times { marks, gaps } = @days.at(checkpoint)
      not gaps.has(day)
        and marks.times.get(day - marks.first) is some(time)
        and start - margin <= time <= end + margin
    }
    :during(name, _) => {
      StretchTimes { windows, gaps } = @times_of(name)
      not gaps.has(day)
        and windows.starts.times.get(day - windows.starts.first) is some(from)
        and windows.ends.times.get(day - windows.ends.first) is some(to)
        and start - margin <= to
        and from <= end + margin
    }
  }
}

pub proof fn days_met_are_within_reach(almanac: Almanac, start: Int, end: Int, timing: Timing) {
  spec beside = almanac.outer_days(start, end, timing)
  spec gaps = match timing {
    :at(checkpoint) => almanac.days.at(checkpoint).gaps
    :during(name, _) => almanac.times_of(name).gaps
  }

  claim every day: Int {
    almanac.could_meet(start, end, timing, day) == (beside.0 < day < beside.1 and not gaps.has(day))
  }

  margin = almanac.temple.file.tithi_margin_seconds
  (starts, ends) = match timing {
    :at(checkpoint) => (almanac.days.at(checkpoint).marks, almanac.days.at(checkpoint).marks)
    :during(name, _) => (almanac.times_of(name).windows.starts, almanac.times_of(name).windows.ends)
  }

  observance.count_cuts(ends.times, start - margin)
  observance.count_cuts(starts.times, end + margin + 1)
}

// A day on which a checkpoint or a stretch doesn't happen, such as a sunrise in polar night.
pub data NoSuchTime { day: Int }

// Fails if a day in or next to the lunar day has no such time.
pub fn Almanac.checkpoints_around(self, tithi: Span, checkpoint: Checkpoint) -> Marks {
  spec room = @day_leeway(tithi.start, tithi.end, checkpoint)
  claim fails == @lacks(room, checkpoint)
  claim if fails NoSuchTime { day } { @is_gap_beside(room, checkpoint, day) }
  claim if succeeds {
    observance.leeway(result, tithi.start, tithi.end, @temple.file.tithi_margin_seconds) == room
  }

  (times, margin) = (@days.at(checkpoint), @temple.file.tithi_margin_seconds)
  marks = times.marks.around(tithi, margin)
  @check_gaps(tithi, times.gaps, marks.first, marks.first + marks.times.size - 1)
  marks
}

// Fails if a day has no such stretch, and it's one whose stretch the lunar day could overlap, or
// next to one.
pub fn Almanac.stretches_for(self, tithi: Span, name: Str, covering: Covering) -> read Windows {
  claim fails == @lacks_stretch(tithi.start, tithi.end, name, covering)
  claim if succeeds { result == @times_of(name).windows }

  (first, last) = @days_beside(tithi.start, tithi.end, :during(name, covering))
  times = @stretch_times(name)
  @check_gaps(tithi, times.gaps, first, last)
  times.windows
}

// Fails if any of the days from `first` to `last` is a gap.
fn Almanac.check_gaps(self, tithi: Span, gaps: [Int], first: Int, last: Int) {
  proved require gaps.is_sorted()
  claim fails == any day in gaps { first <= day <= last }
  claim if fails NoSuchTime { day } { gaps.has(day) and first <= day <= last }

  // The day to name is the one on which the lunar day may begin, or the nearest before or after.
  start = @day_at(tithi.start - @temple.file.tithi_margin_seconds).clamp(first, last)
  split = gaps.partition_point(day => day <= start)
  if split > 0 and gaps[split - 1] >= first { fail NoSuchTime { day: gaps[split - 1] } }
  if split < gaps.size and gaps[split] <= last { fail NoSuchTime { day: gaps[split] } }
}

// Returns which days' checkpoints a lunar day holds, if that's beyond doubt and none is missing.
pub inline fn Almanac.clear_reading(self, tithi: Span, checkpoint: Checkpoint) -> Reading? {
  spec room = @day_leeway(tithi.start, tithi.end, checkpoint)
  claim if result is some(reading) {
    observance.is_only(reading, room) and not @lacks(room, checkpoint)
  }

  times = @days.at(checkpoint)
  near = @day_at(tithi.start)
  reading = try times.marks.clear_reading(tithi, @temple.file.tithi_margin_seconds, near)
  if times.has_gap(reading.first - 1, reading.end) { none } else { reading }
}
