// Everything that's solved for one temple and a batch of years.
import ./batch { Batch, Share }
import ./boundaries { Moon }
import ./daylight { Checkpoint, Days }
import ./formulas { Formulas }
import ./month_names { MonthNames }
import ./names { tithis_per_month }
import ./observance { Marks, Reading }
import ./series { Instant, seconds_per_day }
import ./sun { Sun }
import ./temple { Temple, Timing }
import ./timeline { Span, Timeline }
import ./timetable { Timetable }

// What all the batches of a run share.
pub data Observatory { sky: Formulas, moon: Moon, sun: Sun, temple: Frozen<Temple> }

pub fn Observatory.new(take sky: Formulas, take temple: Temple) -> Observatory {
  Observatory { moon: Moon(sky), sun: Sun(sky, temple.place), sky, temple: Frozen.of(temple) }
}

// How many days beyond the years an almanac's months and its days go on, and which times it has.
// Stretches need sunsets among the checkpoints.
pub data Scope {
  month_padding: Int,
  day_padding: Int,
  checkpoints: List<Checkpoint>,
  stretches: List<Text> = [],
}

// The most days that a lunation can last, with any formulas that are accepted.
pub const longest_lunation = 46

// A lunar day's dates, and the times of day that decide them, are within this many days of it.
pub const days_beside_tithi = 5

// A lunation is an amanta month by its number: lunation n starts with lunar day 30 × n.
pub data Almanac {
  temple: Frozen<Temple>,

  // The batch's years, as time and as solar days.
  years: Span,
  share: Share,
  first_midnight: Instant,  // half a day before the first day's mean noon

  padded: Span,  // what the timelines cover
  tithis: Timeline,
  solar_months: Timeline,
  days: Days,
  stretches: Map<Text, Timetable>,

  // The start and the name of each lunation that lies wholly in the padded years.
  new_moons: Marks,
  month_names: MonthNames,
}

pub fn Almanac.new(observatory: Observatory, batch: Batch, scope: Scope) -> Almanac {
  require observatory.sky.first_year <= batch.from and batch.to <= observatory.sky.last_year

  claim result.share == batch.share(observatory.temple)
  claim result.first_midnight
    == observatory.temple.place.mean_noon(result.share.first) - daylight.half_day
  claim every i, time in result.new_moons.times {
    time == result.tithis.start_of(30 * (result.new_moons.first + i))
  }

  Observatory { sky, moon, sun, temple } = observatory
  (from, to) = (batch.from, batch.to)
  years = Span { start: temple.start_of(from), end: temple.start_of(to + 1) }
  padded = years.widened(scope.month_padding * seconds_per_day)
  tithis = moon.lunar_days(padded)
  solar_months = boundaries.solar_months(sky, padded)

  first_lunation = tithis.number_at(padded.start).floor_div(tithis_per_month) + 1
  end_lunation = tithis.number_at(padded.end).floor_div(tithis_per_month)
  month_names = MonthNames(temple, tithis, solar_months, first_lunation, end_lunation)
  starts = List.filled_by(end_lunation - first_lunation, i => {
    tithis.start_of((first_lunation + i) * tithis_per_month)
  })

  new_moons = Marks { first: first_lunation, times: starts }
  share = batch.share(temple)
  days = sun.days(share.first - scope.day_padding, share.end + scope.day_padding, scope.checkpoints)
  stretches =
    Map.of(scope.stretches, name => (name, temple.stretch(name).timetable(days, temple.place)))
  Almanac {
    years,
    share,
    first_midnight: temple.place.mean_noon(share.first) - daylight.half_day,
    tithis,
    solar_months,
    days,
    stretches,
    padded,
    new_moons,
    month_names,
    temple,
  }
}

pub fn Almanac.new_moon(self, lunation: Int) -> Instant {
  @tithis.start_of(lunation * tithis_per_month)
}

// Returns the day whose mean noon is nearest.
pub inline fn Almanac.day_at(self, instant: Instant) -> Int {
  @share.first + (instant - @first_midnight).floor_div(seconds_per_day)
}

pub fn Almanac.timetable(self, timing: Timing) -> read Timetable {
  claim result == @timetable_or_empty(timing)

  match timing {
    :at(checkpoint) => @days.at(checkpoint)
    :during(name, _) =>
      @stretches.get(name) else panic("the scope has each stretch that a festival goes by")
  }
}

// Returns a day in or next to a lunar day that lacks the time of day or the stretch. It's the one
// on which the lunar day may begin, or the nearest before or after.
pub inline fn Almanac.gap_beside(self, tithi: Span, times: Timetable) -> Int? {
  margin = @temple.file.tithi_margin_seconds
  times.gap_beside(tithi, margin, near: @day_at(tithi.start - margin))
}

// Returns which days' times of day a lunar day holds, if that's beyond doubt and none is missing.
pub inline fn Almanac.clear_reading(self, tithi: Span, times: Timetable) -> Reading? {
  proved require times.is_of_instants()

  margin = @temple.file.tithi_margin_seconds
  times.clear_reading(tithi, margin, near: @day_at(tithi.start))
}

// For claims, a stretch that's not in the scope counts as having no days.
pub spec fn Almanac.timetable_or_empty(self, timing: Timing) -> Timetable {
  match timing {
    :at(checkpoint) => @days.at(checkpoint)
    :during(name, _) => @stretches.get(name) else Timetable.empty()
  }
}
