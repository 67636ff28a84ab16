// A place's days, and the times in them that a rule can go by.
//
// Days here are numbered by the sun and not by the clock: day n is the one around the place's nth
// mean noon since 1970 began. So time zones and clock changes play no part in the solving.
import json { Json }
import ./observance { Marks }
import ./series { Instant, seconds_per_day }
import ./timetable { Timetable }

pub type Latitude = F64 where -90.0 <= it <= 90.0, "must be -90 to 90"
pub type Longitude = F64 where -180.0 <= it <= 180.0, "must be -180 to 180"
pub type Altitude = F64 where -90.0 < it < 90.0, "must be between -90 and 90"

// In degrees, with north and east positive. `horizon` is the height of the sun's center at sunrise.
pub data Place { latitude: Latitude, longitude: Longitude, horizon: Altitude }

// The time of day at which a lunar day has to be current. A day's midnight is the one that follows
// it.
pub type Checkpoint = sunrise | midday | sunset | midnight
pub Checkpoint is Json

pub const half_day = seconds_per_day / 2

pub fn Place.mean_noon(self, day: Int) -> Instant {
  ahead = (@longitude * 240.0).round().to_int() else panic("a longitude is finite")
  day * seconds_per_day + half_day - ahead
}

// Returns the day whose mean noon is nearest.
pub fn Place.day_at(self, instant: Instant) -> Int {
  (instant - @mean_noon(0) + half_day).floor_div(seconds_per_day)
}

// The times that are halfway from each of one event's to another's, so many days later.
fn halfway(from: Timetable, to: Timetable, days_later: Size) -> Timetable {
  later = to.marks().times[days_later..]
  earlier = from.marks().times[..later.size]
  times = List.filled_by(later.size, i => earlier[i] + (later[i] - earlier[i]) / 2)
  gaps = (from.gaps + to.gaps.map(day => day - days_later)).sorted()
  Timetable.of_instants(Marks { first: from.marks().first, times }, gaps)
}

// Each checkpoint's times. Those that weren't asked for may be empty.
pub type Days { by_checkpoint: [Timetable; 4] }
  claim every timetable in @by_checkpoint { timetable.is_of_instants() }

// Midday and midnight are the middles of the light and the dark, and not times on the clock.
pub fn Days.new(take sunrises: Timetable, take sunsets: Timetable, wanted: [Checkpoint]) -> Days {
  proved require sunrises.is_of_instants() and sunsets.is_of_instants()

  middays = if wanted.has(:midday) { halfway(sunrises, sunsets, 0) } else { Timetable.empty() }
  midnights = if wanted.has(:midnight) { halfway(sunsets, sunrises, 1) } else { Timetable.empty() }
  Days { by_checkpoint: [sunrises, middays, sunsets, midnights] }
}

pub inline fn Days.at(self, checkpoint: Checkpoint) -> read Timetable {
  @by_checkpoint[Int(checkpoint)]
}

// For a day that has no such time, returns the day whose sunrise or sunset is missing. A midnight
// needs the next day's sunrise.
pub fn Days.cause_of_gap(self, checkpoint: Checkpoint, day: Int) -> Int {
  if checkpoint is :midnight and @at(:sunset).on(day) is not none { day + 1 } else { day }
}
