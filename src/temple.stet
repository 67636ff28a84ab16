// Reads a temple's file, and relates its solar days to the dates on its calendar.
import json { Json }
import time { Date }
import tzdata
import zone { Zone }
import ./coverage { Covering }
import ./daylight { Altitude, Checkpoint, Latitude, Longitude, Place }
import ./formulas { Year }
import ./names { Month, MonthSystem, Paksha }
import ./observance { Margin, Pick }
import ./series { Instant, seconds_per_day }
import ./stretch { Stretch }

// Names are printed as they are, so one mustn't be able to pass for another line of the report.
pub type Name = Text where is_one_line(it), "must be one line of text"

fn is_one_line(text: Str) -> Bool {
  not text.is_blank() and text.char_list().all(char => not char.is_unsafe_to_print())
}

// The temple's file, as README.md describes it.
pub data TempleFile is Json {
  name: Name,
  latitude: Latitude,
  longitude: Longitude,
  time_zone: Text,
  sunrise_altitude: Altitude,
  tithi_margin_seconds: Margin,
  sankranti_margin_seconds: Margin,
  months: MonthSystem,
  stretches: Map<Name, Stretch> = Map(),
  festivals: List<Festival>,
}

// One with no month is kept every month. A rule that's none is left for the committee to decide.
pub data Festival is Json {
  name: Name,
  month: Month?,
  paksha: Paksha,
  tithi: TithiNumber,
  at: Checkpoint?,
  during: Text?,
  covering: Covering?,
  if_twice: Pick?,
  if_missed: Pick?,
  if_leap_month: LeapPick?,
  if_lost_month: Pick?,
  days_after: DaysAfter??,  // two optionals, to refuse a null. Other code asks `delay`
}
  where month is not none or (if_leap_month is none and if_lost_month is none),
    "has a rule for a leap or lost month, but no month",
    (at is none) != (during is none), "needs either at or during, and not both",
    (during is none) == (covering is none), "needs both during and covering, or neither",
    days_after is not some(none), "days_after must be 1 to 30, or left out"

// What a festival's lunar day is held against: a time of day, or the stretch with this name.
pub type Timing = at(Checkpoint) | during(Str, Covering)

pub inline fn Festival.timing(self) -> Timing {
  claim match result {
    :at(checkpoint) => @at == checkpoint
    :during(stretch, how) => @during == stretch and @covering == how
  }

  if @at is some(at) { return :at(at) }
  (some(name), some(covering)) = (@during, @covering) else panic("it has at, or both of these")
  :during(name, covering)
}

// How many days a festival is kept after the date that its rules give, which is 0 for most.
pub inline fn Festival.delay(self) -> Size {
  if @days_after is some(some(days)) { days } else { 0 }
}

// A `where`'s message can't name a constant, so Festival's repeats this. A test compares the two.
pub const max_days_after = 30
pub type DaysAfter = Int where 1 <= it <= max_days_after
pub type TithiNumber = Int where 1 <= it <= 15
pub type LeapPick = leap | regular
pub LeapPick is Json

pub data Temple { file: TempleFile, place: Place, zone: Zone }

pub type Problem = unknown_zone(Text) | unknown_stretch(Text) | noon_is_far_off(Year)

pub Problem is Shown {
  fn text(self) -> Text {
    match self {
      :unknown_zone(name) => "time_zone \"{name}\" isn't an IANA name, such as America/New_York"
      :unknown_stretch(name) => "during \"{name}\" isn't one of the temple's stretches"
      :noon_is_far_off(year) =>
        "longitude and time_zone put noon over four hours from 12:00 in {year}. West is negative"
    }
  }
}

pub fn parse(text: [u8]) -> Temple {
  Temple.of(json.decode_strict<TempleFile>(text, accepts_non_finite: false))
}

pub fn Temple.of(take file: TempleFile) -> Temple {
  clock = tzdata.load(file.time_zone) else fail Problem.unknown_zone(file.time_zone)
  for festival in file.festivals {
    if festival.during is some(name) and not file.stretches.has(name) {
      fail Problem.unknown_stretch(name)
    }
  }

  place = Place {
    latitude: file.latitude,
    longitude: file.longitude,
    horizon: file.sunrise_altitude,
  }

  Temple { file, place, zone: clock }
}

pub fn Temple.stretch(self, name: Str) -> Stretch {
  @file.stretches.get(name) else panic("a stretch that isn't defined is refused")
}

pub fn Temple.longest_delay(self) -> Size {
  @file.festivals.map(festival => festival.delay()).max() else 0
}

// Roughly how many entries a year's report has.
pub fn Temple.entries_a_year(self) -> Size {
  @file.festivals.sum(festival => if festival.month is none { 12 } else { 1 })
}

// How near a sankranti and a new moon are too close to call. A new moon is a lunar day's boundary,
// so it's in at least as much doubt as any other.
pub fn Temple.month_margin(self) -> Margin {
  max(@file.sankranti_margin_seconds, @file.tithi_margin_seconds)
}

// Catches a longitude with the wrong sign. It also keeps noon far from a change of date.
pub fn Temple.check_clock(self, year: Year) {
  var day = @first_day_of(year)
  loop {
    noon = @noon_on(day)
    if noon.date.year > year { return }
    if not 8 <= noon.time.hour < 16 { fail Problem.noon_is_far_off(year) }

    // Noon keeps its time until the clocks change.
    change = @zone.next_change(Moment.from_seconds(@place.mean_noon(day))) else return
    day = (change.seconds() - @place.mean_noon(0)).ceil_div(seconds_per_day)
  }
}

fn Temple.noon_on(self, day: Int) -> zone.LocalTime {
  @zone.to_local(Moment.from_seconds(@place.mean_noon(day)))
}

// A solar day has the date that the temple's calendar shows at its noon.
pub fn Temple.date_of(self, day: Int) -> Date { @noon_on(day).date }

pub fn Temple.first_day_of(self, year: Int) -> Int {
  new_year = Date.of(year, 1, 1) else panic("the year is on the calendar")

  // No time zone is two days from the sun.
  for day in new_year.day_number() - 2..new_year.day_number() + 2 {
    if @date_of(day) >= new_year { return day }
  }

  new_year.day_number() + 2
}

// Returns the instant at which the temple's clocks reach a year.
pub fn Temple.start_of(self, year: Int) -> Instant {
  @zone.start_of_day(@date_of(@first_day_of(year))).seconds()
}
