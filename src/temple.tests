import random
import ./samples

// Reads the sample with one piece of its text replaced.
fn edited(from: Str, to: Str) -> Temple { parse(samples.temple_text.replace(from, to)) }

test "a slip in the place is refused" {
  expect edited("40.44", "90.01") fails json.Error { path: "latitude", .. }
  expect edited("-79.81", "280.19") fails json.Error { path: "longitude", .. }
  expect edited("-0.833", "-500") fails json.Error { path: "sunrise_altitude", .. }
  expect edited("New_York", "Pittsburgh") fails :unknown_zone("America/Pittsburgh")
  expect edited("-79.81", "79.81").check_clock(2027) fails :noon_is_far_off(2027)
}

test "noon may be up to four hours from 12:00, either way" {
  east = each(1.0, -1.0)
  expect Temple.of(samples.temple_at(0.0, east * 59.9, "UTC")).check_clock(2027) succeeds
  expect Temple.of(samples.temple_at(0.0, east * 60.1, "UTC"))
    .check_clock(2027) fails :noon_is_far_off(2027)
}

// With this slip, Helsinki's mean noon is at 15:39 in winter, and at 16:39 in summer.
test "a longitude with the wrong sign is refused, even if only summer time shows it" {
  expect Temple.of(samples.temple_at(60.17, 24.94, "Europe/Helsinki")).check_clock(2027) succeeds
  expect Temple.of(samples.temple_at(60.17, -24.94, "Europe/Helsinki"))
    .check_clock(2027) fails :noon_is_far_off(2027)
}

type RecentYear = Int where 1850 <= it <= 2100

// The places are about four hours from their clocks, so that any change of the clocks may matter.
test "a year is accepted just if each of its days has noon within four hours of 12:00" (
  year: RecentYear,
  seed: u32,
) {
  var rng = random.new(seed)
  zones = tzdata.names()
  for _ in 0..20 {
    var here = Temple.of(samples.temple_at(0.0, 0.0, zones[rng.below(zones.size)]))
    offset = here.zone.offset_at(Moment.from_seconds(here.start_of(year))).seconds
    hours = [-1.0, 1.0][rng.below(2)] * (2.9 + 1.2 * rng.float())
    here.place.longitude = (F64(offset) / 240.0 + 15.0 * hours + 180.0).floor_mod(360.0) - 180.0

    var is_near = true
    for day in here.first_day_of(year)..here.first_day_of(year + 1) {
      if not 8 <= here.noon_on(day).time.hour < 16 { is_near = false }
    }

    if is_near {
      expect here.check_clock(year) succeeds
    } else {
      expect here.check_clock(year) fails :noon_is_far_off(_)
    }
  }
}

test "a name is one line, in any script" {
  expect edited("A temple", "ஸ்ரீ கோவில்").file.name == "ஸ்ரீ கோவில் in Pittsburgh"
  expect edited("A temple", each(`\n`, `\r`, `\u001b`)) fails json.Error { path: "name", .. }
  expect edited("A temple in Pittsburgh", " ") fails json.Error { path: "name", .. }
}

test "a year has each of its dates once, on either side of the date line" {
  (longitude, name) = each(
    (-157.4, "Pacific/Kiritimati"),
    (-157.9, "Pacific/Honolulu"),
    (180.0, "Pacific/Fiji"),
    (-180.0, "Pacific/Fiji"),
    (76.0, "Asia/Shanghai"),
  )

  temple = Temple.of(samples.temple_at(0.0, longitude, name))
  expect temple.check_clock(2028) succeeds
  first = temple.first_day_of(2028)
  expect temple.first_day_of(2029) - first == 366
  for n in 0..366 {
    expect temple.date_of(first + n) == Date.of(2028, 1, 1)?.plus_days(n)
  }
}

// The command's tests write their files with json.encode, so they don't check these words.
test "each of a festival's fields is read as README.md spells it" {
  (word, covering) = each(("any", Covering.any), ("all", :all), ("most", :most))
  members = `"name": "Vigil", "month": "magha", "paksha": "krishna", "tithi": 14, `
    + "\"during\": \"nishita\", \"covering\": \"{word}\", "
    + `"if_twice": "later", "if_missed": "earlier", `
    + `"if_leap_month": "leap", "if_lost_month": "later", "days_after": 2`
  expect json.decode_strict<Festival>("\{{members}}") == samples.festival(
    "Vigil",
    :magha,
    :krishna,
    14,
    :during("nishita", covering),
    if_twice: :later,
    if_missed: :earlier,
    if_leap_month: :leap,
    if_lost_month: :later,
    days_after: 2,
  )
}

test "a rule that can't be followed is refused" {
  expect edited(`"if_twice"`, `"if_twise"`) fails json.Error { .. }
  expect edited(`"later"`, `"both"`) fails json.Error { path: "festivals[0].if_twice", .. }
  expect edited(`"tithi": 14`, `"tithi": 16`) fails json.Error { path: "festivals[0].tithi", .. }
  expect edited(`"month": "magha",`, "") fails json.Error { path: "festivals[0]", .. }
}

test "a festival may be kept 1 to 30 days later" {
  days = each(1..=30)
  festivals = edited(`"tithi": 14`, "\"tithi\": 14, \"days_after\": {days}").file.festivals
  expect festivals[0].delay() == days and festivals[1].delay() == 0
}

test "a days_after of null is refused, with the limit that other values are held to" {
  expect edited(`"tithi": 14`, `"tithi": 14, "days_after": null`) fails json.Error { reason, .. }
    and "{reason}".contains("1 to {max_days_after},")
}

// Reads the sample with these stretches added.
fn with_stretches(members: Str) -> Temple {
  edited(`"festivals"`, `"stretches": {` + members + `}, "festivals"`)
}

fn night(parts: Str, first: Str, last: Str) -> Text {
  `{"of": "night", ` + "\"parts\": {parts}, \"first\": {first}, \"last\": {last}}"
}

test "a stretch has to be some of its period's parts, even if it's not used" {
  (parts, first, last) = (each(0, 1, 2, 60, 61), each(0, 1, 2, 60, 61), each(0, 1, 2, 60, 61))
  member = `"nishita": ` + night("{parts}", "{first}", "{last}")
  if 1 <= first <= last <= parts <= 60 {
    expect with_stretches(member).file.stretches.get("nishita")
      == Stretch { of: :night, parts, first, last }
  } else {
    expect with_stretches(member) fails json.Error { .. }
  }
}

test "a stretch's parts are whole numbers of a period that's known" {
  expect with_stretches(`"a": ` + night("7.5", "1", "1")) fails json.Error { .. }
  expect with_stretches(`"a": ` + night("5", "1.5", "2")) fails json.Error { .. }
  expect with_stretches(`"a": ` + night("5", "1", "1").replace("night", "dusk")) fails json.Error {
    ..,
  }
}

test "a stretch's name is one line, and isn't repeated" {
  fifth = night("5", "1", "1")
  expect with_stretches("\"प्रदोष\": {fifth}, \"a\": {fifth}").file.stretches.size == 2
  expect with_stretches("\"{each("", " ", `a\nb`, `\u001b`)}\": {fifth}") fails json.Error { .. }
  expect with_stretches("\"a\": {fifth}, \"{each("a", `\u0061`)}\": {fifth}") fails json.Error {
    ..,
  }
}
