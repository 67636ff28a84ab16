import ./almanac { Almanac }
import ./calendar { Calendar }
import ./samples { at }
import ./temple { TempleFile }

fn Almanac.name_at(self, instant: Str) -> Text {
  dates = Calendar(@temple, @years)
  var page = Page(dates)
  @month_names.write(edit page, @tithis.number_at(at(instant)))
  page.finish().text().utf8_lossy()
}

// The middles of the six fortnights around the leap month of 2023.
fn fortnights_of_2023(file: TempleFile) -> List<Text> {
  almanac = samples.almanac_of(file, 2023, 2023)
  dates = ["06-26", "07-10", "07-26", "08-08", "08-24", "09-07"]
  dates.map(date => almanac.name_at("2023-{date}T06:00:00+05:30"))
}

test "2023 has a leap Shravana" {
  expect fortnights_of_2023(samples.delhi()) == [
    "Ashadha Shukla Ashtami",
    "Ashadha Krishna Ashtami",
    "Adhika Shravana Shukla Ashtami",
    "Adhika Shravana Krishna Ashtami",
    "Shravana Shukla Ashtami",
    "Shravana Krishna Ashtami",
  ]
}

test "by purnimanta, the leap month falls between the regular one's fortnights" {
  expect fortnights_of_2023(TempleFile { ..samples.delhi(), months: :purnimanta }) == [
    "Ashadha Shukla Ashtami",
    "Shravana Krishna Ashtami",
    "Adhika Shravana Shukla Ashtami",
    "Adhika Shravana Krishna Ashtami",
    "Shravana Shukla Ashtami",
    "Bhadrapada Krishna Ashtami",
  ]
}

// On 13 February 1983, the sun entered Kumbha a few hours before the new moon.
test "a month's name is flagged if a sankranti is within the margin of a new moon" {
  sure = samples.almanac_of(samples.delhi(), 1983, 1983)
  expect sure.name_at("1983-02-27T06:00:00+05:30") == "Adhika Phalguna Purnima"

  unsure = samples.almanac_of(
    TempleFile { ..samples.delhi(), sankranti_margin_seconds: 21_600 },
    1983,
    1983,
  )
  expect unsure.name_at("1983-02-27T06:00:00+05:30")
    == "Adhika Phalguna Purnima (month too close to call)"
  expect unsure.name_at("1983-01-28T18:00:00+05:30") == "Pausha Purnima (month too close to call)"
}
