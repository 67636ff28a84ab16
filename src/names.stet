// The names of lunar months, fortnights and days.
import json { Json }
import ./page { Page }
import ./phrase { Phrase }

pub table Month | title: Str {
  chaitra       | "Chaitra"
  vaishakha     | "Vaishakha"
  jyeshtha      | "Jyeshtha"
  ashadha       | "Ashadha"
  shravana      | "Shravana"
  bhadrapada    | "Bhadrapada"
  ashvina       | "Ashvina"
  kartika       | "Kartika"
  margashirsha  | "Margashirsha"
  pausha        | "Pausha"
  magha         | "Magha"
  phalguna      | "Phalguna"
}

// The bright fortnight runs from new moon to full, and the dark one back to new.
pub type Paksha = shukla | krishna

// Whether a month ends at the new moon or the full moon. The two agree on a bright fortnight's
// month, and purnimanta counts a dark one to the month after.
pub type MonthSystem = amanta | purnimanta

pub Month is Json
pub Paksha is Json
pub MonthSystem is Json

pub const tithis_per_month = 30
pub const tithis_per_paksha = 15

const ordinals: [Str; 14] = [
  "Pratipada", "Dvitiya", "Tritiya", "Chaturthi", "Panchami", "Shashthi", "Saptami", "Ashtami",
  "Navami", "Dashami", "Ekadashi", "Dvadashi", "Trayodashi", "Chaturdashi",
]

// A lunar month is named for the solar month of its new moon. Chaitra's is Mina, the one before
// Mesha.
pub fn month_named_by(solar_month: Int) -> Month { Month.all[(solar_month + 1).floor_mod(12)] }

pub fn tithi_name(lunar_day: Int) -> Text {
  match lunar_day.floor_mod(tithis_per_month) {
    14 => "Purnima"
    29 => "Amavasya"
    0..=13 => "Shukla {ordinals[lunar_day.floor_mod(tithis_per_paksha)]}"
    else => "Krishna {ordinals[lunar_day.floor_mod(tithis_per_paksha)]}"
  }
}

// What one lunation's two fortnights are called, and whether that's in doubt.
pub data MonthName { bright: Month, dark: Month, is_leap: Bool, is_close: Bool }

// Each lunar day of each month, such as "Chaitra Shukla Navami".
const phrases: List<Phrase<32>> = Month.all.flat_map(month => {
  List.filled_by(tithis_per_month, number => Phrase<32>.of("{month.title} {tithi_name(number)}"))
})

// Names one of the month's lunar days, which are numbered from 0.
pub inline fn MonthName.write(self, edit page: Page, number: Size) {
  if @is_leap { page.add("Adhika ") }
  month = if number < tithis_per_paksha { @bright } else { @dark }
  page.add_phrase(phrases[Int(month) * tithis_per_month + number])
  if @is_close { page.add(" (month too close to call)") }
}

test tithi_name {
  0  => "Shukla Pratipada"
  14 => "Purnima"
  15 => "Krishna Pratipada"
  40 => "Shukla Ekadashi"
  -2 => "Krishna Chaturdashi"
  -1 => "Amavasya"
}
