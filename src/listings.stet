// The tables that the priest can check a proposal against.
import ./almanac { Almanac }
import ./series { Instant }
import ./temple { Temple }

pub fn day_line(temple: Temple, almanac: Almanac, day: Int) -> Text {
  light = almanac.days.on(day)
  sunrise = event_text(temple, "sunrise", light.sunrise)
  "{temple.day_text(day)}  {sunrise}  {event_text(temple, "sunset", light.sunset)}\n"
}

fn event_text(temple: Temple, name: Str, instant: Instant?) -> Text {
  if instant is some(at) { "{name} {temple.time_text(at)}" } else { "no {name}" }
}
