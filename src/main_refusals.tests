// What the command refuses, and the reasons that it gives.
import json
import server/scenarios { CommandResult, run_command, write_file }
import ./formulas { FormulasFile }
import ./main { delhi, listing_names, pittsburgh, run_on, run_on_texts, with_files }
import ./samples { festival }
import ./temple { Festival, TempleFile }

fn refusal(exit_code: u8, message: Str) -> CommandResult {
  CommandResult { exit_code, stderr: "panchang: {message}\n" }
}

// Replaces a piece of the temple's text, for a mistake that no TempleFile can hold.
fn run_with_slip(file: TempleFile, right: Str, wrong: Str) -> CommandResult {
  text = json.encode(file)
  expect text.count(right) == 1
  run_on_texts(samples.formulas_text, text.replace(right, wrong), "--from 2027")
}

test "what can't be planned is refused, with the reason" with scenarios {
  with_files(samples.formulas_text, samples.temple_text, () => {
    not_covered = refusal(1, "the formulas only cover the years 1950 to 2199")
    expect run_command("sky temple --from 1949 --to 1950") == not_covered
    expect run_command("sky temple --from 2199 --to 2200") == not_covered
    expect run_command("sky temple --from 2028 --to 2027").exit_code == 2
    expect run_command("sky nowhere --from 2027") == refusal(2, `"nowhere": no such file or folder`)

    write_file("north", samples.temple_text.replace("40.44", "404.4"))
    expect run_command("sky north --from 2027")
      == refusal(1, `north: "latitude": must be -90 to 90`)
    write_file("tilted", samples.formulas_text.replace("23.439291", "0.409"))
    expect run_command("tilted temple --from 2027")
      == refusal(1, "tilted: obliquity must stay between 20 and 27 degrees")
  })
}

test "an ayanamsa in the wrong units, or with the wrong sign, is refused" with scenarios {
  ayanamsa: List<F64> = each([23.857, 50.29], [-23.857, 1.397])
  sky = FormulasFile { ..samples.formulas_file(), ayanamsa }
  expect run_on(samples.temple_file(), "--from 2027", sky) == refusal(
    1,
    "sky: ayanamsa must start at 0 to 40 degrees, and grow by 0 or else 1 to 2 degrees a century",
  )
}

// These are the sample's means, less its ayanamsa.
test "sidereal formulas are refused" with scenarios {
  var sky = FormulasFile { ..samples.formulas_file(), ayanamsa: [0.0] }
  sky.sun.mean = [256.60312, 35_999.372642, -4.5e-6]
  sky.moon.mean = [194.4593577, 481_266.48434621, -0.0018856]
  options = "--from 2027 --list {each(listing_names())}"
  expect run_on(samples.temple_file(), options, sky) == refusal(
    1,
    "sky: the sun's mean must start at 275 to 285 degrees, whole turns aside, so sidereal formulas need the ayanamsa added to both means",
  )
}

fn with_rama_navami() -> TempleFile {
  navami = festival("Rama Navami", :chaitra, :shukla, 9, :at(:midday))
  pittsburgh([Festival { ..navami, if_twice: :earlier, if_missed: :later }])
}

test "years that run past the formulas' last are refused whole" with scenarios {
  expect run_on(with_rama_navami(), "--from 2199 --to 2200")
    == refusal(1, "the formulas only cover the years 1950 to 2199")
}

test "a longitude that has lost its minus sign is refused" with scenarios {
  expect run_on(TempleFile { ..with_rama_navami(), longitude: 79.81 }, "--from 2027") == refusal(
    1,
    "longitude and time_zone put noon over four hours from 12:00 in 2027. West is negative",
  )
}

// Kiritimati's clocks went 40 minutes forward in 1979, which takes this place's noon past 16:00.
test "the first year in which noon is far off is reported, before anything is printed"
    with scenarios {
  file = samples.temple_at(1.87, 148.0, "Pacific/Kiritimati")
  expect run_on(file, "--from 1400 --to 2500", samples.widened_formulas_file()) == refusal(
    1,
    "longitude and time_zone put noon over four hours from 12:00 in 1979. West is negative",
  )
}

test "a festival needs a time of day, or else a stretch that's defined and how to cover it"
    with scenarios {
  one_time = `"festivals[0]": needs either at or during, and not both`
  a_pair = `"festivals[0]": needs both during and covering, or neither`
  (members, reason) = each(
    (
      `, "during": "pradosa", "covering": "most"`,
      `during "pradosa" isn't one of the temple's stretches`,
    ),
    (`, "during": "pradosha", "covering": "most", "at": "sunset"`, one_time),
    ("", one_time),
    (`, "covering": "most"`, one_time),
    (`, "during": "pradosha"`, a_pair),
    (`, "covering": "most", "at": "sunset"`, a_pair),
  )

  file = pittsburgh([festival("Deepavali", :ashvina, :krishna, 15, :during("pradosha", :most))])
  expect run_with_slip(file, `,"during":"pradosha","covering":"most"`, members)
    == refusal(1, "temple: {reason}")
}

test "any days_after but a whole number from 1 to 30 is refused, by name" with scenarios {
  field = `"festivals[0].days_after"`
  (value, reason) = each(
    (each("0", "31", "-1"), "{field}: must be 1 to 30"),
    (each("1.5", `"1"`, "true", "[1]"), "{field}: must be a whole number"),
    ("1.0", "{field}: must be a whole number, without a point"),
    ("99999999999999999999", "{field}: is out of range"),
    ("null", `"festivals[0]": days_after must be 1 to 30, or left out`),
  )

  holi = festival("Holi", :phalguna, :shukla, 15, :during("pradosha", :most), days_after: 1)
  expect run_with_slip(delhi([holi]), `"days_after":1`, "\"days_after\":{value}")
    == refusal(1, "temple: {reason}")
}
