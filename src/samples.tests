// The sample files, for every module's tests.
import json
import time
import ./almanac { Almanac }
import ./formulas { Formulas, FormulasFile, Year }
import ./temple { Temple, TempleFile }

pub const formulas_text: [u8] = embed "../examples/formulas.json"

pub fn formulas_file() -> FormulasFile {
  json.decode<FormulasFile>(formulas_text) catch _ { panic("the sample formulas are valid") }
}

pub fn sample_formulas() -> Formulas {
  Formulas.of(formulas_file()) catch _ { panic("the sample formulas pass their checks") }
}

// Reads a time such as 2024-04-08T18:21:00Z.
pub fn at(text: Str) -> Int { (time.parse(text) else panic("a valid time")).seconds() }

pub const temple_text: [u8] = embed "../examples/pittsburgh.json"

pub fn temple_file() -> TempleFile {
  json.decode<TempleFile>(temple_text) catch _ { panic("the sample temple is valid") }
}

// The sample temple, with its rules, in another place.
pub fn temple_at(latitude: F64, longitude: F64, time_zone: Str) -> TempleFile {
  TempleFile { ..temple_file(), latitude, longitude, time_zone }
}

pub fn delhi() -> TempleFile { temple_at(28.61, 77.21, "Asia/Kolkata") }

pub fn almanac_of(file: TempleFile, from: Year, to: Year) -> Almanac {
  Almanac(sample_formulas(), Temple.of(file), from, to) catch _ {
    panic("the test's temple is valid")
  }
}
