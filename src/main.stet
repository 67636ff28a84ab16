import cli
import cores
import io
import system
import ./almanac { Observatory }
import ./batch { Batch }
import ./formulas { Year }
import ./listings
import ./page { Sheet }
import ./report { Tally }
import ./temple
import ./year_checks { check_years }

// Proposes a temple's festival dates, from its committee's formulas and rules.
data Options {
  formulas: cli.File,          // the sun and moon formulas
  temple: cli.File,            // the temple's place and rules
  from: Year,                  // the first year
  to: Year?,                   // the last year, if it's a later one
  list: Listing = :festivals,  // what to print
} where from <= (to else from), "--to is before --from"

Options is cli.Cli {
  formulas as "FORMULAS"
  temple as "TEMPLE"
  from as "--from YEAR"
  to as "--to YEAR"
  list as "--list"
}

type Listing = festivals | tithis | sunrises

// What a shell shows for a program that's stopped by a closed pipe, as with `| head`.
const reader_has_left: u8 = 141

data Refused { message: Text }

// Sheets that have been printed. Using them again keeps the cores' heaps from growing.
type SpareSheets { sheets: List<Sheet> = [] }

fn SpareSheets.get(edit self) -> Sheet { @sheets.pop() else Sheet.blank() }
fn SpareSheets.put(edit self, take sheet: Sheet) { @sheets.push(sheet) }

locked port Spares = SpareSheets { get, put }

fn run(options: Options) {
  // Nothing is printed until both files and the years have been accepted.
  claim before io.write_stdout(_) {
    formulas.parse returned _ and temple.parse returned _ and check_years returned _
  }

  claim never uses Stdout except [io.write_stdout]
  claim if fails Refused(_) { io.write_stdout never called }

  formulas_text = io.read(options.formulas.path())
  temple_text = io.read(options.temple.path())
  sky = formulas.parse(formulas_text) catch e {
    fail Refused { message: "{options.formulas}: {e}" }
  }

  here = temple.parse(temple_text) catch e { fail Refused { message: "{options.temple}: {e}" } }
  to = options.to else options.from
  check_years(sky, here, options.from, to) catch e { fail Refused { message: "{e}" } }

  entries_a_year = if options.list is :festivals { here.entries_a_year() } else { 0 }
  batches = batch.split(options.from, to, entries_a_year)
  if options.list is :festivals { io.write_stdout(report.heading(here, options.from, to)) }

  // One core writes a finished page while the others work on later ones.
  observatory = Observatory(sky, here)
  tally = with Spares = SpareSheets {} {
    cores.fold(
      batches,
      :in_order,
      Tally {},
      years => page_of(options.list, observatory, years, Spares.get()),
      (edit total, take page) => {
        (sheet, counted) = take page
        io.write_stdout(sheet.text())
        total.add(counted)
        Spares.put(sheet)
      },
    )
  }

  if options.list is :festivals { io.write_stdout(tally.summary()) }
}

// Returns what's printed for a batch, and a count of any entries in it.
fn page_of(
  listing: Listing,
  observatory: Observatory,
  years: Batch,
  take sheet: Sheet,
) -> (Sheet, Tally) {
  match listing {
    :festivals => report.entries(observatory, years, sheet)
    :tithis => (listings.tithi_lines(observatory, years, sheet), Tally {})
    :sunrises => (listings.day_lines(observatory, years, sheet), Tally {})
  }
}

fn main() -> u8 {
  options = cli.read<Options>("panchang") catch e { return cli.report(e) }
  run(options) catch e {
    return match e {
      Refused(refused) => io.report(1, "panchang: {system.unquoted_line(refused.message)}")
      io.Error { reason: :closed, .. } => reader_has_left
      io.Error(reason) => io.report(2, "panchang: {reason}")
    }
  }

  0
}
