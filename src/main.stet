import cli
import io
import parallel
import system
import ./almanac { Almanac }
import ./formulas { Year }
import ./listings
import ./planner
import ./report
import ./temple

// Proposes a temple's festival dates, from its committee's formulas and rules.
data Options {
  formulas: cli.File,          // the sun and moon formulas
  temple: cli.File,            // the temple's place and rules
  from: Year,                  // the first year
  to: Year?,                   // the last year, if it's a later one
  list: Listing = :festivals,  // what to print
} where from <= (to else from), "--to is before --from"

Options is cli.Cli {
  formulas as "FORMULAS"
  temple as "TEMPLE"
  from as "--from YEAR"
  to as "--to YEAR"
  list as "--list"
}

type Listing = festivals | tithis | sunrises

const batch_size = 16_384

data Refused { message: Text }

fn run(options: Options) {
  formulas_text = io.read(options.formulas.path())
  temple_text = io.read(options.temple.path())
  sky = formulas.parse(formulas_text) catch e {
    fail Refused { message: "{options.formulas}: {e}" }
  }

  here = temple.parse(temple_text) catch e { fail Refused { message: "{options.temple}: {e}" } }
  to = options.to else options.from
  solved = Almanac(sky, here, options.from, to) catch e { fail Refused { message: "{e}" } }

  match options.list {
    :festivals => {
      proposals = planner.propose(solved)
      Console.print(report.heading(solved.temple, options.from, to))
      print_each(0, proposals.size, i => report.entry(solved, proposals[i]))
      Console.print(report.summary(proposals))
    }
    :tithis => print_each(solved.first_tithi, solved.end_tithi, n => listings.tithi_line(solved, n))
    :sunrises => print_each(solved.first_day, solved.end_day, day => listings.day_line(solved, day))
  }
}

// Wording a line takes longer than solving for it, so that's shared among the cores too.
fn print_each(first: Int, end: Int, text_of: pure fn(Int) -> Text) {
  io.with_stdout(add => {
    for start in first..end by batch_size {
      texts = parallel.filled_by(min(batch_size, end - start), i => text_of(start + i))
      for text in texts { add(text) }
    }
  })
}

fn main() -> u8 {
  options = cli.read<Options>("panchang") catch e { return cli.report(e) }
  run(options) catch e {
    return match e {
      Refused(refused) => io.report(1, "panchang: {system.unquoted_line(refused.message)}")
      io.Error(reason) => io.report(2, "panchang: {reason}")
    }
  }

  0
}
