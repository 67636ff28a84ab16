import cli
import io
import ./formulas

// Checks the committee's sun and moon formulas.
data Options { formulas: cli.File }

Options is cli.Cli { formulas as "FORMULAS" }

fn main() -> u8 {
  options = cli.read<Options>("panchang") catch e { return cli.report(e) }
  _ = formulas.parse(io.read(options.formulas.path())) catch e {
    return io.report(1, "panchang: {e}")
  }

  0
}
