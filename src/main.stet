// The command line. This is the only module that reads or prints anything.
import cli
import io
import scan
import system
import ./fraction { Fraction }
import ./model { Mistake, Model }
import ./python
import ./report
import ./series { Blocked }

// Turns equations of motion into recurrences for their Taylor coefficients.
type Command =
  | routine(model: cli.FileOrDash)                // print the stepping routine, as Python
  | series(model: cli.FileOrDash, SeriesOptions)  // print the coefficients at the start

data SeriesOptions {
  order: u32 = 10,  // the highest power of time
  exact: Bool,      // use fractions, with no rounding
}

Command is cli.Cli
SeriesOptions is cli.Cli { order as "--order N" }

fn load(file: cli.FileOrDash) -> Model {
  bytes = io.reader_or_stdin(file.path()).read_all()
  text = bytes.utf8() else fail Mistake { line: none, message: "the model isn't UTF-8 text" }
  model.read(text.trim_prefix("\u{feff}"))
}

fn run(command: Command) {
  match command {
    :routine(file) => io.write_stdout(python.source(load(file).routine))
    :series(file, options) => {
      loaded = load(file)
      io.write_stdout(
        if options.exact {
          report.coefficients<Fraction>(loaded, options.order)
        } else {
          report.coefficients<F64>(loaded, options.order)
        }
      )
    }
  }
}

fn complain(exit_code: u8, message: Str) -> u8 {
  io.report(exit_code, "taylor: {system.unquoted_line(message)}")
}

fn main() -> u8 {
  command = cli.read<Command>("taylor") catch e { return cli.report(e) }
  run(command) catch e {
    return match e {
      scan.ParseError(error) => {
        complain(1, "line {error.line}, column {error.column}: {error.message}")
      }
      Mistake(mistake) => complain(1, "{mistake}")
      Blocked(blocked) => complain(1, "{blocked}")
      io.Error(error) => complain(2, "{error}")
    }
  }

  0
}
