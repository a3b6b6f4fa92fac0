// The command line. This is the only module that reads or prints anything.
import cli
import io
import scan
import system
import ./accuracy { Accuracy, Order, Tolerance }
import ./constant { Constant }
import ./fraction { Fraction }
import ./model { Mistake, Model }
import ./obstacle { Obstacle }
import ./python
import ./report
import ./stopped { Stopped }

// Turns equations of motion into recurrences for their Taylor coefficients.
type Command =
  | fly(model: cli.FileOrDash, FlyOptions)        // print the routine, and step through the flight
  | routine(model: cli.FileOrDash)                // print the stepping routine, as Python
  | series(model: cli.FileOrDash, SeriesOptions)  // print the coefficients at the start

data FlyOptions {
  until: cli.AnyText?,           // when the flight ends, in place of the model's `until`
  interval: Text?,               // print a row at this interval of time, and not for each step
  step: Text?,                   // take steps of this length, and don't choose them
  tolerance: Tolerance = 1e-16,  // the error to aim for in one step
  order: Order?,                 // the highest power of time, which by default suits the tolerance
  no_routine: Bool,              // print only the flight
}

data SeriesOptions {
  order: u32 = 10,  // the highest power of time
  exact: Bool,      // use fractions, with no rounding
}

Command is cli.Cli

FlyOptions is cli.Cli {
  until as "--until TIME",
  interval as "--every TIME",
  step as "--step TIME",
  tolerance as "--tolerance ERROR",
  order as "--order N"
}

SeriesOptions is cli.Cli { order as "--order N" }

fn load(file: cli.FileOrDash) -> Model {
  bytes = io.reader_or_stdin(file.path()).read_all()
  text = bytes.utf8() else fail Mistake { line: none, message: "the model isn't UTF-8 text" }
  model.read(text.trim_prefix("\u{feff}"))
}

// A command line that can't be used with this model.
data Misuse { message: Text }

fn read_time(option: Str, text: Str) -> Constant {
  model.read_constant(text) catch _ {
    fail Misuse { message: "{option} has to be a constant, such as 3600 or 2*pi" }
  }
}

fn read_duration(option: Str, text: Text?) -> Constant? {
  time = read_time(option, try text)
  if not time.is_positive() { fail Misuse { message: "{option} has to be more than 0" } }
  time
}

fn itinerary(loaded: Model, options: FlyOptions) -> report.Itinerary {
  end_time = if options.until is some(until) {
    read_time("--until", until.text())
  } else {
    loaded.end_time else fail Misuse { message: "the model has no `until` line, so give --until" }
  }

  end = end_time.to_float() catch _ {
    fail Misuse { message: "the flight's end is too large for floating point" }
  }

  order = options.order else Accuracy.for_tolerance(options.tolerance).order
  report.Itinerary {
    end,
    interval: read_duration("--every", options.interval),
    fixed_step: read_duration("--step", options.step),
    accuracy: Accuracy { order, tolerance: options.tolerance },
  }
}

fn fly(loaded: Model, options: FlyOptions) {
  planned = itinerary(loaded, options)
  io.with_stdout(print => {
    if not options.no_routine { print(python.source(loaded) + "\n\n") }
    report.flight_table(loaded, planned, line => print(line))
  })
}

fn run(command: Command) {
  match command {
    :fly(file, options) => fly(load(file), options)
    :routine(file) => io.write_stdout(python.source(load(file)))
    :series(file, options) => {
      loaded = load(file)
      io.write_stdout(
        if options.exact {
          report.coefficients<Fraction>(loaded, options.order)
        } else {
          report.coefficients<F64>(loaded, options.order)
        }
      )
    }
  }
}

fn complain(exit_code: u8, message: Str) -> u8 {
  io.report(exit_code, "taylor: {system.unquoted_line(message)}")
}

fn main() -> u8 {
  command = cli.read<Command>("taylor") catch e { return cli.report(e) }
  run(command) catch e {
    return match e {
      scan.ParseError(error) => {
        complain(1, "line {error.line}, column {error.column}: {error.message}")
      }
      Mistake(mistake) => complain(1, "{mistake}")
      Obstacle(obstacle) => complain(1, "{obstacle}")
      Stopped(stopped) => complain(1, "{stopped}")
      Misuse(misuse) => complain(2, misuse.message)
      io.Error(error) => complain(2, "{error}")
    }
  }

  0
}
