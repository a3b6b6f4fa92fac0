// Helpers for tests that fly whole models, and read the printed table.
import ./accuracy { Accuracy }
import ./constant { Constant }
import ./model
import ./report { Itinerary }

pub data Row { time: F64, state: List<F64>, note: Text }

// `failure` is the message of a flight that couldn't go on.
pub data Table { rows: List<Row> = [], last_line: Text = "", failure: Text? = none }

pub const usual = Accuracy { order: 20, tolerance: 1e-16 }

pub const clock = "x' = 1\nx(0) = 0\n"
pub const spring = "x'' = -x\nx(0) = 0\nx'(0) = 1\n"

pub type Tenths = Int where 1 <= it <= 99

// A fixed step, in a unit that each test gives, and an order that shows its error.
pub type StepLength = Int where 1 <= it <= 99
pub type LowOrder = Int where 2 <= it <= 6

// The power of 10 that parts an event from the trouble beyond it.
pub type GapPower = Int where -11 <= it <= 0

pub fn fly(text: Str, end: F64, interval: Constant? = none, accuracy: Accuracy = usual) -> Table {
  table_of(text, Itinerary { end, interval, accuracy })
}

pub fn fly_fixed(text: Str, end: F64, length: Str, order: Int, interval: Str? = none) -> Table {
  table_of(text, Itinerary {
    end,
    interval: if interval is some(time) { model.read_constant(time) } else { none },
    fixed_step: model.read_constant(length),
    accuracy: Accuracy { ..usual, order: u32(order) },
  })
}

fn table_of(text: Str, itinerary: Itinerary) -> Table {
  var flown = Table {}
  read = model.read(text)
  report.flight_table(read, itinerary, line => {
    flown.last_line = copy line.trim()
    if line.starts_with("#") { return }
    (cells, note) = line.cut('#')
    numbers = cells.words().filter_map(word => word.to_float())
    flown.rows.push(Row { time: numbers[0], state: copy numbers[1..], note: (note else "").trim() })
  }) catch e {
    flown.failure = "{e}"
  }

  flown
}

pub fn Table.events(self) -> List<Row> { @rows.filter(row => not row.note.is_empty()) }
pub fn Table.notes(self) -> Text { @events().map(row => row.note[..]).join(", ") }

// Expects a flight to have failed, and returns the time in its message.
pub fn Table.stop_time(self) -> F64 {
  message = @failure else panic("the flight went on")
  message.trim_prefix("the flight stops at t = ").cut(':').0.to_float() else panic("{message}")
}

// Returns the times of a flight's events, and expects it to end well.
pub fn event_times(text: Str, end: F64) -> List<F64> {
  flown = fly(text, end)
  expect flown.failure is none
  flown.events().map(row => row.time)
}

pub fn are_near(got: [F64], expected: [F64], tolerance: F64) -> Bool {
  got.size == expected.size
    and List.filled_by(got.size, at => (got[at] - expected[at]).abs()).all(gap => gap <= tolerance)
}
