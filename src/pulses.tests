// Helpers for tests that draw a pulse.

pub type StrengthPower = Int where -40 <= it <= 40
type Place = Int where 0 <= it <= 6600
type WidthPower = Int where -4 <= it <= 1

// How a pulse lies in a flight. Each test says which time a `place` stands for. If the pulse goes
// by the state, it depends on s, which keeps pace with the time.
pub data Placing { place: Place, width_power: WidthPower, goes_by_state: Bool, is_backward: Bool }

pub fn Placing.sign(self) -> F64 {
  if @is_backward { -1.0 } else { 1.0 }
}

pub fn Placing.width(self) -> F64 { 10.0.powi(@width_power) }

// The lines of a model that define s, and u, which is how many widths the flight is past the
// middle.
pub fn Placing.definition(self, start: F64, middle: F64) -> Text {
  "s' = 1\ns({start}) = {start}\n"
    + "u = {@sign()} * ({if @goes_by_state { "s" } else { "t" }} - {middle}) / 1e{@width_power}\n"
}
