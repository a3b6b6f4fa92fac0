// The text of the program's results.
import ./model { Model }
import ./scalar { Scalar }
import ./series

// Lists each variable's coefficients at the start of the flight.
pub fn coefficients<T: Scalar + Shown>(model: Model, order: u32) -> Text {
  (time, state) = model.start_as<T>()
  known = series.expand(model.routine, time, state, order)
  var text = "# Entry k is the coefficient of h^k, where h is the time since t = {time}.\n"
  for at, variable in model.routine.variables {
    for k, value in known[at] { text.add("{variable.name}[{k}] = {value}\n") }
  }

  text
}
