// How accurate a flight's steps are meant to be.

pub type Order = u32 where it >= 2, "has to be at least 2"
pub type Tolerance = F64 where 0.0 < it < 1.0, "has to be between 0 and 1"

// The tolerance is the error to aim for in one step, relative to each variable's own size.
pub data Accuracy { order: Order, tolerance: Tolerance }

// Takes the order that needs the least work for the tolerance (Jorba and Zou, 2005).
pub fn Accuracy.for_tolerance(tolerance: Tolerance) -> Accuracy {
  order = (1.0 - tolerance.ln() / 2.0).ceil().to_int() else panic("a tolerance is above 0")
  Accuracy { order: u32(max(order, 2)), tolerance }
}

// No step can be more accurate than a float.
pub fn Accuracy.reachable_tolerance(self) -> F64 { max(@tolerance, F64.epsilon()) }
