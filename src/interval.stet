// The values that a quantity can take. Nothing here rounds outward, so callers add their own slack.
pub data Interval { low: F64, high: F64 }

pub fn Interval.between(a: F64, b: F64) -> Interval { Interval { low: min(a, b), high: max(a, b) } }

pub fn everything() -> Interval { Interval { low: -F64.infinity(), high: F64.infinity() } }

pub fn Interval.largest_size(self) -> F64 { max(-@low, @high) }

// This is 0 if the interval has 0 in it.
pub fn Interval.smallest_size(self) -> F64 { max(max(@low, -@high), 0.0) }

pub fn Interval.widened(self, slack: F64) -> Interval {
  Interval { low: @low - slack, high: @high + slack }
}

// An end that overflow has made NaN says nothing, so the other interval's is used.
pub fn Interval.overlap(self, other: Interval) -> Interval {
  Interval { low: @low.max_ignoring_nan(other.low), high: @high.min_ignoring_nan(other.high) }
}

// Applies a function that only rises, or only falls, in this interval.
pub fn Interval.map(self, monotonic: fn(F64) -> F64) -> Interval {
  Interval.between(monotonic(@low), monotonic(@high))
}

pub fn Interval.plus(self, other: Interval) -> Interval {
  Interval { low: @low + other.low, high: @high + other.high }
}

pub fn Interval.times(self, other: Interval) -> Interval {
  (a, b) = (other.map(value => @low * value), other.map(value => @high * value))
  Interval { low: min(a.low, b.low), high: max(a.high, b.high) }
}

pub fn Interval.squared(self) -> Interval {
  Interval { low: @smallest_size(), high: @largest_size() }.map(size => size * size)
}
