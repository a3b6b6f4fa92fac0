// What's remembered of one event's condition, A - B, from one reading to the next.
import ./course { Heading }
import ./point { Reading, Side }

// An earlier error counts for no more than this many times the present one. A condition may be so
// sensitive at one place that it would never get clear again.
const most_error_ratio = 1e4

pub data Track {
  side: Side? = none,  // Where it was last clear. This is none if it has started on B since.
  slack: F64 = 0.0,    // Rounding from the last instant, which counts until it's clear of that.
  error: F64 = 0.0,    // The flight's largest error since it was last clear, which counts likewise.

  // A `set` has left it near B with a speed that's beyond doubt, so only rounding counts until it
  // has got clear of the flight's error. That keeps a ball's lowest bounces above its floor.
  is_launched: Bool = false,
}

// Returns the reading with all that it has to get clear of as its noise.
fn Track.judged(self, reading: Reading) -> Reading {
  error = max(reading.error, min(@error, most_error_ratio * reading.error))
  noise = if @is_launched { reading.noise } else { reading.noise.max_ignoring_nan(error) }
  Reading { value: reading.value, noise }
}

// Returns none if the reading is within rounding of B, or within the flight's own error.
pub fn Track.clear_side(self, reading: Reading) -> Side? { @judged(reading).side() }

// Takes a reading along the flight, and returns its side if it's clear.
pub fn Track.update(edit self, reading: Reading) -> Side? {
  @error = @error.max_ignoring_nan(reading.error)
  side = try @clear_side(reading)
  self = Track { side, is_launched: @is_launched and reading.value.abs() <= reading.error }
  side
}

// Takes the reading where a flight starts, or starts again.
pub fn Track.settle(edit self, reading: Reading) {
  @slack = reading.noise
  _ = @update(reading)
}

// Takes the reading at its own event. That may be a float short of B, so its side isn't asked for.
pub fn Track.cross(edit self, reading: Reading) {
  @side = @side.map(side => side.opposite())
  @slack = reading.noise
}

// What an instant's `set`s did to a condition. The noise in each reading is all that it has to get
// clear of.
pub data Jump {
  last_side: Side?,
  before: Reading,
  was_launched: Bool,
  after: Reading,
  is_launched: Bool,
  noise: F64,                // The rounding in its new value.
  is_beyond_rounding: Bool,  // It's further from B than rounding, though it may not be clear.
  heading: Side?,            // Where it's going, if it was left unclear and its slope shows that.
}

// Takes the readings from either side of an instant's `set`s. A jump is never a crossing. `heading`
// is given the rounding, and returns where the condition is going.
pub fn Track.jump<E>(
  edit self,
  before: Reading,
  after: Reading,
  has_happened: Bool,
  heading: fn(F64) -> Heading? fails E,
) -> Jump {
  earlier = self
  if has_happened or @clear_side(before) is not none { @side = none }

  // What a `set` has left alone is as near to B as it was.
  reading = if after.value != before.value {
    after
  } else if has_happened {
    Reading { ..before, noise: max(before.noise, before.value.abs()) }
  } else {
    before
  }

  toward = if @clear_side(reading) is none { heading(reading.noise) } else { none }
  if toward?.is_sure == true { @is_launched = true }
  @settle(reading)
  Jump {
    last_side: earlier.side,
    before: earlier.judged(before),
    was_launched: earlier.is_launched,
    after: @judged(reading),
    is_launched: @is_launched,
    noise: after.noise,
    is_beyond_rounding: reading.side() is not none,
    heading: toward?.side,
  }
}
