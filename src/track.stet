// What's remembered of one event's condition, A - B, from one reading to the next.
import ./course { Heading }
import ./point { Reading, Side }

// A `set` that happens again within this many floats of time can't be told from the last one.
const crowded_floats = 2.0

// A gap from B of no more than this many roundings may be the last that shows, of a shrinking run.
const last_gap_roundings = 1e6

// Rounding can feed a bounce of up to this many roundings, and keep it going for ever.
const fed_bounce_roundings = 1e4

// An earlier error counts for no more than this many times the present one. A condition may be so
// sensitive at one place that it would never get clear again.
const most_error_ratio = 1e4

pub data Track {
  side: Side? = none,  // Where it was last clear. This is none if it has started on B since.
  slack: F64 = 0.0,    // Rounding from the last instant, which counts until it's clear of that.
  error: F64 = 0.0,    // The flight's largest error since it was last clear, which counts likewise.

  // A `set` has left it near B with a speed that's beyond doubt, so only rounding counts until it
  // has got clear of the flight's error. That keeps a ball's lowest bounces above its floor.
  is_launched: Bool = false,

  // The rest is for telling when a `set` crowds together with others.
  is_rebounding: Bool = false,  // It hasn't been clear since it happened.
  bound_for: Side? = none,      // It's on B as far as floats can tell, but is really on this side.
  last_gap: Reading? = none,    // Where it was left when it last happened.
  bounce: Bounce? = none,
}

// The time since a `set` last happened.
pub data Bounce {
  start: F64,
  side: Side,         // The side that it came from.
  height: F64 = 0.0,  // How far it has got back there, or infinity if it jumped or went through.
  last_length: F64 = F64.infinity(),
  longest: F64 = 0.0,
}

// Returns the reading with all that it has to get clear of as its noise.
fn Track.judged(self, reading: Reading) -> Reading {
  error = max(reading.error, min(@error, most_error_ratio * reading.error))
  noise = if @is_launched { reading.noise } else { reading.noise.max_ignoring_nan(error) }
  Reading { value: reading.value, noise }
}

// Returns none if the reading is within rounding of B, or within the flight's own error.
pub fn Track.clear_side(self, reading: Reading) -> Side? { @judged(reading).side() }

// Takes a reading along the flight.
pub fn Track.update(edit self, reading: Reading) {
  @error = @error.max_ignoring_nan(reading.error)
  side = @clear_side(reading) else return
  is_launched = @is_launched and reading.value.abs() <= reading.error
  self = Track { side, is_launched, last_gap: @last_gap, bounce: @bounce }
  if edit @bounce is some(bounce) {
    bounce.height =
      max(bounce.height, if side == bounce.side { reading.value.abs() } else { F64.infinity() })
  }
}

// Takes the reading where a flight starts, or starts again.
pub fn Track.settle(edit self, reading: Reading) {
  @slack = reading.noise
  @update(reading)
}

// Takes the reading at its own event. That may be a float short of B, so its side isn't asked for.
pub fn Track.cross(edit self, reading: Reading) {
  @side = @side.map(side => side.opposite())
  @slack = reading.noise
}

// Notes that it has just crossed, to set values. Returns false if floats can't separate that from
// the last time: it's too soon, or its bounces have shrunk until rounding keeps them from
// shrinking.
pub fn Track.start_bounce(edit self, time: F64, noise: F64) -> Bool {
  side = (@side else panic("it has crossed from a side")).opposite()
  var next = Bounce { start: time, side }
  if @bounce is some(last) {
    length = time - last.start
    if length <= crowded_floats * point.float_spacing(time) { return false }
    is_low = last.height <= fed_bounce_roundings * noise
    if is_low and last.last_length <= length < last.longest / 2.0 { return false }
    next = Bounce { ..next, last_length: length, longest: max(last.longest, length) }
  }

  @bounce = next
  true
}

// Takes the readings from either side of an instant's `set`s. A jump is never a crossing. `heading`
// is given the rounding, and returns where the condition is going.
pub fn Track.jump<E>(
  edit self,
  before: Reading,
  after: Reading,
  has_happened: Bool,
  heading: fn(F64) -> Heading? fails E,
) {
  // A slope that was within the flight's error says nothing of where it is by now.
  if @is_rebounding and not @is_launched { @bound_for = none }
  if has_happened or @clear_side(before) is not none { @side = none }
  if has_happened { @is_rebounding = true }
  if @last_gap is some(last) {
    gap = if has_happened { last } else { @judged(before) }
    if gap.side() is some(side) and gap.value.abs() <= last_gap_roundings * after.noise {
      @bound_for = side
    }
  }

  // What a `set` has left alone is as near to B as it was.
  reading = if after.value != before.value {
    after
  } else if has_happened {
    Reading { ..before, noise: max(before.noise, before.value.abs()) }
  } else {
    before
  }

  if @clear_side(reading) is none and heading(reading.noise) is some(toward) {
    if toward.is_sure { @is_launched = true }
    if @bound_for is none and @is_rebounding and (has_happened or @is_launched) {
      @bound_for = toward.side
    }
  }

  @settle(reading)
  if not has_happened { return }
  @last_gap = @judged(reading)
  if reading.side() is not none and edit @bounce is some(bounce) { bounce.height = F64.infinity() }
}
