// Follows the events' conditions along one step. A step's length suits the equations, and may be
// far too long for a condition's series. So the step is looked at a piece at a time, each with its
// own series, while the variables keep to the step's. A fixed step's equations are followed in the
// same way.
import ./enclosure { Enclosure }
import ./expansion { Expansion, float_size, slope_at, to_float, total_size, value_at }
import ./point { Estimate, Point, Reading, Side }
import ./rounding { error_in, margin }
import ./routine { Excerpt, Routine }
import ./series

// Conditions are followed to the last bit at any tolerance, which a lower order would make slow.
const least_order = 20

// A condition that moves by no more than this many times its rounding is taken to be steady.
const steady_roundings = 4.0

// The step that `start` begins and that ends at `end`.
pub data Course { excerpt: read Excerpt, start: read Expansion, end: F64 }

pub fn Course.length(self) -> F64 { (@end - @start.time).abs() }

fn Course.variables(self) -> [List<F64>] { @start.known[..@excerpt.routine.variables.size] }

// Returns the state at this time, with its rounding and without the flight's error.
pub fn Course.point(self, time: F64) -> Point {
  h = time - @start.time
  state = @variables().map(terms => Estimate {
    value: value_at(terms, h),
    noise: point.variable_rounding * total_size(terms, h.abs()),
  })

  Point { time: Estimate { value: time }, state }
}

// Returns the point for a moment that was rounded to this time, or that's within some floats of it.
pub fn Course.blurred_point(self, time: F64, floats: F64 = 1.0) -> Point {
  var blurred = @point(time)
  blurred.time.drift = floats * point.rounded_time(time).drift
  for at, terms in @variables() {
    blurred.state[at].drift = slope_at(terms, time - @start.time) * blurred.time.drift
  }

  blurred
}

// What a condition may do in a piece of the step.
pub data Outlook {
  avoids_zero: Bool,
  is_monotonic: Bool,  // This and `change` are about its series.
  change: F64,
  unseen: F64,  // How far it may be from its series, apart from rounding.
}

// Returns none if a condition might be undefined somewhere in the piece.
pub fn Course.outlooks(self, from: F64, to: F64) -> List<Outlook>? {
  routine = @excerpt.routine
  here = @piece(from, to)
  (known, first, last) = (here.known, here.noise, @noise_at(to))
  enclosures = try enclosure.enclose(routine, here, 1.0, F64.epsilon())
  @excerpt.terms.map(term => match term {
    :constant(_) => Outlook { avoids_zero: false, is_monotonic: true, change: 0.0, unseen: 0.0 }
    :scaled(factor, a) => {
      Outlook(float_size(factor), known[a], enclosures[a], max(first[a], last[a]))
    }
  })
}

// Expands the excerpt about `from`, in a unit of time that takes it to `to`.
pub fn Course.piece(self, from: F64, to: F64) -> Expansion {
  known = @expand(from, to - from, max(@start.known[0].size - 1, least_order))
  Expansion { time: from, known, noise: @noise_at(from) }
}

// Returns just enough coefficients for each series' slope and bend, in this unit of time.
pub fn Course.sample(self, time: F64, unit: F64) -> Expansion {
  Expansion { time, known: @expand(time, unit, 2), noise: @noise_at(time) }
}

// Returns the rounding in each series as an enclosure counts it, with the time's own.
fn Course.noise_at(self, time: F64) -> List<F64> {
  rounded = Point {
    ..@point(time),
    time: Estimate { value: time, noise: point.float_spacing(time) },
  }

  rounded.estimates(@excerpt.routine).map(estimate => estimate.noise)
}

// Returns a condition's slope along the step's series.
pub fn Course.slope(self, at: Size, time: F64) -> F64 {
  :scaled(factor, a) = @excerpt.terms[at] else return 0.0
  to_float(factor) * @expand(time, 1.0, 1)[a][1]
}

// The side that a condition is moving toward as time increases. It's sure if the flight's own error
// can't account for the slope either.
pub data Heading { side: Side, is_sure: Bool }

// Returns none if the slope at this point is only what rounding has left. `noise` is the rounding
// in the condition's value. `routine` is the step's.
pub fn Course.heading(self, routine: Routine, at: Size, now: Point, noise: F64) -> Heading? {
  slope = @slope(at, now.time.value)
  side = try Reading { value: slope }.side()

  // By the time that the slope has taken it well clear, what's unsure in the rates mustn't have.
  duration = margin * noise / slope.abs()
  if not (@noise_after(routine, at, now, @start.noise, duration) <= 2.0 * noise) { return none }
  errors = now.estimates(routine).map(estimate => estimate.error)
  Heading { side, is_sure: @noise_after(routine, at, now, errors, duration) <= 2.0 * noise }
}

// Returns the noise in a condition, once the rates have acted for a while with this noise in the
// routine's series.
fn Course.noise_after(
  self,
  routine: Routine,
  at: Size,
  now: Point,
  noise: [F64],
  duration: F64,
) -> F64 {
  var later = @point(now.time.value)
  later.time.noise = F64.epsilon() * duration
  for position, variable in routine.variables {
    later.state[position].noise += error_in(variable.rate, noise) * duration
  }

  later_noise = later.estimates(@excerpt.routine).map(estimate => estimate.noise)
  error_in(@excerpt.terms[at], later_noise)
}

// Expands the conditions about `time`, with `unit` as the unit of time. If that's the length of a
// piece, a coefficient only overflows when the piece is too long.
fn Course.expand(self, time: F64, unit: F64, order: Size) -> List<List<F64>> {
  series.follow(
    @excerpt.routine,
    moved([time, 1.0], 0.0, unit, order),
    @variables().map(terms => moved(terms, time - @start.time, unit, order)),
  )
}

// Returns the coefficients of p(offset + unit * s), for the polynomial p that has these terms.
fn moved(terms: [F64], offset: F64, unit: F64, order: Size) -> List<F64> {
  var result = List.filled(max(terms.size, order + 1), 0.0)
  result[..terms.size].copy_from(terms)
  for done in 0..terms.size {
    if offset != 0.0 {
      for k in reverse done + 1..terms.size { result[k - 1] += offset * result[k] }
    }

    for k in done + 1..terms.size { result[k] *= unit }
  }

  result.truncate(order + 1)
  result
}

fn Outlook.new(factor: F64, terms: [F64], enclosure: Enclosure, noise: F64) -> Outlook {
  var change_of_slope = 0.0
  for k in 2..terms.size { change_of_slope += F64(k) * terms[k].abs() }

  // A series can round far more than the piece's ends do. Seen from afar, sqrt(3 + u^2) has lost
  // its 3, and its series runs straight on through 0.
  error = enclosure.error
  excess = if error.ordinary <= margin * noise { 0.0 } else { error.ordinary }
  Outlook {
    avoids_zero: enclosure.values.smallest_size() > 0.0,
    is_monotonic: 2.0 * change_of_slope < terms[1].abs(),
    change: factor * total_size(terms[1..], 1.0),
    unseen: factor * (error.hidden + error.flat + excess),
  }
}

// Says whether the readings at a piece's two ends tell all that the condition does in it. If the
// ends are neighboring floats, it only matters that no pulse between them could reach 0.
pub fn Outlook.is_told_by(self, first: Reading, last: Reading, is_shortest: Bool) -> Bool {
  if @avoids_zero and first.side() is not none { return true }
  allowed = steady_roundings * min(first.noise, last.noise)
  if is_shortest {
    return @unseen <= max(allowed, max(first.value.abs(), last.value.abs()))
  }

  @unseen <= allowed and (@is_monotonic or @change <= allowed)
}
