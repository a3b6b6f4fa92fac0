// Finds where a flight's conditions cross, a piece of a step at a time. A condition, A - B, is
// clear if it's further from 0 than rounding and the flight's own error. Its event happens when it
// goes from clear on one side to clear on the other.
import ./course { Course, Heading }
import ./doubt { Doubt }
import ./event { Event, Events }
import ./expansion { Expansion }
import ./halving { Halving, Trial }
import ./obstacle { Obstacle }
import ./point { Point, Reading, Side }
import ./routine { Routine }
import ./stopped { Stopped }
import ./track { Jump, Track }

// A step's series are still good for this share of its length beyond its end.
const overreach = 1.0 / 64.0

// A look ahead goes no further than this many pieces, so that it doesn't leap over another pulse.
const pieces_ahead = 1024.0

// A piece that can't be followed to the next float has a singular point within about this many.
const singular_floats = 16.0

pub type Crossings {
  pub readonly events: read Events,
  pub readonly routine: read Routine,
  pub readonly time: F64,  // Every event up to here has been found.
  end: F64,
  pub readonly is_forward: Bool,
  pub readonly tracks: List<Track>,
  is_ignored: List<Bool>,
  doubt: Doubt,
  piece_length: F64 = F64.infinity(),
  last_step_length: F64 = 0.0,  // This is only kept for a fixed step that no event cut short.
}

// Events that happen at the same time, by their positions in the model's list, in that order.
pub data Instant { point: Point, events: List<Size> }

pub fn Instant.time(self) -> F64 { @point.time.value }

pub fn Crossings.new(
  events: Events,
  routine: Routine,
  time: F64,
  state: [F64],
  end: F64,
) -> Crossings {
  var crossings = Crossings {
    events,
    routine,
    time,
    end,
    is_forward: time < end,
    tracks: List.filled(events.list.size, Track {}),
    is_ignored: List.filled(events.list.size, false),
    doubt: Doubt(routine),
  }

  start = Point { ..Point(time, state), time: point.rounded_time(time) }
  for at, reading in crossings.read(start) { crossings.tracks[at].settle(reading) }
  crossings
}

pub fn Crossings.ignoring(self, is_ignored: fn(Event) -> Bool) -> Crossings {
  Crossings { ..self, is_ignored: @events.list.map(is_ignored) }
}

// Adds a step to the flight's own error.
pub fn Crossings.count_error(edit self, start: Expansion, end: F64, tolerance: F64) {
  @doubt.add_step(start, (end - start.time).abs(), tolerance)
}

// A flight's last fixed step may be only a few floats long, which is too little to look back over.
pub fn Crossings.note_fixed_step(edit self, length: F64) { @last_step_length = length }

// Returns the conditions' course from `start` to the present time.
pub fn Crossings.course_so_far(self, start: Expansion) -> Course {
  Course { excerpt: @events.conditions, start, end: @time }
}

// The readings on either side of an instant's `set`s, and the point that the flight goes on from.
pub data Restart { before: List<Reading>, after: List<Reading>, now: Point }

// Goes on from the point that an instant's events have set, about which `here` is expanded. Each
// condition then has to `jump`.
pub fn Crossings.restart(edit self, instant: Instant, after: Point, here: Expansion) -> Restart {
  @last_step_length = 0.0
  @doubt.carry_over(instant.point, after)
  now = @point_with_error(@course_so_far(here), @time)
  Restart { before: @read(instant.point), after: @read_afresh(after), now }
}

pub fn Crossings.jump(
  edit self,
  at: Size,
  restart: Restart,
  here: Expansion,
  has_happened: Bool,
) -> Jump {
  course = Course { excerpt: @events.conditions, start: here, end: @time }
  @tracks[at].jump(restart.before[at], restart.after[at], has_happened, noise => {
    course.heading(@routine, at, restart.now, noise)
  })
}

// Adds the flight's error to one of the course's points. It isn't needed to find a zero, and takes
// time to work out.
fn Crossings.with_error(self, course: Course, take point: Point) -> Point {
  elapsed = (point.time.value - course.start.time).abs()
  @doubt.marked(point, elapsed)
}

fn Crossings.point_with_error(self, course: Course, time: F64) -> Point {
  @with_error(course, course.point(time))
}

pub fn Crossings.read(self, point: Point) -> List<Reading> {
  var readings = @read_afresh(point)
  for at, track in @tracks { readings[at].noise = max(readings[at].noise, track.slack) }
  readings
}

fn Crossings.read_afresh(self, point: Point) -> List<Reading> {
  readings = point.work_out(@events.conditions).map(estimate => estimate.reading())
  if readings.find_where(reading => not reading.value.is_finite()) is some(at) {
    fail Obstacle { line: @events.list[at].line, kind: :overflow }
  }

  readings
}

// A part of the step, from the present time to `end`, in which no condition does anything that its
// readings at the two ends don't show.
pub data Piece { end: F64, first: List<Reading>, last: List<Reading> }

pub fn Crossings.next_piece(edit self, course: Course) -> Piece {
  first = @read(course.point(@time))
  for trial in Halving(@time, course.end, @piece_length) {
    last = @readings_if_told(course, first, trial) catch obstacle {
      if trial.is_shortest { fail obstacle }
      none
    }

    if take last is some(readings) {
      if trial.end != course.end { @piece_length = (trial.end - @time).abs() }
      return Piece { end: trial.end, first, last: readings }
    }
  }

  // Reading across the singular point usually finds its line.
  _ = @read(course.blurred_point(@time, floats: singular_floats))
  fail Stopped { time: @time, cause: :shrunken_steps }
}

// Moves to the piece's end, or to its first events, which it returns. `note_clear` is given each
// other condition that's clear there, with its side and its distance from B.
pub fn Crossings.advance(
  edit self,
  course: Course,
  piece: Piece,
  note_clear: fn(Size, Side, F64),
) -> Instant? {
  found = @first_events(course, piece)
  @time = found.time
  readings = if found.events.is_empty() {
    piece.last
  } else {
    @read(@point_with_error(course, found.time))
  }

  // The time may be a float short of the zero, where a condition's reading would undo its event.
  for at, reading in readings {
    if found.events.has(at) {
      @tracks[at].cross(reading)
    } else if @tracks[at].update(reading) is some(side) {
      note_clear(at, side, reading.value.abs())
    }
  }

  if found.events.is_empty() { return none }
  Instant { point: @with_error(course, course.blurred_point(found.time)), events: found.events }
}

// Returns the readings at the trial's end, or none if the piece up to there is too long.
fn Crossings.readings_if_told(
  self,
  course: Course,
  first: [Reading],
  trial: Trial,
) -> List<Reading>? {
  outlooks = try course.outlooks(@time, trial.end)
  last = @read(@point_with_error(course, trial.end))
  for at, outlook in outlooks {
    if @is_ignored[at] or outlook.is_told_by(first[at], last[at], trial.is_shortest) { continue }
    if trial.is_shortest {
      fail Obstacle { line: @events.list[at].line, kind: :too_brief }
    }

    return none
  }

  last
}

fn Crossings.after(self, time: F64, length: F64) -> F64 {
  if @is_forward { time + length } else { time - length }
}

pub fn Crossings.is_event_to_leave(self, at: Size, side: Side) -> Bool {
  is_rising = (side == :below) == @is_forward
  match @events.list[at].direction {
    :rises => is_rising
    :falls => not is_rising
    :crosses => true
  }
}

// Returns the side that an event's condition is on, if leaving that side would be the event.
fn Crossings.armed_side(self, at: Size) -> Side? {
  side = try @tracks[at].side
  if @is_event_to_leave(at, side) and not @is_ignored[at] { side } else { none }
}

fn Crossings.has_left(self, at: Size, reading: Reading) -> Bool {
  @armed_side(at) is some(side) and reading.has_left(side)
}

// Says whether a condition that has this reading at `time` is crossing there, or has just crossed,
// as its event needs. If it isn't clear, it takes a look ahead to tell that from a touch.
fn Crossings.is_crossing(self, course: Course, at: Size, time: F64, reading: Reading) -> Bool {
  side = @armed_side(at) else return false
  reach = min(pieces_ahead * @piece_length, overreach * course.length())
  var latest = reading, length = 0.0
  loop {
    if latest.side() == side { return false }
    if @tracks[at].clear_side(latest) is not none { return true }
    if length > reach / 2.0 { break }
    length = max(2.0 * length, point.float_spacing(time))
    latest = @read(@point_with_error(course, @after(time, length)))[at] catch _ { return false }
  }

  // A short step may end before it's clear. To wait would make a sure crossing late.
  if latest.side() is none { return false }
  heading = course.heading(@routine, at, @point_with_error(course, time), reading.noise) catch _ {
    none
  }

  heading == Heading { side: if @is_forward { side.opposite() } else { side }, is_sure: true }
}

data Found { time: F64, events: List<Size> }

// Returns the piece's first events, or else its end and no events.
fn Crossings.first_events(self, course: Course, piece: Piece) -> Found {
  // A condition that lingers just past 0 isn't looked at again until it's clear.
  var crossing = @positions_where(at => {
    @has_left(at, piece.last[at])
      and (@tracks[at].clear_side(piece.last[at]) is not none or not @has_left(at, piece.first[at]))
      and @is_crossing(course, at, piece.end, piece.last[at])
  })

  // Rounding can part the zeros of events that are at the same time. So those found so far wait for
  // the next zero, or for the flight's end, if they're still within rounding of 0 there.
  var found = Found { time: piece.end, events: [] }
  while not crossing.is_empty() {
    next = @first_zero(course, crossing, piece)
    readings = @read(@with_error(course, course.blurred_point(next.time)))
    if found.events.any(at => readings[at].side() is not none) { return found }
    events = @positions_where(at => {
      found.events.has(at)
        or next.events.has(at)
        or (crossing.has(at) and readings[at].side() is none)
        or @is_crossing(course, at, next.time, readings[at])
    })

    crossing.retain(at => not events.has(at))
    found = Found { time: next.time, events }
  }

  if piece.end == @end { @with_arrivals(course, found) } else { found }
}

// Adds the conditions that reach 0 just as the flight ends, but not those that have lingered there.
fn Crossings.with_arrivals(self, course: Course, take found: Found) -> Found {
  readings = @read(course.blurred_point(@end))
  if found.events.any(at => readings[at].side() is not none) { return found }

  length = max(course.length(), @last_step_length)
  earlier = @read(@point_with_error(course, @after(@end, -overreach * length)))
  events = @positions_where(at => {
    found.events.has(at)
      or (@armed_side(at) is not none
        and readings[at].side() is none
        and @tracks[at].clear_side(earlier[at]) is not none)
  })

  Found { time: @end, events }
}

fn Crossings.positions_where(self, is_wanted: fn(Size) -> Bool) -> List<Size> {
  var positions = List<Size>()
  for at in 0..@tracks.size {
    if is_wanted(at) { positions.push(at) }
  }

  positions
}

// Bisects for the float that's nearest to the first zero of these conditions, which all have one in
// the piece. It's always past the present time, which may have had its row.
fn Crossings.first_zero(self, course: Course, crossing: [Size], piece: Piece) -> Found {
  var short = @time, short_readings = piece.first, reached_readings = piece.last
  var reached = Found { time: piece.end, events: copy crossing }
  while reached.events.any(at => reached_readings[at].value != 0.0)
      and roundest_between(short, reached.time) is some(middle) {
    readings = @read(course.point(middle))
    events = reached.events.filter(at => @has_left(at, readings[at]))
    if events.is_empty() {
      (short, short_readings) = (middle, readings)
    } else {
      (reached, reached_readings) = (Found { time: middle, events }, readings)
    }
  }

  is_short_nearer = short != @time
    and reached.events.all(at => short_readings[at].value.abs() < reached_readings[at].value.abs())
  if is_short_nearer { Found { ..reached, time: short } } else { reached }
}

// Returns the float strictly between two others that ends in the most 0 bits. Rounding can make a
// condition 0 at several floats in a row, and this way 10 is tried before 9.999999999999998 is.
fn roundest_between(a: F64, b: F64) -> F64? {
  if min(a, b) < 0.0 < max(a, b) { return 0.0 }
  (low, high) = (min(a.abs(), b.abs()).bits(), max(a.abs(), b.abs()).bits())
  if high - low < 2 { return none }
  zeros = 63 - (low ^ (high - 1)).leading_zeros()
  F64.from_bits(((high - 1) >> zeros) << zeros).copysign(a + b)
}
