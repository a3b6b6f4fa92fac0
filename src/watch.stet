// Finds a flight's events, in the order that it meets them, so that nothing beyond one is looked at
// before it's been dealt with. A condition, A - B, is clear if it's further from 0 than rounding
// and the flight's own error. Its event happens when it goes from clear on one side to clear on the
// other.
import ./course { Course, Heading }
import ./doubt { Doubt }
import ./event { Event, Events }
import ./expansion { Expansion }
import ./flight { Progress }
import ./halving { Halving, Trial }
import ./obstacle { Obstacle }
import ./point { Point, Reading, Side }
import ./routine { Routine }
import ./stopped { Stopped }
import ./track { Track }

// A step's series are still good for this share of its length beyond its end.
const overreach = 1.0 / 64.0

// A look ahead goes no further than this many pieces, so that it doesn't leap over another pulse.
const pieces_ahead = 1024.0

// A piece that can't be followed to the next float has a singular point within about this many.
const singular_floats = 16.0

pub type Watch {
  events: read Events,
  routine: read Routine,
  time: F64,  // Every event up to here has been found.
  end: F64,
  is_forward: Bool,
  tracks: List<Track>,
  is_ignored: List<Bool>,
  is_rehearsal: Bool = false,
  doubt: Doubt,
  piece_length: F64 = F64.infinity(),
  last_step_length: F64 = 0.0,  // This is only kept for a fixed step that no event cut short.
}

// Events that happen at the same time, by their positions in the model's list, in that order.
pub data Instant { point: Point, events: List<Size> }

pub fn Instant.time(self) -> F64 { @point.time.value }

pub fn Watch.new(events: Events, routine: Routine, time: F64, state: [F64], end: F64) -> Watch {
  var watch = Watch {
    events,
    routine,
    time,
    end,
    is_forward: time < end,
    tracks: List.filled(events.list.size, Track {}),
    is_ignored: List.filled(events.list.size, false),
    doubt: Doubt(routine),
  }

  start = Point { ..Point(time, state), time: point.rounded_time(time) }
  readings = watch.read(start) catch obstacle { fail Stopped { time, cause: :obstacle(obstacle) } }
  for at, reading in readings { watch.tracks[at].settle(reading) }
  watch
}

// Returns a watch for a rehearsal, which finds only the other events and takes no time over these.
pub fn Watch.for_rehearsal(self, is_ignored: fn(Event) -> Bool) -> Watch {
  Watch { ..self, is_ignored: @events.list.map(is_ignored), is_rehearsal: true }
}

// Counts the error of the step that's about to be watched. A rehearsal stands for the solution or
// for fixed steps, so it has no tolerance to count.
pub fn Watch.begin_step(edit self, start: Expansion, end: F64, tolerance: F64) {
  @doubt.add_step(start, (end - start.time).abs(), if @is_rehearsal { 0.0 } else { tolerance })
}

// How events end a step.
pub type Cut = stop | set(Instant, after: Point)

// Goes along the step from `start` as far as `until`, or until an event cuts it short.
pub fn Watch.pass<E>(edit self, start: Expansion, until: F64, tell: fn(Progress) fails E) -> Cut? {
  from constants

  course = Course { excerpt: @events.conditions, start, end: until }
  while @time != until {
    found = @advance(course)
    tell(:stretch(start, @time))
    if found is some(instant) and @apply(instant, tell) is some(cut) { return cut }
  }

  none
}

// Has an instant's events happen. Each sees the state that the last one left.
//
// A rehearsal goes on past a backward `set` or an undone bounce. If it ended there, the flight
// would be stopped earlier for a singular point, where it should get to that event and name it.
fn Watch.apply<E>(self, instant: Instant, tell: fn(Progress) fails E) -> Cut? {
  from constants

  var states: List<Point> = [instant.point]
  for turn, at in instant.events {
    tell(:due(instant.events[turn..]))
    event = @events.list[at]
    if event.sets() and not @is_forward and not @is_rehearsal {
      fail event.halt(@time, :irreversible)
    }

    states.push(event.apply(states[turn]))
    tell(:event(event, states[turn], states[turn + 1]))
    if event.action is :stop { return :stop }
  }

  if not instant.events.any(at => @events.list[at].sets()) { return none }
  if not @is_rehearsal { @check_bounces(instant, states) }
  :set(instant, states[instant.events.size])
}

// Moves on by a piece of the step, or to the first events in that piece, which it returns.
fn Watch.advance(edit self, course: Course) -> Instant? {
  time = @time
  {
    piece = @next_piece(course)
    @check_is_separated(piece)
    found = @first_events(course, piece)
    @move_to(course, piece, found)
  } catch Obstacle(obstacle) {
    fail Stopped { time, cause: :obstacle(obstacle) }
  }
}

// A flight's last fixed step may be only a few floats long, which is too little to look back over.
pub fn Watch.note_fixed_step(edit self, length: F64) { @last_step_length = length }

// Goes on from the state that an instant's events have set, about which `here` is expanded.
pub fn Watch.resume(edit self, instant: Instant, after: Point, here: Expansion) {
  time = @time
  @last_step_length = 0.0
  @doubt.carry_over(instant.point, after)
  course = Course { excerpt: @events.conditions, start: here, end: time }
  now = @point_with_error(course, time)
  {
    (old_readings, new_readings) = (@read(instant.point), @read_afresh(after))
    for at, event in @events.list {
      edit track = @tracks[at]
      (before, has_happened) = (old_readings[at], instant.events.has(at))
      if event.sets() and has_happened and not track.start_bounce(time, before.noise) {
        fail event.halt(time, :crowded)
      }

      track.jump(before, new_readings[at], has_happened, noise => {
        course.heading(@routine, at, now, noise)
      })
    }
  } catch Obstacle(obstacle) {
    fail Stopped { time, cause: :obstacle(obstacle) }
  }
}

// Events at one time can leave a ball that has just bounced heading through its floor again. The
// model doesn't settle which bounce would come next. `states` has the point before each of the
// instant's events, and then the one after them all.
fn Watch.check_bounces(self, instant: Instant, states: [Point]) {
  if instant.events.count(at => @events.list[at].sets()) < 2 { return }
  for turn, at in instant.events {
    event = @events.list[at]
    if not event.sets() { continue }

    // Only the last state has to be flyable, and that's for the flight to find out.
    is_undone = @is_bounce_undone(at, instant.point, states[turn..]) catch _ { false }
    if is_undone { fail event.halt(@time, :undone) }
  }
}

// `states` begins just before the event.
fn Watch.is_bounce_undone(self, at: Size, arrival: Point, states: [Point]) -> Bool {
  through = @tracks[at].side else panic("it has just crossed")
  last = states[states.size - 1]
  gap = @read(last)[at]
  is_on_b = gap.side() is none or gap.value == @read(arrival)[at].value
  if not is_on_b or @side_ahead(at, last) != through { return false }

  // In a shallow V, one wall turns the ball back from both, and the other's bounce sends it
  // through.
  is_already_back = @side_ahead(at, states[0]) == through.opposite()
  bounced = if is_already_back { @events.list[at].apply(arrival) } else { states[1] }
  @side_ahead(at, bounced) == through.opposite()
}

// Returns the side that a condition would move toward, if the flight went on from this point.
fn Watch.side_ahead(self, at: Size, now: Point) -> Side? {
  start = Expansion(@routine, @time, now.values(), 2)
  course = Course { excerpt: @events.conditions, start, end: @time }
  course.heading(@routine, at, now, @read(now)[at].noise)?.side
}

// A long fixed step's error can bring a ball down to its floor with a speed that's upward, or 0. A
// bounce would then send it through. This is asked once the flight has resumed from `passed`.
pub fn Watch.check_rebounds(self, instant: Instant, passed: Expansion, here: Expansion) {
  time = @time
  {
    reached = Expansion(@routine, time, instant.point.values(), 2)
    for at in instant.events {
      event = @events.list[at]
      if not (event.sets() and @tracks[at].is_rebounding) { continue }
      (flown, before, after) = (@slope(passed, at), @slope(reached, at), @slope(here, at))
      onward = Reading { value: flown }.side() else continue
      is_turned_through = Reading { value: before }.side() == onward.opposite()
        and Reading { value: after }.side() == onward
      if is_turned_through or (before == 0.0 and after == 0.0) {
        fail event.halt(time, :misdirected)
      }
    }
  } catch Obstacle(obstacle) {
    fail Stopped { time, cause: :obstacle(obstacle) }
  }
}

fn Watch.slope(self, start: Expansion, at: Size) -> F64 {
  Course { excerpt: @events.conditions, start, end: @time }.slope(at, @time)
}

// A `set` that's passed over between two floats, or within rounding, would let a ball through its
// floor.
fn Watch.check_is_separated(self, piece: Piece) {
  for at, event in @events.list {
    side = @tracks[at].bound_for else continue
    is_through = @tracks[at].clear_side(piece.last[at]) == side.opposite()
    if event.sets() and @is_event_to_leave(at, side) and is_through {
      fail event.halt(@time, :crowded)
    }
  }
}

// Adds the flight's error to one of the course's points. It isn't needed to find a zero, and takes
// time to work out.
fn Watch.with_error(self, course: Course, take point: Point) -> Point {
  elapsed = (point.time.value - course.start.time).abs()
  @doubt.marked(point, elapsed)
}

fn Watch.point_with_error(self, course: Course, time: F64) -> Point {
  @with_error(course, course.point(time))
}

fn Watch.read(self, point: Point) -> List<Reading> {
  var readings = @read_afresh(point)
  for at, track in @tracks { readings[at].noise = max(readings[at].noise, track.slack) }
  readings
}

fn Watch.read_afresh(self, point: Point) -> List<Reading> {
  readings = point.work_out(@events.conditions).map(estimate => estimate.reading())
  if readings.find_where(reading => not reading.value.is_finite()) is some(at) {
    fail Obstacle { line: @events.list[at].line, kind: :overflow }
  }

  readings
}

// A part of the step, from the watch's time to `end`, in which no condition does anything that its
// readings at the two ends don't show.
data Piece { end: F64, first: List<Reading>, last: List<Reading> }

fn Watch.next_piece(edit self, course: Course) -> Piece {
  first = @read(course.point(@time))
  for trial in Halving(@time, course.end, @piece_length) {
    last = @readings_if_told(course, first, trial) catch obstacle {
      if trial.is_shortest { fail obstacle }
      none
    }

    if take last is some(readings) {
      if trial.end != course.end { @piece_length = (trial.end - @time).abs() }
      return Piece { end: trial.end, first, last: readings }
    }
  }

  // Reading across the singular point usually finds its line.
  _ = @read(course.blurred_point(@time, floats: singular_floats))
  fail Stopped { time: @time, cause: :shrunken_steps }
}

// Returns the readings at the trial's end, or none if the piece up to there is too long.
fn Watch.readings_if_told(self, course: Course, first: [Reading], trial: Trial) -> List<Reading>? {
  outlooks = try course.outlooks(@time, trial.end)
  last = @read(@point_with_error(course, trial.end))
  for at, outlook in outlooks {
    if @is_ignored[at] or outlook.is_told_by(first[at], last[at], trial.is_shortest) { continue }
    if trial.is_shortest {
      fail Obstacle { line: @events.list[at].line, kind: :too_brief }
    }

    return none
  }

  last
}

fn Watch.after(self, time: F64, length: F64) -> F64 {
  if @is_forward { time + length } else { time - length }
}

fn Watch.is_event_to_leave(self, at: Size, side: Side) -> Bool {
  is_rising = (side == :below) == @is_forward
  match @events.list[at].direction {
    :rises => is_rising
    :falls => not is_rising
    :crosses => true
  }
}

// Returns the side that an event's condition is on, if leaving that side would be the event.
fn Watch.armed_side(self, at: Size) -> Side? {
  side = try @tracks[at].side
  if @is_event_to_leave(at, side) and not @is_ignored[at] { side } else { none }
}

fn Watch.has_left(self, at: Size, reading: Reading) -> Bool {
  @armed_side(at) is some(side) and reading.has_left(side)
}

// Says whether a condition that has this reading at `time` is crossing there, or has just crossed,
// as its event needs. If it isn't clear, it takes a look ahead to tell that from a touch.
fn Watch.is_crossing(self, course: Course, at: Size, time: F64, reading: Reading) -> Bool {
  side = @armed_side(at) else return false
  reach = min(pieces_ahead * @piece_length, overreach * course.length())
  var latest = reading, length = 0.0
  loop {
    if latest.side() == side { return false }
    if @tracks[at].clear_side(latest) is not none { return true }
    if length > reach / 2.0 { break }
    length = max(2.0 * length, point.float_spacing(time))
    latest = @read(@point_with_error(course, @after(time, length)))[at] catch _ { return false }
  }

  // A short step may end before it's clear. To wait would make a sure crossing late.
  if latest.side() is none { return false }
  heading = course.heading(@routine, at, @point_with_error(course, time), reading.noise) catch _ {
    none
  }

  heading == Heading { side: if @is_forward { side.opposite() } else { side }, is_sure: true }
}

data Found { time: F64, events: List<Size> }

// Returns the piece's first events, or else its end and no events.
fn Watch.first_events(self, course: Course, piece: Piece) -> Found {
  // A condition that lingers just past 0 isn't looked at again until it's clear.
  var crossing = @positions_where(at => {
    @has_left(at, piece.last[at])
      and (@tracks[at].clear_side(piece.last[at]) is not none or not @has_left(at, piece.first[at]))
      and @is_crossing(course, at, piece.end, piece.last[at])
  })

  // Rounding can part the zeros of events that are at the same time. So those found so far wait for
  // the next zero, or for the flight's end, if they're still within rounding of 0 there.
  var found = Found { time: piece.end, events: [] }
  while not crossing.is_empty() {
    next = @first_zero(course, crossing, piece)
    readings = @read(@with_error(course, course.blurred_point(next.time)))
    if found.events.any(at => readings[at].side() is not none) { return found }
    events = @positions_where(at => {
      found.events.has(at)
        or next.events.has(at)
        or (crossing.has(at) and readings[at].side() is none)
        or @is_crossing(course, at, next.time, readings[at])
    })

    crossing.retain(at => not events.has(at))
    found = Found { time: next.time, events }
  }

  if piece.end == @end { @with_arrivals(course, found) } else { found }
}

// Adds the conditions that reach 0 just as the flight ends, but not those that have lingered there.
fn Watch.with_arrivals(self, course: Course, take found: Found) -> Found {
  readings = @read(course.blurred_point(@end))
  if found.events.any(at => readings[at].side() is not none) { return found }

  length = max(course.length(), @last_step_length)
  earlier = @read(@point_with_error(course, @after(@end, -overreach * length)))
  events = @positions_where(at => {
    found.events.has(at)
      or (@armed_side(at) is not none
        and readings[at].side() is none
        and @tracks[at].clear_side(earlier[at]) is not none)
  })

  Found { time: @end, events }
}

fn Watch.positions_where(self, is_wanted: fn(Size) -> Bool) -> List<Size> {
  var positions = List<Size>()
  for at in 0..@tracks.size {
    if is_wanted(at) { positions.push(at) }
  }

  positions
}

// Bisects for the float that's nearest to the first zero of these conditions, which all have one in
// the piece. It's always past the watch's time, which may have had its row.
fn Watch.first_zero(self, course: Course, crossing: [Size], piece: Piece) -> Found {
  var short = @time, short_readings = piece.first, reached_readings = piece.last
  var reached = Found { time: piece.end, events: copy crossing }
  while reached.events.any(at => reached_readings[at].value != 0.0)
      and roundest_between(short, reached.time) is some(middle) {
    readings = @read(course.point(middle))
    events = reached.events.filter(at => @has_left(at, readings[at]))
    if events.is_empty() {
      (short, short_readings) = (middle, readings)
    } else {
      (reached, reached_readings) = (Found { time: middle, events }, readings)
    }
  }

  is_short_nearer = short != @time
    and reached.events.all(at => short_readings[at].value.abs() < reached_readings[at].value.abs())
  if is_short_nearer { Found { ..reached, time: short } } else { reached }
}

// Returns the float strictly between two others that ends in the most 0 bits. Rounding can make a
// condition 0 at several floats in a row, and this way 10 is tried before 9.999999999999998 is.
fn roundest_between(a: F64, b: F64) -> F64? {
  if min(a, b) < 0.0 < max(a, b) { return 0.0 }
  (low, high) = (min(a.abs(), b.abs()).bits(), max(a.abs(), b.abs()).bits())
  if high - low < 2 { return none }
  zeros = 63 - (low ^ (high - 1)).leading_zeros()
  F64.from_bits(((high - 1) >> zeros) << zeros).copysign(a + b)
}

fn Watch.move_to(edit self, course: Course, piece: Piece, take found: Found) -> Instant? {
  @time = found.time
  if found.events.is_empty() {
    for at, reading in piece.last { @tracks[at].update(reading) }
    return none
  }

  // The time may be a float short of the zero, where a condition's reading would undo its event.
  for at, reading in @read(@point_with_error(course, found.time)) {
    if found.events.has(at) { @tracks[at].cross(reading) } else { @tracks[at].update(reading) }
  }

  Instant { point: @with_error(course, course.blurred_point(found.time)), events: found.events }
}
