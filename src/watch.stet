// Has a flight's events happen, in the order that it meets them, so that nothing beyond one is
// looked at before it's been dealt with. crossing.stet finds them, and bounce.stet checks each
// `set`.
import ./bounce { Bounces }
import ./course { Course }
import ./crossing { Crossings, Instant }
import ./event { Event, Events }
import ./expansion { Expansion }
import ./flight { Progress }
import ./obstacle { Obstacle }
import ./point { Point }
import ./routine { Routine }
import ./stopped

pub type Watch { crossings: Crossings, bounces: Bounces, is_rehearsal: Bool = false }

// How events end a step.
pub type Cut = stop | set(Instant, after: Point)

pub fn Watch.new(events: Events, routine: Routine, time: F64, state: [F64], end: F64) -> Watch {
  crossings = Crossings(events, routine, time, state, end) catch obstacle {
    fail stopped.by_obstacle(time, obstacle)
  }

  Watch { crossings, bounces: Bounces(events) }
}

// Returns a watch for a rehearsal, which finds only the other events and takes no time over these.
pub fn Watch.for_rehearsal(self, is_ignored: fn(Event) -> Bool) -> Watch {
  Watch { crossings: @crossings.ignoring(is_ignored), bounces: @bounces, is_rehearsal: true }
}

// Counts the error of the step that's about to be watched. A rehearsal stands for the solution or
// for fixed steps, so it has no tolerance to count.
pub fn Watch.begin_step(edit self, start: Expansion, end: F64, tolerance: F64) {
  @crossings.count_error(start, end, if @is_rehearsal { 0.0 } else { tolerance })
}

pub fn Watch.note_fixed_step(edit self, length: F64) { @crossings.note_fixed_step(length) }

// Goes along the step from `start` as far as `until`, or until an event cuts it short.
pub fn Watch.pass<E>(edit self, start: Expansion, until: F64, tell: fn(Progress) fails E) -> Cut? {
  from constants

  course = Course { excerpt: @crossings.events.conditions, start, end: until }
  while @crossings.time != until {
    time = @crossings.time
    found = @advance(course) catch Obstacle(obstacle) { fail stopped.by_obstacle(time, obstacle) }
    tell(:stretch(start, @crossings.time))
    if found is some(instant) and @apply(instant, tell) is some(cut) { return cut }
  }

  none
}

// Moves on by a piece of the step, or to the first events in that piece, which it returns.
fn Watch.advance(edit self, course: Course) -> Instant? {
  piece = @crossings.next_piece(course)
  @bounces.check_not_skipped(@crossings, piece)
  @crossings.advance(course, piece, (at, side, gap) => @bounces.note_clear(at, side, gap))
}

// Has an instant's events happen. Each sees the state that the last one left.
//
// A rehearsal goes on past a backward `set` or an undone bounce. If it ended there, the flight
// would be stopped earlier for a singular point, where it should get to that event and name it.
fn Watch.apply<E>(self, instant: Instant, tell: fn(Progress) fails E) -> Cut? {
  from constants

  events = @crossings.events.list
  var states: List<Point> = [instant.point]
  for turn, at in instant.events {
    tell(:due(instant.events[turn..]))
    event = events[at]
    if event.sets() and not @crossings.is_forward and not @is_rehearsal {
      fail event.halt(instant.time(), :irreversible)
    }

    states.push(event.apply(states[turn]))
    tell(:event(event, states[turn], states[turn + 1]))
    if event.action is :stop { return :stop }
  }

  if not instant.events.any(at => events[at].sets()) { return none }
  if not @is_rehearsal { bounce.check_not_undone(@crossings, instant, states) }
  :set(instant, states[instant.events.size])
}

// Goes on from the point that an instant's events have set, about which `here` is expanded. Even a
// rehearsal ends at crowded bounces, since it could never get past them.
pub fn Watch.resume(edit self, instant: Instant, after: Point, here: Expansion) {
  {
    restart = @crossings.restart(instant, after, here)
    for at, event in @crossings.events.list {
      has_happened = instant.events.has(at)
      if has_happened {
        @bounces.check_not_crowded(@crossings, at, restart.before[at].noise)
      }

      jump = @crossings.jump(at, restart, here, has_happened)
      if has_happened and event.sets() {
        @bounces.note_own_set(at, instant.time(), jump)
      } else {
        @bounces.note_other_set(at, jump)
      }
    }
  } catch Obstacle(obstacle) {
    fail stopped.by_obstacle(instant.time(), obstacle)
  }
}

// Checks the bounces that cut short a fixed step from `passed`, once the watch has resumed.
pub fn Watch.check_fixed_bounces(self, instant: Instant, passed: Expansion, here: Expansion) {
  @bounces.check_not_misdirected(@crossings, instant, passed, here) catch Obstacle(obstacle) {
    fail stopped.by_obstacle(instant.time(), obstacle)
  }
}
