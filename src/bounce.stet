// Keeps a ball from going through its floor. Any `set` may be a bounce, which turns its A back from
// B. There are three ways for that to go wrong, and each stops the flight:
//
// - Crowded: bounces come too close together, or too low, for floats to follow.
// - Undone: other events at the same time send A through B again.
// - Misdirected: a fixed step's error has turned A's speed, so the bounce itself sends it through.
import ./crossing { Crossings, Instant, Piece }
import ./event { Events }
import ./expansion { Expansion }
import ./point { Point, Reading, Side }
import ./track { Jump }

// A `set` that happens again within this many floats of time can't be told from the last one.
const crowded_floats = 2.0

// A gap from B of no more than this many roundings may be the last that shows, of a shrinking run.
const last_gap_roundings = 1e6

// Rounding can feed a bounce of up to this many roundings, and keep it going for ever.
const fed_bounce_roundings = 1e4

// Each event's latest bounce. That's none until it has happened and set values.
pub type Bounces { latest: List<Bounce?> }

// The time since a `set` last happened.
data Bounce {
  start: F64,
  side: Side,    // The side that it came from.
  gap: Reading,  // Where it was left.
  phase: Phase,
  height: F64 = 0.0,  // How far it has got back there, or infinity if it jumped or went through.
  last_length: F64 = F64.infinity(),
  longest: F64 = 0.0,
}

// A `bound_for` is the side that A is really on, though it's on B as far as floats can tell.
type Phase =
  | rebounding(bound_for: Side?)  // It hasn't been clear since it happened.
  | clear
  | brought_back(bound_for: Side)  // It has been, but was barely so when another `set` happened.

fn Phase.bound_for(self) -> Side? {
  match self {
    :rebounding(side) => side
    :clear => none
    :brought_back(side) => side
  }
}

pub fn Bounces.new(events: Events) -> Bounces {
  Bounces { latest: List.filled(events.list.size, none) }
}

// Notes that a condition is clear of B, on this side and by this much.
pub fn Bounces.note_clear(edit self, at: Size, side: Side, gap: F64) {
  if edit @latest[at] is some(bounce) { bounce.note_clear(side, gap) }
}

fn Bounce.note_clear(edit self, side: Side, gap: F64) {
  @phase = :clear
  @height = max(@height, if side == @side { gap } else { F64.infinity() })
}

// Notes what an instant did to a condition whose own `set` was part of it.
pub fn Bounces.note_own_set(edit self, at: Size, time: F64, jump: Jump) {
  side = (jump.last_side else panic("it has crossed from a side")).opposite()
  var next = Bounce { start: time, side, gap: jump.after, phase: :rebounding(jump.heading) }
  if @latest[at] is some(last) {
    next.phase = :rebounding(last.bound_for_after(jump, last.gap) else jump.heading)
    next.last_length = time - last.start
    next.longest = max(last.longest, next.last_length)
  }

  if jump.after.side() is some(landed) { next.note_clear(landed, jump.after.value.abs()) }
  if jump.is_beyond_rounding { next.height = F64.infinity() }
  @latest[at] = next
}

// Notes what an instant's other `set`s did to a condition.
pub fn Bounces.note_other_set(edit self, at: Size, jump: Jump) {
  edit bounce = @latest[at] else return
  bound_for = bounce.bound_for_after(jump, jump.before)
  if jump.after.side() is some(landed) {
    bounce.note_clear(landed, jump.after.value.abs())
  } else if bounce.phase is :rebounding(_) {
    bounce.phase = :rebounding(bound_for else if jump.is_launched { jump.heading } else { none })
  } else if bound_for is some(side) {
    bounce.phase = :brought_back(side)
  }
}

// Returns the side that the past says A is on after a jump, given the latest gap that showed.
fn Bounce.bound_for_after(self, jump: Jump, gap: Reading) -> Side? {
  if gap.side() is some(side) and gap.value.abs() <= last_gap_roundings * jump.noise { return side }

  // A slope that was within the flight's error says nothing of where it is by now.
  if @phase is :rebounding(_) and not jump.was_launched { none } else { @phase.bound_for() }
}

// Fails if floats can't separate a `set` that has just happened from its last time: it's too soon,
// or its bounces have shrunk until rounding keeps them from shrinking. `noise` is that rounding.
pub fn Bounces.check_not_crowded(self, crossings: Crossings, at: Size, noise: F64) {
  last = @latest[at] else return
  length = crossings.time - last.start
  is_too_soon = length <= crowded_floats * point.float_spacing(crossings.time)
  is_low = last.height <= fed_bounce_roundings * noise
  if is_too_soon or (is_low and last.last_length <= length < last.longest / 2.0) {
    fail crossings.events.list[at].halt(crossings.time, :crowded)
  }
}

// Fails, as crowded too, if a piece ends with a ball through its floor and no crossing to show for
// it. Its `set` was passed over between two floats, or within rounding.
pub fn Bounces.check_not_skipped(self, crossings: Crossings, piece: Piece) {
  for at, bounce in @latest {
    side = bounce?.phase.bound_for() else continue
    is_through = crossings.tracks[at].clear_side(piece.last[at]) == side.opposite()
    if is_through and crossings.is_event_to_leave(at, side) {
      fail crossings.events.list[at].halt(crossings.time, :crowded)
    }
  }
}

// Fails if the events at one time leave a ball that has just bounced heading through its floor
// again. The model doesn't settle which bounce would come next. `states` has the point before each
// of the instant's events, and then the one after them all.
pub fn check_not_undone(crossings: Crossings, instant: Instant, states: [Point]) {
  events = crossings.events.list
  if instant.events.count(at => events[at].sets()) < 2 { return }
  for turn, at in instant.events {
    if not events[at].sets() { continue }

    // Only the last state has to be flyable, and that's for the flight to find out.
    is_refused = is_undone(crossings, at, instant.point, states[turn..]) catch _ { false }
    if is_refused { fail events[at].halt(crossings.time, :undone) }
  }
}

// `states` begins just before the event.
fn is_undone(crossings: Crossings, at: Size, arrival: Point, states: [Point]) -> Bool {
  through = crossings.tracks[at].side else panic("it has just crossed")
  last = states[states.size - 1]
  gap = crossings.read(last)[at]
  is_on_b = gap.side() is none or gap.value == crossings.read(arrival)[at].value
  if not is_on_b or side_ahead(crossings, at, last) != through { return false }

  // In a shallow V, one wall turns the ball back from both, and the other's bounce sends it
  // through.
  is_already_back = side_ahead(crossings, at, states[0]) == through.opposite()
  bounced = if is_already_back { crossings.events.list[at].apply(arrival) } else { states[1] }
  side_ahead(crossings, at, bounced) == through.opposite()
}

// Returns the side that a condition would move toward, if the flight went on from this point.
fn side_ahead(crossings: Crossings, at: Size, now: Point) -> Side? {
  start = Expansion(crossings.routine, crossings.time, now.values(), 2)
  noise = crossings.read(now)[at].noise
  crossings.course_so_far(start).heading(crossings.routine, at, now, noise)?.side
}

// Fails if the error of the fixed step from `passed` has brought a ball down to its floor with a
// speed that's upward, or 0. `here` is the expansion after the bounce.
pub fn Bounces.check_not_misdirected(
  self,
  crossings: Crossings,
  instant: Instant,
  passed: Expansion,
  here: Expansion,
) {
  reached = Expansion(crossings.routine, crossings.time, instant.point.values(), 2)
  for at in instant.events {
    if @latest[at]?.phase is not some(:rebounding(_)) { continue }
    flown = slope(crossings, at, passed)
    (before, after) = (slope(crossings, at, reached), slope(crossings, at, here))
    onward = Reading { value: flown }.side() else continue
    is_turned_through = Reading { value: before }.side() == onward.opposite()
      and Reading { value: after }.side() == onward
    if is_turned_through or (before == 0.0 and after == 0.0) {
      fail crossings.events.list[at].halt(crossings.time, :misdirected)
    }
  }
}

// Returns a condition's slope now, along the series from `start`.
fn slope(crossings: Crossings, at: Size, start: Expansion) -> F64 {
  crossings.course_so_far(start).slope(at, crossings.time)
}
