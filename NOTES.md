# Notes

## Rules that must always hold
These hold within the limits that README.md gives.
1. Every coefficient is computed only from ones that are already available.
2. For polynomial equations with fractional inputs, the exact mode gives the true coefficients. It
   never passes off a rounded number as exact.
3. A product with a constant is never expanded into a full series multiplication.
4. The routine never does the same operation twice.
5. The routine that's printed is the one that's flown. With `--step`, the state at each step's end
   is what that routine gives from the state at its start, and the ordinary error of a low order
   neither fails nor shortens a step.
6. A flight that can't go on stops and says so. It never prints numbers from beyond that point.
7. A flight that ends without complaint has felt every force in its equations, however brief, by
   each row that comes after it.
8. No event is invented, and no crossing is missed or reported twice, however brief it is and
   however long the step.
9. Nothing that lies beyond a `stop`, or that a `set` averts, prints a row or makes the flight fail.
10. A bouncing ball never falls through its floor.
11. Events and fixed steps cost nothing, in output or speed, to a flight that doesn't use them.

## Other rules

### Models and routines
- An expression can nest 1,000 deep. Names are ASCII, and `t`, `pi`, `until` and the functions'
  names are taken.
- A constant is an expression of numbers and of names for such expressions, or one that cancels as
  `x - x` and `0 * x` do. A variable is never one, even if its equation is `m' = 0`.
- Products and sums are grouped as they're written, so `x*y*z` and `z*y*x` share nothing, and
  `x + 1 - x` isn't seen to be a constant. Naming a quantity makes sure that it's shared.
- What no equation or event needs is left out of the routine, so `0 * sqrt(x)` doesn't mind a
  negative x. `x^0` is 1, even at 0.
- A whole power that isn't negative works for any base. A negative whole power needs a base that
  isn't 0, and any other power, `sqrt` and `ln` need a positive one. A constant 0 has a square root.
- In the printed routine `x'` is `x_dot`, and a name that would clash gets a trailing underscore.

### The exact mode
- It answers equations that aren't polynomial if it needs no irrational number, as for the square
  root of 9/4 or the sine of an angle that starts at 0.
- Rounded numbers never cancel exactly, since different ones can round alike. So the exact mode
  refuses `(x + pi) - (x + pi)` as it does `pi - pi`, and `pi*x - pi*x` isn't a constant.
- A constant of more than 65,536 bits (about 20,000 digits) is rounded, so the exact mode refuses
  it. Coefficients have no such limit, apart from the first one of a root or of a negative or
  fractional power.

### Flights
- `--every` counts from the start, and the end always gets a row. It changes no step or event.
- A flight stops where a divisor, or the argument of a root, a power or a logarithm, reaches 0 or is
  lost in rounding, even if the solution could go on, as for `sin(t)/t`.
- A singular point is only found as accurately as the flight goes. With `--tolerance 1e-3`,
  `x' = x^2` from 1 gets to t = 1.0001, though its solution ends at 1. Just short of one, rounding
  can look like a pulse that floats can't resolve, as in `(1 - x)^t`, and that's then the reason
  that's given.
- A flight also stops if a coefficient is too large for a float, which a very high order can cause.
- A step may pass over a pulse, even one that floats can't resolve, if all that the pulse could do
  is within the step's error for the size that the variable has there. For a fixed step, that error
  is only rounding.
- A variable that leaves 0 more flatly than the order can show, as with `x' = t^30`, begins with
  very short steps. In a step of only a few floats of time, a size below 1 counts as 1. If such a
  power is in an exponent, and no step is short enough for it, the flight stops.

### Events
- An event's `stop` or `set` is on the line where its condition ends, and a comma may end a line.
  An event's name has no primes, and may be the name of anything but another event.
- An event sees the names that are defined above it. A constant in it that has no value, such as
  `1/0`, is a mistake in the model, even for `series` and even if the event never happens. The
  routine isn't printed if an event has a constant that's too large for a float.
- A condition or a new value is undefined where an equation would be, so `sqrt(x)` needs a positive
  x there too. If a new value is, its event gets no row. If a condition or an equation is undefined
  at the start, the flight gets none.
- A plain event doesn't change the steps. A step that `stop` or `set` cuts short counts as one.
- Events are at the same time if rounding can't tell their times apart. All of them happen, even if
  an earlier line's `set` takes a later one's A away from B.
- The state that a `set` leaves only has to be flyable once every event at that time has happened,
  and not at all at the flight's end.
- A bounce that other events at its time undo stops the flight even at its end, but not if one of
  them is a `stop`. So does a bounce that sends A through B because an earlier line had already
  turned it back, as in a shallow V, since the ball would fall through its floor.
- Plain events that crowd together are reported as a pulse that's too brief.
- A `stop` doesn't win a tie with a singular point. If an equation or a condition has `sqrt(h)`, a
  flight fails just short of `h falls to 0 stop`.

### Fixed steps
- A step's end is the float nearest to the start plus a whole number of steps. A start or a step
  that's irrational, such as `pi/4`, counts as its own nearest float there. A step that's too short
  for floats to tell its two ends apart stops the flight.
- The steps only pass the point where the solution ends if the solution reaches a `stop` or a `set`
  first, and they're on their way to that same event before the flight is over. A refused bounce,
  or a `set` in a backward flight, can still stop them on the way. A `set` that changes nothing on
  which a nonlinear part of the equations depends, as a counter does, doesn't count as such an
  event. Nor does one that's only reached once a condition swings hundreds of times in each step.
- A step meets a bell curve about 2.8 widths before its middle, so a `stop` or an end that's earlier
  is safe. If the bell is multiplied by something that swings or passes through 0, that may be 7
  widths, and more if the bell doesn't double in a step or the step's own error has outgrown it.
  A force that only grows or fades in a step, however steeply, is ordinary error, apart from the
  false alarms that README.md lists.
