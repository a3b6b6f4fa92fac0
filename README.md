# taylor

This command gives a navigator an independent check on a predicted trajectory. You write the
equations of motion as plain text, and it turns them into recurrences for the Taylor series of their
solution. It prints those as a stepping routine in Python, and flies a sample flight with the same
routine.

## A first flight

Run these lines in this folder. They build the command, and drop a probe onto the Moon.

```sh
stet build -o tmp/taylor
tmp/taylor fly - --no-routine --every 10 <<'END'
# A probe is dropped from 1 km above the Moon. The units are km and seconds.
h'' = -4902.8 / (1738 + h)^2
h(0) = 1
h'(0) = 0
event impact when h falls to 0 stop
until 60
END
```

The flight is printed as a table of the time, the height and the speed.

```
# The flight from t = 0 to t = 60, at order 20.
#                       t                        h                       h'
                        0                        1                        0
                       10       0.9189371691452425    -0.016212818094570692
                       20       0.6757335596134186    -0.032428659841079024
                       30       0.2703438049923922    -0.048650551993999175
        35.11970526542061   1.1102230246251565e-16    -0.056959007013702205  # impact
# Steps: 1.
```

The probe lands after 35.1 seconds at 57 m/s, where its height is 0 but for rounding. Leave out
`--no-routine` to see the routine too. There are larger models to try in examples/.

```sh
tmp/taylor fly examples/lunar_orbit.txt --every 600    # the routine, and then the flight
tmp/taylor fly examples/lunar_impact.txt --no-routine  # a burn, and then an impact
tmp/taylor routine examples/arenstorf.txt              # only the routine, which runs as Python
tmp/taylor series examples/tumbling.txt --exact        # the coefficients, as fractions
```

## Writing a model

    # A circular orbit around the Moon, in km and seconds.
    mu = 4902.8
    r = sqrt(x^2 + y^2)
    x'' = -mu * x / r^3
    y'' = -mu * y / r^3
    x(0) = 1838
    y(0) = 0
    x'(0) = 0
    y'(0) = sqrt(mu / 1838)
    until 7200

- `x' = …` or `x'' = …` is an equation, of any order. Its variable and the lower derivatives can be
  used anywhere, and each needs a start value. The start needn't be at time 0.
- `name = …` names a constant or a quantity that varies, for the lines below it.
- Expressions have `+ - * / ^`, `sqrt`, `sin`, `cos`, `exp`, `ln`, `pi` and the time `t`. A decimal
  is exact, so `0.1` is one tenth. A line that starts or ends with an operator continues the
  expression.
- `until` ends the flight. If it's before the start, the flight goes backward.

### Events

    event periapsis when x*x' + y*y' rises to 0
    event impact when r falls to 1738 stop
    event ignition when t rises to 3400 set on = 1, m = m - 2

- A condition is `A rises to B`, `A falls to B` or `A crosses B`, for any expressions A and B.
  Rising means as time increases, also in a backward flight. Starting on B isn't an event, and nor
  is touching it or a jump that `set` makes.
- A plain event only reports. `stop` ends the flight. `set` gives new values to variables or their
  lower derivatives, all from the state just before it, so a variable with `on' = 0` is a switch.
- Events at the same time happen in the order of their lines, until one stops. Each sees the state
  that the last one left.
- An event's row ends with `# NAME`, and a `set` has two, `# before NAME` and `# after NAME`. They
  replace any other row for that time.
- `series` ignores events, and their words are free to use as names.

## Commands

`fly` prints the routine and then the flight, `routine` prints only the routine, and `series` prints
the Taylor coefficients at the start. Each takes a model's file, or `-` for standard input.

| Command | Option | Meaning |
|-|-|-|
| `fly` | `--until TIME` | End here, and not where the model says. A time can be written as `2*pi`. |
| | `--every TIME` | Print rows at this interval, and not one for each step. |
| | `--step TIME` | Take steps of this length, as the printed routine would. |
| | `--tolerance ERROR` | Aim for this relative error in one step. It's 1e-16 by default. |
| | `--order N` | Go up to this power of time. By default it suits the tolerance: 20 for 1e-16. |
| | `--no-routine` | Print only the flight. |
| `series` | `--order N` | Go up to this power of time. It's 10 by default. |
| | `--exact` | Use fractions, and refuse if anything would have to be rounded. |

The exit code is 1 for a mistake in the model or a flight that can't go on, as at a collision. Such
a flight keeps its earlier rows, and says when and why it stopped. The exit code is 2 for a wrong
option or a failure to read or write.

### The printed routine

The routine has `coefficients(t0, state, order)` and `step(t0, state, h, order)`. With events it
also has `conditions(t0, state, order)`, which gives each one's series of A - B by name and shares
its work with the equations, and `after_NAME(t0, state)`, which gives the state after a `set`.

### Chosen steps

Without `--step`, `fly` chooses each step's length itself. The tolerance is relative to each
variable's own size, in any units. To find events, it runs the conditions' part of the routine again
along each step, in pieces that are short enough for them.

A brief force, such as the burn `0.002 * exp(-((t - 3400) / 5)^2)`, is called a pulse here. It's
flown wherever it falls, forward or backward, and whether it depends on the time or the state.
Before a step is taken, every quantity is bounded over the whole of it, and the step is shortened
until no force or singular point can lie unseen between its ends. So each row has felt the forces
before it, to the accuracy of its own values, however far off the end is. Steps are short only near
the pulse.

### Fixed steps

Use `--step` to see what the printed routine would give with steps of one length.

    tmp/taylor fly examples/lunar_orbit.txt --step 60 --order 4

Steps end at one, two, three and more times TIME from the start, and the last is cut short to land
on the end. TIME is more than 0, also in a backward flight. A `set` ends its step early, and the
next ends at the next of those same times. The tolerance only chooses the order.

To match the rows, call `step(t0, state, t1 - t0, order)`, where t0 and t1 are the printed times of
a step's ends. Each is rounded only once, so `t1 - t0` may differ from TIME in its last bits.

The ordinary error of a low order or a long step is shown as it is, however large. But a fixed step
can't be shortened, so the flight stops where one would pass a singular point, miss a pulse or
bounce a ball into its floor.

## Limits

Wherever a flight is said to stop below, it keeps its earlier rows and exits with 1.

### Accuracy and tiny values

- The tolerance is an aim and not a bound, and errors add up over a flight.
- Stiff equations take many steps, and a flight toward endless oscillation, as in `sin(1/t)`, runs
  until you interrupt it.
- Outside the exact mode a constant's parts may be rounded, so `(1 + 1e-20)^1e20` is 1. A constant
  that's too small for floats counts as 0.
- A variable that's below 1e-100 only has to stay so, and may have no right digits, as at the end of
  `x' = -x` from 1 until 800. A part of an equation may lose digits below about 1e-290, and counts
  as 0 below 1e-308.
- A variable that changes very slowly loses its higher coefficients to underflow. It takes more
  steps and keeps about nine digits, until it has none left beyond the square, and then the flight
  stops. That's where its size over the cube of the time that it takes to change is below about
  1e-320, so `x' = -x^2` from 1 stops near t = 8e80.

### Narrow and weak pulses

Floats set these limits. Beyond the first three, the flight stops at the pulse.

- A bell curve in the time has to be wider than about 1e-13 of the time at which it falls. One
  that's written as `(t - 3400) / 5` is flown to full accuracy down to that.
- One in the state has to be wider than about 1e-8 of the variable's value, since the state is
  rounded at each step. The pulse's relative error is about 1e-16 times the value over the width.
  The flight stops if rounding changes the force by more than 1e-7, and just short of that the
  pulse's effect is right to about 1e-6. The same goes for a time that's rounded before the pulse's
  middle is subtracted, as in `t / 5 - 680`. A pulse that's a difference of square roots has the
  same error, but isn't stopped.
- A pulse's coefficients have to fit in floats. At order 20 it has to be wider than about 1e-14, and
  a higher order needs more. No part of its formula may overflow during the flight, as the `exp` in
  `1 / (1 + exp(3400 - t))` does at t = 0.
- A force below about 1e-200 may lose digits. Any part of its formula that's below 1e-308 may count
  as 0, even if the rest would magnify it.

A pulse with steep sides counts as being as narrow as they are. The message says that a pulse is too
brief, or, where floats can't tell it from a singular point, that the steps have shrunk to nothing
or a number is too large.

### Events that are hard to see

For an event to happen, A has to get clear of B, by more than the flight's own error, on one side
and then on the other. So staying on B or only nearing it is no event. At the flight's end, just
arriving on B is enough. An event's time is where A - B changes sign, or failing that, a time at
which A is still within that error of B.

Each step that moves a variable adds to its error about 1e-15 of the values that it has in a step,
or up to the tolerance if that's more. The count stops at 1e-6, and the time has no error. A
crossing is found however brief it is, if it's a few times deeper than that and above 1e-308. After
a day in a low lunar orbit, that's an eccentricity of about 3e-13. Where a `set` sends A off from B
at a speed that's beyond doubt, only one step's rounding counts, so a ball's lowest bounces show.

- A flight that's further out than that count can still show a false event. That takes a fixed
  step's ordinary error, a rough flight's beyond 1e-6, or equations that magnify an error or pass it
  to another variable, as an orbit's error in height slowly becomes one in its angle.
- A condition as flat as `sin(t)^7 crosses 0` can stop the flight as a pulse that's too brief, and
  so can a touch that's as flat.

### Events that stop a flight

- A flight stops if a condition or a new value is undefined or overflows, or if it goes backward
  into a `set`.
- It stops if events crowd together until floats can't separate them, so a bouncing ball's flight
  ends as it comes to rest. A lone `set` can be called crowded too, as
  `x*sin(t) falls to 0 set x = 0` is at t = pi, for `x' = 1` from 1.
- It stops if a `set` has turned its A back from B, and the other events at that time leave A
  heading through B again, as for a ball that's dropped down the middle of a V. The model doesn't
  say which bounce comes next. Their rows are kept, and the message names that event.
- It doesn't stop for a ball that's stopped dead by `set h' = 0`. That ball starts on its floor, and
  falls on unless the event also switches off gravity. A rebound that's within rounding counts as
  stopped dead, so that ball falls on too.

### Where fixed steps stop

- They stop at a singular point, either of the solution or along a step's own series. So `x' = x^2`
  from 1 stops at t = 1, though the routine would give numbers beyond it. After a `set` that
  affects the equations' nonlinear parts, the solution is the one from the state that it leaves.
- They stop at a pulse that they would miss. A bell curve such as `exp(-(t / w)^2)` is flown with a
  step of up to 2 w, and refused from about 2.5 w, at orders up to 20. A higher order may allow
  more. A dip in a divisor, as in `1 / (1 + (t / w)^2)` or a close approach, is refused from about
  7 w, other shapes from 10 to 20 widths, and a steady swing from 14 turns in one step. Short of
  those limits the force is felt, but the error can be huge. More than 7 widths before its middle, a
  bell's flank usually counts as a force that only grows, even if a swing or a power of one
  multiplies it.
- That test has false alarms. `--step 10` refuses `x' = 1/(1 + exp(50 - t))` and
  `x' = exp(-t/1000)*sin(t)` from 1 as pulses. A swinging pulse is, rarely, refused more than 10
  widths early.
- They stop at a bounce if their error has reversed the ball's speed there.

Nothing counts that lies beyond a `stop` as it's flown, or that a `set` averts. Steps that are only
late for such an event, which the solution does reach, fly on toward it. One that they don't get to
changes nothing.

### Other limits of fixed steps

- Their checks follow the equations at order 20 or more, so a low order doesn't make the command
  much quicker. A low order that drifts away from its `stop` can even take minutes. An Earth orbit
  with drag that should land within two hours, but climbs out of the air with
  `--step 120 --order 2`, took 14 minutes to fly for ten days.
- A step with `pi` in it is rounded, so `--step 2*pi/21` until `2*pi` takes an extra sliver of a
  step. `--every` can print an extra row in the same way.

## What's proved

The proofs begin once a model has been parsed, and end at its list of operations and their
coefficients. Reading the model, writing the routine as Python and everything about a flight are
only tested. Nothing is proved about how floats round.

- **The exact mode gives the true coefficients of polynomial equations.** Whenever it answers, its
  series have the model's start values, and satisfy each polynomial equation as far as the order
  goes (`exact_mode_is_true`, in src/solution.stet). A polynomial may have sums, products, whole
  powers, division by a constant, named quantities and the time. Its constants are made from
  fractions in the same ways, and may have negative powers. An equation or a start value with a
  function or a fractional power in it, even `sqrt(4)`, is only tested.
- **With fractions, every recurrence solves the equation that defines its series,** such as u*b = a
  for a quotient or u' = a'*u for an exponential. That leaves out coefficient 0 of a root, a power,
  a sine, a cosine, an exponential and a logarithm. Floats run the same code.
- **Once a number is marked as rounded, it can't pass for exact.** What's made from it is marked
  too, unless it makes no difference, as in `0 * pi`. The exact mode refuses a rounded start value
  and, above order 0, a routine with a rounded constant. That `pi` or `sqrt(2)` gets the mark in
  the first place is only tested.
- **The exact mode's recurrences never refuse sums and products** whose constants are exact.
- **Every coefficient is computed only from ones already available.** An operation's operands come
  before it, and the command never reads a coefficient before computing it.
- **A product with a constant, or a division by one, adds no series multiplication.** Any expression
  of numbers and of constants' names counts as a constant. So a model needs none at all if it's
  linear in its variables and the time, with constant coefficients, and its events are too. A force
  such as `sin(t)` or `t^2` needs its own.
- **Trimming a routine doesn't change its arithmetic.** Dropping unused series adds no series
  multiplication, and leaves each rate the same operations in the same order. With events, the
  equations and conditions are printed together but flown apart, and each has the same operations
  in the same order both ways.
- **No routine has the same operation on the same series twice,** even as `x*y` and `y*x`. Exact
  constants with the same value count as the same, however they're written.

The proofs are about calls that return, and rest on the claims of Stet's library of big integers.
What a model means is set down in src/meaning.stet and src/quantity.stet, and the longer proofs are
in src/proofs/.

## What's only tested

- Parsing a model and printing its fractions are only tested, and so is that a polynomial isn't
  refused for being rounded while its constants are short. Generated polynomials are compared with
  Python's fractions, and their printed coefficients are put back into the equations.
- Tests check that an expression with a function, a varying divisor or any other power is broken up
  correctly, and has the right coefficient 0. The series of 300 generated models have to solve their
  equations, and others are compared with well-known series.
- They check that `x - y` and `y - x`, or `2*x*y` and `3*y*x`, share their work, and that unused
  series are dropped.
- They check that the printed routine is the one that's flown. For those 300 models, Python runs it
  and has to get the program's coefficients and first steps to the last bit. For that it adds from
  left to right, and is given the program's powers, sines and the like, which may differ from its
  own in the last bit. One more model runs as it's printed, and is also compared with Runge-Kutta.
- A flight's accuracy is tested against Kepler's equation, Arenstorf's orbit, conserved quantities
  and the same flight in other units. Flights have to stop at their singular points, and generated
  tiny and slow ones have to keep nine digits or stop. Each chosen step is also checked against the
  equations as it's taken.
- Tests check that every pulse is felt. Generated pulses of many shapes, widths and strengths are
  compared with their known effects, and have to stop the flight if they lead to a singular point or
  are too narrow for floats. A row has to have them however fast its variable grows afterward. The
  bounds on a step are compared with the values at points along it. They allow for rounding by an
  estimate.
- Everything about events in a flight is only tested: that each is found once and on time, that
  nothing beyond a `stop` matters, and that a ball stays above its floor. Generated crossings of
  many widths and depths are compared with their known times, and 300 generated conditions with the
  signs that Python finds along the flight. Generated flights that only touch or near B have to show
  no event, and generated balls have to stay in a V or stop the flight. A flight's own error is an
  estimate.
- So is everything about a fixed step. For the 300 generated models, Python takes three steps with
  the printed routine and has to get every row to the last bit, as it does for a long flight with
  `set`s. Generated pulses, singular points and balls have to stop the flight or be flown. The
  limits that tell a pulse from ordinary error are estimates.
- Tests check that `series` ignores events, that a condition's series is that of A - B, and that the
  printed new values are the flown ones.

## Working on the program

The command is in src/main.stet. A model is read by src/model.stet into the routine of
src/routine.stet, which src/series.stet runs and src/python.stet prints. The top of src/flight.stet
shows how the parts of a flight fit together, and NOTES.md has the rules that a change has to keep.
`stet prove` checks the proofs, and `stet test --scripts` runs the tests.
