# Reviews

## 2027-01-09, at 1ada4ba

Four bugs, all with `--step`. Each run is `fly - --no-routine` with the options that are given.

**Tried without finding a fault:** 2,500 drawn balls on flat, moving and curved floors; 4,000 drawn
sets of conditions, against the signs of the rows; 4,000 flights with repeated `set`s; pulses of 22
shapes that are far briefer than their step, none of which was missed silently; three of the
examples against the printed routine in Python, to the last bit; the exact mode on odd powers and
constants; wrong options; late epochs; 1,000 events; and 10,000 equations.

### 1. A fixed step hangs on the far flank of a pulse

    x' = t^4 * cos(t) * exp(-((t - 3400) / 5)^2)
    x(0) = 0
    until 6800

- **Options:** `--step 10`.
- **Right:** the 680 steps, or exit 1 at the pulse, at once. Without `--step` it takes 0.2 s, and
  with `x(0) = 1` it stops as quickly.
- **Got:** rows up to t = 3260, and then no row or message until I killed it after 400 s of work.
  `x' = t^2 * sin(t) * exp(-((t - 1000) / 10)^2)` from 0 with `--step 60` stalls too, as did 21 of
  2,500 drawn pulses of this form (each given 2 s).

### 2. A low order takes 14 minutes, when its error keeps a craft from its `stop`

    mu = 398600
    R = 6378
    r = sqrt(x^2 + y^2)
    drag = 6 * exp(-(r - R) / 8) * sqrt(x'^2 + y'^2)
    x'' = -mu * x / r^3 - drag * x'
    y'' = -mu * y / r^3 - drag * y'
    x(0) = R + 150
    y(0) = 0
    x'(0) = 0
    y'(0) = sqrt(mu / (R + 150))
    event impact when r falls to R stop
    until 864000

- **Options:** `--step 120 --order 2`, which is the ticket's use: to see what a lower order costs.
- **Right:** 7,200 steps in about a second. At this order the craft drifts up and out of the air,
  and with `drag = 0` the same steps take 0.08 s. Without `--step` it lands at t = 4404 in 2 ms.
- **Got:** exit 0 after 845 s. Each row is slower than the last: the first 360 steps take 1.8 s.

### 3. A well resolved burn is refused as "too brief", 20 widths before it happens

    mu = 4902.8
    r = sqrt(x^2 + y^2 + z^2)
    x'' = -mu * x / r^3
    y'' = -mu * y / r^3
    z'' = -mu * z / r^3 + 0.002 * sin(t / 300) * exp(-((t - 3400) / 120)^2)
    x(0) = 1838
    y(0) = 0
    z(0) = 0
    x'(0) = 0
    y'(0) = sqrt(mu / 1838)
    z'(0) = 0
    until 7200

- **Options:** `--step 60`, which is half the bell's width and a thirtieth of the sine's turn.
- **Right:** 120 steps, ending at z = -14.7956359044. The printed routine gets that with these
  steps, and agrees with the flight without `--step` to 12 digits. README.md says that a bell curve
  is flown with steps of up to 2 widths, and NOTES.md that a step only meets it 2.8 widths before
  its middle.
- **Got:** exit 1 at t = 939.4, where z is about 1e-185: "line 5: a force is too brief for a step
  this long". With `z'(0) = 1e-9` it flies to the end. `x' = t * sin(t) * exp(-(t - 50)^2)` from 0
  with `--step 0.5` is refused in the same way, at t = 28.3.

### 4. A force that only grows, or swings steadily, is refused as a pulse

    x' = 1 / (1 + exp(50 - t))
    x(0) = 1
    until 100

- **Options:** `--step 10`.
- **Right:** 10 steps and exit 0, however large the error. NOTES.md says that "a force that only
  grows or fades in a step, however steeply, is ordinary error". The owner may prefer the refusal
  here, and then that line is what's wrong.
- **Got:** exit 1 at t = 55.7, "a force is too brief". So does `x' = exp(-t / 1000) * sin(t)` from 1
  with `--step 10`, at t = 8.2. That's 1.3 turns, where README.md allows a steady swing 14, and
  `x' = sin(t)` is flown.

### For the owner to decide

README.md or NOTES.md names each of these, but they could hurt a user.

- **A `stop` that never happens lets fixed steps pass a singular point.** `x' = x^2` from 1, with
  `--step 0.1 --order 2 --until 1.02`, stops at t = 1 as README.md says. Add
  `event e when x falls to -1 stop`, and it prints x = 24.9 at t = 1.02 and exits 0. Rule 6 says
  that no number is printed from beyond that point.
- **A step that divides the flight evenly can leave an extra one, if it has `pi` in it.** With
  `until 2*pi`, `--step 2*pi/21` takes 22 steps, with rows at 6.283185307179585 and
  6.283185307179586. That happens for 22 of the counts from 1 to 200, and `--every` has the same
  extra row. The ticket says that each time is rounded only once.
- **A constant's parts are rounded without a word,** outside the exact mode. `(1 + 1e-12)^1e12` is
  wrong in its fifth digit, `(1 + 1e-20)^1e20` is 1, and `exp(-800) * exp(700)` is 0.
- **The usual smooth switch can't be flown from afar.** `x' = 1 / (1 + exp(3400 - t))` exits 1 at
  t = 0, with a message that blames a singular point or the order.

## 2027-01-09, at ae54563

Four more bugs, none of which needs `--step`. The first two give wrong rows with exit 0. Each run is
`fly - --no-routine` with the options that are given. The four bugs above weren't tried again.

**Tried:** 16,000 drawn nonlinear models, most with events, and half of them compared at two orders
(of the 122 that ran out of time I read 47, which had fast swings or streams of `set`s); 2,000
drawn stacks of balls, wedges, boxes and pistons; and 3,000 landings, relays and burns that stop and
start again. These showed no fault but those below. Nor did 1,500 flights with `--every`, forward
and backward, with and without `--step`; 1,500 singular points at loose tolerances; orders up to
1,000; rates and conditions that are only rounding; 232 awkward names in the printed Python; or a
model that's cut short at each byte, doubled, linked, in another encoding, or the program's output.

### 1. `--every` prints rows that lack a pulse, if the flight ends much later

    x' = t^4 + 10 * exp(-((t - 1) / 0.01)^2)
    x(0) = 0
    until 86400

- **Options:** `--every 1`.
- **Right:** x = 0.28862 at t = 1, and 6.57725 at t = 2, since the pulse adds 0.1 * sqrt(pi). The
  program prints those with `--until 3600`, or with an event that never happens. README.md says that
  a brief force is flown wherever it falls, and rule 7 that every force is felt. NOTES.md excuses a
  pulse that's within the error for the variable's own size, but here it's 31% of x at t = 1.
- **Got:** exit 0, with x = 0.2 and 6.4, as if there were no pulse. A looser tolerance needs less
  growth. `x'' = 1e-6 * t^2 + 0.002 * exp(-((t - 200) / 5)^2)` from rest at 0, with
  `--tolerance 1e-8 --every 300`, has x(300) = 675 with `--until 864000` and 676.77 with
  `--until 3600`.

### 2. A ball falls through its floor, if two bounces are at the same time

    x'' = 0
    y'' = -9.8
    x(0) = 0
    x'(0) = 0
    y(0) = 4
    y'(0) = 0
    l = 2/5 * (y' + 2*x')
    r = 2/5 * (y' - 2*x')
    event left when y falls to -2*x set x' = x' - 2*l, y' = y' - l
    event right when y falls to 2*x set x' = x' + 2*r, y' = y' - r
    until 3

- **Options:** none. It's an elastic ball that's dropped down the middle of a V.
- **Right:** the ball stays in the V, as it does from `x(0) = 1e-9` or `-1e-9`. Or else exit 1 at
  the bottom, for events that floats can't separate. Rule 10 says that a bouncing ball never falls
  through its floor. The owner's exception is a ball that's stopped dead, and this one isn't.
- **Got:** one bounce off each wall at t = 0.9035, and then exit 0 at x = -17.8, y = -16.3. Two
  balls do the same: `a'' = -2` from rest at 1, and `b'' = -2` from 4 with `b'(0) = -3`, with
  `event floor when a falls to 0 set a' = -a'` and then
  `event hit when b falls to a set a' = b', b' = a'`, end at a = -36 and b = -8 at t = 5.

### 3. An orbit that a burn has made circular stops as "crowded", with events hours apart

    mu = 4902.8
    r = sqrt(x^2 + y^2)
    x'' = -mu * x / r^3
    y'' = -mu * y / r^3
    x(0) = 1838
    y(0) = 0
    x'(0) = 0
    y'(0) = 1.75
    v = sqrt(mu / r)
    event circularize when x*x' + y*y' falls to 0 set x' = -v*y/r, y' = v*x/r
    until 864000

- **Options:** none.
- **Right:** a burn at t = 4496, and then a circular orbit to the end. README.md allows it to show
  further apsides, at which this `set` changes nothing. It only stops a flight for events that crowd
  together until floats can't separate them.
- **Got:** exit 1 at t = 355548, "event circularize crowds together with others, until floating
  point can't separate them". It's the fifth event, and the fourth was 54,978 s earlier. Of the 36
  speeds from 1.64 to 1.99, that stops 3, or 10 with `--tolerance 1e-10`, or 23 with `--step 60`.
  A single event can be called crowded too, as `x * sin(t) falls to 0 set x = 0` is at t = pi, for
  `x' = 1` from 1.

### 4. A condition that meets B flatly stops the flight as a "pulse"

    x' = 1
    x(0) = 0
    event node when sin(t)^7 crosses 0
    until 20

- **Options:** none.
- **Right:** six events, at the multiples of pi, and exit 0, as for `sin(t)^5`. There's no pulse,
  and floats can resolve each crossing (rule 8).
- **Got:** four events, and then exit 1 at t = 5 pi, "a pulse is too brief for floating point to
  resolve". `(t - 1)^9 rises to 0 stop` fails at t = 1 in the same way, with no row for its event.
  So do `sin(t)^6 falls to 0` and `(t - 1)^8 falls to 0`, though a touch is no event. Powers of 22,
  24, 30, 50 and 100 are flown.

### For the owner to decide

README.md says that events are the crossings of the flight as it's flown, and that a circular orbit
may show an apsis "after many turns". That could hurt a user in two ways, both with exit 0.

- **A Hohmann transfer's burn fires again and again.** Take bug 3's orbit with `a = 1838`,
  `b = 1900`, `y'(0) = sqrt(2*mu*b / (a*(a + b)))` and `k = sqrt((a + b) / (2*a))`, and give its
  event `set x' = k*x', y' = k*y'`. The one true burn, at t = 3625, leaves a circle of radius 1900.
  Seven turns later it fires again, and it has fired seven times by t = 86400. Of the 21 values of b
  from 1900 to 3900, 9 get an extra burn within that day.
- **A value that only nears B can set off a `stop`,** though README.md also says that nearing is no
  event. `x'' = -3*x' - x + 1` from rest at 0 never turns back, but `x' falls to 0 stop` ends it at
  t = 157.6. With `--tolerance 1e-12`, `x rises to 1 stop` ends `x' = 1 - x` from 0 at t = 29.7.
