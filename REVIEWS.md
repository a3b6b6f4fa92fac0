# Reviews

## 2027-01-09, at 1ada4ba

Four bugs, all with `--step`. Each run is `fly - --no-routine` with the options that are given.

**Tried without finding a fault:** 2,500 drawn balls on flat, moving and curved floors; 4,000 drawn
sets of conditions, against the signs of the rows; 4,000 flights with repeated `set`s; pulses of 22
shapes that are far briefer than their step, none of which was missed silently; three of the
examples against the printed routine in Python, to the last bit; the exact mode on odd powers and
constants; wrong options; late epochs; 1,000 events; and 10,000 equations.

### 1. A fixed step hangs on the far flank of a pulse

    x' = t^4 * cos(t) * exp(-((t - 3400) / 5)^2)
    x(0) = 0
    until 6800

- **Options:** `--step 10`.
- **Right:** the 680 steps, or exit 1 at the pulse, at once. Without `--step` it takes 0.2 s, and
  with `x(0) = 1` it stops as quickly.
- **Got:** rows up to t = 3260, and then no row or message until I killed it after 400 s of work.
  `x' = t^2 * sin(t) * exp(-((t - 1000) / 10)^2)` from 0 with `--step 60` stalls too, as did 21 of
  2,500 drawn pulses of this form (each given 2 s).

### 2. A low order takes 14 minutes, when its error keeps a craft from its `stop`

    mu = 398600
    R = 6378
    r = sqrt(x^2 + y^2)
    drag = 6 * exp(-(r - R) / 8) * sqrt(x'^2 + y'^2)
    x'' = -mu * x / r^3 - drag * x'
    y'' = -mu * y / r^3 - drag * y'
    x(0) = R + 150
    y(0) = 0
    x'(0) = 0
    y'(0) = sqrt(mu / (R + 150))
    event impact when r falls to R stop
    until 864000

- **Options:** `--step 120 --order 2`, which is the ticket's use: to see what a lower order costs.
- **Right:** 7,200 steps in about a second. At this order the craft drifts up and out of the air,
  and with `drag = 0` the same steps take 0.08 s. Without `--step` it lands at t = 4404 in 2 ms.
- **Got:** exit 0 after 845 s. Each row is slower than the last: the first 360 steps take 1.8 s.

### 3. A well resolved burn is refused as "too brief", 20 widths before it happens

    mu = 4902.8
    r = sqrt(x^2 + y^2 + z^2)
    x'' = -mu * x / r^3
    y'' = -mu * y / r^3
    z'' = -mu * z / r^3 + 0.002 * sin(t / 300) * exp(-((t - 3400) / 120)^2)
    x(0) = 1838
    y(0) = 0
    z(0) = 0
    x'(0) = 0
    y'(0) = sqrt(mu / 1838)
    z'(0) = 0
    until 7200

- **Options:** `--step 60`, which is half the bell's width and a thirtieth of the sine's turn.
- **Right:** 120 steps, ending at z = -14.7956359044. The printed routine gets that with these
  steps, and agrees with the flight without `--step` to 12 digits. README.md says that a bell curve
  is flown with steps of up to 2 widths, and NOTES.md that a step only meets it 2.8 widths before
  its middle.
- **Got:** exit 1 at t = 939.4, where z is about 1e-185: "line 5: a force is too brief for a step
  this long". With `z'(0) = 1e-9` it flies to the end. `x' = t * sin(t) * exp(-(t - 50)^2)` from 0
  with `--step 0.5` is refused in the same way, at t = 28.3.

### 4. A force that only grows, or swings steadily, is refused as a pulse

    x' = 1 / (1 + exp(50 - t))
    x(0) = 1
    until 100

- **Options:** `--step 10`.
- **Right:** 10 steps and exit 0, however large the error. NOTES.md says that "a force that only
  grows or fades in a step, however steeply, is ordinary error". The owner may prefer the refusal
  here, and then that line is what's wrong.
- **Got:** exit 1 at t = 55.7, "a force is too brief". So does `x' = exp(-t / 1000) * sin(t)` from 1
  with `--step 10`, at t = 8.2. That's 1.3 turns, where README.md allows a steady swing 14, and
  `x' = sin(t)` is flown.

### For the owner to decide

README.md or NOTES.md names each of these, but they could hurt a user.

- **A `stop` that never happens lets fixed steps pass a singular point.** `x' = x^2` from 1, with
  `--step 0.1 --order 2 --until 1.02`, stops at t = 1 as README.md says. Add
  `event e when x falls to -1 stop`, and it prints x = 24.9 at t = 1.02 and exits 0. Rule 6 says
  that no number is printed from beyond that point.
- **A step that divides the flight evenly can leave an extra one, if it has `pi` in it.** With
  `until 2*pi`, `--step 2*pi/21` takes 22 steps, with rows at 6.283185307179585 and
  6.283185307179586. That happens for 22 of the counts from 1 to 200, and `--every` has the same
  extra row. The ticket says that each time is rounded only once.
- **A constant's parts are rounded without a word,** outside the exact mode. `(1 + 1e-12)^1e12` is
  wrong in its fifth digit, `(1 + 1e-20)^1e20` is 1, and `exp(-800) * exp(700)` is 0.
- **The usual smooth switch can't be flown from afar.** `x' = 1 / (1 + exp(3400 - t))` exits 1 at
  t = 0, with a message that blames a singular point or the order.
