#!/usr/bin/env python3
# Checks events against the printed routine, and gives the built program large flights with events.
import math
import random

from program import Flight, load

# Drawn conditions on a circle, whose state is known at any time. Wherever Python sees a condition
# change sign there has to be an odd number of events, and elsewhere an even number.
FORMS = [
    "({a} + {b})", "({a} - {b})", "({a} * {b})", "({a} / (2 + {b}^2))", "({c} * {a})", "({a} - {c})",
    "sin({c} * {a})", "cos({a})", "sqrt(0.01 + {a}^2)", "exp(-({c} * {a})^2)", "ln(0.1 + {a}^2)",
]


def expression(draw, depth):
    if depth == 0:
        return draw.choice("txy")
    a, b = (expression(draw, draw.randrange(depth)) for _ in "ab")
    return draw.choice(FORMS).format(a=a, b=b, c=draw.choice([0.3, 1, 3, 7]))


found = 0
for seed in range(300):
    draw = random.Random(seed)
    left, right, end = expression(draw, 3), expression(draw, 1), draw.choice([6, -6])
    model = f"x' = -y\ny' = x\nx(0) = 1\ny(0) = 0\nuntil {end}\n"
    model += f"event up when {left} rises to {right}\nevent down when {left} falls to {right}"
    flight = Flight(model)
    code = compile(f"{left} - {right}".replace("^", "**").replace("ln", "log"), "A - B", "eval")

    def difference(t):
        return eval(code, vars(math).copy(), {"t": t, "x": math.cos(t), "y": math.sin(t)})

    ups, downs = flight.times("up"), flight.times("down")
    samples = [(t, difference(t)) for t in sorted(end * k / 997 for k in range(998))]
    samples = [(t, value > 0) for t, value in samples if abs(value) > 1e-9]
    for (start, was_above), (stop, is_above) in zip(samples, samples[1:]):
        net = sum(start < t < stop for t in ups) - sum(start < t < stop for t in downs)
        assert net == is_above - was_above, (model, start)

    # The printed series is that of A - B, and starts at 0 where its event happens.
    conditions = load(flight.source)["conditions"]
    for row, note in zip(flight.rows, flight.notes):
        if note:
            series = conditions(row[0], row[1:], 20)[note]
            later = math.fsum(series[k] * 1e-3**k for k in range(21))
            assert abs(series[0]) < 1e-12 and abs(later - difference(row[0] + 1e-3)) < 1e-11, model
            found += 1
assert found > 300, found

# The printed routine gives a flight's rows, and its new values to the last bit.
model = """
    r = sqrt(x^2 + range^2)
    x'' = -x / r
    range' = 0
    x(0) = 0
    x'(0) = 1
    range(0) = 1
    event step when x crosses 0.1 set x' = x' + x' / (r + t), range = -2 - x / (3 + x'^2)
    until 30
"""
flight = Flight(model)
routine = load(flight.source)
assert len(flight.times("after step")) > 3
for before, after, note in zip(flight.rows, flight.rows[1:], flight.notes[1:]):
    if note == "after step":
        assert routine["after_step"](before[0], before[1:]) == after[1:], after
    else:
        stepped = routine["step"](before[0], before[1:], after[0] - before[0], 20)
        assert all(abs(a - b) < 1e-14 for a, b in zip(stepped, after[1:])), after

# With a fixed step it gives every row to the last bit, and no multiple of the step is left out.
flight = Flight(model, "--step", "0.3", "--order", "3")
assert len(flight.times("after step")) > 3 and flight.times("") == [3 * k / 10 for k in range(101)]
for before, after, note in zip(flight.rows, flight.rows[1:], flight.notes[1:]):
    if note == "after step":
        assert routine["after_step"](before[0], before[1:]) == after[1:], after
    else:
        assert routine["step"](before[0], before[1:], after[0] - before[0], 3) == after[1:], after

# Ten thousand revolutions have each of their apsides once.
orbit = "r = sqrt(x^2 + y^2)\nx'' = -x / r^3\ny'' = -y / r^3\n"
orbit += "x(0) = 0.9\nx'(0) = 0\ny(0) = 0\ny'(0) = sqrt(1.1 / 0.9)\n"
orbit += "event apsis when x*x' + y*y' crosses 0\nevent impact when r falls to 0.8999 stop"
apsides = Flight(orbit, "--until", "20000*pi + 1", "--every", "1e9").times("apsis")
assert len(apsides) == 20000
assert all(abs(t - (k + 1) * math.pi) < 1e-7 for k, t in enumerate(apsides))

# A ball bounces some ten thousand times before floats can't follow it.
ball = "h'' = -2\nh(0) = 1739\nh'(0) = 0\nevent e when h falls to 1738 set h' = -0.999 * h'"
rows = Flight(ball, "--until", "3000", exit_code=1).rows
assert abs(rows[-1][0] - 1999) < 0.1 and all(row[1] >= 1738 for row in rows), rows[-1]

# A thousand events, written in the opposite order to their times.
model = "x'' = 0\nx(0) = 0\nx'(0) = 0\nuntil 1001\n"
model += "\n".join(f"event e{i} when t rises to {i}.1 set x' = x' + 1" for i in range(1000, 0, -1))
flight = Flight(model)
assert flight.notes[2:-1:2] == [f"after e{i}" for i in range(1, 1001)]
assert math.isclose(flight.rows[-1][1], 500400, rel_tol=1e-12), flight.rows[-1]

# A condition that shares a sum of 10,000 terms with its equation. That's close to sin(t) / t.
count = 10_000
terms = " + ".join(f"cos({2 * i + 1}/{2 * count} * t)" for i in range(count))
model = f"f = {terms}\nx' = f\nx(0) = 0\nuntil 4\nevent e when f falls to 0 stop"
flight = Flight(model)
assert f"Convolutions for each coefficient: {2 * count}." in flight.source
assert flight.notes[-1] == "e" and abs(flight.rows[-1][0] - math.pi) < 1e-11, flight.rows[-1]
