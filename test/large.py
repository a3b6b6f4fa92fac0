#!/usr/bin/env python3
# Gives the built program large models, a long flight and a high exact order.
import math
from fractions import Fraction

from program import Flight, taylor

# A sum of 50,000 different terms.
count = 50_000
terms = " + ".join(f"cos({i}/{count} * t)" for i in range(1, count + 1))
last = Flight(f"x' = {terms}\nx(0) = 0\nuntil 1").rows[-1]
expected = math.fsum(math.sin(i / count) * count / i for i in range(1, count + 1))
assert math.isclose(last[1], expected, rel_tol=1e-12), last
last = Flight(f"x' = {terms}\nx(0) = 0\nuntil 1", "--step", "0.4").rows[-1]
assert math.isclose(last[1], expected, rel_tol=1e-12), last

# The deepest nesting that's allowed.
model = "x' = " + "sin(0 + 1 * " * 999 + "x" + ")" * 999 + "\nx(0) = 0\nuntil 1"
lines = taylor(model, "routine").splitlines()
assert "Convolutions for each coefficient: 1998." in lines[1], lines[1]

# Forty bodies, each of whose pairs is written twice. A pair needs three squares, a power and three
# products, which its two bodies share.
bodies, model = range(40), ""
for i in bodies:
    for axis in "xyz":
        pulls = [
            f"{j + 1} * ({axis}{j} - {axis}{i})"
            f" * ((x{j} - x{i})^2 + (y{j} - y{i})^2 + (z{j} - z{i})^2)^-1.5"
            for j in bodies
            if j != i
        ]
        model += f"{axis}{i}'' = {' + '.join(pulls)}\n{axis}{i}(0) = {i}\n{axis}{i}'(0) = 0\n"
flight = Flight(model, "--until", "0.1")
lines = flight.source.splitlines()
assert f"Convolutions for each coefficient: {7 * math.comb(40, 2)}." in lines[1], lines[1]
momentum = sum((i + 1) * flight.rows[-1][2 + 6 * i] for i in bodies)
assert abs(momentum) < 1e-11, momentum

# Ten thousand revolutions.
orbit = "r3 = (x^2 + y^2)^1.5\nx'' = -x / r3\ny'' = -y / r3\nx(0) = 1\nx'(0) = 0\ny(0) = 0\ny'(0) = 1"
_, x, _, y, _ = Flight(orbit, "--until", "20000*pi", "--every", "1000").rows[-1]
assert math.hypot(x - 1, y) < 1e-7, (x, y)

# Two hundred thousand fixed steps.
flight = Flight(orbit, "--until", "200*pi", "--step", "pi/1000", "--order", "6")
_, x, _, y, _ = flight.rows[-1]
assert math.hypot(x - 1, y) < 1e-9, (x, y)
assert flight.last_line == "# Steps: 200000.", flight.last_line

# The solution of x' = x^2 is x(0) / (1 - x(0) * t).
lines = taylor("x' = x^2\nx(0) = 22/7", "series", "--exact", "--order", "300").splitlines()
assert lines[1:] == [f"x[{k}] = {Fraction(22, 7) ** (k + 1)}" for k in range(301)]
