#!/usr/bin/env python3
# Runs the routine that the built program prints, and compares it with the program's own results.
import math

from program import Flight, load, taylor

# This has every kind of operation, and names that mean something else in Python.
MODEL = """
r = sqrt(x^2 + k^2 + 1)
x'' = -3 * x / r^3 + sin(2 * t - k) / 5 - lambda * x'
k'' = 2 / r - k * (1 + x^2)^-1.5 - cos(x * k) - k + r^sin(t) / 2^t
lambda' = 0.01
x(0.5) = 1.25
x'(0.5) = -0.3
k(0.5) = -0.7
k'(0.5) = 0.4
lambda(0.5) = 0.1
"""
START_TIME, START = 0.5, [1.25, -0.3, -0.7, 0.4, 0.1]
NAMES = ["x", "x'", "k", "k'", "lambda"]


def expect_near(got, expected, tolerance):
    assert len(got) == len(expected), (got, expected)
    for a, b in zip(got, expected):
        assert math.isclose(a, b, rel_tol=tolerance, abs_tol=tolerance), (got, expected)


# The same equations, for a method that knows nothing about series.
def rates(t, state):
    x, x_dot, k, k_dot, drag = state
    r = math.sqrt(x**2 + k**2 + 1)
    x_force = -3 * x / r**3 + math.sin(2 * t - k) / 5 - drag * x_dot
    k_force = 2 / r - k * (1 + x**2) ** -1.5 - math.cos(x * k) - k + r ** math.sin(t) / 2**t
    return [x_dot, x_force, k_dot, k_force, 0.01]


def runge_kutta(duration, steps):
    state, h = START, duration / steps
    for done in range(steps):
        t = START_TIME + done * h
        a = rates(t, state)
        b = rates(t + h / 2, [s + h / 2 * d for s, d in zip(state, a)])
        c = rates(t + h / 2, [s + h / 2 * d for s, d in zip(state, b)])
        d = rates(t + h, [s + h * d for s, d in zip(state, c)])
        state = [s + h / 6 * (p + 2 * q + 2 * r + w) for s, p, q, r, w in zip(state, a, b, c, d)]
    return state


routine = load(taylor(MODEL, "routine"))

# The printed recurrences give the program's coefficients.
lines = taylor(MODEL, "series", "--order", "15").splitlines()
listed = dict(line.split(" = ") for line in lines[1:])
for name, series in zip(NAMES, routine["coefficients"](START_TIME, START, 15)):
    expect_near([series[k] for k in range(16)], [float(listed[f"{name}[{k}]"]) for k in range(16)], 1e-13)

# And they solve the equations.
expect_near(routine["step"](START_TIME, START, 0.25, 30), runge_kutta(0.25, 1000), 1e-13)

# Taking the flight's steps with the printed routine gives the flight's rows.
rows = Flight(MODEL, "--no-routine", "--until", "8").rows
assert len(rows) > 10 and rows[0] == [START_TIME, *START] and rows[-1][0] == 8
for before, after in zip(rows, rows[1:]):
    expect_near(routine["step"](before[0], before[1:], after[0] - before[0], 20), after[1:], 1e-14)
expect_near(rows[-1][1:], runge_kutta(8 - START_TIME, 30000), 1e-11)
