#!/usr/bin/env python3
# The proof of the exact mode starts after a model is parsed, and ends before its coefficients are
# printed. This covers both ends. It writes polynomials with few parentheses and with decimals of
# every form, and compares the printed slope with what Python makes of the same text.
import random
import re
from fractions import Fraction

from program import taylor

START = {"t": Fraction(1, 2), "x": Fraction(-7, 5), "y": Fraction(3)}


def decimal(draw):
    digits = draw.choice(["{}", "0{}", "{}.", ".{}", "0.0{}", "{}.{}", "{}.{}00"])
    exponent = draw.choice(["", "", "", "e2", "E-3", "e+01", "e-25", "e0"])
    return digits.format(draw.randint(1, 999), draw.randint(0, 99)) + exponent


def factor(draw, depth):
    sign = draw.choice(["", "", "", "-", "+", "- -"])
    if draw.random() < 0.3:
        return sign + decimal(draw) + draw.choice(["", "", "^2", "^-1", "^-2^2"])
    base = f"({total(draw, depth - 1)})" if depth and draw.random() < 0.4 else draw.choice("txy")
    return sign + base + draw.choice(["", "", "^0", "^2", "^3", "^+5", "^2^3", "^(3 - 1)"])


def product(draw, depth):
    text = factor(draw, depth)
    for _ in range(draw.randint(0, 3)):
        text += f" * {factor(draw, depth)}" if draw.random() < 0.6 else f"/{decimal(draw)}"
    return text


def total(draw, depth):
    text = product(draw, depth)
    for _ in range(draw.randint(0, 3)):
        text += draw.choice([" + ", " - ", "-", " -\n", "\n  + "]) + product(draw, depth)
    return text


def value_of(text):
    code = re.sub(r"[\d.]+([eE][-+]?\d+)?", r'Fraction("\g<0>")', text).replace("^", "**")
    return eval(f"({code})", {"Fraction": Fraction, **START})


for seed in range(500):
    rate = total(random.Random(seed), 1)
    model = f"x' = {rate}\ny' = 0\nx(0.5) = -1.4\ny(1/2) = 3"
    printed = taylor(model, "series", "--exact", "--order", "1")
    expected = ["x[0] = -7/5", f"x[1] = {value_of(rate)}", "y[0] = 3", "y[1] = 0"]
    assert printed.splitlines()[1:] == expected, (seed, model)
