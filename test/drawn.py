#!/usr/bin/env python3
# Draws many models. For each, the printed routine has to give the program's own coefficients and
# rows to the last bit, and the coefficients have to solve the equations as they were written.
import ast
import functools
import keyword
import math
import operator
import random
import re
from fractions import Fraction

from program import Flight, load, taylor

MODELS, ORDER = 300, 14

# Most of these mean something in Python or in the printed code.
NAMES = "x y x_dot x_ u1 u2 j k h t0 log sum range state order series value step".split()
NAMES += ["coefficients", "symmetric_sum", "math", "_", "__debug__"]
NUMBERS = ["1", "2", "3", "0.1", "1.5", "(2/3)", "(-1)", "(-0.7)", "pi", "sqrt(2)", "2.5e-7", "0"]

# Every form has a value wherever its operands do.
FORMS = [
    "({a} + {b})", "({a} - {b})", "({a} * {b})", "(-{a})", "({c} * {a})", "({a} * {c})",
    "({a} + {c})", "({c} - {a})", "({a} / 3)", "({a})^0", "({a})^2", "({a})^3", "({a} / 2)^5",
    "({a} / (2 + {b}^2))", "({a} / (-3 * (1 + {b}^2)))", "({c} / (-2 - {a}^2))", "(-1 - {a}^2)^-3",
    "sqrt(1 + {a}^2)", "sqrt(3 * (1 + {a}^2))", "(2 + {a}^2)^-1.5", "(2 * (1 + {a}^2))^(1/3)",
    "(2 + sin({a}))^pi", "sin({a})", "cos({a})", "exp(-{a}^2)", "exp(cos({a}))", "ln(2 + {a}^2)",
    "2^sin({a})", "(2 + cos({a}))^sin({b})", "(1e30 * {a} * {b} / 1e30)",
    "(1e-30 * {a} * (1e30 * {b}))",
]


def listed(model, order):
    lines = taylor(model, "series", "--order", str(order)).splitlines()[1:]
    values = [float(line.split(" = ")[1]) for line in lines]
    return [values[at : at + order + 1] for at in range(0, len(values), order + 1)]


class Model:
    def __init__(self, draw):
        names = draw.sample(NAMES if draw.random() < 0.7 else keyword.kwlist, 5)
        orders = {name: draw.choice([1, 1, 2, 3]) for name in names[: draw.randint(1, 3)]}
        self.variables = [name + "'" * primes for name in orders for primes in range(orders[name])]
        self.start_time = draw.choice([0.0, 0.5, -1.25])
        self.start = [draw.choice([0.0, round(draw.uniform(-1.2, 1.2), 3)]) for _ in self.variables]

        known, self.definitions = ["t", *self.variables], {}
        for name in names[3:]:
            self.definitions[name] = expression(draw, known, 2)
            known.append(name)

        # A rate that's missing here is the next variable.
        highest = [name + "'" * (orders[name] - 1) for name in orders]
        self.rates = {name: expression(draw, known, 3) for name in highest}
        lines = [f"{name} = {value}" for name, value in self.definitions.items()]
        lines += [f"{name}' = {rate}" for name, rate in self.rates.items()]
        lines += [f"{name}({self.start_time}) = {x}" for name, x in zip(self.variables, self.start)]
        self.text = "\n".join(lines)

    # Works the equations out as they're written, with no series.
    def slopes(self, time, state):
        values = {"t": time, "pi": math.pi, **dict(zip(self.variables, state))}
        values.update(sqrt=math.sqrt, sin=math.sin, cos=math.cos, exp=math.exp, ln=math.log)

        def value_of(text):
            code = re.sub(r"\b[A-Za-z_]\w*'*", lambda name: f'values["{name[0]}"]', text)
            return eval(code.replace("^", "**"), {"values": values})

        for name, text in self.definitions.items():
            values[name] = value_of(text)
        return [value_of(self.rates.get(name, name + "'")) for name in self.variables]


# A model with a steep start could blow up before its short flight ends.
def gentle_model(draw):
    while True:
        model = Model(draw)
        if all(abs(slope) < 5 for slope in model.slopes(model.start_time, model.start)):
            return model


def expression(draw, known, depth):
    if depth == 0 or draw.random() < 0.15:
        return draw.choice(known if draw.random() < 0.9 else NUMBERS)
    a, b = (f"({expression(draw, known, depth - 1)})" for _ in "ab")
    return draw.choice(FORMS).format(a=a, b=b, c=draw.choice(NUMBERS))


# Two math libraries may differ in a function's last bit. So this checks that they differ by no
# more, and then goes on with the program's value, which leaves no tolerance to hide a slip in.
def as_in_program(function, written):
    @functools.cache
    def call(x, *exponent):
        value = listed(f"x' = 0\ny' = {written.format(*exponent)}\nx(0) = {x!r}\ny(0) = 0", 1)[1][1]
        assert abs(value - function(x, *exponent)) <= math.ulp(value), (written, x, exponent)
        return value

    return call


LIBRARY = {
    "sin": as_in_program(math.sin, "sin(x)"),
    "cos": as_in_program(math.cos, "cos(x)"),
    "exp": as_in_program(math.exp, "exp(x)"),
    "log": as_in_program(math.log, "ln(x)"),
    "program's power": as_in_program(operator.pow, "x^({!r})"),
    # From version 3.12, Python's own `sum` corrects its rounding.
    "sum": lambda terms: functools.reduce(operator.add, terms, 0),
}


class Powers(ast.NodeTransformer):
    def visit_BinOp(self, node):
        self.generic_visit(node)
        if not isinstance(node.op, ast.Pow):
            return node
        return ast.Call(ast.Name("program's power", ast.Load()), [node.left, node.right], [])


def load_with_library(source):
    tree = ast.fix_missing_locations(Powers().visit(ast.parse(source)))
    routine = load(compile(tree, "routine", "exec"))
    assert all(routine[name] is getattr(math, name) for name in ["sin", "cos", "exp", "log"])
    routine.update(LIBRARY)
    return routine


# The routine takes the same fixed steps by itself, at any order, and has to give every row.
def check_fixed_steps(model, routine, end, order):
    options = [f"--until={end}", "--order", str(order), "--step", "0.025", "--no-routine"]
    step = Fraction("0.025" if end > model.start_time else "-0.025")
    rows = [[model.start_time, *model.start]]
    for time in [float(Fraction(model.start_time) + k * step) for k in [1, 2]] + [end]:
        last_time, *state = rows[-1]
        rows.append([time, *routine["step"](last_time, state, time - last_time, order)])
    assert Flight(model.text, *options).rows == rows


def check(model, direction, fixed_order):
    end = model.start_time + direction / 16
    flight = Flight(model.text, f"--until={end}", "--order", str(ORDER))
    source, rows = flight.source, flight.rows
    assert source == taylor(model.text, "routine")
    routine = load_with_library(source)

    series = listed(model.text, ORDER)
    computed = routine["coefficients"](model.start_time, model.start, ORDER)
    assert [[terms[k] for k in range(ORDER + 1)] for terms in computed] == series

    assert rows[0] == [model.start_time, *model.start] and rows[-1][0] == end
    for before, after in list(zip(rows, rows[1:]))[:3]:
        assert routine["step"](before[0], before[1:], after[0] - before[0], ORDER) == after[1:]
    check_fixed_steps(model, routine, end, fixed_order)

    # Halfway through the first step, the series have the slopes that the equations give.
    h = (rows[1][0] - model.start_time) / 2
    state = [math.fsum(term * h**k for k, term in enumerate(terms)) for terms in series]
    for terms, expected in zip(series, model.slopes(model.start_time + h, state)):
        slope = math.fsum(k * terms[k] * h ** (k - 1) for k in range(1, ORDER + 1))
        assert math.isclose(slope, expected, rel_tol=1e-12, abs_tol=1e-12), (slope, expected)
    return source


sources = ""
for seed in range(MODELS):
    model = gentle_model(random.Random(seed))
    try:
        sources += check(model, 1 if seed % 2 == 0 else -1, [2, 3, 4, 9, 25][seed % 5])
    except Exception:
        print(f"Seed {seed} drew this model:\n{model.text}")
        raise

# Every kind of recurrence was printed, many times over.
KINDS = [
    r"\[k-1\] / k", r"\] = \S+ if k == 1", r"\[0\] \+ \d", r"\[0\] - \d", r"\] = -\w+\[k\]\n",
    r"\d \* \w+\[k\]\n", r"\[k\] \+ ", r"\[k\] - \w+\[k\]", r", 0, k\)", r"range\(k \+ 1\)",
    r"\[0\] / ", r"sqrt\(", r"\*\* -", r"\*\* \d", r"sin\(", r"cos\(", r"exp\(", r"log\(",
]
for kind in KINDS:
    assert len(re.findall(kind, sources)) >= 5, kind
