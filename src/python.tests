// test/routine.py runs the printed code. These tests only look at it.

fn printed(text: Str) -> Text { source(model.read(text)) }

test "a driven pendulum's recurrences" {
  pendulum = model.read("x'' = -9.8 * sin(x - 1) + t * x' / 4\nx(0) = 1\nx'(0) = 0")
  expect coefficients_function(pendulum.routine) == """
    def coefficients(t0, state, order):
        # Coefficient 0 of each series is its value at time t0.
        x = \{0: state[0]}  # line 1
        x_dot = \{0: state[1]}  # line 1
        t = \{0: t0}
        u1 = \{0: x[0] - 1}  # line 1
        u2 = \{0: sin(u1[0])}  # line 1
        u3 = \{0: cos(u1[0])}  # line 1
        u4 = \{0: x_dot[0] * t[0]}  # line 1
        u5 = \{0: 9.8 * u2[0]}  # line 1
        u6 = \{0: 0.25 * u4[0]}  # line 1
        u7 = \{0: u5[0] - u6[0]}  # line 1
        for k in range(1, order + 1):
            x[k] = x_dot[k-1] / k
            x_dot[k] = -u7[k-1] / k
            t[k] = 1 if k == 1 else 0
            u1[k] = x[k]
            u2[k] = sum(j * u1[j] * u3[k-j] for j in range(1, k + 1)) / k
            u3[k] = -sum(j * u1[j] * u2[k-j] for j in range(1, k + 1)) / k
            u4[k] = sum(x_dot[j] * t[k-j] for j in range(k + 1))
            u5[k] = 9.8 * u2[k]
            u6[k] = 0.25 * u4[k]
            u7[k] = u5[k] - u6[k]
        return [x, x_dot]

    """
}

test "products with constants print no sum" {
  text = printed("c = sqrt(2) + 1\nx' = c * x - x / 3 + (c - 1) * t\nx(0) = 1")
  expect not text.contains("sum(") and text.contains("Convolutions for each coefficient: 0.")
}

test "names that would clash are told apart" {
  equations = "lambda' = k * u1\nk'' = 1\nk_dot' = 1\nu1' = 1\n"
  start = "lambda(0) = 0\nk(0) = 0\nk'(0) = 0\nk_dot(0) = 0\nu1(0) = 0"
  expect series_names(model.read(equations + start).routine)
    == ["lambda_", "k_", "k_dot", "k_dot_", "u1", "u1_"]
}

test "a constant that no float can hold is refused" {
  expect printed("x(0) = 1\nx' = 1e400 * x") fails Obstacle { line: 2, kind: :overflow }
}

test "conditions come with the equations' series, and new values have a function of their own" {
  text = printed(
    "r = sqrt(x)\nx' = r\ny' = 0\nx(0) = 1\ny(0) = 0\n"
      + "event far when 2 crosses r set y = 3 * ln(x)\nevent idle when 1 crosses 3 stop"
  )

  expect text.contains("""
        return [x, y], \{
            "far": \{k: -u2[k] for k in range(order + 1)},
            "idle": \{k: -2 if k == 0 else 0 for k in range(order + 1)},
        }
    """)
  expect text.ends_with("""
    def after_far(t0, state):
        # Returns the state just after this event, given the state just before it.
        x = \{0: state[0]}  # line 2
        y = \{0: state[1]}  # line 3
        u1 = \{0: log(x[0])}  # line 6
        return [x[0], 3 * u1[0]]

    """)
  expect text.count("sqrt(") == 1 and text.count("log(") == 1 and text.count("def after_") == 1
}
