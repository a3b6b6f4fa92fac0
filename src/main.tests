// These tests run the real main on a simulated machine.
import server/scenarios { CommandResult, run_command }

const growth = "x' = x / 3\nx(0.5) = 1\n"
const fall = "x'' = -2\nx(0) = 9\nx'(0) = 0\nuntil 3\n"

fn with_tool(scene: fn()) {
  scenarios.run(main, autostart: false, files: [("growth", growth), ("fall", fall)], scene)
}

fn refusal(message: Str) -> CommandResult {
  CommandResult { exit_code: 1, stderr: "taylor: {message}\n" }
}

test "series prints the coefficients, exactly or as floats" with scenarios {
  heading = "# Entry k is the coefficient of h^k, where h is the time since t ="
  with_tool(() => {
    expect run_command("series growth --exact --order 2")
      == CommandResult { stdout: "{heading} 1/2.\nx[0] = 1\nx[1] = 1/3\nx[2] = 1/18\n" }
    expect run_command("series - --order 1", input: "\u{feff}" + growth)
      == CommandResult { stdout: "{heading} 0.5.\nx[0] = 1\nx[1] = 0.3333333333333333\n" }
  })
}

test "a mistake in the model is reported with its line" with scenarios {
  with_tool(() => {
    expect run_command("series -", input: "x' = 2 x")
      == refusal("line 1, column 8: expected an operator or a new line")
    expect run_command("series -", input: "\nx' = 1")
      == refusal("line 2: x needs a start value, as in x(0) = 1")
    expect run_command("series -", input: "x(0) = 0\nx' = 1 / x")
      == refusal("line 2: a divisor is zero")
    expect run_command("series -", input: [255]) == refusal("the model isn't UTF-8 text")
  })
}

test "the exact mode refuses a rounded start" with scenarios {
  reason = "the exact mode meets a number that's irrational, or too long to keep"
  with_tool(() => {
    expect run_command("series - --exact", input: "x' = x\nx(0) = pi")
      == refusal("in the start values, {reason}")
  })
}

test "series ignores events, unless they're mistaken" with scenarios {
  text = "event = 2\nstop' = event * stop\n"
    + "event full when sin(stop) rises to pi / 4 set stop = sqrt(2)\nstop(0) = 1\n"
  mistaken = "g = 2\nh'' = -g\nh(0) = 100\nh'(0) = 0\n"
    + "event lighter when t rises to 1 set g = 1\nuntil 4\n"
  with_tool(() => {
    expect run_command("series - --exact --order 3", input: text) == CommandResult {
      stdout: "# Entry k is the coefficient of h^k, where h is the time since t = 0.\n"
        + "stop[0] = 1\nstop[1] = 2\nstop[2] = 2\nstop[3] = 4/3\n",
    }

    expect run_command(each("series -", "fly - --no-routine"), input: mistaken)
      == refusal("line 5: g isn't a variable, so it can't be set")
  })
}

test "a missing file or a wrong option exits with 2" with scenarios {
  with_tool(() => {
    expect run_command("series x")
      == CommandResult { exit_code: 2, stderr: "taylor: \"x\": no such file or folder\n" }
    expect run_command("series growth --order=-1").exit_code == 2
    expect run_command("--help").stdout.contains("usage")
  })
}

// Flies without printing the routine, and returns the lines without their padding.
fn flown(arguments: Str) -> List<Text> {
  result = run_command("fly --no-routine {arguments}")
  expect result.exit_code == 0 and result.stderr == ""
  result.stdout.lines().map(line => line.words().list().join(" "))
}

test "fly prints the routine, and then the flight" with scenarios {
  with_tool(() => {
    expect flown("fall") == [
      "# The flight from t = 0 to t = 3, at order 20.",
      "# t x x'",
      "0 9 0",
      "3 0 -6",
      "# Steps: 1.",
    ]
    routine = run_command("routine fall").stdout
    table = run_command("fly fall --no-routine").stdout
    expect routine.contains("x_dot[k] = -2 if k == 1 else 0")
    expect run_command("fly fall") == CommandResult { stdout: "{routine}\n\n{table}" }
  })
}

fn rows(arguments: Str) -> List<Text> { flown(arguments).filter(line => not line.starts_with("#")) }

test "--every gives rows at even times, and always the two ends" with scenarios {
  with_tool(() => {
    expect rows("fall --every 1") == ["0 9 0", "1 8 -2", "2 5 -4", "3 0 -6"]
    expect rows("fall --every 2 --until -3") == ["0 9 0", "-2 5 4", "-3 0 6"]
    expect rows("fall --every 1e400") == ["0 9 0", "3 0 -6"]
    expect rows("fall --every 1 --until 0") == ["0 9 0"]
    expect rows("fall --every 0.1 --until 2/5").map(row => copy row.cut(' ').0)
      == ["0", "0.1", "0.2", "0.3", "0.4"]
  })
}

test "rows between steps are accurate, and don't change the flight" with scenarios {
  with_tool(() => {
    even = rows("growth --until 20*pi --every 0.25")
    expect even.size == 251 and even.last() == rows("growth --until 20*pi").last()
    for row in even {
      [time, x] = row.words().filter_map(word => word.to_float()) else panic("{row} isn't a row")
      expect (x / ((time - 0.5) / 3.0).exp()).is_near(1.0, 1e-14)
    }
  })
}

test "the order follows the tolerance, unless it's given" with scenarios {
  with_tool(() => {
    expect flown("fall --tolerance 1e-6")[0].ends_with("at order 8.")
    expect flown("fall --order 5")[0].ends_with("at order 5.")
  })
}

test "a flight that can't go on keeps its rows, and says where it stopped" with scenarios {
  reason = "a root, a logarithm or a power that isn't whole needs a positive number"
  with_tool(() => {
    result = run_command("fly - --no-routine --every 0.4 --until 2", input: "x' = x^2\nx(0) = 1")
    expect result.exit_code == 1 and result.stderr.starts_with("taylor: the flight stops at t = ")
    expect result.stdout.lines()[2..].filter_map(line => line.words().first())
      == ["0", "0.4", "0.8"]
    expect run_command("fly - --no-routine --until 2", input: "x(1) = 0\nx' = sqrt(x)")
      == refusal("the flight stops at t = 1: line 2: {reason}")
  })
}

test "no row is printed from beyond the point where a pulse ends a flight" with scenarios {
  (text, first_row) = each(
    ("x' = -exp(-(t - 500)^2)\ny' = sqrt(x)\nx(0) = 1\ny(0) = 0\nuntil 1000", "0 1 0"),
    ("x' = exp(-(t - 500)^2)\ny' = sqrt(x)\nx(1000) = 1\ny(1000) = 0\nuntil 0", "1000 1 0"),
    (
      "s' = 2\nm' = -exp(-((s - 3000) / 30)^8)\nv' = 1 / m\n"
        + "s(0) = 0\nm(0) = 10\nv(0) = 0\nuntil 7200",
      "0 0 10 0",
    ),
  )

  with_tool(() => {
    result = run_command("fly - --no-routine --every 10000", input: text)
    expect result.exit_code == 1 and result.stderr.starts_with("taylor: the flight stops at t = ")
    expect result.stdout.lines()[2..].map(line => line.words().list().join(" ")) == [first_row]
  })
}

test "a flight says so if floats can't resolve a pulse" with scenarios {
  with_tool(() => {
    result = run_command("fly - --until 1000", input: "x(0) = 0\nx' = exp(-((t - 500) / 1e-20)^2)")
    expect result.exit_code == 1
    expect result.stderr.starts_with("taylor: the flight stops at t = 499.99999999")
    expect result.stderr.ends_with(": line 2: a pulse is too brief for floating point to resolve\n")
  })
}

test "a pulse has exact coefficients at its peak" with scenarios {
  with_tool(() => {
    result = run_command("series - --exact --order 5", input: "x' = exp(-(t - 500)^2)\nx(500) = 0")
    expect result.exit_code == 0
    expect result.stdout.lines()[1..].join(", ")
      == "x[0] = 0, x[1] = 1, x[2] = 0, x[3] = -1/3, x[4] = 0, x[5] = 1/10"
  })
}

test "a flight's options are checked before anything is printed" with scenarios {
  (arguments, message) = each(
    ("growth", "the model has no `until` line, so give --until"),
    ("fall --until x", "--until has to be a constant, such as 3600 or 2*pi"),
    ("fall --until 1e400", "the flight's end is too large for floating point"),
    ("fall --every 0", "--every has to be more than 0"),
    ("fall --every=-1", "--every has to be more than 0"),
    ("fall --step 0", "--step has to be more than 0"),
    ("fall --step -1 --until -3", "--step has to be more than 0"),
    ("fall --step -pi", "--step"),
    ("fall --step t", "--step has to be a constant, such as 3600 or 2*pi"),
    ("fall --step 1/0", "--step has to be a constant, such as 3600 or 2*pi"),
    ("fall --step", "--step"),
    ("fall --order 1", "has to be at least 2"),
    ("fall --tolerance 0", "has to be between 0 and 1"),
  )

  with_tool(() => {
    result = run_command("fly {arguments}")
    expect result.exit_code == 2 and result.stdout == "" and result.stderr.contains(message)
  })
}

const readme: [u8] = embed "../README.md"

test "the first flight in README.md prints what's shown there" with scenarios {
  blocks = readme.utf8_lossy().split_text("```").map(block => copy block)
  (command, some(rest)) = blocks[1].cut_text(" <<'END'\n") else panic("it's given no model")
  arguments = command.cut_text("\ntmp/taylor ").1 else panic("it doesn't run the command")
  with_tool(() => {
    expect run_command(arguments, input: rest.trim_suffix("END\n"))
      == CommandResult { stdout: blocks[3].trim_start() }
  })
}

const lunar_orbit: [u8] = embed "../examples/lunar_orbit.txt"
const lunar_impact: [u8] = embed "../examples/lunar_impact.txt"
const arenstorf: [u8] = embed "../examples/arenstorf.txt"
const tumbling: [u8] = embed "../examples/tumbling.txt"

fn states(example: [u8], options: Str = "") -> List<List<F64>> {
  result = run_command("fly - --no-routine {options}", input: example)
  expect result.exit_code == 0
  lines = result.stdout.lines().filter(line => not line.starts_with("#"))
  lines.map(line => line.words().filter_map(word => word.to_float()))
}

test "the lunar orbit keeps Jacobi's integral" with scenarios {
  with_tool(() => {
    flight = states(lunar_orbit)
    expect flight.size > 5
    for state in flight {
      expect jacobi_integral(state).is_near(jacobi_integral(flight[0]), 1e-14)
    }
  })
}

// The energy in the frame that turns with the Earth. It comes from the potential, where the model
// has the forces.
fn jacobi_integral(state: [F64]) -> F64 {
  [t, x, vx, y, vy, z, vz] = state else panic("a row has the time and six variables")
  (mu, mu_earth, distance) = (4902.800066, 398600.4418, 384400.0)
  rate = ((mu + mu_earth) / distance.powi(3)).sqrt()
  r = (x * x + y * y + z * z).sqrt()
  toward_earth = x * (rate * t).cos() + y * (rate * t).sin()
  to_earth = (r * r - 2.0 * distance * toward_earth + distance * distance).sqrt()
  moon = mu / r * (1.0 - 2.033e-4 * (1738.0 / r).powi(2) * (1.5 * (z / r).powi(2) - 0.5))
  earth = mu_earth * (1.0 / to_earth - toward_earth / (distance * distance))
  (vx * vx + vy * vy + vz * vz) / 2.0 - moon - earth - rate * (x * vy - y * vx)
}

test "the braking craft burns for as long as its fuel says, and ends on the ground" with scenarios {
  with_tool(() => {
    lines = run_command("fly - --no-routine", input: lunar_impact).stdout.lines()
    expect lines.filter_map(line => line.cut_text("  # ").1).join(", ")
      == "apoapsis, before ignition, after ignition, before cutoff, after cutoff, impact"

    flight = states(lunar_impact)
    burning = flight.filter(state => state[6] == 1.0)
    expect burning[0][0] == 3600.0 and burning[burning.size - 1][0].is_near(3678.0, 1e-11)
    last = flight[flight.size - 1]
    expect last[1].hypot(last[3]).is_near(1738.0, 1e-12) and last[5].is_near(985.0, 1e-12)
  })
}

test "Arenstorf's orbit comes back to its start" with scenarios {
  with_tool(() => {
    flight = states(arenstorf)
    for at in 1..=4 {
      expect flight[flight.size - 1][at].is_near(flight[0][at], 1e-9)
    }
  })
}

test "the tumbling lander keeps its energy, and has exact coefficients" with scenarios {
  with_tool(() => {
    for state in states(tumbling) {
      [_, p, q, r] = state else panic("a row has the time and three variables")
      expect (3.0 * p * p + 4.0 * q * q + 6.0 * r * r).is_near(1.03, 1e-14)
    }

    expect run_command("series - --exact", input: tumbling).stdout.contains("p[2] = 1/720\n")
  })
}

// Expects this exit code and this table. Its rows are given without their padding.
fn expect_table(options: Str, text: Str, exit_code: Int, lines: [Str]) {
  result = run_command("fly - --no-routine {options}", input: text)
  expect result.exit_code == exit_code and result.stderr.is_empty() == (exit_code == 0)
  expect result.stdout.lines()[2..].map(line => copy line) == lines.map(line => {
    (cells, note) = line.cut_text("  #")
    if line.starts_with("#") { return copy line }
    cells.words().map(cell => cell.pad_start(25)).join("") + (note.map(rest => "  #{rest}") else "")
  })
}

test "plain events are reported in order, and don't end a step" with scenarios {
  text = """
    x'' = 2
    x(0) = 3
    x'(0) = -4
    event level when x crosses 0
    event down when x falls to 0
    event low when x' rises to 0
    event top when x' falls to 0
    event home when x crosses 3
    until 4
    """

  with_tool(() => expect_table("", text, 0, [
    "0 3 -4",
    "1 0 -2  # level",
    "1 0 -2  # down",
    "2 -1 0  # low",
    "3 0 2  # level",
    "4 3 4  # home",
    "# Steps: 1.",
  ]))
}

test "a stop ends the flight, with its count of steps" with scenarios {
  text = """
    h'' = -2
    h(0) = 100
    h'(0) = 0
    event impact when h falls to 0 stop
    until 16
    """

  with_tool(() => expect_table("--every 4", text, 0, [
    "0 100 0",
    "4 84 -8",
    "8 36 -16",
    "10 0 -20  # impact",
    "# Steps: 1.",
  ]))
}

test "a variable that's set switches a force" with scenarios {
  text = """
    x'' = 2 * on
    on' = 0
    x(0) = 0
    x'(0) = 1
    on(0) = 0
    event ignition when t rises to 4 set on = 1
    event cutoff when x' rises to 5 set on = 0
    until 10
    """

  with_tool(() => expect_table("--every 2", text, 0, [
    "0 0 1 0",
    "2 2 1 0",
    "4 4 1 0  # before ignition",
    "4 4 1 1  # after ignition",
    "6 10 5 1  # before cutoff",
    "6 10 5 0  # after cutoff",
    "8 20 5 0",
    "10 30 5 0",
    "# Steps: 3.",
  ]))
}

test "events at one time happen in turn, and a jump isn't a crossing" with scenarios {
  text = """
    x' = 0
    y' = 0
    x(0) = 1
    y(0) = 3
    event swap when t rises to 1 set x = y, y = x
    event double when t rises to 1 set x = 2 * x
    event jumped when x crosses 2 stop
    until 2
    """

  with_tool(() => expect_table("", text, 0, [
    "0 1 3",
    "1 1 3  # before swap",
    "1 3 1  # after swap",
    "1 3 1  # before double",
    "1 6 1  # after double",
    "2 6 1",
    "# Steps: 2.",
  ]))
}

test "bounces at one time that leave a ball heading through its floor are refused" with scenarios {
  text = """
    a'' = -2
    b'' = -2
    a(0) = 1
    a'(0) = 0
    b(0) = 4
    b'(0) = -3
    event floor when a falls to 0 set a' = -a'
    event hit when b falls to a set a' = b', b' = a'
    until 5
    """

  with_tool(() => {
    expect_table(each("", "--until 1"), text, 1, [
      "0 1 0 4 -3",
      "1 0 -2 0 -5  # before floor",
      "1 0 2 0 -5  # after floor",
      "1 0 2 0 -5  # before hit",
      "1 0 -5 0 2  # after hit",
    ])
    expect run_command("fly -", input: text).stderr.contains("t = 1: event floor ")
  })
}

test "the same goes for a fixed step, and for one ball that heads through another" with scenarios {
  text = """
    a'' = 0
    b'' = 0
    a(0) = 1
    a'(0) = -1
    b(0) = 3
    b'(0) = -3
    event hit when b falls to a set a' = b', b' = a'
    event floor when a falls to 0 set a' = -a'
    until 2
    """

  with_tool(() => {
    expect_table("--step 2", text, 1, [
      "0 1 -1 3 -3",
      "1 0 -1 0 -3  # before hit",
      "1 0 -3 0 -1  # after hit",
      "1 0 -3 0 -1  # before floor",
      "1 0 3 0 -1  # after floor",
    ])
    expect run_command("fly - --step 2", input: text).stderr.contains("t = 1: event hit ")
  })
}

test "a ball bounces out of a square corner" with scenarios {
  text = """
    x'' = 0
    y'' = 0
    x(0) = 1
    x'(0) = -1
    y(0) = 2
    y'(0) = -2
    event wall when x falls to 0 set x' = -x'
    event floor when y falls to 0 set y' = -y'
    until 2
    """

  with_tool(() => expect_table("", text, 0, [
    "0 1 -1 2 -2",
    "1 0 -1 0 -2  # before wall",
    "1 0 1 0 -2  # after wall",
    "1 0 1 0 -2  # before floor",
    "1 0 1 0 2  # after floor",
    "2 1 1 2 2",
    "# Steps: 2.",
  ]))
}

test "events at one time that only slow A let it through B" with scenarios {
  text = """
    h'' = 0
    h(0) = 4
    h'(0) = -4
    event splash when h falls to 0 set h' = h' / 2
    event chute when t rises to 1 set h' = h' / 2
    until 3
    """

  with_tool(() => expect_table("", text, 0, [
    "0 4 -4",
    "1 0 -4  # before splash",
    "1 0 -2  # after splash",
    "1 0 -2  # before chute",
    "1 0 -1  # after chute",
    "3 -2 -1",
    "# Steps: 2.",
  ]))
}

test "a bounce starts on B, which isn't another crossing" with scenarios {
  text = """
    h'' = -2
    h(0) = 8
    h'(0) = 0
    event bounce when h crosses 4 set h' = -h' / 2
    until 4.5
    """

  with_tool(() => expect_table("", text, 0, [
    "0 8 0",
    "2 4 -4  # before bounce",
    "2 4 2  # after bounce",
    "4 4 -2  # before bounce",
    "4 4 1  # after bounce",
    "4.5 4.25 0",
    "# Steps: 3.",
  ]))
}

test "a backward flight reports events, and can't undo a set" with scenarios {
  text = """
    x'' = 2
    x(0) = 3
    x'(0) = 4
    event up when x rises to 0
    event down when x falls to 0
    event kick when t rises to -2 set x' = 0
    until -4
    """

  with_tool(() => expect_table("--every 10", text, 1, [
    "0 3 4",
    "-1 0 2  # up",
  ]))
  with_tool(() => {
    expect run_command("fly -", input: text).stderr
      == "taylor: the flight stops at t = -2: "
        + "event kick sets a value, which a backward flight can't undo\n"
  })
}

test "a fixed step ends at its multiples, and the last is cut short" with scenarios {
  with_tool(() => {
    expect_table("--step 4", "h'' = -2\nh(0) = 100\nh'(0) = 0\nuntil 9", 0, [
      "0 100 0",
      "4 84 -8",
      "8 36 -16",
      "9 19 -18",
      "# Steps: 3.",
    ])
    expect_table("--step 0.1", "x' = 0\nx(0) = 7\nuntil -0.35", 0, [
      "0 7",
      "-0.1 7",
      "-0.2 7",
      "-0.3 7",
      "-0.35 7",
      "# Steps: 4.",
    ])
    expect_table("--step 1 --until 0", fall, 0, ["0 9 0", "# Steps: 0."])
  })
}

test "a fixed step shows the error of a low order" with scenarios {
  text = "x' = x\nx(0) = 1\n"
  with_tool(() => {
    expect_table("--step 1/2 {each("--order 2", "--tolerance 0.5")}", "{text}until 1.5", 0, [
      "0 1",
      "0.5 1.625",
      "1 2.640625",
      "1.5 4.291015625",
      "# Steps: 3.",
    ])
    expect_table("--step 1 --order 2 --every 0.5", "{text}until 2", 0, [
      "0 1",
      "0.5 1.625",
      "1 2.5",
      "1.5 4.0625",
      "2 6.25",
      "# Steps: 2.",
    ])
  })
}

test "a set ends a fixed step early, and the next ends on schedule" with scenarios {
  text = """
    x'' = 2 * on
    on' = 0
    x(0) = 0
    x'(0) = 1
    on(0) = 0
    event mark when x rises to 1
    event ignition when t rises to 3 set on = 1
    event cutoff when t rises to 6 set on = 0
    until 8
    """

  with_tool(() => expect_table("--step 2", text, 0, [
    "0 0 1 0",
    "1 1 1 0  # mark",
    "2 2 1 0",
    "3 3 1 0  # before ignition",
    "3 3 1 1  # after ignition",
    "4 5 3 1",
    "6 15 7 1  # before cutoff",
    "6 15 7 0  # after cutoff",
    "8 29 7 0",
    "# Steps: 5.",
  ]))
}

test "fixed steps count from the start, until a stop" with scenarios {
  text = "h'' = -2\nh(1) = 100\nh'(1) = 0\nevent impact when h falls to 0 stop\nuntil 100"
  with_tool(() => expect_table("--step 4", text, 0, [
    "1 100 0",
    "5 84 -8",
    "9 36 -16",
    "11 0 -20  # impact",
    "# Steps: 3.",
  ]))
}

test "the lunar orbit ends within a metre after 120 steps at order 4" with scenarios {
  with_tool(() => {
    (fixed, chosen) = (states(lunar_orbit, "--step 60 --order 4"), states(lunar_orbit))
    expect fixed.map(state => state[0]) == List.filled_by(121, k => 60.0 * F64(k))
    gaps = [1, 3, 5].map(at => fixed[120][at] - chosen[chosen.size - 1][at])
    expect 1e-5 < gaps[0].hypot(gaps[1]).hypot(gaps[2]) < 1e-3
  })
}

test "--step leaves the routine alone, and is only for fly" with scenarios {
  with_tool(() => {
    expect run_command("fly fall --step 1").stdout.starts_with(run_command("routine fall").stdout)
    expect run_command("{each("routine", "series")} fall --step 1").exit_code == 2
  })
}

test "a step that floats can't take stops the flight" with scenarios {
  with_tool(() => {
    result = run_command("fly growth --until 1 --step 1e-20")
    expect result.exit_code == 1 and result.stderr.contains("t = 0.5: --step is too short")
  })
}

test "the routine has a sine's companion, and a repeated sine only once" with scenarios {
  expected = """
    # A Taylor series routine for the state [x, x'].
    # Series: 4. Convolutions for each coefficient: 2.
    from math import cos, exp, log, sin, sqrt


    def coefficients(t0, state, order):
        # Coefficient 0 of each series is its value at time t0.
        x = \{0: state[0]}  # line 1
        x_dot = \{0: state[1]}  # line 1
        u1 = \{0: sin(x[0])}  # line 1
        u2 = \{0: cos(x[0])}  # line 1
        for k in range(1, order + 1):
            x[k] = x_dot[k-1] / k
            x_dot[k] = -4 * u1[k-1] / k
            u1[k] = sum(j * x[j] * u2[k-j] for j in range(1, k + 1)) / k
            u2[k] = -sum(j * x[j] * u1[k-j] for j in range(1, k + 1)) / k
        return [x, x_dot]


    def step(t0, state, h, order):
        # Returns the state at time t0 + h.
        new_state = []
        for series in coefficients(t0, state, order):
            value = 0
            for k in range(order, -1, -1):
                value = value * h + series[k]
            new_state.append(value)
        return new_state
    """

  with_tool(() => {
    expect run_command("routine -", input: "x'' = -3 * sin(x) - sin(x)\nx(0) = 1\nx'(0) = 0\n")
      == CommandResult { stdout: "{expected}\n" }
  })
}

test "the exact mode refuses a rounded factor" with scenarios {
  with_tool(() => {
    expect run_command("series - --exact --order 2", input: "x' = pi * x\nx(0) = 1")
      == refusal("line 1: the exact mode meets a number that's irrational, or too long to keep")
  })
}

test "--until can turn a model's flight backward" with scenarios {
  text = "h'' = -2\nh(0) = 9\nh'(0) = 1\nuntil 3"
  with_tool(() => expect_table("--tolerance 1e-6 --until -2 --every 1", text, 0, [
    "0 9 1",
    "-1 7 3",
    "-2 3 5",
    "# Steps: 1.",
  ]))
}

test "fixed steps that are late for a stop fly on past the solution's end" with scenarios {
  text = "x' = x^2\nx(0) = 1\nevent full when x rises to 4329137631/268435456 stop\nuntil 3"
  with_tool(() => expect_table("--step 0.5 --order 2", text, 0, [
    "0 1",
    "0.5 1.75",
    "1 4.62109375",
    "1.25 16.127294417470694  # full",
    "# Steps: 3.",
  ]))
}

// Expects a flight to print these rows, and then to stop with this time and reason.
fn expect_stop(options: Str, text: Str, lines: [Str], message: Str) {
  expect_table(options, text, 1, lines)
  expect run_command("fly - {options}", input: text).stderr
    == "taylor: the flight stops at t = {message}\n"
}

test "a bounce that a fixed step's error has turned keeps its rows" with scenarios {
  text = "h'' = -2 - h'\nh(0) = 9\nh'(0) = 0\nevent bounce when h falls to 0 set h' = -h' / 2"
  lines = ["0 9 0", "3 0 3  # before bounce", "3 0 -1.5  # after bounce"]
  reason = "can't rebound, since the step's error has turned its speed, so shorten --step"
  with_tool(() => {
    expect_stop("--step 4 --order 2 --until 9", text, lines, "3: event bounce {reason}")
  })
}

test "a rebound that's too low for floats keeps its rows" with scenarios {
  text = "h'' = -2\nh(0) = 6\nh'(0) = 0\nevent bounce when h falls to 5 set h' = -1e-9 * h'"
  lines = ["0 6 0", "1 5 -2  # before bounce", "1 5 2e-9  # after bounce"]
  reason = "crowds together with others, until floating point can't separate them"
  with_tool(() => expect_stop("--every 10 --until 2", text, lines, "1: event bounce {reason}"))
}

test "an event whose new value is undefined gets no row" with scenarios {
  text = "x' = 1\nx(0) = 0\nevent reset when x rises to 2.5 set x = sqrt(1 - x)\nuntil 4"
  message = "2.5: event reset has a new value that's undefined: "
    + "line 3: a root, a logarithm or a power that isn't whole needs a positive number"
  with_tool(() => expect_stop("--every 1", text, ["0 0", "1 1", "2 2"], message))
}

test "a step that's too short for floats keeps the first row" with scenarios {
  message = "1: --step is too short for floating point to tell a step's ends apart"
  with_tool(() => expect_stop("--step 1e-20", "x' = x\nx(1) = 3\nuntil 2", ["1 3"], message))
}

test "only a chosen step's overflow comes with a hint at its cause" with scenarios {
  (text, reason) =
    ("x' = x^2\nx(0) = 1\nuntil 2", "line 1: a number is too large for floating point")
  with_tool(() => {
    expect run_command("fly -", input: text).stderr
      .ends_with(": {reason}, as happens near a singular point or at too high an order\n")
    expect run_command("fly - --step 0.1", input: text).stderr.ends_with(": {reason}\n")
  })
}
