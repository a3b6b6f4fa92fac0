// These tests run the real main on a simulated machine.
import server/scenarios { CommandResult, run_command }

const growth = "x' = x / 3\nx(0.5) = 1\n"

fn with_tool(scene: fn()) {
  scenarios.run(main, autostart: false, files: [("growth", growth)], scene)
}

fn refusal(message: Str) -> CommandResult {
  CommandResult { exit_code: 1, stderr: "taylor: {message}\n" }
}

test "series prints the coefficients, exactly or as floats" with scenarios {
  heading = "# Entry k is the coefficient of h^k, where h is the time since t ="
  with_tool(() => {
    expect run_command("series growth --exact --order 2")
      == CommandResult { stdout: "{heading} 1/2.\nx[0] = 1\nx[1] = 1/3\nx[2] = 1/18\n" }
    expect run_command("series - --order 1", input: "\u{feff}" + growth)
      == CommandResult { stdout: "{heading} 0.5.\nx[0] = 1\nx[1] = 0.3333333333333333\n" }
  })
}

test "a mistake in the model is reported with its line" with scenarios {
  with_tool(() => {
    expect run_command("series -", input: "x' = 2 x")
      == refusal("line 1, column 8: expected an operator or a new line")
    expect run_command("series -", input: "\nx' = 1")
      == refusal("line 2: x needs a start value, as in x(0) = 1")
    expect run_command("series -", input: "x(0) = 0\nx' = 1 / x")
      == refusal("line 2: a divisor is zero")
    expect run_command("series -", input: [255]) == refusal("the model isn't UTF-8 text")
  })
}

test "the exact mode refuses a rounded start" with scenarios {
  reason = "the exact mode meets a number that's irrational, or too long to keep"
  with_tool(() => {
    expect run_command("series - --exact", input: "x' = x\nx(0) = pi")
      == refusal("in the start values, {reason}")
  })
}

test "a missing file or a wrong option exits with 2" with scenarios {
  with_tool(() => {
    expect run_command("series x")
      == CommandResult { exit_code: 2, stderr: "taylor: \"x\": no such file or folder\n" }
    expect run_command("series growth --order=-1").exit_code == 2
    expect run_command("--help").stdout.contains("usage")
  })
}
