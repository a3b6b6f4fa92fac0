// Writes an expression with all of its parentheses.
fn spelled(expression: Expression) -> Text {
  match expression {
    :number(value) => if value.exact is some(exact) { "{exact}" } else { "rounded" }
    :name(name) => name
    :negation(inner) => "(negate {spelled(inner)})"
    :call(function, inner) => "({function.name} {spelled(inner)})"
    :chain(first, links) => {
      var text = spelled(first)
      for link in links {
        text = "({text} {link.operator.name} {spelled(link.operand)})"
      }

      text
    }
  }
}

fn reading(expression: Str) -> Text {
  statements = parse("a = {expression}")
  :definition(_, value) = statements[0].meaning else panic("that was a definition")
  spelled(value)
}

fn complaint(text: Str) -> Text {
  _ = parse(text) catch e { return "{e.line}:{e.column}: {e.message}" }
  "none"
}

test reading {
  "a - b - c"               => "((a subtract b) subtract c)"
  "a + b / c * d"           => "(a add ((b divide c) multiply d))"
  "-x^2"                    => "(negate (x raise 2))"
  "a^b^-c"                  => "(a raise (b raise (negate c)))"
  "+sqrt(x'' * (y + 1))"    => "(sqrt (x'' multiply (y add 1)))"
  "a +  # why\n b\n  - c"   => "((a add b) subtract c)"
  "0.1"                     => "1/10"
  ".5"                      => "1/2"
  "12.5e-3"                 => "1/80"
  "2.E+3"                   => "2000"
  "1e-99999999999999999999" => "rounded"
}

fn number_in(text: Str) -> Constant {
  :number(value) = parse_expression(text) else panic("that was a number")
  value
}

test "a decimal that's too long to keep is rounded, and not refused" {
  third = number_in("0." + "3".repeat(20_000))
  expect third.exact is none and third.to_float() == 1.0 / 3.0
}

type Thousands = Int where 0 <= it <= 30

test "a decimal has its value, however many digits spell it" (
  whole: u16,
  exponent: i8,
  thousands: Thousands,
) {
  (count, plain) = (1000 * thousands, number_in("{whole}e{exponent}"))
  zeros = "0".repeat(count)
  expect number_in("{whole}.{zeros}e{exponent}") == plain
  expect number_in("{whole}{zeros}e{Int(exponent) - count}") == plain
  expect number_in("0.{zeros}{whole}e{Int(exponent) + count + "{whole}".size}") == plain
}

test "each kind of statement is read, with its line" {
  one = Expression.number(Constant.from_int(1))
  expect parse("# A model\nk = 1\r\n\nx'' = k\nx'(1) = 1\nuntil 1\nuntil_then = 1") == [
    Statement { line: 2, meaning: :definition("k", one) },
    Statement { line: 4, meaning: :equation("x", 2, :name("k")) },
    Statement { line: 5, meaning: :start("x'", one, one) },
    Statement { line: 6, meaning: :until(one) },
    Statement { line: 7, meaning: :definition("until_then", one) },
  ]
}

test "an event has a condition, and may have an action" {
  (a, b) = (Expression.name("a"), Expression.name("b'"))
  difference = Expression.chain(a, [Link { operator: :subtract, operand: b }])
  text = "event e when a rises to b'\nevent f when a falls to b' stop\n"
    + "event g when a crosses b' set a = b',\n  b' = a"
  swap: List<Assignment> = [Assignment { name: "a", value: b }, Assignment { name: "b'", value: a }]
  expect parse(text) == [
    Statement { line: 1, meaning: :event("e", difference, :rises, :report) },
    Statement { line: 2, meaning: :event("f", difference, :falls, :stop) },
    Statement { line: 3, meaning: :event("g", difference, :crosses, :set(swap)) },
  ]
}

test "an event's words stay free as names" {
  word = each("event", "when", "rises", "falls", "to", "crosses", "stop", "set")
  next = each("{word} = 1", "{word}' = 1", "{word}(0) = 1")
  action = each("", "stop", "set {word} = {word}")
  statements = parse("event {word} when {word} rises to {word} {action}\n{next}")
  expect statements.size == 2 and statements[1].meaning == parse(next)[0].meaning
  expect statements[0].meaning is :event(name, _, :rises, _) and name == word
}

test "a malformed event is refused" {
  expect complaint("event e x crosses 1") == "1:9: expected \"when\""
  expect complaint("event e when x rises 1") == "1:22: expected \"to\""
  expect complaint("event e when x = 1")
    == "1:16: expected \"rises to\", \"falls to\" or \"crosses\""
  expect complaint("event e when x crosses 1 halt")
    == "1:26: expected an operator, \"stop\", \"set\" or a new line"
  expect complaint("event e when x crosses 1 set x = 1,") == "1:36: expected a variable to set"
  expect complaint("event e when x crosses 1 stop set x = 1").starts_with("1:31: expected")
}

test complaint {
  "a = 2 x"        => "1:7: expected an operator or a new line"
  "a = 1\n= 2"     => "2:1: expected a name"
  "a = 1 *"        => "1:8: expected a number, a name or \"(\""
  "a = tan(1)"     => "1:5: tan isn't one of the functions, which are sqrt, sin, cos, exp, ln"
  "a = ."          => "1:5: expected a digit"
  "a = 1e+"        => "1:8: expected the exponent's digits"
  "a = 1e99999999" => "1:5: this number is too large"
}

test "an unclosed parenthesis and endless nesting are refused" {
  expect complaint("a = (1").starts_with("1:7: expected")
  expect complaint("a = " + each("(", "-", "2^", "sin(").repeat(5000)).contains("nested too deeply")
}
