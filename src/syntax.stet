// Reads the text of a model into statements. README.md describes the notation.
import big
import scan
import system
import ./constant { Constant, Undefined }

pub type Operator = add | subtract | multiply | divide | raise
pub type Function = sqrt | sin | cos | exp | ln

pub type Expression =
  | number(Constant)
  | name(Text)  // A derivative's name includes its primes.
  | negation(Expression)
  | call(Function, Expression)
  | chain(Expression, List<Link>)  // This is a list so that a long sum isn't a deep tree.

// One step of a chain, which is worked out from left to right.
pub data Link { operator: Operator, operand: Expression }

pub type Meaning =
  | definition(name: Text, value: Expression)
  | equation(name: Text, order: Size, value: Expression)
  | start(name: Text, time: Expression, value: Expression)
  | until(time: Expression)
  | event(name: Text, difference: Expression, direction: Direction, action: Action)

// How an event's difference, A - B, has to reach 0 as time increases.
pub type Direction = rises | falls | crosses

pub type Action = report | stop | set(List<Assignment>)
pub data Assignment { name: Text, value: Expression }

pub data Statement { line: Int, meaning: Meaning }

// Returns the name of a variable's derivative.
pub fn primed(name: Str, primes: Size) -> Text {
  claim result == name + repeated_byte('\'', primes)

  name + "'".repeat(primes)
}

const digits = ascii_set("0123456789")
const name_bytes = ascii_set_where(byte => byte.is_letter() or byte.is_digit() or byte == '_')

pub fn parse(text: Str) -> List<Statement> {
  lines = scan.LineIndex.new(text)
  var input = scan.new(text, scan.Comments { line: "#" }), statements = List<Statement>()
  while input.skip_to_token() is not none {
    if not starts_line(input) { fail input.error("expected an operator or a new line") }
    line = lines.line_at(input.offset())
    meaning = parse_statement(edit input) catch TooDeep(_) { fail too_deep(input) }
    statements.push(Statement { line, meaning })
  }

  statements
}

pub fn parse_expression(text: Str) -> Expression {
  var input = scan.new(text)
  expression = parse_sum(edit input) catch TooDeep(_) { fail too_deep(input) }
  input.expect_end()
  expression
}

fn too_deep(input: scan.Scanner) -> scan.ParseError {
  input.error("this is nested too deeply, so give a part of it a name")
}

fn starts_line(input: scan.Scanner) -> Bool {
  (before, after) = input.text_since(0).cut_last('\n')
  (after else before).is_blank()
}

fn parse_statement(edit input: scan.Scanner) -> Meaning {
  if input.eat_keyword("until", name_bytes) { return :until(parse_sum(edit input)) }

  name = parse_name(edit input) else fail input.error("expected a name")
  if name == "event" and is_at_name(edit input) { return parse_event(edit input) }
  if input.eat_token("(") {
    time = parse_enclosed(edit input)
    input.expect_token("=")
    return :start(name, time, parse_sum(edit input))
  }

  input.expect_token("=")
  value = parse_sum(edit input)
  order = name.count("'")
  if order == 0 { :definition(name, value) } else { :equation(name.cut('\'').0, order, value) }
}

// An event's words only count where no name could stand, so they stay free as names.
fn parse_event(edit input: scan.Scanner) -> Meaning {
  name = copy input.eat_word(name_bytes)
  expect_keyword(edit input, "when")
  left = parse_sum(edit input)
  direction = parse_direction(edit input)
  difference = chain(left, [Link { operator: :subtract, operand: parse_sum(edit input) }])
  :event(name, difference, direction, parse_action(edit input))
}

fn parse_direction(edit input: scan.Scanner) -> Direction {
  for direction in Direction.all {
    if not input.eat_keyword(direction.name, name_bytes) { continue }
    if direction is not :crosses { expect_keyword(edit input, "to") }
    return direction
  }

  fail input.error("expected \"rises to\", \"falls to\" or \"crosses\"")
}

fn parse_action(edit input: scan.Scanner) -> Action {
  // On a new line, either word would be a name that starts the next statement.
  if input.skip_to_token() is none or starts_line(input) { return :report }
  if input.eat_keyword("stop", name_bytes) { return :stop }
  if not input.eat_keyword("set", name_bytes) {
    fail input.error("expected an operator, \"stop\", \"set\" or a new line")
  }

  var assignments = List<Assignment>()
  loop {
    name = parse_name(edit input) else fail input.error("expected a variable to set")
    input.expect_token("=")
    assignments.push(Assignment { name, value: parse_sum(edit input) })
    if not input.eat_token(",") { return :set(assignments) }
  }
}

fn expect_keyword(edit input: scan.Scanner, keyword: Str) {
  if not input.eat_keyword(keyword, name_bytes) { fail input.error("expected \"{keyword}\"") }
}

fn is_at_name(edit input: scan.Scanner) -> Bool {
  input.skip_to_token() is some(first) and (first.is_letter() or first == '_')
}

fn parse_name(edit input: scan.Scanner) -> Text? {
  if not is_at_name(edit input) { return none }

  start = input.offset()
  input.skip_while(name_bytes)
  input.skip_while("'")
  copy input.text_since(start)
}

fn chain(take first: Expression, take links: List<Link>) -> Expression {
  if links.is_empty() { first } else { :chain(first, links) }
}

fn parse_sum(edit input: scan.Scanner) -> Expression {
  first = parse_product(edit input)
  var links = List<Link>()
  while eat_operator(edit input, [("+", :add), ("-", :subtract)]) is some(operator) {
    links.push(Link { operator, operand: parse_product(edit input) })
  }

  chain(first, links)
}

fn parse_product(edit input: scan.Scanner) -> Expression {
  first = parse_factor(edit input)
  var links = List<Link>()
  while eat_operator(edit input, [("*", :multiply), ("/", :divide)]) is some(operator) {
    links.push(Link { operator, operand: parse_factor(edit input) })
  }

  chain(first, links)
}

fn eat_operator(edit input: scan.Scanner, choices: [(Str, Operator)]) -> Operator? {
  for (symbol, operator) in choices {
    if input.eat_token(symbol) { return operator }
  }

  none
}

// As in print, -x^2 is -(x^2), and a^b^c is a^(b^c).
fn parse_factor(edit input: scan.Scanner) -> Expression {
  max_depth 1000  // Every kind of nesting passes through here, and the stack has to hold it.

  if input.eat_token("-") { return :negation(parse_factor(edit input)) }
  if input.eat_token("+") { return parse_factor(edit input) }

  base = parse_operand(edit input)
  if not input.eat_token("^") { return base }
  :chain(base, [Link { operator: :raise, operand: parse_factor(edit input) }])
}

fn parse_operand(edit input: scan.Scanner) -> Expression {
  if input.eat_token("(") { return parse_enclosed(edit input) }
  if input.skip_to_token() is some('0'..='9' | '.') { return :number(parse_number(edit input)) }

  start = input.offset()
  name = parse_name(edit input) else fail input.error("expected a number, a name or \"(\"")
  if not input.eat_token("(") { return :name(name) }

  function = Function.from_name(name) else {
    known = Function.all.map(each => each.name).join(", ")
    fail input.error_at(start, "{name} isn't one of the functions, which are {known}")
  }

  :call(function, parse_enclosed(edit input))
}

// Parses what follows an opening parenthesis.
fn parse_enclosed(edit input: scan.Scanner) -> Expression {
  inner = parse_sum(edit input)
  input.expect_token(")")
  inner
}

// A decimal stands for its exact value, so 0.1 is one tenth.
fn parse_number(edit input: scan.Scanner) -> Constant {
  start = input.offset()
  whole = copy input.eat_while(digits)
  decimals = if input.eat(".") { copy input.eat_while(digits) } else { "" }
  mantissa = parse_whole(whole + decimals) else fail input.error_at(start, "expected a digit")

  var exponent = big.Integer.from_int(0)
  if input.eat("e") or input.eat("E") {
    exponent_start = input.offset()
    _ = input.eat("+") or input.eat("-")
    input.skip_while(digits)
    exponent = parse_whole(input.text_since(exponent_start))
      else fail input.error("expected the exponent's digits")
  }

  Constant.from_decimal(mantissa, exponent.sub_int(decimals.size)) catch Undefined(reason) {
    fail input.error_at(start, reason.message)
  }
}

fn parse_whole(text: Str) -> big.Integer? { big.Integer.parse_decimal(text, system.no_limit) }
