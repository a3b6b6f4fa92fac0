fn whole(number: Int) -> Constant { Constant.from_int(number) }

// Counts the convolutions in a model whose last rate is `rate`.
fn convolutions(rate: Str) -> Int {
  text = "k = 2^3 / sin(1)\nx' = y\ny' = {rate}\nx(0) = 1\ny(0) = 1"
  read(text).routine.convolution_count()
}

fn complaint(text: Str) -> Text {
  _ = read(text) catch Mistake(e) {
    return if e.line is some(line) { "{line}: {e.message}" } else { e.message }
  }

  "none"
}

test "an equation of higher order becomes several of the first" {
  model = read("k = 4\nx'' = -k * x'\nx'(k) = 2\nx(4) = k - 1\nuntil 2 * k")
  expect model.routine.variables == [
    routine.Variable { name: "x", rate: :scaled(whole(1), 1) },
    routine.Variable { name: "x'", rate: :scaled(whole(-4), 1) },
  ]
  expect model.routine.operations == [:variable(0), :variable(1)]
  expect model.start == [whole(3), whole(2)]
  expect model.start_time == whole(4) and model.end_time == whole(8)
}

test convolutions {
  "k * x * sqrt(k + pi) - (x + y) / k^2" => 0
  "(x - x + 2) * y + x^0 * y + x^1"      => 0
  "0 * sin(x * y)"                       => 0
  "2*x*y + y*k*x - (-x)*(y/3)"           => 1
  "(x - y)^2 + (y - x) * (y - x)"        => 1
  "2^x + x^y + ln(x)"                    => 4
  "x^2 + x^3 + x^4"                      => 3
  "sin(x + y) + cos(y + x)"              => 2
  "sqrt(x) + x^0.5 + x^(1/2)"            => 1
}

test "equal constants share their work, however they're written" {
  expect convolutions("exp(x/2) + exp(0.50 * x) + exp(x * (1/6 + 1/3)) + exp(sqrt(1/4) * x)") == 1
  expect convolutions("ln(x + 3) + ln(x - (-6/2)) + ln(x + 9^0.5)") == 1
}

test "gravity's distance is worked out once, though it's written three times" {
  var text = ""
  for axis in ["x", "y", "z"] {
    text += "{axis}'' = -4902.8 * {axis} * (x^2 + y^2 + z^2)^-1.5\n{axis}(0) = 1\n{axis}'(0) = 0\n"
  }

  // There are three squares, a power and three products.
  expect read(text).routine.convolution_count() == 7
}

test complaint {
  ""                             => "there's no equation, such as x' = -x"
  "x' = 1\nx'' = 2"              => "2: x already has an equation"
  "x' = 1\nx = 2"                => "2: x is already defined"
  "t' = 1"                       => "1: t is built in, so choose another name"
  "x' = 1\nsin = 2"              => "2: sin is built in, so choose another name"
  "x' = 1 / (2 - 2)"             => "1: this divides by zero"
  "x' = sqrt(-1)"                => "1: this isn't a real number"
  "x' = (-2)^x"                  => "1: this isn't a real number"
  "x'' = 1\nx(0) = 1"            => "1: x' needs a start value, as in x'(0) = 1"
  "x' = 1\nx'(0) = 1"            => "2: no equation needs a start value for x'"
  "x' = 1\nx(0) = t"             => "2: this has to be a constant"
  "x' = 1\nx(0) = 1\nx(0) = 1"   => "3: x already has a start value"
  "x'' = 1\nx(0) = 1\nx'(1) = 1" => "3: every start value has to be for the same time"
  "x' = 1\nuntil 1\nuntil 2"     => "3: there's already an `until`"
}

test "nothing can be defined in a circle" {
  expect complaint("a = b\nb = a\nx' = a")
    == "1: b isn't a variable, and isn't defined above this line"
  expect complaint("x' = x'") == "1: x' isn't a variable, and isn't defined above this line"
}

fn event_complaint(rest: Str) -> Text {
  complaint("g = 2\nh'' = -g\nh(0) = 1\nh'(0) = 0\nevent e when h crosses {rest}")
}

test event_complaint {
  "0 set h = g, h' = t"         => "none"
  "0\nevent e when t crosses 1" => "6: there's already an event called e"
  "0 set g = 1"                 => "5: g isn't a variable, so it can't be set"
  "0 set t = 1"                 => "5: t isn't a variable, so it can't be set"
  "0 set h'' = 1"               => "5: h'' isn't a variable, so it can't be set"
  "0 set h' = 1, h = 1, h' = 1" => "5: this event sets h' twice"
  "0 set h = 1 / 0"             => "5: this divides by zero"
  "k\nk = 1"                    => "5: k isn't a variable, and isn't defined above this line"
}

test "events leave the equations' routine as it is, wherever they're written" {
  start = "x(0) = 1\ny(0) = 1"
  equations = "x' = sin(x) * exp(y)\ny' = exp(y) - sin(x)\n{start}"
  with_event = read("event e when exp(y) crosses ln(x) set x = sqrt(y)\n{equations}")
  expect with_event.routine == read("\n{equations}").routine
}

test "a condition shares its work with the equations, and a new value adds none to them" {
  text = "x' = sqrt(x^2 + 1)\nx(0) = 1\nevent e when 3 * sqrt(1 + x*x) crosses 5 set x = exp(x)"
  expect read(text).events?.with_equations.routine.convolution_count() == 2
}
