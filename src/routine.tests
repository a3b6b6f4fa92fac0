fn with_x_and_y() -> Routine { Routine([("x", 1), ("y", 2)]) }

test "repeated work is shared, whichever way round it's asked for" {
  var routine = with_x_and_y()
  expect routine.add(:product(1, 0), 3) == 2
  expect routine.add(:product(0, 1), 4) == 2
  expect routine.add(:sum(2, 0), 4) == 3
  expect routine.add(:sum(0, 2), 5) == 3
  expect routine.add(:product(3, 3), 5) == 4
  expect routine.operations[2..] == [:product(0, 1), :sum(0, 2), :square(3)]
  expect routine.lines == [1, 2, 3, 4, 5]
}

test "a quotient isn't shared with its reciprocal" {
  var routine = with_x_and_y()
  expect routine.add(:quotient(0, 1), 3) == 2
  expect routine.add(:quotient(1, 0), 3) == 3
}

test "a cosine brings its companion, which a later sine shares" {
  var routine = with_x_and_y()
  expect routine.add(:cosine(1), 3) == 3
  expect routine.add(:sine(1), 4) == 2
  expect routine.operations[2..] == [:sine(1), :cosine(1)]
}

test "unused series are dropped, but a needed companion stays" {
  two = Constant.from_int(2)
  var routine = with_x_and_y()
  _ = routine.add(:sqrt(0), 3)
  _ = routine.add(:sine(0), 3)
  angle = routine.add(:sum(0, 1), 4)
  routine.set_rate(0, :scaled(two, routine.add(:cosine(angle), 5)))
  routine.set_rate(1, :constant(two))

  kept = routine.without_unused().routine
  expect kept.operations[2..] == [:sum(0, 1), :sine(2), :cosine(2)]
  expect kept.lines == [1, 2, 4, 5, 5]
  expect kept.variables.map(variable => variable.rate) == [:scaled(two, 4), :constant(two)]
}

test "a term keeps its series, beside the rates or without them" {
  two = Constant.from_int(2)
  var routine = with_x_and_y()
  _ = routine.add(:sqrt(0), 3)
  routine.set_rate(0, :scaled(two, routine.add(:product(0, 1), 4)))
  terms = [Term.scaled(two, routine.add(:logarithm(1), 5)), Term.constant(two)]

  beside = routine.without_unused(terms)
  expect beside.routine.operations[2..] == [:product(0, 1), :logarithm(1)]
  expect beside.routine.variables[0].rate == :scaled(two, 2)
  expect beside.terms == [:scaled(two, 3), :constant(two)]

  alone = routine.excerpt(terms)
  expect alone.routine.operations[2..] == [:logarithm(1)]
  expect alone.terms == [:scaled(two, 2), :constant(two)]
}
