fn new_builder() -> Builder { Builder { routine: Routine([("x", 1), ("y", 2)]), line: 3 } }
fn number(value: Int) -> Term { :constant(Constant.from_int(value)) }
fn times_x(factor: Int) -> Term { :scaled(Constant.from_int(factor), 0) }
fn times_y(factor: Int) -> Term { :scaled(Constant.from_int(factor), 1) }
fn times_series(factor: Int, series: Size) -> Term { :scaled(Constant.from_int(factor), series) }
fn Builder.added(self) -> List<Operation> { copy @routine.operations[2..] }

test "a product or quotient with a constant adds no operation" {
  var builder = new_builder()
  expect builder.combine(number(3), :multiply, times_x(2)) == times_x(6)
  expect builder.combine(times_x(2), :multiply, number(3)) == times_x(6)
  expect builder.combine(times_x(6), :divide, number(3)) == times_x(2)
  expect builder.added().is_empty()
}

test "what cancels is a constant" {
  var builder = new_builder()
  expect builder.combine(times_x(2), :subtract, times_x(2)) == number(0)
  expect builder.combine(number(0), :multiply, times_x(2)) == number(0)
  expect builder.combine(times_x(2), :raise, number(0)) == number(1)
  expect builder.added().is_empty()
}

test "products that differ by a factor share one series" {
  var builder = new_builder()
  expect builder.combine(times_x(2), :multiply, times_y(3)) == times_series(6, 2)
  expect builder.combine(times_y(-1), :multiply, times_x(5)) == times_series(-5, 2)
  expect builder.added() == [:product(0, 1)]
}

test "opposite sums share one series" {
  var builder = new_builder()
  expect builder.combine(times_x(1), :subtract, times_y(1)) == times_series(1, 2)
  expect builder.combine(times_y(1), :subtract, times_x(1)) == times_series(-1, 2)
  expect builder.combine(times_x(1), :subtract, number(4)) == times_series(1, 3)
  expect builder.combine(number(4), :subtract, times_x(1)) == times_series(-1, 3)
  expect builder.added() == [:difference(0, 1), :shift(0, Constant.from_int(-4))]
}

test "whole powers are made of shared squares and products" {
  var builder = new_builder()
  expect builder.combine(times_x(2), :raise, number(5)) == times_series(32, 4)
  expect builder.combine(times_x(1), :raise, number(4)) == times_series(1, 3)
  expect builder.added() == [:square(0), :square(2), :product(0, 3)]
}

test "other powers have their own recurrences" {
  var builder = new_builder()
  expect builder.combine(times_x(1), :raise, :constant(one_half())) == times_series(1, 2)
  expect builder.call(:sqrt, times_x(1)) == times_series(1, 2)
  expect builder.combine(number(7), :divide, times_x(1)) == times_series(7, 3)
  expect builder.combine(times_x(1), :raise, number(-1)) == times_series(1, 3)
  expect builder.added() == [:sqrt(0), :power(0, Constant.from_int(-1))]
}

test "a high power doesn't carry a factor that no float can hold" {
  var builder = new_builder()
  expect builder.combine(times_x(1738), :raise, number(200)) is :scaled(factor, _)
    and factor.is_within_bits(2 * max_carried_bits)
}

test "a division by zero is refused" {
  var builder = new_builder()
  expect builder.combine(times_x(1), :divide, number(0)) fails Undefined.division_by_zero
}
