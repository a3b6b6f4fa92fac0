// A routine is a list of series, each made by one elementary operation on earlier ones. This module
// is the only way to build one, and it sees to the order and to sharing.
part proofs/routine

import ./constant { Constant }
import ./formula { Formula, Inputs }
import ./polynomial

// A series is known by its position in the routine. No series is a constant: those are kept inside
// `shift`, `scale`, `power` and Term, so a `product` can't be written with one.
pub type Operation =
  | variable(Size)
  | time
  | shift(Size, Constant)
  | scale(Size, Constant)
  | sum(Size, Size)
  | difference(Size, Size)
  | square(Size)
  | product(Size, Size)
  | quotient(Size, Size)
  | sqrt(Size)
  | power(Size, Constant)
  | sine(Size)  // Its companion, the cosine of the same series, comes right after it.
  | cosine(Size)
  | exponential(Size)
  | logarithm(Size)

// The value of an expression: a constant, or a constant times a series.
pub type Term = constant(Constant) | scaled(Constant, Size)

// A state variable, whose derivative is `rate`.
pub data Variable { name: Text, rate: Term }

pub type Routine {
  pub readonly variables: List<Variable>,  // These are also the first series.
  pub readonly operations: List<Operation>,
  pub readonly lines: List<Int>,        // The line of the model that first needed each series.
  pub readonly is_rounded: List<Bool>,  // Whether each series depends on a rounded constant.
  positions: Map<Operation, Size>,
}
  claim @variables.size <= @operations.size and @lines.size == @operations.size
  claim every variable in @variables { variable.rate.is_within(@operations.size) }

  // An operation's operands come before it, and its companion is beside it.
  claim every at, operation in @operations { operation.reads_only_below(at) }
  claim every at in 0..@operations.size { has_companion(@operations, at) }
  claim every at, operation in @operations {
    if at < @variables.size { operation == :variable(at) } else { operation is not :variable(_) }
  }

  // No operation appears twice, even with its operands the other way round.
  claim every at, operation in @operations { @positions.get(operation) == at }
  claim every operation, at in @positions { at < @operations.size and @operations[at] == operation }
  claim every operation in @operations { operation.is_in_standard_form() }

  claim @is_rounded.size == @operations.size
  claim every at, is_rounded in @is_rounded {
    is_rounded == formula_at(@operations, at).is_rounded()
  }

pub spec fn Term.is_within(self, size: Int) -> Bool {
  match self {
    :constant(_) => true
    :scaled(_, series) => series < size
  }
}

pub spec fn Operation.reads_only_below(self, limit: Int) -> Bool {
  match self {
    :variable(_) | :time => true
    :shift(a, _) | :scale(a, _) | :power(a, _) => a < limit
    :square(a) | :sqrt(a) | :sine(a) | :cosine(a) | :exponential(a) | :logarithm(a) => a < limit
    :sum(a, b) | :difference(a, b) | :product(a, b) | :quotient(a, b) => a < limit and b < limit
  }
}

pub spec fn has_companion(operations: [Operation], at: Int) -> Bool {
  match operations.get(at) {
    some(:sine(angle)) => operations.get(at + 1) == :cosine(angle)
    some(:cosine(angle)) => operations.get(at - 1) == :sine(angle)
    else => true
  }
}

spec fn Operation.is_in_standard_form(self) -> Bool {
  match self {
    :sum(a, b) => a <= b
    :product(a, b) => a < b
    else => true
  }
}

// Writes out the series at a position. Any formula will do for one that no routine could have.
pub spec fn formula_at(operations: [Operation], at: Int) -> Formula {
  decreases at

  if not (0 <= at < operations.size and operations[at].reads_only_below(at)) { return :time }
  match operations[at] {
    :variable(number) => :variable(number)
    :time => :time
    :shift(a, amount) => :shift(formula_at(operations, a), amount)
    :scale(a, factor) => :scale(formula_at(operations, a), factor)
    :sum(a, b) => :sum(formula_at(operations, a), formula_at(operations, b))
    :difference(a, b) => :difference(formula_at(operations, a), formula_at(operations, b))
    :square(a) => :square(formula_at(operations, a))
    :product(a, b) => :product(formula_at(operations, a), formula_at(operations, b))
    :quotient(a, b) => :quotient(formula_at(operations, a), formula_at(operations, b))
    :sqrt(a) => :sqrt(formula_at(operations, a))
    :power(a, exponent) => :power(formula_at(operations, a), exponent)
    :sine(a) => :sine(formula_at(operations, a))
    :cosine(a) => :cosine(formula_at(operations, a))
    :exponential(a) => :exponential(formula_at(operations, a))
    :logarithm(a) => :logarithm(formula_at(operations, a))
  }
}

// The formula that an operation on this routine's series would have.
pub spec fn Routine.written_out(self, operation: Operation) -> Formula {
  match operation {
    :variable(number) => :variable(number)
    :time => :time
    :shift(a, amount) => :shift(formula_at(@operations, a), amount)
    :scale(a, factor) => :scale(formula_at(@operations, a), factor)
    :sum(a, b) => :sum(formula_at(@operations, a), formula_at(@operations, b))
    :difference(a, b) => :difference(formula_at(@operations, a), formula_at(@operations, b))
    :square(a) => :square(formula_at(@operations, a))
    :product(a, b) => :product(formula_at(@operations, a), formula_at(@operations, b))
    :quotient(a, b) => :quotient(formula_at(@operations, a), formula_at(@operations, b))
    :sqrt(a) => :sqrt(formula_at(@operations, a))
    :power(a, exponent) => :power(formula_at(@operations, a), exponent)
    :sine(a) => :sine(formula_at(@operations, a))
    :cosine(a) => :cosine(formula_at(@operations, a))
    :exponential(a) => :exponential(formula_at(@operations, a))
    :logarithm(a) => :logarithm(formula_at(@operations, a))
  }
}

pub spec fn Routine.formula(self, term: Term) -> Formula {
  match term {
    :constant(value) => :number(value)
    :scaled(factor, series) => :scale(formula_at(@operations, series), factor)
  }
}

pub spec fn Routine.names(self) -> [Text] { @variables.map(variable => variable.name) }
pub spec fn Routine.rates(self) -> [Formula] { @variables.map(variable => @formula(variable.rate)) }

pub spec fn Routine.is_exact(self) -> Bool {
  @has_exact_operations(@operations.size) and @has_exact_rates(@variables.size)
}

// These two are about the first `count` operations or variables.
pub spec fn Routine.has_exact_operations(self, count: Int) -> Bool {
  every at, operation in @operations { at >= count or not operation.has_rounded_constant() }
}

pub spec fn Routine.has_exact_rates(self, count: Int) -> Bool {
  every at, variable in @variables { at >= count or variable.rate.has_exact_constant() }
}

pub spec fn Operation.has_rounded_constant(self) -> Bool {
  self is :shift(_, value) | :scale(_, value) | :power(_, value) and not value.is_exact()
}

pub spec fn Term.has_exact_constant(self) -> Bool {
  match self {
    :constant(value) | :scaled(value, _) => value.is_exact()
  }
}

pub spec fn Routine.is_polynomial(self) -> Bool {
  every operation in @operations {
    not operation.is_convolution() or operation is :square(_) | :product(_, _)
  }
}

pub spec fn Routine.keeps_formulas_of(self, before: Routine) -> Bool {
  @operations.size >= before.operations.size and every at in 0..before.operations.size {
    formula_at(@operations, at) == formula_at(before.operations, at)
  }
}

// Says whether each of the series' coefficients takes a sum over earlier ones, as a full
// multiplication's does.
pub fn Operation.is_convolution(self) -> Bool {
  match self {
    :variable(_) | :time | :shift(_, _) | :scale(_, _) | :sum(_, _) | :difference(_, _) => false
    :square(_) | :product(_, _) | :quotient(_, _) => true
    :sqrt(_) | :power(_, _) | :sine(_) | :cosine(_) | :exponential(_) | :logarithm(_) => true
  }
}

pub fn Routine.convolution_count(self) -> Int {
  @operations.count(operation => operation.is_convolution())
}

pub proof fn nothing_is_repeated(routine: Routine, first: Size, second: Size) {
  require first < routine.operations.size, second < routine.operations.size, first != second
  claim routine.operations[first] != routine.operations[second]
  claim if routine.operations[first] is :sum(a, b) { routine.operations[second] != :sum(b, a) }
  claim if routine.operations[first] is :product(a, b) {
    routine.operations[second] != :product(b, a)
  }
}

pub fn Operation.in_standard_form(self) -> Operation {
  match self {
    :sum(a, b) => :sum(min(a, b), max(a, b))
    :product(a, b) => if a == b { :square(a) } else { :product(min(a, b), max(a, b)) }
    else => self
  }
}

// Returns the same operation on other series.
fn Operation.renumbered(self, new_position: fn(Size) -> Size) -> Operation {
  match self {
    :variable(_) | :time => self
    :shift(a, amount) => :shift(new_position(a), amount)
    :scale(a, factor) => :scale(new_position(a), factor)
    :sum(a, b) => :sum(new_position(a), new_position(b))
    :difference(a, b) => :difference(new_position(a), new_position(b))
    :square(a) => :square(new_position(a))
    :product(a, b) => :product(new_position(a), new_position(b))
    :quotient(a, b) => :quotient(new_position(a), new_position(b))
    :sqrt(a) => :sqrt(new_position(a))
    :power(a, exponent) => :power(new_position(a), exponent)
    :sine(a) => :sine(new_position(a))
    :cosine(a) => :cosine(new_position(a))
    :exponential(a) => :exponential(new_position(a))
    :logarithm(a) => :logarithm(new_position(a))
  }
}

pub fn Operation.operands(self) -> List<Size> {
  match self {
    :variable(_) | :time => []
    :shift(a, _) | :scale(a, _) | :power(a, _) => [a]
    :square(a) | :sqrt(a) | :sine(a) | :cosine(a) | :exponential(a) | :logarithm(a) => [a]
    :sum(a, b) | :difference(a, b) | :product(a, b) | :quotient(a, b) => [a, b]
  }
}

// Returns the operand that has to stay away from 0: a divisor, or the argument of a root, a power
// or a logarithm.
pub fn Operation.nonzero_operand(self) -> Size? {
  match self {
    :variable(_) | :time | :shift(_, _) | :scale(_, _) | :sum(_, _) | :difference(_, _) => none
    :square(_) | :product(_, _) | :sine(_) | :cosine(_) | :exponential(_) => none
    :quotient(_, a) | :sqrt(a) | :power(a, _) | :logarithm(a) => a
  }
}

fn Operation.has_rounded_part(self, is_rounded: [Bool]) -> Bool {
  match self {
    :variable(_) | :time => false
    :shift(a, value) | :scale(a, value) | :power(a, value) => is_rounded[a] or value.exact is none
    :square(a) | :sqrt(a) | :sine(a) | :cosine(a) | :exponential(a) | :logarithm(a) => is_rounded[a]
    :sum(a, b) | :difference(a, b) | :product(a, b) | :quotient(a, b) =>
      is_rounded[a] or is_rounded[b]
  }
}

// Starts a routine whose variables, each given by its name and line, stand still.
pub fn Routine.new(declared: [(Text, Int)]) -> Routine {
  claim result.variables.size == declared.size and result.operations.size == declared.size
  claim every at, (name, _) in declared { result.variables[at].name == name }

  var positions = Map<Operation, Size>()
  for at in 0..declared.size {
    invariant every done in 0..at { positions.get(:variable(done)) == done }
    invariant every operation, done in positions { done < at and operation == :variable(done) }

    positions[:variable(at)] = at
  }

  Routine {
    variables: declared.map(((name, _)) => Variable {
      name,
      rate: :constant(Constant.from_int(0)),
    }),
    operations: List.filled_by(declared.size, at => Operation.variable(at)),
    lines: declared.map(((_, line)) => line),
    is_rounded: List.filled(declared.size, false),
    positions,
  }
}

pub fn Routine.set_rate(edit self, variable: Size, take rate: Term) {
  proved require rate.is_within(@operations.size)

  @variables[variable].rate = rate
}

// Says that nothing was added but this operation and its companion, and those only if they're new.
spec fn adds_only(before: [Operation], after: [Operation], operation: Operation) -> Bool {
  if before.has(operation) { return after == before }
  match operation {
    :sine(angle) | :cosine(angle) => after == before + [:sine(angle), :cosine(angle)]
    else => after == before + [operation]
  }
}

// Returns the series that this operation makes, which is an existing one if possible.
pub fn Routine.add(edit self, requested: Operation, line: Int) -> Size {
  proved require requested.reads_only_below(@operations.size) and requested is not :variable(_)
  claim result < @operations.size and @operations[result] == requested.in_standard_form()
  claim (old @operations).is_prefix_of(@operations) and @variables == old @variables
  claim if not requested.is_convolution() { @convolution_count() == (old self).convolution_count() }
  claim adds_only(old @operations, @operations, requested.in_standard_form())
  claim @keeps_formulas_of(old self)
  claim formula_at(@operations, result).stands_for(@written_out(requested)) by {
    standard_form_is_the_same(self, requested, result)
  }

  operation = requested.in_standard_form()
  if @positions.get(operation) is some(known) { return known }

  at = @operations.size
  is_rounded = operation.has_rounded_part(@is_rounded)
  spec before = @operations
  if operation is :sine(angle) | :cosine(angle) {
    @positions[:sine(angle)] = at
    @positions[:cosine(angle)] = at + 1
    @operations.extend([:sine(angle), :cosine(angle)])
    @lines.extend([line, line])
    @is_rounded.extend([is_rounded, is_rounded])
    proof formulas_stay(before, @operations, before.size)
    return if operation is :sine(_) { at } else { at + 1 }
  }

  @positions[operation] = at
  @operations.push(operation)
  @lines.push(line)
  @is_rounded.push(is_rounded)
  proof formulas_stay(before, @operations, before.size)
  at
}

// Some terms, and a routine that works them out.
pub data Excerpt { routine: Routine, terms: List<Term> }

// Says that the excerpt does the same arithmetic for these terms as the whole routine, and no more.
pub spec fn Excerpt.is_of(self, whole: Routine, terms: [Term]) -> Bool {
  @routine.variables.size == whole.variables.size
    and (every at, variable in whole.variables { @routine.variables[at].name == variable.name })
    and @routine.convolution_count() <= whole.convolution_count()
    and @terms.size == terms.size
    and every at, term in terms {
      @terms[at].is_within(@routine.operations.size)
        and @routine.formula(@terms[at]) == whole.formula(term)
    }
}

// Returns this routine without the series that neither a variable's rate nor a term depends on.
pub fn Routine.without_unused(self, terms: [Term] = []) -> Excerpt {
  claim result.is_of(self, terms)
  claim every at, variable in @variables {
    result.routine.formula(result.routine.variables[at].rate) == @formula(variable.rate)
  }

  var kept = @excerpt(@variables.map(variable => variable.rate) + terms)
  moved_terms = kept.terms.split_off(@variables.size)
  for at, rate in kept.terms { kept.routine.set_rate(at, rate) }
  Excerpt { routine: kept.routine, terms: moved_terms }
}

// Keeps only the series that the terms depend on. The variables stand still.
pub fn Routine.excerpt(self, terms: [Term]) -> Excerpt {
  claim result.is_of(self, terms)

  var kept = Routine(List.filled_by(@variables.size, at => (@variables[at].name, @lines[at])))
  var moved = Map<Size, Size>()
  is_used = @used_series(terms)
  spec var origins = range_list(0, @variables.size)
  proof variables_are_copies(self, kept)
  for at, operation in @operations {
    invariant kept.variables.size == @variables.size
    invariant every index, variable in @variables { kept.variables[index].name == variable.name }
    invariant is_part_of(kept.operations, @operations, origins)
    invariant has_reached(self, origins, at) and leads_back(moved, origins)
    invariant every index in 0..@variables.size { origins[index] == index }

    if operation is :variable(_) {
      moved[at] = at
    } else if is_used[at] {
      renumbered = operation.renumbered(operand => moved[operand])
      prove is_copy(renumbered, operation, origins)
      spec before = kept
      position = kept.add(renumbered, @lines[at])
      proof copy_is_added(self, before, kept, origins, at, renumbered, position)
      spec origins = origins_after(origins, kept.operations.size, at, operation)
      moved[at] = position
    }
  }

  proof part_has_no_more_convolutions(kept.operations, @operations, origins)
  proof part_has_same_formulas(kept.operations, @operations, origins)
  moved_terms = terms.map(term => match term {
    :constant(value) => Term.constant(value)
    :scaled(factor, series) => Term.scaled(factor, moved[series])
  })

  Excerpt { routine: kept, terms: moved_terms }
}

fn Routine.used_series(self, terms: [Term]) -> List<Bool> {
  var is_used = List.filled(@operations.size, false)
  for term in terms {
    if term is :scaled(_, series) { is_used[series] = true }
  }

  for at, operation in reverse @operations {
    if not is_used[at] { continue }
    for operand in operation.operands() { is_used[operand] = true }
  }

  is_used
}
