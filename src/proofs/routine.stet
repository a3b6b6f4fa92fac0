// `excerpt` copies some of a routine's operations, in order. `origins` has the position that
// each copy came from.
part of routine

spec fn is_copy(copied: Operation, original: Operation, origins: [Int]) -> Bool {
  match (copied, original) {
    (:variable(a), :variable(b)) => a == b
    (:time, :time) => true
    (:shift(a, c), :shift(b, d)) | (:scale(a, c), :scale(b, d)) | (:power(a, c), :power(b, d)) => {
      origins.get(a) == Int(b) and c == d
    }
    (:square(a), :square(b))
      | (:sqrt(a), :sqrt(b))
      | (:sine(a), :sine(b))
      | (:cosine(a), :cosine(b))
      | (:exponential(a), :exponential(b))
      | (:logarithm(a), :logarithm(b)) => origins.get(a) == Int(b)
    (:sum(a, c), :sum(b, d))
        | (:difference(a, c), :difference(b, d))
        | (:product(a, c), :product(b, d))
        | (:quotient(a, c), :quotient(b, d)) => {
      origins.get(a) == Int(b) and origins.get(c) == Int(d)
    }
    else => false
  }
}

spec fn is_part_of(kept: [Operation], all: [Operation], origins: [Int]) -> Bool {
  origins.size == kept.size
    and (every at, origin in origins {
      0 <= origin < all.size and is_copy(kept[at], all[origin], origins)
    })
    and every later in 0..origins.size {
      every at in 0..later { origins[at] < origins[later] }
    }
}

// Says that nothing from `at` on has been copied yet, but for a variable or a sine's companion.
spec fn has_reached(routine: Routine, origins: [Int], at: Int) -> Bool {
  origins.size >= routine.variables.size and every origin in origins {
    origin < max(at, routine.variables.size)
      or (origin == at and routine.operations.get(at) is some(:cosine(_)))
  }
}

spec fn leads_back(moved: Map<Size, Size>, origins: [Int]) -> Bool {
  every origin, position in moved { position < origins.size and origins[position] == origin }
}

spec fn origins_after(origins: [Int], size: Int, at: Int, operation: Operation) -> [Int] {
  if size == origins.size { return origins }
  match operation {
    :sine(_) => origins + [at, at + 1]
    :cosine(_) => origins + [at - 1, at]
    else => origins + [at]
  }
}

proof fn variables_are_copies(routine: Routine, kept: Routine) {
  require kept.variables.size == routine.variables.size, kept.operations.size == kept.variables.size
  claim is_part_of(kept.operations, routine.operations, range_list(0, routine.variables.size))
}

proof fn copy_is_added(
  routine: Routine,
  before: Routine,
  after: Routine,
  origins: [Int],
  at: Size,
  copied: Operation,
  position: Size,
) {
  require routine.variables.size <= at < routine.operations.size

  spec operation = routine.operations[at]
  spec grown = origins_after(origins, after.operations.size, at, operation)

  require is_part_of(before.operations, routine.operations, origins)
  require has_reached(routine, origins, at), is_copy(copied, operation, origins)
  require adds_only(before.operations, after.operations, copied.in_standard_form())
  require position < after.operations.size, after.operations[position] == copied.in_standard_form()

  claim is_part_of(after.operations, routine.operations, grown)
  claim has_reached(routine, grown, at + 1) and grown[position] == at
  claim origins.is_prefix_of(grown)

  prove copied.in_standard_form() == copied
  prove every index, each in before.operations {
    if each == copied { origins[index] == at }
  }

  if not before.operations.has(copied) {
    prove has_companion(routine.operations, at)
    prove every index, origin in origins {
      origin < if operation is :cosine(_) { at - 1 } else { at }
    }

    prove every index, origin in origins {
      is_copy(before.operations[index], routine.operations[origin], grown)
    }
  }
}

proof fn part_has_no_more_convolutions(kept: [Operation], all: [Operation], origins: [Int]) {
  require is_part_of(kept, all, origins)
  claim kept.count(each => each.is_convolution()) <= all.count(each => each.is_convolution())

  start_has_no_more_convolutions(kept, all, origins, kept.size, all.size)
}

proof fn start_has_no_more_convolutions(
  kept: [Operation],
  all: [Operation],
  origins: [Int],
  count: Int,
  limit: Int,
) {
  require is_part_of(kept, all, origins), 0 <= count <= kept.size, 0 <= limit <= all.size
  require count == 0 or origins[count - 1] < limit
  decreases limit
  claim kept[..count].count(each => each.is_convolution())
    <= all[..limit].count(each => each.is_convolution())

  if count > 0 {
    rest = if origins[count - 1] == limit - 1 { count - 1 } else { count }
    start_has_no_more_convolutions(kept, all, origins, rest, limit - 1)
  }
}

proof fn part_has_same_formulas(kept: [Operation], all: [Operation], origins: [Int]) {
  require is_part_of(kept, all, origins), is_in_order(kept), is_in_order(all)
  claim every at, origin in origins { formula_at(kept, at) == formula_at(all, origin) }

  start_has_same_formulas(kept, all, origins, kept.size)
}

spec fn is_in_order(operations: [Operation]) -> Bool {
  every at, operation in operations { operation.reads_only_below(at) }
}

proof fn start_has_same_formulas(kept: [Operation], all: [Operation], origins: [Int], count: Int) {
  require is_part_of(kept, all, origins),
    is_in_order(kept),
    is_in_order(all),
    0 <= count <= kept.size
  decreases count
  claim every at in 0..count { formula_at(kept, at) == formula_at(all, origins[at]) }

  if count > 0 {
    last = count - 1
    start_has_same_formulas(kept, all, origins, last)
  }
}

proof fn formulas_stay(before: [Operation], after: [Operation], count: Int) {
  require before.is_prefix_of(after), 0 <= count <= before.size
  decreases count
  claim every at in 0..count { formula_at(after, at) == formula_at(before, at) }

  if count > 0 {
    last = count - 1
    formulas_stay(before, after, last)
    prove formula_at(after, last) == formula_at(before, last)
  }
}

proof fn standard_form_is_the_same(routine: Routine, requested: Operation, at: Size) {
  require at < routine.operations.size, routine.operations[at] == requested.in_standard_form()
  claim formula_at(routine.operations, at).stands_for(routine.written_out(requested))

  if requested is :sum(a, b) | :product(a, b) {
    (x, y) = (formula_at(routine.operations, a), formula_at(routine.operations, b))
    prove every inputs: Inputs {
      x.value(inputs).plus(y.value(inputs)) == y.value(inputs).plus(x.value(inputs))
        and x.value(inputs).times(y.value(inputs)) == y.value(inputs).times(x.value(inputs))
    } by {
      polynomial.sum_commutes(x.value(inputs), y.value(inputs))
      polynomial.product_commutes(x.value(inputs), y.value(inputs))
    }
  }
}
