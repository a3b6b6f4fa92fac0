// The Taylor coefficients of a model's solution, and the claim that the exact ones are true.
part proofs/solution

import ./formula { Inputs }
import ./meaning { Scope, scope_at, value_of, variable_count }
import ./model { Model }
import ./polynomial { Polynomial }
import ./quantity { gives }
import ./rational { Rational, whole }
import ./recurrence { Table, is_true_up_to, polynomial_of, table_of, time_from }
import ./routine { Routine, formula_at }
import ./fraction { Fraction }
import ./scalar { Scalar }
import ./series
import ./syntax { Statement }

// Each variable's name, and its coefficients about the start time.
pub data Solution<T> { start_time: T, names: List<Text>, series: List<List<T>> }

pub fn solve<T: Scalar>(model: Model, order: u32) -> Solution<T> {
  claim if T.is_exact() and succeeds { comes_from(result.exact(), model, order) }

  (time, state) = model.start_as<T>()
  var known = series.expand(model.routine, time, state, order)
  spec table = table_of(time, state, known)
  known.truncate(state.size)
  solution = Solution {
    start_time: time,
    names: model.routine.variables.map(variable => variable.name),
    series: known,
  }

  proof if T.is_exact() { table_is_solution(solution.exact(), table, model, order) }

  solution
}

// Put the exact mode's coefficients into a model's statements, and every one that's a polynomial
// with fractional inputs holds, as far as the coefficients go. Only the true ones do that, since
// each equation settles a variable's next coefficient.
pub proof fn exact_mode_is_true(statements: [Statement], order: u32) {
  claim if model.from_statements(statements) returns read
      and solve<Fraction>(read, order) returns solution {
    every at in 0..statements.size { solution.exact().satisfies(statements, at, order) }
  }

  if model.from_statements(statements) returns read
      and solve<Fraction>(read, order) returns solution {
    prove every at in 0..statements.size { solution.exact().satisfies(statements, at, order) } by {
      statement_is_satisfied(solution.exact(), read, statements, at, order)
    }
  }
}

pub spec data ExactSolution { start_time: Rational, names: List<Text>, series: List<Polynomial> }

pub spec fn Solution.exact<T: Scalar>(self) -> ExactSolution {
  ExactSolution {
    start_time: @start_time.exact_value(),
    names: @names,
    series: @series.map(terms => polynomial_of(terms)),
  }
}

pub spec fn ExactSolution.satisfies(self, statements: [Statement], at: Int, order: Int) -> Bool {
  require 0 <= at < statements.size

  scope = scope_at(statements, at, @names, @inputs())
  match statements[at].meaning {
    :definition(_, _) | :until(_) | :event(_, _, _, _) => true
    :start(name, time, value) => {
      own = @get(name) else return false
      (if value_of(time, scope) is some(when) { @start_time == when.series().at(0) })
        and if value_of(value, scope) is some(start) { own.at(0) == start.series().at(0) }
    }
    :equation(name, primes, value) => {
      last = @derivative(name, primes - 1) else return false
      (if value_of(value, scope) is some(rate) { is_rate_of(last, rate.series(), order) })
        and every lower in 0..primes - 1 {
          @derivative(name, lower) is some(own)
            and @derivative(name, lower + 1) is some(next)
            and is_rate_of(own, next, order)
        }
    }
  }
}

pub spec fn ExactSolution.inputs(self) -> Inputs {
  Inputs { time: time_from(@start_time), variables: @series }
}

pub spec fn ExactSolution.get(self, name: [u8]) -> Polynomial? {
  @series.get(try @names.find_where(each => each == name))
}

pub spec fn ExactSolution.derivative(self, name: [u8], primes: Int) -> Polynomial? {
  @get(name + repeated_byte('\'', max(primes, 0)))
}

// Says that the derivative of `own` is `rate`, in each term that comes from those up to h^order.
pub spec fn is_rate_of(own: Polynomial, rate: Polynomial, order: Int) -> Bool {
  every k in 1..=order { whole(k).times(own.at(k)) == rate.at(k - 1) }
}

// Says that a solution has a model's start, and its rates wherever those are polynomials.
pub spec fn comes_from(solution: ExactSolution, model: Model, order: Int) -> Bool {
  solution.names == model.routine.names()
    and solution.series.size == solution.names.size
    and model.start_time.equals(solution.start_time)
    and (every at, start in model.start { start.equals(solution.series[at].at(0)) })
    and every at, rate in model.routine.rates() {
      order == 0
        or (not rate.is_rounded()
          and if rate.is_polynomial() {
            is_rate_of(solution.series[at], rate.value(solution.inputs()), order)
          })
    }
}
