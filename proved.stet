// The rules in NOTES.md that span several calls. Each is a function that makes the real calls, and
// claims what comes of them. The package's users can't import this file.

import ./arithmetic { Arithmetic, ArithmeticError }
import ./calckeys { Calculator, Operator, recompute }
import ./tape

pub type Outcome<N: Owned + Copy> = number(N) | error(ArithmeticError)

// Recomputing the tape gives the displayed number, or the displayed error.
pub fn displayed_and_recomputed<A: Arithmetic>(
  calculator: Calculator<A>,
) -> (Outcome<A.Number>, Outcome<A.Number>) {
  claim identical(result.0, result.1)

  proof tape.state_is_replayed(calculator.tape, calculator.entries().size)
  rules = calculator.tape.rules
  displayed: Outcome<A.Number> = (:number(calculator.value())) catch error { :error(error) }
  recomputed: Outcome<A.Number> = (:number(
    recompute(rules.arithmetic, rules.order, calculator.entries())
  )) catch error {
    :error(error)
  }

  (displayed, recomputed)
}

// Two operators in a row leave the calculator exactly as the second alone does, tape and all.
pub fn with_both_and_with_second<A: Arithmetic>(
  calculator: Calculator<A>,
  first: Operator,
  second: Operator,
) -> (Calculator<A>, Calculator<A>) {
  claim identical(result.0, result.1)

  var both = copy calculator, only_second = copy calculator
  both.press(:operator(first))
  spec only_first = both
  both.press(:operator(second))
  only_second.press(:operator(second))

  // Unless an earlier error blocks both, either operator is added to the same shorter tape.
  spec is_stuck =
    calculator.error() is not none and calculator.tape.state().phase is not :operator(_)
  prove if not is_stuck {
    identical(only_first.entries().last(), some(:operator(first)))
  }

  prove if not is_stuck { only_first.tape.state().phase is :operator(_) }
  prove if not is_stuck {
    identical(
      only_second.entries(),
      only_first.entries()[..only_first.entries().size - 1] + [:operator(second)],
    )
  }

  proof tape.entries_decide_tape(both.tape, only_second.tape)
  (both, only_second)
}
