// The rules in NOTES.md that span several calls. Each is a function that makes the real calls, and
// claims what comes of them. The package's users can't import this file.

import ./arithmetic { Arithmetic, ArithmeticError }
import ./calckeys { Calculator, Operator, recompute }
import ./tape

pub type Outcome<N: Owned + Copy> = number(N) | error(ArithmeticError)

// Recomputing the tape gives the displayed number, or the displayed error.
pub fn displayed_and_recomputed<A: Arithmetic>(
  calculator: Calculator<A>,
) -> (Outcome<A.Number>, Outcome<A.Number>) {
  claim identical(result.0, result.1)

  proof tape.state_is_replayed(calculator.tape, calculator.entries().size)
  rules = calculator.tape.rules
  displayed: Outcome<A.Number> = (:number(calculator.value())) catch error { :error(error) }
  recomputed: Outcome<A.Number> = (:number(
    recompute(rules.arithmetic, rules.order, calculator.entries())
  )) catch error {
    :error(error)
  }

  (displayed, recomputed)
}
