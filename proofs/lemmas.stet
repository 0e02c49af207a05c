// The steps that the proofs in proved.stet rest on. None of them is a rule by itself.

part of proved

// The calculator finds an operator that has no operand, unless only MCs follow it.
proof fn operator_is_found<A: Arithmetic>(calculator: Calculator<A>, at: Size) {
  claim if has_no_operand(calculator, at) and calculator.tape.last_in_calculation() != at {
    calculator.abandoned_operator() == at
  }

  claim if has_no_operand(calculator, at) and calculator.tape.last_in_calculation() == at {
    calculator.abandoned_operator() is none
      and calculator.tape.state().is_same_calculation(calculator.tape.state_after(at + 1))
      and calculator.tape.state().phase is :operator(_)
  }

  tape.last_entry_decides_calculation(calculator.tape)
}

// What the calculator finds has no operand, and leaves no error and nothing to repeat.
proof fn found_operator_has_no_operand<A: Arithmetic>(calculator: Calculator<A>) {
  claim if calculator.abandoned_operator() is some(at) {
    has_no_operand(calculator, at)
      and calculator.error() is none
      and calculator.tape.state().operation_to_repeat() is none
  }

  if calculator.abandoned_operator() is some(at) {
    tape.unused_operator_is_quiet(calculator.tape, at, calculator.entries().size)
  }
}

// Where the tape ends in an operator, the calculator finds it just if it's an implied ×.
proof fn implied_times_is_found<A: Arithmetic>(calculator: Calculator<A>) {
  spec phase = calculator.tape.state().phase

  claim if phase is :operator(:multiply) and not ends_in_chosen_times(calculator) {
    calculator.trailing_implied_times() is some(at)
      and identical(total_of(calculator), total_after(calculator, at))
  } else if phase is :operator(_) {
    calculator.trailing_implied_times() is none
  }

  tape.last_entry_decides_calculation(calculator.tape)
  if calculator.tape.last_in_calculation() is some(last) {
    operator_adds_nothing(calculator, last)
    operator_is_found(calculator, last)
  }
}

// The tape comes to the same just before an operator as just after it.
proof fn operator_adds_nothing<A: Arithmetic>(calculator: Calculator<A>, at: Size) {
  claim if calculator.entries().get(at) is some(:operator(_)) {
    identical(total_after(calculator, at), total_after(calculator, at + 1))
  }

  if calculator.entries().get(at) is some(:operator(operator)) {
    evaluation.operator_keeps_total(
      calculator.tape.rules,
      calculator.tape.state_after(at),
      operator,
    )
  }
}

// After an operator, a number that's entered and cleared leaves only a cleared zero on the tape.
fn cleared_slip_leaves_zero<A: Arithmetic>(
  waiting: Calculator<A>,
  slip: A.Number,
) -> Calculator<A> {
  spec is_waiting = waiting.error() is none and waiting.tape.state().phase is :operator(_)

  claim if waiting.error() is not none { identical(result.tape, waiting.tape) }
  claim if is_waiting {
    result.is_cleared()
      and result.tape.extends(waiting.tape, :number(waiting.tape.rules.arithmetic.zero()))
  }

  var slipped = copy waiting
  slipped.enter(slip)
  prove if is_waiting { slipped.tape.extends(waiting.tape, :number(slip)) }
  prove if waiting.error() is not none { identical(slipped.tape, waiting.tape) }
  slipped.press(:clear_entry)
  slipped
}

// Equals changes neither an error nor an answer with nothing to repeat, and only rounds a number
// that's entered after that answer.
fn equals_leaves_settled_answer<A: Arithmetic>(
  calculator: Calculator<A>,
  new_number: A.Number?,
) -> (Outcome<A.Number>, Outcome<A.Number>) {
  spec state = calculator.tape.state()
  spec is_settled = state.error is none
    and state.phase is :result
    and state.operation_to_repeat() is none
    and not calculator.tape.rules.needs_rounding(state)

  claim if state.error is not none { identical(result.0, result.1) and result.0 is :error(_) }
  claim if is_settled {
    identical(result.1, if new_number is none { result.0 } else { as_answer(calculator, result.0) })
  }

  var continued = copy calculator
  if new_number is some(number) { continued.enter(number) }
  prove if is_settled and new_number is some(number) {
    continued.tape.extends(calculator.tape, :number(number))
  }

  prove if is_settled and new_number is some(number) {
    identical(continued.tape.state(), calculator.tape.rules.step(state, :number(number)))
  }

  prove if is_settled { continued.abandoned_operator() is none }
  prove if is_settled { continued.tape.state().operation_to_repeat() is none }
  prove if is_settled and new_number is some(number) {
    identical(total_of(continued), as_answer(calculator, :number(number)))
  }

  proof evaluation.equals_shows_total(continued.tape.rules, continued.tape.state())
  before = displayed_by(continued)
  continued.press(:equals)
  (before, displayed_by(continued))
}
