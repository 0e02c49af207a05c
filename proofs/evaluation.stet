// What single entries do to a calculation's total.

part of evaluation

pub proof fn equals_shows_total<A: Arithmetic>(rules: Rules<A>, state: State<A.Number>) {
  require state.answer_is_final()

  spec after = rules.step(state, :equals)
  spec only_finishes =
    state.operation_to_repeat() is none and state.phase is not :operator(:multiply)

  claim if only_finishes and rules.plain_total(state) returns total {
    identical(after.value(), total)
  }

  claim if only_finishes and rules.plain_total(state) fails error { after.error == error }
}

pub proof fn operator_keeps_total<A: Arithmetic>(
  rules: Rules<A>,
  state: State<A.Number>,
  operator: Operator,
) {
  require state.answer_is_final()

  spec after = rules.step(state, :operator(operator))

  claim if rules.plain_total(state) returns total { identical(rules.plain_total(after), total) }
  claim if rules.plain_total(state) fails error { rules.plain_total(after) fails error }
}
