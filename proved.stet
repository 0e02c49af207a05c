// The way from each rule in NOTES.md to its claims, in the same order.
//
// A rule about one call is claimed on that call, and its heading below says which. A rule that
// spans several is a function here, which makes the real calls and claims what comes of them. The
// terms that those claims use are at the end. README.md says where each proof stops.
//
// The package's users can't import this file.

part proofs/lemmas, proofs/decimal_types

import ./arithmetic { Arithmetic, ArithmeticError }
import ./calckeys { Calculator, CorrectionError, Digit, Entry, Key, Operator, recompute }
import ./evaluation
import ./fixed_point { FixedPoint, InvalidPlaces, MoneyRounding, TwoPlaces }
import ./tape

// Rule 1: Recomputing the tape gives the result that I see.
// `Calculator.display` claims that its text shows that result.

// Recomputing the tape gives the displayed number, or the displayed error.
pub fn recomputing_gives_the_display<A: Arithmetic>(
  calculator: Calculator<A>,
) -> (Outcome<A.Number>, Outcome<A.Number>) {
  claim identical(result.0, result.1)

  proof tape.state_is_replayed(calculator.tape, calculator.entries().size)
  rules = calculator.tape.rules
  recomputed: Outcome<A.Number> = (:number(
    recompute(rules.arithmetic, rules.order, calculator.entries())
  )) catch error {
    :error(error)
  }

  (displayed_by(calculator), recomputed)
}

// Rule 2: Only the second of two operators counts.

// Two operators in a row leave the calculator exactly as the second alone does, tape and all.
pub fn only_second_operator_counts<A: Arithmetic>(
  calculator: Calculator<A>,
  first: Operator,
  second: Operator,
) -> (Calculator<A>, Calculator<A>) {
  claim identical(result.0, result.1)

  var both = copy calculator, only_second = copy calculator
  both.press(:operator(first))
  spec only_first = both
  both.press(:operator(second))
  only_second.press(:operator(second))

  // Unless an earlier error blocks both, either operator is added to the same shorter tape.
  spec is_stuck = calculator.has_typed_past_error
    or (calculator.error() is not none and calculator.tape.state().phase is not :operator(_))
  prove if is_stuck {
    identical(only_first, calculator) and identical(only_second, calculator)
  }

  prove if is_stuck { identical(both, calculator) }
  prove if not is_stuck { only_first.entries().last() is some(:operator(_)) }
  prove if not is_stuck { not only_first.has_typed_past_error }
  prove if not is_stuck {
    identical(
      both.entries(),
      only_first.entries()[..only_first.entries().size - 1] + [:operator(second)],
    )
  }

  prove if not is_stuck {
    identical(
      only_second.entries(),
      only_first.entries()[..only_first.entries().size - 1] + [:operator(second)],
    )
  }

  proof tape.entries_decide_tape(both.tape, only_second.tape)
  (both, only_second)
}

// Rule 3: An error never changes memory.
// This is claimed on `Calculator.press`, `Calculator.enter` and `Calculator.start_new_tape`.

// Rule 4: Clearing an entry keeps the calculation before it.
// `Calculator.press` claims what stays on the tape.

// A number that's entered after a clear leaves the calculator exactly as if it had been entered in
// place of the cleared one.
pub fn cleared_operand_leaves_no_trace<A: Arithmetic>(
  calculator: Calculator<A>,
  number: A.Number,
) -> (Calculator<A>, Calculator<A>) {
  claim identical(result.0, result.1)

  var cleared = copy calculator, replaced = copy calculator
  cleared.press(:clear_entry)
  cleared.enter(number)
  replaced.enter(number)
  proof tape.entries_decide_tape(cleared.tape, replaced.tape)
  (cleared, replaced)
}

// Rule 5: A correction changes only the chosen entry.
// This is claimed on `Calculator.correct`.

// Rule 6: The answer is the one that I'd get on paper.
// Only each step of arithmetic has claims, which are in fixed_point.stet.

// Rule 7: Each amount on the tape is the one that its line stands for.
// This is claimed on `Calculator.lines`.

// Rule 8: Memory can be worked out from the lines alone.

// Memory is empty where a tape begins, and each entry accounts for what becomes of it.
pub proof fn tape_accounts_for_memory<A: Arithmetic>(calculator: Calculator<A>) {
  spec recorded = calculator.tape

  claim recorded.state_after(0).memory is none
  claim every at, entry in recorded.entries {
    recorded.rules.accounts_for_memory(
      recorded.state_after(at),
      entry,
      recorded.state_after(at + 1),
    )
  }

  claim identical(calculator.memory(), recorded.state_after(recorded.entries.size).memory)
}

// Rule 9: Neither the total nor memory counts an operator that has no operand yet.

// The total is what the tape came to before an operator that has no operand yet. If there's no such
// operator, it's what the whole tape comes to.
pub fn total_leaves_out_lone_operator<A: Arithmetic>(
  calculator: Calculator<A>,
  at: Size,
) -> Outcome<A.Number> {
  spec size = calculator.entries().size

  claim if has_no_operand(calculator, at) { identical(result, total_after(calculator, at)) }
  claim if not lacks_operand(calculator) { identical(result, total_after(calculator, size)) }

  proof operator_is_found(calculator, at)
  proof found_operator_has_no_operand(calculator)
  proof operator_adds_nothing(calculator, at)
  total_of(calculator)
}

// Pressing an operator doesn't change the total, unless an earlier one still has no operand. Nor
// does then entering a number by mistake, and clearing it.
pub fn operator_and_slip_keep_the_total<A: Arithmetic>(
  calculator: Calculator<A>,
  operator: Operator,
  slip: A.Number?,
) -> (Outcome<A.Number>, Outcome<A.Number>) {
  spec has_left_operand = calculator.tape.state().phase is :operand | :closed | :result
    and (not calculator.is_cleared()
      or (calculator.pending_operator() is none and not lacks_operand(calculator)))

  claim if has_left_operand { identical(result.0, result.1) }

  spec at = calculator.entries().size
  proof found_operator_has_no_operand(calculator)
  var continued = copy calculator
  continued.press(:operator(operator))
  spec waiting = continued
  prove if has_left_operand and calculator.error() is none {
    waiting.tape.extends(calculator.tape, :operator(operator))
  }

  prove if has_left_operand and calculator.error() is not none {
    identical(waiting.tape, calculator.tape)
  }

  prove if has_left_operand { identical(total_of(calculator), total_after(waiting, at)) }
  if slip is some(number) { continued = cleared_slip_leaves_zero(continued, number) }
  proof operator_adds_nothing(waiting, at)
  (total_of(calculator), total_of(continued))
}

// M+ and M− show the total, and change memory by just that. Or else they show an error.
pub fn memory_keys_take_the_total<A: Arithmetic>(
  calculator: Calculator<A>,
  adds: Bool,
) -> Calculator<A> {
  spec rules = calculator.tape.rules
  spec held = calculator.memory() else rules.arithmetic.zero()

  claim if calculator.total() returns total {
    if rules.memory_after(held, total, adds) returns amount {
      identical(result.memory(), some(amount)) and identical(result.value(), total)
    } else {
      result.error() is not none
    }
  } else {
    result.error() is not none
  }

  var stored = copy calculator
  stored.press(if adds { :memory_add } else { :memory_subtract })
  stored
}

// Rule 10: With money rounding, the total, memory and every answer are whole amounts of money.
// `MoneyRounding.round_to_money` claims that its amounts have no fraction of a cent.

// The total is a whole amount of money.
pub fn total_is_money<A: Arithmetic>(calculator: Calculator<A>) -> Outcome<A.Number> {
  claim if result is :number(total) { calculator.tape.rules.is_money(total) }

  proof tape.rounded_state_is_money(
    calculator.tape,
    calculator.abandoned_operator() else calculator.entries().size,
  )
  total_of(calculator)
}

// Whatever equals, M+ or M− shows is a whole amount of money, even if it squares, repeats or has
// nothing to work out. The exception is an equals before anything is entered.
pub fn answers_are_money<A: Arithmetic>(calculator: Calculator<A>, key: Key) -> Outcome<A.Number> {
  spec rules = calculator.tape.rules

  claim if rules.arithmetic.has_money_rounding()
      and key is :equals | :memory_add | :memory_subtract
      and result is :number(answer) {
    rules.is_money(answer) or (key is :equals and calculator.tape.state().phase is :blank)
  }

  var finished = copy calculator
  finished.press(key)
  proof tape.rounded_state_is_money(finished.tape, finished.entries().size)
  displayed_by(finished)
}

// Memory is a whole amount of money, if the tape began with one or with none. That amount is then
// what the next tape begins with.
pub proof fn memory_is_money<A: Arithmetic>(calculator: Calculator<A>) {
  require calculator.tape.carried_money()
  claim if calculator.memory() is some(held) { calculator.tape.rules.is_money(held) }

  tape.memory_is_money(calculator.tape, calculator.entries().size)
}

// Memory is still a whole amount of money after any correction, even one of the M line to a
// fraction of a cent.
pub fn correction_keeps_memory_money<A: Arithmetic>(
  calculator: Calculator<A>,
  index: Int,
  entry: Entry<A.Number>,
) -> Calculator<A> fails CorrectionError {
  proved require calculator.tape.carried_money()
  claim if succeeds { result.tape.carried_money() }
  claim if succeeds and result.memory() is some(held) { calculator.tape.rules.is_money(held) }

  var corrected = copy calculator
  corrected.correct(index, entry)

  // Without money rounding, every amount is money. With it, no correction writes a carried one.
  prove every at, written in corrected.entries() {
    if written is :memory_carried(number) { corrected.tape.rules.is_money(number) }
  } by {
    cases at == index
  }

  proof memory_is_money(corrected)
  corrected
}

// Rule 11: Rounding never changes a number that I gave.
// This has no claim.

// Rule 12: A corrected M line acts as if that amount had been carried over.

// Correcting the M line changes no other entry. From that line on, the calculation and memory are
// what they'd be if the amount, rounded to money if that's chosen, had been carried over.
pub fn corrected_m_line_acts_as_carried<A: Arithmetic>(
  calculator: Calculator<A>,
  amount: A.Number,
  count: Size,
) -> Calculator<A> fails CorrectionError {
  proved require calculator.tape.has_m_line_at(0) and count < calculator.entries().size

  // A new tape never begins with an error, and no correction causes one.
  proved require calculator.tape.state_after(1).error is none

  spec rules = calculator.tape.rules
  spec later = calculator.entries()[1..]

  claim if fails refusal { refusal is :causes(_) }
  claim if succeeds {
    result.tape.has_m_line_at(0) and identical(result.entries()[1..], later)
  }

  claim if succeeds {
    rules.in_money(amount) returns carried
      and identical(
        result.tape.state_after(count + 1),
        rules.state_after([:memory_carried(carried)] + later[..count]),
      )
  }

  var corrected = copy calculator
  corrected.correct(0, :number(amount))

  // The M line puts the amount into memory, and does nothing else.
  spec held = corrected.tape.state_after(1).memory else amount
  prove rules.in_money(amount) returns carried and identical(carried, held)
  prove identical(corrected.tape.state_after(1), rules.step(rules.start(), :memory_carried(held)))
  proof tape.first_entry_can_be_swapped(corrected.tape, :memory_carried(held), count)
  corrected
}

// Rule 13: An error outlasts whatever is typed past it.
// `Calculator.correct` claims that operators stay ignored for as long as the error stays.

// Once a key or a number has been ignored during an error, no run of keys and numbers changes the
// tape, and so none ends the error, unless it has a backspace or clears everything.
pub fn error_outlasts_later_keys<A: Arithmetic>(
  calculator: Calculator<A>,
  ignored: Keystroke<A.Number>,
  later: [Keystroke<A.Number>],
) -> Calculator<A> {
  proved require calculator.error() is not none
  proved require ignored is not :key(:backspace | :clear | :all_clear)

  // An operator isn't ignored if it can replace the one that brought the error up.
  proved require ignored is not :key(:operator(_))
    or calculator.tape.state().phase is not :operator(_)
  proved require every keystroke in later {
    keystroke is not :key(:backspace | :clear | :all_clear)
  }

  claim identical(result.tape, calculator.tape)

  var continued = copy calculator
  give(edit continued, ignored)
  for keystroke in later {
    invariant identical(continued.tape, calculator.tape)
    invariant continued.has_typed_past_error or calculator.tape.state().phase is not :operator(_)

    give(edit continued, keystroke)
  }

  continued
}

// Rule 14: Equals never squares with a × that I neither pressed nor corrected.
// `Calculator`, its `press` and its `correct` claim that no other × counts as chosen.

// The total is the number or the error that equals would show, unless equals would repeat an
// operation, or square with a × that was pressed or corrected.
pub fn equals_shows_the_total<A: Arithmetic>(
  calculator: Calculator<A>,
) -> (Outcome<A.Number>, Outcome<A.Number>) {
  spec state = calculator.tape.state()
  spec only_finishes = state.operation_to_repeat() is none
    and state.phase is not :blank
    and not ends_in_chosen_times(calculator)

  claim if only_finishes { identical(result.0, result.1) }

  proof evaluation.equals_shows_total(calculator.tape.rules, state)
  proof found_operator_has_no_operand(calculator)
  var finished = copy calculator
  finished.press(:equals)

  // Equals has nothing to do after an answer that's already rounded, but otherwise takes a step.
  spec is_implied = state.phase is :operator(:multiply)
  proof implied_times_is_found(calculator)
  spec is_final = state.phase is :result and not calculator.tape.rules.needs_rounding(state)
  prove if only_finishes and is_final { identical(total_of(calculator), displayed_by(finished)) }
  prove if only_finishes and calculator.abandoned_operator() is not none {
    identical(total_of(calculator), displayed_by(finished))
  }

  prove if only_finishes and is_implied { identical(total_of(calculator), displayed_by(finished)) }
  prove if only_finishes
      and not is_final
      and not is_implied
      and calculator.abandoned_operator() is none {
    identical(total_of(calculator), displayed_by(finished))
  }

  (total_of(calculator), displayed_by(finished))
}

// After an equals that left out an operator, another changes nothing, and only rounds a new number.
pub fn second_equals_repeats_nothing<A: Arithmetic>(
  calculator: Calculator<A>,
  at: Size,
  new_number: A.Number?,
) -> (Outcome<A.Number>, Outcome<A.Number>) {
  spec phase = calculator.tape.state().phase

  claim if (phase is :operator(_) and not ends_in_chosen_times(calculator))
      or (phase is not :operator(_) and has_no_operand(calculator, at)) {
    identical(result.1, if new_number is none { result.0 } else { as_answer(calculator, result.0) })
  }

  proof operator_is_found(calculator, at)
  proof implied_times_is_found(calculator)
  var finished = copy calculator
  finished.press(:equals)
  equals_leaves_settled_answer(finished, new_number)
}

// Rule 15: Digits after a ")" can be backspaced away.

// Backspace after a digit that was typed straight after a ")" leaves the tape, the display and the
// total as they were.
pub fn backspace_undoes_stray_digit<A: Arithmetic>(
  calculator: Calculator<A>,
  digit: Digit,
) -> Calculator<A> {
  proved require calculator.error() is none and calculator.tape.state().phase is :closed
  claim identical(result.tape, calculator.tape)
  claim result.display() == calculator.display()
  claim identical(total_of(result), total_of(calculator))

  var slipped = copy calculator
  slipped.press(:digit(digit))

  // There's nothing to take back if the number type refused the digit.
  if slipped.entries().size > calculator.entries().size { slipped.press(:backspace) }
  proof tape.entries_decide_tape(slipped.tape, calculator.tape)
  slipped
}

// Two more rules, which README.md gives.

// Backspace straight after a "(" leaves the tape as it was, unless the "(" took the place of a
// cleared operand, or was ignored during an error. If the tape ended in an implied ×, that goes
// too.
pub fn backspace_undoes_open<A: Arithmetic>(calculator: Calculator<A>) -> Calculator<A> {
  spec has_implied_times = calculator.pending_operator() == :multiply
    and not calculator.is_cleared()
    and not ends_in_chosen_times(calculator)
  spec takes_only_the_slip =
    calculator.error() is none and not calculator.is_cleared() and not has_implied_times

  claim if takes_only_the_slip { identical(result.tape, calculator.tape) }
  claim if has_implied_times and calculator.tape.last_in_calculation() is some(at) {
    result.tape.state().is_same_calculation(calculator.tape.state_after(at))
  }

  var slipped = copy calculator
  slipped.press(:open)
  spec opened = slipped
  slipped.press(:backspace)

  spec size = calculator.entries().size
  spec implies_times = calculator.tape.state().phase is :operand | :closed
  proof tape.last_entry_decides_calculation(calculator.tape)

  prove if takes_only_the_slip and not implies_times { opened.trailing_implied_times() is none }
  prove if takes_only_the_slip and implies_times {
    opened.tape.last_in_calculation() == opened.entries().size - 1
  }

  prove if takes_only_the_slip and implies_times {
    identical(opened.tape.entries_rewound_to(size), calculator.entries())
  }

  prove if takes_only_the_slip and implies_times {
    identical(slipped.entries(), calculator.entries())
  }

  prove if has_implied_times { opened.tape.extends(calculator.tape, :open) }
  prove if has_implied_times { opened.tape.last_in_calculation() == size }
  prove if has_implied_times {
    opened.trailing_implied_times() == calculator.tape.last_in_calculation()
  }

  prove if takes_only_the_slip { identical(slipped.tape, calculator.tape) } by {
    tape.entries_decide_tape(slipped.tape, calculator.tape)
  }

  slipped
}

// Where equals would repeat an operation, the total is just what's displayed, as an answer.
pub fn total_never_repeats<A: Arithmetic>(
  calculator: Calculator<A>,
) -> (Outcome<A.Number>, Outcome<A.Number>) {
  spec state = calculator.tape.state()

  claim if state.operation_to_repeat() is not none {
    identical(result.0, if state.is_rounded { result.1 } else { as_answer(calculator, result.1) })
  }

  proof found_operator_has_no_operand(calculator)
  (total_of(calculator), displayed_by(calculator))
}

// The terms that the claims above use.

pub type Outcome<N: Owned + Copy> = number(N) | error(ArithmeticError)

fn displayed_by<A: Arithmetic>(calculator: Calculator<A>) -> Outcome<A.Number> {
  (:number(calculator.value())) catch error { :error(error) }
}

fn total_of<A: Arithmetic>(calculator: Calculator<A>) -> Outcome<A.Number> {
  (:number(calculator.total())) catch error { :error(error) }
}

// What the tape's first `count` entries come to.
fn total_after<A: Arithmetic>(calculator: Calculator<A>, count: Size) -> Outcome<A.Number> {
  require count <= calculator.entries().size

  recorded = calculator.tape
  (:number(recorded.rules.total(recorded.state_after(count)))) catch error { :error(error) }
}

// An outcome once it's rounded to money, if the calculator does that.
spec fn as_answer<A: Arithmetic>(
  calculator: Calculator<A>,
  outcome: Outcome<A.Number>,
) -> Outcome<A.Number> {
  :number(number) = outcome else return outcome
  (:number(calculator.tape.rules.in_money(number))) catch error { :error(error) }
}

// Whether there's an operator at this index, and nothing after it but open parentheses, MCs and a
// cleared operand. This checks the calculator's own search, so it mustn't call that.
spec fn has_no_operand<A: Arithmetic>(calculator: Calculator<A>, at: Int) -> Bool {
  entries = calculator.entries()
  entries.get(at) is some(:operator(_)) and every later in at + 1..entries.size {
    entries[later] is :open | :memory_clear
      or (calculator.is_cleared()
        and every rest in later + 1..entries.size { entries[rest] is :memory_clear })
  }
}

spec fn lacks_operand<A: Arithmetic>(calculator: Calculator<A>) -> Bool {
  any at in 0..calculator.entries().size { has_no_operand(calculator, at) }
}

// Whether the calculation ends in a × that was pressed or corrected.
spec fn ends_in_chosen_times<A: Arithmetic>(calculator: Calculator<A>) -> Bool {
  calculator.tape.last_in_calculation() is some(last) and calculator.has_chosen_times_at(last)
}

pub type Keystroke<N: Owned + Copy> = key(Key) | number(N)

fn give<A: Arithmetic>(edit calculator: Calculator<A>, keystroke: Keystroke<A.Number>) {
  match keystroke {
    :key(key) => calculator.press(key)
    :number(number) => calculator.enter(number)
  }
}
