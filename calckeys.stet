// Turns calculator key presses into a display and a running tape, for any number type.
//
// This file has the calls that an app makes. What each key does is in handlers.stet.
//
// In this code, an entry is anything on the tape, and the number that's being given is the operand.
// Only the clear key's `:clear_entry` and `:entry` mean the operand, as they do on a keypad.

pub module

part handlers, operator_removal

// No run of keys may crash a checkout screen.
must only panic explicitly

import ./arithmetic { Arithmetic, ArithmeticError }
import ./draft { Draft }
import ./evaluation { Rules }
import ./keys
import ./paper
import ./tape { Tape, last_operator }

pub type Key = keys.Key
pub type ClearMeaning = keys.ClearMeaning
pub type CorrectionError = tape.CorrectionError
pub type Line = paper.Line
pub type Digit = draft.Digit
pub type Operator = evaluation.Operator
pub type Order = evaluation.Order
pub type Entry<N: Owned + Copy> = evaluation.Entry<N>

// What the tape can't say about its last number: that it's still being typed, and how it's spelled,
// or that it's the zero which holds the place of a cleared operand.
type Input = idle | typing(Draft) | cleared

pub type Calculator<A: Arithmetic> {
  internal readonly tape: Tape<A>,
  input: Input = :idle,
  // The index of each × that was only implied, in order. The tape shows it as if it were pressed.
  implied_times: List<Size> = [],
  // Whether a key or a number has been ignored during the error that's showing. `press`,
  // `enter` and `correct` keep this up to date, and no handler changes it.
  internal readonly has_typed_past_error: Bool = false,
}
  // The digits on the display are the number on the tape.
  claim if @input is :typing(typed) {
    @tape.rules.arithmetic.parse(typed.digits()) is some(number) and @tape.ends_with(number)
  }
  claim if @input is :cleared { @tape.ends_with(@tape.rules.arithmetic.zero()) }
  claim every at in @implied_times { @tape.entries.get(at) is some(:operator(:multiply)) }
  claim every n, at in @implied_times {
    every earlier in @implied_times[..n] { earlier < at }
  }
  claim if @has_typed_past_error { @tape.state().error is not none }
  // Only the × key and a correction make a × that counts as chosen.
  claim every method except [press, choose_operator, record, correct] {
    @has_no_new_choice(old self, except: none)
  }
  // The arithmetic and the order stay the ones that the app chose.
  claim every pub method { identical(@tape.rules, (old self).tape.rules) }

pub fn Calculator.new(take arithmetic: A, order: Order) -> Calculator<A> {
  claim identical(result.tape.rules, Rules { arithmetic: old arithmetic, order })

  Calculator { tape: Tape.new(Rules { arithmetic, order }) }
}

// Any key can be pressed at any time. One that has no meaning at that point does nothing.
pub fn Calculator.press(edit self, key: Key) {
  // A key that causes an error, or is pressed during one, leaves memory as it was.
  claim if @error() is not none or (old self).error() is not none {
    identical(@memory(), (old self).memory())
  }

  // So does every key but these three.
  claim key is :memory_add | :memory_subtract | :memory_clear
    or identical(@memory(), (old self).memory())

  // Clearing the operand shows zero, and keeps the tape up to its last operator, parenthesis or
  // answer.
  spec clears_operand = key is :clear | :clear_entry and (old self).clear_meaning() is :entry

  claim if clears_operand { identical(@value(), @tape.rules.arithmetic.zero()) }
  claim if clears_operand or key is :clear_entry { @tape.keeps_calculation(old @tape) }

  // Nor does it add anything that would end that calculation, such as an all-clear.
  claim if clears_operand or key is :clear_entry { (old @tape).keeps_calculation(@tape) }

  // While a number is being typed, the clear key never means all-clear.
  claim if @input is :typing(_) { @clear_meaning() is :entry }

  // An operator lights up unless there's an error, and goes out at a key that moves on from it.
  claim if key is :operator(operator) and @error() is none { @pending_operator() == operator }
  claim if key is :percent | :open | :equals | :all_clear | :memory_add | :memory_subtract
        | :memory_recall
      or @input is :typing(_) {
    @pending_operator() is none
  }

  claim if clears_operand {
    @pending_operator() == last_operator(@entries(), skips_operand: true)
  }

  // Once something has been ignored during an error, only these three keys do anything.
  claim if old @has_typed_past_error and key is not (:backspace | :clear | :all_clear) {
    identical(self, old self)
  }

  // A × only counts as chosen once the × key has put it there.
  claim if key is :operator(:multiply) and not old @has_typed_past_error {
    @has_no_new_choice(old self, except: @entries().size - 1)
  } else {
    @has_no_new_choice(old self, except: none)
  }

  // Once this is true, the only keys that aren't ignored are those that end the error.
  @has_typed_past_error = @ignores(key)
  if @has_typed_past_error { return }

  match key {
    :digit(digit) => @set_draft(@draft().with_digit(digit))
    :point => @set_draft(@draft().with_point())
    :backspace => @backspace()
    :negate => @negate()
    :percent => if @tape.state().phase is not (:blank | :opened) { @record(:percent) }
    :operator(operator) => @choose_operator(operator)
    :open => @open()
    :close => @close()
    :equals => @equals()
    :clear => if @clear_meaning() is :entry { @clear_operand() } else { @all_clear() }
    :clear_entry => @clear_operand()
    :all_clear => @all_clear()
    :memory_add | :memory_subtract => @accumulate(key)
    :memory_recall => @put_operand(:memory_recall)
    :memory_clear => @clear_memory()
  }
}

// Puts in a number without typing it, such as a field's old amount or a scanned price. The next
// number replaces it, unless an operator comes between.
pub fn Calculator.enter(edit self, take number: A.Number) {
  // Memory is kept, even if the × that's implied after a ")" causes an error.
  claim identical(@memory(), (old self).memory())

  // Only that error, or one that was already showing, keeps the number off the display.
  claim if @error() is none {
    identical(@value(), old number)
  } else {
    (old self).error() is not none or @entries().last() is some(:operator(:multiply))
  }

  claim if old @has_typed_past_error { identical(self, old self) }

  if @error() is none { @put_operand(:number(number)) } else { @has_typed_past_error = true }
}

// Replaces the number, MR, operator or M line's amount at an index of `entries()`, and works out
// all that follows it again, including memory. It can mend an error, but is refused if it would
// cause a new one.
pub fn Calculator.correct(edit self, index: Int, entry: Entry<A.Number>) fails CorrectionError {
  claim if fails { identical(self, old self) }
  claim if succeeds {
    identical(@tape.entries, (old @tape).with_correction(index, entry))
  }

  claim @tape.has_no_new_error(old @tape)

  // It's only refused for a reason that's true, so a harmless correction is always accepted.
  claim if fails refusal { (old @tape).justifies(refusal, index, entry) }

  // No correction gives a tape an M line, or takes it away.
  claim every at in 0..@tape.entries.size {
    @tape.has_m_line_at(at) == (old @tape).has_m_line_at(at)
  }

  // Correcting the M line disturbs neither typing, a cleared operand nor an implied ×.
  claim if (old @tape).has_m_line_at(index) {
    identical(self, Calculator {
      ..old self,
      tape: @tape,
      has_typed_past_error: @has_typed_past_error,
    })
  }

  // No other × comes to count as chosen.
  claim @has_no_new_choice(old self, except: index)

  // Operators stay ignored for just as long as the error stays.
  claim @has_typed_past_error == (old @has_typed_past_error and @error() is not none)

  @tape.correct(index, entry)
  if @tape.state().error is none { @has_typed_past_error = false }

  // A number that's being typed, or was cleared, is the calculation's last entry. Once that's
  // corrected, the typed digits no longer spell it, and it's no longer just a placeholder.
  if @tape.last_in_calculation() == index { @input = :idle }

  // The user has now chosen that operator, so it counts as pressed.
  if @implied_times.find_where(at => at == index) is some(n) { _ = @implied_times.remove(n) }
}

// Drops the tape and the calculation, as for the next customer. Memory is carried over.
pub fn Calculator.start_new_tape(edit self) {
  claim identical(@memory(), (old self).memory()) and identical(@tape.rules, old @tape.rules)
  claim identical(@value(), @tape.rules.arithmetic.zero())

  // The new tape says what was carried over, and nothing else.
  claim if @memory() is some(carried) {
    identical(@tape.entries, [:memory_carried(carried)])
  } else {
    @tape.entries.is_empty()
  }

  var fresh = Tape.new(@tape.rules)
  if @memory() is some(number) { fresh.push(:memory_carried(number)) }
  self = Calculator { tape: fresh }
}

// The number as it's being typed, or else as the arithmetic formats it, or an error's message.
pub fn Calculator.display(self) -> Text {
  spec arithmetic = @tape.rules.arithmetic

  claim if @input is :typing(typed) {
    result == typed.as_typed()
      and identical(arithmetic.parse(result.trim_suffix(".")), some(@value()))
  } else if @error() is some(error) {
    result == "{error}"
  } else {
    result == arithmetic.format(@value())
  }

  if @input is :typing(typed) { return typed.as_typed() }
  @tape.rules.arithmetic.format(@value()) catch error { "{error}" }
}

// The number on the display.
pub fn Calculator.value(self) -> A.Number fails ArithmeticError { @tape.state().value() }

// The amount for a Done button to take: what the calculation comes to as it stands. Unlike equals,
// this never repeats an operation, and it leaves out an operator that has no operand yet.
pub fn Calculator.total(self) -> A.Number fails ArithmeticError {
  @tape.rules.total(@tape.state_after(@abandoned_operator() else @entries().size))
}

pub fn Calculator.error(self) -> ArithmeticError? { @tape.state().error }

// The operator to highlight, from when it's pressed until its right operand is begun, and again if
// that operand is cleared.
pub fn Calculator.pending_operator(self) -> Operator? {
  claim result
    == if @error() is none {
      last_operator(@entries(), skips_operand: @input is :cleared)
    } else {
      none
    }

  proof tape.phase_has_last_operator(@tape, @entries().size)
  phase = if @input is :cleared { @tape.previous_phase() } else { @tape.state().phase }
  if @error() is none and phase is :operator(operator) { operator } else { none }
}

// What the `clear` key would clear now.
pub fn Calculator.clear_meaning(self) -> ClearMeaning {
  if @is_giving_operand() and @input is not :cleared { :entry } else { :everything }
}

// This is none while memory is empty, which is when to hide the M indicator.
pub fn Calculator.memory(self) -> A.Number? { @tape.state().memory }

pub fn Calculator.open_parentheses(self) -> Int { @tape.state().open_parentheses() }

// The tape, laid out for showing. This takes time in proportion to its length.
pub fn Calculator.lines(self) -> List<Line> {
  claim paper.are_lines_of(result, @tape, @entries().size)

  paper.lay_out(@tape)
}

// What's on the tape, including the pending operator and the number that's being typed.
pub fn Calculator.entries(self) -> [Entry<A.Number>] { @tape.entries }

// Works out from scratch what a calculator displays when its tape has these entries.
pub fn recompute<A: Arithmetic>(arithmetic: A, order: Order, entries: [Entry<A.Number>]) -> A.Number
    fails ArithmeticError {
  Rules { arithmetic, order }.replay(entries).value()
}

internal spec fn Calculator.is_cleared(self) -> Bool { @input is :cleared }

// Whether there's a × at this index that the user pressed or corrected.
internal spec fn Calculator.has_chosen_times_at(self, at: Int) -> Bool {
  @tape.entries.get(at) is some(:operator(:multiply)) and not @implied_times.has(at)
}

spec fn Calculator.has_no_new_choice(self, earlier: Calculator<A>, except: Int?) -> Bool {
  every at in 0..@tape.entries.size {
    if @has_chosen_times_at(at) { earlier.has_chosen_times_at(at) or except == at }
  }
}

// An operator may replace one that brought an error up, but not once something has been ignored,
// or the calculation would carry on without that.
fn Calculator.ignores(self, key: Key) -> Bool {
  @error() is not none and match key {
    :backspace | :clear | :all_clear => false
    :operator(_) => @has_typed_past_error
    else => true
  }
}
