// Turns calculator key presses into a display and a running tape, for any number type.

pub module

// No run of keys may crash a checkout screen.
must only panic explicitly

import ./arithmetic { Arithmetic, ArithmeticError }
import ./draft { Draft }
import ./evaluation { Rules }
import ./keys
import ./paper
import ./tape { Tape, last_operator }

pub type Key = keys.Key
pub type ClearMeaning = keys.ClearMeaning
pub type CorrectionError = tape.CorrectionError
pub type Line = paper.Line
pub type Digit = draft.Digit
pub type Operator = evaluation.Operator
pub type Order = evaluation.Order
pub type Entry<N: Owned + Copy> = evaluation.Entry<N>

// What the tape can't say about its last number: that it's still being typed, and how it's spelled,
// or that it's the zero which holds the place of a cleared entry.
type Input = idle | typing(Draft) | cleared

pub type Calculator<A: Arithmetic> {
  internal readonly tape: Tape<A>,
  input: Input = :idle,
  // The index of each × that was only implied, in order. The tape shows it as if it were pressed.
  implied_times: List<Size> = [],
  // Whether a key or a number has been ignored during the error that's showing.
  internal readonly has_missed_input: Bool = false,
}
  // The digits on the display are the number on the tape.
  claim if @input is :typing(typed) {
    @tape.rules.arithmetic.parse(typed.digits()) is some(number) and @tape.ends_with(number)
  }
  claim if @input is :cleared { @tape.ends_with(@tape.rules.arithmetic.zero()) }
  claim every at in @implied_times { @tape.entries.get(at) is some(:operator(:multiply)) }
  claim every n, at in @implied_times {
    every earlier in @implied_times[..n] { earlier < at }
  }
  claim if @has_missed_input { @tape.state().error is not none }
  // Only the × key and a correction make a × that counts as chosen.
  claim every method except [press, choose_operator, record, correct] {
    @has_no_new_choice(old self, except: none)
  }
  // The arithmetic and the order stay the ones that the app chose.
  claim every pub method { identical(@tape.rules, (old self).tape.rules) }

pub fn Calculator.new(take arithmetic: A, order: Order) -> Calculator<A> {
  claim identical(result.tape.rules, Rules { arithmetic: old arithmetic, order })

  Calculator { tape: Tape.new(Rules { arithmetic, order }) }
}

// Any key can be pressed at any time. One that has no meaning at that point does nothing.
pub fn Calculator.press(edit self, key: Key) {
  // A key that causes an error, or is pressed during one, leaves memory as it was.
  claim if @error() is not none or (old self).error() is not none {
    identical(@memory(), (old self).memory())
  }

  // So does every key but these three.
  claim key is :memory_add | :memory_subtract | :memory_clear
    or identical(@memory(), (old self).memory())

  // Clearing an entry shows zero, and keeps the tape up to its last operator, parenthesis or
  // answer.
  spec clears_entry = key is :clear | :clear_entry and (old self).clear_meaning() is :entry

  claim if clears_entry { identical(@value(), @tape.rules.arithmetic.zero()) }
  claim if clears_entry or key is :clear_entry { @tape.keeps_calculation(old @tape) }

  // Nor does it add anything that would end that calculation, such as an all-clear.
  claim if clears_entry or key is :clear_entry { (old @tape).keeps_calculation(@tape) }

  // While a number is being typed, the clear key never means all-clear.
  claim if @input is :typing(_) { @clear_meaning() is :entry }

  // An operator lights up unless there's an error, and goes out at a key that moves on from it.
  claim if key is :operator(operator) and @error() is none { @pending_operator() == operator }
  claim if key is :percent | :open | :equals | :all_clear | :memory_add | :memory_subtract
        | :memory_recall
      or @input is :typing(_) {
    @pending_operator() is none
  }

  claim if clears_entry {
    @pending_operator() == last_operator(@entries(), skips_operand: true)
  }

  // Once something has been ignored during an error, only these three keys do anything.
  claim if old @has_missed_input and key is not (:backspace | :clear | :all_clear) {
    identical(self, old self)
  }

  // A × only counts as chosen once the × key has put it there.
  claim if key is :operator(:multiply) and not old @has_missed_input {
    @has_no_new_choice(old self, except: @entries().size - 1)
  } else {
    @has_no_new_choice(old self, except: none)
  }

  if @ignores(key) {
    @has_missed_input = true
    return
  }

  match key {
    :digit(digit) => @set_draft(@draft().with_digit(digit))
    :point => @set_draft(@draft().with_point())
    :backspace => @backspace()
    :negate => @negate()
    :percent => if @tape.state().phase is not (:blank | :opened) { @record(:percent) }
    :operator(operator) => @choose_operator(operator)
    :open => @open()
    :close => @close()
    :equals => @equals()
    :clear => if @clear_meaning() is :entry { @clear_entry() } else { @all_clear() }
    :clear_entry => @clear_entry()
    :all_clear => @all_clear()
    :memory_add => @accumulate(:memory_add)
    :memory_subtract => @accumulate(:memory_subtract)
    :memory_recall => @begin_entry(:memory_recall)
    :memory_clear => @clear_memory()
  }
}

// Puts in a number without typing it, such as a field's old amount or a scanned price. The next
// number replaces it, unless an operator comes between.
pub fn Calculator.enter(edit self, take number: A.Number) {
  // Memory is kept, even if the × that's implied after a ")" causes an error.
  claim identical(@memory(), (old self).memory())

  // Only that error, or one that was already showing, keeps the number off the display.
  claim if @error() is none {
    identical(@value(), old number)
  } else {
    (old self).error() is not none or @entries().last() is some(:operator(:multiply))
  }

  claim if old @has_missed_input { identical(self, old self) }

  if @error() is none { @begin_entry(:number(number)) } else { @has_missed_input = true }
}

// Replaces the number, MR, operator or M line's amount at an index of `entries()`, and works out
// all that follows it again, including memory. It can mend an error, but is refused if it would
// cause a new one.
pub fn Calculator.correct(edit self, index: Int, entry: Entry<A.Number>) fails CorrectionError {
  claim if fails { identical(self, old self) }
  claim if succeeds {
    identical(@tape.entries, (old @tape).with_correction(index, entry))
  }

  claim @tape.has_no_new_error(old @tape)

  // It's only refused for a reason that's true, so a harmless correction is always accepted.
  claim if fails refusal { (old @tape).justifies(refusal, index, entry) }

  // No correction gives a tape an M line, or takes it away.
  claim every at in 0..@tape.entries.size {
    @tape.has_m_line_at(at) == (old @tape).has_m_line_at(at)
  }

  // Correcting the M line disturbs neither typing, a cleared entry nor an implied ×.
  claim if (old @tape).has_m_line_at(index) {
    identical(self, Calculator { ..old self, tape: @tape, has_missed_input: @has_missed_input })
  }

  // No other × comes to count as chosen.
  claim @has_no_new_choice(old self, except: index)

  // Operators stay ignored for just as long as the error stays.
  claim @has_missed_input == (old @has_missed_input and @error() is not none)

  last_number = @entries().find_last_where(other => other is :number(_))
  @tape.correct(index, entry)
  if @tape.state().error is none { @has_missed_input = false }
  if last_number == index { @input = :idle }

  // The user has now chosen that operator, so it counts as pressed.
  if @implied_times.find_where(at => at == index) is some(n) { _ = @implied_times.remove(n) }
}

// Drops the tape and the calculation, as for the next customer. Memory is carried over.
pub fn Calculator.start_new_tape(edit self) {
  claim identical(@memory(), (old self).memory()) and identical(@tape.rules, old @tape.rules)
  claim identical(@value(), @tape.rules.arithmetic.zero())

  // The new tape says what was carried over, and nothing else.
  claim if @memory() is some(carried) {
    identical(@tape.entries, [:memory_carried(carried)])
  } else {
    @tape.entries.is_empty()
  }

  var fresh = Tape.new(@tape.rules)
  if @memory() is some(number) { fresh.push(:memory_carried(number)) }
  self = Calculator { tape: fresh }
}

// The number as it's being typed, or else as the arithmetic formats it, or an error's message.
pub fn Calculator.display(self) -> Text {
  spec arithmetic = @tape.rules.arithmetic

  claim if @input is :typing(typed) {
    result == typed.as_typed()
      and identical(arithmetic.parse(result.trim_suffix(".")), some(@value()))
  } else if @error() is some(error) {
    result == "{error}"
  } else {
    result == arithmetic.format(@value())
  }

  if @input is :typing(typed) { return typed.as_typed() }
  @tape.rules.arithmetic.format(@value()) catch error { "{error}" }
}

// The number on the display.
pub fn Calculator.value(self) -> A.Number fails ArithmeticError { @tape.state().value() }

// The amount for a Done button to take: what the calculation comes to as it stands. Unlike equals,
// this never repeats an operation, and it leaves out an operator that has no operand yet.
pub fn Calculator.total(self) -> A.Number fails ArithmeticError {
  @tape.rules.total(@tape.state_after(@abandoned_operator() else @entries().size))
}

pub fn Calculator.error(self) -> ArithmeticError? { @tape.state().error }

// The operator to highlight, from when it's pressed until its right operand is begun, and again if
// that operand is cleared.
pub fn Calculator.pending_operator(self) -> Operator? {
  claim result
    == if @error() is none {
      last_operator(@entries(), skips_operand: @input is :cleared)
    } else {
      none
    }

  proof tape.phase_has_last_operator(@tape, @entries().size)
  phase = if @input is :cleared { @tape.previous_phase() } else { @tape.state().phase }
  if @error() is none and phase is :operator(operator) { operator } else { none }
}

// What the `clear` key would clear now.
pub fn Calculator.clear_meaning(self) -> ClearMeaning {
  if @has_entry() and @input is not :cleared { :entry } else { :everything }
}

// This is none while memory is empty, which is when to hide the M indicator.
pub fn Calculator.memory(self) -> A.Number? { @tape.state().memory }

pub fn Calculator.open_parentheses(self) -> Int { @tape.state().open_parentheses() }

// The tape, laid out for showing. This takes time in proportion to its length.
pub fn Calculator.lines(self) -> List<Line> {
  claim paper.are_lines_of(result, @tape, @entries().size)

  paper.lay_out(@tape)
}

// What's on the tape, including the pending operator and the number that's being typed.
pub fn Calculator.entries(self) -> [Entry<A.Number>] { @tape.entries }

// Works out from scratch what a calculator displays when its tape has these entries.
pub fn recompute<A: Arithmetic>(arithmetic: A, order: Order, entries: [Entry<A.Number>]) -> A.Number
    fails ArithmeticError {
  Rules { arithmetic, order }.replay(entries).value()
}

internal spec fn Calculator.is_cleared(self) -> Bool { @input is :cleared }

// Whether there's a × at this index that the user pressed or corrected.
internal spec fn Calculator.has_chosen_times_at(self, at: Int) -> Bool {
  @tape.entries.get(at) is some(:operator(:multiply)) and not @implied_times.has(at)
}

spec fn Calculator.has_no_new_choice(self, earlier: Calculator<A>, except: Int?) -> Bool {
  every at in 0..@tape.entries.size {
    if @has_chosen_times_at(at) { earlier.has_chosen_times_at(at) or except == at }
  }
}

// An operator may replace one that brought an error up, but not once something has been ignored,
// or the calculation would carry on without that.
fn Calculator.ignores(self, key: Key) -> Bool {
  @error() is not none and match key {
    :backspace | :clear | :all_clear => false
    :operator(_) => @has_missed_input
    else => true
  }
}

fn Calculator.has_entry(self) -> Bool { @error() is none and @tape.state().phase is :entry }

// A new entry takes the place of one that hasn't been used.
fn Calculator.begin_entry(edit self, take entry: Entry<A.Number>) {
  proved require entry is :number(_) | :memory_recall and @error() is none
  claim @pending_operator() is none
  claim identical(@memory(), (old self).memory())

  if @has_entry() { @drop_entry() }
  if @tape.state().phase is :closed { @imply_times() }
  @record(entry)
}

fn Calculator.imply_times(edit self) {
  proved require @error() is none
  claim @tape.extends(old @tape, :operator(:multiply)) and @input is :idle
  claim @implied_times == old @implied_times + [(old @tape).entries.size]

  at = @entries().size
  @record(:operator(:multiply))
  @implied_times.push(at)
}

// The index of an implied × that's followed by nothing, or by just one "(" or number, MCs aside.
internal fn Calculator.trailing_implied_times(self) -> Size? {
  claim if result is some(at) { at < @tape.entries.size }
  claim if result is some(at) { @tape.is_unused_operator(at) and @implied_times.has(at) }
  claim if result is some(at) and @tape.last_in_calculation() is some(last) {
    at <= last and every between in at + 1..last { @tape.entries[between] is :memory_clear }
  }

  claim if @tape.last_in_calculation() is some(last) and @implied_times.has(last) { result == last }
  claim if @tape.last_in_calculation() is some(last) and @tape.entries[last] is :open | :number(_) {
    every at in @implied_times {
      if at < last and every between in at + 1..last { @tape.entries[between] is :memory_clear } {
        result == at
      }
    }
  }

  at = try @implied_times.last()
  last = try @tape.last_in_calculation()

  // The × is never after the last entry, but `<=` shows an app's release that the range is safe.
  if last <= at { return last }
  if @entries()[last] is not (:open | :number(_)) { return none }
  if @entries()[at + 1..last].all(entry => entry is :memory_clear) { at } else { none }
}

// Takes an operator off the tape, with what follows it. An MC stays.
fn Calculator.drop_operator(edit self, at: Size) {
  require at <= @tape.entries.size

  proved require @tape.is_unused_operator(at) and not @has_missed_input
  claim identical(@memory(), (old self).memory())
  claim identical(@tape.entries, (old @tape).entries_rewound_to(at))
  claim @error() is none and @tape.state().is_same_calculation((old @tape).state_after(at))
  claim @input is :idle and not @has_missed_input and identical(@tape.rules, old @tape.rules)

  @input = :idle
  if @implied_times.last() == at { _ = @implied_times.pop() }
  @tape.undo_operator(at)
}

fn Calculator.drop_entry(edit self) {
  proved require @has_entry()

  @input = :idle
  @tape.undo_phase()
}

fn Calculator.draft(self) -> Draft {
  if @input is :typing(typed) { typed } else { Draft() }
}

fn Calculator.set_draft(edit self, take typed: Draft) {
  claim identical(@memory(), (old self).memory())

  // After a ")", the digits are refused, or their × fails, or else they're typed after that ×.
  spec before = old @tape

  claim if before.state().phase is :closed { old @input is :idle }
  claim if before.state().error is none and before.state().phase is :closed {
    identical(self, old self)
      or (@implied_times == old @implied_times + [before.entries.size]
        and if @input is :typing(kept) {
          kept == old typed
            and identical(
              @tape.entries,
              before.entries + [:operator(:multiply), :number(@tape.state().current)],
            )
        } else {
          @error() is not none and identical(@tape.entries, before.entries + [:operator(:multiply)])
        })
  }

  number = @tape.rules.arithmetic.parse(typed.digits()) else return
  @enter(number)

  // This comes last, since the × that's implied after a parenthesis may have just failed.
  if @error() is none { @input = :typing(typed) }
}

// This also takes back a parenthesis, or a key that caused an error. Otherwise the only way out of
// those slips would be to clear the whole calculation.
fn Calculator.backspace(edit self) {
  claim identical(@memory(), (old self).memory())

  // With these claims, the proofs that a slip leaves no trace needn't search this code.
  spec before = old @tape
  spec takes_back = if old @input is :typing(typed) {
    typed.shortened() == Draft() and (old self).trailing_implied_times() is not none
  } else {
    before.state().error is not none or before.state().phase is :opened | :closed
  }

  claim if takes_back { @input is :idle }
  claim if takes_back and (old self).trailing_implied_times() is some(at) {
    identical(@tape.entries, before.entries_rewound_to(at))
      and @tape.state().is_same_calculation(before.state_after(at))
  }

  claim if takes_back
      and (old self).trailing_implied_times() is none
      and before.entries.last() is some(last)
      and last is not :memory_clear {
    before.extends(@tape, last)
  }

  if @input is :typing(typed) {
    // A plain 0 after an implied × would wipe out the bill, so both go.
    shorter = typed.shortened()
    if shorter == Draft() and @trailing_implied_times() is some(at) {
      @drop_operator(at)
    } else {
      @set_draft(shorter)
    }
  } else if @error() is not none or @tape.state().phase is :opened | :closed {
    @has_missed_input = false
    @take_back()
  }
}

// Takes back the calculation's last entry. An implied × goes with the "(" after it, since it would
// be left with no operand.
fn Calculator.take_back(edit self) {
  proved require @tape.state().is_unfinished() and @input is :idle and not @has_missed_input
  claim @error() is none and @input is :idle and not @has_missed_input
  claim identical(@memory(), (old self).memory())

  if @trailing_implied_times() is some(at) { @drop_operator(at) } else { @tape.undo() }
}

// Where there's no number yet, this begins a negative one.
fn Calculator.negate(edit self) {
  claim identical(@memory(), (old self).memory())

  if @input is not :idle or @tape.state().phase is :blank | :opened | :operator(_) {
    @set_draft(@draft().negated())
  } else {
    @record(:negate)
  }
}

fn Calculator.choose_operator(edit self, operator: Operator) {
  proved require not @has_missed_input

  @make_way_for_operator()
  @record(:operator(operator))
}

// Taking an earlier operator off the tape also undoes whatever it worked out, even an error.
fn Calculator.make_way_for_operator(edit self) {
  proved require not @has_missed_input
  claim identical(@memory(), (old self).memory()) and not @has_missed_input
  claim if (old self).error() is none or (old @tape).state().phase is :operator(_) {
    @error() is none
  } else {
    identical(self, old self)
  }

  spec at = (old @tape).entries.size - 1

  claim if (old @tape).entries.get(at) is some(:operator(_)) and not (old @implied_times).has(at) {
    identical(@tape.entries, (old @tape).entries[..at]) and @implied_times == old @implied_times
  }

  if @input is :cleared and @pending_operator() is not none { @drop_entry() }
  match @tape.state().phase {
    :operator(_) => @take_back()
    :blank | :opened => @record(:number(@tape.rules.arithmetic.zero()))
    :entry | :closed | :result => {}
  }
}

fn Calculator.open(edit self) {
  proved require @error() is none
  claim @pending_operator() is none
  claim identical(@memory(), (old self).memory())

  spec before = old @tape
  spec implies_times = before.state().phase is :entry | :closed

  claim @input is :idle and not @has_missed_input
  claim if old @input is not :cleared and not implies_times {
    @tape.extends(before, :open) and @implied_times == old @implied_times
  }

  claim if old @input is not :cleared and implies_times {
    @implied_times == old @implied_times + [before.entries.size]
      and if @error() is none {
        identical(@tape.entries, before.entries + [:operator(:multiply), :open])
      } else {
        identical(@tape.entries, before.entries + [:operator(:multiply)])
      }
  }

  if @input is :cleared { @drop_entry() }
  if @tape.state().phase is :entry | :closed { @imply_times() }
  @record(:open)
}

// An operator outside this parenthesis stays, since even an empty one is its operand once closed.
fn Calculator.close(edit self) {
  claim identical(@memory(), (old self).memory())

  if @open_parentheses() == 0 { return }
  if @pending_operator() is not none { @drop_abandoned_operator() }
  @record(:close)
}

// An equals with nothing to work out or to round is kept off the tape.
fn Calculator.equals(edit self) {
  proved require @error() is none
  claim @pending_operator() is none
  claim identical(@memory(), (old self).memory())

  state = @tape.state()
  is_final = state.phase is :result and not @tape.rules.needs_rounding(state)
  if (state.phase is :blank or is_final) and state.repeat() is none { return }

  // Only a × that was pressed or corrected may stay to square the number before it.
  left_out = if state.phase is :operator(_) {
    @trailing_implied_times()
  } else {
    @abandoned_operator()
  }

  if left_out is some(at) { @drop_operator(at) }
  @record(if left_out is none { :equals } else { :total })
}

fn Calculator.accumulate(edit self, take entry: Entry<A.Number>) {
  proved require entry is :memory_add | :memory_subtract
  claim @pending_operator() is none
  claim if @error() is not none or (old self).error() is not none {
    identical(@memory(), (old self).memory())
  }

  @drop_abandoned_operator()
  @record(entry)
}

// The index of an operator whose operand was begun but never given: it's followed only by open
// parentheses, a cleared entry or both. One with nothing after it is left out by `Rules`.
internal fn Calculator.abandoned_operator(self) -> Size? {
  claim if result is some(at) { at + 1 < @tape.entries.size }
  claim if result is some(at) { @tape.is_unused_operator(at) }
  claim if result is not none {
    @error() is none
      and (@tape.state().phase is :opened or (@input is :cleared and @tape.state().phase is :entry))
  }

  proof tape.last_entry_decides_calculation(@tape)
  last = try @tape.last_in_calculation()
  if @input is not :cleared and @entries()[last] is not :open { return none }
  at = try @tape.operator_before(last)
  proof tape.unused_operator_is_quiet(@tape, at, @entries().size)
  at
}

// The operator goes too, so that no correction or backspace can leave a × for equals to square.
fn Calculator.drop_abandoned_operator(edit self) {
  claim identical(@memory(), (old self).memory())

  if @abandoned_operator() is some(at) { @drop_operator(at) }
}

fn Calculator.clear_entry(edit self) {
  claim identical(@memory(), (old self).memory())

  if not @has_entry() { return }
  @drop_entry()
  @record(:number(@tape.rules.arithmetic.zero()))
  @input = :cleared
}

fn Calculator.all_clear(edit self) {
  @input = :idle
  @has_missed_input = false
  if @tape.state().phase is not :blank { @tape.push(:all_clear) }
}

// This doesn't interrupt a number that's being typed. It goes on the tape even if memory is empty,
// since a correction may yet mend an earlier M+ that failed.
fn Calculator.clear_memory(edit self) {
  proved require @error() is none

  if @entries().last() is not some(:memory_clear) { @tape.push(:memory_clear) }
}

// Ends any typing, and adds an entry to the tape, unless an error has stopped the calculation.
fn Calculator.record(edit self, take entry: Entry<A.Number>) {
  @input = :idle
  if @error() is none { @tape.push(entry) }
}
