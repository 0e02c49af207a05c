// A slow, plain calculator, which follows README.md and NOTES.md to say what each key writes on the
// tape or rubs out. Its answers come from a worksheet. It must never call the real one's code.

import calckeys { ClearMeaning, CorrectionError, Entry, Key, Operator, Order }
import calckeys/arithmetic { Arithmetic, ArithmeticError }
import ./worksheet { Worksheet, work_out }

// What a tape ends in, apart from any MC.
type Ending = nothing | number | operator(Operator) | open | close | answer

fn ending_of<N: Owned + Copy>(entries: [Entry<N>]) -> Ending {
  last = entries.last() else return :nothing
  earlier = entries[..entries.size - 1]
  match last {
    :all_clear | :memory_carried(_) | :memory_corrected(_) => :nothing
    :number(_) | :memory_recall => :number
    :operator(operator) => :operator(operator)
    :open => :open
    :close => :close
    :equals | :total | :memory_add | :memory_subtract => :answer
    :percent if ending_of(earlier) is :operator(_) => :number
    :percent | :negate | :memory_clear => ending_of(earlier)
  }
}

pub type Keypad<A: Arithmetic> {
  arithmetic: A,
  order: Order,
  pub readonly entries: List<Entry<A.Number>> = [],
  typed: Text? = none,
  is_cleared: Bool = false,
  // Where a "(" or a number wrote a × of its own.
  unpressed: Set<Int> = Set(),
  // Whether nothing but operators has been pressed since the latest error came up.
  has_only_operators: Bool = true,
}

pub fn Keypad.new(take arithmetic: A, order: Order) -> Keypad<A> { Keypad { arithmetic, order } }

pub fn Keypad.sheets(self) -> List<Worksheet<A>> { work_out(@arithmetic, @order, @entries) }
pub fn Keypad.sheet(self) -> Worksheet<A> { @sheets()[@entries.size] }
pub fn Keypad.display(self) -> Text { @typed else @sheet().display() }

pub fn Keypad.total(self) -> A.Number fails ArithmeticError {
  var finished = copy self
  if @lacks_operand() { finished.leave_out() }
  finished.sheet().total()
}

pub fn Keypad.pending_operator(self) -> Operator? {
  end = if @is_cleared { @number_start() } else { @entries.size }
  if ending_of(@entries[..end]) is :operator(operator) and not @has_error() {
    operator
  } else {
    none
  }
}

pub fn Keypad.clear_meaning(self) -> ClearMeaning {
  if @has_number() and not @is_cleared { :entry } else { :everything }
}

pub fn Keypad.press(edit self, key: Key) {
  if @has_error() { return @press_during_error(key) }
  ending = ending_of(@entries)
  digits = @typed else "0"
  match key {
    :digit(digit) => @type_in(
      if digits is "0" | "-0" { "{digits.trim_suffix("0")}{digit}" } else { "{digits}{digit}" }
    )
    :point => @type_in(if digits.has('.') { digits } else { "{digits}." })
    :backspace => if @typed is not none {
      shorter = digits.first_bytes(digits.size - 1)
      is_zero = shorter is "" | "-" | "0"
      if is_zero and @is_times_unpressed(@number_start()) {
        @leave_out()
      } else {
        @type_in(if is_zero { "0" } else { shorter })
      }
    } else if ending is :open | :close {
      @rub_out_last()
      if ending is :open and @is_times_unpressed(@entries.size) { @rub_out_last() }
    }
    :negate => if @typed is not none or @is_cleared or ending is :nothing | :open | :operator(_) {
      @type_in(digits.strip_prefix("-") else "-{digits}")
    } else {
      @write(:negate)
    }
    :percent => if ending is not (:nothing | :open) { @write(:percent) }
    :operator(operator) => {
      if @pending_operator() is not none {
        @rub_out_number()
        @rub_out_last()
      }

      if ending is :nothing | :open { @write(:number(@arithmetic.zero())) }
      @write(:operator(operator))
    }
    :open => {
      if @is_cleared { @rub_out_number() }
      if ending_of(@entries) is :number | :close { @write_unpressed_times() }
      @write(:open)
    }
    :close => if @sheet().open_parentheses() > 0 {
      if @is_cleared and ending_of(@entries[..@number_start()]) is :operator(_) { @leave_out() }
      @write(:close)
    }
    :equals => if @lacks_operand() or @is_times_unpressed(@entries.size) {
      @leave_out()
      @write(:total)
    } else if ending is not (:nothing | :answer)
        or @sheet().has_repeat()
        or @has_answer_to_round() {
      @write(:equals)
    }
    :clear => if @clear_meaning() is :entry { @clear_entry() } else { @all_clear() }
    :clear_entry => @clear_entry()
    :all_clear => @all_clear()
    :memory_add | :memory_subtract => {
      if @lacks_operand() { @leave_out() }
      @write(if key is :memory_add { :memory_add } else { :memory_subtract })
    }
    :memory_recall => @write_operand(:memory_recall)
    :memory_clear => if @entries.last() is not some(:memory_clear) { @entries.push(:memory_clear) }
  }
}

pub fn Keypad.enter(edit self, take number: A.Number) {
  if @has_error() { @has_only_operators = false } else { @write_operand(:number(number)) }
}

pub fn Keypad.correct(edit self, index: Int, entry: Entry<A.Number>) fails CorrectionError {
  written: Entry<A.Number> = match (@entries.get(index), entry) {
    (none, _) => fail :no_such_entry
    (some(:number(_) | :memory_recall), :number(_)) | (some(:operator(_)), :operator(_)) => entry
    (some(:memory_carried(_) | :memory_corrected(_)), :number(amount)) => @corrected_m_line(amount)
    else => fail :wrong_kind
  }

  var corrected = copy self
  corrected.entries[index] = written
  corrected.unpressed.retain(at => at != index)
  before = @sheets()
  for count, sheet in corrected.sheets() {
    if sheet.error is some(error) and before[count].error is none { fail :causes(error) }
  }

  if @has_number() and index == @number_start() { corrected.end_typing() }
  self = corrected
}

fn Keypad.corrected_m_line(self, amount: A.Number) -> Entry<A.Number> {
  if @arithmetic.has_money_rounding() { :memory_corrected(amount) } else { :memory_carried(amount) }
}

pub fn Keypad.start_new_tape(edit self) {
  memory = @sheet().memory
  self = Keypad.new(@arithmetic, @order)
  if memory is some(number) { @write(:memory_carried(number)) }
}

fn Keypad.press_during_error(edit self, key: Key) {
  match key {
    :clear | :all_clear => @all_clear()
    :backspace => @rub_out_last()
    :operator(operator) => if @has_only_operators and @entries.last() is some(:operator(_)) {
      @rub_out_last()
      @write(:operator(operator))
    }
    else => @has_only_operators = false
  }
}

fn Keypad.has_error(self) -> Bool { @sheet().error is not none }
fn Keypad.has_number(self) -> Bool { ending_of(@entries) is :number and not @has_error() }

// Whether money rounding was chosen, and a ± or % has changed an answer since it was rounded.
fn Keypad.has_answer_to_round(self) -> Bool {
  last = @entries.last_where(entry => entry is not :memory_clear)
  @arithmetic.has_money_rounding()
    and ending_of(@entries) is :answer
    and last is some(:negate | :percent)
}

// Whether an operator is followed only by a cleared entry, open parentheses or both.
fn Keypad.lacks_operand(self) -> Bool {
  if @has_error() or ending_of(@entries) is :operator(_) { return false }
  var end = if @is_cleared { @number_start() } else { @entries.size }
  while ending_of(@entries[..end]) is :open { end -= 1 }
  ending_of(@entries[..end]) is :operator(_)
}

// Whether the first `count` entries end in a × that nobody pressed, apart from any MC.
fn Keypad.is_times_unpressed(self, count: Int) -> Bool {
  @unpressed.has(
    @entries[..count].find_last_where(entry => entry is not :memory_clear) else return false
  )
}

// Rubs out the last operator, and all that follows it.
fn Keypad.leave_out(edit self) {
  last = @entries.find_last_where(entry => entry is :operator(_))
  @rub_out_from(last else panic("there's no operator to leave out"))
}

// Where the number that the tape ends in begins.
fn Keypad.number_start(self) -> Int {
  var start = @entries.size
  while ending_of(@entries[..start]) is :number { start -= 1 }
  start
}

fn Keypad.type_in(edit self, take digits: Text) {
  @enter(@arithmetic.parse(digits.trim_suffix(".")) else return)
  if not @has_error() { @typed = digits }
}

fn Keypad.clear_entry(edit self) {
  if not @has_number() { return }
  @enter(@arithmetic.zero())
  @is_cleared = true
}

fn Keypad.all_clear(edit self) {
  @end_typing()
  if ending_of(@entries) is not :nothing { @entries.push(:all_clear) }
}

fn Keypad.write_operand(edit self, take operand: Entry<A.Number>) {
  @rub_out_number()
  if ending_of(@entries) is :close { @write_unpressed_times() }
  @write(operand)
}

fn Keypad.write_unpressed_times(edit self) {
  @unpressed.add(@entries.size)
  @write(:operator(:multiply))
}

fn Keypad.write(edit self, take entry: Entry<A.Number>) {
  @end_typing()
  if @has_error() { return }
  @entries.push(entry)
  @has_only_operators = true
}

fn Keypad.rub_out_number(edit self) {
  if @has_number() { @rub_out_from(@number_start()) }
}

fn Keypad.rub_out_last(edit self) {
  last = @entries.find_last_where(entry => entry is not :memory_clear)
  @rub_out_from(last else panic("there's nothing to rub out"))
}

fn Keypad.rub_out_from(edit self, start: Int) {
  @end_typing()
  rubbed_out = @entries.split_off(start)
  @unpressed.retain(at => at < start)
  if rubbed_out.any(entry => entry is :memory_clear) { @entries.push(:memory_clear) }
}

fn Keypad.end_typing(edit self) {
  @typed = none
  @is_cleared = false
}
