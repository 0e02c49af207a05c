// Tries the rules in NOTES.md on generated sessions of keys, corrections and new tapes.

import calckeys { Calculator, ClearMeaning, Digit, Entry, Key, Line, Operator, Order, recompute }
import ./helpers { corrected, press_all }
import ./number_types { Small, SmallNumbers }
import ./worksheet { work_out }

type Pocket = Calculator<SmallNumbers>

// A correction that suits any tape. `pick` chooses the entry, and that decides which value is used.
pub data Correction { pick: u8, number: Small, operator: Operator }

// The arguments for `correct`. The index may be just past the tape's end.
pub fn Correction.aimed_at(self, calculator: Pocket) -> (Int, Entry<Small>) {
  index = Int(@pick) % (calculator.entries().size + 1)
  is_operator = calculator.entries().get(index) is some(:operator(_))
  (index, if is_operator { :operator(@operator) } else { :number(@number) })
}

// `term` makes longer calculations than single keys would.
type Action = press(Key, Key) | term(Operator, Digit) | enter(Small) | correct(Correction)

data Session {
  numbers: SmallNumbers,
  order: Order,
  first_tape: List<Action>,
  later_tapes: List<List<Action>>,
}

fn act(edit calculator: Pocket, action: Action) {
  match action {
    :press(first, second) => calculator = pressed(calculator, [first, second])
    :term(operator, digit) => calculator = pressed(calculator, [:operator(operator), :digit(digit)])
    :enter(number) => calculator.enter(number)
    :correct(correction) => {
      (index, entry) = correction.aimed_at(calculator)
      calculator.correct(index, entry) catch _ {}  // A refusal is part of a session too.
    }
  }
}

// `carried` is what memory held just before the tape was begun. `moments` has the calculator as it
// was begun, and after each action.
data TapeHistory { carried: Small?, actions: List<Action>, moments: List<Pocket> }

fn Session.tapes(self) -> List<TapeHistory> {
  var calculator = Calculator.new(@numbers, @order)
  var tapes: List<TapeHistory> = [
    TapeHistory {
      carried: none,
      actions: @first_tape,
      moments: play(edit calculator, @first_tape),
    },
  ]
  for actions in @later_tapes {
    carried = calculator.memory()
    calculator.start_new_tape()
    tapes.push(TapeHistory { carried, actions, moments: play(edit calculator, actions) })
  }

  tapes
}

fn Session.moments(self) -> List<Pocket> { @tapes().flat_map(tape => tape.moments) }

fn play(edit calculator: Pocket, actions: [Action]) -> List<Pocket> {
  var moments: List<Pocket> = [calculator]
  for action in actions {
    act(edit calculator, action)
    moments.push(calculator)
  }

  moments
}

fn pressed(take calculator: Pocket, keys: [Key]) -> Pocket {
  for key in keys { calculator.press(key) }
  calculator
}

data Face {
  display: Text,
  pending: Operator?,
  clear: ClearMeaning,
  memory: Small?,
  open: Int,
  lines: List<Line>,
}

fn face(calculator: Pocket) -> Face {
  Face {
    display: calculator.display(),
    pending: calculator.pending_operator(),
    clear: calculator.clear_meaning(),
    memory: calculator.memory(),
    open: calculator.open_parentheses(),
    lines: calculator.lines(),
  }
}

test "the text on the display reads as the recomputed tape" (session: Session) {
  for calculator in session.moments() {
    recomputed = recompute(session.numbers, session.order, calculator.entries()) catch error {
      expect calculator.display() == "{error}"
      continue
    }

    expect calculator.display().trim_suffix(".").to_int() == recomputed
  }
}

test "the tape comes to what it does on a worksheet" (session: Session) {
  for calculator in session.moments() {
    sheets = work_out(session.numbers, session.order, calculator.entries())
    sheet = sheets[sheets.size - 1]
    expect calculator.error() == sheet.error and calculator.memory() == sheet.memory
    expect calculator.open_parentheses() == sheet.open_parentheses()
    if sheet.error is none { expect calculator.value() == sheet.shown }
    counted = sheets[counted_size(calculator)]
    expect total_text(calculator) == ("{counted.total()}" catch error { "{error}" })
  }
}

// How many entries there are, without an operator that has no operand yet and what follows it.
fn counted_size(calculator: Pocket) -> Int {
  entries = calculator.entries()
  at = entries.find_last_where(entry => entry is :operator(_)) else return entries.size
  var rest = entries[at + 1..].filter(entry => entry is not :memory_clear)
  if is_cleared(calculator) { rest.truncate(rest.size - 1) }
  if rest.all(entry => entry is :open) { at } else { entries.size }
}

test "only the second of two operators counts" (
  session: Session,
  first: Operator,
  second: Operator,
) {
  for calculator in session.moments() {
    expect face(pressed(calculator, [:operator(first), :operator(second)]))
      == face(pressed(calculator, [:operator(second)]))
  }
}

test "no key changes memory on its way into an error or out of one" (
  session: Session,
  keys: List<Key>,
) {
  for before in session.moments() {
    for key in keys + [Key.memory_add, Key.memory_subtract] {
      after = pressed(before, [key])
      if before.error() is not none or after.error() is not none {
        expect after.memory() == before.memory()
      }
    }
  }
}

fn ends_any_error(key: Key) -> Bool { key is :backspace | :clear | :all_clear }

test "once something is ignored, only backspace, a clear or a correction ends the error" (
  session: Session,
  term: Small,
  ignored: Key?,
  later: List<Action>,
) {
  if ignored is some(key) and (key is :operator(_) or ends_any_error(key)) { return }
  for moment in session.moments() {
    // A sum that's too large is an error that another operator could put off.
    var calculator = copy moment
    for _ in 0..2 {
      calculator.enter(term)
      calculator.press(:operator(:add))
    }

    if calculator.error() is none { continue }
    if ignored is some(key) { calculator.press(key) } else { calculator.enter(term) }
    for action in later {
      if action is :press(first, second) and [first, second].any(ends_any_error) { continue }
      before = face(calculator)
      act(edit calculator, action)
      if action is not :correct(_) { expect face(calculator) == before }
      if calculator.error() is none { break }
    }
  }
}

test "a number that's typed and cleared leaves no trace" (
  session: Session,
  wrong: Digit,
  right: Digit,
) {
  for moment in session.moments() {
    before = pressed(moment, [:clear_entry])
    if pressed(before, [:digit(wrong)]).error() is not none { continue }
    expect face(pressed(before, [:digit(wrong), :negate, :clear, :digit(right)]))
      == face(pressed(before, [:digit(right)]))
  }
}

type Parenthesis = open | close

test "parentheses that are taken back leave no trace" (session: Session, slips: List<Parenthesis>) {
  for moment in session.moments() {
    // A "(" takes the place of a cleared entry, which doesn't come back.
    var calculator = copy moment
    if is_cleared(calculator) { calculator.press(:digit(0)) }

    // A last × would go with the "(", unless it was pressed.
    if calculator.pending_operator() == :multiply { calculator.press(:operator(:multiply)) }

    var earlier = List<Pocket>()
    for slip in slips {
      after = pressed(calculator, [if slip is :open { Key.open } else { Key.close }])
      if after.entries() != calculator.entries() { earlier.push(replace(edit calculator, after)) }
    }

    for before in reverse earlier {
      calculator.press(:backspace)
      expect calculator.entries() == before.entries()
    }
  }
}

// A digit, or else the point.
type Typed = Digit?

test "digits that are typed after a parenthesis and backspaced away leave no trace" (
  session: Session,
  number: Small,
  signs: List<Bool>,
  typed: List<Typed>,
  next: Key,
) {
  for moment in session.moments() {
    var before = pressed(moment, [:open])
    before.enter(number)
    before.press(:close)
    for is_percent in signs.first_items(2) {
      before.press(if is_percent { :percent } else { :negate })
    }

    slipped =
      pressed(before, typed.map(it => if it is some(digit) { :digit(digit) } else { Key.point }))
    if typed.is_empty() or slipped.error() is not none { continue }

    // The 0 of "0.5" goes with its point.
    shown = slipped.display()
    count = shown.size - if shown.starts_with("0.") { 1 } else { 0 }
    after = pressed(slipped, List.filled(count, Key.backspace))
    expect face(after) == face(before) and total_text(after) == total_text(before)
    expect face(pressed(after, [next, :equals])) == face(pressed(before, [next, :equals]))
  }
}

fn is_cleared(calculator: Pocket) -> Bool {
  last = calculator.entries().last_where(entry => entry is not :memory_clear)
  last is some(:number(_)) and calculator.clear_meaning() is :everything
}

fn expect_nothing_to_repeat(numbers: SmallNumbers, finished: Pocket, new_number: Small) {
  if finished.error() is not none { return }
  expect face(pressed(finished, [:equals])) == face(finished)

  var continued = copy finished
  continued.enter(new_number)
  answer = "{in_money(numbers, new_number)}" catch error { "{error}" }
  expect pressed(continued, [:equals, :equals]).display() == answer
}

test "an equals that leaves out a last operator leaves nothing to repeat" (
  session: Session,
  new_number: Small,
) {
  for moment in session.moments() {
    for operator in [Operator.add, Operator.subtract, Operator.divide] {
      finished = pressed(moment, [:operator(operator), :equals])
      expect_nothing_to_repeat(session.numbers, finished, new_number)
    }
  }
}

type Slip = open | cleared(Digit) | memory_clear

fn Slip.keys(self) -> List<Key> {
  match self {
    :open => [:open]
    :cleared(digit) => [:digit(digit), :clear]
    :memory_clear => [:memory_clear]
  }
}

fn total_text(calculator: Pocket) -> Text {
  "{calculator.total()}" catch error { "{error}" }
}

fn amounts(calculator: Pocket) -> List<Text> {
  calculator.lines().map(line => line.amount).filter(amount => amount != "")
}

test "an operator that's followed only by slips is left out, whatever is corrected later" (
  session: Session,
  operator: Operator?,
  digit: Digit,
  slips: List<Slip>,
  number: Small,
  correction: Correction,
) {
  for moment in session.moments() {
    var before = copy moment
    last = before.entries().last_where(entry => entry is not :memory_clear)
    if last is not some(:close | :equals | :memory_add) { before.enter(number) }

    // With no operator, a × is implied.
    lead: List<Key> = match (operator, last) {
      (some(chosen), _) => [:operator(chosen), :digit(digit), :clear]
      (none, some(:close)) => [:digit(digit), :clear]
      (none, some(:equals | :memory_add)) => continue
      (none, _) => [:open]
    }

    if before.error() is not none or pressed(before, lead[..1]).error() is not none { continue }
    slipped = pressed(before, lead + slips.flat_map(slip => slip.keys()))
    if slips.has(:memory_clear) { before.press(:memory_clear) }
    expect total_text(slipped) == total_text(before)

    answered = pressed(slipped, [:equals])
    expect answered.display() == total_text(before)
    expect amounts(answered) == amounts(before) + [total_text(before)]
    expect_nothing_to_repeat(session.numbers, answered, number)

    for key in [Key.memory_add, Key.memory_subtract] {
      expect pressed(slipped, [key]).memory() == pressed(before, [key]).memory()
      expect amounts(pressed(slipped, [key])) == amounts(pressed(before, [key]))
    }

    (index, entry) = correction.aimed_at(answered)
    revised = corrected(answered, index, entry) catch _ { continue }
    before.correct(index, entry) catch _ {}  // It has no such entry if that was left out.
    expect revised.display() == total_text(before)
  }
}

// Ways to imply a ×, and to take away what came after it. `mend` corrects the last number to 1.
table Fumble | keys: Str {
  open       | "("
  close      | ")"
  bracketed  | "(2)"
  cleared    | "3 C"
  recalled   | "MR C"
  backspace  | "⌫"
  taken_back | "( ⌫"
  failure    | "÷ 0 ("
  percent    | "%"
  store      | "M+"
  forget     | "MC"
  mend       | ""
}

test "equals never squares with a × that was neither pressed nor corrected" (
  session: Session,
  fumbles: List<Fumble>,
  new_number: Small,
) {
  set_time_limit(120s)
  for moment in session.moments() {
    var calculator = copy moment
    for fumble in fumbles {
      press_all(edit calculator, fumble.keys)
      if fumble is :mend
          and calculator.entries().find_last_where(entry => entry is :number(_)) is some(at) {
        calculator.correct(at, :number(1)) catch _ {}
      }

      // A × that the session wrote may have been pressed, but no later one was.
      last = calculator.entries().find_last_where(entry => entry is :operator(_)) else continue
      if last < moment.entries().size or calculator.pending_operator() != :multiply { continue }
      answered = pressed(calculator, [:equals])
      expect answered.display() == total_text(calculator)
      rest = answered.entries().filter(entry => entry is not :memory_clear)
      expect rest[rest.size - 2] is not :operator(_)
      expect_nothing_to_repeat(session.numbers, answered, new_number)
    }
  }
}

test "the clear key does what its label says" (session: Session) {
  for calculator in session.moments() {
    meant: Key = if calculator.clear_meaning() is :entry { :clear_entry } else { :all_clear }
    expect face(pressed(calculator, [:clear])) == face(pressed(calculator, [meant]))
  }
}

test "a correction changes one entry or nothing" (session: Session, correction: Correction) {
  for before in session.moments() {
    (index, entry) = correction.aimed_at(before)
    var after = copy before
    after.correct(index, entry) catch _ {
      expect face(after) == face(before)
      continue
    }

    written: Entry<Small> = match before.entries()[index] {
      :memory_carried(_) | :memory_corrected(_) if session.numbers.has_money =>
        :memory_corrected(correction.number)
      :memory_carried(_) => :memory_carried(correction.number)
      else => entry
    }

    expect after.entries() == before.entries()[..index] + [written] + before.entries()[index + 1..]
    expect after.error() is none or before.error() is not none
  }
}

test "with money rounding, the total, memory and every answer are whole amounts" (
  session: Session,
) {
  for moment in Session { ..session, numbers: SmallNumbers { has_money: true } }.moments() {
    expect (moment.total() catch _ { 0 }) % 7 == 0 and (moment.memory() else 0) % 7 == 0
    for key in [Key.equals, Key.memory_add, Key.memory_subtract] {
      expect (pressed(moment, [key]).value() catch _ { continue }) % 7 == 0
    }
  }
}

test "no line is lost from the tape that's shown" (session: Session) {
  for calculator in session.moments() {
    lines = calculator.lines()
    for index, entry in calculator.entries() {
      if entry is :number(number) {
        expect lines.count(line => line.number_index == index and line.amount == "{number}") == 1
      } else if entry is :operator(operator) {
        expect lines.count(
          line => line.operator_index == index and line.label.starts_with(operator.symbol)
        ) == 1
      }
    }
  }
}

fn read_amount(text: Str) -> Int { text.to_int() else panic("that isn't an amount") }

fn in_money(numbers: SmallNumbers, amount: Small) -> Small {
  if numbers.has_money { numbers.round_to_money(amount) } else { amount }
}

test "memory can be worked out from the lines alone" (session: Session) {
  for calculator in session.moments() {
    var memory: Int? = none
    for line in calculator.lines().filter(line => line.error is none) {
      match line.label {
        "M" => memory = in_money(session.numbers, Small(read_amount(line.amount)))
        "M+" => memory = (memory else 0) + read_amount(line.amount)
        "M−" => memory = (memory else 0) - read_amount(line.amount)
        "MC" => memory = none
        else => if line.label.ends_with("MR") { expect read_amount(line.amount) == (memory else 0) }
      }
    }

    expect calculator.memory() == memory
  }
}

test "a tape's M line stays what memory held when it was begun, until it's corrected" (
  session: Session,
) {
  for tape in session.tapes() {
    var amount = tape.carried
    for at, calculator in tape.moments {
      if amount is not none and tape.actions.get(at - 1) is some(:correct(correction)) {
        var before = copy tape.moments[at - 1]
        (index, entry) = correction.aimed_at(before)
        var is_accepted = true
        before.correct(index, entry) catch _ { is_accepted = false }
        if index == 0 and is_accepted { amount = correction.number }
      }

      lines = calculator.lines()
      expect lines.count(line => line.label == "M") == if tape.carried is none { 0 } else { 1 }
      if amount is some(carried) {
        expect lines[0] == Line {
          label: "M",
          amount: "{carried}",
          error: none,
          operator_index: none,
          number_index: 0,
        }
      }
    }
  }
}

test "any other amount is what the calculation had come to at its line" (session: Session) {
  for calculator in session.moments() {
    entries = calculator.entries()
    var expected = List<Text>()
    for index, entry in entries {
      number = recompute(session.numbers, session.order, entries[..index + 1]) catch error {
        expected.push("{error}")
        continue
      }

      if entry is not (:operator(_)
          | :open
          | :all_clear
          | :memory_clear
          | :memory_carried(_)
          | :memory_corrected(_)) {
        expected.push("{number}")
      }
    }

    lines = calculator.lines().filter(line => line.label != "M" and line.amount != "")
    expect lines.map(line => line.amount) == expected
  }
}

test "a repeated equals names the operation that gave its amount" (session: Session) {
  for moment in session.moments() {
    before = pressed(moment, [:equals])
    shown = before.value() catch _ { continue }
    after = pressed(before, [:equals])
    line = after.lines().last() else continue
    [symbol, operand, "="] = line.label.words().list() else continue

    var by_hand = Calculator.new(session.numbers, session.order)
    by_hand.enter(shown)
    press_all(edit by_hand, symbol)
    by_hand.enter(Small(read_amount(operand.trim_suffix("%"))))
    press_all(edit by_hand, if operand.ends_with("%") { "% =" } else { "=" })
    expect line.amount == by_hand.display()
  }
}

fn begun_with(numbers: SmallNumbers, order: Order, amount: Small) -> Pocket? {
  var calculator = Calculator.new(numbers, order)
  calculator.enter(amount)
  calculator.press(:memory_add)
  if calculator.error() is not none { return none }
  calculator.start_new_tape()
  calculator
}

fn face_below_m_line(calculator: Pocket) -> Face {
  Face { ..face(calculator), lines: calculator.lines()[1..] }
}

test "a corrected M line acts as if that amount had been carried over" (
  numbers: SmallNumbers,
  order: Order,
  wrong: Small,
  right: Small,
  keys: List<Key>,
  next: Key,
) {
  var mistaken = begun_with(numbers, order, wrong) else return
  var meant = begun_with(numbers, order, right) else return
  for key in keys {
    // An error makes a calculator ignore keys, so the tapes would differ if only one had it.
    (after_wrong, after_right) = (pressed(mistaken, [key]), pressed(meant, [key]))
    if (after_wrong.error() is none) != (after_right.error() is none) {
      if after_right.error() is some(error) {
        expect corrected(after_wrong, 0, :number(right)) fails :causes(error)
      } else {
        expect corrected(after_wrong, 0, :number(right)).error() is none
      }

      continue
    }

    mistaken = after_wrong
    meant = after_right
    revised = corrected(mistaken, 0, :number(right))
    expect face_below_m_line(revised) == face_below_m_line(meant)
    expect total_text(revised) == total_text(meant)
    expect face_below_m_line(pressed(revised, [next, :equals]))
      == face_below_m_line(pressed(meant, [next, :equals]))
  }
}
