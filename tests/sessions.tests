// Tries the rules in NOTES.md on generated sessions of keys and corrections.

import calckeys { Calculator, ClearMeaning, Digit, Entry, Key, Line, Operator, Order, recompute }
import calckeys/arithmetic { Arithmetic, ArithmeticError }

// With so few numbers, errors are common.
type Small = Int where -120 <= it <= 120
data SmallNumbers {}

SmallNumbers is Arithmetic {
  Number = Small

  fn zero(self) -> Small { 0 }
  fn hundred(self) -> Small { 100 }
  fn parse(self, digits: Str) -> Small? { Small.of(try digits.to_int()) }
  fn format(self, number: Small) -> Text { "{number}" }
  fn add(self, a: Small, b: Small) -> Small { Small.of(a + b) else fail :overflow }
  fn subtract(self, a: Small, b: Small) -> Small { Small.of(a - b) else fail :overflow }
  fn multiply(self, a: Small, b: Small) -> Small { Small.of(a * b) else fail :overflow }

  fn divide(self, a: Small, b: Small) -> Small {
    if b == 0 { fail :division_by_zero }
    if a % b != 0 { fail :other("Not a whole number") }
    a / b
  }
}

type Pocket = Calculator<SmallNumbers>

// `term` makes longer calculations than single keys would.
type Action = press(Key, Key) | term(Operator, Digit) | enter(Small) | correct(u8, Small, Operator)
data Session { order: Order, actions: List<Action> }

fn act(edit calculator: Pocket, action: Action) {
  match action {
    :press(first, second) => calculator = pressed(calculator, [first, second])
    :term(operator, digit) => calculator = pressed(calculator, [:operator(operator), :digit(digit)])
    :enter(number) => calculator.enter(number)
    :correct(pick, number, operator) => {
      (index, entry) = correction(calculator, pick, number, operator)
      calculator.correct(index, entry) catch _ {}  // A refusal is part of a session too.
    }
  }
}

fn correction(
  calculator: Pocket,
  pick: u8,
  number: Small,
  operator: Operator,
) -> (Int, Entry<Small>) {
  index = Int(pick) % (calculator.entries().size + 1)
  is_operator = calculator.entries().get(index) is some(:operator(_))
  (index, if is_operator { :operator(operator) } else { :number(number) })
}

// The calculator at the start, and after each action.
fn Session.moments(self) -> List<Pocket> {
  var calculator = Calculator.new(SmallNumbers {}, @order)
  var moments: List<Pocket> = [calculator]
  for action in @actions {
    act(edit calculator, action)
    moments.push(calculator)
  }

  moments
}

fn pressed(take calculator: Pocket, keys: [Key]) -> Pocket {
  for key in keys { calculator.press(key) }
  calculator
}

data Face {
  display: Text,
  pending: Operator?,
  clear: ClearMeaning,
  memory: Small?,
  open: Int,
  lines: List<Line>,
}

fn face(calculator: Pocket) -> Face {
  Face {
    display: calculator.display(),
    pending: calculator.pending_operator(),
    clear: calculator.clear_meaning(),
    memory: calculator.memory(),
    open: calculator.open_parentheses(),
    lines: calculator.lines(),
  }
}

test "the text on the display reads as the recomputed tape" (session: Session) {
  for calculator in session.moments() {
    recomputed = recompute(SmallNumbers {}, session.order, calculator.entries()) catch error {
      expect calculator.display() == "{error}"
      continue
    }

    expect calculator.display().trim_suffix(".").to_int() == recomputed
  }
}

test "only the second of two operators counts" (
  session: Session,
  first: Operator,
  second: Operator,
) {
  for calculator in session.moments() {
    expect face(pressed(calculator, [:operator(first), :operator(second)]))
      == face(pressed(calculator, [:operator(second)]))
  }
}

test "no key changes memory on its way into an error or out of one" (
  session: Session,
  keys: List<Key>,
) {
  for before in session.moments() {
    for key in keys + [Key.memory_add, Key.memory_subtract] {
      after = pressed(before, [key])
      if before.error() is not none or after.error() is not none {
        expect after.memory() == before.memory()
      }
    }
  }
}

test "a number that's typed and cleared leaves no trace" (
  session: Session,
  wrong: Digit,
  right: Digit,
) {
  for moment in session.moments() {
    before = pressed(moment, [:clear_entry])
    if pressed(before, [:digit(wrong)]).error() is not none { continue }
    expect face(pressed(before, [:digit(wrong), :negate, :clear, :digit(right)]))
      == face(pressed(before, [:digit(right)]))
  }
}

test "the clear key does what its label says" (session: Session) {
  for calculator in session.moments() {
    meant: Key = if calculator.clear_meaning() is :entry { :clear_entry } else { :all_clear }
    expect face(pressed(calculator, [:clear])) == face(pressed(calculator, [meant]))
  }
}

test "a correction changes one entry or nothing" (
  session: Session,
  pick: u8,
  number: Small,
  operator: Operator,
) {
  for before in session.moments() {
    (index, entry) = correction(before, pick, number, operator)
    var after = copy before
    after.correct(index, entry) catch _ {
      expect face(after) == face(before)
      continue
    }

    expect after.entries() == before.entries()[..index] + [entry] + before.entries()[index + 1..]
    expect after.error() is none or before.error() is not none
  }
}

test "no line is lost from the tape that's shown" (session: Session) {
  for calculator in session.moments() {
    lines = calculator.lines()
    for index, entry in calculator.entries() {
      if entry is :number(number) {
        expect lines.count(line => line.number_index == index and line.amount == "{number}") == 1
      } else if entry is :operator(operator) {
        expect lines.count(
          line => line.operator_index == index and line.label.starts_with(operator.symbol)
        ) == 1
      }
    }
  }
}
