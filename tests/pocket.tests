// The calculator that generated sessions use, and the ways to press its keys and to see what its
// user would.

import calckeys { Calculator, ClearMeaning, Key, Line, Operator }
import ./number_types { Small, SmallNumbers }

pub type Pocket = Calculator<SmallNumbers>

pub fn pressed(take calculator: Pocket, keys: [Key]) -> Pocket {
  for key in keys { calculator.press(key) }
  calculator
}

pub data Face {
  display: Text,
  pending: Operator?,
  clear: ClearMeaning,
  memory: Small?,
  open: Int,
  lines: List<Line>,
}

pub fn face(calculator: Pocket) -> Face {
  Face {
    display: calculator.display(),
    pending: calculator.pending_operator(),
    clear: calculator.clear_meaning(),
    memory: calculator.memory(),
    open: calculator.open_parentheses(),
    lines: calculator.lines(),
  }
}

pub fn total_text(calculator: Pocket) -> Text {
  "{calculator.total()}" catch error { "{error}" }
}

pub fn read_amount(text: Str) -> Int { text.to_int() else panic("that isn't an amount") }

pub fn is_cleared(calculator: Pocket) -> Bool {
  last = calculator.entries().last_where(entry => entry is not :memory_clear)
  last is some(:number(_)) and calculator.clear_meaning() is :everything
}

pub fn in_money(numbers: SmallNumbers, amount: Small) -> Small {
  if numbers.has_money { numbers.round_to_money(amount) } else { amount }
}

pub fn expect_nothing_to_repeat(numbers: SmallNumbers, finished: Pocket, new_number: Small) {
  if finished.error() is not none { return }
  expect face(pressed(finished, [:equals])) == face(finished)

  var renewed = copy finished
  renewed.enter(new_number)
  answer = "{in_money(numbers, new_number)}" catch error { "{error}" }
  expect pressed(renewed, [:equals, :equals]).display() == answer
}
