import calckeys { Entry, Order, recompute }
import ./helpers { Usd, dollars }
import ./pocket { Pocket, is_cleared, total_text }
import ./sessions { Session }
import ./worksheet { work_out }

test "an empty tape comes to zero" { expect recompute(dollars, each(Order.all), []) == 0 }

test "the order decides whether a product comes first" {
  entries: List<Entry<Usd>> = [
    :number(2),
    :operator(:add),
    :number(3),
    :operator(:multiply),
    :number(4),
    :equals,
  ]
  expect recompute(dollars, :immediate, entries) == 20
  expect recompute(dollars, :precedence, entries) == 14
}

test "an error lasts until an all-clear" {
  var entries: List<Entry<Usd>> = [:number(1), :operator(:divide), :number(0), :equals, :number(5)]
  expect recompute(dollars, :immediate, entries) fails :division_by_zero
  entries.append([:all_clear, :number(7)])
  expect recompute(dollars, :immediate, entries) == 7
}

test "a number replaces one just before it, though no keys would put both on a tape" {
  entries: List<Entry<Usd>> = [:number(2), :operator(:add), :number(3), :number(4), :equals]
  expect recompute(dollars, each(Order.all), entries) == 6
}

test "the text on the display reads as the recomputed tape" (session: Session) {
  for calculator in session.moments() {
    recomputed = recompute(session.numbers, session.order, calculator.entries()) catch error {
      expect calculator.display() == "{error}"
      continue
    }

    expect calculator.display().trim_suffix(".").to_int() == recomputed
  }
}

// How many entries there are, without an operator that has no operand yet and what follows it.
fn counted_size(calculator: Pocket) -> Int {
  entries = calculator.entries()
  at = entries.find_last_where(entry => entry is :operator(_)) else return entries.size
  var rest = entries[at + 1..].filter(entry => entry is not :memory_clear)
  if is_cleared(calculator) { rest.truncate(rest.size - 1) }
  if rest.all(entry => entry is :open) { at } else { entries.size }
}

test "the tape comes to what it does on a worksheet" (session: Session) {
  for calculator in session.moments() {
    sheets = work_out(session.numbers, session.order, calculator.entries())
    sheet = sheets[sheets.size - 1]
    expect calculator.error() == sheet.error and calculator.memory() == sheet.memory
    expect calculator.open_parentheses() == sheet.open_parentheses()
    if sheet.error is none { expect calculator.value() == sheet.shown }
    counted = sheets[counted_size(calculator)]
    expect total_text(calculator) == ("{counted.total()}" catch error { "{error}" })
  }
}
