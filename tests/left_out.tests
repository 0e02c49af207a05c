// An operator that has no operand yet, because that was cleared or never given.

import calckeys { Digit, Key, Operator, Order }
import ./helpers { after, corrected, largest_usd, paper, shown }
import ./number_types { Small }
import ./pocket { Pocket, expect_nothing_to_repeat, pressed, total_text }
import ./sessions { Correction, Session }

test "a cleared slip doesn't wipe out the bill" {
  var calculator = after("12 × 99 C", each(Order.all))
  expect calculator.display() == "0.00" and calculator.pending_operator() == :multiply
  expect calculator.total() == 12
  for _ in 0..2 {
    calculator.press(:equals)
    expect calculator.display() == "12.00"
  }

  expect paper(calculator) == "12.00 | = 12.00"
  calculator.correct(0, :number(20))
  expect calculator.display() == "20.00"
}

test "a closing parenthesis leaves out an operator and its cleared entry" {
  order = each(Order.all)
  expect shown("(12 × 99 C) + 1 =", order) == "13.00"
  expect paper(after("(12 ÷ 99 C)", order)) == "( | 12.00 | ) 12.00"
  expect shown("12 × 99 C ) 3 =", order) == "36.00"
}

test "M+ and M- leave it out, and an MC makes no difference" {
  order = each(Order.all)
  calculator = after("4.50 × 3 M+ 12 ÷ 99 C M+", order)
  expect calculator.display() == "12.00" and calculator.error() is none
  expect calculator.memory() == 25.5
  expect after("4.50 × 3 M+ 12 ÷ 99 C MC M+", order).memory() == 12
  expect after("4.50 × 3 M+ 12 ( M-", order).memory() == 1.5
}

test "parentheses that are still open aren't an operand" {
  keys = each("12 (", "12 × ( (", "12 ÷ ( 7 C", "12 ÷ MC ( MC ( 7 MC C MC", "(2 + (10 × (")
  var calculator = after(keys, each(Order.all))
  expect calculator.total() == 12
  calculator.press(:equals)
  expect calculator.display() == "12.00" and calculator.open_parentheses() == 0
}

test "the equals that leaves it out repeats nothing, and nor does the next" {
  order = each(Order.all)
  expect shown(each("2 + 3 × 99 C = =", "2 + 3 = × 99 C = =", "2 + 3 ( = ="), order) == "5.00"
  expect shown("2 + 3 × 99 C = 10 =", order) == "10.00"
}

test "any other zero still counts" {
  keys = each(
    "12 × 0 =",
    "12 × 9 ⌫ =",
    "12 × 99 C % =",
    "12 ( ) =",
    "12 × ( 7 C ) =",
    "99 C =",
    "12 × MR =",
    "12 × 99 C ± =",
    "12 × ( 7 C ) ⌫ =",
    "12 × ( 7 C + =",
  )
  expect shown(keys, each(Order.all)) == "0.00"
}

test "a zero that's entered in place of a cleared entry counts" {
  var calculator = after("12 × 99 C", each(Order.all))
  calculator.enter(0)
  expect calculator.total() == 0
}

test "a cleared entry that's corrected counts" {
  var calculator = after("12 × 99 C", each(Order.all))
  calculator.correct(2, :number(3))
  expect calculator.total() == 36
  calculator.press(:equals)
  expect calculator.display() == "36.00"
}

test "correcting anything else doesn't make a cleared entry count" {
  var calculator = after("12 + 99 C", each(Order.all))
  calculator.correct(0, :number(20))
  calculator.correct(1, :operator(each(Operator.all)))
  expect calculator.total() == 20
  calculator.press(:equals)
  expect calculator.display() == "20.00"
}

test "taking back the key that left it out doesn't bring it back" {
  order = each(Order.all)
  expect shown(each("(12 × 99 C ) ⌫ =", "((12) 9 C ) ⌫ ="), order) == "12.00"
  expect shown("{largest_usd} M+ 12 {each("× 99 C", "(")} M+ ⌫ =", order) == "12.00"
}

test "an error in what's left still shows, and leaves memory alone" {
  calculator = after("5 M+ {largest_usd} + 1 × 9 C {each("=", "M+")}", :precedence)
  expect calculator.error() == :overflow and calculator.memory() == 5
}

type Slip = open | cleared(Digit) | memory_clear

fn Slip.keys(self) -> List<Key> {
  match self {
    :open => [:open]
    :cleared(digit) => [:digit(digit), :clear]
    :memory_clear => [:memory_clear]
  }
}

fn amounts(calculator: Pocket) -> List<Text> {
  calculator.lines().map(line => line.amount).filter(amount => amount != "")
}

test "an operator that's followed only by slips is left out, whatever is corrected later" (
  session: Session,
  operator: Operator?,
  digit: Digit,
  slips: List<Slip>,
  number: Small,
  correction: Correction,
) {
  for moment in session.moments() {
    var before = copy moment
    last = before.entries().last_where(entry => entry is not :memory_clear)
    if last is not some(:close | :equals | :memory_add) { before.enter(number) }

    // With no operator, a × is implied.
    lead: List<Key> = match (operator, last) {
      (some(chosen), _) => [:operator(chosen), :digit(digit), :clear]
      (none, some(:close)) => [:digit(digit), :clear]
      (none, some(:equals | :memory_add)) => continue
      (none, _) => [:open]
    }

    if before.error() is not none or pressed(before, lead[..1]).error() is not none { continue }
    slipped = pressed(before, lead + slips.flat_map(slip => slip.keys()))
    if slips.has(:memory_clear) { before.press(:memory_clear) }
    expect total_text(slipped) == total_text(before)

    answered = pressed(slipped, [:equals])
    expect answered.display() == total_text(before)
    expect amounts(answered) == amounts(before) + [total_text(before)]
    expect_nothing_to_repeat(session.numbers, answered, number)

    for key in [Key.memory_add, Key.memory_subtract] {
      expect pressed(slipped, [key]).memory() == pressed(before, [key]).memory()
      expect amounts(pressed(slipped, [key])) == amounts(pressed(before, [key]))
    }

    (index, entry) = correction.aimed_at(answered)
    revised = corrected(answered, index, entry) catch _ { continue }
    before.correct(index, entry) catch _ {}  // It has no such entry if that was left out.
    expect revised.display() == total_text(before)
  }
}
