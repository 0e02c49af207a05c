import calckeys { Key }
import ./helpers { after, largest_usd, shown }
import ./number_types { Small }
import ./pocket { in_money, pressed, read_amount }
import ./sessions { Session }

test "M+ and M- finish the calculation, and take its answer" {
  expect shown("3 × 2.5 M+") == "7.50"
  expect shown("3 × 2.5 M+ 2 × (4 M+ 1.5 M- MR") == "14.00"
}

test "M+ never repeats an operation or makes up an operand" {
  expect after(each("2 × 3 = M+", "2 × 3 + M+", "2 × 5 = 6 M+", "3 M+ M+")).memory() == 6
  expect shown("2 × 3 M+ = 10 = =") == "10.00"
}

test "an empty memory is recalled as zero" {
  expect after(each("", "5 M+ MC")).memory() is none
  expect shown("7 + MR") == "0.00"
}

test "memory outlasts an all-clear" { expect after("5 M+ AC").memory() == 5 }

test "a recalled number is an entry like any other" {
  expect shown(each("5 M+ 2 + 9 MR =", "1 M+ 2 + MR 5 =", "1 M+ 2 + MR C 5 =")) == "7.00"
  expect shown("10 M+ 200 + MR % =") == "220.00"
}

test "an error in the calculation leaves memory alone" {
  calculator = after("5 M+ 1 ÷ 0 {each("M+", "M-", "= M+", "= MC", "= C")}")
  expect calculator.memory() == 5
}

test "an error that an entered number brings to light leaves memory alone" {
  var calculator = after("5 M+ 1 ÷ (0)")
  calculator.enter(2)
  expect calculator.error() == :division_by_zero and calculator.memory() == 5
}

test "an overflow of memory itself leaves it alone" {
  calculator = after("{largest_usd} M+ 1 M+")
  expect calculator.error() == :overflow and calculator.memory() == largest_usd
}

test "MC doesn't disturb the calculation, and isn't undone with it" {
  keys = each("2 + 1 MC 0", "2 × MC + 10", "2 + MR MC C 10", "2 + MR MC 10", "2 + ( MC ⌫ 10")
  calculator = after("5 M+ {keys}")
  expect calculator.total() == 12 and calculator.open_parentheses() == 0
  expect calculator.memory() is none
}

test "a number that was recalled outlasts MC" { expect shown("5 M+ 2 + MR MC =") == "7.00" }

test "no key changes memory on its way into an error or out of one" (
  session: Session,
  keys: List<Key>,
) {
  for before in session.moments() {
    for key in keys + [Key.memory_add, Key.memory_subtract] {
      changed = pressed(before, [key])
      if before.error() is not none or changed.error() is not none {
        expect changed.memory() == before.memory()
      }
    }
  }
}

test "memory can be worked out from the lines alone" (session: Session) {
  for calculator in session.moments() {
    var memory: Int? = none
    for line in calculator.lines().filter(line => line.error is none) {
      match line.label {
        "M" => memory = in_money(session.numbers, Small(read_amount(line.amount)))
        "M+" => memory = (memory else 0) + read_amount(line.amount)
        "M−" => memory = (memory else 0) - read_amount(line.amount)
        "MC" => memory = none
        else => if line.label.ends_with("MR") { expect read_amount(line.amount) == (memory else 0) }
      }
    }

    expect calculator.memory() == memory
  }
}
