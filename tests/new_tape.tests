import calckeys { Order }
import ./helpers { after, paper }

test "a new tape's first line shows what's in memory, and its display is zero" {
  calculator = after("3 × 2.5 M+ NEW", each(Order.all))
  expect paper(calculator) == "M 7.50"
  expect calculator.display() == "0.00" and calculator.total() == 0 and calculator.memory() == 7.5
}

test "a running total is carried from tape to tape" {
  order = each(Order.all)
  keys = "19.99 M+ NEW 5.01 M+ MR"
  expect paper(after(keys, order)) == "M 19.99 | 5.01 | M+ 5.01 | MR 25.00"
  expect paper(after("{keys} {each("NEW", "NEW NEW")}", order)) == "M 25.00"
}

test "a negative amount is carried with its sign" {
  expect paper(after("4 M- NEW 10 + MR =", each(Order.all)))
    == "M -4.00 | 10.00 | + MR -4.00 | = 6.00"
}

test "a correction of another line leaves the M line alone" {
  var calculator = after("7.5 M+ NEW 2 + 3 M+ MR", each(Order.all))
  calculator.correct(1, :number(4))
  expect paper(calculator) == "M 7.50 | 4.00 | + 3.00 | M+ 7.00 | MR 14.50"
  expect calculator.memory() == 14.5
}

test "MC leaves the M line alone" {
  calculator = after("7.5 M+ NEW MC 2 M+", each(Order.all))
  expect paper(calculator) == "M 7.50 | MC | 2.00 | M+ 2.00" and calculator.memory() == 2
}

test "an error isn't carried to a new tape" {
  calculator = after("7.5 M+ 1 ÷ 0 = NEW", each(Order.all))
  expect paper(calculator) == "M 7.50"
  expect calculator.error() is none and calculator.display() == "0.00"
}

test "a memory of zero has an M line, and an empty one doesn't" {
  order = each(Order.all)
  expect paper(after("5 M+ 5 M- NEW", order)) == "M 0.00"
  expect after("5 M+ MC NEW", order).lines().is_empty()
}
