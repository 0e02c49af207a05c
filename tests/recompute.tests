import calckeys { Entry, Order, recompute }
import ./helpers { Usd, dollars }

test "an empty tape comes to zero" { expect recompute(dollars, each(Order.all), []) == 0 }

test "the order decides whether a product comes first" {
  entries: List<Entry<Usd>> = [
    :number(2),
    :operator(:add),
    :number(3),
    :operator(:multiply),
    :number(4),
    :equals,
  ]
  expect recompute(dollars, :immediate, entries) == 20
  expect recompute(dollars, :precedence, entries) == 14
}

test "an error lasts until an all-clear" {
  var entries: List<Entry<Usd>> = [:number(1), :operator(:divide), :number(0), :equals, :number(5)]
  expect recompute(dollars, :immediate, entries) fails :division_by_zero
  entries.append([:all_clear, :number(7)])
  expect recompute(dollars, :immediate, entries) == 7
}

test "a number replaces one just before it, though no keys would put both on a tape" {
  entries: List<Entry<Usd>> = [:number(2), :operator(:add), :number(3), :number(4), :equals]
  expect recompute(dollars, each(Order.all), entries) == 6
}
