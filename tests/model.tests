// Compares the calculator with a plain evaluator of whole expressions.

import calckeys { Calculator, Digit, Key, Operator, Order }
import ./helpers { keyed }
import ./number_types { Formulas, formula }

type Operand = digit(Digit) | group(Operand, List<Link>) | negated_group(Operand, List<Link>)
data Link { operator: Operator, operand: Operand, is_percent: Bool }

fn chain_keys(first: Operand, links: [Link]) -> List<Key> {
  var keys = operand_keys(first)
  for link in links {
    keys.push(:operator(link.operator))
    keys.append(operand_keys(link.operand))
    if link.is_percent { keys.push(:percent) }
  }

  keys
}

fn operand_keys(operand: Operand) -> List<Key> {
  match operand {
    :digit(digit) => [:digit(digit)]
    :group(first, links) => [Key.open] + chain_keys(first, links) + [Key.close]
    :negated_group(first, links) => [Key.open] + chain_keys(first, links) + [Key.close, Key.negate]
  }
}

fn chain_formula(first: Operand, links: [Link], order: Order) -> Text {
  if links.is_empty() { return operand_formula(first, order) }

  // Split at the operator that's carried out last.
  last_sum = links.find_last_where(link => link.operator is :add | :subtract)
  at = if order is :precedence and last_sum is some(found) { found } else { links.size - 1 }
  link = links[at]
  left = chain_formula(first, links[..at], order)
  if link.operator is :add | :subtract {
    var right = operand_formula(link.operand, order)
    if link.is_percent { right = formula(formula(left, "×", right), "÷", "100") }
    for factor in links[at + 1..] { right = product_formula(right, factor, order) }
    return formula(left, link.operator.symbol, right)
  }

  product_formula(left, link, order)
}

fn product_formula(left: Str, link: Link, order: Order) -> Text {
  right = operand_formula(link.operand, order)
  if not link.is_percent { return formula(left, link.operator.symbol, right) }
  if link.operator is :multiply {
    formula(formula(left, "×", right), "÷", "100")
  } else {
    formula(formula(left, "×", "100"), "÷", right)
  }
}

fn operand_formula(operand: Operand, order: Order) -> Text {
  match operand {
    :digit(digit) => "{digit}"
    :group(first, links) => chain_formula(first, links, order)
    :negated_group(first, links) => formula("0", "−", chain_formula(first, links, order))
  }
}

test "a formula shows what was worked out" {
  expect keyed(Formulas {}, "1.50 - 2 × 3 % =").display() == "(1.50 − ((2 × 3) ÷ 100))"
}

test "any expression comes to what it does on paper" (
  first: Operand,
  links: List<Link>,
  order: Order,
) {
  var calculator = Calculator.new(Formulas {}, order)
  for key in chain_keys(first, links) { calculator.press(key) }
  expected = chain_formula(first, links, order)
  expect calculator.total() == expected
  calculator.press(:equals)
  expect calculator.display() == expected
}
