// Works a tape out as one would on paper, by the rules in README.md and NOTES.md. It keeps no
// partial answers, and reads the whole calculation again after each entry. It checks
// evaluation.stet, so it must never call any of that code.

import calckeys { Entry, Operator, Order }
import calckeys/arithmetic { Arithmetic, ArithmeticError }

data Operation<N: Owned + Copy> { operator: Operator, operand: N, is_percent: Bool }

pub type Worksheet<A: Arithmetic> {
  arithmetic: A,
  order: Order,
  // The calculation so far. An answer or an MR is written as the number that it came to.
  written: List<Entry<A.Number>> = [],
  repeat: Operation<A.Number>? = none,
  is_in_parentheses: Bool = false,
  pub readonly shown: A.Number,
  pub readonly memory: A.Number? = none,
  pub readonly error: ArithmeticError? = none,
}

// The blank sheet, and then the sheet after each entry.
pub fn work_out<A: Arithmetic>(
  arithmetic: A,
  order: Order,
  entries: [Entry<A.Number>],
) -> List<Worksheet<A>> {
  var sheets: List<Worksheet<A>> = [Worksheet { arithmetic, order, shown: arithmetic.zero() }]
  for at, entry in entries { sheets.push(sheets[at].after(entry)) }
  sheets
}

fn Worksheet.after(self, entry: Entry<A.Number>) -> Worksheet<A> {
  if @error is not none and entry is not :all_clear { return self }
  var next = copy self
  next.write(entry) catch error { return Worksheet { ..self, error } }
  next
}

pub fn Worksheet.display(self) -> Text {
  if @error is some(error) { "{error}" } else { @arithmetic.format(@shown) }
}

pub fn Worksheet.total(self) -> A.Number fails ArithmeticError {
  if @error is some(error) { fail error }
  @money(@value(@closed()))
}

// A number rounded to money, if the app chose that, and this sheet is outside all parentheses.
fn Worksheet.money(self, number: A.Number) -> A.Number fails ArithmeticError {
  if @is_in_parentheses or not @arithmetic.has_money_rounding() { return number }
  @arithmetic.round_to_money(number)
}

// A spare sheet, for working out what's in a parenthesis.
fn Worksheet.inside(self) -> Worksheet<A> {
  Worksheet { arithmetic: @arithmetic, order: @order, shown: @shown, is_in_parentheses: true }
}

pub fn Worksheet.has_repeat(self) -> Bool { @repeat is not none }

pub fn Worksheet.open_parentheses(self) -> Int {
  @written.count(entry => entry is :open) - @written.count(entry => entry is :close)
}

fn Worksheet.write(edit self, entry: Entry<A.Number>) fails ArithmeticError {
  // An operand that nothing was waiting for begins a new calculation.
  is_awaited = @written.last() is some(:operator(_) | :open)
  if entry is :number(_) | :memory_recall | :open and not is_awaited { @written = [] }
  if entry is :operator(_) | :open | :total | :memory_add | :memory_subtract | :all_clear {
    @repeat = none
  }

  if entry is :percent and is_awaited { @written.push(:number(@shown)) }

  held = @memory else @arithmetic.zero()
  match entry {
    :number(_) | :negate | :percent | :operator(_) | :open | :close => @written.push(entry)
    :equals => @write_answer()
    :total => @written = [:number(@total())]
    :all_clear => {
      @written = []
      @error = none
    }
    :memory_add | :memory_subtract => {
      answer = @total()
      @written = [:number(answer)]
      @memory = if entry is :memory_add {
        @money(@arithmetic.add(held, answer))
      } else {
        @money(@arithmetic.subtract(held, answer))
      }
    }
    :memory_recall => @written.push(:number(held))
    :memory_clear => @memory = none
    :memory_carried(number) => @memory = number
    :memory_corrected(number) => @memory = @money(number)
  }

  @shown = if @open_parentheses() > 0 {
    @inside().settled_part(innermost(@written))
  } else {
    @settled_part(@written)
  }
}

fn Worksheet.write_answer(edit self) fails ArithmeticError {
  if @written.last() is some(:operator(:multiply)) { @written.push(:number(@shown)) }
  var answer = @value(@closed())
  if @repeat is some(operation) {
    answer = @apply(answer, operation)
  } else if @written.last() is not some(:operator(_)) {
    @repeat = @last_operation(@closed())
  }

  @written = [:number(@money(answer))]
}

fn Worksheet.closed(self) -> List<Entry<A.Number>> {
  var closed = copy @written
  for _ in 0..@open_parentheses() { closed.push(:close) }
  closed
}

// What follows the last "(" that's still open.
fn innermost<N: Owned + Copy>(terms: [Entry<N>]) -> [Entry<N>] {
  var depth = 0
  for at, term in reverse terms {
    if term is :close { depth += 1 } else if term is :open { depth -= 1 }
    if depth < 0 { return terms[at + 1..] }
  }

  terms
}

data Split<N: Owned + Copy> { left: [Entry<N>], operator: Operator, right: [Entry<N>] }

// Splits at the operator that's carried out last, if there's one outside all parentheses.
fn split<N: Owned + Copy>(terms: [Entry<N>], order: Order) -> Split<N>? {
  var depth = 0, splits = List<Split<N>>()
  for at, term in terms {
    if term is :open { depth += 1 } else if term is :close { depth -= 1 }
    if depth == 0 and term is :operator(operator) {
      splits.push(Split { left: terms[..at], operator, right: terms[at + 1..] })
    }
  }

  if order is :precedence and splits.any(one => one.is_sum()) { splits.retain(one => one.is_sum()) }
  splits.pop()
}

fn Split.is_sum(self) -> Bool { @operator is :add | :subtract }

// Where the ± and % signs at the end begin.
fn signs_start<N: Owned + Copy>(terms: [Entry<N>]) -> Int {
  (terms.find_last_where(term => term is not (:negate | :percent)) else -1) + 1
}

// The first % among those signs, which makes a factor a rate.
fn rate_sign<N: Owned + Copy>(terms: [Entry<N>]) -> Int? {
  start = signs_start(terms)
  terms[start..].find_where(term => term is :percent).map(at => start + at)
}

// What some terms come to. `base` is the left side of the + or − that they follow, if any.
fn Worksheet.value(self, terms: [Entry<A.Number>], base: A.Number? = none) -> A.Number
    fails ArithmeticError {
  if terms.is_empty() { return @arithmetic.zero() }
  if terms.last() is some(:operator(_)) { return @value(terms[..terms.size - 1], base) }

  parts = split(terms, @order) else {
    end = signs_start(terms)
    operand = if terms[0] is :number(number) { number } else { @inside().value(terms[1..end - 1]) }
    return @signed(operand, terms[end..], base)
  }

  left = @value(parts.left, base)
  answer = @apply(left, @operation(left, parts))
  if not parts.is_sum() and rate_sign(parts.right) is some(at) {
    return @signed(@money(answer), parts.right[at + 1..], base)
  }

  answer
}

fn Worksheet.operation(self, left: A.Number, parts: Split<A.Number>) -> Operation<A.Number>
    fails ArithmeticError {
  Split { operator, right, .. } = parts
  if parts.is_sum() {
    return Operation { operator, operand: @value(right, left), is_percent: false }
  }

  end = rate_sign(right) else right.size
  Operation { operator, operand: @value(right[..end]), is_percent: end < right.size }
}

fn Worksheet.signed(
  self,
  take number: A.Number,
  signs: [Entry<A.Number>],
  base: A.Number?,
) -> A.Number fails ArithmeticError {
  for sign in signs {
    number = if sign is :negate {
      @arithmetic.subtract(@arithmetic.zero(), number)
    } else if base is some(whole) {
      @money(@arithmetic.scale(@money(whole), number, @arithmetic.hundred()))
    } else {
      @arithmetic.divide(number, @arithmetic.hundred())
    }
  }

  number
}

fn Worksheet.apply(self, left: A.Number, operation: Operation<A.Number>) -> A.Number
    fails ArithmeticError {
  right = operation.operand
  match (operation.operator, operation.is_percent) {
    (:add, _) => @arithmetic.add(@money(left), @money(right))
    (:subtract, _) => @arithmetic.subtract(@money(left), @money(right))
    (:multiply, false) => @arithmetic.multiply(left, right)
    (:divide, false) => @arithmetic.divide(left, right)
    (:multiply, true) => @arithmetic.scale(left, right, @arithmetic.hundred())
    (:divide, true) => @arithmetic.scale(left, @arithmetic.hundred(), right)
  }
}

// What the display shows: the last operand, or after an operator, all of that operator's left side.
fn Worksheet.settled_part(self, terms: [Entry<A.Number>], base: A.Number? = none) -> A.Number
    fails ArithmeticError {
  parts = split(terms, @order) else return @value(terms, base)
  if parts.right.is_empty() and parts.is_sum() { return @money(@value(parts.left, base)) }
  if parts.right.is_empty() { return @value(parts.left, base) }
  if parts.is_sum() { return @settled_part(parts.right, @value(parts.left)) }
  if rate_sign(parts.right) is none { @value(parts.right) } else { @value(terms, base) }
}

// What a second equals repeats.
fn Worksheet.last_operation(self, terms: [Entry<A.Number>]) -> Operation<A.Number>?
    fails ArithmeticError {
  parts = split(terms, @order) else {
    if terms.first() is not some(:open) { return none }
    return @inside().last_operation(terms[1..signs_start(terms) - 1])
  }

  if not parts.right.is_empty() { return @operation(@value(parts.left), parts) }

  // A last operator ends the repeat of what a ")" or a % had carried out before it was pressed.
  earlier = try split(parts.left, @order)
  operation = @operation(@value(earlier.left), earlier)
  if operation.is_percent { none } else { operation }
}
