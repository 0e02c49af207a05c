// What the entries on a tape mean. Each one takes the calculation from one State to the next.

part proofs/evaluation

import ./arithmetic { Arithmetic, ArithmeticError }

pub table Operator | symbol: Str | is_additive: Bool {
  add              | "+"         | true
  subtract         | "−"         | true
  multiply         | "×"         | false
  divide           | "÷"         | false
}

// 2 + 3 × 4 is 20 if it's `immediate`, and 14 by `precedence`.
pub type Order = immediate | precedence

// Anything on the tape.
pub type Entry<N: Owned + Copy> =
  | number(N)
  | negate
  | percent
  | operator(Operator)
  | open
  | close
  | equals
  // An equals that took an operator with no operand off the tape. It repeats nothing, and leaves
  // nothing to repeat.
  | total
  | all_clear
  | memory_add
  | memory_subtract
  | memory_recall
  | memory_clear
  // What was in memory when the tape was begun.
  | memory_carried(N)
  // Takes the place of that once it's corrected, if there's money rounding. The tape keeps every
  // digit of this amount, and memory gets it rounded.
  | memory_corrected(N)

// What came last. An `operand` is the number that the user is giving, with any ± or % on it. It
// lasts until a key such as an operator uses it.
pub type Phase = blank | operand | operator(Operator) | opened | closed | result

pub spec fn Phase.waiting_operator(self) -> Operator? {
  if self is :operator(operator) { operator } else { none }
}

// An operator with its right operand, such as "+ 3" or "× 5%", which is what equals repeats.
pub data Operation<N: Owned + Copy> { operator: Operator, operand: N, is_percent: Bool = false }

// An operator with its left operand, such as "2 +".
data Waiting<N: Owned + Copy> { left: N, operator: Operator }

// In 1 + 2 × 3, "1 +" is the sum and "2 ×" is the product. Immediate order never has both.
// `outer` is what waits outside the innermost parenthesis. States share it, so each stays small.
type Level<N: Owned + Copy> {
  sum: Waiting<N>? = none,
  product: Waiting<N>? = none,
  outer: Frozen<Level<N>>? = none,
  depth: Int = 0,
}
  claim @depth >= 0 and @depth == if @outer is some(outer) { outer.depth + 1 } else { 0 }

pub type State<N: Owned + Copy> {
  // The number on the display, unless there's an error.
  pub readonly current: N,
  pub readonly error: ArithmeticError? = none,
  pub readonly memory: N? = none,
  pub readonly phase: Phase = :blank,
  level: Level<N> = Level {},
  last_operation: Operation<N>? = none,
  // True from an equals until a new calculation is under way. A number alone doesn't start one.
  is_after_equals: Bool = false,
  // Whether `current` is an answer, or a bill so far, that has just been rounded to money.
  pub readonly is_rounded: Bool = false,
}
  claim @error is none or @phase is not :blank

pub fn State.value(self) -> N fails ArithmeticError {
  if @error is some(error) { fail error }
  @current
}

pub fn State.open_parentheses(self) -> Int { @level.depth }

fn State.is_outside_parentheses(self) -> Bool { @level.depth == 0 }

// What equals would repeat now. `Rules.repeat` carries it out.
pub fn State.operation_to_repeat(self) -> Operation<N>? {
  if @is_after_equals { @last_operation } else { none }
}

pub data Rules<A: Arithmetic> { arithmetic: A, order: Order }

pub fn Rules.start(self) -> State<A.Number> { State { current: @arithmetic.zero() } }

pub fn Rules.replay(self, entries: [Entry<A.Number>]) -> State<A.Number> {
  claim identical(result, @state_after(entries))

  var state = @start()
  for entry in entries { state = @step(state, entry) }

  state
}

pub spec fn Rules.state_after(self, entries: [Entry<A.Number>]) -> State<A.Number> {
  last = entries.last() else return @start()
  @step(@state_after(entries[..entries.size - 1]), last)
}

// An entry that fails leaves the numbers as they were, and its error stays until an all-clear.
pub fn Rules.step(self, state: State<A.Number>, entry: Entry<A.Number>) -> State<A.Number> {
  claim can_follow(state, entry, result)
  claim if state.answer_is_final() { result.answer_is_final() }
  claim @accounts_for_memory(state, entry, result)
  claim if state.answer_is_final() { @marks_only_money(state, result) }

  if state.error is not none and entry is not :all_clear { return state }
  var next = copy state
  @carry_out(edit next, entry) catch error {
    return State { ..state, error, phase: phase_after(entry, state.phase, has_failed: true) }
  }

  State { ..next, phase: phase_after(entry, state.phase, has_failed: false) }
}

// What the calculation comes to as it stands, with nothing repeated and no operand made up.
pub fn Rules.total(self, state: State<A.Number>) -> A.Number fails ArithmeticError {
  claim same as Rules.plain_total

  if state.error is some(error) { fail error }
  var finished = copy state
  @end_calculation(edit finished, repeats: false)
  finished.current
}

// Whether the number on the display has yet to be rounded to money, if it's taken as an answer.
pub fn Rules.needs_rounding(self, state: State<A.Number>) -> Bool {
  @arithmetic.has_money_rounding() and not state.is_rounded
}

fn phase_after<N: Owned + Copy>(entry: Entry<N>, before: Phase, has_failed: Bool) -> Phase {
  match entry {
    :number(_) | :memory_recall => :operand
    :negate | :percent => if before is :closed | :result { before } else { :operand }
    :operator(operator) => :operator(operator)
    :open => :opened
    :close => :closed
    :equals | :total | :memory_add | :memory_subtract => :result
    :all_clear | :memory_carried(_) => :blank
    // An error is never blank, or there would be nothing for an all-clear to end.
    :memory_corrected(_) => if has_failed { :result } else { :blank }
    :memory_clear => before
  }
}

fn Rules.carry_out(self, edit state: State<A.Number>, entry: Entry<A.Number>) {
  match entry {
    :number(number) => {
      state.begin_operand()
      state.current = number
    }
    :negate => {
      state.begin_operand()
      state.current = @arithmetic.subtract(@arithmetic.zero(), state.current)
    }
    :percent => {
      state.begin_operand()
      @take_percent(edit state)
    }
    :operator(operator) => {
      state.forget_repeat()
      @finish_product(edit state)
      if operator.is_additive or @order is :immediate { @finish_sum(edit state) }
      if operator.is_additive and state.is_outside_parentheses() { @round_current(edit state) }
    }
    :open => {
      state.forget_repeat()
      state.begin_operand()
      depth = state.level.depth.checked_add(1) else panic("no tape holds 2^63 parentheses")
      state.level = Level { outer: Frozen.of(state.level), depth }
      state.current = @arithmetic.zero()
    }
    :close => @finish_level(edit state)
    :equals => {
      // 5 × = squares. Any other last operator is left out, or 12 + 5 + = would double a bill.
      if state.phase is :operator(:multiply) { state.begin_operand() }
      leaves_out_operator = state.phase is :operator(:add | :subtract | :divide)
      @end_calculation(edit state, repeats: not leaves_out_operator)
    }
    :total => @end_calculation(edit state, repeats: false)
    :all_clear => state = State { ..@start(), memory: state.memory }
    :memory_add => @accumulate(edit state, :add)
    :memory_subtract => @accumulate(edit state, :subtract)
    :memory_recall => {
      state.begin_operand()
      state.current = state.memory else @arithmetic.zero()
    }
    :memory_clear => state.memory = none
    :memory_carried(number) => state.memory = number
    :memory_corrected(number) => {
      var amount = copy number
      @round(edit amount)
      state.memory = amount
    }
  }
}

// Gives the highlighted operator, if there is one, its left operand. That number also stays on the
// display, so that it's the right operand of 5 × =.
fn State.begin_operand(edit self) {
  @is_rounded = false
  :operator(operator) = @phase else return
  waiting = Waiting { left: @current, operator }
  if operator.is_additive { @level.sum = waiting } else { @level.product = waiting }
}

fn State.forget_repeat(edit self) {
  @last_operation = none
  @is_after_equals = false
}

// After × or ÷, the product is finished at once. Dividing the rate by 100 first would lose digits
// in a type with few places, where 7.5% would become 0.08.
fn Rules.take_percent(self, edit state: State<A.Number>) {
  follows_operator = state.level.product is not none or state.level.sum is not none
  if state.level.product.take() is some(product) {
    @finish(edit state, product, is_percent: true)
  } else if state.level.sum is some(sum) {
    state.current = @arithmetic.multiply_by_percent(sum.left, state.current)
  } else {
    state.current = @arithmetic.hundredth(state.current)
  }

  // A tax or a discount is money, but a percentage alone is a rate.
  if follows_operator and state.is_outside_parentheses() { @round(edit state.current) }
}

// Every answer comes from here: that of equals, M+, M− and the total. With `repeats`, it carries
// out what an earlier equals left to repeat, and leaves its last operation for the next. Otherwise
// it does neither.
inline fn Rules.end_calculation(self, edit state: State<A.Number>, repeats: Bool) {
  @finish_all(edit state)
  if repeats {
    if state.operation_to_repeat() is some(operation) { @repeat(edit state, operation) }
    state.is_after_equals = true
  } else {
    state.forget_repeat()
  }

  @round_current(edit state)
}

// This works as it would outside parentheses, wherever the operation was first carried out.
fn Rules.repeat(self, edit state: State<A.Number>, take operation: Operation<A.Number>) {
  if operation.operator.is_additive { @round_current(edit state) }
  @round_item(edit operation)
  state.current = @apply(state.current, operation)
  state.is_rounded = false
}

// Outside parentheses, what's added or subtracted is an item's price.
pub fn Rules.round_item(self, edit operation: Operation<A.Number>) fails ArithmeticError {
  if operation.operator.is_additive { @round(edit operation.operand) }
}

// Rounds the displayed number to money, once. That may be an answer, or the bill so far.
fn Rules.round_current(self, edit state: State<A.Number>) {
  if not @needs_rounding(state) { return }
  @round(edit state.current)
  state.is_rounded = true
}

fn Rules.round(self, edit number: A.Number) {
  if @arithmetic.has_money_rounding() { number = @arithmetic.round_to_money(number) }
}

// Ends the calculation, and adds its answer to memory or subtracts it. Memory is rounded too,
// since in a type such as F64, a sum of whole cents needn't be whole.
fn Rules.accumulate(self, edit state: State<A.Number>, operator: Operator) {
  @end_calculation(edit state, repeats: false)
  held = state.memory else @arithmetic.zero()
  var amount = @apply(held, Operation { operator, operand: state.current })
  @round(edit amount)
  state.memory = amount
}

fn Rules.finish_all(self, edit state: State<A.Number>) {
  spec whole = @comes_to((old state).level, (old state).current)

  claim if succeeds {
    identical(state.current, whole) and identical(state.level, Level {})
  }

  claim if fails error { whole fails error }
  claim state.is_after_equals == (old state).is_after_equals
  claim state.is_rounded == (old state).is_rounded
  claim if identical((old state).level, Level {}) { identical(state, old state) }

  for done in 0..=state.level.depth {
    spec rest = @comes_to(state.level, state.current)

    invariant state.level.depth == (old state).level.depth - done
    invariant if rest succeeds { identical(rest, whole) }
    invariant if rest fails error { whole fails error }

    @finish_level(edit state)
  }
}

fn Rules.finish_level(self, edit state: State<A.Number>) {
  @finish_product(edit state)
  @finish_sum(edit state)
  if state.level.outer.take() is some(outer) { state.level = outer.into_owned() }
}

fn Rules.finish_product(self, edit state: State<A.Number>) {
  if state.level.product.take() is some(waiting) { @finish(edit state, waiting) }
}

fn Rules.finish_sum(self, edit state: State<A.Number>) {
  if state.level.sum.take() is some(waiting) { @finish(edit state, waiting) }
}

fn Rules.finish(
  self,
  edit state: State<A.Number>,
  waiting: Waiting<A.Number>,
  is_percent: Bool = false,
) {
  var operation = Operation { operator: waiting.operator, operand: state.current, is_percent }
  if state.is_outside_parentheses() { @round_item(edit operation) }
  state.current = @apply(waiting.left, operation)
  state.last_operation = operation
}

fn Rules.apply(self, left: A.Number, operation: Operation<A.Number>) -> A.Number {
  Operation { operator, operand, is_percent } = operation
  match operator {
    :add => @arithmetic.add(left, operand)
    :subtract => @arithmetic.subtract(left, operand)
    :multiply if is_percent => @arithmetic.multiply_by_percent(left, operand)
    :multiply => @arithmetic.multiply(left, operand)
    :divide if is_percent => @arithmetic.divide_by_percent(left, operand)
    :divide => @arithmetic.divide(left, operand)
  }
}

// What the proofs need to know of a step, whatever the arithmetic does.
pub spec fn can_follow<N: Owned + Copy>(
  before: State<N>,
  entry: Entry<N>,
  after: State<N>,
) -> Bool {
  if before.error is not none and entry is not :all_clear { return identical(after, before) }
  keeps_memory = identical(after.memory, before.memory)
  after.phase == phase_after(entry, before.phase, after.error is not none) and match entry {
    :number(number) => keeps_memory
      and after.error is none
      and identical(after.current, number)
      and after.is_after_equals == before.is_after_equals
    :operator(_) => keeps_memory and (after.error is not none or not after.is_after_equals)
    :open =>
      keeps_memory and after.error is none and not after.is_after_equals and not after.is_rounded
    :memory_clear => after.memory is none and after.is_same_calculation(before)
    :memory_add | :memory_subtract | :memory_carried(_) | :memory_corrected(_) =>
      keeps_memory or after.error is none
    else => keeps_memory
  }
}

// Whether the last entry can be taken back. One that ended a calculation may have gone into memory.
pub spec fn State.is_unfinished(self) -> Bool {
  @error is not none or @phase is not (:blank | :result)
}

pub spec fn State.follows_equals(self) -> Bool { @is_after_equals }

// Whether two states agree in everything but memory.
pub spec fn State.is_same_calculation(self, other: State<N>) -> Bool {
  identical(self, State { ..other, memory: @memory })
}

// Whether an answer has left nothing waiting. A state that's partway through a step may break this,
// so it can't be a claim on the type.
pub spec fn State.answer_is_final(self) -> Bool {
  if @is_rounded and not identical(@level, Level {}) { return false }
  if @error is not none or not (@is_after_equals or @phase is :result) { return true }
  @phase is not :operator(_) and identical(@level, Level {})
}

// Whether memory changed by just the amount on an entry's line, and an MR shows what memory held.
pub spec fn Rules.accounts_for_memory(
  self,
  before: State<A.Number>,
  entry: Entry<A.Number>,
  after: State<A.Number>,
) -> Bool {
  is_kept = identical(after.memory, before.memory)
  if after.error is not none { return is_kept }
  held = before.memory else @arithmetic.zero()
  match entry {
    :memory_add => @memory_after(held, after.current, adds: true) returns sum
      and identical(after.memory, some(sum))
    :memory_subtract => @memory_after(held, after.current, adds: false) returns rest
      and identical(after.memory, some(rest))
    :memory_recall => is_kept and identical(after.current, held)
    :memory_clear => after.memory is none
    :memory_carried(number) => identical(after.memory, some(number))
    :memory_corrected(number) =>
      @in_money(number) returns amount and identical(after.memory, some(amount))
    else => is_kept
  }
}

pub spec fn Rules.memory_after(self, held: A.Number, amount: A.Number, adds: Bool) -> A.Number
    fails ArithmeticError {
  @in_money(if adds { @arithmetic.add(held, amount) } else { @arithmetic.subtract(held, amount) })
}

// This checks `round`, so it mustn't call that.
pub spec fn Rules.in_money(self, number: A.Number) -> A.Number fails ArithmeticError {
  if @arithmetic.has_money_rounding() { @arithmetic.round_to_money(number) } else { number }
}

// Whether this is a whole amount of money: one that the app's rounding can give.
pub spec fn Rules.is_money(self, number: A.Number) -> Bool {
  any exact: A.Number {
    @in_money(exact) returns amount and identical(amount, number)
  }
}

// Whether a number that's marked as rounded is money, or else was already marked.
pub spec fn Rules.marks_only_money(self, before: State<A.Number>, after: State<A.Number>) -> Bool {
  if not after.is_rounded { return true }
  (before.is_rounded and identical(after.current, before.current)) or @is_money(after.current)
}

pub spec fn Rules.plain_total(self, state: State<A.Number>) -> A.Number fails ArithmeticError {
  if state.error is some(error) { fail error }
  amount = @comes_to(state.level, state.current)
  if state.is_rounded { amount } else { @in_money(amount) }
}

// Carries out all that waits for a number: a product before a sum, from the innermost level out.
spec fn Rules.comes_to(self, level: Level<A.Number>, number: A.Number) -> A.Number
    fails ArithmeticError {
  is_outside = level.outer is none
  inner = @completed(level.sum, @completed(level.product, number, is_outside), is_outside)
  if level.outer is some(outer) { @comes_to(outer, inner) } else { inner }
}

// This checks `finish` and `apply`, so it mustn't call them.
spec fn Rules.completed(
  self,
  waiting: Waiting<A.Number>?,
  right: A.Number,
  is_outside: Bool,
) -> A.Number fails ArithmeticError {
  some(Waiting { left, operator }) = waiting else return right
  match operator {
    :add => @arithmetic.add(left, if is_outside { @in_money(right) } else { right })
    :subtract => @arithmetic.subtract(left, if is_outside { @in_money(right) } else { right })
    :multiply => @arithmetic.multiply(left, right)
    :divide => @arithmetic.divide(left, right)
  }
}
