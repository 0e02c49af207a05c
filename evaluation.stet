// What the entries on a tape mean. Each one takes the calculation from one State to the next.

import ./arithmetic { Arithmetic, ArithmeticError }

pub table Operator | symbol: Str | is_additive: Bool {
  add              | "+"         | true
  subtract         | "−"         | true
  multiply         | "×"         | false
  divide           | "÷"         | false
}

// 2 + 3 × 4 is 20 if it's `immediate`, and 14 by `precedence`.
pub type Order = immediate | precedence

pub type Entry<N: Owned + Copy> =
  | number(N)
  | negate
  | operator(Operator)
  | open
  | close
  | equals
  | all_clear

// What came last. An `entry` is a number that the user gave, and hasn't yet used.
pub type Phase = blank | entry | operator(Operator) | opened | closed | result

// An operation that has yet to be carried out on its right operand.
data Waiting<N: Owned + Copy> { left: N, operator: Operator }

// In 1 + 2 × 3, "1 +" is the sum and "2 ×" is the product. Immediate order never has both.
// `outer` is what waits outside the innermost parenthesis. States share it, so each stays small.
data Level<N: Owned + Copy> {
  sum: Waiting<N>? = none,
  product: Waiting<N>? = none,
  outer: Frozen<Level<N>>? = none,
  depth: Int = 0,
}

pub type State<N: Owned + Copy> {
  // The number on the display, unless there's an error.
  pub readonly current: N,
  pub readonly error: ArithmeticError? = none,
  pub readonly phase: Phase = :blank,
  level: Level<N> = Level {},
}

pub fn State.value(self) -> N fails ArithmeticError {
  if @error is some(error) { fail error }
  @current
}

pub fn State.open_parentheses(self) -> Int { @level.depth }

pub data Rules<A: Arithmetic> { arithmetic: A, order: Order }

pub fn Rules.start(self) -> State<A.Number> { State { current: @arithmetic.zero() } }

pub fn Rules.replay(self, entries: [Entry<A.Number>]) -> State<A.Number> {
  var state = @start()
  for entry in entries { state = @step(state, entry) }
  state
}

// An entry that fails leaves the numbers as they were, and its error stays until an all-clear.
pub fn Rules.step(self, state: State<A.Number>, entry: Entry<A.Number>) -> State<A.Number> {
  if state.error is not none and entry is not :all_clear { return state }
  phase = phase_after(entry, state.phase)
  var next = copy state
  @carry_out(edit next, entry) catch error { return State { ..state, error, phase } }
  State { ..next, phase }
}

fn phase_after<N: Owned + Copy>(entry: Entry<N>, before: Phase) -> Phase {
  match entry {
    :number(_) => :entry
    :negate => if before is :closed | :result { before } else { :entry }
    :operator(operator) => :operator(operator)
    :open => :opened
    :close => :closed
    :equals => :result
    :all_clear => :blank
  }
}

fn Rules.carry_out(self, edit state: State<A.Number>, entry: Entry<A.Number>) {
  match entry {
    :number(number) => {
      state.begin_operand()
      state.current = number
    }
    :negate => {
      state.begin_operand()
      state.current = @arithmetic.subtract(@arithmetic.zero(), state.current)
    }
    :operator(operator) => {
      @finish_product(edit state)
      if operator.is_additive or @order is :immediate { @finish_sum(edit state) }
    }
    :open => {
      state.begin_operand()
      state.level = Level { outer: Frozen.of(state.level), depth: state.level.depth + 1 }
      state.current = @arithmetic.zero()
    }
    :close => @finish_level(edit state)
    :equals => {
      state.begin_operand()
      @finish_all(edit state)
    }
    :all_clear => state = @start()
  }
}

// Gives the highlighted operator, if there is one, its left operand. That number also stays on the
// display, so that it's the right operand of 5 × =.
fn State.begin_operand(edit self) {
  :operator(operator) = @phase else return
  waiting = Waiting { left: @current, operator }
  if operator.is_additive { @level.sum = waiting } else { @level.product = waiting }
}

fn Rules.finish_all(self, edit state: State<A.Number>) {
  for _ in 0..=state.level.depth { @finish_level(edit state) }
}

fn Rules.finish_level(self, edit state: State<A.Number>) {
  @finish_product(edit state)
  @finish_sum(edit state)
  if state.level.outer.take() is some(outer) { state.level = outer.into_owned() }
}

fn Rules.finish_product(self, edit state: State<A.Number>) {
  if state.level.product.take() is some(waiting) { @finish(edit state, waiting) }
}

fn Rules.finish_sum(self, edit state: State<A.Number>) {
  if state.level.sum.take() is some(waiting) { @finish(edit state, waiting) }
}

fn Rules.finish(self, edit state: State<A.Number>, waiting: Waiting<A.Number>) {
  state.current = match waiting.operator {
    :add => @arithmetic.add(waiting.left, state.current)
    :subtract => @arithmetic.subtract(waiting.left, state.current)
    :multiply => @arithmetic.multiply(waiting.left, state.current)
    :divide => @arithmetic.divide(waiting.left, state.current)
  }
}
