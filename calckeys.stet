// Turns calculator key presses into a display and a running tape, for any number type.

pub module

import ./arithmetic { Arithmetic, ArithmeticError }
import ./evaluation { Rules }

pub type Operator = evaluation.Operator
pub type Order = evaluation.Order
pub type Entry<N: Owned + Copy> = evaluation.Entry<N>

// Works out from scratch what a calculator displays when its tape has these entries.
pub fn recompute<A: Arithmetic>(arithmetic: A, order: Order, entries: [Entry<A.Number>]) -> A.Number
    fails ArithmeticError {
  Rules { arithmetic, order }.replay(entries).value()
}
