// The entries so far, with the state after each, so that a key needn't recompute the whole tape.

import ./arithmetic { Arithmetic }
import ./evaluation { Entry, Rules, State }

// `states[n]` is the state after the first n entries.
pub type Tape<A: Arithmetic> {
  pub readonly rules: Rules<A>,
  pub readonly entries: List<Entry<A.Number>>,
  states: List<State<A.Number>>,
}
  claim @states.size == @entries.size + 1
  // No saved state is ever out of date.
  claim every count, state in @states { identical(state, @rules.replay(@entries[..count])) }

pub fn Tape.new(take rules: Rules<A>) -> Tape<A> {
  Tape { states: [rules.start()], entries: [], rules }
}

pub fn Tape.state(self) -> read State<A.Number> { @states[@entries.size] }

pub fn Tape.push(edit self, take entry: Entry<A.Number>) {
  next = @rules.step(@state(), entry)
  @states.push(next)
  @entries.push(entry)
}

pub fn Tape.pop(edit self) {
  if @entries.pop() is not none { _ = @states.pop() }
}

// Removes the entries that were made in the current phase, such as a number and its change of sign.
pub fn Tape.undo_phase(edit self) {
  phase = @state().phase
  while not @entries.is_empty() and @state().phase == phase { @pop() }
}
