// The entries so far, with the state after each, so that a key needn't recompute the whole tape.

import ./arithmetic { Arithmetic }
import ./evaluation { Entry, Rules, State }

// `states[n]` is the state after the first n entries.
pub type Tape<A: Arithmetic> {
  pub readonly rules: Rules<A>,
  pub readonly entries: List<Entry<A.Number>>,
  states: List<State<A.Number>>,
}
  claim @states.size == @entries.size + 1
  // No saved state is ever out of date.
  claim every count, state in @states { identical(state, @rules.replay(@entries[..count])) }

pub fn Tape.new(take rules: Rules<A>) -> Tape<A> {
  Tape { states: [rules.start()], entries: [], rules }
}

pub fn Tape.state(self) -> read State<A.Number> { @states[@entries.size] }

pub fn Tape.push(edit self, take entry: Entry<A.Number>) {
  next = @rules.step(@state(), entry)
  @states.push(next)
  @entries.push(entry)
}

// Takes back the calculation's last entry. An MC isn't part of the calculation, so it stays.
pub fn Tape.undo(edit self) {
  if @entries.find_last_where(entry => entry is not :memory_clear) is some(last) { @rewind(last) }
}

// Takes back the entries of the current phase, such as a number and its percent sign.
pub fn Tape.undo_phase(edit self) {
  phase = @state().phase
  if @states.find_last_where(state => state.phase != phase) is some(count) { @rewind(count) }
}

// Keeps the first `count` entries. If memory has been cleared since, it stays cleared.
fn Tape.rewind(edit self, count: Size) {
  require count <= @entries.size

  was_memory_empty = @state().memory is none
  @entries.truncate(count)
  @states.truncate(count + 1)
  if was_memory_empty and @state().memory is not none { @push(:memory_clear) }
}
