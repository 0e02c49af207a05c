// Facts about a tape that need induction.

part of tape

// Each saved state is the one that recomputing the entries before it gives.
pub proof fn state_is_replayed<A: Arithmetic>(tape: Tape<A>, count: Size) {
  require count <= tape.entries.size
  claim identical(tape.rules.state_after(tape.entries[..count]), tape.state_after(count))

  if count > 0 { state_is_replayed(tape, count - 1) }
}

// If another first entry would give the same state, the rest of the tape can't tell them apart.
pub proof fn first_entry_can_be_swapped<A: Arithmetic>(
  tape: Tape<A>,
  other: Entry<A.Number>,
  count: Size,
) {
  require count < tape.entries.size
  claim if identical(tape.state_after(1), tape.rules.step(tape.rules.start(), other)) {
    identical(
      tape.state_after(count + 1),
      tape.rules.state_after([other] + tape.entries[1..][..count]),
    )
  }

  if count > 0 { first_entry_can_be_swapped(tape, other, count - 1) }
}

// Whether no entry in this range changed memory, other than by clearing it.
spec fn Tape.stores_nothing(self, start: Size, end: Size) -> Bool {
  end <= @entries.size and every at in start..end {
    @entries[at] is :memory_clear or identical(@states[at + 1].memory, @states[at].memory)
  }
}

proof fn memory_is_kept_or_cleared<A: Arithmetic>(tape: Tape<A>, start: Size, end: Size) {
  require start <= end, tape.stores_nothing(start, end)
  claim if any at in start..end { tape.entries[at] is :memory_clear } {
    tape.states[end].memory is none
  } else {
    identical(tape.states[end].memory, tape.states[start].memory)
  }

  if start < end { memory_is_kept_or_cleared(tape, start, end - 1) }
}

proof fn memory_clears_change_only_memory<A: Arithmetic>(tape: Tape<A>, start: Size, end: Size) {
  require start <= end <= tape.entries.size
  require every at in start..end { tape.entries[at] is :memory_clear }
  claim tape.states[end].is_same_calculation(tape.states[start])

  if start < end { memory_clears_change_only_memory(tape, start, end - 1) }
}

pub proof fn entries_decide_tape<A: Arithmetic>(a: Tape<A>, b: Tape<A>) {
  require identical(a.rules, b.rules), identical(a.entries, b.entries)
  claim identical(a, b)

  prove every count in 0..=a.entries.size { identical(a.states[count], b.states[count]) } by {
    // Both states are the one that replaying the same entries gives.
    state_is_replayed(a, count)
    state_is_replayed(b, count)
  }
}

pub proof fn phase_has_last_operator<A: Arithmetic>(tape: Tape<A>, count: Size) {
  require count <= tape.entries.size

  spec phase = tape.state_after(count).phase

  claim phase.waiting_operator() == last_operator(tape.entries[..count], skips_operand: false)
  claim phase is :operand
    or phase.waiting_operator() == last_operator(tape.entries[..count], skips_operand: true)

  if count > 0 { phase_has_last_operator(tape, count - 1) }
}

proof fn operand_follows_its_operator<A: Arithmetic>(tape: Tape<A>, start: Size, end: Size) {
  require start <= end <= tape.entries.size
  require every at in start..end { tape.states[at + 1].phase is :operand }
  claim last_operator(tape.entries[..end], skips_operand: true)
    == last_operator(tape.entries[..start], skips_operand: true)

  if start < end { operand_follows_its_operator(tape, start, end - 1) }
}

pub proof fn last_entry_decides_calculation<A: Arithmetic>(tape: Tape<A>) {
  claim if tape.last_in_calculation() is some(last) {
    tape.state().is_same_calculation(tape.states[last + 1])
  } else {
    tape.state().phase is :blank
  }

  if tape.last_in_calculation() is some(last) {
    memory_clears_change_only_memory(tape, last + 1, tape.entries.size)
  }
}

// What follows an unused operator causes no error, and has nothing to repeat.
pub proof fn unused_operator_is_quiet<A: Arithmetic>(tape: Tape<A>, at: Size, count: Size) {
  require tape.is_unused_operator(at), at + 1 < count <= tape.entries.size
  claim tape.states[count].error is none and not tape.states[count].follows_equals()

  if count > at + 2 { unused_operator_is_quiet(tape, at, count - 1) }
}

// A state that's marked as rounded does show money.
pub proof fn rounded_state_is_money<A: Arithmetic>(tape: Tape<A>, count: Size) {
  require count <= tape.entries.size

  spec state = tape.state_after(count)

  claim if state.is_rounded { tape.rules.is_money(state.current) }

  if count > 0 { rounded_state_is_money(tape, count - 1) }
}

pub spec fn Tape.carried_money(self) -> Bool {
  every entry in @entries {
    if entry is :memory_carried(number) { @rules.is_money(number) }
  }
}

pub proof fn memory_is_money<A: Arithmetic>(tape: Tape<A>, count: Size) {
  require count <= tape.entries.size, tape.carried_money()
  claim if tape.state_after(count).memory is some(held) { tape.rules.is_money(held) }

  if count > 0 { memory_is_money(tape, count - 1) }
}
