// What each key writes on the tape, or takes off it. `press` picks the handler.

part of calckeys

fn Calculator.draft(self) -> Draft {
  if @input is :typing(typed) { typed } else { Draft() }
}

fn Calculator.set_draft(edit self, take typed: Draft) {
  claim identical(@memory(), (old self).memory())

  // After a ")", the digits are refused, or their × fails, or else they're typed after that ×.
  spec before = old @tape

  claim if before.state().phase is :closed { old @input is :idle }
  claim if before.state().error is none and before.state().phase is :closed {
    identical(self, old self)
      or (@implied_times == old @implied_times + [before.entries.size]
        and if @input is :typing(kept) {
          kept == old typed
            and identical(
              @tape.entries,
              before.entries + [:operator(:multiply), :number(@tape.state().current)],
            )
        } else {
          @error() is not none and identical(@tape.entries, before.entries + [:operator(:multiply)])
        })
  }

  number = @tape.rules.arithmetic.parse(typed.digits()) else return
  @enter(number)

  // This comes last, since the × that's implied after a parenthesis may have just failed.
  if @error() is none { @input = :typing(typed) }
}

// This also takes back a parenthesis, or a key that caused an error. Otherwise the only way out of
// those slips would be to clear the whole calculation.
fn Calculator.backspace(edit self) {
  proved require not @has_typed_past_error
  claim identical(@memory(), (old self).memory())

  // With these claims, the proofs that a slip leaves no trace needn't search this code.
  spec before = old @tape
  spec takes_back = if old @input is :typing(typed) {
    typed.shortened() == Draft() and (old self).trailing_implied_times() is not none
  } else {
    before.state().error is not none or before.state().phase is :opened | :closed
  }

  claim if takes_back { @input is :idle }
  claim if takes_back and (old self).trailing_implied_times() is some(at) {
    identical(@tape.entries, before.entries_rewound_to(at))
      and @tape.state().is_same_calculation(before.state_after(at))
  }

  claim if takes_back
      and (old self).trailing_implied_times() is none
      and before.entries.last() is some(last)
      and last is not :memory_clear {
    before.extends(@tape, last)
  }

  if @input is :typing(typed) {
    // A plain 0 after an implied × would wipe out the bill, so both go.
    shorter = typed.shortened()
    if shorter == Draft() and @operator_dropped_by(:backspace) is some(at) {
      @drop_operator(at)
    } else {
      @set_draft(shorter)
    }
  } else if @error() is not none or @tape.state().phase is :opened | :closed {
    if @operator_dropped_by(:backspace) is some(at) { @drop_operator(at) } else { @tape.undo() }
  }
}

// Where there's no number yet, this begins a negative one.
fn Calculator.negate(edit self) {
  claim identical(@memory(), (old self).memory())

  if @input is not :idle or @tape.state().phase is :blank | :opened | :operator(_) {
    @set_draft(@draft().negated())
  } else {
    @record(:negate)
  }
}

fn Calculator.choose_operator(edit self, operator: Operator) {
  proved require not @has_typed_past_error

  @make_way_for(operator)
  @record(:operator(operator))
}

// Leaves the tape ending in a left operand, which is zero if there's no other. Taking an earlier
// operator off the tape also undoes whatever it worked out, even an error.
fn Calculator.make_way_for(edit self, operator: Operator) {
  proved require not @has_typed_past_error
  claim identical(@memory(), (old self).memory()) and not @has_typed_past_error
  claim if (old self).error() is none or (old @tape).state().phase is :operator(_) {
    @error() is none
  } else {
    identical(self, old self)
  }

  spec at = (old @tape).entries.size - 1

  claim if (old @tape).entries.get(at) is some(:operator(_)) and not (old @implied_times).has(at) {
    identical(@tape.entries, (old @tape).entries[..at]) and @implied_times == old @implied_times
  }

  if @input is :cleared and @pending_operator() is not none { @drop_operand() }
  if @operator_dropped_by(:operator(operator)) is some(at) {
    @drop_operator(at)
  } else if @tape.state().phase is :blank | :opened {
    @record(:number(@tape.rules.arithmetic.zero()))
  }
}

fn Calculator.open(edit self) {
  proved require @error() is none
  claim @pending_operator() is none
  claim identical(@memory(), (old self).memory())

  spec before = old @tape
  spec implies_times = before.state().phase is :operand | :closed

  claim @input is :idle and not @has_typed_past_error
  claim if old @input is not :cleared and not implies_times {
    @tape.extends(before, :open) and @implied_times == old @implied_times
  }

  claim if old @input is not :cleared and implies_times {
    @implied_times == old @implied_times + [before.entries.size]
      and if @error() is none {
        identical(@tape.entries, before.entries + [:operator(:multiply), :open])
      } else {
        identical(@tape.entries, before.entries + [:operator(:multiply)])
      }
  }

  if @input is :cleared { @drop_operand() }
  if @tape.state().phase is :operand | :closed { @imply_times() }
  @record(:open)
}

fn Calculator.close(edit self) {
  claim identical(@memory(), (old self).memory())

  if @open_parentheses() == 0 { return }
  if @operator_dropped_by(:close) is some(at) { @drop_operator(at) }
  @record(:close)
}

// An equals with nothing to work out or to round is kept off the tape.
fn Calculator.equals(edit self) {
  proved require @error() is none
  claim @pending_operator() is none
  claim identical(@memory(), (old self).memory())

  state = @tape.state()
  is_final = state.phase is :result and not @tape.rules.needs_rounding(state)
  if (state.phase is :blank or is_final) and state.operation_to_repeat() is none { return }

  if @operator_dropped_by(:equals) is some(at) {
    @drop_operator(at)
    @record(:total)
  } else {
    @record(:equals)
  }
}

fn Calculator.clear_operand(edit self) {
  claim identical(@memory(), (old self).memory())

  if not @is_giving_operand() { return }
  @drop_operand()
  @record(:number(@tape.rules.arithmetic.zero()))
  @input = :cleared
}

fn Calculator.all_clear(edit self) {
  proved require not @has_typed_past_error

  @input = :idle
  if @tape.state().phase is not :blank { @tape.push(:all_clear) }
}

fn Calculator.accumulate(edit self, key: Key) {
  proved require key is :memory_add | :memory_subtract
  claim @pending_operator() is none
  claim if @error() is not none or (old self).error() is not none {
    identical(@memory(), (old self).memory())
  }

  if @operator_dropped_by(key) is some(at) { @drop_operator(at) }
  @record(if key is :memory_add { :memory_add } else { :memory_subtract })
}

// This doesn't interrupt a number that's being typed. It goes on the tape even if memory is empty,
// since a correction may yet mend an earlier M+ that failed.
fn Calculator.clear_memory(edit self) {
  proved require @error() is none

  if @entries().last() is not some(:memory_clear) { @tape.push(:memory_clear) }
}

fn Calculator.is_giving_operand(self) -> Bool {
  @error() is none and @tape.state().phase is :operand
}

// A new operand takes the place of one that hasn't been used.
fn Calculator.put_operand(edit self, take operand: Entry<A.Number>) {
  proved require operand is :number(_) | :memory_recall and @error() is none
  claim @pending_operator() is none
  claim identical(@memory(), (old self).memory())

  if @is_giving_operand() { @drop_operand() }
  if @tape.state().phase is :closed { @imply_times() }
  @record(operand)
}

fn Calculator.drop_operand(edit self) {
  proved require @is_giving_operand()

  @input = :idle
  @tape.undo_phase()
}

fn Calculator.imply_times(edit self) {
  proved require @error() is none
  claim @tape.extends(old @tape, :operator(:multiply)) and @input is :idle
  claim @implied_times == old @implied_times + [(old @tape).entries.size]

  at = @entries().size
  @record(:operator(:multiply))
  @implied_times.push(at)
}

// Ends any typing, and adds an entry to the tape, unless an error has stopped the calculation.
fn Calculator.record(edit self, take entry: Entry<A.Number>) {
  @input = :idle
  if @error() is none { @tape.push(entry) }
}
