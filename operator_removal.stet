// Takes off the tape an operator that never got its operand.
//
// A key's handler asks `operator_dropped_by` whether one should go, and passes its index to
// `drop_operator`. Three searches are behind that answer:
// - `bare_operator` finds one with nothing after it.
// - `abandoned_operator` finds one whose operand was only begun.
// - `trailing_implied_times` finds a × that nobody pressed.
//
// An operator goes so that no later key or correction can make it count. One that stays on the tape
// may still be left out of the answer, by `Rules`. The only other way off the tape is for backspace
// to take back an operator that caused an error, as it does any key.

part of calckeys

// The index of the operator that this key takes off the tape. It's for the key's handler to ask,
// once that has found that the key does something.
inline fn Calculator.operator_dropped_by(self, key: Key) -> Size? {
  match key {
    // 2 + ×: a second operator replaces the first.
    :operator(_) => @bare_operator()
    // 12 ( ⌫: an implied × goes with the "(" or the digit that's taken back.
    :backspace => @trailing_implied_times()
    // (12 × 9 C ): the × goes. In 12 × ( ) it stays, since even an empty parenthesis is an operand.
    :close if @pending_operator() is not none => @abandoned_operator()
    // 5 × =: only a × that was pressed or corrected may stay to square the number before it.
    :equals if @tape.state().phase is :operator(_) => @trailing_implied_times()
    // 12 × 9 C = and 12 × ( M+: the answer leaves it out, as `total` does.
    :equals | :memory_add | :memory_subtract => @abandoned_operator()
    else => none
  }
}

// Takes an operator off the tape, with what follows it. An MC stays.
fn Calculator.drop_operator(edit self, at: Size) {
  require at <= @tape.entries.size

  proved require @tape.is_unused_operator(at) and not @has_typed_past_error
  claim identical(@memory(), (old self).memory())
  claim identical(@tape.entries, (old @tape).entries_rewound_to(at))
  claim @error() is none and @tape.state().is_same_calculation((old @tape).state_after(at))
  claim @input is :idle and not @has_typed_past_error and identical(@tape.rules, old @tape.rules)
  claim if not (old @implied_times).has(at) { @implied_times == old @implied_times }

  @input = :idle
  if @implied_times.last() == at { _ = @implied_times.pop() }
  @tape.undo_operator(at)
}

// The index of an operator that's followed by nothing, MCs aside.
fn Calculator.bare_operator(self) -> Size? {
  claim (result is not none) == (@tape.state().phase is :operator(_))
  claim if result is some(at) { at < @tape.entries.size }
  claim if result is some(at) {
    @tape.is_unused_operator(at) and @tape.last_in_calculation() == at
  }

  proof tape.last_entry_decides_calculation(@tape)
  if @tape.state().phase is :operator(_) { @tape.last_in_calculation() } else { none }
}

// The index of an operator whose operand was begun but never given: it's followed only by open
// parentheses, a cleared operand or both.
internal fn Calculator.abandoned_operator(self) -> Size? {
  claim if result is some(at) { at + 1 < @tape.entries.size }
  claim if result is some(at) { @tape.is_unused_operator(at) }
  claim if result is not none {
    @error() is none
      and (@tape.state().phase is :opened
        or (@input is :cleared and @tape.state().phase is :operand))
  }

  proof tape.last_entry_decides_calculation(@tape)
  last = try @tape.last_in_calculation()
  if @input is not :cleared and @entries()[last] is not :open { return none }
  at = try @tape.operator_before(last)
  proof tape.unused_operator_is_quiet(@tape, at, @entries().size)
  at
}

// The index of an implied × that's followed by nothing, or by just one "(" or number, MCs aside.
internal fn Calculator.trailing_implied_times(self) -> Size? {
  claim if result is some(at) { at < @tape.entries.size }
  claim if result is some(at) { @tape.is_unused_operator(at) and @implied_times.has(at) }
  claim if result is some(at) and @tape.last_in_calculation() is some(last) {
    at <= last and every between in at + 1..last { @tape.entries[between] is :memory_clear }
  }

  claim if @tape.last_in_calculation() is some(last) and @implied_times.has(last) { result == last }
  claim if @tape.last_in_calculation() is some(last) and @tape.entries[last] is :open | :number(_) {
    every at in @implied_times {
      if at < last and every between in at + 1..last { @tape.entries[between] is :memory_clear } {
        result == at
      }
    }
  }

  at = try @implied_times.last()
  last = try @tape.last_in_calculation()

  // The × is never after the last entry, but `<=` shows an app's release that the range is safe.
  if last <= at { return last }
  if @entries()[last] is not (:open | :number(_)) { return none }
  if @entries()[at + 1..last].all(entry => entry is :memory_clear) { at } else { none }
}
