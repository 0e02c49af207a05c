// The entries so far, with the state after each, so that a key needn't recompute the whole tape.

part proofs/tape

import ./arithmetic { Arithmetic, ArithmeticError }
import ./evaluation { Entry, Operator, Phase, Rules, State, can_follow }

pub type CorrectionError =
  | no_such_entry
  // A number, an MR or the M line can only be corrected to a number, and an operator to an
  // operator.
  | wrong_kind
  | causes(ArithmeticError)

CorrectionError is Shown {
  fn text(self) -> Text {
    match self {
      :no_such_entry => "The tape has no such entry"
      :wrong_kind => "That entry can't be changed in that way"
      :causes(error) => "That would cause an error: {error}"
    }
  }
}

// `states[n]` is the state after the first n entries.
pub type Tape<A: Arithmetic> {
  pub readonly rules: Rules<A>,
  pub readonly entries: List<Entry<A.Number>>,
  states: List<State<A.Number>>,
} where states.size == entries.size + 1
  // No saved state is ever out of date.
  claim identical(@states[0], @rules.start())
  claim every at, entry in @entries { identical(@states[at + 1], @rules.step(@states[at], entry)) }
  claim every at, entry in @entries { can_follow(@states[at], entry, @states[at + 1]) }
  // Only an all-clear follows an error.
  claim every at, entry in @entries { @states[at].error is none or entry is :all_clear }
  claim every state in @states { state.answer_is_final() }

pub fn Tape.new(take rules: Rules<A>) -> Tape<A> {
  Tape { states: [rules.start()], entries: [], rules }
}

pub fn Tape.state(self) -> read State<A.Number> { @states[@entries.size] }

pub fn Tape.state_after(self, count: Size) -> read State<A.Number> {
  require count <= @entries.size

  @states[count]
}

// Whether the last entry is this number, apart from an MC that was pressed after it.
pub spec fn Tape.ends_with(self, number: A.Number) -> Bool {
  at = @entries.size - if @entries.last() is some(:memory_clear) { 2 } else { 1 }
  @entries.get(at) is some(:number(found)) and identical(found, number)
}

// Whether this is the other tape with one more entry.
pub spec fn Tape.extends(self, shorter: Tape<A>, entry: Entry<A.Number>) -> Bool {
  identical(@rules, shorter.rules)
    and identical(@entries, shorter.entries + [entry])
    and identical(@states[..@states.size - 1], shorter.states)
}

// Whether all that an earlier tape had is still here, up to the last entry that isn't a number, a
// change to one, or an MC.
pub spec fn Tape.keeps_calculation(self, earlier: Tape<A>) -> Bool {
  every at, entry in earlier.entries {
    entry is :number(_) | :memory_recall | :negate | :percent | :memory_clear
      or (at < @entries.size and identical(@entries[..at + 1], earlier.entries[..at + 1]))
  }
}

// The operator that these entries end in, apart from any MC. With `skips_operand`, it may also be
// followed by a number and the changes to it.
pub spec fn last_operator<N: Owned + Copy>(entries: [Entry<N>], skips_operand: Bool) -> Operator? {
  last = try entries.last()
  earlier = last_operator(entries[..entries.size - 1], skips_operand)
  match last {
    :operator(operator) => operator
    :memory_clear => earlier
    :number(_) | :memory_recall | :negate | :percent if skips_operand => earlier
    else => none
  }
}

pub spec fn Tape.has_no_new_error(self, earlier: Tape<A>) -> Bool {
  @states.size <= earlier.states.size and every count, state in @states {
    state.error is none or earlier.states[count].error is not none
  }
}

// The entries once a correction is made. The M line stays the M line. This and `justifies` check
// `replacement_for`, so they mustn't call that.
pub spec fn Tape.with_correction(self, index: Int, entry: Entry<A.Number>) -> [Entry<A.Number>] {
  :number(amount) = entry else return @entries.with_item_at(index, entry)
  if not @has_m_line_at(index) { return @entries.with_item_at(index, entry) }
  if @rules.arithmetic.has_money_rounding() {
    @entries.with_item_at(index, :memory_corrected(amount))
  } else {
    @entries.with_item_at(index, :memory_carried(amount))
  }
}

pub spec fn Tape.has_m_line_at(self, index: Int) -> Bool {
  @entries.get(index) is some(:memory_carried(_) | :memory_corrected(_))
}

// Whether this reason for refusing a correction is true.
pub spec fn Tape.justifies(
  self,
  refusal: CorrectionError,
  index: Int,
  entry: Entry<A.Number>,
) -> Bool {
  mistaken = @entries.get(index) else return refusal is :no_such_entry
  match refusal {
    :no_such_entry => false
    :wrong_kind => match mistaken {
      :number(_) | :memory_recall | :memory_carried(_) | :memory_corrected(_) =>
        entry is not :number(_)
      :operator(_) => entry is not :operator(_)
      else => true
    }
    :causes(error) => any count in 0..=@entries.size {
      @states[count].error is none
        and @rules.state_after(@with_correction(index, entry)[..count]).error == error
    }
  }
}

pub fn Tape.push(edit self, take entry: Entry<A.Number>) {
  proved require @state().error is none or entry is :all_clear
  claim @extends(old self, old entry)
  claim can_follow((old self).state(), old entry, @state())

  next = @rules.step(@state(), entry)
  @states.push(next)
  @entries.push(entry)
}

// The index of the calculation's last entry. An MC isn't part of the calculation.
pub fn Tape.last_in_calculation(self) -> Size? {
  claim if result is some(last) { last < @entries.size }

  @entries.find_last_where(entry => entry is not :memory_clear)
}

// Takes back the calculation's last entry, and keeps an MC that came after it.
pub fn Tape.undo(edit self) {
  proved require @state().is_unfinished()
  claim @state().error is none
  claim if (old @entries).last() is some(last) and last is not :memory_clear {
    (old self).extends(self, last)
  }

  claim if (old self).last_in_calculation() is some(last) {
    @state().phase == (old self).state_after(last).phase
  }

  claim every at, entry in old @entries {
    (old self).last_in_calculation() == at
      or entry is :memory_clear
      or identical(@entries.get(at), some(entry))
  }

  claim identical(@state().memory, (old self).state().memory)

  if @last_in_calculation() is some(last) {
    proof memory_clears_change_only_memory(self, last + 1, @entries.size)
    @rewind(last)
  }
}

// Takes back the entries of the current phase, such as a number and its percent sign.
pub fn Tape.undo_phase(edit self) {
  proved require @state().phase is :operand
  claim @state().error is none and @keeps_calculation(old self)
  claim (old self).keeps_calculation(self) and @state().phase is not :operand
  claim identical(@state().memory, (old self).state().memory)

  @rewind(@phase_start())
}

// Whether there's an operator at this index, and nothing after it has carried anything out.
pub spec fn Tape.is_unused_operator(self, at: Int) -> Bool {
  @entries.get(at) is some(:operator(_)) and every later in at + 1..@entries.size {
    @entries[later] is :open | :number(_) | :memory_clear
  }
}

pub spec fn Tape.entries_rewound_to(self, count: Size) -> [Entry<A.Number>] {
  kept = @entries.first_items(count)
  if any at in count..@entries.size { @entries[at] is :memory_clear } {
    kept + [:memory_clear]
  } else {
    kept
  }
}

// Takes back an operator and what follows it, and keeps an MC that came after it.
pub fn Tape.undo_operator(edit self, at: Size) {
  require at <= @entries.size

  proved require @is_unused_operator(at)
  claim @state().error is none and @state().is_same_calculation((old self).state_after(at))
  claim identical(@state().memory, (old self).state().memory)
  claim identical(@rules, old @rules)
  claim at <= @entries.size and identical(@entries[..at], (old @entries)[..at])
  claim identical(@entries, (old self).entries_rewound_to(at))

  @rewind(at)
}

// The index of the operator that the first `count` entries end in, apart from any "(" or MC.
pub fn Tape.operator_before(self, count: Size) -> Size? {
  require count <= @entries.size
  claim if result is some(at) { at < count }

  at = try @entries[..count].find_last_where(entry => entry is not (:open | :memory_clear))
  if @entries[at] is :operator(_) { at } else { none }
}

pub fn Tape.previous_phase(self) -> Phase {
  claim if @state().phase is :operand {
    result.waiting_operator() == last_operator(@entries, skips_operand: true)
  }

  proof phase_has_last_operator(self, @phase_start())
  prove if @state().phase is :operand {
    last_operator(@entries, skips_operand: true) == @states[@phase_start()].phase.waiting_operator()
  } by {
    operand_follows_its_operator(self, @phase_start(), @entries.size)
  }

  @states[@phase_start()].phase
}

// The number of entries that came before the current phase.
fn Tape.phase_start(self) -> Size {
  claim result <= @entries.size

  phase = @state().phase
  @states.find_last_where(state => state.phase != phase) else 0
}

// Keeps the first `count` entries, and an MC if there was one after them.
fn Tape.rewind(edit self, count: Size) {
  require count <= @entries.size

  proved require @states[count].error is none
  proved require @stores_nothing(count, @entries.size)
  claim identical(@state().memory, (old self).state().memory)

  proof memory_is_kept_or_cleared(self, count, @entries.size)
  has_memory_clear = @entries[count..].any(entry => entry is :memory_clear)
  @truncate(count)
  if has_memory_clear { @push(:memory_clear) }
}

fn Tape.truncate(edit self, count: Size) {
  require count <= @entries.size

  @entries.truncate(count)
  @states.truncate(count + 1)
}

// Replaces an entry, and works out all that follows it again. A new error is refused, since it
// would void the entries after it, along with what they had put in memory.
pub fn Tape.correct(edit self, index: Int, entry: Entry<A.Number>) fails CorrectionError {
  claim if fails { identical(self, old self) }
  claim if fails refusal { (old self).justifies(refusal, index, entry) }
  claim if succeeds { 0 <= index < @entries.size }
  claim if succeeds {
    identical(@entries, (old self).with_correction(index, entry))
  }

  claim if succeeds {
    (old self).replacement_for((old @entries)[index], entry) is not none
  }

  claim identical(@rules, old @rules) and @has_no_new_error(old self)

  mistaken = @entries.get(index) else fail :no_such_entry
  replacement = @replacement_for(mistaken, entry) else fail :wrong_kind

  var corrected = copy self
  corrected.truncate(index)
  for at in index..@entries.size {
    invariant identical(corrected.entries, @entries.with_item_at(index, replacement)[..at])

    // This is why the next entry can be pushed: it follows no error that it didn't follow before.
    invariant corrected.has_no_new_error(self)

    corrected.push(if at == index { replacement } else { @entries[at] })
    if corrected.state().error is some(error) and @states[at + 1].error is none {
      proof state_is_replayed(corrected, at + 1)
      fail :causes(error)
    }
  }

  self = corrected
}

// What a correction writes on the tape, or none if it's of the wrong kind.
fn Tape.replacement_for(
  self,
  mistaken: Entry<A.Number>,
  entry: Entry<A.Number>,
) -> Entry<A.Number>? {
  rounds = @rules.arithmetic.has_money_rounding()
  match (mistaken, entry) {
    (:number(_) | :memory_recall, :number(_)) | (:operator(_), :operator(_)) => entry
    (:memory_carried(_) | :memory_corrected(_), :number(amount)) => if rounds {
      :memory_corrected(amount)
    } else {
      :memory_carried(amount)
    }
    else => none
  }
}
