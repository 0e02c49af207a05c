// Lays a tape out as an adding machine prints it, with an operator and its operand on one line.

import ./arithmetic { Arithmetic, ArithmeticError }
import ./evaluation { Entry, Rules, State }
import ./tape { Tape }

pub data Line {
  // Such as "+", "× (", "M+", or "+ 3.00 =" for an equals that repeats.
  label: Text,
  // The formatted number, or the error's message. It's empty on a line such as "AC".
  amount: Text,
  error: ArithmeticError?,
  // The indexes to pass to `correct`, for whichever of the two this line has.
  operator_index: Int?,
  number_index: Int?,
}

pub fn lay_out<A: Arithmetic>(tape: Tape<A>) -> List<Line> {
  claim are_lines_of(result, tape, tape.entries.size)

  var lines = List<Line>()
  for index, entry in tape.entries {
    invariant are_lines_of(lines, tape, index)

    var line = line_for(tape, index)
    follows_operator = tape.entries.get(index - 1) is some(:operator(_))
    if follows_operator
        and entry is :number(_) | :memory_recall | :open
        and lines.pop() is some(operator) {
      line.label = "{operator.label} {line.label}".trim_end()
      line.operator_index = operator.operator_index
    }

    lines.push(line)
  }

  lines
}

fn line_for<A: Arithmetic>(tape: Tape<A>, index: Size) -> Line {
  require index < tape.entries.size

  entry = tape.entries[index]
  after = tape.state_after(index + 1)
  has_number = entry is :number(_) | :memory_recall | :memory_carried(_) | :memory_corrected(_)
  Line {
    label: label_for(tape.rules, tape.state_after(index), entry),
    amount: amount_for(tape.rules.arithmetic, entry, after),
    error: after.error,
    operator_index: if entry is :operator(_) { index } else { none },
    number_index: if has_number { index } else { none },
  }
}

fn label_for<A: Arithmetic>(
  rules: Rules<A>,
  before: State<A.Number>,
  entry: Entry<A.Number>,
) -> Text {
  match entry {
    :number(_) => ""
    :negate => "±"
    :percent => "%"
    :operator(operator) => operator.symbol
    :open => "("
    :close => ")"
    :equals => {
      var repeat = before.operation_to_repeat() else return "="

      // If the operand can't be rounded, that's the error on this line.
      rules.round_item(edit repeat) catch _ {}
      unit = if repeat.is_percent { "%" } else { "" }
      "{repeat.operator.symbol} {rules.arithmetic.format(repeat.operand)}{unit} ="
    }
    :total => "="
    :all_clear => "AC"
    :memory_add => "M+"
    :memory_subtract => "M−"
    :memory_recall => "MR"
    :memory_clear => "MC"
    :memory_carried(_) | :memory_corrected(_) => "M"
  }
}

fn amount_for<A: Arithmetic>(
  arithmetic: A,
  entry: Entry<A.Number>,
  after: State<A.Number>,
) -> Text {
  if after.error is some(error) { return "{error}" }
  match entry {
    // A carried amount goes straight into memory, and never onto the display.
    :number(number) | :memory_carried(number) | :memory_corrected(number) =>
      arithmetic.format(number)
    :negate | :percent | :close | :equals | :total | :memory_add | :memory_subtract
      | :memory_recall => arithmetic.format(after.current)
    :operator(_) | :open | :all_clear | :memory_clear => ""
  }
}

// Whether these are the lines for a tape's first `count` entries, in order and with none left out.
// The spec functions below check the code above, so they mustn't call it.
pub spec fn are_lines_of<A: Arithmetic>(lines: [Line], tape: Tape<A>, count: Int) -> Bool {
  ends = line_ends(tape.entries, count)
  lines.size == ends.size and every n, at in ends { stands_for(lines[n], tape, at) }
}

// The index of each line's last entry. Only an operator and its operand share a line.
spec fn line_ends<N: Owned + Copy>(entries: [Entry<N>], count: Int) -> [Int] {
  claim if count > 0 { result.last() == count - 1 }
  claim every at in result { 0 <= at < count }

  if count <= 0 { return [] }
  earlier = line_ends(entries, count - 1)
  if is_operand(entries, count - 1) {
    earlier[..earlier.size - 1] + [count - 1]
  } else {
    earlier + [count - 1]
  }
}

spec fn is_operand<N: Owned + Copy>(entries: [Entry<N>], at: Int) -> Bool {
  1 <= at < entries.size
    and entries[at - 1] is :operator(_)
    and entries[at] is :number(_) | :memory_recall | :open
}

spec fn stands_for<A: Arithmetic>(line: Line, tape: Tape<A>, at: Int) -> Bool {
  if not 0 <= at < tape.entries.size { return false }
  entry = tape.entries[at]
  after = tape.state_after(at + 1)
  has_amount = if after.error is some(error) {
    line.amount == "{error}"
  } else if entry is :number(number) | :memory_carried(number) | :memory_corrected(number) {
    line.amount == tape.rules.arithmetic.format(number)
  } else if entry is :operator(_) | :open | :all_clear | :memory_clear {
    line.amount == ""
  } else {
    line.amount == tape.rules.arithmetic.format(after.current)
  }

  has_operator = if entry is :operator(_) {
    line.operator_index == at
  } else if is_operand(tape.entries, at) {
    line.operator_index == at - 1
  } else {
    line.operator_index is none
  }

  has_number = if entry is :number(_) | :memory_recall or tape.has_m_line_at(at) {
    line.number_index == at
  } else {
    line.number_index is none
  }

  has_amount and has_operator and has_number and line.error == after.error
}
