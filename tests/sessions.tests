// Generates sessions of keys, corrections and new tapes. A test that takes a `Session` tries its
// rule at each of that session's moments, and is filed with the other tests of its subject.

import calckeys { Calculator, Digit, Entry, Key, Operator, Order }
import ./number_types { Small, SmallNumbers }
import ./pocket { Pocket, pressed }

// A correction that suits any tape. `pick` chooses the entry, and that decides which value is used.
pub data Correction { pick: u8, number: Small, operator: Operator }

// The arguments for `correct`. The index may be just past the tape's end.
pub fn Correction.aimed_at(self, calculator: Pocket) -> (Int, Entry<Small>) {
  index = Int(@pick) % (calculator.entries().size + 1)
  is_operator = calculator.entries().get(index) is some(:operator(_))
  (index, if is_operator { :operator(@operator) } else { :number(@number) })
}

// `term` makes longer calculations than single keys would.
pub type Action = press(Key, Key) | term(Operator, Digit) | enter(Small) | correct(Correction)

pub data Session {
  numbers: SmallNumbers,
  order: Order,
  first_tape: List<Action>,
  later_tapes: List<List<Action>>,
}

pub fn act(edit calculator: Pocket, action: Action) {
  match action {
    :press(first, second) => calculator = pressed(calculator, [first, second])
    :term(operator, digit) => calculator = pressed(calculator, [:operator(operator), :digit(digit)])
    :enter(number) => calculator.enter(number)
    :correct(correction) => {
      (index, entry) = correction.aimed_at(calculator)
      calculator.correct(index, entry) catch _ {}  // A refusal is part of a session too.
    }
  }
}

// `carried` is what memory held just before the tape was begun. `moments` has the calculator as it
// was begun, and after each action.
pub data TapeHistory { carried: Small?, actions: List<Action>, moments: List<Pocket> }

pub fn Session.tapes(self) -> List<TapeHistory> {
  var calculator = Calculator.new(@numbers, @order)
  var tapes: List<TapeHistory> = [
    TapeHistory {
      carried: none,
      actions: @first_tape,
      moments: play(edit calculator, @first_tape),
    },
  ]
  for actions in @later_tapes {
    carried = calculator.memory()
    calculator.start_new_tape()
    tapes.push(TapeHistory { carried, actions, moments: play(edit calculator, actions) })
  }

  tapes
}

// The calculator as it was after each action, on every tape.
pub fn Session.moments(self) -> List<Pocket> { @tapes().flat_map(tape => tape.moments) }

fn play(edit calculator: Pocket, actions: [Action]) -> List<Pocket> {
  var moments: List<Pocket> = [calculator]
  for action in actions {
    act(edit calculator, action)
    moments.push(calculator)
  }

  moments
}
