// The keys of the keypad.

import ./draft { Digit }
import ./evaluation { Operator }

// `clear` is the key that's labeled C or AC. It acts as `clear_entry` or as `all_clear`.
pub type Key =
  | digit(Digit)
  | point
  | backspace
  | negate
  | percent
  | operator(Operator)
  | open
  | close
  | equals
  | clear
  | clear_entry
  | all_clear
  | memory_add
  | memory_subtract
  | memory_recall
  | memory_clear

// The `entry` that C clears is the number that's being given.
pub table ClearMeaning | label: Str {
  entry                | "C"
  everything           | "AC"
}

// The key that a character on a keyboard stands for. A comma stands for none, since it may be a
// decimal point or may group thousands, so the app must map or refuse it.
pub fn Key.from_char(char: Char) -> Key? {
  match char {
    '0'..='9' => :digit(Int(char) - Int('0'))
    '.' => :point
    '⌫' => :backspace
    '±' => :negate
    '%' => :percent
    '+' => :operator(:add)
    '-' | '−' => :operator(:subtract)
    '*' | '×' => :operator(:multiply)
    '/' | '÷' => :operator(:divide)
    '(' => :open
    ')' => :close
    '=' => :equals
    'c' | 'C' => :clear
    else => none
  }
}
