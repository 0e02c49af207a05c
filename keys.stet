// The keys of the keypad.

import ./draft { Digit }
import ./evaluation { Operator }

pub type Key = digit(Digit) | point | backspace | operator(Operator) | equals | all_clear

// The key that a character on a keyboard stands for.
pub fn Key.from_char(char: Char) -> Key? {
  match char {
    '0'..='9' => :digit(Int(char) - Int('0'))
    '.' => :point
    '⌫' => :backspace
    '+' => :operator(:add)
    '-' | '−' => :operator(:subtract)
    '*' | '×' => :operator(:multiply)
    '/' | '÷' => :operator(:divide)
    '=' => :equals
    else => none
  }
}
