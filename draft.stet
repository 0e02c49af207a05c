// A half-typed number. It's kept as digits, since no number type can tell 1, "1." and "1.0" apart.

pub type Digit = Int where 0 <= it <= 9

// `fraction` is none until the point has been typed.
pub type Draft { is_negative: Bool = false, whole: Text = "0", fraction: Text? = none }

pub fn Draft.new() -> Draft { Draft {} }

pub fn Draft.with_digit(self, digit: Digit) -> Draft {
  if @fraction is some(fraction) { return Draft { ..self, fraction: "{fraction}{digit}" } }
  Draft { ..self, whole: if @whole == "0" { "{digit}" } else { "{@whole}{digit}" } }
}

pub fn Draft.with_point(self) -> Draft { Draft { ..self, fraction: @fraction else "" } }

pub fn Draft.negated(self) -> Draft { Draft { ..self, is_negative: not @is_negative } }

// Deleting the only digit leaves a plain 0, with no sign.
pub fn Draft.shortened(self) -> Draft {
  if @fraction is some(fraction) {
    if fraction.is_empty() { return Draft { ..self, fraction: none } }
    return Draft { ..self, fraction: fraction.first_bytes(fraction.size - 1) }
  }

  if @whole.size <= 1 { return Draft {} }
  Draft { ..self, whole: @whole.first_bytes(@whole.size - 1) }
}

pub fn Draft.as_typed(self) -> Text {
  sign = if @is_negative { "-" } else { "" }
  if @fraction is some(fraction) { "{sign}{@whole}.{fraction}" } else { "{sign}{@whole}" }
}

// The spelling that `Arithmetic.parse` is promised, which never ends in a point.
pub fn Draft.digits(self) -> Text { @as_typed().trim_suffix(".") }
