test "leading zeros are dropped, and trailing ones are kept" {
  draft = Draft().with_digit(0).with_digit(0).with_digit(7).with_digit(0)
  expect draft.as_typed() == "70"
  expect draft.with_point().with_digit(0).with_digit(0).as_typed() == "70.00"
}

test "a last point is shown, but isn't parsed" {
  draft = Draft().negated().with_point()
  expect draft.as_typed() == "-0." and draft.digits() == "-0"
}

test "a second point does nothing" {
  draft = Draft().with_point().with_digit(5)
  expect draft.with_point() == draft
}

test "a draft is shortened a character at a time, down to 0" {
  var draft = Draft { is_negative: true, whole: "12", fraction: "3" }
  for expected in ["-12.", "-12", "-1", "0", "0"] {
    draft = draft.shortened()
    expect draft.as_typed() == expected
  }
}
