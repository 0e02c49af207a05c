test "a keyboard's characters stand for the keypad's" {
  expect Key.from_char(each('-', '−')) == :operator(:subtract)
  expect Key.from_char(each('*', '×')) == :operator(:multiply)
  expect Key.from_char(each('/', '÷')) == :operator(:divide)
  expect Key.from_char(each('c', 'C')) == :clear
  expect Key.from_char(each(' ', ':', 'M')) is none
}

test "only the characters that README.md lists stand for keys, and a comma isn't one" {
  var mapped = ""
  for code in 0..=0x10FFFF {
    if Char.of(u32(code)) is some(char) and Key.from_char(char) is not none {
      mapped.push_char(char)
    }
  }

  expect mapped == "%()*+-./0123456789=Cc±×÷−⌫"
}
