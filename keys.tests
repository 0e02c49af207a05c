test "a keyboard's characters stand for the keypad's" {
  expect Key.from_char(each('-', '−')) == :operator(:subtract)
  expect Key.from_char(each('*', '×')) == :operator(:multiply)
  expect Key.from_char(each('/', '÷')) == :operator(:divide)
  expect Key.from_char(each('c', 'C')) == :clear
  expect Key.from_char(each(' ', ':', 'M')) is none
}
