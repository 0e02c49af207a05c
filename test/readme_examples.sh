#!/bin/sh
# Tests README.md's examples in an app of their own, since other apps will begin by copying them.
set -eu

. test/scratch_app.sh

# Each example names its file, as in ```stet file=src/floats.stet, and so does the expected output.
awk '
  /^```stet/ && !/ file=/ { print "README.md:" NR ": this example names no file"; exit 1 }
  /^```/ { file = $2; sub(/^file=/, "", file); next }
  file { print > file }
' "$package/README.md"

stet run > output.txt
diff expected_output.txt output.txt

cat > src/floats.tests <<'END'
fn value_after(keys: Str) -> F64 {
  var calculator = Calculator.new(Floats {}, :immediate)
  for char in keys.chars { calculator.press(Key.from_char(char) else panic("that isn't a key")) }
  calculator.value()
}

test "a number of full length can be negative" {
  expect value_after("0.3333333333±") == -0.3333333333
  expect value_after("±123456789012") == -123456789012.0
}

test "± negates whatever is typed, whenever it's pressed" (typed: [u8; 16], length: u8, at: u8) {
  var plain = ""
  for pick in typed[..Int(length) % 17] { plain.push("0123456789."[Int(pick) % 11]) }
  cut = Int(at) % (plain.size + 1)
  expect value_after("{plain[..cut]}±{plain[cut..]}") == -value_after(plain)
}
END
stet test src
