#!/bin/sh
# Releases the demo as an app of its own that has added this package. An app's release proves our
# guards again, and may refuse one that our own `stet prove` and `stet release` accept.
set -eu

. test/scratch_app.sh

sed 's#^import calckeys#import local/calckeys#' "$package/demo/main.stet" > src/main.stet
cp "$package/demo/main.tests" src/main.tests
stet release
test "$(out/main | tail -n 1)" = "To pay: 12.60"
