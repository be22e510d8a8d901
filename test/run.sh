#!/bin/sh
# Runs the built program, $PROGRAM, on the example in README.md, and on a very large keymap.
set -eu
project=$(cd "$(dirname "$0")/.." && pwd)
cp -R "$project/examples" "$project/layouts" .

# Runs the program, saves what it prints in the file out, and checks its exit code.
expect_exit() {
  expected=$1
  shift
  code=0
  "$PROGRAM" "$@" > out || code=$?
  [ "$code" = "$expected" ] || { echo "$*: expected exit code $expected, but got $code"; exit 1; }
}

expect_exit 1 examples/editor.keymap --layout layouts/us.layout
diff "$project/test/editor.out" out

expect_exit 1 examples/editor.keymap --layout layouts/de.layout --platform windows
grep -qF '"Console" (Ctrl+`) can never be reached' out

expect_exit 2 examples/missing.keymap --layout layouts/us.layout

# A full disk, on systems that have a device to stand for one.
if [ -c /dev/full ]; then
  code=0
  "$PROGRAM" examples/editor.keymap --layout layouts/us.layout > /dev/full 2> error || code=$?
  [ "$code" = 3 ] || { echo "a full disk: expected exit code 3, but got $code"; exit 1; }
  grep -qF 'the output is incomplete' error
fi

# 100,000 different sequences that all start with C-x, on 1,000 screens that can all be active. Of
# the two bindings after them, one clashes with the last sequence, and one hides the first ten.
awk 'BEGIN {
  for (i = 0; i < 1000; i++) names = names " screen " i ","
  print "screens:" names
  print "together:" names
  for (i = 0; i < 100000; i++) {
    digits = sprintf("%05d", i)
    gsub(/./, " &", digits)
    printf "[screen %d]\nAction %d = C-x%s\n", i % 1000, i, digits
  }
  print "Again = Ctrl+X 9 9 9 9 9"
  print "Start = Ctrl+X 0 0 0 0"
}' > large.keymap
expect_exit 1 large.keymap --layout layouts/us.layout
echo '11 problems: 1 clashing, 10 hiding, 0 unreachable.' > expected
tail -n 1 out | diff expected -

# The same on a French layout, where every digit needs Shift, and --symbols shows the digits.
expect_exit 1 large.keymap --layout layouts/fr.layout --symbols
tail -n 1 out | diff expected -
grep -qF 'Ctrl+X 9 9 9 9 9 on Windows and Linux' out
if grep -qF 'Shift' out; then echo "--symbols left a Shift in a label"; exit 1; fi
