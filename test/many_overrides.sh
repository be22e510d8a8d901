#!/bin/sh
# Runs the built program, $PROGRAM, on a very long "overrides:" line, and on a very long circle.
set -eu
project=$(cd "$(dirname "$0")/.." && pwd)

# Takes the line that has to be in the answer.
check() {
  (ulimit -t 30; "$PROGRAM" keymap --layout "$project/layouts/us.layout" || true) > out
  grep -qxF "$1" out || { printf 'too slow, or wrong: expected %s\n' "$1"; exit 1; }
}

# A dialog lists 100,000 screens, and takes Esc from each. The list has 10,000 more bindings below
# it, which mustn't each copy it.
awk 'BEGIN {
  print "screens: dialog"
  for (i = 0; i < 100000; i++) printf "screens: s%d\ntogether: dialog, s%d\n[s%d]\nClose = Esc\n", i, i, i
  printf "[dialog]\noverrides: "
  for (i = 0; i < 100000; i++) printf "s%d, ", i
  print "\nCancel = Esc"
  for (i = 0; i < 10000; i++) {
    digits = sprintf("%04d", i)
    gsub(/./, " &", digits)
    printf "Action %d =%s\n", i, digits
  }
}' > keymap
check '100,000 overrides.'

# Each of 100,000 screens takes Esc from the next, and the last takes it from the first.
awk 'BEGIN {
  for (i = 0; i < 100000; i++) printf "screens: s%d\n", i
  for (i = 0; i < 100000; i++) {
    after = (i + 1) % 100000
    printf "together: s%d, s%d\n[s%d]\noverrides: s%d\nClose = Esc\n", i, after, i, after
  }
}' > keymap
check '100,000 problems: 100000 clashing, 0 hiding, 0 unreachable.'
