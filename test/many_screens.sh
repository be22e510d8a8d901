#!/bin/sh
# Runs the built program, $PROGRAM, on 100,000 screens that use the same keys. Each keymap takes
# about a second, and comparing every two of its bindings would take minutes.
set -eu
project=$(cd "$(dirname "$0")/.." && pwd)

# Takes the keymap's first lines, the lines to repeat with a number for each @, and the summary.
check() {
  awk -v first="$1" -v lines="$2" 'BEGIN {
    print first
    count = split(lines, parts, "@")
    for (i = 0; i < 100000; i++) {
      for (at = 1; at < count; at++) printf "%s%d", parts[at], i
      print parts[count]
    }
  }' > keymap
  summary=$(ulimit -t 30; "$PROGRAM" keymap --layout "$project/layouts/us.layout" | tail -n 1)
  [ "$summary" = "$3" ] || { printf 'too slow, or wrong: %s: %s\n' "$2" "$summary"; exit 1; }
}

check '' 'screens: s@\n[s@]\nClose = Esc' 'No problems found.'
