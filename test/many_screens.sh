#!/bin/sh
# Runs the built program, $PROGRAM, on 100,000 screens that use the same keys. Each keymap takes
# about a second, and comparing every two of its bindings would take minutes.
set -eu
project=$(cd "$(dirname "$0")/.." && pwd)

# Takes the keymap's first lines, the lines to repeat with a number for each @, and the summary.
check() {
  awk -v first="$1" -v lines="$2" 'BEGIN {
    print first
    count = split(lines, parts, "@")
    for (i = 0; i < 100000; i++) {
      for (at = 1; at < count; at++) printf "%s%d", parts[at], i
      print parts[count]
    }
  }' > keymap
  summary=$(ulimit -t 30; "$PROGRAM" keymap --layout "$project/layouts/us.layout" | tail -n 1)
  [ "$summary" = "$3" ] || { printf 'too slow, or wrong: %s: %s\n' "$2" "$summary"; exit 1; }
}

check '' 'screens: s@\n[s@]\nClose = Esc' 'No problems found.'

# A sequence and its start, on screens that are apart.
check '' 'screens: s@, t@\n[s@]\nClose = Esc\n[t@]\nQuit = Esc Q' 'No problems found.'

# Each screen can be active with one of its own.
check '' 'screens: s@, t@\ntogether: s@, t@\n[s@]\nClose = Esc' 'No problems found.'

# One binding clashes with all the others, from the global screen or from a sidebar.
all='100,000 problems: 100000 clashing, 0 hiding, 0 unreachable.'
check 'Stop = Esc' 'screens: s@\n[s@]\nClose = Esc' "$all"
check 'screens: side\n[side]\nStop = Esc' 'screens: s@\ntogether: side, s@\n[s@]\nClose = Esc' "$all"

# Each screen takes the key from the global screen, or from a sidebar.
none='No problems found.'
check 'Stop = Esc' 'screens: s@\n[s@]\noverrides: global\nClose = Esc' "$none"
check 'screens: side\n[side]\nStop = Esc' \
  'screens: s@\ntogether: side, s@\n[s@]\noverrides: side\nClose = Esc' "$none"
