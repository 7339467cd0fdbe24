#!/bin/sh
# Pipes ten years of ten-minute records from ten turbines, five million lines, through $PROGRAM.
#
# Every day, each turbine loses the grid for 10 minutes, and its brake stays on for 20 more. One
# record a day is missing, which makes a gap of 20 minutes.
set -eu

printf '0 generating -\n1 grid 1 brake\n2 brake 2\n' > bits
awk 'BEGIN {
  for (step = 0; step <= 3650 * 144; step++) {
    slot = step % 144
    if (slot == 100) continue
    word = slot == 10 ? 6 : slot == 11 || slot == 12 ? 4 : 1
    for (turbine = 0; turbine < 10; turbine++) {
      printf "%d,T%d,0x%x\n", 1500000000 + 600 * step, turbine, word
    }
  }
}' | "$PROGRAM" bits --stoppages > printed
tr -s ' ' < printed > out

expect_lines() {
  count=$(grep -c -- "$2" out) || true
  [ "$count" = "$1" ] || { echo "expected $1 lines like '$2', but got $count"; tail -50 out; exit 1; }
}

expect_lines 1 "^Period: .* ($((3650 * 86400)) s)$"
expect_lines 10 "^T. $((3650 * 83400)) $((3650 * 1800)) $((3650 * 1200)) 3650$"
expect_lines 1 "^brake $((36500 * 1200)) 66.7% 36500 0 0$"
expect_lines 1 "^grid $((36500 * 600)) 33.3% 0 36500 $((36500 * 1800))$"
expect_lines 36500 'handover from grid to brake$'
expect_lines 36500 'restarted after 1800 s, first cause grid$'
