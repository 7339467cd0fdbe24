#!/bin/sh
# Checks that $PROGRAM says the same of a large file, which it reads in pieces on several cores, as
# it does of the same bytes in a pipe.
set -eu
export STET_CORES=4

# A week of 50 turbines, a million lines. One is silent for 100 polls in every 1000. Half of them
# report the brake a poll before the grid loss, so some stoppages settle in the next piece.
printf '0 grid 1 brake\n1 brake 2\n2 yawing -\n' > bits
printf '\357\273\277' > log
awk 'BEGIN {
  for (poll = 0; poll < 7 * 2880; poll++) {
    for (turbine = 0; turbine < 50; turbine++) {
      if (poll % 1000 < 100 && turbine == int(poll / 1000)) continue
      if (rand() < 0.1) yawing[turbine] = 4 - yawing[turbine]
      phase = (poll + 29 * turbine) % 1440
      is_braking = phase < 30 || phase == 1439 && turbine % 2
      printf "2024-03-%02dT%02d:%02d:%02dZ,T%d,0x%016x\n", 1 + poll / 2880, poll / 120 % 24,
        poll / 2 % 60, poll % 2 * 30 + turbine / 2, turbine,
        yawing[turbine] + (phase < 10 ? 3 : is_braking ? 2 : 0)
    }
  }
}' >> log

# Runs the program with these arguments, and prints all that it says.
run() {
  code=0
  "$PROGRAM" bits --stoppages "$@" 2>&1 || code=$?
  echo "exit code $code"
}

expect_text() {
  grep -qF -- "$1" piped || { echo "expected '$1', but got: $(tail -5 piped)"; exit 1; }
}

expect_same_either_way() {
  cat "$1" | run > piped
  run < "$1" | cmp - piped
  run "$1" | sed "s/^whostopped: $1:/whostopped: -:/" | cmp - piped
}

expect_same_either_way log
expect_text 'first cause corrected from brake to grid'
expect_text 'handover from grid to brake'
expect_text 'exit code 0'

# A repeat that's left out of a piece still counts as its turbine's last record.
cat log | run --until 2024-03-08T00:00:00Z --max-gap 30s > piped
run log --until 2024-03-08T00:00:00Z --max-gap 30s | cmp - piped
expect_text '2024-03-08T00:00:00Z  T1  still stopped when the period ended after 900 s'
run log --until 2024-03-07T23:59:53Z > piped
expect_text 'the latest record, at 2024-03-07T23:59:54Z, is later than --until'

sed '700000s/0x0/0xg/' log > unreadable
expect_same_either_way unreadable
expect_text 'whostopped: -:700000: expected a word'

sed '800000s/^2024/2023/' log > backward
expect_same_either_way backward
expect_text 'whostopped: -:800000: this turbine already has a later record'

# Each turbine is polled ten times a second, so most pieces begin partway through a second.
awk 'BEGIN {
  for (poll = 0; poll < 20000; poll++) {
    for (turbine = 0; turbine < 50; turbine++) {
      printf "2024-03-01T06:%02d:%02d.%d%02dZ,T%d,%d\n", poll / 600, poll / 10 % 60, poll % 10,
        turbine, turbine, poll % 3000 < 100
    }
  }
}' > quick
expect_same_either_way quick
expect_text 'exit code 0'
sed 's/\.[0-9]*Z/Z/' quick | run | cmp - piped

sed '800000s/\.9/.7/' quick > backward
expect_same_either_way backward
expect_text 'whostopped: -:800000: this turbine already has a later record'

# Each log's lines are counted from 1, and its turbines are the last one's.
run log log > piped
expect_text 'whostopped: log:1: this turbine already has a later record'

# The program is held up by its output, so this file is emptied while most of it is still unread.
awk 'BEGIN { for (time = 0; time < 2000000; time++) print time ",A," time % 2 }' > rotated
run rotated | { read -r _; : > rotated; tail -2 > piped; }
expect_text 'whostopped: "rotated": it has changed since it was read'
expect_text 'exit code 2'
