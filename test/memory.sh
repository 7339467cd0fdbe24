#!/bin/sh
# Checks that $PROGRAM's memory doesn't grow with the number of records, in a file or in a pipe.
set -eu

if ! env time -f %M true 2> /dev/null; then
  echo "it needs GNU time" > "$SKIP_FILE"
  exit 0
fi

printf '0 grid 1 brake\n1 brake 2\n2 yawing -\n' > bits

# Prints this many polls of ten turbines, which keep stopping, chattering and falling silent.
polls() {
  awk -v count="$1" 'BEGIN {
    for (poll = 0; poll < count; poll++) {
      time += poll % 100 == 0 ? 1000 : 5
      word = poll % 2 * 4 + (poll % 50 < 2 ? 3 : poll % 50 < 5 ? 2 : 0)
      for (turbine = 0; turbine < 10; turbine++) {
        printf "%d,T%d,0x%x\n", 1500000000 + time, turbine, word
      }
    }
  }'
}

# Runs the program on this many cores, with any further options, and prints its peak memory in KB.
peak() {
  cores=$1
  shift
  STET_CORES=$cores env time -o measured -f %M "$PROGRAM" bits --stoppages "$@" > out 2>&1 || true
  tail -1 measured
}

expect_run() {
  grep -q -- "$4" out || { echo "$1: expected '$4', but got: $(tail -5 out)"; exit 1; }
  [ "$2" -le "$3" ] || { echo "$1: expected at most $3 KB, but it took $2"; exit 1; }
}

# Half a byte for each of the 4.5 million more records would break these first three limits.
polls 50000 > short
polls 500000 > long
all_read='^T9  *yawing .* 250000  *245000$'

limit=$(($(cat short | peak 1) + 2048))
expect_run 'a pipe' "$(cat long | peak 1)" $limit "$all_read"

limit=$(($(peak 1 < short) + 2048))
expect_run 'a file' "$(peak 1 < long)" $limit "$all_read"

limit=$(($(peak 1 --monthly < short) + 2048))
expect_run 'a file, by month' "$(peak 1 --monthly < long)" $limit '^2017-10  *grid  *no '

# These options keep the most rises, and keep them longest.
widest='--chatter-rises 1000 --chatter-window 365d --settle 365d --max-gap 365d --monthly'
limit=$(($(peak 1 $widest < short) + 2048))
expect_run 'a file, with the widest options' "$(peak 1 $widest < long)" $limit \
  '^T9  *yawing .* 250  *250000  *249999$'

# How many of their 12 digests the cores fill depends on their timing.
expect_run 'a file on four cores' "$(peak 4 < long)" 32768 "$all_read"

tr '\n' '\r' < long > endless
refused='1: expected a line feed within 1 MiB'
expect_run 'a pipe with no line feeds' "$(cat endless | peak 4)" 16384 "$refused"
expect_run 'a file with no line feeds' "$(peak 4 < endless)" 16384 "$refused"

# Prints this many records, each padded to 400 KB, so that most end far into the next piece.
wide_records() {
  awk -v count="$1" 'BEGIN {
    for (time = 0; time < count; time++) printf "%d,T0,%d%400000s\n", time, time % 2, ""
  }'
}

wide_records 20 > short
wide_records 200 > long
limit=$(($(peak 1 < short) + 2048))
expect_run 'a file of long lines' "$(peak 1 < long)" $limit '^T0  *100  *99  *0  *100$'

env time -o measured -f %M "$PROGRAM" long bits > out 2>&1 || true
expect_run 'a log in place of the bits' "$(tail -1 measured)" 16384 '^whostopped: long:1: '
