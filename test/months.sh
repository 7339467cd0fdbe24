#!/bin/sh
# Gives $PROGRAM the most months that --monthly allows: 1970 to 2069, for 20 turbines.
#
# Every night, each turbine's brake comes on 30 s before midnight, and the grid loss that caused it
# is reported 10 s after. The brake stays on until 00:20. At noon, ice stops it for 10 minutes.
set -eu

printf '0 grid 1 brake\n1 brake 2\n2 ice 1\n' > bits
awk 'function poll(time, word) {
  for (turbine = 0; turbine < 20; turbine++) printf "%.0f,T%d,%d\n", time, turbine, word
}
BEGIN {
  poll(0, 2)
  for (time = 0; time < 36525 * 86400; time += 86400) {
    poll(time + 10, 3); poll(time + 600, 2); poll(time + 1200, 0)
    poll(time + 43200, 4); poll(time + 43800, 0); poll(time + 86370, 2)
  }
  poll(time, 3)
}' > log

run() { "$PROGRAM" bits --max-gap 24h --monthly --excuse grid "$@"; }

awk 'function row(label, days) {
  printf "%s %d %d %d 0 99.29%%\n", label, days * 84570, days * 600, days * 1230
}
BEGIN {
  split("31 28 31 30 31 30 31 31 30 31 30 31", lengths)
  for (month = 0; month < 1200; month++) {
    name[month] = sprintf("%d-%02d", 1970 + month / 12, month % 12 + 1)
    days[month] = lengths[month % 12 + 1] + (month % 48 == 25)
    row(name[month], 20 * days[month])
    for (turbine = 0; turbine < 20; turbine++) row(name[month] " T" turbine, days[month])
    print name[month], "grid yes", 20 * 1230 * days[month], "67.2%"
    print name[month], "ice no", 20 * 600 * days[month], "32.8%"
  }
}' | sort > expected

run log > printed
grep '^[0-9]' printed | tr -s ' ' | sort | cmp - expected
cat log | run | cmp - printed

code=0
echo "3155760001,T0,0" | run log - > printed 2> errors || code=$?
if [ $code != 1 ] || [ -s printed ] || ! grep -q 'too many months' errors; then
  echo "expected one more second to be too many months, but got $code: $(cat errors)"
  exit 1
fi

# Without the last poll, --until holds the brake for the last 30 s, but the grid never corrects it.
grep -v '^3155760000,' log > short
run short --until 2070-01-01T00:00:00Z > printed
grep '^[0-9]' printed | tr -s ' ' | sort > held
{ grep -v '^2069-12' expected; grep '^2069-12' held; } | sort | cmp - held
grep -qx "2069-12 T7 $((31 * 84570)) $((31 * 600 + 30)) $((31 * 1230 - 30)) 0 99.29%" held
grep -qx "2069-12 brake no $((20 * 30)) 0.1%" held
