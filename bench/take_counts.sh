#!/bin/sh
# Takes src/main.counts again, from logs in each shape that has to be fast. Run it from the
# project's top. The logs take 1 GB of tmp/ meanwhile.
set -eu

logs=tmp/count_logs
mkdir -p $logs
trap 'rm -r $logs' EXIT

stet build bench/farm_log.stet -o tmp/farm_log
tmp/farm_log --days 73 > $logs/usual
tmp/farm_log --days 10 --fractions > $logs/fractions
tmp/farm_log --days 10 --jitter > $logs/jitter
tmp/farm_log --days 5 --jitter --fractions > $logs/jitter_fractions
tmp/farm_log --days 5 --ragged > $logs/ragged
tmp/farm_log --days 5 --unix > $logs/unix
tmp/farm_log --days 5 --one-in 1 > $logs/new_words

# Prints 10,000 polls of 50 turbines. Its arguments are awk's expressions for a time and a word.
polls() {
  awk "BEGIN {
    for (poll = 0; poll < 10000; poll++) {
      for (turbine = 0; turbine < 50; turbine++) printf \"%s,WTG%02d,0x%016x\\n\", $1, turbine, $2
    }
  }"
}

polls '1735689600 + 1000 * poll' '(rand() < 0.05 ? 65536 : 1)' > $logs/gaps
polls '1735689600 + 30 * poll' '65536 * int(4096 * rand() ^ 4)' > $logs/faults
polls 'sprintf("2025-01-01T00:%02d:%02d.%dZ", poll / 600, poll / 10 % 60, poll % 10)' \
  '(rand() < 0.01 ? 3 : 1)' > $logs/ten_a_second

# Counting is far quicker on one core.
stet build --profile -- sh -ec "for log in $logs/*; do
  for options in '' '--stoppages --monthly'; do
    STET_CORES=1 tmp/main bench/bits.txt \$log \$options > /dev/null
  done
done"
