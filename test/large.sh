#!/bin/sh
# Runs the built program, $PROGRAM, on the longest schedule and on large files.
set -eu

expect_last_line() {
  last=$(tail -n 1 out)
  [ "$last" = "$1" ] || { echo "expected '$1', but got '$last'"; exit 1; }
}

# The longest schedule, after the longest wait that lets it start. Ticking would take hours.
printf 'soak at 100 for 1s holdback 0\nsoak at 100 for 9999999999s\n' > longest
printf '0,-1000000\n10000000000,100\n' > slow.csv
"$PROGRAM" run longest slow.csv --summary > out
expect_last_line 'total firing time: 5555555:33:20'

# Many segments, each of which is rounded up to the longest tick.
awk 'BEGIN { for (i = 0; i < 200000; i++) print "soak at 100 for 1s" }' > many
"$PROGRAM" run many - --summary --tick 24h < /dev/null > out
expect_last_line 'total firing time: 4800000:00:00'

# The worst trace for jumping: the kiln leaves the band on every other tick.
printf 'soak at 100 for 1000000s holdback 1\n' > soak
awk 'BEGIN { for (i = 0; i < 2000000; i++) print i "," (i % 2 ? 100 : 90) }' > noisy.csv
"$PROGRAM" run soak noisy.csv > out
expect_last_line 'total firing time: 555:33:20'
[ "$(grep -c ',held$' out)" = 1000000 ]
[ "$(grep -c ',running$' out)" = 1000000 ]

# A thick casting, which anneals for months, through the model.
cat > casting <<'END'
start at 20
ramp to 850 at 30/h holdback 10
soak at 850 for 24h holdback 5
soak at 482 for 240h holdback 5
ramp to 370 at 0.1/h
ramp to 20 at 0.3/h
END
"$PROGRAM" model casting | "$PROGRAM" run casting - --summary > out
expect_last_line 'total firing time: 2580:38:02'
