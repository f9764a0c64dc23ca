#!/bin/sh
# Runs the built program, $PROGRAM, on the longest schedule and on large files.
set -eu

expect_last_line() {
  last=$(tail -n 1 out)
  [ "$last" = "$1" ] || { echo "expected '$1', but got '$last'"; exit 1; }
}

# The longest schedule, after the longest wait that lets it start. Ticking would take hours.
printf 'soak at 100 for 1s holdback 0\nsoak at 100 for 9999999999s\n' > longest
printf '0,-1000000\n10000000000,100\n' > slow.csv
"$PROGRAM" run longest slow.csv --summary --max-gap 10000000000s > out
expect_last_line 'total firing time: 5555555:33:20'

# Many segments, each of which is rounded up to the longest tick.
awk 'BEGIN { for (i = 0; i < 200000; i++) print "soak at 100 for 1s" }' > many
"$PROGRAM" run many - --summary --tick 24h < /dev/null > out
expect_last_line 'total firing time: 4800000:00:00'

# The worst trace for jumping: the kiln leaves the band on every other tick.
printf 'soak at 100 for 1000000s holdback 1\n' > soak
awk 'BEGIN { for (i = 0; i < 2000000; i++) print i "," (i % 2 ? 100 : 90) }' > noisy.csv
"$PROGRAM" run soak noisy.csv > out
expect_last_line 'total firing time: 555:33:20'
[ "$(grep -c ',held$' out)" = 1000000 ]
[ "$(grep -c ',running$' out)" = 1000000 ]

# A thick casting, which anneals for months, through the model.
cat > casting <<'END'
start at 20
ramp to 850 at 30/h holdback 10
soak at 850 for 24h holdback 5
soak at 482 for 240h holdback 5
ramp to 370 at 0.1/h
ramp to 20 at 0.3/h
END
"$PROGRAM" model casting | "$PROGRAM" run casting - --summary > out
expect_last_line 'total firing time: 2580:38:02'

# The vector code and all the cores, on a noisy log with and without its trailing zeros. The sums
# were checked against a model that steps through every tick, and an earlier build of `run`.
expect_sum() {
  sum=$(cksum < "$1")
  [ "$sum" = "$2" ] || { echo "expected $1 to have the sum '$2', but got '$sum'"; exit 1; }
}

expect_exit() {
  expected_code=$1
  shift
  code=0
  "$@" > out 2> err || code=$?
  [ "$code" = "$expected_code" ] || { echo "$*: exit code $code: $(cat err)"; exit 1; }
}

"$PROGRAM" model casting > model.csv
expect_sum model.csv '3082232107 137273660'
awk -F, 'NR > 1000001 { exit } NR > 1 {
  seed = (seed * 75 + 74) % 65537
  printf "%d,%.2f\n", $1, $2 + (seed % 101 - 50) / 100 - ($1 > 700000 ? 4.8 : 0)
}' model.csv > log.csv
awk -F, '{ printf "%d,%g\r\n", $1, $2 }' log.csv > trimmed.csv
for trace in log.csv trimmed.csv; do
  expect_exit 1 "$PROGRAM" run casting $trace
  expect_sum out '3233391262 30577829'

  # Without the listing, it has the same summary.
  sed '1,/^$/d' out > summary
  expect_exit 1 "$PROGRAM" run casting $trace --summary
  cmp out summary
done

# The same log with two dropouts. The first is in a soak with no holdback, and changes no times.
printf 'soak at 20 for 500000s\nsoak at 20 for 400000s holdback 1000\n' > lax
awk -F, '($1 <= 100000 || $1 >= 200000) && ($1 <= 800000 || $1 > 800900)' log.csv > gaps.csv
expect_exit 1 "$PROGRAM" run lax gaps.csv
expect_last_line \
  'unfinished: segment 2 needs a reading at 222:13:21, but the trace has none between 222:13:20 and 222:28:21'
[ "$(grep -c ',,running$' out)" = 99999 ]
expect_exit 0 "$PROGRAM" run lax gaps.csv --max-gap 901s
expect_last_line 'total firing time: 250:00:00'

# Lost temperatures, alone and in runs, give what the same log does with the last good ones in it.
awk -F, '{
  is_lost = NR > 1 && (NR % 997 == 0 || NR % 50000 > 49200 || (NR > 900000 && NR % 3))
  if (!is_lost) good = $2
  print $1 "," (is_lost ? (NR % 2 ? "nan" : "") : $2) > "lost.csv"
  print $1 "," good > "mended.csv"
}' log.csv
expect_exit 1 "$PROGRAM" run casting mended.csv
mv out expected
expect_exit 1 "$PROGRAM" run casting lost.csv
cmp out expected
cat lost.csv | expect_exit 1 "$PROGRAM" run casting -
cmp out expected

# A thermocouple that's out for days is a dropout, and the rows in it are still checked.
awk -F, '{ print $1 "," ($1 > 600000 && $1 < 850000 ? "open" : $2) }' log.csv > unplugged.csv
expect_exit 1 "$PROGRAM" run lax unplugged.csv --summary
expect_last_line \
  'unfinished: segment 2 needs a reading at 166:40:01, but the trace has none between 166:40:00 and 236:06:40'
sed '800000s/^7/6/' unplugged.csv > bad.csv
expect_exit 2 "$PROGRAM" run lax bad.csv
[ "$(cat err)" = 'kiln: bad.csv:800000: each reading has to be later than the one before' ]

# If it never comes back, the trace hasn't ended.
head -n 840000 unplugged.csv > dead.csv
expect_exit 1 "$PROGRAM" run lax dead.csv --summary
expect_last_line \
  'unfinished: segment 2 needs a reading at 166:40:01, but the trace has only lost temperatures after 166:40:00'
grep -q -e --max-gap err

# A log that's cut in its last number gives what its whole rows do, from a file or a pipe.
head -n 999999 log.csv > whole.csv
expect_exit 1 "$PROGRAM" run casting whole.csv
mv out expected
{ cat whole.csv; printf 999999,4; } > cut.csv
expect_exit 1 "$PROGRAM" run casting cut.csv
cmp out expected
grep -q '^kiln: cut.csv:1000000: .*newline' err
cat cut.csv | expect_exit 1 "$PROGRAM" run casting -
cmp out expected
grep -q '^kiln: -:1000000: .*newline' err

# The vector scanners don't take a number with a # in it.
for trace in log.csv trimmed.csv; do
  sed '800000s/,\(.\)./,\1#/' $trace > bad.csv
  expect_exit 2 "$PROGRAM" run casting bad.csv
  grep -q "^kiln: bad.csv:800000: a '#' after a number" err
done

# The longest waits, which are skipped too.
printf 'start at 0\nramp to 100 at full limit 10000000000s\n' > full
"$PROGRAM" run full slow.csv --summary --max-gap 10000000000s > out
expect_last_line 'total firing time: 2777777:46:40'
printf 'soak at 100 for 0s holdback 0\n' > wait
"$PROGRAM" run wait slow.csv --summary --max-gap 10000000000s > out
expect_last_line 'total firing time: 2777777:46:40'
for wait in 'ramp to 100 at full' 'soak at 100 for 1s holdback 0 below' 'ramp to 0 at 1/h holdback 0'; do
  printf 'start at 0\n%s limit 9999999999s\n' "$wait" > impatient
  expect_exit 1 "$PROGRAM" run impatient slow.csv --summary --max-gap 10000000000s
  expect_last_line 'unfinished: segment 1 gave up at 2777777:46:39, after waiting 2777777:46:39'
done

# A limit that's used up a tick at a time, and many full ramps that take a tick each.
printf 'soak at 100 for 1000000s holdback 1 below limit 999999s\n' > impatient
expect_exit 1 "$PROGRAM" run impatient noisy.csv
expect_last_line 'unfinished: segment 1 gave up at 555:33:18, after waiting 277:46:39'
[ "$(grep -c ',held$' out)" = 999999 ]
awk 'BEGIN {
  print "start at 90"
  for (i = 0; i < 200000; i++) print "ramp to " (i % 2 ? 90 : 100) " at full"
}' > many
"$PROGRAM" run many noisy.csv --summary > out
expect_last_line 'total firing time: 55:33:20'

# So too many soaks of 0s, whose pauses all touch.
awk 'BEGIN {
  for (i = 0; i < 200000; i++) print "soak at " (i % 2 ? 90 : 100) " for 0s holdback 1"
}' > many
"$PROGRAM" run many noisy.csv > out
expect_last_line 'total firing time: 55:33:20'
[ "$(grep -c ',held$' out)" = 200000 ]

# The model's trace is just enough for a slow kiln's full ramps.
printf 'start at 20\nramp to 850 at full\nramp to 482 at full\n' > glass
"$PROGRAM" model glass --time-constant 300h > glass.csv
"$PROGRAM" run glass glass.csv > out
[ "$(grep -c ',running$' out)" = $(($(wc -l < glass.csv) - 2)) ]

# A mistake far into a log has its own line's number, and nothing is printed.
sed '900000s/^8/7/' log.csv > bad.csv
expect_exit 2 "$PROGRAM" run casting bad.csv
[ ! -s out ]
[ "$(cat err)" = 'kiln: bad.csv:900000: each reading has to be later than the one before' ]
