#!/bin/sh
# Writes the load that README.md's times are for, into the current folder: the schedule of a thick
# glass casting, and logs of its firing. Each log follows the setpoint with half a degree of noise,
# and now and then drifts out of the band, which stops the schedule's clock.
set -eu

cat > casting.txt <<'END'
start at 20
ramp to 120 at 5/h holdback 10
soak at 120 for 24h holdback 10
ramp to 540 at 8/h holdback 10
soak at 540 for 12h holdback 8
ramp to 860 at 25/h holdback 10
soak at 860 for 36h holdback 5
ramp to 482 at 150/h
soak at 482 for 400h holdback 3
ramp to 427 at 0.08/h holdback 3
soak at 427 for 48h holdback 3
ramp to 371 at 0.15/h holdback 4
soak at 371 for 24h holdback 5
ramp to 150 at 0.3/h holdback 6
ramp to 60 at 0.4/h holdback 10
ramp to 25 at 0.5/h
END

awk '
  function log_second(setpoint, band,    drift, measured) {
    if (spell == 0 && rand() < 1 / 60000) { spell = lasts = 600 + int(rand() * 3000) }
    if (spell > 0) { drift = -15 * sin(3.14159 * spell / lasts); spell-- }
    measured = sprintf("%.2f", setpoint + drift + rand() + rand() + rand() - 1.5)
    print now "," measured > "second.csv"
    printf "%d,%.1f\n", now, measured > "tenths.csv"
    print now "," measured + 0 > "trimmed.csv"
    if (now % 60 == 0) { print now "," measured > "minute.csv" }
    now++
    return band == "" || (measured - setpoint) ^ 2 <= band ^ 2
  }

  BEGIN { srand(1); now = 0 }
  $1 == "ramp" {
    rate = ($3 > at ? $5 : -$5) / 3600
    for (clock = 0; clock < ($3 - at) / rate; ) { clock += log_second(at + rate * clock, $7) }
  }
  $1 == "soak" { for (clock = 0; clock < $5 * 3600; ) { clock += log_second($3, $7) } }
  { at = $3 }
' casting.txt
