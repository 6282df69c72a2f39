#!/bin/sh
# Checks lines over a million samples, with answers that can be worked out by hand.
set -e

header=distance_cm,elevation_cm,sag_cm

# Takes the exit code that's expected, and the arguments. The rows go to rows.csv.
clearance() {
  expected=$1
  shift
  code=0
  timeout 120 "$PROGRAM" db clearance "$@" > out.csv || code=$?
  [ "$code" = "$expected" ] || { echo "$*: exited with $code, not $expected" >&2; exit 1; }
  tail -n +2 out.csv > rows.csv
}

# The longest span, over level ground with a sample at every metre. At mid-span the bulge is
# 1,471,453.8 and the Fresnel zone 6,708.2, and they're symmetrical about it.
awk 'BEGIN { for (i = 0; i <= 1000000; i++) print i * 100 ",0" }' | "$PROGRAM" db import plain -
printf '%s\n0,1500000,0\n100000000,1500000,0\n' "$header" > link.csv
clearance 0 plain link.csv --radio 6000 --since 1
[ "$(cat rows.csv)" = 0,100000000,21837,50000000,ok,21837 ]
clearance 6 plain link.csv --radio 6000 --need 1500000 --breaches
[ "$(cat rows.csv)" = 1,99999999,21837,50000000,short ]

# Ten thousand of the longest spans, level at 750, over half a million teeth that are 1,000 high.
awk 'BEGIN { for (i = 0; i <= 1000000; i++) printf "%.0f,%d\n", i * 1e6, i % 2 * 1000 }' \
  | "$PROGRAM" db import saw -
awk -v header="$header" 'BEGIN {
  print header
  for (i = 0; i <= 10000; i++) printf "%.0f,750,0\n", i * 1e8
}' > wire.csv
clearance 6 saw wire.csv --breaches --since 1
awk 'BEGIN {
  for (peak = 1e6; peak < 1e12; peak += 2e6)
    printf "%.0f,%.0f,-250,%.0f,short,-250\n", peak - 249999, peak + 249999, peak
}' | cmp - rows.csv

# A million of the longest spans, with a sample at each support, so the wire is lowest between them.
awk 'BEGIN { for (i = 0; i <= 1000000; i++) printf "%.0f,0\n", i * 1e8 }' \
  | "$PROGRAM" db import steppe -
awk -v header="$header" 'BEGIN {
  print header
  for (i = 0; i <= 1000000; i++) printf "%.0f,300,%d\n", i * 1e8, i < 1000000 ? 400 : 0
}' > wire.csv
clearance 6 steppe wire.csv --breaches
awk 'BEGIN {
  for (middle = 5e7; middle < 1e14; middle += 1e8)
    printf "%.0f,%.0f,-100,%.0f,short\n", middle - 24999999, middle + 24999999, middle
}' | cmp - rows.csv

# A million of the longest spans again, on supports that stand between the samples of a steady slope.
# Every top is about a third of a centimetre above a whole one, and the slope cancels out.
awk 'BEGIN { for (i = 0; i <= 1000001; i++) printf "%.0f,%.0f\n", i * 1e8 - 1, i * 33333333 }' \
  | "$PROGRAM" db import ramp -
sed '1s/elevation/height/' wire.csv > heights.csv
clearance 6 ramp heights.csv --breaches --since 1
awk 'BEGIN {
  for (middle = 5e7; middle < 1e14; middle += 1e8)
    printf "%.0f,%.0f,-100,%.0f,short,-100\n", middle - 24999999, middle + 24999999, middle
}' | cmp - rows.csv
