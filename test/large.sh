#!/bin/sh
# Runs each command on a million samples, and checks the simplified profiles independently.
set -e

terrain() {
  awk -v seed="$1" 'BEGIN {
    srand(seed)
    print "distance_cm,elevation_cm"
    for (i = 0; i < 1000000; i++) {
      slope = slope * 0.99 + rand() - 0.5
      ground += slope
      printf "%d,%d\n", i * 100, ground + rand() * 20
    }
  }'
}

# Takes the simplified profile, the raw one and the tolerance. The products are exact in awk.
check_envelope() {
  awk -F, -v tolerance="$3" '
    function reject(why) { print why " at " $0; failed = 1; exit 1 }
    FNR == 1 { next }
    NR == FNR { count++; x[count] = $1; y[count] = $2; next }
    FNR == 2 { at = 1; if ($1 != x[1] || $2 != y[1]) reject("the first sample was lost") }
    {
      while (at + 1 < count && x[at + 1] < $1) at++
      run = x[at + 1] - x[at]
      gain = (y[at + 1] - y[at]) * ($1 - x[at])
      if (gain <= ($2 - 1 - y[at]) * run) reject("below the ground")
      if (gain > ($2 + tolerance - y[at]) * run) reject("above the tolerance")
      last = $0
    }
    END { if (!failed && last != x[count] "," y[count]) reject("the last sample was lost") }
  ' "$1" "$2"
}

terrain 1 > first.csv
terrain 2 > second.csv
"$PROGRAM" db import line first.csv
"$PROGRAM" db import line - < second.csv
"$PROGRAM" db show line --revision 1 | cmp - first.csv
"$PROGRAM" db show line | cmp - second.csv
[ "$("$PROGRAM" db check)" = "ok: 2 revisions of 1 path" ]

for tolerance in 0 15 100 100000; do
  "$PROGRAM" db show line --revision 1 --tolerance "$tolerance" > simplified.csv
  check_envelope simplified.csv first.csv "$tolerance"
  if [ "$tolerance" -ge 100 ]; then [ "$(wc -l < simplified.csv)" -lt 10000 ]; fi
done

"$PROGRAM" db diff line 1 2 | tail -n +2 | cut -d, -f 1,3,4 > changes.csv
paste -d, first.csv second.csv | awk -F, '$2 != $4 { print $1 "," $2 "," $4 }' | cmp - changes.csv
