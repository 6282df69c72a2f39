#!/bin/sh
# Tries the built program on a real disk: exit codes, imports at once, and imports that are killed.
set -e

expect_exit() {
  expected=$1
  shift
  code=0
  "$@" 2> err || code=$?
  [ "$code" = "$expected" ] || { echo "$*: exited with $code, not $expected: $(cat err)" >&2; exit 1; }
}

survey() {
  awk -v count="$1" -v base="$2" 'BEGIN {
    print "distance_cm,elevation_cm"
    for (i = 0; i < count; i++) print i * 50 "," base + i % 7
  }'
}

# Twelve imports at once each get a revision that holds their own samples.
for n in $(seq 12); do
  survey 2000 "$n" > "$n.csv"
  "$PROGRAM" db import ridge "$n.csv" > "$n.out" &
done
wait
for n in $(seq 12); do
  "$PROGRAM" db show ridge --revision "$(cut -d ' ' -f 3 "$n.out")" | cmp - "$n.csv"
done
[ "$("$PROGRAM" db check)" = "ok: 12 revisions of 1 path" ]

# An import that's killed leaves a whole revision or none.
"$PROGRAM" db import valley 1.csv
for delay in $(seq -w 1 30); do
  timeout -s KILL "0.0${delay}" "$PROGRAM" db import valley 1.csv || [ $? = 137 ]
  "$PROGRAM" db show valley | cmp - 1.csv
  "$PROGRAM" db check
done

# Only its owner can read the catalog, whatever the umask allows.
(umask 0 && "$PROGRAM" private import ridge 1.csv)
[ "$(ls -l private/catalog.* | cut -c 1-10 | uniq)" = "-rw-------" ]

expect_exit 1 "$PROGRAM" db show nowhere
expect_exit 2 "$PROGRAM" db import " " 1.csv
expect_exit 2 "$PROGRAM" db import ridge missing.csv
if [ -c /dev/full ]; then expect_exit 5 "$PROGRAM" db list > /dev/full; fi
printf 'distance_cm,elevation_cm,sag_cm\n0,0,0\n50,0,0\n' > buried.csv
expect_exit 6 "$PROGRAM" db clearance ridge buried.csv
if [ -c /dev/full ]; then expect_exit 5 "$PROGRAM" db clearance ridge buried.csv > /dev/full; fi
echo damage >> db/revisions/000003.samples
expect_exit 3 "$PROGRAM" db check
grep -q 'revision 3 of ridge is damaged' err
