#!/bin/sh
# Simplifies ground that repeats exactly, as a designed embankment does, within a time limit.
set -e

# Takes the path, the tolerance and the seconds that are allowed. The vertices go to vertices.csv.
simplify() {
  timeout "$3" "$PROGRAM" db show "$1" --tolerance "$2" > out.csv \
    || { echo "$1 at a tolerance of $2: exited with $?, where 124 means too slow" >&2; exit 1; }
  tail -n +2 out.csv > vertices.csv
}

# A million samples of each of these take under a second, and only their corners are kept.
awk 'BEGIN {
  for (i = 0; i <= 999990; i++) { r = i % 30; print i * 100 "," (r < 20 ? r * 8 : (30 - r) * 16) }
}' > ridges.csv
"$PROGRAM" db import ridges ridges.csv
simplify ridges 100 20
awk '(NR - 1) % 30 == 0 || (NR - 1) % 30 == 20' ridges.csv | cmp - vertices.csv

awk 'BEGIN {
  for (i = 0; i < 1000000; i++) {
    r = i % 25
    print i * 100 "," int(i / 25) * 140 + (r > 5 ? (r - 5) * 7 : 0)
  }
}' > terraces.csv
"$PROGRAM" db import terraces terraces.csv
simplify terraces 20 20

# The last slope is cut short, and its vertex is a sample before its foot.
awk '(NR - 1) % 25 == 0 || (NR - 1) % 25 == (NR > 999975 ? 4 : 5) || NR == 1000000' terraces.csv \
  | cmp - vertices.csv

# Ridges and terraces of drawn sizes, which end anywhere. Each slope rises, and then falls back by
# all, half or none of its height. Each takes under a tenth of a second, and one whose time grew
# with the square of its size would take about half a minute.
awk 'function draw(count) { seed = seed * 16807 % 2147483647; return seed % count }
BEGIN {
  seed = 20270107
  for (shape = 0; shape < 60; shape++) {
    up = 2 + draw(39); down = 2 + draw(29)
    print up, down, up * down * 2, draw(3), draw(up + down)
  }
}' > shapes
while read -r up down height halves extra; do
  name="up $up, down $down, height $height, halves $halves, extra $extra"
  awk -v up="$up" -v down="$down" -v height="$height" -v halves="$halves" -v extra="$extra" 'BEGIN {
    for (i = 0; i < 120000 + extra; i++) {
      print i * 100 "," ground + 0
      ground += i % (up + down) < up ? height / up : -height * halves / 2 / down
    }
  }' | "$PROGRAM" db import "$name" - > /dev/null
  for percent in 15 30 45 60 75 100; do simplify "$name" $((height * percent / 100)) 5; done
done < shapes
