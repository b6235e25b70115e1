#!/bin/sh
# Flies 20,000 profiles to the greatest depth allowed, with 2,000 kinds of weight. One profile, in
# the last piece of the file, has fresher water at the surface, and has to set the limit.
set -eu

awk 'BEGIN {
  print "profile,pressure_dbar,temperature_c,salinity_psu"
  for (i = 0; i < 20000; i++) {
    printf "p%d,0,%d,%d\n", i, i % 29, i == 19998 ? 25 : 34
    for (p = 1000; p <= 10000; p += 1000) printf "p%d,%d,%.2f,34.7\n", i, p, 2 + 2000 / p
  }
}' > drift.csv

weights=$(awk 'BEGIN {
  for (i = 0; i < 2000; i++) printf "{ \"grams\": %.2f, \"count\": 3 },", 1 + i * 0.07
}')
sed -e 's/"target_dbar": 2000/"target_dbar": 10000/' -e 's/"max_cm3": 400/"max_cm3": 1200/' \
  -e "s/\"weights\": \[/&$weights/" "$(dirname "$0")/../examples/float.json" > float.json

"$PROGRAM" float.json drift.csv --dives > out
grep -qxF 'Surfaces in 20,000 of 20,000 profiles.' out
grep -qxF 'Reaches 10000 dbar in 20,000 of 20,000 profiles.' out
grep -q '^To surface: .* in "p19998"' out

# The printed weights add up to the printed ballast, and every row has it inside its own range.
awk -F '[ ,]+' '
  function hundredths(grams) { return sprintf("%.0f", grams * 100) + 0 }
  /^Ballast:/ { ballast = hundredths($2) }
  /^  [0-9]+ x / { sum += $2 * hundredths($4) }
  /^p[0-9]/ && hundredths($2) <= ballast && ballast <= hundredths($3) { rows++ }
  END { exit !(ballast > 0 && sum == ballast && rows == 20000) }
' out

# Parking elsewhere changes nothing up to the battery's lines, nor any row's range or depth.
sed 's/"park_hours"/"park_dbar": 9999, "deep_every": 1000, &/' float.json > parked.json
"$PROGRAM" parked.json drift.csv --dives > parked
grep -qxF 'Parks at 9999 dbar in 20,000 of 20,000 profiles.' parked
ballast_in() { grep -E '^(Ballast|  [0-9]|Surfaces|Reaches|To |p[0-9])' "$1" | cut -d , -f 1-4; }
ballast_in out > before
ballast_in parked | cmp - before

# No profile alone gives fewer cycles than were promised.
awk -F '[ ,]+' '
  /^Battery:/ { promised = $2 }
  /^p[0-9]/ && $11 >= promised && $12 == 9999 { rows++ }
  END { exit !(promised > 0 && rows == 20000) }
' parked
