#!/bin/sh
# Reads an archive of several parts in place, through a pipe and by the plain reader. All three have
# to print the same.
set -eu

float=$(dirname "$0")/../examples/float.json

# One profile in 13 has a sample every 2 dbar, and the rest have 70. 5900005_001 has the lightest water.
awk 'BEGIN {
  srand(1)
  print "profile,pressure_dbar,temperature_c,salinity_psu"
  for (i = 0; i < 3000; i++) {
    top = 1 + 4 * rand(); warmth = 28 * rand(); salt = 33.5 + 2 * rand()
    if (i == 1001) { warmth = 28; salt = 31.5 }
    count = i % 13 == 0 ? 1002 : 70
    for (j = 0; j < count; j++) {
      p = top + (count > 70 ? 2 * j : 0.3 * j + 0.42 * j * j)
      share = exp(-p / 400)
      printf "%d_%03d,%.1f,%.3f,%.3f\n", 5900000 + i / 200, i % 200, p,
        warmth * share - 1 + 0.02 * rand(), 34.7 + (salt - 34.7) * share + 0.004 * rand()
    }
  }
}' > drift.csv

"$PROGRAM" "$float" drift.csv --dives > in_place
grep -qxF 'Reaches 2000 dbar in 3,000 of 3,000 profiles.' in_place
grep -qF 'No sample at the surface in 3,000 of 3,000 profiles (the first is "5900000_000").' in_place

cat drift.csv | "$PROGRAM" "$float" - --dives | cmp - in_place

# Only the plain reader takes an exponent.
sed '$s/$/e0/' drift.csv > unusual.csv
"$PROGRAM" "$float" unusual.csv --dives | cmp - in_place

# Two profiles in five stop early. Each way of reading prints what deleting them does, apart from
# counting them. No cast has a sample at the surface.
awk -F , 'NR == 1 || $1 !~ /[2-5]$/ || $2 < 1990' drift.csv > short.csv
awk -F , '$1 !~ /[2-5]$/' drift.csv | "$PROGRAM" "$float" - --dives | awk '
  /^Surfaces/ {
    print "Too short to fly, but checked for surfacing: 1,200 of 3,000 profiles (the first is \"5900000_002\")."
  }
  { sub(/surface in 1,800 of 1,800/, "surface in 3,000 of 3,000"); print }
' > by_hand
"$PROGRAM" "$float" short.csv --dives | cmp - by_hand
cat short.csv | "$PROGRAM" "$float" - --dives | cmp - by_hand
sed '$s/$/e0/' short.csv | "$PROGRAM" "$float" - --dives | cmp - by_hand

# If the cast in the lightest water stops early too, it still sets the same limit.
limit_in() { grep '^To surface: .* in "5900005_001"' "$1" | cut -d '(' -f 1; }
awk -F , '$1 != "5900005_001" || $2 < 50' short.csv > shorter.csv
"$PROGRAM" "$float" shorter.csv --dives > shorter
[ -n "$(limit_in shorter)" ]
[ "$(limit_in shorter)" = "$(limit_in in_place)" ]
sed '$s/$/e0/' shorter.csv | "$PROGRAM" "$float" - --dives | cmp - shorter

# The limits are found from a few profiles, and have to be the extremes of all the rows.
expect_extremes() {
  awk -F '[ ,]+' '
    /^To reach depth:/ { lightest = $6 }
    /^To surface:/ { heaviest = $5 }
    /^59/ && (!rows || $2 > most) { most = $2 }
    /^59/ && (!rows++ || $3 < least) { least = $3 }
    END { exit !(rows == 3000 && most == lightest && least == heaviest) }
  ' "$1"
}

expect_extremes in_place

# So are a soft hull's, which falls short.
sed 's/2.4e-6/1.5e-5/' "$float" > soft.json
code=0
"$PROGRAM" soft.json drift.csv --dives > soft || code=$?
[ "$code" = 1 ]
expect_extremes soft
