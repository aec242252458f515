#!/bin/sh
# Compares the built program's values with known ones, in every branch and away from the seams.
set -eu

grep -v '^#' "$(dirname "$0")/known-values.txt" > wells

# Checks that the file `out` has each line of a file of known values, to the stated relative error.
compare() {
  paste -d ' ' "$1" out | awk '
    NF != 6 || $1 != $4 || $2 != $5 || $6 !~ /^[0-9]/ || ($6 / $3 - 1) ^ 2 > 1e-24 { print; bad = 1 }
    END { exit bad || NR == 0 }'
}

# Repeating each line fills whole rows of every branch, and makes a file that's read twice. Sorting
# by u gives each row several values of r/B.
awk '{ for (k = 0; k < 150; k++) print }' wells > repeated
sort -g wells > mixed

for known in wells repeated mixed; do
  cut -d ' ' -f 1,2 "$known" > in
  "$PROGRAM" sweep in > out
  compare "$known"
  cat in | "$PROGRAM" sweep > out
  compare "$known"
done

[ "$(cut -d ' ' -f 1,2 repeated | wc -c)" -gt 262144 ]
[ "$("$PROGRAM" batches in | cut -d ' ' -f 3 | sort -u | xargs)" = 'asymptotic quadrature series' ]

while read -r u r_over_b _; do
  echo "$u $r_over_b $("$PROGRAM" at "$u" "$r_over_b")"
done < wells > out
compare wells
