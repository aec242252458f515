#!/bin/sh
# Runs a million observations through the built program, whose vector code the other tests only run
# a lane at a time.
set -eu

awk 'BEGIN {
  for (well = 0; well < 1000; well++)
    for (i = 0; i < 1000; i++)
      printf "%.6e %.6e\n", 500 * exp(-i / 45), well == 0 ? 0 : 500 * exp(-(well - 1) / 60)
}' > in
"$PROGRAM" sweep in > out
[ "$(wc -l < out)" -eq 1000000 ]

# Reversed, each observation has other neighbors and another lane, but has to keep its value.
tac in | "$PROGRAM" sweep | tac | cmp - out

# The vector code has to give the same digits as a single call does.
awk 'NR % 2003 == 1' out | while read -r u r_over_b value; do
  [ "$("$PROGRAM" at "$u" "$r_over_b")" = "$value" ] || { echo "$u $r_over_b differs"; exit 1; }
done

# A reader that leaves early ends the program quietly, and lost output is an error.
{ code=0; "$PROGRAM" sweep in 2> err || code=$?; echo "$code" > code; } | head -n 1 > /dev/null
[ "$(cat code)" -eq 141 ]
[ ! -s err ]
if [ -w /dev/full ]; then
  code=0
  "$PROGRAM" sweep in > /dev/full 2> err || code=$?
  [ "$code" -eq 2 ]
  [ "$(cat err)" = 'leaky: "standard output": the disk is full' ]
fi

# A file can be overwritten by its own results.
cp in both
"$PROGRAM" sweep both 1<> both
cmp both out

# A file is read twice. If it's rewritten in between, none of the new lines is printed.
cp in moving
{ code=0; "$PROGRAM" sweep moving 2> err || code=$?; echo "$code" > code; } | {
  dd bs=1 count=1 2> /dev/null
  tr 1 2 < in 1<> moving
  cat
} > partial
[ "$(cat code)" -eq 2 ]
grep -q changed err
head -c "$(wc -c < partial)" out | cmp - partial

# Numbers at full precision have to be read as the plain parser reads them. It gets every line that
# begins with a space.
awk 'BEGIN {
  for (well = 0; well < 300; well++)
    for (i = 0; i < 1000; i++)
      printf "%.17g %.17g\n", 511.99 * exp(-i / 79 - well / 23), 20 * exp(-well / 30)
}' > precise
"$PROGRAM" sweep precise > out
sed 's/^/ /' precise | "$PROGRAM" sweep | cmp - out

# Each u and r/B has to be printed as the number that was read.
paste -d ' ' precise out | awk '$1 + 0 != $3 + 0 || $2 + 0 != $4 + 0 { print; exit 1 }'
