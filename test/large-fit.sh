#!/bin/sh
# Fits a logger's 100,000 readings with the built program. Unless a case says otherwise, they're
# for a rate of 760, from an aquifer with T = 1700 and S = 0.0018.
set -eu

# Takes Q, T, S and 1/B, and adds that aquifer's drawdown to each line "r t" of its input. A u above
# 500 is taken as 500, which is in the domain and has next to no drawdown.
add_drawdowns() {
  cat > places
  awk -v T="$2" -v S="$3" -v b="$4" '{
    u = $1 * $1 * S / (4 * T * $2)
    printf "%.17g %.17g\n", u < 500 ? u : 500, $1 * b
  }' places | "$PROGRAM" sweep | paste -d ' ' places - |
    awk -v Q="$1" -v T="$2" '{ printf "%s %s %.17g\n", $1, $2, Q / (16 * atan2(1, 1) * T) * $5 }'
}

# Takes 1/B, and the size of the scatter.
log_two_wells() {
  awk 'BEGIN { for (k = 1; k <= 50000; k++) printf "30 %.17g\n120 %.17g\n", k / 43200, k / 43200 }' |
    add_drawdowns 760 1700 0.0018 "$1" |
    awk -v size="$2" '{ printf "%s,%s,%.9f\n", $1, $2, $3 + size * sin(NR * NR % 9973) }' > in
}

expect_values() {
  timeout 5 "$PROGRAM" fit 760 in > out
  found=$(head -n 5 out | cut -d ' ' -f 1,2 | paste -s -d ' ' -)
  [ "$found" = "$1" ] || { echo "expected '$1', but got '$found'"; exit 1; }
}

expect_refusal() {
  code=0
  timeout 5 "$PROGRAM" fit 760 in > out 2> err || code=$?
  [ "$code" -eq 3 ]
  [ ! -s out ]
  grep -q 'not determined' err
}

log_two_wells 0 0
expect_values 'readings 100000 T 1.700e3 S 1.800e-3 B none c none'

log_two_wells 0.00125 0.0001
expect_values 'readings 100000 T 1.700e3 S 1.800e-3 B 8.000e2 c 3.765e2'

# Neither the order nor the number of cores changes the six lines.
tac in | STET_CORES=1 "$PROGRAM" fit 760 | cmp - out

# The curve has each reading in its place, and its differences make up the rms.
timeout 5 "$PROGRAM" fit 760 in --curve > curve
tr , ' ' < in | paste -d ' ' - curve | awk -v rms="$(sed -n 's/^rms //p' out)" '
  NF != 8 || $1 + 0 != $4 + 0 || $2 + 0 != $5 + 0 || $3 + 0 != $6 + 0 { print; exit 1 }
  { sum += $8 * $8 }
  END { if (NR != 100000 || (sqrt(sum / NR) / rms - 1) ^ 2 > 1e-6) exit 1 }'

# As depths below two marks, with the resting depths last, they give the fit of their drawdowns.
printf '30,0,0\n120,0,0\n' | cat in - > drawdowns
awk -F , '{ printf "%s,%s,%.9f\n", $1, $2, $3 + ($1 == 30 ? 41.27 : -0.05) }' drawdowns > depths
timeout 5 "$PROGRAM" fit 760 depths --depths > out
"$PROGRAM" fit 760 drawdowns | cmp - out

# A logger that never felt the pump is refused as quickly.
log_two_wells 1 0.002
expect_refusal

# No curve comes near a log that ran on after the pump had stopped, and that makes for long descents.
awk 'BEGIN { for (k = 1; k <= 100000; k++)
  printf "30 %d %.3f\n", k, 0.1 * log((1 + k / 50) / (k > 40000 ? 1 + (k - 40000) / 50 : 1)) }' > in
expect_values 'readings 100000 T 2.193e2 S 6.882e1 B 3.591e1 c 5.878e0'

# A curve through just its last two readings fits this one best, so it's refused.
awk 'BEGIN { for (k = 1; k <= 100000; k++)
  printf "30 %d %.3f\n", k, (k > 99998 ? 200 : 0.1 * log(1 + k / 50)) }' > in
expect_refusal

# README.md's warning of rounding: T is 250, but the drawdown only reaches five steps of the gauge.
awk 'BEGIN { for (k = 1; k <= 100000; k++) printf "1500 %.17g\n", k / 86400 }' |
  add_drawdowns 500 250 0.0004 0.0025 | awk '{ printf "%s %s %.3f\n", $1, $2, $3 }' > in
timeout 5 "$PROGRAM" fit 500 in > out
grep -qx 'T 1.043e2 2.125e0' out
