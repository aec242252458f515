# Reviews

## 2027-01-07, at 05df4b3: no bug found
**Tried,** on the built program:
- About 21,000 fits against an independent W and fitter: 1 to 25 wells, with scatter, outliers,
  offsets, recovery and late starts. Over 4,000 had enough readings to be scanned in bins. Seven small
  ones differed. In three the program had the lower sum, and it refused four, as rule 7 allows.
- 21,000 tests with just three readings after t = 0, in search of a tie that's missed. None was.
- 8,000 shuffled sheets with `--depths` at random marks, and in other units. One differed from the fit
  of its drawdowns, by 1 in B's last digit. `--curve` kept the order, and added up to the rms.
- 390 logs of 100,000 readings. Half took under 0.4 s, and the slowest are in item 6.
- 770,000 observations of sweeps, in many spellings and line ends, from files and pipes. Each came back
  in its place and its batch, and bad lines were named. Of 625 values compared with mpmath, the worst
  was off by 5e-14.
- A sweep's file that's linked, half read, replaced, emptied, appended to or overwritten by the output;
  a full disk; output piped back in; and infinite, tiny and damaged numbers.

**For the owner to decide.** These follow the written rules, but could hurt a user. Items 1 to 5 exit
with 0 and give no warning. "The sheet" is README.md's for `--depths`, which gives T = 248.0 ± 2.7.
1. A fit that's only nearly as good isn't mentioned. That's settled, but the miss can be far more than
   README.md's "many standard errors" suggests. These readings are from T = 25.6, S = 0.006576 and
   B = 208, rounded to the millimeter, and `fit 1820` prints `T 1.876e-132 7.788e-134`:

       24.4 0.0005 0
       24.4 0.002 0
       24.4 0.008998 0.016
       24.4 0.038693 1.263
       17.6 0.0005 0
       17.6 0.0012057 0
       17.6 0.0030889 0.001

   A plausible aquifer, near T = 8.127, S = 0.002451 and B = 9.960, fits them to within 4e-9, and so
   just misses being a tie. This is rare: 1 of the 8,000 sheets above gave a T below 1e-6.
2. Two wells at one distance are taken as one, and that's only noticed if both have a line at t = 0.
   Add `150,0.1,7.149` and `150,1,7.162` to the sheet, from a well whose mark is 0.1 m higher, and T is
   276 ± 17.
3. An error in a resting depth isn't in the standard errors, as README.md warns. With 6.84 for the
   sheet's 6.87, T is 271 ± 4.
4. A line with a decimal comma and a missing field is read as three numbers. Add `20 5,081` to the
   sheet, and it's a depth of 81 at t = 5, so T is 0.149 ± 0.027.
5. A file that's cut short inside its last number is taken as whole. If the sheet ends in `7.0` and not
   `7.062`, T is 232 ± 8.
6. One well's 100,000 readings took up to 5.5 s to be refused, with a spreadsheet's dates (from 46000)
   given as t by mistake. The ticket for `fit` allowed 5 s. Logs with proper times took at most 3.9 s,
   when they included the recovery.

## 2027-01-07, at 6538564: one bug
**Bug: a long log whose last reading is far too high gets a fit that isn't the best of its kind.**
A logger that's lifted out of the water before it's stopped leaves such a reading. Here's a day's log:

    awk 'BEGIN { for (t = 1; t < 1440; t++) printf "30 %d %.3f\n", t, 0.1 * log(1 + t / 50)
                 print 30, 1440, 20 }' | tmp/main fit 1

- **What it did:** it exited with 0, and printed a Theis fit with `T 6.155e-1 1.406e-1`,
  `S 1.237e-1 4.151e-2` and `rms 5.177e-1`. That's a sum of squares of 385.9.
- **The right answer** is "not determined", with exit code 3. README.md says that the fit has the least
  sum, and so does rule 7. But the Theis curve with T = 1e-226 and S = 3.259e-223 has a sum of 280.5.
  With S/T = 3276 and T = 3.848e-228 it's 99.27, the least that I found. Only the last reading has a
  fitted drawdown there, so the standard errors are undefined. All three sums are from mpmath.
- **The harm:** the printed aquifer looks plausible, so the user isn't sent to look for the bad reading.
  Without that reading, T is 0.8604 and S is 0.08203.
- **How often:** a last reading of 12, 15 or 25 does the same, and one of 30 is refused. So are logs of
  256 or 600 readings that end in any of those. It showed in 3 of the 4,500 troubled logs below, which
  had 450 to 578 readings. In each, a well's last reading was 19 to 30 times the others' largest.

**Tried,** on the built program, where the first review didn't look:
- 4,500 logs of about 270 to 700 readings, with spikes, tides, heavy scatter and wells that disagree,
  and 2,600 tests of 20 to 60 wells. They were compared with a scratch build that scans every reading on
  a finer grid, which found the bug and item 8. No two printed fits differed.
- 6,800 fits and their standard errors, against an independent W and fitter: hundreds of wells, rings of
  wells, bursts, short windows, and a few readings repeated many times. It found no printed fit wrong.
  It doubted 57 refusals, and the scratch build upheld all but one, which is like item 8.
- 15,000 small fits with numbers from 5e-324 to the largest double, or one bit apart, some with
  `--curve` and `--depths`. None panicked or took a second.
- 36 logs of 100,000 readings, with steps, codes such as -9999, and swapped columns. The slowest took
  4.8 s.
- W at 790,000 points, against an independent integral: subnormal numbers, the domain's edges, and each
  threshold inside a branch. The worst error was 1.04e-13, near u = 255 and r/B = 512.
- 2 million sweep lines of awkward numerals, such as halfway cases and neighbors of powers of 2 and 10.
  Each was read and spelled rightly. Valgrind's emulated processor gave the same bytes for 40,000 lines.
- Odd arguments, closed streams, folders, UTF-16, a file given twice, a sweep appended to its own
  input, a line of 300 MB, and 1 to 64 cores.

**For the owner to decide,** besides the six above:
7. Rounding isn't independent scatter, and README.md's warning doesn't name it. Take Q = 500, T = 250,
   S = 0.0004 and B = 400, in meters and days. At r = 1500, log each second for 100,000 s, to the
   millimeter, so that the drawdown reaches 0.005. The fit gives T = 104.3 ± 2.1, with no warning.
8. A test with dozens of wells, few of which feel the pump, can be refused for a reason that isn't true.
   Rule 7 allows a refusal, and these readings are thin, so I don't count it as a bug. This one says "a
   standard error is undefined, or exceeds its value", though its best fit has T = 86.65 ± 7.2 and S
   within 7%. With `i < 36`, which only drops four wells that show nothing, it prints that T.

       awk 'BEGIN { for (i = 0; i < 40; i++) for (k = 0; k < 7; k++)
         print 100 * 1.1^i, 0.006 / 2^k, (k || i > 1 ? 0 : i ? 0.001 : 0.003) }' | tmp/main fit 3000
