# Reviews

## 2027-01-07, at 05df4b3: no bug found
**Tried,** on the built program:
- About 21,000 fits against an independent W and fitter: 1 to 25 wells, with scatter, outliers,
  offsets, recovery and late starts. Over 4,000 had enough readings to be scanned in bins. Seven small
  ones differed. In three the program had the lower sum, and it refused four, as rule 7 allows.
- 21,000 tests with just three readings after t = 0, in search of a tie that's missed. None was.
- 8,000 shuffled sheets with `--depths` at random marks, and in other units. One differed from the fit
  of its drawdowns, by 1 in B's last digit. `--curve` kept the order, and added up to the rms.
- 390 logs of 100,000 readings. Half took under 0.4 s, and the slowest are in item 6.
- 770,000 observations of sweeps, in many spellings and line ends, from files and pipes. Each came back
  in its place and its batch, and bad lines were named. Of 625 values compared with mpmath, the worst
  was off by 5e-14.
- A sweep's file that's linked, half read, replaced, emptied, appended to or overwritten by the output;
  a full disk; output piped back in; and infinite, tiny and damaged numbers.

**For the owner to decide.** These follow the written rules, but could hurt a user. Items 1 to 5 exit
with 0 and give no warning. "The sheet" is README.md's for `--depths`, which gives T = 248.0 ± 2.7.
1. A fit that's only nearly as good isn't mentioned. That's settled, but the miss can be far more than
   README.md's "many standard errors" suggests. These readings are from T = 25.6, S = 0.006576 and
   B = 208, rounded to the millimeter, and `fit 1820` prints `T 1.876e-132 7.788e-134`:

       24.4 0.0005 0
       24.4 0.002 0
       24.4 0.008998 0.016
       24.4 0.038693 1.263
       17.6 0.0005 0
       17.6 0.0012057 0
       17.6 0.0030889 0.001

   A plausible aquifer, near T = 8.127, S = 0.002451 and B = 9.960, fits them to within 4e-9, and so
   just misses being a tie. This is rare: 1 of the 8,000 sheets above gave a T below 1e-6.
2. Two wells at one distance are taken as one, and that's only noticed if both have a line at t = 0.
   Add `150,0.1,7.149` and `150,1,7.162` to the sheet, from a well whose mark is 0.1 m higher, and T is
   276 ± 17.
3. An error in a resting depth isn't in the standard errors, as README.md warns. With 6.84 for the
   sheet's 6.87, T is 271 ± 4.
4. A line with a decimal comma and a missing field is read as three numbers. Add `20 5,081` to the
   sheet, and it's a depth of 81 at t = 5, so T is 0.149 ± 0.027.
5. A file that's cut short inside its last number is taken as whole. If the sheet ends in `7.0` and not
   `7.062`, T is 232 ± 8.
6. One well's 100,000 readings took up to 5.5 s to be refused, with a spreadsheet's dates (from 46000)
   given as t by mistake. The ticket for `fit` allowed 5 s. Logs with proper times took at most 3.9 s,
   when they included the recovery.
