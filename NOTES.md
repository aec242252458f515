# Notes

## Rules that must always hold
1. No value is silently wrong. W is within a relative error of 1e-12 everywhere in the supported
   domain, 0 < u < 512 and 0 ≤ r/B < 512, and so is each of the two branches on both sides of every
   seam. `at` and a sweep refuse a point outside the domain.
2. When r/B is zero, W is the Theis well function.
3. Every cell of the supported domain has exactly one branch.
4. Each batch of a sweep lies within one branch, and together the batches cover every observation
   exactly once, in its original order.
5. A point has the same W in any sweep, and in `--curve`, as `at` gives it by itself.
6. A printed fit is the best of its kind, in any consistent units, however long the log and whatever
   spikes it has. Readings made from a known aquifer give it back, as closely as they can tell, or are
   refused.
7. Every reading counts exactly once, in n and in the sum, even if it's a repeat or at t = 0. The
   order of the readings never changes a fit's six lines, and `--curve` lists each in its original
   place.
8. With `--depths`, the fit is that of the drawdowns, so the height of a well's mark doesn't matter:
   adding one amount to all of its depths leaves the fit as it was, rounding aside.
9. No fit is printed unless at least four readings show a drawdown.
10. A fit of 100,000 readings takes five seconds at most, unless their r and t are spread over
    hundreds of powers of ten.

## Other rules
- A batch that `batches` prints only ends where the branch changes. A sweep is never sorted, so one
  that returns to a branch starts a new batch.
- A sweep or a pumping test that's refused prints no values, and its message gives the first of these
  that applies:
  1. A bad Q.
  2. The first bad line. In a pumping test, one that may have a decimal comma is refused for that,
     even if it's bad in its numbers too, as `0,5 1` and `20, 5` are.
  3. With `--depths`, the first line of a well that has no resting depth.
  4. With `--depths`, the first line that's at t = 0 and differs from its well's earlier one, or whose
     drawdown is too large for a double. Like those above, it exits with 2, however few the readings.
  5. Fewer than 4 readings, then no drawdown at all, and then too few drawdowns.
- A CR with more text on both sides of it in the same line makes that line bad, even in a comment or
  a header.
- A sweep's file of over 256 KB mustn't be rewritten until the run ends. If it's rewritten or
  shortened between its two readings, the output stops before the first piece that differs, and the
  exit code is 2. The message calls a shortened file "busy". Lines that are added after it's opened
  are left out.
- A number that's too small for a double is read as 0.
- Two aquifers tie if their sums are within a millionth of the variance and they differ by more than
  the standard errors.
- Where a sum only tends to its least value, as a leaky one does when B grows without end, that limit
  is the least sum in the test for "as good".
- A fit's results may lie outside the range of a double, and are printed all the same. Where its u is
  too small for a double, W is continued by its logarithmic limit.
- A result that's exactly halfway between two figures of four digits is rounded to the even one. But
  depths are subtracted as doubles, so a drawdown that's halfway in decimal may be spelled as either.
