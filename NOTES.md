# Notes

## Open questions about the spec
- **Does rule 12 cover readings that no pumping test could give?** The scan grows with the range of r
  and t. If they're spread over 600 powers of ten, even 300 readings take a minute. Here that's left
  so, since a coarser scan would put rule 7 at risk.

## Rules that must always hold
1. No value is silently wrong: W is within a relative error of 1e-12 everywhere in the supported
   domain, 0 < u < 512 and 0 ≤ r/B < 512, and `at` and a sweep refuse a point outside it.
2. Every cell of the supported domain has exactly one branch.
3. On both sides of every seam, each of the two branches agrees with the reference within the stated
   relative error.
4. Each batch of a sweep lies within one branch, and together the batches cover every observation
   exactly once, in its original order.
5. An observation has the same value in any sweep as it has by itself.
6. When r/B is zero, W is the Theis well function.
7. A printed fit is the best of its kind, in any consistent units, however long the log and whatever
   spikes it has. Readings made from a known aquifer give it back, as closely as they can tell, or are
   refused.
8. The order of the readings never changes a fit's six lines.
9. Every reading counts exactly once, and `--curve` lists it in its original place, using the W that
   `at` gives.
10. With `--depths`, the fit is that of the drawdowns, so the height of a well's mark doesn't matter:
    adding one amount to all of its depths leaves the fit as it was, rounding aside.
11. No fit is printed unless at least four readings show a drawdown.
12. A fit of 100,000 readings takes five seconds at most.

## Other rules
- A batch is as long as it can be: it only ends where the branch changes. A sweep is never sorted,
  so one that returns to a branch starts a new batch. Those are the batches that `batches` prints.
  `sweep` also ends one with each piece of its input, which changes no value.
- A point on a seam belongs to the cell above it.
- A sweep or a pumping test with a bad line prints no values, and the message names the first such
  line. A bad Q is named before any line is read.
- A CR with more text on both sides of it in the same line makes that line bad, even in a comment or
  a header.
- A sweep's file of over 256 KB is read twice, so it mustn't be rewritten until the run ends. If it's
  rewritten or shortened between its two readings, the output stops before the first piece that
  differs, and the exit code is 2. The message calls a shortened file "busy". Lines that are added
  after it's opened are left out.
- A number that's too small for a double is read as 0.
- A reading at t = 0 counts in n and in the sum, like any other. With `--depths`, a well's equal
  readings at t = 0 each count.
- Of the reasons to refuse a pumping test, bad input comes first, then fewer than 4 readings, then no
  drawdown at all, and then too few drawdowns.
- With `--depths`, a bad line is named first, and then the first line of a well that has no resting
  depth. Failing those, it's the first line that's at t = 0 and differs from its well's earlier one, or
  whose drawdown is too large for a double. All of these exit with 2, however few the readings.
- Depths are subtracted as doubles. So a drawdown that's halfway between two figures of four digits
  in decimal may be spelled as either.
- A line that may have a decimal comma is refused for that, even if it's bad in its numbers too, as
  `0,5 1` and `20, 5` are.
- Two aquifers tie, and are refused, if their sums are within a millionth of the variance and they
  differ by more than the standard errors.
- Where a sum only tends to its least value, as a leaky one does when B grows without end, that limit
  is the least sum in the test for "as good".
- A fit's results may lie outside the range of a double, and are printed all the same. Where its u is
  too small for a double, W is continued by its logarithmic limit.
- A result that's exactly halfway between two figures of four digits is rounded to the even one.
