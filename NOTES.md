# Notes

## Open questions about the spec
- **What is the supported domain?** The spec doesn't say. Here it's 0 < u < 512 and 0 ≤ r/B < 512,
  which is the largest square of whole cells in which W never underflows a double (it stays above
  1e-281). A point outside it is refused, since an answer of 0 would have no bounded relative error.
- **May a file change while its sweep is printed?** The spec doesn't say. Here it mustn't be
  rewritten until the run ends, since a file of over 256 KB is read twice to save memory. To have it
  read just once, pipe it in.
- **What is the stated relative error?** The spec gives no number. Here it's 1e-12.
- **Should a u too small for a full double be refused?** The spec doesn't say. Here it's rounded to
  the nearest double, like any other, and W is within the stated error of that. Below about 1e-314,
  the rounding itself moves W by more: by 1.5e-8 of itself for 1e-320, and by 7e-4 for 3e-324. The
  alternative is to start the domain at 1e-308.
- **Should lines that end in CR alone be read?** The spec gives no format. Here they're refused,
  and have to be converted first, as by `tr '\r' '\n'`.

## Rules that must always hold
1. No value is silently wrong: W is within the stated relative error everywhere in the supported
   domain, and a point outside the domain is refused.
2. Every cell of the supported domain has exactly one branch.
3. On both sides of every seam, each of the two branches agrees with the reference within the stated
   relative error.
4. Each batch of a sweep lies within one branch, and together the batches cover every observation
   exactly once, in its original order.
5. An observation has the same value in any sweep as it has by itself.
6. When r/B is zero, W is the Theis well function.

## Other rules
- A batch is as long as it can be: it only ends where the branch changes. A sweep is never sorted,
  so one that returns to a branch starts a new batch. Those are the batches that `batches` prints.
  `sweep` also ends one with each piece of its input, which changes no value.
- A point on a seam belongs to the cell above it.
- A sweep with a bad line prints no values, and the message names the first such line.
- A CR with more text on both sides of it in the same line makes that line bad, even in a comment.
- If a file is rewritten or shortened between its two readings, the output stops before the first
  piece that differs, and the exit code is 2. The message calls a shortened file "busy". Lines that
  are added after it's opened are left out.
- A number that's too small for a double is read as 0.
