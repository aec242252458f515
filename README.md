# leaky

Evaluates the Hantush leaky well function

    W(u, r/B) = integral from u to infinity of exp(-y - (r/B)^2 / 4y) / y dy

to a **relative error of 1e-12**, for 0 < u < 512 and 0 ≤ r/B < 512. Any other point is refused.

Each point is placed on a grid of cells that span a factor of 2, and its cell chooses the branch:

| Branch | Where | Method |
|-|-|-|
| series | u < 2 and r/B < 2 | A convergent series of exponential integrals |
| asymptotic | u ≥ 32 or r/B ≥ 16 | An expansion that also holds near u = r/2B |
| quadrature | In between | A Gauss-Legendre rule of 20 nodes |

## Running it
Build it with `stet build -o tmp/leaky`.

    tmp/leaky                # the branch map, the worst error along each seam, and the times
    tmp/leaky map            # just one of those: map, seams or time
    tmp/leaky at 0.01 0.1    # W at one point: 3.815016520680862

    printf '4 0.1\n0.4 0.1\n0.04 0.1\n' > tmp/well.txt
    tmp/leaky sweep tmp/well.txt      # a line "u r/B W" for each observation
    tmp/leaky batches tmp/well.txt    # "1 1 quadrature" and "2 3 series"

A sweep comes from a file or standard input. Each line has u and r/B, parted by spaces, tabs or a
comma. Blank lines are skipped, and `#` starts a comment. Batches run in vector registers, so a
sweep is quickest in order of time: about 20 ns an observation on a recent Xeon, against 60 ns for
single calls.

The exit code is 1 if a seam's error is above the stated one, and 2 if the input is bad, or can't be
read, or the output can't be written.

## How far to trust it
**Proved:**
- A point is accepted, unchanged, exactly when it's in the domain above.
- Every cell has exactly one branch, and every point gets the branch that the table above gives it.
- Each batch lies within one branch, and together the batches cover every observation exactly once,
  in its original order.
- A sweep has as many values as observations. That they're the right ones is only tested.

**Only tested:**
- The error bound. It's compared with the reference at every cell's corners, at points inside the
  cells, and for both branches on both sides of every seam. The worst error seen is 7e-14.
- The reference itself, a double-double integration that agrees with mpmath to 24 digits at 18 points.
- At r/B = 0, W is the Theis well function to the same relative error, in every power of 2 of u.
- An observation has exactly the same value in any sweep as it has by itself.
- Reading sweeps, finding the seams, and printing the reports.

**Checked at run time:** `seams` and the whole report measure the seams again on your machine.
