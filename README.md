# leaky

`leaky` is a command-line program for hydrogeologists who interpret pumping tests in leaky aquifers.
Such a test is read by matching its drawdowns to the Hantush leaky well function, W(u, r/B). That
takes W at thousands of points, and one that's silently wrong can ruin the match. `leaky` works out W
quickly, to a relative error of 1e-12. It can also do the matching, and find the aquifer's properties
from your readings.

Much of its bookkeeping is proved, such as that each point is given exactly one method, and that the
order of the drawdowns never changes a fit. That W is accurate, and that a fit is the best one, are only
tested. [How far to trust it](#how-far-to-trust-it) has the details.

## Getting started
Build the program in this folder:

    stet build -o tmp/leaky

To get W at many points, give it a *sweep*, which is a list with u and r/B on each line:

    printf '4 0.1\n0.4 0.1\n0.04 0.1\n' > tmp/well.txt
    tmp/leaky sweep tmp/well.txt

It prints each point again, followed by its W:

    4 0.1 0.003777354055797786
    0.4 0.1 0.6999515863140723
    0.04 0.1 2.6288098069205375

To fit an aquifer to a pumping test, give it the pumping rate and your readings. Each has an
observation well's distance, the time since pumping began, and the drawdown:

    cat > tmp/test.csv <<END
    r (m),t (d),s (m)
    20,0.001,0.221
    20,0.01,0.544
    20,0.1,0.757
    20,1,0.769
    150,0.01,0.03
    150,0.1,0.179
    150,1,0.192
    END
    tmp/leaky fit 500 tmp/test.csv

For 500 m³ a day, that prints the transmissivity T in m² a day, the storativity S, and the leakage
factor B in meters, each with its standard error. Then come the aquitard's resistance c = B²/T in days,
and the root mean square of the differences between the readings and the fit:

    readings 7
    T 2.490e2 1.708e0
    S 4.113e-4 7.549e-6
    B 1.968e2 2.993e0
    c 1.555e2
    rms 2.379e-3

Read the warnings under [Fitting a pumping test](#fitting-a-pumping-test) before you rely on a fit.

## Commands
| Command | What it prints |
|-|-|
| `at U R-OVER-B` | It prints W at one point. `at 0.01 0.1` gives 3.815016520680862. |
| `sweep [FILE]` | It prints a line "u r/B W" for each observation of a sweep. |
| `batches [FILE]` | It prints each run of a sweep's observations that share a branch. The sweep above gives "1 1 quadrature" and "2 3 series". |
| `fit Q [FILE]` | It prints the aquifer that fits a pumping test best. |
| `map` | It prints a map of the branches. |
| `seams` | It prints the worst error along each seam between two branches. |
| `time` | It prints the time per call of each branch, and of them all combined. |
| `report`, or none | It prints the map, the seams and the times. |

Input comes from a file or from standard input. The numbers on a line are parted by spaces, tabs or a
comma. Blank lines are skipped, and `#` starts a comment. Lines end in LF or CR LF, and input whose
lines end in CR alone is refused.

**A file that's cut short inside its last number is taken as whole.** If `7.062` has become `7.0`, it's
read as 7.0, with no warning.

The exit code is 1 if a seam's error is above the stated one, and 2 if the input is bad, or can't be
read, or the output can't be written. It's 3 if an aquifer is not determined. But if their reader
leaves early, as `head` does, `sweep`, `batches` and `fit` end quietly with 141. So does `--help`,
which gives 101 if its output is lost otherwise.

## The well function
The function is defined as

    W(u, r/B) = integral from u to infinity of exp(-y - (r/B)^2 / 4y) / y dy

and is evaluated to a **relative error of 1e-12**, for 0 < u < 512 and 0 ≤ r/B < 512. Any other point
is refused. The error is measured at the doubles nearest to the numbers that you give. That only
matters for a u below 1e-314, where a double has few digits.

Each point is placed on a grid of cells that span a factor of 2, and its cell chooses one of three
methods, which are called *branches*. A *seam* is a border between two of them, and a point on a seam
belongs to the cell above it.

| Branch | Where | Method |
|-|-|-|
| series | u < 2 and r/B < 2 | A convergent series of exponential integrals |
| asymptotic | u ≥ 32 or r/B ≥ 16 | An expansion that also holds near u = r/2B |
| quadrature | In between | A Gauss-Legendre rule of 20 nodes |

## Fitting a pumping test
`fit Q [FILE] [--curve] [--depths]` finds T, S and B with no starting guess. Q is the constant pumping
rate, and any consistent units will do. Each line is a reading: the distance r (above 0), the time t
since pumping began (at least 0) and the drawdown s. Wells may be mixed.

A line may mix commas and spaces, and the first is skipped as a header if it holds no digit. A line is
bad if it may have a decimal comma: comment aside, it has just one comma, and would be two numbers if
that were a point. So `20 5,081` and `20,1 0.769` are bad, while `20 5, 81`, `20,5,81` and
`20 0.1,5.069` are good.

With `--curve`, it prints a line for each reading in place of the six lines above. They come in the
order given, and each has r, t, s, the fitted drawdown, and s minus that.

**The standard errors suppose that the readings scatter independently, and that the model is right.**
A logger's drift, a tide or a nearby boundary makes the real errors larger, and often far larger. So
look for a pattern in the last column of `--curve`.

**Rounding isn't independent scatter either, and T can be far off when the drawdown spans only a few
steps of the gauge.** More readings only shrink the standard errors. An aquifer with T = 250, logged
100,000 times to the millimeter while its drawdown rose to 5 mm, gave T = 104.3 ± 2.1.

### How the fit is chosen
The fit has the least sum of squared differences from Q/(4πT) × W(u, r/B), where u = r²S/(4Tt). That
drawdown counts as 0 if t is 0, or if u or r/B is 512 or more. A fit's variance is its sum over (the
number of readings minus the number of values fitted), but at least the square of a millionth of the
largest |s|. A simpler fit is as good if its sum is at most four leaky variances above the leaky one.
- If steady drawdown is as good, the aquifer is not determined.
- Otherwise, if the Theis curve is as good, that's the fit, with `B none` and `c none`.
- The aquifer is also not determined if there are fewer than 4 readings, if there's no single best
  fit, or if a standard error is undefined or exceeds its value.

A reading shows a drawdown if its t and its drawdown are both above 0, and repeats each count. Unless
at least four do, the aquifer is not determined. If there are 4 readings or more, and one, two or three
do, the reason is "too few readings show a drawdown". **A few faint readings can pass this rule and
still give a T that's wrong many times over.**

If it's not determined, nothing is printed, and standard error says why. One cause is a spike at the
end of a log, as when the logger is lifted out: a curve through the spike alone may fit best, and its
standard errors are undefined. A lesser spike counts like any other reading, and pulls the fit.

Two aquifers that tie are refused, but **one that fits only nearly as well isn't mentioned.** When few
readings rise above the scatter, such an aquifer can lie many standard errors from the printed one.

### From depths to water
With `--depths`, a line's third number is the depth to water below a fixed mark on its well, and is
negative if the water stands above the mark. Lines whose r is the same number belong to one well. Its
resting depth is its reading at t = 0, which may be anywhere in the input, and a reading's drawdown
is its depth minus that.

    cat > tmp/sheet.csv <<END
    r (m),t (d),depth (m)
    20,0,4.312
    20,0.001,4.533
    20,0.003,4.702
    20,0.01,4.856
    20,0.1,5.069
    20,1,5.081
    150,0,6.87
    150,0.01,6.9
    150,0.03,6.979
    150,0.1,7.049
    150,1,7.062
    END
    tmp/leaky fit 500 tmp/sheet.csv --depths

The fit is as if those drawdowns had been given, so the readings at t = 0 count too:

    readings 11
    T 2.480e2 2.745e0
    S 3.994e-4 9.994e-6
    B 1.947e2 4.756e0
    c 1.528e2
    rms 4.590e-3

With `--curve`, the third column is the drawdown, to four digits. If a well has no reading at t = 0,
or has two that differ, nothing is printed, a line is named, and the exit code is 2.

**An error in a resting depth shifts all of that well's drawdowns, which the standard errors don't
allow for.**

**Two wells at one distance are taken as one.** With `--depths`, that's only noticed if their resting
depths are both given, and differ. If only one is given, both wells' drawdowns are measured from it.

## Speed
A sweep is cut into pieces, which are parsed, evaluated and printed on all cores, in vector
registers. It's quickest with each well's readings together and in order of time. On four cores of a
recent Xeon, 10 million such lines (400 MB) take:

| Input | Output | Time | Memory |
|-|-|-|-|
| A file | /dev/null | 0.18 s | 15 MB |
| A file | A file or a pipe | 0.24 s | 15 MB |
| A pipe | /dev/null | 0.3 s | 105 MB |

Nothing is printed until every line has been checked. So a large file is read twice, and the
observations from a pipe are held in memory. `STET_CORES` limits the number of cores.

A fit of a logger's 100,000 readings usually takes under a second on the same machine, and five seconds
at most. **That limit doesn't cover readings whose r and t are spread over hundreds of powers of
ten.** Over 600 powers of ten, even 300 readings take about a minute.

## How far to trust it
The proofs are of the bookkeeping: which branch a point gets, and that nothing is lost or moved.
**That W is accurate, and that a fit is the best one, are only tested.** Each proof covers one stage.
The lines that hand a stage's result to the next, and the text that's printed, are only tested too.

### What is proved
These are proved of points and batches:
- A point is accepted, unchanged, exactly when it's in the domain above.
- Every cell has exactly one branch, and every point gets the branch that the table above gives it.
- Each batch lies within one branch, and together the batches cover every observation exactly once,
  in its original order. `batches` splits the whole sweep, and `sweep` splits each piece of it.
- In a sweep, each observation gets, in its own place, bit for bit the value that it has by itself.

These are proved of reading a sweep, provided that the input doesn't change meanwhile. None of them
covers `fit`, which has its own reader.
- The input is cut into pieces of whole lines. Nothing is repeated, and only a byte-order mark is
  left out.
- `sweep` prints nothing until every piece has been read and has passed its check.
- Each piece of a large file has its turn to be printed, once and in order. The points of any other
  input are held in order, and come back unchanged. This relies on Stet's library to hand over the
  cores' results in order.
- Each line that isn't blank or a comment gives one point, in order. No good line is refused, and no
  text crashes the parser.
- The quick first reading of a large file finds each piece's first bad line, and passes only what can
  be parsed. This supposes that the library reads a decimal from 1e-300 to 500 as a number in the
  domain, which is tested.
- A line that's parsed by itself gives the u that's written on it. In a run of lines with one r/B, a
  faster method works out u, and that's only tested.
- Each point has its own line's r/B. But the proofs use the parser's own code to pick out r/B and to
  spot a stray CR, so that code, and with it what counts as a good line, is only tested.

These are proved of a fit, once its lines have been read:
- With `--depths`, each reading keeps its place, its r and its t, and its drawdown is its depth minus
  its own well's resting depth, wherever that's given. If a well has none, the first line of such a
  well is named. The only other sheets that this step refuses have two resting depths that differ
  for one well, or a drawdown that's too large for a double.
- There's no fit unless at least four readings show a drawdown. The reason "too few readings show a
  drawdown" is chosen exactly when there are 4 readings or more, and one, two or three of them do.
- Given the drawdowns, the order of the readings changes no bit of a fit, nor whether there is one.
- A fit's n is the number of readings, and each reading after t = 0 is handed to the search exactly
  once. That each then counts once in the sum and the rms is only tested.
- The search works out W for many readings at once, and `--curve` for one at a time. For the same
  aquifer, the two ways agree bit for bit, and both use the function that `at` calls. Working out u and
  r/B for it, and turning W into a drawdown, are only tested.

### What is only tested
- The error bound is tested against a slow reference at every cell's corners, at points inside the
  cells, and for both branches on both sides of every seam. The built program's sweeps are also
  compared with 277 values from mpmath. The worst error seen, in these tests and at over two million
  other points, is 1.04e-13, near u = 255 and r/B = 512.
- The reference itself is a double-double integration, which agrees with mpmath to 24 digits at 18
  points.
- At r/B = 0, W is the Theis well function to the same relative error, in every power of 2 of u.
- Taking the steady value at late times changes no bit of W, and nor does dropping the series' last
  terms. Both are tried at their thresholds, the first in each branch and across its range of r/B.
- The forms that a line may take, the reading and spelling of numbers, and the numbering of lines
  from piece to piece are compared with plain versions that use the library's conversions. That's done
  on real, generated and damaged input. Generated sweeps with mixed line ends are also compared with
  the points that they were written from.
- Tests cover finding and measuring the seams, printing the reports, and the exit codes. For code 1,
  the program is run with a branch that's spoiled on one seam.
- It's only tested that a fit is the best of its kind. The search scans a grid of S/T and B, and
  descends from every dip in it. With over 256 readings it scans their means in bins, which are
  narrowest where a steep curve could single out a spike, and finishes on all of them. It also tries
  the curves that are cut off at 512 between two readings. Exact readings from generated aquifers have
  to give them back or be refused, and no aquifer on a plain grid may fit scattered ones better. Nor
  may one whose drawdown arrives at the last moment fit a generated log with a spike better.
- Tests cover the rest of a fit: reading and numbering its lines, refusing decimal commas, the choice
  of its kind, its standard errors, its being the same in other units, the lines of `--curve` and their
  order, and the time for 100,000 readings.
- It's only tested that good readings get a fit at all. No proof rules out a needless "not determined".
- The height of a well's mark leaves a fit from depths as it was, rounding aside.

### What is checked as it runs
`seams` and the whole report measure the seams again on your machine. The second reading of a file is
compared with the first, by a CRC-64 of each piece. Every fit is checked before it's printed, and is
refused unless it has at least 4 readings, no standard error above its value, and a sum that's level
where the search ended.

## Changing the program
src/main.stet is the command line, and src/bad_line.stet says why a line of input is refused. Each
folder serves one job:

| Folder | Its job | Where to start |
|-|-|-|
| src/well_function/ | It evaluates W, at one point or in batches. | well.stet |
| src/sweep/ | It reads a sweep and prints its values. | pipeline.stet |
| src/fit/ | It reads a pumping test and fits an aquifer to it. | fit.stet |
| src/report/ | It draws the map, measures the seams and times the branches. | seams.stet |

Tests lie beside the code that they test. Those whose names end in command.tests run whole commands, as
src/main.tests does, and the scripts in test/ run the built program. A change has to pass
`stet prove --thorough` and `stet test --thorough --scripts`, and to keep the rules in NOTES.md.

A change to a branch's arithmetic has to be made in its scalar version too, in
src/well_function/scalar/, which the proof of the values compares it with.
