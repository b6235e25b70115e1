# Reviews

The owner has since had cases 1, 2, 3, 5, 8 and 10 dealt with, as README.md describes, and left the
others as they are.

## 2027-01-09, of 6513bcb: no bug found

### What I tried
- 12,000 random floats and drifts, against a separate Python model written from README.md's rules and
  EOS-80. They had soft hulls, outside weights, parking, fresh water, samples above the surface, short
  profiles, and targets of 1 to 10,000 dbar. The limits, weights, rows, battery lives and exit codes
  all agreed, and so did the two readers.
- 15,000 damaged files through both readers, and 8,000 floats at the ends of the input's ranges. The
  readers never differed, and nothing panicked.
- By hand: byte-order marks, line endings, quotes, odd numbers and names, repeated keys and columns,
  a file given twice, links, pipes, the program piped into itself, and a full disk.
- Archives of up to 580 MB: a fifth short, reversed, interleaved, all tied, with an unclosed quote, and
  one cast of four million samples. None took over 1.5 s. Leaving out 20,168 short profiles gave the
  answer that deleting them gives.
- A file that was cut, extended, overwritten, replaced or deleted during a run. It was either refused,
  or got the original's answer.

### For the owner to decide
These follow the documented rules, but could hurt a user. Each starts from the files in examples/.

1. **A short cast's surface is ignored, which can lose the float.** Give the plume 28 psu at 0 dbar, and
   end it at 1990. The ballast is 620.00 g and the exit code is 0, but in the plume a full bladder is
   26 g short of floating at the surface. With the whole plume the ballast is 543.35 g. This is the open
   question in NOTES.md. Should a short cast still limit the ballast, or get a warning?
2. **Water above the first sample can take more than the whole reserve.** Give the plume 24 psu at 0 dbar,
   and add `amazon-plume,5,28.8,32.3`. The ballast is 476.70 g, with a shortfall. Without the row at 0 dbar
   it's 583.35 g, with exit code 0 and no warning, and the float is 66 g short of floating there. Should
   the report say how deep the limiting profile's first sample is?
3. **A mistyped name now passes as a short profile.** In case 2, keep the row at 0 dbar, but name it
   `amazon-plme` or leave its name blank. That gives the same 583.35 g and exit code 0, with only a "Left
   out" line to show for it. Before short profiles were left out, such a file was refused. Should a blank
   name, or a cast of one row, still be?
4. **A file that was cut short is often accepted.** Cut drift.csv before `amazon-plume,1000`, and the
   plume is left out as short: 620.00 g in place of 576.70 g, and exit code 0. Drop just its last five
   bytes, and 34.97 psu is read as 3: 428.35 g and a false shortfall of 1877 dbar, with no hint of why.
   Should a last line with no line ending get a warning?
5. **Nothing below the target is tested, even for a soft hull.** With `shrinkage_per_dbar` at 8e-6 and a
   target of 1000, a full bladder's lift in the Labrador Sea falls by about 45 g for each 500 dbar. Such
   a hull goes on sinking unless it's trimmed, but the warning speaks only of the battery's life. Should
   it say that the float could be lost?
6. **A very large kit can use up a laptop's memory.** With `mass_g` at 5000, and 1,000 each of 2,000 kinds
   of weight, it took 4.5 GB and 28 s. README.md warns of this. Should such a kit be refused?

The other gaps that are named did little harm. Light water between two whole decibars is ignored, two
casts with one name are merged, and 1999.9999999999999 dbar counts as 2000. With almost no drag, the
worst miss in time or energy was 1.3%.

## 2027-01-09, of c53c7eb: no bug found

The code is the same as in the review above, so this one looked elsewhere.

### What I tried
- 4,000 random drifts, with 454,000 profiles in all, aimed at the shortcuts: up to 600 casts that nearly
  tie, bursts of samples 0.001 dbar apart, noisy and fresh water, and counts and targets around the
  vectors' sizes. Each row's range matched a separate F64 model, within README.md's tolerance, and the two
  limits were always the tightest of the rows. Where a bladder was called too small, adding that lift,
  with 1% and 0.01 g over, closed the gap. The model used the program's coefficients, so it doesn't check
  those.
- The same drifts on one core, in a build without AVX-512, through the plain reader, and in the build from
  before short profiles were left out (a4466fa). All printed the same. Valgrind found no error in a run
  of 1,500 profiles.
- The ticket's two rules on speed, with 100,000 profiles: 0.20 s before it, 0.19 s now, and 0.10 s if half
  are short.
- 3,000 files with short, whole and split casts laid across the quick reader's real boundaries (64 KB, 4 MB
  and 8 MB), among blank lines. All got the plain reader's answer.
- An archive of 5 GB, with 1.1 million profiles. It took 2 s in place, 9 s through a pipe and 15 s in the
  plain reader, with the same output. A bad cell on its last line was reported rightly, in 53 s and 10 GB.
- By hand: CSV in the styles of R, pandas and Excel, lone CRs, invisible characters in names, a note that
  holds what look like rows, columns with nearly the same names, odd numbers in the JSON, and standard input
  that's closed or partly read.

### For the owner to decide
The six cases above are still open. Each of these also starts from the files in examples/.

7. **One bad reading can lose the float, even if the file flags it.** Give the plume 26 psu at 0 dbar. The
   ballast is 515.00 g, with a shortfall. Now write 0 for that row's temperature, as if it were missing.
   That's 566.70 g and exit code 0, and in the true water a full bladder is 11 g short of floating. A column
   of quality flags changes nothing. Should a cast whose water is far denser than that below it get a
   warning?
8. **A battery that can't pay for one cycle gives exit code 0.** With `battery_wh` at 1.1, as if it were in
   kWh, the report says "Surfaces in 4 of 4 profiles", and only its last two lines say "0 cycles". That's
   4 kJ, and the pump alone needs 7. Should it get a warning, or another exit code?
9. **`ascent_hours` leaves out the pump's time.** With `flow_cm3_per_s` at 0.01 it's still 6.10, though
   going from the parked oil to a full bladder takes 9.6 hours. The battery is charged for those, but no
   column shows them, so a timer that's set from `--dives` could be too short. Should there be one?
10. **Two ignored columns with one name get the file refused.** Add `qc,qc` to the header, and two cells to
    each row. The exit code is 2, with "two columns have the same name, on line 1", which doesn't say
    which. README.md says only that other columns are ignored. Should these be too?
