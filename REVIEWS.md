# Reviews

## 2027-01-09, of 6513bcb: no bug found

### What I tried
- 12,000 random floats and drifts, against a separate Python model written from README.md's rules and
  EOS-80. They had soft hulls, outside weights, parking, fresh water, samples above the surface, short
  profiles, and targets of 1 to 10,000 dbar. The limits, weights, rows, battery lives and exit codes
  all agreed, and so did the two readers.
- 15,000 damaged files through both readers, and 8,000 floats at the ends of the input's ranges. The
  readers never differed, and nothing panicked.
- By hand: byte-order marks, line endings, quotes, odd numbers and names, repeated keys and columns,
  a file given twice, links, pipes, the program piped into itself, and a full disk.
- Archives of up to 580 MB: a fifth short, reversed, interleaved, all tied, with an unclosed quote, and
  one cast of four million samples. None took over 1.5 s. Leaving out 20,168 short profiles gave the
  answer that deleting them gives.
- A file that was cut, extended, overwritten, replaced or deleted during a run. It was either refused,
  or got the original's answer.

### For the owner to decide
These follow the documented rules, but could hurt a user. Each starts from the files in examples/.

1. **A short cast's surface is ignored, which can lose the float.** Give the plume 28 psu at 0 dbar, and
   end it at 1990. The ballast is 620.00 g and the exit code is 0, but in the plume a full bladder is
   26 g short of floating at the surface. With the whole plume the ballast is 543.35 g. This is the open
   question in NOTES.md. Should a short cast still limit the ballast, or get a warning?
2. **Water above the first sample can take more than the whole reserve.** Give the plume 24 psu at 0 dbar,
   and add `amazon-plume,5,28.8,32.3`. The ballast is 476.70 g, with a shortfall. Without the row at 0 dbar
   it's 583.35 g, with exit code 0 and no warning, and the float is 66 g short of floating there. Should
   the report say how deep the limiting profile's first sample is?
3. **A mistyped name now passes as a short profile.** In case 2, keep the row at 0 dbar, but name it
   `amazon-plme` or leave its name blank. That gives the same 583.35 g and exit code 0, with only a "Left
   out" line to show for it. Before short profiles were left out, such a file was refused. Should a blank
   name, or a cast of one row, still be?
4. **A file that was cut short is often accepted.** Cut drift.csv before `amazon-plume,1000`, and the
   plume is left out as short: 620.00 g in place of 576.70 g, and exit code 0. Drop just its last five
   bytes, and 34.97 psu is read as 3: 428.35 g and a false shortfall of 1877 dbar, with no hint of why.
   Should a last line with no line ending get a warning?
5. **Nothing below the target is tested, even for a soft hull.** With `shrinkage_per_dbar` at 8e-6 and a
   target of 1000, a full bladder's lift in the Labrador Sea falls by about 45 g for each 500 dbar. Such
   a hull goes on sinking unless it's trimmed, but the warning speaks only of the battery's life. Should
   it say that the float could be lost?
6. **A very large kit can use up a laptop's memory.** With `mass_g` at 5000, and 1,000 each of 2,000 kinds
   of weight, it took 4.5 GB and 28 s. README.md warns of this. Should such a kit be refused?

The other gaps that are named did little harm. Light water between two whole decibars is ignored, two
casts with one name are merged, and 1999.9999999999999 dbar counts as 2000. With almost no drag, the
worst miss in time or energy was 1.3%.
