# Notes

## Open questions about the spec
None.

## Rules that must always hold
A profile is *short* if its deepest sample is above `target_dbar`, wherever the float parks, and *whole*
otherwise. "Every profile" means both kinds.
1. The ballast I'm told to fit is exactly the sum of weights that I have.
2. With that ballast, my float surfaces in every profile, in both deep and shallow cycles, and no profile
   is ever left out. A ballast only counts as surfacing, and the code calls it *safe*, if it passes this
   test: from where the float would stop if it were heavier by its reserve, a full bladder gives it, at
   its true mass, the reserve and 1 cm/s at each whole decibar up to the surface. So if my float turns
   out heavier than I said by less than its reserve, it still has lift all the way up from wherever it
   stops. The test goes down to the target or, in a short profile, to its deepest sample, rounded down to
   a whole decibar and at least 0.
3. No other choice of my weights passes that test in every profile and gets deeper in its worst whole
   one. So if one also reaches the target in every whole profile, I'm given one that does. If none does,
   I'm told how far short the float stops.
4. The bladder never holds more or less oil than its range allows, in either kind of cycle.
5. A dive of either kind in a SIMD lane matches the plain version within tolerance, whatever is in the
   other lanes.
6. The battery lasts at least the promised number of cycles, whichever whole profile the float meets
   on each cycle.
7. The ballast, both limits, each row's range, the shortfall and the exit code are worked out for
   `target_dbar`, and never depend on where the float parks.

## Other rules
- The battery's life doesn't steer the choice of ballast. Of two sums that are equally near the middle,
  the lighter is chosen.
- A negative limit in the report is mass that would have to come out of the hull.
- The shortfall is that of the profile in which the float stops highest. Its battery life is for the
  shortened dives.
- The lift by which a bladder is too small is what it lacks to bring back the lightest ballast that
  reaches the target, in the worst profile, rounded up to 0.01 g. In a short profile, only the water
  that the surfacing test covers for that ballast counts.
- Two samples at one pressure are refused.
- Two columns count as having one name even if only one has spaces or tabs around it. Case matters.
- If every profile is short, the message is about the first, even if a later one starts too deep or has
  two samples at one pressure.
- A pressure is read to about 16 digits, so one that rounds to the target there isn't short.
- Below the surface, only whole decibars count. Light water between two of them doesn't stop a float.
- A sample at -5 to 0 dbar was taken at the surface. If there are several, the lightest water counts.
- The target is a whole number of decibars up to 10,000, and the water is -3 to 40 °C and 0 to 42
  psu, which is about as far as EOS-80 holds. src/design.stet has the other ranges.
- A file of profiles that changes while it's being read is refused.
- A field that the float's file shouldn't have is refused, and so is a mass finer than 0.01 g.
- The time that the pump runs is charged as moving time, on top of the travel. The valve is free.
- The recommended ballast may be 0.00 g, with no weights listed.
- `park_dbar` and `deep_every` may be left out, but not null.
- A float that gets to `park_dbar` and no deeper still tries the second descent of a deep cycle, and
  pays to pump back the oil that it let out.
