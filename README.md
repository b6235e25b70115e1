# ballast

An ocean float sinks and rises by pumping oil in and out of a bladder, so a few grams of ballast can
decide whether it ever comes back. This command dives a simulated float through the water that you
expect along its drift. It says which of your weights let the float reach its target depth and still
surface, and how long its battery will last.

## Running it

The command takes two files. The first describes the float, its mission and the weights that you have,
in JSON. The second has the water's *profiles*, in CSV. A profile, or cast, is the temperature and the
salinity at a series of depths in one place. Depth is given as pressure, in decibars (dbar), and a
decibar is about a metre.

To build it and try the example, run these from the top of the project:

    stet build -o tmp/ballast
    tmp/ballast examples/float.json examples/drift.csv

```text
Ballast: 576.70 g
  2 x 250.00 g
  2 x 28.35 g
  4 x 5.00 g

Surfaces in 4 of 4 profiles.
Reaches 2000 dbar in 4 of 4 profiles.

To reach depth: at least 530.45 g, in "amazon-plume" (46.25 g to spare)
To surface: at most 620.23 g, in "amazon-plume" (43.53 g to spare)

Battery: 228 cycles of 17.34 kJ in the costliest profile, "amazon-plume"
         230 cycles of 17.17 kJ if it meets them all equally often
```

The report starts with the weights to fit. The "To reach depth" and "To surface" lines give the two
*limits* of the ballast that works, each with the profile that sets it. Where profiles tie for a limit,
it names the first in the file.

The command picks the sum of weights that's nearest the middle of that range, and makes it from the
fewest pieces. If no sum is in the range, it picks the heaviest that still surfaces everywhere, and
reports the *shortfall*, which is how far above the target the float stops.

Add `--dives` to get a row of CSV for each profile that's flown. It has that profile's own limits, and
the depth, oil, time and energy of its dive with the recommended ballast.

Before you trust a float to the answer, read [What it can miss](#what-it-can-miss) and
[What's proved, and what isn't](#whats-proved-and-what-isnt).

## The float's file

Start from [examples/float.json](examples/float.json). Each name ends in its unit.

| Field | Meaning |
|-|-|
| `mass_g` | This is the float's mass with its oil, and without ballast. |
| `hull.volume_cm3` | This is its volume at the surface and `reference_temperature_c`, without the bladder's oil. |
| `hull.shrinkage_per_c`, `shrinkage_per_dbar` | It loses this fraction of that volume for each degree colder, and for each decibar. |
| `hull.drag_area_cm2` | This is its frontal area times its drag coefficient. |
| `bladder` | This gives the least and the most oil that the bladder can hold. |
| `pump` | A cm³ costs `base_j_per_cm3`, plus its work against the pressure divided by `efficiency`. |
| `power` | This gives the battery's usable energy, and the electronics' draw in each phase. |
| `mission.target_dbar` | The float should get down to this depth. |
| `mission.speed_m_per_s`, `park_hours`, `transmit_minutes` | On each cycle it travels at this speed, and parks and transmits for this long. |
| `mission.reserve_lift_g` | A full bladder must have this *reserve* to spare, all the way up, for a dive to count as surfacing. A float that's heavier than you said by less than this still has lift all the way up. Allow for the antenna and for your own errors, since a shortfall's ballast may leave no other margin. |
| `mission.park_dbar` | The float parks at this depth, a whole number from 1 to `target_dbar`. If you leave it out, it parks at the target. |
| `mission.deep_every` | With 4, cycles 1, 5, 9 and so on go to the target, and the rest turn back where they park. It needs `park_dbar`, and is a whole number from 1 to 1000, or 1 if you leave it out. |
| `weights` | This lists the weights that you have, to 0.01 g, and how many of each. |
| `weight_density_g_per_cm3` | Give this only if the weights go outside the hull, where they displace water. |

## The file of profiles

Each row is one sample, as in [examples/drift.csv](examples/drift.csv). To read standard input, give `-`
in place of the file's name.

```text
profile,pressure_dbar,temperature_c,salinity_psu
labrador-sea,0,3.4,34.60
labrador-sea,200,3.6,34.80
```

Rows may come in any order, so each cast needs a name of its own. Other columns are ignored, whatever
their names, but each of these four may only appear once. Each profile needs a sample in the top 10
dbar, and at least one profile has to go as deep as the target. The water between samples is
interpolated, and the water above the first is taken to be like it.

## Exit codes and warnings

| Exit code | Meaning |
|-|-|
| 0 | The ballast surfaces in every profile, and reaches the target in every one that goes that deep. |
| 1 | It surfaces in every profile, but stops above the target in at least one that goes that deep. |
| 2 | The input or the command line is wrong. |
| 3 | The float is too heavy to surface even with no ballast. |
| 4 | The output couldn't be written. |

Warnings go directly under the battery's lines, in this order. They change no figure and no exit code,
and the message for a float that's too heavy gets none.

| If | The warning says |
|-|-|
| Any profile, even one that isn't flown, has its shallowest sample deeper than 0 dbar, by however little. | No sample at the surface in 1 of 4 profiles (the first is "amazon-plume"). Lighter water there could keep the float down. |
| `shrinkage_per_dbar` is more than 4e-6, which is only a rule of thumb. | This hull may be too soft to park without trimming, which the battery life leaves out. Untrimmed, the float could sink and be lost. |
| The count on the "Battery:" line is 0. | The battery can't pay for one cycle, so the float may never come up. |

## Profiles that end above the target

A profile whose deepest sample is above `target_dbar`, by however little, is *short*, and the rest are
*whole*. A short profile takes [the usual test for surfacing](#the-model), as if the target were its
deepest sample, rounded down to a whole decibar and at least 0. So it can set the "To surface" limit, and
with it the ballast, a shortfall, the lift that's lacking and the message for a float that's too heavy.
**Nothing is promised below a cast's end.**

A short profile isn't flown. It has no row, and no part in "To reach depth", the shortfall's depth, the
"Surfaces", "Parks" and "Reaches" counts, or the battery's figures. Being short is no shortfall, and the
exit code can still be 0. A mistake in it is still refused. A line above "Surfaces" counts such profiles:

```text
Too short to fly, but checked for surfacing: 1 of 4 profiles (the first is "amazon-plume").
```

## Parking above the target

To park above the target, give the mission a `park_dbar`. To go on to the target on only some cycles,
add `deep_every`. Those cycles are *deep*, and the others are *shallow*. Neither field changes the
ballast, the limits, the shortfall or the exit code. With 1000 and 4, the example's report gains a line,
and its battery has four:

```text
Parks at 1000 dbar in 4 of 4 profiles.

Costliest deep cycle: 17.75 kJ, in "amazon-plume"
Costliest shallow cycle: 10.86 kJ, in "amazon-plume"
Battery: 314 cycles, 79 deep, whichever profiles it meets
         316 cycles, 79 deep, if it meets them all equally often
```

The first figure for the battery charges every cycle as the costliest of its kind, and the second as the
mean of its kind. The life ends at the first cycle that can't be paid for in full. If every cycle is
deep, the battery keeps its two lines.

With `park_dbar`, `--dives` ends each row with `parked_dbar`, where the float really parks, and
`shallow_cycle_j`. The other columns are about the deep cycle, with `descent_hours` and `least_oil_cm3`
covering both descents. But `cycles` is the life, deep and shallow together, in that profile alone.

## What it can miss

- **Quality flags are ignored,** like any other extra column, so one bad reading can lose the float.
  Remove the samples that you don't trust first.
- **A file that was cut short may be accepted,** and so may a blank or mistyped name. The rows with that
  name then count as a profile of their own.
- **One empty cell** in the column of pressures, temperatures or salinities refuses the whole file.
- **Lighter water above a profile's first sample is unseen.** If the example's plume is cut to start at
  10 dbar, the limit rises by 30 g, of a reserve of 40. Fresher water can take more than the whole
  reserve, and keep the float from surfacing, which is why the report warns of it.
- **`ascent_hours` in `--dives` leaves out the pump's time,** so it's too short to set a timer by.
- **The model leaves out** inertia, currents, the sea floor, the oil's own compression, trimming while
  parked (which a hull that's softer than water needs), and the battery's self-discharge.
- **Nothing here has been compared with a real float.**

## The model

Density comes from EOS-80, the 1980 equation of state for sea water. A dive goes a decibar at a time, at
the speed at which drag balances buoyancy.

1. **Descent.** The valve lets out just enough oil to hold the mission's speed. The float stops at
   the parking depth, or where an empty bladder can't keep it going at 1 cm/s.
2. **Parking.** The pump makes it neutral there, and it sleeps.
3. **Second descent,** in a deep cycle only. If the float got to the parking depth and the target is
   deeper, it descends again in the same way, from the next decibar and with its parked oil.
4. **Ascent.** The pump adds just enough oil to hold the speed. The float is lost if at any level a
   full bladder doesn't give it both the reserve and 1 cm/s.
5. **Transmission.** It fills the bladder, and transmits.

A float that's a little heavier may sink much deeper, above all if its hull is softer than water. So a
ballast only counts as surfacing in a profile if it passes this test:
1. Find where the float would stop on its way down if `mass_g` were larger by `reserve_lift_g`. That's
   never below the target, or the end of a short profile.
2. At each whole decibar from there to the surface, a full bladder must give the float, at its true
   mass, both the reserve and 1 cm/s.

That sets the "To surface" limit, each row's `heaviest_g`, the choice of weights, and whether and by how
much a float is too heavy. The dives that are reported are flown at the true mass.

[src/plain.tests](src/plain.tests) has the model in plain code.

## Speed

Sixteen SIMD lanes each fly their own ballast and profile, on every core. On four cores with AVX-512,
an archive of 700 MB (162,000 profiles and 22 million samples) takes about 0.3 s and 84 MB to 2000
dbar, or 0.35 s and 93 MB with `--dives`. With only AVX2 it takes about 0.45 s. Parking at 1000 dbar adds
about a tenth. A short profile takes no longer than a whole one.

| Stage | How it saves time | Modules |
|-|-|-|
| Reading | A row that's spelled like the last is read by a few vector instructions. Samples are kept at about 3 bytes each. | archive, scanner, shape, packing |
| The two limits | A profile's samples give a range of ballast that's sure to work, and only the whole profiles that could set a limit are searched. Every short one is. | limits, window, probe |
| The water | Most levels are read off a curve whose error is bounded. Any level in doubt is worked out by EOS-80. | curve, strip, layers, column |
| The dives | Every whole profile is flown a decibar at a time, without masks if no lane stops. | flight, dive |

These shortcuts are meant to change no figure at all. Some input misses them, and gets the same
answer more slowly:
- The quick reader needs each profile's rows to be together, rows of up to 64 bytes, and plain
  decimals of up to 8 digits. Any other file, and one with a mistake, goes to the plain reader, which
  takes about 3 s and twice the file's size in memory for that archive. If two ignored columns share a
  name, it takes twice as long and holds another copy.
- A pipe is held in memory while it's read. A file, or `- < file`, isn't.
- Water that's sampled as coarsely as the example's suits no curve, and 100,000 such profiles take
  0.5 s.

Choosing the weights takes about 1 MB for each kilogram of ballast if there are a few kinds, so the
four tonnes that the input's ranges allow can take 3 GB and 13 s. More kinds take more: 21 kg from
2,000 kinds, with 1,000 of each, takes 4.5 GB and 17 s.

## What's proved, and what isn't

For each profile, the program first makes a *table*. At each decibar down to the target, or to the end
of a short profile, it has the water's density and the float's buoyancy without ballast, from its mass
and its shrinking hull. The proofs take those tables as given, and end at the figures that the report is
printed from. So reading your files, working out the tables and where they end, and printing the report
are only tested.

The proofs are about the model above, as [src/model.stet](src/model.stet) states it, with the program's
own rounding. They say nothing of what the model leaves out, and they assume that the float never goes
below the target or the end of a short profile, even if it's heavier than you said or has a soft hull.

**Proved,** for every float and drift that gets an answer. "Every profile" includes the short ones:
- The ballast is the exact sum of the weights chosen, and you have that many of each.
- That ballast passes the surfacing test above in every profile, and the float surfaces from both kinds
  of cycle: at each whole decibar from where it stops up to the surface, a full bladder gives it the
  reserve and 1 cm/s.
- If the float is heavier than you said by less than its reserve, a full bladder still gives it lift at
  each whole decibar from wherever it then stops to the surface, in every profile. This allows a
  millionth of the extra mass for rounding, and doesn't promise 1 cm/s.
- No other choice of your weights passes the test in every profile and gets deeper in its worst whole
  one. So if one also reaches the target in every whole profile, the recommended one does. (This covers
  choices of up to ten tonnes, and that much sinks any float for good.)
- If the reserve is 0, or the ballast reaches the target or a short profile's end, the test there asks
  no more than that the dive itself surfaces.
- A float is only called too heavy if it fails the test with no ballast in the profile that's named,
  and it's too heavy there by just the grams given.
- The oil stays in the bladder's range at every level of both kinds of cycle, and never falls on the
  way up. No dive's energy is negative, infinite or NaN.
- The battery lasts for the cycles on the "Battery:" line, whichever whole profile the float meets on
  each. If each is the costliest of its kind, it has no whole cycle to spare. (This covers a trillion
  cycles. For rounding, it allows two parts in a trillion, and one more for every hundred cycles.)
- Each whole profile's cycles, deep and shallow, are flown with the recommended ballast in that
  profile's own table. Their depths, oil, time and energy are the model's to the last bit, whatever is
  in the other lanes.
- The "To reach depth" and "To surface" limits are each exact, to 0.01 g, for the profile that they
  name. So is each row's range in `--dives`. The first limit is always a whole profile's, and no short
  profile has a tighter one than the second.
- Choosing the weights, and flying or finding the limits in a table, never panic, given enough memory.

To save time, the limits are sought only in the whole profiles that could set them. The recommended
ballast doesn't rely on that shortcut: it's flown in every whole profile, and chosen again if a limit
proves wrong.

**Checked on every run:** each table's numbers are finite and within what water can be, which is all
that the proofs know about them. Indexes and sums elsewhere in the program have run-time guards. Any of
these stops it with a panic, and no test reaches one.

**Only tested:**
- A table is right for its profile's water and for your float's mass and hull, and is the same each
  time. It's compared with [a plain one](src/plain_column.tests) to the last bit. All that's proved of a
  profile rests on this.
- The model matches [the plain version](src/plain.tests), which uses F64 and shares no code with it, in
  both kinds of cycle: to 0.01 g of ballast and 0.01 cm³ of oil (plus a millionth of the ballast and the
  bladder's size), and to 0.1% in time and energy. Time and energy may miss that 0.1% if the drag at the
  mission's speed, in grams, is under a five-thousandth of the ballast plus the bladder's size. (The
  example's is an eightieth, and the worst miss seen is 2%.) Such a float isn't refused. The plain
  version is checked against a dive worked out by hand.
- The density is EOS-80's. It's compared with 17 published values, with a second version of the
  equation all over its range, and with a later standard for fresh water. Nine of the 17 values, and
  that later standard, haven't been checked against their sources.
- No other whole profile has a tighter limit than the two that are reported. You rely on this if you
  fit some other ballast between them, or count on the grams "to spare". If one did, the ballast could
  also be off the middle of the range, or a float that's too heavy could be so by more than is reported.
- The shortcuts stay within their error bounds. Those on a curve's fit and on a sure range's bend are worked out
  again from [EOS-80's derivatives](src/taylor.tests), on a grid. Those on rounding are measured on
  random input, apart from `oil_rounding` in limits.stet, which the allowance beside it hides.
- Parking elsewhere leaves the ballast as it was. The rules above hold wherever the float parks, but
  they don't say which of several good sums is chosen.
- The lift by which a bladder is too small is right, and so is the water that counts as the surface's.
- The weights are the fewest pieces that make their sum, a tie between profiles goes to the first, and
  the battery's life for an equal mix of profiles, and the counts of deep cycles, are right.
- The right profiles count as short, and the reader loses none. From random files, the printed ballast and
  "To surface" limit are tried in the plain version, in every cast as far down as it goes.
- The input is read correctly. The quick reader is compared with the plain one.
- The exit code, the warnings and the printed report are right. The report's figures are read back and
  flown in the plain version.

## Changing it

[NOTES.md](NOTES.md) has the rules that must always hold. `stet test --scripts` runs the tests, and
`stet prove` proves the claims. A run goes through the modules in src/ in this order:

1. design reads the float. archive reads the profiles quickly, and profiles reads any file that it can't.
2. limits finds the two limits. It has window search the profiles that could set them, by what probe
   finds in their tables, which column makes.
3. plan has kit choose the weights, flight fly them in every whole profile, and battery count the
   cycles. dive flies one cycle in each SIMD lane, and goes by the same forces as probe does.
4. report puts the plan into words, and asks lift how much too small a bladder is.
