# earthgrid

During a fault, the soil around a substation rises to dangerous and uneven voltages. earthgrid is a
command for the designer of the buried grid. It solves how the fault current leaves the grid, and
checks the voltage across a person's step and from hand to feet. Where either is over its limit, it
adds rods and wires, and then says whether the design passes.

## An example
This design is in examples/small.grid. It's a 12 m by 8 m mesh of wire, buried 0.5 m deep.

```grid
soil 100                            # ohm-metres
fault 400 at 0,0,0.5                # amperes, and where they enter the grid
step-limit 600                      # volts
touch-limit 600
property -2,-2 14,-2 14,10 -2,10    # where copper may be added
yard 0,0 12,0 12,8 0,8              # where bonded equipment stands
stock 4 rods length 3 diameter 16
mesh 0,0 12,8 depth 0.5 wires 3 by 2 diameter 10
```

Build the program, and run it on that file:

```sh
stet build -o tmp/earthgrid
tmp/earthgrid examples/small.grid
```

Read these parts of the report first. The touch voltage is too high as drawn, so four wires and two
rods are added, and with those the design passes.

```report
400 A into soil of 100 Ω·m
                as drawn  with additions
  Resistance     5.150 Ω         4.238 Ω
  Voltage rise  2060.0 V        1695.3 V
  Worst touch   1039.4 V         588.0 V  limit 600 V
  Worst step     400.6 V         273.1 V  limit 600 V
...
Added copper
  wire 12,8,0.5 14,10,0.5 diameter 10
  wire 0,8,0.5 -2,10,0.5 diameter 10
  wire 12,0,0.5 14,-2,0.5 diameter 10
  wire 0,0,0.5 -2,-2,0.5 diameter 10
  rod 12,4,0.5 length 3 diameter 16
  rod 0,4,0.5 length 3 diameter 16
...
PASS: all 1,608 sampled steps and touches are within their limits.
```

The rest maps the ground's voltage, and lists other metal, the materials and the worst spots. You
can paste the added copper into the design. Keep the `yard` that the report names, or the default
one will grow with the grid. examples/substation.grid is a larger design.

`--check` judges the design as it's drawn, and adds nothing. `--svg FILE` saves a picture, and
`--leakage FILE` saves each segment's current as CSV. The exit code is 0 if the design passes, 1 if
it fails, 2 if it can't be read or solved, and 3 if output was lost.

## Before you rely on a result
- **Without `--check`, a pass is for the design with its added copper.**
- **A pass leaves no margin,** and the voltages can be a few percent low, or more beside shallow
  pipes. "Measured errors" has the figures. Ground between the samples isn't checked.
- **The site is idealized.** The soil is uniform or has two level layers, the metal is bare, joined
  metal is all at one voltage, and unconnected metal floats.
- **A failure doesn't show that no design would pass.** The search is greedy, so it may not find
  the cheapest design either.
- **If the stock runs out and the design fails, try a lower `coupled`.** The search doesn't save
  rods for later, and over rock several short ones can beat one long one. `coupled` turned a pass
  into a failure on 6 of 333 random sites, and the report doesn't warn of it.
- **A survey says little of ground deeper than its widest spacing,** though a large grid sends its
  current there. Other soils may fit equally well, and give other voltages. The report doesn't warn
  of a narrow survey, or of a fit that has stopped at the greatest contrast. Only the whole misfit
  is judged, so look at each reading too: one accepted fit was 24% low at the widest spacing.
- **Draw metal well into the better layer, or clear of it.** No error is promised for a flat end
  that stops on the boundary, or a corner that just dips past it. A thick end that stops on the
  boundary touches the better layer, and a thin one doesn't. A lone 600 mm pile that stopped 1 cm
  short had over three times the step and touch of one that reached.
- **A longer `segment` gets no warning.** On one mesh, `segment 20` put the step 1.6% low, and
  `segment 100` put it 11% low.

## The design file
Each line is one statement, and `#` starts a comment. Diameters are in millimetres, and all other
lengths in metres. A place is `X,Y,DEPTH`. A design needs its soil, in one of the first three forms,
and the four statements after those.

| Statement | Meaning |
|-|-|
| `soil 150` | Resistivity, in Ω·m |
| `soil 500 to 3 then 50` | 500 Ω·m down to 3 m, and 50 Ω·m below. The depth is 0.5 to 100 m, and neither resistivity may be over 100 times the other |
| `wenner 4 288` | One reading of a Wenner survey: the probes' spacing, from 0.1 to 1000 m, and the apparent resistivity. It's repeated for each reading |
| `fault 2500 at 0,0,0.5` | The amperes that go into the soil, and a place on the grid where they enter |
| `step-limit 900` | The most volts across a 1 m step |
| `touch-limit 650` | The most volts from hand to feet |
| `property -4,-4 54,-4 54,24 -4,24` | The corners of the land where copper may be added |
| `yard 0,0 50,0 50,20 0,20` | Where bonded equipment stands. It may be repeated. The default is the hull of the grid |
| `stock 8 rods length 6 diameter 16` | The rods that may be added. The default is none |
| `stock 500 rods length 3 diameter 16 coupled 3` | The same, but up to 3 may be screwed end to end. The number is from 1 to 10, and the default is 1 |
| `mesh 0,0 50,20 depth 0.5 wires 5 by 3 diameter 10.5` | A rectangle, with 5 wires spaced along x and 3 along y |
| `wire 0,20,0.5 0,40,0.5 25,40,0.5 diameter 10.5` | A wire through two or more places |
| `rod 0,0,0.5 length 3 diameter 16` | A rod, down from its top |
| `metal 44,-12,1.4 44,34,1.4 diameter 150` | A bare pipe, a post or other metal that isn't the designer's copper |
| `segment 2` | The longest segment. The default is 2 |
| `sample 1` | The distance between samples. The default is 1 |

With `length 3` and `coupled 3`, an added rod may be 3, 6 or 9 m long, whichever does most good per
metre. A 9 m rod takes three from the stock, and is solved and listed as one, with its couplings
ignored. A new wire that ends on bonded `metal` may be printed on its centre line, but is welded to
the outside.

A survey needs at least four different spacings, and its probes are taken as points on the surface.
The misfit is the root mean square of the readings' errors, each of which is the fitted value less
the measured one, as a percentage of the measured one. The best uniform soil is used if its misfit
is 3% or less, and otherwise the best two layers. If their misfit is over 15%, the design is
refused. The report, or the refusal, gives a `soil` line that you may enter instead.

## What's proved
These hold for every run that gets as far as a verdict. A reading is the voltage of one sampled step
or touch. **No proof says that the voltages are right.**

**The verdict**
- A design passes exactly when every reading is within its limit, and one that isn't a number never
  is. There's always at least one step and one touch.
- Every reading comes from a fresh solution for just the drawn and the added metal, in the design's
  own soil. A fitted soil has a misfit of at most 15%, against the whole survey.
- The exit code is 0 only if the finished grid passes, and the verdict says PASS or FAIL to match.
  Rounding for the report never lowers a voltage of up to 1e9 V.

**The samples**
- A lattice whose spacing is `sample` is laid out from all the yards and all the bonded metal. Each
  point gets a step, and a touch if it's found to be in a yard.
- Wherever the lattice is laid over one rectangle, that reaches 5 m past the yards and the bonded
  metal. Where a rectangle would be largely empty, as around a long slanting wire, bands take its
  place, and their reach is only tested.
- Every side of every yard also gets touches, and every conductor gets steps. Metal that comes up to
  the surface gets touches at its own voltage.

**The added copper**
- Every point of its centre line is inside the property or on its boundary, whatever its shape.
- Each addition is a wire, or an upright rod of the stock's diameter. A rod is a whole number of the
  stock's lengths, from one up to `coupled`, and together they take no more than are in stock.
- Wire goes no deeper than 1.2 m, or 0.7 m below the deepest drawn metal if that's deeper.
- Every addition touches bonded metal, and is at least 0.3 m from all unconnected metal. A rod is
  0.3 m from all `metal` and 1 m from every other rod. A wire only touches `metal` that it ends on.
- Nothing is added to a design that already passes, or with `--check`.

**Unconnected metal**
- The solver is told that metal is bonded exactly when a chain of touching metal joins it to the
  conductor where the fault enters. All other metal is listed as unconnected, and adding copper
  never changes that list.
- Each piece of `metal` is in exactly one of the report's two lists, as unconnected or as bonded.

One more rule is checked on every run, and it's proved that no run skips the check. If the added
copper leaves the worst reading worse than it was drawn, as a share of its limit, it's dropped.

## What's only tested
- The voltages are tested against Dwight's rod, Sunde's wire, the 70 m example of IEEE Std 80,
  separate solutions, sums over point sources, cages of thin wires and finer settings, in one layer
  or two. The published figures in the tests weren't checked against their sources.
- The geometry that the proofs take as given is tested on generated shapes. That's which conductors
  touch, how far apart they are, which one the fault enters, whether a wire ends on metal or passes
  through it, and whether the rim of a buried, sloping pipe shows.
- Just where the samples fall is tested, including that the lattice's points fill its rectangle or
  bands, that a step is 1 m long, and the default yard's shape. On the test layouts, the worst step
  and touch are within 3% of a fine search's.
- The survey's fit and its misfit are tested against the textbook's series, and against a lattice of
  other soils, none of which fits better by 0.2 of a point.
- It's tested that the search finds copper that passes and does no harm, however the site is turned.
  So are the depths, sizes and lengths that it chooses, that copper which fits is accepted, that no
  wire is driven down in place of a rod, and that each added rod is joined to copper.
- Pasting in the added copper or the fitted soil is tested to give the same results.
- That a run reaches a verdict is only tested. So are reading the file, which outlines are accepted,
  the report, the maps, the CSV, the times, and which code a failure exits with.

## Measured errors
Thick metal is any conductor of over 50 mm, and is solved over its whole skin, with its flat ends.
Beside five piles and a tank, the worst step and touch were within 1% of a separate solver's, and
they were up to 2.2% low for a pipe that dips into the better layer. Against finer panels, on 2,800
random sites with metal of 60 to 2500 mm, they were from 2.2% low to 4.2% high. That leaves out one
touch that was 12% high. It was only 0.03% of the voltage rise, which is about as closely as any
voltage is solved.

Thinner metal is solved as a line, which leaks from its side if that's near the better layer. Beside
pipes and posts of 20 to 50 mm that were at least 0.3 m deep, the worst step was up to 4% low, and
the worst touch up to 3% low. Nearer the surface, a step was from 9% low to 19% high in uniform
soil, and farther out in layers, above all where an end stopped on the boundary. Where a thin wire
comes up to the surface, a step can be given as up to 27% more than the whole voltage rise.

Against `segment 0.25` and `sample 0.25`, on 4,300 random sites, the default settings put the worst
step at most 0.9% low, and the worst touch 0.4% low. On 5,500 sites with a buried tip right under a
loose wire at the surface, a step was up to 1.4% low. Most of the layered sites had a contrast of
100, with the boundary 0.5 to 4 m down. The finer settings aren't exact either: above a buried rod,
`segment 0.1` gives a step that's 1% higher.

In 2,778 random surveys, the misfit was at most 0.07 above the least that a separate search found.

## How long it takes
On four cores, a 70 m grid takes about 3 seconds, and one of 200 m by 150 m takes from 10 seconds to
a minute. Time grows with the cube of the segments, and checking 12,000 takes about 70 seconds. Two
layers usually take 2 to 5 times as long, and longer again if they need more rounds of added copper.
A 2 km bonded wire is checked in under a second, in any direction.

Thick metal makes a search take up to about 4 times as long. A check took under 2 seconds for 64
piles or 4 km of pipeline, but up to half a minute for 30 to 60 thick pipes that cut through one
another in a 6 m square.

With `coupled 3`, all but one of 224 sites took under two seconds, or under three times as long as
without it. But where single rods soon give up and coupled ones keep the search going, runs have
taken ten times as long.

## Working on it
NOTES.md has the rules that the program must keep. src/outcome.stet is the whole job, so start
there: it leads to the solver, the sampling and the planner. Check a change with
`stet prove --thorough`, and then `stet test --thorough --scripts`.
