# earthgrid

Solves how fault current leaves a substation's buried grid, maps the ground's voltage, and adds rods
and wires where a step or a touch would be over its limit. It prints the soil that fits any survey,
the map, any metal that isn't connected, any other metal that's bonded and the current that it
carries, the added copper, a materials list, the worst remaining spots and a verdict.

    stet build -o tmp/earthgrid
    tmp/earthgrid examples/substation.grid
    tmp/earthgrid examples/substation.grid --check
    tmp/earthgrid examples/substation.grid --svg tmp/map.svg --leakage tmp/leakage.csv

`--check` judges the design as it's drawn, and adds nothing. `--svg` saves a picture, and `--leakage`
saves each segment's current. The exit code is 0 if the design passes, 1 if it fails, 2 if it can't
be read or solved, and 3 if output was lost. **Without `--check`, a pass is for the design with its
added copper.**

## The design file
Each line is one statement, and `#` starts a comment. Positions, depths and lengths are in metres,
and diameters in millimetres. A place is `X,Y,DEPTH`. A design needs its soil, in one of the first
three forms, and the four statements after those.

| Statement | Meaning |
|-|-|
| `soil 150` | Resistivity, in Ω·m |
| `soil 500 to 3 then 50` | 500 Ω·m down to 3 m, and 50 Ω·m below. The depth is 0.5 to 100 m, and neither resistivity may be over 100 times the other |
| `wenner 4 288` | One reading of a Wenner survey: the probes' spacing, from 0.1 to 1000 m, and the apparent resistivity. It's repeated for each reading |
| `fault 2500 at 0,0,0.5` | The amperes that go into the soil, and a place on the grid where they enter |
| `step-limit 900` | The most volts across a 1 m step |
| `touch-limit 650` | The most volts from hand to feet |
| `property -4,-4 54,-4 54,24 -4,24` | The corners of the land where copper may be added |
| `yard 0,0 50,0 50,20 0,20` | Where bonded equipment stands. It may be repeated. The default is the hull of the grid |
| `stock 8 rods length 6 diameter 16` | The rods that may be added. The default is none |
| `stock 500 rods length 3 diameter 16 coupled 3` | The same, but up to 3 may be screwed end to end. The number is from 1 to 10, and the default is 1 |
| `mesh 0,0 50,20 depth 0.5 wires 5 by 3 diameter 10.5` | A rectangle, with 5 wires spaced along x and 3 along y |
| `wire 0,20,0.5 0,40,0.5 25,40,0.5 diameter 10.5` | A wire through two or more places |
| `rod 0,0,0.5 length 3 diameter 16` | A rod, down from its top |
| `metal 44,-12,1.4 44,34,1.4 diameter 150` | A bare pipe, a post or other metal that isn't the designer's copper |
| `segment 2` | The longest segment. The default is 2 |
| `sample 1` | The distance between samples. The default is 1 |

Added copper is printed as statements, so you can paste it into the file. Keep the `yard` that the
report names, or the default one will grow with the grid.

An added rod stands at least 0.3 m clear of all `metal`, bonded or not, and is joined to copper. An
added wire may end on bonded `metal`, but never passes through it. Such an end may be printed on the
metal's centre line, as a drawn bond is, but it's welded to the outside.

## Coupled rods
With `length 3` and `coupled 3`, an added rod may be 3, 6 or 9 m long. Each one's length is chosen
like any other copper, for the good that it does per metre, so a design may have several lengths.
A coupled rod is one upright conductor of the stock's diameter, and its couplings are ignored. It's
printed with its whole length, as in `rod 0,0,0.5 length 9 diameter 16`, and the materials list has
a row for each length.

**Each length takes one rod from the stock,** so that 9 m rod counts as three in `Rods used from
stock`. If the stock runs out and the design fails, try a lower `coupled` too. The search doesn't
save rods for later, and over rock several short ones can do better than one long one. So `coupled`
turned a pass into a failure on 6 of 333 random sites, and the report doesn't warn of it.

## Soil from a survey
`wenner` lines take the place of `soil`, and need at least four different spacings. The probes are
taken as points on the surface. A reading's error is the fitted value less the measured one, as a
percentage of the measured one, and the misfit is the root mean square of the errors.

- If one resistivity has a misfit of 3% or less, the best one is used.
- Otherwise the two layers with the least misfit are used.
- If their misfit is over 15%, the design is refused. The message gives their `soil` line, which you
  may still choose to enter.

The report gives the soil as a `soil` line, with each reading's error. Pasted in place of the
readings, that line gives the same results.

**Other soils may fit equally well,** and could give other voltages. **A survey says little of
ground deeper than its widest spacing,** though a large grid sends its current there. The report
doesn't warn of a survey that's narrow beside the grid, or of a fit that has stopped at the greatest
contrast. Only the whole misfit is judged, so look at each reading's error too: one fit was accepted
though it was 24% low at the widest spacing.

## What it assumes
The soil is uniform or has two level layers, the metal is bare, and joined metal is all at one
voltage. Unconnected metal floats. The search for copper is greedy, so it may not find the cheapest
design, and a failure doesn't show that none would pass.

### Thick metal
A conductor that's over 50 mm thick is solved over its whole skin, with its flat ends. These are the
errors that were measured beside piles, pipes and tanks, bonded or not:

| Measured against | Worst step | Worst touch |
|-|-|-|
| A separate solver, for five piles and a tank beside a mesh | 0.3% low to 1% high | within 0.2% |
| Separate figures of about 203 V and 700 V, for a pipe that dips into the better layer | 1.3% low | 2.2% low |
| Panels of under half the size, on 1,600 random sites with metal of 60 to 2500 mm | 2.2% low to 3.9% high | 0.3% low to 4.2% high |
| The same on 1,200 sites in two layers, often with the skin at the boundary | 1.8% low to 3.8% high | 0.4% low to 3.8% high |

The last row leaves out one touch that was 12% high. It was only 0.03% of the voltage rise, which is
about as closely as any voltage is solved.

**The exception is a flat end that stops on the boundary, or a corner that just dips past it.** No
error is promised for metal that only just touches the better layer in that way. A thick end there is
counted as touching, and a thin one isn't. Much hangs on it: a lone 600 mm pile that stopped 1 cm
short had over three times the step and touch of one that reached. If the contact matters, draw the
metal into the layer, or clear of it.

### Thin metal
A conductor of 50 mm or less is solved as a line. If its side is near the better layer, or partly in
it, it's taken to leak from there. Beside pipes and posts of 20 to 50 mm that were at least 0.3 m
deep, the worst step was up to 4% under that of their true shape, and the worst touch up to 3%.
Nearer the surface, a step was from 9% low to 19% high in uniform soil, and farther out in layers,
above all where an end stopped on the boundary. Where a thin wire comes up to the surface, a step can
even be given as up to 27% more than the whole voltage rise.

### Settings and times
A pass leaves no margin. The default settings were measured against `segment 0.25` and `sample 0.25`:

| Random designs | Worst step, at most | Worst touch, at most |
|-|-|-|
| 200 sites with thick metal and any additions, in one layer or two | 0.7% low | 0.2% low |
| 1,500 small, crowded sites with metal of any depth and thickness | 0.9% low | 0.4% low |
| 600 such sites in two layers | 0.9% low | 0.4% low |
| 2,000 such sites with only thin metal | 0.3% low | 0.1% low |
| 5,500 sites with a buried tip right under a loose wire at the surface | 1.4% low | 0.1% low |

The finer settings aren't exact either: above a buried rod, `segment 0.1` gives a step that's 1%
higher. Most of the layered sites had a contrast of 100, and their boundaries were 0.5 to 4 m
down, often at some metal's depth. **A longer `segment` gets no warning.** On one mesh, `segment 20`
put the step 1.6% low, and `segment 100` 11% low.

On four cores, a 70 m grid takes about 3 seconds, and one of 200 m by 150 m takes from 10 seconds to
a minute. Checking 12,000 segments takes about 70 seconds. Time grows with the cube of the segments.
The same work usually takes 2 to 5 times as long in two layers, at any contrast. A soil that needs
more rounds of added copper takes longer again. A 2 km bonded wire is checked in under a second, in
any direction.

With thick metal, a check took under 2 seconds for 49 piles, a packed group of 64, or 4 km of
pipeline. A search took up to about 4 times as long as it would with that metal as lines. But a
tangle of 30 to 60 thick pipes that cut through one another, in a 6 m square, took up to half a
minute to check.

With `coupled 3`, all but one of 224 measured sites took under two seconds or under three times as
long as without it. That doesn't hold where single rods soon give up and coupled ones keep the search
going, whether it then passes or fails. Such runs have taken ten times as long.

## What's proved
These hold for every run that gets as far as a verdict. That a run gets there is only tested, and so
are reading the design file and printing the report. A reading is the voltage of one sampled step or
touch. **No proof says that the voltages are right.** "What it assumes" gives their errors.

**The verdict**
- A design passes exactly when every reading is within its limit, and a reading that isn't a number
  never passes. There's always at least one step and one touch.
- Every reading comes from a fresh solution for just the drawn and the added metal, and not from
  the search's estimates.
- The ground is sampled on a lattice whose spacing is `sample`, laid out from all the yards and all
  the bonded metal. Each point gets a step, and a touch if it's found to be in a yard. That the
  lattice covers them, and reaches 5 m past them, is only tested.
- Every side of every yard also gets touches, and every conductor gets steps. Metal that comes up to
  the surface gets touches at its own voltage.
- Just where those samples fall, and that a step is 1 m long, are only tested. So are the default
  yard's shape, and whether the rim of a sloping pipe shows when its centre line is buried.
- Once a design is judged, the exit code is 0 only if the finished grid passes, and the verdict's
  line begins with PASS or FAIL to match.
- Rounding to a tenth for the report never lowers a voltage of up to 1e9 V.

**The soil**
- The solver is given the design's own soil. What it does with the layers is only tested.
- A design with a survey only gets a verdict if the soil that it's judged in has a misfit of at most
  15%, against the whole survey. Working out a misfit is only tested.

**The added copper**
- Every point of every addition's centre line is inside the property or on its boundary, whatever
  its shape. That copper which does fit is accepted is only tested.
- Each addition is a wire, or an upright rod of the stock's diameter. A rod is a whole number of the
  stock's lengths, from one up to `coupled`, and together they take no more lengths than are in
  stock. Each new rod is at least 1 m from every other rod.
- Added wire goes no deeper than 1.2 m, or 0.7 m below the deepest drawn metal if that's deeper.
  That no wire is driven down in place of a rod is otherwise only tested.
- Every addition touches bonded metal, and is at least 0.3 m from all unconnected metal.
- Every added rod is at least 0.3 m from all `metal`, bonded or not. An added wire only touches
  `metal` that it ends on. Telling that from passing through it is only tested.
- Nothing is added to a design that already passes, or with `--check`.

**Unconnected metal**
- The solver is told that metal is bonded exactly when a chain of touching metal joins it to the
  conductor where the fault enters. All other metal is listed as unconnected, and adding copper
  never changes that list.
- Each piece of `metal` is in exactly one of the report's two lists, as unconnected or as bonded.
- Which conductors touch, how far apart they are and which one the fault enters are only tested.
  These proofs, and the distances above, take them as given.

## What's checked on every run
Added copper never leaves the worst reading worse, as a share of its limit, than the worst that was
drawn. The two are compared once the grid is finished, and copper that does harm is dropped. It's
proved that no run skips this. That the search itself does no harm is only tested.

## What's only tested
- The voltages: against Dwight's rod, Sunde's wire, the 70 m example of IEEE Std 80 and sums over
  point sources, and beside thick piles and pipes against separate solutions over their skins. In
  generated tangles of metal, current is conserved and the order of the lines hardly matters. The
  published figures in the tests weren't checked against their sources.
- Thick metal: against the owner's figures, and against cages of thin wires in the shape of generated
  piles and pipes, in one layer or two. Its panels are held against sums over point sources.
- The voltages in layers: against the laws that they obey at the surface and the boundary, against
  sums over point sources, against cages of wires, and on three sites against a separate solution by
  images. Equal layers give the uniform answer, and no row of the CSV crosses the boundary.
- The survey: its readings against the textbook's series, and that no other soil on a lattice fits
  better by 0.2 of a point. The printed soil reads back as the one that was judged. In 2,778 random
  surveys, measured once against a separate search, the misfit was at most 0.07 above the least.
- That the default settings come within 2% of the finer ones: on generated sites, in one layer or
  two, and on grids with added copper.
- Which metal is joined: against the shape of the metal, for generated pipes and piles of any slope.
- Where the samples fall: on generated yards, and on posts, rails and piers, they cover the ground
  that NOTES.md describes. On the test layouts, the worst step and touch are within 3% of a fine
  search's. Ground between the samples isn't checked. A long wire has steps for 5 m around it, and
  takes at most twice as long in one direction as in another.
- Which outlines are accepted, and that no wire inside one is refused: against a second method, on
  generated outlines that slant and have notches.
- That the search finds copper that passes, and the depth, size, length and spacing that it chooses.
  That it does so however the site is turned, and that each added rod is joined to copper.
- That pasting in the added copper gives the same voltages and verdict, and that `coupled 1` changes
  nothing.
- Reading the file, the report's figures, the maps, the CSV, the materials list, and which code a
  failure exits with.
