# earthgrid

Solves how fault current leaves a substation's buried grid, maps the ground's voltage, and adds rods
and wires where a step or a touch would be over its limit. It prints the map, any metal that isn't
connected, the added copper, a materials list, the worst remaining spots and a verdict.

    stet build -o tmp/earthgrid
    tmp/earthgrid examples/substation.grid
    tmp/earthgrid examples/substation.grid --check
    tmp/earthgrid examples/substation.grid --svg tmp/map.svg --leakage tmp/leakage.csv

`--check` judges the design as it's drawn, and adds nothing. `--svg` saves a picture, and `--leakage`
saves each segment's current. The exit code is 0 if the design passes, 1 if it fails, 2 if it can't
be read or solved, and 3 if output was lost. **Without `--check`, a pass is for the design with its
added copper.**

## The design file
Each line is one statement, and `#` starts a comment. Positions, depths and lengths are in metres,
and diameters in millimetres. A place is `X,Y,DEPTH`. The first five statements are required.

| Statement | Meaning |
|-|-|
| `soil 150` | Resistivity, in Ω·m |
| `fault 2500 at 0,0,0.5` | The amperes that go into the soil, and a place on the grid where they enter |
| `step-limit 900` | The most volts across a 1 m step |
| `touch-limit 650` | The most volts from hand to feet |
| `property -4,-4 54,-4 54,24 -4,24` | The corners of the land where copper may be added |
| `yard 0,0 50,0 50,20 0,20` | Where bonded equipment stands. It may be repeated. The default is the hull of the grid |
| `stock 8 rods length 6 diameter 16` | The rods that may be added. The default is none |
| `mesh 0,0 50,20 depth 0.5 wires 5 by 3 diameter 10.5` | A rectangle, with 5 wires spaced along x and 3 along y |
| `wire 0,20,0.5 0,40,0.5 25,40,0.5 diameter 10.5` | A wire through two or more places |
| `rod 0,0,0.5 length 3 diameter 16` | A rod, down from its top |
| `metal 44,-12,1.4 44,34,1.4 diameter 150` | A bare pipe, a post or other metal that isn't the designer's copper |
| `segment 2` | The longest segment. The default is 2 |
| `sample 1` | The distance between samples. The default is 1 |

Added copper is printed as statements, so you can paste it into the file. Keep the `yard` that the
report names, or the default one will grow with the grid.

## What it assumes
The soil is uniform, the metal is bare, and joined metal is all at one voltage. Unconnected metal
floats. The search for copper is greedy, so it may not find the cheapest design, and a failure
doesn't show that none would pass.

On four cores, a 70 m grid takes about 3 seconds, and one of 200 m by 150 m takes from 10 seconds to
a minute. Checking 12,000 segments takes about 70 seconds. Time grows with the cube of the segments.

## What's proved
- A design passes exactly when every reading that was taken is within its limit, and a reading that
  isn't a number never passes. The design that's judged has just the drawn and the added metal.
- No more rods are added than are in stock.
- Every addition passes the test for being inside the property, and is at least 0.3 m from all
  unconnected metal. The geometry behind those two tests is only tested.
- The metal that's handed to the solver as bonded is just what a chain of touching metal joins to
  the conductor where the fault enters. All other metal is in the list that the report prints from.
  Whether two conductors touch is only tested.
- Nothing is added to a design that already passes.

## What's only tested
- The voltages: against Dwight's rod, Sunde's wire, the 70 m example of IEEE Std 80, sums over point
  sources, and conservation of current in generated tangles of metal.
- The sampling: on the test layouts, the worst step and touch are within 3% of a fine search's.
  Ground between the samples isn't checked.
- That additions are bonded, are the size of the stock's rods, and never worsen the worst spot.
- Reading the file, the report, the maps, the materials list and the exit codes.
