# Reviews

## 2027-01-09, at 007bdea: four bugs
I ran about 1,900 random sites with added copper, looking for panics and comparing each with its
pasted copper and with the finer settings. I compared rods of up to 30 m, and pipes, with a separate
two-layer solver that sums the whole series of images. I also tried odd `coupled` and stock numbers,
repeated lines, CRLF, links to the design and a full disk, and timed 19 sites. Nothing panicked,
pasting always matched, and the deep rods agreed within 2.2%. The known 2.3% miss of rule 8 didn't
turn up again, even in 1,500 sites of its kind.

### 1. An unsafe design passes when a pipe dips into the better layer
Run with `--check`:

    soil 1000 to 2 then 10
    fault 1000 at 0,0,1.6
    step-limit 2000
    touch-limit 600
    property -3,-3 13,-3 13,3 -3,3
    yard 0,-1 10,-1 10,1 0,1
    metal 0,0,1.6 10,0,1.6 diameter 1000

**Right:** FAIL, with a touch of about 700 V and a step of about 200 V (NOTES.md, rule 5). Drawn as a
cage of 24 wires round its skin, the pipe gives 679 V and 199 V in this program. The separate solver
gives cages of 16 and 32 wires 690 and 714 V at the same spot. The pipe's whole underside is 0.1 m
into the layer, so it isn't the flat end or corner that README.md excepts.

**Got:** PASS, with a touch of 535.1 V and a step of 474.5 V. The finer settings give the same touch.
The voltage rise is right within 3%, and that's the only figure whose error README.md gives.

| Other cases | Got | As a cage |
|-|-|-|
| The same, but 600 mm thick and 1.75 m deep: touch | 805.9 V | 896 V |
| The same, but 300 mm thick and 0.5 m deep, with the boundary at 0.6 m: step | 1222.3 V | 576 V |
| That 600 mm pipe, from x = -5 to 11, tied to a 6 m by 4 m mesh above it: touch | 443.5 V | 470 V |

The error shrinks with the contrast. With `then 100`, the first case's touch is 2% to 3% low.

### 2. A rod is driven through a bonded pipe, and nothing else joins it to the grid
This is the ticket's first case, with a water main that's bonded by one wire:

    soil 1000 to 8 then 20
    fault 500 at 0,0,0.5
    step-limit 600
    touch-limit 900
    property 0,0 6,0 6,4 0,4
    yard 0,0 6,0 6,4 0,4
    mesh 0,0 6,4 depth 0.5 wires 2 by 2 diameter 10
    stock 500 rods length 3 diameter 16 coupled 3
    metal -5,0,1.5 11,0,1.5 diameter 300
    wire 3,0,0.5 3,0,1.5 diameter 10

**Right:** rods that miss the main, each joined to the grid. No page forbids this, but no owner would
have a crew hole a pipe.

**Got:** PASS, with `rod 0.49,0,1.2 length 9 diameter 16`, no added wire and no warning. That rod goes
in at the top of the main and out at the bottom. It begins 0.7 m below the mesh, so a crew that moved
it aside would leave it unconnected.

### 3. `coupled 3` takes ten times as long, on a design that fails either way

    soil 1000 to 8 then 20
    fault 10000 at 0,0,0.5
    step-limit 100
    touch-limit 12000
    property 0,0 100,0 100,80 0,80
    mesh 0,0 100,80 depth 0.5 wires 11 by 9 diameter 10
    stock 500 rods length 3 diameter 16 coupled 3

**Right:** at most 23 s, since it takes 7.6 s without `coupled`, and the ticket and NOTES.md allow
three times that. The open question in NOTES.md is only about coupled rods that go on to a pass.

**Got:** FAIL after 80 s on four cores, and 11 times the processor time. A 70 m square with 11 by 11
wires and `step-limit 150` took 58 s against 6.6 s. Six of nine other designs of 70 m and more
were over the limit too.

### 4. A step is more than the whole voltage rise
Run with `--check`:

    soil 1000 to 0.5 then 10
    fault 100 at 0,0,0
    step-limit 16000
    touch-limit 16000
    property 0,0 10,0 10,8 0,8
    wire 0,0,0 10,0,0 diameter 10

**Right:** PASS. All the ground is between 0 V and the rise of 15,346 V, so no step can be more.

**Got:** FAIL, with a step of 16,273.9 V. It errs on the safe side. In 3% of the small, crowded sites,
a step or a touch was over the rise by more than 1%. Where a thin wire came up to the surface, it was
over by up to 27%.

### For the owner to decide
- **Should `coupled` ever turn a pass into a failure?** It did on 6 of 333 random sites. Five of them
  used up their stock. README.md warns of it, but the report doesn't, and it needs no rock. Take
  `soil 100`, 1000 A, a 10 m by 8 m property with 10 mm wire round its edge at 0.5 m, limits of 5000 V
  for a step and 1800 V for a touch, and `stock 4 rods length 3 diameter 16`. It passes with a touch
  of 1718.2 V, but with `coupled 3` it fails with 2116.1 V.
- **Should the report warn when a survey is much narrower than the grid?** Only README.md does.
  Readings of 100, 100, 101 and 104 Ω·m at 0.5, 1, 2 and 4 m fit `soil 101.2`, and are also within 1%
  of `soil 100 to 10 then 5000`. At 1000 A, a 20 m mesh of 3 by 3 wires passes a touch limit of
  1200 V in the first, with a rise of 2655 V. In the second it fails, with a rise of 7442 V.
- **A flat end on the boundary can hide a step.** You've settled that it isn't in the layer, but
  README.md only speaks of resistance. In `soil 1000 to 3 then 10`, an unconnected 600 mm pile 2 m
  from that mesh gives a worst step of 3597 V if it ends at 3 m, and 3885 V if it ends at 3.001 m.

## 2027-01-09, at c959e3d: four more bugs
I looked where the review above didn't. I compared piles and tanks beside a grid with a separate
solver that covers their skins with panels. With no such metal, it agrees with this program within
0.2%. Moving 1,200 random sites to a surveyor's coordinates, turning them, and shuffling or doubling
their lines changed no worst reading by over 2%. Cutting their conductors into pieces did so on four,
by up to 6%. I also compared 2,000 sites with nearly equal layers against uniform soil, added copper
to 400 turned, round or sloping rings, and tried fences, long bonded wires, odd surveys, other
encodings and pipes as files. Nothing panicked, and each fitted soil pasted back with the same touch.

### 1. An unsafe design passes in uniform soil, beside a pile or a tank

    soil 100
    fault 1000 at 0,0,0.5
    step-limit 450
    touch-limit 1020
    property -4,-4 24,-4 24,24 -4,24
    mesh 0,0 20,20 depth 0.5 wires 5 by 5 diameter 10
    metal 21.5,0,0.1 21.5,0,3 diameter 1200

**Right:** it fails as drawn, on both limits (NOTES.md, rule 5). The separate solver gives a step of
508 V and a touch of 1070 V, between the mesh's corner and the pile. Drawn as a cage of 24 wires, the
pile gives 512 V and 1071 V in this program.

**Got:** PASS with nothing added, a step of 424.9 V and a touch of 1000.4 V. The finer settings give
the same. Unlike bug 1 above, it needs no layers, and README.md gives no such error for uniform soil.

| In place of the last line | Step | Right | Touch | Right |
|-|-|-|-|-|
| `metal 21.5,0,0 21.5,0,3 diameter 1200` | 427.5 V | 533 V | 1002.9 V | 1078 V |
| `metal 21.2,0,0 21.2,0,3 diameter 600` | 447.4 V | 510 V | 1016.9 V | 1039 V |
| `metal 21.2,0,0 21.2,0,3 diameter 300` | 441.9 V | 470 V | 986.2 V | 1003 V |
| `metal 21,0,1.8 29,0,1.8 diameter 2500`, a buried tank | 435.8 V | 506 V | 1064.8 V | 1163 V |

Those are all unconnected. Beside a bonded pile of 600 or 1200 mm that comes up to the surface, at a
mesh's corner, the step was 5% to 6% low.

### 2. The search gives up on a site that doesn't face north
This is a 40 m by 30 m property with wire along its boundary, turned by 30°:

    soil 100
    fault 500 at 0,0,0.5
    step-limit 1000
    touch-limit 280
    property 0,0 34.641,20 19.641,45.981 -15,25.981
    wire 0,0,0.5 34.641,20,0.5 19.641,45.981,0.5 -15,25.981,0.5 0,0,0.5 diameter 10

**Right:** PASS. Square to the axes, the same site passes at 269.5 V with nine plain cross wires, and
NOTES.md says that the boundary counts as inside.

**Got:** FAIL at 325.9 V, after three wires. Turned in steps of 3°, it failed at 22 of 29 angles. With
the property 1 cm wider all round, it passed at all 29. README.md says that a greedy search may miss a
pass, but here the verdict hangs on which way north is, so I count it.

### 3. A long bonded wire takes minutes if it runs diagonally

    soil 150
    fault 10000 at 0,0,0.5
    step-limit 900
    touch-limit 250
    property -4,-4 44,-4 44,34 -4,34
    yard 0,0 40,0 40,30 0,30
    mesh 0,0 40,30 depth 0.5 wires 5 by 4 diameter 10
    wire 0,0,0.5 -1414,-1414,0.5 diameter 10

**Right:** about 18 s, or 1 s with `--check`. That's what it takes when the same 2 km of wire runs west,
to `-2000,0,0.5`, with as many segments and the same worst readings within 0.5%.

**Got:** PASS after 235 s on four cores, and `--check` took 16 s. A bonded pipe slows it too. At 6.5 km,
the western wire is checked in 7 s, and the diagonal one is refused for its number of samples.

### 4. A boundary just under a pile's top raises a step, though the layers hardly differ
Run with `--check`:

    soil 100 to 0.5 then 99.9
    fault 1000 at 10,8,0.5
    step-limit 1200
    touch-limit 3000
    property -3,-3 13,-3 13,11 -3,11
    mesh 0,0 10,8 depth 0.5 wires 2 by 2 diameter 10
    metal 0,0,0.45 0,0,3 diameter 600

**Right:** PASS. With `then 100` the step is 1139.6 V, and the separate solver gives 1125 V. A change
of 0.1% in the soil can't move it by 15%.

**Got:** FAIL, with a step of 1306.0 V, and the finer settings agree. This errs on the safe side, by up
to 28% for a 1200 mm pile. In `soil 1000 to 0.5 then 10`, a 600 mm pile whose top is at 0.4 m was 28%
over its cage. On other sites, with thick metal near the boundary, nearly equal layers gave a step up
to 7% *below* that of uniform soil.

### For the owner to decide
- **Should a poor fit at the widest spacing be refused, or marked?** That reading says most about a
  large grid. Readings of 500, 430, 280, 120, 75 and 110 Ω·m at 1, 2, 4, 8, 16 and 32 m turn upward at
  the end, as over rock. They're accepted with a misfit of 12%, in a soil that's 24% low at 32 m. Nor
  does the report say when a fit has stopped at the greatest contrast that's allowed.
- **Should the report warn of a long `segment`?** README.md gives errors only for the default. For
  bug 1's mesh with no pile, `segment 20` puts the step 1.6% low, and `segment 100` 11% low.
