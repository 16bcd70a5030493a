# Reviews

## 2027-01-09, at 007bdea: four bugs
I ran about 1,900 random sites with added copper, looking for panics and comparing each with its
pasted copper and with the finer settings. I compared rods of up to 30 m, and pipes, with a separate
two-layer solver that sums the whole series of images. I also tried odd `coupled` and stock numbers,
repeated lines, CRLF, links to the design and a full disk, and timed 19 sites. Nothing panicked,
pasting always matched, and the deep rods agreed within 2.2%. The known 2.3% miss of rule 8 didn't
turn up again, even in 1,500 sites of its kind.

### 1. An unsafe design passes when a pipe dips into the better layer
Run with `--check`:

    soil 1000 to 2 then 10
    fault 1000 at 0,0,1.6
    step-limit 2000
    touch-limit 600
    property -3,-3 13,-3 13,3 -3,3
    yard 0,-1 10,-1 10,1 0,1
    metal 0,0,1.6 10,0,1.6 diameter 1000

**Right:** FAIL, with a touch of about 700 V and a step of about 200 V (NOTES.md, rule 5). Drawn as a
cage of 24 wires round its skin, the pipe gives 679 V and 199 V in this program. The separate solver
gives cages of 16 and 32 wires 690 and 714 V at the same spot. The pipe's whole underside is 0.1 m
into the layer, so it isn't the flat end or corner that README.md excepts.

**Got:** PASS, with a touch of 535.1 V and a step of 474.5 V. The finer settings give the same touch.
The voltage rise is right within 3%, and that's the only figure whose error README.md gives.

| Other cases | Got | As a cage |
|-|-|-|
| The same, but 600 mm thick and 1.75 m deep: touch | 805.9 V | 896 V |
| The same, but 300 mm thick and 0.5 m deep, with the boundary at 0.6 m: step | 1222.3 V | 576 V |
| That 600 mm pipe, from x = -5 to 11, tied to a 6 m by 4 m mesh above it: touch | 443.5 V | 470 V |

The error shrinks with the contrast. With `then 100`, the first case's touch is 2% to 3% low.

### 2. A rod is driven through a bonded pipe, and nothing else joins it to the grid
This is the ticket's first case, with a water main that's bonded by one wire:

    soil 1000 to 8 then 20
    fault 500 at 0,0,0.5
    step-limit 600
    touch-limit 900
    property 0,0 6,0 6,4 0,4
    yard 0,0 6,0 6,4 0,4
    mesh 0,0 6,4 depth 0.5 wires 2 by 2 diameter 10
    stock 500 rods length 3 diameter 16 coupled 3
    metal -5,0,1.5 11,0,1.5 diameter 300
    wire 3,0,0.5 3,0,1.5 diameter 10

**Right:** rods that miss the main, each joined to the grid. No page forbids this, but no owner would
have a crew hole a pipe.

**Got:** PASS, with `rod 0.49,0,1.2 length 9 diameter 16`, no added wire and no warning. That rod goes
in at the top of the main and out at the bottom. It begins 0.7 m below the mesh, so a crew that moved
it aside would leave it unconnected.

### 3. `coupled 3` takes ten times as long, on a design that fails either way

    soil 1000 to 8 then 20
    fault 10000 at 0,0,0.5
    step-limit 100
    touch-limit 12000
    property 0,0 100,0 100,80 0,80
    mesh 0,0 100,80 depth 0.5 wires 11 by 9 diameter 10
    stock 500 rods length 3 diameter 16 coupled 3

**Right:** at most 23 s, since it takes 7.6 s without `coupled`, and the ticket and NOTES.md allow
three times that. The open question in NOTES.md is only about coupled rods that go on to a pass.

**Got:** FAIL after 80 s on four cores, and 11 times the processor time. A 70 m square with 11 by 11
wires and `step-limit 150` took 58 s against 6.6 s. Six of nine other designs of 70 m and more
were over the limit too.

### 4. A step is more than the whole voltage rise
Run with `--check`:

    soil 1000 to 0.5 then 10
    fault 100 at 0,0,0
    step-limit 16000
    touch-limit 16000
    property 0,0 10,0 10,8 0,8
    wire 0,0,0 10,0,0 diameter 10

**Right:** PASS. All the ground is between 0 V and the rise of 15,346 V, so no step can be more.

**Got:** FAIL, with a step of 16,273.9 V. It errs on the safe side. In 3% of the small, crowded sites,
a step or a touch was over the rise by more than 1%. Where a thin wire came up to the surface, it was
over by up to 27%.

### For the owner to decide
- **Should `coupled` ever turn a pass into a failure?** It did on 6 of 333 random sites. Five of them
  used up their stock. README.md warns of it, but the report doesn't, and it needs no rock. Take
  `soil 100`, 1000 A, a 10 m by 8 m property with 10 mm wire round its edge at 0.5 m, limits of 5000 V
  for a step and 1800 V for a touch, and `stock 4 rods length 3 diameter 16`. It passes with a touch
  of 1718.2 V, but with `coupled 3` it fails with 2116.1 V.
- **Should the report warn when a survey is much narrower than the grid?** Only README.md does.
  Readings of 100, 100, 101 and 104 Ω·m at 0.5, 1, 2 and 4 m fit `soil 101.2`, and are also within 1%
  of `soil 100 to 10 then 5000`. At 1000 A, a 20 m mesh of 3 by 3 wires passes a touch limit of
  1200 V in the first, with a rise of 2655 V. In the second it fails, with a rise of 7442 V.
- **A flat end on the boundary can hide a step.** You've settled that it isn't in the layer, but
  README.md only speaks of resistance. In `soil 1000 to 3 then 10`, an unconnected 600 mm pile 2 m
  from that mesh gives a worst step of 3597 V if it ends at 3 m, and 3885 V if it ends at 3.001 m.
