# Notes

## Rules that must always hold
1. A design passes only when every sampled step and touch is within its limit.
2. Nothing is added outside the property, not even the middle of a wire whose ends are inside. The
   boundary counts as inside, and a conductor is judged by its centre line.
3. Every added rod is a whole number of the stock's lengths, and no longer than `coupled` allows.
   Together they take no more lengths than are in stock, and added wire never stands in for a rod.
4. Metal that isn't connected to the grid is listed, and is never treated as bonded. Nothing that's
   added touches it. Every piece of `metal` is in exactly one of the report's two lists, as
   unconnected or as bonded.
5. Added copper never passes through `metal`. Every added rod is 0.3 m clear of it, bonded or not,
   and touches the grid's drawn or added copper. New wire only touches bonded `metal` at one of the
   wire's ends, so it isn't laid resting on a pipe, or ended on one at much under 45°.
6. The added copper never leaves the worst spot worse than the designer had it. A step and a touch
   are compared as shares of their own limits.
7. The voltages are those of the physics: all the fault current leaves through the grid, and
   unconnected metal gives back as much as it picks up. Two equal layers give the uniform answer
   within 0.5%.
8. At the default settings, the worst step and the worst touch are at most 2% below what
   `segment 0.25` and `sample 0.25` give, as drawn and with additions, in one layer or two. There's
   no hidden margin.
9. Beside any conductor of over 50 mm, bonded or not, in one layer or two, the worst step and touch
   are at most 3% below, and 10% above, those of the metal's true shape. A flat end or a corner that
   only just touches the better layer is excepted.
10. What's printed is exactly what was judged. Pasted in place of a survey's readings, the soil is
    accepted, and gives the same voltages, copper and verdict. Pasted into the design with its yard,
    the added copper gives the same voltages and verdict.
11. No design passes on a fitted soil whose misfit is over 15%.
12. No row of the leakage file crosses the boundary between layers.

## Other rules

### The metal
- A conductor is a cylinder with flat ends, and stops at the places that are drawn. Positions are
  rounded to the millimetre. Drawn metal may lie outside the property.
- The grid is the conductor where the fault current enters, and all that is joined to it. Conductors
  are joined where their metal meets, so wires that cross at one depth count as welded, and so does
  one that only rests on another. That goes for `metal` too.
- Unconnected metal doesn't fail a design by itself. It bends the field, and the steps and touches
  around it count like any others. Its row says so if it floats above the touch limit.
- Where a conductor runs inside another, only the thicker one leaks, or the earlier if they're
  equally thick. Both are in the materials list.
- A thin segment's current is shared among up to 8 pieces, which are 0.25 m long at the default
  `segment`. No segment is cut much shorter than it's thick, so on metal thicker than 0.25 m one may
  be longer than `segment`. On a site with no thick metal, each piece may be reported as a segment
  where conductors meet at a narrow angle.
- Thick metal is counted, and listed in the leakage file, as segments along its centre line. Each
  has the current of all the skin around it.

### The soil
- Any allowance for crushed rock, for the fault's duration or for a margin belongs in the limits
  that the designer enters.
- The boundary's depth is rounded to the millimetre, but has to be in range as it's written.
- Two equal layers are solved as uniform soil. The leakage file then splits any segment that crosses
  their boundary, so it can have more rows than the report has segments.
- A fitted resistivity is rounded to four figures before anything is judged. The fitted values, the
  errors and the misfit are those of the rounded soil. The 3% and the 15% are compared with misfits
  that haven't been rounded to a tenth.

### Steps and touches
- Bonded equipment may stand anywhere in the `yard`, and a person can reach it from 1 m away. With
  no `yard` line, the yard is the convex hull of the bonded conductors that the designer drew, made
  a millimetre wide if that's a point or a line.
- Metal that comes up to the surface can be touched, bonded or not, from 1 m past its side, however
  thick it is. Metal under any depth of soil can't be touched.
- A touch is the whole difference between the metal's voltage and the ground's at the feet.
- Steps are sampled over the yards and the bonded metal, for 5 m around them, and beside all other
  metal, whether or not that's on the property. The rest of the rectangle that holds that ground is
  sampled too, unless that would take over half as many points again.

### Added copper
- There's no limit on how much wire is added.
- New wire takes the diameter and depth of the nearest level wire that was drawn, and is laid at
  least 0.3 m deep. With no such wire, it's 10.5 mm at 0.5 m. Wire for a step goes 0.7 m deeper.
  A wire that ties on to shallower metal slopes up to meet it, even to the surface.
- New wire that slopes ends no deeper than 1.2 m, or 0.7 m below the nearest level wire that was
  drawn. The one exception is the shortest tie down to bonded metal that lies deeper. A wire that
  drops more than 1.2 m, at over 45°, is only added to join more copper.
- If no additions pass, those that left the worst reading lowest are reported, and the design fails.

### The output
- The report's voltages are rounded up, to a tenth.
- A survey's readings are listed with their errors, and the materials have a row for each length of
  rod.
- Each bonded straight piece of `metal` is listed after the unconnected metal, in the file's order,
  with its current into the soil to the nearest tenth of an ampere.
- Both maps reach 5 m past the yards and all the metal, but stop 20 m past the rectangle that holds
  the yards and the bonded wires and rods, added ones included. Nothing beyond a map is drawn or
  marked on it. A reading there still counts, and may be listed as a worst spot.
- An output that names the design file is refused, and so are two outputs that are one file. If that
  file is new, the picture may be saved before the run is refused.

### Time and size
- A run with `coupled 3` may take two seconds, or three times as long as without it if that's more.
  That doesn't apply where coupled rods keep the search going after single ones give up, whether it
  then passes or fails.
- A design with thick metal may take a few seconds, or five times as long as it would with that
  metal solved as lines, if that's more.
- A run in layers may take ten times as long as a uniform one that does the same work.
- A long wire or pipe takes at most twice as long in one direction as in another.
- A design is refused if it needs over 50,000 segments or 20 million sample points, since either
  takes about 10 GB. So is a bundle of conductors that lie too much inside one another to solve.
