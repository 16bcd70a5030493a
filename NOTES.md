# Notes

## Open questions about the spec
SPEC.md is a brief, so these were decided here. The owner may want them otherwise.

- **Where can a person touch something live?** The spec doesn't say. Bonded equipment may stand
  anywhere in the `yard`, and a person can reach it from 1 m away. With no `yard` line, the yard is
  the convex hull of the bonded conductors that the designer drew, made a millimetre wide if that's
  a point or a line. Metal that comes up to the surface can be touched too, bonded or not, at its
  own voltage.
- **Which metal is "the grid"?** The conductor where the fault current enters, and all that is
  joined to it. Conductors are joined where their metal meets, so wires that cross at one depth
  count as welded, and so does one that only rests on another. That goes for `metal` too: a water
  main that a wire happens to graze carries fault current, and a pass may rest on it with no word in
  the report. The other way would be to bond `metal` only where the designer says so.
- **Should a pass leave a margin?** It leaves none, and the search stops just under the limits. One
  design that passed was 1% over with `sample 0.1`. A step above the top of a buried rod is 7% low
  at the default `segment`, and above a 600 mm pile it's 15% low. The other way would be a margin,
  or a last check that's finer and slower.
- **Does unconnected metal fail a design?** Not by itself. It's listed, it bends the field, and the
  steps and touches around it count like any others. Voltage that it carries beyond its drawn ends
  isn't judged, so the example passes with its water main at 2,828 V. The other way would be to fail
  a design whose unconnected metal floats above the touch limit.
- **What should the maps show?** All the metal that's drawn. Beside 4 km of pipeline, a 70 m grid is
  a few characters wide. The other way would be to show just the grid and its yards.
- **Is the soil layered?** No. The spec gives one resistivity. Any allowance for crushed rock or
  for the fault's duration belongs in the limits that the designer enters.
- **Is wire limited too?** No. The spec gives a stock only for rods.

## Rules that must always hold
1. A design passes only when every sampled step and touch is within its limit.
2. Nothing is added outside the property, not even the middle of a wire whose ends are inside.
3. No more rods are added than are in stock.
4. Metal that isn't connected to the grid is listed, and is never treated as bonded. Nothing that's
   added touches it.
5. The voltages are those of the physics: all the fault current leaves through the grid, and
   unconnected metal gives back as much as it picks up.
6. The added copper never leaves the worst spot worse than the designer had it. A step and a touch
   are compared as shares of their own limits.

## Other rules
- A conductor is a cylinder with flat ends, and stops at the places that are drawn.
- A touch is the whole difference between the metal's voltage and the ground's at the feet.
- Metal under any depth of soil can't be touched. A person's 1 m of reach is from the side of metal
  that shows, however thick it is.
- Steps are sampled over the grid and the yards, for 5 m around them, and beside all other metal,
  whether or not that's on the property.
- The property's boundary counts as inside, and a conductor is judged by its centre line. Drawn
  metal may lie outside.
- Positions are rounded to the millimetre. The report's voltages are rounded up, to a tenth.
- New wire takes the diameter and depth of the nearest level wire that was drawn, and is laid at
  least 0.3 m deep. With no such wire, it's 10.5 mm at 0.5 m. Wire for a step goes 0.7 m deeper.
  A wire that ties on to shallower metal slopes up to meet it, even to the surface.
- A new rod stands at least 1 m from any other rod.
- If no additions pass, those that left the worst reading lowest are reported, and the design fails.
- Where a conductor runs inside another, only the thicker one leaks, or the earlier if they're
  equally thick. Both are in the materials list.
- A design is refused if it needs over 50,000 segments or 20 million sample points, since either
  takes about 10 GB. So is a bundle of conductors that lie too much inside one another to solve.
- An output that names the design file is refused, and so are two outputs that are one file. If that
  file is new, the picture may be saved before the run is refused.
