# Notes

## Open questions about the spec
- How thick is the thick metal of rule 16? It's taken to be any conductor of over 50 mm. Thinner
  metal keeps the voltages that it had, as the ticket asks of other designs, though a pipe of 50 mm
  or less can miss that rule, above all at the surface. README.md has the figures.
- Does the exception in rule 16 mean that a flat end on the boundary must not count as touching the
  better layer? It's taken only to excuse the error there. A thick end that stops exactly on the
  boundary is solved as it's drawn, so it does touch. A thin one still doesn't.

## Rules that must always hold
1. A design passes only when every sampled step and touch is within its limit.
2. Nothing is added outside the property, not even the middle of a wire whose ends are inside.
3. No more rods are used than are in stock, counting each length of a coupled rod, and added wire
   never stands in for a rod.
4. Metal that isn't connected to the grid is listed, and is never treated as bonded. Nothing that's
   added touches it.
5. The voltages are those of the physics: all the fault current leaves through the grid, and
   unconnected metal gives back as much as it picks up.
6. The added copper never leaves the worst spot worse than the designer had it. A step and a touch
   are compared as shares of their own limits.
7. Every piece of `metal` is in exactly one of the report's two lists, as unconnected or as bonded.
8. At the default settings, the worst step and the worst touch are at most 2% below what
   `segment 0.25` and `sample 0.25` give, as drawn and with additions, in one layer or two. There's
   no hidden margin.
9. Two equal layers give the uniform answer within 0.5%, and no row of the leakage file crosses the
   boundary between layers.
10. The printed soil is exactly the soil that was judged. Pasted in place of a survey's readings,
    it's accepted, and gives the same voltages, copper and verdict.
11. No design passes on a fitted soil whose misfit is over 15%.
12. Every added rod is a whole number of the stock's lengths, and no longer than `coupled` allows.
13. Pasted into the design with its yard, the added copper gives the same voltages and verdict.
14. `coupled 1` gives just the same output as a `stock` line without it.
15. Added copper never passes through `metal`. Every added rod is 0.3 m clear of it, bonded or not,
    and touches the grid's drawn or added copper.
16. Beside piles, pipes and tanks, bonded or not, in one layer or two, the worst step and touch are
    at most 3% below, and 10% above, those of the metal's true shape. A flat end or a corner that
    only just touches the better layer is excepted.

## Other rules
- Bonded equipment may stand anywhere in the `yard`, and a person can reach it from 1 m away. With
  no `yard` line, the yard is the convex hull of the bonded conductors that the designer drew, made
  a millimetre wide if that's a point or a line. Metal that comes up to the surface can be touched
  too, bonded or not, at its own voltage.
- The grid is the conductor where the fault current enters, and all that is joined to it. Conductors
  are joined where their metal meets, so wires that cross at one depth count as welded, and so does
  one that only rests on another. That goes for `metal` too.
- Each bonded straight piece of `metal` is listed after the unconnected metal, in the file's order,
  with its current into the soil to the nearest tenth of an ampere.
- Unconnected metal doesn't fail a design by itself. It bends the field, and the steps and touches
  around it count like any others. Its row says so if it floats above the touch limit.
- Both maps reach 5 m past the yards and all the metal, but stop 20 m past the rectangle that holds
  the yards and the bonded wires and rods, added ones included. Nothing beyond a map is drawn or
  marked on it. A reading there still counts, and may be listed as a worst spot.
- The soil has one resistivity, or two level layers. Any allowance for crushed rock, for the fault's
  duration or for a margin belongs in the limits that the designer enters.
- The boundary's depth is rounded to the millimetre, but has to be in range as it's written.
- Two equal layers are solved as uniform soil. The leakage file then splits any segment that crosses
  their boundary, so it can have more rows than the report has segments.
- A fitted resistivity is rounded to four figures before anything is judged. The fitted values, the
  errors and the misfit are those of the rounded soil. The 3% and the 15% are compared with misfits
  that haven't been rounded to a tenth.
- There's no limit on how much wire is added.
- A conductor is a cylinder with flat ends, and stops at the places that are drawn.
- A touch is the whole difference between the metal's voltage and the ground's at the feet.
- Metal under any depth of soil can't be touched. A person's 1 m of reach is from the side of metal
  that shows, however thick it is.
- Steps are sampled over the yards and the bonded metal, for 5 m around them, and beside all other
  metal, whether or not that's on the property. The rest of the rectangle that holds that ground is
  sampled too, unless that would take over half as many points again.
- A long wire or pipe takes at most twice as long in one direction as in another.
- The property's boundary counts as inside, and a conductor is judged by its centre line. Drawn
  metal may lie outside.
- Positions are rounded to the millimetre. The report's voltages are rounded up, to a tenth.
- New wire takes the diameter and depth of the nearest level wire that was drawn, and is laid at
  least 0.3 m deep. With no such wire, it's 10.5 mm at 0.5 m. Wire for a step goes 0.7 m deeper.
  A wire that ties on to shallower metal slopes up to meet it, even to the surface.
- New wire that slopes ends no deeper than 1.2 m, or 0.7 m below the nearest level wire that was
  drawn. The one exception is the shortest tie down to bonded metal that lies deeper. A wire that
  drops more than 1.2 m, at over 45°, is only added to join more copper.
- New wire only touches bonded `metal` at one of its ends. It isn't laid resting on a pipe, or
  ended on one at much under 45°.
- A new rod stands at least 1 m from any other rod.
- A run with `coupled 3` may take two seconds, or three times as long as without it if that's more.
  That doesn't apply where coupled rods keep the search going after single ones give up, whether it
  then passes or fails.
- A design with thick metal may take a few seconds, or five times as long as it would with that
  metal solved as lines, if that's more.
- A run in layers may take ten times as long as a uniform one that does the same work.
- If no additions pass, those that left the worst reading lowest are reported, and the design fails.
- Where a conductor runs inside another, only the thicker one leaks, or the earlier if they're
  equally thick. Both are in the materials list.
- A thin segment's current is shared among up to 8 pieces, which are 0.25 m long at the default
  `segment`. No segment is cut much shorter than it's thick, so on metal thicker than 0.25 m one may
  be longer than `segment`. On a site with no thick metal, each piece may be reported as a segment
  where conductors meet at a narrow angle.
- Thick metal is solved over its skin, but is still counted, and listed in the leakage file, as
  segments along its centre line. Each has the current of all the skin around it.
- A design is refused if it needs over 50,000 segments or 20 million sample points, since either
  takes about 10 GB. So is a bundle of conductors that lie too much inside one another to solve.
- An output that names the design file is refused, and so are two outputs that are one file. If that
  file is new, the picture may be saved before the run is refused.
