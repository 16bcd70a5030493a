// Tells wire that's laid in a trench from wire that's driven down, which would be a rod.
import vectors { Vec3 }
import ./conductor { Conductor, Place }

// These are in millimetres. A trench may go `below_guide` deeper than the level wire nearest to it,
// or than the usual depth.
const usual_depth = 500
const below_guide = 700

// Rounding an end to the millimetre moves it by less than this, in metres.
const rounding = 0.002

// `drawn` is the bonded metal of the design, and `earlier` is the copper that's been added to it.
pub fn is_laid(wire: Conductor, drawn: [Conductor], earlier: [Conductor]) -> Bool {
  claim if result {
    any metal in drawn { goes_little_deeper(wire, metal) }
  }

  (upper, lower) = if wire.from.depth <= wire.to.depth {
    (wire.from, wire.to)
  } else {
    (wire.to, wire.from)
  }

  if not drawn.any(metal => lower.depth <= floor_under(metal)) { return false }

  upper.depth == lower.depth
    or is_in_trench(lower, drawn)
    or is_shortest_tie(upper, lower, drawn + earlier)
}

// No part of the wire is below both 1.2 m and 0.7 m under the metal.
pub spec fn goes_little_deeper(wire: Conductor, metal: Conductor) -> Bool {
  max(wire.from.depth, wire.to.depth) <= max(1200, max(metal.from.depth, metal.to.depth) + 700)
}

fn floor_under(metal: Conductor) -> Int {
  max(max(metal.from.depth, metal.to.depth), usual_depth) + below_guide
}

fn is_in_trench(place: Place, drawn: [Conductor]) -> Bool {
  wires = drawn.filter(each => each.kind == :wire and each.from.depth == each.to.depth)
  guide = wires.min_by(each => each.axis().distance(Vec3.of(place.point.spot(), 0.0)))
  place.depth <= (guide.map(each => floor_under(each)) else usual_depth + below_guide)
}

// Copper above deep metal can only be joined to it by a wire that goes down, but none need be
// longer than the way to the nearest.
fn is_shortest_tie(upper: Place, lower: Place, grid: [Conductor]) -> Bool {
  length = (lower.position() - upper.position()).length()
  grid.any(metal => metal.axis().distance(lower.position()) <= rounding)
    and grid.all(metal => metal.axis().distance(upper.position()) >= length - rounding)
}
