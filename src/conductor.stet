// A straight piece of buried metal.
import vectors { Vec3 }
import ./cylinder { Cylinder, graze }
import ./line { Line, Position }
import ./plan { Mm, Point, Spot, metres }

pub type Depth = Mm where it >= 0

// In millimetres. Positions are rounded to 1 mm, so thinner metal could miss its joints.
pub type Diameter = F64 where 1.0 <= it <= 10_000.0

pub data Place { point: Point, depth: Depth }

// Wires and rods are the designer's copper. `metal` is anything else, such as a pipe or a post.
pub type Kind = wire | rod | metal

pub data Conductor { kind: Kind, from: Place, to: Place, diameter: Diameter }

pub fn Place.position(self) -> Position { Vec3.of(@point.spot(), metres(@depth)) }

pub fn Conductor.axis(self) -> Line { Line { from: @from.position(), to: @to.position() } }

// Its ends, seen from above.
pub fn Conductor.ends(self) -> [Spot; 2] { [@from.point.spot(), @to.point.spot()] }

pub fn Conductor.length(self) -> F64 { @axis().length() }

// How much deeper its end is than its start, in millimetres.
pub fn Conductor.drop(self) -> Int { @to.depth - @from.depth }

// In metres.
pub fn Conductor.radius(self) -> F64 { @diameter / 2000.0 }

// How far the metal stands above its centre line: its radius if it's level, and 0 if it's upright.
pub fn Conductor.crown(self) -> F64 {
  if @from.depth == @to.depth { return @radius() }
  @radius() * (@to.point.spot() - @from.point.spot()).length() / @length()
}

pub fn Conductor.shape(self) -> Cylinder { Cylinder { axis: @axis(), radius: @radius() } }

// There's at least this much soil between two conductors. Past an end there may be more, since this
// takes the ends to be rounded.
pub fn Conductor.clearance(self, other: Conductor) -> F64 {
  @axis().gap(other.axis()) - @radius() - other.radius()
}

pub fn Conductor.touches(self, other: Conductor) -> Bool {
  @clearance(other) <= graze and @shape().meets(other.shape())
}

// Returns whether one end is in the other's metal, and all the rest is outside it. A bond is drawn
// to the centre line, so the end may go in that far, even at a slant.
pub fn Conductor.ends_on(self, other: Conductor) -> Bool {
  tip = 1.5 * (@radius() + other.radius()) / @length()
  tip < 1.0
    and [(@from, @axis().part(tip, 1.0)), (@to, @axis().part(0.0, 1.0 - tip))].any(
      ((end, rest)) => other.contains(end)
        and not other.shape().meets(Cylinder { axis: rest, radius: @radius() })
    )
}

pub fn Conductor.contains(self, place: Place) -> Bool { @shape().contains(place.position()) }
