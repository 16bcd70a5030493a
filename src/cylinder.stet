// The shape of a conductor's metal: round, with flat ends. Lengths are in metres.
import ./line { Line, Position }

pub data Cylinder { axis: Line, radius: F64 }

// Surfaces that are this close meet. It's far below the millimetre that positions are given in, and
// far above what floats lose in a surveyor's coordinates.
pub const graze = 1e-6

// Only a pair that barely overlaps, at a hair's angle, needs more. It's left unjoined, and listed.
const max_hops = 100_000

// A position that's inside is its own nearest.
fn Cylinder.nearest(self, position: Position) -> Position {
  along = (@axis.to - @axis.from).normalize_or_zero()
  offset = position - @axis.from
  across = offset - along * offset.dot(along)
  @axis.nearest(position) + across * (@radius / max(across.length(), @radius))
}

// It's 0 inside.
pub fn Cylinder.distance(self, position: Position) -> F64 {
  (position - @nearest(position)).length()
}

pub fn Cylinder.contains(self, position: Position) -> Bool { @distance(position) <= graze }

fn Cylinder.seen_from(self, origin: Position) -> Cylinder {
  Cylinder { ..self, axis: Line { from: @axis.from - origin, to: @axis.to - origin } }
}

// Trying from both sides makes the answer the same in either order.
pub fn Cylinder.meets(self, other: Cylinder) -> Bool { @hops_to(other) or other.hops_to(self) }

// Hops back and forth, each time to the nearest point of the other. Both are convex, so the hops
// shrink to the gap between them. Returns whether that's nothing.
fn Cylinder.hops_to(self, other: Cylinder) -> Bool {
  // In a surveyor's coordinates, the last small gains would be lost to rounding.
  start = @axis.nearest_to_line(other.axis)
  (mine, theirs) = (@seen_from(start), other.seen_from(start))

  var here = Position.zero(), shortest = F64.infinity()
  for _ in 0..max_hops {
    there = theirs.nearest(here)
    here = mine.nearest(there)
    hop = (there - here).length()
    if hop <= graze { return true }
    if hop >= shortest { return false }
    shortest = hop
  }

  false
}
