// These tests say what a conductor's metal is in their own words: a cylinder with flat ends.
import math { tau }
import vectors { vec3 }
import ./fixtures

// In quarters of a metre, so that conductors often meet or just miss.
type Step = Int where 0 <= it <= 6
data Corner { x: Step, y: Step, depth: Step }

table Gauge | diameter: Diameter {
  thin      | 10.0
  pipe      | 300.0
  pile      | 1100.0
}

data Piece { from: Corner, to: Corner, gauge: Gauge } where from != to

fn Corner.place(self) -> Place {
  fixtures.place(F64(@x) / 4.0, F64(@y) / 4.0, F64(@depth) / 4.0)
}

fn Piece.conductor(self) -> Conductor {
  Conductor { kind: :metal, from: @from.place(), to: @to.place(), diameter: @gauge.diameter }
}

fn Conductor.heading(self) -> Position { (@to.position() - @from.position()) / @length() }

// How far inside the metal a position is. It's negative outside.
fn Conductor.cover(self, position: Position) -> F64 {
  offset = position - @from.position()
  along = offset.dot(@heading())
  min(min(along, @length() - along), @radius() - offset.cross(@heading()).length())
}

// Positions along the axis and all over the side, with the rims of both ends.
fn Conductor.samples(self) -> List<Position> {
  across = @heading().unit_perpendicular() else panic("it has a length")
  var found = List<Position>()
  for step in 0..=16 {
    middle = @axis().at(F64(step) / 16.0)
    found.push(middle)
    for turn in 0..16 {
      angle = tau * F64(turn) / 16.0
      found.push(
        middle + (across * angle.cos() + across.cross(@heading()) * angle.sin()) * @radius()
      )
    }
  }

  found
}

// How far the metal goes in a direction.
fn Conductor.extent(self, way: Position) -> F64 {
  max(@from.position().dot(way), @to.position().dot(way))
    + @radius() * way.cross(@heading()).length()
}

// Looks for a flat sheet of soil that's a millimetre thick.
fn are_parted(a: Conductor, b: Conductor) -> Bool {
  ways = List.filled_by(9 * 9 * 9, k => vec3(F64(k % 9 - 4), F64(k / 9 % 9 - 4), F64(k / 81 - 4)))
  (ways + [a.heading(), -a.heading(), b.heading(), -b.heading()])
    .filter_map(way => way.normalize())
    .any(way => a.extent(way) + b.extent(-way) < -0.001)
}

test "metal that overlaps is joined, and metal with soil between isn't" (
  first: Piece,
  others: List<Piece>,
) {
  a = first.conductor()
  for b in others.map(piece => piece.conductor()) {
    expect a.touches(b) == b.touches(a)
    if a.samples().any(position => b.cover(position) > 0.001) { expect a.touches(b) }
    if are_parted(a, b) { expect not a.touches(b) }
  }
}

test "a place is in a conductor just when it's in its metal" (piece: Piece, corners: List<Corner>) {
  metal = piece.conductor()
  for place in corners.map(corner => corner.place()) {
    expect metal.contains(place) == (metal.cover(place.position()) > -1e-9)
  }
}
