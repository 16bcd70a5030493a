import random
import vectors { vec3 }
import ./line { Line, Position }

fn at(x: Mm, y: Mm) -> Point { Point { x, y } }

fn outline(corners: [(Mm, Mm)]) -> Outline {
  Outline { corners: corners.map(((x, y)) => at(x, y)) }
}

// A U, whose gap is 2 < x < 4 and y > 2.
fn u_shape() -> Outline {
  outline([(0, 0), (6, 0), (6, 6), (4, 6), (4, 2), (2, 2), (2, 6), (0, 6)])
}

// Describes the U by its coordinates, at 840 places along the line. That's a multiple of every
// length up to 8, so no piece of the line is missed.
fn stays_in_u(from: Point, to: Point) -> Bool {
  for step in 0..=840 {
    x = from.x * 840 + (to.x - from.x) * step
    y = from.y * 840 + (to.y - from.y) * step
    is_in_gap = 2 * 840 < x < 4 * 840 and y > 2 * 840
    if is_in_gap or not (0 <= x <= 6 * 840 and 0 <= y <= 6 * 840) { return false }
  }

  true
}

test "every short line is inside a U just when all of its points are" {
  clockwise = Outline { corners: u_shape().corners.reversed() }
  points = List.filled_by(81, i => at(i % 9 - 1, i / 9 - 1))
  for from in points {
    for to in points {
      expect u_shape().covers(from, to) == stays_in_u(from, to)
      expect clockwise.covers(from, to) == stays_in_u(from, to)
    }
  }
}

test "one millimetre past a slanting boundary is outside, even far from the origin" {
  far = 10_000_000_000
  triangle = outline([(-far, -far), (far, -far), (-far, far)])
  expect triangle.covers(at(0, 0), at(far - 7, 7 - far))
  expect not triangle.covers(at(0, 0), at(far - 7, 8 - far))
}

test "an outline that crosses, touches or doubles back on itself isn't simple" {
  expect u_shape().is_simple()
  expect outline([(0, 0), (1, 0), (2, 0), (0, 2)]).is_simple()
  expect not outline([(0, 0), (2, 2), (2, 0), (0, 2)]).is_simple()
  expect not outline([(0, 0), (4, 0), (4, 4), (2, 0), (0, 4)]).is_simple()
  expect not outline([(0, 0), (1, 0), (2, 0)]).is_simple()
  expect not outline([(0, 0), (0, 0), (2, 0), (0, 2)]).is_simple()
  expect not outline([(0, 0), (2, 0)]).is_simple()
}

test "a hull covers its points, and has no other corners" (pairs: List<(u8, u8)>) {
  points = pairs.map(((x, y)) => at(Int(x % 5), Int(y % 5)))
  hull = Outline.around(points)
  expect points.all(p => points.all(q => hull.covers(p, q)))
  expect hull.corners.all(corner => points.has(corner))
}

expect Outline.around(u_shape().corners) == outline([(0, 0), (6, 0), (6, 6), (0, 6)])
expect Point.nearest_to(vec2(1.2344, -0.0006)) == at(1234, -1)
expect Point.nearest_to(vec2(1e8, 0.0)) is none

// What follows works in floats, by angles and distances, so it shares no method with the code.
fn drawn_line(from: Point, to: Point) -> Line {
  Line { from: vec3(F64(from.x), F64(from.y), 0.0), to: vec3(F64(to.x), F64(to.y), 0.0) }
}

fn sides(corners: [Point]) -> List<Line> {
  List.filled_by(corners.size, i => drawn_line(corners[i], corners[(i + 1) % corners.size]))
}

// Seen from inside, the boundary makes a whole turn.
fn is_surrounded(boundary: [Line], spot: Position) -> Bool {
  if boundary.any(each => each.distance(spot) < 1e-9) { return true }

  turned = boundary.sum(each => {
    (from, to) = (each.from - spot, each.to - spot)
    from.cross(to).z.atan2(from.dot(to))
  })

  turned.abs() > 3.0
}

// Cuts the wire wherever it meets the line of a side, and looks at the middle of each piece.
fn stays_inside(boundary: [Line], wire: Line) -> Bool {
  var cuts: List<F64> = [0.0, 1.0]
  for each in boundary {
    along = each.to - each.from
    fraction = (each.from - wire.from).cross(along).z / (wire.to - wire.from).cross(along).z
    if 0.0 < fraction < 1.0 { cuts.push(fraction) }
  }

  cuts.sort_by(fraction => fraction)
  every i in 1..cuts.size {
    is_surrounded(boundary, wire.at((cuts[i - 1] + cuts[i]) / 2.0))
  }
}

// Neighbouring sides share just their corner, and the others are apart.
fn keeps_apart(boundary: [Line]) -> Bool {
  for i, first in boundary {
    next = boundary[(i + 1) % boundary.size]
    if first.distance(next.to) < 1e-9 or next.distance(first.from) < 1e-9 { return false }
    for skipped in 2..boundary.size - 1 {
      if first.gap(boundary[(i + skipped) % boundary.size]) < 1e-9 { return false }
    }
  }

  true
}

// Corners on so few places often line up with each other, and with the wires.
fn small_points() -> List<Point> { List.filled_by(36, i => at(i % 6, i / 6)) }

// Grows a triangle by putting in corners wherever the outline stays simple, so most have notches.
fn ragged_outline(seed: Int) -> Outline {
  var rng = random.new(seed), corners: List<Point> = [at(1, 1), at(4, 2), at(2, 4)]
  for _ in 0..40 {
    var tried = corners
    tried.insert(rng.below(tried.size), small_points()[rng.below(36)])
    if rng.below(3) == 0 { _ = tried.remove(rng.below(tried.size)) }
    expect Outline { corners: tried }.is_simple() == keeps_apart(sides(tried))
    if keeps_apart(sides(tried)) { corners = tried }
  }

  Outline { corners }
}

test "a wire is inside a slanting, notched outline just when all of it is" (seed: Int) {
  ragged = ragged_outline(seed)
  reversed = Outline { corners: ragged.corners.reversed() }
  boundary = sides(ragged.corners)

  // The same shape, thousands of kilometres across.
  enlarged = Outline { corners: ragged.corners.map(corner => enlarge(corner)) }
  for from in small_points() {
    for to in small_points() {
      is_inside = stays_inside(boundary, drawn_line(from, to))
      expect ragged.covers(from, to) == is_inside and reversed.covers(from, to) == is_inside
      expect enlarged.covers(enlarge(from), enlarge(to)) == is_inside
    }
  }
}

fn enlarge(point: Point) -> Point {
  at(point.x * 3_999_999_999 - 10_000_000_000, point.y * 3_000_000_001 - 5_000_000_005)
}

test "a point has eight neighbours, less those that are out of range" {
  around = Point { x: 5, y: -7 }.neighbours()
  expect around.size == 8 and Set.of(around).size == 8
  expect around.all(point => max((point.x - 5).abs(), (point.y + 7).abs()) == 1)
  expect Point { x: 10_000_000_000, y: -10_000_000_000 }.neighbours().size == 3
}
