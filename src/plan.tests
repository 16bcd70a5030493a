fn at(x: Mm, y: Mm) -> Point { Point { x, y } }

fn outline(corners: [(Mm, Mm)]) -> Outline {
  Outline { corners: corners.map(((x, y)) => at(x, y)) }
}

// A U, whose gap is 2 < x < 4 and y > 2.
fn u_shape() -> Outline {
  outline([(0, 0), (6, 0), (6, 6), (4, 6), (4, 2), (2, 2), (2, 6), (0, 6)])
}

// Describes the U by its coordinates, at 840 places along the line. That's a multiple of every
// length up to 8, so no piece of the line is missed.
fn stays_in_u(from: Point, to: Point) -> Bool {
  for step in 0..=840 {
    x = from.x * 840 + (to.x - from.x) * step
    y = from.y * 840 + (to.y - from.y) * step
    is_in_gap = 2 * 840 < x < 4 * 840 and y > 2 * 840
    if is_in_gap or not (0 <= x <= 6 * 840 and 0 <= y <= 6 * 840) { return false }
  }

  true
}

test "every short line is inside a U just when all of its points are" {
  clockwise = Outline { corners: u_shape().corners.reversed() }
  points = List.filled_by(81, i => at(i % 9 - 1, i / 9 - 1))
  for from in points {
    for to in points {
      expect u_shape().covers(from, to) == stays_in_u(from, to)
      expect clockwise.covers(from, to) == stays_in_u(from, to)
    }
  }
}

test "one millimetre past a slanting boundary is outside, even far from the origin" {
  far = 10_000_000_000
  triangle = outline([(-far, -far), (far, -far), (-far, far)])
  expect triangle.covers(at(0, 0), at(far - 7, 7 - far))
  expect not triangle.covers(at(0, 0), at(far - 7, 8 - far))
}

test "an outline that crosses, touches or doubles back on itself isn't simple" {
  expect u_shape().is_simple()
  expect outline([(0, 0), (1, 0), (2, 0), (0, 2)]).is_simple()
  expect not outline([(0, 0), (2, 2), (2, 0), (0, 2)]).is_simple()
  expect not outline([(0, 0), (4, 0), (4, 4), (2, 0), (0, 4)]).is_simple()
  expect not outline([(0, 0), (1, 0), (2, 0)]).is_simple()
  expect not outline([(0, 0), (0, 0), (2, 0), (0, 2)]).is_simple()
  expect not outline([(0, 0), (2, 0)]).is_simple()
}

test "a hull covers its points, and has no other corners" (pairs: List<(u8, u8)>) {
  points = pairs.map(((x, y)) => at(Int(x % 5), Int(y % 5)))
  hull = Outline.around(points)
  expect points.all(p => points.all(q => hull.covers(p, q)))
  expect hull.corners.all(corner => points.has(corner))
}

expect Outline.around(u_shape().corners) == outline([(0, 0), (6, 0), (6, 6), (0, 6)])
expect Point.nearest_to(vec2(1.2344, -0.0006)) == at(1234, -1)
expect Point.nearest_to(vec2(1e8, 0.0)) is none
