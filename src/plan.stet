// The site seen from above. Positions are whole millimetres, so that "inside the property" is
// decided exactly, with no rounding.
import vectors { Vec2, vec2 }

part proofs/plan

// 10,000 km either way has room for any surveyor's coordinates.
pub type Mm = Int where -10_000_000_000 <= it <= 10_000_000_000

pub data Point { x: Mm, y: Mm }

// A position in metres, for the physics.
pub type Spot = Vec2<F64>

// The direction that's this many radians north of east.
pub fn toward(angle: F64) -> Spot { vec2(angle.cos(), angle.sin()) }

pub fn left_of(way: Spot) -> Spot { vec2(-way.y, way.x) }

pub fn metres(length: Mm) -> F64 { F64(length) / 1000.0 }

// Returns the nearest whole millimetre, or none if that's out of range.
pub fn millimetres(length: F64) -> Mm? { Mm.of(try (length * 1000.0).round().to_int()) }

pub fn Point.spot(self) -> Spot { vec2(metres(@x), metres(@y)) }

pub fn Point.nearest_to(spot: Spot) -> Point? {
  Point { x: try millimetres(spot.x), y: try millimetres(spot.y) }
}

// The points that are a millimetre away along x, y or both, if they're in range.
pub fn Point.neighbours(self) -> List<Point> {
  ways = [(1, 0), (-1, 0), (0, 1), (0, -1), (1, 1), (-1, -1), (1, -1), (-1, 1)]
  ways.filter_map(((east, north)) => Point { x: try Mm.of(@x + east), y: try Mm.of(@y + north) })
}

// The point at x / scale and y / scale, which may be anywhere between the millimetres.
pub spec data ExactPoint { x: Int, y: Int, scale: Int }

// How far east or north of the point a corner is, times the scale.
spec fn east_of(point: ExactPoint, corner: Point) -> Int { corner.x * point.scale - point.x }
spec fn north_of(point: ExactPoint, corner: Point) -> Int { corner.y * point.scale - point.y }

// Positive if the point is to the left of the line from a to b, and 0 if it's in line with them.
spec fn turn(a: Point, b: Point, point: ExactPoint) -> Int {
  (b.y - a.y) * east_of(point, a) - (b.x - a.x) * north_of(point, a)
}

spec fn on_one_side(a: Int, b: Int) -> Bool { (a > 0 and b > 0) or (a < 0 and b < 0) }

pub spec fn lies_between(a: Point, b: Point, point: ExactPoint) -> Bool {
  point.scale > 0
    and turn(a, b, point) == 0
    and not on_one_side(east_of(point, a), east_of(point, b))
    and not on_one_side(north_of(point, a), north_of(point, b))
}

// Whether a ray to the east from the point meets the edge. An edge's northern end doesn't count.
spec fn ray_meets(a: Point, b: Point, point: ExactPoint) -> Bool {
  (north_of(point, a) <= 0 < north_of(point, b) and turn(a, b, point) > 0)
    or (north_of(point, b) <= 0 < north_of(point, a) and turn(a, b, point) < 0)
}

// Whether that ray meets an odd number of the first `count` edges.
spec fn ray_meets_odd(corners: [Point], count: Int, point: ExactPoint) -> Bool {
  if count <= 0 or count > corners.size { return false }
  ray_meets_odd(corners, count - 1, point)
    != ray_meets(corners[count - 1], corners[count % corners.size], point)
}

// What "inside" means. The point is on the boundary, or a ray from it crosses that an odd number of
// times. This shares no helper with the code.
pub spec fn encloses(corners: [Point], point: ExactPoint) -> Bool {
  ray_meets_odd(corners, corners.size, point) or any i in 0..corners.size {
    lies_between(corners[i], corners[(i + 1) % corners.size], point)
  }
}

pub spec fn encloses_line(corners: [Point], from: Point, to: Point) -> Bool {
  opaque
  every point: ExactPoint {
    if lies_between(from, to, point) { encloses(corners, point) }
  }
}

// Returns 1 if the point halfway between p and q is to the left of the line from a to b, -1 if
// it's to the right, and 0 if it's on the line.
fn side_of_midpoint(a: Point, b: Point, p: Point, q: Point) -> Int {
  claim result == sign_of(turn(a, b, midpoint(p, q)))

  area = i128(b.x - a.x) * (p.y + q.y - 2 * a.y) - i128(b.y - a.y) * (p.x + q.x - 2 * a.x)
  if area > 0 { 1 } else if area < 0 { -1 } else { 0 }
}

fn side(a: Point, b: Point, p: Point) -> Int {
  claim result == sign_of(corner_turn(a, b, p))

  side_of_midpoint(a, b, p, p)
}

data Edge { from: Point, to: Point }

fn Edge.has_midpoint(self, p: Point, q: Point) -> Bool {
  claim result == lies_between(@from, @to, midpoint(p, q))

  side_of_midpoint(@from, @to, p, q) == 0
    and 2 * min(@from.x, @to.x) <= p.x + q.x <= 2 * max(@from.x, @to.x)
    and 2 * min(@from.y, @to.y) <= p.y + q.y <= 2 * max(@from.y, @to.y)
}

fn Edge.has(self, p: Point) -> Bool { @has_midpoint(p, p) }

// Edges that only touch don't cross.
fn Edge.crosses(self, other: Edge) -> Bool {
  claim result == cut_across(@from, @to, other.from, other.to)

  side(@from, @to, other.from) * side(@from, @to, other.to) < 0
    and side(other.from, other.to, @from) * side(other.from, other.to, @to) < 0
}

// A closed outline, whose boundary counts as inside.
pub data Outline { corners: List<Point> }

fn Outline.edge(self, index: Size) -> Edge {
  Edge { from: @corners[index], to: @corners[(index + 1) % @corners.size] }
}

// Returns whether the outline encloses an area, and never touches or crosses itself.
pub fn Outline.is_simple(self) -> Bool {
  if @corners.size < 3 { return false }
  for i in 0..@corners.size {
    edge = @edge(i)
    for j, corner in @corners {
      is_own_corner = j == i or j == (i + 1) % @corners.size
      if edge.crosses(@edge(j)) or (edge.has(corner) and not is_own_corner) { return false }
    }
  }

  true
}

// Counts the edges that a ray to the east meets.
fn Outline.covers_midpoint(self, p: Point, q: Point) -> Bool {
  claim result == encloses(@corners, midpoint(p, q))

  var is_inside = false
  for i in 0..@corners.size {
    invariant is_inside == ray_meets_odd(@corners, i, midpoint(p, q))

    edge = @edge(i)
    if edge.has_midpoint(p, q) { return true }

    ends_above = 2 * edge.to.y > p.y + q.y
    starts_above = 2 * edge.from.y > p.y + q.y
    is_left = side_of_midpoint(edge.from, edge.to, p, q) > 0
    if starts_above != ends_above and is_left == ends_above { is_inside = not is_inside }
  }

  is_inside
}

// Returns whether all of the straight line between two points is inside.
pub fn Outline.covers(self, from: Point, to: Point) -> Bool {
  claim if result { encloses_line(@corners, from, to) }

  line = Edge { from, to }
  for i in 0..@corners.size {
    if line.crosses(@edge(i)) { return false }
  }

  // The line can still slip out through a corner. Each piece between two such stops is all inside
  // or all outside, so its midpoint decides.
  var stops = @corners.filter(corner => line.has(corner))
  stops.extend([from, to])
  if not stops.all(p => stops.all(q => @covers_midpoint(p, q))) { return false }

  prove passes_at_stops(@corners, from, to, stops)
  prove every point: ExactPoint {
    if lies_between(from, to, point) { encloses(@corners, point) }
  } by {
    whole_wire(@corners, from, to, stops, point)
  }

  true
}

// The convex hull. It has only two corners if the points are in a line, and one if they coincide.
pub fn Outline.around(points: [Point]) -> Outline {
  claim points.is_empty() or result.corners.size > 0

  var sorted = points.sorted_by(point => (point.x, point.y))
  sorted.dedup()
  if sorted.size <= 2 { return Outline { corners: sorted } }
  Outline { corners: half_hull(sorted) + half_hull(sorted.reversed()) }
}

// Leaves out the last point, which begins the other half.
fn half_hull(sorted: [Point]) -> List<Point> {
  claim sorted.size < 2 or result.size > 0

  var hull = List<Point>()
  for point in sorted {
    while hull.size >= 2 and side(hull[hull.size - 2], hull[hull.size - 1], point) <= 0 {
      _ = hull.pop()
    }

    hull.push(point)
  }

  _ = hull.pop()
  hull
}
