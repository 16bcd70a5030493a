// Why `Outline.covers` only has to look at a few midpoints. The corners that are in line with a
// wire cut it into pieces. If no edge cuts across the wire, then two points of one piece are on the
// same edges, and their rays meet the boundary both an odd or both an even number of times.
part of plan

spec fn sign_of(n: Int) -> Int {
  if n > 0 { 1 } else if n < 0 { -1 } else { 0 }
}

spec fn midpoint(p: Point, q: Point) -> ExactPoint {
  ExactPoint { x: p.x + q.x, y: p.y + q.y, scale: 2 }
}

spec fn corner_turn(a: Point, b: Point, corner: Point) -> Int {
  (b.x - a.x) * (corner.y - a.y) - (b.y - a.y) * (corner.x - a.x)
}

spec fn on_both_sides(a: Int, b: Int) -> Bool { (a > 0 and b < 0) or (a < 0 and b > 0) }

spec fn cut_across(from: Point, to: Point, a: Point, b: Point) -> Bool {
  on_both_sides(corner_turn(from, to, a), corner_turn(from, to, b))
    and on_both_sides(corner_turn(a, b, from), corner_turn(a, b, to))
}

spec fn product_sign(a: Int, b: Int) -> Int {
  if a > 0 { sign_of(b) } else if a < 0 { -sign_of(b) } else { 0 }
}

// What the signs alone show of a * b == c * d - e * f.
spec fn signs_fit(a: Int, b: Int, c: Int, d: Int, e: Int, f: Int) -> Bool {
  (first, second) = (product_sign(c, d), product_sign(e, f))
  on_one_side(first, second) or product_sign(a, b) == sign_of(first - second)
}

proof fn take_signs(a: Int, b: Int, c: Int, d: Int, e: Int, f: Int) {
  require a * b == c * d - e * f

  claim signs_fit(a, b, c, d, e, f)
}

// The turn from an edge to a point on the wire, in terms of where the edge's ends are.
proof fn turn_by_edge_ends(from: Point, to: Point, a: Point, b: Point, p: ExactPoint) {
  require turn(from, to, p) == 0

  spec at_a = corner_turn(from, to, a)
  spec at_b = corner_turn(from, to, b)

  claim signs_fit(to.x - from.x, turn(a, b, p), at_b, east_of(p, a), at_a, east_of(p, b))
  claim signs_fit(to.y - from.y, turn(a, b, p), at_b, north_of(p, a), at_a, north_of(p, b))

  take_signs(to.x - from.x, turn(a, b, p), at_b, east_of(p, a), at_a, east_of(p, b))
  take_signs(to.y - from.y, turn(a, b, p), at_b, north_of(p, a), at_a, north_of(p, b))
}

// The same turn, in terms of where the wire's ends are.
proof fn turn_by_wire_ends(from: Point, to: Point, a: Point, b: Point, p: ExactPoint) {
  require turn(from, to, p) == 0

  spec at_from = corner_turn(a, b, from)
  spec at_to = corner_turn(a, b, to)

  claim signs_fit(to.x - from.x, turn(a, b, p), at_from, east_of(p, to), at_to, east_of(p, from))
  claim signs_fit(to.y - from.y, turn(a, b, p), at_from, north_of(p, to), at_to, north_of(p, from))

  take_signs(to.x - from.x, turn(a, b, p), at_from, east_of(p, to), at_to, east_of(p, from))
  take_signs(to.y - from.y, turn(a, b, p), at_from, north_of(p, to), at_to, north_of(p, from))
}

// Which side of the wire a corner is on, as seen from a point on the wire.
proof fn side_from_point(from: Point, to: Point, corner: Point, p: ExactPoint) {
  require turn(from, to, p) == 0

  spec leftward = corner_turn(from, to, corner)

  claim signs_fit(
    p.scale,
    leftward,
    to.x - from.x,
    north_of(p, corner),
    to.y - from.y,
    east_of(p, corner),
  )

  take_signs(
    p.scale,
    leftward,
    to.x - from.x,
    north_of(p, corner),
    to.y - from.y,
    east_of(p, corner),
  )
}

// A corner that's in line with the wire is in the same direction from both points.
spec fn does_not_part(from: Point, to: Point, corner: Point, p: ExactPoint, q: ExactPoint) -> Bool {
  corner_turn(from, to, corner) != 0
    or (sign_of(east_of(p, corner)) == sign_of(east_of(q, corner))
      and sign_of(north_of(p, corner)) == sign_of(north_of(q, corner)))
}

spec fn share_wire(from: Point, to: Point, p: ExactPoint, q: ExactPoint) -> Bool {
  lies_between(from, to, p)
    and lies_between(from, to, q)
    and does_not_part(from, to, from, p, q)
    and does_not_part(from, to, to, p, q)
}

// The corner is east of the wire, in the strip between the two points' rays.
spec fn is_between_rays(
  from: Point,
  to: Point,
  corner: Point,
  p: ExactPoint,
  q: ExactPoint,
) -> Bool {
  on_both_sides(corner_turn(from, to, corner), to.y - from.y)
    and (north_of(p, corner) > 0) != (north_of(q, corner) > 0)
}

// An edge meets just one of the rays only if it enters or leaves the strip between them.
proof fn one_edge(from: Point, to: Point, a: Point, b: Point, p: ExactPoint, q: ExactPoint) {
  require share_wire(from, to, p, q), not cut_across(from, to, a, b)
  require does_not_part(from, to, a, p, q), does_not_part(from, to, b, p, q)

  claim lies_between(a, b, p) == lies_between(a, b, q)
  claim lies_between(a, b, p)
    or (ray_meets(a, b, p) != ray_meets(a, b, q))
      == (is_between_rays(from, to, a, p, q) != is_between_rays(from, to, b, p, q))

  turn_by_edge_ends(from, to, a, b, p)
  turn_by_edge_ends(from, to, a, b, q)
  turn_by_wire_ends(from, to, a, b, p)
  turn_by_wire_ends(from, to, a, b, q)
  side_from_point(from, to, a, p)
  side_from_point(from, to, a, q)
  side_from_point(from, to, b, p)
  side_from_point(from, to, b, q)
  if from.x == to.x and from.y == to.y {
    prove turn(a, b, p) == p.scale * corner_turn(a, b, from)
    prove turn(a, b, q) == q.scale * corner_turn(a, b, from)
    prove sign_of(turn(a, b, p)) == sign_of(turn(a, b, q))
  } else if not on_one_side(corner_turn(from, to, a), corner_turn(from, to, b)) {
    prove sign_of(turn(a, b, p)) == sign_of(turn(a, b, q))
  } else {
    // The whole edge is to one side of the wire.
    prove not lies_between(a, b, p) and not lies_between(a, b, q)
  }
}

spec fn share_piece(
  corners: [Point],
  from: Point,
  to: Point,
  p: ExactPoint,
  q: ExactPoint,
) -> Bool {
  share_wire(from, to, p, q) and every i in 0..corners.size {
    does_not_part(from, to, corners[i], p, q)
      and not cut_across(from, to, corners[i], corners[(i + 1) % corners.size])
  }
}

proof fn first_edges(
  corners: [Point],
  count: Int,
  from: Point,
  to: Point,
  p: ExactPoint,
  q: ExactPoint,
) {
  require share_piece(corners, from, to, p, q), corners.size > 0, 0 <= count <= corners.size
  require every i in 0..corners.size {
    not lies_between(corners[i], corners[(i + 1) % corners.size], q)
  }

  claim every i in 0..count {
    not lies_between(corners[i], corners[(i + 1) % corners.size], p)
  }

  claim (ray_meets_odd(corners, count, p) != ray_meets_odd(corners, count, q))
    == (is_between_rays(from, to, corners[0], p, q)
      != is_between_rays(from, to, corners[count % corners.size], p, q))

  if count > 0 {
    first_edges(corners, count - 1, from, to, p, q)
    one_edge(from, to, corners[count - 1], corners[count % corners.size], p, q)
  }
}

// The boundary is closed, so it leaves the strip as often as it enters.
proof fn all_edges(corners: [Point], from: Point, to: Point, p: ExactPoint, q: ExactPoint) {
  require share_piece(corners, from, to, p, q), encloses(corners, p)

  claim encloses(corners, q)

  if corners.size > 0 and every i in 0..corners.size {
    not lies_between(corners[i], corners[(i + 1) % corners.size], q)
  } {
    first_edges(corners, corners.size, from, to, p, q)
  }
}

// Places along a wire are told apart by x, or by y if it runs north and south.
spec fn station(from: Point, to: Point, corner: Point) -> Int {
  if from.x != to.x { corner.x } else { corner.y }
}

spec fn ahead_of(from: Point, to: Point, point: ExactPoint, corner: Point) -> Int {
  if from.x != to.x { east_of(point, corner) } else { north_of(point, corner) }
}

spec fn is_stop(from: Point, to: Point, corner: Point) -> Bool {
  lies_between(from, to, midpoint(corner, corner))
}

// A corner that's in line with the wire is on it, unless it's past one of the ends.
proof fn stop_or_beyond(from: Point, to: Point, corner: Point) {
  require corner_turn(from, to, corner) == 0, from.x != to.x or from.y != to.y

  claim is_stop(from, to, corner)
    or on_one_side(
      station(from, to, from) - station(from, to, corner),
      station(from, to, to) - station(from, to, corner),
    )

  side_from_point(from, to, to, midpoint(corner, corner))
}

// `low` and `high` are stops on either side of the point, and the corner isn't between them.
proof fn one_corner(
  from: Point,
  to: Point,
  low: Point,
  high: Point,
  point: ExactPoint,
  corner: Point,
) {
  require lies_between(from, to, point), lies_between(from, to, midpoint(low, high))
  require ahead_of(from, to, point, low) <= 0 <= ahead_of(from, to, point, high)
  require (ahead_of(from, to, point, low) == 0) == (ahead_of(from, to, point, high) == 0)
  require (from.x == to.x and from.y == to.y)
    or station(from, to, corner) <= station(from, to, low)
    or station(from, to, corner) >= station(from, to, high)

  claim does_not_part(from, to, corner, midpoint(low, high), point)

  side_from_point(from, to, corner, point)
  side_from_point(from, to, corner, midpoint(low, high))
  if from.x != to.x or from.y != to.y {
    prove sign_of(ahead_of(from, to, point, corner))
      == sign_of(ahead_of(from, to, midpoint(low, high), corner))
  }
}

// What `Outline.covers` checks.
spec fn passes_at_stops(corners: [Point], from: Point, to: Point, stops: [Point]) -> Bool {
  (every i in 0..corners.size {
    not cut_across(from, to, corners[i], corners[(i + 1) % corners.size])
  })
    and stops.has(from)
    and stops.has(to)
    and (every stop in stops { is_stop(from, to, stop) })
    and (every corner in corners { stops.has(corner) or not is_stop(from, to, corner) })
    and every p in stops {
      every q in stops { encloses(corners, midpoint(p, q)) }
    }
}

// The point shares its piece with the midpoint of the nearest stops on either side.
proof fn whole_wire(corners: [Point], from: Point, to: Point, stops: [Point], point: ExactPoint) {
  require passes_at_stops(corners, from, to, stops), lies_between(from, to, point)

  claim encloses(corners, point)

  behind = stops.filter(stop => ahead_of(from, to, point, stop) <= 0)
  ahead = stops.filter(stop => ahead_of(from, to, point, stop) >= 0)
  prove (behind.has(from) and ahead.has(to)) or (behind.has(to) and ahead.has(from))
  low = behind.max_by(stop => station(from, to, stop)) else return
  high = ahead.min_by(stop => station(from, to, stop)) else return
  prove every stop in stops {
    (ahead_of(from, to, point, stop) > 0 or station(from, to, stop) <= station(from, to, low))
      and (ahead_of(from, to, point, stop) < 0
        or station(from, to, stop) >= station(from, to, high))
  }

  // If the point is a stop itself, it's the nearest on both sides.
  prove (ahead_of(from, to, point, low) == 0) == (ahead_of(from, to, point, high) == 0)
  prove is_stop(from, to, low) and is_stop(from, to, high)
  prove lies_between(from, to, midpoint(low, high))
  one_corner(from, to, low, high, point, from)
  one_corner(from, to, low, high, point, to)
  prove every corner in corners { does_not_part(from, to, corner, midpoint(low, high), point) } by {
    if corner_turn(from, to, corner) == 0 {
      if from.x != to.x or from.y != to.y { stop_or_beyond(from, to, corner) }
      one_corner(from, to, low, high, point, corner)
    }
  }

  all_edges(corners, from, to, midpoint(low, high), point)
}
