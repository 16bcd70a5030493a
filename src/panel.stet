// A flat patch of thick metal's skin that leaks evenly, and the voltage that it raises. Answers are
// in volts for 1 A, in soil of 1 Ω·m or in layers whose top one has that. It lies in one layer.
import math { pi }
import ./layers { Images, Layers }
import ./line { Position }
import ./moments { Moments, far_radii }

// `along` and `outward` are directions in the panel's plane.
data Edge { from: Position, along: Position, outward: Position, length: F64 }

pub type Panel {
  pub readonly moments: Moments,  // about its middle
  pub readonly radius: F64,       // from there to its farthest corner
  pub readonly area: F64,
  normal: Position,
  edges: [Edge; 4],
}

// In square metres. Less than this is a sliver that rounding has left.
const least_area = 1e-9

// The corners go round a convex shape. For a triangle, two that are side by side are the same.
pub fn Panel.of(corners: [Position; 4]) -> Panel? {
  [a, b, c, d] = corners
  (first, second) = ((b - a).cross(c - a), (c - a).cross(d - a))
  area = (first + second).length() / 2.0
  if area < least_area { return none }

  share = first.length() / (first.length() + second.length())
  centre = a + (c - a + (b - a) * share + (d - a) * (1.0 - share)) / 3.0

  // The middles of a triangle's sides have just the triangle's moments.
  var moments = Moments { centre }
  for (far, part) in [(b, share), (d, 1.0 - share)] {
    for middle in [a.mix(c, 0.5), a.mix(far, 0.5), c.mix(far, 0.5)] {
      moments.add_point(middle, part / 3.0)
    }
  }

  normal = (first + second) / (2.0 * area)
  radius = max(
    max((a - centre).length(), (b - centre).length()),
    max((c - centre).length(), (d - centre).length()),
  )
  edges = [edge(a, b, normal), edge(b, c, normal), edge(c, d, normal), edge(d, a, normal)]
  Panel { moments, radius, area, normal, edges }
}

fn edge(from: Position, to: Position, normal: Position) -> Edge {
  along = (to - from).normalize_or_zero()
  Edge { from, along, outward: along.cross(normal), length: (to - from).length() }
}

pub inline fn Panel.centre(self) -> Position { @moments.centre }

pub fn Panel.corners(self) -> List<Position> { @edges.map(edge => edge.from) }

const tiny = 1e-30

// The exact integral of 1 / distance over the triangle between the edge and the foot of a position
// on the panel's plane. It's negative if that foot is outside the edge.
inline fn Edge.integral(self, normal: Position, position: Position) -> F64 {
  offset = @from - position
  (start, inset, height) = (offset.dot(@along), offset.dot(@outward), offset.dot(normal).abs())
  (end, aside) = (start + @length, inset * inset + height * height)
  (to_start, to_end) = ((start * start + aside).sqrt(), (end * end + aside).sqrt())
  both = to_start + to_end
  spread = to_start * to_end + start * end + aside + height * both

  // On the edge itself, each term would be 0 times something that has no value.
  inset * ((both + @length + tiny) / max(both - @length, tiny)).ln()
    - 2.0 * height * (inset * @length / max(spread, tiny)).atan()
}

simd fn Panel.mean_inverse_distance(self, position: Position) -> F64 {
  var terms = [0.0; 4]
  for k in 0..4 { terms[k] = @edges[k].integral(@normal, position) }
  (terms[0] + terms[1] + terms[2] + terms[3]) / @area
}

simd fn Panel.felt_through(self, images: Images, position: Position) -> F64 {
  var total = 0.0
  for edge in @edges {
    total += images.sum(position.z, depth => edge.integral(@normal, Position {
      ..position,
      z: depth,
    }))
  }

  total / @area
}

inline fn Panel.is_near(self, position: Position) -> Bool {
  far = far_radii * @radius
  (position - @centre()).length_squared() < far * far
}

inline fn Panel.felt_at(self, position: Position) -> F64 {
  if @is_near(position) {
    @mean_inverse_distance(position)
  } else {
    @moments.over_distance(position)
  }
}

pub inline fn Panel.voltage(self, position: Position, layers: Layers?) -> F64 {
  known = layers else {
    direct = @felt_at(position)
    reflected = if position.z == 0.0 {
      direct
    } else {
      @felt_at(Position { ..position, z: -position.z })
    }

    return (direct + reflected) * (0.25 / pi)
  }

  images = known.seen_at(@centre().z, position.z)
  if not @is_near(position) { return @moments.felt_through(images, position) * (0.25 / pi) }

  (near, far) = images.split(position.z, depth => @is_near(Position { ..position, z: depth }))
  (@felt_through(near, position) + @moments.felt_through(far, position)) * (0.25 / pi)
}
