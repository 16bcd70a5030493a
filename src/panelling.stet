// Covers thick metal with panels. They're small where its current changes quickly: at its rims,
// near other metal and near the boundary between layers.
import math { tau }
import vectors { vec3 }
import ./conductor { Conductor }
import ./cylinder { Cylinder }
import ./layers { Layers }
import ./line { Line, Position }
import ./panel { Panel }

// Metal up to this many millimetres thick is taken to leak from its centre line.
const thin = 50.0

pub fn is_thick(conductor: Conductor) -> Bool { conductor.diameter > thin }

// What the current changes quickly beside.
type Feature = rim(centre: Position) | boundary(Layers) | metal(Cylinder, is_joined: Bool)

// A flat end, or a stretch of the side. Its radius goes evenly from `inner` to `outer` along
// `axis`.
data Face { axis: Line, inner: F64, outer: F64 }

// A part of a face, between two fractions of the way along it and two angles round it.
data Tile { start: F64, end: F64, left: F64, right: F64 }

// `up` and `aside` are directions across the metal.
data Body { radius: F64, heading: Position, up: Position, aside: Position, features: List<Feature> }

// The panels around a part of the conductor's centre line, and on either end that this includes.
// `site` is all the metal that leaks.
pub fn panels(conductor: Conductor, part: Line, site: [Conductor], layers: Layers?) -> List<Panel> {
  (axis, radius) = (conductor.axis(), conductor.radius())
  var features: List<Feature> = [:rim(axis.from), :rim(axis.to)]
  if layers is some(known) { features.push(:boundary(known)) }
  for other in site {
    reach = 4.0 * (part.length() + radius) + other.radius()
    if other != conductor and other.axis().distance(part.at(0.5)) < reach {
      features.push(:metal(other.shape(), conductor.touches(other)))
    }
  }

  heading = (axis.to - axis.from) / axis.length()
  aside = heading.cross(vec3(0.0, 0.0, 1.0)).normalize() else vec3(1.0, 0.0, 0.0)
  body = Body { radius, heading, up: heading.cross(aside), aside, features }

  var faces: List<Face> = [Face { axis: part, inner: radius, outer: radius }]
  for end in [axis.from, axis.to] {
    if part.distance(end) < 1e-4 {
      faces.push(Face { axis: Line { from: end, to: end }, inner: 0.0, outer: radius })
    }
  }

  // A multiple of 4, so that the panels are alike on either side, and above and below.
  sides = 4 * (max(5.0 * radius.sqrt(), 2.0).ceil().to_int() else panic("a radius is finite"))
  var found = List<Panel>()
  for face in faces {
    for k in 0..sides {
      whole = Tile {
        start: 0.0,
        end: 1.0,
        left: tau * F64(k) / F64(sides),
        right: tau * F64(k + 1) / F64(sides),
      }

      for tile in body.tiles(face, whole) {
        found.append(in_soil(body.corners(face, tile), layers))
      }
    }
  }

  found
}

fn Body.at(self, face: Face, fraction: F64, angle: F64, scale: F64 = 1.0) -> Position {
  radius = face.inner + (face.outer - face.inner) * fraction
  face.axis.at(fraction) + (@up * angle.cos() + @aside * angle.sin()) * (radius * scale)
}

// The corners stand a little proud, so that the flat panel is as far out as the round skin on
// average.
fn Body.corners(self, face: Face, tile: Tile) -> List<Position> {
  scale = 1.0 / (1.0 - (tile.right - tile.left).powi(2) / 12.0)
  [
    (tile.start, tile.left),
    (tile.end, tile.left),
    (tile.end, tile.right),
    (tile.start, tile.right),
  ].map(((fraction, angle)) => @at(face, fraction, angle, scale))
}

// Halves a tile, one way or the other, until the current is even enough on each part.
fn Body.tiles(self, face: Face, tile: Tile) -> List<Tile> {
  (fraction, angle) = ((tile.start + tile.end) / 2.0, (tile.left + tile.right) / 2.0)
  middle = @at(face, fraction, angle)
  along = @unevenness(@at(face, tile.start, angle), middle, @at(face, tile.end, angle))
  around = @unevenness(@at(face, fraction, tile.left), middle, @at(face, fraction, tile.right))

  // A tile is often just as long as is allowed, and rounding mustn't decide then.
  if max(along, around) <= 1.001 { return [tile] }

  if along >= around {
    @tiles(face, Tile { ..tile, end: fraction }) + @tiles(face, Tile { ..tile, start: fraction })
  } else {
    @tiles(face, Tile { ..tile, right: angle }) + @tiles(face, Tile { ..tile, left: angle })
  }
}

// The most that the distance to any feature changes across three positions, as a share of the
// change that's allowed.
fn Body.unevenness(self, start: Position, middle: Position, end: Position) -> F64 {
  var most = 0.0
  for feature in @features {
    (a, b, c) = (@distance(feature, start), @distance(feature, middle), @distance(feature, end))
    (nearest, farthest) = (min(min(a, b), c), max(max(a, b), c))
    gap = max(max(nearest, -farthest), 0.0)
    most = max(most, (farthest - nearest) / @allowed(feature, gap, max(middle.z, 0.0)))

    // Where a round side grazes the boundary, a flat panel mustn't cut much into the thin gap.
    if feature is :boundary(layers) {
      bulge = (b - (a + c) / 2.0).abs()
      most = max(most, 8.0 * bulge * layers.reflection.abs() / (gap + @radius / 100.0))
    }
  }

  most
}

// How much the distance to a feature may change across a tile that's `gap` from it. So tiles about
// double in size, going away from it. These were chosen against much finer panels.
fn Body.allowed(self, feature: Feature, gap: F64, depth: F64) -> F64 {
  match feature {
    :rim(_) => {
      // A foot may stand right on a rim that's at the surface, but a deep one hardly shows.
      shallow = 0.01 + @radius / 80.0 + depth / 2.0
      gap + min(shallow, max(@radius / 4.0, 0.04) + depth / 20.0)
    }
    :boundary(layers) => (gap + @radius / 10.0) / layers.reflection.abs()

    // Little current leaves a joint, but a lot crosses a narrow gap.
    :metal(_, is_joined) => (gap + if is_joined { max(@radius / 2.0, 0.1) } else { 0.04 }) / 2.0
  }
}

// It's negative below the boundary, and 0 inside other metal.
fn Body.distance(self, feature: Feature, position: Position) -> F64 {
  match feature {
    :rim(centre) => {
      along = (position - centre).dot(@heading)
      along.hypot(@radius - (position - centre - @heading * along).length())
    }
    :boundary(layers) => layers.boundary - position.z
    :metal(other, _) => other.distance(position)
  }
}

// Leaves out what's above the ground, and cuts what crosses the boundary.
fn in_soil(corners: [Position], layers: Layers?) -> List<Panel> {
  if corners.all(corner => corner.z <= 1e-9) { return [] }

  buried = clipped(corners, 0.0, 1.0)
  known = layers else return quartered(buried)
  if buried.all(corner => corner.z >= known.boundary - 1e-9) { return quartered(buried) }
  quartered(clipped(buried, known.boundary, -1.0)) + quartered(clipped(buried, known.boundary, 1.0))
}

// The part of a convex shape that's below a depth if `way` is 1, or above it if that's -1.
fn clipped(corners: [Position], depth: F64, way: F64) -> List<Position> {
  var kept = List<Position>()
  for index, corner in corners {
    next = corners[(index + 1) % corners.size]
    (here, there) = ((corner.z - depth) * way, (next.z - depth) * way)
    if here >= 0.0 { kept.push(corner) }
    if here * there < 0.0 { kept.push(corner.mix(next, here / (here - there))) }
  }

  kept
}

// A convex shape, as panels of up to four corners.
fn quartered(corners: [Position]) -> List<Panel> {
  var found = List<Panel>()
  for k in 1..corners.size - 1 by 2 {
    last = corners[min(k + 2, corners.size - 1)]
    if Panel.of([corners[0], corners[k], corners[k + 1], last]) is some(panel) { found.push(panel) }
  }

  found
}
