// Where metal leaks from, when its skin is near a layer that conducts better than its own.
//
// Current is taken to leave from a conductor's axis. But it crowds to the side that faces the
// better layer, and where the skin reaches that layer, nearly all of it leaves there. So the axis
// is moved toward the boundary, until a long cylinder would have its true resistance. For thick
// metal that only gives an estimate, since it's then solved over its skin.
import math { pi }
import ./conductor { Conductor }
import ./layers { Layers }
import ./line { Line, Position }

// Gaps from the axis to the boundary are in crowns, which for level metal are radii. From this far,
// the move would change a resistance by less than a thousandth.
const clear = 12.0

// The move changes quickly around these gaps, so a sloping axis bends there.
const bends = [0.85, 1.05, 1.4, 3.0]

// Returns the lines that a stretch of a conductor acts as, in order. The stretch lies in one layer.
pub fn acting_lines(stretch: Line, conductor: Conductor, layers: Layers) -> List<Line> {
  // The way that leads from the boundary into the worse layer is 1 if it's down, and -1 if it's up.
  (away, crown) = (layers.reflection.sign(), conductor.crown())
  axis = conductor.axis()
  nearest = min((axis.from.z - layers.boundary) * away, (axis.to.z - layers.boundary) * away)

  // Metal that runs well into the better layer leaks there, and its skin adds little on the way.
  if crown == 0.0 or nearest.abs() >= clear * crown { return [stretch] }

  var lines: List<Line> = [stretch]
  for gap in bends {
    lines = lines.flat_map(line => {
      parts = line.split_at(layers.boundary + gap * crown * away)
      if parts.all(part => part.length() > 2.0 * conductor.radius()) { parts } else { [line] }
    })
  }

  lines.map(line => Line {
    from: moved(line.from, crown, layers),
    to: moved(line.to, crown, layers),
  })
}

fn moved(position: Position, crown: F64, layers: Layers) -> Position {
  step = crown * layers.reflection.sign()
  gap = (position.z - layers.boundary) / step
  if not (0.0 < gap < clear) { return position }

  // An axis at this gap has just that much excess, when it's seen with the blur of its radius.
  acting_gap = (2.0 * excess(gap, layers.reflection.abs())).expm1().sqrt() / 2.0
  Position { ..position, z: layers.boundary + acting_gap * step }
}

// Where a part of one of those lines really is. It's straight above or below.
pub fn as_drawn(part: Line, conductor: Conductor) -> Line {
  if conductor.crown() == 0.0 { return part }

  [from, to] = conductor.ends()
  [start, end] = [part.from.xy(), part.to.xy()].map(
    spot => (spot - from).dot(to - from) / (to - from).length_squared()
  ) else panic("it has two ends")
  conductor.axis().part(start, end)
}

// The resistance that a metre of level cylinder gains when its axis is `gap` radii from the
// boundary and not on it, in units of `pull` ρ / 2π. `pull` is the reflection that the better layer
// sends back, without its sign.
fn excess(gap: F64, pull: F64) -> F64 {
  if gap >= 1.0 { return gap.acosh() + (1.0 - pull) * crowding(gap, pull) }

  // Beside a perfect conductor, a cylinder that's partly in it acts as the lens that they share.
  // This is that lens's formula, eased so that it meets the one above where the skin just touches.
  easing = 1.0 - 4.0 * (-2.0 * crowding(1.0, pull)).exp()
  (1.0 - pull) * ((2.0 / pi * gap.asin()).log1p() - (-easing * gap * gap).log1p() / 2.0)
}

// The sum over the images that a cylinder and the boundary make of each other.
fn crowding(gap: F64, pull: F64) -> F64 {
  rate = 2.0 * gap.acosh()
  var total = 0.0, weight = 1.0, bounces = 1.0
  while weight > 1e-9 {
    growth = if rate == 0.0 {
      (bounces + 1.0) / bounces
    } else {
      (-rate * (bounces + 1.0)).expm1() / (-rate * bounces).expm1()
    }

    total += weight * growth.ln()
    weight *= pull
    bounces += 1.0
  }

  total
}
