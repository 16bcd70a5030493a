// Chooses the ground that the lattice of samples covers.
import vectors { vec2 }
import ./plan { Spot }
import ./raster { Area }

// The whole rectangle is sampled unless it has this many times the points that are needed.
const wasteful = 1.5

// One rectangle holds a whole site. But around a long wire that slants, that would be nearly all
// empty ground, so it gets bands, which have no lattice point in common.
pub type Cover = rectangle(Area) | bands(List<Area>)

pub fn Cover.areas(self) -> List<Area> {
  match self {
    :rectangle(whole) => [whole]
    :bands(all) => all
  }
}

// The ground that reaches `margin` metres past each shape. A shape is the corners of a yard, or the
// ends of a conductor.
pub fn cover(shapes: [List<Spot>], margin: F64, spacing: F64) -> Cover {
  claim if result is :rectangle(whole) and margin.is_finite() and are_finite(shapes) {
    every shape in shapes {
      every spot in shape { whole.surrounds(spot, margin) }
    }
  }

  whole = Area.around(shapes.flat_map(shape => shape), margin)
  banded = merged_bands(shapes, margin, spacing)
  needed = banded.sum(area => area.points(spacing))
  if whole.points(spacing) <= wasteful * needed { :rectangle(whole) } else { :bands(banded) }
}

pub spec fn are_finite(shapes: [List<Spot>]) -> Bool {
  every shape in shapes {
    every spot in shape { spot.x.is_finite() and spot.y.is_finite() }
  }
}

fn merged_bands(shapes: [List<Spot>], margin: F64, spacing: F64) -> List<Area> {
  var pieces = shapes.flat_map(shape => bands(shape, margin, spacing))
  pieces.sort_by(piece => (piece.low.y, piece.low.x))

  var merged = List<Area>()
  for piece in pieces {
    if edit merged.last() is some(last)
        and last.low.y == piece.low.y
        and piece.low.x <= last.high.x + spacing {
      last.high.x = max(last.high.x, piece.high.x)
    } else {
      merged.push(piece)
    }
  }

  merged
}

// The points within `margin` to the east and west of a shape, which any areas around it have.
pub fn least_points(shape: [Spot], margin: F64, spacing: F64) -> F64 {
  Area.around(shape, 0.0).extent().y * 2.0 * margin / (spacing * spacing)
}

// Each band has two rows of the lattice, which is enough to tell which way is downhill.
fn bands(shape: [Spot], margin: F64, spacing: F64) -> List<Area> {
  (around, height) = (Area.around(shape, margin), 2.0 * spacing)
  first = (around.low.y / height).floor().to_int() else panic("an area is finite")
  end = (around.high.y / height).ceil().to_int() else panic("an area is finite")
  var found = List<Area>()
  for band in first..end {
    south = F64(band) * height
    in_reach = Area {
      low: vec2(around.low.x, south - margin),
      high: vec2(around.high.x, south + height + margin),
    }

    var near = List<Spot>()
    for index, corner in shape {
      (from, to) = in_reach.clip(corner, shape[(index + 1) % shape.size]) else continue
      near.extend([from, to])
    }

    if near.is_empty() { continue }
    span = Area.around(near, margin)
    found.push(Area {
      low: vec2(span.low.x, south + 0.5 * spacing),
      high: vec2(span.high.x, south + 1.5 * spacing),
    })
  }

  found
}
