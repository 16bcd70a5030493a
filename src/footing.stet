// Where a person can stand and touch each group of metal.
import vectors { Vec3 }
import ./bonding { grid }
import ./conductor { Conductor }
import ./line { Line }
import ./model { Model }
import ./plan { Outline, Point, Spot, metres }
import ./safety { reach }

// The part of a conductor that shows above the ground.
pub fn exposed_part(conductor: Conductor) -> Line? {
  // All of a rail that lies along the surface shows.
  claim if conductor.from.depth == conductor.to.depth
      and metres(conductor.from.depth) <= conductor.radius() {
    identical(result, conductor.axis().downward())
  }

  conductor.axis().down_to(conductor.crown())
}

pub fn is_in(yards: [Outline], spot: Spot) -> Bool {
  Point.nearest_to(spot) is some(point) and yards.any(yard => yard.covers(point, point))
}

// The ground that's within `width` metres of a line, from where a group's metal is in reach.
data Strip { line: Line, width: F64, group: Size }

fn Strip.new(from: Spot, to: Spot, width: F64, group: Size) -> Strip {
  Strip { line: Line { from: Vec3.of(from, 0.0), to: Vec3.of(to, 0.0) }, width, group }
}

fn Strip.nearest(self, spot: Spot) -> Spot {
  middle = @line.nearest(Vec3.of(spot, 0.0)).xy()
  distance = (spot - middle).length()
  if distance <= @width { spot } else { middle.mix(spot, @width / distance) }
}

pub type Footing { yards: List<Outline>, strips: List<Strip> }

pub fn Footing.new(model: Model, yards: [Outline]) -> Footing {
  var strips = List<Strip>()
  for yard in yards {
    for index, corner in yard.corners {
      next = yard.corners[(index + 1) % yard.corners.size]
      strips.push(Strip(corner.spot(), next.spot(), reach, grid))
    }
  }

  for index, conductor in model.conductors {
    part = exposed_part(conductor) else continue
    width = conductor.radius() + reach
    strips.push(Strip(part.from.xy(), part.to.xy(), width, model.groups[index]))
  }

  Footing { yards, strips }
}

// The nearest spot from which the group can be touched, if there's any.
pub fn Footing.nearest(self, spot: Spot, group: Size) -> Spot? {
  if group == grid and is_in(@yards, spot) { return spot }
  found = @strips.filter(strip => strip.group == group).map(strip => strip.nearest(spot))
  found.min_by(each => (each - spot).length())
}

// In metres.
const just_beside = 0.25

// The groups that can be touched from the spot or from just beside it, each with where to stand.
pub fn Footing.close_to(self, spot: Spot) -> List<(Size, Spot)> {
  var groups: List<Size> = if is_in(@yards, spot) { [grid] } else { [] }
  for strip in @strips {
    if (strip.nearest(spot) - spot).length() <= just_beside { groups.push_unique(strip.group) }
  }

  groups.filter_map(group => (group, try @nearest(spot, group)))
}
