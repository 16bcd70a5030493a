// Samples right above shallow metal. The ground's voltage has a ridge there, or a trough if the
// metal is unconnected, that can be too narrow for any other sample to find.
import math { pi, tau }
import vectors { Vec3, vec2 }
import ./bonding { grid }
import ./conductor { Conductor }
import ./footing { Footing }
import ./line { Line, Position }
import ./model { Model }
import ./plan { Spot, left_of, toward }
import ./safety { Probe, stride }

// These are in metres. Metal is shallow if its centre line is no deeper than this plus its
// diameter.
const shallow = 0.25

// Deeper metal than this makes too broad a ridge for a step to aim at.
const worth_aiming_at = 1.0

// Between the feet that try a step to other metal, or a touch on it. It doesn't follow `sample`,
// since what's in reach can change in less than a stride.
const foot_spacing = 0.25

// A ridge is highest a little way in from its end. The thinner the metal, the nearer that is.
const from_ends = [0.02, 0.06, 0.15, 0.4]

// Metal of this radius or more has an edge at each side, where the voltage begins to fall.
const broad = 0.02

// How many ways a person may face, near the end of a ridge.
const headings = 8

// Centre lines that come this close nearly meet. Feet are tried this far along from there, and
// their steps veer from the metal by these many radians.
const near_miss = 0.4
const from_near_miss = [-0.24, -0.18, -0.12, -0.06, 0.0, 0.06, 0.12, 0.18, 0.24]
const veers = [0.03, 0.08, 0.2]

data Ridge { from: Spot, to: Spot, group: Size }

// The part of a conductor whose centre line is no deeper than `depth` plus its diameter.
fn part_above(conductor: Conductor, depth: F64) -> Line? {
  conductor.axis().down_to(depth + 2.0 * conductor.radius())
}

pub fn is_shallow(conductor: Conductor) -> Bool { part_above(conductor, shallow) is not none }

fn ridges_over(conductor: Conductor, group: Size, depth: F64) -> List<Ridge> {
  part = part_above(conductor, depth) else return []
  (from, to) = (part.from.xy(), part.to.xy())
  centre = Ridge { from, to, group }
  if conductor.radius() < broad { return [centre] }

  sides: List<Spot> = if (to - from).normalize() is some(along) {
    [left_of(along), -left_of(along)]
  } else {
    compass()
  }

  [centre] + sides
    .map(way => way * conductor.radius())
    .map(side => Ridge { from: from + side, to: to + side, group })
}

fn compass() -> List<Spot> {
  List.filled_by(headings, k => toward(tau * F64(k) / headings))
}

fn Ridge.length(self) -> F64 { (@to - @from).length() }

fn Ridge.line(self) -> Line { Line { from: Vec3.of(@from, 0.0), to: Vec3.of(@to, 0.0) } }

fn Ridge.near_ends(self) -> List<Spot> {
  fractions =
    from_ends.filter(distance => distance < @length()).map(distance => distance / @length())
  ends: List<Spot> = if @from == @to { [@from] } else { [@from, @to] }
  ends + fractions.flat_map(fraction => [@from.mix(@to, fraction), @to.mix(@from, fraction)])
}

// Leaves out the ends.
fn Ridge.all_along(self) -> List<Spot> {
  count = (@length() / foot_spacing).floor().to_int() else panic("a length is finite")
  List.filled_by(count, k => @from.mix(@to, F64(k + 1) / F64(count + 1)))
}

// Where a stride from the foot lands on the ridge. Over upright metal that's only a point, so the
// stride goes toward it.
fn Ridge.landings(self, foot: Spot) -> List<Spot> {
  along = (@to - @from).normalize() else {
    way = (@from - foot).normalize() else return []
    return if (@from - foot).length() <= 1.5 * stride { [foot + way * stride] } else { [] }
  }

  (ahead, aside) = (along.dot(foot - @from), along.cross(foot - @from))
  if aside.abs() > stride { return [] }

  half = (stride * stride - aside * aside).sqrt()
  distances = [ahead - half, ahead + half].filter(distance => 0.0 <= distance <= @length())
  distances.map(distance => @from + along * distance)
}

// Where shallow metal all but touches another group's, a lot of current crosses. The trough there
// is only centimetres long, and may lie right on the other's ridge. So a step from it does best if
// it goes nearly along the metal.
pub fn at_near_misses(model: Model, footing: Footing) -> List<Probe> {
  var found = List<Probe>()
  for index, conductor in model.conductors {
    part = conductor.axis().down_to(shallow) else continue
    along = (part.to - part.from).xy().normalize() else continue
    ways = veers
      .flat_map(veer => [veer, -veer, pi + veer, pi - veer])
      .map(turn => toward(along.y.atan2(along.x) + turn))
    for at, other in model.conductors {
      if model.groups[at] == model.groups[index] { continue }
      for foot in feet_at_near_misses(part, other.axis(), along) {
        found.append(ways.map(way => Probe.step(foot, foot + way * stride)))
        found.append(touches_on_others(foot, model.groups[index], footing))
      }
    }
  }

  found
}

// Metal that runs alongside has a near miss at each of its ends.
fn feet_at_near_misses(line: Line, other: Line, along: Spot) -> List<Spot> {
  var closest = List<Position>()
  for position in [other.nearest_to_line(line), other.from, other.to] {
    if line.distance(position) <= near_miss { closest.push_unique(line.nearest(position)) }
  }

  closest.flat_map(position => from_near_miss.map(distance => position.xy() + along * distance))
}

// Keeps each foot of these steps where it is, and swings the other into any trough that's in reach.
// No climb gets there, since the ground on the way is higher.
pub fn into_troughs(model: Model, steps: [Probe]) -> List<Probe> {
  var found = List<Probe>()
  for index, conductor in model.conductors {
    if model.groups[index] == grid { continue }
    for trough in ridges_over(conductor, model.groups[index], shallow) {
      for foot in steps.flat_map(step => step.feet()) {
        found.append(trough.landings(foot).map(landing => Probe.step(foot, landing)))
      }
    }
  }

  found
}

fn touches_on_others(foot: Spot, own: Size, footing: Footing) -> List<Probe> {
  footing.close_to(foot)
    .filter(((group, _)) => group != own)
    .map(((group, feet)) => Probe.touch(feet, group))
}

pub fn probes(model: Model, footing: Footing) -> List<Probe> {
  var ridges = List<Ridge>(), targets = List<Ridge>(), found = List<Probe>()
  for index, conductor in model.conductors {
    ridges.append(ridges_over(conductor, model.groups[index], shallow))
    targets.append(ridges_over(conductor, model.groups[index], worth_aiming_at))
  }

  for ridge in ridges {
    for foot in ridge.near_ends() {
      for way in compass() { found.push(:step(foot, foot + way * stride)) }
    }

    // A step to other metal, or a touch on it, spans the whole difference between the two.
    others = targets.filter(
      other => other.group != ridge.group and other.line().gap(ridge.line()) <= 1.5 * stride
    )
    for foot in ridge.near_ends() + ridge.all_along() {
      for landing in others.flat_map(other => other.landings(foot)) {
        found.push(:step(foot, landing))
      }

      found.append(touches_on_others(foot, ridge.group, footing))
    }
  }

  found
}
