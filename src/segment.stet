// Short pieces of conductor that each leak evenly into uniform soil, and the voltage that they
// raise. Answers are in volts for 1 A and soil of 1 Ω·m. The air carries no current, which is the
// same as endless soil that also holds each segment's reflection in the surface.
import math { pi }
import vectors { Vec3 }
import ./conductor { Conductor }
import ./line { Line, Position }
import ./plan { Spot }

pub data Segment {
  conductor: Size,  // the index of the conductor that it was cut from
  axis: Line,
  length: F64,
  radius: F64,
  sag: F64,  // the least blur that it's seen with from the surface, in metres
}

// Cuts the conductor at `index` into segments of at most `longest` metres. Any stretch that runs
// inside another is left out, as where two meshes share a side, since it adds no surface.
pub fn cut(conductors: [Conductor], index: Size, longest: F64) -> List<Segment> {
  conductor = conductors[index]
  radius = conductor.radius()

  // Where two lie along each other, the thicker one leaks, or else the earlier.
  outer = conductors[..index].filter(other => other.diameter >= conductor.diameter)
    + conductors[index + 1..].filter(other => other.diameter > conductor.diameter)

  var segments = List<Segment>()
  for stretch in bare_stretches(conductor, outer) {
    // The current is taken to be on the axis, which fails for a segment far shorter than it's
    // thick.
    pieces = stretch.length() / max(longest, 2.0 * radius)
    count = (pieces * (1.0 - 1e-6)).ceil().to_int() else panic("a length is finite")
    for k in 0..count {
      axis = stretch.part(F64(k) / F64(count), F64(k + 1) / F64(count))

      // The surface turns a buried pipe's current to its underside, so it acts as a deeper line
      // would. That fades as the pipe comes up, and is gone when half of it is out.
      sag = min(conductor.crown(), 1.5 * axis.at(0.5).z)
      segments.push(Segment { conductor: index, axis, length: axis.length(), radius, sag })
    }
  }

  segments
}

fn bare_stretches(conductor: Conductor, outer: [Conductor]) -> List<Line> {
  axis = conductor.axis()
  var covered = outer.filter_map(other => shared_stretch(conductor, other))
  if covered.is_empty() { return [axis] }

  covered.sort_by(((start, _)) => start)
  covered.push((1.0, 1.0))
  var stretches = List<Line>(), reached = 0.0
  for (start, end) in covered {
    if (start - reached) * axis.length() > 2.0 * conductor.radius() {
      stretches.push(axis.part(reached, start))
    }

    reached = max(reached, end)
  }

  stretches
}

// Returns whether a conductor takes over some of the leakage of one that was drawn before it.
pub fn hides(later: Conductor, earlier: Conductor) -> Bool {
  later.diameter > earlier.diameter and shared_stretch(earlier, later) is not none
}

// The fractions of a conductor between which its axis lies along another's, inside its metal.
pub fn shared_stretch(conductor: Conductor, other: Conductor) -> (F64, F64)? {
  axis = conductor.axis()
  a = axis.nearest_fraction(other.from.position())
  b = axis.nearest_fraction(other.to.position())
  is_long = (a - b).abs() * axis.length() > other.radius()
  is_inside = [a, b].all(end => other.axis().distance(axis.at(end)) <= other.radius())
  if is_long and is_inside { (min(a, b), max(a, b)) } else { none }
}

// The mean of 1 / distance along a line. `blur` is added to each squared distance, and stands for
// the gap between a conductor's axis and its skin.
inline fn mean_inverse_distance(line: Line, length: F64, position: Position, blur: F64) -> F64 {
  to_start = ((position - line.from).length_squared() + blur).sqrt()
  to_end = ((position - line.to).length_squared() + blur).sqrt()
  inverse = 1.0 / (to_start + to_end)
  ratio = length * inverse
  if ratio > 0.1 { return 2.0 * ratio.atanh() / length }

  // Most points are far away, where the series for atanh is quicker and good to 9 digits.
  square = ratio * ratio
  2.0 * inverse * (1.0 + square * (1.0 / 3.0 + square * (1.0 / 5.0 + square * (1.0 / 7.0))))
}

// On the surface, the reflection adds as much as the segment does.
pub inline fn Segment.surface_voltage(self, spot: Spot) -> F64 {
  position = Vec3.of(spot, 0.0)
  swept = (position - @axis.from).cross(@axis.to - @axis.from)
  off_axis_squared = swept.length_squared() / (@length * @length)

  // Outside its skin, round metal acts as its axis does. No spot is nearer to the axis than that.
  blur = max(@radius * @radius - off_axis_squared, @sag * @sag)
  mean_inverse_distance(@axis, @length, position, blur) * (0.5 / pi)
}

// The mean voltage that either segment raises along the other.
pub fn Segment.mutual_resistance(self, other: Segment) -> F64 {
  // With this blur the matrix is positive definite, whatever the mix of radii.
  blur = (@radius * @radius + other.radius * other.radius) / 2.0
  direct = other.mean_along(@axis, @length, blur)
  reflected = other.mean_along(@axis.mirrored(), @length, blur)
  (direct + reflected) / (4.0 * pi)
}

// Gauss's two points, as fractions of a line.
const gauss_low = 0.21132486540518713
const gauss_high = 0.7886751345948129

// Averages over a line, which is halved until the field is smooth along each part.
fn Segment.mean_along(self, line: Line, length: F64, blur: F64) -> F64 {
  middle = line.at(0.5)
  clear = 3.0 * length
  is_near = (middle - @axis.from).length_squared() < (clear + @length) * (clear + @length)
  if is_near and length * length > blur and @axis.distance(middle) < clear {
    first = @mean_along(Line { from: line.from, to: middle }, length / 2.0, blur)
    second = @mean_along(Line { from: middle, to: line.to }, length / 2.0, blur)
    return (first + second) / 2.0
  }

  low = mean_inverse_distance(@axis, @length, line.at(gauss_low), blur)
  high = mean_inverse_distance(@axis, @length, line.at(gauss_high), blur)
  (low + high) / 2.0
}
