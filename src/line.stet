// Straight lines in the soil, in metres. z is the depth below the surface.
import vectors { Vec3, vec3 }

pub type Position = Vec3<F64>

pub data Line { from: Position, to: Position }

pub fn Line.length(self) -> F64 { (@to - @from).length() }

// The fraction is 0 at one end and 1 at the other.
pub fn Line.at(self, fraction: F64) -> Position { @from + (@to - @from) * fraction }

pub fn Line.part(self, start: F64, end: F64) -> Line { Line { from: @at(start), to: @at(end) } }

// Gauss's two points, where the mean of a cubic is its mean along the whole line.
pub inline fn Line.gauss_points(self) -> [Position; 2] {
  [@at(0.21132486540518713), @at(0.7886751345948129)]
}

// The mean along the line of something that changes smoothly.
pub inline fn Line.mean(self, value_at: fn(Position) -> F64) -> F64 {
  [low, high] = @gauss_points()
  (value_at(low) + value_at(high)) / 2.0
}

// The same line, from its shallower end.
pub fn Line.downward(self) -> Line {
  if @from.z <= @to.z { self } else { Line { from: @to, to: @from } }
}

// The part of the line that's no deeper than this, from its shallower end.
pub fn Line.down_to(self, depth: F64) -> Line? {
  line = @downward()
  if line.from.z > depth { return none }
  if line.to.z <= depth { return line }
  line.part(0.0, (depth - line.from.z) / (line.to.z - line.from.z))
}

// The line in two parts if it crosses this depth, and otherwise whole. An end that's only past it
// by a rounding error doesn't count.
pub fn Line.split_at(self, depth: F64) -> List<Line> {
  if not (min(@from.z, @to.z) + 1e-9 < depth < max(@from.z, @to.z) - 1e-9) { return [self] }

  crossing = Vec3.of(@at((depth - @from.z) / (@to.z - @from.z)).xy(), depth)
  [Line { from: @from, to: crossing }, Line { from: crossing, to: @to }]
}

// The line's reflection in the surface.
pub fn Line.mirrored(self) -> Line {
  Line { from: vec3(@from.x, @from.y, -@from.z), to: vec3(@to.x, @to.y, -@to.z) }
}

// The fraction of the way along the line that's nearest to the position.
pub fn Line.nearest_fraction(self, position: Position) -> F64 {
  along = @to - @from
  if along.length_squared() == 0.0 { return 0.0 }
  ((position - @from).dot(along) / along.length_squared()).clamp(0.0, 1.0)
}

pub fn Line.nearest(self, position: Position) -> Position { @at(@nearest_fraction(position)) }

pub fn Line.distance(self, position: Position) -> F64 { (position - @nearest(position)).length() }

// The position on this line that's nearest to another. That's at an end of one of them, or else
// where they pass.
pub fn Line.nearest_to_line(self, other: Line) -> Position {
  normal = (@to - @from).cross(other.to - other.from)
  passing = if normal.length_squared() == 0.0 {
    0.0
  } else {
    (other.from - @from).cross(other.to - other.from).dot(normal) / normal.length_squared()
  }

  tried = [@from, @to, @nearest(other.from), @nearest(other.to), @at(passing.clamp(0.0, 1.0))]
  tried.min_by(position => other.distance(position)) else panic("it has 5")
}

// The shortest distance between two lines.
pub fn Line.gap(self, other: Line) -> F64 { other.distance(@nearest_to_line(other)) }
