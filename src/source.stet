// A segment whose pieces each leak a current of their own, and the voltage that it raises in soil
// of 1 Ω·m.
import math { pi }
import vectors { Vec3, vec3 }
import ./line { Position }
import ./plan { Spot }
import ./segment { Segment }

// All that shows of a segment's current from far away. The last three are the sums of the current
// times its distance along from the middle, to the power of 0, 1 and 2.
data Moments { middle: Position, heading: Position, total: F64, dipole: F64, quadrupole: F64 }

// From this many lengths away, the moments that are left out come to less than a thousandth.
const far_lengths = 3.0

fn Moments.even(segment: Segment, amperes: F64) -> Moments {
  Moments {
    middle: segment.axis.at(0.5),
    heading: (segment.axis.to - segment.axis.from) / segment.length,
    total: amperes,
    dipole: 0.0,
    quadrupole: amperes * segment.length * segment.length / 12.0,
  }
}

// The sum of the current over its distance from a position. `blur` is added to the squared
// distance.
inline fn Moments.over_distance(self, position: Position, blur: F64) -> F64 {
  offset = position - @middle
  along = offset.dot(@heading)
  inverse = 1.0 / (offset.length_squared() + blur)
  bend = 1.5 * along * along * inverse - 0.5
  (@total + (@dipole * along + @quadrupole * bend) * inverse) * inverse.sqrt()
}

// Returns none if the spot is too near the segment for the moments to stand for it.
inline fn Moments.surface_voltage(self, segment: Segment, spot: Spot) -> F64? {
  position = Vec3.of(spot, 0.0)
  offset = position - @middle
  (far, along) = (far_lengths * segment.length, offset.dot(@heading))
  if offset.length_squared() < far * far { return none }

  @over_distance(position, segment.surface_blur(offset.length_squared() - along * along))
    * (0.5 / pi)
}

data Piece { segment: Segment, moments: Moments }

pub type Source { segment: Segment, moments: Moments, pieces: List<Piece> }

// `pieces` are the segment's own, and `currents` has the amperes of each.
pub fn Source.new(segment: Segment, pieces: [Segment], currents: [F64]) -> Source {
  require pieces.size == currents.size

  var moments = Moments.even(segment, 0.0), parts = List<Piece>()
  for k, piece in pieces {
    part = Moments.even(piece, currents[k])
    along = (F64(k) + 0.5) * piece.length - segment.length / 2.0
    moments.total += part.total
    moments.dipole += part.total * along
    moments.quadrupole += part.total * along * along + part.quadrupole
    parts.push(Piece { segment: piece, moments: part })
  }

  Source { segment, moments, pieces: parts }
}

// The voltage at the middle of a segment that's at least two of the source's lengths away.
pub inline fn Source.far_voltage(self, target: Segment) -> F64 {
  (middle, blur) = (target.axis.at(0.5), @segment.blur_with(target))
  direct = @moments.over_distance(middle, blur)
  reflected = @moments.over_distance(vec3(middle.x, middle.y, -middle.z), blur)
  (direct + reflected) * (0.25 / pi)
}

pub inline fn Source.surface_voltage(self, spot: Spot) -> F64 {
  @moments.surface_voltage(@segment, spot) else @piece_by_piece(spot)
}

fn Source.piece_by_piece(self, spot: Spot) -> F64 {
  var volts = 0.0
  for piece in @pieces {
    volts += piece.moments.surface_voltage(piece.segment, spot)
      else (piece.moments.total * piece.segment.surface_voltage(spot))
  }

  volts
}
