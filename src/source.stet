// A segment whose pieces each leak a current of their own, and the voltage that it raises in soil
// of 1 Ω·m, or in layers whose top one has that.
import math { pi }
import vectors { Vec3, vec3 }
import ./layers { Images, Layers }
import ./line { Line, Position }
import ./plan { Spot }
import ./segment { Segment }

// All that shows of a straight line's current from far away. These are the sums of the current
// times its distance along from the middle, to the power of 0, 1 and 2.
data LineMoments { total: F64, dipole: F64, quadrupole: F64 }

// From this many lengths away, the moments that are left out come to less than a thousandth.
const far_lengths = 3.0

// The sum of the current over its distance from a place that's `along` the line from its middle.
inline fn LineMoments.over_distance(self, along: F64, distance_squared: F64) -> F64 {
  inverse = 1.0 / distance_squared
  bend = 1.5 * along * along * inverse - 0.5
  (@total + (@dipole * along + @quadrupole * bend) * inverse) * inverse.sqrt()
}

// `along` is from the whole segment's middle to the piece's.
data Piece { segment: Segment, along: F64, moments: LineMoments }

pub type Source {
  segment: Segment,
  middle: Position,
  heading: Position,
  moments: LineMoments,
  pieces: List<Piece>,
}

// `pieces` are the segment's own, and `currents` has the amperes of each.
pub fn Source.new(segment: Segment, pieces: [Segment], currents: [F64]) -> Source {
  require pieces.size == currents.size

  var moments = LineMoments { total: 0.0, dipole: 0.0, quadrupole: 0.0 }, parts = List<Piece>()
  for k, piece in pieces {
    along = (F64(k) + 0.5) * piece.length - segment.length / 2.0
    own = LineMoments {
      total: currents[k],
      dipole: 0.0,
      quadrupole: currents[k] * piece.length * piece.length / 12.0,
    }

    moments.total += own.total
    moments.dipole += own.total * along
    moments.quadrupole += own.total * along * along + own.quadrupole
    parts.push(Piece { segment: piece, along, moments: own })
  }

  heading = (segment.axis.to - segment.axis.from) / segment.length
  Source { segment, middle: segment.axis.at(0.5), heading, moments, pieces: parts }
}

// The amperes that leave from a part of the segment.
pub fn Source.current_along(self, part: Line) -> F64 {
  (start, end) = ((part.from - @middle).dot(@heading), (part.to - @middle).dot(@heading))
  @pieces.sum(piece => {
    half = piece.segment.length / 2.0
    shared = min(end, piece.along + half) - max(start, piece.along - half)
    piece.moments.total * max(shared, 0.0) / piece.segment.length
  })
}

// The voltage at the middle of a segment that's at least two of the source's lengths away.
pub inline fn Source.far_voltage(self, target: Segment) -> F64 {
  (middle, blur) = (target.axis.at(0.5), @segment.blur_with(target))
  (direct, reflected) = (middle - @middle, vec3(middle.x, middle.y, -middle.z) - @middle)
  (
    @moments.over_distance(direct.dot(@heading), direct.length_squared() + blur)
      + @moments.over_distance(reflected.dot(@heading), reflected.length_squared() + blur)
  ) * (0.25 / pi)
}

// `far_voltage`, in layered soil.
inline fn Source.far_voltage_in(self, layers: Layers, target: Segment) -> F64 {
  images = layers.between(@segment.depth(), target.depth())
  place = target.axis.at(0.5)
  @through(images, @moments, @middle, place, @segment.blur_with(target)) * (0.25 / pi)
}

// `over_distance` for moments about `centre`, summed over the images of a place.
inline fn Source.through(
  self,
  images: Images,
  moments: LineMoments,
  centre: Position,
  place: Position,
  blur: F64,
) -> F64 {
  across = (place - centre).xy()
  (level_along, level_squared) = (across.dot(@heading.xy()), across.length_squared() + blur)
  (dip, middle_depth) = (@heading.z, centre.z)
  images.sum(place.z, depth => {
    down = depth - middle_depth
    moments.over_distance(level_along + dip * down, level_squared + down * down)
  })
}

inline fn Source.surface_voltage(self, spot: Spot) -> F64 {
  offset = Vec3.of(spot, 0.0) - @middle
  along = offset.dot(@heading)
  off_axis_squared = offset.length_squared() - along * along
  if seen_from_afar(@segment, @moments, along, off_axis_squared) is some(volts) { return volts }

  var volts = 0.0
  for piece in @pieces {
    volts += seen_from_afar(piece.segment, piece.moments, along - piece.along, off_axis_squared)
      else (piece.moments.total * piece.segment.surface_voltage(spot))
  }

  volts
}

// `surface_voltage`, in layered soil. Images may all but cancel, so each is treated just as the
// spot itself is, and their errors cancel too.
inline fn Source.surface_voltage_in(self, layers: Layers, spot: Spot) -> F64 {
  (images, place) = (layers.at_surface(@segment.depth()), Vec3.of(spot, 0.0))
  offset = place - @middle
  along = offset.dot(@heading)
  off_axis_squared = offset.length_squared() - along * along
  if is_far(@segment, offset.length_squared()) {
    blur = @segment.surface_blur(off_axis_squared)
    return @through(images, @moments, @middle, place, blur) * (0.25 / pi)
  }

  var felt = 0.0
  for piece in @pieces {
    centre = piece.segment.axis.at(0.5)
    blur = piece.segment.surface_blur(off_axis_squared)
    felt += if is_far(piece.segment, (place - centre).length_squared()) {
      @through(images, piece.moments, centre, place, blur)
    } else {
      piece.moments.total * piece.segment.felt_through(images, place, blur)
    }
  }

  felt * (0.25 / pi)
}

inline fn is_far(segment: Segment, distance_squared: F64) -> Bool {
  far = far_lengths * segment.length
  distance_squared >= far * far
}

// The voltage at a spot on the surface, or none if it's too near for the moments to give that.
inline fn seen_from_afar(
  segment: Segment,
  moments: LineMoments,
  along: F64,
  off_axis_squared: F64,
) -> F64? {
  squared = along * along + off_axis_squared
  if not is_far(segment, squared) { return none }
  moments.over_distance(along, squared + segment.surface_blur(off_axis_squared)) * (0.5 / pi)
}

// The voltage that all the sources raise at a segment that's far from each of them.
pub simd fn layered_far_voltage(sources: [Source], target: Segment, layers: Layers) -> F64 {
  var volts = 0.0
  for source in sources { volts += source.far_voltage_in(layers, target) }
  volts
}

// The voltage that all the sources raise at a spot on the surface.
pub fn surface_voltage(sources: [Source], spot: Spot, layers: Layers?) -> F64 {
  known = layers else return sources.sum(source => source.surface_voltage(spot))
  layered_surface_voltage(sources, spot, known)
}

simd fn layered_surface_voltage(sources: [Source], spot: Spot, layers: Layers) -> F64 {
  var volts = 0.0
  for source in sources { volts += source.surface_voltage_in(layers, spot) }
  volts
}
