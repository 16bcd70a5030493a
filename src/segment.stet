// Short pieces of conductor that each leak evenly into the soil, and the voltage that they
// raise. Answers are in volts for 1 A and soil of 1 Ω·m. The air carries no current, which is the
// same as endless soil that also holds each segment's reflection in the surface. In layered soil,
// it's the top layer that has 1 Ω·m, and each segment lies in just one layer.
import math { pi }
import vectors { Vec3 }
import ./acting_line { acting_lines }
import ./conductor { Conductor }
import ./layers { Images, Layers }
import ./line { Line, Position }
import ./moments { Moments }
import ./plan { Spot }

pub data Segment {
  conductor: Size,  // the index of the conductor that it was cut from
  axis: Line,       // where its current leaves from, which a better layer nearby draws aside
  length: F64,
  radius: F64,
  sag: F64,  // the least blur that it's seen with from the surface, in metres
}

// A segment splits into pieces of at most this many metres, which each have their own current.
const piece_length = 0.25

// Long segments are asked for to save time and memory, so their pieces are longer too.
const max_pieces = 8.0

// Cuts the conductor at `index` into segments of at most `longest` metres. Any stretch that runs
// inside another is left out, as where two meshes share a side, since it adds no surface.
pub fn cut(
  conductors: [Conductor],
  index: Size,
  longest: F64,
  layers: Layers? = none,
) -> List<Segment> {
  conductor = conductors[index]

  // Where two lie along each other, the thicker one leaks, or else the earlier.
  outer = conductors[..index].filter(other => other.diameter >= conductor.diameter)
    + conductors[index + 1..].filter(other => other.diameter > conductor.diameter)

  var stretches = bare_stretches(conductor, outer), segments = List<Segment>()
  if layers is some(known) {
    stretches = stretches
      .flat_map(stretch => stretch.split_at(known.boundary))
      .flat_map(stretch => acting_lines(stretch, conductor, known))
  }

  for stretch in stretches {
    // Segments end where pieces do, so that the pieces are just what a finer `longest` would cut.
    count = parts_in(stretch, conductor, longest)
    pieces = parts_in(stretch, conductor, longest_piece(longest))
    ends = List.filled_by(count + 1, k => F64(k * pieces / count) / F64(pieces))
    for k in 0..count {
      segments.push(segment_on(stretch.part(ends[k], ends[k + 1]), conductor, index))
    }
  }

  segments
}

// The pieces of a segment. The arguments are the conductor and the length that it was cut with.
pub fn Segment.split(self, conductor: Conductor, longest: F64) -> List<Segment> {
  count = parts_in(@axis, conductor, longest_piece(longest))
  List.filled_by(count, k => {
    segment_on(@axis.part(F64(k) / F64(count), F64(k + 1) / F64(count)), conductor, @conductor)
  })
}

fn longest_piece(longest: F64) -> F64 { longest / min((longest / piece_length).ceil(), max_pieces) }

// The current is taken to be on the axis, which fails for a part far shorter than it's thick.
fn parts_in(line: Line, conductor: Conductor, longest: F64) -> Int {
  parts = line.length() / max(longest, 2.0 * conductor.radius())
  (parts * (1.0 - 1e-6)).ceil().to_int() else panic("a length is finite")
}

fn segment_on(axis: Line, conductor: Conductor, index: Size) -> Segment {
  // The surface turns a buried pipe's current to its underside, so it acts as a deeper line would.
  // That fades as the pipe comes up, and is gone when half of it is out.
  sag = min(conductor.crown(), 1.5 * axis.at(0.5).z)
  Segment { conductor: index, axis, length: axis.length(), radius: conductor.radius(), sag }
}

fn bare_stretches(conductor: Conductor, outer: [Conductor]) -> List<Line> {
  axis = conductor.axis()
  var covered = outer.filter_map(other => shared_stretch(conductor, other))
  if covered.is_empty() { return [axis] }

  covered.sort_by(((start, _)) => start)
  covered.push((1.0, 1.0))
  var stretches = List<Line>(), reached = 0.0
  for (start, end) in covered {
    if (start - reached) * axis.length() > 2.0 * conductor.radius() {
      stretches.push(axis.part(reached, start))
    }

    reached = max(reached, end)
  }

  stretches
}

// Returns whether a conductor takes over some of the leakage of one that was drawn before it.
pub fn hides(later: Conductor, earlier: Conductor) -> Bool {
  later.diameter > earlier.diameter and shared_stretch(earlier, later) is not none
}

// The fractions of a conductor between which its axis lies along another's, inside its metal.
pub fn shared_stretch(conductor: Conductor, other: Conductor) -> (F64, F64)? {
  axis = conductor.axis()
  a = axis.nearest_fraction(other.from.position())
  b = axis.nearest_fraction(other.to.position())
  is_long = (a - b).abs() * axis.length() > other.radius()
  is_inside = [a, b].all(end => other.axis().distance(axis.at(end)) <= other.radius())
  if is_long and is_inside { (min(a, b), max(a, b)) } else { none }
}

// The mean of 1 / distance along a line. `blur` is added to each squared distance, and stands for
// the gap between a conductor's axis and its skin.
inline fn mean_inverse_distance(line: Line, length: F64, position: Position, blur: F64) -> F64 {
  inverse = over_both_ends(line, position, blur)
  ratio = length * inverse
  if ratio > far_ratio { 2.0 * ratio.atanh() / length } else { by_series(length, inverse) }
}

// 1 over the sum of the distances to a line's two ends.
inline fn over_both_ends(line: Line, position: Position, blur: F64) -> F64 {
  to_start = ((position - line.from).length_squared() + blur).sqrt()
  to_end = ((position - line.to).length_squared() + blur).sqrt()
  1.0 / (to_start + to_end)
}

// Most points are far away, where the series for atanh is quicker and good to 9 digits.
const far_ratio = 0.1

inline fn by_series(length: F64, inverse: F64) -> F64 {
  ratio = length * inverse
  square = ratio * ratio
  2.0 * inverse * (1.0 + square * (1.0 / 3.0 + square * (1.0 / 5.0 + square * (1.0 / 7.0))))
}

// `mean_inverse_distance`, summed over the position's images.
pub simd fn Segment.felt_through(self, images: Images, position: Position, blur: F64) -> F64 {
  (axis, length, spot) = (@axis, @length, position.xy())
  if length * over_both_ends(axis, position, blur) > far_ratio {
    // In vectors, this is far quicker than atanh.
    images.sum(position.z, depth => {
      ratio = length * over_both_ends(axis, Vec3.of(spot, depth), blur)
      ((1.0 + ratio) / (1.0 - ratio)).ln()
    }) / length
  } else {
    images.sum(
      position.z,
      depth => by_series(length, over_both_ends(axis, Vec3.of(spot, depth), blur)),
    )
  }
}

// That of its middle, which says which layer it's in.
pub inline fn Segment.depth(self) -> F64 { (@axis.from.z + @axis.to.z) / 2.0 }

// On the surface, the reflection adds as much as the segment does.
pub inline fn Segment.surface_voltage(self, spot: Spot) -> F64 {
  position = Vec3.of(spot, 0.0)
  swept = (position - @axis.from).cross(@axis.to - @axis.from)
  off_axis_squared = swept.length_squared() / (@length * @length)
  mean_inverse_distance(@axis, @length, position, @surface_blur(off_axis_squared)) * (0.5 / pi)
}

// Outside its skin, round metal acts as its axis does. No spot is nearer to the axis than that.
pub inline fn Segment.surface_blur(self, off_axis_squared: F64) -> F64 {
  max(@radius * @radius - off_axis_squared, @sag * @sag)
}

// The voltage that it raises at a position that's outside it.
pub fn Segment.voltage(self, position: Position, layers: Layers?) -> F64 {
  blur = @radius * @radius / 2.0
  felt = if layers is some(known) {
    @felt_through(known.between(@depth(), position.z), position, blur)
  } else {
    mean_inverse_distance(@axis, @length, position, blur)
      + mean_inverse_distance(@axis.mirrored(), @length, position, blur)
  }

  felt / (4.0 * pi)
}

// For 1 A, about its middle.
pub fn Segment.moments(self) -> Moments {
  var found = Moments { centre: @axis.at(0.5) }
  for point in @axis.gauss_points() { found.add_point(point, 0.5) }
  found
}

// With this blur the matrix is positive definite, whatever the mix of radii.
pub inline fn Segment.blur_with(self, other: Segment) -> F64 {
  (@radius * @radius + other.radius * other.radius) / 2.0
}

// The mean voltage that either segment raises along the other.
pub fn Segment.mutual_resistance(self, other: Segment, layers: Layers? = none) -> F64 {
  blur = @blur_with(other)

  // Images may all but cancel, so they're taken at the same points, and their errors cancel too.
  if layers is some(known) {
    images = known.between(other.depth(), @depth())
    (sharp, smooth) = (images.sharp(), images.smooth())

    // Most images keep their distance, so parts much shorter than that would gain nothing.
    coarse = max(blur, (known.boundary / clear_lengths).powi(2))
    felt = other.mean_along(@axis, @length, blur, at => other.felt_through(sharp, at, blur))
      + other.mean_along(@axis, @length, coarse, at => other.felt_through(smooth, at, blur))
    return felt / (4.0 * pi)
  }

  direct = other.uniform_mean_along(@axis, @length, blur)
  reflected = other.uniform_mean_along(@axis.mirrored(), @length, blur)
  (direct + reflected) / (4.0 * pi)
}

inline fn Segment.uniform_mean_along(self, line: Line, length: F64, blur: F64) -> F64 {
  @mean_along(line, length, blur, at => mean_inverse_distance(@axis, @length, at, blur))
}

// The field is smooth along a line that's this many of its lengths from the source.
const clear_lengths = 3.0

// Averages over a line, which is halved until the field is smooth along each part, or until the
// square of a part's length is below `blur`.
fn Segment.mean_along(self, line: Line, length: F64, blur: F64, felt: fn(Position) -> F64) -> F64 {
  middle = line.at(0.5)
  clear = clear_lengths * length
  is_near = (middle - @axis.from).length_squared() < (clear + @length) * (clear + @length)

  // Half of a thick piece is often just as long as its radius, and rounding mustn't decide then.
  if is_near and length * length > 0.999 * blur and @axis.distance(middle) < clear {
    first = @mean_along(Line { from: line.from, to: middle }, length / 2.0, blur, felt)
    second = @mean_along(Line { from: middle, to: line.to }, length / 2.0, blur, felt)
    return (first + second) / 2.0
  }

  line.mean(felt)
}
