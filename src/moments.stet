// All that shows of some current from far away, however it's spread about.
import math
import vectors { vec3 }
import ./layers { Images, Layers }
import ./line { Position }

// The sums of the current times its offset from `centre`, to the power of 0, 1 and 2. `squares` is
// for xx, yy and zz, and `products` for yz, zx and xy.
pub data Moments {
  centre: Position,
  total: F64 = 0.0,
  dipole: Position = vec3(0.0, 0.0, 0.0),
  squares: Position = vec3(0.0, 0.0, 0.0),
  products: Position = vec3(0.0, 0.0, 0.0),
}

// From this many times as far away as the current reaches, the moments that are left out come to
// about a thousandth.
pub const far_radii = 4.0

pub fn Moments.add_point(edit self, position: Position, amperes: F64) {
  offset = position - @centre
  @total += amperes
  @dipole += offset * amperes
  @squares += offset.times(offset) * amperes
  @products += vec3(offset.y * offset.z, offset.z * offset.x, offset.x * offset.y) * amperes
}

// `unit` is for 1 A, about its own middle.
pub fn Moments.add(edit self, unit: Moments, amperes: F64) {
  @add_point(unit.centre, amperes)
  @squares += unit.squares * amperes
  @products += unit.products * amperes
}

// The sum of the current over its distance from a position.
pub inline fn Moments.over_distance(self, position: Position) -> F64 {
  (x, y, z) = (position.x - @centre.x, position.y - @centre.y, position.z - @centre.z)
  inverse = 1.0 / (x * x + y * y + z * z)
  first =
    @dipole.x * x + @dipole.y * y + @dipole.z * z - 0.5 * (@squares.x + @squares.y + @squares.z)
  level = 1.5 * (@squares.x * x * x + @squares.y * y * y) + 3.0 * @products.z * x * y
  second = level + z * (3.0 * (@products.x * y + @products.y * x) + 1.5 * @squares.z * z)
  (@total + (first + second * inverse) * inverse) * inverse.sqrt()
}

pub inline fn Moments.felt_through(self, images: Images, position: Position) -> F64 {
  images.sum(position.z, depth => @over_distance(Position { ..position, z: depth }))
}

// The voltage that's raised at a position, in soil of 1 Ω·m or in layers whose top one has that.
pub simd fn voltage(all: [Moments], position: Position, layers: Layers?) -> F64 {
  var felt = 0.0
  if layers is some(known) {
    for each in all {
      felt += each.felt_through(known.seen_at(each.centre.z, position.z), position)
    }
  } else {
    mirrored = Position { ..position, z: -position.z }
    felt = math.sum_of(all, each => each.over_distance(position) + each.over_distance(mirrored))
  }

  felt * (0.25 / math.pi)
}
