import vectors { vec3 }
import ./fixtures { layered }

// A sloping trapezium, a long upright strip and a level triangle.
const shapes: List<[Position; 4]> = [
  [vec3(0.0, 0.0, 0.1), vec3(0.4, 0.0, 0.1), vec3(0.3, 0.2, 0.3), vec3(0.1, 0.2, 0.3)],
  [vec3(0.0, 0.0, 0.6), vec3(0.1, 0.0, 0.6), vec3(0.1, 0.0, 2.6), vec3(0.0, 0.0, 2.6)],
  [vec3(0.0, 0.0, 0.45), vec3(0.5, 0.0, 0.45), vec3(0.0, 0.3, 0.45), vec3(0.0, 0.0, 0.45)],
]

// Treats a panel as 6,400 points, and adds up what each raises.
fn from_points(corners: [Position; 4], position: Position, layers: Layers?) -> F64 {
  [a, b, c, d] = corners
  var total = 0.0, area = 0.0
  for k in 0..6400 {
    (u, v) = ((F64(k / 80) + 0.5) / 80.0, (F64(k % 80) + 0.5) / 80.0)
    point = a.mix(b, u).mix(d.mix(c, u), v)
    weight = (b - a).mix(c - d, v).cross((d - a).mix(c - b, u)).length()
    across = (point - position).xy().length()
    area += weight
    total += weight
      * if layers is some(known) {
        known.between(point.z, position.z).sum(position.z, z => 1.0 / across.hypot(z - point.z))
      } else {
        1.0 / across.hypot(position.z - point.z) + 1.0 / across.hypot(position.z + point.z)
      }
  }

  total / area / (4.0 * pi)
}

test "a panel raises what a sum over point sources does, near and far, in one layer or two" {
  set_time_limit(120s)
  (corners, layers) = (each(shapes), layered(0.5, each(1.0, 0.01, 100.0)))
  panel = Panel.of(corners) else panic("it has an area")
  depth = each(0.0, 0.4, 1.5)
  for distance in [0.1, 0.7, 1.2, 3.9, 4.2, 30.0] {
    position = vec3(0.05, -distance, depth)
    exact = from_points(corners, position, layers)

    // Over a good conductor, the voltage far away is a hundredth of what each image raises.
    error = (panel.voltage(position, layers) - exact).abs()
    expect error <= 2e-3 * max(exact, from_points(corners, position, none))
  }
}

test "a square's own middle and corner have the textbook's voltages" {
  corners = [vec3(0.0, 0.0, 9.0), vec3(1.0, 0.0, 9.0), vec3(1.0, 1.0, 9.0), vec3(0.0, 1.0, 9.0)]
  square = Panel.of(corners) else panic("it has an area")
  expect square.mean_inverse_distance(square.centre()).is_near(4.0 * 1.0.asinh(), 1e-9)
  expect square.mean_inverse_distance(corners[2]).is_near(2.0 * 1.0.asinh(), 1e-9)
}
