import ./fixtures { rod }
import ./model { Model }
import ./solver

test "downhill from a lone rod is straight away from it" {
  field = solver.solve(Model.new([rod(0, 0, 0.5, 3)], [0], 2.0), 100.0, 100.0)
  raster = Raster.new(field, Area.around([vec2(0.0, 0.0)], 6.0), 0.5)
  for row in 1..raster.rows - 1 {
    for column in 1..raster.columns - 1 {
      spot = raster.spot(column, row)
      expect raster.downhill(column, row).dot(spot) > 0.99 * spot.length()
    }
  }
}

type Coordinate = Int where -6 <= it <= 6
data Corner { x: Coordinate, y: Coordinate }

test "a clipped line keeps just its points that are in the area" (a: Corner, b: Corner) {
  area = Area { low: vec2(-2.0, -1.0), high: vec2(3.0, 4.0) }
  (from, to) = (vec2(F64(a.x), F64(a.y)), vec2(F64(b.x), F64(b.y)))
  along = List.filled_by(257, k => from.mix(to, F64(k) / 256.0))
  inside = along.filter(spot => -2.0 <= spot.x <= 3.0 and -1.0 <= spot.y <= 4.0)
  expect along.filter(spot => area.has(spot)) == inside

  (start, end) = area.clip(from, to) else {
    expect inside.is_empty()
    return
  }

  // A line that only meets a corner may do so between two of the points.
  expect (start - (inside.first() else end)).length() < 0.07
  expect (end - (inside.last() else start)).length() < 0.07
}
