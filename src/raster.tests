import ./fixtures { rod }
import ./solver { Model }

test "downhill from a lone rod is straight away from it" {
  field = Model.new([rod(0, 0, 0.5, 3)], [0], 2.0).solve(100.0, 100.0)
  raster = Raster.new(field, Area.around([vec2(0.0, 0.0)], 6.0), 0.5)
  for row in 1..raster.rows - 1 {
    for column in 1..raster.columns - 1 {
      spot = raster.spot(column, row)
      expect raster.downhill(column, row).dot(spot) > 0.99 * spot.length()
    }
  }
}
