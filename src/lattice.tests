type Coordinate = Int where -9 <= it <= 9
type Shape = List<(Coordinate, Coordinate)> where 1 <= it.size <= 3
type Shapes = List<Shape> where 1 <= it.size <= 3

test "each spot within the margin of a shape, or inside it, is in just one cell" (shapes: Shapes) {
  spacing = each(0.3, 1.0, 20.0)
  drawn = shapes.map(shape => shape.map(((x, y)) => vec2(F64(x), F64(y)) * 17.3))
  found = cover(drawn, 5.0, spacing).areas()
  for shape in drawn {
    for k in 0..50 {
      on_side = shape[0].mix(shape[shape.size / 2], F64(k % 5) / 4.0)
      spot = on_side.mix(shape[shape.size - 1], F64(k % 7) / 6.0) + plan.toward(F64(k) + 0.5) * 4.99
      cell = (spot / spacing).map(cells => cells.floor()) * spacing
      expect found.count(area => {
        area.low.x < cell.x + spacing
          and cell.x < area.high.x
          and area.low.y < cell.y + spacing
          and cell.y < area.high.y
      }) == 1
    }
  }
}

test "a compact site is sampled all over its rectangle" {
  ell: List<List<Spot>> = [[vec2(0.0, 0.0), vec2(20.0, 0.0)], [vec2(0.0, 0.0), vec2(0.0, 10.0)]]
  expect cover(ell, 5.0, 1.0) == :rectangle(Area { low: vec2(-5.0, -5.0), high: vec2(25.0, 15.0) })
}
