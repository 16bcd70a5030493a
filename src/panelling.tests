import math { pi }
import ./conductor { Diameter }
import ./fixtures { layered, place, wire }

type Tenths = Int where 0 <= it <= 30
type Bore = Int where 60 <= it <= 2500

test "panels cover all the buried skin, and none leaves its layer" (
  run: Tenths,
  depths: (Tenths, Tenths),
  bore: Bore,
) {
  metal = Conductor {
    kind: :metal,
    from: place(0, 0, F64(depths.0) / 10.0),
    to: place(F64(run) / 10.0, 0, F64(depths.1) / 10.0),
    diameter: Diameter(F64(bore)),
  }

  (length, radius) = (metal.length(), metal.radius())
  if length <= 2.0 * radius { return }

  found = panels(metal, metal.axis(), [metal, wire(-1, 0, 0, 2)], layered(1.5, each(0.01, 100.0)))
  for panel in found {
    corners = panel.corners()
    expect corners.all(each => each.z >= -1e-9 and metal.shape().distance(each) <= 0.06 * radius)
    expect corners.all(each => each.z <= 1.5 + 1e-9) or corners.all(each => each.z >= 1.5 - 1e-9)
  }

  // At least the lower half is buried.
  share = found.sum(panel => panel.area) / (2.0 * pi * radius * (length + radius))
  is_buried = F64(min(depths.0, depths.1)) / 10.0 > 1.06 * metal.crown()
  expect share <= 1.03 and share >= if is_buried { 0.99 } else { 0.49 }
}
