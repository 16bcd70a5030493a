import vectors { vec2 }
import ./fixtures { layered, place, rod, wire }

fn whole(conductor: Conductor) -> Segment { cut([conductor], 0, 1000.0)[0] }

fn lengths(conductor: Conductor, earlier: [Conductor]) -> List<F64> {
  cut(earlier + [conductor], earlier.size, 2.0).map(segment => segment.length.round_to(3))
}

test "a conductor is cut into equal segments, whatever crosses or meets it" {
  expect lengths(wire(0, 0, 6, 0), []) == [2.0, 2.0, 2.0]
  expect lengths(rod(0, 0, 0.5, 3), [wire(0, 0, 6, 0)]) == [1.5, 1.5]
  expect lengths(wire(0, 0, 4, 0), [wire(1, -1, 2, 1), wire(4, 0, 9, 0)]) == [2.0, 2.0]
}

type Centimetres = Int where 1 <= it <= 3000

test "the pieces of the default segments are the segments of 0.25 m" (length: Centimetres) {
  conductor = Conductor {
    ..wire(0, 0, F64(length) / 100.0, 0),
    diameter: each(10.0, 300.0, 2500.0),
  }

  pieces = cut([conductor], 0, 2.0).flat_map(segment => segment.split(conductor, 2.0))
  fine = cut([conductor], 0, 0.25)
  expect pieces.size == fine.size and fine.all(each => each.split(conductor, 0.25).size == 1)
  for k, piece in pieces {
    expect piece.axis.to.x.is_near(fine[k].axis.to.x, 1e-9) and piece.sag == fine[k].sag
  }
}

test "a thin segment is never longer than was asked for, and has at most 8 pieces" (
  length: Centimetres,
) {
  (conductor, longest) = (wire(0, 0, F64(length) / 100.0, 0), each(0.1, 0.6, 2.0, 9.0))
  for segment in cut([conductor], 0, longest) {
    expect segment.length <= longest + 1e-5 and segment.split(conductor, longest).size <= 8
  }
}

test "a stretch inside an earlier conductor is left out" {
  expect lengths(wire(0, 0, 6, 0), [wire(9, 0, -1, 0)]) == []
  expect lengths(wire(0, 0, 6, 0), [wire(5, 0, 8, 0), wire(1, 0, 4.5, 0)]) == [1.0, 0.5]
  expect lengths(wire(0, 0, 4, 0), [wire(0, 0.02, 4, 0.02)]) == [2.0, 2.0]
}

test "where a thin conductor runs inside a thick one, only the thick one leaks" {
  (thin, thick) = (wire(0, 0, 6, 0), Conductor { ..wire(4, 0, 8, 0), diameter: 50.0 })
  expect lengths(thick, [thin]) == [2.0, 2.0] and lengths(thin, [thick]) == [2.0, 2.0]
  expect cut([thin, thick], 0, 2.0).size == 2
}

test "segments end at the boundary between layers, however little lies past it" {
  slant = Conductor { ..wire(0, 0, 0, 0), from: place(8, 0, 3), to: place(0, 0, 1) }
  depths = cut([slant], 0, 2.0, layered(2.5, 10.0)).map(each => each.axis.to.z.round_to(1))
  expect depths == [2.8, 2.5, 2.1, 1.8, 1.4, 1.0]

  poking = cut([rod(0, 0, 1, 2.001)], 0, 2.0, layered(3, 0.1))
  expect poking.map(each => each.length.round_to(6)) == [2.0, 0.001]
  for touching in [rod(0, 0, 1, 2), rod(0, 0, 3, 2), wire(0, 0, 2, 0, depth: 3)] {
    expect cut([touching], 0, 2.0, layered(3, 0.1)).size == 1
  }
}

test "a rod's own resistance is Dwight's" {
  driven = whole(rod(0, 0, 0, 3))
  dwight = ((4.0 * 3.0 / 0.008).ln() - 1.0) / (2.0 * pi * 3.0)
  expect (driven.mutual_resistance(driven) / dwight).is_near(1.0, 0.001)
}

// Treats a segment as 400 points, and adds up what each raises.
fn from_points(source: Segment, position: Position) -> F64 {
  var total = 0.0
  for k in 0..400 {
    point = source.axis.at((F64(k) + 0.5) / 400.0)
    across = (point.x - position.x).hypot(point.y - position.y).hypot(source.radius)
    total += 1.0 / across.hypot(point.z - position.z) + 1.0 / across.hypot(point.z + position.z)
  }

  total / 400.0 / (4.0 * pi)
}

test "voltages match a sum over point sources, near and far" {
  source = whole(wire(0, 0, 2, 0))
  target = whole(
    each(
      wire(0, 0, 2, 0),
      wire(2, 0, 4, 0),
      wire(1, -1, 1, 1),
      wire(0, 0, 2, 0.05),
      wire(0.5, 0.1, 1, 0.1, depth: 0),
      wire(7, 0, 9, 0),
      wire(50, 9, 51, 8, depth: 4),
    )
  )

  var mean = 0.0
  for k in 0..400 {
    mean += from_points(source, target.axis.at((F64(k) + 0.5) / 400.0)) / 400.0
  }

  expect (source.mutual_resistance(target) / mean).is_near(1.0, 0.001)
  expect (target.mutual_resistance(source) / mean).is_near(1.0, 0.001)

  spot = vec2(target.axis.to.x, target.axis.to.y)
  expect (source.surface_voltage(spot) / from_points(source, Vec3.of(spot, 0.0))).is_near(1.0, 1e-5)
}

test "in layers, resistances match a sum over point sources and their images" {
  set_time_limit(120s)
  layers = layered(0.6, each(0.01, 100.0))
  known = layers else panic("they differ")
  pair = [
    wire(0, 0, 2, 0, each(0.5, 0.6)),
    each(wire(0, 0, 2, 0), wire(1, -1, 1, 1, 0.1), rod(2, 0, 0.6, 2), wire(20, 0, 22, 0)),
  ]
  [source, target] = pair.map(conductor => whole(Conductor { ..conductor, diameter: 50.0 }))
    else panic("there are 2")
  images = known.between(source.depth(), target.depth())
  var total = 0.0
  for k in 0..10_000 {
    from = source.axis.at((F64(k / 100) + 0.5) / 100.0)
    to = target.axis.at((F64(k % 100) + 0.5) / 100.0)
    across = (from - to).xy().length().hypot(source.radius)
    total += images.sum(to.z, depth => 1.0 / (across * across + (depth - from.z).powi(2)).sqrt())
  }

  mean = total / 10_000.0 / (4.0 * pi)
  expect (source.mutual_resistance(target, layers) / mean).is_near(1.0, 0.003)
  expect (target.mutual_resistance(source, layers) / mean).is_near(1.0, 0.003)
}
