import ./conductor { Conductor, Diameter }
import ./fixtures { rod, wire }

test "wires are joined where they cross, meet or are met by a rod" {
  conductors = [wire(0, 0, 10, 0), wire(5, -5, 5, 5), wire(5, 5, 9, 9), rod(7, 7, 0, 3)]
  expect groups(conductors, each(0..4)) == [0, 0, 0, 0]
}

test "a wire that passes underneath or stops short isn't bonded" {
  conductors = [wire(0, 0, 10, 0), wire(5, -5, 5, 5, depth: 0.511), wire(10.011, 0, 20, 0)]
  expect groups(conductors, 0) == [0, 1, 2]
  expect groups(conductors, 2) == [1, 2, 0]
}

test "metal is joined as soon as its surfaces meet" {
  expect groups([wire(0, 0, 10, 0), wire(5, -5, 5, 5, depth: 0.509)], 0) == [0, 0]
}

test "a wire that rests on another is joined to it, at any depth" {
  (upper, lower) = each((0.4, 0.41), (0.5, 0.51))
  expect groups([wire(0, 0, 10, 0, upper), wire(5, -5, 5, 5, lower)], 0) == [0, 0]
}

test "a pipe that rests on top of a pile is joined to it, and one that clears it isn't" {
  (top, group) = each((0.8, 0), (0.801, 1))
  pipe = Conductor { ..wire(-5, 0.2, 5, 0.2), diameter: 600.0 }
  pile = Conductor { ..rod(0, 0, top, 9), diameter: 1000.0 }
  expect groups(each([pipe, pile], [pile, pipe]), 0) == [0, group]
}

// In millimetres.
type Survey = Int where -9_000_000_000 <= it <= 9_000_000_000
type Cover = Int where 0 <= it <= 5000
type Radius = Int where 1 <= it <= 500

test "anywhere on a survey, surfaces that graze are joined, and a millimetre of soil parts them" (
  x: Survey,
  y: Survey,
  cover: Cover,
  radii: (Radius, Radius),
) {
  (east, north, depth) = (F64(x) / 1000.0, F64(y) / 1000.0, F64(cover) / 1000.0)
  soil = each(0, 1)
  apart = F64(radii.0 + radii.1 + soil) / 1000.0
  first = wire(east, north, east + 10.0, north, depth)
  second = each(
    wire(east + 3.0, north - 5.0, east + 7.0, north + 5.0, depth + apart),
    wire(east + 3.0, north + apart, east + 17.0, north + apart, depth),
  )

  pair = [
    Conductor { ..first, diameter: Diameter(F64(2 * radii.0)) },
    Conductor { ..second, diameter: Diameter(F64(2 * radii.1)) },
  ]
  expect groups(pair, 0) == [0, soil]
}

type Post = Int where 0 <= it <= 9

test "stretches along a line share a group just when none between them is missing" (
  first: Post,
  others: List<Post>,
) {
  starts = others + [first]
  found = groups(starts.map(x => wire(F64(x), 0, F64(x + 1), 0)), others.size)
  for i, a in starts {
    for j, b in starts {
      is_unbroken = List.filled_by((a - b).abs(), k => min(a, b) + k).all(x => starts.has(x))
      expect (found[i] == found[j]) == is_unbroken
    }
  }

  expect found[others.size] == grid
}
