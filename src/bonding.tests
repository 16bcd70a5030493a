import ./fixtures { rod, wire }

test "wires are joined where they cross, meet or are met by a rod" {
  conductors = [wire(0, 0, 10, 0), wire(5, -5, 5, 5), wire(5, 5, 9, 9), rod(7, 7, 0, 3)]
  expect groups(conductors, each(0..4)) == [0, 0, 0, 0]
}

test "a wire that passes underneath or stops short isn't bonded" {
  conductors = [wire(0, 0, 10, 0), wire(5, -5, 5, 5, depth: 0.511), wire(10.011, 0, 20, 0)]
  expect groups(conductors, 0) == [0, 1, 2]
  expect groups(conductors, 2) == [1, 2, 0]
}

test "metal is joined as soon as its surfaces meet" {
  expect groups([wire(0, 0, 10, 0), wire(5, -5, 5, 5, depth: 0.509)], 0) == [0, 0]
}

test "a wire that rests on another is joined to it, at any depth" {
  (upper, lower) = each((0.4, 0.41), (0.5, 0.51))
  expect groups([wire(0, 0, 10, 0, upper), wire(5, -5, 5, 5, lower)], 0) == [0, 0]
}

type Post = Int where 0 <= it <= 9

test "stretches along a line share a group just when none between them is missing" (
  first: Post,
  others: List<Post>,
) {
  starts = others + [first]
  found = groups(starts.map(x => wire(F64(x), 0, F64(x + 1), 0)), others.size)
  for i, a in starts {
    for j, b in starts {
      is_unbroken = List.filled_by((a - b).abs(), k => min(a, b) + k).all(x => starts.has(x))
      expect (found[i] == found[j]) == is_unbroken
    }
  }

  expect found[others.size] == grid
}
