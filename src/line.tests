type Coordinate = Int where 0 <= it <= 4

fn position(xyz: [Coordinate; 3]) -> Position { vec3(F64(xyz[0]), F64(xyz[1]), F64(xyz[2])) }

test "the gap is the least distance between points of the lines" (ends: [[Coordinate; 3]; 4]) {
  first = Line { from: position(ends[0]), to: position(ends[1]) }
  second = Line { from: position(ends[2]), to: position(ends[3]) }

  var least = F64.infinity()
  for i in 0..=100 {
    for j in 0..=100 {
      least = min(least, (first.at(F64(i) / 100.0) - second.at(F64(j) / 100.0)).length())
    }
  }

  // The points that were tried are at most 0.07 apart.
  expect least - 0.07 <= first.gap(second) <= least + 1e-12
  expect first.gap(second).is_near(second.gap(first), 1e-12)
}

test "the mean of a cubic along a line is exact" {
  line = Line { from: vec3(1.0, 5.0, 0.0), to: vec3(3.0, 5.0, 1.0) }
  expect line.mean(at => at.x.powi(3) + at.z).is_near(10.5, 1e-12)
}
