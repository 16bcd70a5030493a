import ./sketch { Sketch }

// The grid is in the south-west, and a loose pipe stretches the map to the north-east.
fn map_lines(touch_limit: Int) -> List<Text> {
  design = Sketch {
    touch_limit,
    lines: """
      mesh 0,0 11,11 depth 0.5 wires 3 by 3 diameter 10
      metal 60,30,1 62,30,1 diameter 50
      """,
  }.design()

  draw(assessment.assess(design)).lines().map(line => copy line)
}

test "the map has north at the top, and is highest over the grid" {
  lines = map_lines(900)
  expect lines.size == 38 and lines[..36].all(line => line.size == 72 and not line.contains("!"))
  expect lines[0].ends_with("111")
    and lines[25].starts_with("3344455667888888888888888888888876655444")
  expect lines[36] == "x runs from -5 to 31 m, and y up from -5 to 31 m."
}

test "danger is marked around the grid, and nowhere else" {
  for row, line in map_lines(1)[..36] {
    // A line spans 1 m, and the yard's reach runs from y = -1 to 12.
    expect line.contains("!") == (18 <= row <= 31)
    expect not line[35..].contains("!")
  }
}
