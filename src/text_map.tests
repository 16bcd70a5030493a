import ./design_file

// The grid is in the south-west, and a loose pipe stretches the map to the north-east.
fn map_lines(touch_limit: Int) -> List<Text> {
  design = design_file.parse("""
    soil 100
    fault 200 at 0,0,0.5
    step-limit 900
    touch-limit {touch_limit}
    property 0,0 10,0 0,10
    mesh 0,0 10,10 depth 0.5 wires 3 by 3 diameter 10
    metal 60,30,1 62,30,1 diameter 50
    """)
  draw(assessment.assess(design)).lines().map(line => copy line)
}

test "the map has north at the top, and is highest over the grid" {
  lines = map_lines(900)
  expect lines.size == 22 and lines[..20].all(line => line.size == 72 and not line.contains("!"))
  expect lines[0].ends_with("000") and lines[15].starts_with("34457777788777775443")
  expect lines[20] == "x runs from -5 to 67 m, and y up from -5 to 35 m."
}

test "danger is marked around the grid, and nowhere else" {
  for row, line in map_lines(1)[..20] {
    // A line spans 2 m, and the yard's reach runs from y = -1 to 11.
    expect line.contains("!") == (11 <= row <= 17)
    expect not line[17..].contains("!")
  }
}
