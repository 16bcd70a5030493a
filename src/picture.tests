import ./sketch { Sketch }

fn picture(touch_limit: Int) -> Text {
  lines = "wire 0,0,0.5 30,0,0.5 30,10,0.5 diameter 10"
  draw(outcome.solve(Sketch { step_limit: 9000, touch_limit, lines }.design(), false))
}

test "a design that fails says so, and only then are spots marked" {
  dot = "r='2' fill='{danger_colour}'"
  expect picture(1).contains("The design FAILS.") and picture(1).contains(dot)
  expect picture(9000).contains("The design passes.") and not picture(9000).contains(dot)
}

// The map is 40 m by 20 m, so a metre is 20 pixels, inside a border of 30.
test "north is up, and east is to the right" {
  expect picture(9000).contains("<line x1='130' y1='330' x2='730' y2='330' ")
  expect picture(9000).contains("<line x1='730' y1='330' x2='730' y2='130' ")
}

// The property, a pipeline and a dangerous rail all run off the map, and a post stands beyond it.
test "nothing is drawn or marked beyond the map" {
  drawn = Sketch {
    step_limit: 1,
    touch_limit: 9000,
    property: "-50,-9 10,-9 10,10 -50,10",
    lines: """
      yard 0,0 10,0 10,10 0,10
      wire 0,0,0.5 10,0,0.5 diameter 10
      metal 10,0,0.5 20,0,0 90,0,0 diameter 20
      metal -60,-90,1 40,110,1 diameter 100
      metal 60,5,0 60,5,1 diameter 50
      """,
  }

  solved = outcome.solve(drawn.design(), false)

  // The map is 50 m each way, so a metre is 16 pixels.
  svg = draw(solved)
  expect svg.contains("x runs from -20 to 30 m, and y up from -20 to 30 m.")
  expect svg.contains("<line x1='670' y1='510' x2='830' y2='510' ")
  expect svg.contains("<line x1='30' y1='670' x2='350' y2='30' ")
  expect svg.contains("<path d='M30,654 L510,654 M510,654 L510,350 M510,350 L30,350 '")

  // The worst steps are all near the rail's far end, so none has a ring.
  circles = svg.split('<').filter(tag => tag.starts_with("circle "))
  expect circles.size > 0 and circles.all(tag => tag.contains(" r='2' "))
  for tag in circles {
    [_, x, _, y, ..] = tag.split('\'').list() else panic("a circle has a centre")
    expect [x, y].all(word => word.to_float() is some(at) and 30.0 <= at <= 830.0)
  }
}
