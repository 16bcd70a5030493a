import ./design_file

fn picture(touch_limit: Int) -> Text {
  draw(
    outcome.solve(
      design_file.parse("""
        soil 100
        fault 200 at 0,0,0.5
        step-limit 9000
        touch-limit {touch_limit}
        property 0,0 10,0 0,10
        wire 0,0,0.5 30,0,0.5 30,10,0.5 diameter 10
        """),
      false,
    )
  )
}

test "a design that fails says so, and only then are spots marked" {
  dot = "r='2' fill='{danger_colour}'"
  expect picture(1).contains("The design FAILS.") and picture(1).contains(dot)
  expect picture(9000).contains("The design passes.") and not picture(9000).contains(dot)
}

// The map is 40 m by 20 m, so a metre is 20 pixels, inside a border of 30.
test "north is up, and east is to the right" {
  expect picture(9000).contains("<line x1='130' y1='330' x2='730' y2='330' ")
  expect picture(9000).contains("<line x1='730' y1='330' x2='730' y2='130' ")
}
