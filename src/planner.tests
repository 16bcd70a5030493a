import ./assessment { assess }
import ./sketch { Sketch }

table Layout | line: Str {
  lone_rod   | "rod 0,0,0.5 length 2 diameter 16"
  slant      | "wire 0,0,0.5 4,3,0.2 diameter 10"
  deep_loop  | "wire 0,0,0.5 0,0,2 4,0,2 2,3,2 0,0,2 diameter 10"
  near_fence | "wire 0,0,0.5 4,0,0.5 diameter 10\nmetal -1,2,0 5,2,0 diameter 20"
}

// The outcome drops copper that does harm, so its tests wouldn't see the planner choose some.
test "where no copper passes, the planner's own choice is no worse than the drawing" {
  set_time_limit(120s)
  (touch, step) = each((30, 30), (9000, 30), (30, 9000))
  design = Sketch {
    step_limit: step,
    touch_limit: touch,
    property: "-2,-1 6,-2 3,1 5,5 -1,3",
    lines: """
      {each(Layout.all).line}
      stock 1 rods length 3 diameter 16
      """,
  }.design()

  drawn = assess(design)
  planned = assess(design, plan(drawn).conductors)
  expect not planned.passes and planned.severity() <= drawn.severity()
}

// Here the last rounds lower the total risk, but raise the worst step again from 237.1 to 249.3 V.
test "a failing plan is the round that left the worst reading lowest, and not the last" {
  design = Sketch {
    step_limit: 100,
    touch_limit: 150,
    property: "-1,-1 4,-1 4,4 -1,4",
    lines: "mesh 0,0 3,3 depth 0.5 wires 4 by 2 diameter 30",
  }.design()

  expect assess(design, plan(assess(design)).conductors).severity() <= 238.0 / 100.0
}
