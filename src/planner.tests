import ./assessment { assess }
import ./design_file

table Layout | line: Str {
  lone_rod   | "rod 0,0,0.5 length 2 diameter 16"
  slant      | "wire 0,0,0.5 4,3,0.2 diameter 10"
  deep_loop  | "wire 0,0,0.5 0,0,2 4,0,2 2,3,2 0,0,2 diameter 10"
  near_fence | "wire 0,0,0.5 4,0,0.5 diameter 10\nmetal -1,2,0 5,2,0 diameter 20"
}

// The outcome drops copper that does harm, so its tests wouldn't see the planner choose some.
test "where no copper passes, the planner's own choice is no worse than the drawing" {
  set_time_limit(120s)
  (touch, step) = each((30, 30), (9000, 30), (30, 9000))
  design = design_file.parse("""
    soil 100
    fault 200 at 0,0,0.5
    {each(Layout.all).line}
    property -2,-1 6,-2 3,1 5,5 -1,3
    stock 1 rods length 3 diameter 16
    touch-limit {touch}
    step-limit {step}
    """)
  drawn = assess(design)
  planned = assess(design, plan(drawn).conductors)
  expect not planned.passes and planned.severity() <= drawn.severity()
}

// Here the last rounds lower the total risk, but raise the worst touch again from 126.5 to 131.2 V.
test "a failing plan is the round that left the worst reading lowest, and not the last" {
  design = design_file.parse("""
    soil 100
    fault 100 at 6,0,1.2
    step-limit 900
    touch-limit 50
    property 12.854,6.122 -3.380,15.495 0.660,3.629 7.716,-7.313
    rod 6,0,1.2 length 3 diameter 16
    metal 3.909,3,0.51 2.328,4,4 diameter 50
    metal 5.148,1.408,0.51 1,0,0.5 diameter 1500
    sample 100
    """)
  expect assess(design, plan(assess(design)).conductors).severity() <= 127.0 / 50.0
}
