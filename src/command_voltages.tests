// Holds the command's voltages against figures that were worked out separately.
import server/scenarios { read_file, run_command }
import ./excerpts { is_near, number_after }
import ./main { redraw, with_design }
import ./sites { dry_yard, threaded, yard_in }
import ./sketch { Sketch }

const lone_pile = Sketch {
  fault: "1000 at 0,0,0.5",
  touch_limit: 5000,
  property: "-5,-5 5,-5 5,5 -5,5",
  lines: "metal 0,0,0.5 0,0,10 diameter 600",
}

const lone_rod = Sketch {
  fault: "100 at 0,0,0.5",
  touch_limit: 5000,
  property: "-5,-5 5,-5 5,5 -5,5",
  lines: "rod 0,0,0.5 length 3 diameter 16",
}

const finished_grid = Sketch {
  ground: "soil 40",
  fault: "800 at 0,0,0.3",
  touch_limit: 273,
  property: "-1,-1 23,-1 23,5.5 11,4.5 11,12 -1,12",
  lines: """
    yard 1,1 21,1 20,10 1,9
    mesh 0,0 22,11 depth 0.3 wires 4 by 2 diameter 10.5
    rod 22,0,0.3 length 3 diameter 16
    metal 7.3,-5,0.3 11,15,0.5 diameter 100
    rod 1.3,1.1,0.3 length 3 diameter 16
    wire 17,5,0.3 22,5,0.3 diameter 10.5
    wire 7.333,6,0.3 0,6,0.3 diameter 10.5
    wire 0,11,0.3 -1,12,1 diameter 10.5
    wire 22,0,1 22.75,-0.5,1 diameter 10.5
    wire 22.75,-1,1 22.75,5.25,1 diameter 10.5
    wire -1,-1,1 -1,12,1 diameter 10.5
    wire 14.666,3,0.3 22,3,0.3 diameter 10.5
    wire 0,2.5,0.3 22,2.5,0.3 diameter 10.5
    """,
}

table Close | design: Sketch | limit: Int | least_step: F64 | exit_code: Int {
  pile      | lone_pile      | 1000       | 1072.0          | 1
  rod       | lone_rod       | 280        | 283.0           | 1
  safe_rod  | lone_rod       | 305        | 283.0           | 0
  grid      | finished_grid  | 203        | 211.0           | 1
}

test "a step above the end of buried metal isn't put low at the default settings" with scenarios {
  close = each(Close.all)
  with_design(Sketch { ..close.design, step_limit: close.limit }, () => {
    result = run_command("site --check")
    expect number_after("Worst step", result.stdout) >= close.least_step
    expect result.exit_code == close.exit_code
  })
}

// The figures that these are held against come from a separate solution by images.
fn has_voltages(report: Str, rise: F64, touch: F64, step: F64) -> Bool {
  is_near("Voltage rise", report, rise, 0.01)
    and is_near("Worst touch", report, touch, 0.02)
    and is_near("Worst step", report, step, 0.02)
}

test "rods that reach the clay carry most of the current" with scenarios {
  set_time_limit(120s)
  rods = ["0,0", "0,20", "20,0", "20,20"].map(top => "rod {top},0.5 length 6 diameter 16\n")
  with_design(yard_in("soil 500 to 3 then 50", 595, 1790).plus(rods.join("")), () => {
    result = run_command("site --check --leakage out.csv")
    expect result.stdout.starts_with("1000 A into soil of 500 Ω·m to 3 m, then 50 Ω·m\n")
    expect result.exit_code == 0 and has_voltages(result.stdout, 2704.0, 1735.0, 577.0)

    csv = read_file("out.csv") else panic("it wasn't saved")
    rows = csv.lines()[1..].map(row => row.split(',').list().filter_map(cell => cell.to_float()))
    deep = rows.filter(row => row[6] > 3.0)
    expect deep.all(row => row[3] >= 3.0) and deep.sum(row => row[8]).is_near(630.0, 12.6)
  })
}

test "a loose pipe slopes down into rock" with scenarios {
  set_time_limit(120s)
  sloping = "metal 26,-10,1 26,30,3 diameter 150"
  with_design(yard_in("soil 100 to 2 then 1000", 900, 1760).plus(sloping), () => {
    result = run_command("site --check")
    expect result.exit_code == 1 and has_voltages(result.stdout, 9760.0, 1817.0, 788.0)
    expect is_near("floats at", result.stdout, 6269.0, 0.01)
  })
}

test "a mesh lies on the boundary, at the greatest contrast" with scenarios {
  set_time_limit(120s)
  with_design(yard_in("soil 20 to 0.5 then 2000", 632, 1255), () => {
    result = run_command("site --check")
    expect result.exit_code == 0 and has_voltages(result.stdout, 11_711.0, 1215.0, 612.0)

    redraw(yard_in("soil 20 to 0.5 then 2001", 5000, 5000))
    refused = run_command("site --check")
    expect refused.exit_code == 2 and refused.stderr.starts_with("earthgrid: line 1: ")
  })
}

test "a long rod at each corner gives the voltages that the owner worked out" with scenarios {
  set_time_limit(120s)
  (length, touch) = each((9.0, 696.0), (9.6, 539.0))
  rods = ["0,0", "6,0", "6,4", "0,4"].map(top => "rod {top},0.5 length {length} diameter 16\n")
  with_design(dry_yard(threaded).plus(rods.join("")), () => {
    report = run_command("site --check").stdout
    expect is_near("Worst touch", report, touch, 0.02)
    expect length != 9.0 or is_near("Worst step", report, 306.0, 0.02)
  })
}

const close_mesh = Sketch {
  fault: "1000 at 0,0,0.5",
  property: "-4,-4 24,-4 24,24 -4,24",
  lines: "mesh 0,0 20,20 depth 0.5 wires 5 by 5 diameter 10",
}

const beside_pile = close_mesh.plus("metal 21.5,0,0.1 21.5,0,3 diameter 1200")
const beside_slim_pile = close_mesh.plus("metal 21.2,0,0 21.2,0,3 diameter 300")
const beside_tank = close_mesh.plus("metal 21,0,1.8 29,0,1.8 diameter 2500")

const dipping_pipe = Sketch {
  ground: "soil 1000 to 2 then 10",
  fault: "1000 at 0,0,1.6",
  property: "-3,-3 13,-3 13,3 -3,3",
  lines: """
    yard 0,-1 10,-1 10,1 0,1
    metal 0,0,1.6 10,0,1.6 diameter 1000
    """,
}

// The owner's figures, which were solved over the metal's whole skin.
table Thick | design: Sketch   | step_limit: Int | touch_limit: Int | step: F64 | touch: F64 {
  pile      | beside_pile      | 450             | 1020             | 508.0     | 1070.0
  slim_pile | beside_slim_pile | 450             | 1020             | 470.0     | 1003.0
  tank      | beside_tank      | 600             | 1120             | 507.0     | 1165.0
  pipe      | dipping_pipe     | 2000            | 600              | 203.0     | 700.0
}

test "a design that's unsafe beside thick metal fails" with scenarios {
  set_time_limit(120s)
  thick = each(Thick.all)
  drawn = Sketch { ..thick.design, step_limit: thick.step_limit, touch_limit: thick.touch_limit }
  with_design(drawn, () => {
    result = run_command("site --check")
    expect result.exit_code == 1
    expect 0.97 <= number_after("Worst step", result.stdout) / thick.step <= 1.1
    expect 0.97 <= number_after("Worst touch", result.stdout) / thick.touch <= 1.1
  })
}

// Far finer panels give these. Panels that cut into the thin gap under the pipe give 8% less.
test "a pipe whose underside just rests on the better layer isn't put low" with scenarios {
  set_time_limit(120s)
  resting = Sketch {
    ground: "soil 100 to 0.5 then 1",
    fault: "10000 at 0,0,0",
    property: "0,0 4,0 0,4",
    lines: "metal 0,0,0 20,0,0 diameter 1000",
  }

  with_design(resting, () => {
    report = run_command("site --check").stdout
    expect is_near("Voltage rise", report, 1077.0, 0.02)
      and is_near("Worst step", report, 808.0, 0.02)
  })
}
