// Runs the command beside pipes and piles, to see which are bonded and how far they are mapped.
import server/scenarios { run_command }
import ./excerpts { number_after }
import ./main { redraw, with_design, with_file }
import ./sites { pipe, site }
import ./sketch { Sketch }

test "a pipe that passes under the grid is listed, until it's bonded" with scenarios {
  with_design(site.plus(pipe), () => {
    expect run_command("site").stdout
      .contains("line 7  metal 5,-9,1 5,3,1 diameter 100  floats at ")

    redraw(site.plus(pipe).plus("wire 5,0,0.5 5,0,1 diameter 10"))
    expect run_command("site").stdout.contains("Metal that isn't connected to the grid\n  none\n")
  })
}

const crossed_yard = Sketch {
  fault: "1000 at 0,0,0.5",
  step_limit: 700,
  touch_limit: 500,
  property: "-3,-3 23,-3 23,23 -3,23",
  lines: """
    yard 0,0 20,0 20,20 0,20
    mesh 0,0 20,20 depth 0.5 wires 3 by 3 diameter 10
    """,
}

test "a pass that rests on a pipe which grazes the grid says so" with scenarios {
  with_design(crossed_yard.plus("metal 5,-100,0.58 5,120,0.58 diameter 150"), () => {
    result = run_command("site --check")
    lists = """
      Metal that isn't connected to the grid
        none

      Other metal that's bonded to the grid
        line 8  metal 5,-100,0.58 5,120,0.58 diameter 150  leaks
      """
    expect result.exit_code == 0 and number_after(lists, result.stdout).is_near(814.0, 8.14)
  })
}

test "a pipe that just misses the grid floats above the touch limit, and is marked" with scenarios {
  with_design(crossed_yard.plus("metal 5,-100,0.6 5,120,0.6 diameter 150"), () => {
    result = run_command("site --check")
    row = "line 8  metal 5,-100,0.6 5,120,0.6 diameter 150  floats at"
    expect result.exit_code == 1 and number_after(row, result.stdout).is_near(523.0, 5.23)
    expect result.stdout.contains(
      " V, above the touch limit\n\nOther metal that's bonded to the grid\n  none\n"
    )
  })
}

test "metal that floats above the touch limit doesn't fail a design" with scenarios {
  with_design(site.plus("metal 2,0,1 8,0,1 diameter 100"), () => {
    result = run_command("site --check")
    expect result.exit_code == 0 and result.stdout.contains(", above the touch limit\n")
  })
}

table Short    | lines: Str {
  pile_beneath | "metal 0,0,0.9 0,0,20 diameter 1000"
  pipe_beside  | "metal 10.25,5,0.5 80,5,0.5 diameter 600"
  broken_pipe  | "metal 20.5,5,0.5 90,5,0.5 diameter 600\nmetal 10,5,0.5 20,5,0.5 diameter 600"
}

// Each would pass if its first line were bonded.
test "thick metal that ends short of the grid is listed, and doesn't make it pass" with scenarios {
  weak = Sketch { ..site, touch_limit: 300 }
  with_file("{each(Short.all).lines}\n{weak.text()}yard 0,0 10,0 10,10 0,10", () => {
    result = run_command("site --check")
    expect result.stdout.contains("Metal that isn't connected to the grid\n  line 1  metal ")
    expect result.exit_code == 1
  })
}

test "beside a long pipeline, the map stays on the site" with scenarios {
  set_time_limit(120s)
  with_design(crossed_yard.plus("metal 30,-2000,1.5 30,2000,1.5 diameter 300"), () => {
    result = run_command("site --check")
    expect result.exit_code == 1 and number_after("floats at", result.stdout).is_near(41.0, 1.0)
    expect not result.stdout.contains("above the touch limit")
    expect result.stdout.contains("x runs from -5 to 35 m, and y up from -20 to 40 m.")
  })
}

test "a reading beyond the map isn't marked on it, but still fails the design" with scenarios {
  riser = "yard 4,4 6,4 6,6\nmetal 10,5,0.5 60,5,0.5 60,5,0 diameter 10"
  with_design(Sketch { ..site, touch_limit: 250 }.plus(riser), () => {
    report = run_command("site --check").stdout
    expect report.contains("x runs from -5 to 30 m") and report.contains("OVER  at 61.01,5\n")
    expect report.count("!") == 1 and report.contains("\nFAIL: ")  // The map's key has one.
  })
}
