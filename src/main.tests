// These tests run the real main on a simulated machine.
import server/scenarios { CommandResult, read_file, run_command, start_command, write_file }
import ./excerpts { is_near, lines_under, number_after, plain_lines, section_of }
import ./sketch { Sketch }

const site = Sketch {
  step_limit: 600,
  touch_limit: 600,
  property: "-4,-4 14,-4 14,14 -4,14",
  lines: "mesh 0,0 10,10 depth 0.5 wires 2 by 2 diameter 10",
}

const pipe = "metal 5,-9,1 5,3,1 diameter 100"

// Runs the scene on a machine where the file "site" holds the text.
pub fn with_file(text: Str, scene: fn()) {
  scenarios.run(main, autostart: false, files: [("site", text)], scene)
}

pub fn with_design(drawn: Sketch, scene: fn()) { with_file(drawn.text(), scene) }

pub fn redraw(drawn: Sketch) { write_file("site", drawn.text()) }

test "a design within its limits passes" with scenarios {
  with_design(site, () => {
    result = run_command("site")
    expect result.exit_code == 0
    expect result.stdout.contains("Metal that isn't connected to the grid\n  none\n")
    expect result.stdout.contains("\nPASS: all ") and not result.stdout.contains("OVER")
  })
}

test "a design fails if either limit is broken" with scenarios {
  (kind, step_limit, touch_limit) = each(("step", 100, 600), ("touch", 600, 100))
  with_design(Sketch { ..site, step_limit, touch_limit }, () => {
    result = run_command("site --check")
    expect result.exit_code == 1
    expect result.stdout.contains("\nFAIL: ") and not result.stdout.contains("PASS")

    over = result.stdout.lines().filter(line => line.contains("OVER"))
    expect over.size > 0 and over.all(line => line.starts_with("  {kind} "))
  })
}

const lone_pile = Sketch {
  fault: "1000 at 0,0,0.5",
  touch_limit: 5000,
  property: "-5,-5 5,-5 5,5 -5,5",
  lines: "metal 0,0,0.5 0,0,10 diameter 600",
}

const lone_rod = Sketch {
  fault: "100 at 0,0,0.5",
  touch_limit: 5000,
  property: "-5,-5 5,-5 5,5 -5,5",
  lines: "rod 0,0,0.5 length 3 diameter 16",
}

const finished_grid = Sketch {
  ground: "soil 40",
  fault: "800 at 0,0,0.3",
  touch_limit: 273,
  property: "-1,-1 23,-1 23,5.5 11,4.5 11,12 -1,12",
  lines: """
    yard 1,1 21,1 20,10 1,9
    mesh 0,0 22,11 depth 0.3 wires 4 by 2 diameter 10.5
    rod 22,0,0.3 length 3 diameter 16
    metal 7.3,-5,0.3 11,15,0.5 diameter 100
    rod 1.3,1.1,0.3 length 3 diameter 16
    wire 17,5,0.3 22,5,0.3 diameter 10.5
    wire 7.333,6,0.3 0,6,0.3 diameter 10.5
    wire 0,11,0.3 -1,12,1 diameter 10.5
    wire 22,0,1 22.75,-0.5,1 diameter 10.5
    wire 22.75,-1,1 22.75,5.25,1 diameter 10.5
    wire -1,-1,1 -1,12,1 diameter 10.5
    wire 14.666,3,0.3 22,3,0.3 diameter 10.5
    wire 0,2.5,0.3 22,2.5,0.3 diameter 10.5
    """,
}

table Close | design: Sketch | limit: Int | least_step: F64 | exit_code: Int {
  pile      | lone_pile      | 1000       | 1072.0          | 1
  rod       | lone_rod       | 280        | 283.0           | 1
  safe_rod  | lone_rod       | 305        | 283.0           | 0
  grid      | finished_grid  | 203        | 211.0           | 1
}

test "a step above the end of buried metal isn't put low at the default settings" with scenarios {
  close = each(Close.all)
  with_design(Sketch { ..close.design, step_limit: close.limit }, () => {
    result = run_command("site --check")
    expect number_after("Worst step", result.stdout) >= close.least_step
    expect result.exit_code == close.exit_code
  })
}

test "copper is added until the design passes, and can be pasted into it" with scenarios {
  weak = Sketch { ..site, touch_limit: 300 }.plus("yard 0,0 10,0 10,10 0,10")
  with_design(weak, () => {
    result = run_command("site")
    expect result.exit_code == 0

    added = result.stdout.lines().filter(line => line.starts_with("  wire ") and line.contains(","))
    redraw(weak.plus(added.join("\n")))
    expect added.size > 0 and run_command("site --check").exit_code == 0
  })
}

test "the yard that's named for a lone rod can be pasted in with the added copper" with scenarios {
  lone = Sketch { ..site, lines: "rod 0,0,0.5 length 3 diameter 16" }
  with_design(lone, () => {
    result = run_command("site")
    expect result.exit_code == 0

    lines = result.stdout.lines()
    yards = lines
      .filter_map(line => line.cut_text(" of the ").1)
      .filter(rest => rest.starts_with("yard "))
    added = lines.filter(line => line.starts_with("  wire ") and line.contains(","))
    redraw(lone.plus((yards + added).join("\n")))
    checked = run_command("site --check")
    expect checked.stderr == "" and checked.stdout.lines().last() == lines.last()
  })
}

test "the materials list counts the rods that were taken from stock" with scenarios {
  cramped = Sketch { ..site, touch_limit: 50, property: "0,0 10,0 10,10 0,10" }
  with_design(cramped.plus("stock 3 rods length 6 diameter 16"), () => {
    result = run_command("site")
    expect result.exit_code == 1

    lines = plain_lines(result.stdout)
    expect lines.count(line => line.starts_with("rod ")) == 3
    expect lines.has("Rod, 16 mm × 6 m 0 3 3") and lines.has("Rods used from stock: 3 of 3")
    expect lines.any(line => line.starts_with("Wire, 10 mm 40.0 m "))
  })
}

test "a pipe that passes under the grid is listed, until it's bonded" with scenarios {
  with_design(site.plus(pipe), () => {
    expect run_command("site").stdout
      .contains("line 7  metal 5,-9,1 5,3,1 diameter 100  floats at ")

    redraw(site.plus(pipe).plus("wire 5,0,0.5 5,0,1 diameter 10"))
    expect run_command("site").stdout.contains("Metal that isn't connected to the grid\n  none\n")
  })
}

const crossed_yard = Sketch {
  fault: "1000 at 0,0,0.5",
  step_limit: 700,
  touch_limit: 500,
  property: "-3,-3 23,-3 23,23 -3,23",
  lines: """
    yard 0,0 20,0 20,20 0,20
    mesh 0,0 20,20 depth 0.5 wires 3 by 3 diameter 10
    """,
}

test "a pass that rests on a pipe which grazes the grid says so" with scenarios {
  with_design(crossed_yard.plus("metal 5,-100,0.58 5,120,0.58 diameter 150"), () => {
    result = run_command("site --check")
    lists = """
      Metal that isn't connected to the grid
        none

      Other metal that's bonded to the grid
        line 8  metal 5,-100,0.58 5,120,0.58 diameter 150  leaks
      """
    expect result.exit_code == 0 and number_after(lists, result.stdout).is_near(814.0, 8.14)
  })
}

test "a pipe that just misses the grid floats above the touch limit, and is marked" with scenarios {
  with_design(crossed_yard.plus("metal 5,-100,0.6 5,120,0.6 diameter 150"), () => {
    result = run_command("site --check")
    row = "line 8  metal 5,-100,0.6 5,120,0.6 diameter 150  floats at"
    expect result.exit_code == 1 and number_after(row, result.stdout).is_near(523.0, 5.23)
    expect result.stdout.contains(
      " V, above the touch limit\n\nOther metal that's bonded to the grid\n  none\n"
    )
  })
}

test "metal that floats above the touch limit doesn't fail a design" with scenarios {
  with_design(site.plus("metal 2,0,1 8,0,1 diameter 100"), () => {
    result = run_command("site --check")
    expect result.exit_code == 0 and result.stdout.contains(", above the touch limit\n")
  })
}

test "beside a long pipeline, the map stays on the site" with scenarios {
  set_time_limit(120s)
  with_design(crossed_yard.plus("metal 30,-2000,1.5 30,2000,1.5 diameter 300"), () => {
    result = run_command("site --check")
    expect result.exit_code == 1 and number_after("floats at", result.stdout).is_near(41.0, 1.0)
    expect not result.stdout.contains("above the touch limit")
    expect result.stdout.contains("x runs from -5 to 35 m, and y up from -20 to 40 m.")
  })
}

test "a reading beyond the map isn't marked on it, but still fails the design" with scenarios {
  riser = "yard 4,4 6,4 6,6\nmetal 10,5,0.5 60,5,0.5 60,5,0 diameter 10"
  with_design(Sketch { ..site, touch_limit: 250 }.plus(riser), () => {
    report = run_command("site --check").stdout
    expect report.contains("x runs from -5 to 30 m") and report.contains("OVER  at 61.01,5\n")
    expect report.count("!") == 1 and report.contains("\nFAIL: ")  // The map's key has one.
  })
}

table Short    | lines: Str {
  pile_beneath | "metal 0,0,0.9 0,0,20 diameter 1000"
  pipe_beside  | "metal 10.25,5,0.5 80,5,0.5 diameter 600"
  broken_pipe  | "metal 20.5,5,0.5 90,5,0.5 diameter 600\nmetal 10,5,0.5 20,5,0.5 diameter 600"
}

// Each would pass if its first line were bonded.
test "thick metal that ends short of the grid is listed, and doesn't make it pass" with scenarios {
  weak = Sketch { ..site, touch_limit: 300 }
  with_file("{each(Short.all).lines}\n{weak.text()}yard 0,0 10,0 10,10 0,10", () => {
    result = run_command("site --check")
    expect result.stdout.contains("Metal that isn't connected to the grid\n  line 1  metal ")
    expect result.exit_code == 1
  })
}

test "the picture shows drawn, added and loose metal, each in its colour" with scenarios {
  with_design(Sketch { ..site, touch_limit: 400 }.plus(pipe), () => {
    expect run_command("site --svg map.svg").exit_code == 0

    svg = read_file("map.svg") else panic("it wasn't saved")
    expect svg.starts_with("<svg ") and svg.contains("The design passes.")
    lines = svg.split('<').filter(tag => tag.starts_with("line "))
    expect lines.count(tag => tag.contains("#222222")) == 4
    expect lines.count(tag => tag.contains("#b020d0")) == 1
    expect lines.any(tag => tag.contains("#e8590c"))
  })
}

test "the leakages add up to the fault current, and the loose pipe's to nothing" with scenarios {
  with_design(Sketch { ..site, touch_limit: 400 }.plus(pipe), () => {
    expect run_command("site --leakage out.csv").exit_code == 0

    csv = read_file("out.csv") else panic("it wasn't saved")
    var totals = Map<Text, F64>()
    for row in csv.lines()[1..] {
      [line, bonded, .., amperes] = row.split(',').list() else panic("a short row")
      totals.get_or_insert("{line} {bonded}", 0.0) += amperes.to_float() else panic("no number")
    }

    expect totals.keys() == ["6 true", "7 false", "added true"]
    expect totals.values()[1].is_near(0.0, 1e-4) and totals.values().sum().is_near(200.0, 1e-3)
  })
}

test "an output can't replace the design, and one that's lost exits with 3" with scenarios {
  with_design(site, () => {
    expect run_command("site --svg ./site")
      == CommandResult { exit_code: 2, stderr: "earthgrid: an output would overwrite the design\n" }
    expect run_command("site --leakage site").exit_code == 2
    expect run_command("site --leakage out --svg out").exit_code == 2
    expect read_file("site") == site.text()
    expect run_command("site --svg missing/map.svg").exit_code == 3
  })
}

test "two outputs can't be one new file, however it's spelled" with scenarios {
  with_design(site, () => {
    expect run_command("site --svg out --leakage ./out")
      == CommandResult { exit_code: 2, stderr: "earthgrid: both outputs are the same file\n" }
    expect read_file("out") is some(saved) and saved.starts_with("<svg ")
  })
}

test "what can't be read or solved exits with 2" with scenarios {
  with_design(site.plus("soil 5"), () => {
    expect run_command("site")
      == CommandResult { exit_code: 2, stderr: "earthgrid: line 7: there's already a soil line\n" }
    expect run_command("x")
      == CommandResult { exit_code: 2, stderr: "earthgrid: \"x\": no such file or folder\n" }
    expect run_command("").exit_code == 2

    redraw(site.plus("yard 0,0 9000,0 0,9000"))
    expect run_command("site").stderr
      == "earthgrid: the samples won't fit in memory; set a wider `sample`\n"
  })
}

test "a bundle of wires that lie inside one another is refused, and isn't guessed at"
    with scenarios {
  bundle = List.filled_by(41, k => "wire 0,0,0.5 20,{F64(k * 6) / 1000.0},0.5 diameter 10\n")
  with_design(site.plus(bundle.join("")), () => {
    result = run_command("site --check")
    expect result.exit_code == 2 and result.stdout == ""
    expect result.stderr.ends_with(": this lies inside other metal, and can't be solved\n")
  })
}

test "a reader that goes away ends the tool with 141" with scenarios {
  with_design(site, () => {
    process = start_command("site")
    process.close_output()
    expect process.wait_for_exit(1m) == 141
  })
}

fn yard_in(ground: Str, step_limit: Int, touch_limit: Int) -> Sketch {
  Sketch {
    ground,
    fault: "1000 at 0,0,0.5",
    step_limit,
    touch_limit,
    property: "-3,-3 23,-3 23,23 -3,23",
    lines: """
      yard 0,0 20,0 20,20 0,20
      mesh 0,0 20,20 depth 0.5 wires 3 by 3 diameter 10
      """,
  }
}

// The figures that these are held against come from a separate solution by images.
fn has_voltages(report: Str, rise: F64, touch: F64, step: F64) -> Bool {
  is_near("Voltage rise", report, rise, 0.01)
    and is_near("Worst touch", report, touch, 0.02)
    and is_near("Worst step", report, step, 0.02)
}

test "rods that reach the clay carry most of the current" with scenarios {
  set_time_limit(120s)
  rods = ["0,0", "0,20", "20,0", "20,20"].map(top => "rod {top},0.5 length 6 diameter 16\n")
  with_design(yard_in("soil 500 to 3 then 50", 595, 1790).plus(rods.join("")), () => {
    result = run_command("site --check --leakage out.csv")
    expect result.stdout.starts_with("1000 A into soil of 500 Ω·m to 3 m, then 50 Ω·m\n")
    expect result.exit_code == 0 and has_voltages(result.stdout, 2704.0, 1735.0, 577.0)

    csv = read_file("out.csv") else panic("it wasn't saved")
    rows = csv.lines()[1..].map(row => row.split(',').list().filter_map(cell => cell.to_float()))
    deep = rows.filter(row => row[6] > 3.0)
    expect deep.all(row => row[3] >= 3.0) and deep.sum(row => row[8]).is_near(630.0, 12.6)
  })
}

test "a loose pipe slopes down into rock" with scenarios {
  set_time_limit(120s)
  sloping = "metal 26,-10,1 26,30,3 diameter 150"
  with_design(yard_in("soil 100 to 2 then 1000", 900, 1760).plus(sloping), () => {
    result = run_command("site --check")
    expect result.exit_code == 1 and has_voltages(result.stdout, 9760.0, 1817.0, 788.0)
    expect is_near("floats at", result.stdout, 6269.0, 0.01)
  })
}

test "a mesh lies on the boundary, at the greatest contrast" with scenarios {
  set_time_limit(120s)
  with_design(yard_in("soil 20 to 0.5 then 2000", 632, 1255), () => {
    result = run_command("site --check")
    expect result.exit_code == 0 and has_voltages(result.stdout, 11_711.0, 1215.0, 612.0)

    redraw(yard_in("soil 20 to 0.5 then 2001", 5000, 5000))
    refused = run_command("site --check")
    expect refused.exit_code == 2 and refused.stderr.starts_with("earthgrid: line 1: ")
  })
}

// Each reading is a spacing and a resistivity.
fn survey(readings: [(Int, Int)]) -> Text {
  readings.map(((spacing, measured)) => "wenner {spacing} {measured}").join("\n")
}

fn doubling(values: [Int]) -> Text {
  survey(List.filled_by(values.size, k => (2.pow(k), values[k])))
}

test "rods are chosen to reach the clay that a survey shows" with scenarios {
  set_time_limit(600s)
  stock = "stock 8 rods length 6 diameter 16"
  with_design(yard_in(doubling([491, 443, 288, 107, 55, 51]), 900, 900).plus(stock), () => {
    result = run_command("site")
    expect result.exit_code == 0 and is_near("Worst touch", result.stdout, 5010.0, 0.02)
    expect is_near("survey\n  soil", result.stdout, 500.0, 0.02)
    expect number_after("Rods used from stock:", result.stdout) > 0.0
    expect number_after("120.0 m", result.stdout) <= 120.0
  })
}

test "a noisy survey is listed in the file's order, and its soil can be pasted in" with scenarios {
  set_time_limit(120s)
  readings = survey([(8, 360), (1, 112), (32, 735), (2, 131), (16, 590), (4, 233)])
  with_design(yard_in(readings, 1000, 1600), () => {
    result = run_command("site --check")
    expect result.exit_code == 1 and is_near("Worst touch", result.stdout, 1840.0, 0.02)

    section = section_of("Soil from the survey", result.stdout)
    expect section == """
      Soil from the survey
        soil 102.6 to 2.086 then 999.5
         8 m  measured  360 Ω·m  fitted  370.2 Ω·m  error   2.8%
         1 m  measured  112 Ω·m  fitted  109.2 Ω·m  error  -2.5%
        32 m  measured  735 Ω·m  fitted  752.7 Ω·m  error   2.4%
         2 m  measured  131 Ω·m  fitted  138.1 Ω·m  error   5.4%
        16 m  measured  590 Ω·m  fitted  561.2 Ω·m  error  -4.9%
         4 m  measured  233 Ω·m  fitted  222.8 Ω·m  error  -4.4%
        Misfit 3.9%
      """
    expect result.stdout.contains("%\n\nSurface voltage\n")

    redraw(yard_in(section.lines()[1], 1000, 1600))
    expect run_command("site --check").stdout == result.stdout.replace("{section}\n\n", "")
  })
}

test "a flat survey gives uniform soil, and pasting that in gives the same copper" with scenarios {
  set_time_limit(120s)
  readings = doubling([151, 148, 153, 150, 147, 152])
  with_design(yard_in(readings, 700, 1780), () => {
    result = run_command("site --check")
    expect result.exit_code == 0 and is_near("Worst touch", result.stdout, 1726.0, 0.02)
    expect result.stdout.starts_with("1000 A into soil of 150.1 Ω·m\n")

    section = section_of("Soil from the survey", result.stdout)
    expect section.lines()[1] == "  soil 150.1" and section.ends_with("\n  Misfit 1.4%")

    redraw(yard_in(readings, 700, 1500))
    mended = run_command("site").stdout
    redraw(yard_in("soil 150.1", 700, 1500))
    expect run_command("site").stdout == mended.replace("{section}\n\n", "")
    expect mended.contains("with additions")
  })
}

test "a survey of three layers is refused, but its best soil may still be entered" with scenarios {
  set_time_limit(120s)
  with_design(yard_in(doubling([100, 160, 400, 380, 150, 60]), 5000, 5000), () => {
    result = run_command("site --check")
    expect result.exit_code == 2 and result.stdout == ""
    expect result.stderr.contains("the least misfit is 42.")

    offered = result.stderr.cut_text("with: ").1 else panic("no soil is offered")
    redraw(yard_in(offered, 5000, 5000))
    expect run_command("site --check").exit_code == 0
  })
}

// The good soil begins 8 m down.
fn dry_yard(stock: Str) -> Sketch {
  Sketch {
    ground: "soil 1000 to 8 then 20",
    fault: "500 at 0,0,0.5",
    step_limit: 600,
    property: "0,0 6,0 6,4 0,4",
    lines: """
      yard 0,0 6,0 6,4 0,4
      mesh 0,0 6,4 depth 0.5 wires 2 by 2 diameter 10
      stock {stock}
      """,
  }
}

const threaded = "500 rods length 3 diameter 16"

// The lengths of the added rods, in metres.
fn rod_lengths(report: Str) -> List<F64> {
  lines_under("Added copper", report)
    .filter(line => line.starts_with("rod "))
    .map(line => number_after("length", line))
}

test "coupled rods reach the good soil, and are listed by their lengths" with scenarios {
  set_time_limit(120s)
  with_design(dry_yard("{threaded} coupled 3"), () => {
    result = run_command("site")
    lengths = rod_lengths(result.stdout)
    expect result.exit_code == 0 and lengths.has(9.0)
    expect lengths.all(length => [3.0, 6.0, 9.0].has(length))

    lines = plain_lines(result.stdout)
    for length in [3.0, 6.0, 9.0] {
      count = lengths.count(each => each == length)
      expect lines.has("Rod, 16 mm × {length} m 0 {count} {count}") == (count > 0)
    }

    expect lines.has("Rods used from stock: {lengths.sum() / 3.0} of 500")
  })
}

test "rods that can't be coupled far enough stop short, and the design fails" with scenarios {
  set_time_limit(120s)
  with_design(dry_yard("{threaded} coupled 2"), () => {
    result = run_command("site")
    expect result.exit_code == 1 and rod_lengths(result.stdout).max() == 6.0
  })
}

test "without `coupled`, or with `coupled 1`, rods are driven singly" with scenarios {
  set_time_limit(120s)
  with_design(dry_yard(threaded), () => {
    result = run_command("site")
    expect result.exit_code == 1 and result.stdout.contains(" 9009.7 V  limit 900 V\n")

    redraw(dry_yard("{threaded} coupled 1"))
    expect run_command("site") == result
  })
}

test "short rods are coupled in whole lengths, and can be pasted in" with scenarios {
  set_time_limit(120s)
  design = dry_yard("500 rods length 2.4 diameter 16 coupled 10")
  with_design(design, () => {
    result = run_command("site")
    multiples = [2.4, 4.8, 7.2, 9.6, 12.0, 14.4, 16.8, 19.2, 21.6, 24.0]
    expect result.exit_code == 0
    expect rod_lengths(result.stdout).all(length => multiples.has(length))

    redraw(design.plus(lines_under("Added copper", result.stdout).join("\n")))
    pasted = run_command("site --check")
    expect pasted.exit_code == 0
    expect pasted.stdout.cut_text("Worst remaining").1
      == result.stdout.cut_text("Worst remaining").1
  })
}

test "a long rod at each corner gives the voltages that the owner worked out" with scenarios {
  set_time_limit(120s)
  (length, touch) = each((9.0, 696.0), (9.6, 539.0))
  rods = ["0,0", "6,0", "6,4", "0,4"].map(top => "rod {top},0.5 length {length} diameter 16\n")
  with_design(dry_yard(threaded).plus(rods.join("")), () => {
    report = run_command("site --check").stdout
    expect is_near("Worst touch", report, touch, 0.02)
    expect length != 9.0 or is_near("Worst step", report, 306.0, 0.02)
  })
}

test "`--check` adds no coupled rod" with scenarios {
  with_design(dry_yard("{threaded} coupled 3"), () => {
    result = run_command("site --check")
    expect result.exit_code == 1 and lines_under("Added copper", result.stdout) == ["none"]
    expect is_near("Worst touch", result.stdout, 28_020.0, 0.02)
  })
}

test "a coupling that isn't a whole number from 1 to 10 exits with 2" with scenarios {
  with_design(dry_yard("{threaded} coupled {each("0", "11", "2.5")}"), () => {
    result = run_command("site")
    expect result.exit_code == 2 and result.stderr.starts_with("earthgrid: line 8: ")
  })
}

// It runs along y = 0, a metre under the wire there.
const bonded_main = "metal -5,0,1.5 11,0,1.5 diameter 300\nwire 3,0,0.5 3,0,1.5 diameter 10"

test "rods stand clear of a bonded water main" with scenarios {
  set_time_limit(120s)
  with_design(dry_yard("{threaded} coupled 3").plus(bonded_main), () => {
    result = run_command("site")
    rods = lines_under("Added copper", result.stdout).filter(line => line.starts_with("rod "))
    expect result.exit_code == 0 and rods.size > 0
    expect rods.all(line => line.split(',').get(1)?.to_float() is some(y) and y >= 0.458)
  })
}

test "a strip of land right over a main gets no rod, and fails" with scenarios {
  set_time_limit(120s)
  strip = Sketch {
    ..dry_yard(threaded),
    property: "0,-0.1 6,-0.1 6,0.1 0,0.1",
    lines: """
      yard 0,-0.1 6,-0.1 6,0.1 0,0.1
      wire 0,0,0.5 6,0,0.5 diameter 10
      stock {threaded} coupled 3
      """,
  }

  with_design(strip.plus(bonded_main), () => {
    result = run_command("site")
    expect result.exit_code == 1 and rod_lengths(result.stdout).is_empty()
  })
}

// A 40 m by 30 m property with wire along its boundary, turned by 30°.
const turned_site = Sketch {
  fault: "500 at 0,0,0.5",
  step_limit: 1000,
  touch_limit: 280,
  property: "0,0 34.641,20 19.641,45.981 -15,25.981",
  lines: "wire 0,0,0.5 34.641,20,0.5 19.641,45.981,0.5 -15,25.981,0.5 0,0,0.5 diameter 10",
}

test "a site that doesn't face north is mended too" with scenarios {
  set_time_limit(120s)
  with_design(turned_site, () => { expect run_command("site").exit_code == 0 })
}

const close_mesh = Sketch {
  fault: "1000 at 0,0,0.5",
  property: "-4,-4 24,-4 24,24 -4,24",
  lines: "mesh 0,0 20,20 depth 0.5 wires 5 by 5 diameter 10",
}

const beside_pile = close_mesh.plus("metal 21.5,0,0.1 21.5,0,3 diameter 1200")
const beside_slim_pile = close_mesh.plus("metal 21.2,0,0 21.2,0,3 diameter 300")
const beside_tank = close_mesh.plus("metal 21,0,1.8 29,0,1.8 diameter 2500")

const dipping_pipe = Sketch {
  ground: "soil 1000 to 2 then 10",
  fault: "1000 at 0,0,1.6",
  property: "-3,-3 13,-3 13,3 -3,3",
  lines: """
    yard 0,-1 10,-1 10,1 0,1
    metal 0,0,1.6 10,0,1.6 diameter 1000
    """,
}

// The owner's figures, which were solved over the metal's whole skin.
table Thick | design: Sketch   | step_limit: Int | touch_limit: Int | step: F64 | touch: F64 {
  pile      | beside_pile      | 450             | 1020             | 508.0     | 1070.0
  slim_pile | beside_slim_pile | 450             | 1020             | 470.0     | 1003.0
  tank      | beside_tank      | 600             | 1120             | 507.0     | 1165.0
  pipe      | dipping_pipe     | 2000            | 600              | 203.0     | 700.0
}

test "a design that's unsafe beside thick metal fails" with scenarios {
  set_time_limit(120s)
  thick = each(Thick.all)
  drawn = Sketch { ..thick.design, step_limit: thick.step_limit, touch_limit: thick.touch_limit }
  with_design(drawn, () => {
    result = run_command("site --check")
    expect result.exit_code == 1
    expect 0.97 <= number_after("Worst step", result.stdout) / thick.step <= 1.1
    expect 0.97 <= number_after("Worst touch", result.stdout) / thick.touch <= 1.1
  })
}

// Far finer panels give these. Panels that cut into the thin gap under the pipe give 8% less.
test "a pipe whose underside just rests on the better layer isn't put low" with scenarios {
  set_time_limit(120s)
  resting = Sketch {
    ground: "soil 100 to 0.5 then 1",
    fault: "10000 at 0,0,0",
    property: "0,0 4,0 0,4",
    lines: "metal 0,0,0 20,0,0 diameter 1000",
  }

  with_design(resting, () => {
    report = run_command("site --check").stdout
    expect is_near("Voltage rise", report, 1077.0, 0.02)
      and is_near("Worst step", report, 808.0, 0.02)
  })
}
