// Runs the command on designs that need more copper: wire, single rods and coupled ones.
import server/scenarios { run_command }
import ./excerpts { is_near, lines_under, number_after, plain_lines }
import ./main { redraw, with_design }
import ./sites { dry_yard, site, threaded }
import ./sketch { Sketch }

test "copper is added until the design passes, and can be pasted into it" with scenarios {
  weak = Sketch { ..site, touch_limit: 300 }.plus("yard 0,0 10,0 10,10 0,10")
  with_design(weak, () => {
    result = run_command("site")
    expect result.exit_code == 0

    added = result.stdout.lines().filter(line => line.starts_with("  wire ") and line.contains(","))
    redraw(weak.plus(added.join("\n")))
    expect added.size > 0 and run_command("site --check").exit_code == 0
  })
}

test "the yard that's named for a lone rod can be pasted in with the added copper" with scenarios {
  lone = Sketch { ..site, lines: "rod 0,0,0.5 length 3 diameter 16" }
  with_design(lone, () => {
    result = run_command("site")
    expect result.exit_code == 0

    lines = result.stdout.lines()
    yards = lines
      .filter_map(line => line.cut_text(" of the ").1)
      .filter(rest => rest.starts_with("yard "))
    added = lines.filter(line => line.starts_with("  wire ") and line.contains(","))
    redraw(lone.plus((yards + added).join("\n")))
    checked = run_command("site --check")
    expect checked.stderr == "" and checked.stdout.lines().last() == lines.last()
  })
}

// A 40 m by 30 m property with wire along its boundary, turned by 30°.
const turned_site = Sketch {
  fault: "500 at 0,0,0.5",
  step_limit: 1000,
  touch_limit: 280,
  property: "0,0 34.641,20 19.641,45.981 -15,25.981",
  lines: "wire 0,0,0.5 34.641,20,0.5 19.641,45.981,0.5 -15,25.981,0.5 0,0,0.5 diameter 10",
}

test "a site that doesn't face north is mended too" with scenarios {
  set_time_limit(120s)
  with_design(turned_site, () => { expect run_command("site").exit_code == 0 })
}

test "the materials list counts the rods that were taken from stock" with scenarios {
  cramped = Sketch { ..site, touch_limit: 50, property: "0,0 10,0 10,10 0,10" }
  with_design(cramped.plus("stock 3 rods length 6 diameter 16"), () => {
    result = run_command("site")
    expect result.exit_code == 1

    lines = plain_lines(result.stdout)
    expect lines.count(line => line.starts_with("rod ")) == 3
    expect lines.has("Rod, 16 mm × 6 m 0 3 3") and lines.has("Rods used from stock: 3 of 3")
    expect lines.any(line => line.starts_with("Wire, 10 mm 40.0 m "))
  })
}

// The lengths of the added rods, in metres.
fn rod_lengths(report: Str) -> List<F64> {
  lines_under("Added copper", report)
    .filter(line => line.starts_with("rod "))
    .map(line => number_after("length", line))
}

test "coupled rods reach the good soil, and are listed by their lengths" with scenarios {
  set_time_limit(120s)
  with_design(dry_yard("{threaded} coupled 3"), () => {
    result = run_command("site")
    lengths = rod_lengths(result.stdout)
    expect result.exit_code == 0 and lengths.has(9.0)
    expect lengths.all(length => [3.0, 6.0, 9.0].has(length))

    lines = plain_lines(result.stdout)
    for length in [3.0, 6.0, 9.0] {
      count = lengths.count(each => each == length)
      expect lines.has("Rod, 16 mm × {length} m 0 {count} {count}") == (count > 0)
    }

    expect lines.has("Rods used from stock: {lengths.sum() / 3.0} of 500")
  })
}

test "rods that can't be coupled far enough stop short, and the design fails" with scenarios {
  set_time_limit(120s)
  with_design(dry_yard("{threaded} coupled 2"), () => {
    result = run_command("site")
    expect result.exit_code == 1 and rod_lengths(result.stdout).max() == 6.0
  })
}

test "without `coupled`, or with `coupled 1`, rods are driven singly" with scenarios {
  set_time_limit(120s)
  with_design(dry_yard(threaded), () => {
    result = run_command("site")
    expect result.exit_code == 1 and result.stdout.contains(" 9009.7 V  limit 900 V\n")

    redraw(dry_yard("{threaded} coupled 1"))
    expect run_command("site") == result
  })
}

test "short rods are coupled in whole lengths, and can be pasted in" with scenarios {
  set_time_limit(120s)
  design = dry_yard("500 rods length 2.4 diameter 16 coupled 10")
  with_design(design, () => {
    result = run_command("site")
    multiples = [2.4, 4.8, 7.2, 9.6, 12.0, 14.4, 16.8, 19.2, 21.6, 24.0]
    expect result.exit_code == 0
    expect rod_lengths(result.stdout).all(length => multiples.has(length))

    redraw(design.plus(lines_under("Added copper", result.stdout).join("\n")))
    pasted = run_command("site --check")
    expect pasted.exit_code == 0
    expect pasted.stdout.cut_text("Worst remaining").1
      == result.stdout.cut_text("Worst remaining").1
  })
}

test "`--check` adds no coupled rod" with scenarios {
  with_design(dry_yard("{threaded} coupled 3"), () => {
    result = run_command("site --check")
    expect result.exit_code == 1 and lines_under("Added copper", result.stdout) == ["none"]
    expect is_near("Worst touch", result.stdout, 28_020.0, 0.02)
  })
}

test "a coupling that isn't a whole number from 1 to 10 exits with 2" with scenarios {
  with_design(dry_yard("{threaded} coupled {each("0", "11", "2.5")}"), () => {
    result = run_command("site")
    expect result.exit_code == 2 and result.stderr.starts_with("earthgrid: line 8: ")
  })
}

// It runs along y = 0, a metre under the wire there.
const bonded_main = "metal -5,0,1.5 11,0,1.5 diameter 300\nwire 3,0,0.5 3,0,1.5 diameter 10"

test "rods stand clear of a bonded water main" with scenarios {
  set_time_limit(120s)
  with_design(dry_yard("{threaded} coupled 3").plus(bonded_main), () => {
    result = run_command("site")
    rods = lines_under("Added copper", result.stdout).filter(line => line.starts_with("rod "))
    expect result.exit_code == 0 and rods.size > 0
    expect rods.all(line => line.split(',').get(1)?.to_float() is some(y) and y >= 0.458)
  })
}

test "a strip of land right over a main gets no rod, and fails" with scenarios {
  set_time_limit(120s)
  strip = Sketch {
    ..dry_yard(threaded),
    property: "0,-0.1 6,-0.1 6,0.1 0,0.1",
    lines: """
      yard 0,-0.1 6,-0.1 6,0.1 0,0.1
      wire 0,0,0.5 6,0,0.5 diameter 10
      stock {threaded} coupled 3
      """,
  }

  with_design(strip.plus(bonded_main), () => {
    result = run_command("site")
    expect result.exit_code == 1 and rod_lengths(result.stdout).is_empty()
  })
}
