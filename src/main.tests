// These tests run the real main on a simulated machine. Those here are about its verdict, its
// output files and its refusals. Each other subject has a file whose name begins with `command_`.
import server/scenarios { CommandResult, read_file, run_command, start_command, write_file }
import ./command_reports { thin_design }
import ./sites { pipe, site }
import ./sketch { Sketch }

// Runs the scene on a machine where the file "site" holds the text.
pub fn with_file(text: Str, scene: fn()) {
  scenarios.run(main, autostart: false, files: [("site", text)], scene)
}

pub fn with_design(drawn: Sketch, scene: fn()) { with_file(drawn.text(), scene) }

pub fn redraw(drawn: Sketch) { write_file("site", drawn.text()) }

test "a design within its limits passes" with scenarios {
  with_design(site, () => {
    result = run_command("site")
    expect result.exit_code == 0
    expect result.stdout.contains("Metal that isn't connected to the grid\n  none\n")
    expect result.stdout.contains("\nPASS: all ") and not result.stdout.contains("OVER")
  })
}

test "a design fails if either limit is broken" with scenarios {
  (kind, step_limit, touch_limit) = each(("step", 100, 600), ("touch", 600, 100))
  with_design(Sketch { ..site, step_limit, touch_limit }, () => {
    result = run_command("site --check")
    expect result.exit_code == 1
    expect result.stdout.contains("\nFAIL: ") and not result.stdout.contains("PASS")

    over = result.stdout.lines().filter(line => line.contains("OVER"))
    expect over.size > 0 and over.all(line => line.starts_with("  {kind} "))
  })
}

test "the picture shows drawn, added and loose metal, each in its colour" with scenarios {
  with_design(Sketch { ..site, touch_limit: 400 }.plus(pipe), () => {
    expect run_command("site --svg map.svg").exit_code == 0

    svg = read_file("map.svg") else panic("it wasn't saved")
    expect svg.starts_with("<svg ") and svg.contains("The design passes.")
    lines = svg.split('<').filter(tag => tag.starts_with("line "))
    expect lines.count(tag => tag.contains("#222222")) == 4
    expect lines.count(tag => tag.contains("#b020d0")) == 1
    expect lines.any(tag => tag.contains("#e8590c"))
  })
}

test "the leakages add up to the fault current, and the loose pipe's to nothing" with scenarios {
  with_design(Sketch { ..site, touch_limit: 400 }.plus(pipe), () => {
    expect run_command("site --leakage out.csv").exit_code == 0

    csv = read_file("out.csv") else panic("it wasn't saved")
    var totals = Map<Text, F64>()
    for row in csv.lines()[1..] {
      [line, bonded, .., amperes] = row.split(',').list() else panic("a short row")
      totals.get_or_insert("{line} {bonded}", 0.0) += amperes.to_float() else panic("no number")
    }

    expect totals.keys() == ["6 true", "7 false", "added true"]
    expect totals.values()[1].is_near(0.0, 1e-4) and totals.values().sum().is_near(200.0, 1e-3)
  })
}

test "an output can't replace the design, and one that's lost exits with 3" with scenarios {
  with_design(site, () => {
    expect run_command("site --svg ./site")
      == CommandResult { exit_code: 2, stderr: "earthgrid: an output would overwrite the design\n" }
    expect run_command("site --leakage site").exit_code == 2
    expect run_command("site --leakage out --svg out").exit_code == 2
    expect read_file("site") == site.text()
    expect run_command("site --svg missing/map.svg").exit_code == 3
  })
}

test "two outputs can't be one new file, however it's spelled" with scenarios {
  with_design(site, () => {
    expect run_command("site --svg out --leakage ./out")
      == CommandResult { exit_code: 2, stderr: "earthgrid: both outputs are the same file\n" }
    expect read_file("out") is some(saved) and saved.starts_with("<svg ")
  })
}

test "a picture can't overwrite the design, and a missing folder is lost output" with scenarios {
  (output, exit_code, word) =
    each(("--svg site", 2, "overwrite"), ("--leakage missing/out.csv", 3, "lost"))
  with_file(thin_design, () => {
    result = run_command("site --check {output}")
    expect result.exit_code == exit_code and result.stdout == "" and result.stderr.contains(word)
  })
}

test "a reader that goes away ends the tool with 141" with scenarios {
  with_design(site, () => {
    process = start_command("site")
    process.close_output()
    expect process.wait_for_exit(1m) == 141
  })
}

test "what can't be read or solved exits with 2" with scenarios {
  with_design(site.plus("soil 5"), () => {
    expect run_command("site")
      == CommandResult { exit_code: 2, stderr: "earthgrid: line 7: there's already a soil line\n" }
    expect run_command("x")
      == CommandResult { exit_code: 2, stderr: "earthgrid: \"x\": no such file or folder\n" }
    expect run_command("").exit_code == 2

    redraw(site.plus("yard 0,0 9000,0 0,9000"))
    expect run_command("site").stderr
      == "earthgrid: the samples won't fit in memory; set a wider `sample`\n"
  })
}

test "a bundle of wires that lie inside one another is refused, and isn't guessed at"
    with scenarios {
  bundle = List.filled_by(41, k => "wire 0,0,0.5 20,{F64(k * 6) / 1000.0},0.5 diameter 10\n")
  with_design(site.plus(bundle.join("")), () => {
    result = run_command("site --check")
    expect result.exit_code == 2 and result.stdout == ""
    expect result.stderr.ends_with(": this lies inside other metal, and can't be solved\n")
  })
}

fn expect_refusal(result: CommandResult, words: Str) {
  expect result.exit_code == 2 and result.stdout == "" and result.stderr.contains(words)
}

test "a fault that enters just outside the metal is refused, with its line" with scenarios {
  with_file(thin_design.replace("at 0,0,0.5", "at 0,0.006,0.51"), () => {
    expect_refusal(run_command("site"), "line 2")
  })
}

test "four readings at only three spacings are refused" with scenarios {
  readings = "wenner 1 100\nwenner 2 95\nwenner 4 90\nwenner 2.0 97\n"
  with_file(thin_design.replace("soil 120\n", "") + readings, () => {
    expect_refusal(run_command("site"), "spacings")
  })
}

test "a yard with too many samples is refused" with scenarios {
  with_file(thin_design + "yard 0,0 9000,0 0,9000\n", () => {
    expect_refusal(run_command("site --check"), "sample")
  })
}
