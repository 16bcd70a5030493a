// Runs the command on designs whose soil is fitted to a survey.
import server/scenarios { run_command }
import ./excerpts { is_near, number_after, section_of }
import ./main { redraw, with_design }
import ./sites { yard_in }

// Each reading is a spacing and a resistivity.
fn survey(readings: [(Int, Int)]) -> Text {
  readings.map(((spacing, measured)) => "wenner {spacing} {measured}").join("\n")
}

fn doubling(values: [Int]) -> Text {
  survey(List.filled_by(values.size, k => (2.pow(k), values[k])))
}

test "rods are chosen to reach the clay that a survey shows" with scenarios {
  set_time_limit(600s)
  stock = "stock 8 rods length 6 diameter 16"
  with_design(yard_in(doubling([491, 443, 288, 107, 55, 51]), 900, 900).plus(stock), () => {
    result = run_command("site")
    expect result.exit_code == 0 and is_near("Worst touch", result.stdout, 5010.0, 0.02)
    expect is_near("survey\n  soil", result.stdout, 500.0, 0.02)
    expect number_after("Rods used from stock:", result.stdout) > 0.0
    expect number_after("120.0 m", result.stdout) <= 120.0
  })
}

test "a noisy survey is listed in the file's order, and its soil can be pasted in" with scenarios {
  set_time_limit(120s)
  readings = survey([(8, 360), (1, 112), (32, 735), (2, 131), (16, 590), (4, 233)])
  with_design(yard_in(readings, 1000, 1600), () => {
    result = run_command("site --check")
    expect result.exit_code == 1 and is_near("Worst touch", result.stdout, 1840.0, 0.02)

    section = section_of("Soil from the survey", result.stdout)
    expect section == """
      Soil from the survey
        soil 102.6 to 2.086 then 999.5
         8 m  measured  360 Ω·m  fitted  370.2 Ω·m  error   2.8%
         1 m  measured  112 Ω·m  fitted  109.2 Ω·m  error  -2.5%
        32 m  measured  735 Ω·m  fitted  752.7 Ω·m  error   2.4%
         2 m  measured  131 Ω·m  fitted  138.1 Ω·m  error   5.4%
        16 m  measured  590 Ω·m  fitted  561.2 Ω·m  error  -4.9%
         4 m  measured  233 Ω·m  fitted  222.8 Ω·m  error  -4.4%
        Misfit 3.9%
      """
    expect result.stdout.contains("%\n\nSurface voltage\n")

    redraw(yard_in(section.lines()[1], 1000, 1600))
    expect run_command("site --check").stdout == result.stdout.replace("{section}\n\n", "")
  })
}

test "a flat survey gives uniform soil, and pasting that in gives the same copper" with scenarios {
  set_time_limit(120s)
  readings = doubling([151, 148, 153, 150, 147, 152])
  with_design(yard_in(readings, 700, 1780), () => {
    result = run_command("site --check")
    expect result.exit_code == 0 and is_near("Worst touch", result.stdout, 1726.0, 0.02)
    expect result.stdout.starts_with("1000 A into soil of 150.1 Ω·m\n")

    section = section_of("Soil from the survey", result.stdout)
    expect section.lines()[1] == "  soil 150.1" and section.ends_with("\n  Misfit 1.4%")

    redraw(yard_in(readings, 700, 1500))
    mended = run_command("site").stdout
    redraw(yard_in("soil 150.1", 700, 1500))
    expect run_command("site").stdout == mended.replace("{section}\n\n", "")
    expect mended.contains("with additions")
  })
}

test "a survey of three layers is refused, but its best soil may still be entered" with scenarios {
  set_time_limit(120s)
  with_design(yard_in(doubling([100, 160, 400, 380, 150, 60]), 5000, 5000), () => {
    result = run_command("site --check")
    expect result.exit_code == 2 and result.stdout == ""
    expect result.stderr.contains("the least misfit is 42.")

    offered = result.stderr.cut_text("with: ").1 else panic("no soil is offered")
    redraw(yard_in(offered, 5000, 5000))
    expect run_command("site --check").exit_code == 0
  })
}
