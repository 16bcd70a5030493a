import vectors { vec2 }
import ./excerpts { lines_under }
import ./sketch { Sketch }

test volts {
  0.0       => "0.0 V"
  650.0     => "650.0 V"
  650.00001 => "650.1 V"
  649.91    => "650.0 V"
  838.2     => "838.2 V"
}

test amperes {
  814.04 => "814.0 A"
  813.96 => "814.0 A"
  -0.04  => "0.0 A"
}

test "metal is marked just when it floats above the touch limit" {
  limits = Limits { step: each(100.0, 900.0), touch: 500.0 }
  expect floating(500.0, limits) == "floats at 500.0 V"
  expect floating(500.001, limits) == "floats at 500.1 V, above the touch limit"
}

test "the least voltage that's over a limit looks over it, and one at the limit doesn't" {
  for tenths in 1..20_000 {
    limit = F64(tenths) / 10.0
    expect volts(limit) == "{tenths / 10}.{tenths % 10} V"
    over = limit.nextafter(F64.infinity())
    expect volts(over) == "{(tenths + 1) / 10}.{(tenths + 1) % 10} V"
  }
}

// It fails as it's drawn, and added copper mends it.
fn solved(may_add: Bool) -> Outcome {
  drawn = Sketch {
    step_limit: 280,
    touch_limit: 190,
    property: "-9,-9 17,-9 17,12 -9,12",
    lines: """
      yard 0,0 3,0 3,4 0,4
      yard 5,0 8,0 8,4 5,4
      stock 2 rods length 3 diameter 16
      mesh 0,0 8,4 depth 0.5 wires 2 by 2 diameter 10
      metal 4,-9,3 4,30,3 diameter 100
      metal 30,2,0 30,2,1 diameter 50
      """,
  }

  outcome.solve(drawn.design(), may_add)
}

fn worst_as_printed(site: Assessment, is_step: Bool) -> Text {
  var most = 0.0
  for reading in site.readings {
    if (reading.probe is :step(_, _)) == is_step { most = max(most, reading.volts) }
  }

  volts(most)
}

test "the figures are the drawn grid's, and then the finished grid's" {
  both = solved(true)
  (drawn, finished) = (both.drawn, both.finished)
  (before, after) = (drawn.field.voltages[0], finished.field.voltages[0])
  expect lines_under("200 A into soil of 100 Ω·m", text(both)) == [
    "as drawn with additions",
    "Resistance {(before / 200.0).to_fixed(3)} Ω {(after / 200.0).to_fixed(3)} Ω",
    "Voltage rise {volts(before)} {volts(after)}",
    "Worst touch {worst_as_printed(drawn, false)} {worst_as_printed(finished, false)} limit 190 V",
    "Worst step {worst_as_printed(drawn, true)} {worst_as_printed(finished, true)} limit 280 V",
    "Segments {drawn.field.segments.size} {finished.field.segments.size}",
    "Touch is sampled in and within 1 m of the yard 0,0 3,0 3,4 0,4",
    "Touch is sampled in and within 1 m of the yard 5,0 8,0 8,4 5,4",
  ]
}

test "each piece of unconnected metal is listed, with its line and its own voltage" {
  both = solved(each(false, true))
  floating = both.finished.field.voltages
  expect lines_under("Metal that isn't connected", text(both)) == [
    "line 10 metal 4,-9,3 4,30,3 diameter 100 floats at {volts(floating[1])}, above the touch limit",
    "line 11 metal 30,2,0 30,2,1 diameter 50 floats at {volts(floating[2])}",
  ]
}

const unconnected = "Metal that isn't connected to the grid"
const bonded = "Other metal that's bonded to the grid"

// The lines that are given begin at line 7.
fn checked(lines: Str) -> Text {
  design = Sketch {
    property: "0,0 4,0 0,4",
    lines: """
      wire 0,0,0.5 4,0,0.5 diameter 10
      {lines}
      """,
  }.design()

  text(outcome.solve(design, false))
}

// The wire is inside the first piece, so the pipe's two like pieces share all the current.
test "each straight piece of bonded metal has its own row and its own current" {
  report = checked("""
    metal 5,0,0.5 -1,0,0.5 -1,6,0.5 diameter 100
    metal 1,0,0.5 2,0,0.5 diameter 50
    """)
  expect lines_under(bonded, report) == [
    "line 7 metal 5,0,0.5 -1,0,0.5 diameter 100 leaks 100.0 A",
    "line 7 metal -1,0,0.5 -1,6,0.5 diameter 100 leaks 100.0 A",
    "line 8 metal 1,0,0.5 2,0,0.5 diameter 50 leaks 0.0 A",
  ]
}

// It runs north from the wire's line, and reaches the wire only if it's level with it.
data Crossing { is_metal: Bool, is_level: Bool }
type Crossings = List<Crossing> where it.size <= 4

test "every piece of metal is printed in just one list, in the file's order" (pieces: Crossings) {
  var lines = "", joined = List<Text>(), loose = List<Text>()
  for x, piece in pieces {
    (kind, depth) =
      (if piece.is_metal { "metal" } else { "wire" }, if piece.is_level { 0.5 } else { 1.0 })
    line = "{kind} {x},0,{depth} {x},2,{depth} diameter 50"
    lines.add("{line}\n")
    if not piece.is_level { loose.push("line {x + 7} {line}") }
    if piece.is_level and piece.is_metal { joined.push("line {x + 7} {line}") }
  }

  report = checked(lines)
  for (title, remark, wanted) in [(unconnected, " floats ", loose), (bonded, " leaks ", joined)] {
    rows = lines_under(title, report).map(row => copy row.cut_text(remark).0)
    expect rows == if wanted.is_empty() { ["none"] } else { wanted }
  }
}

test "all the added copper is printed just as it was judged, and is weighed" {
  both = solved(true)
  printed = lines_under("Added copper", text(both)).join("\n")
  read_back = Sketch { lines: "rod 0,0,0 length 1 diameter 9\n{printed}" }.design()
  expect both.added.size > 6 and read_back.conductors[1..] == both.added

  // 24 m of 10 mm copper is 16.9 kg.
  kg = materials.mass(both.added)
  expect lines_under("Materials", text(both))
    .has("As solid copper 17 kg {kg.to_fixed(0)} kg {(kg + 16.889).to_fixed(0)} kg")
}

test "the worst spots begin with the finished grid's worst, and say where it is" {
  both = solved(each(false, true))
  site = both.finished
  rows = lines_under("Worst remaining spots", text(both))
  mark = if site.passes { "ok" } else { "OVER" }
  worst_touch = touches(site.readings).max_by(reading => reading.volts) else panic("no touches")
  feet = worst_touch.probe.spot().map(metres => metres.round_to(2) + 0.0)
  expect rows.size == 8
  expect rows[0] == "touch {worst_as_printed(site, false)} {mark} at {feet.x},{feet.y}"
  expect rows[5].starts_with("step {worst_as_printed(site, true)} ")
}

test "a touch on unconnected metal names that metal's line" {
  expect whereabouts(:touch(vec2(31.0, 2.0), 2), solved(false).finished)
    == "at 31,2, on the unconnected metal of line 11"
}

test "the verdict is the finished grid's, and counts the readings that are over" {
  (mended, unmended) = (solved(true), solved(false))
  total = mended.finished.readings.size.with_commas()
  expect text(mended)
    .ends_with("\nPASS: all {total} sampled steps and touches are within their limits.\n")

  readings = unmended.finished.readings
  over = readings.count(each => each.volts > if each.probe is :step(_, _) { 280.0 } else { 190.0 })
  expect text(unmended).contains("\nFAIL: {over.with_commas()} of {readings.size.with_commas()} ")
}
