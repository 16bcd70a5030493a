// Holds the default settings against finer ones, on generated sites.
import math
import vectors { vec2 }
import ./assessment { Assessment, assess }
import ./design { Design }
import ./outcome
import ./plan { toward }
import ./safety { most_volts }
import ./sketch { Sketch }
import ./soil { Lower, Soil }

type Across = Int where 0 <= it <= 9

table Cover | metres: F64 {
  usual     | 0.5
  least     | 0.3
  deep      | 1.5
  very_deep | 6.0
  slight    | 0.2
  dusting   | 0.03
  bare      | 0.0
}

table Gauge | mm: Int {
  wire      | 10
  post      | 50
  pipe      | 150
  pile      | 600
  pier      | 1500
}

// In steps of 70 cm, so that ends and joints fall anywhere along a segment.
data End { x: Across, y: Across, cover: Cover }

fn End.text(self, deeper: F64 = 0.0) -> Text {
  "{F64(@x * 7) / 10.0},{F64(@y * 7) / 10.0},{@cover.metres + deeper}"
}

type Piece = upright(End, Gauge) | run(End, End, Gauge) | mesh(Cover)
type Others = List<Piece> where it.size <= 4

// Returns the piece's line, and a place on it.
fn Piece.drawing(self) -> (Text, Text) {
  match self {
    :upright(top, gauge) => ("metal {top.text()} {top.text(3.1)} diameter {gauge.mm}", top.text())
    :run(from, to, gauge) => {
      // A conductor has to be longer than it's thick.
      is_stub = max((from.x - to.x).abs(), (from.y - to.y).abs()) < 3
      (
        "metal {from.text()} {to.text(if is_stub { 8.0 } else { 0.0 })} diameter {gauge.mm}",
        from.text(),
      )
    }
    :mesh(cover) =>
      ("mesh 0,0 6.3,4.9 depth {cover.metres} wires 3 by 2 diameter 10", "0,0,{cover.metres}")
  }
}

// The fault enters the first piece. The others are bonded or not, as they happen to fall.
data Site { first: Piece, others: Others, has_yard: Bool }

fn Site.design(self) -> Design {
  (line, entry) = @first.drawing()
  Sketch {
    fault: "100 at {entry}",
    property: "-2,-2 8,-2 8,8 -2,8",
    lines: """
      {if @has_yard { "yard 1,1 5,1.3 4,4 1,3.5" } else { "" }}
      {line}
      {@others.map(piece => piece.drawing().0).join("\n")}
      """,
  }.design()
}

// The worst step and the worst touch, as shares of what the finer assessment finds.
fn shares(site: Assessment, finer: Assessment) -> [F64; 2] {
  [
    most_volts(safety.steps(site.readings)) / most_volts(safety.steps(finer.readings)),
    most_volts(safety.touches(site.readings)) / most_volts(safety.touches(finer.readings)),
  ]
}

// Too high would be a hidden margin, so this holds both ways.
test "the default `segment` gives the steps and touches of `segment 0.25`" (site: Site) {
  set_time_limit(120s)
  design = site.design()
  finer = assess(Design { ..design, segment_length: 0.25 })
  expect shares(assess(design), finer).all(share => share.is_near(1.0, 0.02))
}

test "the default settings find the worst step and touch that finer ones do" (site: Site) {
  set_time_limit(120s)
  design = site.design()
  finer = assess(Design { ..design, segment_length: 0.25, sample_spacing: 0.25 })
  expect shares(assess(design), finer).all(share => share >= 0.98)
}

type Percent = Int where 0 <= it <= 100

// The boundary is often at the depth of some metal, and the contrast is often the greatest.
type Boundary = with_metal | with_deep_metal | between(Percent)
type Contrast = lowest | highest | between(Percent)

fn Site.in_layers(self, boundary: Boundary, contrast: Contrast) -> Design {
  depth = match boundary {
    :with_metal => 500
    :with_deep_metal => 1500
    :between(percent) => 500 + percent * 37
  }

  resistivity = match contrast {
    :lowest => 1.0
    :highest => 10_000.0
    :between(percent) => 10.0.pow(F64(percent) / 25.0)
  }

  Design {
    ..@design(),
    ground: :entered(Soil { resistivity: 100.0, lower: Lower { depth, resistivity } }),
  }
}

test "in layers too, the default settings find the worst step and touch that finer ones do" (
  site: Site,
  boundary: Boundary,
  contrast: Contrast,
) {
  set_time_limit(300s)
  design = site.in_layers(boundary, contrast)
  finer = assess(Design { ..design, segment_length: 0.25, sample_spacing: 0.25 })
  expect shares(assess(design), finer).all(share => share >= 0.98)
}

test "two equal layers give the uniform answer" (site: Site, boundary: Boundary) {
  set_time_limit(120s)
  (equal, uniform) = (assess(site.in_layers(boundary, :between(50))), assess(site.design()))
  expect equal.readings == uniform.readings and equal.field.voltages == uniform.field.voltages
}

const square = Sketch {
  fault: "100 at 0,0,0.5",
  lines: "mesh 0,0 10,10 depth 0.5 wires 2 by 2 diameter 10",
}

const surfacing_wire = square.plus("wire 0,0,0.5 -7,-4,0 diameter 10")
const thick_rim = square.plus("metal -2.654,0.403,0.1 10,-0.018,0.1 diameter 600")

const loose_pile_in_reach = Sketch {
  fault: "100 at 0,0,0.02",
  lines: """
    mesh 0,0 8.108,13.3 depth 0.02 wires 6 by 3 diameter 12
    metal 2.6,9,0.02 2.6,9,3.02 diameter 600
    yard 3,3 5.108,3 5.108,10.3 3,10.3
    """,
}

const post_beside_loose_pipe = Sketch {
  fault: "100 at 2.8,2.8,0.5",
  lines: """
    metal 2.8,2.8,0.5 2.8,2.8,3.6 diameter 50
    metal 4.9,1.4,0 4.9,1.4,3.1 diameter 10
    metal 6.3,0,0.3 0,4.2,0.03 diameter 600
    """,
}

const outnumbered_peak = Sketch {
  fault: "100 at 3.5,0.7,1.5",
  lines: """
    metal 3.5,0.7,1.5 3.5,0.7,4.6 diameter 50
    metal 1.4,2.8,0.5 1.4,2.8,3.6 diameter 10
    metal 0,1.4,0.4 5.6,2.1,0 diameter 600
    metal 2.1,1.4,0.5 2.1,1.4,3.6 diameter 150
    yard 1,1 5,1.3 4,4 1,3.5
    """,
}

const rim_of_a_pile = Sketch {
  fault: "100 at 2.8,1.4,0",
  lines: """
    metal 2.8,1.4,0 2.8,1.4,3.1 diameter 600
    mesh 0,0 6.3,4.9 depth 0 wires 3 by 2 diameter 10
    mesh 0,0 6.3,4.9 depth 0.2 wires 3 by 2 diameter 10
    yard 1,1 5,1.3 4,4 1,3.5
    """,
}

const post_at_the_end_of_reach = Sketch {
  fault: "100 at 2.8,5.6,0",
  lines: """
    metal 2.8,5.6,0 2.8,5.6,3.1 diameter 150
    metal 0.7,4.9,0.3 3.5,2.8,0.8 diameter 1500
    mesh 0,0 6.3,4.9 depth 0.5 wires 3 by 2 diameter 10
    """,
}

const trough_a_stride_from_a_tip = Sketch {
  fault: "100 at 0,2,0.5",
  lines: """
    metal 0,2,0.5 0,3.1,0.05 diameter 10
    mesh 0,0 6.3,4.9 depth 0 wires 3 by 2 diameter 10
    """,
}

const narrow_peaks: List<Sketch> = [
  trough_a_stride_from_a_tip,
  surfacing_wire,
  thick_rim,
  loose_pile_in_reach,
  post_beside_loose_pipe,
  outnumbered_peak,
  rim_of_a_pile,
  post_at_the_end_of_reach,
]

test "the default samples don't miss a narrow peak above shallow metal" {
  set_time_limit(120s)
  design = each(narrow_peaks).design()
  finer = assess(Design { ..design, sample_spacing: 0.25 })
  expect shares(assess(design), finer).all(share => share >= 0.98)
}

test "a step from a loose wire at the surface, just past a buried tip, is found" {
  set_time_limit(120s)
  design = Sketch {
    fault: "1000 at 0,1.4,0.5",
    step_limit: 1000,
    touch_limit: 1000,
    property: "-5,-5 15,-5 15,15 -5,15",
    lines: """
      metal 0,1.4,0.5 0,4.2,0.03 diameter 10
      metal 5.6,1.4,0.5 5.6,1.4,3.6 diameter 150
      mesh 0,0 6.3,4.9 depth 0 wires 3 by 2 diameter 10
      mesh 0,0 6.3,4.9 depth 0.8 wires 3 by 2 diameter 10
      """,
  }.design()

  (site, finer) =
    (assess(design), assess(Design { ..design, segment_length: 0.25, sample_spacing: 0.25 }))
  expect not site.passes and not finer.passes
  expect shares(site, finer).all(share => share.is_near(1.0, 0.02))
}

// A bonded wire that rises to within a few centimetres of a loose one, which lies along x = 0.
data Tip { aside: Across, along: Across, depth: Across, rise: Across }

// The finer settings can miss this peak too, so it's held against a search of its own.
test "wherever a tip comes close under a loose wire, the worst step is found" (tip: Tip) {
  set_time_limit(120s)
  (y, depth) = (3.0 + F64(tip.along) * 0.11, 0.02 + F64(tip.depth) * 0.01)
  start = "{F64(tip.aside) * 0.03},1,{depth + F64(tip.rise + 1) * 0.05}"
  site = Sketch {
    fault: "100 at {start}",
    lines: """
      wire {start} 0,{y},{depth} diameter 10
      wire 0,0,0 0,5,0 5,5,0 diameter 10
      """,
  }.assessed()

  searched = List.filled_by(60 * 100, k => {
    foot = vec2(0.0, y + F64(k / 100 - 30) / 100.0)
    safety.measure(site.field, :step(foot, foot + toward(F64(k % 100) * math.tau / 100.0)))
  })

  expect most_volts(safety.steps(site.readings)) >= 0.98 * most_volts(searched)
}

test "a loose wire at the surface feels how the current shifts in a pier that's metres away" {
  design = Sketch {
    fault: "100 at 0.7,4.9,0.8",
    lines: """
      metal 0.7,4.9,0.8 0.7,4.9,3.9 diameter 1500
      metal 0.7,3.5,0.5 0.7,3.5,3.6 diameter 50
      metal 4.2,6.3,0 0.7,4.2,0.3 diameter 50
      """,
  }.design()

  finer = assess(Design { ..design, segment_length: 0.25 })
  expect shares(assess(design), finer).all(share => share.is_near(1.0, 0.005))
}

test "a design with added copper is judged as finely as a drawn one" {
  set_time_limit(120s)
  (step_limit, touch_limit) = each((150, 900), (900, 400))
  design = Sketch {
    step_limit,
    touch_limit,
    property: "-4,-4 9,-4 9,9 -4,9",
    lines: """
      stock 2 rods length 3 diameter 16
      mesh 0,0 5,4 depth 0.5 wires 2 by 2 diameter 10
      """,
  }.design()

  solved = outcome.solve(design, true)
  finer = assess(Design { ..design, segment_length: 0.25, sample_spacing: 0.25 }, solved.added)
  expect solved.finished.passes and not solved.added.is_empty()
  expect shares(solved.finished, finer).all(share => share.is_near(1.0, 0.02))
}

test "coupled rods that cross into good soil are judged as finely too" {
  set_time_limit(120s)
  design = Sketch {
    ground: "soil 1000 to 8 then 20",
    fault: "500 at 0,0,0.5",
    step_limit: 600,
    property: "0,0 6,0 6,4 0,4",
    lines: """
      stock 500 rods {each("length 3 diameter 16 coupled 3", "length 2.4 diameter 16 coupled 10")}
      mesh 0,0 6,4 depth 0.5 wires 2 by 2 diameter 10
      """,
  }.design()

  solved = outcome.solve(design, true)
  finer = assess(Design { ..design, segment_length: 0.25, sample_spacing: 0.25 }, solved.added)
  expect solved.finished.passes and solved.added.any(added => added.to.depth > 8000)
  expect shares(solved.finished, finer).all(share => share.is_near(1.0, 0.02))
}

test "layers that hardly differ give the uniform steps and touches beside a pile" {
  drawn = Sketch {
    fault: "1000 at 10,8,0.5",
    step_limit: 1200,
    touch_limit: 3000,
    lines: """
      mesh 0,0 10,8 depth 0.5 wires 2 by 2 diameter 10
      metal 0,0,0.45 0,0,3 diameter 600
      """,
  }

  layered = Sketch { ..drawn, ground: "soil 100 to 0.5 then 99.9" }
  expect shares(layered.assessed(), drawn.assessed()).all(share => share.is_near(1.0, 0.005))
}
