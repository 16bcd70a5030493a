// These tests hold the samples against the ground that NOTES.md describes. They say where that is
// by its coordinates, so that they share no geometry with the code.
import vectors { vec2 }
import ./design { Limits }
import ./fixtures
import ./notation
import ./plan { Spot }
import ./safety { most_volts }
import ./sketch { Sketch }

fn site(lines: Str) -> Assessment {
  Sketch {
    fault: "100 at 0,0,0.5",
    property: "0,0 4,0 0,4",
    lines: """
      mesh 0,0 4,4 depth 0.5 wires 2 by 2 diameter 10
      {lines}
      """,
  }.assessed()
}

fn Assessment.step_spots(self) -> List<Spot> {
  safety.steps(@readings).map(reading => reading.probe.spot())
}

fn Assessment.touch_spots(self, group: Size) -> List<Spot> {
  touches = @readings.filter(reading => reading.probe is :touch(_, metal) and metal == group)
  touches.map(reading => reading.probe.spot())
}

// A rectangle of ground, which may be just a line or a point.
data Patch { west: F64, south: F64, east: F64, north: F64 }

fn patch(west: F64, south: F64, east: F64, north: F64) -> Patch {
  Patch { west, south, east, north }
}

fn Patch.yard_line(self) -> Text {
  "yard {@west},{@south} {@east},{@south} {@east},{@north} {@west},{@north}\n"
}

fn Patch.distance(self, spot: Spot) -> F64 {
  (spot.x - spot.x.clamp(@west, @east)).hypot(spot.y - spot.y.clamp(@south, @north))
}

// Spots all over the patch, and for `margin` metres around it.
fn Patch.spots(self, margin: F64) -> List<Spot> {
  low = vec2(@west - margin, @south - margin)
  extent = vec2(@east + margin, @north + margin) - low
  List.filled_by(24 * 24, k => low + vec2(extent.x * F64(k % 24), extent.y * F64(k / 24)) / 23.0)
}

fn Patch.spots_within(self, reach: F64) -> List<Spot> {
  @spots(reach).filter(spot => @distance(spot) <= reach + 1e-9)
}

// The farthest that any of the wanted spots is from a sample.
fn widest_gap(wanted: [Spot], samples: [Spot]) -> F64 {
  gaps = wanted.map(spot => samples.map(each => (each - spot).length()).min() else F64.infinity())
  gaps.max() else panic("no spots are wanted")
}

// A touch is within reach of a yard or of metal, and each spot within reach has one nearby.
fn expect_touches(samples: [Spot], patches: [Patch], reach: F64, gap: F64) {
  expect samples.all(spot => patches.any(each => each.distance(spot) <= reach + 0.001))
  for each in patches { expect widest_gap(each.spots_within(reach), samples) <= gap }
}

type Offset = Int where -40 <= it <= 40
type Side = Int where 1 <= it <= 25

// In steps of 30 cm, so that most sides are off the lattice.
data Plot { x: Offset, y: Offset, width: Side, height: Side }
type Plots = List<Plot> where 1 <= it.size <= 3

fn Plot.patch(self) -> Patch {
  patch(F64(@x) * 0.3, F64(@y) * 0.3, F64(@x + @width) * 0.3, F64(@y + @height) * 0.3)
}

// No point of a square is farther from a corner than 0.71 of its side.
test "touches cover every yard and its reach, and steps go 5 m beyond" (plots: Plots) {
  yards = plots.map(plot => plot.patch())
  found = site(yards.map(yard => yard.yard_line()).join(""))
  expect_touches(found.touch_spots(grid), yards, 1.0, 1.0)
  for each in yards + [patch(0, 0, 4, 4)] {
    expect widest_gap(each.spots(5.0), found.step_spots()) <= 0.71
  }
}

test "a yard far from the grid fails the design, wherever it's listed" {
  (near, far) = ("yard 0,0 4,0 4,4 0,4\n", "yard 30,0 40,0 40,10 30,10\n")
  expect site(near).passes

  found = site(each(near + far, far + near))
  expect not found.passes
  expect_touches(found.touch_spots(grid), [patch(0, 0, 4, 4), patch(30, 0, 40, 10)], 1.0, 0.71)
}

test "with no yard, touches cover the bonded metal's hull, and added copper doesn't widen it" {
  drawn = site("metal 9,0,1 9,4,1 diameter 50")
  found = assess(drawn.design, [fixtures.wire(0, 0, -9, 0)])
  expect_touches(found.touch_spots(grid), [patch(0, 0, 4, 4)], 1.0, 0.71)
  expect widest_gap(patch(-9, 0, 4, 4).spots(5.0), found.step_spots()) <= 0.71
}

table Surroundings | lines: Str                             | low: (F64, F64)             | high: (F64, F64) {
  pipe_nearby      | "metal 9,-8,1 9,4,1 diameter 50"       | (-5.0, -13.0)               | (14.0, 9.0)
  loose_pipeline   | "metal -90,9,1 90,9,1 diameter 50"     | (-20.0, -5.0)               | (24.0, 14.0)
  bonded_pipeline  | "metal 2,-90,0.5 2,90,0.5 diameter 50" | (-5.0, -20.0)               | (9.0, 24.0)
  loose_wire       | "wire 9,0,1 90,0,1 diameter 10"        | (-5.0, -5.0)                | (24.0, 9.0)
  bonded_wire      | "wire 4,0,0.5 90,0,0.5 diameter 10"    | (-5.0, -5.0)                | (95.0, 9.0)
  second_yard      | "yard 40,0 44,0 44,4\nmetal 9,0,1 90,0,1 diameter 50" | (-5.0, -5.0) | (64.0, 9.0)
}

test "a map stops 20 m past the yards and the bonded copper" {
  around = each(Surroundings.all)
  area = site("yard 0,0 4,0 4,4 0,4\n{around.lines}").area()
  expect (area.low.x, area.low.y) == around.low and (area.high.x, area.high.y) == around.high
}

test "added copper takes the map farther along a pipeline" {
  drawn = site(Surroundings.loose_pipeline.lines)
  expect assess(drawn.design, [fixtures.wire(0, 0, -9, 0)]).area().low.x == -29.0
}

type Station = Int where -2 <= it <= 2

test "the default yard reads back as it's written, and holds all the bonded metal" (
  tips: List<(Station, Station)>,
) {
  spokes = tips.map(((x, y)) => "wire 0,0,0.5 {x},{y},1 diameter 10").join("\n")
  design = Sketch {
    fault: "100 at 0,0,0.5",
    property: "0,0 4,0 0,4",
    lines: """
      rod 0,0,0.5 length 3 diameter 16
      {spokes}
      """,
  }.design()

  [yard] = yards(design) else panic("there's one default yard")
  written = yard.corners.map(corner => notation.point_text(corner)).join(" ")
  expect notation.outline(written.words().list()) == yard
  expect design.conductors.all(metal => yard.covers(metal.from.point, metal.to.point))
}

test "the samples are as close as `sample` says" {
  spacing = each(0.25, 0.5, 2.0)
  found = site("sample {spacing}\nmetal 20,0,1 20,8,1 diameter 50")
  expect widest_gap(patch(0, 0, 4, 4).spots(5.0), found.step_spots()) <= 0.71 * spacing
  expect widest_gap(patch(0, 0, 4, 4).spots(0.0), found.touch_spots(grid)) <= 0.71 * spacing
  expect widest_gap(patch(0, -1, 4, -1).spots(0.0), found.touch_spots(grid)) <= 0.5 * spacing

  // Beside a pipe that's 1 m deep, the worst steps begin about 0.62 m out.
  for x in [19.38, 20.62] {
    expect widest_gap(patch(x, 0, x, 8).spots(0.0), found.step_spots()) <= 0.51 * spacing
  }
}

// Each is 20 mm thick, and shows above the ground from x = 20 to `east`.
table Exposed | places: Str           | east: F64 {
  post        | "20,0,0 20,0,1"       | 20.0
  rail        | "20,0,0 28,0,0"       | 28.0
  sunken_rail | "28,0,0.01 20,0,0.01" | 28.0
  dipping     | "20,0,0 28,0,0.02"    | 24.0
  rising      | "28,0,0.04 20,0,0"    | 22.0
}

test "metal can be touched all along the part that shows, at its own voltage" {
  metal = each(Exposed.all)
  found = site("metal {metal.places} diameter 20")
  expect_touches(found.touch_spots(1), [patch(20, 0, metal.east, 0)], 1.01, 0.75)
}

test "a rail that's bonded is touched at the grid's voltage, and one that's buried can't be" {
  rail = "yard 0,0 4,0 4,4 0,4\nwire 4,0,0.5 20,0,0.5 20,0,0 28,0,0 diameter 20"
  beyond_yard = site(rail).touch_spots(grid).filter(spot => spot.x > 5.001)
  expect_touches(beyond_yard, [patch(20, 0, 28, 0)], 1.01, 0.75)
  expect site("metal 20,0,0.011 28,0,0.011 diameter 20").touch_spots(1).is_empty()
}

// Feet on the post are at its voltage, which is far below that of the ground beside it.
test "a person may stand on unconnected metal while touching the grid" {
  found = site("yard 0,0 4,0 4,4 0,4\nmetal 2.3,1.7,0 2.3,1.7,9 diameter 16")
  between = found.field.voltages[grid] - found.field.voltages[1]
  on_post = safety.touches(found.readings)
    .filter(each => (each.probe.spot() - vec2(2.3, 1.7)).length() < 0.01)
  expect on_post.size > 0 and most_volts(on_post) > 0.9 * between
}

test "a step from one rail to another spans the whole voltage between them" {
  gap = each(0.1, 0.6, 0.99)
  found = site("wire 4,0,0.5 9,0,0 15,0,0 diameter 20\nmetal 12.3,{gap},0 40,9,0 diameter 20")
  expect most_volts(safety.steps(found.readings))
    > 0.95 * (found.field.voltages[grid] - found.field.voltages[1])
}

test "a thick pile that's cut off below the ground can't be touched" {
  expect site("metal 20,0,0.4 20,0,9 diameter 1000").touch_spots(1).is_empty()
}

test "a person reaches 1 m from the side of thick metal, and not from its middle" {
  radius = each(0.3, 1.0, 1.5)
  samples = site("metal 20,0,0 20,0,4 diameter {radius * 2000.0}").touch_spots(1)
  distances = samples.map(spot => (spot - vec2(20.0, 0.0)).length())
  expect distances.all(distance => radius < distance <= radius + 1.001)
  expect distances.count(distance => distance >= radius + 0.999) >= 16
}

test "a thick bonded pier fails the design if it's dangerous at arm's length" {
  pier = "wire 4,0,0.5 30,0,0.5 diameter 10\nmetal 30,0,0 30,0,4 diameter 2000"
  found = site("mesh 0,0 4,4 depth 0.5 wires 5 by 5 diameter 10\nyard 1,1 3,1 3,3 1,3\n{pier}")
  at_arms_length = safety.measure(found.field, :touch(vec2(32.0, 0.0), grid)).volts
  limits = Limits { step: 900.0, touch: at_arms_length - 1.0 }
  expect not assess(Design { ..found.design, limits }).passes
}

fn lone_pile(diameter: Int, length: Int) -> Assessment {
  Sketch {
    fault: "1000 at 0,0,0",
    step_limit: 700,
    property: "0,0 4,0 0,4",
    lines: "metal 0,0,0 0,0,{length} diameter {diameter}",
  }.assessed()
}

// Rings of current over the whole of the pile's skin give a step of 765 V from its side.
test "a thick pile fails the design if a step from its side is dangerous" {
  expect not lone_pile(1000, 20).passes
}

type PileDiameter = Int where 16 <= it <= 2000
type PileLength = Int where 5 <= it <= 30

// A foot at the metal's side is at the metal's voltage, just as a hand on it is.
test "around a lone pile, the worst step is as bad as the worst touch" (
  diameter: PileDiameter,
  length: PileLength,
) {
  readings = lone_pile(diameter, length).readings
  (step, touch) = (most_volts(safety.steps(readings)), most_volts(safety.touches(readings)))
  expect (step / touch).is_near(1.0, 0.1)
}

// In steps of 14°.
type Heading = Int where 0 <= it <= 25

// The wire may bend halfway. Nearly all of a run's time goes on its readings.
test "a long wire has steps for 5 m around it, and no more in one direction than another" (
  headings: (Heading, Heading),
) {
  set_time_limit(120s)
  length = each(10, 60)
  [first, second] = [headings.0, headings.1].map(
    heading => plan.toward(F64(heading * 14).to_radians()) * F64(length)
  ) else panic("there are 2")
  places =
    [first, first + second].map(end => notation.place_text(fixtures.place(end.x, end.y, 0.5)))

  yard = "yard 0,0 4,0 4,4 0,4"
  found = site("{yard}\nwire 0,0,0.5 {places.join(" ")} diameter 10")
  west = site("{yard}\nwire 0,0,0.5 {-length},0,0.5 {-2 * length},0,0.5 diameter 10")
  expect found.readings.size <= 2 * west.readings.size

  beside = List.filled_by(200, k => {
    fraction = F64(k / 2) / 99.0
    on_wire = if k % 2 == 0 { first * fraction } else { first + second * fraction }
    on_wire + plan.toward(F64(k)) * F64(k % 5 + 1)
  })

  expect widest_gap(beside, found.step_spots()) <= 0.71
}
