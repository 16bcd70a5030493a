import math
import vectors { vec2 }
import ./bonding { grid }
import ./conductor { Conductor, Diameter, Place }
import ./fixtures { layered, mesh, rod, wire }
import ./layers { Layers }

fn model_of(conductors: [Conductor]) -> Model {
  Model.new(conductors, bonding.groups(conductors, 0), 2.0)
}

fn is_within(found: F64, wanted: F64, share: F64) -> Bool {
  (found - wanted).abs() <= share * wanted.abs()
}

test "a buried wire's resistance is Sunde's" {
  field = solve(model_of([wire(0, 0, 100, 0)]), 200.0, 1.0)
  sunde = 200.0 / (math.pi * 100.0) * ((2.0 * 100.0 / (2.0 * 0.005 * 0.5).sqrt()).ln() - 1.0)
  expect is_within(field.grid_voltage(), sunde, 0.01)
}

// IEEE Std 80's first worked example, whose computed answers are 2.67 Ω and a touch of 984 V.
test "a 70 m grid agrees with the standard's example" {
  field = solve(model_of(mesh(70, 11)), 400.0, 1908.0)
  expect is_within(field.grid_voltage() / 1908.0, 2.67, 0.015)

  diagonal = List.filled_by(70, k => field.surface_voltage(vec2(F64(k), F64(k)) / 10.0))
  expect is_within(field.grid_voltage() - diagonal[10..].sorted_by(v => v)[0], 984.0, 0.05)
}

test "from far away a grid is a point, and a loose rod takes the soil's voltage" {
  field = solve(model_of(mesh(10, 3) + [rod(5, 505, 0, 3)]), 100.0, 50.0)
  point_source = 100.0 * 50.0 / (2.0 * math.pi * 500.0)
  expect is_within(field.surface_voltage(vec2(505.0, 5.0)), point_source, 0.001)
  expect is_within(field.voltages[1], point_source, 0.001)
}

test "a loose pipe picks up current near the grid, and gives it back far away" {
  field = solve(model_of(mesh(10, 3) + [wire(5, 5, 65, 5, depth: 1)]), 100.0, 50.0)
  expect 0.0 < field.voltages[1] < field.grid_voltage() / 2.0
  expect field.leakage[field.leakage.size - 30] < 0.0 < field.leakage[field.leakage.size - 1]
}

type Step = Int where 0 <= it <= 3
type Level = Int where 0 <= it <= 2
data Corner { x: Step, y: Step, level: Level }
data Piece { from: Corner, to: Corner, is_thick: Bool }

fn Corner.place(self) -> Place {
  fixtures.place(F64(@x) * 2.0, F64(@y) * 2.0, F64(@level) / 2.0)
}

// Conductors on a few places, so that they often cross, overlap or just miss.
fn tangle(pieces: [Piece], thick: Diameter = 150.0) -> List<Conductor> {
  [wire(0, 0, 6, 0)] + pieces.filter(piece => piece.from != piece.to).map(piece => Conductor {
    kind: :metal,
    from: piece.from.place(),
    to: piece.to.place(),
    diameter: if piece.is_thick { thick } else { 10.0 },
  })
}

test "in any tangle, current is conserved and joined metal is at one voltage" (
  pieces: List<Piece>,
) {
  model = model_of(tangle(pieces))
  field = model.estimate(100.0, 50.0)

  var totals = List.filled(field.voltages.size, 0.0)
  for i, target in field.segments {
    group = model.groups[target.conductor]
    totals[group] += field.leakage[i]

    var volts = 0.0
    for j, source in field.segments {
      volts += 100.0 * field.leakage[j] * source.mutual_resistance(target)
    }

    expect is_within(volts, field.voltages[group], 0.001)
  }

  expect totals[grid].is_near(50.0, 1e-6)
  expect totals[1..].all(total => total.is_near(0.0, 1e-6))
  expect field.voltages[1..].all(volts => 0.0 < volts < field.grid_voltage())
}

// A tangle of any size whose metal is all lines, or a small one with pipes that have panels.
fn either_tangle(pieces: [Piece]) -> List<Conductor> {
  if each(true, false) { tangle(pieces, 50.0) } else { tangle(pieces.first_items(6)) }
}

// Panels end where segments do, so a finer `segment` moves them, which it never does to pieces.
fn slack_for(conductors: [Conductor]) -> F64 {
  if conductors.any(conductor => is_thick(conductor)) { 4.0 } else { 1.0 }
}

type FewPieces = List<Piece> where it.size <= 8

// Segments of 0.25 m aren't split, so they're solved all at once, as in the test above.
test "in any tangle, sharing current among pieces agrees with solving for them all" (
  pieces: FewPieces,
) {
  set_time_limit(120s)
  conductors = either_tangle(pieces)
  (groups, slack) = (bonding.groups(conductors, 0), slack_for(conductors))
  field = solve(model_of(conductors), 100.0, 50.0)
  fine = solve(Model.new(conductors, groups, 0.25), 100.0, 50.0)

  var totals = List.filled(field.voltages.size, 0.0)
  for index, group in groups {
    totals[group] += field.leakage_of(index)
    expect is_within(field.voltages[group], fine.voltages[group], 0.001 * slack)

    // Where two thick pipes lie inside each other, it makes no odds to the soil which one leaks.
    if pieces.count(piece => piece.is_thick) < 2 {
      expect field.leakage_of(index).is_near(fine.leakage_of(index), 0.05 * slack)
    }
  }

  for k in 0..100 {
    spot = vec2(F64(k % 10), F64(k / 10)) * 0.9 - 1.0
    gap = field.surface_voltage(spot) - fine.surface_voltage(spot)
    expect gap.abs() <= 0.002 * slack * fine.grid_voltage()
  }

  expect totals[grid].is_near(50.0, 1e-6)
  expect totals[1..].all(total => total.is_near(0.0, 1e-6))
}

test "thick pipes that meet at a narrow angle are solved as finely as any other metal" {
  level = Conductor {
    ..wire(0, 0, 0, each(2.0, 7.0), depth: 0),
    diameter: each(50.0, 150.0, 600.0),
  }

  conductors = [Conductor { ..level, from: fixtures.place(0, 0, 0.5) }, level]
  field = solve(model_of(conductors), 100.0, 50.0)
  fine = solve(Model.new(conductors, [grid, grid], 0.25), 100.0, 50.0)
  tip = level.to.point.spot()
  expect is_within(field.surface_voltage(tip), fine.surface_voltage(tip), 0.003)
  expect field.leakage_of(0).is_near(fine.leakage_of(0), 0.25 * slack_for(conductors))
}

test "adding to a model gives what solving it afresh does" (pieces: List<Piece>, split: u8) {
  set_time_limit(120s)
  conductors = either_tangle(pieces)
  groups = bonding.groups(conductors, 0)
  first = 1 + Int(split) % conductors.size
  var grown = Model.new(conductors[..first], groups[..first], 2.0)
  grown.add(conductors[first..], groups[first..])

  afresh = solve(model_of(conductors), 100.0, 50.0)
  for i, amperes in solve(grown, 100.0, 50.0).leakage {
    expect amperes.is_near(afresh.leakage[i], 1e-6)
  }
}

test "a pile leaks as much whether it's drawn before or after the rod inside it" {
  pile = Conductor { ..rod(10, 10, 0.5, 7.5), kind: :metal, diameter: 1000.0 }
  inside = rod(each(10.0, 10.2), 10, 0.5, 7.5)
  alone = solve(model_of(mesh(10, 3) + [pile]), 100.0, 50.0)
  both = solve(model_of(mesh(10, 3) + each([pile, inside], [inside, pile])), 100.0, 50.0)
  expect is_within(both.grid_voltage(), alone.grid_voltage(), 1e-9)
}

test "in any tangle, the order of drawing hardly changes the grid's voltage" (pieces: List<Piece>) {
  set_time_limit(120s)
  conductors = either_tangle(pieces)
  backward = conductors.reversed()
  model = Model.new(backward, bonding.groups(backward, backward.size - 1), 2.0)
  forward = solve(model_of(conductors), 100.0, 50.0)

  // Overlapping wires are cut in other places.
  expect is_within(solve(model, 100.0, 50.0).grid_voltage(), forward.grid_voltage(), 0.01)
}

fn in_layers(conductors: [Conductor], layers: Layers?, segment_length: F64 = 2.0) -> Field {
  solve(Model.new(conductors, bonding.groups(conductors, 0), segment_length, layers), 100.0, 50.0)
}

test "layers that hardly differ give the uniform answer, for metal in either and across both" {
  conductors = mesh(10, 3) + [rod(0, 0, 0.5, 6), wire(5, -5, 5, 15, depth: 4)]
  uniform = solve(model_of(conductors), 100.0, 50.0)
  field = in_layers(conductors, layered(each(0.5, 1.37, 4.0, 100.0), each(0.9999, 1.0001)))
  for group, volts in field.voltages { expect is_within(volts, uniform.voltages[group], 0.001) }
  for spot in [vec2(0.0, 0.0), vec2(2.5, 2.5), vec2(5.0, 14.0), vec2(40.0, 0.0)] {
    expect is_within(field.surface_voltage(spot), uniform.surface_voltage(spot), 0.001)
  }
}

test "far below the surface, a wire on the boundary sees the two conductivities side by side" {
  (deep, ratio) = ([wire(0, 0, 1, 0, depth: 100)], each(0.01, 0.5, 10.0))
  uniform = solve(model_of(deep), 100.0, 50.0).grid_voltage()
  expect is_within(
    in_layers(deep, layered(100, ratio)).grid_voltage(),
    uniform * 2.0 * ratio / (1.0 + ratio),
    0.01,
  )
}

type ThreePieces = List<Piece> where it.size <= 3

table Ground | depth: F64 | ratio: F64 {
  thin_dry   | 0.5        | 0.01
  thin_wet   | 0.5        | 100.0
  over_clay  | 0.73       | 0.1
  over_rock  | 0.999      | 20.0
}

test "in any tangle in layers, current is conserved and sharing agrees with solving it all" (
  pieces: ThreePieces,
  ground: Ground,
) {
  set_time_limit(120s)
  (conductors, layers) = (tangle(pieces), layered(ground.depth, ground.ratio))
  (field, fine) = (in_layers(conductors, layers), in_layers(conductors, layers, 0.25))
  var totals = List.filled(field.voltages.size, 0.0)
  for index, group in bonding.groups(conductors, 0) {
    totals[group] += field.leakage_of(index)
    expect field.voltages[group].is_near(fine.voltages[group], 0.002 * fine.grid_voltage())
  }

  expect totals[grid].is_near(50.0, 1e-6)
  expect totals[1..].all(total => total.is_near(0.0, 1e-6))
  expect field.voltages[1..].all(volts => 0.0 < volts < field.grid_voltage())
}

// Rayleigh's rule: raising the resistivity anywhere never lowers a resistance.
test "in any tangle, worse ground below gives a higher rise" (pieces: ThreePieces, ground: Ground) {
  set_time_limit(120s)
  rises = [0.01, 0.3, 1.0, 3.0, 100.0].map(ratio => {
    in_layers(tangle(pieces), layered(ground.depth, ratio)).grid_voltage()
  })

  expect every k in 1..rises.size { rises[k - 1] < rises[k] < rises[k - 1] * 34.0 }
}
