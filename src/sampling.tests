import math { pi }
import vectors { vec2 }
import ./conductor { Diameter }
import ./fixtures { mesh, place, point, rod, wire }
import ./solver

data Sampled { field: Field, probes: List<Probe> }

fn sampled(conductors: [Conductor], yard: [Point]) -> Sampled {
  model = Model.new(conductors, bonding.groups(conductors, 0), 2.0)
  field = solver.solve(model, 100.0, 100.0)
  found = readings(model, field, [Outline { corners: copy yard }], 1.0)
  Sampled { probes: found.map(reading => reading.probe), field }
}

fn Sampled.worst(self, is_wanted: fn(Probe) -> Bool) -> F64 {
  @probes.filter(is_wanted).map(probe => measure(@field, probe).volts).max() else panic("no probes")
}

fn square(low: F64, high: F64) -> List<Point> {
  [point(low, low), point(high, low), point(high, high), point(low, high)]
}

// Every 10 cm from -2 m to 8 m each way.
fn fine_spots() -> List<Spot> {
  List.filled_by(101 * 101, k => vec2(F64(k % 101 - 20), F64(k / 101 - 20)) / 10.0)
}

type Layout = shallow | deep | slanting | with_rod | close

fn Layout.conductors(self) -> List<Conductor> {
  match self {
    :shallow => mesh(6, 2)
    :deep => [wire(0, 0, 6, 0, depth: 1.5), wire(0, 0, 0, 6, depth: 1.5)]
    :slanting => [wire(0.3, 0.2, 5.1, 3.7, depth: 0.2), wire(5.1, 3.7, 2.2, 5.9, depth: 0.2)]
    :close => mesh(6, 4)
    :with_rod => mesh(6, 3) + [rod(6, 6, 0.1, 3)]
  }
}

test "the worst sampled step is within 3% of the worst that a fine search finds" {
  site = sampled(each(Layout.all).conductors(), square(0, 6))
  var searched = 0.0
  for spot in fine_spots() {
    here = site.field.surface_voltage(spot)
    for k in 0..24 {
      angle = tau * F64(k) / 24.0
      there = site.field.surface_voltage(spot + vec2(angle.cos(), angle.sin()))
      searched = max(searched, (here - there).abs())
    }
  }

  expect (site.worst(probe => probe is :step(_, _)) / searched).is_near(1.0, 0.03)
}

test "the worst sampled touch is within 3% of the worst in reach of the yard" {
  (low, high) = each((0.0, 6.0), (1.5, 4.5))
  site = sampled(each(Layout.all).conductors(), square(low, high))
  var searched = 0.0
  for spot in fine_spots() {
    if (spot - spot.map(value => value.clamp(low, high))).length() <= 1.0 {
      searched = max(searched, site.field.grid_voltage() - site.field.surface_voltage(spot))
    }
  }

  expect (site.worst(probe => probe is :touch(_, 0)) / searched).is_near(1.0, 0.03)
}

test "every step is one stride long" {
  for probe in sampled(each(Layout.all).conductors(), square(0, 6)).probes {
    if probe is :step(from, to) { expect (to - from).length().is_near(1.0, 1e-9) }
  }
}

test "a loose post is touched at its own voltage, and a buried pipe can't be touched" {
  loose = [rod(20, 0, 0, 1), wire(20, 9, 40, 9)]
  site = sampled(mesh(6, 2) + loose, square(0, 6))
  for probe in site.probes {
    if probe is :touch(feet, group) {
      expect group == if feet.x > 10.0 { 1 } else { grid }
    }
  }

  expect 0.0 < site.worst(probe => probe is :touch(_, 1)) < site.field.grid_voltage() / 100.0
  expect site.probes.any(probe => probe is :step(from, _) and from.x > 40.0)
}

type Tenths = Int where 0 <= it <= 20

test "metal of any slope and thickness is touched just when its rim breaks the surface" (
  run: Tenths,
  depths: (Tenths, Tenths),
) {
  if run == 0 and depths.0 == depths.1 { return }
  metal = Conductor {
    kind: :metal,
    from: place(0, 0, F64(depths.0) / 10.0),
    to: place(F64(run) / 10.0, 0, F64(depths.1) / 10.0),
    diameter: each(10.0, 300.0, 1000.0, 3000.0),
  }

  slope = F64(depths.1 - depths.0).atan2(F64(run))
  cover = F64(min(depths.0, depths.1)) / 10.0 - metal.radius() * slope.cos()
  is_touched = around_metal(metal, 1, 1.0).any(probe => probe is :touch(_, 1))
  if cover.abs() > 1e-9 or min(depths.0, depths.1) == 0 { expect is_touched == (cover <= 0.0) }
}

test "bonded metal that comes up outside the yard is touched at the grid's voltage" {
  site = sampled(mesh(6, 2) + [wire(6, 0, 20, 0), rod(20, 0, 0, 1)], square(0, 6))
  expect site.probes.has(:touch(vec2(21.008, 0.0), grid))
}

expect sampled(mesh(6, 2), square(0, 9000)) fails TooManySamples {}

test "the steps beside a thick pipe are within 3% of the worst across it" {
  (depth, diameter) = each((0.0, 3000.0), (1.0, 1500.0), (0.5, 10.0))
  pipe = Conductor { ..wire(0, 0, 60, 0, depth), diameter }
  field = solver.solve(Model.new([pipe], [grid], 2.0), 100.0, 100.0)
  across = List.filled_by(100, k => vec2(30.0, F64(k) / 20.0))
  searched = across.map(from => Probe.step(from, from + vec2(0.0, 1.0)))
  beside = steps_beside(pipe, 1.0).filter(probe => probe.spot().x.is_near(30.0, 0.01))
  found = Sampled { field, probes: beside }.worst(_ => true)
  expect (found / Sampled { field, probes: searched }.worst(_ => true)).is_near(1.0, 0.03)
}

// The worst step across an endless pipe, in units of ρ / π times its leakage per metre. These come
// from solving for the current in 120 strips around its skin. At a depth of 0, it's ln(1 + 1 / r).
table Pipe   | depth: F64 | diameter: Diameter | step: F64 {
  half_out   | 0.0        | 300.0              | 2.037
  thick_half | 0.0        | 2000.0             | 0.693
  mostly_in  | 0.25       | 1000.0             | 0.836
  just_in    | 0.55       | 1000.0             | 0.617
  thick_in   | 1.0        | 1500.0             | 0.383
  well_in    | 1.0        | 600.0              | 0.462
}

test "the worst step across a pipe is at most 2% under the true one, and 10% over" {
  pipe = each(Pipe.all)
  metal = Conductor { ..wire(0, 0, 200, 0, pipe.depth), diameter: pipe.diameter }
  field = solver.solve(Model.new([metal], [grid], 2.0), pi, 100.0)
  middle = field.segments.size / 2
  per_metre = field.leakage[middle] / field.segments[middle].length
  beside = steps_beside(metal, 1.0).filter(probe => probe.spot().x.is_near(100.0, 0.01))
  expect 0.98 <= Sampled { field, probes: beside }.worst(_ => true) / per_metre / pipe.step <= 1.1
}
