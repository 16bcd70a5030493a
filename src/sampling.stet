// Chooses the steps and touches to measure. A lattice covers the ground, but the worst ones are on
// narrow ridges between its points: just beside a conductor, and at the end of a person's reach. So
// those places get probes of their own, and the worst probes then climb to the peaks near them.
import math { tau }
import parallel
import ./bonding { grid }
import ./climbing
import ./conductor { Conductor }
import ./field { Field }
import ./footing { Footing, exposed_part, is_in }
import ./lattice
import ./model { Model }
import ./plan { Outline, Point, Spot, left_of, metres, toward }
import ./raster { Area, Raster }
import ./ridges
import ./safety { Probe, Reading, is_measured_in, measure, reach, stride }

// In metres.
pub const margin = 5.0

// How many ways a person may face, at a corner or the end of a conductor.
const headings = 16

// With their readings, the probes for this many points take about 10 GB.
const max_points = 20_000_000

pub data TooManySamples {}

pub spec fn measures_all(taken: [Reading], wanted: [Probe]) -> Bool {
  wanted.size <= taken.size
    and every index, probe in wanted { identical(taken[index].probe, probe) }
}

spec fn includes(found: [Probe], wanted: [Probe]) -> Bool {
  every probe in wanted {
    any each in found { identical(each, probe) }
  }
}

// There's a step from the spot, and a touch on the grid from there if it's in any yard.
spec fn samples_spot(found: [Probe], spot: Spot, yards: [Outline]) -> Bool {
  (any probe in found { probe is :step(from, _) and identical(from, spot) })
    and if Point.nearest_to(spot) is some(point)
        and any yard in yards { yard.covers(point, point) } {
          any probe in found { identical(probe, Probe.touch(spot, grid)) }
        }
}

// The area has 5 m to spare around each corner of a yard, and each end of bonded metal.
spec fn reaches_5_m_past(area: Area, model: Model, yards: [Outline]) -> Bool {
  (every yard in yards {
    every corner in yard.corners { area.surrounds(corner.spot(), 5.0) }
  })
    and every index, conductor in model.conductors {
      if model.groups[index] == grid {
        area.surrounds(conductor.from.point.spot(), 5.0)
          and area.surrounds(conductor.to.point.spot(), 5.0)
      }
    }
}

pub fn readings(model: Model, field: Field, yards: [Outline], spacing: F64) -> List<Reading> {
  claim if succeeds {
    every reading in result { is_measured_in(field, reading) }
  }

  claim if succeeds { measures_all(result, probes(model, field, yards, spacing)) }
  claim if succeeds and any yard in yards { yard.corners.size > 0 } {
    any reading in result { reading.probe is :touch(_, 0) }
  }

  footing = Footing.new(model, yards)
  sampled = measure_all(field, probes(model, field, yards, spacing) + ridges.probes(model, footing))

  // These begin well below their peaks, so they don't have to compete with the rest for a climb.
  at_near_misses = measure_all(field, ridges.at_near_misses(model, footing))
  peaks = climbing.peaks(model, field, footing, pools: [at_near_misses, sampled])
  sampled + at_near_misses + peaks
}

fn measure_all(field: Field, wanted: [Probe]) -> List<Reading> {
  claim measures_all(result, wanted) and every reading in result { is_measured_in(field, reading) }

  parallel.map(wanted, probe => measure(field, probe))
}

pub fn probes(model: Model, field: Field, yards: [Outline], spacing: F64) -> List<Probe> {
  claim if succeeds {
    every area in lattice.cover(shapes(model, yards), 5.0, spacing).areas() {
      includes(result, on_lattice(Raster.new(field, area, spacing), yards))
    }
  }

  claim if succeeds and lattice.cover(shapes(model, yards), 5.0, spacing) is :rectangle(whole) {
    reaches_5_m_past(whole, model, yards)
      and includes(result, on_lattice(Raster.new(field, whole, spacing), yards))
  }

  claim if succeeds {
    every yard in yards { includes(result, around_yard(yard, spacing)) }
  }

  claim if succeeds {
    every index, conductor in model.conductors {
      includes(result, around_metal(conductor, model.groups[index], spacing))
    }
  }

  claim if succeeds and model.conductors.size > 0 {
    any probe in result { probe is :step(_, _) }
  }

  claim if succeeds and any yard in yards { yard.corners.size > 0 } {
    any probe in result { probe is :touch(_, 0) }
  }

  var found = List<Probe>()
  for area in sampled_ground(model, yards, spacing) {
    found.append(on_lattice(Raster.new(field, area, spacing), yards))
  }

  for yard in yards { found.append(around_yard(yard, spacing)) }
  for index, conductor in model.conductors {
    found.append(around_metal(conductor, model.groups[index], spacing))
  }

  found
}

// The areas that the lattice covers. Fails if the samples wouldn't fit in memory.
fn sampled_ground(model: Model, yards: [Outline], spacing: F64) -> List<Area> {
  ground = shapes(model, yards)
  along_metal = model.conductors.sum(conductor => conductor.length()) / spacing

  // The areas can't even be listed if the ground beside one shape has too many points.
  for shape in ground {
    check_count(along_metal + lattice.least_points(shape, margin, spacing))
  }

  areas = lattice.cover(ground, margin, spacing).areas()
  check_count(along_metal + areas.sum(area => area.points(spacing)))
  areas
}

fn check_count(points: F64) {
  if points > max_points { fail TooManySamples {} }
}

// The corners of each yard, and the ends of each piece of bonded metal.
fn shapes(model: Model, yards: [Outline]) -> List<List<Spot>> {
  claim lattice.are_finite(result)
  claim every yard in yards {
    any shape in result { identical(shape, yard.corners.map(corner => corner.spot())) }
  }

  claim every index, conductor in model.conductors {
    if model.groups[index] == grid {
      any shape in result {
        identical(shape, [conductor.from.point.spot(), conductor.to.point.spot()])
      }
    }
  }

  var found = List<List<Spot>>()
  for yard in yards { found.push(yard.corners.map(corner => corner.spot())) }
  for index, conductor in model.conductors {
    if model.groups[index] == grid {
      found.push([conductor.from.point.spot(), conductor.to.point.spot()])
    }
  }

  found
}

// A step downhill from every point, and a touch at each that's in a yard.
fn on_lattice(raster: Raster, yards: [Outline]) -> List<Probe> {
  claim every row in 0..raster.rows {
    every column in 0..raster.columns { samples_spot(result, raster.spot(column, row), yards) }
  }

  var found = List<Probe>()
  for row in 0..raster.rows {
    for column in 0..raster.columns {
      spot = raster.spot(column, row)
      found.push(:step(spot, spot + raster.downhill(column, row) * stride))
      if is_in(yards, spot) { found.push(:touch(spot, grid)) }
    }
  }

  found
}

// Touches on the grid from both sides of each of the yard's edges.
fn around_yard(yard: Outline, spacing: F64) -> List<Probe> {
  claim yard.corners.is_empty() or any probe in result { probe is :touch(_, 0) }
  claim every index, corner in yard.corners {
    next = yard.corners[(index + 1) % yard.corners.size]
    includes(result, touches_beside(corner.spot(), next.spot(), 0.0, grid, spacing))
  }

  var found = List<Probe>()
  for index, corner in yard.corners {
    next = yard.corners[(index + 1) % yard.corners.size]
    found.append(touches_beside(corner.spot(), next.spot(), 0.0, grid, spacing))
  }

  found
}

fn around_metal(conductor: Conductor, group: Size, spacing: F64) -> List<Probe> {
  claim any probe in result { probe is :step(_, _) }
  claim includes(result, steps_beside(conductor, spacing))

  // Metal that comes up to the surface is touched, at its own voltage.
  claim if conductor.from.depth == 0
      or conductor.to.depth == 0
      or metres(min(conductor.from.depth, conductor.to.depth)) <= conductor.crown() {
    exposed_part(conductor) is some(part)
      and includes(
        result,
        touches_beside(part.from.xy(), part.to.xy(), conductor.radius(), group, spacing),
      )
  }

  beside = steps_beside(conductor, spacing)
  part = exposed_part(conductor) else return beside
  beside + touches_beside(part.from.xy(), part.to.xy(), conductor.radius(), group, spacing)
}

// A place on a line, as a fraction of its length, and a way to face from there.
data Stance { fraction: F64, facing: Spot }

// Faces every way from each end of a line, and to both sides along it.
fn stances(from: Spot, to: Spot, spacing: F64) -> List<Stance> {
  claim result.size >= 16

  compass = List.filled_by(headings, k => toward(tau * F64(k) / headings))
  var found = compass.map(facing => Stance { fraction: 0.0, facing })
  along = (to - from).normalize() else return found
  found.append(compass.map(facing => Stance { fraction: 1.0, facing }))

  left = left_of(along)
  count = ((to - from).length() / spacing).ceil().to_int() else panic("a length is finite")
  for k in 0..=count {
    fraction = F64(k) / F64(count)
    found.extend([Stance { fraction, facing: left }, Stance { fraction, facing: -left }])
  }

  found
}

// A person reaches from the side of the metal, which is `radius` from the line.
fn touches_beside(from: Spot, to: Spot, radius: F64, group: Size, spacing: F64) -> List<Probe> {
  claim result.size > 0 and every probe in result { probe is :touch(_, metal) and metal == group }

  var found = List<Probe>()
  for stance in stances(from, to, spacing) {
    for distance in [radius + reach / 2.0, radius + reach] {
      found.push(:touch(from.mix(to, stance.fraction) + stance.facing * distance, group))
    }
  }

  found
}

pub fn steps_beside(conductor: Conductor, spacing: F64) -> List<Probe> {
  claim result.size > 0 and every probe in result { probe is :step(_, _) }

  downward = conductor.axis().downward()
  stances(downward.from.xy(), downward.to.xy(), spacing).map(stance => {
    // Beside a long wire at this depth, the worst step begins this far from right above it.
    // Thickness spreads the voltage as depth does, but it only falls steeply past the metal's side.
    below = downward.at(stance.fraction)
    lead = below.z.hypot(conductor.radius()).hypot(stride / 2.0) - stride / 2.0
    from = below.xy() + stance.facing * max(lead, conductor.radius())
    Probe.step(from, from + stance.facing * stride)
  })
}
