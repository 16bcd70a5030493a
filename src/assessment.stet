// Solves a design, samples the ground and gives the verdict.
import ./bonding { grid }
import ./conductor { Conductor }
import ./design { Design }
import ./field { Field }
import ./layers { Layers }
import ./model { Model }
import ./plan { Outline, Point }
import ./raster { Area }
import ./safety { Reading, all_within, is_measured_in, share_of_limit }
import ./sampling
import ./solver

// How far a map may go past the yards and the bonded copper, in metres.
const map_reach = 20.0

// Where bonded equipment stands. Added copper is buried, so it never widens this.
pub fn yards(design: Design) -> List<Outline> {
  claim design.yards.is_empty() or result == design.yards
  claim result.size > 0 and every yard in result { yard.corners.size > 0 }

  if not design.yards.is_empty() { return design.yards }

  bonded = bonding.joined_to(design.conductors, design.feed).map(index => design.conductors[index])
  ends = bonded.map(each => each.from.point) + bonded.map(each => each.to.point)
  hull = Outline.around(ends)

  // A design file only takes a yard that has an area, so a point or a line gets a millimetre's.
  [if hull.corners.size >= 3 { hull } else { Outline.around(ends + beside(ends[0])) }]
}

// The points a millimetre away along x and along y, on the side that's sure to be in range.
fn beside(point: Point) -> List<Point> {
  [
    Point { ..point, x: if point.x > 0 { point.x - 1 } else { point.x + 1 } },
    Point { ..point, y: if point.y > 0 { point.y - 1 } else { point.y + 1 } },
  ]
}

pub type Assessment {
  pub readonly design: Design,
  pub readonly model: Model,
  pub readonly field: Field,
  pub readonly readings: List<Reading>,
  pub readonly passes: Bool,
}
  claim @passes == all_within(@readings, @design.limits)
  claim solver.solve(@model, @design.soil().resistivity, @design.fault_current) returns solved
    and identical(@field, solved)
  claim every reading in @readings { is_measured_in(@field, reading) }
  claim sampling.probes(@model, @field, yards(@design), @design.sample_spacing) returns wanted
    and sampling.measures_all(@readings, wanted)

  // No design passes for want of readings.
  claim any reading in @readings { reading.probe is :step(_, _) }
  claim any reading in @readings { reading.probe is :touch(_, 0) }

// Assesses the design with these conductors added to it. What's bonded is worked out from where the
// metal is, and not from what anyone meant it to touch.
pub fn assess(design: Design, added: [Conductor] = []) -> Assessment {
  claim if succeeds { identical(result.design, design) }
  claim if succeeds {
    identical(result.model.conductors, design.conductors + added)
  }

  claim if succeeds {
    Model.new(
      result.model.conductors,
      result.model.groups,
      design.segment_length,
      Layers.of(design.soil()),
    ) returns afresh and identical(result.model, afresh)
  }

  claim if succeeds {
    result.model.groups == bonding.groups(design.conductors + added, design.feed)
  }

  conductors = design.conductors + added
  groups = bonding.groups(conductors, design.feed)
  model = Model.new(conductors, groups, design.segment_length, Layers.of(design.soil()))
  assess_model(design, model)
}

// Assesses metal that's already been cut into a model, as the planner's trials are.
pub fn assess_model(design: Design, take model: Model) -> Assessment {
  require model.conductors.size > 0

  field = solver.solve(model, design.soil().resistivity, design.fault_current)
  readings = sampling.readings(model, field, yards(design), design.sample_spacing)
  Assessment { design, model, field, passes: safety.passes(readings, design.limits), readings }
}

// The ground that a map shows. Other people's metal may run for miles, so it stops near the site.
pub fn Assessment.area(self) -> Area {
  corners = yards(@design).flat_map(yard => yard.corners.map(corner => corner.spot()))
  var site = copy corners
  for index, conductor in @model.conductors {
    if conductor.kind != :metal and @model.groups[index] == grid { site.extend(conductor.ends()) }
  }

  everything = corners + @model.conductors.flat_map(conductor => conductor.ends())
  Area.around(everything, sampling.margin).overlap(Area.around(site, map_reach))
}

pub fn Assessment.over_limit(self) -> List<Reading> {
  @readings.filter(reading => not reading.is_within(@design.limits))
}

// The worst reading, as a multiple of its limit.
pub fn Assessment.severity(self) -> F64 {
  claim any worst in @readings { identical(result, share_of_limit(worst, @design.limits)) }
  claim result.is_nan()
    or every reading in @readings { share_of_limit(reading, @design.limits) <= result }

  @readings.map(reading => reading.severity(@design.limits)).max() else panic("there are readings")
}

// The indexes of the conductors that aren't connected to the grid.
pub fn Assessment.unbonded(self) -> List<Size> {
  claim every index in 0..@model.groups.size { result.has(index) == (@model.groups[index] != grid) }
  claim every index in result { index < @model.groups.size }

  var found = List<Size>()
  for index, group in @model.groups {
    if group != grid { found.push(index) }
  }

  found
}

// The indexes of the pieces of `metal` that are connected to the grid, in the order they're drawn.
pub fn Assessment.bonded_metal(self) -> List<Size> {
  require @model.groups.size == @model.conductors.size
  claim every index in result {
    index < @model.groups.size and @model.conductors[index].kind == :metal
  }

  claim every k in 1..result.size { result[k - 1] < result[k] }

  // Each piece is in just one of the two lists.
  claim every index, conductor in @model.conductors {
    if conductor.kind == :metal { result.has(index) != @unbonded().has(index) }
  }

  var found = List<Size>()
  for index, conductor in @model.conductors {
    if conductor.kind == :metal and @model.groups[index] == grid { found.push(index) }
  }

  found
}
