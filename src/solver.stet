// Solves how the fault current leaves the metal, by the method of moments.
//
// With R for the segments' mutual resistances and E for which group each is in, the leakages q and
// the groups' voltages v satisfy R q = E v, since joined metal is all at one voltage. Eᵀ q is the
// fault current for the grid, and 0 for each other group, which floats.
import math
import ./bonding { grid }
import ./cholesky { Factor, subtract_scaled }
import ./conductor { Conductor }
import ./plan { Spot }
import ./segment { Segment, cut, hides }

// Conductors lie so much inside one another that their currents can't be told apart.
pub data Crowded { conductor: Size }

// The metal in the soil, with most of the work of solving it done. It's cheap to copy and add to.
pub type Model {
  segment_length: F64,
  pub readonly conductors: List<Conductor> = [],
  pub readonly groups: List<Size> = [],
  segments: List<Segment> = [],
  factor: Factor = Factor.new(),  // R = L Lᵀ
  reduced: List<List<F64>> = [],  // L⁻¹ E, with a list for each group
}

pub fn Model.new(conductors: [Conductor], groups: [Size], segment_length: F64) -> Model {
  var model = Model { segment_length }
  model.add(conductors, groups)
  model
}

// A model whose `add` has failed can't be used again.
pub fn Model.add(edit self, conductors: [Conductor], groups: [Size]) {
  require conductors.size == groups.size
  claim if succeeds { identical(@conductors, old @conductors + conductors) }
  claim if succeeds { @groups == old @groups + groups }

  var solved = @conductors.size
  if conductors.any(later => @conductors.any(earlier => hides(later, earlier))) {
    // Some of the old segments no longer leak, so the work on them can't be kept.
    self = Model { segment_length: @segment_length, conductors: @conductors, groups: @groups }
    solved = 0
  }

  @conductors.extend(conductors)
  @groups.extend(groups)
  first = @segments.size
  for index in solved..@conductors.size {
    @segments.append(cut(@conductors, index, @segment_length))
    @reduced.grow_to(@groups[index] + 1, List.filled(first, 0.0))
  }

  segments = @segments
  @factor.grow_to(segments.size, (i, j) => segments[i].mutual_resistance(segments[j])) catch e {
    fail Crowded { conductor: segments[e.row].conductor }
  }

  for group, edit column in @reduced {
    for added in segments[first..] {
      column.push(if @groups[added.conductor] == group { 1.0 } else { 0.0 })
    }

    @factor.forward(edit column, first)
  }
}

// What the fault does. `leakage` has each segment's current into the soil, in amperes, and
// `voltages` has each group's rise above remote earth.
pub data Field {
  segments: List<Segment>,
  leakage: List<F64>,
  voltages: List<F64>,
  resistivity: F64,
}

pub fn Model.solve(self, resistivity: F64, fault_current: F64) -> Field {
  // Eᵀ R⁻¹ E gives the groups' currents from their voltages.
  reduced = @reduced
  var conductance = Factor.new()
  conductance.grow_to(reduced.size, (a, b) => math.dot(reduced[a], reduced[b])) catch e {
    fail Crowded { conductor: @groups.find(e.row) else panic("every group has a conductor") }
  }

  var unit_voltages = List.filled(reduced.size, 0.0)
  unit_voltages[grid] = fault_current
  conductance.forward(edit unit_voltages)
  conductance.backward(edit unit_voltages)

  var leakage = List.filled(@segments.size, 0.0)
  for group, column in reduced { subtract_scaled(edit leakage, column, -unit_voltages[group]) }
  @factor.backward(edit leakage)

  voltages = unit_voltages.map(volts => volts * resistivity)
  Field { segments: @segments, leakage, voltages, resistivity }
}

pub fn Field.grid_voltage(self) -> F64 { @voltages[grid] }

// The amperes that go into the soil from the conductor at `index`.
pub fn Field.leakage_of(self, index: Size) -> F64 {
  var total = 0.0
  for at, segment in @segments {
    if segment.conductor == index { total += @leakage[at] }
  }

  total
}

pub fn Field.surface_voltage(self, spot: Spot) -> F64 {
  var total = 0.0
  for index, segment in @segments { total += @leakage[index] * segment.surface_voltage(spot) }
  total * @resistivity
}
