// The metal in the soil, cut into segments, and the equations for their currents.
//
// With R for the segments' mutual resistances and E for which group each is in, the leakages q and
// the groups' voltages v satisfy R q = E v, since joined metal is all at one voltage. Eᵀ q is the
// fault current for the grid, and 0 for each other group, which floats.
//
// That's an estimate, since it has each segment leak evenly. Spreading its current any other way
// adds offsets b to the voltages, so that R q + b = E v.
//
// In layered soil, `resistivity` is always the top layer's.
import math
import ./bonding { grid }
import ./cholesky { Factor }
import ./conductor { Conductor }
import ./field { Field }
import ./layers { Layers }
import ./linear { subtract_scaled }
import ./segment { Segment, cut, hides }
import ./source { Source }
import ./spreads { Spreads }

// Conductors lie so much inside one another that their currents can't be told apart.
pub data Crowded { conductor: Size }

// The metal in the soil, with most of the work of solving it done. It's cheap to copy and add to.
pub type Model {
  pub readonly segment_length: F64,
  pub readonly layers: Layers?,
  pub readonly conductors: List<Conductor> = [],
  pub readonly groups: List<Size> = [],
  pub readonly segments: List<Segment> = [],
  factor: Factor = Factor.new(),  // R = L Lᵀ
  reduced: List<List<F64>> = [],  // L⁻¹ E, with a list for each group
}

pub fn Model.new(
  conductors: [Conductor],
  groups: [Size],
  segment_length: F64,
  layers: Layers? = none,
) -> Model {
  var model = Model { segment_length, layers }
  model.add(conductors, groups)
  model
}

// A model whose `add` has failed can't be used again.
pub fn Model.add(edit self, conductors: [Conductor], groups: [Size]) {
  require conductors.size == groups.size
  claim if succeeds { identical(@conductors, old @conductors + conductors) }
  claim if succeeds { @groups == old @groups + groups }

  var solved = @conductors.size
  if conductors.any(later => @conductors.any(earlier => hides(later, earlier))) {
    // Some of the old segments no longer leak, so the work on them can't be kept.
    self = @uncut()
    solved = 0
  }

  @conductors.extend(conductors)
  @groups.extend(groups)
  var added = List<Segment>()
  for index in solved..@conductors.size {
    added.append(cut(@conductors, index, @segment_length, @layers))
  }

  @add_segments(added)
}

// The same metal in the same soil, with no segments yet.
fn Model.uncut(take self) -> Model {
  Model {
    segment_length: @segment_length,
    layers: @layers,
    conductors: @conductors,
    groups: @groups,
  }
}

// The same metal in the same soil, cut into these segments.
pub fn Model.recut(self, segments: [Segment]) -> Model {
  var other = @uncut()
  other.add_segments(segments)
  other
}

fn Model.add_segments(edit self, added: [Segment]) {
  first = @segments.size
  @segments.extend(added)
  @reduced.grow_to((@groups.max() else grid) + 1, List.filled(first, 0.0))

  (segments, layers) = (@segments, @layers)
  @factor.grow_to(
    segments.size,
    (i, j) => segments[i].mutual_resistance(segments[j], layers),
  ) catch e {
    fail Crowded { conductor: segments[e.row].conductor }
  }

  for group, edit column in @reduced {
    for each in added {
      column.push(if @groups[each.conductor] == group { 1.0 } else { 0.0 })
    }

    @factor.forward(edit column, first)
  }
}

// This is quick, but can put a step a sixth too low. No verdict may rest on it.
pub fn Model.estimate(self, resistivity: F64, fault_current: F64) -> Field {
  Balance(self).estimate(resistivity, fault_current)
}

// Solves a model's equations, for any offsets. `conductance` is Eᵀ R⁻¹ E, which gives the groups'
// currents from their voltages.
pub type Balance { pub readonly model: read Model, conductance: Factor }

pub fn Balance.new(model: Model) -> Balance {
  reduced = model.reduced
  var conductance = Factor.new()
  conductance.grow_to(reduced.size, (a, b) => math.dot(reduced[a], reduced[b])) catch e {
    fail Crowded { conductor: model.groups.find(e.row) else panic("every group has a conductor") }
  }

  Balance { model, conductance }
}

pub fn Balance.estimate(self, resistivity: F64, fault_current: F64) -> Field {
  @field(List.filled(@model.segments.size, 0.0), resistivity, fault_current)
}

// `offsets` is b, for soil of 1 Ω·m.
pub fn Balance.with_offsets(
  self,
  take offsets: List<F64>,
  resistivity: F64,
  fault_current: F64,
) -> Field {
  @model.factor.forward(edit offsets)
  @field(offsets, resistivity, fault_current)
}

// `reduced_offsets` is L⁻¹ b.
fn Balance.field(self, reduced_offsets: [F64], resistivity: F64, fault_current: F64) -> Field {
  var currents = @model.reduced.map(column => math.dot(column, reduced_offsets))
  currents[grid] += fault_current
  unit_voltages = @conductance.solve(currents)

  var leakage = reduced_offsets.map(offset => -offset)
  for group, column in @model.reduced {
    subtract_scaled(edit leakage, column, -unit_voltages[group])
  }

  @model.factor.backward(edit leakage)

  (segments, voltages) = (@model.segments, unit_voltages.map(volts => volts * resistivity))
  sources = List.filled_by(segments.size, i => Source.new(segments[i], [segments[i]], [leakage[i]]))
  Field {
    segments,
    leakage,
    spreads: Spreads(sources),
    voltages,
    resistivity,
    layers: @model.layers,
  }
}
