// Solves how the fault current leaves the metal, by the method of moments.
//
// With R for the segments' mutual resistances and E for which group each is in, the leakages q and
// the groups' voltages v satisfy R q = E v, since joined metal is all at one voltage. Eᵀ q is the
// fault current for the grid, and 0 for each other group, which floats.
//
// That's an estimate, since it has each segment leak evenly. Sharing the current among a segment's
// pieces adds offsets b to the voltages, so that R q + b = E v, and the two are solved by turns.
//
// A site with thick metal is solved over panels on that metal's skin, by `solve_over_skins`.
//
// In layered soil, `resistivity` is always the top layer's.
import math
import parallel
import ./bonding { grid }
import ./cholesky { Factor }
import ./conductor { Conductor }
import ./contact
import ./element { Element }
import ./field { Field }
import ./influence { Influence }
import ./krylov
import ./layers { Layers }
import ./linear { subtract_scaled }
import ./panelling { is_thick }
import ./segment { Segment, cut, hides }
import ./sharing { Sharing }
import ./source { Source }
import ./spreads { Spreads }

// Conductors lie so much inside one another that their currents can't be told apart.
pub data Crowded { conductor: Size }

// The metal in the soil, with most of the work of solving it done. It's cheap to copy and add to.
pub type Model {
  segment_length: F64,
  layers: Layers?,
  pub readonly conductors: List<Conductor> = [],
  pub readonly groups: List<Size> = [],
  segments: List<Segment> = [],
  factor: Factor = Factor.new(),  // R = L Lᵀ
  reduced: List<List<F64>> = [],  // L⁻¹ E, with a list for each group
}

pub fn Model.new(
  conductors: [Conductor],
  groups: [Size],
  segment_length: F64,
  layers: Layers? = none,
) -> Model {
  var model = Model { segment_length, layers }
  model.add(conductors, groups)
  model
}

// A model whose `add` has failed can't be used again.
pub fn Model.add(edit self, conductors: [Conductor], groups: [Size]) {
  require conductors.size == groups.size
  claim if succeeds { identical(@conductors, old @conductors + conductors) }
  claim if succeeds { @groups == old @groups + groups }

  var solved = @conductors.size
  if conductors.any(later => @conductors.any(earlier => hides(later, earlier))) {
    // Some of the old segments no longer leak, so the work on them can't be kept.
    self = @uncut()
    solved = 0
  }

  @conductors.extend(conductors)
  @groups.extend(groups)
  var added = List<Segment>()
  for index in solved..@conductors.size {
    added.append(cut(@conductors, index, @segment_length, @layers))
  }

  @add_segments(added)
}

// The same metal in the same soil, with no segments yet.
fn Model.uncut(take self) -> Model {
  Model {
    segment_length: @segment_length,
    layers: @layers,
    conductors: @conductors,
    groups: @groups,
  }
}

fn Model.add_segments(edit self, added: [Segment]) {
  first = @segments.size
  @segments.extend(added)
  @reduced.grow_to((@groups.max() else grid) + 1, List.filled(first, 0.0))

  (segments, layers) = (@segments, @layers)
  @factor.grow_to(
    segments.size,
    (i, j) => segments[i].mutual_resistance(segments[j], layers),
  ) catch e {
    fail Crowded { conductor: segments[e.row].conductor }
  }

  for group, edit column in @reduced {
    for each in added {
      column.push(if @groups[each.conductor] == group { 1.0 } else { 0.0 })
    }

    @factor.forward(edit column, first)
  }
}

// Eᵀ R⁻¹ E gives the groups' currents from their voltages.
fn Model.conductance(self) -> Factor {
  reduced = @reduced
  var conductance = Factor.new()
  conductance.grow_to(reduced.size, (a, b) => math.dot(reduced[a], reduced[b])) catch e {
    fail Crowded { conductor: @groups.find(e.row) else panic("every group has a conductor") }
  }

  conductance
}

// `offsets` is L⁻¹ b, for soil of 1 Ω·m.
fn Model.balance(
  self,
  conductance: Factor,
  offsets: [F64],
  resistivity: F64,
  fault_current: F64,
) -> Field {
  var currents = @reduced.map(column => math.dot(column, offsets))
  currents[grid] += fault_current
  unit_voltages = conductance.solve(currents)

  var leakage = offsets.map(offset => -offset)
  for group, column in @reduced { subtract_scaled(edit leakage, column, -unit_voltages[group]) }
  @factor.backward(edit leakage)

  voltages = unit_voltages.map(volts => volts * resistivity)
  spreads = Spreads(
    List.filled_by(leakage.size, i => Source.new(@segments[i], [@segments[i]], [leakage[i]]))
  )
  Field { segments: @segments, leakage, voltages, resistivity, layers: @layers, spreads }
}

// This is quick, but can put a step a sixth too low. No verdict may rest on it.
pub fn Model.estimate(self, resistivity: F64, fault_current: F64) -> Field {
  @balance(@conductance(), List.filled(@segments.size, 0.0), resistivity, fault_current)
}

// How far apart the pieces of a segment may be, as a share of the grid's voltage.
const settled = 3e-4

// Most sites settle in five.
const max_turns = 12

// By this turn the currents have moved most of the way. Around thick metal, that shows from afar.
const second_look = 2

pub fn Model.solve(self, resistivity: F64, fault_current: F64) -> Field {
  conductance = @conductance()
  var field = @balance(conductance, List.filled(@segments.size, 0.0), resistivity, fault_current)
  if @conductors.any(conductor => is_thick(conductor)) {
    return @solve_over_skins(conductance, field)
  }

  pieces = @segments.map(each => each.split(@conductors[each.conductor], @segment_length))
  if pieces.all(own => own.size == 1) { return field }

  var sharing = Sharing.new(@segments, pieces, field.leakage, @layers), is_uneven = List<Bool>()
  allowed = settled * field.grid_voltage() / resistivity
  for turn in 0..max_turns {
    if turn == second_look { sharing.update_far_voltages(field.leakage) }
    is_uneven = sharing.sweep(field.leakage).map(range => range > allowed)
    var offsets = sharing.offsets()
    @factor.forward(edit offsets)
    field = @balance(conductance, offsets, resistivity, fault_current)
    if turn >= second_look and not is_uneven.has(true) {
      return Field { ..field, spreads: Spreads(sharing.sources(field.leakage)) }
    }
  }

  // Metal that meets at a narrow angle would go on trading current for thousands of turns. So its
  // pieces become segments, which are solved all at once.
  var segments = List<Segment>()
  for index, segment in @segments {
    if is_uneven[index] { segments.extend(pieces[index]) } else { segments.push(segment) }
  }

  var finer = @uncut()
  finer.add_segments(segments)
  finer.solve(resistivity, fault_current)
}

fn Model.elements_of(self, segment: Segment, leaking: [Conductor]) -> List<Element> {
  conductor = @conductors[segment.conductor]
  if is_thick(conductor) {
    panels =
      panelling.panels(conductor, contact.as_drawn(segment.axis, conductor), leaking, @layers)

    // Rounding can leave a sliver past the boundary that's too short to have any.
    if not panels.is_empty() { return panels.map(panel => Element.panel(panel)) }
  }

  segment.split(conductor, @segment_length).map(piece => Element.piece(piece))
}

// Most sites settle in four, and thick pipes that cut through one another in a few dozen.
const max_skin_turns = 200

// The current doesn't leave thick metal evenly all round, so no line along its middle can stand for
// it. But the lines' estimate is near enough to start from, and to correct the segments' totals by.
fn Model.solve_over_skins(self, conductance: Factor, estimate: Field) -> Field {
  var leaking = @segments.map(segment => @conductors[segment.conductor])
  leaking.dedup()
  split = parallel.map(@segments, segment => @elements_of(segment, leaking))
  var owners = List<Size>()
  for index, own in split { owners.grow_by(own.size, @segments[index].conductor) }

  (influence, groups) = (Influence.new(split, @layers), owners.map(index => @groups[index]))
  var currents = influence.shared(estimate.leakage)
  allowed = settled * estimate.grid_voltage() / estimate.resistivity
  errors = krylov.refine(
    edit currents,
    allowed,
    max_skin_turns,
    tried => unevenness(influence.voltages(tried), groups),
    volts => @correction(conductance, influence, volts),
  )

  if errors.find_where(error => not (error.abs() <= allowed)) is some(unsettled) {
    fail Crowded { conductor: owners[unsettled] }
  }

  voltages =
    group_means(influence.voltages(currents), groups).map(volts => volts * estimate.resistivity)
  spreads = influence.spreads(@segments, currents)
  Field { ..estimate, leakage: influence.leakage(currents), voltages, spreads }
}

// Currents that roughly undo these voltages of the elements. Each group's add up to nothing.
fn Model.correction(self, conductance: Factor, influence: Influence, volts: [F64]) -> List<F64> {
  (within_segments, left_at) = influence.sweep(volts)
  var offsets = copy left_at
  @factor.forward(edit offsets)
  var currents = influence.shared(@balance(conductance, offsets, 1.0, 0.0).leakage)
  subtract_scaled(edit currents, within_segments, -1.0)
  currents
}

// How far each voltage is above the mean of its group.
fn unevenness(volts: [F64], groups: [Size]) -> List<F64> {
  means = group_means(volts, groups)
  List.filled_by(volts.size, k => volts[k] - means[groups[k]])
}

fn group_means(volts: [F64], groups: [Size]) -> List<F64> {
  var totals = List.filled((groups.max() else grid) + 1, (0.0, 0.0))
  for k, group in groups {
    totals[group] = (totals[group].0 + volts[k], totals[group].1 + 1.0)
  }

  totals.map(((total, count)) => total / count)
}
