// Refines the estimate for a site with thick metal. The current doesn't leave that evenly all
// round, so no line along its middle can stand for it. But the lines' estimate is near enough to
// start from, and to correct the segments' totals by.
import parallel
import ./acting_line
import ./bonding { grid }
import ./conductor { Conductor }
import ./element { Element }
import ./field { Field }
import ./influence { Influence }
import ./krylov
import ./linear { subtract_scaled }
import ./model { Balance, Crowded, Model }
import ./panelling { is_thick }
import ./segment { Segment }

// Most sites settle in four, and thick pipes that cut through one another in a few dozen.
const max_turns = 200

// `allowed` is how far an element's voltage may be left from its group's, in soil of 1 Ω·m.
pub fn refine(balance: Balance, estimate: Field, allowed: F64) -> Field {
  model = balance.model
  var leaking = model.segments.map(segment => model.conductors[segment.conductor])
  leaking.dedup()
  split = parallel.map(model.segments, segment => elements_of(segment, model, leaking))
  var owners = List<Size>()
  for index, own in split { owners.grow_by(own.size, model.segments[index].conductor) }

  (influence, groups) =
    (Influence.new(split, model.layers), owners.map(index => model.groups[index]))
  var currents = influence.shared(estimate.leakage)
  errors = krylov.refine(
    edit currents,
    allowed,
    max_turns,
    tried => unevenness(influence.voltages(tried), groups),
    volts => correction(balance, influence, volts),
  )

  if errors.find_where(error => not (error.abs() <= allowed)) is some(unsettled) {
    fail Crowded { conductor: owners[unsettled] }
  }

  voltages =
    group_means(influence.voltages(currents), groups).map(volts => volts * estimate.resistivity)
  spreads = influence.spreads(model.segments, currents)
  Field { ..estimate, leakage: influence.leakage(currents), spreads, voltages }
}

fn elements_of(segment: Segment, model: Model, leaking: [Conductor]) -> List<Element> {
  conductor = model.conductors[segment.conductor]
  if is_thick(conductor) {
    drawn = acting_line.as_drawn(segment.axis, conductor)
    panels = panelling.panels(conductor, drawn, leaking, model.layers)

    // Rounding can leave a sliver past the boundary that's too short to have any.
    if not panels.is_empty() { return panels.map(panel => Element.panel(panel)) }
  }

  segment.split(conductor, model.segment_length).map(piece => Element.piece(piece))
}

// Currents that roughly undo these voltages of the elements. Each group's add up to nothing.
fn correction(balance: Balance, influence: Influence, volts: [F64]) -> List<F64> {
  (within_segments, left_at) = influence.sweep(volts)
  var currents = influence.shared(balance.with_offsets(left_at, 1.0, 0.0).leakage)
  subtract_scaled(edit currents, within_segments, -1.0)
  currents
}

// How far each voltage is above the mean of its group.
fn unevenness(volts: [F64], groups: [Size]) -> List<F64> {
  means = group_means(volts, groups)
  List.filled_by(volts.size, k => volts[k] - means[groups[k]])
}

fn group_means(volts: [F64], groups: [Size]) -> List<F64> {
  var totals = List.filled((groups.max() else grid) + 1, (0.0, 0.0))
  for k, group in groups {
    totals[group] = (totals[group].0 + volts[k], totals[group].1 + 1.0)
  }

  totals.map(((total, count)) => total / count)
}
