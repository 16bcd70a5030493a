// Solves how the fault current leaves the metal, by the method of moments.
//
// model.stet gives an estimate, in which each segment leaks evenly. That's refined by splitting the
// segments into parts, in one of two ways:
//
// - If all the metal is thin, thin.stet shares out the current along each centre line.
// - If any is thick, thick.stet covers that with panels, and solves them with the thin pieces.
//
// Both level one segment's parts at a time by a `Neighbourhood`, correct the segments' totals by a
// `Balance`, and end with a `Field`.
import ./field { Field }
import ./model { Balance, Model }
import ./panelling { is_thick }
import ./thick
import ./thin

// How far apart the voltages of joined parts may be left, as a share of the grid's voltage.
const settled = 3e-4

// In layered soil, `resistivity` is the top layer's.
pub fn solve(model: Model, resistivity: F64, fault_current: F64) -> Field {
  balance = Balance(model)
  estimate = balance.estimate(resistivity, fault_current)
  allowed = settled * estimate.grid_voltage() / resistivity
  if model.conductors.any(conductor => is_thick(conductor)) {
    return thick.refine(balance, estimate, allowed)
  }

  match take thin.refine(balance, estimate, fault_current, allowed) {
    :settled(refined) => refined
    :needs_finer(segments) => solve(model.recut(segments), resistivity, fault_current)
  }
}
