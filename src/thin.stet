// Refines the estimate for a site whose metal is all thin. Sharing each segment's current among its
// pieces and balancing the segments' totals upset one another, so the two are done by turns.
import ./field { Field }
import ./model { Balance }
import ./segment { Segment }
import ./sharing { Sharing }
import ./spreads { Spreads }

// Most sites settle in five.
const max_turns = 12

// By this turn the currents have moved most of the way, so the far voltages are renewed.
const second_look = 2

// Metal that meets at a narrow angle would go on trading current for thousands of turns. So its
// pieces have to become segments, which are solved all at once.
pub type Refined = settled(Field) | needs_finer(List<Segment>)

// `allowed` is how far apart the voltages of a segment's pieces may be left, in soil of 1 Ω·m.
pub fn refine(balance: Balance, take estimate: Field, fault_current: F64, allowed: F64) -> Refined {
  model = balance.model
  pieces =
    model.segments.map(each => each.split(model.conductors[each.conductor], model.segment_length))
  if pieces.all(own => own.size == 1) { return :settled(estimate) }

  var field = estimate, is_uneven = List<Bool>()
  var sharing = Sharing.new(model.segments, pieces, field.leakage, model.layers)
  for turn in 0..max_turns {
    if turn == second_look { sharing.update_far_voltages(field.leakage) }
    is_uneven = sharing.sweep(field.leakage).map(range => range > allowed)
    field = balance.with_offsets(sharing.offsets(), field.resistivity, fault_current)
    if turn >= second_look and not is_uneven.has(true) {
      return :settled(Field { ..field, spreads: Spreads(sharing.sources(field.leakage)) })
    }
  }

  var finer = List<Segment>()
  for index, segment in model.segments {
    if is_uneven[index] { finer.extend(pieces[index]) } else { finer.push(segment) }
  }

  :needs_finer(finer)
}
