// Brings the parts of one segment to one voltage, which is the step that both ways of refining an
// estimate share. A part is a piece of a thin segment, or a panel on a thick one. Voltages are for
// soil of 1 Ω·m, or for layers whose top one has that.
import math
import ./cholesky { Factor }
import ./linear { subtract_scaled }
import ./lu { Lu }

// Where one segment's parts, or their currents, are in a list of those of all the segments.
pub data Span { start: Size, end: Size }

// Takes the parts of each segment.
pub fn spans_of<T>(split: [List<T>]) -> List<Span> {
  var spans = List<Span>(), start = 0
  for parts in split {
    spans.push(Span { start, end: start + parts.size })
    start += parts.size
  }

  spans
}

// The items in each of the spans, one after another.
pub fn gather<T: Copy>(all: [T], spans: [Span]) -> List<T> {
  var found = List<T>()
  for span in spans { found.extend(all[span.start..span.end]) }
  found
}

// The resistances of a segment's parts to one another, ready for solving.
type Factored = symmetric(Factor) | general(Lu)

// What a segment's parts feel from the segments that are near enough to be matched part by part.
pub type Neighbourhood {
  pub readonly own: Span,
  near: List<Span>,       // with `own` among them
  ohms: List<List<F64>>,  // a row for each of its own parts, and a column for each that's near
  factored: Factored,
  pub readonly alone: List<F64>,  // how its parts would share `amperes` if nothing else were near
  amperes: F64,
}

// For a segment that's split into pieces, any two of which feel each other alike.
pub fn Neighbourhood.of_pieces(
  own: Span,
  take near: List<Span>,
  take ohms: List<List<F64>>,
) -> Neighbourhood {
  first = first_column(own, near)
  var factor = Factor.new()
  factor.grow_to(ohms.size, (row, column) => ohms[row][first + column]) catch _ {
    panic("pieces that lie end to end can be told apart")
  }

  alone = factor.solve(List.filled(ohms.size, 1.0))
  Neighbourhood { own, near, ohms, factored: :symmetric(factor), amperes: alone.sum(), alone }
}

// For a segment that may have panels, which don't feel each other alike. Its `alone` is for 1 A.
pub fn Neighbourhood.of_elements(
  own: Span,
  take near: List<Span>,
  take ohms: List<List<F64>>,
) -> Neighbourhood {
  first = first_column(own, near)
  factors = Lu.new(ohms.map(row => copy row[first..first + ohms.size]))
  at_one_volt = factors.solve(List.filled(ohms.size, 1.0))
  total = at_one_volt.sum()
  alone = at_one_volt.map(amperes => amperes / total)
  Neighbourhood { own, near, ohms, factored: :general(factors), amperes: 1.0, alone }
}

// Where a segment's own parts begin, among those that are near it.
fn first_column(own: Span, near: [Span]) -> Int {
  at = near.find(own) else panic("a segment is near itself")
  near[..at].sum(span => span.end - span.start)
}

// The voltage that the near segments raise at each part. `currents` has those of all the segments.
pub fn Neighbourhood.voltages(self, currents: [F64]) -> List<F64> {
  felt = gather(currents, @near)
  @ohms.map(row => math.dot(row, felt))
}

// Each part's voltage before it was levelled, and the current that it gave up.
pub data Levelled { volts: List<F64>, excess: List<F64> }

// Moves current among the segment's parts to bring them to one voltage, and keeps their total.
// `background` is the voltage that each has besides what the near segments' `currents` raise.
pub fn Neighbourhood.level(self, edit currents: [F64], background: [F64]) -> Levelled {
  var volts = @voltages(currents)
  for k, more in background { volts[k] += more }

  // Take away the currents that would raise these voltages, and put as much back at one voltage.
  var excess = match @factored {
    :symmetric(factor) => factor.solve(volts)
    :general(factors) => factors.solve(volts)
  }

  subtract_scaled(edit excess, @alone, excess.sum() / @amperes)
  subtract_scaled(edit currents[@own.start..@own.end], excess, 1.0)
  Levelled { volts, excess }
}
