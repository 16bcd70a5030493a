// The smallest part of a conductor that has a current of its own: a piece of a thin segment, or a
// panel on a thick one.
import ./layers { Layers }
import ./line { Position }
import ./moments { Moments }
import ./panel { Panel }
import ./segment { Segment }

pub type Element = piece(Segment) | panel(Panel)

// For 1 A, about its middle.
pub fn Element.moments(self) -> Moments {
  match self {
    :piece(piece) => piece.moments()
    :panel(panel) => panel.moments
  }
}

pub fn Element.corners(self) -> List<Position> {
  match self {
    :piece(piece) => [piece.axis.from, piece.axis.to]
    :panel(panel) => panel.corners()
  }
}

// The voltage that 1 A from each source raises along a piece, or at the middle of a panel. It's for
// soil of 1 Ω·m, or for layers whose top one has that.
pub simd fn Element.resistances(self, sources: [Element], layers: Layers?) -> List<F64> {
  var ohms = List.filled(sources.size, 0.0)
  for k, source in sources {
    ohms[k] = match (self, source) {
      (:piece(piece), :piece(other)) => piece.mutual_resistance(other, layers)
      (:piece(piece), :panel(other)) => piece.axis.mean(at => other.voltage(at, layers))
      (:panel(panel), :piece(other)) => other.voltage(panel.centre(), layers)
      (:panel(panel), :panel(other)) => other.voltage(panel.centre(), layers)
    }
  }

  ohms
}
