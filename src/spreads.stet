// How each segment's current is spread: along its centre line as a source, or over its skin.
import ./layers { Layers }
import ./line { Line }
import ./plan { Spot }
import ./skin { Skin }
import ./source { Source }

// Which list a segment is in, and where.
type Slot = source(Size) | skin(Size)

// Callers only know a segment by its index in `slots`. Most of a run's time goes on adding up the
// sources, which takes an eighth more work if they share a list with the skins.
pub type Spreads { slots: List<Slot>, sources: List<Source>, skins: List<Skin> }

pub fn Spreads.new(take sources: List<Source> = []) -> Spreads {
  Spreads { slots: List.filled_by(sources.size, at => Slot.source(at)), sources, skins: [] }
}

pub fn Spreads.push_source(edit self, take added: Source) {
  @slots.push(:source(@sources.size))
  @sources.push(added)
}

pub fn Spreads.push_skin(edit self, take added: Skin) {
  @slots.push(:skin(@skins.size))
  @skins.push(added)
}

// The amperes that leave from a part of the segment at `index`, whose whole centre line is `axis`.
pub fn Spreads.current_along(self, index: Size, part: Line, axis: Line) -> F64 {
  match @slots[index] {
    :source(at) => @sources[at].current_along(part)
    :skin(at) => @skins[at].current_along(part, axis)
  }
}

// In soil of 1 Ω·m, or in layers whose top one has that.
pub fn Spreads.surface_voltage(self, spot: Spot, layers: Layers?) -> F64 {
  source.surface_voltage(@sources, spot, layers) + skin.surface_voltage(@skins, spot, layers)
}
