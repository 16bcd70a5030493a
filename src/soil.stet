// The ground, as one resistivity or two level layers.
import ./design { Quantity }
import ./line { Line }
import ./plan { Mm, metres }

pub const least_thickness = 500
pub const most_thickness = 100_000
pub const most_contrast = 100.0

pub type Thickness = Mm where least_thickness <= it <= most_thickness

// The soil from `depth` all the way down.
pub data Lower { depth: Thickness, resistivity: Quantity }

// `resistivity` is that of the top layer, or of all the soil if there's no other.
pub data Soil { resistivity: Quantity, lower: Lower? = none }
  where lower is none or (lower is some(layer) and may_be_layered(resistivity, layer.resistivity))

// As floats, 57 is a hair over 100 times 0.57.
pub fn may_be_layered(upper: F64, lower: F64) -> Bool {
  max(upper, lower) <= min(upper, lower) * (most_contrast + 1e-13)
}

// The parts of a line that each lie in just one layer, in order.
pub fn Soil.in_each_layer(self, line: Line) -> List<Line> {
  if @lower is some(lower) { line.split_at(metres(lower.depth)) } else { [line] }
}
