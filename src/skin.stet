// The panels on one segment of thick metal, each with its current, and the voltage that they raise
// in soil of 1 Ω·m, or in layers whose top one has that.
import math
import vectors { Vec3 }
import ./layers { Layers }
import ./line { Line, Position }
import ./moments { Moments, far_radii }
import ./panel { Panel }
import ./plan { Spot }

pub data Skin {
  panels: List<Panel>,
  currents: List<F64>,
  middle: Position,
  radius: F64,             // from there to the farthest panel's edge
  moments: List<Moments>,  // for each layer that it's in
}

// The amperes that leave from around a part of the segment, whose whole centre line is `axis`.
pub fn Skin.current_along(self, part: Line, axis: Line) -> F64 {
  (start, end) = (axis.nearest_fraction(part.from), axis.nearest_fraction(part.to))
  math.sum_of_pairs(@panels, @currents, (panel, amperes) => {
    fractions = panel.corners().map(corner => axis.nearest_fraction(corner)).sorted_by(each => each)

    // A flat end has no length, so it's given a little.
    (first, last) = (min(fractions[0], 0.999), max(fractions[3], 0.001))
    amperes * max(min(end, last) - max(start, first), 0.0) / (last - first)
  })
}

pub simd fn surface_voltage(skins: [Skin], spot: Spot, layers: Layers?) -> F64 {
  position = Vec3.of(spot, 0.0)
  var volts = 0.0
  for skin in skins {
    far = far_radii * skin.radius
    if (position - skin.middle).length_squared() >= far * far {
      volts += moments.voltage(skin.moments, position, layers)
    } else {
      for k, panel in skin.panels { volts += skin.currents[k] * panel.voltage(position, layers) }
    }
  }

  volts
}
