// What a four-probe Wenner survey reads in a soil, and how far that is from what was measured.
import ./design { Quantity }
import ./ladder { Rung }
import ./plan { metres }
import ./soil { Soil }

// In metres.
pub type Spacing = F64 where 0.1 <= it <= 1000.0

// One reading of a survey. `measured` is the apparent resistivity.
pub data Sounding { spacing: Spacing, measured: Quantity }

// Enough that errors are right to a hundredth of a point.
const rung_count = 12

// The readings over layers of one contrast, whatever their depth and the top one's resistivity.
pub type Curve { rungs: List<Rung> }

// `ratio` is the lower resistivity over the upper.
pub fn Curve.new(ratio: F64) -> Curve {
  Curve { rungs: ladder.rungs(ladder.reflection_for(ratio), rung_count) }
}

// The apparent resistivity, as a multiple of the top layer's. Each inner probe is one spacing from
// one of the outer two, and two spacings from the other.
pub fn Curve.at(self, spacing: F64, depth: F64) -> F64 {
  trip = 2.0 * depth / spacing
  1.0
    + 4.0 * @rungs[1..].sum(rung => {
      down_squared = (rung.trips * trip) * (rung.trips * trip)
      rung.weight * (1.0 / (1.0 + down_squared).sqrt() - 1.0 / (4.0 + down_squared).sqrt())
    })
}

// What each sounding would have read in this soil.
pub fn fitted(soil: Soil, soundings: [Sounding]) -> List<F64> {
  lower = soil.lower else return List.filled(soundings.size, soil.resistivity)
  curve = Curve(lower.resistivity / soil.resistivity)
  soundings.map(each => soil.resistivity * curve.at(each.spacing, metres(lower.depth)))
}

// As a percentage.
pub fn Sounding.error(self, fitted_value: F64) -> F64 {
  100.0 * (fitted_value - @measured) / @measured
}

// The root mean square of the errors. They're sorted so that not even its last digit depends on the
// soundings' order.
pub fn misfit(soil: Soil, soundings: [Sounding]) -> F64 {
  values = fitted(soil, soundings)
  squares = List.filled_by(soundings.size, k => soundings[k].error(values[k]).powi(2))
  (squares.sorted_by(square => square).sum() / F64(soundings.size)).sqrt()
}
