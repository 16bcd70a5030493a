// What the fault does to a site, however that was solved.
import ./bonding { grid }
import ./layers { Layers }
import ./line { Line }
import ./plan { Spot }
import ./segment { Segment }
import ./spreads { Spreads }

// `leakage` and `spreads` have an item for each segment.
pub data Field {
  segments: List<Segment>,
  leakage: List<F64>,   // amperes into the soil
  voltages: List<F64>,  // each group's rise above remote earth
  resistivity: F64,     // the top layer's
  layers: Layers?,
  spreads: Spreads,
}

pub fn Field.grid_voltage(self) -> F64 { @voltages[grid] }

// The amperes that go into the soil from the conductor at `index`.
pub fn Field.leakage_of(self, index: Size) -> F64 {
  var total = 0.0
  for at, segment in @segments {
    if segment.conductor == index { total += @leakage[at] }
  }

  total
}

// The amperes that go into the soil from a part of the segment at `index`.
pub fn Field.leakage_along(self, index: Size, part: Line) -> F64 {
  @spreads.current_along(index, part, @segments[index].axis)
}

pub fn Field.surface_voltage(self, spot: Spot) -> F64 {
  @spreads.surface_voltage(spot, @layers) * @resistivity
}
