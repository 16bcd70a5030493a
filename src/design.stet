// What the designer enters.
import ./conductor { Conductor, Diameter }
import ./plan { Mm, Outline }
import ./soil { Soil }
import ./survey { Survey }

pub const least_quantity = 0.001
pub const most_quantity = 1e9

// A resistivity, a current or a voltage. Real ones are far inside this range.
pub type Quantity = F64 where least_quantity <= it <= most_quantity

// How finely to cut conductors or sample the ground, in metres.
pub type Resolution = F64 where 0.01 <= it <= 100.0

pub type Length = Mm where it > 0

// The most volts that a person may meet.
pub data Limits { step: Quantity, touch: Quantity }

// How many of the stock's rods are screwed end to end.
pub type Coupled = Int where 1 <= it <= 10

// `length` is that of one rod, and `coupled` is the most that may be driven as one.
pub data Stock { rods: Size, length: Length, diameter: Diameter, coupled: Coupled = 1 }

// How many of the stock's rods went into some added copper.
pub fn Stock.rods_in(self, added: [Conductor]) -> Int {
  added.sum(each => if each.kind == :rod { each.drop() / @length } else { 0 })
}

pub type Ground = entered(Soil) | surveyed(Survey)

pub fn Ground.soil(self) -> Soil {
  match self {
    :entered(soil) => soil
    :surveyed(survey) => survey.soil
  }
}

pub data Design {
  ground: Ground,
  fault_current: Quantity,
  limits: Limits,
  property: Outline,
  yards: List<Outline>,  // where bonded equipment stands, or empty for the whole grid
  stock: Stock?,
  conductors: List<Conductor>,
  lines: List<Int>,  // where each conductor is in the design file
  feed: Size,        // the conductor where the fault current enters
  segment_length: Resolution,
  sample_spacing: Resolution,
}
  where feed < conductors.size
    and lines.size == conductors.size
    and yards.all(yard => yard.corners.size >= 3)

pub fn Design.soil(self) -> Soil { @ground.soil() }

pub fn Design.rods_in_stock(self) -> Size { @stock?.rods else 0 }
