// The ground's voltage on a square lattice.
import parallel
import vectors { vec2 }
import ./field { Field }
import ./plan { Spot }

pub data Area { low: Spot, high: Spot }

pub spec fn Area.surrounds(self, spot: Spot, margin: F64) -> Bool {
  @low.x <= spot.x - margin
    and spot.x + margin <= @high.x
    and @low.y <= spot.y - margin
    and spot.y + margin <= @high.y
}

// The smallest area that has `margin` metres to spare around each spot.
pub fn Area.around(spots: [Spot], margin: F64) -> Area {
  claim if margin.is_finite()
      and every spot in spots { spot.x.is_finite() and spot.y.is_finite() } {
    every spot in spots { result.surrounds(spot, margin) }
  }

  var low = spots[0], high = spots[0]
  for at, spot in spots {
    invariant if every each in spots { each.x.is_finite() and each.y.is_finite() } {
      low.x.is_finite()
        and low.y.is_finite()
        and high.x.is_finite()
        and high.y.is_finite()
        and every each in spots[..at] { low.x <= each.x <= high.x and low.y <= each.y <= high.y }
    }

    low = vec2(min(low.x, spot.x), min(low.y, spot.y))
    high = vec2(max(high.x, spot.x), max(high.y, spot.y))
  }

  Area { low: low - vec2(margin, margin), high: high + vec2(margin, margin) }
}

pub fn Area.extent(self) -> Spot { @high - @low }

// How many points a raster of this area has.
pub fn Area.points(self, spacing: F64) -> F64 {
  counts =
    (@high / spacing).map(cells => cells.ceil()) - (@low / spacing).map(cells => cells.floor())
  counts.x * counts.y
}

pub fn Area.has(self, spot: Spot) -> Bool {
  @low.x <= spot.x <= @high.x and @low.y <= spot.y <= @high.y
}

pub fn Area.overlap(self, other: Area) -> Area {
  Area {
    low: vec2(max(@low.x, other.low.x), max(@low.y, other.low.y)),
    high: vec2(min(@high.x, other.high.x), min(@high.y, other.high.y)),
  }
}

// The ends of the part of a straight line that's in the area, if any is.
pub fn Area.clip(self, from: Spot, to: Spot) -> (Spot, Spot)? {
  var enters = 0.0, leaves = 1.0
  for (start, end, low, high) in [
    (from.x, to.x, @low.x, @high.x),
    (from.y, to.y, @low.y, @high.y),
  ] {
    if max(start, end) < low or min(start, end) > high { return none }
    if start == end { continue }
    (at_low, at_high) = ((low - start) / (end - start), (high - start) / (end - start))
    enters = max(enters, min(at_low, at_high))
    leaves = min(leaves, max(at_low, at_high))
  }

  if enters <= leaves { (from.mix(to, enters), from.mix(to, leaves)) } else { none }
}

pub fn Area.description(self) -> Text {
  (low, high) = (@low.map(metres => metres.round_to(1)), @high.map(metres => metres.round_to(1)))
  "x runs from {low.x} to {high.x} m, and y up from {low.y} to {high.y} m."
}

// `volts` has the southern row first. `origin` is the middle of the south-western cell.
pub data Raster { origin: Spot, spacing: F64, columns: Size, rows: Size, volts: List<F64> }

// The cells cover the area. Their edges are at multiples of the spacing, so a larger area keeps the
// points of a smaller one, and wires at round positions run between the points.
pub fn Raster.new(field: Field, area: Area, spacing: F64) -> Raster {
  claim identical(result.spacing, spacing)

  first = (area.low / spacing).map(cells => cells.floor())
  counts = (area.high / spacing).map(cells => cells.ceil()) - first
  blank = Raster {
    origin: (first + 0.5) * spacing,
    spacing,
    columns: Size(counts.x.to_int() else panic("an area is finite")),
    rows: Size(counts.y.to_int() else panic("an area is finite")),
    volts: [],
  }

  volts = parallel.filled_by(blank.columns * blank.rows, index => {
    field.surface_voltage(blank.spot(index % blank.columns, index / blank.columns))
  })

  Raster { ..blank, volts }
}

pub fn Raster.spot(self, column: Int, row: Int) -> Spot {
  @origin + vec2(F64(column), F64(row)) * @spacing
}

// Returns the column and the row.
pub fn Raster.nearest_cell(self, spot: Spot) -> (Int, Int) {
  cells = ((spot - @origin) / @spacing).map(count => count.round())
  (cells.x.to_int_clamped(0, @columns - 1), cells.y.to_int_clamped(0, @rows - 1))
}

pub fn Raster.at(self, column: Int, row: Int) -> F64 { @volts[row * @columns + column] }

// The direction in which the voltage falls fastest, or east where it's flat.
pub fn Raster.downhill(self, column: Int, row: Int) -> Spot {
  (west, east) = (max(column - 1, 0), min(column + 1, @columns - 1))
  (south, north) = (max(row - 1, 0), min(row + 1, @rows - 1))

  // At an edge, the two points that are compared are half as far apart.
  eastward = (@at(west, row) - @at(east, row)) * if east - west == 1 { 2.0 } else { 1.0 }
  northward = (@at(column, south) - @at(column, north)) * if north - south == 1 { 2.0 } else { 1.0 }
  vec2(eastward, northward).normalize() else vec2(1.0, 0.0)
}
