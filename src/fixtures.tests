// Short ways for tests to write conductors, in metres.
import vectors { vec2 }
import ./conductor { Conductor, Depth, Place }
import ./design { Quantity }
import ./layers { Layers }
import ./plan { Point, millimetres }
import ./soil { Lower, Soil, Thickness }

pub fn point(x: F64, y: F64) -> Point { Point.nearest_to(vec2(x, y)) else panic("out of range") }

pub fn place(x: F64, y: F64, depth: F64) -> Place {
  Place { point: point(x, y), depth: Depth(millimetres(depth) else panic("out of range")) }
}

pub fn wire(x1: F64, y1: F64, x2: F64, y2: F64, depth: F64 = 0.5) -> Conductor {
  Conductor { kind: :wire, from: place(x1, y1, depth), to: place(x2, y2, depth), diameter: 10.0 }
}

pub fn rod(x: F64, y: F64, top: F64, length: F64) -> Conductor {
  Conductor { kind: :rod, from: place(x, y, top), to: place(x, y, top + length), diameter: 16.0 }
}

// A square with a corner at the origin, and `count` wires each way.
pub fn mesh(side: F64, count: Int) -> List<Conductor> {
  offsets = List.filled_by(count, k => side * F64(k) / F64(count - 1))
  offsets.map(y => wire(0, y, side, y)) + offsets.map(x => wire(x, 0, x, side))
}

// Soil whose resistivity changes by this ratio at this depth.
pub fn layered(depth: F64, ratio: F64) -> Layers? {
  lower = Lower { depth: Thickness(place(0, 0, depth).depth), resistivity: Quantity(ratio) }
  Layers.of(Soil { resistivity: 1.0, lower })
}
