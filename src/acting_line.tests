import ./fixtures { layered, place, wire }
import ./model { Model }
import ./segment { cut }

fn resistance(conductors: [Conductor], layers: Layers?) -> F64 {
  Model.new(conductors, List.filled(conductors.size, 0), 1.0, layers)
    .estimate(1.0, 1.0)
    .grid_voltage()
}

fn pipe(from_depth: F64, to_depth: F64) -> Conductor {
  Conductor { ..wire(0, 0, 8, 0, from_depth), to: place(8, 0, to_depth), diameter: 400.0 }
}

// Thin wires round that pipe's skin, which each leak as they like. With this diameter, a cage acts
// as the solid pipe does.
fn cage(from_depth: F64, to_depth: F64) -> List<Conductor> {
  List.filled_by(20, k => {
    angle = math.tau * (F64(k) + 0.5) / 20.0
    (aside, down) = (0.2 * angle.sin(), 0.2 * angle.cos())
    Conductor {
      kind: :wire,
      from: place(0, aside, from_depth + down),
      to: place(8, aside, to_depth + down),
      diameter: 20.0,
    }
  })
}

// By its axis alone, the pipe would have up to 7 times too much.
test "a pipe near the boundary, or partly across it, has the resistance of its skin" {
  set_time_limit(120s)
  ratio = each(0.01, 0.1, 100.0)
  (near, far) =
    each((0.0, 0.0), (0.05, 0.05), (0.15, 0.15), (0.25, 0.25), (-0.15, -0.15), (0.0, 0.8))
  away = if ratio < 1.0 { -1.0 } else { 1.0 }
  (from, to, layers) = (3.0 + near * away, 3.0 + far * away, layered(3.0, ratio))
  expect (resistance([pipe(from, to)], layers) / resistance(cage(from, to), layers)).is_near(
    1.0,
    0.03,
  )
}

test "a millimetre either way hardly matters to a wire that lies along the boundary" {
  layers = layered(0.5, each(0.01, 100.0))
  on = resistance([wire(0, 0, 20, 0)], layers)
  expect (resistance([wire(0, 0, 20, 0, each(0.499, 0.501))], layers) / on).is_near(1.0, 0.02)
}

type Millimetres = Int where 0 <= it <= 1500

test "however a pipe is moved, it stays in its layers and all of it can be put back" (
  from: Millimetres,
  to: Millimetres,
) {
  drawn = pipe(F64(from) / 1000.0, F64(to) / 1000.0)
  var reached = drawn.axis().from
  for segment in cut([drawn], 0, 2.0, layered(0.8, each(0.01, 0.9, 100.0))) {
    part = as_drawn(segment.axis, drawn)
    expect (part.from - reached).length() < 1e-9
    expect part.split_at(0.8).size == 1 and segment.axis.split_at(0.8).size == 1
    expect (part.at(0.5).z - 0.8) * (segment.depth() - 0.8) >= 0.0
    reached = part.to
  }

  expect (drawn.axis().to - reached).length() < 1e-9
}
