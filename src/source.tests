import vectors { vec2 }
import ./conductor { Conductor }
import ./fixtures { layered, place, rod, wire }
import ./segment { cut }

fn conductors() -> List<Conductor> {
  [
    wire(0, 0, 2, 0),
    rod(0, 0, 0, 2),
    Conductor { ..rod(0, 0, 5, 2), diameter: 600.0 },
    Conductor { ..wire(0, 0, 1, 1, depth: 0), to: place(1, 1, 1), diameter: 50.0 },
  ]
}

// The last piece leaks twice as much as the others, as it may at the end of a wire.
fn lopsided(count: Size) -> List<F64> {
  List.filled_by(count, k => if k == count - 1 { 2.0 } else { 1.0 })
}

test "near or far, a source raises the ground as much as its pieces do" {
  conductor = each(conductors())
  whole = cut([conductor], 0, 2.0)[0]
  pieces = whole.split(conductor, 2.0)
  currents = lopsided(pieces.size)
  source = Source.new(whole, pieces, currents)
  aside = each(0.0, 0.7)
  for step in -300..300 {
    spot = vec2(F64(step) / 20.0, aside)
    exact = List.filled_by(pieces.size, k => currents[k] * pieces[k].surface_voltage(spot)).sum()
    expect (source.surface_voltage(spot) / exact).is_near(1.0, 1e-3)
  }
}

test "a source raises metal that's far away as much as its pieces do" {
  conductor = each(conductors())
  whole = cut([conductor], 0, 2.0)[0]
  pieces = whole.split(conductor, 2.0)
  currents = lopsided(pieces.size)
  target = cut([each(wire(5, 0, 5.25, 0), rod(-4, 2, 3, 0.25))], 0, 2.0)[0]
  exact = List.filled_by(pieces.size, k => currents[k] * pieces[k].mutual_resistance(target)).sum()
  expect (Source.new(whole, pieces, currents).far_voltage(target) / exact).is_near(1.0, 2e-3)
}

// Over a good conductor, the voltage far away is a hundredth of what each image raises.
test "in layers too, a source raises the ground and far metal as much as its pieces do" {
  (conductor, layers) = (each(conductors()), layered(each(0.5, 2.0), each(0.01, 100.0)))
  known = layers else panic("they differ")
  whole = cut([conductor], 0, 2.0, layers)[0]
  pieces = whole.split(conductor, 2.0)
  currents = lopsided(pieces.size)
  source = Source.new(whole, pieces, currents)
  for step in -60..60 {
    place = vec3(F64(step) / 4.0, 0.7, 0.0)
    exact = List.filled_by(pieces.size, k => {
      images = known.between(whole.depth(), 0.0)
      currents[k] * pieces[k].felt_through(images, place, whole.sag * whole.sag) / (4.0 * pi)
    })

    // Where it's fading fast, the moments that are left out are a larger share of what's left.
    error = (surface_voltage([source], place.xy(), layers) - exact.sum()).abs()
    expect error <= 1e-3 * max(exact.sum(), source.surface_voltage(place.xy()))
    expect error <= exact.sum() * if step.abs() < 50 { 0.02 } else { 0.002 }
  }

  for far in [wire(7, 0, 7.25, 0, depth: 0.3), rod(-6, 2, 3, 0.25)] {
    target = cut([far], 0, 2.0)[0]
    exact =
      List.filled_by(pieces.size, k => currents[k] * pieces[k].mutual_resistance(target, layers))
    error = (layered_far_voltage([source], target, known) - exact.sum()).abs()
    expect error <= 2e-3 * max(exact.sum(), source.far_voltage(target))
      and error <= 0.02 * exact.sum()
  }
}
