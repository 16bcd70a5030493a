import ./fixtures { place, point, rod, wire }
import ./plan { Outline }
import ./solver

// The ridge above the wire is 1 cm wide, and slants across both x and y.
test "a step follows a wire at the surface to its end" {
  field = solver.solve(Model.new([wire(0, 0, 4, 3, depth: 0)], [0], 2.0), 100.0, 100.0)
  start = measure(field, :step(vec2(2.8, 2.1), vec2(2.2, 2.9)))
  peak = climb(field, start)
  expect peak.volts > 1.15 * start.volts and (peak.probe.spot() - vec2(4.0, 3.0)).length() < 0.25
}

test "a touch slides along the edge of a person's reach, and never beyond it" {
  model = Model.new([rod(0, 0, 0.5, 3)], [0], 2.0)
  field = solver.solve(model, 100.0, 100.0)
  yard = Outline { corners: [point(0, 0), point(3, 0), point(3, 4)] }
  peak = climb(field, measure(field, :touch(vec2(4.0, 2.0), 0)), Footing.new(model, [yard]))
  expect (peak.probe.spot() - vec2(3.6, 4.8)).length() < 0.03
  expect peak.probe.spot().length() <= 6.0 + 1e-9
}
