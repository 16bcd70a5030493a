import ./fixtures { mesh, place, rod, wire }

fn between(from: Place, to: Place) -> Conductor {
  Conductor { kind: :wire, from, to, diameter: 16.0 }
}

test "wire may go 0.7 m below the nearest level wire, or to 1.2 m, and no deeper" {
  (depth, floor) = each((0.3, 1.2), (0.5, 1.2), (2.0, 2.7))
  drawn = [wire(0, 0, 8, 0, depth), wire(0, 30, 8, 30, depth: 9)]
  run = each(0.0, 3.0)
  expect is_laid(between(place(4, 0, depth), place(4, run, floor)), drawn, [])
  expect not is_laid(between(place(4, 0, depth), place(4, run, floor + 0.001)), drawn, [])
}

test "wire goes down to deep metal only by the shortest way" {
  drawn = [Conductor { ..wire(0, 0, 8, 0, depth: 6), kind: :metal }]
  tie = between(place(4, 0, 6), place(4, 1, 0.5))
  expect is_laid(tie, drawn, [])
  expect not is_laid(between(place(5, 0, 6), place(4, 1, 0.5)), drawn, [])
  expect not is_laid(between(place(4, 1, 3), place(4, 1, 0.5)), drawn, [])

  // Once there's wire above, another tie would only be a rod.
  expect not is_laid(between(place(7, 0, 6), place(7, 1, 0.5)), drawn, [tie, wire(4, 1, 8, 1)])
}

test "level wire may follow deep metal that was drawn, but not the tip of a new rod" {
  at_tip = wire(0, 0, 4, 0, depth: 6.5)
  expect is_laid(at_tip, mesh(8, 2) + [rod(0, 0, 0.5, 6)], [])
  expect not is_laid(at_tip, mesh(8, 2), [rod(0, 0, 0.5, 6)])
}
