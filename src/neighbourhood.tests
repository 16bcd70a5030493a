// Like the resistances of parts in a row.
fn falling_off(row: Int, column: Int) -> F64 { 1.0 / (F64((row - column).abs()) + 0.3) }

test "levelling brings a segment's parts to one voltage, and keeps its current and all others" (
  drawn: [u8; 9],
  raised: [u8; 3],
) {
  spans = spans_of([2, 3, 1, 3].map(count => List.filled(count, 0)))
  (own, near) = (spans[1], [spans[0], spans[1], spans[3]])
  columns = gather(List.filled_by(9, k => k), near)
  expect columns == [0, 1, 2, 3, 4, 6, 7, 8]

  ohms = List.filled_by(3, k => columns.map(column => falling_off(own.start + k, column)))
  around =
    each(Neighbourhood.of_pieces(own, near, ohms), Neighbourhood.of_elements(own, near, ohms))
  (before, background) = (drawn.map(amperes => F64(amperes)), raised.map(volts => F64(volts)))
  var currents = copy before
  levelled = around.level(edit currents, background)

  (first, last) = (around.voltages(before), around.voltages(currents))
  for k in 0..3 {
    expect levelled.volts[k] == first[k] + background[k]
    expect currents[2 + k] == before[2 + k] - levelled.excess[k]
    expect (last[k] + background[k]).is_near(last[0] + background[0], 1e-9)
  }

  expect currents.sum().is_near(before.sum(), 1e-9)
  expect currents[..2] == before[..2] and currents[5..] == before[5..]
}
