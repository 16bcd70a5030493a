// Like the matrix of conductors in a row.
fn falling_off(row: Int, column: Int) -> F64 { 1.0 / (F64((row - column).abs()) + 0.3) }

test "the solution fits its equations, however the rows arrive" (first: u8, more: u8) {
  size = Int(first) + Int(more)
  wanted = List.filled_by(size, i => F64(i % 7) - 2.0)

  var factor = Factor.new(), values = copy wanted[..first]
  factor.grow_to(first, falling_off)
  factor.forward(edit values)

  factor.grow_to(size, falling_off)
  values.extend(wanted[first..])
  factor.forward(edit values, first)
  factor.backward(edit values)

  for row in 0..size {
    var total = 0.0
    for column, value in values { total += falling_off(row, column) * value }
    expect total.is_near(wanted[row], 1e-9)
  }
}

test "a repeated row, or one that isn't a number, is refused" {
  var factor = Factor.new()
  entry = each(1.0, F64.nan())
  factor.grow_to(1, (_, _) => 1.0)
  expect factor.grow_to(2, (_, _) => entry) fails Singular { row: 1 }
}
