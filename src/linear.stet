// Arithmetic on whole lists of numbers, for the solvers.

pub simd fn subtract_scaled(edit values: [F64], other: [F64], scale: F64) {
  require values.size == other.size

  for i in 0..values.size { values[i] -= other[i] * scale }
}
