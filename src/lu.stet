// Solves a small system that needn't be symmetric.
import math
import ./linear { subtract_scaled }

// Both triangles of P A = L U. L's diagonal is all ones, and isn't kept. `order` stands for P.
pub type Lu { rows: List<List<F64>>, order: List<Int> }

pub fn Lu.new(take rows: List<List<F64>>) -> Lu {
  var order = List.filled_by(rows.size, k => k)
  for k in 0..rows.size {
    largest = k + (rows[k..].find_max_by(row => row[k].abs()) else panic("row k is left"))
    rows.swap(k, largest)
    order.swap(k, largest)

    pivot = copy rows[k]
    for edit row in rows[k + 1..] {
      scale = row[k] / pivot[k]
      row[k] = scale
      subtract_scaled(edit row[k + 1..], pivot[k + 1..], scale)
    }
  }

  Lu { rows, order }
}

// Solves A x = b.
pub fn Lu.solve(self, values: [F64]) -> List<F64> {
  var solved = @order.map(k => values[k])
  for k, row in @rows { solved[k] -= math.dot(row[..k], solved[..k]) }
  for k, row in reverse @rows {
    solved[k] = (solved[k] - math.dot(row[k + 1..], solved[k + 1..])) / row[k]
  }

  solved
}
