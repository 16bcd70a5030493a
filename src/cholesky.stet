// Solves symmetric positive definite systems, which can grow a few rows at a time.
import math
import ./linear { subtract_scaled }

// A row adds nothing that the earlier ones didn't say.
pub data Singular { row: Size }

// The lower triangle L of a matrix L Lᵀ. Copies share their rows, so it's cheap to try out a few
// more on a copy.
pub type Factor { rows: List<Frozen<List<F64>>> }

pub fn Factor.new() -> Factor { Factor { rows: [] } }

pub fn Factor.size(self) -> Size { @rows.size }

// New rows are worked on a block at a time. Each core takes a band of the block, so that an old row
// is read from memory once for the whole band.
const block_rows = 64
const band_rows = 8

// A pivot this small beside its diagonal is mostly rounding error.
const least_pivot = 1e-9

// Grows the matrix to `size` rows. `entry` is only asked for the new part of the lower triangle.
pub fn Factor.grow_to(edit self, size: Size, entry: pure fn(Int, Int) -> F64) {
  while @rows.size < size {
    first = @rows.size
    var block = List.filled(min(block_rows, size - first), List<F64>())
    block.parallel_chunks(band_rows, (offset, edit band) => {
      for k, edit row in band {
        index = first + offset + k
        row = List.filled_by(index + 1, column => entry(index, column))
      }

      for earlier in @rows {
        for edit row in band { eliminate(edit row, earlier.value) }
      }
    })

    for row in take block { @finish_row(row, first) }
  }
}

// Works out the row's columns from `first` on, and keeps it.
fn Factor.finish_row(edit self, take row: List<F64>, first: Size) {
  index = @rows.size
  for earlier in @rows[first..] { eliminate(edit row, earlier.value) }

  pivot = row[index] - math.dot(row[..index], row[..index])
  if not (pivot > least_pivot * row[index]) { fail Singular { row: index } }
  row[index] = pivot.sqrt()
  @rows.push(Frozen.of(row))
}

// One step of forward substitution, for the column of the row's diagonal.
fn eliminate(edit values: [F64], row: [F64]) {
  last = row.size - 1
  values[last] = (values[last] - math.dot(values[..last], row[..last])) / row[last]
}

// Solves L y = b in place. The values before `first` are solved already.
pub fn Factor.forward(self, edit values: [F64], first: Size = 0) {
  require values.size == @size()

  for row in @rows[first..] { eliminate(edit values, row.value) }
}

// Solves Lᵀ x = y in place.
pub fn Factor.backward(self, edit values: [F64]) {
  require values.size == @size()

  for index, row in reverse @rows {
    solved = values[index] / row.value[index]
    values[index] = solved
    subtract_scaled(edit values[..index], row.value[..index], solved)
  }
}

// Solves L Lᵀ x = b.
pub fn Factor.solve(self, take values: List<F64>) -> List<F64> {
  @forward(edit values)
  @backward(edit values)
  values
}
