// Arithmetic on small square matrices, stored row by row. Each function takes their width, and a
// `values` or `out` argument is a matrix with that many rows and any number of columns.

// Adds block × values to `out`.
pub inline fn add_product(edit out: [F64], block: [F64], values: [F64], width: Size) {
  columns = out.size / width
  for row in 0..width {
    for inner in 0..width {
      factor = block[row * width + inner]
      for k in 0..columns {
        out[row * columns + k] += factor * values[inner * columns + k]
      }
    }
  }
}

// The same, with the block transposed.
pub inline fn add_transposed_product(edit out: [F64], block: [F64], values: [F64], width: Size) {
  columns = out.size / width
  for inner in 0..width {
    for row in 0..width {
      factor = block[inner * width + row]
      for k in 0..columns {
        out[row * columns + k] += factor * values[inner * columns + k]
      }
    }
  }
}

// Replaces a positive definite block by its LU factors, for `divide`.
pub fn factor(edit block: [F64], width: Size) {
  var largest = 0.0
  for row in 0..width { largest = max(largest, block[row * width + row]) }
  for pivot in 0..width {
    // Rounding can leave nothing of a direction that's much softer than the stiffest.
    diagonal = max(block[pivot * width + pivot], F64.epsilon() * largest)
    block[pivot * width + pivot] = diagonal
    for row in pivot + 1..width {
      ratio = block[row * width + pivot] / diagonal
      block[row * width + pivot] = ratio
      for k in pivot + 1..width { block[row * width + k] -= ratio * block[pivot * width + k] }
    }
  }
}

// Multiplies `values` by the inverse of the block that `factors` came from.
pub fn divide(edit values: [F64], factors: [F64], width: Size) {
  columns = values.size / width
  for row in 0..width {
    for inner in 0..row {
      ratio = factors[row * width + inner]
      for k in 0..columns {
        values[row * columns + k] -= ratio * values[inner * columns + k]
      }
    }
  }

  for row in reverse 0..width {
    for inner in row + 1..width {
      ratio = factors[row * width + inner]
      for k in 0..columns {
        values[row * columns + k] -= ratio * values[inner * columns + k]
      }
    }

    for k in 0..columns { values[row * columns + k] /= factors[row * width + row] }
  }
}
