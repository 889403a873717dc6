// Lists of vectors, and arithmetic on vectors of any dimension.

import ./scaling

// Vectors of one dimension, stored end to end.
pub data Vectors { count: Size, dimension: Size, values: List<F64> }

pub fn Vectors.zeros(count: Size, dimension: Size) -> Vectors {
  Vectors { count, dimension, values: List.filled(count * dimension, 0.0) }
}

pub fn Vectors.of(rows: [List<F64>], dimension: Size) -> Vectors {
  var vectors = Vectors.zeros(0, dimension)
  for row in rows { vectors.push(row) }
  vectors
}

pub fn Vectors.at(self, index: Size) -> edit [F64] { @values.chunk(index, @dimension) }

pub spec fn Vectors.is_whole(self) -> Bool { @values.size == @count * @dimension }

// What `at` returns, for proofs. It's empty where `at` would panic.
pub spec fn Vectors.row(self, index: Int) -> [F64] {
  first = index * @dimension
  if 0 <= first and first + @dimension <= @values.size {
    @values[first..first + @dimension]
  } else {
    []
  }
}

// The two have the same shape, and the same vectors from index `first` on.
pub spec fn Vectors.agrees_from(self, first: Int, other: Vectors) -> Bool {
  @count == other.count
    and @dimension == other.dimension
    and every index in first..@count { identical(@row(index), other.row(index)) }
}

pub fn Vectors.push(edit self, vector: [F64]) {
  require vector.size == @dimension
  claim @count == old @count + 1 and @dimension == old @dimension
  claim if (old self).is_whole() { @is_whole() and identical(@row(old @count), vector) }
  claim if (old self).is_whole() {
    every index in 0..old @count { identical(@row(index), (old self).row(index)) }
  }

  @values.extend(vector)
  @count += 1
}

// Copies the first vectors of `from` to the given indexes.
pub fn Vectors.set_rows(edit self, indexes: [Size], from: Vectors) {
  proved require every j in 0..indexes.size {
    every i in 0..j { indexes[i] != indexes[j] }
  }

  claim @has_rows(indexes, from) and @dimension == old @dimension
  claim every other: Size {
    indexes.has(other) or identical(@row(other), (old self).row(other))
  }

  for done, index in indexes { @set(index, from.at(done)) }
}

pub spec fn Vectors.has_rows(self, indexes: [Size], from: Vectors) -> Bool {
  every at, index in indexes { identical(@row(index), from.row(at)) }
}

pub fn Vectors.set(edit self, index: Size, vector: [F64]) {
  claim identical(@row(index), vector) and @dimension == old @dimension
  claim every other: Size {
    other == index or identical(@row(other), (old self).row(other))
  }

  @at(index).copy_from(vector)
}

pub fn Vectors.copy_within(edit self, from: Size, to: Size) {
  claim @agrees_from(to + 1, old self)
  claim @values.size == old @values.size

  for k in 0..@dimension { @at(to)[k] = @at(from)[k] }
}

pub fn dot(a: [F64], b: [F64]) -> F64 {
  require a.size == b.size

  var total = 0.0
  for k, x in a { total += x * b[k] }
  total
}

pub fn length(vector: [F64]) -> F64 {
  squares = dot(vector, vector)
  if scaling.is_safe_sum_of_squares(squares) { return squares.sqrt() }

  var scaled_squares = 0.0
  scale = scaling.scale_for_squaring(largest(vector))
  for x in vector { scaled_squares += (x * scale) * (x * scale) }
  scaled_squares.sqrt() / scale
}

// Returns the size of the largest coordinate.
pub fn largest(vector: [F64]) -> F64 {
  var size = 0.0
  for x in vector { size = max(size, x.abs()) }
  size
}

// Gives the vector a length of 1, unless it has none. It's rescaled first, since an F64 has too few
// digits for a tiny length.
pub fn normalize(edit vector: [F64]) {
  scale = scaling.scale_for_squaring(largest(vector))
  for edit x in vector { x *= scale }
  size = length(vector)
  if size > 0.0 {
    for edit x in vector { x /= size }
  }
}

// Sets `out` to the vector that leads from `from` to `to`.
pub fn set_difference(edit out: [F64], from: [F64], to: [F64]) {
  require from.size == out.size, to.size == out.size

  for k in 0..out.size { out[k] = to[k] - from[k] }
}

pub fn add_scaled(edit out: [F64], factor: F64, vector: [F64]) {
  require vector.size == out.size

  for k, x in vector { out[k] += factor * x }
}
