// Small square matrices, with a row and a column for each hidden state. A model that has fewer
// states leaves the other entries at zero.

pub const size = 3

pub type Vector = [F64; size]
pub data Matrix { rows: [Vector; size] }

pub fn zero() -> Matrix { Matrix { rows: [[0.0; size]; size] } }

pub fn dot(a: Vector, b: Vector) -> F64 {
  var total = 0.0
  for i in 0..size { total += a[i] * b[i] }
  total
}

pub fn scaled(vector: Vector, factor: F64) -> Vector {
  var out = vector
  for edit entry in out { entry *= factor }
  out
}

// Entry (i, j) is a[i] times b[j].
pub fn outer(a: Vector, b: Vector) -> Matrix {
  var out = zero()
  for i in 0..size { out.rows[i] = scaled(b, a[i]) }
  out
}

// Scales the entries to add up to 1, unless they're all zero.
pub fn normalized(vector: Vector) -> Vector {
  total = vector.sum()
  if total == 0.0 { vector } else { scaled(vector, 1.0 / total) }
}

// The product of a row vector and this matrix, which carries each state's chance forward in time.
pub fn Matrix.forward(self, vector: Vector) -> Vector {
  var out = [0.0; size]
  for i in 0..size {
    for j in 0..size { out[j] += vector[i] * @rows[i][j] }
  }

  out
}

// The product of this matrix and a column vector, which carries evidence back in time.
pub fn Matrix.backward(self, vector: Vector) -> Vector {
  var out = [0.0; size]
  for i in 0..size { out[i] = dot(@rows[i], vector) }
  out
}

pub fn Matrix.times(self, other: Matrix) -> Matrix {
  var out = zero()
  for i in 0..size { out.rows[i] = other.forward(@rows[i]) }
  out
}

pub fn Matrix.power(self, exponent: Int) -> Matrix {
  require exponent >= 1

  if exponent == 1 { return self }
  half = @power(exponent / 2)
  if exponent % 2 == 0 { half.times(half) } else { half.times(half).times(self) }
}

pub fn Matrix.with_rows_normalized(self) -> Matrix {
  var out = zero()
  for i in 0..size { out.rows[i] = normalized(@rows[i]) }
  out
}

pub fn Matrix.scaled(self, factor: F64) -> Matrix {
  var out = zero()
  for i in 0..size { out.rows[i] = scaled(@rows[i], factor) }
  out
}

pub fn Matrix.total(self) -> F64 {
  var total = 0.0
  for row in @rows { total += row.sum() }
  total
}

pub fn Matrix.transposed(self) -> Matrix {
  var out = zero()
  for i in 0..size {
    for j in 0..size { out.rows[i][j] = @rows[j][i] }
  }

  out
}

pub fn Matrix.add(edit self, other: Matrix) {
  for i in 0..size {
    for j in 0..size { @rows[i][j] += other.rows[i][j] }
  }
}
