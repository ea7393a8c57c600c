// Newton's method, for a convex function of positive numbers.

// A symmetric matrix. Only the cells whose column isn't before their row are used. `outer`
// stands for a weight times the outer product of a vector with itself, which is added to them all.
// It's kept apart so that it doesn't fill the cells that are 0.
pub type Matrix { rows: List<List<F64>>, outer: (List<F64>, F64)? = none }

pub fn Matrix.new(size: Size) -> Matrix {
  Matrix { rows: List.filled(size, List.filled(size, 0.0)) }
}

pub fn Matrix.add(edit self, row: Int, column: Int, amount: F64) { @rows[row][column] += amount }

pub fn Matrix.set_outer(edit self, take vector: List<F64>, weight: F64) {
  @outer = (vector, weight)
}

pub fn add_scaled(edit target: [F64], source: [F64], scale: F64) {
  require target.size == source.size

  for i in 0..target.size { target[i] += scale * source[i] }
}

fn dot(a: [F64], b: [F64]) -> F64 {
  require a.size == b.size

  var total = 0.0
  for i in 0..a.size { total += a[i] * b[i] }
  total
}

// Solves `self * x = right` for a positive definite matrix. The outer product is put in afterwards,
// by the Sherman-Morrison formula.
fn Matrix.solve(take self, right: [F64]) -> List<F64> {
  rows = eliminated(take @rows)
  var x = substituted(rows, right)
  if @outer is some((vector, weight)) {
    shift = substituted(rows, vector)
    add_scaled(edit x, shift, -weight * dot(vector, x) / (1.0 + weight * dot(vector, shift)))
  }

  x
}

// Subtracts from each row the multiples of earlier ones that clear its cells before the diagonal.
// The two ways of losing seldom have a cell in common, so it pays to skip a row's last zeros.
fn eliminated(take cells: List<List<F64>>) -> List<List<F64>> {
  var rows = cells

  // Where the function is nearly flat, all that's left of a pivot may be rounding error. Raising
  // it only shortens the step in that direction.
  least_pivots = List.filled_by(rows.size, i => rows[i][i] * 1e-13)
  for i in 0..rows.size {
    rows[i][i] = max(rows[i][i], least_pivots[i])
    end = 1 + (rows[i].find_last_where(cell => cell != 0.0) else panic("a pivot is positive"))
    for j in i + 1..end {
      factor = rows[i][j] / rows[i][i]
      rows.edit_two(
        i,
        j,
        (pivot_row, row) => add_scaled(edit row[j..end], pivot_row[j..end], -factor),
      )
    }
  }

  rows
}

// Solves for `right`, given a matrix's `eliminated` rows.
fn substituted(rows: [List<F64>], right: [F64]) -> List<F64> {
  var x = copy right
  for i, row in rows {
    factor = x[i] / row[i]
    add_scaled(edit x[i + 1..], row[i + 1..], -factor)
  }

  for i, row in reverse rows { x[i] = (x[i] - dot(row[i + 1..], x[i + 1..])) / row[i] }
  x
}

// A step that promises less than this isn't taken. The callers' functions are scaled so that 1 is
// a small difference.
const tolerance = 0.01
const max_steps = 1000

// Moves `point` to the function's minimum. `slope_at` returns its gradient, or none outside its
// domain, and `point` has to start inside. The function's own values aren't needed, which is as
// well, since their differences are lost to rounding long before the gradient is.
pub fn minimize(
  edit point: List<F64>,
  slope_at: fn([F64]) -> List<F64>?,
  curvature_at: fn([F64]) -> Matrix,
) {
  var slope = slope_at(point) else panic("the search starts inside the domain")
  for _ in 0..max_steps {
    uphill = curvature_at(point).solve(slope)
    promise = dot(slope, uphill)
    if promise < tolerance { return }

    // Shorten the step until it stays in the domain, and ends at most a little past the bottom.
    // Where the curvature jumps, that may be less than a rounding error, so a tiny step may cross.
    var length = 1.0
    loop {
      var next = copy point
      add_scaled(edit next, uphill, -length)
      if next.all(x => x > 0.0)
          and slope_at(next) is some(next_slope)
          and (dot(next_slope, uphill) >= -promise / 2.0 or length < 1e-12) {
        (point, slope) = (next, next_slope)
        break
      }

      length /= 2.0
      if length == 0.0 { panic("a short enough step always goes downhill") }
    }
  }

  panic("Newton's method converges on a convex function")
}
