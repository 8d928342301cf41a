// Solves a packing puzzle as if a column could be picked a fraction of a time, by the dual simplex
// method. It only proposes: it works in floats, and nothing that it says is taken on trust.
import random
import ./packing { Effort, Limit }

// Anything nearer to zero than this is taken for a rounding error.
pub const tolerance = 0.000001

// The variables are the columns, and then each limit's slack. Each row of `inverse` is a mix of
// the limits, and gives the value of the variable at that place in `basis`. The others are 0, and
// `costs` says what it would cost to raise each of them.
pub type Tableau {
  pub readonly width: Size,
  costs: List<F64>,
  basis: List<Int> = [],
  inverse: List<List<F64>> = [],
}

// `amounts` says how often to pick each column that's picked at all. `weights` mixes the limits
// into one that can't be kept.
pub type Hint = amounts(List<(Int, F64)>) | weights(List<Int>) | out_of_effort

// Each column has a cost above 0, and the cheapest mix of them is sought.
pub fn Tableau.new(costs: [F64]) -> Tableau {
  claim result.width == costs.size

  // Exact ties could send the method round in circles.
  var noise = random.new(1), distinct = List<F64>()
  for cost in costs { distinct.push(cost + noise.float() * tolerance) }
  Tableau { width: costs.size, costs: distinct }
}

// About how many steps it takes to copy this, or to make one pivot.
pub fn Tableau.bulk(self) -> Int { @costs.size + @basis.size * @basis.size }

// This goes on from the last answer. So since then, limits may have been added or given another
// `most`, but must otherwise be the same.
pub fn Tableau.solve(edit self, limits: [Limit], edit effort: Effort) -> Hint {
  claim @width == old @width

  for limit in limits[@basis.size..] { @add_row(limit) }
  var values = @inverse.map(row => mixed(row, i => F64(limits[i].most)))
  var slopes = List.filled(@costs.size, 0.0)
  loop {
    invariant @width == old @width

    if not effort.spend(@bulk()) { return :out_of_effort }
    row = @worst_row(values) else return :amounts(@amounts(values))
    @find_slopes(limits, row, edit slopes, edit effort)
    entering = @cheapest_cure(slopes) else return :weights(whole_numbers(@inverse[row]))
    step = @costs[entering] / slopes[entering]
    for at, slope in slopes { @costs[at] -= step * slope }
    @pivot(limits, row, entering, edit values)
  }
}

fn Tableau.add_row(edit self, limit: Limit) {
  size = @basis.size
  var added = List.filled(size, 0.0)
  for at, variable in @basis {
    if not limit.columns.has(variable) { continue }
    for i, share in @inverse[at] { added[i] -= F64(limit.sign) * share }
  }

  added.push(1.0)
  for edit row in @inverse { row.push(0.0) }
  @inverse.push(added)
  @basis.push(@width + size)
  @costs.push(0.0)
}

// The row whose value is furthest below 0 for its length.
fn Tableau.worst_row(self, values: [F64]) -> Int? {
  var worst: Int? = none, furthest = 0.0
  for at, value in values {
    if value > -tolerance { continue }
    row = @inverse[at]
    distance = value * value / mixed(row, i => row[i])
    if distance > furthest { (worst, furthest) = (at, distance) }
  }

  worst
}

// How fast the row's value falls as each variable rises.
fn Tableau.find_slopes(
  self,
  limits: [Limit],
  row: Int,
  edit slopes: List<F64>,
  edit effort: Effort,
) {
  slopes.fill(0.0)
  for i, share in @inverse[row] {
    if share == 0.0 { continue }
    slopes[@width + i] = share
    signed = share * F64(limits[i].sign)
    for column in limits[i].columns.value { slopes[column] += signed }
    _ = effort.spend(limits[i].columns.size)
  }
}

fn Tableau.cheapest_cure(self, slopes: [F64]) -> Int? {
  var cheapest: Int? = none, price = 0.0
  for at, slope in slopes {
    if slope < -tolerance and (cheapest is none or @costs[at] < price * -slope) {
      (cheapest, price) = (at, @costs[at] / -slope)
    }
  }

  cheapest
}

fn Tableau.pivot(edit self, limits: [Limit], row: Int, entering: Int, edit values: List<F64>) {
  var column = List<(Int, F64)>()
  if entering >= @width { column.push((entering - @width, 1.0)) }
  for i, limit in limits {
    if limit.columns.has(entering) { column.push((i, F64(limit.sign))) }
  }

  factors = @inverse.map(mix => mixed_at(mix, column))
  scaled = @inverse[row].map(share => share / factors[row])
  value = values[row] / factors[row]
  for at, factor in factors {
    if factor == 0.0 { continue }
    for i, edit share in @inverse[at] { share = tidied(share - factor * scaled[i]) }
    values[at] -= factor * value
  }

  (@inverse[row], values[row], @basis[row]) = (scaled, value, entering)
}

fn Tableau.amounts(self, values: [F64]) -> List<(Int, F64)> {
  var found = List<(Int, F64)>()
  for at, variable in @basis {
    if variable < @width and values[at] > tolerance { found.push((variable, values[at])) }
  }

  found
}

fn mixed(row: [F64], value_at: fn(Int) -> F64) -> F64 {
  var total = 0.0
  for i, share in row { total += share * value_at(i) }
  total
}

fn mixed_at(row: [F64], column: [(Int, F64)]) -> F64 {
  var total = 0.0
  for (i, sign) in column { total += row[i] * sign }
  tidied(total)
}

// Most shares are exactly 0, and are skipped. Rounding errors would soon leave none that are.
fn tidied(share: F64) -> F64 {
  if share.abs() < tolerance * 0.001 { 0.0 } else { share }
}

// Scales the shares up until rounding them hardly matters.
fn whole_numbers(shares: [F64]) -> List<Int> {
  top = 1 << 40
  var largest = 0.0
  for share in shares { largest = max(largest, share) }
  shares.map(share => (share / largest * F64(top)).round().to_int_clamped(0, top))
}
