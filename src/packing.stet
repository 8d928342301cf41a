// Picks so many of some numbered columns, with repeats, within limits on how many are picked from
// each set of them. It knows nothing of trees.
//
// simplex.stet solves the puzzle with fractions. Where that picks a column 2½ times, the search
// tries at least 3, and then at most 2. It only gives up on a branch once `rules_out` has checked,
// in whole numbers, that there's nothing there.
import ./simplex { Tableau, tolerance }

pub type Sign = Int where it == 1 or it == -1

// `sign` times the number of picks that are among `columns` can't pass `most`.
pub data Limit { columns: Frozen<Set<Int>>, sign: Sign, most: Int }

pub fn at_most(most: Int, columns: Frozen<Set<Int>>) -> Limit { Limit { columns, sign: 1, most } }

pub fn at_least(least: Int, columns: Frozen<Set<Int>>) -> Limit {
  Limit { columns, sign: -1, most: -least }
}

pub spec fn Limit.allows(self, picks: [Int]) -> Bool {
  @sign * picks.count(column => @columns.has(column)) <= @most
}

pub spec fn is_solution(width: Int, size: Int, limits: [Limit], picks: [Int]) -> Bool {
  picks.size == size
    and (every column in picks { 0 <= column < width })
    and (every limit in limits { limit.allows(picks) })
}

// How many more steps a search may take. Steps are counted, and not timed, so that the same
// puzzle always gets the same answer.
pub data Effort { left: Int }

pub fn Effort.spend(edit self, steps: Int) -> Bool {
  @left -= steps
  @left >= 0
}

// What's `found` comes from floats, so the caller has to check it.
pub type Outcome = found(List<Int>) | impossible | gave_up

// What a branch costs, by itself and for each number in its copy of the tableau. These are set
// high, since they also limit the search's depth and its memory.
const steps_per_branch = 50_000
const steps_per_number = 25

// allow(may-not-terminate): Each branch spends some effort, and `solve` stops when there's none.
pub fn search(edit tableau: Tableau, size: Size, limits: [Limit], edit effort: Effort) -> Outcome {
  claim tableau.width == old tableau.width
  claim if result is :impossible {
    every picks: [Int] { not is_solution(tableau.width, size, limits, picks) }
  }

  amounts = match tableau.solve(limits, edit effort) {
    :amounts(amounts) => amounts
    :weights(weights) if rules_out(tableau.width, size, limits, weights) => return :impossible
    else => return :gave_up
  }

  (column, times) = nearest_to_next(amounts) else return :found(picks_of(amounts))
  only = Frozen.of(Set.of([column]))
  more = try_with(tableau, size, limits, at_least(times + 1, only), edit effort)
  if more is not :impossible { return more }
  try_with(tableau, size, limits, at_most(times, only), edit effort)
}

fn try_with(
  tableau: Tableau,
  size: Size,
  limits: [Limit],
  added: Limit,
  edit effort: Effort,
) -> Outcome {
  claim if result is :impossible {
    every picks: [Int] {
      not (is_solution(tableau.width, size, limits, picks) and added.allows(picks))
    }
  }

  _ = effort.spend(steps_per_branch + steps_per_number * tableau.bulk())
  var branch = copy tableau, narrowed: List<Limit> = limits
  narrowed.push(added)
  search(edit branch, size, narrowed, edit effort)
}

// The column whose amount has the largest fraction, and that amount without it.
fn nearest_to_next(amounts: [(Int, F64)]) -> (Int, Int)? {
  var found: (Int, Int)? = none, largest = tolerance
  for (column, amount) in amounts {
    fraction = amount - F64(whole(amount))
    if fraction > largest { (found, largest) = ((column, whole(amount)), fraction) }
  }

  found
}

fn picks_of(amounts: [(Int, F64)]) -> List<Int> {
  amounts.flat_map(((column, amount)) => List.filled(whole(amount), column))
}

fn whole(amount: F64) -> Int {
  (amount + tolerance).floor().to_int() else panic("an amount is no more than its limits")
}

// Weighs each limit, and adds them all up. That puts a price on each column, and gives a total
// that a solution can't pass. So there's none if even the cheapest column is too dear.
fn rules_out(width: Size, size: Size, limits: [Limit], weights: [Int]) -> Bool {
  claim if result {
    every picks: [Int] { not is_solution(width, size, limits, picks) }
  }

  var prices = List.filled(width, 0), total = 0
  for i, limit in limits {
    invariant prices.size == width
    invariant every picks: [Int] {
      if is_solution(width, size, limits, picks) { price_of(prices, picks) <= total }
    }

    weight = weights[i]
    if weight <= 0 { continue }
    spec before = prices
    raise(edit prices, limit.columns.value, weight * limit.sign)
    total += weight * limit.most
    prove every picks: [Int] {
      if is_solution(width, size, limits, picks) { price_of(prices, picks) <= total }
    } by {
      if is_solution(width, size, limits, picks) {
        raising_adds(before, prices, limit, weight, picks)
      }
    }
  }

  cheapest = prices.min() else return size > 0
  prove every picks: [Int] {
    if is_solution(width, size, limits, picks) { price_of(prices, picks) >= size * cheapest }
  } by {
    if is_solution(width, size, limits, picks) { costs_at_least(prices, cheapest, picks) }
  }

  size * cheapest > total
}

spec fn price_of(prices: [Int], picks: [Int]) -> Int {
  picks.sum(column => prices.get(column) else 0)
}

spec fn is_raised(before: [Int], prices: [Int], columns: Set<Int>, amount: Int) -> Bool {
  prices.size == before.size and every column in 0..prices.size {
    prices[column] == before[column] + (if columns.has(column) { amount } else { 0 })
  }
}

fn raise(edit prices: List<Int>, columns: Set<Int>, amount: Int) {
  claim is_raised(old prices, prices, columns, amount)

  for column in columns {
    invariant prices.size == (old prices).size and every other in 0..prices.size {
      prices[other]
        == (old prices)[other]
          + (if columns.has(other) and not _rest.has(other) { amount } else { 0 })
    }

    prices[column] += amount
  }
}

proof fn raising_adds(before: [Int], prices: [Int], limit: Limit, weight: Int, picks: [Int]) {
  require is_raised(before, prices, limit.columns.value, weight * limit.sign)
  require every column in picks { 0 <= column < prices.size }
  claim price_of(prices, picks)
    == price_of(before, picks)
      + weight * (limit.sign * picks.count(column => limit.columns.has(column)))

  if picks.size > 0 {
    raising_adds(before, prices, limit, weight, picks[..picks.size - 1])
  }
}

proof fn costs_at_least(prices: [Int], cheapest: Int, picks: [Int]) {
  require every price in prices { price >= cheapest }
  require every column in picks { 0 <= column < prices.size }
  claim price_of(prices, picks) >= picks.size * cheapest

  if picks.size > 0 { costs_at_least(prices, cheapest, picks[..picks.size - 1]) }
}
