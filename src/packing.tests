fn among(columns: [Int]) -> Frozen<Set<Int>> { Frozen.of(Set.of(columns)) }

// Picks exactly `size` columns, all of which cost the same.
fn solved(width: Size, size: Size, limits: [Limit], steps: Int = 100_000_000) -> Outcome {
  everything = among(List.filled_by(width, column => column))
  var all: List<Limit> = [at_least(size, everything), at_most(size, everything)]
  all.extend(limits)
  var tableau = Tableau(List.filled(width, 1.0)), effort = Effort { left: steps }
  search(edit tableau, size, all, edit effort)
}

// Two triangles, in each of which at most one corner can be picked. Half of each would make three.
fn triangles() -> List<Limit> {
  [(0, 1), (1, 2), (0, 2), (3, 4), (4, 5), (3, 5)].map(((a, b)) => at_most(1, among([a, b])))
}

test "a puzzle that only fractions can solve is impossible" {
  expect solved(6, 3, triangles()) is :impossible
  expect solved(6, 2, triangles()) is :found(picks) and picks.count(column => column < 3) == 1
}

test "a search that runs out of effort gives up, and doesn't call the puzzle impossible" {
  expect solved(6, 3, triangles(), steps: each(0, 100, 10_000)) is :gave_up
}

test "with no columns, only nothing can be picked" {
  expect solved(0, 0, []) == :found([])
  expect solved(0, 1, []) is :impossible
}

type Few = Int where 0 <= it <= 3

data Drawn { has: [Bool; 5], is_least: Bool, count: Few }

fn Drawn.is_kept_by(self, picks: [Int]) -> Bool {
  count = picks.count(column => @has[column])
  if @is_least { count >= @count } else { count <= @count }
}

fn can_extend(drawn: [Drawn], picks: List<Int>, size: Int) -> Bool {
  if picks.size == size { return drawn.all(limit => limit.is_kept_by(picks)) }
  for column in (picks.last() else 0)..5 {
    if can_extend(drawn, picks + [column], size) { return true }
  }

  false
}

test "a search finds a solution just when trying every one does" (drawn: List<Drawn>, extra: Few) {
  limits = drawn.map(limit => {
    columns = among([0, 1, 2, 3, 4].filter(column => limit.has[column]))
    if limit.is_least { at_least(limit.count, columns) } else { at_most(limit.count, columns) }
  })

  size = 1 + extra
  match solved(5, size, limits) {
    :found(picks) => expect picks.size == size and drawn.all(limit => limit.is_kept_by(picks))
    outcome => expect outcome is :impossible and not can_extend(drawn, [], size)
  }
}
