// Puts the choice of trees to packing.stet. Each tree that could be made by itself is a column, and
// there's a limit for each tree that's wanted, for each wood, and for the bridges.
import ./orchard { bridges_in, Graft, is_way }
import ./packing { Effort, Limit }
import ./planner { Catalog, Request }
import ./simplex { Tableau }

type Group = asked(Request) | wood(Text) | bridged

spec fn Group.has(self, graft: Graft) -> Bool {
  match self {
    :asked(request) => graft.request == request
    :wood(id) => graft.takes(id)
    :bridged => graft.plan.bridge is not none
  }
}

// `columns` are just the positions of the grafts that are in the group.
spec fn are_members(columns: Set<Int>, group: Group, grafts: [Graft]) -> Bool {
  every column: Int {
    columns.has(column) == (0 <= column < grafts.size and group.has(grafts[column]))
  }
}

// Each search goes on from the tableau of the last, and they all share one `effort`.
pub type Combiner {
  grafts: List<Graft>,
  groups: List<(Group, Frozen<Set<Int>>)>,
  tableau: Tableau,
  effort: Effort,
}
  claim @tableau.width == @grafts.size
  claim every entry in @groups { are_members(entry.1.value, entry.0, @grafts) }

// It has every tree that could be made for any of these.
pub spec fn Combiner.covers(self, catalog: Catalog, wanted: [Request]) -> Bool {
  has_every_tree(@grafts, catalog, wanted)
}

spec fn has_every_tree(grafts: [Graft], catalog: Catalog, wanted: [Request]) -> Bool {
  every graft: Graft {
    if wanted.has(graft.request) and catalog.is_possible(graft.request, graft.plan) {
      grafts.has(graft)
    }
  }
}

// With no bridges, the fractions always come out whole and the search never has to branch. So this
// needs no limit on its effort.
pub fn without_bridges(catalog: Catalog, wanted: [Request]) -> List<Graft>? {
  claim if result is some(way) { is_way(catalog, wanted, way) and bridges_in(way) == 0 }

  var grafts = List<Graft>()
  for request in Set.of(wanted) {
    for plan in catalog.direct_plans(request) { grafts.push(Graft { request, plan }) }
  }

  var combiner = Combiner(catalog, wanted, grafts, Effort { left: Int.max_value() })
  if combiner.find(catalog, wanted, 0) is :found(way) { way } else { none }
}

// What it costs to list a tree. This is set high, since it also limits the memory that they take.
const steps_per_graft = 2_000

// Returns none if there are too many trees even to list.
pub fn Combiner.with_bridges(catalog: Catalog, wanted: [Request], steps: Int) -> Combiner? {
  claim if result is some(combiner) { combiner.covers(catalog, wanted) }

  var grafts = List<Graft>(), effort = Effort { left: steps }
  for at, request in wanted {
    invariant has_every_tree(grafts, catalog, wanted[..at])

    if wanted[..at].has(request) { continue }
    plans = catalog.all_plans(request)
    if not effort.spend(plans.size * steps_per_graft) { return none }
    grafts.append(plans.map(plan => Graft { request, plan }))
  }

  Combiner(catalog, wanted, grafts, effort)
}

fn Combiner.new(
  catalog: Catalog,
  wanted: [Request],
  take grafts: List<Graft>,
  effort: Effort,
) -> Combiner {
  claim result.grafts == grafts

  tableau = Tableau(grafts.map(graft => cost_of(catalog, graft)))
  groups = members_of(grafts, wanted).map((group, columns) => (group, Frozen.of(columns)))
  Combiner { grafts, groups, tableau, effort }
}

// This only steers the search: away from bridges, and then toward the wood with the most to spare.
fn cost_of(catalog: Catalog, graft: Graft) -> F64 {
  of_root = 0.005 / F64(catalog.spare(graft.plan.root))
  bridge = graft.plan.bridge else return of_root
  1.0 + of_root + 0.0005 / F64(catalog.spare(bridge))
}

// A tree that's wanted has a group even if there's no way to make it.
fn members_of(grafts: [Graft], wanted: [Request]) -> Map<Group, Set<Int>> {
  claim every group, columns in result { are_members(columns, group, grafts) }

  var members = Map.of(wanted, request => (Group.asked(request), Set<Int>()))
  for column, graft in grafts {
    invariant every group: Group {
      are_members(members.get(group) else Set(), group, grafts[..column])
    }

    members.get_or_insert(:asked(graft.request), Set()).add(column)
    members.get_or_insert(:wood(graft.request.variety), Set()).add(column)
    members.get_or_insert(:wood(graft.plan.root), Set()).add(column)
    if graft.plan.bridge is some(bridge) {
      members.get_or_insert(:wood(bridge), Set()).add(column)
      members.get_or_insert(:bridged, Set()).add(column)
    }
  }

  members
}

pub type Outcome = found(List<Graft>) | impossible | gave_up

// Looks for a way to make these trees with at most so many bridges.
pub fn Combiner.find(edit self, catalog: Catalog, wanted: [Request], bridges: Int) -> Outcome {
  claim identical(@grafts, old @grafts)
  claim if result is :found(way) { is_way(catalog, wanted, way) and bridges_in(way) <= bridges }
  claim if result is :impossible and @covers(catalog, wanted) {
    every way: [Graft] {
      not (is_way(catalog, wanted, way) and bridges_in(way) <= bridges)
    }
  }

  if bridges < 0 { return :impossible }
  limits = @groups.map(((group, columns)) => limit_for(group, columns, catalog, wanted, bridges))
  match packing.search(edit @tableau, wanted.size, limits, edit @effort) {
    :found(picks) => {
      way = dealt(picks.sorted().map(column => @grafts[column]), wanted)
      is_right =
        orchard.can_make_all(catalog, wanted, way) and orchard.count_bridges(way) <= bridges
      if is_right { :found(way) } else { :gave_up }
    }
    :impossible => {
      prove every way: [Graft] {
        not (@covers(catalog, wanted)
          and is_way(catalog, wanted, way)
          and bridges_in(way) <= bridges)
      } by {
        if @covers(catalog, wanted)
            and is_way(catalog, wanted, way)
            and bridges_in(way) <= bridges {
          spec picks = columns_of(way, @grafts)
          prove every i in 0..limits.size { limits[i].allows(picks) } by {
            keeps_limit(@groups[i].0, @groups[i].1, @grafts, catalog, wanted, bridges, way)
          }

          prove packing.is_solution(@grafts.size, wanted.size, limits, picks)
        }
      }

      :impossible
    }
    :gave_up => :gave_up
  }
}

fn limit_for(
  group: Group,
  columns: Frozen<Set<Int>>,
  catalog: Catalog,
  wanted: [Request],
  bridges: Int,
) -> Limit {
  match group {
    :asked(request) => packing.at_least(wanted.count(other => other == request), columns)

    // No more than this could be used, and small numbers keep the floats exact.
    :wood(id) => packing.at_most(min(max(0, catalog.spare(id)), wanted.size), columns)
    :bridged => packing.at_most(bridges, columns)
  }
}

// Puts the grafts in the order in which they're wanted.
fn dealt(take grafts: List<Graft>, wanted: [Request]) -> List<Graft> {
  var left = grafts, way = List<Graft>()
  for request in wanted {
    if left.find_where(graft => graft.request == request) is some(at) { way.push(left.remove(at)) }
  }

  way
}

// ## Every way is a solution of the puzzle

spec fn columns_of(way: [Graft], grafts: [Graft]) -> [Int] {
  way.map(graft => grafts.find(graft) else 0)
}

proof fn keeps_limit(
  group: Group,
  columns: Frozen<Set<Int>>,
  grafts: [Graft],
  catalog: Catalog,
  wanted: [Request],
  bridges: Int,
  way: [Graft],
) {
  require are_members(columns.value, group, grafts) and has_every_tree(grafts, catalog, wanted)
  require is_way(catalog, wanted, way) and bridges_in(way) <= bridges
  claim limit_for(group, columns, catalog, wanted, bridges).allows(columns_of(way, grafts))

  counts_agree(group, columns, grafts, way)
  match group {
    :asked(request) => asks_agree(wanted, way, request)
    :wood(id) => count_same(way, graft => group.has(graft), graft => graft.takes(id))
    :bridged => count_same(way, graft => group.has(graft), graft => graft.plan.bridge is not none)
  }
}

proof fn counts_agree(group: Group, columns: Frozen<Set<Int>>, grafts: [Graft], way: [Graft]) {
  require are_members(columns.value, group, grafts) and every graft in way { grafts.has(graft) }
  claim columns_of(way, grafts).count(column => columns.has(column))
    == way.count(graft => group.has(graft))

  if way.size > 0 { counts_agree(group, columns, grafts, way[..way.size - 1]) }
}

proof fn asks_agree(wanted: [Request], way: [Graft], request: Request) {
  require way.size == wanted.size and every i in 0..way.size { way[i].request == wanted[i] }
  claim way.count(graft => Group.asked(request).has(graft))
    == wanted.count(other => other == request)

  if way.size > 0 {
    asks_agree(wanted[..way.size - 1], way[..way.size - 1], request)
  }
}
