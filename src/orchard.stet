// Plans several trees together, with the fewest bridges. Like the planner, it works on a plain copy
// of the stock, and changes nothing.
//
// Trees compete for roots and for bridges at once, and no quick method is known for every such
// puzzle. So the search has a limit, and may answer that the trees are too tangled.
import ./combining { Combiner }
import ./planner { Catalog, Plan, Request }

pub data Graft { request: Request, plan: Plan }

// ## What a way to make them is
// The claims below are in these terms, which share no code with the search.

pub spec fn Graft.takes(self, id: Text) -> Bool {
  id == @request.variety or id == @plan.root or id == @plan.bridge
}

pub spec fn pieces_in(way: [Graft], id: Text) -> Int { way.count(graft => graft.takes(id)) }

pub spec fn bridges_in(way: [Graft]) -> Int { way.count(graft => graft.plan.bridge is not none) }

// There's a sound tree for each that's wanted, and enough free wood for all of them.
pub spec fn is_way(catalog: Catalog, wanted: [Request], way: [Graft]) -> Bool {
  way.size == wanted.size
    and (every i in 0..way.size {
      way[i].request == wanted[i] and catalog.is_possible(wanted[i], way[i].plan)
    })
    and (every id: Text { pieces_in(way, id) <= max(0, catalog.free.get(id) else 0) })
}

pub spec fn is_best_way(catalog: Catalog, wanted: [Request], way: [Graft]) -> Bool {
  is_way(catalog, wanted, way) and every other: [Graft] {
    if is_way(catalog, wanted, other) { bridges_in(way) <= bridges_in(other) }
  }
}

pub spec fn has_way(catalog: Catalog, wanted: [Request]) -> Bool {
  any way: [Graft] { is_way(catalog, wanted, way) }
}

// The first `fit` of the trees can be made together, and no more of them.
pub spec fn fits_only(catalog: Catalog, wanted: [Request], fit: Int) -> Bool {
  0 <= fit < wanted.size
    and every count in 0..=wanted.size { has_way(catalog, wanted[..count]) == (count <= fit) }
}

// ## The search

pub type Verdict = way(List<Graft>) | short(fit: Int) | tangled

// The tangles that were timed used this up in 0.4 s, which leaves room for a slower machine.
const usual_steps = 1_000_000_000

pub fn plan(catalog: Catalog, wanted: [Request], steps: Int = usual_steps) -> Verdict {
  claim if result is :way(way) { is_best_way(catalog, wanted, way) }
  claim if result is :short(fit) { fits_only(catalog, wanted, fit) }

  var best = one_at_a_time(catalog, wanted)
  if best.size == wanted.size and count_bridges(best) == 0 { return :way(best) }
  if combining.without_bridges(catalog, wanted) is some(way) { return :way(way) }

  var combiner = Combiner.with_bridges(catalog, wanted, steps) else return :tangled
  if best.size < wanted.size {
    best = match combiner.find(catalog, wanted, wanted.size) {
      :found(way) => way
      :impossible => return shortfall(edit combiner, catalog, wanted, best.size)
      :gave_up => return :tangled
    }
  }

  loop {
    invariant is_way(catalog, wanted, best) and combiner.covers(catalog, wanted)

    best = match combiner.find(catalog, wanted, count_bridges(best) - 1) {
      :found(way) => way
      :impossible => return :way(best)
      :gave_up => return :tangled
    }
  }
}

// The trees that the shop would give, up to the first that it would refuse.
fn one_at_a_time(catalog: Catalog, wanted: [Request]) -> List<Graft> {
  claim result.size <= wanted.size and is_way(catalog, wanted[..result.size], result)

  var left = copy catalog, way = List<Graft>()
  for at, request in wanted {
    invariant is_way(catalog, wanted[..at], way)
    invariant identical(left.woods, catalog.woods) and identical(left.pairs, catalog.pairs)
    invariant every id: Text { left.spare(id) == catalog.spare(id) - pieces_in(way, id) }

    found = left.plan(request) else return way
    left.set_aside(request, found)
    way.push(Graft { request, plan: found })
  }

  way
}

// Finds how many of the trees fit, given that the first `known` do.
fn shortfall(edit combiner: Combiner, catalog: Catalog, wanted: [Request], known: Size) -> Verdict {
  proved require combiner.covers(catalog, wanted) and known < wanted.size
  proved require has_way(catalog, wanted[..known]) and not has_way(catalog, wanted)
  claim result is :tangled or (result is :short(fit) and fits_only(catalog, wanted, fit))

  var fit: Int = known, too_many: Int = wanted.size
  while fit + 1 < too_many {
    invariant combiner.covers(catalog, wanted) and 0 <= fit < too_many <= wanted.size
    invariant has_way(catalog, wanted[..fit]) and not has_way(catalog, wanted[..too_many])

    count = (fit + too_many) / 2
    match combiner.find(catalog, wanted[..count], count) {
      :found(_) => fit = count
      :impossible => too_many = count
      :gave_up => return :tangled
    }
  }

  prove every count in 0..=wanted.size { has_way(catalog, wanted[..count]) == (count <= fit) } by {
    if count <= fit {
      fewer_fit_too(catalog, wanted, count, fit)
    } else {
      fewer_fit_too(catalog, wanted, too_many, count)
    }
  }

  :short(fit)
}

proof fn fewer_fit_too(catalog: Catalog, wanted: [Request], fewer: Int, more: Int) {
  require 0 <= fewer <= more <= wanted.size
  claim if has_way(catalog, wanted[..more]) { has_way(catalog, wanted[..fewer]) }

  prove every way: [Graft] {
    if is_way(catalog, wanted[..more], way) { is_way(catalog, wanted[..fewer], way[..fewer]) }
  }
}

pub fn count_bridges(way: [Graft]) -> Int {
  claim result == bridges_in(way)

  way.count(graft => graft.plan.bridge is not none)
}

// Says whether trees that were proposed, or shown a while ago, can all be made.
pub fn can_make_all(catalog: Catalog, wanted: [Request], way: [Graft]) -> Bool {
  claim result == is_way(catalog, wanted, way)

  if way.size != wanted.size { return false }
  var left = copy catalog
  for at, graft in way {
    invariant is_way(catalog, wanted[..at], way[..at])
    invariant identical(left.woods, catalog.woods) and identical(left.pairs, catalog.pairs)
    invariant every id: Text {
      left.spare(id) == catalog.spare(id) - pieces_in(way[..at], id)
    }

    if graft.request != wanted[at] or not left.can_make(graft.request, graft.plan) { return false }
    left.set_aside(graft.request, graft.plan)
  }

  true
}
