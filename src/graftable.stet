// What it means for the bench list to be in order. These definitions are only for proofs, and share
// no code with the functions that they judge.
import ./orchard { bridges_in, Graft, pieces_in }
import ./order { Order }
import ./planner { Catalog, Pair, Plan, Request }
import ./state { State }

// The waiting orders that have a piece of this wood. This doesn't use the table's index, since a
// proof in `State.rules` can't mention one.
pub spec fn holders(db: State, id: Text) -> SpecMap<Int, Order> {
  db.orders.contents().filter((_, order) => holds(order, id))
}

pub spec fn holds(order: Order, id: Text) -> Bool {
  order.stage is :waiting
    and (order.request.variety == id or order.plan?.root == id or order.plan?.bridge == id)
}

pub spec fn promised(db: State, id: Text) -> Int { holders(db, id).size() }

// How many more pieces of this wood are in grafts that are healing. The rule on counts adds this
// up.
pub spec fn grafted_more(before: State, after: State, id: Text) -> Int? {
  after.orders.sum_change(before.orders, order => order.grafted_pieces(id))
}

// No waiting order has this joint.
pub spec fn is_unused(db: State, pair: Pair) -> Bool {
  db.orders.rows_with(it => it.joint, pair).size() == 0
}

// How many pieces are left over. It's negative if some piece has been promised twice.
pub spec fn surplus(db: State, id: Text) -> Int {
  (db.woods.row(id)?.on_hand else 0) - promised(db, id)
}

pub spec fn suits(db: State, request: Request, id: Text) -> Bool {
  db.woods.row(id)?.kind is some(:root(root))
    and root.height == request.height
    and root.soils.has(request.soil)
}

// The root suits the garden, and every joint is approved.
pub spec fn is_sound(db: State, request: Request, plan: Plan) -> Bool {
  suits(db, request, plan.root) and match plan.bridge {
    none => db.pairs.row((request.variety, plan.root)) is not none
    some(bridge) => db.pairs.row((request.variety, bridge)) is not none
      and db.pairs.row((bridge, plan.root)) is not none
  }
}

// The tree is sound, and each of its woods has `least` pieces left over.
pub spec fn is_graftable(db: State, request: Request, plan: Plan, least: Int) -> Bool {
  is_sound(db, request, plan)
    and surplus(db, request.variety) >= least
    and surplus(db, plan.root) >= least
    and (if plan.bridge is some(bridge) { surplus(db, bridge) >= least })
}

pub spec fn is_sound_job(db: State, number: Int) -> Bool {
  if db.orders.row(number) is some(order) and order.stage is :waiting {
    order.plan is some(plan) and is_sound(db, order.request, plan)
  }
}

pub spec fn all_are_sound(db: State) -> Bool {
  every number: Int { is_sound_job(db, number) }
}

pub spec fn is_in_order(db: State, number: Int) -> Bool {
  if db.orders.row(number) is some(order) and order.stage is :waiting {
    order.plan is some(plan) and is_graftable(db, order.request, plan, 0)
  }
}

pub spec fn is_settled(db: State) -> Bool {
  every number: Int { is_in_order(db, number) }
}

// ## What can be made from the free wood

pub spec fn is_variety(db: State, id: Text) -> Bool { db.woods.row(id)?.kind is some(:variety(_)) }

pub spec fn is_offered(db: State, id: Text) -> Bool {
  db.woods.row(id)?.kind is some(:variety(variety)) and variety.is_offered
}

// The top is a variety, and any bridge is another.
pub spec fn is_well_formed(db: State, request: Request, plan: Plan) -> Bool {
  is_variety(db, request.variety)
    and (if plan.bridge is some(bridge) { bridge != request.variety and is_variety(db, bridge) })
}

pub spec fn can_make(db: State, request: Request, plan: Plan) -> Bool {
  is_well_formed(db, request, plan) and is_graftable(db, request, plan, 1)
}

pub spec fn cannot_be_made(db: State, request: Request) -> Bool {
  every plan: Plan { not can_make(db, request, plan) }
}

// A bridge is only good enough when no direct graft can be made.
pub spec fn is_good(db: State, request: Request, plan: Plan) -> Bool {
  can_make(db, request, plan)
    and (plan.bridge is none or every root: Text { not can_make(db, request, Plan { root }) })
}

// The tree could be made from the free wood and this root, which has just been saved.
pub spec fn can_remake(db: State, request: Request, plan: Plan, saved: Text) -> Bool {
  is_well_formed(db, request, plan)
    and is_sound(db, request, plan)
    and surplus(db, request.variety) >= 1
    and (plan.root == saved or surplus(db, plan.root) >= 1)
    and (if plan.bridge is some(bridge) { surplus(db, bridge) >= 1 })
}

pub spec fn is_good_remake(db: State, request: Request, plan: Plan, saved: Text) -> Bool {
  can_remake(db, request, plan, saved)
    and (plan.bridge is none
      or every root: Text { not can_remake(db, request, Plan { root }, saved) })
}

// The same as `is_good`, for a tree that has its pieces already.
pub spec fn is_well_chosen(db: State, request: Request, plan: Plan) -> Bool {
  is_well_formed(db, request, plan)
    and (plan.bridge is none or needs_bridge(db, request, plan.root))
}

// The variety couldn't have gone straight onto the root that it took, or onto a free one.
pub spec fn needs_bridge(db: State, request: Request, taken_root: Text) -> Bool {
  every root: Text {
    if is_sound(db, request, Plan { root }) { root != taken_root and surplus(db, root) <= 0 }
  }
}

// The order is waiting with a bridge that it could now do without.
pub spec fn has_needless_bridge(db: State, order: Order) -> Bool {
  order.stage is :waiting
    and order.plan is some(plan)
    and plan.bridge is not none
    and not needs_bridge(db, order.request, plan.root)
}

// The order is waiting with a bridge, and could have this root and no bridge.
pub spec fn could_go_straight_onto(db: State, order: Order, root: Text) -> Bool {
  order.stage is :waiting
    and order.plan is some(plan)
    and plan.bridge is not none
    and is_sound(db, order.request, Plan { root })
    and (root == plan.root or surplus(db, root) >= 1)
}

// ## What can be made together

// There's a sound tree for each that's wanted, and enough free wood for all of them.
pub spec fn is_way(db: State, wanted: [Request], way: [Graft]) -> Bool {
  way.size == wanted.size
    and (every i in 0..way.size {
      way[i].request == wanted[i] and can_make(db, wanted[i], way[i].plan)
    })
    and (every id: Text { pieces_in(way, id) <= max(0, surplus(db, id)) })
}

pub spec fn is_best_way(db: State, wanted: [Request], way: [Graft]) -> Bool {
  is_way(db, wanted, way) and every other: [Graft] {
    if is_way(db, wanted, other) { bridges_in(way) <= bridges_in(other) }
  }
}

// The first `fit` of the trees can be made together, and no more of them.
pub spec fn fits_only(db: State, wanted: [Request], fit: Int) -> Bool {
  0 <= fit < wanted.size and every count in 0..=wanted.size {
    (any way: [Graft] { is_way(db, wanted[..count], way) }) == (count <= fit)
  }
}

// ## Lemmas

// The planner's copy of the stock agrees with what's saved.
pub spec fn mirrors(catalog: Catalog, db: State) -> Bool {
  (every id: Text { catalog.woods.get(id) == db.woods.row(id) })
    and (every id: Text {
      ((catalog.free.get(id) else 0) >= 1) == (surplus(db, id) >= 1)
    })
    and (every id: Text {
      if db.woods.row(id) is not none {
        ((catalog.free.get(id) else 0) >= 0) == (surplus(db, id) >= 0)
      }
    })
    and (every id: Text {
      if surplus(db, id) >= 0 { (catalog.free.get(id) else 0) == surplus(db, id) }
    })
    and (every pair: Pair { catalog.pairs.has(pair) == (db.pairs.row(pair) is not none) })
}

// So what's proved of the planner is true of the saved stock.
pub proof fn planner_agrees(catalog: Catalog, db: State) {
  require mirrors(catalog, db)
  claim every request: Request {
    every plan: Plan {
      catalog.is_possible(request, plan) == can_make(db, request, plan)
    }
  }

  claim every request: Request {
    every plan: Plan { catalog.is_good(request, plan) == is_good(db, request, plan) }
  }
}

// And so is what's proved of planning several trees.
pub proof fn orchard_agrees(catalog: Catalog, db: State) {
  require mirrors(catalog, db)
  claim every wanted: [Request] {
    every way: [Graft] {
      orchard.is_way(catalog, wanted, way) == is_way(db, wanted, way)
    }
  }

  planner_agrees(catalog, db)
  prove every id: Text {
    max(0, catalog.free.get(id) else 0) == max(0, surplus(db, id))
  }
}

// A bridged tree of the best way can't go straight onto its own root, or onto one that's left
// over, since that would be a way with one bridge fewer.
pub proof fn has_no_shortcut(db: State, wanted: [Request], way: [Graft], at: Int, root: Text) {
  require is_best_way(db, wanted, way) and 0 <= at < way.size
  claim if way[at].plan.bridge is not none and is_sound(db, way[at].request, Plan { root }) {
    root != way[at].plan.root and surplus(db, root) <= pieces_in(way, root)
  }

  direct = Graft { request: way[at].request, plan: Plan { root } }
  other = way.with_item_at(at, direct)
  count_with(way, at, direct, graft => graft.plan.bridge is not none)
  if way[at].plan.bridge is not none
      and is_sound(db, direct.request, direct.plan)
      and (root == way[at].plan.root or surplus(db, root) > pieces_in(way, root)) {
    prove every id: Text { pieces_in(other, id) <= max(0, surplus(db, id)) } by {
      count_with(way, at, direct, graft => graft.takes(id))
    }

    prove is_way(db, wanted, other)
  }
}

// If the index of pieces has just the holders, it counts them too.
pub proof fn index_agrees(db: State, id: Text) {
  require every number: Int {
    db.orders.rows_with(it => it.piece, id).has(number) == holders(db, id).has(number)
  }

  claim db.orders.rows_with(it => it.piece, id).size() == promised(db, id)

  indexed = db.orders.rows_with(it => it.piece, id)
  pigeonhole(indexed.keys(), number => number, holders(db, id).keys())
  pigeonhole(holders(db, id).keys(), number => number, indexed.keys())
}

// When one order changes, what's promised of a wood moves by just the piece that it takes or frees.
pub proof fn one_order_changed(before: State, db: State, number: Int, id: Text) {
  require every other: Int {
    other == number or db.orders.row(other) == before.orders.row(other)
  }

  spec held = if holders(before, id).has(number) { 1 } else { 0 }
  spec holds_now = if holders(db, id).has(number) { 1 } else { 0 }
  claim promised(db, id) == promised(before, id) - held + holds_now

  // This says how far the count can rise. With the states swapped, it says how far it can fall.
  takes_at_most_one(before, db, number, id)
  takes_at_most_one(db, before, number, id)
}

// Saving one order takes at most one piece of a wood, and only if it didn't hold one already.
proof fn takes_at_most_one(before: State, db: State, number: Int, id: Text) {
  require every other: Int {
    other == number or db.orders.row(other) == before.orders.row(other)
  }

  spec is_taken = holders(db, id).has(number) and not holders(before, id).has(number)
  claim promised(db, id) <= promised(before, id) + (if is_taken { 1 } else { 0 })
  claim if is_taken { promised(db, id) > promised(before, id) }

  was = holders(before, id).keys()
  pigeonhole(holders(db, id).keys(), other => other, if is_taken { was + [number] } else { was })
  if is_taken {
    pigeonhole(was + [number], other => other, holders(db, id).keys())
  }
}

// A wood that's short has been promised to some order, and that one wouldn't be in order.
pub proof fn nothing_is_short(db: State, id: Text) {
  require is_settled(db)
  claim surplus(db, id) >= 0

  spec rows = holders(db, id)
  prove every number: Int {
    if rows.has(number) { is_in_order(db, number) and surplus(db, id) >= 0 }
  }
}

// The same for a joint that isn't approved.
pub proof fn nothing_uses(db: State, pair: Pair) {
  require is_settled(db) and db.pairs.row(pair) is none
  claim is_unused(db, pair)

  prove every number: Int {
    is_in_order(db, number) and not db.orders.rows_with(it => it.joint, pair).has(number)
  }
}
