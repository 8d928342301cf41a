// The changes that reserve an order's wood, and free it.
import calls
import server/backend { Tx }
import ./diary
import ./fairness {
  chose_well, had_its_turn, is_covered, is_out_of_reach, is_served, is_untouched, only_holds,
  only_moves_wood, only_plans,
}
import ./graftable {
  all_are_sound, can_make, is_best_way, is_good, is_in_order, is_settled, is_sound_job,
  is_well_chosen, promised, surplus,
}
import ./orchard { Graft, pieces_in }
import ./order { Order }
import ./planner { Plan, Request }
import ./state { State }
import ./valid { is_valid, orders_are_well_formed }

// Saves a new order with the plan that its gardener was shown, and returns its number.
pub fn place(edit db: State, tx: Tx, request: Request, plan: Plan) -> Int {
  claim succeeds == is_good(old db, request, plan)
  claim if succeeds {
    (old db).orders.row(result) is none
      and db.orders.differs_only_at(old db.orders, result)
      and db.orders.row(result) is some(order)
      and order.gardener_id == tx.user_id
      and order.request == request
      and order.stage is :waiting
      and order.plan == plan
  }

  claim if succeeds {
    is_in_order(db, result) and is_well_chosen(db, request, plan)
  }

  claim if succeeds and is_valid(old db) { is_valid(db) }

  catalog = db.catalog()
  proof graftable.planner_agrees(catalog, db)
  if not catalog.allows(request, plan) {
    fail calls.invalid(
      if catalog.plan(request) is none {
        "Sorry, that tree can no longer be made. Someone may have just reserved the last piece."
      } else {
        "Our stock has just changed, so nothing was reserved. Check the tree that we can make now."
      }
    )
  }

  add_order(edit db, tx, request, plan)
}

// Saves a new order for each tree, and returns the first one's number. Several of them are a lot.
pub fn place_all(edit db: State, tx: Tx, wanted: [Request], way: [Graft]) -> Int {
  proved require is_best_way(db, wanted, way)
  claim are_placed(old db, db, tx, way, result, way.size)
  claim db.orders.size() == (old db).orders.size() + way.size
  claim every id: Text { surplus(db, id) == surplus(old db, id) - pieces_in(way, id) }
  claim every number in result..result + way.size {
    is_in_order(db, number)
      and is_well_chosen(db, way[number - result].request, way[number - result].plan)
  }

  claim if is_valid(old db) { is_valid(db) }

  first = next_number(db)
  lot = if way.size > 1 { some(first) } else { none }
  for at, graft in way {
    invariant are_placed(old db, db, tx, way, first, at)
    invariant db.orders.size() == (old db).orders.size() + at
    invariant every id: Text {
      surplus(db, id) == surplus(old db, id) - pieces_in(way[..at], id)
    }

    invariant every number: Int {
      if is_in_order(old db, number) { is_in_order(db, number) }
    }

    prove every id: Text { pieces_in(way[..at + 1], id) <= pieces_in(way, id) }
    _ = add_order(edit db, tx, graft.request, graft.plan, lot: lot)
  }

  prove every at in 0..way.size {
    every root: Text {
      if way[at].plan.bridge is not none
          and graftable.is_sound(db, way[at].request, Plan { root }) {
        root != way[at].plan.root and surplus(db, root) <= 0
      }
    }
  } by {
    graftable.has_no_shortcut(old db, wanted, way, at, root)
  }

  first
}

fn next_number(db: State) -> Int { db.orders.size() + 1 }

// Saves a new order in the caller's name, with its wood reserved, and returns its number.
fn add_order(edit db: State, tx: Tx, request: Request, plan: Plan, lot: Int? = none) -> Int {
  proved require can_make(db, request, plan)

  number = next_number(db)
  if db.orders.has(number) {
    panic("no order is ever removed, so the next number is free")
  }

  order = Order { gardener_id: tx.user_id, request, placed: tx.now, stage: :waiting, plan, lot }
  reserve(edit db, number, order)
  number
}

// The first `count` of the trees are new orders, numbered from `first`, and no other has changed.
pub spec fn are_placed(
  before: State,
  after: State,
  tx: Tx,
  way: [Graft],
  first: Int,
  count: Int,
) -> Bool {
  every number: Int {
    if first <= number < first + count {
      before.orders.row(number) is none
        and after.orders.row(number) is some(order)
        and order.gardener_id == tx.user_id
        and order.request == way[number - first].request
        and order.plan == way[number - first].plan
        and order.stage is :waiting
        and order.lot == (if way.size > 1 { some(first) } else { none })
    } else {
      is_untouched(before, after, number)
    }
  }
}

// Call this after anything that changes the stock or frees some of it. It takes the wood from each
// order that can no longer be grafted as planned, and then finds wood for the orders that have
// none.
pub fn settle(edit db: State, edit tx: Tx) {
  claim is_settled(db) and only_moves_wood(old db, db)
  claim every id: Text { surplus(db, id) >= 0 }

  // An order only loses its tree if that's unsound, or if older orders need all of some wood.
  claim every number: Int {
    if is_covered(old db, number) { is_untouched(old db, db, number) }
  }

  // An order stays on hold only if no tree can be made for it, even from what newer ones were
  // given.
  claim is_served(db)
  claim every number: Int { had_its_turn(old db, db, number) }
  claim chose_well(old db, db)
  claim if orders_are_well_formed(old db) { orders_are_well_formed(db) }
  claim diary.only_grows(old db, db) and diary.only_tells_of_moves(old db, db)

  // The rule on counts adds up the grafted trees, and none of those moves.
  claim keeps_grafts(old db, db)

  // However many orders move, the stock and its pairs are copied only once.
  claim State.catalog.calls.size <= 1

  held = hold_broken_orders(edit db)
  planned = plan_held_orders(edit db)
  record_moves(edit db, edit tx, held, planned)
  prove every id: Text { surplus(db, id) >= 0 } by { graftable.nothing_is_short(db, id) }
}

// The same, but this order chooses before the others that are on hold, and favors this root.
pub fn settle_favoring(edit db: State, edit tx: Tx, number: Int, root: Text) {
  proved require db.orders.row(number)?.stage == :on_hold
  claim is_settled(db) and only_moves_wood(old db, db) and is_served(db)
  claim every id: Text { surplus(db, id) >= 0 }
  claim chose_well(old db, db) and diary.only_grows(old db, db)
  claim if orders_are_well_formed(old db) { orders_are_well_formed(db) }
  claim if is_settled(old db) { is_favored(old db, db, number, root) }

  spec before = db
  held = hold_broken_orders(edit db)
  prove every id: Text {
    if is_settled(before) { surplus(db, id) == surplus(before, id) }
  } by {
    if is_settled(before) { graftable.one_order_changed(before, db, number, id) }
  }

  var planned = List<Int>()
  if plan_favored_order(edit db, number, root) { planned.push(number) }
  prove if is_settled(before) { is_favored(before, db, number, root) }
  spec favored = db
  planned.append(plan_held_orders(edit db))

  // The others only take wood, so they can't make its bridge needless.
  prove every id: Text { promised(favored, id) <= promised(db, id) } by {
    fairness.planning_frees_nothing(favored, db, id)
  }

  record_moves(edit db, edit tx, held, planned)
  prove every id: Text { surplus(db, id) >= 0 } by { graftable.nothing_is_short(db, id) }
}

// If any tree could be made for the order, it has a good one, and on this root if any is.
spec fn is_favored(before: State, after: State, number: Int, root: Text) -> Bool {
  after.orders.row(number) is some(order) and every plan: Plan {
    if can_make(before, order.request, plan) {
      order.stage is :waiting
        and order.plan is some(given)
        and is_good(before, order.request, given)
        and (if plan.root == root and is_good(before, order.request, plan) { given.root == root })
    }
  }
}

// Returns false if no tree can be made for it.
fn plan_favored_order(edit db: State, number: Int, root: Text) -> Bool {
  proved require is_settled(db) and db.orders.row(number)?.stage == :on_hold
  claim is_settled(db) and only_plans(old db, db) and chose_well(old db, db)
  claim is_favored(old db, db, number, root)

  (catalog, order) = (db.catalog(), db.order(number))
  proof graftable.planner_agrees(catalog, db)
  plan = catalog.plan_favoring(order.request, root) else return false
  reserve(edit db, number, order.moved_to(:waiting, plan))
  true
}

fn record_moves(edit db: State, edit tx: Tx, held: [Int], planned: [Int]) {
  claim diary.only_grows(old db, db) and only_tells_of(old db, db, held, planned)

  for number in planned {
    invariant diary.only_grows(old db, db) and only_tells_of(old db, db, held, planned)

    diary.record(edit db, edit tx, number, :replanned)
  }

  for number in held {
    invariant diary.only_grows(old db, db) and only_tells_of(old db, db, held, planned)

    if not planned.has(number) { diary.record(edit db, edit tx, number, :held) }
  }
}

spec fn only_tells_of(before: State, after: State, held: [Int], planned: [Int]) -> Bool {
  every key: (Int, Text) {
    after.diaries.row(key) == before.diaries.row(key) or held.has(key.0) or planned.has(key.0)
  }
}

spec fn keeps_grafts(before: State, after: State) -> Bool {
  every id: Text { graftable.grafted_more(before, after, id) == 0 }
}

// The unsound orders go first, since the pieces that they give up may be enough to end a shortage.
fn hold_broken_orders(edit db: State) -> List<Int> {
  claim is_settled(db) and only_holds(old db, db) and keeps_grafts(old db, db)
  claim every number in result { not is_untouched(old db, db, number) }
  claim every number: Int {
    if is_covered(old db, number) or is_in_order(old db, number) {
      is_untouched(old db, db, number)
    }
  }

  spec before = db
  var held = hold_unsound_orders(edit db)

  // This goes from the newest, so that a shortage falls on those who ordered last.
  waiting = db.numbers_at(:waiting).reversed()
  for at, number in waiting {
    invariant all_are_sound(db) and only_holds(before, db) and keeps_grafts(before, db)
    invariant every other in held { not is_untouched(before, db, other) }
    invariant every other: Int { is_in_order(db, other) or waiting[at..].has(other) }
    invariant every other in waiting[at..] { db.orders.row(other)?.stage == :waiting }
    invariant every other: Int {
      if is_in_order(before, other) { is_in_order(db, other) and is_untouched(before, db, other) }
    }

    invariant every other: Int {
      if is_covered(before, other) { is_untouched(before, db, other) }
    }

    prove every newer: Int {
      if newer > number { not waiting[at..].has(newer) }
    }

    prove if is_covered(before, number) { is_in_order(db, number) } by {
      fairness.covered_is_in_order(before, db, number)
    }

    if not db.has_pieces(db.order(number)) {
      prove not is_in_order(db, number)
      prove not is_covered(before, number)
      hold(edit db, number)
      held.push(number)
    }
  }

  held
}

// Holds each order that has lost a joint, or whose root no longer suits its garden.
fn hold_unsound_orders(edit db: State) -> List<Int> {
  claim all_are_sound(db) and only_holds(old db, db) and keeps_grafts(old db, db)
  claim every number in result { not is_untouched(old db, db, number) }
  claim every number: Int {
    if is_sound_job(old db, number) { is_untouched(old db, db, number) }
  }

  claim every number: Int {
    if is_in_order(old db, number) { is_in_order(db, number) }
  }

  var held = List<Int>()
  waiting = db.numbers_at(:waiting)
  for at, number in waiting {
    invariant only_holds(old db, db) and keeps_grafts(old db, db)
    invariant every other in held { not is_untouched(old db, db, other) }
    invariant every other: Int { is_sound_job(db, other) or waiting[at..].has(other) }
    invariant every other: Int {
      if is_sound_job(old db, other) { is_untouched(old db, db, other) }
    }

    if not db.is_sound(db.order(number)) {
      hold(edit db, number)
      held.push(number)
    }
  }

  held
}

fn hold(edit db: State, number: Int) {
  claim db.orders.differs_only_at(old db.orders, number)
  claim is_in_order(db, number)
  claim every other: Int {
    if is_in_order(old db, other) { is_in_order(db, other) }
  }

  spec before = db
  db.orders.put(number, db.order(number).moved_to(:on_hold, none))
  prove every id: Text { promised(db, id) <= promised(before, id) }
}

// This goes from the oldest.
fn plan_held_orders(edit db: State) -> List<Int> {
  proved require is_settled(db)
  claim is_settled(db) and only_plans(old db, db) and keeps_grafts(old db, db)
  claim every number in result { not is_untouched(old db, db, number) }
  claim chose_well(old db, db)
  claim every number: Int { had_its_turn(old db, db, number) }

  var catalog = db.catalog(), planned = List<Int>()
  held = db.numbers_at(:on_hold)
  for at, number in held {
    invariant is_settled(db) and graftable.mirrors(catalog, db) and only_plans(old db, db)
    invariant every other: Int {
      if at < held.size and other >= held[at] { is_untouched(old db, db, other) }
    }

    invariant every other in planned { not is_untouched(old db, db, other) }
    invariant chose_well(old db, db) and keeps_grafts(old db, db)
    invariant every other: Int { had_its_turn(old db, db, other) or held[at..].has(other) }

    order = db.order(number)
    proof graftable.planner_agrees(catalog, db)
    plan = catalog.plan(order.request) else {
      prove graftable.cannot_be_made(db, order.request)
      prove every id: Text {
        if surplus(db, id) <= 0 { is_out_of_reach(old db, db, id, number) }
      }

      prove had_its_turn(old db, db, number)
      continue
    }

    spec before = db
    reserve(edit db, number, order.moved_to(:waiting, plan))
    prove every id: Text {
      every other: Int {
        if is_out_of_reach(old db, before, id, other) { is_out_of_reach(old db, db, id, other) }
      }
    }

    prove every other: Int {
      if had_its_turn(old db, before, other) { had_its_turn(old db, db, other) }
    }

    planned.push(number)
    prove every id: Text { surplus(before, id) >= 0 } by { graftable.nothing_is_short(before, id) }
    prove every id: Text { catalog.spare(id) == surplus(before, id) }
    prove catalog.is_sound(order.request, plan)
    catalog.set_aside(order.request, plan)
    prove every id: Text { surplus(db, id) >= 0 } by { graftable.nothing_is_short(db, id) }
    prove every id: Text { catalog.spare(id) == surplus(db, id) }
  }

  planned
}

// Saves an order that takes free pieces. It never takes one that another order is counting on.
fn reserve(edit db: State, number: Int, order: Order) {
  proved require order.plan is some(plan) and can_make(db, order.request, plan)
  proved require db.orders.row(number)?.stage != :waiting
  claim db.orders.row(number) == order and db.orders.differs_only_at(old db.orders, number)
  claim if order.plan is some(plan) and is_good(old db, order.request, plan) {
    is_well_chosen(db, order.request, plan)
  }

  claim db.orders.size()
    == (old db).orders.size() + (if (old db).orders.row(number) is none { 1 } else { 0 })
  claim every id: Text {
    surplus(db, id) == surplus(old db, id) - (if graftable.holds(order, id) { 1 } else { 0 })
  }

  claim every id: Text {
    if graftable.holders(db, id).has(number) { surplus(old db, id) >= 1 }
  }

  claim is_in_order(db, number)
  claim every other: Int {
    if is_in_order(old db, other) { is_in_order(db, other) }
  }

  spec before = db
  db.orders.put(number, order)
  prove every id: Text {
    promised(db, id) == promised(before, id) + (if graftable.holds(order, id) { 1 } else { 0 })
  } by {
    graftable.one_order_changed(before, db, number, id)
  }

  prove every id: Text {
    promised(db, id) <= promised(before, id) or surplus(db, id) >= 0
  }
}
