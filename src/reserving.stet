// The changes that reserve an order's wood, and free it.
import calls
import server/backend { Tx }
import ./diary
import ./graftable { all_are_sound, is_graftable, is_in_order, is_settled, is_sound_job, promised }
import ./order { Order }
import ./planner { Plan, Request }
import ./state { State }

// Saves a new order with the plan that its gardener was shown, and returns its number.
pub fn place(edit db: State, tx: Tx, request: Request, plan: Plan) -> Int {
  claim if succeeds and is_settled(old db) { is_settled(db) }

  catalog = db.catalog()
  if not catalog.allows(request, plan) {
    fail calls.invalid(
      if catalog.plan(request) is none {
        "Sorry, that tree can no longer be made. Someone may have just reserved the last piece."
      } else {
        "Our stock has just changed, so nothing was reserved. Check the tree that we can make now."
      }
    )
  }

  number = db.orders.size() + 1
  if db.orders.has(number) {
    panic("no order is ever removed, so the next number is free")
  }

  order = Order { gardener_id: tx.user_id, request, placed: tx.now, stage: :waiting, plan }
  reserve(edit db, number, order)
  number
}

// Call this after anything that changes the stock or frees some of it. It takes the wood from each
// order that can no longer be grafted as planned, and then finds wood for the orders that have
// none.
pub fn settle(edit db: State, edit tx: Tx) {
  claim is_settled(db)
  claim every id: Text { graftable.surplus(db, id) >= 0 }

  held = hold_broken_orders(edit db)
  planned = plan_held_orders(edit db)
  for number in planned { diary.record(edit db, edit tx, number, :replanned) }
  for number in held {
    if not planned.has(number) { diary.record(edit db, edit tx, number, :held) }
  }

  prove every id: Text { graftable.surplus(db, id) >= 0 } by { graftable.nothing_is_short(db, id) }
}

// The unsound orders go first, since the pieces that they give up may be enough to end a shortage.
fn hold_broken_orders(edit db: State) -> List<Int> {
  claim is_settled(db)

  unsound = hold_unsound_orders(edit db)
  unsound + hold_short_orders(edit db)
}

// Holds each order that has lost a joint, or whose root no longer suits its garden.
fn hold_unsound_orders(edit db: State) -> List<Int> {
  claim all_are_sound(db)

  var held = List<Int>()
  waiting = db.numbers_at(:waiting)
  for at, number in waiting {
    invariant every other: Int { is_sound_job(db, other) or waiting[at..].has(other) }

    if not db.is_sound(db.order(number)) {
      hold(edit db, number)
      held.push(number)
    }
  }

  held
}

// This goes from the newest, so that a shortage falls on those who ordered last.
fn hold_short_orders(edit db: State) -> List<Int> {
  proved require all_are_sound(db)
  claim is_settled(db)

  var held = List<Int>()
  waiting = db.numbers_at(:waiting).reversed()
  for at, number in waiting {
    invariant all_are_sound(db)
    invariant every other: Int { is_in_order(db, other) or waiting[at..].has(other) }

    if not db.has_pieces(db.order(number)) {
      hold(edit db, number)
      held.push(number)
    }
  }

  held
}

fn hold(edit db: State, number: Int) {
  claim is_in_order(db, number)
  claim every other: Int {
    if is_in_order(old db, other) { is_in_order(db, other) }
  }

  spec before = db
  db.orders.put(number, db.order(number).moved_to(:on_hold, none))
  prove every id: Text { promised(db, id) <= promised(before, id) }
}

// This goes from the oldest.
fn plan_held_orders(edit db: State) -> List<Int> {
  proved require is_settled(db)
  claim is_settled(db)

  var catalog = db.catalog(), planned = List<Int>()
  for number in db.numbers_at(:on_hold) {
    invariant is_settled(db) and graftable.mirrors(catalog, db)

    order = db.order(number)
    plan = catalog.plan(order.request) else continue
    proof graftable.possible_is_graftable(catalog, db, order.request, plan)
    reserve(edit db, number, order.moved_to(:waiting, plan))
    planned.push(number)
    catalog = db.catalog()
  }

  planned
}

// Saves an order that takes free pieces. It never takes one that another order is counting on.
fn reserve(edit db: State, number: Int, order: Order) {
  proved require order.plan is some(plan) and is_graftable(db, order.request, plan, 1)
  claim is_in_order(db, number)
  claim every other: Int {
    if is_in_order(old db, other) { is_in_order(db, other) }
  }

  spec before = db
  db.orders.put(number, order)
  prove every id: Text { promised(db, id) <= promised(before, id) + 1 }
  prove every id: Text {
    promised(db, id) <= promised(before, id)
      or id == order.request.variety
      or id == order.plan?.root
      or id == order.plan?.bridge
  }

  prove every id: Text {
    promised(db, id) <= promised(before, id) or graftable.surplus(db, id) >= 0
  }
}
