// The changes that reserve an order's wood, and free it.
import calls
import server/backend { Tx }
import ./diary
import ./order { Order }
import ./planner { Plan, Request }
import ./state { State }

// Saves a new order with the plan that its gardener was shown, and returns its number.
pub fn place(edit db: State, tx: Tx, request: Request, plan: Plan) -> Int {
  catalog = db.catalog()
  if not catalog.allows(request, plan) {
    fail calls.invalid(
      if catalog.plan(request) is none {
        "Sorry, that tree can no longer be made. Someone may have just reserved the last piece."
      } else {
        "Our stock has just changed, so nothing was reserved. Check the tree that we can make now."
      }
    )
  }

  number = db.orders.size() + 1  // No order is ever removed.
  order = Order { gardener_id: tx.user_id, request, placed: tx.now, stage: :waiting, plan }
  db.orders.insert(number, order)
  number
}

// Call this after anything that changes the stock or frees some of it. It takes the wood from each
// order that can no longer be grafted as planned, and then finds wood for the orders that have
// none.
pub fn settle(edit db: State, edit tx: Tx) {
  held = hold_broken_orders(edit db)
  planned = plan_held_orders(edit db)
  for number in planned { diary.record(edit db, edit tx, number, :replanned) }
  for number in held {
    if not planned.has(number) { diary.record(edit db, edit tx, number, :held) }
  }
}

// This goes from the newest, so that a shortage falls on those who ordered last.
fn hold_broken_orders(edit db: State) -> List<Int> {
  var held = List<Int>()
  for (number, order) in db.orders_at(:waiting).reversed() {
    is_short = order.pieces().any(id => db.is_short(id))
    if is_short or not db.approves(order) or not db.root_suits(order) {
      db.orders.put(number, order.moved_to(:on_hold, none))
      held.push(number)
    }
  }

  held
}

// This goes from the oldest.
fn plan_held_orders(edit db: State) -> List<Int> {
  var catalog = db.catalog(), planned = List<Int>()
  for (number, order) in db.orders_at(:on_hold) {
    plan = catalog.plan(order.request) else continue
    db.orders.put(number, order.moved_to(:waiting, plan))
    planned.push(number)
    catalog = db.catalog()
  }

  planned
}
