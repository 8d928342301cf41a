// The changes that reserve an order's wood, and free it.
import calls
import server/backend { Tx }
import ./order { Order }
import ./planner { Plan, Request }
import ./state { State }

// Saves a new order with the plan that its gardener was shown, and returns its number.
pub fn place(edit db: State, tx: Tx, request: Request, plan: Plan) -> Int {
  catalog = db.catalog()
  if not catalog.allows(request, plan) {
    fail calls.invalid(
      if catalog.plan(request) is none {
        "Sorry, that tree can no longer be made. Someone may have just reserved the last piece."
      } else {
        "Our stock has just changed, so nothing was reserved. Check the tree that we can make now."
      }
    )
  }

  number = db.orders.size() + 1  // No order is ever removed.
  order = Order { gardener_id: tx.user_id, request, placed: tx.now, stage: :waiting, plan }
  db.orders.insert(number, order)
  number
}
