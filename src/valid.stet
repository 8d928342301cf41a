// What's true of the saved rows between changes. A new nursery starts out this way, and rules.stet
// proves that every mutation keeps it so. These definitions are only for proofs.
import ./fairness { is_served }
import ./graftable { is_settled, is_variety, is_well_formed }
import ./planner { Pair }
import ./state { State }

pub spec fn is_valid(db: State) -> Bool {
  is_settled(db) and is_served(db) and orders_are_well_formed(db) and pairs_are_listed(db)
}

pub proof fn new_state_is_valid() { claim is_valid(State {}) }

// At every stage, an order's woods are listed, and each is of the right kind for its place.
pub spec fn orders_are_well_formed(db: State) -> Bool {
  every number: Int {
    if db.orders.row(number) is some(order) {
      is_variety(db, order.request.variety)
        and (if order.plan is some(plan) {
          is_well_formed(db, order.request, plan)
            and db.woods.row(plan.root)?.kind is some(:root(_))
        })
    }
  }
}

// So no approval outlives its wood.
pub spec fn pairs_are_listed(db: State) -> Bool {
  every pair: Pair {
    if db.pairs.row(pair) is not none {
      db.woods.row(pair.0) is not none and db.woods.row(pair.1) is not none
    }
  }
}
