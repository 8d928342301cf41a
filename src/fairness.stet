// Who keeps their wood when there's too little, and who gets it when there's more. These
// definitions are only for proofs, and share no code with the functions that they judge.
import ../share/stages { Stage }
import ./graftable {
  all_are_sound, can_remake, cannot_be_made, holders, is_good_remake, is_in_order, is_sound,
  is_sound_job, is_well_chosen, is_well_formed, surplus,
}
import ./planner { Plan }
import ./state { State }

// ## What settling may touch

spec fn has_same_stock(before: State, after: State) -> Bool {
  identical(after.woods, before.woods) and identical(after.pairs, before.pairs)
}

// The order has gone from one stage to the other, and is still for the same person and tree.
pub spec fn moved(before: State, after: State, number: Int, from: Stage, to: Stage) -> Bool {
  before.orders.row(number) is some(was)
    and after.orders.row(number) is some(now)
    and was.stage == from
    and now.stage == to
    and now.revision > was.revision
    and now.gardener_id == was.gardener_id
    and now.request == was.request
    and now.lot == was.lot
}

pub spec fn is_untouched(before: State, after: State, number: Int) -> Bool {
  after.orders.row(number) == before.orders.row(number)
}

pub spec fn only_holds(before: State, after: State) -> Bool {
  has_same_stock(before, after) and every number: Int {
    is_untouched(before, after, number) or moved(before, after, number, :waiting, :on_hold)
  }
}

pub spec fn only_plans(before: State, after: State) -> Bool {
  has_same_stock(before, after) and every number: Int {
    is_untouched(before, after, number) or moved(before, after, number, :on_hold, :waiting)
  }
}

pub proof fn planning_frees_nothing(before: State, after: State, id: Text) {
  require only_plans(before, after)
  claim holders(before, id).size() <= holders(after, id).size()

  pigeonhole(holders(before, id).keys(), number => number, holders(after, id).keys())
}

// An order that was in order is left alone, and so is any that's been grafted or canceled.
pub spec fn only_moves_wood(before: State, after: State) -> Bool {
  has_same_stock(before, after) and every number: Int {
    is_untouched(before, after, number)
      or moved(before, after, number, :on_hold, :waiting)
      or (not is_in_order(before, number) and moved(before, after, number, :waiting, :on_hold))
      or (not is_in_order(before, number) and moved(before, after, number, :waiting, :waiting))
  }
}

// ## Keeping a tree

// No order but these has lost its tree, though one that was on hold may have been given wood.
pub spec fn spares_all_but(before: State, after: State, numbers: [Int]) -> Bool {
  every other: Int {
    numbers.has(other)
      or is_untouched(before, after, other)
      or moved(before, after, other, :on_hold, :waiting)
  }
}

// The sound orders that have a piece of this wood, as far as the one with this number.
pub spec fn queue(db: State, id: Text, number: Int) -> [Int] {
  holders(db, id).keys().filter(other => other <= number and is_sound_job(db, other))
}

spec fn reaches(db: State, id: Text, number: Int) -> Bool {
  opaque

  queue(db, id, number).size <= (db.woods.row(id)?.on_hand else 0)
}

// The order's tree is sound, and each of its woods is enough for it and for the older sound orders.
pub spec fn is_covered(db: State, number: Int) -> Bool {
  db.orders.row(number) is some(order)
    and order.stage is :waiting
    and order.plan is some(plan)
    and is_sound_job(db, number)
    and reaches(db, order.request.variety, number)
    and reaches(db, plan.root, number)
    and (if plan.bridge is some(bridge) { reaches(db, bridge, number) })
}

// Once the newer orders are in order, any shortage that's left isn't of a covered order's wood.
pub proof fn covered_is_in_order(before: State, db: State, number: Int) {
  require only_holds(before, db) and all_are_sound(db)
  require every newer: Int {
    if newer > number { is_in_order(db, newer) }
  }

  require is_covered(before, number)
  claim is_in_order(db, number)

  prove every id: Text {
    if reaches(before, id, number) { surplus(db, id) >= 0 }
  } by {
    is_not_short(before, db, id, number)
  }
}

proof fn is_not_short(before: State, db: State, id: Text, number: Int) {
  require only_holds(before, db) and all_are_sound(db)
  require every newer: Int {
    if newer > number { is_in_order(db, newer) }
  }

  require reaches(before, id, number)
  claim surplus(db, id) >= 0

  if surplus(db, id) < 0 {
    prove every other in holders(db, id).keys() { is_in_order(db, other) == false }
    prove every other in holders(db, id).keys() { other <= number and is_sound_job(db, other) }
    prove every other in holders(db, id).keys() {
      holders(before, id).has(other) and is_sound_job(before, other)
    }

    pigeonhole(holders(db, id).keys(), other => other, queue(before, id, number))
  }
}

// ## Getting a tree

// The order is waiting, with wood that it has been given since `before`.
pub spec fn was_given_wood(before: State, after: State, number: Int) -> Bool {
  after.orders.row(number)?.stage == :waiting and not is_untouched(before, after, number)
}

// Each order that was given wood has a bridge only if it needs one.
pub spec fn chose_well(before: State, after: State) -> Bool {
  every number: Int {
    if was_given_wood(before, after, number) {
      after.orders.row(number) is some(order)
        and order.plan is some(plan)
        and is_well_chosen(after, order.request, plan)
    }
  }
}

// The same, but an order may also come back to the bench with the tree that it had.
pub spec fn gave_good_wood(before: State, after: State) -> Bool {
  every number: Int {
    if after.orders.row(number) is some(order) and order.plan is some(plan) {
      (before.orders.row(number) is some(was) and was.request == order.request and was.plan == plan)
        or is_well_chosen(after, order.request, plan)
    }
  }
}

// No order is on hold while a tree could be made for it.
pub spec fn is_served(db: State) -> Bool {
  every number: Int {
    if db.orders.row(number) is some(order) and order.stage is :on_hold {
      cannot_be_made(db, order.request)
    }
  }
}

// None of this wood is free, and none has just gone to an order that's newer than this one.
pub spec fn is_out_of_reach(before: State, after: State, id: Text, number: Int) -> Bool {
  surplus(after, id) <= 0 and every newer: Int {
    if newer > number and was_given_wood(before, after, newer) { not holders(after, id).has(newer) }
  }
}

// If the order is on hold, each tree that would do for it has a piece that's out of its reach.
pub spec fn had_its_turn(before: State, after: State, number: Int) -> Bool {
  if after.orders.row(number) is some(order) and order.stage is :on_hold {
    every plan: Plan {
      if is_well_formed(after, order.request, plan) and is_sound(after, order.request, plan) {
        is_out_of_reach(before, after, order.request.variety, number)
          or is_out_of_reach(before, after, plan.root, number)
          or (plan.bridge is some(bridge) and is_out_of_reach(before, after, bridge, number))
      }
    }
  }
}

// If any tree could be made for the order from what was free and its saved root, it's waiting with
// a good one, whoever else was on hold. That's on the saved root if any good one is.
pub spec fn had_first_claim(before: State, after: State, number: Int, saved: Text) -> Bool {
  after.orders.row(number) is some(order) and every plan: Plan {
    if can_remake(before, order.request, plan, saved) {
      order.stage is :waiting
        and order.plan is some(given)
        and is_good_remake(before, order.request, given, saved)
        and (if plan.root == saved and is_good_remake(before, order.request, plan, saved) {
          given.root == saved
        })
    }
  }
}
