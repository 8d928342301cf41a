// Saving the root of a graft that has failed.
part of bench

// Marks a graft as failed, with its root alive. This isn't a Step, so it can't be given to several
// orders together.
export mutation save_root(_: Staff, edit db: State, edit tx: Tx, seen: Seen<Version>) {
  spec saved = (old db).orders.row(seen.value.number)?.plan?.root else ""
  claim if succeeds and is_valid(old db) { is_valid(db) }
  claim if succeeds and is_valid(old db) { spares_all_but(old db, db, [seen.value.number]) }
  claim if succeeds and is_valid(old db) { had_first_claim(old db, db, seen.value.number, saved) }
  claim if succeeds { only_gains_one(old db, db, saved) }

  // Only a graft that's healing has a root to save, and it's then over, so that happens once.
  claim succeeds
    == (is_current(old db, seen.value)
      and (old db).orders.row(seen.value.number)?.stage == :grafted
      and (old db).on_hand(saved) < 1_000_000)
  claim if succeeds { has_taken(db, seen.value.number, :fail_to_take) }
  claim if succeeds { suits_the_rules(old db, db, :save_root) }

  spec before = db
  (number, order) = (seen.value.number, unchanged_order(db, seen))
  if order.stage is not :grafted {
    fail calls.invalid("Order {number} is at “{order.stage.label}”, so it has no graft to fail.")
  }

  root = order.plan?.root else panic("a grafted order has a tree")
  hold_and_return_root(edit db, number, root)
  prove every plan: Plan {
    if is_valid(before) {
      graftable.can_make(db, order.request, plan)
        == graftable.can_remake(before, order.request, plan, root)
    }
  } by {
    if is_valid(before) { graftable.nothing_is_short(before, root) }
  }

  diary.record(edit db, edit tx, number, :root_saved)
  reserving.settle_favoring(edit db, edit tx, number, root)
}

fn hold_and_return_root(edit db: State, number: Int, root: Text) {
  proved require db.orders.row(number)?.stage == :grafted
  claim succeeds == ((old db).on_hand(root) < 1_000_000)
  claim if succeeds {
    only_gains_one(old db, db, root)
      and is_marked(old db, db, number, :fail_to_take)
      and db.orders.differs_only_at(old db.orders, number)
  }

  claim if succeeds and graftable.is_settled(old db) { graftable.is_settled(db) }

  // A grafted tree has nothing reserved, so the root is all that comes free.
  claim if succeeds {
    every id: Text {
      surplus(db, id) == surplus(old db, id) + (if id == root { 1 } else { 0 })
    }
  }

  spec before = db
  add_to_count(edit db, root, 1)
  db.orders.put(number, db.order(number).moved_to(:on_hold, none))
  prove every id: Text { graftable.promised(db, id) == graftable.promised(before, id) } by {
    graftable.one_order_changed(before, db, number, id)
  }
}
