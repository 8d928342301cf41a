// Finding the bridges that are no longer needed, and dropping one.
part of bench

pub data DirectRoot { id: Text, name: Text }

// A direct root is named just when the bridge could be dropped, and it's one that would do.
pub spec fn is_right_root(db: State, order: Order, named: DirectRoot?) -> Bool {
  (if is_valid(db) { (named is not none) == has_needless_bridge(db, order) })
    and (if is_valid(db) and named is some(root) {
      could_go_straight_onto(db, order, root.id) and root.name == db.woods.row(root.id)?.name
    })
}

pub fn direct_root(db: State, catalog: Catalog, number: Int) -> DirectRoot? {
  proved require mirrors(catalog, db)
  claim db.orders.row(number) is some(order) and is_right_root(db, order, result)

  proof shortcut_agrees(catalog, db, number)
  plan = try shortcut(catalog, db.order(number))
  DirectRoot { id: plan.root, name: trees.wood_of(db, plan.root).name }
}

fn shortcut(catalog: Catalog, order: Order) -> Plan? {
  if order.stage is :waiting { catalog.shortcut(order.request, try order.plan) } else { none }
}

// On valid rows, what's proved of the planner's shortcut is true of the saved stock.
proof fn shortcut_agrees(catalog: Catalog, db: State, number: Int) {
  require mirrors(catalog, db)
  claim if is_valid(db)
      and db.orders.row(number) is some(order)
      and order.stage is :waiting
      and order.plan is some(plan) {
    every root: Text {
      catalog.could_skip_bridge(order.request, plan, root)
        == (graftable.is_sound(db, order.request, Plan { root })
          and (root == plan.root or graftable.surplus(db, root) >= 1))
    }
  }
}

export mutation drop_bridge(
  _: Staff,
  edit db: State,
  edit tx: Tx,
  seen: Seen<Version>,
  shown: Seen<DirectRoot>,
) {
  claim if succeeds and is_valid(old db) { is_valid(db) }
  claim if succeeds and is_valid(old db) { spares_all_but(old db, db, [seen.value.number]) }
  claim if is_valid(old db) {
    succeeds
      == (is_current(old db, seen.value)
        and (old db).orders.row(seen.value.number) is some(was)
        and could_go_straight_onto(old db, was, shown.value.id))
  }

  // The grower gets the root that they were shown.
  claim if succeeds and is_valid(old db) {
    db.orders.row(seen.value.number) is some(now)
      and now.stage is :waiting
      and now.plan == Plan { root: shown.value.id }
  }

  claim if succeeds { suits_the_rules(old db, db, :drop_bridge) }

  spec before = db
  (order, root) = (unchanged_order(db, seen), shown.value.id)
  direct = order.moved_to(:waiting, Plan { root })
  has_bridge = order.stage is :waiting and order.plan?.bridge is not none
  has_root = order.plan?.root == root or db.reserved(root) < db.on_hand(root)
  if not (has_bridge and has_root and db.is_sound(direct)) {
    fail calls.invalid("This tree can no longer go straight onto that root.")
  }

  db.orders.put(seen.value.number, direct)
  prove every id: Text {
    if is_valid(before) { surplus(db, id) >= min(0, surplus(before, id)) }
  } by {
    graftable.one_order_changed(before, db, seen.value.number, id)
  }

  prove if is_valid(before) { graftable.is_settled(db) }
  diary.record(edit db, edit tx, seen.value.number, :replanned)
  reserving.settle(edit db, edit tx)
}
