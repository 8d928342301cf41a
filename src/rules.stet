// The rules that every change has to follow, whichever mutation, job or sign-up made it. If one is
// broken, nothing is saved. They don't call the planner, so they'd catch a mistake in it too.
//
// Each is checked on every change. For those that say `keeps_rule`, it's also proved that no
// mutation breaks them. The three that say `guard_rule` are proved of any mutation that starts from
// valid rows (valid.stet), at the end of `rules`.
part of state

pub State is saved_state.Stored {
  keeps_members = true
  keeps_jobs = true
  staff_role = Role.grower.rank()  // The lowest rank for an export that takes `Staff`.

  fn rules(before: State, after: State, edit tx: saved_state.Tx) {
    // A new table won't compile until it's listed here.
    State { names, woods: _, pairs, orders: _, diaries: _, tallies: _, baskets, lot_news: _ } =
      after
    is_grower = tx.role >= Role.grower.rank()

    only_own_name = names.all_changes(before.names, (member_id, _, _) => member_id == tx.user_id)
    kept_names = tx.keeps_rule("only a grower sets someone else's name", is_grower or only_own_name)
    proved require kept_names

    same_stock = has_same_stock(before, after)
    kept_stock = tx.keeps_rule("only a grower changes the stock", is_grower or same_stock)
    proved require kept_stock

    same_pairs = pairs.all_changes(before.pairs, (_, _, _) => false)
    kept_pairs =
      tx.keeps_rule("only a grower approves or withdraws a pair", is_grower or same_pairs)
    proved require kept_pairs

    kept_kinds =
      tx.keeps_rule("a root stays a root, and a variety a variety", keeps_kinds(before, after))
    proved require kept_kinds

    kept_terms = tx.keeps_rule(
      "an order stays as its gardener placed it",
      keeps_terms(before, after, tx.user_id),
    )
    proved require kept_terms

    kept_lots = tx.keeps_rule("a lot's members never change", keeps_lots(before, after))
    proved require kept_lots

    kept_steps = tx.keeps_rule("an order moves one step at a time", keeps_steps(before, after))
    proved require kept_steps

    kept_trees = tx.keeps_rule(
      "a tree is grafted as planned, and then stays as it is",
      keeps_trees(before, after),
    )
    proved require kept_trees

    is_fair = is_grower or is_fair_for_a_gardener(before, after, tx.user_id)
    tx.guard_rule("a gardener only cancels their own order, before it's grafted", is_fair)

    kept_direct =
      tx.keeps_rule("a direct graft is preferred to a bridge", prefers_direct(before, after))
    proved require kept_direct

    is_counted = counts_follow_orders(before, after)
    tx.guard_rule("grafting uses up exactly an order's pieces", is_counted)

    is_kept = not (same_stock and same_pairs) or keeps_reservations(before, after)
    tx.guard_rule("an order keeps its wood while the stock and the pairs stay the same", is_kept)

    kept_diaries = tx.keeps_rule(
      "a diary belongs to its order's gardener, and only grows",
      only_adds_entries(before, after),
    )
    proved require kept_diaries

    kept_labels = tx.keeps_rule(
      "a wood's new name or fruit is written in the diary of each order that names it",
      records_renamings(before, after, tx.user_id, tx.now),
    )
    proved require kept_labels

    has_room = is_grower or diaries_have_room(before, after)
    kept_room = tx.keeps_rule("a gardener doesn't write in a diary that's full", has_room)
    proved require kept_room

    is_allowed = is_grower or keeps_allowance(before, after, tx.user_id, tx.now)
    kept_allowance = tx.keeps_rule("a gardener keeps to their day's allowance", is_allowed)
    proved require kept_allowance

    only_own_basket = baskets.all_changes(before.baskets, (id, _, _) => id == tx.user_id)
    kept_baskets = tx.keeps_rule("only its owner changes a basket", only_own_basket)
    proved require kept_baskets

    // Only the tests that break a rule on purpose skip the proof.
    if not tx.skips_proof {
      proved require if valid.is_valid(before) { valid.is_valid(after) }
      proved require if valid.is_valid(before) { is_fair }
      proved require if valid.is_valid(before) { is_counted }
      proved require if valid.is_valid(before) { is_kept }
    }
  }

  fn invariants(before: State, after: State, edit checks: saved_state.Checks) {
    kept_pieces = checks.keeps_rule("no piece is promised twice", keeps_pieces(before, after))
    proved require kept_pieces

    kept_joints =
      checks.keeps_rule("every joint on the bench list is approved", keeps_joints(before, after))
    proved require kept_joints

    kept_roots =
      checks.keeps_rule("every root on the bench list suits its garden", keeps_roots(before, after))
    proved require kept_roots

    kept_bridges = checks.keeps_rule(
      "a bridge is a variety other than the one on top",
      keeps_bridges(before, after),
    )
    proved require kept_bridges

    kept_names =
      checks.keeps_rule("a wood that an order names isn't removed", keeps_named_wood(before, after))
    proved require kept_names
  }
}

// ## How rows may change

fn keeps_kinds(before: State, after: State) -> Bool {
  after.woods.all_changes(before.woods, (_, was, now) => {
    was is none or now is none or was?.is_root() == now?.is_root()
  })
}

fn keeps_terms(before: State, after: State, user_id: Str) -> Bool {
  after.orders.all_changes(before.orders, (_, was, now) => match was {
    some(earlier) => now?.gardener_id == earlier.gardener_id and now?.request == earlier.request
    none => now?.gardener_id == user_id and now?.stage == :waiting
  })
}

// A lot has the number of one of its own orders, so an order can't join one that's already there.
fn keeps_lots(before: State, after: State) -> Bool {
  after.orders.all_changes(before.orders, (_, was, now) => {
    if was is some(earlier) { return now?.lot == earlier.lot }
    lot = now?.lot else return true
    not before.orders.has(lot) and after.orders.get(lot)?.lot == lot
  })
}

// The revision has to go up too, or a screen that's out of date could decide on the order.
fn keeps_steps(before: State, after: State) -> Bool {
  after.orders.all_changes(before.orders, (_, was, now) => {
    earlier = was else return true
    order = now else return true
    may_move(earlier.stage, order.stage) and order.revision > earlier.revision
  })
}

// A waiting order may be given other wood. A grafted one goes back if its graft failed, or if the
// mark was a slip.
table may_move(from: Stage, to: Stage) -> Bool {
  :on_hold   | :waiting or :canceled               => true
  :waiting   | :on_hold or :waiting or :grafted or :canceled => true
  :grafted   | :on_hold or :waiting or :ready or :canceled => true
  :ready     | :grafted or :collected or :canceled => true
  :collected | :ready                              => true
  _          | _                                   => false
}

fn keeps_trees(before: State, after: State) -> Bool {
  after.orders.all_changes(before.orders, (_, was, now) => {
    earlier = was else return true
    now?.stage is not some(:grafted | :ready | :collected) or now?.plan == earlier.plan
  })
}

fn is_fair_for_a_gardener(before: State, after: State, user_id: Str) -> Bool {
  after.orders.all_changes(before.orders, (_, was, now) => {
    earlier = was else return true
    gardener_may_move(earlier.stage, now?.stage, is_own: earlier.gardener_id == user_id)
  })
}

// Wood that one gardener frees may go to another's order that's on hold.
table gardener_may_move(from: Stage, to: Stage?, is_own: Bool) -> Bool {
  :waiting or :on_hold | some(:canceled) | true => true
  :on_hold             | some(:waiting)  | _    => true
  _                    | _               | _    => false
}

// No waiting order goes on hold, or gets other wood except to do without its bridge.
fn keeps_reservations(before: State, after: State) -> Bool {
  after.orders.all_changes(before.orders, (_, was, now) => match (was?.stage, now?.stage) {
    (some(:waiting), some(:on_hold)) => false
    (some(:waiting), some(:waiting)) => was?.plan?.bridge is not none and now?.plan?.bridge is none
    else => true
  })
}

fn prefers_direct(before: State, after: State) -> Bool {
  after.orders.all_new_values(
    before.orders,
    order => (order.request, order.plan),
    ((request, given)) => {
      plan = given else return true
      plan.bridge is none or not after.missed_direct_graft(request, plan.root)
    },
  )
}

// Whether the variety could have gone straight onto a free root, or onto the one that it took.
fn State.missed_direct_graft(self, request: Request, taken_root: Text) -> Bool {
  claim result != graftable.needs_bridge(self, request, taken_root)

  @pairs.all().under(request.variety).keys().any(((_, lower)) => {
    @woods.get(lower) is some(wood)
      and wood.suits(request.height, request.soil)
      and (lower == taken_root or @reserved(lower) < wood.on_hand)
  })
}

// A grafted tree that goes back returns all of its pieces if the mark was a slip. If it failed, it
// returns none, or just its root. A change to the stock may give a waiting order other wood, or
// hold it.
fn counts_follow_orders(before: State, after: State) -> Bool {
  adds_up = counts_add_up(before, after)
  after.orders.all_changes(before.orders, (_, was, now) => {
    order = was else return has_same_stock(before, after)
    match (order.stage, now?.stage) {
      (:waiting, some(:grafted)) => adds_up and counts_move(before, after, order, -1)
      (:grafted, some(:waiting | :on_hold)) => (adds_up and counts_move(before, after, order, 1))
        or has_same_stock(before, after)
        or only_returns_root(before, after, order)
      (:waiting | :on_hold, some(:waiting | :on_hold)) => true
      else => has_same_stock(before, after)
    }
  })
}

fn has_same_stock(before: State, after: State) -> Bool {
  after.woods.all_changes(before.woods, (_, _, _) => false)
}

fn only_returns_root(before: State, after: State, order: Order) -> Bool {
  after.woods.all_changes(before.woods, (id, _, _) => {
    id == order.plan?.root and after.on_hand(id) == before.on_hand(id) + 1
  })
}

// Each wood that has changed has lost as many pieces as the grafted trees have gained.
fn counts_add_up(before: State, after: State) -> Bool {
  after.woods.all_changes(before.woods, (id, _, _) => {
    gained = newly_grafted(before, after, id)
    gained != 0 and before.on_hand(id) - after.on_hand(id) == gained
  })
}

fn newly_grafted(before: State, after: State, id: Text) -> i128 {
  claim if graftable.grafted_more(before, after, id) is some(gained) { result == gained }

  after.orders.total_change(before.orders, order => order.grafted_pieces(id))
}

fn counts_move(before: State, after: State, order: Order, direction: Int) -> Bool {
  order.pieces().all(id => (after.on_hand(id) - before.on_hand(id)) * direction > 0)
}

fn only_adds_entries(before: State, after: State) -> Bool {
  after.diaries.all_changes(before.diaries, ((number, _), was, now) => {
    was is none and now?.owner == after.orders.get(number)?.gardener_id
  })
}

// This goes by the orders as they were, since the same change may take the wood from some of them.
fn records_renamings(before: State, after: State, author_id: Text, at: Moment) -> Bool {
  after.woods.all_changes(before.woods, (id, was, now) => {
    earlier = was else return true
    wood = now else return true
    if earlier.name == wood.name and earlier.fruit == wood.fruit { return true }
    event = Event.renamed(Renaming {
      wood_id: id,
      was: Label { name: earlier.name, fruit: earlier.fruit },
      now: Label { name: wood.name, fruit: wood.fruit },
    })

    is_in_each_diary(before, after, id, Entry { at, author_id, event, remark: "" })
  })
}

fn is_in_each_diary(before: State, after: State, id: Text, entry: Entry) -> Bool {
  claim result == every number: Int {
    if before.orders.row(number) is some(order) and order.names(id) {
      diary.has_gained(before, after, number, entry)
    }
  }

  before.orders.all().to_list().all(((number, order)) => {
    not order.names(id) or has_new_line(before, after, number, Private(order.gardener_id, entry))
  })
}

fn has_new_line(before: State, after: State, number: Int, line: Private<Entry>) -> Bool {
  claim result == any id: Text {
    before.diaries.row((number, id)) is none and after.diaries.row((number, id)) == line
  }

  // This reads from the end, where the new lines are.
  for row in after.diaries.all().under(number).reversed() {
    if row.value() == line and not before.diaries.has(row.key()) { return true }
  }

  false
}

// A line that records a move is always taken, so that a full diary can't stop a cancel.
fn diaries_have_room(before: State, after: State) -> Bool {
  after.diaries.all_changes(before.diaries, ((number, _), _, _) => {
    after.diaries.count_under(number) <= diary.max_lines or has_moved(before, after, number)
  })
}

// Each new order has to be counted, and so does a change that adds a message. None gives any back.
fn keeps_allowance(before: State, after: State, user_id: Text, now: Moment) -> Bool {
  only_moves_orders = after.orders.all_changes(before.orders, (_, was, _) => was is not none)
    and after.diaries.all_changes(
      before.diaries,
      ((number, _), _, _) => has_moved(before, after, number),
    )
  added = max(1, after.orders.size() - before.orders.size())
  is_counted = allowance.spent(before, user_id, now) <= allowance.spent(after, user_id, now) - added
    and allowance.spent(after, user_id, now) <= allowance.per_day

  (only_moves_orders or is_counted)
    and after.tallies.all_changes(before.tallies, (id, _, _) => id == user_id and is_counted)
}

fn has_moved(before: State, after: State, number: Int) -> Bool {
  after.orders.get(number)?.revision != before.orders.get(number)?.revision
}

// ## How rows agree
// The first three can be broken from either side, by saving an order or by changing the stock.

fn keeps_pieces(before: State, after: State) -> Bool {
  each_new_job(before, after, order => after.has_pieces(order))
    and after.woods.all_changes(before.woods, (id, was, _) => was is none or not after.is_short(id))
}

fn keeps_joints(before: State, after: State) -> Bool {
  has_joints = each_new_job(before, after, order => after.approves(order))
  none_in_use = after.pairs.all_changes(before.pairs, (pair, _, now) => {
    now is not none or after.orders.count_by(it => it.joint, pair) == 0
  })

  has_joints and none_in_use
}

fn keeps_roots(before: State, after: State) -> Bool {
  same_roots = after.woods.all_changes(before.woods, (_, was, now) => {
    was is none or now is none or was?.kind == now?.kind
  })

  if same_roots {
    each_new_job(before, after, order => after.root_suits(order))
  } else {
    all_roots_suit(after)
  }
}

fn all_roots_suit(db: State) -> Bool {
  claim if graftable.is_settled(db) { result }

  for number in db.numbers_at(:waiting) {
    if not db.root_suits(db.order(number)) { return false }
  }

  true
}

// Other rules keep those woods listed, and keep them varieties.
fn keeps_bridges(before: State, after: State) -> Bool {
  after.orders.all_new_values(
    before.orders,
    order => (order.request.variety, order.plan?.bridge),
    ((top, given)) => {
      bridge = given else return true
      bridge != top and after.is_variety(top) and after.is_variety(bridge)
    },
  )
}

fn State.is_variety(self, id: Text) -> Bool { @woods.get(id)?.kind is some(:variety(_)) }

fn keeps_named_wood(before: State, after: State) -> Bool {
  after.woods.all_changes(
    before.woods,
    (id, _, now) => now is not none or not after.is_named_by_an_order(id),
  )
}

// Tests each waiting order that was added or changed.
fn each_new_job(before: State, after: State, is_good: fn(Order) -> Bool) -> Bool {
  after.orders.all_changes(before.orders, (_, _, now) => {
    order = now else return true
    order.stage is not :waiting or is_good(order)
  })
}
