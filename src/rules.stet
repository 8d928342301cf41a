// The rules that every change has to follow, whichever mutation, job or sign-up made it. If one is
// broken, nothing is saved. They don't call the planner, so they'd catch a mistake in it too.
part of state

pub State is saved_state.Stored {
  keeps_members = true
  keeps_jobs = true
  staff_role = Role.grower.rank()  // The lowest rank for an export that takes `Staff`.

  fn rules(before: State, after: State, edit tx: saved_state.Tx) {
    // A new table won't compile until it's listed here.
    State { names, woods, pairs, orders, diaries } = after
    is_grower = tx.role >= Role.grower.rank()

    only_own_name = names.all_changes(before.names, (member_id, _, _) => member_id == tx.user_id)
    tx.guard_rule("only a grower sets someone else's name", is_grower or only_own_name)

    stock_is_unchanged = woods.all_changes(before.woods, (_, _, _) => false)
    tx.guard_rule("only a grower changes the stock", is_grower or stock_is_unchanged)

    pairs_are_unchanged = pairs.all_changes(before.pairs, (_, _, _) => false)
    tx.guard_rule("only a grower approves or withdraws a pair", is_grower or pairs_are_unchanged)

    keeps_kind = woods.all_changes(before.woods, (_, was, now) => {
      was is none or now is none or was?.is_root() == now?.is_root()
    })

    tx.guard_rule("a root stays a root, and a variety a variety", keeps_kind)

    keeps_terms = orders.all_changes(before.orders, (_, was, now) => match (was, now) {
      (some(earlier), _) =>
        now?.gardener_id == earlier.gardener_id and now?.request == earlier.request
      (none, _) => now?.gardener_id == tx.user_id and now?.stage == :waiting
    })

    tx.guard_rule("an order stays as its gardener placed it", keeps_terms)

    only_own_orders = orders.all_changes(before.orders, (_, was, now) => {
      earlier = was else return true
      gardener_may_move(earlier.stage, now?.stage, is_own: earlier.gardener_id == tx.user_id)
    })

    tx.guard_rule(
      "a gardener only cancels their own order, before it's grafted",
      is_grower or only_own_orders,
    )

    prefers_direct = orders.all_new_values(
      before.orders,
      order => (order.request, order.plan),
      ((request, plan)) => plan is not some(Plan { bridge: some(_), .. })
        or not after.missed_direct_graft(request, plan?.root),
    )

    tx.guard_rule("a direct graft is preferred to a bridge", prefers_direct)

    uses_up_wood = orders.all_changes(before.orders, (_, was, now) => {
      order = now else return true
      is_new_graft = was?.stage == :waiting and order.stage is :grafted
      not is_new_graft or order.pieces().all(id => after.on_hand(id) < before.on_hand(id))
    })

    tx.guard_rule("grafting uses up an order's pieces", uses_up_wood)

    only_grows = diaries.all_changes(before.diaries, ((number, _), was, now) => {
      was is none and now?.owner == orders.get(number)?.gardener_id
    })

    tx.guard_rule("a diary belongs to its order's gardener, and only grows", only_grows)
  }

  // Each of these can be broken from either side, by saving an order or by changing the stock.
  fn invariants(before: State, after: State, edit checks: saved_state.Checks) {
    State { woods, pairs, orders, .. } = after

    has_pieces = orders.all_changes(before.orders, (_, _, now) => {
      order = now else return true
      order.stage is not :waiting or order.pieces().all(id => not after.is_short(id))
    })

    keeps_pieces = woods.all_changes(before.woods, (id, _, _) => not after.is_short(id))
    checks.guard_rule("no piece is promised twice", has_pieces and keeps_pieces)

    has_joints = orders.all_changes(before.orders, (_, _, now) => {
      order = now else return true
      order.stage is not :waiting or after.approves(order)
    })

    keeps_joints = pairs.all_changes(before.pairs, (pair, _, now) => {
      now is not none or orders.count_by(it => it.joint, pair) == 0
    })

    checks.guard_rule("every joint on the bench list is approved", has_joints and keeps_joints)

    has_root = orders.all_changes(before.orders, (_, _, now) => {
      order = now else return true
      order.stage is not :waiting or after.root_suits(order)
    })

    keeps_root = woods.all_changes(before.woods, (id, _, _) => {
      orders.all_with_key(it => it.piece, id).values().all(order => after.root_suits(order))
    })

    checks.guard_rule("every root on the bench list suits its garden", has_root and keeps_root)

    keeps_named_wood = woods.all_changes(before.woods, (id, _, now) => {
      now is not none or not after.is_named_by_an_order(id)
    })

    checks.guard_rule("a wood that an order names isn't removed", keeps_named_wood)
  }
}

// Wood that one gardener frees may go to another's order that's on hold.
table gardener_may_move(from: Stage, to: Stage?, is_own: Bool) -> Bool {
  :waiting or :on_hold | some(:canceled) | true => true
  :on_hold             | some(:waiting)  | _    => true
  _                    | _               | _    => false
}

// Whether the variety could have gone straight onto a free root, or onto the one that it took.
fn State.missed_direct_graft(self, request: Request, taken_root: Text?) -> Bool {
  @pairs.all().under(request.variety).keys().any(((_, lower)) => {
    @woods.get(lower) is some(wood)
      and wood.suits(request.height, request.soil)
      and (lower == taken_root or @reserved(lower) < wood.on_hand)
  })
}
