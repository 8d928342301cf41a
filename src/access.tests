import server/access_test { Customer }
import server/scenarios { Reply, TestClient, anonymous }
import server/two_worlds
import ../share/stages { Step }
import ./account { joined, joined_as, signed_in }
import ./helpers {
  mark_all, mark_off, order_lot, order_tree, ordering, put_in_basket, recount, request_for,
  saving_root,
}
import ./main { play }
import ./people { id_of, invited }
import ./sample { open_nursery }
import ./baskets
import ./orders

// This fails if a user can see or change what's another's, or use what's only for staff. It finds
// each export by itself. Joining, resetting a password and the shop are the same for everyone.
test "each route keeps users apart" with scenarios {
  set_time_limit(5m)
  access_test.run(play_with_stock, set_up_users, [
    :shared("/_calls/account/join"),
    :shared("/_calls/reset/*"),
    :shared("/_calls/shop/offers"),
  ])
}

// The test above lets a `:shared` route send anything. Each of the next four plays a scene twice,
// changing only a secret, and fails if any route then sends an outsider something different.
test "only staff can tell what a member's email address is" with scenarios {
  set_time_limit(5m)
  two_worlds.run(play, worlds => {
    (admin, (bo, _)) = (signed_in("admin"), invited("bo"))
    _ = worlds.secretly_either(
      owner: admin,
      outsiders: [bo, anonymous()],
      () => admin.post_call(Server.people.invite("Ann", "ann@example.com", :gardener)),
      () => admin.post_call(Server.people.invite("Ann", "amy@example.com", :gardener)),
    )
  })
}

test "a gardener can't tell what's written on another's order, or whose it is" with scenarios {
  set_time_limit(5m)
  two_worlds.run(play_with_stock, worlds => {
    (ann, bo, cy) = (joined("ann"), joined("bo"), joined("cy"))
    call = ordering(ann, "Bramley", :loam)
    _ = order_tree(bo, "Stella", :loam)
    _ = worlds.secretly_either(
      owner: signed_in("admin"),
      outsiders: [bo, anonymous()],
      () => ann.post_call(Server.orders.write(ann.send(call), "Ring 0100")),
      () => cy.post_call(Server.orders.write(cy.send(call), "Ring 0199")),
    )
  })
}

test "nobody else can tell what's in a basket, not even a grower" with scenarios {
  set_time_limit(5m)
  two_worlds.run(play_with_stock, worlds => {
    (ann, bo) = (joined("ann"), joined("bo"))
    put_in_basket(bo, 2, "Victoria")
    victoria = request_for(ann, "Victoria")
    _ = worlds.secretly_either(
      owner: ann,
      outsiders: [bo, signed_in("admin"), anonymous()],
      () => ann.post_call(Server.baskets.add(victoria, 1)),
      () => ann.post_call(Server.baskets.add(victoria, 7)),
    )
  })
}

test "a gardener can't tell the address of a grower who writes to them, or of a namesake"
    with scenarios {
  set_time_limit(5m)

  // The test would replay the other Ann's own code and password, which of course find her account.
  as_her: [Str] = ["POST /_calls/account/join", "POST /_calls/account/sign_in"]
  two_worlds.run(play_with_stock, except: as_her, worlds => {
    (admin, ann) = (signed_in("admin"), joined_as("Ann", "ann"))
    number = order_tree(ann, "Bramley", :loam)
    _ = worlds.secretly_either(
      owner: admin,
      outsiders: [ann, anonymous()],
      () => order_and_write(admin, "ann2", number),
      () => order_and_write(admin, "ann3", number),
    )
  })
}

// Another Ann joins and orders a tree. Then she's made a grower, and writes on this order.
fn order_and_write(admin: TestClient, mailbox: Str, number: Int) -> Reply {
  other = joined_as("Ann", mailbox)
  _ = order_tree(other, "Bramley", :loam)
  admin.send(Server.people.set_role(id_of(admin, mailbox), :grower))
  other.post_call(Server.orders.write(number, "Thank you."))
}

// A grower may use only those after `except`, so a route that's added later has to refuse them too.
const only_for_admins = """
  /_calls/people/* except /_calls/people/list /_calls/people/invite /_calls/people/withdraw
  /_calls/people/set_disabled
  """

// This is called for each of two gardeners, on one server. It makes the calls that the test can't
// work out by itself.
fn set_up_users(name: Str) -> Customer {
  (user, signed_out, admin) = (joined(name), joined("old-{name}"), signed_in("admin"))
  expect signed_out.post("/_calls/sign_out", "").status() == 204
  ((clerk, _), (leaver, leaver_id)) =
    (invited("clerk-{name}", :grower), invited("left-{name}", :grower))

  // The test tries only some ids, so it may not find an invitation to withdraw by itself.
  _ = admin.send(Server.people.invite("Asked", "asked-{name}@example.com", :gardener))
  admin.send(Server.people.withdraw(id_of(admin, "asked-{name}")))

  lot = order_lot(user, 2, "Bramley")
  put_in_basket(user, 2, "Bramley")
  number = order_tree(user, "Bramley", :loam)
  for step in [
    Step.graft,
    :take_well,
    :collect,
    :undo_collect,
    :undo_ready,
    :undo_graft,
    :graft,
    :fail_to_take,
  ] {
    expect mark_off(user, number, step) fails e and e.kind is :forbidden
    mark_off(clerk, number, step)
    mark_all(clerk, [lot, lot + 1], step)
  }

  mark_off(clerk, number, :graft)
  expect user.send(saving_root(user, number)) fails e and e.kind is :forbidden
  clerk.send(saving_root(clerk, number))

  Customer {
    people: [user],
    staff: [copy admin, copy clerk],  // They may see every user's data.
    staff_only: [
      "/_calls/people/* /_calls/stock/* /_calls/ledger/* /_calls/bench/* /_calls/sample/* /_calls/pairs/*",
      "/_calls/clearing/*",
    ],
    refused: [(signed_out, "/_calls/account/my_name"), (clerk, only_for_admins)],
    leavers: [(leaver, admin.new_call(Server.people.set_disabled(leaver_id, true)))],
  }
}

fn play_with_stock(scene: fn()) {
  play(() => {
    // These tests place orders of their own, which would use up the sample's wood.
    grower = open_nursery()
    for name in ["Bramley", "M26"] { recount(grower, name, 1_000) }
    scene()
  })
}
