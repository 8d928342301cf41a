import calls { Edit, Seen }
import test_tabs { css }
import server/saved_state
import server/scenarios { TestClient }
import ./account { joined }
import ./helpers { counts, newest_order, order_tree, recount, stocked }
import ./main { play }
import ./sample { open_nursery }
import ./roles { Role }
import ./state { Approval }
import ./wood { Root, Variety, Wood }
import ./orders
import ./stock
import ./pairs

with scenarios, test_tabs

// The root of each of a gardener's orders, oldest first.
fn roots(gardener: TestClient) -> List<Text> {
  gardener.send(Server.orders.mine()).reversed().map(order => order.tree.root else order.stage.name)
}

test "a shortage falls on the newest orders, and new stock goes to the oldest" {
  play(() => {
    (grower, ann) = (open_nursery(), joined("ann"))
    for _ in 0..3 { _ = order_tree(ann, "Stella", :loam) }
    tab = grower.open_tab("/stock")
    tab.click("Edit Gisela 5")
    tab.type("Pieces on hand", "1")
    expect tab.has_text(
      css("dialog .alert"),
      "Orders have reserved 3 pieces. With this count, 2 of them will",
    )
    tab.click("Save")
    expect roots(ann) == ["Gisela 5", "on_hold", "on_hold"] and counts(grower, "Stella") == (8, 1)

    recount(grower, "Gisela 5", 2)
    expect roots(ann) == ["Gisela 5", "Gisela 5", "on_hold"] and counts(grower, "Stella") == (8, 2)
  })
}

test "an order whose bridge is lost gets another" {
  play(() => {
    (grower, ann) = (open_nursery(), joined("ann"))
    _ = order_tree(ann, "Williams", :clay)
    recount(grower, "Beurré Hardy", 0)
    expect newest_order(ann).tree.bridge == "Comice" and counts(grower, "Quince A") == (10, 1)
  })
}

test "an order leaves a root that no longer suits its soil, and its neighbor stays" {
  play(() => {
    (grower, ann) = (open_nursery(), joined("ann"))
    (_, _) = (order_tree(ann, "Conference", :loam), order_tree(ann, "Conference", :clay))
    quince = stocked(grower, "Quince A")
    clay_only = Wood { ..quince.wood, kind: :root(Root { height: :bush, soils: [:clay] }) }
    _ = grower.send(Server.stock.update(quince.id, Edit.of(quince.wood, clay_only)))
    expect roots(ann) == ["Pyrodwarf", "Quince A"]
  })
}

test "a newer order keeps its root when an older one has to give up that root anyway" {
  play(() => {
    (grower, ann) = (open_nursery(), joined("ann"))
    (_, _) = (order_tree(ann, "Conference", :clay), order_tree(ann, "Williams", :wet))
    recount(grower, "Comice", 99)  // A new plan for the Williams would have this as its bridge.
    quince = stocked(grower, "Quince A")
    kept = newest_order(ann)

    // Two orders have one root between them, but it's now no use to the older one.
    wet_only = Wood {
      ..quince.wood,
      on_hand: 1,
      kind: :root(Root { height: :bush, soils: [:wet] }),
    }

    _ = grower.send(Server.stock.update(quince.id, Edit.of(quince.wood, wet_only)))
    expect roots(ann) == ["on_hold", "Quince A"] and newest_order(ann) == kept
  })
}

test "withdrawing a pair asks first, and moves its orders off the joint until it's approved again" {
  play(() => {
    (grower, ann) = (open_nursery(), joined("ann"))
    for _ in 0..2 { _ = order_tree(ann, "Conference", :loam) }
    tab = grower.open_tab("/pairs?fruit=pear")
    expect tab.texts(css("td small")) == ["2 to graft"]
    tab.click("Conference on Quince A")
    expect tab.has_text(css("dialog"), "This joint is in 2 orders on the bench list.")
    tab.click("Withdraw it")
    expect roots(ann) == ["Pyrodwarf", "on_hold"]
    tab.click("Conference on Quince A")
    expect roots(ann) == ["Pyrodwarf", "Quince A"]
  })
}

test "a pair isn't withdrawn from a screen that doesn't know of its new order" {
  play(() => {
    (grower, ann) = (open_nursery(), joined("ann"))
    (upper, lower) = (stocked(grower, "Stella").id, stocked(grower, "Gisela 5").id)
    _ = order_tree(ann, "Stella", :loam)
    withdrawing = Server.pairs.withdraw(Seen.of(pairs.ApprovedPair { upper, lower, waiting: 0 }))
    expect grower.send(withdrawing) fails e and e.message.contains("have just changed")
    expect ann.send(withdrawing) fails e and e.kind is :forbidden
    expect roots(ann) == ["Gisela 5"]
  })
}

// A thousand varieties each join a dozen roots, and 15,000 orders are waiting on the first root.
fn large_nursery() -> State {
  var db = State {}
  root = Wood {
    name: "Root",
    fruit: :apple,
    on_hand: 15_000,
    kind: :root(Root { height: :bush, soils: [:loam] }),
  }

  for r in 0..12 { db.woods.insert("r{r}", Wood { ..root, name: "Root {r}" }) }
  for v in 0..1_000 {
    db.woods.insert("v{v}", Wood { ..root, name: "Variety {v}", kind: :variety(Variety {}) })
    for r in 0..12 {
      db.pairs.insert(("v{v}", "r{r}"), Approval { grower_id: "gus", at: Moment.epoch() })
    }
  }

  for number in 1..=15_000 {
    request = Request { variety: "v{number % 1_000}", height: :bush, soil: :loam }
    plan = Plan { root: "r0" }
    db.orders.insert(number, Order {
      gardener_id: "ann",
      request,
      placed: Moment.epoch(),
      stage: :waiting,
      plan,
    })
  }

  db
}

// The server gives up on a change that has computed for ten seconds, and other changes wait for it.
test "a large nursery can lose a root that thousands of orders were waiting on" {
  var db = large_nursery(), tx = saved_state.fake_tx("gus", Moment.epoch(), Role.grower.rank())
  _ = db.woods.update("r0", wood => { wood.on_hand = 0 })
  settle(edit db, edit tx)
  expect db.numbers_at(:waiting).size == 15_000 and db.reserved("r0") == 0
  for r in 1..12 { expect db.reserved("r{r}") is 1_363 | 1_364 }
}
