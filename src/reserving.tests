import calls { Edit, Seen }
import test_tabs { css }
import server/scenarios { TestClient }
import ./account { joined }
import ../share/garden { Soil }
import ../share/stages { Step }
import ./helpers { canceling, counts, mark_off, newest_order, order_tree, recount, stocked }
import ./main { play }
import ./sample { open_nursery }
import ./wood { Root, Wood }
import ./orders
import ./stock
import ./pairs
import ./bench
import ./shop

with scenarios, test_tabs

// The root of each of a gardener's orders, oldest first.
fn roots(gardener: TestClient) -> List<Text> {
  gardener.send(Server.orders.mine()).reversed().map(order => order.tree.root else order.stage.name)
}

test "a shortage falls on the newest orders, and new stock goes to the oldest" {
  play(() => {
    (grower, ann) = (open_nursery(), joined("ann"))
    for _ in 0..3 { _ = order_tree(ann, "Stella", :loam) }
    tab = grower.open_tab("/stock")
    tab.click("Edit Gisela 5")
    tab.type("Pieces on hand", "1")
    expect tab.has_text(
      css("dialog .alert"),
      "Orders have reserved 3 pieces. With this count, 2 of them will",
    )
    tab.click("Save")
    expect roots(ann) == ["Gisela 5", "on_hold", "on_hold"] and counts(grower, "Stella") == (8, 1)

    recount(grower, "Gisela 5", 2)
    expect roots(ann) == ["Gisela 5", "Gisela 5", "on_hold"] and counts(grower, "Stella") == (8, 2)
  })
}

test "an order whose bridge is lost gets another" {
  play(() => {
    (grower, ann) = (open_nursery(), joined("ann"))
    _ = order_tree(ann, "Williams", :clay)
    recount(grower, "Beurré Hardy", 0)
    expect newest_order(ann).tree.bridge == "Comice" and counts(grower, "Quince A") == (10, 1)
  })
}

test "an order leaves a root that no longer suits its soil, and its neighbor stays" {
  play(() => {
    (grower, ann) = (open_nursery(), joined("ann"))
    (_, _) = (order_tree(ann, "Conference", :loam), order_tree(ann, "Conference", :clay))
    quince = stocked(grower, "Quince A")
    clay_only = Wood { ..quince.wood, kind: :root(Root { height: :bush, soils: [:clay] }) }
    _ = grower.send(Server.stock.update(quince.id, Edit.of(quince.wood, clay_only)))
    expect roots(ann) == ["Pyrodwarf", "Quince A"]
  })
}

test "a newer order keeps its root when an older one has to give up that root anyway" {
  play(() => {
    (grower, ann) = (open_nursery(), joined("ann"))
    (_, _) = (order_tree(ann, "Conference", :clay), order_tree(ann, "Williams", :wet))
    recount(grower, "Comice", 99)  // A new plan for the Williams would have this as its bridge.
    quince = stocked(grower, "Quince A")
    kept = newest_order(ann)

    // Two orders have one root between them, but it's now no use to the older one.
    wet_only = Wood {
      ..quince.wood,
      on_hand: 1,
      kind: :root(Root { height: :bush, soils: [:wet] }),
    }

    _ = grower.send(Server.stock.update(quince.id, Edit.of(quince.wood, wet_only)))
    expect roots(ann) == ["on_hold", "Quince A"] and newest_order(ann) == kept
  })
}

test "withdrawing a pair asks first, and moves its orders off the joint until it's approved again" {
  play(() => {
    (grower, ann) = (open_nursery(), joined("ann"))
    for _ in 0..2 { _ = order_tree(ann, "Conference", :loam) }
    tab = grower.open_tab("/pairs?fruit=pear")
    expect tab.texts(css("td small")) == ["2 to graft"]
    tab.click("Conference on Quince A")
    expect tab.has_text(css("dialog"), "This joint is in 2 orders on the bench list.")
    tab.click("Withdraw it")
    expect roots(ann) == ["Pyrodwarf", "on_hold"]
    tab.click("Conference on Quince A")
    expect roots(ann) == ["Pyrodwarf", "Quince A"]
  })
}

test "a pair isn't withdrawn from a screen that doesn't know of its new order" {
  play(() => {
    (grower, ann) = (open_nursery(), joined("ann"))
    (upper, lower) = (stocked(grower, "Stella").id, stocked(grower, "Gisela 5").id)
    _ = order_tree(ann, "Stella", :loam)
    withdrawing = Server.pairs.withdraw(Seen.of(pairs.ApprovedPair { upper, lower, waiting: 0 }))
    expect grower.send(withdrawing) fails e and e.message.contains("have just changed")
    expect ann.send(withdrawing) fails e and e.kind is :forbidden
    expect roots(ann) == ["Gisela 5"]
  })
}

// ## A random season
// Pears are scarce here, so orders keep running into each other, and into the grower's changes.

table Pear   | title: Str {
  williams   | "Williams"
  comice     | "Comice"
  conference | "Conference"
  hardy      | "Beurré Hardy"
  quince     | "Quince A"
  pyrodwarf  | "Pyrodwarf"
}

type Few = Int where 0 <= it <= 3

type Action =
  | order(is_williams: Bool, is_clay: Bool)
  | cancel(Few)
  | mark(Few, Step)
  | drop_bridge(Few)
  | recount(Pear, Few)
  | toggle(upper: Pear, lower: Pear)

test "whatever happens, the counts add up and nobody waits for wood that's free" (
  actions: [Action; 30],
) {
  set_time_limit(5m)
  play(() => {
    (grower, ann) = (open_nursery(), joined("ann"))
    var on_hand = Map<Text, Int>()
    for pear in Pear.all {
      set_count(grower, edit on_hand, pear, if pear is :pyrodwarf { 1 } else { 3 })
    }

    for _ in 0..2 { _ = order_tree(ann, "Williams", :loam) }

    for action in actions {
      // A refusal is fair, but a broken rule would come back as :failed.
      act(grower, ann, edit on_hand, action) catch refusal {
        expect refusal.kind is :invalid | :forbidden
      }

      check_books(grower, ann, on_hand)
    }
  })
}

fn set_count(grower: TestClient, edit on_hand: Map<Text, Int>, pear: Pear, count: Int) {
  recount(grower, pear.title, count)
  on_hand[pear.title] = count
}

// `on_hand` is the test's own count of each wood.
fn act(grower: TestClient, ann: TestClient, edit on_hand: Map<Text, Int>, action: Action) {
  mine = ann.send(Server.orders.mine())
  match action {
    :order(is_williams, is_clay) => {
      variety = if is_williams { "Williams" } else { "Comice" }
      soil: Soil = if is_clay { :clay } else { :loam }
      if can_order(ann, variety, soil) { _ = order_tree(ann, variety, soil) }
    }
    :cancel(which) => ann.send(canceling(mine[which % mine.size]))
    :mark(which, step) => {
      order = mine[which % mine.size]
      mark_off(grower, order.number, step)
      change = match step {
        :graft => -1
        :undo_graft => 1
        else => 0
      }

      for name in names_in(order) { on_hand.get_or_insert(name, 0) += change }
    }
    :drop_bridge(which) =>
      grower.send(Server.bench.drop_bridge(Seen.of(mine[which % mine.size].version)))
    :recount(pear, count) => set_count(grower, edit on_hand, pear, count)
    :toggle(upper, lower) => match approval(grower, upper.title, lower.title) {
      some(pair) => grower.send(Server.pairs.withdraw(Seen.of(pair)))
      none => grower.send(
        Server.pairs.approve(stocked(grower, upper.title).id, stocked(grower, lower.title).id)
      )
    }
  }
}

fn check_books(grower: TestClient, ann: TestClient, on_hand: Map<Text, Int>) {
  mine = ann.send(Server.orders.mine())
  waiting = mine.filter(order => order.stage is :waiting).map(order => names_in(order))
  for line in grower.send(Server.stock.list()) {
    count = on_hand.get(line.wood.name) else continue
    expect line.wood.on_hand == count and line.reserved <= count
    expect line.reserved == waiting.count(names => names.has(line.wood.name))
  }

  for names in waiting {
    for i in 1..names.size { expect approval(grower, names[i - 1], names[i]) is not none }
  }

  for order in mine.filter(it => it.stage is :on_hold) {
    expect not can_order(ann, order.tree.variety, order.tree.soil)
  }
}

// From the top of the tree down.
fn names_in(order: orders.Summary) -> List<Text> {
  [some(order.tree.variety), order.tree.bridge, order.tree.root].filter_map(name => name)
}

fn can_order(gardener: TestClient, variety: Str, soil: Soil) -> Bool {
  gardener.send(Server.shop.offers(:bush, soil))
    .any(it => it.name == variety and it.answer is :yes(_))
}

fn approval(grower: TestClient, upper: Str, lower: Str) -> pairs.ApprovedPair? {
  (upper_id, lower_id) = (stocked(grower, upper).id, stocked(grower, lower).id)
  copy try grower.send(Server.pairs.list())
    .first_where(it => it.upper == upper_id and it.lower == lower_id)
}
