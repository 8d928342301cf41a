// Grafts that fail with their roots alive.
import tasks
import test_tabs { css }
import server/scenarios { TestClient, checkpoint, wait }
import ../share/garden { Soil }
import ./account { joined }
import ./helpers { counts, mark_off, news_for, order_lot, order_tree, recount, resave, saving_root }
import ./main { play }
import ./orders
import ./people { invited }
import ./sample { open_nursery }
import ./wood { Root, Wood }

with scenarios, test_tabs

fn graft_new(grower: TestClient, gardener: TestClient, variety: Str, soil: Soil = :loam) {
  mark_off(grower, order_tree(gardener, variety, soil), :graft)
}

fn save(grower: TestClient, number: Int) { grower.send(saving_root(grower, number)) }

// An order's stage, and then its root and any bridge.
fn standing(grower: TestClient, number: Int) -> Text {
  order = grower.send(Server.orders.one(number)).summary
  [some(Text(order.stage.name)), order.tree.root, order.tree.bridge].filter_map(it => it).join(", ")
}

test "an order is grafted again on its saved root, and its gardener isn't emailed" {
  play(() => {
    (grower, ann) = (open_nursery(), joined("ann"))
    recount(grower, "Pixy", 1)
    graft_new(grower, ann, "Victoria")
    expect counts(grower, "Pixy") == (0, 0) and counts(grower, "Victoria") == (11, 0)
    since = checkpoint()
    save(grower, 1)
    expect standing(grower, 1) == "waiting, Pixy"
    expect counts(grower, "Pixy") == (1, 1) and counts(grower, "Victoria") == (11, 1)
    expect ann.open_tab("/trees/1").texts(css(".diary strong"))[1..]
      == ["Grafted", "The graft didn't take, but the root was saved", "Other wood reserved"]
    expect news_for("ann@example.com", since).is_empty()
    mark_off(grower, 1, :graft)
    expect counts(grower, "Pixy") == (0, 0) and counts(grower, "Victoria") == (10, 0)
  })
}

test "a saved root isn't given to an older order on hold" {
  play(() => {
    grower = open_nursery()
    recount(grower, "Pixy", 2)
    for name in ["ann", "bo"] { graft_new(grower, joined(name), "Victoria") }
    mark_off(grower, 1, :fail_to_take)
    expect standing(grower, 1) == "on_hold"
    save(grower, 2)
    expect standing(grower, 1) == "on_hold" and standing(grower, 2) == "waiting, Pixy"
  })
}

test "a saved root isn't passed over for one with more to spare" {
  play(() => {
    grower = open_nursery()
    recount(grower, "Quince A", 0)
    graft_new(grower, joined("ann"), "Conference")
    recount(grower, "Quince A", 10)
    save(grower, 1)
    expect standing(grower, 1) == "waiting, Pyrodwarf" and counts(grower, "Quince A") == (10, 0)
  })
}

test "the bridge is lost, and another is found for the saved root" {
  play(() => {
    grower = open_nursery()
    graft_new(grower, joined("ann"), "Williams", soil: :clay)
    expect standing(grower, 1) == "grafted, Quince A, Beurré Hardy"
    recount(grower, "Beurré Hardy", 0)
    save(grower, 1)
    expect standing(grower, 1) == "waiting, Quince A, Comice"
    expect ["Quince A", "Comice", "Williams", "Beurré Hardy"].map(name => counts(grower, name))
      == [(10, 1), (11, 1), (5, 1), (0, 0)]
  })
}

test "if no tree can be made, the order goes on hold, and its root is free like any other" {
  play(() => {
    (grower, ann) = (open_nursery(), joined("ann"))
    recount(grower, "Victoria", 1)
    _ = order_tree(joined("bo"), "Cambridge Gage", :loam)
    graft_new(grower, ann, "Victoria")
    recount(grower, "Pixy", 0)
    expect standing(grower, 1) == "on_hold"
    since = checkpoint()
    save(grower, 2)
    expect standing(grower, 1) == "waiting, Pixy" and standing(grower, 2) == "on_hold"
    expect counts(grower, "Pixy") == (1, 1) and counts(grower, "Victoria") == (0, 0)
    expect news_for("ann@example.com", since)
      == ["Your Victoria tree is on hold until we have more wood."]
  })
}

test "only a grower saves a root, only once, and only while the graft is healing" {
  play(() => {
    simulate(only: [], () => {
      (growers, ann) = ([open_nursery(), invited("gus", :grower).0], joined("ann"))
      graft_new(growers[0], ann, "Bramley")
      call = saving_root(ann, 1)
      expect ann.send(call) fails e and e.kind is :forbidden
      expect counts(growers[0], "M26") == (17, 0)
      replies = tasks.map_index(2, i => growers[i].post_call(call))
      expect replies.count(reply => reply.contains("Nothing was marked.")) == 1
      expect counts(growers[0], "M26") == (18, 1)

      expect save(growers[0], 1) fails e
        and e.message == "Order 1 is at “Wood reserved”, so it has no graft to fail."
      expect mark_off(growers[0], 1, :undo_graft) fails e and e.kind is :invalid
      mark_off(growers[0], 1, :graft)

      // It's grafted again, but that isn't the graft that they saw.
      expect growers[0].send(call) fails e and e.message.contains("Nothing was marked.")
      mark_off(growers[0], 1, :take_well)
      expect save(growers[0], 1) fails e and e.message.contains("has no graft to fail")
      expect counts(growers[0], "M26") == (17, 0)
    })
  })
}

test "a root isn't saved if its count can't go higher" {
  play(() => {
    grower = open_nursery()
    graft_new(grower, joined("ann"), "Bramley")
    recount(grower, "M26", 1_000_000)
    expect save(grower, 1) fails e and e.message == "The count of M26 can't go any higher."
    expect standing(grower, 1) == "grafted, M26"
    recount(grower, "M26", 999_999)
    save(grower, 1)
    expect counts(grower, "M26") == (1_000_000, 1)
  })
}

test "a direct graft on another root beats a bridge to the saved one, which the next order gets" {
  play(() => {
    (grower, ann) = (open_nursery(), joined("ann"))
    recount(grower, "Pyrodwarf", 0)
    _ = order_tree(ann, "Comice", :loam)
    graft_new(grower, ann, "Williams")
    recount(grower, "Quince A", 0)
    recount(grower, "Pyrodwarf", 1)
    expect standing(grower, 1) == "on_hold"
    save(grower, 2)
    expect standing(grower, 1) == "waiting, Quince A"
      and standing(grower, 2) == "waiting, Pyrodwarf"
  })
}

test "an order whose saved root no longer suits it gets another, and the last piece of its variety" {
  play(() => {
    (grower, ann) = (open_nursery(), joined("ann"))
    recount(grower, "Conference", 3)
    for soil in [Soil.clay, :loam] { graft_new(grower, ann, "Conference", soil: soil) }
    resave(grower, "Quince A", wood => Wood {
      ..wood,
      on_hand: 0,
      kind: :root(Root { height: :bush, soils: [:clay] }),
    })

    mark_off(grower, 1, :fail_to_take)
    save(grower, 2)
    expect standing(grower, 1) == "on_hold" and standing(grower, 2) == "waiting, Pyrodwarf"
    expect counts(grower, "Quince A") == (1, 0) and counts(grower, "Conference") == (1, 1)
  })
}

test "saving a root takes nothing from a newer order, even of the same lot" {
  play(() => {
    (grower, ann) = (open_nursery(), joined("ann"))
    recount(grower, "Victoria", 2)
    mark_off(grower, order_lot(ann, 2, "Victoria"), :graft)
    since = checkpoint()
    save(grower, 1)
    expect standing(grower, 1) == "on_hold" and standing(grower, 2) == "waiting, Pixy"
    expect counts(grower, "Pixy") == (7, 1) and counts(grower, "Victoria") == (1, 1)
    expect news_for("ann@example.com", since)
      == ["Your Victoria tree is on hold until we have more wood."]
  })
}

// ## On the page

const screens: [Str] = ["/bench?tab=healing", "/trees/1"]

test "a grower says whether the root is alive, and it's lost unless they do" {
  play(() => {
    grower = open_nursery()
    graft_new(grower, joined("ann"), "Bramley")
    tab = grower.open_tab(screens[each(0, 1)])
    tab.click("It failed: order 1")
    tab.click("The root is alive")
    expect tab.is_visible(
      "The M26 root goes back into stock, and this order has first claim on it."
    )
    tab.click("Cancel")
    expect standing(grower, 1) == "grafted, M26"

    tab.click("It failed: order 1")
    expect tab.is_visible("The M26 root is written off.")
    is_alive = each(true, false)
    if is_alive { tab.click("The root is alive") }
    tab.set_network(each(:ok, :lost_reply(1)))
    tab.click("Yes, it failed")
    wait(20s)
    expect counts(grower, "M26") == (if is_alive { 18 } else { 17 }, 1)
    expect tab.count(css("dialog")) == 0 and not tab.is_visible("Undo")
    expect not tab.is_visible("Not grafted yet: order 1")
  })
}

test "two growers both say that the root is alive, and the second is told that they're too late" {
  play(() => {
    growers = [open_nursery(), invited("gus", :grower).0]
    graft_new(growers[0], joined("ann"), "Bramley")
    screen = screens[each(0, 1)]
    (first, second) = (growers[0].open_tab(screen), growers[1].open_tab(screen))
    for label in ["It failed: order 1", "The root is alive"] {
      first.click(label)
      second.click(label)
    }

    first.click("Yes, it failed")
    is_regrafted = each(false, true)
    if is_regrafted { mark_off(growers[0], 1, :graft) }
    wait(each(0s, 20s))
    for _ in 0..2 {
      second.click("Yes, it failed")
      expect second.has_text(css("dialog"), "changed")
    }

    expect counts(growers[0], "M26") == if is_regrafted { (17, 0) } else { (18, 1) }
  })
}

test "a grower is stopped once if the graft on their screen has been made again" {
  play(() => {
    grower = open_nursery()
    graft_new(grower, joined("ann"), "Bramley")
    tab = grower.open_tab("/trees/1")
    save(grower, 1)
    mark_off(grower, 1, :graft)
    wait(20s)
    for label in ["It failed: order 1", "The root is alive", "Yes, it failed"] { tab.click(label) }
    expect tab.has_text(css("dialog"), "changed") and counts(grower, "M26") == (17, 0)
    tab.click("Yes, it failed")
    expect counts(grower, "M26") == (18, 1)
  })
}
