import calls { Edit }
import tasks
import test_tabs { css }
import server/scenarios { becomes_true, kill, start, wait }
import ./account { joined }
import ./helpers { canceling, counts, newest_order, order_tree, ordering, recount, resave, stocked }
import ./main { play }
import ./sample { open_nursery }
import ./planner { Plan }
import ./stock
import ./wood { Wood }

with scenarios, test_tabs

test "a gardener sees the bridge that their tree needs, and ordering reserves all three pieces" {
  play(() => {
    grower = open_nursery()
    tab = joined("ann").open_tab("/?soil=clay")
    tab.click("Choose Williams")
    expect tab.texts(css("figure dd")) == ["Williams", "Beurré Hardy", "Quince A"]
    expect tab.count(css("figure .binding")) == 2
    expect tab.is_visible(
      "Quince A makes a bush tree, 2.5 to 3.5 m tall, and is happy in clay soil."
    )
    tab.click("Order this tree")
    expect tab.address() == "/trees/1"
    expect tab.attribute(css("figure svg"), "aria-label")
      == "Williams on Quince A, bridged with Beurré Hardy"

    stock = grower.open_tab("/stock")
    expect counts(grower, "Williams") == (6, 1) and counts(grower, "Beurré Hardy") == (15, 1)
    expect counts(grower, "Quince A") == (10, 1) and counts(grower, "Comice") == (11, 0)
    stock.type("Search roots", "quince a")
    expect stock.texts(css("section[aria-label=Roots] td"))[4..7] == ["10", "1", "9"]
  })
}

test "a direct graft is drawn with one joint, and each gardener's list has only their own trees" {
  play(() => {
    _ = open_nursery()
    (ann, bo) = (joined("ann"), joined("bo"))
    tab = ann.open_tab("/trees")
    expect tab.is_visible("You haven't ordered a tree yet.")
    _ = order_tree(ann, "Bramley", :wet, height: :standard)
    _ = order_tree(bo, "Stella", :loam)
    tab.click("Order a tree")
    tab.click("Choose Williams")
    expect tab.texts(css("figure dd")) == ["Williams", "Pyrodwarf"]
    expect tab.count(css("figure .binding")) == 1
    tab.click("Order this tree")
    tab.visit("/trees")
    expect tab.texts(css("main li strong")) == ["Williams on Pyrodwarf", "Bramley on M25"]
    expect tab.texts(css("main li small")) == [
      "Order 3 · Bush, for loam soil · Mar 1, 2027",
      "Order 1 · Standard, for wet soil · Mar 1, 2027",
    ]
  })
}

// The tree is 236 units tall, and a person of 1.7 m is 100 units at a scale of 1.
test "the drawing's person is to scale with the height that was chosen" {
  play(() => {
    _ = open_nursery()
    (height, scale) = each(("dwarf", "1.74"), ("standard", "0.62"))
    tab = joined("ann").open_tab("/?height={height}")
    tab.click("Choose Comice")
    expect tab.attribute(css(".person"), "transform") == "translate(32 253) scale({scale})"
  })
}

test "five gardeners race for the last root, and the four who lose reserve nothing" {
  play(() => {
    simulate(only: [], () => {
      grower = open_nursery()
      gardeners = ["ann", "bo", "cy", "di", "ed"].map(name => joined(name))
      call = ordering(gardeners[0], "Williams", :chalk)
      replies = tasks.map_index(gardeners.size, i => gardeners[i].post_call(call))
      expect replies.count(reply => reply.status() == 200) == 1
      expect replies.count(reply => reply.contains("can no longer be made")) == 4
      expect counts(grower, "Pyrodwarf") == (1, 1) and counts(grower, "Williams") == (6, 1)
    })
  })
}

test "a gardener whose direct root is taken isn't given a bridge that they haven't seen" {
  play(() => {
    _ = open_nursery()
    (ann, bo) = (joined("ann"), joined("bo"))
    tab = bo.open_tab("/")
    tab.click("Choose Williams")
    tab.set_network(:late_request(2s))
    tab.click("Order this tree")
    _ = order_tree(ann, "Williams", :loam)
    expect becomes_true(20s, () => tab.has_text(css("dialog"), "Our stock has just changed"))
    expect bo.send(Server.orders.mine()).is_empty()

    tab.set_network(:ok)
    expect becomes_true(20s, () => tab.count(css("figure .binding")) == 2)

    // The drawing changed while it was open, so the page stops one press to point that out.
    tab.click("Order this tree")
    expect tab.has_text(css("dialog"), "has changed since")
    tab.click("Order this tree")
    expect newest_order(bo).tree.bridge == "Beurré Hardy"
  })
}

test "an order is refused if its wood is renamed just before, and the new name is then shown" {
  play(() => {
    (grower, bo) = (open_nursery(), joined("bo"))
    tab = bo.open_tab("/?soil=clay")
    tab.click("Choose Williams")
    tab.set_network(:late_request(2s))
    tab.click("Order this tree")
    resave(grower, each("Williams", "Beurré Hardy", "Quince A"), wood => Wood {
      ..wood,
      name: "Morello",
    })

    expect becomes_true(20s, () => tab.has_text(css("dialog"), "another name or fruit"))
    expect bo.send(Server.orders.mine()).is_empty() and counts(grower, "Morello").1 == 0

    tab.set_network(:ok)
    expect becomes_true(20s, () => tab.texts(css("figure dd")).has("Morello"))
  })
}

test "a new fruit stops an order too, but a new description doesn't" {
  play(() => {
    (grower, bo) = (open_nursery(), joined("bo"))
    call = ordering(bo, "Bramley", :loam)
    resave(grower, "Bramley", wood => Wood { ..wood, about: "Sharp." })
    expect bo.send(call) == 1
    resave(grower, "Bramley", wood => Wood { ..wood, fruit: :cherry })
    expect bo.send(call) fails e and e.message.contains("another name or fruit")
  })
}

test "an open offer says so when someone else takes its last piece" {
  play(() => {
    _ = open_nursery()
    tab = joined("bo").open_tab("/?soil=chalk")
    tab.click("Choose Williams")
    _ = order_tree(joined("ann"), "Conference", :sand)
    expect becomes_true(15s, () => tab.is_visible("This tree can no longer be made."))
    expect not tab.is_visible("Order this tree")
  })
}

test "a plan that a caller makes up is refused" {
  play(() => {
    (grower, mal) = (open_nursery(), joined("mal"))
    request = Request { variety: stocked(grower, "Williams").id, height: :bush, soil: :loam }
    (quince, comice) = (stocked(grower, "Quince A").id, stocked(grower, "Comice").id)
    plans = [
      Plan { root: quince },                           // The two don't join.
      Plan { root: stocked(grower, "Wild pear").id },  // It's too tall.
      Plan { root: quince, bridge: comice },           // Pyrodwarf needs no bridge.
      Plan { root: comice },
      Plan { root: "unknown" },
    ]

    tree = Tree { fruit: :pear, variety: "Williams", root: "Quince A", height: :bush, soil: :loam }
    for plan in plans {
      expect mal.send(Server.orders.place(request, Seen.of(Choice { plan, tree }))) fails e
        and e.kind is :invalid
        and e.message.starts_with("Our stock has just changed")
    }

    hardy = Request { ..request, variety: stocked(grower, "Beurré Hardy").id }
    choice = Choice { plan: Plan { root: quince }, tree }
    expect mal.send(Server.orders.place(hardy, Seen.of(choice))) fails e
      and e.message == "The nursery no longer offers that variety."
  })
}

test "a tree is ordered once, whatever the network does" {
  play(() => {
    (grower, ann) = (open_nursery(), joined("ann"))
    tab = ann.open_tab("/")
    tab.click("Choose Bramley")
    tab.set_network(each(:lost_request(1), :lost_reply(1), :repeat(5s)))
    tab.click("Order this tree")
    wait(45s)
    expect ann.send(Server.orders.mine()).size == 1 and counts(grower, "M26") == (18, 1)
  })
}

test "an order has all of its pieces once, even if the server crashes or its disk fails" {
  play(() => {
    (grower, ann) = (open_nursery(), joined("ann"))
    call = ordering(ann, "Williams", :clay)
    same_call = ann.with_header("idempotency-key", "first-order")
    _ = simulate(() => same_call.post_call(call))
    expect same_call.send(call) == 1
    kill()
    start([])
    for name in ["Williams", "Beurré Hardy", "Quince A"] { expect counts(grower, name).1 == 1 }
  })
}

test "a wood that an order names can't be removed" {
  play(() => {
    grower = open_nursery()
    _ = order_tree(joined("ann"), "Williams", :clay)
    name = each("Williams", "Beurré Hardy", "Quince A")
    expect grower.send(Server.stock.remove(Seen.of(stocked(grower, name)))) fails e
      and e.message == "{name} is part of an order, so it stays listed. Set its count to 0 instead."
  })
}

test "a gardener can order an orchard in a day, but can't go on filling the server" {
  set_time_limit(2m)
  play(() => {
    (grower, ann, bo) = (open_nursery(), joined("ann"), joined("bo"))
    for name in ["Bramley", "M26"] { recount(grower, name, 1_000) }
    call = ordering(ann, "Bramley", :loam)
    for _ in 0..400 { _ = ann.send(call) }
    for number in 1..=100 { ann.send(Server.orders.write(number, "For the top field.")) }

    // Canceling still works, but neither that nor a restart earns more.
    ann.send(canceling(newest_order(ann)))
    kill()
    start([])
    refusal = "You've sent 500 orders and messages today. Please go on tomorrow."
    expect ann.send(call) fails e and e.message == refusal
    expect ann.send(Server.orders.write(1, "One more")) fails e and e.message == refusal
    expect bo.send(call) == 401

    wait(24h)
    expect ann.send(call) == 402
  })
}

// ## Canceling

test "a gardener cancels their order, which frees all of its pieces" {
  play(() => {
    (grower, ann) = (open_nursery(), joined("ann"))
    tab = ann.open_tab("/trees/{order_tree(ann, "Williams", :clay)}")
    expect tab.texts(css("[aria-current=step]")) == ["Wood reserved"]
    tab.click("Cancel this order")
    tab.click("Yes, cancel it")
    expect tab.is_visible("This order was canceled.") and not tab.is_visible("Cancel this order")
    expect counts(grower, "Williams") == (6, 0) and counts(grower, "Beurré Hardy") == (15, 0)
    expect counts(grower, "Quince A") == (10, 0)
    expect ann.send(canceling(newest_order(ann))) fails e
      and e.message == "This order is already canceled."
  })
}

test "the wood that a gardener frees goes to an order that's on hold" {
  play(() => {
    (grower, ann, bo) = (open_nursery(), joined("ann"), joined("bo"))
    (_, number) = (order_tree(ann, "Stella", :loam), order_tree(bo, "Stella", :loam))
    recount(grower, "Gisela 5", 1)
    tab = bo.open_tab("/trees/{number}")
    expect tab.texts(css("figure dd")) == ["Stella", "None reserved"]
    ann.send(canceling(newest_order(ann)))
    expect becomes_true(15s, () => tab.texts(css("figure dd")) == ["Stella", "Gisela 5"])
  })
}

test "a gardener can't open or cancel someone else's order, or tell that it exists" {
  play(() => {
    (grower, ann, mal) = (open_nursery(), joined("ann"), joined("mal"))
    number = order_tree(ann, "Stella", :loam)
    expect mal.open_tab("/trees/{each(number, 99)}")
      .is_visible("You have no order with that number.")
    expect mal.send(canceling(newest_order(ann))) fails e and e.kind is :not_found
    expect grower.send(Server.orders.one(number)).summary.gardener == "ann"
  })
}
