import test_tabs { BrowserTab, css }
import server/scenarios
import ./account { joined }
import ./helpers { canceling, mark_off, newest_order, order_tree, recount }
import ./main { play }
import ./sample { open_nursery }
import ./orders
import ./bench

with scenarios, test_tabs

fn headlines(tab: BrowserTab) -> List<Text> { tab.texts(css(".diary strong")) }

test "a gardener's note reaches the bench, and the grower's answer and reason reach them" {
  play(() => {
    (grower, ann) = (open_nursery(), joined("ann"))
    tab = ann.open_tab("/")
    tab.click("Choose Stella")
    tab.type("A note for the grower (optional)", "It's for a north wall.")
    tab.click("Order this tree")

    bench = grower.open_tab("/bench")
    bench.click("Open order 1")
    bench.click("Send")
    expect bench.is_visible("Write a message first.")
    bench.type("Add a message", "Stella needs sun.")
    bench.click("Send")
    bench.click("Bench")
    expect bench.texts(css("td q")) == ["It's for a north wall."]

    bench.click("Open order 1")
    bench.click("Cancel this order")
    bench.type("Reason (optional)", "Try a Morello.")
    bench.click("Yes, cancel it")
    tab.reload()
    expect headlines(tab) == ["Ordered, and the wood reserved", "Message", "Canceled"]
    expect tab.texts(css(".diary p"))
      == ["It's for a north wall.", "Stella needs sun.", "Try a Morello."]
    expect tab.texts(css(".diary small")).map(line => Text(line.cut_text(" · ").1 else ""))
      == ["ann", "Head grower", "Head grower"]
  })
}

test "the diary follows a tree through a shortage, and doesn't say whose wood it got" {
  play(() => {
    (grower, ann, bo) = (open_nursery(), joined("ann"), joined("bo"))
    (_, number) = (order_tree(ann, "Williams", :clay), order_tree(bo, "Williams", :clay))
    recount(grower, "Beurré Hardy", 1)
    recount(grower, "Quince A", 1)
    ann.send(canceling(newest_order(ann)))
    mark_off(grower, number, :graft)
    mark_off(grower, number, :fail_to_take)

    expect headlines(bo.open_tab("/trees/{number}")) == [
      "Ordered, and the wood reserved",
      "Other wood reserved",
      "Put on hold, for want of wood",
      "Other wood reserved",
      "Grafted",
      "The graft didn't take",
    ]
    expect bo.send(Server.orders.one(number)).diary.filter_map(line => line.author?.name)
      == ["bo", "Head grower", "Head grower"]
  })
}

test "a gardener can't write on someone else's order" {
  play(() => {
    _ = open_nursery()
    number = order_tree(joined("ann"), "Stella", :loam)
    expect joined("mal").send(Server.orders.write(number, "Hello")) fails e and e.kind is :not_found
  })
}

test "a gardener who floods an order with messages is stopped, and a grower can still cancel it" {
  set_time_limit(2m)
  play(() => {
    (grower, mal) = (open_nursery(), joined("mal"))
    number = order_tree(mal, "Stella", :loam)
    for line in 2..=200 { mal.send(Server.orders.write(number, "Line {line}")) }
    expect mal.send(Server.orders.write(number, "Line 201")) fails e
      and e.message == "This order's diary is full, so please contact the nursery another way."

    grower.send(Server.orders.write(number, "That's enough."))
    expect grower.send(Server.bench.jobs())[0].note == "Line 200"
    grower.send(canceling(newest_order(mal)))
    expect grower.send(Server.orders.one(number)).diary.size == 202
  })
}
