import calls { Seen }
import test_tabs
import server/scenarios { checkpoint, kill, start, wait }
import ../share/stages { Step }
import ./account { joined }
import ./helpers {
  canceling, mail_to, mark_all, mark_off, newest_order, news_for, order_lot, order_tree,
  put_in_basket, recount, resave, stage_counts,
}
import ./lots
import ./main { play }
import ./sample { open_nursery }
import ./orders
import ./wood { Wood }

with scenarios, test_tabs

// The lines that an email about one tree should have.
fn tree_email(number: Int, news: Text) -> List<Text> {
  [news, "", "https://app.example/trees/{number}"]
}

test "a gardener is emailed once when their tree is ready, even across a restart" {
  play(() => {
    grower = open_nursery()
    number = order_tree(joined("ann"), "Stella", :loam)
    since = checkpoint()
    for step in [Step.graft, :take_well, :undo_ready, :take_well] { mark_off(grower, number, step) }
    kill()
    start([])
    wait(5m)
    expect mail_to("ann@example.com", since)
      == [tree_email(1, "Your Stella tree is ready to collect.")]
  })
}

test "nobody is emailed about a slip that's undone, or about what they did themselves" {
  play(() => {
    (grower, ann) = (open_nursery(), joined("ann"))
    since = checkpoint()
    number = order_tree(ann, "Stella", :loam)
    mark_off(grower, number, :graft)
    mark_off(grower, number, :take_well)
    wait(1m)
    mark_off(grower, number, :undo_ready)
    ann.send(Server.orders.write(order_tree(ann, "Stella", :loam), "Thanks"))
    recount(grower, "Gisela 5", 0)
    recount(grower, "Gisela 5", 4)
    ann.send(canceling(newest_order(ann)))
    expect news_for("ann@example.com", since).is_empty()
  })
}

test "a gardener hears of a hold, a message and a cancellation" {
  play(() => {
    (grower, ann) = (open_nursery(), joined("ann"))
    number = order_tree(ann, "Stella", :loam)
    var since = checkpoint()
    recount(grower, "Gisela 5", 0)
    expect news_for("ann@example.com", since)
      == ["Your Stella tree is on hold until we have more wood."]
    since = checkpoint()
    grower.send(Server.orders.write(number, "Would a taller one do?"))
    expect news_for("ann@example.com", since)
      == ["Your Stella tree has a message from the nursery."]
    since = checkpoint()
    grower.send(canceling(newest_order(ann)))
    expect news_for("ann@example.com", since)
      == ["Your Stella tree has been canceled by the nursery."]
  })
}

test "a gardener still hears that their tree is ready if it was marked collected by mistake" {
  play(() => {
    grower = open_nursery()
    number = order_tree(joined("ann"), "Stella", :loam)
    since = checkpoint()
    for step in [Step.graft, :take_well, :collect] { mark_off(grower, number, step) }
    expect news_for("ann@example.com", since).is_empty()
    mark_off(grower, number, :undo_collect)
    expect news_for("ann@example.com", since) == ["Your Stella tree is ready to collect."]
  })
}

// ## Lots

fn lot_email(lot: Int, news: Str, listed: List<Text>) -> List<Text> {
  opening: List<Text> = ["These trees of yours {news}.", ""]
  opening + listed + ["", "https://app.example/lots/{lot}"]
}

test "trees that are marked together share one email, which leaves out a mark that's taken back" {
  play(() => {
    (grower, ann) = (open_nursery(), joined("ann"))
    _ = order_lot(ann, 4, "Victoria")
    since = checkpoint()
    ann.send(canceling(newest_order(ann)))
    for step in [Step.graft, :take_well] { mark_all(grower, [1, 2, 3], step) }
    mark_off(grower, 3, :undo_ready)
    wait(110s)
    expect mail_to("ann@example.com", since).is_empty()
    kill()
    start([])
    wait(5m)
    expect mail_to("ann@example.com", since)
      == [lot_email(1, "are ready to collect", ["Order 1: Victoria", "Order 2: Victoria"])]
    expect stage_counts(ann.open_tab("/lots/1"))
      == ["Grafted: 1", "Ready to collect: 2", "Canceled: 1"]
  })
}

test "a lot's email isn't sent if it's true of none, or if the gardener did it themselves" {
  play(() => {
    (grower, ann) = (open_nursery(), joined("ann"))
    _ = order_lot(ann, 4, "Victoria")
    since = checkpoint()
    for step in [Step.graft, :take_well, :undo_ready] { mark_all(grower, [1, 2], step) }
    for on_hand in [0, 7] { recount(grower, "Pixy", on_hand) }
    ann.send(Server.lots.cancel(Seen.of(ann.send(Server.lots.one(1)).batch)))
    expect news_for("ann@example.com", since).is_empty()
  })
}

test "an order whose mark is made again is told of once, after its own two minutes" {
  play(() => {
    (grower, ann) = (open_nursery(), joined("ann"))
    _ = order_lot(ann, 3, "Victoria")
    since = checkpoint()
    for step in [Step.graft, :take_well] { mark_all(grower, [1, 2, 3], step) }
    wait(each(0s, 90s))
    for step in [Step.undo_ready, :take_well] { mark_off(grower, 1, step) }
    wait(5m)
    expect mail_to("ann@example.com", since).sorted() == [
      lot_email(1, "are ready to collect", ["Order 2: Victoria", "Order 3: Victoria"]),
      tree_email(1, "Your Victoria tree is ready to collect."),
    ]
  })
}

test "one change sends an email for each lot and each kind of news, and one for a single tree" {
  play(() => {
    (grower, ann) = (open_nursery(), joined("ann"))
    put_in_basket(ann, 1, "Bramley")
    _ = order_lot(ann, 2, "Victoria")
    _ = order_lot(ann, 2, "Victoria")
    _ = order_tree(ann, "Victoria", :loam)
    var since = checkpoint()
    resave(grower, "Victoria", wood => Wood { ..wood, name: "Czar", on_hand: 2 })
    wait(5m)
    renamed = "a message from the nursery about a change to"
    expect mail_to("ann@example.com", since).sorted() == [
      lot_email(4, "are on hold until we have more wood", ["Order 4: Czar", "Order 5: Czar"]),
      lot_email(1, "have {renamed} their variety", ["Order 2: Czar", "Order 3: Czar"]),
      lot_email(4, "have {renamed} their variety", ["Order 4: Czar", "Order 5: Czar"]),
      tree_email(6, "Your Czar tree has {renamed} its variety."),
      tree_email(6, "Your Czar tree is on hold until we have more wood."),
    ]

    since = checkpoint()
    grower.send(Server.lots.cancel(Seen.of(ann.send(Server.lots.one(1)).batch)))
    wait(5m)
    listed: List<Text> = ["Order 1: Bramley", "Order 2: Czar", "Order 3: Czar"]
    expect mail_to("ann@example.com", since)
      == [lot_email(1, "have been canceled by the nursery", listed)]
  })
}
