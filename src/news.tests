import calls { Seen }
import test_tabs
import server/scenarios { Checkpoint, TestClient, checkpoint, kill, last_as_reply, start, wait }
import ../share/stages { Step }
import ./account { joined }
import ./helpers {
  canceling, mark_all, mark_off, newest_order, order_lot, order_tree, put_in_basket, recount,
  resave, stage_counts,
}
import ./lots
import ./main { play }
import ./sample { open_nursery }
import ./orders
import ./wood { Wood }

with scenarios, test_tabs

// Waits for any mail to Ann, and returns the lines of the only one, if there is one.
pub fn mail_to_ann(since: Checkpoint) -> List<Text> {
  wait(5m)
  sent = since.outgoing_calls("MAIL ann@example.com")
  expect sent.size <= 1
  if sent.is_empty() { [] } else { last_as_reply(sent).body.lines().map(line => Text(line)) }
}

test "a gardener is emailed once when their tree is ready, even across a restart" {
  play(() => {
    grower = open_nursery()
    number = order_tree(joined("ann"), "Stella", :loam)
    since = checkpoint()
    for step in [Step.graft, :take_well, :undo_ready, :take_well] { mark_off(grower, number, step) }
    kill()
    start([])
    expect mail_to_ann(since)
      == ["Your Stella tree is ready to collect.", "", "https://app.example/trees/1"]
  })
}

test "nobody is emailed about a slip that's undone, or about what they did themselves" {
  play(() => {
    (grower, ann) = (open_nursery(), joined("ann"))
    since = checkpoint()
    number = order_tree(ann, "Stella", :loam)
    mark_off(grower, number, :graft)
    mark_off(grower, number, :take_well)
    wait(1m)
    mark_off(grower, number, :undo_ready)
    ann.send(Server.orders.write(order_tree(ann, "Stella", :loam), "Thanks"))
    recount(grower, "Gisela 5", 0)
    recount(grower, "Gisela 5", 4)
    ann.send(canceling(newest_order(ann)))
    expect mail_to_ann(since).is_empty()
  })
}

test "a gardener hears of a hold, a message and a cancellation" {
  play(() => {
    (grower, ann) = (open_nursery(), joined("ann"))
    number = order_tree(ann, "Stella", :loam)
    var since = checkpoint()
    recount(grower, "Gisela 5", 0)
    expect mail_to_ann(since)[0] == "Your Stella tree is on hold until we have more wood."
    since = checkpoint()
    grower.send(Server.orders.write(number, "Would a taller one do?"))
    expect mail_to_ann(since)[0] == "Your Stella tree has a message from the nursery."
    since = checkpoint()
    grower.send(canceling(newest_order(ann)))
    expect mail_to_ann(since)[0] == "Your Stella tree has been canceled by the nursery."
  })
}

test "a gardener still hears that their tree is ready if it was marked collected by mistake" {
  play(() => {
    grower = open_nursery()
    number = order_tree(joined("ann"), "Stella", :loam)
    since = checkpoint()
    for step in [Step.graft, :take_well, :collect] { mark_off(grower, number, step) }
    expect mail_to_ann(since).is_empty()
    mark_off(grower, number, :undo_collect)
    expect mail_to_ann(since).first() == "Your Stella tree is ready to collect."
  })
}

// ## Lots

// The lines of each email that Ann has been sent, without their blank ones.
fn sent_to_ann(since: Checkpoint) -> List<Text> {
  sent = since.outgoing_calls("MAIL ann@example.com")
  List
    .filled_by(sent.size, i => {
      last_as_reply(sent[..i + 1]).body.lines().filter(line => not line.is_empty()).join(" | ")
    })
    .sorted()
}

test "trees that are marked together share one email, which leaves out a mark that's taken back" {
  play(() => {
    (grower, ann) = (open_nursery(), joined("ann"))
    _ = order_lot(ann, 4, "Victoria")
    since = checkpoint()
    ann.send(canceling(newest_order(ann)))
    for step in [Step.graft, :take_well] { mark_all(grower, [1, 2, 3], step) }
    mark_off(grower, 3, :undo_ready)
    wait(110s)
    expect sent_to_ann(since).is_empty()
    kill()
    start([])
    expect mail_to_ann(since) == [
      "These trees of yours are ready to collect.",
      "",
      "Order 1: Victoria",
      "Order 2: Victoria",
      "",
      "https://app.example/lots/1",
    ]
    expect stage_counts(ann.open_tab("/lots/1"))
      == ["Grafted: 1", "Ready to collect: 2", "Canceled: 1"]
  })
}

test "a lot's email isn't sent if it's true of none, or if the gardener did it themselves" {
  play(() => {
    (grower, ann) = (open_nursery(), joined("ann"))
    _ = order_lot(ann, 4, "Victoria")
    since = checkpoint()
    for step in [Step.graft, :take_well, :undo_ready] { mark_all(grower, [1, 2], step) }
    for on_hand in [0, 7] { recount(grower, "Pixy", on_hand) }
    ann.send(Server.lots.cancel(Seen.of(ann.send(Server.lots.one(1)).batch)))
    expect mail_to_ann(since).is_empty()
  })
}

test "an order whose mark is made again is told of once, after its own two minutes" {
  play(() => {
    (grower, ann) = (open_nursery(), joined("ann"))
    _ = order_lot(ann, 3, "Victoria")
    since = checkpoint()
    for step in [Step.graft, :take_well] { mark_all(grower, [1, 2, 3], step) }
    wait(each(0s, 90s))
    for step in [Step.undo_ready, :take_well] { mark_off(grower, 1, step) }
    wait(5m)
    expect sent_to_ann(since) == [
      "These trees of yours are ready to collect. | Order 2: Victoria | Order 3: Victoria | https://app.example/lots/1",
      "Your Victoria tree is ready to collect. | https://app.example/trees/1",
    ]
  })
}

test "one change sends an email for each lot and each kind of news, and one for a single tree" {
  play(() => {
    (grower, ann) = (open_nursery(), joined("ann"))
    put_in_basket(ann, 1, "Bramley")
    _ = order_lot(ann, 2, "Victoria")
    _ = order_lot(ann, 2, "Victoria")
    _ = order_tree(ann, "Victoria", :loam)
    var since = checkpoint()
    resave(grower, "Victoria", wood => Wood { ..wood, name: "Czar", on_hand: 2 })
    wait(5m)
    renamed = "a message from the nursery about a change to"
    expect sent_to_ann(since) == [
      "These trees of yours are on hold until we have more wood. | Order 4: Czar | Order 5: Czar | https://app.example/lots/4",
      "These trees of yours have {renamed} their variety. | Order 2: Czar | Order 3: Czar | https://app.example/lots/1",
      "These trees of yours have {renamed} their variety. | Order 4: Czar | Order 5: Czar | https://app.example/lots/4",
      "Your Czar tree has {renamed} its variety. | https://app.example/trees/6",
      "Your Czar tree is on hold until we have more wood. | https://app.example/trees/6",
    ]

    since = checkpoint()
    grower.send(Server.lots.cancel(Seen.of(ann.send(Server.lots.one(1)).batch)))
    expect mail_to_ann(since)[..5] == [
      "These trees of yours have been canceled by the nursery.",
      "",
      "Order 1: Bramley",
      "Order 2: Czar",
      "Order 3: Czar",
    ]
  })
}
