import server/scenarios { Checkpoint, checkpoint, kill, last_as_reply, start, wait }
import ../share/stages { Step }
import ./account { joined }
import ./helpers { canceling, mark_off, newest_order, order_tree, recount }
import ./main { play }
import ./sample { open_nursery }
import ./orders

with scenarios

// Waits for any mail to Ann, and returns the lines of the only one, if there is one.
fn mail_to_ann(since: Checkpoint) -> List<Text> {
  wait(5m)
  sent = since.outgoing_calls("MAIL ann@example.com")
  expect sent.size <= 1
  if sent.is_empty() { [] } else { last_as_reply(sent).body.lines().map(line => Text(line)) }
}

test "a gardener is emailed once when their tree is ready, even across a restart" {
  play(() => {
    grower = open_nursery()
    number = order_tree(joined("ann"), "Stella", :loam)
    since = checkpoint()
    for step in [Step.graft, :take_well, :undo_ready, :take_well] { mark_off(grower, number, step) }
    kill()
    start([])
    expect mail_to_ann(since)
      == ["Your Stella tree is ready to collect.", "", "https://app.example/trees/1"]
  })
}

test "nobody is emailed about a slip that's undone, or about what they did themselves" {
  play(() => {
    (grower, ann) = (open_nursery(), joined("ann"))
    since = checkpoint()
    number = order_tree(ann, "Stella", :loam)
    mark_off(grower, number, :graft)
    mark_off(grower, number, :take_well)
    wait(1m)
    mark_off(grower, number, :undo_ready)
    ann.send(Server.orders.write(order_tree(ann, "Stella", :loam), "Thanks"))
    recount(grower, "Gisela 5", 0)
    recount(grower, "Gisela 5", 4)
    ann.send(canceling(newest_order(ann)))
    expect mail_to_ann(since).is_empty()
  })
}

test "a gardener hears of a hold, a message and a cancellation" {
  play(() => {
    (grower, ann) = (open_nursery(), joined("ann"))
    number = order_tree(ann, "Stella", :loam)
    var since = checkpoint()
    recount(grower, "Gisela 5", 0)
    expect mail_to_ann(since)[0] == "Your Stella tree is on hold until we have more wood."
    since = checkpoint()
    grower.send(Server.orders.write(number, "Would a taller one do?"))
    expect mail_to_ann(since)[0] == "Your Stella tree has a message from the nursery."
    since = checkpoint()
    grower.send(canceling(newest_order(ann)))
    expect mail_to_ann(since)[0] == "Your Stella tree has been canceled by the nursery."
  })
}

test "a gardener still hears that their tree is ready if it was marked collected by mistake" {
  play(() => {
    grower = open_nursery()
    number = order_tree(joined("ann"), "Stella", :loam)
    since = checkpoint()
    for step in [Step.graft, :take_well, :collect] { mark_off(grower, number, step) }
    expect mail_to_ann(since).is_empty()
    mark_off(grower, number, :undo_collect)
    expect mail_to_ann(since).first() == "Your Stella tree is ready to collect."
  })
}
