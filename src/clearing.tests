import tasks
import test_tabs { css }
import server/scenarios { TestClient, checkpoint, wait }
import ./account { joined }
import ./helpers {
  batch_for, canceling, counts, mail_to, mark_off, newest_order, news_for, order_stages, order_tree,
  ordering, recount,
}
import ./main { play }
import ./people { id_of }
import ./sample { open_nursery }
import ./bench
import ./clearing
import ./orders

with scenarios, test_tabs

// Bo orders three Victorias, and Ann one. The first is grafted, and then there's only one Pixy
// left, so orders 3 and 4 are on hold. Returns the grower, Ann and Bo.
fn singles_short_of_pixy() -> (TestClient, TestClient, TestClient) {
  (grower, ann, bo) = (open_nursery(), joined("ann"), joined("bo"))
  for _ in 0..3 { _ = order_tree(bo, "Victoria", :loam) }
  _ = order_tree(ann, "Victoria", :loam)
  mark_off(grower, 1, :graft)
  recount(grower, "Pixy", 1)
  expect order_stages(grower) == [:grafted, :waiting, :on_hold, :on_hold]
  (grower, ann, bo)
}

const offer = "Cancel this gardener's orders"

test "a grower cancels Bo's two open orders from a grafted one's screen, and Ann gets the root" {
  play(() => {
    (grower, ann, bo) = singles_short_of_pixy()
    expect not bo.open_tab("/trees/2").is_visible(offer)
    tab = grower.open_tab("/trees/1")
    tab.click(offer)
    expect tab.texts(css("dialog p"))[..2] == ["bo bo@example.com", "2 orders will be canceled."]
    tab.type("Reason (optional)", "A prank.")
    tab.click("Yes, cancel them")
    expect tab.count(css("dialog")) == 0 and not tab.is_visible(offer)

    expect order_stages(grower) == [:grafted, :canceled, :canceled, :waiting]
    expect newest_order(ann).tree.root == "Pixy" and counts(grower, "Pixy") == (1, 1)
    third = bo.open_tab("/trees/3")
    expect third.texts(css(".diary strong"))
      == ["Ordered, and the wood reserved", "Put on hold, for want of wood", "Canceled"]
    expect third.texts(css(".diary p")) == ["A prank."]
  })
}

test "if Bo orders while the grower is deciding, nothing is canceled, and the new count is shown" {
  play(() => {
    (grower, _, bo) = singles_short_of_pixy()
    tab = grower.open_tab("/trees/1")
    tab.click(offer)

    // The new order comes before the press, or while that's on its way.
    is_seen = each(true, false)
    if not is_seen {
      tab.set_network(:late_request(5s))
      tab.click("Yes, cancel them")
    }

    _ = order_tree(bo, "Bramley", :loam)
    tab.set_network(:ok)
    wait(20s)
    if is_seen { tab.click("Yes, cancel them") }
    expect order_stages(grower) == [:grafted, :waiting, :on_hold, :on_hold, :waiting]
    expect newest_order(bo).stage is :waiting and tab.is_visible("3 orders will be canceled.")
    expect tab.has_text(css("dialog"), "changed")

    tab.click("Yes, cancel them")
    expect order_stages(grower) == [:grafted, :canceled, :canceled, :waiting, :canceled]
    expect newest_order(bo).stage is :canceled
  })
}

test "the count is as of when the dialog opens, and falls to 0 if the last order goes meanwhile" {
  play(() => {
    (grower, ann) = (open_nursery(), joined("ann"))
    tab = grower.open_tab("/trees/{order_tree(ann, "Bramley", :loam)}")
    mark_off(grower, 1, :graft)
    _ = order_tree(ann, "Bramley", :loam)
    wait(20s)
    tab.click(offer)
    expect tab.is_visible("1 order will be canceled.")
    if each(true, false) {
      tab.click("Yes, cancel them")
    } else {
      ann.send(canceling(newest_order(ann)))
      wait(20s)
      expect tab.is_visible("0 orders will be canceled.") and tab.is_disabled("Yes, cancel them")
    }

    expect newest_order(ann).stage is :canceled
  })
}

test "each order is told and emailed as for an ordinary cancel, even if its gardener is disabled" {
  play(() => {
    (grower, _, _) = singles_short_of_pixy()
    wait(5m)
    grower.send(Server.people.set_disabled(id_of(grower, "bo"), each(false, true)))
    since = checkpoint()
    grower.send(Server.clearing.cancel_all(Seen.of(batch_for(grower, 1)), remark: "A prank."))
    expect order_stages(grower) == [:grafted, :canceled, :canceled, :waiting]

    diaries = [2, 3].map(number => grower.send(Server.orders.one(number)).diary)
    expect diaries[0].map(line => line.event) == [:ordered, :canceled]
    expect diaries[1].map(line => line.event) == [:ordered, :held, :canceled]
    expect diaries.all(diary => diary.last()?.remark == "A prank.")
    canceled = "Your Victoria tree has been canceled by the nursery."
    expect news_for("bo@example.com", since) == [canceled, canceled]
    expect mail_to("ann@example.com", since).is_empty()
  })
}

test "nothing is canceled if one order has taken another's place, though the count is the same" {
  play(() => {
    (grower, _, bo) = singles_short_of_pixy()
    shown = batch_for(grower, 1)
    mark_off(grower, 2, :graft)
    _ = order_tree(bo, "Bramley", :loam)
    expect grower.send(Server.clearing.cancel_all(Seen.of(shown))) fails e
      and e.message
        == "Their orders have changed, so nothing was canceled. They now have 2 waiting or on hold."
    expect order_stages(grower) == [:grafted, :grafted, :on_hold, :on_hold, :waiting]
    expect newest_order(bo).stage is :waiting
  })
}

test "an order that has only gone on hold, or got wood, is still canceled with the rest" {
  play(() => {
    (grower, _, _) = singles_short_of_pixy()
    shown = batch_for(grower, 1)
    recount(grower, "Pixy", each(0, 2))
    grower.send(Server.clearing.cancel_all(Seen.of(shown)))
    expect order_stages(grower)[..3] == [:grafted, :canceled, :canceled]
  })
}

test "a gardener can't cancel orders together, whether they're another's or their own" {
  play(() => {
    (grower, _, bo) = singles_short_of_pixy()
    for number in [4, 1] {
      expect bo.send(Server.clearing.cancel_all(Seen.of(batch_for(grower, number)))) fails e
        and e.kind is :forbidden
    }

    expect order_stages(grower) == [:grafted, :waiting, :on_hold, :on_hold]
  })
}

test "a cancel of all races a new order and a graft, and takes all that were shown or none" {
  play(() => {
    simulate(only: [], () => {
      (grower, _, bo) = singles_short_of_pixy()
      version = grower.send(Server.orders.one(2)).summary.version
      (clearing_all, ordering_more) =
        (Server.clearing.cancel_all(Seen.of(batch_for(grower, 1))), ordering(bo, "Bramley", :loam))
      replies = tasks.map_index(3, i => match i {
        0 => grower.post_call(clearing_all)
        1 => grower.post_call(Server.bench.mark(Seen.of(version), :graft))
        else => bo.post_call(ordering_more)
      })

      expect newest_order(bo).number == 5 and newest_order(bo).stage is :waiting
      if replies[0].contains("nothing was canceled") {
        expect order_stages(grower) == [:grafted, :grafted, :on_hold, :on_hold, :waiting]
      } else {
        expect order_stages(grower) == [:grafted, :canceled, :canceled, :waiting, :waiting]
      }
    })
  })
}
