import tasks
import test_tabs { css }
import server/scenarios { TestClient, wait }
import ../share/stages { Stage }
import ./account { joined }
import ./bench
import ./helpers {
  batch_for, counts, mark_off, newest_order, order_lot, order_stages, order_tree, recount,
  stage_counts,
}
import ./main { play }
import ./sample { open_nursery }

with scenarios, test_tabs

// Ann orders three Victorias as a lot, and a Bramley. Bo orders a Victoria. The first is grafted,
// and then there's only one Pixy left. Returns the grower, Ann and Bo.
fn lot_short_of_pixy() -> (TestClient, TestClient, TestClient) {
  (grower, ann, bo) = (open_nursery(), joined("ann"), joined("bo"))
  _ = order_lot(ann, 3, "Victoria")
  _ = order_tree(ann, "Bramley", :loam)
  _ = order_tree(bo, "Victoria", :loam)
  mark_off(grower, 1, :graft)
  recount(grower, "Pixy", 1)
  expect order_stages(grower) == at_first
  (grower, ann, bo)
}

const at_first: List<Stage> = [:grafted, :waiting, :on_hold, :waiting, :on_hold]
const once_canceled: List<Stage> = [:grafted, :canceled, :canceled, :waiting, :waiting]

const offer = "Cancel this lot's trees"

test "a lot's two open trees are canceled from its screen, and Bo gets the root" {
  play(() => {
    (grower, ann, bo) = lot_short_of_pixy()
    is_grower = each(false, true)
    tab = (if is_grower { copy grower } else { copy ann }).open_tab("/lots/1")
    expect stage_counts(tab) == ["On hold: 1", "Wood reserved: 1", "Grafted: 1"]
    expect tab.texts(css("main li strong")) == ["Victoria on Pixy", "Victoria on Pixy", "Victoria"]
    expect tab.screen().contains("ann@example.com") == is_grower
    tab.click(offer)
    expect tab.is_visible("2 orders will be canceled.")
    tab.type("Reason (optional)", "No room.")
    tab.click("Yes, cancel them")
    expect stage_counts(tab) == ["Grafted: 1", "Canceled: 2"] and not tab.is_visible(offer)

    expect order_stages(grower) == once_canceled
    expect newest_order(bo).tree.root == "Pixy" and counts(grower, "Pixy") == (1, 1)
    diary = ann.send(Server.orders.one(3)).diary
    expect diary.map(line => line.event) == [:ordered, :held, :canceled]
    expect diary[2].remark == "No room."
  })
}

test "if one of a lot's trees is grafted meanwhile, none is canceled, and the new count is shown" {
  play(() => {
    (grower, ann, _) = lot_short_of_pixy()
    tab = ann.open_tab("/lots/1")
    tab.click(offer)
    tab.set_network(:late_request(5s))
    tab.click("Yes, cancel them")
    mark_off(grower, 2, :graft)
    tab.set_network(:ok)
    wait(20s)
    expect order_stages(grower) == [:grafted, :grafted, :on_hold, :waiting, :on_hold]
    expect tab.is_visible("1 order will be canceled.")
    expect tab.has_text(css("dialog"), "This lot has changed, so nothing was canceled.")
  })
}

test "another gardener is refused a lot just as if it didn't exist" {
  play(() => {
    (grower, ann, bo) = lot_short_of_pixy()
    (batch, refusal) = (ann.send(Server.lots.one(1)).batch, "You have no lot with that number.")
    for lot in [1, 2, 5, 99] {
      expect bo.open_tab("/lots/{lot}").is_visible(refusal)
      expect bo.send(Server.lots.cancel(Seen.of(Batch { ..batch, lot }))) fails e
        and (e.kind, e.message) == (:not_found, refusal)
    }

    expect order_stages(grower) == at_first
  })
}

test "a gardener can't use a lot to cancel other orders, or only some of its own" {
  play(() => {
    (grower, ann, _) = lot_short_of_pixy()
    batch = ann.send(Server.lots.one(1)).batch
    for wrong in [
      Batch { ..batch, numbers: [2] },
      Batch { ..batch, numbers: [2, 3, 5] },
      batch_for(grower, 1),
      Batch { ..batch_for(grower, 5), lot: 1 },
    ] {
      expect ann.send(Server.lots.cancel(Seen.of(wrong))) fails e and e.kind is :invalid
    }

    expect order_stages(grower) == at_first
  })
}

test "with every tree grafted, there's nothing of the gardener's or the lot's to cancel together" {
  play(() => {
    (grower, ann) = (open_nursery(), joined("ann"))
    _ = order_lot(ann, 2, "Bramley")
    for number in [1, 2] { mark_off(grower, number, :graft) }
    expect grower.send(Server.clearing.cancel_all(Seen.of(batch_for(grower, 1)))) fails e
      and e.message == "They have no orders that are waiting or on hold."
    expect ann.send(Server.lots.cancel(Seen.of(ann.send(Server.lots.one(1)).batch))) fails e
      and e.message == "This lot has no trees that are waiting or on hold."
  })
}

test "a lot's cancel races a graft, and takes both of its trees or neither" {
  play(() => {
    simulate(only: [], () => {
      (grower, ann, _) = lot_short_of_pixy()
      lot = ann.send(Server.lots.one(1))
      replies = tasks.map_index(2, i => if i == 0 {
        ann.post_call(Server.lots.cancel(Seen.of(lot.batch)))
      } else {
        grower.post_call(Server.bench.mark(Seen.of(lot.trees[1].version), :graft))
      })

      if replies[0].contains("nothing was canceled") {
        expect order_stages(grower) == [:grafted, :grafted, :on_hold, :waiting, :on_hold]
      } else {
        expect order_stages(grower) == once_canceled
      }
    })
  })
}

test "My trees groups a lot, and every list that has its orders links to it" {
  play(() => {
    (grower, ann, _) = lot_short_of_pixy()
    _ = order_lot(ann, 2, "Stella")
    tab = ann.open_tab("/trees")
    expect tab.texts(css("main li small")).map(line => Text(line.first_bytes(7)))
      == ["Order 6", "Order 7", "Order 4", "Order 1", "Order 2", "Order 3"]
    expect tab.count(css("[aria-label='Trees of lot 1'] li")) == 3
    tab.click("Lot 6")
    expect tab.address() == "/lots/6" and stage_counts(tab) == ["Wood reserved: 2"]

    links = css("a[href^='/lots/']")
    expect ann.open_tab("/trees/2").attribute(links, "href") == "/lots/1"
    expect ann.open_tab("/trees/4").count(links) == 0
    expect grower.open_tab("/bench").texts(links) == ["Lot 1", "Lot 6", "Lot 6"]
    expect grower.open_tab("/orders").texts(links) == ["Lot 6", "Lot 6", "Lot 1", "Lot 1", "Lot 1"]
  })
}
