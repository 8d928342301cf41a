// What happens to the orders when a grower changes a wood's name or fruit.
import test_tabs { css }
import server/scenarios { TestClient, checkpoint, wait }
import ../share/stages { Stage, Step }
import ./account { joined }
import ./helpers {
  canceling, counts, mail_to, mark_off, newest_order, news_for, order_tree, recount, resave,
}
import ./main { play }
import ./sample { open_nursery }
import ./orders
import ./wood { Wood }

with scenarios, test_tabs

fn renamings(reader: TestClient, number: Int) -> List<Text> {
  reader.open_tab("/trees/{number}").texts(css(".diary .renaming"))
}

test "when Bramley becomes Morello, each diary says so, and whoever is still waiting is emailed" {
  play(() => {
    (grower, ann, bo) = (open_nursery(), joined("ann"), joined("bo"))
    (_, _) = (order_tree(ann, "Bramley", :loam), order_tree(bo, "Bramley", :loam))
    for step in [Step.graft, :take_well, :collect] { mark_off(grower, 2, step) }
    since = checkpoint()
    tab = grower.open_tab("/stock")
    tab.click("Edit Bramley")
    tab.type("Name", "Morello")
    tab.type("Fruit", "cherry")
    expect tab.texts(css("dialog .alert.warning")) == [
      "2 orders name Bramley. This change will be written in each one's diary. If it's a different variety, add it as a new wood instead.",
    ]
    tab.click("Save")

    line = "Bramley (apple) is now Morello (cherry)."
    expect renamings(ann, 1) == [line] and renamings(bo, 2) == [line]
    expect newest_order(ann).stage is :waiting and counts(grower, "M26") == (17, 1)

    wait(1m)
    expect mail_to("ann@example.com", since).is_empty()
    expect news_for("ann@example.com", since)
      == ["Your Morello tree has a message from the nursery about a change to its variety."]
    expect mail_to("bo@example.com", since).is_empty()
  })
}

test "a renamed root is in the diary with no email, and other edits add no line" {
  play(() => {
    (grower, ann) = (open_nursery(), joined("ann"))
    number = order_tree(ann, "Bramley", :loam)
    since = checkpoint()
    resave(grower, "M26", wood => Wood { ..wood, name: "M26 EMLA" })
    expect renamings(ann, number) == ["M26 (apple) is now M26 EMLA (apple)."]

    resave(grower, "Bramley", wood => Wood { ..wood, on_hand: 19, about: "A cooker." })
    resave(grower, "Bramley", wood => Wood { ..wood, name: " Bramley " })
    resave(grower, "Discovery", wood => Wood { ..wood, name: "Thurston August" })
    expect ann.open_tab("/trees/{number}").count(css(".diary li")) == 2
    expect news_for("ann@example.com", since).is_empty()
  })
}

test "an order is told of its bridge's new name, even if the same save takes that bridge away" {
  play(() => {
    (grower, ann) = (open_nursery(), joined("ann"))
    number = order_tree(ann, "Williams", :clay)
    resave(grower, "Beurré Hardy", wood => Wood { ..wood, name: "Old Home", on_hand: 0 })
    expect renamings(ann, number) == ["Beurré Hardy (pear) is now Old Home (pear)."]
    expect newest_order(ann).tree.bridge == "Comice"
  })
}

test "a new fruit alone is written down at every stage, and emailed while the order is open" {
  set_time_limit(2m)
  play(() => {
    (grower, ann) = (open_nursery(), joined("ann"))
    (stage, is_emailed) = each(
      (Stage.on_hold, true),
      (Stage.waiting, true),
      (Stage.grafted, true),
      (Stage.ready, true),
      (Stage.collected, false),
      (Stage.canceled, false),
    )
    number = order_tree(ann, "Stella", :loam)
    match stage {
      :on_hold => recount(grower, "Gisela 5", 0)
      :canceled => ann.send(canceling(newest_order(ann)))
      else => for step in [Step.graft, :take_well, :collect] {
        if newest_order(ann).stage != stage { mark_off(grower, number, step) }
      }
    }

    wait(5m)
    since = checkpoint()
    resave(grower, "Stella", wood => Wood { ..wood, fruit: :plum })
    expect renamings(ann, number) == ["Stella (cherry) is now Stella (plum)."]
    expect news_for("ann@example.com", since).size == (if is_emailed { 1 } else { 0 })
    expect newest_order(ann).stage == stage
  })
}

test "a diary that's full is still told" {
  set_time_limit(2m)
  play(() => {
    (grower, ann) = (open_nursery(), joined("ann"))
    number = order_tree(ann, "Bramley", :loam)
    for line in 2..=200 { ann.send(Server.orders.write(number, "Line {line}")) }
    resave(grower, "Bramley", wood => Wood { ..wood, name: "Bramley's Seedling" })
    diary = ann.send(Server.orders.one(number)).diary
    expect diary.size == 201 and diary[200].event is :renamed(_)
  })
}

test "the grower is told how many orders name a wood, once its name or its fruit is changed" {
  play(() => {
    (grower, ann) = (open_nursery(), joined("ann"))
    _ = order_tree(ann, "Williams", :clay)
    ann.send(canceling(newest_order(ann)))
    mark_off(grower, order_tree(ann, "Williams", :clay), :graft)
    (name, count) = each(
      ("Williams", "2 orders name"),
      ("Beurré Hardy", "1 order names"),
      ("Quince A", "1 order names"),
      ("Comice", "0 orders name"),
    )
    tab = grower.open_tab("/stock")
    tab.click("Edit {name}")
    tab.type("Pieces on hand", "3")
    expect tab.count(css("dialog .alert")) == 0
    if each(true, false) { tab.type("Name", "Seckel") } else { tab.type("Fruit", "medlar") }
    expect tab.has_text(css("dialog .alert"), "{count} {name}.")
  })
}
