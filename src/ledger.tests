import test_tabs { BrowserTab, css }
import server/scenarios
import ./account { joined }
import ./helpers { canceling, mark_off, newest_order, order_tree, recount }
import ./main { play }
import ./sample { open_nursery }

with scenarios, test_tabs

fn numbers(tab: BrowserTab) -> List<Text> { tab.texts(css("td a")) }

test "a grower can search, filter, sort and page through every order" {
  play(() => {
    (grower, ann, bo) = (open_nursery(), joined("ann"), joined("bo"))
    _ = order_tree(bo, "Williams", :clay)
    _ = order_tree(ann, "Stella", :loam)
    ann.send(canceling(newest_order(ann)))
    _ = order_tree(ann, "Bramley", :loam)

    tab = grower.open_tab("/orders")
    expect tab.texts(css("td")).chunks(5).map(row => row.join(" | ")) == [
      "No. 3 | Bramley on M26 | ann ann@example.com | Mar 1, 2027 | Wood reserved",
      "No. 2 | Stella | ann ann@example.com | Mar 1, 2027 | Canceled",
      "No. 1 | Williams on Quince A, bridged with Beurré Hardy | bo bo@example.com | Mar 1, 2027 | Wood reserved",
    ]

    tab.visit("/orders?search=beurre")
    expect numbers(tab) == ["No. 1"]
    tab.visit("/orders?search=ann&filter=stage:waiting")
    expect numbers(tab) == ["No. 3"]
    tab.visit("/orders?sort=gardener")
    expect numbers(tab) == ["No. 2", "No. 3", "No. 1"]
    tab.visit("/orders?page=2&page_size=2")
    expect numbers(tab) == ["No. 1"]
    expect ann.send(Server.ledger.page(Query {})) fails e and e.kind is :forbidden
  })
}

test "orders sort by tree and by stage, and are found by their number or by several woods" {
  play(() => {
    (grower, ann) = (open_nursery(), joined("ann"))
    _ = order_tree(ann, "Williams", :clay)
    for variety in ["Bramley", "Stella"] { _ = order_tree(ann, variety, :loam) }
    mark_off(grower, 1, :graft)
    recount(grower, "Gisela 5", 0)
    expect numbers(grower.open_tab("/orders?sort=tree")) == ["No. 2", "No. 3", "No. 1"]
    expect numbers(grower.open_tab("/orders?sort=stage")) == ["No. 3", "No. 2", "No. 1"]
    expect numbers(grower.open_tab("/orders?search=3")) == ["No. 3"]
    expect numbers(grower.open_tab("/orders?search=hardy+quince")) == ["No. 1"]
  })
}
