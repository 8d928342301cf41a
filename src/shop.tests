import test_tabs { BrowserTab, css }
import server/scenarios { TestClient, anonymous, becomes_true, wait }
import ./account { joined }
import ./baskets
import ./helpers { newest_order, order_tree, recount }
import ./main { play }
import ./orders
import ./sample { open_nursery }

with scenarios, test_tabs

fn answer(tab: BrowserTab, variety: Str) -> Text {
  tab.texts(css("[aria-label='{variety} offer'] .answer p")).join(" ")
}

test "each variety is answered for the garden that's chosen, and the possible ones come first" {
  play(() => {
    _ = open_nursery()
    tab = joined("ann").open_tab("/")
    expect tab.is_visible("10 of 11 varieties can be made for this garden.")
    expect answer(tab, "Williams") == "On Pyrodwarf Last one"
    expect answer(tab, "Conference") == "On Quince A"
    expect answer(tab, "Moorpark") == "On Pixy Bridged"

    tab.click("Clay")
    expect tab.is_visible("6 of 11 varieties can be made for this garden.")
    expect answer(tab, "Williams") == "On Quince A Bridged"
    expect tab.texts(css(".offer h3")) == [
      "Ashmead's Kernel", "Bramley", "Discovery", "Comice", "Conference", "Williams",
      "Egremont Russet", "Cambridge Gage", "Victoria", "Moorpark", "Stella",
    ]
  })
}

test "a gardener is told why a tree can't be made, and is offered the heights that can" {
  play(() => {
    recount(open_nursery(), "Pyrodwarf", 0)
    tab = joined("ann").open_tab("/?soil=chalk")
    expect answer(tab, "Egremont Russet") == "We have no more of this wood."
    expect answer(tab, "Williams") == "The root or bridge that it needs has run out."
    expect answer(tab, "Bramley") == "None of our roots for this garden will carry it."
    expect tab.texts(css("[aria-label='Bramley offer'] button"))
      == ["Try Half-standard", "Try Standard"]
    tab.click("Try Bramley as a Standard")
    expect answer(tab, "Bramley") == "On M25" and tab.is_checked("Standard")
  })
}

test "a new nursery has nothing to offer, and a visitor has to sign in to look" {
  play(() => {
    expect joined("ann").open_tab("/").is_visible("The nursery hasn't listed any varieties yet.")
    expect anonymous().send(Server.shop.offers(:bush, :loam)) fails e and e.kind is :signed_out
  })
}

// ## On a poor connection

const waiting = "Waiting to hear what can be made for this garden…"

// The shop has no count, no tree, and no way to order one or put it in the basket.
fn is_waiting(tab: BrowserTab) -> Bool {
  shown = tab.screen()
  shown.contains(waiting)
    and not ["varieties can be made", "Choose", "On ", "Order this tree", "Add to basket"].any(
      words => shown.contains(words)
    )
}

test "the shop offers nothing for wet soil until the connection is back" {
  play(() => {
    (_, ann) = (open_nursery(), joined("ann"))
    tab = ann.open_tab("/")
    tab.set_network(:offline)
    tab.click("Wet")
    wait(each(0s, 10s, 2m))
    expect is_waiting(tab) and tab.is_checked("Wet")

    tab.set_network(:ok)
    expect becomes_true(15s, () => tab.is_visible("3 of 11 varieties can be made for this garden."))
    expect ["Comice", "Conference", "Williams"].map(name => answer(tab, name))
      == ["On Quince A", "On Quince A", "On Quince A Bridged"]
    expect ann.send(Server.orders.mine()).is_empty() and ann.send(Server.baskets.size()) == 0
    tab.click("Choose Comice")
    tab.click("Order this tree")
    expect newest_order(ann).tree.variety == "Comice" and newest_order(ann).tree.soil is :wet
  })
}

test "no bush can go in the basket while the answer for dwarfs is on its way" {
  play(() => {
    (_, ann) = (open_nursery(), joined("ann"))
    tab = ann.open_tab("/")
    tab.set_network(:late_reply(4s), only: "shop/offers")
    tab.click("Dwarf")
    expect is_waiting(tab)
    wait(1s)
    expect is_waiting(tab)

    wait(3s)
    expect tab.is_visible("5 of 11 varieties can be made for this garden.")
    expect not tab.is_visible("Choose Bramley")
    tab.click("Choose Discovery")
    tab.click("Add to basket")
    tab.click("Basket (1)")
    expect tab.texts(css(".about small")) == ["Apple · Dwarf, for loam soil"]
    expect tab.texts(css(".portion")) == ["1 × Discovery on M9"]
  })
}

test "an open offer waits too, when another height is tried from it" {
  play(() => {
    (_, ann) = (open_nursery(), joined("ann"))
    tab = ann.open_tab("/?soil=chalk")
    tab.click("Choose Williams")
    _ = order_tree(joined("bo"), "Conference", :sand)
    wait(15s)
    tab.set_network(:offline)
    tab.click(css("dialog button", text: "Try Standard"))
    expect is_waiting(tab) and tab.has_text(css("dialog"), waiting)

    tab.set_network(:ok)
    wait(15s)
    tab.click("Order this tree")
    expect newest_order(ann).tree.root == "Wild pear" and newest_order(ann).tree.height is :standard
  })
}

type Move = soil(Soil) | height(Height) | disconnect | delay | reconnect | pause | add | order

// What the server says of this garden, as the shop's buttons and its count.
fn true_shop(gardener: TestClient, height: Height, soil: Soil) -> (List<Text>, Text) {
  names = gardener.send(Server.shop.offers(height, soil))
    .filter(offer => offer.answer is :yes(_))
    .map(offer => offer.name)
  (names.sorted(), "{names.size} of 11 varieties can be made for this garden.")
}

test "whatever the connection does, what's shown, ordered and added is for the garden that's picked" (
  moves: [Move; 10],
) {
  set_time_limit(5m)
  play(() => {
    (_, ann) = (open_nursery(), joined("ann"))
    tab = ann.open_tab("/")
    var soil = Soil.loam, height = Height.bush
    var ordered = List<(Height, Soil)>(), added = Set<(Height, Soil)>()
    for move in moves {
      match move {
        :soil(picked) => soil = picked
        :height(picked) => height = picked
        :disconnect => tab.set_network(:offline, optional: true)
        :delay => tab.set_network(:late_reply(4s), only: "shop/offers", optional: true)
        :reconnect => tab.set_network(:ok)
        :pause => wait(5s)
        :add | :order => {}
      }

      for label in [soil.label, height.label] { tab.click(label) }
      if is_waiting(tab) { continue }
      (names, count) = true_shop(ann, height, soil)
      expect tab.texts(css(".offer:not(.unavailable) h3")).sorted() == names
      expect tab.is_visible(count)
      if move is not :add | :order or names.is_empty() { continue }

      tab.set_network(:ok)
      wait(10s)
      tab.click("Choose {names[0]}")
      if move is :add {
        tab.click("Add to basket")
        added.add((height, soil))
      } else {
        tab.click("Order this tree")
        ordered.push((height, soil))
        tab.back()
      }

      wait(10s)
    }

    tab.set_network(:ok)
    expect becomes_true(15s, () => tab.is_visible(true_shop(ann, height, soil).1))
    orders = ann.send(Server.orders.mine()).reversed()
    expect orders.map(order => (order.tree.height, order.tree.soil)) == ordered
    lines = ann.send(Server.baskets.contents()).items.map(item => item.wish.request)
    expect Set.of(lines.map(request => (request.height, request.soil))) == added
  })
}
