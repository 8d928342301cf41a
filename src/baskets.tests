import tasks
import test_tabs { BrowserTab, css }
import server/scenarios { TestClient, becomes_true, kill, start, wait }
import ../share/garden { Height, Soil }
import ./account { joined }
import ./helpers {
  checking_out, counts, newest_order, order_lot, order_tree, ordering, put_in_basket, recount,
  request_for, resave, stocked,
}
import ./main { play }
import ./orders
import ./sample { open_nursery }
import ./stock
import ./wood { Variety, Wood }

with scenarios, test_tabs

fn lines(gardener: TestClient) -> List<Text> {
  gardener.send(Server.baskets.contents()).items
    .map(item => "{item.wish.quantity} {item.label.name}")
}

fn answer(gardener: TestClient) -> Answer { gardener.send(Server.baskets.contents()).answer }

fn wish(gardener: TestClient, line: Int) -> Seen<Wish> {
  Seen.of(gardener.send(Server.baskets.contents()).items[line].wish)
}

// Each tree's woods, from the top down.
fn woods(gardener: TestClient) -> List<Text> {
  :yes(found) = answer(gardener) else panic("the basket can't be ordered")
  found.map(one => {
    tree = one.choice.tree
    [some(tree.variety), tree.bridge, tree.root].filter_map(name => name).join("/")
  })
}

test "lines for the same tree merge, outlast a restart, and reserve nothing" {
  play(() => {
    (grower, ann) = (open_nursery(), joined("ann"))
    for (quantity, name) in [(3, "Bramley"), (2, "Victoria"), (1, "Bramley")] {
      put_in_basket(ann, quantity, name)
    }

    put_in_basket(ann, 5, "Bramley", soil: :clay)
    kill()
    start([])
    expect lines(ann) == ["4 Bramley", "2 Victoria", "5 Bramley"] and lines(joined("bo")).is_empty()
    expect reserves_nothing(grower)

    (first, second) = (wish(ann, 0), wish(ann, 1))
    ann.send(Server.baskets.set_quantity(first, 7))
    ann.send(Server.baskets.remove(second))
    expect lines(ann) == ["7 Bramley", "5 Bramley"] and ann.send(Server.baskets.size()) == 12

    // Another tab still shows the lines as they were.
    expect ann.send(Server.baskets.remove(first)) fails e and e.code == "changed_elsewhere"
    expect ann.send(Server.baskets.set_quantity(second, 1)) fails e and e.kind is :not_found
  })
}

test "the only root for chalk goes to the Conference, whichever line comes first" {
  play(() => {
    (_, ann, bo) = (open_nursery(), joined("ann"), joined("bo"))
    put_in_basket(ann, 1, "Williams")
    expect woods(ann) == ["Williams/Pyrodwarf"]
    put_in_basket(ann, 1, "Conference", soil: :chalk)
    expect woods(ann) == ["Williams/Beurré Hardy/Quince A", "Conference/Pyrodwarf"]

    put_in_basket(bo, 1, "Conference", soil: :chalk)
    put_in_basket(bo, 1, "Williams")
    expect woods(bo) == ["Conference/Pyrodwarf", "Williams/Beurré Hardy/Quince A"]
  })
}

test "a Conference leaves the Pyrodwarf to a Williams, which then needs no bridge" {
  play(() => {
    (grower, ann) = (open_nursery(), joined("ann"))
    recount(grower, "Quince A", 1)
    for name in ["Conference", "Williams"] { put_in_basket(ann, 1, name) }
    expect woods(ann) == ["Conference/Quince A", "Williams/Pyrodwarf"]
  })
}

test "a basket is planned from the free wood, and names the first line that doesn't fit" {
  play(() => {
    (_, ann, bo) = (open_nursery(), joined("ann"), joined("bo"))
    _ = order_tree(bo, "Williams", :loam)
    put_in_basket(ann, 2, "Bramley")
    put_in_basket(ann, 1, "Conference", soil: :chalk)
    put_in_basket(ann, 9, "Victoria")
    expect answer(ann) == :short(1, 0)
    ann.send(Server.baskets.remove(wish(ann, 1)))
    expect answer(ann) == :short(1, 7)
  })
}

test "a 21st line, a 101st tree and a quantity below 1 are refused, even for a grower" {
  play(() => {
    grower = open_nursery()
    who = if each(true, false) { joined("ann") } else { copy grower }
    bramley = request_for(who, "Bramley")
    for quantity in [0, -1, Int.min_value()] {
      expect who.send(Server.baskets.add(bramley, quantity)) fails e
        and e.message == "Enter a quantity of 1 or more."
    }

    for height in Height.all {
      for soil in Soil.all {
        who.send(Server.baskets.add(Request { ..bramley, height, soil }, 4))
      }
    }

    expect put_in_basket(who, 1, "Victoria") fails e and e.message.contains("up to 20 lines")
    who.send(Server.baskets.add(bramley, 20))
    for quantity in [1, Int.max_value()] {
      expect who.send(Server.baskets.add(bramley, quantity)) fails e
        and e.message == "A basket holds up to 100 trees."
    }

    for quantity in [5, 0, -1] {
      expect who.send(Server.baskets.set_quantity(wish(who, 0), quantity)) fails e
        and e.kind is :invalid
    }

    expect who.send(Server.baskets.add(bramley, -1)) fails e and e.kind is :invalid
    expect who.send(Server.baskets.size()) == 100
  })
}

test "three tabs fill one basket at once, and it takes only what fits" {
  play(() => {
    simulate(only: [], () => {
      (_, ann) = (open_nursery(), joined("ann"))
      call = Server.baskets.add(request_for(ann, "Bramley"), 40)
      replies = tasks.map_index(3, _ => ann.post_call(call))
      expect replies.count(reply => reply.contains("up to 100 trees")) == 1
      expect lines(ann) == ["80 Bramley"]
    })
  })
}

test "a variety that's off offer can't be added, and a line that has it says so" {
  play(() => {
    (grower, ann) = (open_nursery(), joined("ann"))
    stella = request_for(ann, "Stella")
    for name in ["Bramley", "Stella"] { put_in_basket(ann, 1, name) }
    if each(true, false) {
      resave(grower, "Stella", wood => Wood {
        ..wood,
        kind: :variety(Variety { is_offered: false }),
      })
    } else {
      grower.send(Server.stock.remove(Seen.of(stocked(grower, "Stella"))))
    }

    expect ann.send(Server.baskets.add(stella, 1)) fails e and e.kind is :not_found
    found = ann.send(Server.baskets.contents())
    expect found.answer is :off_offer and found.items.map(item => item.is_offered) == [true, false]
    expect lines(ann) == ["1 Bramley", "1 Stella"]
    ann.send(Server.baskets.remove(wish(ann, 1)))
    expect woods(ann) == ["Bramley/M26"]
  })
}

// ## Ordering

fn reserves_nothing(grower: TestClient) -> Bool {
  grower.send(Server.stock.list()).all(stocked => stocked.reserved == 0)
}

test "each Williams takes a Comice for its bridge, so only 7 more Comice fit" {
  play(() => {
    (grower, ann) = (open_nursery(), joined("ann"))
    recount(grower, "Beurré Hardy", 0)
    recount(grower, "Quince A", 20)
    put_in_basket(ann, 4, "Williams", soil: :clay)
    put_in_basket(ann, 8, "Comice", soil: :clay)
    expect answer(ann) == :short(1, 7)
    ann.send(Server.baskets.set_quantity(wish(ann, 1), 7))
    expect ann.send(checking_out(ann)) == 1
    expect ["Williams", "Comice", "Quince A"].map(name => counts(grower, name).1) == [4, 11, 11]
  })
}

test "one tree is no lot, and each basket of more is a lot of its own" {
  play(() => {
    (_, ann) = (open_nursery(), joined("ann"))
    expect [1, 2, 3].map(quantity => order_lot(ann, quantity, "Bramley")) == [1, 2, 4]
    expect ann.send(Server.orders.mine()).reversed().map(order => order.lot else 0)
      == [0, 2, 2, 4, 4, 4]
  })
}

test "a basket is refused whole if anything that was shown has changed" {
  play(() => {
    (grower, ann) = (open_nursery(), joined("ann"))
    recount(grower, "Pyrodwarf", 0)
    for name in ["Bramley", "Williams"] { put_in_basket(ann, 2, name) }
    call = checking_out(ann)
    change = each(0..7)
    match change {
      0 => recount(grower, "Beurré Hardy", 1)  // Comice would do instead, but wasn't shown.
      1 => recount(grower, "Pyrodwarf", 1)
      2 => resave(grower, "Williams", wood => Wood {
        ..wood,
        kind: :variety(Variety { is_offered: false }),
      })
      3 => resave(grower, "Williams", wood => Wood { ..wood, name: "Bartlett" })
      4 => resave(grower, "Williams", wood => Wood { ..wood, fruit: :quince })
      5 => put_in_basket(ann, 1, "Bramley")
      else => ann.send(Server.baskets.remove(wish(ann, 0)))
    }

    reasons = [
      "stock has", "Fewer bridges", "on offer", "name or", "or fruit", "basket has", "basket has",
    ]
    expect ann.send(call) fails e and e.message.contains(reasons[change])
    expect reserves_nothing(grower) and not lines(ann).is_empty()
  })
}

test "a basket gets the trees that were shown, though the planner would now pick others" {
  play(() => {
    (grower, ann) = (open_nursery(), joined("ann"))
    put_in_basket(ann, 2, "Williams", soil: :clay)
    call = checking_out(ann)
    recount(grower, "Comice", 99)
    expect ann.send(call) == 1 and counts(grower, "Beurré Hardy") == (15, 2)
    expect ann.send(call) fails e and e.message == "Your basket is empty."
  })
}

test "trees that a caller makes up are refused" {
  play(() => {
    (grower, mal) = (open_nursery(), joined("mal"))
    put_in_basket(mal, 2, "Williams")
    :yes(shown) = answer(mal) else panic("two Williams can be made")
    expect woods(mal) == ["Williams/Pyrodwarf", "Williams/Beurré Hardy/Quince A"]
    var unknown = copy shown[1]
    unknown.choice.plan.root = "unknown"
    for made_up in [[shown[0], shown[0]], [shown[1], shown[1]], [shown[0], unknown]] {
      expect mal.send(Server.baskets.order(Seen.of(made_up))) fails e and e.kind is :invalid
    }

    expect reserves_nothing(grower)
  })
}

test "each tree counts toward the day's 500, and a basket that would pass that is refused whole" {
  set_time_limit(2m)
  play(() => {
    (grower, ann) = (open_nursery(), joined("ann"))
    for name in ["Bramley", "M26"] { recount(grower, name, 1_000) }
    for quantity in [100, 100, 100, 100, 96] { _ = order_lot(ann, quantity, "Bramley") }
    ann.send(Server.orders.write(1, "For the top field."))
    expect order_lot(ann, 4, "Bramley") fails e and e.message.contains("you have 3 left")
    expect counts(grower, "M26").1 == 496
    ann.send(Server.baskets.set_quantity(wish(ann, 0), 3))
    expect ann.send(checking_out(ann)) == 497
    expect ann.send(Server.orders.write(1, "One more")) fails e and e.message.contains("sent 500")
  })
}

test "three baskets and a single order race for seven roots, and each gets all or nothing" {
  play(() => {
    simulate(only: [], () => {
      grower = open_nursery()
      gardeners = ["ann", "bo", "cy", "di"].map(name => joined(name))
      for gardener in gardeners[..3] {
        put_in_basket(gardener, 1, "Bramley")
        put_in_basket(gardener, 3, "Victoria")
      }

      (call, single) = (checking_out(gardeners[0]), ordering(gardeners[3], "Victoria", :loam))
      _ = tasks.map_index(4, i => gardeners[i].post_call(if i < 3 { call } else { single }))
      expect gardeners.map(one => one.send(Server.orders.mine()).size).sorted() == [0, 1, 4, 4]
      expect counts(grower, "Pixy") == (7, 7) and counts(grower, "M26") == (18, 2)
    })
  })
}

test "a basket has all of its pieces once, even if the server crashes or its disk fails" {
  play(() => {
    (grower, ann) = (open_nursery(), joined("ann"))
    put_in_basket(ann, 3, "Williams", soil: :clay)
    (call, same_call) = (checking_out(ann), ann.with_header("idempotency-key", "first-basket"))
    _ = simulate(() => same_call.post_call(call))
    expect same_call.send(call) == 1
    kill()
    start([])
    for name in ["Williams", "Beurré Hardy", "Quince A"] { expect counts(grower, name).1 == 3 }
    expect lines(ann).is_empty() and newest_order(ann).lot == 1
  })
}

// ## On the page

fn add_from_shop(tab: BrowserTab, quantity: Int, variety: Str) {
  tab.click("Choose {variety}")
  tab.type("Quantity", "{quantity}")
  tab.click("Add to basket")
}

fn quantity_of(variety: Str) -> Text { "Quantity of {variety} (Bush, for loam soil)" }

fn set_on_page(tab: BrowserTab, variety: Str, quantity: Int) {
  tab.type(quantity_of(variety), "{quantity}")
  tab.press_in(quantity_of(variety), "tab")
}

test "Ann fills a basket from the shop, and orders it as a lot with one note" {
  play(() => {
    (grower, ann) = (open_nursery(), joined("ann"))
    tab = ann.open_tab("/basket")
    expect tab.is_visible("Your basket is empty.")
    tab.click("Add a tree")
    for (quantity, name) in [(3, "Bramley"), (2, "Victoria"), (1, "Bramley")] {
      add_from_shop(tab, quantity, name)
    }

    tab.click("Basket (6)")
    tab.reload()
    expect [tab.value(quantity_of("Bramley")), tab.value(quantity_of("Victoria"))] == ["4", "2"]
    expect tab.texts(css(".portion")) == ["4 × Bramley on M26", "2 × Victoria on Pixy"]
    expect tab.is_visible("We can make everything in this basket, with no bridge.")
    expect reserves_nothing(grower)

    tab.type("A note for the grower (optional)", "For the paddock")
    tab.click("Order 6 trees")
    expect tab.address() == "/lots/1" and tab.is_visible("Basket") and lines(ann).is_empty()
    for number in 1..=6 {
      found = ann.send(Server.orders.one(number))
      expect found.summary.lot == 1
        and found.summary.tree.root == (if number <= 4 { "M26" } else { "Pixy" })
      expect found.diary.map(line => (line.event, line.remark)) == [(:ordered, "For the paddock")]
    }
  })
}

test "a line shows how many go on each root and bridge, and can be changed or removed" {
  play(() => {
    (grower, ann) = (open_nursery(), joined("ann"))
    recount(grower, "Beurré Hardy", 2)
    recount(grower, "Comice", 2)
    put_in_basket(ann, 5, "Williams")
    put_in_basket(ann, 1, "Stella")
    tab = ann.open_tab("/basket")
    expect tab.texts(css(".portion")).sorted() == [
      "1 × Stella on Gisela 5",
      "1 × Williams on Pyrodwarf",
      "2 × Williams on Quince A, bridged with Beurré Hardy",
      "2 × Williams on Quince A, bridged with Comice",
    ]
    expect tab.is_visible("We can make everything in this basket, with 4 bridges.")

    set_on_page(tab, "Stella", 0)
    expect tab.screen().contains("Enter a quantity of 1 or more.")
    expect lines(ann) == ["5 Williams", "1 Stella"] and tab.value(quantity_of("Stella")) == "0"
    set_on_page(tab, "Stella", 1)
    expect not tab.screen().contains("Enter a quantity of 1 or more.")
    tab.click("Remove Williams (Bush, for loam soil)")
    tab.click("Order 1 tree")
    expect tab.address() == "/trees/1" and newest_order(ann).tree.variety == "Stella"
  })
}

test "Ann is shown what has changed when a Victoria goes, and then when Bramley is renamed" {
  play(() => {
    (grower, ann, bo) = (open_nursery(), joined("ann"), joined("bo"))
    put_in_basket(ann, 1, "Bramley")
    put_in_basket(ann, 7, "Victoria")
    tab = ann.open_tab("/basket")
    tab.set_network(:late_request(2s))
    tab.click("Order 8 trees")
    _ = order_tree(bo, "Victoria", :loam)
    tab.set_network(:ok)
    wait(20s)
    expect counts(grower, "Bramley").1 == 0 and lines(ann) == ["1 Bramley", "7 Victoria"]
    expect tab.is_visible(
      "We can't make all of these. On line 2, at most 6 Victoria would fit with the lines above it."
    )
    expect tab.screen().contains("nothing was reserved") and not tab.is_visible("Order 8 trees")

    set_on_page(tab, "Victoria", 6)
    single = ordering(bo, "Bramley", :loam)
    tab.set_network(:late_request(2s))
    tab.click("Order 7 trees")
    resave(grower, "Bramley", wood => Wood { ..wood, name: "Morello" })
    expect bo.send(single) fails e and e.message.contains("another name or fruit")
    tab.set_network(:ok)
    wait(20s)
    expect tab.screen().contains("another name or fruit") and counts(grower, "Morello").1 == 0
    expect tab.is_visible("Since you added it, Bramley (apple) has become Morello (apple).")
    expect tab.texts(css(".portion")) == ["1 × Morello on M26", "6 × Victoria on Pixy"]

    // The trees changed while they were shown, so the page stops one press to point that out.
    tab.click("Order 7 trees")
    expect tab.screen().contains("has changed since")
    tab.click("Order 7 trees")
    expect ann.send(Server.orders.mine()).size == 7
  })
}

test "an open basket says so when a variety is taken off offer" {
  play(() => {
    (grower, ann) = (open_nursery(), joined("ann"))
    put_in_basket(ann, 2, "Stella")
    tab = ann.open_tab("/basket")
    resave(grower, "Stella", wood => Wood { ..wood, kind: :variety(Variety { is_offered: false }) })
    expect becomes_true(15s, () => tab.is_visible("This is no longer on offer."))
    expect not tab.is_visible("Order 2 trees")
  })
}

test "a quantity that's typed just before the press never orders the old one" {
  play(() => {
    (_, ann) = (open_nursery(), joined("ann"))
    put_in_basket(ann, 4, "Stella")
    tab = ann.open_tab("/basket")
    tab.set_network(each(:late_request(3s), :lost_request(1), :lost_reply(1)))
    tab.type(quantity_of("Stella"), "2")
    tab.click("Order 4 trees")
    wait(1m)
    expect ann.send(Server.orders.mine()).is_empty() and lines(ann) == ["2 Stella"]
  })
}

fn press_order(tab: BrowserTab) { tab.click(css("footer .primary")) }

// The varieties that the order's refusal names.
fn to_correct(tab: BrowserTab) -> List<Text> {
  refusal = tab.texts(css("form:has(textarea) [role=alert]")).join(" ")
  varieties.filter(name => refusal.contains(name))
}

const varieties: List<Text> = ["Discovery", "Bramley"]

test "nothing is ordered while a line shows a quantity that was refused" {
  play(() => {
    (grower, ann) = (open_nursery(), joined("ann"))
    put_in_basket(ann, 5, "Discovery")
    put_in_basket(ann, 2, "Bramley")
    tab = ann.open_tab("/basket")
    typed = each("0", "101", "abc", "")
    tab.type(quantity_of("Discovery"), typed)
    if each(false, true) { tab.press("tab") }
    for _ in 0..2 {
      press_order(tab)
      wait(1s)
      expect reserves_nothing(grower) and lines(ann) == ["5 Discovery", "2 Bramley"]
      expect tab.address() == "/basket" and tab.value(quantity_of("Discovery")) == typed
      expect to_correct(tab) == ["Discovery"]
    }

    tab.type(quantity_of("Discovery"), "2")
    press_order(tab)
    wait(1s)
    if tab.address() == "/basket" { press_order(tab) }
    expect ann.send(Server.orders.mine()).reversed().map(order => order.tree.variety)
      == ["Discovery", "Discovery", "Bramley", "Bramley"]
    expect counts(grower, "M26") == (18, 4)
  })
}

test "each line has its own reason, which goes when that line is corrected in any digits" {
  play(() => {
    (_, ann) = (open_nursery(), joined("ann"))
    put_in_basket(ann, 5, "Discovery")
    put_in_basket(ann, 2, "Bramley")
    tab = ann.open_tab("/basket")
    tab.type(quantity_of("Discovery"), "0")
    tab.type(quantity_of("Bramley"), "1.5")
    press_order(tab)
    expect tab.texts(css(".refusal")) == ["Enter a quantity of 1 or more.", "Enter a whole number."]
    expect to_correct(tab) == ["Discovery", "Bramley"]

    tab.type(quantity_of("Discovery"), "٣")
    tab.press_in(quantity_of("Discovery"), "enter")
    expect tab.value(quantity_of("Discovery")) == "3"
    expect tab.texts(css(".refusal")) == ["Enter a whole number."]
    expect ann.send(Server.baskets.size()) == 5
  })
}

test "a line that's removed elsewhere and added again keeps what was typed, but not the reason" {
  play(() => {
    (_, ann) = (open_nursery(), joined("ann"))
    put_in_basket(ann, 5, "Discovery")
    tab = ann.open_tab("/basket")
    set_on_page(tab, "Discovery", 0)
    expect tab.count(css(".refusal")) == 1
    ann.send(Server.baskets.remove(wish(ann, 0)))
    expect becomes_true(15s, () => tab.is_visible("Your basket is empty."))
    put_in_basket(ann, 2, "Discovery")
    wait(15s)
    expect tab.value(quantity_of("Discovery")) == "0" and tab.count(css(".refusal")) == 0
    press_order(tab)
    expect to_correct(tab) == ["Discovery"]
  })
}

test "a line whose quantity was refused can be removed, and the rest ordered" {
  play(() => {
    (_, ann) = (open_nursery(), joined("ann"))
    put_in_basket(ann, 5, "Discovery")
    put_in_basket(ann, 2, "Bramley")
    tab = ann.open_tab("/basket")
    tab.type(quantity_of("Discovery"), "0")
    if each(false, true) { tab.press("tab") }
    tab.click("Remove Discovery (Bush, for loam soil)")
    expect lines(ann) == ["2 Bramley"] and not tab.is_visible("Dismiss")
    tab.click("Order 2 trees")
    expect tab.address() == "/lots/1"
  })
}

test "a line that's removed by its own button and added again shows its new quantity" {
  play(() => {
    (_, ann) = (open_nursery(), joined("ann"))
    put_in_basket(ann, 5, "Discovery")
    tab = ann.open_tab("/basket")
    set_on_page(tab, "Discovery", 0)
    tab.click("Remove Discovery (Bush, for loam soil)")
    put_in_basket(ann, 2, "Discovery")
    wait(15s)
    expect tab.value(quantity_of("Discovery")) == "2" and tab.count(css(".refusal")) == 0
  })
}

test "a quantity that couldn't be sent stops the order until it's entered again" {
  play(() => {
    (grower, ann) = (open_nursery(), joined("ann"))
    put_in_basket(ann, 5, "Discovery")
    put_in_basket(ann, 2, "Bramley")
    tab = ann.open_tab("/basket")
    tab.set_network(:offline)
    set_on_page(tab, "Bramley", 1)
    wait(1m)
    tab.set_network(:ok)
    wait(20s)
    tab.click("Order 7 trees")
    expect reserves_nothing(grower) and to_correct(tab) == ["Bramley"]

    tab.press_in(quantity_of("Bramley"), each("tab", "enter"))
    tab.click("Order 6 trees")
    expect counts(grower, "Discovery").1 == 5 and counts(grower, "Bramley").1 == 1
  })
}

test "a quantity that's typed while another is on its way isn't lost" {
  play(() => {
    (_, ann) = (open_nursery(), joined("ann"))
    put_in_basket(ann, 5, "Discovery")
    tab = ann.open_tab("/basket")
    tab.set_network(:late_request(1s))
    set_on_page(tab, "Discovery", 3)
    last = each(4, 5)
    set_on_page(tab, "Discovery", last)
    wait(5s)
    tab.click("Order 3 trees")
    expect to_correct(tab) == ["Discovery"] and tab.value(quantity_of("Discovery")) == "{last}"
    tab.press_in(quantity_of("Discovery"), "enter")
    tab.click("Order {last} trees")
    expect ann.send(Server.orders.mine()).size == last
  })
}

test "a slow press still lands, though the line's refusal comes while the button is down" {
  play(() => {
    (_, ann) = (open_nursery(), joined("ann"))
    put_in_basket(ann, 5, "Discovery")
    tab = ann.open_tab("/basket")
    tab.type(quantity_of("Discovery"), each("0", "abc"))
    tab.point_at("Order 5 trees", 20.0, 5.0)
    tab.pointer_down()
    wait(200ms)
    tab.pointer_up()
    expect to_correct(tab) == ["Discovery"]
  })
}

table Entry | typed: Str {
  one       | "1"
  two       | "2"
  five      | "5"
  zero      | "0"
  negative  | "-1"
  too_many  | "100"
  huge      | "99999999999999999999"
  fraction  | "1.5"
  word      | "abc"
  blank     | ""
}

type Row = Int where 0 <= it <= 1

type Move =
  | enter(Row, Entry)
  | leave_field
  | press_enter
  | add_elsewhere(Row)
  | delay
  | disconnect
  | pause
  | order

test "whatever is typed, and whatever the connection does, just the quantities shown are ordered" (
  moves: [Move; 8],
) {
  set_time_limit(5m)
  play(() => {
    (_, ann) = (open_nursery(), joined("ann"))
    put_in_basket(ann, 5, "Discovery")
    put_in_basket(ann, 2, "Bramley")
    tab = ann.open_tab("/basket")
    for move in moves {
      match move {
        :enter(row, entry) => tab.type(quantity_of(varieties[row]), entry.typed)
        :leave_field => tab.click(css("textarea"))
        :press_enter => tab.press_in(quantity_of("Discovery"), "enter")
        :add_elsewhere(row) => put_in_basket(ann, 1, varieties[row])
        :delay => tab.set_network(:late_request(3s), optional: true)
        :disconnect => tab.set_network(:offline, optional: true)
        :pause => wait(40s)
        :order => if orders_as_shown(tab, ann) { return }
      }
    }

    if orders_as_shown(tab, ann) { return }

    // Whatever went before, it can be put right. Each line's save, and the order, may be stopped
    // once to point out a change that was made elsewhere.
    for name in varieties + varieties { set_on_page(tab, name, 3) }
    expect orders_as_shown(tab, ann) or orders_as_shown(tab, ann)
  })
}

// Presses the order button, and returns whether that ordered anything.
fn orders_as_shown(tab: BrowserTab, gardener: TestClient) -> Bool {
  shown = varieties.map(name => tab.value(quantity_of(name)))
  press_order(tab)
  tab.set_network(:ok)
  wait(40s)
  mine = gardener.send(Server.orders.mine())
  if mine.is_empty() { return false }
  expect varieties.map(name => "{mine.count(order => order.tree.variety == name)}") == shown
  true
}

test "the basket's lines, its notice and its note's box are as wide as each other" {
  play(() => {
    (_, ann) = (open_nursery(), joined("ann"))
    put_in_basket(ann, 2, "Bramley")
    tab = ann.open_tab("/basket")
    tab.resize(each(1280, 390), 800)
    lines = tab.bounding_box(css(".list"))
    for part in [css(".alert"), css("textarea")] {
      box = tab.bounding_box(part)
      expect (box.x, box.width) == (lines.x, lines.width)
    }
  })
}
