import tasks
import test_tabs { BrowserTab, css }
import server/scenarios { TestClient, wait }
import ./account { joined }
import ./desk
import ./helpers {
  canceling, counts, mark_all, mark_off, newest_order, order_lot, order_stages, order_tree, recount,
  stocked, ticked,
}
import ./main { play }
import ./pairs
import ./people { invited }
import ./sample { open_nursery }

with scenarios, test_tabs

fn pile(tab: BrowserTab, title: Str) -> List<Text> { tab.texts(css("[aria-label='{title}'] li")) }

fn tab_counts(tab: BrowserTab) -> List<Text> { tab.texts(css("[role=tab] .badge")) }

test "the bench list has each waiting tree, and adds up the wood to fetch" {
  play(() => {
    (grower, ann, bo) = (open_nursery(), joined("ann"), joined("bo"))
    tab = grower.open_tab("/bench")
    expect tab.is_visible("The bench is clear.")
    _ = order_tree(ann, "Williams", :clay)
    _ = order_tree(bo, "Comice", :clay)
    _ = order_tree(bo, "Williams", :loam)
    mark_off(grower, order_tree(ann, "Bramley", :loam), :graft)
    _ = order_tree(ann, "Stella", :loam)
    ann.send(canceling(newest_order(ann)))

    tab.reload()
    expect tab_counts(tab) == ["3", "1", "0", "0"]
    expect pile(tab, "Roots to lift") == ["1 × Pyrodwarf", "2 × Quince A"]
    expect pile(tab, "Bridges to cut") == ["1 × Beurré Hardy"]
    expect pile(tab, "Varieties to cut") == ["1 × Comice", "2 × Williams"]
    expect tab.texts(css("td")).chunks(6).map(row => row[..5].join(", ")) == [
      "No. 1, Williams, Beurré Hardy, Quince A, ann ann@example.com",
      "No. 2, Comice, Direct, Quince A, bo bo@example.com",
      "No. 3, Williams, Direct, Pyrodwarf, bo bo@example.com",
    ]
  })
}

test "the orders' numbers end where their heading does" {
  play(() => {
    (grower, ann) = (open_nursery(), joined("ann"))
    _ = order_lot(ann, 10, "Bramley")
    tab = grower.open_tab("/bench")
    heading = tab.bounding_box(css("th:first-child button > span:first-child"))
    for number in [1, 10] {
      link = tab.bounding_box("Open order {number}")
      expect (link.x + link.width - heading.x - heading.width).abs() < 1.0
    }
  })
}

test "a tree goes from the bench to its gardener, and its pieces leave the stock once" {
  play(() => {
    (grower, ann) = (open_nursery(), joined("ann"))
    _ = order_tree(ann, "Williams", :clay)
    tab = grower.open_tab("/bench")
    tab.click("Mark grafted: order 1")
    expect ann.open_tab("/trees/1").texts(css(".progress .done")) == ["Wood reserved", "Grafted"]
    tab.click("Healing 1")
    tab.click("It took: order 1")
    expect ann.open_tab("/trees").texts(css("main .badge")) == ["Ready to collect"]
    tab.click("Ready 1")
    tab.click("Mark collected: order 1")
    expect tab_counts(tab) == ["0", "0", "0", "0"] and newest_order(ann).stage is :collected
    expect counts(grower, "Williams") == (5, 0) and counts(grower, "Beurré Hardy") == (14, 0)
    expect counts(grower, "Quince A") == (9, 0)
  })
}

test "a mark that was a slip can be undone at once, or later from the order's screen" {
  play(() => {
    (grower, ann) = (open_nursery(), joined("ann"))
    _ = order_tree(ann, "Williams", :loam)
    tab = grower.open_tab("/bench")
    tab.click("Mark grafted: order 1")
    tab.click("Undo")
    expect counts(grower, "Pyrodwarf") == (1, 1) and counts(grower, "Williams") == (6, 1)

    tab.visit("/trees/1")
    for label in [
      "Mark grafted", "It took", "Mark collected", "Not collected yet", "Not ready yet",
      "Not grafted yet",
    ] {
      tab.click("{label}: order 1")
    }

    expect newest_order(ann).stage is :waiting and counts(grower, "Pyrodwarf") == (1, 1)
  })
}

test "a graft that fails gets fresh wood, or goes on hold if there's none" {
  play(() => {
    (grower, ann) = (open_nursery(), joined("ann"))
    mark_off(grower, order_tree(ann, "Bramley", :loam), :graft)
    mark_off(grower, order_tree(ann, "Williams", :chalk), :graft)
    tab = grower.open_tab("/bench?tab=healing")
    for number in 1..=2 {
      tab.click("It failed: order {number}")
      tab.click("Yes, it failed")
    }

    expect tab_counts(tab) == ["1", "0", "0", "1"] and counts(grower, "M26") == (17, 1)
    tab.click("On hold 1")
    expect tab.texts(css("td"))[..4]
      == ["No. 2", "Williams", "Bush, for chalk soil", "ann ann@example.com"]
  })
}

test "a bridged tree can be switched to a direct root once one is free" {
  play(() => {
    (grower, ann, bo) = (open_nursery(), joined("ann"), joined("bo"))
    for gardener in [copy ann, copy bo] { _ = order_tree(gardener, "Williams", :loam) }
    expect grower.send(Server.bench.jobs()).all(job => job.direct_root is none)
    taken = Seen.of(DirectRoot { id: stocked(grower, "Pyrodwarf").id, name: "Pyrodwarf" })
    expect grower.send(Server.bench.drop_bridge(Seen.of(newest_order(bo).version), taken)) fails e
      and e.message == "This tree can no longer go straight onto that root."

    ann.send(canceling(newest_order(ann)))
    tab = grower.open_tab("/bench")
    expect tab.is_visible(
      "Order 2 no longer needs its bridge. Williams can go straight onto Pyrodwarf."
    )
    tab.click("Graft order 2 directly")
    expect pile(tab, "Roots to lift") == ["1 × Pyrodwarf"]
      and pile(tab, "Bridges to cut").is_empty()
    expect counts(grower, "Beurré Hardy") == (15, 0) and counts(grower, "Quince A") == (10, 0)
  })
}

test "an order's own screen tells a grower of a needless bridge, which they may drop or graft" {
  play(() => {
    (grower, ann) = (open_nursery(), joined("ann"))
    recount(grower, "Pyrodwarf", 0)
    _ = order_tree(ann, "Williams", :loam)
    tab = grower.open_tab("/trees/1")
    expect not tab.is_visible("Graft order 1 directly")
    recount(grower, "Pyrodwarf", 1)
    tab.reload()
    notice = "Order 1 no longer needs its bridge. Williams can go straight onto Pyrodwarf."
    expect tab.is_visible(notice)
    expect not ann.open_tab("/trees/1").screen().contains("Pyrodwarf")
    expect ann.send(Server.desk.for_order(each(1, 99))) is none

    is_dropped = each(true, false)
    tab.click(if is_dropped { "Graft order 1 directly" } else { "Mark grafted: order 1" })
    expect not tab.is_visible(notice)
    woods = ["Pyrodwarf", "Beurré Hardy", "Quince A"].map(name => counts(grower, name))
    if is_dropped {
      expect woods == [(1, 1), (15, 0), (10, 0)] and newest_order(ann).stage is :waiting
    } else {
      expect woods == [(1, 0), (14, 0), (9, 0)] and newest_order(ann).tree.bridge == "Beurré Hardy"
    }
  })
}

test "a tree can go straight onto the root that it has, though that's the last one" {
  play(() => {
    (grower, ann) = (open_nursery(), joined("ann"))
    recount(grower, "Pyrodwarf", 0)
    _ = order_tree(ann, "Williams", :loam)
    expect counts(grower, "Beurré Hardy") == (15, 1)
    grower.send(
      Server.pairs.approve(stocked(grower, "Williams").id, stocked(grower, "Quince A").id)
    )
    recount(grower, "Quince A", 1)
    tab = grower.open_tab("/bench")
    expect tab.is_visible(
      "Order 1 no longer needs its bridge. Williams can go straight onto Quince A."
    )
    tab.click("Graft order 1 directly")
    expect counts(grower, "Quince A") == (1, 1) and counts(grower, "Beurré Hardy") == (15, 0)
    expect ann.open_tab("/trees/1").texts(css(".diary strong"))[1] == "Other wood reserved"
  })
}

test "a tree that loses its bridge goes onto the root that the grower was shown, or stays as it is" {
  play(() => {
    (grower, ann) = (open_nursery(), joined("ann"))
    recount(grower, "Pyrodwarf", 0)
    _ = order_tree(ann, "Williams", :loam)
    recount(grower, "Pyrodwarf", 1)
    tab = grower.open_tab("/bench")
    expect tab.has_text(css(".alert.success"), "can go straight onto Pyrodwarf.")

    // While the press is on its way, a more plentiful root becomes possible.
    tab.set_network(:late_request(5s))
    tab.click("Graft order 1 directly")
    grower.send(
      Server.pairs.approve(stocked(grower, "Williams").id, stocked(grower, "Quince A").id)
    )
    is_lost = each(false, true)
    if is_lost { recount(grower, "Pyrodwarf", 0) }
    wait(20s)
    tree = newest_order(ann).tree
    expect if is_lost { tree.bridge == "Beurré Hardy" } else { tree.root == "Pyrodwarf" }
  })
}

test "two growers mark the same tree at once, and its wood is used up once" {
  play(() => {
    simulate(only: [], () => {
      (growers, ann) = ([open_nursery(), invited("gus", :grower).0], joined("ann"))
      _ = order_tree(ann, "Bramley", :loam)
      call = Server.bench.mark(Seen.of(newest_order(ann).version), :graft)
      replies = tasks.map_index(2, i => growers[i].post_call(call))
      expect replies.count(reply => reply.contains("Nothing was marked.")) == 1
      expect counts(growers[0], "M26") == (17, 0)
    })
  })
}

test "whichever of a cancel and a graft comes second is told what happened" {
  play(() => {
    (grower, ann) = (open_nursery(), joined("ann"))
    _ = order_tree(ann, "Bramley", :loam)
    first = newest_order(ann)
    ann.send(canceling(first))
    expect grower.send(Server.bench.mark(Seen.of(first.version), :graft)) fails e
      and e.message.contains("is now at “Canceled”")

    number = order_tree(ann, "Bramley", :loam)
    second = newest_order(ann)
    mark_off(grower, number, :graft)
    expect not ann.open_tab("/trees/{number}").is_visible("Cancel this order")
    expect ann.send(canceling(second)) fails e
      and e.message == "This tree has been grafted, so only the nursery can cancel it."
    grower.send(canceling(newest_order(ann)))
    expect counts(grower, "M26") == (17, 0)
  })
}

test "no step can be skipped, and a gardener can't mark their own tree off" {
  play(() => {
    (grower, ann) = (open_nursery(), joined("ann"))
    number = order_tree(ann, "Bramley", :loam)
    for step in Step.all.filter(it => it is not :graft) {
      expect mark_off(grower, number, step) fails e and e.message.contains("doesn't fit order 1")
    }

    expect not ann.open_tab("/trees/1").is_visible("Mark grafted: order 1")
    expect mark_off(ann, number, :graft) fails e and e.kind is :forbidden
    expect ann.send(Server.bench.jobs()) fails e and e.kind is :forbidden
  })
}

// ## Several at once

test "trees that fail together get what wood there is oldest first, however they were ticked" {
  play(() => {
    (grower, ann) = (open_nursery(), joined("ann"))
    _ = order_lot(ann, 4, "Victoria")
    mark_all(grower, [1, 2, 3], :graft)
    expect counts(grower, "Pixy") == (4, 1) and counts(grower, "Victoria") == (9, 1)
    recount(grower, "Pixy", 3)
    mark_all(grower, [3, 1, 2], :fail_to_take)
    expect order_stages(grower) == [:waiting, :waiting, :on_hold, :waiting]
      and counts(grower, "Pixy") == (3, 3)
    expect ann.send(Server.orders.one(2)).diary.map(line => line.event)
      == [:ordered, :marked(:graft), :marked(:fail_to_take), :replanned]
  })
}

test "none is marked if any has changed, is at another stage, or is there twice" {
  play(() => {
    (grower, ann) = (open_nursery(), joined("ann"))
    _ = order_lot(ann, 5, "Victoria")
    stale = ticked(grower, [5, 1, 2, 3, 4])
    for step in [Step.graft, :undo_graft] { mark_off(grower, 1, step) }
    for number in [3, 5] { mark_off(grower, number, :graft) }
    expect grower.send(Server.bench.mark_all(stale, :graft)) fails e
      and e.message == "Orders 1, 3 and 5 have changed meanwhile, so nothing was marked."

    wrong: List<List<Int>> = [[2, 3], [2, 2], []]
    for numbers in wrong {
      expect mark_all(grower, numbers, :graft) fails e and e.kind is :invalid
    }

    expect mark_all(ann, [2], :graft) fails e and e.kind is :forbidden
    expect order_stages(grower) == [:waiting, :waiting, :grafted, :waiting, :grafted]
    expect counts(grower, "Pixy") == (5, 3)
  })
}

test "two growers mark trees that overlap at once, and only one's are marked" {
  play(() => {
    simulate(only: [], () => {
      (growers, ann) = ([open_nursery(), invited("gus", :grower).0], joined("ann"))
      _ = order_lot(ann, 3, "Bramley")
      marks =
        [1, 2].map(first => Server.bench.mark_all(ticked(growers[0], [first, first + 1]), :graft))
      replies = tasks.map_index(2, i => growers[i].post_call(marks[i]))
      expect replies.count(reply => reply.contains("Order 2 has changed")) == 1
      expect counts(growers[0], "M26") == (16, 1)
    })
  })
}

test "a grower ticks a lot, is told which order has changed, and marks the rest" {
  play(() => {
    (grower, ann) = (open_nursery(), joined("ann"))
    _ = order_lot(ann, 4, "Victoria")
    _ = order_lot(ann, 2, "Bramley")
    tab = grower.open_tab("/bench")
    tab.click("Tick all of order 2's lot")
    expect tab.is_visible("4 orders ticked") and not tab.is_checked("Tick order 5")

    // The canceled order has left the list by the time of the press, or not quite.
    ann.send(canceling(ann.send(Server.orders.one(4)).summary))
    wait(each(0s, 20s))
    tab.click("Mark grafted: the ticked orders")
    expect tab.is_visible("Order 4 has changed meanwhile, so nothing was marked.")
    expect not order_stages(grower).has(:grafted) and tab.is_visible("3 orders ticked")

    tab.click("Mark grafted: the ticked orders")
    expect tab_counts(tab) == ["2", "3", "0", "0"] and tab.count(css(".tick-bar")) == 0
    expect counts(grower, "Pixy") == (4, 0) and counts(grower, "Victoria") == (9, 0)
    tab.click("Undo")
    expect tab_counts(tab) == ["5", "0", "0", "0"] and counts(grower, "Pixy") == (7, 3)
  })
}

test "ticked orders can be given each mark, and the ticks don't follow to another stage" {
  play(() => {
    (grower, ann) = (open_nursery(), joined("ann"))
    for _ in 0..5 { _ = order_tree(ann, "Bramley", :loam) }
    mark_all(grower, [1, 2, 3, 4, 5], :graft)
    tab = grower.open_tab("/bench?tab=healing")
    for number in [1, 2, 3, 3] { tab.click("Tick order {number}") }
    tab.click("It took: the ticked orders")
    for number in [3, 4] { tab.click("Tick order {number}") }
    tab.click("It failed: the ticked orders")
    tab.click("Yes, mark as failed")
    tab.click("Tick order 5")
    tab.click("Ready 2")
    for number in [1, 2] { tab.click("Tick order {number}") }
    tab.click("Mark collected: the ticked orders")
    expect order_stages(grower) == [:collected, :collected, :waiting, :waiting, :grafted]
  })
}

test "a grower is told of a ticked order that has got other wood, or has left an empty list" {
  play(() => {
    (grower, ann) = (open_nursery(), joined("ann"))
    _ = order_tree(ann, "Williams", :loam)
    tab = grower.open_tab("/bench")
    tab.click("Tick order 1")
    recount(grower, each("Pyrodwarf", "Williams"), 0)
    wait(20s)
    tab.click("Mark grafted: the ticked orders")
    expect tab.is_visible("Order 1 has changed meanwhile, so nothing was marked.")
    expect tab.is_visible("0 orders ticked") and not order_stages(grower).has(:grafted)
  })
}

test "marks aren't taken back together if a count would pass its limit, though one alone can be" {
  play(() => {
    (grower, ann) = (open_nursery(), joined("ann"))
    _ = order_lot(ann, 2, "Bramley")
    mark_all(grower, [1, 2], :graft)
    recount(grower, "M26", 999_999)
    expect mark_all(grower, [1, 2], :undo_graft) fails e
      and e.message == "The count of M26 can't go any higher."
    expect order_stages(grower) == [:grafted, :grafted]
    expect counts(grower, "M26") == (999_999, 0) and counts(grower, "Bramley") == (18, 0)

    mark_off(grower, 1, :undo_graft)
    expect counts(grower, "M26") == (1_000_000, 1) and counts(grower, "Bramley") == (19, 1)
  })
}

// ## Offers to undo

const undo_button = css("button", text: "Undo")

test "an order's own mark and a mark of ticked orders each have an Undo" {
  play(() => {
    (grower, ann) = (open_nursery(), joined("ann"))
    _ = order_tree(ann, "Bramley", :loam)
    _ = order_lot(ann, 2, "Victoria")
    tab = grower.open_tab("/bench")
    tab.click("Mark grafted: order 1")
    tab.click("Tick all of order 2's lot")
    tab.click("Mark grafted: the ticked orders")
    expect tab.is_visible("Order 1: Grafted") and tab.is_visible("2 orders: Grafted")
    expect tab.count(undo_button) == 2
  })
}

test "only the last order that was marked by its own button has an Undo" {
  play(() => {
    (grower, ann) = (open_nursery(), joined("ann"))
    _ = order_lot(ann, 2, "Bramley")
    tab = grower.open_tab("/bench")
    for number in [1, 2] { tab.click("Mark grafted: order {number}") }
    expect tab.is_visible("Order 2: Grafted") and not tab.is_visible("Order 1: Grafted")
    expect tab.count(undo_button) == 1
    tab.click("Undo")
    expect order_stages(grower) == [:grafted, :waiting] and counts(grower, "M26") == (17, 1)
  })
}

test "a failure takes away the Undo of the last mark that was made in the same way" {
  play(() => {
    (grower, ann) = (open_nursery(), joined("ann"))
    _ = order_lot(ann, 2, "Bramley")
    tab = grower.open_tab("/bench")
    for label in [
      "Mark grafted: order 1",
      "Tick order 2",
      "Mark grafted: the ticked orders",
      "Healing 2",
    ] {
      tab.click(label)
    }

    is_ticked = each(false, true)
    presses: List<Text> = if is_ticked {
      ["Tick order 2", "It failed: the ticked orders", "Yes, mark as failed"]
    } else {
      ["It failed: order 1", "Yes, it failed"]
    }

    for label in presses { tab.click(label) }
    expect tab.is_visible("Order 1: Grafted") == is_ticked
    expect tab.is_visible("1 order: Grafted") != is_ticked
  })
}

test "an Undo that comes too late is refused in the words for one order, or for several" {
  play(() => {
    (grower, ann) = (open_nursery(), joined("ann"))
    _ = order_tree(ann, "Bramley", :loam)
    tab = grower.open_tab("/bench")
    is_ticked = each(false, true)
    if is_ticked { tab.click("Tick order 1") }
    tab.click(if is_ticked { "Mark grafted: the ticked orders" } else { "Mark grafted: order 1" })
    mark_off(grower, 1, :take_well)
    tab.click("Undo")
    refusal = if is_ticked { "has changed meanwhile" } else { "has changed since you saw it" }
    expect tab.screen().contains("Order 1 {refusal}") and order_stages(grower) == [:ready]
  })
}

// ## Pages

// Opens the bench list with this many Bramleys to graft, at 25 to a page.
fn long_bench(grower: TestClient, gardener: TestClient, size: Int) -> BrowserTab {
  for name in ["Bramley", "M26"] { recount(grower, name, 500) }
  for quantity in [100, size - 100] { _ = order_lot(gardener, quantity, "Bramley") }
  tab = grower.open_tab("/bench")
  tab.type("Rows per page", "25")
  tab
}

fn showing(tab: BrowserTab) -> List<Int> {
  tab.texts(css("a[aria-label^='Open order']"))
    .filter_map(text => text.replace("No. ", "").to_int())
}

fn can_press(tab: BrowserTab, label: Str) -> Bool {
  tab.is_visible(label) and tab.is_enabled(label)
}

// Every order that the grower can page to, from the first page to the last.
fn reachable(tab: BrowserTab) -> List<Int> {
  while can_press(tab, "Previous page") { tab.click("Previous page") }
  var found = showing(tab)
  while can_press(tab, "Next page") {
    tab.click("Next page")
    found.append(showing(tab))
  }

  found
}

fn from_to(first: Int, last: Int) -> List<Int> { List.filled_by(last - first + 1, i => first + i) }

test "the pages stay when a mark leaves 100 orders at 25 to a page" {
  play(() => {
    tab = long_bench(open_nursery(), joined("ann"), 101)
    tab.click("Page 2")
    tab.click("Mark grafted: order 26")
    expect showing(tab) == from_to(27, 51) and tab.is_visible("26–50 of 100")
    expect reachable(tab) == from_to(1, 25) + from_to(27, 101)
  })
}

test "the list shows orders again when the only one on its last page is canceled" {
  play(() => {
    (grower, ann) = (open_nursery(), joined("ann"))
    tab = long_bench(grower, ann, 101)
    tab.click("Page 5")
    expect showing(tab) == [101]
    ann.send(canceling(newest_order(ann)))
    wait(15s)
    expect showing(tab) == from_to(76, 100) and tab.is_visible("76–100 of 100")
    expect reachable(tab) == from_to(1, 100)
  })
}

table PageSize | rows: Int {
  ten          | 10
  twenty_five  | 25
  fifty        | 50
  hundred      | 100
}

// A few orders or many, so that the list ends up on each side of each size of page.
table Amount | orders: Int {
  one        | 1
  few        | 15
  half       | 50
  most       | 90
}

type Move = resize(PageSize) | next_page | order(Amount) | graft(Amount) | recount(Amount)

test "however a stage's length changes, its list says how long it is and can be paged through" (
  moves: [Move; 4],
) {
  set_time_limit(5m)
  play(() => {
    (grower, ann) = (open_nursery(), joined("ann"))
    tab = long_bench(grower, ann, 101)
    for move in moves {
      match move {
        :resize(size) => if tab.is_visible("Rows per page") {
          tab.type("Rows per page", "{size.rows}")
        }
        :next_page => if can_press(tab, "Next page") { tab.click("Next page") }
        :order(amount) => {
          recount(grower, "M26", 500)
          _ = order_lot(ann, amount.orders, "Bramley")
        }
        :graft(amount) => {
          numbers = waiting(ann)
          if numbers.size < amount.orders { continue }
          mark_all(grower, numbers[..amount.orders], :graft)
        }
        :recount(amount) => recount(grower, "M26", amount.orders)
      }

      wait(5s)
      (shown, size) = (showing(tab).size, waiting(ann).size)
      expect shown == size or (shown > 0 and tab.screen().contains(" of {size}\n"))
    }

    expect reachable(tab) == waiting(ann)
  })
}

fn waiting(gardener: TestClient) -> List<Int> {
  gardener.send(Server.orders.mine())
    .reversed()
    .filter(order => order.stage is :waiting)
    .map(order => order.number)
}
