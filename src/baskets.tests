import tasks
import server/scenarios { TestClient, kill, start }
import ../share/garden { Height, Soil }
import ./account { joined }
import ./helpers { counts, order_tree, put_in_basket, recount, request_for, resave, stocked }
import ./main { play }
import ./sample { open_nursery }
import ./stock
import ./wood { Variety, Wood }

with scenarios

fn lines(gardener: TestClient) -> List<Text> {
  gardener.send(Server.baskets.contents()).items
    .map(item => "{item.wish.quantity} {item.label.name}")
}

fn answer(gardener: TestClient) -> Answer { gardener.send(Server.baskets.contents()).answer }

fn wish(gardener: TestClient, line: Int) -> Seen<Wish> {
  Seen.of(gardener.send(Server.baskets.contents()).items[line].wish)
}

// Each tree's woods, from the top down.
fn woods(gardener: TestClient) -> List<Text> {
  :yes(found) = answer(gardener) else panic("the basket can't be ordered")
  found.map(one => {
    tree = one.choice.tree
    [some(tree.variety), tree.bridge, tree.root].filter_map(name => name).join("/")
  })
}

test "lines for the same tree merge, outlast a restart, and reserve nothing" {
  play(() => {
    (grower, ann) = (open_nursery(), joined("ann"))
    for (quantity, name) in [(3, "Bramley"), (2, "Victoria"), (1, "Bramley")] {
      put_in_basket(ann, quantity, name)
    }

    put_in_basket(ann, 5, "Bramley", soil: :clay)
    kill()
    start([])
    expect lines(ann) == ["4 Bramley", "2 Victoria", "5 Bramley"] and lines(joined("bo")).is_empty()
    expect grower.send(Server.stock.list()).all(stocked => stocked.reserved == 0)

    (first, second) = (wish(ann, 0), wish(ann, 1))
    ann.send(Server.baskets.set_quantity(first, 7))
    ann.send(Server.baskets.remove(second))
    expect lines(ann) == ["7 Bramley", "5 Bramley"] and ann.send(Server.baskets.size()) == 12

    // Another tab still shows the lines as they were.
    expect ann.send(Server.baskets.remove(first)) fails e and e.code == "changed_elsewhere"
    expect ann.send(Server.baskets.set_quantity(second, 1)) fails e and e.kind is :not_found
  })
}

test "the only root for chalk goes to the Conference, whichever line comes first" {
  play(() => {
    (_, ann, bo) = (open_nursery(), joined("ann"), joined("bo"))
    put_in_basket(ann, 1, "Williams")
    expect woods(ann) == ["Williams/Pyrodwarf"]
    put_in_basket(ann, 1, "Conference", soil: :chalk)
    expect woods(ann) == ["Williams/Beurré Hardy/Quince A", "Conference/Pyrodwarf"]

    put_in_basket(bo, 1, "Conference", soil: :chalk)
    put_in_basket(bo, 1, "Williams")
    expect woods(bo) == ["Conference/Pyrodwarf", "Williams/Beurré Hardy/Quince A"]
  })
}

test "a Conference leaves the Pyrodwarf to a Williams, which then needs no bridge" {
  play(() => {
    (grower, ann) = (open_nursery(), joined("ann"))
    recount(grower, "Quince A", 1)
    for name in ["Conference", "Williams"] { put_in_basket(ann, 1, name) }
    expect woods(ann) == ["Conference/Quince A", "Williams/Pyrodwarf"]
  })
}

test "a basket is planned from the free wood, and names the first line that doesn't fit" {
  play(() => {
    (_, ann, bo) = (open_nursery(), joined("ann"), joined("bo"))
    _ = order_tree(bo, "Williams", :loam)
    put_in_basket(ann, 2, "Bramley")
    put_in_basket(ann, 1, "Conference", soil: :chalk)
    put_in_basket(ann, 9, "Victoria")
    expect answer(ann) == :short(1, 0)
    ann.send(Server.baskets.remove(wish(ann, 1)))
    expect answer(ann) == :short(1, 7)
  })
}

test "a 21st line, a 101st tree and a quantity below 1 are refused, even for a grower" {
  play(() => {
    grower = open_nursery()
    who = if each(true, false) { joined("ann") } else { copy grower }
    bramley = request_for(who, "Bramley")
    for quantity in [0, -1, Int.min_value()] {
      expect who.send(Server.baskets.add(bramley, quantity)) fails e
        and e.message == "Enter a quantity of 1 or more."
    }

    for height in Height.all {
      for soil in Soil.all {
        who.send(Server.baskets.add(Request { ..bramley, height, soil }, 4))
      }
    }

    expect put_in_basket(who, 1, "Victoria") fails e and e.message.contains("up to 20 lines")
    who.send(Server.baskets.add(bramley, 20))
    for quantity in [1, Int.max_value()] {
      expect who.send(Server.baskets.add(bramley, quantity)) fails e
        and e.message == "A basket holds up to 100 trees."
    }

    for quantity in [5, 0, -1] {
      expect who.send(Server.baskets.set_quantity(wish(who, 0), quantity)) fails e
        and e.kind is :invalid
    }

    expect who.send(Server.baskets.add(bramley, -1)) fails e and e.kind is :invalid
    expect who.send(Server.baskets.size()) == 100
  })
}

test "three tabs fill one basket at once, and it takes only what fits" {
  play(() => {
    simulate(only: [], () => {
      (_, ann) = (open_nursery(), joined("ann"))
      call = Server.baskets.add(request_for(ann, "Bramley"), 40)
      replies = tasks.map_index(3, _ => ann.post_call(call))
      expect replies.count(reply => reply.contains("up to 100 trees")) == 1
      expect lines(ann) == ["80 Bramley"]
    })
  })
}

test "a variety that's off offer can't be added, and a line that has it says so" {
  play(() => {
    (grower, ann) = (open_nursery(), joined("ann"))
    stella = request_for(ann, "Stella")
    for name in ["Bramley", "Stella"] { put_in_basket(ann, 1, name) }
    if each(true, false) {
      resave(grower, "Stella", wood => Wood {
        ..wood,
        kind: :variety(Variety { is_offered: false }),
      })
    } else {
      grower.send(Server.stock.remove(Seen.of(stocked(grower, "Stella"))))
    }

    expect ann.send(Server.baskets.add(stella, 1)) fails e and e.kind is :not_found
    found = ann.send(Server.baskets.contents())
    expect found.answer is :off_offer and found.items.map(item => item.is_offered) == [true, false]
    expect lines(ann) == ["1 Bramley", "1 Stella"]
    ann.send(Server.baskets.remove(wish(ann, 1)))
    expect woods(ann) == ["Bramley/M26"]
  })
}
