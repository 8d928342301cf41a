import test_tabs { css }
import server/scenarios { TestClient }
import ./account { joined, signed_in }
import ./helpers { counts }
import ./main { play }
import ./pairs
import ./planner { Catalog }

// Loads the sample, and returns the grower who did. Most scenes start with this.
pub fn open_nursery() -> TestClient {
  grower = signed_in("admin")
  grower.send(Server.sample.load())
  grower
}

// The sample as the planner sees it, with each wood's name for its id.
pub fn sample_catalog() -> Catalog {
  var catalog = Catalog { woods: Map(), free: Map(), pairs: Set() }
  for wood in roots + varieties {
    catalog.woods[wood.name] = wood
    catalog.free[wood.name] = wood.on_hand
  }

  for (upper, lowers) in joints {
    for lower in lowers { catalog.pairs.add((upper, lower)) }
  }

  catalog
}

test "a grower can load the sample, but only into an empty stock list" with scenarios, test_tabs {
  play(() => {
    expect joined("ann").send(Server.sample.load()) fails e and e.kind is :forbidden
    grower = signed_in("admin")
    tab = grower.open_tab("/stock")
    tab.click("Load a sample nursery")
    expect tab.count(css("tbody tr")) == 24 and not tab.is_visible("Load a sample nursery")
    expect grower.send(Server.pairs.list()).size == 34
    expect grower.send(Server.sample.load()) fails e
      and e.message == "The sample only goes into an empty stock list."
  })
}

test "README.md's example runs as shown" with scenarios, test_tabs {
  play(() => {
    grower = signed_in("admin")
    tab = grower.open_tab("/")
    for label in [
      "Stock",
      "Load a sample nursery",
      "Shop",
      "Clay",
      "Choose Williams",
      "Order this tree",
    ] {
      tab.click(label)
    }

    expect tab.address() == "/trees/1"
    expect tab.texts(css(".diary strong")) == ["Ordered, and the wood reserved"]
    tab.click("Bench")
    expect tab.texts(css(".pile li")) == ["1 × Quince A", "1 × Beurré Hardy", "1 × Williams"]
    tab.click("Mark grafted: order 1")
    expect tab.is_visible("Healing 1")
    expect ["Quince A", "Beurré Hardy", "Williams"].map(name => counts(grower, name))
      == [(9, 0), (14, 0), (5, 0)]
  })
}
