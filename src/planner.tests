import ./helpers { add_wood }
import ./wood { Root, Variety }

// Williams won't join quince, but Comice and Hardy join both. It does join Pyrodwarf, of which
// there's one, and which doesn't like clay.
fn pears() -> Catalog {
  var catalog = Catalog { woods: Map(), free: Map(), pairs: Set() }
  add_wood(edit catalog, "williams", 3, :variety(Variety {}))
  add_wood(edit catalog, "comice", 2, :variety(Variety {}))
  add_wood(edit catalog, "hardy", 1, :variety(Variety {}))
  add_wood(edit catalog, "quince", 5, :root(Root { height: :bush, soils: [:loam, :clay] }))
  add_wood(edit catalog, "pyrodwarf", 1, :root(Root { height: :bush, soils: [:loam] }))
  catalog.pairs.add(("williams", "pyrodwarf"))
  for bridge in ["comice", "hardy"] {
    catalog.pairs.add(("williams", Text(bridge)))
    catalog.pairs.add((Text(bridge), "quince"))
  }

  catalog
}

const on_loam = Request { variety: "williams", height: :bush, soil: :loam }
const on_clay = Request { ..on_loam, soil: :clay }

test "a direct graft on the last root beats a bridge to a plentiful one" {
  expect pears().plan(on_loam) == Plan { root: "pyrodwarf" }
  expect not pears().allows(on_loam, Plan { root: "quince", bridge: "comice" })
}

test "a bridge is used when the direct root doesn't suit the soil, or has run out" {
  var catalog = pears()
  expect catalog.plan(on_clay) == Plan { root: "quince", bridge: "comice" }
  catalog.free["pyrodwarf"] = 0
  expect catalog.plan(on_loam) == Plan { root: "quince", bridge: "comice" }
}

test "the most plentiful root and bridge are taken, though another would be allowed" {
  var catalog = pears()
  catalog.free["hardy"] = 8
  expect catalog.plan(on_clay) == Plan { root: "quince", bridge: "hardy" }
  expect catalog.allows(on_clay, Plan { root: "quince", bridge: "comice" })
  catalog.pairs.add(("williams", "quince"))
  expect catalog.plan(on_loam) == Plan { root: "quince" }
  catalog.free["pyrodwarf"] = 6
  expect catalog.plan(on_loam) == Plan { root: "pyrodwarf" }
}

test "a pair only counts the way up that it was approved" {
  var catalog = pears()
  catalog.pairs = Set.of([(Text("comice"), Text("williams")), (Text("comice"), Text("quince"))])
  expect catalog.plan(on_clay) is none
}

test "there's no tree without the variety's own wood, or at a height that no root gives" {
  var catalog = pears()
  expect catalog.plan(Request { ..on_loam, height: :dwarf }) is none
  expect catalog.plan(Request { ..on_loam, variety: each("quince", "unknown", "") }) is none
  catalog.free["williams"] = 0
  expect catalog.plan(on_loam) is none
}

test "a bridged tree's own pieces count toward a shortcut, even if they're the last" {
  var catalog = pears()
  bridged = Plan { root: "quince", bridge: "comice" }
  (catalog.free["williams"], catalog.free["quince"]) = (0, 0)
  expect catalog.shortcut(on_clay, bridged) is none
  catalog.pairs.add(("williams", "quince"))
  expect catalog.shortcut(on_clay, bridged) == Plan { root: "quince" }
  expect catalog.shortcut(on_loam, Plan { root: "quince" }) is none
}

test "a favored root beats a more plentiful one, with or without a bridge" {
  var catalog = pears()
  catalog.pairs.add(("williams", "quince"))
  expect catalog.plan_favoring(on_loam, "pyrodwarf") == Plan { root: "pyrodwarf" }

  // Now both roots need a bridge, and only the scarcer bridge joins Pyrodwarf.
  catalog.pairs.retain(((_, lower)) => lower != "pyrodwarf")
  catalog.pairs.swap_remove(("williams", "quince"))
  catalog.pairs.add(("hardy", "pyrodwarf"))
  expect catalog.plan_favoring(on_loam, "pyrodwarf") == Plan { root: "pyrodwarf", bridge: "hardy" }
  expect catalog.plan_favoring(on_loam, "quince") == Plan { root: "quince", bridge: "comice" }
}

test "a favored root is passed over if it won't do, or if it alone needs a bridge" {
  var catalog = pears()
  expect catalog.plan_favoring(on_clay, "pyrodwarf") == Plan { root: "quince", bridge: "comice" }
  expect catalog.plan_favoring(on_loam, "quince") == Plan { root: "pyrodwarf" }
  catalog.free["williams"] = 0
  expect catalog.plan_favoring(on_loam, "pyrodwarf") is none
}
