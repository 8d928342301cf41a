import random
import ../share/garden { Height, Soil }
import ./helpers { add_wood }
import ./sample { sample_catalog }
import ./wood { Root, Variety }

// ## Against a slow model

// Three varieties that are ordered, three more, and four roots. There's little of each, and few
// varieties join a root, so the trees get in each other's way.
fn small_nursery(edit dice: random.Rng) -> Catalog {
  var catalog = Catalog { woods: Map(), free: Map(), pairs: Set() }
  for i in 0..4 {
    soils: List<Soil> = [Soil.all[dice.below(3)], Soil.all[dice.below(3)]]
    add_wood(edit catalog, "root {i}", dice.below(4), :root(Root { height: :bush, soils }))
  }

  for i in 0..6 {
    add_wood(
      edit catalog,
      "top {i}",
      dice.below(3) + (if i < 3 { 2 } else { 0 }),
      :variety(Variety {}),
    )
    for j in 0..6 {
      if i != j and dice.below(3) > 0 { catalog.pairs.add(("top {i}", "top {j}")) }
    }

    for j in 0..4 {
      if dice.below(4) < (if i < 3 { 1 } else { 3 }) { catalog.pairs.add(("top {i}", "root {j}")) }
    }
  }

  catalog
}

// Each tree that would do if there were wood for it, as its pieces from the top down.
fn sound_trees(catalog: Catalog, request: Request) -> List<List<Text>> {
  var trees = List<List<Text>>()
  for root, wood in catalog.woods {
    :root(kind) = wood.kind else continue
    if kind.height != request.height or not kind.soils.has(request.soil) { continue }
    if catalog.pairs.has((request.variety, root)) { trees.push([request.variety, root]) }
    for (upper, bridge) in catalog.pairs {
      if upper == request.variety and catalog.pairs.has((bridge, root)) {
        trees.push([upper, bridge, root])
      }
    }
  }

  trees
}

// Tries every tree for each request, and returns the fewest bridges.
fn fewest_bridges(choices: [List<List<Text>>], edit free: Map<Text, Int>) -> Int? {
  trees = choices.first() else return 0
  var fewest: Int? = none
  for tree in trees {
    if tree.any(id => free.get(id) == 0) { continue }
    for id in tree { free.get_or_insert(id, 0) -= 1 }
    if fewest_bridges(choices[1..], edit free) is some(rest) {
      fewest = min(rest + tree.size - 2, fewest else Int.max_value())
    }

    for id in tree { free.get_or_insert(id, 0) += 1 }
  }

  fewest
}

fn expect_agreement(catalog: Catalog, wanted: [Request]) {
  choices = wanted.map(request => sound_trees(catalog, request))
  var free = copy catalog.free
  match plan(catalog, wanted) {
    :way(way) => {
      trees = way.map(graft => graft.plan.pieces(graft.request))
      expect fewest_bridges(choices, edit free) == trees.count(tree => tree.size == 3)
      expect trees.size == wanted.size
      for i, tree in trees { expect choices[i].has(tree) }
      expect free.all((id, count) => trees.count(tree => tree.has(id)) <= count)
    }
    verdict => {
      expect verdict is :short(fit)
        and fewest_bridges(choices[..fit], edit free) is not none
        and fewest_bridges(choices[..fit + 1], edit free) is none
    }
  }
}

test "a small basket gets the same answer as trying every way" (seed: u32) {
  var dice = random.new(seed)
  for _ in 0..10 {
    catalog = small_nursery(edit dice)
    wanted = List.filled_by(2 + dice.below(5), _ => Request {
      variety: "top {dice.below(3)}",
      height: :bush,
      soil: Soil.all[dice.below(3)],
    })

    expect_agreement(catalog, wanted)
  }
}

test "a basket of one gets the shop's tree" (seed: u32) {
  var dice = random.new(seed)
  catalog = small_nursery(edit dice)
  request = Request { variety: "top 0", height: :bush, soil: :loam }
  expect plan(catalog, [request]) == match catalog.plan(request) {
    some(found) => Verdict.way([Graft { request, plan: found }])
    none => :short(0)
  }
}

// ## Tangles

// Each of four trees has two ways, and each bridge and root is in two of those. So half of every
// way would fit, but whichever way the first tree goes, the last is left with neither.
fn crossed() -> (Catalog, List<Request>) {
  var catalog = Catalog { woods: Map(), free: Map(), pairs: Set() }
  for (soil, roots) in [(Soil.loam, "1 2"), (:clay, "3 4")] {
    for id in roots.words() {
      add_wood(edit catalog, id, 1, :root(Root { height: :bush, soils: [soil] }))
    }
  }

  for joints in ["a 1 3", "b 2 4", "c 1 4", "d 2 3", "w a b", "x a b", "y c d", "z c d"] {
    ids = joints.words().list()
    add_wood(edit catalog, ids[0], 1, :variety(Variety {}))
    for lower in ids[1..] { catalog.pairs.add((Text(ids[0]), Text(lower))) }
  }

  wanted = [("w", Soil.loam), ("x", :clay), ("y", :loam), ("z", :clay)]
  (catalog, wanted.map(((variety, soil)) => Request { variety, height: :bush, soil }))
}

test "trees that would only fit by halves can't be made, until there's one more root" {
  var (catalog, wanted) = crossed()
  expect plan(catalog, wanted) == :short(3)
  catalog.free[each("1", "2", "3", "4")] = 2
  expect plan(catalog, wanted) is :way(_)
  expect_agreement(catalog, wanted)
}

test "a search that's cut short says that the trees are tangled, and nothing else" (seed: u32) {
  var dice = random.new(seed)
  (catalog, wanted) = crossed()
  expect plan(catalog, wanted, steps: 10_000) is :tangled
  expect plan(catalog, wanted, steps: dice.below(200_000)) is :tangled | :short(3)
}

test "trees that need no bridge are planned however little effort is allowed" (seed: u32) {
  var dice = random.new(seed)
  catalog = small_nursery(edit dice)
  wanted = List.filled_by(3, i => Request {
    variety: "top {3 + i}",
    height: :bush,
    soil: Soil.all[dice.below(3)],
  })

  if plan(catalog, wanted) is :way(way) and count_bridges(way) == 0 {
    expect plan(catalog, wanted, steps: 0) == :way(way)
  }
}

// These are the ones that can be bridges, or have them, or compete with those for a root.
const entangled: [Str] = ["Williams", "Williams", "Comice", "Conference", "Moorpark", "Victoria"]

test "the sample's woods never tangle, at any counts, even with a hundredth of the effort" (
  seed: u32,
) {
  var dice = random.new(seed), catalog = sample_catalog(), wanted = List<Request>()
  most = [2, 8, 30, 60, 1_000_000][dice.below(5)]
  for id in catalog.woods.keys() { catalog.free[id] = dice.below(most + 1) }
  while wanted.size < 100 {
    request = Request {
      variety: entangled[dice.below(entangled.size)],
      height: Height.all[dice.below(4)],
      soil: Soil.all[dice.below(5)],
    }

    if not sound_trees(sample_catalog(), request).is_empty() {
      wanted.extend(List.filled(5, request))
    }
  }

  expect plan(catalog, wanted, steps: usual_steps / 100) is not :tangled
  expect_agreement(catalog, wanted.chunks(20).map(trees => copy trees[0]))
}

test "a full basket among 300 varieties gets an answer, though every tree needs a scarce bridge" {
  set_time_limit(2m)
  var dice = random.new(7), catalog = Catalog { woods: Map(), free: Map(), pairs: Set() }
  for i in 0..12 {
    soils: List<Soil> = [Soil.all[i % 5], Soil.all[(i + 1) % 5]]
    add_wood(edit catalog, "root {i}", 9, :root(Root { height: :bush, soils }))
  }

  for i in 0..300 {
    add_wood(edit catalog, "top {i}", if i < 20 { 5 } else { 1 }, :variety(Variety {}))
    for j in 0..(if i < 20 { 60 } else { 3 }) {
      lower = if i < 20 { "top {20 + dice.below(280)}" } else { "root {dice.below(12)}" }
      catalog.pairs.add(("top {i}", lower))
    }
  }

  wanted = List.filled_by(100, i => Request {
    variety: "top {i / 5}",
    height: :bush,
    soil: Soil.all[i / 5 % 5],
  })

  expect plan(catalog, wanted) is :way(way) and count_bridges(way) == 100
  for i in 0..12 { catalog.free["root {i}"] = 8 }
  expect plan(catalog, wanted) == :short(96)
}
