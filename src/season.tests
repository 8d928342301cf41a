// Random seasons, in which three gardeners and a grower share a few scarce pears. After each action
// the server has to agree with the test's own books, which follow NOTES.md and share no code with
// it.
import calls { Edit, Seen }
import server/scenarios { TestClient }
import ../share/garden { Fruit, Soil }
import ../share/stages { Stage, Step }
import ./account { joined, signed_in }
import ./baskets
import ./bench { DirectRoot }
import ./clearing
import ./helpers { batch_for, canceling, placing }
import ./lots
import ./main { play }
import ./orders { Summary }
import ./pairs { ApprovedPair }
import ./planner { Request }
import ./shop
import ./stock
import ./trees { Tree }
import ./wood { Kind, Label, Root, Variety, Wood }

type Pear = williams | comice | hardy | quince | pyrodwarf
type Person = ann | bo | cy | grower
type Few = Int where 0 <= it <= 4
type Pick = Int where 0 <= it <= 11

const varieties: List<Pear> = [:williams, :comice, :hardy]
const roots: List<Pear> = [:quince, :pyrodwarf]
const soils: List<Soil> = [:loam, :clay]

table Tolerance | soils: List<Soil> {
  loam          | [:loam]
  clay          | [:clay]
  both          | [:loam, :clay]
}

// A Pick is an index, which wraps around. `advance` takes some step that fits the order, which a
// random `mark` seldom does.
type Action =
  | order(by: Person, variety: Pick, soil: Pick)
  | order_basket(by: Person, lines: [Pick; 2], size: Pick)
  | cancel(by: Person, order: Pick)
  | cancel_lot(by: Person, order: Pick)
  | mark_all(order: Pick, step: Pick)
  | cancel_all(by: Person, order: Pick)
  | mark(order: Pick, Step)
  | advance(order: Pick, step: Pick)
  | save_root(order: Pick)
  | drop_bridge(order: Pick, root: Pick)
  | recount(Pear, Few)
  | change_root(root: Pick, Tolerance, Few)
  | rename(Pear, is_in_capitals: Bool, is_quince: Bool, Few)
  | toggle(upper: Pear, lower: Pear)

test "whatever happens in a season, the nursery agrees with the test's own books" (
  actions: [Action; 50],
  has_lot: Bool,
) with scenarios {
  set_time_limit(5m)
  play(() => {
    var season = open_season()
    if has_lot { season.step(:order_basket(:bo, [0, 2], 1)) }
    for i in 0..5 { season.step(:order(Person.all[i % 3], i / 3, i)) }
    for action in actions { season.step(action) }
    season.check_diaries()
  })
}

// A season seldom saves a root just when there's a choice of roots, or a queue for one.
test "whatever changes while grafts heal, their saved roots go as the books say" (
  changes: [Change; 8],
  first: Pick,
) with scenarios {
  set_time_limit(5m)
  play(() => {
    var season = open_season()
    for i in 0..5 { season.step(:order(Person.all[i % 3], i / 4, i / 3)) }
    for at in 1..4 { season.step(:mark(at, :graft)) }
    for change in changes {
      season.step(match change {
        :recount(pear, on_hand) => :recount(pear, on_hand / 2)
        :join(variety, root) => :toggle(varieties[variety % 3], roots[root % 2])
      })
    }

    for _ in 0..3 { season.step(:save_root(first)) }
  })
}

type Change = recount(Pear, Few) | join(variety: Pick, root: Pick)

// ## The books

// From the top of the tree down, or empty for an order that has no wood.
type Pieces = List<Pear>

data Booked {
  by: Person,
  variety: Pear,
  soil: Soil,
  stage: Stage,
  pieces: Pieces,
  lot: Int? = none,
  renamings: List<(Label, Label)> = [],
}

fn Booked.is_made_with(self, pear: Pear) -> Bool { @variety == pear or @pieces.has(pear) }

data Books {
  on_hand: Map<Pear, Int> = Map(),
  labels: Map<Pear, Label> = Map(),
  tolerates: Map<Pear, List<Soil>> = Map(),
  pairs: Set<(Pear, Pear)> = Set(),
  orders: List<Booked> = [],
}

fn Books.count(self, pear: Pear) -> Int { @on_hand.get(pear) else 0 }

fn Books.label(self, pear: Pear) -> Label {
  copy (@labels.get(pear) else Label { name: pear.name, fruit: :pear })
}

// A season only changes a name's capitals.
fn pear_named(name: Str) -> Pear {
  Pear.from_name(name.lower_ascii()) else panic("it isn't a pear")
}

fn Books.free(self, pear: Pear) -> Int {
  @count(pear) - @orders.count(order => order.stage is :waiting and order.pieces.has(pear))
}

fn Books.is_sound(self, pieces: [Pear], soil: Soil) -> Bool {
  for i in 1..pieces.size {
    if not @pairs.has((pieces[i - 1], pieces[i])) { return false }
  }

  @tolerates.get(pieces[pieces.size - 1]) is some(tolerated) and tolerated.has(soil)
}

// Tries every tree, and keeps those that can be made.
fn Books.trees(self, variety: Pear, soil: Soil) -> List<Pieces> {
  var trees = List<Pieces>()
  for root in roots {
    trees.push([variety, root])
    for bridge in varieties.filter(it => it != variety) { trees.push([variety, bridge, root]) }
  }

  trees.filter(tree => @is_sound(tree, soil) and tree.all(pear => @free(pear) > 0))
}

// Keeps the direct trees if there are any, then those whose root has the most to spare, and then
// those whose bridge has the most for that root.
fn Books.best_trees(self, variety: Pear, soil: Soil) -> List<Pieces> {
  trees = @trees(variety, soil)
  trees.filter(tree => not trees.any(other => @beats(other, tree)))
}

// Tries every way to make all of these, and returns none if there's no way.
fn Books.fewest_bridges(self, wanted: [(Pear, Soil)]) -> Int? {
  (variety, soil) = wanted.first() else return 0
  counts = @trees(variety, soil).filter_map(tree => {
    var rest = copy self
    rest.orders.push(Booked { by: :ann, variety, soil, stage: :waiting, pieces: tree })
    some(tree.size - 2 + try rest.fewest_bridges(wanted[1..]))
  })

  counts.min()
}

fn Books.beats(self, tree: [Pear], other: [Pear]) -> Bool {
  if tree.size != other.size { return tree.size < other.size }
  (root, other_root) = (tree[tree.size - 1], other[other.size - 1])
  if root != other_root {
    @free(root) > @free(other_root)
  } else {
    @free(tree[1]) > @free(other[1])
  }
}

// The direct trees that a waiting order could have in place of its bridged one.
fn Books.shortcuts(self, at: Int) -> List<Pieces> {
  order = @orders[at]
  if order.stage is not :waiting or order.pieces.size == 2 { return [] }
  var freed = copy self
  freed.move(at, :on_hold, [])
  freed.best_trees(order.variety, order.soil).filter(tree => tree.size == 2)
}

fn Books.move(edit self, at: Int, stage: Stage, pieces: Pieces) {
  @orders[at].stage = stage
  @orders[at].pieces = pieces
}

// Deals the wood out afresh, oldest first, to the orders whose trees are still sound. Then the
// oldest on hold has first choice of the rest. `shown` only picks among equally good trees.
fn Books.settle(edit self, shown: [Summary]) {
  var left = copy @on_hand
  for at, order in copy @orders {
    if order.stage is not :waiting { continue }
    if @is_sound(order.pieces, order.soil) and order.pieces.all(pear => left.get(pear) != 0) {
      for pear in order.pieces { left.get_or_insert(pear, 0) -= 1 }
    } else {
      @move(at, :on_hold, [])
    }
  }

  for at, order in copy @orders {
    if order.stage is not :on_hold { continue }
    trees = @best_trees(order.variety, order.soil)
    if not trees.is_empty() { @move(at, :waiting, choice(trees, shown[at].tree)) }
  }
}

fn choice(best: [Pieces], tree: Tree) -> Pieces {
  expect best.has(pieces_of(tree))
  pieces_of(tree)
}

fn pieces_of(tree: Tree) -> Pieces {
  if tree.root is none { return [] }
  [some(tree.variety), tree.bridge, tree.root].filter_map(name => some(pear_named(try name)))
}

// Where a step leads, and what it adds to the count of each piece.
table outcome(stage: Stage, step: Step) -> (Stage, Int)? {
  :waiting   | :graft        => (:grafted, -1)
  :grafted   | :undo_graft   => (:waiting, 1)
  :grafted   | :fail_to_take => (:on_hold, 0)
  :grafted   | :take_well    => (:ready, 0)
  :ready     | :undo_ready   => (:grafted, 0)
  :ready     | :collect      => (:collected, 0)
  :collected | :undo_collect => (:ready, 0)
  _          | _             => none
}

fn Books.mark(edit self, at: Int, step: Step) {
  order = copy @orders[at]
  (stage, change) = outcome(order.stage, step) else panic("that step doesn't fit")
  for pear in order.pieces { @on_hand.get_or_insert(pear, 0) += change }
  @move(at, stage, if stage is :on_hold { [] } else { order.pieces })
}

// The root goes back into the stock, and its order chooses before any other. Among the trees that
// have no needless bridge, it takes one on that root if it can.
fn Books.save_root(edit self, at: Int, shown: Tree) {
  order = copy @orders[at]
  root = order.pieces[order.pieces.size - 1]
  @on_hand.get_or_insert(root, 0) += 1
  @move(at, :on_hold, [])
  var trees = @trees(order.variety, order.soil)
  if trees.any(tree => tree.size == 2) { trees.retain(tree => tree.size == 2) }
  if trees.any(tree => tree.has(root)) { trees.retain(tree => tree.has(root)) }
  best = trees.filter(tree => not trees.any(other => @beats(other, tree)))
  if not best.is_empty() { @move(at, :waiting, choice(best, shown)) }
}

// ## Driving the server

// `clients` is by Person, `ids` by Pear, and `shown` has each order as its gardener last saw it.
data Season { clients: List<TestClient>, ids: List<Text>, books: Books, shown: List<Summary> = [] }

// Williams joins only Pyrodwarf, which is scarce and dislikes clay, but it has two bridges to
// quince.
fn open_season() -> Season {
  clients: List<TestClient> = [joined("ann"), joined("bo"), joined("cy"), signed_in("admin")]
  var books = Books {}
  for pear in Pear.all {
    books.on_hand[pear] = if pear is :pyrodwarf { 1 } else { 5 }
  }

  books.tolerates[:quince] = [:loam, :clay]
  books.tolerates[:pyrodwarf] = [:loam]
  ids = Pear.all.map(pear => clients[Int(Person.grower)].send(Server.stock.add(books.wood(pear))))
  var season = Season { clients, ids, books }
  season.toggle(:williams, :pyrodwarf)
  for bridge in [Pear.comice, :hardy] {
    season.toggle(:williams, bridge)
    season.toggle(bridge, :quince)
  }

  season
}

fn Books.wood(self, pear: Pear) -> Wood {
  kind: Kind = match @tolerates.get(pear) {
    some(tolerated) => :root(Root { height: :bush, soils: tolerated })
    none => :variety(Variety {})
  }

  Label { name, fruit } = @label(pear)
  Wood { name, fruit, on_hand: @count(pear), kind }
}

fn Season.grower(self) -> read TestClient { @clients[Int(Person.grower)] }

fn Season.step(edit self, action: Action) {
  count = @shown.size
  match action {
    :order(by, variety, soil) => @order(by, varieties[variety % 3], soils[soil % 2])
    :order_basket(by, lines, size) => @order_basket(by, lines, [1 + size % 2, 1 + size / 2 % 2])
    :cancel_lot(by, order) => @cancel_lot(by, order % count)
    :mark_all(order, step) => @mark_all(@books.orders[order % count].stage, step)
    :cancel(by, order) => @cancel(by, order % count)
    :cancel_all(by, order) => @cancel_all(by, order % count)
    :mark(order, step) => @mark(order % count, step)
    :advance(order, step) => {
      steps = Step.all.filter(it => outcome(@books.orders[order % count].stage, it) is not none)
      if not steps.is_empty() { @mark(order % count, steps[step % steps.size]) }
    }
    :save_root(order) => {
      grafted = @shown.filter(it => it.stage is :grafted)
      @save_root(
        if grafted.is_empty() { order % count } else { grafted[order % grafted.size].number - 1 }
      )
    }
    :drop_bridge(order, root) => @drop_bridge(order % count, roots[root % 2])
    :recount(pear, on_hand) => @update(pear, on_hand, none)
    :change_root(root, tolerance, on_hand) => @update(roots[root % 2], on_hand, tolerance)
    :rename(pear, is_in_capitals, is_quince, on_hand) => {
      name = if is_in_capitals { pear.name.upper_ascii() } else { Text(pear.name) }
      @update(pear, on_hand, none, label: Label {
        name,
        fruit: if is_quince { Fruit.quince } else { :pear },
      })
    }
    :toggle(upper, lower) => @toggle(upper, lower)
  }

  @look()
  @books.settle(@shown)
  @check()
}

fn Season.order(edit self, by: Person, variety: Pear, soil: Soil) {
  offers = @clients[Int(by)].send(Server.shop.offers(:bush, soil))
  for offer in offers {
    trees = @books.best_trees(pear_named(offer.name), soil)
    expect if offer.answer is :yes(proposal) {
      trees.has(pieces_of(proposal.tree))
    } else {
      trees.is_empty()
    }
  }

  expect offers.size == varieties.size
  some(:yes(proposal)) =
    offers.first_where(it => pear_named(it.name) == variety)?.answer else return
  number = @clients[Int(by)].send(placing(proposal))
  @books.orders.push(Booked {
    by,
    variety,
    soil,
    stage: :waiting,
    pieces: pieces_of(proposal.tree),
  })

  expect number == @books.orders.size
}

// Each pick stands for a variety and a soil. The basket is left empty.
fn Season.order_basket(edit self, by: Person, picks: [Pick], quantities: [Int]) {
  client = copy @clients[Int(by)]
  var wanted = List<(Pear, Soil)>()
  for i, pick in picks {
    (variety, soil) = (varieties[pick % 3], soils[pick % 2])
    request = Request { variety: @ids[Int(variety)], height: :bush, soil }
    client.send(Server.baskets.add(request, quantities[i]))
    wanted.extend(List.filled(quantities[i], (variety, soil)))
  }

  contents = client.send(Server.baskets.contents())
  :yes(shown) = contents.answer else {
    :short(line, most) = contents.answer else panic("so few pears can't be tangled")
    fit = contents.items[..line].sum(item => item.wish.quantity) + most
    expect most < contents.items[line].wish.quantity
    expect @books.fewest_bridges(wanted[..fit]) is not none
    expect @books.fewest_bridges(wanted[..fit + 1]) is none
    for item in contents.items { client.send(Server.baskets.remove(Seen.of(item.wish))) }
    return
  }

  expect @books.fewest_bridges(wanted) == shown.count(one => one.choice.tree.bridge is not none)
  lot = client.send(Server.baskets.order(Seen.of(shown)))
  expect lot == @books.orders.size + 1
  for i, (variety, soil) in wanted {
    pieces = choice(@books.trees(variety, soil), shown[i].choice.tree)
    @books.orders.push(Booked { by, variety, soil, stage: :waiting, pieces, lot })
  }
}

fn Season.cancel_lot(edit self, by: Person, at: Int) {
  (client, order) = (@clients[Int(by)], copy @books.orders[at])
  lot = order.lot else return
  var numbers = List<Int>()
  for i, other in @books.orders {
    if other.lot == lot and other.stage is :on_hold | :waiting { numbers.push(i + 1) }
  }

  batch = @grower().send(Server.lots.one(lot)).batch
  expect batch.numbers == numbers
  call = Server.lots.cancel(Seen.of(batch))
  if by is not :grower and by != order.by {
    expect client.send(call) fails e and e.kind is :not_found
  } else if numbers.is_empty() {
    expect client.send(call) fails e and e.kind is :invalid
  } else {
    client.send(call)
    for number in numbers { @books.move(number - 1, :canceled, []) }
  }
}

fn Season.cancel(edit self, by: Person, at: Int) {
  (client, call, order) = (@clients[Int(by)], canceling(@shown[at]), copy @books.orders[at])
  if by is not :grower and by != order.by {
    expect client.send(call) fails e and e.kind is :not_found
  } else if order.stage is :on_hold | :waiting
      or (by is :grower and order.stage is :grafted | :ready) {
    client.send(call)
    @books.move(at, :canceled, [])
  } else {
    expect client.send(call) fails e and e.kind is :forbidden
  }
}

fn Season.cancel_all(edit self, by: Person, at: Int) {
  (client, owner) = (@clients[Int(by)], @books.orders[at].by)
  var numbers = List<Int>()
  for i, order in @books.orders {
    if order.by == owner and order.stage is :on_hold | :waiting { numbers.push(i + 1) }
  }

  batch = batch_for(@grower(), at + 1)
  expect batch.numbers == numbers
  call = Server.clearing.cancel_all(Seen.of(batch))
  if by is not :grower {
    expect client.send(call) fails e and e.kind is :forbidden
  } else if numbers.is_empty() {
    expect client.send(call) fails e and e.kind is :invalid
  } else {
    client.send(call)
    for number in numbers { @books.move(number - 1, :canceled, []) }
  }
}

fn Season.mark(edit self, at: Int, step: Step) {
  (call, order) = (Server.bench.mark(Seen.of(@shown[at].version), step), copy @books.orders[at])
  if outcome(order.stage, step) is none {
    expect @grower().send(call) fails e and e.kind is :invalid
    return
  }

  _ = @grower().send(call)
  @books.mark(at, step)
}

// Ticks every order at this stage, newest first. The books mark them singly, oldest first.
fn Season.mark_all(edit self, stage: Stage, pick: Int) {
  steps = Step.all.filter(it => outcome(stage, it) is not none)
  if steps.is_empty() { return }
  step = steps[pick % steps.size]
  versions = @shown.filter(order => order.stage == stage).map(order => order.version)
  _ = @grower().send(Server.bench.mark_all(Seen.of(versions.reversed()), step))
  @look()
  for version in versions {
    @books.mark(version.number - 1, step)

    // Grafts that are taken back together all return their pieces before any is dealt out.
    if step is not :undo_graft { @books.settle(@shown) }
  }
}

fn Season.save_root(edit self, at: Int) {
  call = Server.bench.save_root(Seen.of(@shown[at].version))
  if @books.orders[at].stage is not :grafted {
    expect @grower().send(call) fails e and e.kind is :invalid
    return
  }

  @grower().send(call)
  @look()
  @books.save_root(at, @shown[at].tree)
}

fn Season.drop_bridge(edit self, at: Int, root: Pear) {
  direct_root = DirectRoot { id: @ids[Int(root)], name: root.name }
  call = Server.bench.drop_bridge(Seen.of(@shown[at].version), Seen.of(direct_root))
  order = copy @books.orders[at]
  is_possible = order.stage is :waiting
    and order.pieces.size == 3
    and @books.is_sound([order.variety, root], order.soil)
    and (order.pieces.has(root) or @books.free(root) > 0)
  if not is_possible {
    expect @grower().send(call) fails e and e.kind is :invalid
    return
  }

  @grower().send(call)
  @books.move(at, :waiting, [order.variety, root])
}

// A grower is never stopped from recording a loss.
fn Season.update(edit self, pear: Pear, on_hand: Int, tolerance: Tolerance?, label: Label? = none) {
  (was, old_label) = (@books.wood(pear), @books.label(pear))
  if label is some(new_label) and new_label != old_label {
    @books.labels[pear] = new_label
    for edit order in @books.orders {
      if order.is_made_with(pear) { order.renamings.push((old_label, new_label)) }
    }
  }

  @books.on_hand[pear] = on_hand
  if tolerance is some(given) { @books.tolerates[pear] = given.soils }
  _ = @grower().send(Server.stock.update(@ids[Int(pear)], Edit.of(was, @books.wood(pear))))
}

fn Season.toggle(edit self, upper: Pear, lower: Pear) {
  (upper_id, lower_id) = (@ids[Int(upper)], @ids[Int(lower)])
  if @books.pairs.has((upper, lower)) {
    waiting = @books.orders.count(
      order => order.stage is :waiting and has_joint(order.pieces, upper, lower)
    )
    @grower().send(Server.pairs.withdraw(Seen.of(ApprovedPair {
      upper: upper_id,
      lower: lower_id,
      waiting,
    })))

    @books.pairs.swap_remove((upper, lower))
  } else if upper == lower or roots.has(upper) {
    expect @grower().send(Server.pairs.approve(upper_id, lower_id)) fails e and e.kind is :invalid
  } else {
    @grower().send(Server.pairs.approve(upper_id, lower_id))
    @books.pairs.add((upper, lower))
  }
}

fn has_joint(pieces: [Pear], upper: Pear, lower: Pear) -> Bool {
  pieces.find(upper) is some(at) and pieces.get(at + 1) == lower
}

// Each person has to see all of their own orders, and no others.
fn Season.look(edit self) {
  @shown.clear()
  for person in Person.all {
    mine = @clients[Int(person)].send(Server.orders.mine())
    expect mine.all(order => @books.orders[order.number - 1].by == person)
    @shown.append(mine)
  }

  @shown.sort_by(order => order.number)
  expect @shown.size == @books.orders.size
}

fn Season.check(self) {
  expect @shown.map(order => (order.stage, order.lot, pieces_of(order.tree)))
    == @books.orders.map(order => (order.stage, order.lot, copy order.pieces))

  for line in @grower().send(Server.stock.list()) {
    pear = pear_named(line.wood.name)
    expect line.wood == @books.wood(pear) and line.reserved <= line.wood.on_hand
    expect line.wood.on_hand - line.reserved == @books.free(pear)
    expect line.named_by == @books.orders.count(order => order.is_made_with(pear))
  }

  jobs = @grower().send(Server.bench.jobs())
  expect jobs.size == @books.orders.count(order => order.stage is not :collected | :canceled)
  for job in jobs {
    direct_roots = @books.shortcuts(job.number - 1).map(tree => tree[1])
    expect job.summary == @shown[job.number - 1]
    expect if job.direct_root is some(root) {
      direct_roots.has(pear_named(root.name))
    } else {
      direct_roots.is_empty()
    }
  }
}

fn Season.check_diaries(self) {
  for at, order in @books.orders {
    var renamings = List<(Label, Label)>()
    for line in @clients[Int(order.by)].send(Server.orders.one(at + 1)).diary {
      if line.event is :renamed(renaming) { renamings.push((renaming.was, renaming.now)) }
    }

    expect renamings == order.renamings
  }
}
