// These tests break each rule in `State.rules` on purpose. The mutations never do, so nothing else
// would notice if a rule were weakened or removed.
import time
import ../share/garden { Soil }
import ./wood { Kind, Root, Variety }

const bush_root = Kind.root(Root { height: :bush, soils: [:loam] })
const quince = Wood { name: "Quince", fruit: :pear, on_hand: 2, kind: bush_root }
const hardy = Wood { name: "Hardy", fruit: :pear, on_hand: 2, kind: :variety(Variety {}) }
const approval = Approval { grower_id: "gus", at: Moment.epoch() }
const greeting = Entry { at: Moment.epoch(), author_id: "ann", event: :message, remark: "Hello" }

const direct = Plan { root: "pyrodwarf" }
const bridged = Plan { root: "quince", bridge: "hardy" }

// Williams joins Pyrodwarf, or quince by a bridge of Hardy. Ann's order has the only Pyrodwarf.
fn sample_state() -> State {
  var sample = State {}
  sample.woods.insert("quince", quince)
  sample.woods.insert("pyrodwarf", Wood { ..quince, name: "Pyrodwarf", on_hand: 1 })
  sample.woods.insert("hardy", hardy)
  sample.woods.insert("williams", Wood { ..hardy, name: "Williams", on_hand: 9 })
  sample.pairs.insert(("williams", "pyrodwarf"), approval)
  sample.pairs.insert(("williams", "hardy"), approval)
  sample.pairs.insert(("hardy", "quince"), approval)
  sample.orders.insert(1, williams_for("ann", direct))
  sample.diaries.insert((1, "a"), Private("ann", greeting))
  sample
}

fn williams_for(
  gardener_id: Str,
  plan: Plan?,
  stage: Stage = :waiting,
  soil: Soil = :loam,
) -> Order {
  request = Request { variety: "williams", height: :bush, soil }
  Order { gardener_id, request, placed: Moment.epoch(), stage, plan }
}

fn recount(edit db: State, id: Text, on_hand: Int) {
  _ = db.woods.update(id, wood => { wood.on_hand = on_hand })
}

// Adds a second order, and counts it against its gardener's allowance.
fn place(edit db: State, order: Order) {
  set_tally(edit db, order.gardener_id, 1)
  db.orders.put(2, order)
}

fn set_tally(edit db: State, user_id: Str, count: Int) {
  db.tallies.put(user_id, Tally { day: time.date(Moment.epoch()), count })
}

// Moves Ann's order.
fn move(edit db: State, stage: Stage, plan: Plan?) {
  db.orders.put(1, db.order(1).moved_to(stage, plan))
}

// Returns the name of the rule that this edit breaks, or "" if it's allowed. Gus is a grower, and
// everyone else is a gardener.
fn broken_rule(user_id: Str, make_edit: fn(edit State), before: State = sample_state()) -> Text {
  role = if user_id == "gus" { Role.grower } else { Role.gardener }
  var after = copy before, tx = saved_state.fake_tx(user_id, Moment.epoch(), role.rank())
  make_edit(edit after)
  saved_state.run_rules(before, after, edit tx)
  if tx.broken_rule is some(rule) { "{rule.text()}" } else { "" }
}

test "only a grower sets someone else's name" {
  expect broken_rule(each("ann", "gus"), db => db.names.put("ann", "Ann")) == ""
  expect broken_rule("bo", db => db.names.put("ann", "Ann"))
    == "only a grower sets someone else's name"
}

test "only a grower changes the stock" {
  more = Wood { ..quince, on_hand: 9 }
  expect broken_rule("gus", db => db.woods.put("quince", more)) == ""
  expect broken_rule("ann", db => db.woods.put("quince", more)) == "only a grower changes the stock"
}

test "a root stays a root, and a variety a variety" {
  expect broken_rule("gus", db => db.woods.put("quince", Wood {
    ..quince,
    kind: :variety(Variety {}),
  })) == "a root stays a root, and a variety a variety"
}

test "only a grower approves or withdraws a pair" {
  expect broken_rule("gus", db => db.pairs.put(("hardy", "pyrodwarf"), approval)) == ""
  expect broken_rule("ann", db => db.pairs.put(("hardy", "pyrodwarf"), approval))
    == "only a grower approves or withdraws a pair"
}

test "an order stays as its gardener placed it" {
  rule = "an order stays as its gardener placed it"
  expect broken_rule("bo", db => place(edit db, williams_for("bo", bridged))) == ""
  expect broken_rule(each("ann", "gus"), db => db.orders.put(2, williams_for("bo", bridged)))
    == rule
  expect broken_rule("bo", db => place(edit db, williams_for("bo", direct, :ready))) == rule
  expect broken_rule("gus", db => db.orders.put(1, williams_for("bo", direct))) == rule
  expect broken_rule("gus", db => db.orders.put(1, williams_for("ann", none, :on_hold, :wet)))
    == rule
  expect broken_rule("gus", db => db.orders.remove(1)) == rule
}

test "a lot's members never change" {
  rule = "a lot's members never change"
  var before = sample_state()
  before.orders.put(1, Order { ..williams_for("gus", direct), lot: 1 })
  added = williams_for("gus", bridged)
  expect broken_rule("gus", before: before, db => {
    for number in [2, 3] { db.orders.put(number, Order { ..added, lot: 2 }) }
  }) == ""

  expect broken_rule("gus", before: before, db => db.orders.put(2, Order {
    ..added,
    lot: each(1, 3),
  })) == rule

  left = Order { ..before.order(1).moved_to(:canceled, none), lot: each(none, some(2)) }
  expect broken_rule("gus", before: before, db => db.orders.put(1, left)) == rule
}

// Saves Ann's order at one stage, and returns the rule that Gus breaks by moving it to another.
fn rule_for_move(from: Stage, to: Stage) -> Text {
  var before = sample_state()
  before.orders.put(1, williams_for("ann", plan_at(from), from))
  broken_rule("gus", before: before, db => move(edit db, to, plan_at(to)))
}

fn plan_at(stage: Stage) -> Plan? {
  if stage is :on_hold | :canceled { none } else { direct }
}

test "an order moves one step at a time" {
  rule = "an order moves one step at a time"
  steps = [
    "on_hold: waiting canceled",
    "waiting: on_hold waiting grafted canceled",
    "grafted: on_hold waiting ready canceled",
    "ready: grafted collected canceled",
    "collected: ready",
    "canceled: ",
  ]

  for i, from in Stage.all {
    allowed = Stage.all.filter(to => rule_for_move(from, to) != rule)
    expect "{from.name}: {allowed.map(to => Text(to.name)).join(" ")}" == steps[i]
  }

  // This one's revision stays as it was.
  expect broken_rule("gus", db => db.orders.put(1, williams_for("ann", none, :canceled))) == rule
}

test "a tree is grafted as planned, and then stays as it is" {
  (from, to) = each((Stage.waiting, Stage.grafted), (:grafted, :ready), (:ready, :collected))
  var before = sample_state()
  before.orders.put(1, williams_for("ann", direct, from))
  expect broken_rule("gus", before: before, db => move(edit db, to, bridged))
    == "a tree is grafted as planned, and then stays as it is"
}

test "a gardener only cancels their own order, before it's grafted" {
  rule = "a gardener only cancels their own order, before it's grafted"
  expect broken_rule(each("ann", "gus"), db => move(edit db, :canceled, none)) == ""
  expect broken_rule("bo", db => move(edit db, :canceled, none)) == rule
  expect broken_rule("ann", db => move(edit db, :grafted, direct)) == rule
  expect not gardener_may_move(each(:grafted, :ready, :collected), :canceled, is_own: true)
}

test "an order keeps its wood while the stock and the pairs stay the same" {
  rule = "an order keeps its wood while the stock and the pairs stay the same"

  // Gus takes the only Pyrodwarf from Ann's order, for one of his own.
  expect broken_rule("gus", db => {
    if each(true, false) { move(edit db, :on_hold, none) } else { move(edit db, :waiting, bridged) }
    place(edit db, williams_for("gus", direct))
  }) == rule

  expect broken_rule("gus", db => {
    recount(edit db, "pyrodwarf", 0)
    move(edit db, :waiting, bridged)
  }) == ""

  var before = sample_state()
  move(edit before, :waiting, bridged)
  expect broken_rule("gus", before: before, db => move(edit db, :waiting, direct)) == ""
}

test "a direct graft is preferred to a bridge" {
  rule = "a direct graft is preferred to a bridge"
  expect broken_rule("gus", db => move(edit db, :waiting, bridged)) == rule

  // Here the bridged order itself takes the last root that Williams could have gone straight onto.
  var before = sample_state()
  recount(edit before, "quince", 1)
  expect broken_rule("gus", before: before, db => {
    db.pairs.put(("williams", "quince"), approval)
    db.orders.put(2, williams_for("gus", bridged))
  }) == rule
}

const exact_counts = "grafting uses up exactly an order's pieces"

// Moves Ann's order from one stage to another, and adds to the counts of Williams, which is on top,
// Pyrodwarf, which is its root, and Hardy, which it doesn't have.
fn rule_for_counts(from: Stage, to: Stage, changes: [Int; 3]) -> Text {
  var before = sample_state()
  before.orders.put(1, williams_for("ann", plan_at(from), from))
  broken_rule("gus", before: before, db => {
    move(edit db, to, plan_at(to))
    for i, id in ["williams", "pyrodwarf", "hardy"] {
      recount(edit db, id, before.on_hand(id) + changes[i])
    }
  })
}

test "grafting takes one of each of the order's pieces, and nothing else" {
  expect rule_for_counts(:waiting, :grafted, [-1, -1, 0]) == ""
  wrong = each([0, 0, 0], [-1, 0, 0], [0, -1, 0], [-2, -1, 0], [-1, -1, -1], [1, 1, 0])
  expect rule_for_counts(:waiting, :grafted, wrong) == exact_counts
}

// Two orders that are just alike are moved together, and both of their woods are recounted.
fn rule_for_two(from: Stage, to: Stage, change: Int) -> Text {
  var before = sample_state()
  recount(edit before, "pyrodwarf", 2)
  for number in [1, 2] { before.orders.put(number, williams_for("ann", direct, from)) }
  broken_rule("gus", before: before, db => {
    for number in [1, 2] { db.orders.put(number, db.order(number).moved_to(to, direct)) }
    for id in ["williams", "pyrodwarf"] { recount(edit db, id, before.on_hand(id) + change) }
  })
}

test "trees that are marked together each use up, or return, pieces of their own" {
  expect rule_for_two(:waiting, :grafted, -2) == "" and rule_for_two(:grafted, :waiting, 2) == ""
  expect rule_for_two(:waiting, :grafted, each(-1, 0, 2)) == exact_counts
  expect rule_for_two(:grafted, :waiting, each(1, 3)) == exact_counts
}

test "a graft that's taken back returns all of its pieces, and one that fails at most its root" {
  to = each(Stage.waiting, Stage.on_hold)
  expect rule_for_counts(:grafted, to, each([1, 1, 0], [0, 0, 0], [0, 1, 0])) == ""
  expect rule_for_counts(:grafted, to, each([1, 0, 0], [2, 1, 0], [1, 1, 1], [-1, 0, 0]))
    == exact_counts
}

test "a saved root adds one to its own count, and changes no other" {
  wrong = each([0, 2, 0], [0, -1, 0], [0, 0, 1], [0, 1, 1], [-1, 1, 0])
  expect rule_for_counts(:grafted, each(Stage.waiting, Stage.on_hold), wrong) == exact_counts
  expect rule_for_counts(:grafted, each(Stage.ready, Stage.canceled), [0, 1, 0]) == exact_counts
}

test "the other marks, a cancel and a new order leave the counts alone" {
  (from, to) = each(
    (Stage.grafted, Stage.ready),
    (:ready, :grafted),
    (:ready, :collected),
    (:collected, :ready),
    (:on_hold, :canceled),
    (:waiting, :canceled),
    (:grafted, :canceled),
    (:ready, :canceled),
  )
  expect rule_for_counts(from, to, [0, 0, 0]) == ""
  expect rule_for_counts(from, to, each([1, 1, 0], [-1, -1, 0])) == exact_counts
  expect broken_rule("gus", db => {
    db.orders.put(2, williams_for("gus", bridged))
    recount(edit db, "hardy", 1)
  }) == exact_counts
}

test "no piece is promised twice" {
  rule = "no piece is promised twice"
  expect broken_rule("bo", db => place(edit db, williams_for("bo", direct))) == rule
  expect broken_rule("gus", db => recount(edit db, "williams", 0)) == rule

  var before = sample_state()
  recount(edit before, "hardy", 0)
  expect broken_rule("gus", before: before, db => db.orders.put(2, williams_for("gus", bridged)))
    == rule
}

test "every joint on the bench list is approved" {
  rule = "every joint on the bench list is approved"
  expect broken_rule("bo", db => place(edit db, williams_for("bo", Plan { root: "quince" })))
    == rule
  expect broken_rule("gus", db => db.pairs.remove(("williams", "pyrodwarf"))) == rule
  (upper, lower) = each(("williams", "hardy"), ("hardy", "quince"))
  expect broken_rule("gus", db => {
    db.pairs.remove((Text(upper), Text(lower)))
    db.orders.put(2, williams_for("gus", bridged))
  }) == rule
}

test "every root on the bench list suits its garden" {
  rule = "every root on the bench list suits its garden"
  expect broken_rule("bo", db => place(edit db, williams_for("bo", bridged, soil: :clay))) == rule
  taller = Wood { ..quince, name: "Pyrodwarf", kind: :root(Root { height: :half, soils: [:loam] }) }
  expect broken_rule("gus", db => db.woods.put("pyrodwarf", taller)) == rule
}

test "a bridge is a variety other than the one on top" {
  var before = sample_state()
  tall_root = Kind.root(Root { height: :standard, soils: [:loam] })
  before.woods.put("wild", Wood { ..quince, name: "Wild", kind: tall_root })
  expect broken_rule("gus", before: before, db => {
    db.pairs.put(("williams", "wild"), approval)
    db.pairs.put(("wild", "quince"), approval)
    db.orders.put(2, williams_for("gus", Plan { root: "quince", bridge: "wild" }))
  }) == "a bridge is a variety other than the one on top"

  // A tree that bridges itself breaks some earlier rule too, so this asks just the one.
  var after = sample_state()
  move(edit after, :waiting, Plan { root: "quince", bridge: "williams" })
  expect not keeps_bridges(sample_state(), after)
}

test "a wood that an order names isn't removed" {
  expect broken_rule("gus", db => db.woods.remove("hardy")) == ""

  var before = sample_state()
  move(edit before, :canceled, none)
  expect broken_rule("gus", before: before, db => db.woods.remove("williams"))
    == "a wood that an order names isn't removed"
}

test "a diary belongs to its order's gardener, and only grows" {
  rule = "a diary belongs to its order's gardener, and only grows"
  expect broken_rule("gus", db => db.diaries.put((1, "b"), Private("ann", greeting))) == ""
  expect broken_rule("gus", db => db.diaries.put((1, "b"), Private("bo", greeting))) == rule
  expect broken_rule("gus", db => db.diaries.remove((1, "a"))) == rule
}

// Gus saves one of the woods with a new label, and may add an event to the diary of Ann's order.
fn rule_for_renaming(before: State, id: Text, label: Label, event: Event?) -> Text {
  broken_rule("gus", before: before, db => {
    _ = db.woods.update(id, wood => { (wood.name, wood.fruit) = (label.name, label.fruit) })
    if event is some(told) { db.diaries.insert((1, "c"), line_by_gus(told)) }
  })
}

fn line_by_gus(event: Event) -> Private<Entry> {
  Private("ann", Entry { at: Moment.epoch(), author_id: "gus", event, remark: "" })
}

test "a wood's new name or fruit is written in the diary of each order that names it" {
  rule = "a wood's new name or fruit is written in the diary of each order that names it"
  (id, name) = each(("williams", "Williams"), ("hardy", "Hardy"), ("quince", "Quince"))
  was = Label { name, fruit: :pear }
  now = each(Label { name: "Morello", fruit: :pear }, Label { name, fruit: :cherry })
  var before = sample_state()
  move(edit before, each(:waiting, :collected), bridged)

  // It doesn't count that the diary has such a line from an earlier change.
  right = Renaming { wood_id: id, was, now }
  before.diaries.insert((1, "b"), line_by_gus(:renamed(right)))
  expect rule_for_renaming(before, id, now, :renamed(right)) == ""
  wrong: Event? = each(
    none,
    some(:message),
    some(:renamed(Renaming { ..right, was: now })),
    some(:renamed(Renaming { ..right, now: was })),
  )
  expect rule_for_renaming(before, id, now, wrong) == rule
  expect rule_for_renaming(before, "pyrodwarf", Label { name: "Pyro", fruit: :pear }, none) == ""
}

test "a gardener doesn't write in a diary that's full" {
  var before = sample_state()
  for line in 2..=199 {
    before.diaries.insert((1, "{line}"), Private("ann", greeting))
  }

  expect broken_rule("ann", before: before, db => greet(edit db)) == ""

  before.diaries.insert((1, "200"), Private("ann", greeting))
  expect broken_rule("ann", before: before, db => greet(edit db))
    == "a gardener doesn't write in a diary that's full"
  expect broken_rule("gus", before: before, db => greet(edit db)) == ""
  expect broken_rule("ann", before: before, db => {
    move(edit db, :canceled, none)
    greet(edit db)
  }) == ""
}

// Adds a line to the diary of Ann's order, and sets how many she has sent today.
fn greet(edit db: State, count: Int = 1) {
  db.diaries.insert((1, "b"), Private("ann", greeting))
  set_tally(edit db, "ann", count)
}

test "a gardener keeps to their day's allowance" {
  rule = "a gardener keeps to their day's allowance"
  expect broken_rule("bo", db => db.orders.put(2, williams_for("bo", bridged))) == rule

  // Two orders are counted as one.
  expect broken_rule("bo", db => {
    place(edit db, williams_for("bo", bridged))
    db.orders.put(3, williams_for("bo", bridged))
  }) == rule

  var before = sample_state()
  set_tally(edit before, "ann", 499)
  expect broken_rule("ann", before: before, db => greet(edit db, count: 500)) == ""
  expect broken_rule("ann", before: before, db => move(edit db, :canceled, none)) == ""
  wrong = each(1, 499, 501)
  expect broken_rule("ann", before: before, db => greet(edit db, count: wrong)) == rule
  expect broken_rule("ann", before: before, db => db.tallies.remove("ann")) == rule
  expect broken_rule("bo", before: before, db => set_tally(edit db, "ann", 500)) == rule
}

test "only its owner changes a basket" {
  expect broken_rule("ann", db => db.baskets.put("ann", Basket {})) == ""
  expect broken_rule(each("bo", "gus"), db => db.baskets.put("ann", Basket {}))
    == "only its owner changes a basket"
}
