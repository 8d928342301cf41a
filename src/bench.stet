// The grower's bench list, and marking it off.
import calls { Seen }
import server/backend { Request, Staff, Tx, User }
import server/members { Members }
import ../share/stages { Stage, Step }
import ./access
import ./account
import ./bookkeeping {
  count_has_moved, has_taken, is_marked, is_recounted, keeps_count, only_gains_one, only_marks,
  only_recounts, pieces_of, pieces_returned, suits_the_rules,
}
import ./diary
import ./fairness { had_first_claim, is_untouched, spares_all_but, spares_the_others }
import ./graftable {
  grafted_more, is_in_order, surplus, could_go_straight_onto, has_needless_bridge, mirrors,
}
import ./order { Order }
import ./orders { is_current, Summary, Version }
import ./planner { Catalog, Plan }
import ./reserving
import ./state { database, State }
import ./trees
import ./valid { is_valid, orders_are_well_formed }
import ./wood { Count, Wood }

// `direct_root` names a root that would now let a bridged tree do without its bridge. `note` is
// the last thing that the gardener wrote, and `address` is their email address.
pub data Job {
  key number: Int,
  summary: Summary,
  address: Text,
  direct_root: DirectRoot?,
  note: Text,
}

pub data DirectRoot { id: Text, name: Text }

spec fn Job.is_true(self, db: State, everyone: Members) -> Bool {
  db.orders.row(@number) is some(order)
    and @summary.shows(db, @number, order)
    and @address == (everyone.get(order.gardener_id)?.name else "")
    and is_right_root(db, order, @direct_root)
}

// A direct root is named just when the bridge could be dropped, and it's one that would do.
pub spec fn is_right_root(db: State, order: Order, named: DirectRoot?) -> Bool {
  (if is_valid(db) { (named is not none) == has_needless_bridge(db, order) })
    and (if is_valid(db) and named is some(root) {
      could_go_straight_onto(db, order, root.id) and root.name == db.woods.row(root.id)?.name
    })
}

const open_stages: [Stage] = [:on_hold, :waiting, :grafted, :ready]

export query jobs(staff: Staff, request: Request) -> List<Job> {
  everyone = database.members()
  database.read(request, db => open_jobs(db, everyone, User.of_staff(staff)))
}

// Every order that's still in the nursery's hands.
fn open_jobs(db: State, everyone: Members, grower: User) -> List<Job> {
  claim succeeds and every number: Int {
    result.any(job => job.number == number)
      == (db.orders.row(number)?.stage is some(:on_hold | :waiting | :grafted | :ready))
  }

  claim succeeds and every job in result { job.is_true(db, everyone) }

  catalog = db.catalog()
  numbers = open_stages.flat_map(stage => db.numbers_at(stage))
  numbers.map(number => job(db, everyone, grower, catalog, number))
}

fn job(db: State, everyone: Members, grower: User, catalog: Catalog, number: Int) -> Job {
  proved require mirrors(catalog, db)
  claim result.number == number and result.is_true(db, everyone)

  order = db.order(number)
  Job {
    number,
    summary: orders.summarize(db, number, order),
    address: account.address_of(everyone, order.gardener_id),
    direct_root: direct_root(db, catalog, number),
    note: last_note(db, grower, number, order.gardener_id),
  }
}

pub fn direct_root(db: State, catalog: Catalog, number: Int) -> DirectRoot? {
  proved require mirrors(catalog, db)
  claim db.orders.row(number) is some(order) and is_right_root(db, order, result)

  proof shortcut_agrees(catalog, db, number)
  plan = try shortcut(catalog, db.order(number))
  DirectRoot { id: plan.root, name: trees.wood_of(db, plan.root).name }
}

// This reads from the end, so that the bench list doesn't copy every diary.
fn last_note(db: State, grower: User, number: Int, gardener_id: Str) -> Text {
  for row in db.diaries.all().under(number).reversed() {
    entry = access.entry(grower, row.value()) else panic("a grower can read every diary")
    if entry.author_id == gardener_id and not entry.remark.is_blank() { return entry.remark }
  }

  ""
}

fn shortcut(catalog: Catalog, order: Order) -> Plan? {
  if order.stage is :waiting { catalog.shortcut(order.request, try order.plan) } else { none }
}

// On valid rows, what's proved of the planner's shortcut is true of the saved stock.
proof fn shortcut_agrees(catalog: Catalog, db: State, number: Int) {
  require mirrors(catalog, db)
  claim if is_valid(db)
      and db.orders.row(number) is some(order)
      and order.stage is :waiting
      and order.plan is some(plan) {
    every root: Text {
      catalog.could_skip_bridge(order.request, plan, root)
        == (graftable.is_sound(db, order.request, Plan { root })
          and (root == plan.root or graftable.surplus(db, root) >= 1))
    }
  }
}

export mutation drop_bridge(
  _: Staff,
  edit db: State,
  edit tx: Tx,
  seen: Seen<Version>,
  shown: Seen<DirectRoot>,
) {
  claim if succeeds and is_valid(old db) { is_valid(db) }
  claim if succeeds and is_valid(old db) { spares_the_others(old db, db, seen.value.number) }
  claim if is_valid(old db) {
    succeeds
      == (is_current(old db, seen.value)
        and (old db).orders.row(seen.value.number) is some(was)
        and could_go_straight_onto(old db, was, shown.value.id))
  }

  // The grower gets the root that they were shown.
  claim if succeeds and is_valid(old db) {
    db.orders.row(seen.value.number) is some(now)
      and now.stage is :waiting
      and now.plan == Plan { root: shown.value.id }
  }

  // The rules are proved from these, whether or not the rows were valid.
  claim if succeeds { graftable.is_settled(db) and diary.only_grows(old db, db) }

  claim if succeeds {
    every number: Int {
      if fairness.was_given_wood(old db, db, number)
          and db.orders.row(number) is some(given)
          and given.plan is some(plan) {
        plan.bridge is none or graftable.is_well_chosen(db, given.request, plan)
      }
    }
  }

  claim if succeeds {
    every number: Int {
      fairness.is_untouched(old db, db, number)
        or fairness.moved(old db, db, number, :on_hold, :waiting)
        or fairness.moved(old db, db, number, :waiting, :on_hold)
        or fairness.moved(old db, db, number, :waiting, :waiting)
    }
  }

  spec before = db
  (order, root) = (unchanged_order(db, seen), shown.value.id)
  direct = order.moved_to(:waiting, Plan { root })
  has_bridge = order.stage is :waiting and order.plan?.bridge is not none
  has_root = order.plan?.root == root or db.reserved(root) < db.on_hand(root)
  if not (has_bridge and has_root and db.is_sound(direct)) {
    fail calls.invalid("This tree can no longer go straight onto that root.")
  }

  db.orders.put(seen.value.number, direct)
  prove every id: Text {
    if is_valid(before) { surplus(db, id) >= min(0, surplus(before, id)) }
  } by {
    graftable.one_order_changed(before, db, seen.value.number, id)
  }

  prove if is_valid(before) { graftable.is_settled(db) }
  diary.record(edit db, edit tx, seen.value.number, :replanned)
  reserving.settle(edit db, edit tx)
}

// Returns the order's new version, with which the step can be undone.
export mutation mark(
  _: Staff,
  edit db: State,
  edit tx: Tx,
  seen: Seen<Version>,
  step: Step,
) -> Version {
  claim if succeeds and is_valid(old db) { is_valid(db) }
  claim if succeeds and is_valid(old db) { spares_the_others(old db, db, seen.value.number) }

  // Grafting takes one of each of the tree's pieces, and taking the mark back returns them. No
  // other count moves.
  claim if succeeds and is_valid(old db) {
    (old db).orders.row(seen.value.number) is some(was)
      and is_recounted(old db, db, was, pieces_returned(step))
  }

  // A step is taken just when it fits and the screen is up to date, unless a count would overflow.
  spec fits =
    is_current(old db, seen.value) and (old db).orders.row(seen.value.number)?.stage == step.from
  claim if succeeds { fits }
  claim if fits and is_valid(old db) and step is not :undo_graft { succeeds }

  claim if succeeds { has_taken(db, seen.value.number, step) }
  claim if succeeds { suits_the_rules(old db, db, step) }

  _ = unchanged_order(db, seen)
  version = take_step(edit db, edit tx, seen.value.number, step)
  reserving.settle(edit db, edit tx)
  version
}

// Marks a graft as failed, with its root alive. This isn't a Step, so it can't be given to several
// orders together.
export mutation save_root(_: Staff, edit db: State, edit tx: Tx, seen: Seen<Version>) {
  spec saved = (old db).orders.row(seen.value.number)?.plan?.root else ""
  claim if succeeds and is_valid(old db) { is_valid(db) }
  claim if succeeds and is_valid(old db) { spares_the_others(old db, db, seen.value.number) }
  claim if succeeds and is_valid(old db) { had_first_claim(old db, db, seen.value.number, saved) }
  claim if succeeds { only_gains_one(old db, db, saved) }

  // Only a graft that's healing has a root to save, and it's then over, so that happens once.
  claim succeeds
    == (is_current(old db, seen.value)
      and (old db).orders.row(seen.value.number)?.stage == :grafted
      and (old db).on_hand(saved) < 1_000_000)
  claim if succeeds { has_taken(db, seen.value.number, :fail_to_take) }

  // The rules are proved from these.
  claim if succeeds {
    graftable.is_settled(db) and fairness.gave_good_wood(old db, db)
  }

  spec before = db
  (number, order) = (seen.value.number, unchanged_order(db, seen))
  if order.stage is not :grafted {
    fail calls.invalid("Order {number} is at “{order.stage.label}”, so it has no graft to fail.")
  }

  root = order.plan?.root else panic("a grafted order has a tree")
  hold_and_return_root(edit db, number, root)
  prove every plan: Plan {
    if is_valid(before) {
      graftable.can_make(db, order.request, plan)
        == graftable.can_remake(before, order.request, plan, root)
    }
  } by {
    if is_valid(before) { graftable.nothing_is_short(before, root) }
  }

  diary.record(edit db, edit tx, number, :root_saved)
  reserving.settle_favoring(edit db, edit tx, number, root)
}

fn hold_and_return_root(edit db: State, number: Int, root: Text) {
  proved require db.orders.row(number)?.stage == :grafted
  claim succeeds == ((old db).on_hand(root) < 1_000_000)
  claim if succeeds {
    only_gains_one(old db, db, root)
      and is_marked(old db, db, number, :fail_to_take)
      and db.orders.differs_only_at(old db.orders, number)
  }

  claim if succeeds and graftable.is_settled(old db) { graftable.is_settled(db) }

  // A grafted tree has nothing reserved, so the root is all that comes free.
  claim if succeeds {
    every id: Text {
      surplus(db, id) == surplus(old db, id) + (if id == root { 1 } else { 0 })
    }
  }

  spec before = db
  add_to_count(edit db, root, 1)
  db.orders.put(number, db.order(number).moved_to(:on_hold, none))
  prove every id: Text { graftable.promised(db, id) == graftable.promised(before, id) } by {
    graftable.one_order_changed(before, db, number, id)
    graftable.one_order_changed(db, before, number, id)
  }
}

// Gives several orders one mark. Returns their new versions, with which it can be undone.
export mutation mark_all(
  _: Staff,
  edit db: State,
  edit tx: Tx,
  seen: Seen<List<Version>>,
  step: Step,
) -> List<Version> {
  spec numbers = seen.value.map(version => version.number)
  claim if succeeds and is_valid(old db) { is_valid(db) }
  claim if succeeds and is_valid(old db) { spares_all_but(old db, db, numbers) }

  // The counts move as they would for each tree by itself.
  claim if succeeds and is_valid(old db) {
    every id: Text {
      count_has_moved(old db, db, id, pieces_returned(step) * pieces_of(old db, numbers, id))
    }
  }

  // All are marked just when each could be marked singly, unless a count would overflow.
  spec fit = numbers.size > 0
    and numbers.all_distinct(number => number)
    and every version in seen.value {
      is_current(old db, version) and (old db).orders.row(version.number)?.stage == step.from
    }

  claim if succeeds { fit }
  claim if fit and is_valid(old db) and step is not :undo_graft { succeeds }
  claim if succeeds {
    every number in numbers { has_taken(db, number, step) }
  }

  claim if succeeds { suits_the_rules(old db, db, step) }

  ticked = seen.value
  if ticked.is_empty() { fail calls.invalid("Tick at least one order.") }
  changed = ticked.filter(version => db.orders.get(version.number)?.revision != version.revision)
  if not changed.is_empty() {
    named = orders.in_words(changed.map(version => version.number).sorted())
    verb = if changed.size == 1 { "has" } else { "have" }
    fail calls.invalid("{named} {verb} changed meanwhile, so nothing was marked.")
      .with_code("changed")
  }

  marked = take_steps(edit db, edit tx, ticked.map(version => version.number), step)

  // No mark changes what's free, so trees that have failed still get their wood oldest first.
  reserving.settle(edit db, edit tx)
  marked
}

fn take_steps(edit db: State, edit tx: Tx, numbers: [Int], step: Step) -> List<Version> {
  spec fit = numbers.all_distinct(number => number)
    and every number in numbers { (old db).orders.row(number)?.stage == step.from }

  claim if succeeds {
    fit and only_marks(old db, db, numbers, step) and only_recounts(old db, db, step)
  }

  claim if succeeds { diary.only_grows(old db, db) }
  claim if succeeds and is_valid(old db) { keeps_count(old db, db, numbers, step) }
  claim if fit and is_valid(old db) and step is not :undo_graft { succeeds }

  var marked = List<Version>()
  for at, number in numbers {
    invariant numbers[..at].all_distinct(other => other)
    invariant only_marks(old db, db, numbers[..at], step) and only_recounts(old db, db, step)
    invariant diary.only_grows(old db, db)
    invariant if is_valid(old db) { keeps_count(old db, db, numbers[..at], step) }

    marked.push(take_step(edit db, edit tx, number, step))
  }

  marked
}

fn take_step(edit db: State, edit tx: Tx, number: Int, step: Step) -> Version {
  claim if succeeds {
    is_marked(old db, db, number, step) and db.orders.differs_only_at(old db.orders, number)
  }

  claim if succeeds {
    only_recounts(old db, db, step) and diary.only_grows(old db, db)
  }

  claim if succeeds and orders_are_well_formed(old db) { keeps_count(old db, db, [number], step) }
  claim if (old db).orders.row(number)?.stage == step.from
      and step is not :undo_graft
      and orders_are_well_formed(old db)
      and is_in_order(old db, number) {
    succeeds
  }

  spec before = db
  order = db.order(number)
  if order.stage != step.from {
    fail calls.invalid("That step doesn't fit order {number}, which is at “{order.stage.label}”.")
  }

  if step is :graft { add_to_counts(edit db, order, -1) }
  if step is :undo_graft { add_to_counts(edit db, order, 1) }
  moved = order.moved_to(step.to, if step.to is :on_hold { none } else { order.plan })
  db.orders.put(number, moved)

  // A piece leaves the stock and its reservation together, so no mark changes what's free.
  prove every id: Text {
    if orders_are_well_formed(before) { surplus(db, id) == surplus(before, id) }
  } by {
    graftable.one_order_changed(before, db, number, id)
    graftable.one_order_changed(db, before, number, id)
  }

  diary.record(edit db, edit tx, number, :marked(step))
  Version { number, revision: moved.revision }
}

fn unchanged_order(db: State, seen: Seen<Version>) -> Order {
  claim succeeds == is_current(db, seen.value)
  claim if succeeds { db.orders.row(seen.value.number) == result }

  number = seen.value.number
  order = db.orders.get(number) else fail calls.not_found("There's no order {number}.")
  seen.check_unchanged(
    Version { number, revision: order.revision },
    message: "Order {number} has changed since you saw it, and is now at “{order.stage.label}”. Nothing was marked.",
  )

  order
}

fn add_to_counts(edit db: State, order: Order, change: Int) {
  claim if change == -1
      and order.pieces().all_distinct(id => id)
      and order.pieces().all(id => (old db).on_hand(id) >= 1) {
    succeeds
  }

  claim if succeeds {
    every id: Text {
      count_has_moved(old db, db, id, change * order.pieces().count(piece => piece == id))
    }
  }

  pieces = order.pieces()
  for at, id in pieces {
    invariant every other: Text {
      count_has_moved(old db, db, other, change * pieces[..at].count(piece => piece == other))
    }

    add_to_count(edit db, id, change)
  }
}

fn add_to_count(edit db: State, id: Text, change: Int) {
  var wood = trees.wood_of(db, id)
  wood.on_hand = Count.of(wood.on_hand + change)
    else fail calls.invalid("The count of {wood.name} can't go any higher.")
  db.woods.put(id, wood)
}
