// Filling a basket, seeing how its trees would be made, and ordering them.
import calls { Seen }
import server/backend { Tx, User }
import ./access
import ./basket { Basket, Line }
import ./diary { Remark }
import ./orchard { Graft }
import ./planner { Request }
import ./reserving
import ./state { State }
import ./trees { Choice }
import ./wood { Label }

// A line as someone saw it. Changing or removing it passes this back.
pub data Wish { request: Request, quantity: Int }

// `renamed_from` is what the variety was called when it was added, if that has changed.
pub data Item { wish: Wish, label: Label, renamed_from: Label?, is_offered: Bool }

pub data Planned { request: Request, choice: Choice }

// `yes` has each tree, in the order of the lines. `short` has the position of the first line that
// doesn't fit with those above it, and the most of it that would.
pub type Answer = yes(List<Planned>) | short(line: Int, most: Int) | off_offer | tangled

pub data Contents { items: List<Item>, answer: Answer }

export query size(user: User, db: State) -> Int { access.own_basket(db, user).size() }

export query contents(user: User, db: State) -> Contents {
  saved = access.own_basket(db, user)
  Contents { items: saved.lines.map(line => item_for(db, line)), answer: answer_for(db, saved) }
}

// A basket doesn't keep its varieties in the stock list, so one may be gone.
fn item_for(db: State, line: Line) -> Item {
  label = db.woods.get(line.request.variety)?.label() else line.added_as
  Item {
    wish: Wish { request: line.request, quantity: line.quantity },
    label,
    renamed_from: if label == line.added_as { none } else { line.added_as },
    is_offered: db.offers(line.request.variety),
  }
}

fn answer_for(db: State, saved: Basket) -> Answer {
  wanted = saved.trees()
  if not wanted.all(request => db.offers(request.variety)) { return :off_offer }
  match orchard.plan(db.catalog(), wanted) {
    :way(way) => :yes(way.map(graft => planned(db, graft)))
    :short(fit) => first_short_line(saved, fit)
    :tangled => :tangled
  }
}

fn planned(db: State, graft: Graft) -> Planned {
  tree = trees.describe(db, graft.request, graft.plan)
  Planned { request: graft.request, choice: Choice { plan: graft.plan, tree } }
}

fn first_short_line(saved: Basket, fit: Int) -> Answer {
  var left = fit
  for at, line in saved.lines {
    if left < line.quantity { return :short(at, left) }
    left -= line.quantity
  }

  panic("fewer trees fit than the basket has")
}

export mutation add(user: User, edit db: State, request: Request, quantity: Int) {
  if not db.offers(request.variety) {
    fail calls.not_found("The nursery no longer offers that variety.")
  }

  basket.check_quantity(quantity)
  saved = access.own_basket(db, user)
  total = quantity + (saved.line_for(request)?.quantity else 0)
  db.baskets.put(
    user.id,
    saved.with_line(request, total, trees.wood_of(db, request.variety).label()),
  )
}

export mutation set_quantity(user: User, edit db: State, seen: Seen<Wish>, quantity: Int) {
  saved = access.own_basket(db, user)
  line = unchanged_line(saved, seen)
  db.baskets.put(user.id, saved.with_line(line.request, quantity, line.added_as))
}

export mutation remove(user: User, edit db: State, seen: Seen<Wish>) {
  saved = access.own_basket(db, user)
  db.baskets.put(user.id, saved.without(unchanged_line(saved, seen).request))
}

fn unchanged_line(saved: Basket, seen: Seen<Wish>) -> Line {
  line = saved.line_for(seen.value.request)
    else fail calls.not_found("That line is no longer in your basket.")
  seen.check_unchanged(Wish { request: line.request, quantity: line.quantity })
  line
}

// Returns the number of the first order. As for a single tree, `shown` is judged against the stock
// as it is now, and needn't still be the planner's first choice.
export mutation order(
  user: User,
  edit db: State,
  edit tx: Tx,
  shown: Seen<List<Planned>>,
  remark: Remark = "",
) -> Int {
  wanted = access.own_basket(db, user).trees()
  if wanted.is_empty() { fail calls.invalid("Your basket is empty.") }
  if shown.value.map(one => one.request) != wanted {
    fail calls.invalid("Your basket has just changed, so nothing was reserved. Check it again.")
  }

  if not wanted.all(request => db.offers(request.variety)) {
    fail calls.invalid("A variety in your basket is no longer on offer, so nothing was reserved.")
  }

  access.spend_allowance(edit db, user, tx.now, count: wanted.size)
  way = shown.value.map(one => Graft { request: one.request, plan: one.choice.plan })
  check_way(db, wanted, way)
  for one in shown.value { trees.check_names(db, one.request, one.choice) }

  first = reserving.place_all(edit db, tx, way)
  for at in 0..way.size {
    diary.record(edit db, edit tx, first + at, :ordered, remark: remark)
  }

  db.baskets.remove(user.id)
  first
}

fn check_way(db: State, wanted: [Request], way: [Graft]) {
  catalog = db.catalog()
  if not orchard.can_make_all(catalog, wanted, way) {
    fail calls.invalid(
      "Our stock has just changed, so nothing was reserved. Check what we can make now."
    )
  }

  // This is the search that the basket's screen ran, so it gets as far unless the stock has
  // changed.
  bridges = orchard.count_bridges(way)
  if bridges == 0 { return }
  :way(best) = orchard.plan(catalog, wanted) else fail calls.invalid(
    "Your basket has become too tangled to plan, so nothing was reserved. Try splitting it."
  )
  if orchard.count_bridges(best) < bridges {
    fail calls.invalid(
      "Fewer bridges will now do, so nothing was reserved. Check what we can make now."
    )
  }
}
