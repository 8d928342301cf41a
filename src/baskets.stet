// Filling a basket, and seeing how its trees would be made.
import calls { Seen }
import server/backend { Tx, User }
import ./access
import ./basket { Basket, Line }
import ./orchard { Graft }
import ./planner { Request }
import ./state { State }
import ./trees { Choice }
import ./wood { Label }

// A line as someone saw it. Changing or removing it passes this back.
pub data Wish { request: Request, quantity: Int }

// `renamed_from` is what the variety was called when it was added, if that has changed.
pub data Item { wish: Wish, label: Label, renamed_from: Label?, is_offered: Bool }

pub data Planned { request: Request, choice: Choice }

// `yes` has each tree, in the order of the lines. `short` has the position of the first line that
// doesn't fit with those above it, and the most of it that would.
pub type Answer = yes(List<Planned>) | short(line: Int, most: Int) | off_offer | tangled

pub data Contents { items: List<Item>, answer: Answer }

export query size(user: User, db: State) -> Int { access.own_basket(db, user).size() }

export query contents(user: User, db: State) -> Contents {
  saved = access.own_basket(db, user)
  Contents { items: saved.lines.map(line => item_for(db, line)), answer: answer_for(db, saved) }
}

// A basket doesn't keep its varieties in the stock list, so one may be gone.
fn item_for(db: State, line: Line) -> Item {
  label = db.woods.get(line.request.variety)?.label() else line.added_as
  Item {
    wish: Wish { request: line.request, quantity: line.quantity },
    label,
    renamed_from: if label == line.added_as { none } else { line.added_as },
    is_offered: db.offers(line.request.variety),
  }
}

fn answer_for(db: State, saved: Basket) -> Answer {
  wanted = saved.trees()
  if not wanted.all(request => db.offers(request.variety)) { return :off_offer }
  match orchard.plan(db.catalog(), wanted) {
    :way(way) => :yes(way.map(graft => planned(db, graft)))
    :short(fit) => first_short_line(saved, fit)
    :tangled => :tangled
  }
}

fn planned(db: State, graft: Graft) -> Planned {
  tree = trees.describe(db, graft.request, graft.plan)
  Planned { request: graft.request, choice: Choice { plan: graft.plan, tree } }
}

fn first_short_line(saved: Basket, fit: Int) -> Answer {
  var left = fit
  for at, line in saved.lines {
    if left < line.quantity { return :short(at, left) }
    left -= line.quantity
  }

  panic("fewer trees fit than the basket has")
}

export mutation add(user: User, edit db: State, request: Request, quantity: Int) {
  if not db.offers(request.variety) {
    fail calls.not_found("The nursery no longer offers that variety.")
  }

  basket.check_quantity(quantity)
  saved = access.own_basket(db, user)
  total = quantity + (saved.line_for(request)?.quantity else 0)
  db.baskets.put(
    user.id,
    saved.with_line(request, total, trees.wood_of(db, request.variety).label()),
  )
}

export mutation set_quantity(user: User, edit db: State, seen: Seen<Wish>, quantity: Int) {
  saved = access.own_basket(db, user)
  line = unchanged_line(saved, seen)
  db.baskets.put(user.id, saved.with_line(line.request, quantity, line.added_as))
}

export mutation remove(user: User, edit db: State, seen: Seen<Wish>) {
  saved = access.own_basket(db, user)
  db.baskets.put(user.id, saved.without(unchanged_line(saved, seen).request))
}

fn unchanged_line(saved: Basket, seen: Seen<Wish>) -> Line {
  line = saved.line_for(seen.value.request)
    else fail calls.not_found("That line is no longer in your basket.")
  seen.check_unchanged(Wish { request: line.request, quantity: line.quantity })
  line
}
