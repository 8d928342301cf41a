// Filling a basket, seeing how its trees would be made, and ordering them.
import calls { Seen }
import server/backend { Tx, User }
import ./access
import ./allowance
import ./basket { Basket, Line }
import ./diary { Remark }
import ./graftable { fits_only, is_best_way, is_offered }
import ./orchard { bridges_in, Graft }
import ./planner { Request }
import ./reserving
import ./roles { Role }
import ./state { State }
import ./trees { Choice }
import ./valid { is_valid }
import ./wood { Label }

// A line as someone saw it. Changing or removing it passes this back.
pub data Wish { request: Request, quantity: Int }

// `renamed_from` is what the variety was called when it was added, if that has changed.
pub data Item { wish: Wish, label: Label, renamed_from: Label?, is_offered: Bool }

pub data Planned { request: Request, choice: Choice }

// `yes` has each tree, in the order of the lines. `short` has the position of the first line that
// doesn't fit with those above it, and the most of it that would.
pub type Answer = yes(List<Planned>) | short(line: Int, most: Int) | off_offer | tangled

pub data Contents { items: List<Item>, answer: Answer }

spec fn saved_for(db: State, user: User) -> Basket { db.baskets.row(user.id) else Basket {} }

spec fn way_of(shown: [Planned]) -> [Graft] {
  shown.map(one => Graft { request: one.request, plan: one.choice.plan })
}

// These are trees on offer for just what's wanted, with the fewest bridges, under the right names.
spec fn can_be_ordered(db: State, wanted: [Request], shown: [Planned]) -> Bool {
  is_best_way(db, wanted, way_of(shown))
    and (every request in wanted { is_offered(db, request.variety) })
    and (every one in shown { one.choice.tree.shows(db, one.request, one.choice.plan) })
}

spec fn Answer.is_true(self, db: State, saved: Basket) -> Bool {
  match self {
    :yes(shown) => can_be_ordered(db, saved.wanted(), shown)
    :short(line, most) => 0 <= line < saved.lines.size
      and 0 <= most < saved.lines[line].quantity
      and fits_only(db, saved.wanted(), saved.lines[..line].sum(above => above.quantity) + most)
    :off_offer => any request in saved.wanted() { not is_offered(db, request.variety) }
    :tangled => true
  }
}

export query size(user: User, db: State) -> Int { access.own_basket(db, user).size() }

export query contents(user: User, db: State) -> Contents {
  claim succeeds and result.answer.is_true(db, saved_for(db, user))
  claim succeeds
    and result.items.map(item => (item.wish.request, item.wish.quantity))
      == saved_for(db, user).lines.map(line => (line.request, line.quantity))

  saved = access.own_basket(db, user)
  Contents { items: saved.lines.map(line => item_for(db, line)), answer: answer_for(db, saved) }
}

// A basket doesn't keep its varieties in the stock list, so one may be gone.
fn item_for(db: State, line: Line) -> Item {
  label = db.woods.get(line.request.variety)?.label() else line.added_as
  Item {
    wish: Wish { request: line.request, quantity: line.quantity },
    label,
    renamed_from: if label == line.added_as { none } else { line.added_as },
    is_offered: db.offers(line.request.variety),
  }
}

fn answer_for(db: State, saved: Basket) -> Answer {
  claim result.is_true(db, saved)

  wanted = saved.trees()
  if not wanted.all(request => db.offers(request.variety)) { return :off_offer }
  catalog = db.catalog()
  proof graftable.orchard_agrees(catalog, db)
  match orchard.plan(catalog, wanted) {
    :way(way) => {
      shown = way.map(graft => planned(db, graft))
      prove way_of(shown) == way
      :yes(shown)
    }
    :short(fit) => first_short_line(saved, fit)
    :tangled => :tangled
  }
}

fn planned(db: State, graft: Graft) -> Planned {
  tree = trees.describe(db, graft.request, graft.plan)
  Planned { request: graft.request, choice: Choice { plan: graft.plan, tree } }
}

fn first_short_line(saved: Basket, fit: Int) -> Answer {
  proved require fit >= 0
  claim result is :short(line, most)
    and 0 <= line < saved.lines.size
    and 0 <= most < saved.lines[line].quantity
    and saved.lines[..line].sum(above => above.quantity) + most == fit

  var left = fit
  for at, line in saved.lines {
    invariant left >= 0 and saved.lines[..at].sum(above => above.quantity) + left == fit

    if left < line.quantity { return :short(at, left) }
    left -= line.quantity
  }

  panic("fewer trees fit than the basket has")
}

export mutation add(user: User, edit db: State, request: Request, quantity: Int) {
  if not db.offers(request.variety) {
    fail calls.not_found("The nursery no longer offers that variety.")
  }

  basket.check_quantity(quantity)
  saved = access.own_basket(db, user)
  total = quantity + (saved.line_for(request)?.quantity else 0)
  db.baskets.put(
    user.id,
    saved.with_line(request, total, trees.wood_of(db, request.variety).label()),
  )
}

export mutation set_quantity(user: User, edit db: State, seen: Seen<Wish>, quantity: Int) {
  saved = access.own_basket(db, user)
  line = unchanged_line(saved, seen)
  db.baskets.put(user.id, saved.with_line(line.request, quantity, line.added_as))
}

export mutation remove(user: User, edit db: State, seen: Seen<Wish>) {
  saved = access.own_basket(db, user)
  db.baskets.put(user.id, saved.without(unchanged_line(saved, seen).request))
}

fn unchanged_line(saved: Basket, seen: Seen<Wish>) -> Line {
  line = saved.line_for(seen.value.request)
    else fail calls.not_found("That line is no longer in your basket.")
  seen.check_unchanged(Wish { request: line.request, quantity: line.quantity })
  line
}

// Returns the number of the first order. As for a single tree, `shown` is judged against the stock
// as it is now, and needn't still be the planner's first choice.
export mutation order(
  user: User,
  edit db: State,
  edit tx: Tx,
  shown: Seen<List<Planned>>,
  remark: Remark = "",
) -> Int {
  spec in_basket = saved_for(old db, user).wanted()
  spec is_gardener = user.role < Role.grower.rank()
  spec spent = allowance.spent(old db, user.id, old tx.now) + in_basket.size
  spec may_order = in_basket.size > 0
    and not (is_gardener and spent > allowance.per_day)
    and can_be_ordered(old db, in_basket, shown.value)
  claim if succeeds and is_valid(old db) { is_valid(db) }
  claim if succeeds { may_order }

  // With bridges, it may also be refused as too tangled.
  claim if may_order and bridges_in(way_of(shown.value)) == 0 { succeeds }

  // The gardener gets every tree that they were shown, and nobody's reservation moves.
  claim if succeeds {
    reserving.are_placed(old db, db, old tx, way_of(shown.value), result, in_basket.size)
  }

  claim if succeeds { db.baskets.row(user.id) is none }
  claim if succeeds and is_gardener { allowance.spent(db, user.id, old tx.now) == spent }

  wanted = access.own_basket(db, user).trees()
  if wanted.is_empty() { fail calls.invalid("Your basket is empty.") }
  if shown.value.map(one => one.request) != wanted {
    fail calls.invalid("Your basket has just changed, so nothing was reserved. Check it again.")
  }

  if not wanted.all(request => db.offers(request.variety)) {
    fail calls.invalid("A variety in your basket is no longer on offer, so nothing was reserved.")
  }

  way = shown.value.map(one => Graft { request: one.request, plan: one.choice.plan })
  prove way == way_of(shown.value)
  check_way(db, wanted, way)
  for one in shown.value { trees.check_names(db, one.request, one.choice) }
  prove can_be_ordered(db, in_basket, shown.value)

  access.spend_allowance(edit db, user, tx.now, count: wanted.size)
  first = reserving.place_all(edit db, tx, wanted, way)
  for number in first..first + way.size {
    invariant diary.only_grows(old db, db) and diary.only_tells_of_moves(old db, db)

    diary.record(edit db, edit tx, number, :ordered, remark: remark)
  }

  db.baskets.remove(user.id)
  first
}

fn check_way(db: State, wanted: [Request], way: [Graft]) {
  claim if succeeds { is_best_way(db, wanted, way) }
  claim if is_best_way(db, wanted, way) and bridges_in(way) == 0 { succeeds }

  catalog = db.catalog()
  proof graftable.orchard_agrees(catalog, db)
  if not orchard.can_make_all(catalog, wanted, way) {
    fail calls.invalid(
      "Our stock has just changed, so nothing was reserved. Check what we can make now."
    )
  }

  // This is the search that the basket's screen ran, so it gets as far unless the stock has
  // changed.
  bridges = orchard.count_bridges(way)
  if bridges == 0 { return }
  :way(best) = orchard.plan(catalog, wanted) else fail calls.invalid(
    "Your basket has become too tangled to plan, so nothing was reserved. Try splitting it."
  )
  if orchard.count_bridges(best) < bridges {
    fail calls.invalid(
      "Fewer bridges will now do, so nothing was reserved. Check what we can make now."
    )
  }
}
