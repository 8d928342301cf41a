// Placing an order, and following it.
import calls { Seen }
import server/backend { Tx, User }
import ../share/stages { Stage }
import ./access
import ./account
import ./allowance
import ./diary { Entry, Event, Remark }
import ./fairness { spares_all_but }
import ./graftable { is_good, is_offered, is_settled, promised }
import ./order { Order }
import ./planner { Request }
import ./reserving
import ./roles { Role }
import ./state { State }
import ./trees { Choice, Tree }
import ./valid { is_valid }

// An order as someone saw it. A decision passes this back, and is refused if it's out of date.
pub data Version { number: Int, revision: Int }

pub spec fn is_current(db: State, version: Version) -> Bool {
  db.orders.row(version.number)?.revision == version.revision
}

// As in "Orders 1, 2 and 5".
pub fn in_words(numbers: [Int]) -> Text {
  require numbers.size > 0

  (others, last) = (numbers[..numbers.size - 1], numbers[numbers.size - 1])
  if others.is_empty() { return "Order {last}" }
  "Orders {others.map(number => "{number}").join(", ")} and {last}"
}

pub data Summary {
  key number: Int,
  version: Version,
  gardener: Text,
  tree: Tree,
  stage: Stage,
  placed: Moment,
  lot: Int?,
}

pub spec fn Summary.shows(self, db: State, number: Int, order: Order) -> Bool {
  @number == number
    and @version == Version { number, revision: order.revision }
    and @gardener == (db.names.row(order.gardener_id) else "")
    and @stage == order.stage
    and @lot == order.lot
    and @tree.shows(db, order.request, order.plan)
}

pub fn summarize(db: State, number: Int, order: Order) -> Summary {
  claim result.shows(db, number, order)

  Summary {
    number,
    version: Version { number, revision: order.revision },
    gardener: account.name_of(db, order.gardener_id),
    tree: trees.describe(db, order.request, order.plan),
    stage: order.stage,
    placed: order.placed,
    lot: order.lot,
  }
}

// Gives the newest first.
export query mine(user: User, db: State) -> List<Summary> {
  claim succeeds and every summary in result {
    db.orders.row(summary.number) is some(order)
      and order.gardener_id == user.id
      and summary.shows(db, summary.number, order)
  }

  claim succeeds and every number: Int {
    if db.orders.row(number)?.gardener_id == user.id { result.any(it => it.number == number) }
  }

  access.own_orders(db, user).reversed().map(((number, order)) => summarize(db, number, order))
}

pub data Details { summary: Summary, diary: List<Line>, may_cancel: Bool }

pub data Line { at: Moment, event: Event, author: Author?, remark: Text }

// People choose their own names, so it's `side` that says whom a line is from.
pub data Author { name: Text, side: Side }

pub type Side = gardener | nursery

// Any author that's shown is the order's gardener just when they wrote the entry, whatever their
// name or role is now.
spec fn Line.shows(self, order: Order, entry: Entry) -> Bool {
  @event == entry.event and @remark == entry.remark and match @author {
    some(author) => (author.side is :gardener) == (entry.author_id == order.gardener_id)
    none => entry.event is :replanned | :held
  }
}

// An order may be replanned because another gardener canceled theirs, so that line names nobody.
fn line_for(db: State, order: Order, entry: Entry) -> Line {
  is_automatic = entry.event is :replanned | :held
  side: Side = if entry.author_id == order.gardener_id { :gardener } else { :nursery }
  author = if is_automatic {
    none
  } else {
    some(Author { name: account.name_of(db, entry.author_id), side })
  }

  Line { at: entry.at, event: entry.event, author, remark: entry.remark }
}

export query one(user: User, db: State, number: Int) -> Details {
  claim succeeds
    == (db.orders.row(number) is some(order)
      and (order.gardener_id == user.id or user.role >= Role.grower.rank()))
  claim if succeeds {
    db.orders.row(number) is some(order) and result.summary.shows(db, number, order)
  }

  claim if succeeds and db.orders.row(number) is some(order) {
    entries = access.entries(db, user, number)
    result.diary.size == entries.size
      and every i in 0..entries.size { result.diary[i].shows(order, entries[i]) }
  }

  order = access.order(db, user, number)
  Details {
    summary: summarize(db, number, order),
    diary: access.entries(db, user, number).map(entry => line_for(db, order, entry)),
    may_cancel: access.cancel_refusal(user, order) is none,
  }
}

// `shown` comes from the browser, so it's judged against the stock as it is now. It needn't be the
// planner's first choice any more, or each order would spoil other people's open screens.
export mutation place(
  user: User,
  edit db: State,
  edit tx: Tx,
  request: Request,
  shown: Seen<Choice>,
  remark: Remark = "",
) -> Int {
  claim if succeeds and is_valid(old db) { is_valid(db) }
  spec may_order = user.role >= Role.grower.rank()
    or allowance.spent(old db, user.id, old tx.now) < allowance.per_day
  claim succeeds
    == (may_order
      and is_offered(old db, request.variety)
      and is_good(old db, request, shown.value.plan)
      and shown.value.tree.shows(old db, request, shown.value.plan))

  // The gardener gets the tree that they were shown.
  claim if succeeds {
    db.orders.row(result) is some(order)
      and order.request == request
      and order.plan == shown.value.plan
  }

  if not db.offers(request.variety) {
    fail calls.not_found("The nursery no longer offers that variety.")
  }

  access.spend_allowance(edit db, user, tx.now)
  number = reserving.place(edit db, tx, request, shown.value.plan)
  trees.check_names(db, request, shown.value)
  diary.record(edit db, edit tx, number, :ordered, remark: remark)
  number
}

// A gardener may cancel their own order until it's grafted, and a grower any until it's collected.
spec fn may_cancel(user: User, order: Order) -> Bool {
  if user.role >= Role.grower.rank() {
    order.stage is :on_hold | :waiting | :grafted | :ready
  } else {
    order.gardener_id == user.id and order.stage is :on_hold | :waiting
  }
}

export mutation cancel(
  user: User,
  edit db: State,
  edit tx: Tx,
  seen: Seen<Version>,
  remark: Remark = "",
) {
  claim if succeeds and is_valid(old db) { is_valid(db) }
  claim succeeds
    == ((old db).orders.row(seen.value.number) is some(was)
      and was.revision == seen.value.revision
      and may_cancel(user, was))
  claim if succeeds { db.orders.row(seen.value.number)?.stage == :canceled }
  claim identical(db.woods, old db.woods)
  claim if succeeds and is_valid(old db) { spares_all_but(old db, db, [seen.value.number]) }

  spec before = db
  number = seen.value.number
  order = access.order(db, user, number)
  if access.cancel_refusal(user, order) is some(reason) { fail calls.forbidden(reason) }
  seen.check_unchanged(Version { number, revision: order.revision })
  db.orders.put(number, order.moved_to(:canceled, none))
  prove every id: Text { promised(db, id) <= promised(before, id) }
  prove if is_settled(before) { is_settled(db) }
  diary.record(edit db, edit tx, number, :canceled, remark: remark)
  reserving.settle(edit db, edit tx)
}

export mutation write(user: User, edit db: State, edit tx: Tx, number: Int, remark: Remark) {
  _ = access.order(db, user, number)
  if remark.is_blank() {
    fail calls.invalid("Write a message first.", field: "remark")
  }

  access.check_diary_has_room(db, user, number)
  access.spend_allowance(edit db, user, tx.now)
  diary.record(edit db, edit tx, number, :message, remark: remark)
}
