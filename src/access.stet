// Who may see and do what. An export that takes `Staff` is for growers alone, and the server
// refuses anyone else before it runs. Every other export asks these functions.
import calls
import server/backend { User }
import server/private_rows { Private }
import ../share/stages { Stage }
import ./allowance
import ./basket { Basket }
import ./diary { Entry }
import ./order { Order }
import ./roles { Role }
import ./state { State }

pub fn is_grower(user: User) -> Bool { user.role >= Role.grower.rank() }

// The user's own orders, with their numbers, oldest first.
pub fn own_orders(db: State, user: User) -> List<(Int, Order)> {
  db.orders.all_with_key(it => it.gardener, user.id).to_list()
}

// Not even a grower sees anyone else's.
pub fn own_basket(db: State, user: User) -> Basket { db.baskets.get(user.id) else Basket {} }

// A gardener gets the same answer for someone else's order as for one that doesn't exist.
pub fn order(db: State, user: User, number: Int) -> Order {
  claim if succeeds {
    result.gardener_id == user.id or user.role >= Role.grower.rank()
  }

  if db.orders.get(number) is some(found) and (found.gardener_id == user.id or is_grower(user)) {
    return found
  }

  fail calls.not_found("You have no order with that number.")
}

// Returns the id of the lot's gardener. As for an order, another gardener can't tell that it
// exists.
pub fn lot_owner(db: State, user: User, number: Int) -> Text {
  if db.orders.get(number) is some(first)
      and first.lot == number
      and (first.gardener_id == user.id or is_grower(user)) {
    return first.gardener_id
  }

  fail calls.not_found("You have no lot with that number.")
}

// The entries of an order's diary that the user may read, oldest first.
pub fn entries(db: State, user: User, number: Int) -> List<Entry> {
  db.diaries.all().under(number).values().filter_map(stored => entry(user, stored))
}

pub fn entry(user: User, stored: Private<Entry>) -> Entry? {
  claim (result is not none) == (stored.owner == user.id or user.role >= Role.grower.rank())

  reader = private_rows.read_as(if is_grower(user) { stored.owner } else { user.id })
  copy try stored.read(reader)
}

// Call this for each change that adds orders or a message. Growers have no limit.
pub fn spend_allowance(edit db: State, user: User, now: Moment, count: Size = 1) {
  if not is_grower(user) { allowance.spend(edit db, user.id, now, count) }
}

pub fn check_diary_has_room(db: State, user: User, number: Int) {
  if not is_grower(user) and db.diaries.count_under(number) >= diary.max_lines {
    fail calls.invalid("This order's diary is full, so please contact the nursery another way.")
  }
}

// Returns why someone who may see this order can't cancel it, or none if they can.
pub fn cancel_refusal(user: User, saved: Order) -> Str? {
  cancel_rules(saved.stage, is_grower: is_grower(user))
}

// The first row that matches wins.
table cancel_rules(stage: Stage, is_grower: Bool) -> Str? {
  :on_hold or :waiting | _     => none
  :canceled            | _     => "This order is already canceled."
  :collected           | _     => "This tree has been collected, so it can't be canceled."
  _                    | true  => none
  _                    | false => "This tree has been grafted, so only the nursery can cancel it."
}
