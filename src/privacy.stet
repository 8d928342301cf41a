// Proves that a gardener learns nothing of someone else's order by asking for it. Nothing calls
// this code. Each function asks twice, and changes the other person's rows in between.
import calls { Seen }
import server/backend { Tx, User }
import ./clearing { Batch }
import ./diary { Remark }
import ./lots
import ./order { Order }
import ./orders { Version }
import ./roles { Role }
import ./state { State }

// A refusal can give a secret away too, so it's compared like a reply.
type Outcome<T, E> = replied(T) | refused(E)

fn outcome<T, E>(ask: fn() -> T fails E) -> Outcome<T, E> {
  :replied(ask() catch failure { return :refused(failure) })
}

// This doesn't call access.stet, or a mistake there would change the rule along with the code.
fn is_hidden(user: User, order: Order?) -> Bool {
  user.role < Role.grower.rank() and order?.gardener_id != user.id
}

fn replace_order(edit db: State, number: Int, other: Order?) {
  if other is some(order) { db.orders.put(number, order) } else { db.orders.remove(number) }
}

// Adding, changing or removing another's order makes no difference to any order's screen.
pub fn hidden_order_changes_no_screen(
  edit db: State,
  user: User,
  asked: Int,
  number: Int,
  other: Order?,
) -> ProofOnly<Bool> fails nothing {
  claim result

  if not is_hidden(user, db.orders.get(number)) or not is_hidden(user, other) {
    return proof_only(true)
  }

  before = outcome(() => orders.one(user, db, asked))
  replace_order(edit db, number, other)
  after = outcome(() => orders.one(user, db, asked))
  proof_only(identical(before, after))
}

// Trying to cancel another's order or to write on it is refused just as if there were no such
// order, whatever the order and its diary hold.
pub fn hidden_order_changes_no_refusal(
  edit db: State,
  edit empty: State,
  edit tx: Tx,
  user: User,
  seen: Seen<Version>,
  remark: Remark,
) -> ProofOnly<Bool> fails nothing {
  claim result

  number = seen.value.number
  if not is_hidden(user, db.orders.get(number)) or empty.orders.has(number) {
    return proof_only(true)
  }

  shown = outcome(() => orders.one(user, db, number))
  canceled = outcome(() => orders.cancel(user, edit db, edit tx, seen, remark: remark))
  written = outcome(() => orders.write(user, edit db, edit tx, number, remark))
  shown_if_none = outcome(() => orders.one(user, empty, number))
  canceled_if_none = outcome(() => orders.cancel(user, edit empty, edit tx, seen, remark: remark))
  written_if_none = outcome(() => orders.write(user, edit empty, edit tx, number, remark))
  proof_only(
    identical(shown, shown_if_none)
      and identical(canceled, canceled_if_none)
      and identical(written, written_if_none)
  )
}

// The same goes for opening another's lot, or canceling its trees.
pub fn hidden_lot_changes_no_refusal(
  edit db: State,
  edit empty: State,
  edit tx: Tx,
  user: User,
  seen: Seen<Batch>,
  remark: Remark,
) -> ProofOnly<Bool> fails nothing {
  claim result

  number = seen.value.lot else return proof_only(true)
  if not is_hidden(user, db.orders.get(number)) or empty.orders.has(number) {
    return proof_only(true)
  }

  shown = outcome(() => lots.one(user, db, number))
  canceled = outcome(() => lots.cancel(user, edit db, edit tx, seen, remark: remark))
  shown_if_none = outcome(() => lots.one(user, empty, number))
  canceled_if_none = outcome(() => lots.cancel(user, edit empty, edit tx, seen, remark: remark))
  proof_only(identical(shown, shown_if_none) and identical(canceled, canceled_if_none))
}
