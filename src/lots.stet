// Following the trees that were ordered together, and canceling them together.
import calls { Seen }
import server/backend { Tx, User }
import ./access
import ./clearing { Batch }
import ./diary { Remark }
import ./orders { Summary }
import ./state { State }

// `trees` has the oldest first, and `batch` has those that could be canceled together.
pub data Lot { trees: List<Summary>, batch: Batch }

export query one(user: User, db: State, number: Int) -> Lot {
  gardener_id = access.lot_owner(db, user, number)
  theirs = db.orders.all_with_key(it => it.gardener, gardener_id).to_list()
  Lot {
    trees: theirs
      .filter(((_, order)) => order.lot == number)
      .map(((member, order)) => orders.summarize(db, member, order)),
    batch: clearing.batch_of(db, gardener_id, lot: number),
  }
}

export mutation cancel(
  user: User,
  edit db: State,
  edit tx: Tx,
  seen: Seen<Batch>,
  remark: Remark = "",
) {
  lot = seen.value.lot else fail calls.invalid("Those orders aren't a lot.")
  batch = clearing.batch_of(db, access.lot_owner(db, user, lot), lot: lot)
  count = batch.numbers.size
  seen.check_unchanged(
    batch,
    message: "This lot has changed, so nothing was canceled. It now has {count} waiting or on hold.",
  )
  if count == 0 {
    fail calls.invalid("This lot has no trees that are waiting or on hold.")
  }

  clearing.cancel_together(edit db, edit tx, batch, remark)
}
