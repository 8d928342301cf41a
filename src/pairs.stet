// The pairs that a grower has approved. The upper wood is always a variety, and the lower one is a
// root, or another variety that then serves as a bridge.
import calls
import server/backend { Staff, Tx }
import ./state { Approval, State }
import ./stock

pub data ApprovedPair { upper: Text, lower: Text }

export query list(_: Staff, db: State) -> List<ApprovedPair> {
  db.pairs.all().keys().map(((upper, lower)) => ApprovedPair { upper, lower })
}

export mutation approve(_: Staff, edit db: State, edit tx: Tx, upper: Text, lower: Text) {
  _ = stock.find(db, lower)
  if stock.find(db, upper).is_root() { fail calls.invalid("A root can't go on top of other wood.") }
  if upper == lower { fail calls.invalid("A variety can't be its own bridge.") }
  if db.pairs.has((upper, lower)) { return }
  db.pairs.insert((upper, lower), Approval { grower_id: tx.user_id, at: tx.now })
}

export mutation withdraw(_: Staff, edit db: State, upper: Text, lower: Text) {
  db.pairs.remove((upper, lower))
}
