// The pairs that a grower has approved. The upper wood is always a variety, and the lower one is a
// root, or another variety that then serves as a bridge.
import calls { Seen }
import server/backend { Staff, Tx }
import ./graftable
import ./planner { Pair }
import ./reserving
import ./state { Approval, State }
import ./stock
import ./valid { is_valid }

// `waiting` is how many trees on the bench list have this joint.
pub data ApprovedPair { upper: Text, lower: Text, waiting: Int = 0 }

fn shown(db: State, pair: Pair) -> ApprovedPair {
  ApprovedPair { upper: pair.0, lower: pair.1, waiting: db.orders.count_by(it => it.joint, pair) }
}

spec fn is_approved(db: State, pair: Pair) -> Bool { db.pairs.row(pair) is not none }

export query list(_: Staff, db: State) -> List<ApprovedPair> {
  db.pairs.all().keys().map(pair => shown(db, pair))
}

export mutation approve(_: Staff, edit db: State, edit tx: Tx, upper: Text, lower: Text) {
  claim if succeeds and is_valid(old db) { is_valid(db) }
  claim succeeds
    == (graftable.is_variety(old db, upper)
      and (old db).woods.row(lower) is not none
      and upper != lower)
  claim if succeeds {
    every pair: Pair {
      is_approved(db, pair) == (is_approved(old db, pair) or pair == (upper, lower))
    }
  }

  _ = stock.find(db, lower)
  if stock.find(db, upper).is_root() { fail calls.invalid("A root can't go on top of other wood.") }
  if upper == lower { fail calls.invalid("A variety can't be its own bridge.") }
  if db.pairs.has((upper, lower)) { return }
  db.pairs.insert((upper, lower), Approval { grower_id: tx.user_id, at: tx.now })
  reserving.settle(edit db, edit tx)
}

export mutation withdraw(_: Staff, edit db: State, edit tx: Tx, seen: Seen<ApprovedPair>) {
  claim if succeeds and is_valid(old db) { is_valid(db) }
  claim if succeeds {
    every pair: Pair {
      is_approved(db, pair)
        == (is_approved(old db, pair) and pair != (seen.value.upper, seen.value.lower))
    }
  }

  pair = (seen.value.upper, seen.value.lower)
  if not db.pairs.has(pair) { return }
  seen.check_unchanged(
    shown(db, pair),
    message: "The orders that use this pair have just changed. Look again before you withdraw it.",
  )
  db.pairs.remove(pair)
  reserving.settle(edit db, edit tx)
  proof graftable.nothing_uses(db, pair)
}
