// Following the trees that were ordered together, and canceling them together.
import calls { Seen }
import server/backend { Tx, User }
import ./access
import ./clearing { Batch, is_cleared }
import ./diary { Remark }
import ./duties { suits_the_rules }
import ./orders { Summary }
import ./roles { Role }
import ./state { State }
import ./valid { is_valid }

// `trees` has the oldest first, and `batch` has those that could be canceled together.
pub data Lot { trees: List<Summary>, batch: Batch }

// There's such a lot, and the user is its gardener or a grower.
spec fn may_open(user: User, db: State, number: Int) -> Bool {
  db.orders.row(number) is some(first)
    and first.lot == number
    and (first.gardener_id == user.id or user.role >= Role.grower.rank())
}

export query one(user: User, db: State, number: Int) -> Lot {
  spec owner = db.orders.row(number)?.gardener_id
  claim succeeds == may_open(user, db, number)
  claim if succeeds {
    every tree in result.trees {
      db.orders.row(tree.number) is some(order)
        and order.lot == number
        and order.gardener_id == owner
        and tree.shows(db, tree.number, order)
    }
  }

  claim if succeeds {
    every member: Int {
      if db.orders.row(member) is some(order)
          and order.lot == number
          and order.gardener_id == owner {
        result.trees.any(tree => tree.number == member)
      }
    }
  }

  claim if succeeds {
    result.batch.lot == number and result.batch.gardener_id == owner and result.batch.is_exact(db)
  }

  gardener_id = access.lot_owner(db, user, number)
  Lot {
    trees: members(db, gardener_id, number)
      .map(member => orders.summarize(db, member, db.order(member))),
    batch: clearing.batch_of(db, gardener_id, lot: number),
  }
}

fn members(db: State, gardener_id: Text, lot: Int) -> List<Int> {
  claim every number: Int {
    result.has(number)
      == (db.orders.row(number) is some(order)
        and order.gardener_id == gardener_id
        and order.lot == lot)
  }

  theirs = db.orders.all_with_key(it => it.gardener, gardener_id).keys()
  theirs.filter(number => db.orders.get(number)?.lot == lot)
}

export mutation cancel(
  user: User,
  edit db: State,
  edit tx: Tx,
  seen: Seen<Batch>,
  remark: Remark = "",
) {
  claim if succeeds and is_valid(old db) { is_valid(db) }
  claim succeeds
    == (seen.value.numbers.size > 0
      and seen.value.lot is some(number)
      and may_open(user, old db, number)
      and seen.value.gardener_id == (old db).orders.row(number)?.gardener_id
      and seen.value == clearing.batch_of(old db, seen.value.gardener_id, lot: number))
  claim if succeeds {
    is_cleared(old db, db, seen.value) and suits_the_rules(old db, db, :cancel_together)
  }

  claim identical(db.woods, old db.woods)

  lot = seen.value.lot else fail calls.invalid("Those orders aren't a lot.")
  batch = clearing.batch_of(db, access.lot_owner(db, user, lot), lot: lot)
  clearing.cancel_together(edit db, edit tx, seen, batch, remark)
}
