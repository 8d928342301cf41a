// What a grower has on an order's screen, and a gardener doesn't.
import server/backend { Request, User }
import server/members { Members }
import ./access
import ./account
import ./bench { DirectRoot }
import ./clearing { Batch }
import ./roles { Role }
import ./state { database, State }

// `address` is the email address of the order's gardener, and `direct_root` is as on the bench
// list.
pub data Desk { address: Text, direct_root: DirectRoot?, batch: Batch }

// A gardener gets none, and not a refusal, since they open the same screen.
export query for_order(user: User, request: Request, number: Int) -> Desk? {
  everyone = database.members()
  database.read(request, db => desk(db, everyone, user, number))
}

fn desk(db: State, everyone: Members, user: User, number: Int) -> Desk? {
  claim if user.role < Role.grower.rank() {
    succeeds and result is none
  } else {
    succeeds == (db.orders.row(number) is not none)
  }

  claim if succeeds and user.role >= Role.grower.rank() {
    result is some(found)
      and db.orders.row(number) is some(order)
      and found.address == (everyone.get(order.gardener_id)?.name else "")
      and bench.is_right_root(db, order, found.direct_root)
      and found.batch.gardener_id == order.gardener_id
      and found.batch.lot is none
      and found.batch.is_exact(db)
  }

  if not access.is_grower(user) { return none }
  order = access.order(db, user, number)

  // Most orders have no bridge to drop, so their screens needn't copy the stock.
  has_bridge = order.stage is :waiting and order.plan?.bridge is not none
  Desk {
    address: account.address_of(everyone, order.gardener_id),
    direct_root: if has_bridge { bench.direct_root(db, db.catalog(), number) } else { none },
    batch: clearing.batch_of(db, order.gardener_id),
  }
}
