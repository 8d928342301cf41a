// Who may see and do what. An export that takes `Staff` is for growers alone, and the server
// refuses anyone else before it runs. Every other export asks these functions.
import server/backend { User }
import ./order { Order }
import ./roles { Role }
import ./state { State }

pub fn is_grower(user: User) -> Bool { user.role >= Role.grower.rank() }

// The user's own orders, with their numbers, oldest first.
pub fn own_orders(db: State, user: User) -> List<(Int, Order)> {
  db.orders.all_with_key(it => it.gardener, user.id).to_list()
}
