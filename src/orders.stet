// Placing an order, and following it.
import calls { Seen }
import server/backend { Tx, User }
import ../share/stages { Stage }
import ./access
import ./account
import ./order { Order }
import ./planner { Plan, Request }
import ./reserving
import ./state { State }
import ./trees { Tree }

// An order as someone saw it. A decision passes this back, and is refused if it's out of date.
pub data Version { number: Int, revision: Int }

pub data Summary {
  key number: Int,
  version: Version,
  gardener: Text,
  tree: Tree,
  stage: Stage,
  placed: Moment,
}

pub fn summarize(db: State, number: Int, order: Order) -> Summary {
  Summary {
    number,
    version: Version { number, revision: order.revision },
    gardener: account.name_of(db, order.gardener_id),
    tree: trees.describe(db, order.request, order.plan),
    stage: order.stage,
    placed: order.placed,
  }
}

// Gives the newest first.
export query mine(user: User, db: State) -> List<Summary> {
  access.own_orders(db, user).reversed().map(((number, order)) => summarize(db, number, order))
}

// `shown` comes from the browser, so it's judged against the stock as it is now. It needn't be the
// planner's first choice any more, or each order would spoil other people's open screens.
export mutation place(
  _: User,
  edit db: State,
  edit tx: Tx,
  request: Request,
  shown: Seen<Plan>,
) -> Int {
  if not (db.woods.get(request.variety) is some(wood) and wood.is_offered()) {
    fail calls.not_found("The nursery no longer offers that variety.")
  }

  reserving.place(edit db, tx, request, shown.value)
}
