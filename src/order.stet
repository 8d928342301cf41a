// An order for one tree, as it's saved.
import server/store
import ../share/stages { Stage }
import ./planner { Pair, Plan, Request }

// `revision` goes up with each change, so that a decision on an older screen can be refused.
// Trees that were ordered together have a `lot`, which is the number of the first of them.
pub data Order {
  gardener_id: Text,
  request: Request,
  placed: Moment,
  stage: Stage,
  plan: Plan?,
  revision: Int = 1,
  lot: Int? = none,
} where (plan is none) == (stage is :on_hold | :canceled)

pub fn Order.pieces(self) -> List<Text> {
  plan = @plan else return []
  plan.pieces(@request)
}

pub fn Order.names(self, id: Text) -> Bool {
  @request.variety == id or @plan?.root == id or @plan?.bridge == id
}

// How many pieces of this wood are in a graft of this order's that's still healing.
pub fn Order.grafted_pieces(self, id: Text) -> Int {
  if @stage is :grafted and @names(id) { 1 } else { 0 }
}

pub fn Order.moved_to(self, stage: Stage, plan: Plan?) -> Order {
  Order { ..self, stage, plan, revision: @revision + 1 }
}

pub data OrderIndexes {
  gardener: store.Index<Text>,
  stage: store.Index<Text>,  // by the stage's name
  wood: store.Index<Text>,   // by each wood that it names, at any stage

  // The pieces and the joints of the orders that are waiting. This is the only record of what's
  // reserved, so an order's pieces can only come and go together.
  piece: store.Index<Text>,
  joint: store.Index<Pair>,
}

pub OrderIndexes is store.Indexes<Int, Order> {
  fn add_keys(edit self, _number: Int, order: Order) {
    claim every id: Text {
      @piece.has(id) == ((old @piece).has(id) or (order.stage is :waiting and order.names(id)))
    }

    claim every id: Text { @wood.has(id) == ((old @wood).has(id) or order.names(id)) }

    @gardener.add(order.gardener_id)
    @stage.add(order.stage.name)
    @wood.add(order.request.variety)
    plan = order.plan else return
    @wood.add(plan.root)
    if plan.bridge is some(bridge) { @wood.add(bridge) }
    if order.stage is not :waiting { return }
    @piece.add(order.request.variety)
    @piece.add(plan.root)
    match plan.bridge {
      none => @joint.add((order.request.variety, plan.root))
      some(bridge) => {
        @piece.add(bridge)
        @joint.add((order.request.variety, bridge))
        @joint.add((bridge, plan.root))
      }
    }
  }
}
