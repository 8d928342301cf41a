// What a gardener can have for their garden.
import server/backend { User }
import ../share/garden { Fruit, Height, Soil }
import ./planner { Catalog, Plan, Request }
import ./state { State }
import ./trees { Tree }

pub data Offer { key id: Text, name: Text, fruit: Fruit, about: Text, answer: Answer }

pub type Answer = yes(Proposal) | no(Refusal)

// `is_last` says that the tree would take the last free piece of some wood.
pub data Proposal { request: Request, plan: Plan, tree: Tree, about_root: Text, is_last: Bool }

// `other_heights` are those at which the variety can be made for the same soil.
pub data Refusal { reason: Reason, other_heights: List<Height> }

pub type Reason = sold_out | roots_taken | no_match

// Answers for each variety that gardeners may order.
export query offers(_: User, db: State, height: Height, soil: Soil) -> List<Offer> {
  catalog = db.catalog()
  unlimited = Catalog { ..catalog, free: Map.of(catalog.woods.keys(), id => (id, 1)) }
  var found = List<Offer>()
  for id, wood in catalog.woods {
    if not wood.is_offered() { continue }
    request = Request { variety: id, height, soil }
    answer = match catalog.plan(request) {
      some(plan) => Answer.yes(propose(db, catalog, request, plan))
      none => Answer.no(refuse(catalog, unlimited, request))
    }

    found.push(Offer { id, name: wood.name, fruit: wood.fruit, about: wood.about, answer })
  }

  found
}

fn propose(db: State, catalog: Catalog, request: Request, plan: Plan) -> Proposal {
  Proposal {
    request,
    plan,
    tree: trees.describe(db, request, plan),
    about_root: trees.wood_of(db, plan.root).about,
    is_last: plan.pieces(request).any(id => catalog.spare(id) == 1),
  }
}

// `unlimited` is the same catalog with nothing out of stock.
fn refuse(catalog: Catalog, unlimited: Catalog, request: Request) -> Refusal {
  reason: Reason = if catalog.spare(request.variety) == 0 {
    :sold_out
  } else if unlimited.plan(request) is not none {
    :roots_taken
  } else {
    :no_match
  }

  other_heights =
    Height.all.filter(height => catalog.plan(Request { ..request, height }) is not none)
  Refusal { reason, other_heights }
}
