// What a gardener can have for their garden.
import server/backend { User }
import ../share/garden { Fruit, Height, Soil }
import ./graftable { cannot_be_made, is_good, is_offered, mirrors }
import ./planner { Catalog, Plan, Request }
import ./state { State }
import ./trees { Tree }

pub data Offer { key id: Text, name: Text, fruit: Fruit, about: Text, answer: Answer }

pub type Answer = yes(Proposal) | no(Refusal)

// `is_last` says that the tree would take the last free piece of some wood.
pub data Proposal { request: Request, plan: Plan, tree: Tree, about_root: Text, is_last: Bool }

// `other_heights` are those at which the variety can be made for the same soil.
pub data Refusal { reason: Reason, other_heights: List<Height> }

pub type Reason = sold_out | roots_taken | no_match

// A yes is a good tree, shown under the right names. A no means that there's none, and it lists
// just the heights at which there is one.
spec fn Answer.is_true(self, db: State, request: Request) -> Bool {
  match self {
    :yes(proposal) => proposal.request == request
      and is_good(db, request, proposal.plan)
      and proposal.tree.shows(db, request, proposal.plan)
    :no(refusal) => cannot_be_made(db, request) and every height: Height {
      refusal.other_heights.has(height) != cannot_be_made(db, Request { ..request, height })
    }
  }
}

// Answers for each variety that gardeners may order.
export query offers(_: User, db: State, height: Height, soil: Soil) -> List<Offer> {
  claim succeeds and every offer in result {
    offer.answer.is_true(db, Request { variety: offer.id, height, soil })
      and offer.name == db.woods.row(offer.id)?.name
  }

  claim succeeds and every id: Text { result.any(offer => offer.id == id) == is_offered(db, id) }

  catalog = db.catalog()
  unlimited = Catalog { ..catalog, free: Map.of(catalog.woods.keys(), id => (id, 1)) }
  var found = List<Offer>()
  for id, wood in catalog.woods {
    invariant every done: Text {
      found.any(offer => offer.id == done) == (not _rest.has(done) and is_offered(db, done))
    }

    if not wood.is_offered() { continue }
    answer = answer_to(db, catalog, unlimited, Request { variety: id, height, soil })
    found.push(Offer { id, name: wood.name, fruit: wood.fruit, about: wood.about, answer })
  }

  found
}

fn answer_to(db: State, catalog: Catalog, unlimited: Catalog, request: Request) -> Answer {
  proved require mirrors(catalog, db)
  claim result.is_true(db, request)

  proof graftable.planner_agrees(catalog, db)
  match catalog.plan(request) {
    some(plan) => :yes(propose(db, catalog, request, plan))
    none => :no(refuse(catalog, unlimited, request))
  }
}

fn propose(db: State, catalog: Catalog, request: Request, plan: Plan) -> Proposal {
  Proposal {
    request,
    plan,
    tree: trees.describe(db, request, plan),
    about_root: trees.wood_of(db, plan.root).about,
    is_last: plan.pieces(request).any(id => catalog.spare(id) == 1),
  }
}

// `unlimited` is the same catalog with nothing out of stock.
fn refuse(catalog: Catalog, unlimited: Catalog, request: Request) -> Refusal {
  reason: Reason = if catalog.spare(request.variety) == 0 {
    :sold_out
  } else if unlimited.plan(request) is not none {
    :roots_taken
  } else {
    :no_match
  }

  other_heights =
    Height.all.filter(height => catalog.plan(Request { ..request, height }) is not none)
  Refusal { reason, other_heights }
}
