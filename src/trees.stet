// A tree as the page shows it, with names in place of ids.
import calls
import ../share/garden { Fruit, Height, Soil }
import ./planner { Plan, Request }
import ./state { State }
import ./wood { Wood }

// `root` is none for an order that has no wood.
pub data Tree {
  fruit: Fruit,
  variety: Text,
  bridge: Text? = none,
  root: Text?,
  height: Height,
  soil: Soil,
}

// Each part is shown under the name of the wood that the plan has in that place.
pub spec fn Tree.shows(self, db: State, request: Request, plan: Plan?) -> Bool {
  db.woods.row(request.variety) is some(top)
    and @variety == top.name
    and @fruit == top.fruit
    and @height == request.height
    and @soil == request.soil
    and is_name_of(db, plan?.root, @root)
    and is_name_of(db, plan?.bridge, @bridge)
}

spec fn is_name_of(db: State, part: Text?, name: Text?) -> Bool {
  id = part else return name is none
  db.woods.row(id) is some(wood) and name == wood.name
}

// A tree that's on offer, as someone saw it. Ordering passes this back.
pub data Choice { plan: Plan, tree: Tree }

pub fn describe(db: State, request: Request, plan: Plan?) -> Tree {
  claim result.shows(db, request, plan)

  variety = wood_of(db, request.variety)
  Tree {
    fruit: variety.fruit,
    variety: variety.name,
    bridge: plan?.bridge.map(id => wood_of(db, id).name),
    root: plan.map(found => wood_of(db, found.root).name),
    height: request.height,
    soil: request.soil,
  }
}

// Refuses an order if any of the tree's woods no longer goes by what was shown.
pub fn check_names(db: State, request: Request, shown: Choice) {
  claim succeeds == shown.tree.shows(db, request, shown.plan)

  tree = describe(db, request, shown.plan)
  if tree != shown.tree {
    fail calls.invalid(
      "A wood of your {shown.tree.variety} tree has just been given another name or fruit, so nothing was reserved. Check the tree that we can make now."
    )
  }
}

pub fn wood_of(db: State, id: Text) -> Wood {
  db.woods.get(id) else panic("a wood that an order names isn't removed")
}
