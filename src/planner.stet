// Finds a root for a variety, and a bridge if the two won't join. It works on a plain copy of the
// stock, and changes nothing.
import ../share/garden { Height, Soil }
import ./wood { Wood }

// What a gardener asks for. Here and below, a wood goes by its id.
pub data Request { variety: Text, height: Height, soil: Soil }

// What goes under the variety.
pub data Plan { root: Text, bridge: Text? = none }

// The woods that the tree is made of, from the top down.
pub fn Plan.pieces(self, request: Request) -> List<Text> {
  match @bridge {
    none => [request.variety, @root]
    some(bridge) => [request.variety, bridge, @root]
  }
}

// A joint, as (upper, lower).
pub type Pair = (Text, Text)

// `free` is how many pieces of each wood no order has reserved.
pub data Catalog { woods: Map<Text, Wood>, free: Map<Text, Int>, pairs: Set<Pair> }

// ## What a good tree is
// The claims below are in these terms, which share no code with the search.

pub spec fn Catalog.is_sound(self, request: Request, plan: Plan) -> Bool {
  @woods.get(request.variety)?.kind is some(:variety(_))
    and @woods.get(plan.root)?.kind is some(:root(root))
    and root.height == request.height
    and root.soils.has(request.soil)
    and match plan.bridge {
      none => @pairs.has((request.variety, plan.root))
      some(bridge) => bridge != request.variety
        and @woods.get(bridge)?.kind is some(:variety(_))
        and @pairs.has((request.variety, bridge))
        and @pairs.has((bridge, plan.root))
    }
}

pub spec fn Catalog.is_possible(self, request: Request, plan: Plan) -> Bool {
  @is_sound(request, plan)
    and (@free.get(request.variety) else 0) >= 1
    and (@free.get(plan.root) else 0) >= 1
    and (if plan.bridge is some(bridge) { (@free.get(bridge) else 0) >= 1 })
}

// A bridge is only good enough when no direct graft is possible.
pub spec fn Catalog.is_good(self, request: Request, plan: Plan) -> Bool {
  @is_possible(request, plan)
    and (plan.bridge is none or every root: Text { not @is_possible(request, Plan { root }) })
}

spec fn Catalog.has_more_to_spare(self, plan: Plan, other: Plan) -> Bool {
  if plan.root == other.root and plan.bridge is some(bridge) and other.bridge is some(rival) {
    (@free.get(bridge) else 0) > (@free.get(rival) else 0)
  } else {
    (@free.get(plan.root) else 0) > (@free.get(other.root) else 0)
  }
}

spec fn Catalog.is_ranked(self, ids: [Text]) -> Bool {
  every i in 0..ids.size {
    every j in i..ids.size { (@free.get(ids[i]) else 0) >= (@free.get(ids[j]) else 0) }
  }
}

// Whether a tree that holds the pieces of `reserved` could go straight onto this root instead.
pub spec fn Catalog.could_skip_bridge(self, request: Request, reserved: Plan, root: Text) -> Bool {
  @is_sound(request, Plan { root })
    and (@free.get(request.variety) else 0) >= 0
    and (@free.get(root) else 0) >= (if root == reserved.root { 0 } else { 1 })
}

// ## The search

// Among good trees, this takes the wood that has the most to spare, which leaves scarce pieces for
// the gardeners who have no other choice.
pub fn Catalog.plan(self, request: Request) -> Plan? {
  claim if result is some(plan) { @is_good(request, plan) }

  // Nobody is turned away while some tree would do.
  claim if result is none {
    every plan: Plan { not @is_possible(request, plan) }
  }

  // No good tree has a root with more to spare, or the same root and a bridge with more.
  claim if result is some(plan) {
    every other: Plan {
      if @is_good(request, other) { not @has_more_to_spare(other, plan) }
    }
  }

  if not @has_variety(request.variety) { return none }
  roots = @roots_for(request)
  if roots.first_where(id => @joins(request.variety, id)) is some(root) { return Plan { root } }

  prove every id: Text { not (@has_root(id, request) and @joins(request.variety, id)) }
  prove every root: Text { not @is_possible(request, Plan { root }) }
  bridges = @bridges_for(request.variety)
  for tried, root in roots {
    invariant every earlier in roots[..tried] {
      every id in bridges { not @joins(id, earlier) }
    }

    if bridges.first_where(id => @joins(id, root)) is some(bridge) { return Plan { root, bridge } }
  }

  prove every root: Text {
    every id: Text {
      not (@has_root(root, request) and @can_bridge(id, request.variety) and @joins(id, root))
    }
  }

  none
}

// The same for an order that has first claim on a root. It still gets no needless bridge.
pub fn Catalog.plan_favoring(self, request: Request, root: Text) -> Plan? {
  claim if result is some(plan) { @is_good(request, plan) }
  claim if result is none {
    every plan: Plan { not @is_possible(request, plan) }
  }

  // If any good tree has that root, it's taken. Otherwise the choice goes as usual.
  claim if result is some(plan) {
    every other: Plan {
      if @is_good(request, other) {
        (other.root != root or plan.root == root)
          and (not @has_more_to_spare(other, plan) or (plan.root == root and other.root != root))
      }
    }
  }

  usual = try @plan(request)
  var favored = Plan { root }
  if usual.bridge is not none {
    favored.bridge = @bridges_for(request.variety).first_where(id => @joins(id, root))
  }

  if @can_make(request, favored) { favored } else { usual }
}

// Says whether a plan that a gardener was shown a while ago is still a good one.
pub fn Catalog.allows(self, request: Request, plan: Plan) -> Bool {
  claim result == @is_good(request, plan)

  @can_make(request, plan)
    and (plan.bridge is none
      or not @woods.any((id, _) => @has_root(id, request) and @joins(request.variety, id)))
}

pub fn Catalog.can_make(self, request: Request, plan: Plan) -> Bool {
  claim result == @is_possible(request, plan)

  if not @has_variety(request.variety) or not @has_root(plan.root, request) { return false }
  bridge = plan.bridge else return @joins(request.variety, plan.root)
  @can_bridge(bridge, request.variety) and @joins(bridge, plan.root)
}

pub fn Catalog.direct_plans(self, request: Request) -> List<Plan> {
  claim every root: Text {
    if @is_possible(request, Plan { root }) { result.has(Plan { root }) }
  }

  @roots_for(request).filter(root => @joins(request.variety, root)).map(root => Plan { root })
}

// The direct ones come first.
pub fn Catalog.all_plans(self, request: Request) -> List<Plan> {
  claim every plan: Plan {
    if @is_possible(request, plan) { result.has(plan) }
  }

  var plans = @direct_plans(request)
  (roots, bridges) = (@roots_for(request), @bridges_for(request.variety))
  for done, root in roots {
    invariant every plan: Plan {
      if @is_possible(request, plan) and (plan.bridge is none or roots[..done].has(plan.root)) {
        plans.has(plan)
      }
    }

    plans.append(@bridged_onto(root, bridges))
  }

  plans
}

fn Catalog.bridged_onto(self, root: Text, bridges: [Text]) -> List<Plan> {
  claim every bridge in bridges {
    if @joins(bridge, root) { result.has(Plan { root, bridge }) }
  }

  bridges.filter(bridge => @joins(bridge, root)).map(bridge => Plan { root, bridge })
}

// Returns a direct graft that could replace a bridged plan, whose own pieces are reserved.
pub fn Catalog.shortcut(self, request: Request, reserved: Plan) -> Plan? {
  claim if result is some(plan) {
    reserved.bridge is not none
      and plan.bridge is none
      and @could_skip_bridge(request, reserved, plan.root)
  }

  // No chance to drop a bridge is missed.
  claim if result is none and reserved.bridge is not none {
    every root: Text { not @could_skip_bridge(request, reserved, root) }
  }

  if reserved.bridge is none { return none }

  // The bridge's own piece is of no use to a direct graft.
  var freed = copy self
  freed.free[request.variety] = @spare(request.variety) + 1
  freed.free[reserved.root] = @spare(reserved.root) + 1
  plan = try freed.plan(request)
  if plan.bridge is none { plan } else { none }
}

pub fn Catalog.set_aside(edit self, request: Request, plan: Plan) {
  claim if (old self).is_sound(request, plan) {
    every id: Text {
      is_piece = id == request.variety or id == plan.root or id == plan.bridge
      @spare(id) == (old self).spare(id) - (if is_piece { 1 } else { 0 })
    }
  }

  @free[request.variety] = @spare(request.variety) - 1
  @free[plan.root] = @spare(plan.root) - 1
  if plan.bridge is some(bridge) { @free[bridge] = @spare(bridge) - 1 }
}

fn Catalog.roots_for(self, request: Request) -> List<Text> {
  claim every id: Text { result.has(id) == @has_root(id, request) }
  claim @is_ranked(result)

  @most_plentiful(@woods.keys().filter(id => @has_root(id, request)))
}

fn Catalog.bridges_for(self, variety: Text) -> List<Text> {
  claim every id: Text { result.has(id) == @can_bridge(id, variety) }
  claim @is_ranked(result)

  @most_plentiful(@woods.keys().filter(id => @can_bridge(id, variety)))
}

fn Catalog.most_plentiful(self, ids: [Text]) -> List<Text> {
  claim every id: Text { result.has(id) == ids.has(id) }
  claim @is_ranked(result)

  ids.sorted_by(id => @spare(id)).reversed()
}

pub fn Catalog.spare(self, id: Str) -> Int { @free.get(id) else 0 }

fn Catalog.joins(self, upper: Text, lower: Text) -> Bool { @pairs.has((upper, lower)) }

fn Catalog.has_variety(self, id: Str) -> Bool {
  @spare(id) > 0 and @woods.get(id) is some(wood) and not wood.is_root()
}

fn Catalog.has_root(self, id: Str, request: Request) -> Bool {
  @spare(id) > 0 and @woods.get(id) is some(wood) and wood.suits(request.height, request.soil)
}

fn Catalog.can_bridge(self, id: Text, variety: Text) -> Bool {
  id != variety and @has_variety(id) and @joins(variety, id)
}
