// What the server saves. Rows are held in memory, and each change is synced to a log on disk before
// the reply is sent.
part rules

import unicode
import server/members
import server/private_rows { Private }
import server/saved_state
import server/store
import ../share/stages { Stage }
import ./allowance { Tally }
import ./basket { Basket }
import ./diary { Entry, Event, Renaming }
import ./graftable
import ./news { LotNews }
import ./order { Order, OrderIndexes }
import ./planner { Catalog, Pair, Plan, Request }
import ./roles { Role }
import ./valid
import ./wood { Label, Wood }

// A form shows the message that follows each `where`.
pub type UserName = Text
  where not it.is_blank() and it.char_count() <= 100, "Enter a name of up to 100 characters."

pub data WoodIndexes { name: store.Index<Text> }

pub WoodIndexes is store.Indexes<Text, Wood> {
  fn add_keys(edit self, _id: Text, wood: Wood) { @name.add_unique(unicode.name_key(wood.name)) }
}

pub data Approval { grower_id: Text, at: Moment }

pub type State {
  // By user id. Show these to gardeners, and not email addresses.
  pub names: store.Table<Text, UserName> = store.Table(),
  pub woods: store.Table<Text, Wood, store.InMemory, WoodIndexes> = store.Table(),  // by id
  pub pairs: store.Table<Pair, Approval> = store.Table(),
  pub orders: store.Table<Int, Order, store.InMemory, OrderIndexes> = store.Table(),  // by number

  // By the order's number, and then in the order that they were written.
  pub diaries: store.Table<(Int, Text), Private<Entry>> = store.Table(),
  pub tallies: store.Table<Text, Tally> = store.Table(),   // by user id
  pub baskets: store.Table<Text, Basket> = store.Table(),  // by user id
  pub lot_news: LotNews = store.Table(),
}

pub State is store.Tables

pub const database = saved_state.Database<State>.new()

// Users sign in with an email address that they've shown is theirs. Their session is in a cookie.
pub const store_options: saved_state.Options = saved_state.Options {
  members: members.Options {
    token_transport: :cookie,
    names: :confirmed_emails,
    // So that an admin who leaves can be removed by another. Any admin can then demote or disable
    // the rest.
    top_role: Role.admin.rank(),
  },
}

// The numbers of the orders at a stage, oldest first.
pub fn State.numbers_at(self, stage: Stage) -> List<Int> {
  claim every number: Int { result.has(number) == (@orders.row(number)?.stage == stage) }
  claim every i in 0..result.size {
    every j in i + 1..result.size { result[i] < result[j] }
  }

  @orders.all_with_key(it => it.stage, stage.name).keys()
}

pub fn State.order(self, number: Int) -> Order {
  @orders.get(number) else panic("an order is never removed")
}

pub fn State.on_hand(self, id: Text) -> Int { @woods.get(id)?.on_hand else 0 }

pub fn State.offers(self, id: Text) -> Bool { @woods.get(id) is some(wood) and wood.is_offered() }

pub fn State.reserved(self, id: Text) -> Int {
  claim result == min(graftable.promised(self, id), 1 << 50)

  count = @orders.count_by(it => it.piece, id)
  proof graftable.index_agrees(self, id)
  count
}

pub fn State.is_short(self, id: Text) -> Bool { @reserved(id) > @on_hand(id) }

// Whether there's enough of each of a waiting order's woods for all who have reserved it.
pub fn State.has_pieces(self, order: Order) -> Bool {
  plan = order.plan else return false
  not @is_short(order.request.variety)
    and not @is_short(plan.root)
    and not (plan.bridge is some(bridge) and @is_short(bridge))
}

// Whether each of the order's joints is an approved pair.
pub fn State.approves(self, order: Order) -> Bool {
  plan = order.plan else return false
  match plan.bridge {
    none => @pairs.has((order.request.variety, plan.root))
    some(bridge) => @pairs.has((order.request.variety, bridge)) and @pairs.has((bridge, plan.root))
  }
}

pub fn State.root_suits(self, order: Order) -> Bool {
  plan = order.plan else return false
  @woods.get(plan.root) is some(root) and root.suits(order.request.height, order.request.soil)
}

pub fn State.is_sound(self, order: Order) -> Bool { @approves(order) and @root_suits(order) }

pub fn State.numbers_naming(self, id: Text) -> List<Int> {
  claim every number: Int {
    result.has(number) == (@orders.row(number) is some(order) and order.names(id))
  }

  @orders.all_with_key(it => it.wood, id).keys()
}

pub fn State.is_named_by_an_order(self, id: Text) -> Bool {
  claim result == any number: Int { @orders.row(number) is some(order) and order.names(id) }

  @orders.all().values().any(order => order.names(id))
}

// The stock as the planner needs it.
pub fn State.catalog(self) -> Catalog {
  claim graftable.mirrors(result, self)

  woods = @woods.all().to_map()
  var free = Map<Text, Int>()
  for id, wood in woods {
    invariant every done: Text {
      ((free.get(done) else 0) >= 1) == (not _rest.has(done) and graftable.surplus(self, done) >= 1)
    }

    invariant every done: Text {
      if woods.has(done) and not _rest.has(done) {
        ((free.get(done) else 0) >= 0) == (graftable.surplus(self, done) >= 0)
      }
    }

    free[id] = wood.on_hand - @reserved(id)
  }

  Catalog { woods, free, pairs: Set.of(@pairs.all().keys()) }
}
