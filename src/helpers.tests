// What the scenes share. They go by the names of the woods in the sample nursery.
import calls { Edit, ExportCall, Seen }
import test_tabs { BrowserTab, css }
import extra/data_table { Query }
import server/scenarios { Checkpoint, TestClient, last_as_reply, wait }
import ../share/garden { Height, Soil }
import ../share/stages { Stage, Step }
import ./baskets
import ./bench
import ./clearing { Batch }
import ./desk
import ./ledger
import ./orders { Summary, Version }
import ./planner { Catalog, Request }
import ./shop { Proposal }
import ./stock { Stocked }
import ./trees { Choice }
import ./wood { Kind, Wood }

pub fn stocked(grower: TestClient, name: Str) -> Stocked {
  woods = grower.send(Server.stock.list())
  copy (woods.first_where(it => it.wood.name == name) else panic("{name} isn't in stock"))
}

pub fn resave(grower: TestClient, name: Str, changed: fn(Wood) -> Wood) {
  Stocked { id, wood, .. } = stocked(grower, name)
  _ = grower.send(Server.stock.update(id, Edit.of(wood, changed(wood))))
}

pub fn recount(grower: TestClient, name: Str, on_hand: Int) {
  resave(grower, name, wood => Wood { ..wood, on_hand })
}

// Returns how many pieces there are on hand, and how many of those are reserved.
pub fn counts(grower: TestClient, name: Str) -> (Int, Int) {
  found = stocked(grower, name)
  (Int(found.wood.on_hand), found.reserved)
}

// The call that would order the tree that the gardener is offered now.
pub fn ordering(
  gardener: TestClient,
  variety: Str,
  soil: Soil,
  height: Height = :bush,
) -> ExportCall<Int> {
  offers = gardener.send(Server.shop.offers(height, soil))
  some(:yes(proposal)) =
    offers.first_where(it => it.name == variety)?.answer else panic("{variety} isn't on offer")
  placing(proposal)
}

pub fn placing(proposal: Proposal) -> ExportCall<Int> {
  choice = Choice { plan: proposal.plan, tree: proposal.tree }
  Server.orders.place(proposal.request, Seen.of(choice))
}

pub fn order_tree(gardener: TestClient, variety: Str, soil: Soil, height: Height = :bush) -> Int {
  gardener.send(ordering(gardener, variety, soil, height: height))
}

pub fn request_for(gardener: TestClient, variety: Str, soil: Soil = :loam) -> Request {
  offers = gardener.send(Server.shop.offers(:bush, soil))
  id = offers.first_where(it => it.name == variety)?.id else panic("{variety} isn't on offer")
  Request { variety: id, height: :bush, soil }
}

pub fn put_in_basket(gardener: TestClient, quantity: Int, variety: Str, soil: Soil = :loam) {
  gardener.send(Server.baskets.add(request_for(gardener, variety, soil: soil), quantity))
}

// The call that would order the gardener's basket as it's shown now.
pub fn checking_out(gardener: TestClient, remark: Str = "") -> ExportCall<Int> {
  :yes(shown) = gardener.send(Server.baskets.contents()).answer else panic("it can't be ordered")
  Server.baskets.order(Seen.of(shown), remark: remark)
}

pub fn order_lot(gardener: TestClient, quantity: Int, variety: Str) -> Int {
  put_in_basket(gardener, quantity, variety)
  gardener.send(checking_out(gardener))
}

pub fn newest_order(gardener: TestClient) -> Summary { copy gardener.send(Server.orders.mine())[0] }

// The stage of every order in the nursery, oldest first.
pub fn order_stages(grower: TestClient) -> List<Stage> {
  total = grower.send(Server.ledger.page(Query {})).total
  List.filled_by(total, at => grower.send(Server.orders.one(at + 1)).summary.stage)
}

pub fn canceling(order: Summary) -> ExportCall<()> { Server.orders.cancel(Seen.of(order.version)) }

pub fn mark_off(grower: TestClient, number: Int, step: Step) {
  version = grower.send(Server.orders.one(number)).summary.version
  _ = grower.send(Server.bench.mark(Seen.of(version), step))
}

pub fn mark_all(grower: TestClient, numbers: [Int], step: Step) {
  _ = grower.send(Server.bench.mark_all(ticked(grower, numbers), step))
}

// The call that would fail this order's graft with its root alive, as the order is now.
pub fn saving_root(client: TestClient, number: Int) -> ExportCall<()> {
  Server.bench.save_root(Seen.of(client.send(Server.orders.one(number)).summary.version))
}

// These orders as a grower would tick them now.
pub fn ticked(grower: TestClient, numbers: [Int]) -> Seen<List<Version>> {
  Seen.of(numbers.map(number => grower.send(Server.orders.one(number)).summary.version))
}

// The orders that a grower could cancel together, from this order's screen.
pub fn batch_for(grower: TestClient, number: Int) -> Batch {
  grower.send(Server.desk.for_order(number))?.batch else panic("they aren't a grower")
}

// What a lot's screen says of each stage.
pub fn stage_counts(tab: BrowserTab) -> List<Text> {
  tab.texts(css(".stats dt, .stats dd")).chunks(2).map(pair => pair.join(": "))
}

// The lines of each email that has gone to this address since then, oldest first.
pub fn mail_to(address: Str, since: Checkpoint) -> List<List<Text>> {
  sent = since.outgoing_calls("MAIL {address.lower_ascii()}")
  List.filled_by(sent.size, at => last_as_reply(sent[..at + 1]).body.lines().map(it => Text(it)))
}

// Waits until any news has been sent, and returns the first line of each of those emails.
pub fn news_for(address: Str, since: Checkpoint) -> List<Text> {
  wait(5m)
  mail_to(address, since).map(lines => copy lines[0])
}

// For a test of planning, which needs no server. Every wood has the same name and count, so that
// only its id and what's free can matter.
pub fn add_wood(edit catalog: Catalog, id: Text, free: Int, kind: Kind) {
  catalog.woods[id] = Wood { name: "Any", fruit: :pear, on_hand: 9, kind }
  catalog.free[id] = free
}
