// What the scenes share. They go by the names of the woods in the sample nursery.
import calls { Edit }
import server/scenarios { TestClient }
import ./stock { Stocked }
import ./wood { Wood }

pub fn stocked(grower: TestClient, name: Str) -> Stocked {
  woods = grower.send(Server.stock.list())
  copy (woods.first_where(it => it.wood.name == name) else panic("{name} isn't in stock"))
}

pub fn recount(grower: TestClient, name: Str, on_hand: Int) {
  Stocked { id, wood, .. } = stocked(grower, name)
  _ = grower.send(Server.stock.update(id, Edit.of(wood, Wood { ..wood, on_hand })))
}
