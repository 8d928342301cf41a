// The grower's list of the wood in stock.
import calls
import unicode
import server/backend { Staff, Tx }
import ./state { State }
import ./wood { Wood, WoodName }

pub data Stocked { key id: Text, wood: Wood }

export query list(_: Staff, db: State) -> List<Stocked> {
  db.woods.all().map(row => Stocked { id: row.key(), wood: row.value() })
}

// allow(mass-assignment): A grower sets every field of a wood.
export mutation add(_: Staff, edit db: State, edit tx: Tx, wood: Wood) -> Text {
  id = tx.new_id()
  db.woods.insert(id, checked(db, id, wood))
  id
}

// Returns the wood as it's to be saved under `id`, or refuses it if another has its name.
fn checked(db: State, id: Str, wood: Wood) -> Wood {
  name =
    WoodName.of(unicode.trim(wood.name)) else fail calls.invalid("Enter a name.", field: "name")
  if db.woods.find(it => it.name, unicode.name_key(name)) is some((other_id, other))
      and other_id != id {
    fail calls.invalid("{other.name} is already in the stock list.", field: "name")
  }

  Wood { ..wood, name }
}
