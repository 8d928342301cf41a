// The grower's list of the wood in stock.
import calls { Edit, Seen }
import unicode
import server/backend { Staff, Tx }
import ./diary { Renaming }
import ./graftable { is_unused }
import ./planner { Pair }
import ./reserving
import ./state { State }
import ./valid { is_valid }
import ./wood { Wood, WoodName }

// `named_by` is how many orders name the wood, at any stage.
pub data Stocked { key id: Text, wood: Wood, reserved: Int, named_by: Int }

fn shown(db: State, id: Text, wood: Wood) -> Stocked {
  Stocked { id, wood, reserved: db.reserved(id), named_by: db.orders.count_by(it => it.wood, id) }
}

export query list(_: Staff, db: State) -> List<Stocked> {
  db.woods.all().map(row => shown(db, row.key(), row.value()))
}

// allow(mass-assignment): A grower sets every field of a wood.
export mutation add(_: Staff, edit db: State, edit tx: Tx, wood: Wood) -> Text {
  claim if succeeds and is_valid(old db) { is_valid(db) }

  id = tx.new_id()
  db.woods.insert(id, checked(db, id, wood))
  id
}

// allow(mass-assignment): A grower sets every field of a wood.
export mutation update(
  _: Staff,
  edit db: State,
  edit tx: Tx,
  id: Text,
  change: Edit<Wood>,
) -> Wood {
  claim if succeeds and is_valid(old db) { is_valid(db) }

  saved = find(db, id)
  wood = checked(db, id, change.over(saved))
  if wood.is_root() != saved.is_root() {
    fail calls.invalid("A root can't become a variety, or a variety a root.")
  }

  db.woods.put(id, wood)

  // This comes before settling, so that an order is told even if the same save takes its wood.
  (was, now) = (saved.label(), wood.label())
  if now != was {
    diary.record_renaming(edit db, edit tx, Renaming { wood_id: id, was, now })
  }

  reserving.settle(edit db, edit tx)
  wood
}

// allow(mass-assignment): What the grower saw is only compared.
export mutation remove(_: Staff, edit db: State, seen: Seen<Stocked>) {
  claim if succeeds and is_valid(old db) { is_valid(db) }

  id = seen.value.id
  wood = find(db, id)
  if db.is_named_by_an_order(id) {
    fail calls.invalid(
      "{wood.name} is part of an order, so it stays listed. Set its count to 0 instead."
    )
  }

  seen.check_unchanged(shown(db, id, wood))
  db.woods.remove(id)
  remove_pairs(edit db, id)
}

fn remove_pairs(edit db: State, id: Text) {
  proved require every number: Int {
    if db.orders.row(number) is some(order) { not order.names(id) }
  }

  claim identical(db, State { ..old db, pairs: db.pairs })

  claim every pair: Pair {
    (db.pairs.row(pair) is not none)
      == ((old db).pairs.row(pair) is not none and pair.0 != id and pair.1 != id)
  }

  // No waiting order loses a joint.
  claim every pair: Pair {
    db.pairs.row(pair) == (old db).pairs.row(pair) or is_unused(db, pair)
  }

  for pair in db.pairs.all().keys() {
    invariant every other: Pair {
      db.pairs.row(other) == (old db).pairs.row(other) or is_unused(db, other)
    }

    if pair.0 != id and pair.1 != id { continue }
    prove every number: Int { not db.orders.rows_with(it => it.joint, pair).has(number) }
    db.pairs.remove(pair)
  }
}

pub fn find(db: State, id: Str) -> Wood {
  db.woods.get(id) else fail calls.not_found("That wood is no longer in the stock list.")
}

// Returns the wood as it's to be saved under `id`, or refuses it if another has its name.
fn checked(db: State, id: Str, wood: Wood) -> Wood {
  name =
    WoodName.of(unicode.trim(wood.name)) else fail calls.invalid("Enter a name.", field: "name")

  // A wood may always keep its name, so a clash that an older release saved can't stop a recount.
  if db.woods.get(id)?.name != name {
    letters = letters_of(name)
    for (other_id, other) in db.woods.all().to_list() {
      if other_id != id and letters_of(other.name) == letters {
        fail calls.invalid("{other.name} is already in the stock list.", field: "name")
      }
    }
  }

  Wood { ..wood, name }
}

// A name without its capitals, its spaces, or anything else that's invisible.
fn letters_of(name: Str) -> Text {
  var letters = ""
  for letter in name.chars {
    if not (letter.is_space() or unicode.is_default_ignorable(letter)) { letters.push_char(letter) }
  }

  unicode.name_key(letters)
}
