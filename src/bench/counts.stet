// Moving the stock's counts, as pieces are grafted or come back.
part of bench

fn add_to_counts(edit db: State, order: Order, change: Int) {
  claim if change == -1
      and order.pieces().all_distinct(id => id)
      and order.pieces().all(id => (old db).on_hand(id) >= 1) {
    succeeds
  }

  claim if succeeds {
    every id: Text {
      count_has_moved(old db, db, id, change * order.pieces().count(piece => piece == id))
    }
  }

  pieces = order.pieces()
  for at, id in pieces {
    invariant every other: Text {
      count_has_moved(old db, db, other, change * pieces[..at].count(piece => piece == other))
    }

    add_to_count(edit db, id, change)
  }
}

fn add_to_count(edit db: State, id: Text, change: Int) {
  var wood = trees.wood_of(db, id)
  wood.on_hand = Count.of(wood.on_hand + change)
    else fail calls.invalid("The count of {wood.name} can't go any higher.")
  db.woods.put(id, wood)
}
