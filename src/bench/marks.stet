// Marking orders off, one at a time or several together, and taking those marks back.
part of bench

// Returns the order's new version, with which the step can be undone.
export mutation mark(
  _: Staff,
  edit db: State,
  edit tx: Tx,
  seen: Seen<Version>,
  step: Step,
) -> Version {
  claim if succeeds and is_valid(old db) { is_valid(db) }
  claim if succeeds and is_valid(old db) { spares_all_but(old db, db, [seen.value.number]) }

  // Grafting takes one of each of the tree's pieces, and taking the mark back returns them. No
  // other count moves.
  claim if succeeds and is_valid(old db) {
    (old db).orders.row(seen.value.number) is some(was)
      and is_recounted(old db, db, was, pieces_returned(step))
  }

  // A step is taken just when it fits and the screen is up to date, unless a count would overflow.
  spec fits =
    is_current(old db, seen.value) and (old db).orders.row(seen.value.number)?.stage == step.from
  claim if succeeds { fits }
  claim if fits and is_valid(old db) and step is not :undo_graft { succeeds }

  claim if succeeds { has_taken(db, seen.value.number, step) }
  claim if succeeds { suits_the_rules(old db, db, :mark(step)) }

  _ = unchanged_order(db, seen)
  version = take_step(edit db, edit tx, seen.value.number, step)
  reserving.settle(edit db, edit tx)
  version
}

// Gives several orders one mark. Returns their new versions, with which it can be undone.
export mutation mark_all(
  _: Staff,
  edit db: State,
  edit tx: Tx,
  seen: Seen<List<Version>>,
  step: Step,
) -> List<Version> {
  spec numbers = seen.value.map(version => version.number)
  claim if succeeds and is_valid(old db) { is_valid(db) }
  claim if succeeds and is_valid(old db) { spares_all_but(old db, db, numbers) }

  // The counts move as they would for each tree by itself.
  claim if succeeds and is_valid(old db) {
    every id: Text {
      count_has_moved(old db, db, id, pieces_returned(step) * pieces_of(old db, numbers, id))
    }
  }

  // All are marked just when each could be marked singly, unless a count would overflow.
  spec fit = numbers.size > 0
    and numbers.all_distinct(number => number)
    and every version in seen.value {
      is_current(old db, version) and (old db).orders.row(version.number)?.stage == step.from
    }

  claim if succeeds { fit }
  claim if fit and is_valid(old db) and step is not :undo_graft { succeeds }
  claim if succeeds {
    every number in numbers { has_taken(db, number, step) }
  }

  claim if succeeds { suits_the_rules(old db, db, :mark(step)) }

  ticked = seen.value
  if ticked.is_empty() { fail calls.invalid("Tick at least one order.") }
  changed = ticked.filter(version => db.orders.get(version.number)?.revision != version.revision)
  if not changed.is_empty() {
    named = orders.in_words(changed.map(version => version.number).sorted())
    verb = if changed.size == 1 { "has" } else { "have" }
    fail calls.invalid("{named} {verb} changed meanwhile, so nothing was marked.")
      .with_code("changed")
  }

  marked = take_steps(edit db, edit tx, ticked.map(version => version.number), step)

  // No mark changes what's free, so trees that have failed still get their wood oldest first.
  reserving.settle(edit db, edit tx)
  marked
}

fn take_steps(edit db: State, edit tx: Tx, numbers: [Int], step: Step) -> List<Version> {
  spec fit = numbers.all_distinct(number => number)
    and every number in numbers { (old db).orders.row(number)?.stage == step.from }

  claim if succeeds {
    fit and only_marks(old db, db, numbers, step) and only_recounts(old db, db, step)
  }

  claim if succeeds { diary.only_grows(old db, db) }
  claim if succeeds and is_valid(old db) { keeps_count(old db, db, numbers, step) }
  claim if fit and is_valid(old db) and step is not :undo_graft { succeeds }

  var marked = List<Version>()
  for at, number in numbers {
    invariant numbers[..at].all_distinct(other => other)
    invariant only_marks(old db, db, numbers[..at], step) and only_recounts(old db, db, step)
    invariant diary.only_grows(old db, db)
    invariant if is_valid(old db) { keeps_count(old db, db, numbers[..at], step) }

    marked.push(take_step(edit db, edit tx, number, step))
  }

  marked
}

fn take_step(edit db: State, edit tx: Tx, number: Int, step: Step) -> Version {
  claim if succeeds {
    is_marked(old db, db, number, step) and db.orders.differs_only_at(old db.orders, number)
  }

  claim if succeeds {
    only_recounts(old db, db, step) and diary.only_grows(old db, db)
  }

  claim if succeeds and orders_are_well_formed(old db) { keeps_count(old db, db, [number], step) }
  claim if (old db).orders.row(number)?.stage == step.from
      and step is not :undo_graft
      and orders_are_well_formed(old db)
      and is_in_order(old db, number) {
    succeeds
  }

  spec before = db
  order = db.order(number)
  if order.stage != step.from {
    fail calls.invalid("That step doesn't fit order {number}, which is at “{order.stage.label}”.")
  }

  if step is :graft { add_to_counts(edit db, order, -1) }
  if step is :undo_graft { add_to_counts(edit db, order, 1) }
  moved = order.moved_to(step.to, if step.to is :on_hold { none } else { order.plan })
  db.orders.put(number, moved)

  // A piece leaves the stock and its reservation together, so no mark changes what's free.
  prove every id: Text {
    if orders_are_well_formed(before) { surplus(db, id) == surplus(before, id) }
  } by {
    graftable.one_order_changed(before, db, number, id)
  }

  diary.record(edit db, edit tx, number, :marked(step))
  Version { number, revision: moved.revision }
}
