// What a mark does to its orders, and to the counts. These definitions are only for proofs, and
// share no code with the functions that they judge.
import ../share/stages { Step }
import ./fairness { is_untouched, moved }
import ./graftable { grafted_more, surplus }
import ./order { Order }
import ./state { State }
import ./wood { Wood }

// ## The orders

// The order has moved by this step, with the tree that it had, and hasn't been settled yet.
pub spec fn is_marked(before: State, after: State, number: Int, step: Step) -> Bool {
  moved(before, after, number, step.from, step.to)
    and after.orders.row(number)?.plan
      == (if step.to is :on_hold { none } else { before.orders.row(number)?.plan })
}

// These orders have been marked, and no other has changed.
pub spec fn only_marks(before: State, after: State, numbers: [Int], step: Step) -> Bool {
  every number: Int {
    if numbers.has(number) {
      is_marked(before, after, number, step)
    } else {
      is_untouched(before, after, number)
    }
  }
}

// An order that goes back to the bench is then settled like any other.
pub spec fn has_taken(db: State, number: Int, step: Step) -> Bool {
  db.orders.row(number) is some(now)
    and if step is :undo_graft | :fail_to_take {
      now.stage is :waiting | :on_hold
    } else {
      now.stage == step.to
    }
}

// ## The counts

pub spec fn pieces_returned(step: Step) -> Int {
  match step {
    :graft => -1
    :undo_graft => 1
    else => 0
  }
}

spec fn is_piece(order: Order, id: Text) -> Bool {
  id == order.request.variety or id == order.plan?.root or id == order.plan?.bridge
}

// How many of these orders have a piece of this wood.
pub spec fn pieces_of(db: State, numbers: [Int], id: Text) -> Int {
  numbers.count(number => db.orders.row(number) is some(order) and is_piece(order, id))
}

// This wood's count has moved by `change`, and nothing else about it has changed.
pub spec fn count_has_moved(before: State, after: State, id: Text, change: Int) -> Bool {
  was = before.woods.row(id) else return after.woods.row(id) is none and change == 0
  after.woods.row(id) is some(now)
    and now.on_hand == was.on_hand + change
    and now == Wood { ..was, on_hand: now.on_hand }
}

// The count of each of the order's pieces has moved by `change`, and nothing else in the stock has.
pub spec fn is_recounted(before: State, after: State, order: Order, change: Int) -> Bool {
  every id: Text {
    count_has_moved(before, after, id, if is_piece(order, id) { change } else { 0 })
  }
}

// This wood's count has gone up by one, and nothing else in the stock has changed.
pub spec fn only_gains_one(before: State, after: State, gainer: Text) -> Bool {
  every id: Text {
    count_has_moved(before, after, id, if id == gainer { 1 } else { 0 })
  }
}

// Nothing in the stock has changed but its counts, and none of those unless the step moves pieces.
pub spec fn only_recounts(before: State, after: State, step: Step) -> Bool {
  (step is :graft | :undo_graft or identical(after.woods, before.woods)) and every id: Text {
    count_has_moved(
      before,
      after,
      id,
      (after.woods.row(id)?.on_hand else 0) - (before.woods.row(id)?.on_hand else 0),
    )
  }
}

// Each count has moved by these orders' pieces, and so nothing more or less is free.
pub spec fn keeps_count(before: State, after: State, numbers: [Int], step: Step) -> Bool {
  every id: Text {
    change = pieces_returned(step) * pieces_of(before, numbers, id)
    count_has_moved(before, after, id, change)
      and surplus(after, id) == surplus(before, id)
      and (if step is :graft | :undo_graft { grafted_more(before, after, id) == -change })
  }
}

// The trees that were grafted, or taken back, account for all that the counts have moved by.
pub spec fn counts_follow_marks(before: State, after: State, step: Step) -> Bool {
  (if step is :graft | :undo_graft {
    every id: Text {
      grafted_more(before, after, id) == before.on_hand(id) - after.on_hand(id)
    }
  })
    and every number: Int {
      is_untouched(before, after, number)
        or moved(before, after, number, :on_hold, :waiting)
        or (before.orders.row(number) is some(order)
          and order.stage == step.from
          and has_taken(after, number, step)
          and every id: Text {
            if is_piece(order, id) {
              (if step is :graft { after.on_hand(id) < before.on_hand(id) })
                and (if step is :undo_graft { after.on_hand(id) > before.on_hand(id) })
            }
          })
    }
}
