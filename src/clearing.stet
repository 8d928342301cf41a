// Canceling all of one gardener's orders together, as after a prank, or all of one lot's.
import calls { Seen }
import server/backend { Staff, Tx }
import ./diary { Remark }
import ./duties { suits_the_rules }
import ./fairness { had_its_turn, is_untouched, moved, spares_all_but }
import ./graftable { is_settled, promised }
import ./reserving
import ./state { State }
import ./valid { is_valid }

// A gardener's waiting and on-hold orders, oldest first, or just those of one lot. It has no
// revisions, since an order that has only gone on hold, or got other wood, is still one that was
// meant to be canceled.
pub data Batch { gardener_id: Text, lot: Int?, numbers: List<Int> }

pub spec fn Batch.is_exact(self, db: State) -> Bool {
  is_ascending(@numbers) and every number: Int {
    @numbers.has(number)
      == (db.orders.row(number) is some(order)
        and order.gardener_id == @gardener_id
        and (@lot is none or order.lot == @lot)
        and order.stage is :waiting | :on_hold)
  }
}

spec fn is_ascending(numbers: [Int]) -> Bool {
  every i in 0..numbers.size {
    every j in i + 1..numbers.size { numbers[i] < numbers[j] }
  }
}

pub fn batch_of(db: State, gardener_id: Text, lot: Int? = none) -> Batch {
  claim result.gardener_id == gardener_id and result.lot == lot and result.is_exact(db)

  theirs = db.orders.all_with_key(it => it.gardener, gardener_id).keys()
  var numbers = List<Int>()
  for at, number in theirs {
    invariant is_ascending(numbers)
    invariant every other in numbers { at == theirs.size or other < theirs[at] }
    invariant every other: Int {
      numbers.has(other)
        == (theirs[..at].has(other)
          and (lot is none or db.orders.row(other)?.lot == lot)
          and db.orders.row(other)?.stage is some(:waiting | :on_hold))
    }

    order = db.order(number)
    if order.stage is :waiting | :on_hold and (lot is none or order.lot == lot) {
      numbers.push(number)
    }
  }

  Batch { gardener_id, lot, numbers }
}

// All that were shown are canceled, and none was left out. Nobody else loses their tree, and the
// wood that's freed goes to the oldest on hold.
pub spec fn is_cleared(before: State, after: State, shown: Batch) -> Bool {
  shown.is_exact(before)
    and (every number in shown.numbers { after.orders.row(number)?.stage == :canceled })
    and (if is_valid(before) { spares_all_but(before, after, shown.numbers) })
    and (every number: Int { had_its_turn(before, after, number) })
}

export mutation cancel_all(
  _: Staff,
  edit db: State,
  edit tx: Tx,
  seen: Seen<Batch>,
  remark: Remark = "",
) {
  claim if succeeds and is_valid(old db) { is_valid(db) }
  claim succeeds
    == (seen.value.numbers.size > 0 and seen.value == batch_of(old db, seen.value.gardener_id))
  claim if succeeds {
    is_cleared(old db, db, seen.value) and suits_the_rules(old db, db, :cancel_together)
  }

  claim identical(db.woods, old db.woods)

  batch = batch_of(db, seen.value.gardener_id)
  cancel_together(edit db, edit tx, seen, batch, remark)
}

// Cancels the batch, unless it's empty or isn't the one that was seen.
pub fn cancel_together(
  edit db: State,
  edit tx: Tx,
  seen: Seen<Batch>,
  batch: Batch,
  remark: Remark,
) {
  proved require batch.is_exact(db)
  claim if succeeds and is_valid(old db) { is_valid(db) }
  claim succeeds == (batch.numbers.size > 0 and seen.value == batch)
  claim if succeeds {
    is_cleared(old db, db, batch) and suits_the_rules(old db, db, :cancel_together)
  }

  seen.check_unchanged(batch, message: batch.refusal_if_changed())
  if batch.numbers.is_empty() { fail calls.invalid(batch.refusal_if_empty()) }

  // Settling waits until the end, or one of these could be given the wood of another.
  cancel_each(edit db, edit tx, batch, remark)
  reserving.settle(edit db, edit tx)
}

fn Batch.refusal_if_changed(self) -> Text {
  count = @numbers.size
  if @lot is none {
    "Their orders have changed, so nothing was canceled. They now have {count} waiting or on hold."
  } else {
    "This lot has changed, so nothing was canceled. It now has {count} waiting or on hold."
  }
}

fn Batch.refusal_if_empty(self) -> Text {
  if @lot is none {
    "They have no orders that are waiting or on hold."
  } else {
    "This lot has no trees that are waiting or on hold."
  }
}

// These orders have been canceled, and no other has changed.
spec fn only_cancels(before: State, after: State, numbers: [Int]) -> Bool {
  every number: Int {
    if numbers.has(number) {
      moved(before, after, number, :waiting, :canceled)
        or moved(before, after, number, :on_hold, :canceled)
    } else {
      is_untouched(before, after, number)
    }
  }
}

fn cancel_each(edit db: State, edit tx: Tx, batch: Batch, remark: Remark) {
  proved require batch.is_exact(db)
  claim only_cancels(old db, db, batch.numbers) and diary.only_grows(old db, db)
  claim diary.only_tells_of_moves(old db, db)
  claim if is_settled(old db) { is_settled(db) }

  for at, number in batch.numbers {
    invariant only_cancels(old db, db, batch.numbers[..at]) and diary.only_grows(old db, db)
    invariant diary.only_tells_of_moves(old db, db)
    invariant every id: Text { promised(db, id) <= promised(old db, id) }

    spec before = db
    db.orders.put(number, db.order(number).moved_to(:canceled, none))
    prove every id: Text { promised(db, id) <= promised(before, id) }
    diary.record(edit db, edit tx, number, :canceled, remark: remark)
  }
}
