// Anyone can join, and their orders and messages are kept for good. So that one account can't fill
// the server, a gardener may only send so many of those in a day.
import calls
import time
import ./state { State }

// Each tree in a basket counts as an order, so this is enough for five full baskets.
pub const per_day = 500

// How many a gardener sent on the last day that they sent any. Days are in UTC.
pub data Tally { day: time.Date, count: Int }

pub fn spent(db: State, user_id: Text, now: Moment) -> Int {
  if db.tallies.get(user_id) is some(tally) and tally.day == time.date(now) {
    tally.count
  } else {
    0
  }
}

pub fn spend(edit db: State, user_id: Text, now: Moment, added: Size) {
  claim if added > 0 { succeeds == (spent(old db, user_id, now) + added <= per_day) }
  claim if succeeds {
    spent(db, user_id, now) == spent(old db, user_id, now) + added
  }

  count = spent(db, user_id, now)
  if count >= per_day {
    fail calls.invalid("You've sent {per_day} orders and messages today. Please go on tomorrow.")
  }

  if count + added > per_day {
    fail calls.invalid(
      "Each tree counts toward the {per_day} orders and messages that you may send in a day, and you have {per_day - count} left. Nothing was ordered."
    )
  }

  db.tallies.put(user_id, Tally { day: time.date(now), count: count + added })
}
