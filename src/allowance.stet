// Anyone can join, and their orders and messages are kept for good. So that one account can't fill
// the server, a gardener may only send so many of those in a day.
import time
import ./state { State }

// This is enough to order an orchard, a tree at a time.
pub const per_day = 500

// How many a gardener sent on the last day that they sent any. Days are in UTC.
pub data Tally { day: time.Date, count: Int }

pub fn spent(db: State, user_id: Text, now: Moment) -> Int {
  if db.tallies.get(user_id) is some(tally) and tally.day == time.date(now) { tally.count } else { 0 }
}
