// Each order's diary says what has happened to it, and has the messages between its gardener and
// the nursery. People put phone numbers and addresses in those, so the entries are private.
import server/backend { Tx }
import server/private_rows { Private }
import ../share/stages { Step }
import ./fairness { is_untouched }
import ./news
import ./state { State }
import ./wood { Label }

pub type Remark = Text where it.char_count() <= 1_000, "Keep this to 1,000 characters."

// An order's screen shows all of its diary, so a gardener can't write in one that's this long.
pub const max_lines = 200

// `root_saved` is a graft that failed with its root alive.
pub type Event =
  | ordered
  | replanned
  | held
  | marked(Step)
  | canceled
  | message
  | renamed(Renaming)
  | root_saved

// One of the order's woods was given another name or fruit.
pub data Renaming { wood_id: Text, was: Label, now: Label }

// `author_id` made the change, which for `replanned` and `held` may have been to something else.
pub data Entry { at: Moment, author_id: Text, event: Event, remark: Remark }

// No entry has been edited or removed, and each new one belongs to its order's gardener.
pub spec fn only_grows(before: State, after: State) -> Bool {
  every key: (Int, Text) {
    after.diaries.row(key) == before.diaries.row(key)
      or (before.diaries.row(key) is none
        and after.diaries.row(key)?.owner == after.orders.row(key.0)?.gardener_id)
  }
}

// Each new entry is on an order that has moved.
pub spec fn only_tells_of_moves(before: State, after: State) -> Bool {
  every key: (Int, Text) {
    after.diaries.row(key) == before.diaries.row(key) or not is_untouched(before, after, key.0)
  }
}

// The order's diary has gained this entry.
pub spec fn has_gained(before: State, after: State, number: Int, entry: Entry) -> Bool {
  before.orders.row(number) is some(order) and any id: Text {
    before.diaries.row((number, id)) is none
      and after.diaries.row((number, id)) == Private(order.gardener_id, entry)
  }
}

pub fn record(edit db: State, edit tx: Tx, number: Int, event: Event, remark: Remark = "") {
  claim only_grows(old db, db)
  claim db.diaries.count_under(number) <= (old db).diaries.count_under(number) + 1
  claim every key: (Int, Text) {
    key.0 == number or db.diaries.row(key) == (old db).diaries.row(key)
  }

  claim has_gained(old db, db, number, Entry {
    at: old tx.now,
    author_id: old tx.user_id,
    event,
    remark,
  })

  order = db.order(number)
  entry = Entry { at: tx.now, author_id: tx.user_id, event, remark }
  db.diaries.insert((number, tx.new_id()), Private(order.gardener_id, entry))
  news.queue(edit db.lot_news, edit tx, number, order, event)
}

// Tells each order that names the wood, however full its diary is.
pub fn record_renaming(edit db: State, edit tx: Tx, renaming: Renaming) {
  spec entry = Entry {
    at: old tx.now,
    author_id: old tx.user_id,
    event: :renamed(renaming),
    remark: "",
  }

  claim only_grows(old db, db)
  claim every number: Int {
    if db.orders.row(number) is some(order) and order.names(renaming.wood_id) {
      has_gained(old db, db, number, entry)
    }
  }

  numbers = db.numbers_naming(renaming.wood_id)
  for done, number in numbers {
    invariant only_grows(old db, db)
    invariant every told in numbers[..done] { has_gained(old db, db, told, entry) }

    record(edit db, edit tx, number, :renamed(renaming))
  }
}
