// The grower's bench list. What they do from it is in bench/, whose files are parts of this module
// so that each call has its address under /_calls/bench.
part bench/bridges, bench/counts, bench/marks, bench/saved_roots

import calls { Seen }
import server/backend { Request, Staff, Tx, User }
import server/members { Members }
import ../share/stages { Stage, Step }
import ./access
import ./account
import ./bookkeeping {
  count_has_moved, has_taken, is_marked, is_recounted, keeps_count, only_gains_one, only_marks,
  only_recounts, pieces_of, pieces_returned,
}
import ./diary
import ./duties { suits_the_rules }
import ./fairness { had_first_claim, is_untouched, spares_all_but }
import ./graftable {
  grafted_more, is_in_order, surplus, could_go_straight_onto, has_needless_bridge, mirrors,
}
import ./order { Order }
import ./orders { is_current, Summary, Version }
import ./planner { Catalog, Plan }
import ./reserving
import ./state { database, State }
import ./trees
import ./valid { is_valid, orders_are_well_formed }
import ./wood { Count, Wood }

// `direct_root` names a root that would now let a bridged tree do without its bridge. `note` is
// the last thing that the gardener wrote, and `address` is their email address.
pub data Job {
  key number: Int,
  summary: Summary,
  address: Text,
  direct_root: DirectRoot?,
  note: Text,
}

spec fn Job.is_true(self, db: State, everyone: Members) -> Bool {
  db.orders.row(@number) is some(order)
    and @summary.shows(db, @number, order)
    and @address == (everyone.get(order.gardener_id)?.name else "")
    and is_right_root(db, order, @direct_root)
}

const open_stages: [Stage] = [:on_hold, :waiting, :grafted, :ready]

export query jobs(staff: Staff, request: Request) -> List<Job> {
  everyone = database.members()
  database.read(request, db => open_jobs(db, everyone, User.of_staff(staff)))
}

// Every order that's still in the nursery's hands.
fn open_jobs(db: State, everyone: Members, grower: User) -> List<Job> {
  claim succeeds and every number: Int {
    result.any(job => job.number == number)
      == (db.orders.row(number)?.stage is some(:on_hold | :waiting | :grafted | :ready))
  }

  claim succeeds and every job in result { job.is_true(db, everyone) }

  catalog = db.catalog()
  numbers = open_stages.flat_map(stage => db.numbers_at(stage))
  numbers.map(number => job(db, everyone, grower, catalog, number))
}

fn job(db: State, everyone: Members, grower: User, catalog: Catalog, number: Int) -> Job {
  proved require mirrors(catalog, db)
  claim result.number == number and result.is_true(db, everyone)

  order = db.order(number)
  Job {
    number,
    summary: orders.summarize(db, number, order),
    address: account.address_of(everyone, order.gardener_id),
    direct_root: direct_root(db, catalog, number),
    note: last_note(db, grower, number, order.gardener_id),
  }
}

// This reads from the end, so that the bench list doesn't copy every diary.
fn last_note(db: State, grower: User, number: Int, gardener_id: Str) -> Text {
  for row in db.diaries.all().under(number).reversed() {
    entry = access.entry(grower, row.value()) else panic("a grower can read every diary")
    if entry.author_id == gardener_id and not entry.remark.is_blank() { return entry.remark }
  }

  ""
}

// Each decision on one order starts from this.
fn unchanged_order(db: State, seen: Seen<Version>) -> Order {
  claim succeeds == is_current(db, seen.value)
  claim if succeeds { db.orders.row(seen.value.number) == result }

  number = seen.value.number
  order = db.orders.get(number) else fail calls.not_found("There's no order {number}.")
  seen.check_unchanged(
    Version { number, revision: order.revision },
    message: "Order {number} has changed since you saw it, and is now at “{order.stage.label}”. Nothing was marked.",
  )

  order
}
