// Every order that has ever been placed, for a grower to look through.
import text_search
import extra/data_table { Query, ServerPage }
import server/backend { Request, Staff }
import ./account
import ./orders { Summary }
import ./state { database, State }

// `address` is the gardener's email address.
pub data Listed { summary: Summary, address: Text }

export query page(_: Staff, request: Request, query: Query) -> ServerPage<Listed> {
  everyone = database.members()
  database.read(request, db => {
    found = search(db, query)
    rows = found.rows.map(summary => Listed {
      summary,
      address: account.address_of(everyone, db.order(summary.number).gardener_id),
    })

    ServerPage { rows, total: found.total, query: found.query }
  })
}

fn search(db: State, query: Query) -> ServerPage<Summary> {
  (words, stages) = (query.search_words(), query.filter_values("stage"))
  var found = db.orders.all().map(row => orders.summarize(db, row.key(), row.value()))
  found.retain(order => stages.is_empty() or stages.has(order.stage.name))
  found.retain(order => words.all(word => matches(order, word)))

  sort = query.order("-number")
  match sort.field {
    "gardener" => found.sort_by(order => text_search.fold(order.gardener))
    "tree" => found.sort_by(order => text_search.fold(order.tree.variety))
    "stage" => found.sort_by(order => Int(order.stage))
    else => {}  // They're already by number, and so by date.
  }

  if sort.is_descending { found.reverse() }
  query.page_of(found)
}

fn matches(order: Summary, word: Str) -> Bool {
  tree = order.tree
  names = "{order.gardener} {tree.variety} {tree.bridge else ""} {tree.root else ""}"
  word == "{order.number}" or text_search.contains(names, word)
}
