// The server's routes.
import server/backend
import server/http
import ./account
import ./account_mail
import ./stock
import ./baskets
import ./bench
import ./clearing
import ./desk
import ./ledger
import ./lots
import ./news
import ./orders
import ./pairs
import ./people
import ./reset
import ./sample
import ./shop
import ./state { database }

pub fn config() -> http.Config {
  http.Config {
    logged_params: ["id"],  // The log shows each mutation's id, which isn't a secret.
  }
}

// A file's add_routes serves its queries and mutations.
pub fn add(edit router: backend.Router) {
  account.add_routes(edit router)
  stock.add_routes(edit router)
  baskets.add_routes(edit router)
  bench.add_routes(edit router)
  clearing.add_routes(edit router)
  desk.add_routes(edit router)
  ledger.add_routes(edit router)
  lots.add_routes(edit router)
  orders.add_routes(edit router)
  pairs.add_routes(edit router)
  people.add_routes(edit router)
  reset.add_routes(edit router)
  sample.add_routes(edit router)
  shop.add_routes(edit router)
  backend.add_sign_out(edit router, database)
  router.background(() => account_mail.send_codes(database))
  router.background(() => account_mail.send_links(database))
  router.background(() => news.send_all())
}

// Says who sent each request.
pub fn identify(request: backend.Credentials) -> backend.Identity {
  backend.identify(request, database.members())
}
