// A service that decides which releases of an artist's themes each buyer is entitled to. NOTES.md
// lists the rules that must always hold, and README.md says what checks each of them.

import cores
import settings
import system
import server/config
import server/http
import server/private_rows
import server/saved_state
import ./access
import ./account
import ./buyer_routes
import ./catalog_routes
import ./queries
import ./shop_routes
import ./state { database }

// Nothing calls these. Each proves what follows from several calls of the service's functions, and
// is imported so that it's proved with the program.
import ./theorems/correcting_dates
import ./theorems/paying
import ./theorems/privacy
import ./theorems/refunding

// Only the rules can read an account without a Viewer, and the two functions that make one have
// claims about who gets it.
claim never uses private_rows.read_as except [
  access.viewer_for,
  access.writer_for,
  state.State.rules,
]

// Only the route that reports a refund can undo an order.
claim never uses account.Account.refund except [shop_routes.report_refund]

// A route that can change anything never runs for a request with a query. A bare ? isn't one.
claim before http.Arrived<Text>.run(arrived, _, route) {
  not route.writes or not arrived.request().target().trim_suffix("?").contains("?")
}

fn add_routes(edit router: http.Router<Text>) {
  catalog_routes.add_routes(edit router)
  shop_routes.add_routes(edit router)
  buyer_routes.add_routes(edit router)
  router.health("/healthz", () => true)
}

fn main() {
  system.private_file_modes()  // so that this machine's other users can't read what it saves
  host = settings.host("HOST") else "127.0.0.1"
  port = settings.port("PORT") else 8080
  staff = access.staff_tokens_from_env()
  http_config = http.Config { max_body: 1 << 20, staff_role: access.shop_role }

  // Check the settings first, since opening the data may upgrade it, and that can't be undone.
  http_config.validate(host)
  with saved_state.Store = database.open() {
    cores.each(config.core_count(port), _ => {
      http.serve(
        host,
        port,
        http_config,
        request => access.sign_in(staff, request),
        http.coded_errors,
        add_routes,
        store: database.upkeep(),
        order: queries.RefuseOnWrites {},
      )
    })
  }
}
