// A service where hotels and laundries confirm linen counts, settle disputed deliveries and keep
// each owner's stock in balance. Any number of copies can share the database. NOTES.md lists the
// rules that must always hold.

import cores
import keys
import settings
import system
import server/config
import server/db { Db, Tx }
import server/http
import ./access { Role }
import ./database
import ./balance
import ./books { Books }
import ./deliveries
import ./movements
import ./stocktakes
import ./stocktakes/counting
import ./stocktakes/deciding
import ./inventory
import ./accounts
import ./directory

// ## What every route has to prove
// A proof knows which functions are called, and with what. It doesn't know what their SQL does.

// Only these write to the database. Those that change how many pieces are anywhere need the Books,
// and so can only be called in `books.update`, which proves that linen adds up. The exception is
// `save_stock_in_bulk`, which proves that itself.
claim never uses Db.write except [
  Books.add_issued,
  Books.remove_issued,
  Books.save_stock,
  Books.add_delivery,
  Books.save_tally,
  books.save_stock_in_bulk,
  movements.log_entry,
  movements.log_reversal,
  movements.log_reconciliations,
  deliveries.log_count,
  counting.add_stocktake,
  deciding.save_decision,
  deciding.save_outcomes,
  directory.add_organization,
  directory.add_site,
  directory.add_item_type,
  accounts.add_account,
  accounts.replace_token,
  accounts.revoke_token,
]

// The Books account for a write by the row that it replaces, so that has to be the one just read.
claim before Books.save_stock(_, _, _, shelf, before, _) inside Books.move, Books.adjust {
  not Books.save_stock called
    and any Books.load_stock(_, _, _, read_from) returned found {
      read_from == shelf and found == before
    }
}

claim before Books.save_tally(_, _, _, delivery, _) inside deliveries.enter_count {
  not Books.save_tally called and last deliveries.find_delivery returned found and found == delivery
}

// A savepoint could undo a write that the Books have accounted for.
claim never uses db.Tx.savepoint

// Each of these proves that a repeated request moves nothing. One that's added here has to as well.
claim never uses books.update except [
  movements.record,
  movements.reverse_entry,
  deliveries.dispatch,
  deliveries.enter_count,
]

claim never uses books.reconcile_all except [deciding.approve]
claim never uses books.save_stock_in_bulk except [books.reconcile_all]

// A count is only recorded for the clerk's own side.
claim before deliveries.log_count(clerk, _, id, side, _) inside deliveries.dispatch,
    deliveries.enter_count {
  caller = clerk.member.organization_id
  (side is :sender
      and any Books.add_delivery(_, _, by, _, _) returned added {
        added.id.value == id and by.member.organization_id == caller
      })
    or any deliveries.find_delivery(_, _, asked) returned delivery {
      asked == id
        and caller == if side is :sender { delivery.sender_id } else { delivery.receiver_id }
    }
}

// Only a count reaches stock that the caller may not see, and only the Books load what's on a
// shelf.
claim never uses access.stock_of_both_sides except [deliveries.enter_count]
claim never uses Books.load_stock except [Books.move, Books.adjust]
claim never uses books.load_stock_in_bulk except [books.reconcile_all]

// ## The server

fn add_routes(edit router: http.Router<access.Bearer>) {
  directory.add_routes(edit router)
  accounts.add_routes(edit router)
  inventory.add_routes(edit router)
  movements.add_routes(edit router)
  deliveries.add_routes(edit router)
  stocktakes.add_routes(edit router)
  balance.add_routes(edit router)
  router.health("/healthz", () => true)
}

// HOSTS lists the names that the server answers to, and DATABASE_URL names the database.
fn main() {
  system.private_file_modes()  // so that this machine's other users can't read what it saves
  host = settings.host("HOST") else "127.0.0.1"
  port = settings.port("PORT") else 8080
  admin_token = Keys.get("ADMIN_TOKEN") else fail config.invalid("ADMIN_TOKEN", "it isn't set")
  if not keys.has_min_size(admin_token, 16) {
    fail config.invalid("ADMIN_TOKEN", "it's under 16 bytes, so it could be guessed")
  }

  http_config = http.Config { max_body: 65_536, staff_role: Int(Role.admin) }

  // Check the settings first, since a migration can't be undone.
  http_config.validate(host)

  // Transactions behave as if they ran one at a time, across all copies of the server. So what a
  // handler has checked is still true when it commits.
  var opened = db.open_from_settings(db.all_serializable())
  opened.migrate<database.Migrations>()

  // Up to four cores serve requests. They share what's created above, and the database's
  // connections. Each has its own copy of anything that's created inside this call.
  cores.each(config.core_count(port), _ => {
    with Db = opened {
      http.serve(
        host,
        port,
        http_config,
        request => access.sign_in(request, admin_token),
        http.json_errors,
        add_routes,
      )
    }
  })
}
