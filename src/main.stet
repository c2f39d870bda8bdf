// A subscription billing service on Postgres. Any number of copies can share the database.
// NOTES.md lists the rules that must always hold, and README.md says what checks each of them.

import cores
import keys
import settings
import system
import server/config
import server/db { Db, Tx }
import server/http
import ./access { Role }
import ./accounts
import ./catalog
import ./coupons
import ./current_day
import ./database
import ./history
import ./ledger
import ./pricing_lock
import ./renewals
import ./statements
import ./subscriptions

// These hold for every route and job, including any that's added later.

// Invoices are issued from the customer's ledger just as it was loaded under their lock. The
// preview is made from what's loaded too, so the two match unless that has changed.
claim before ledger.Ledger.catch_up(due, _, customer, _) inside db.change, renewals.renew {
  last ledger.lock_and_load(_, customer) returned some(found) and found == due
}

// There's no other way to write an invoice or a change.
claim never uses ledger.save_invoice except [ledger.open, ledger.reopen, ledger.Ledger.catch_up]
claim never uses access.invoices_of except [ledger.save_invoice]
claim never uses access.lines_of except [ledger.save_invoice]

claim never uses access.changes_of except [
  ledger.open,
  ledger.reopen,
  ledger.Ledger.save_last_change,
]

// Staff take turns with invoices, both to see which days have begun and to change a price. Nobody
// can have a plan that's only being added.
claim before current_day.for_everyone(_, _) inside db.change { pricing_lock.take_exclusive called }

claim before access.prices_for_staff(_) inside db.change {
  pricing_lock.take_exclusive called or access.plans_for_staff called
}

// A downgrade waits for the day after the open month.
claim before history.History.choose_plan(_, _, today, renewal) inside db.change {
  any ledger.Ledger.catch_up(current, _, _, day) returned _ {
    day == today and renewal == current.renews_on()
  }
}

// A change is only saved under the customer's lock, never reaches back into a settled month, and
// never follows an ending.
claim before ledger.Ledger.save_last_change(changed, _, customer) inside db.change {
  any ledger.Ledger.catch_up(current, _, owner, today) returned _ {
    owner == customer
      and current.latest.summary.date <= today
      and not current.has_ended(today)
      and changed.history.follows(current.history, today)
  }
}

// No other request changes the last day of service, or calls it off.
claim before ledger.Ledger.save_last_change(changed, _, _) inside db.change {
  history.History.cancel called
    or history.History.reinstate called
    or any ledger.Ledger.catch_up(current, _, _, _) returned _ {
      changed.history.last_day() == current.history.last_day()
    }
}

// A customer only comes back once they've had their final invoice, and no sooner than its date.
claim before ledger.open(_, _, new) inside db.change { new.earlier.invoices == 0 }

claim before ledger.reopen(_, customer, new) inside db.change {
  any ledger.Ledger.catch_up(ended, _, owner, _) returned _ {
    owner == customer
      and ended.latest.summary.final
      and ended.latest.summary.date <= new.signup.since
      and ended.latest.summary.number == new.earlier.invoices
  }
}

fn add_routes(edit router: http.Router<Text>) {
  accounts.add_routes(edit router)
  catalog.add_routes(edit router)
  coupons.add_routes(edit router)
  subscriptions.add_routes(edit router)
  statements.add_routes(edit router)
  router.background(renewals.run)
  router.health("/healthz", () => true)
}

// HOSTS lists the names that the server answers to, and DATABASE_URL names the database.
fn main() {
  system.private_file_modes()  // so that this machine's other users can't read what it saves
  host = settings.host("HOST") else "127.0.0.1"
  port = settings.port("PORT") else 8080
  admin_token = Keys.get("ADMIN_TOKEN") else fail config.invalid("ADMIN_TOKEN", "it isn't set")
  if not keys.has_min_size(admin_token, 16) {
    fail config.invalid("ADMIN_TOKEN", "it's under 16 bytes, so it could be guessed")
  }

  http_config = http.Config { max_body: 65_536, staff_role: Int(Role.staff) }

  // Check the settings first, since a migration can't be undone.
  http_config.validate(host)

  // A customer's writes take turns by locking their subscription (`ledger.lock_and_load`).
  // Serializable transactions would make unrelated customers conflict when many renew at midnight.
  var opened = db.open_from_settings(db.all_read_committed())
  opened.migrate<database.Migrations>()

  // Up to four cores serve requests. They share what's created above, and the database's
  // connections. Each has its own copy of anything that's created inside this call
  // (`stet doc SERVICE.cores`).
  cores.each(config.core_count(port), _ => {
    with Db = opened {
      http.serve(
        host,
        port,
        http_config,
        request => access.sign_in(request, admin_token),
        http.json_errors,
        add_routes,
      )
    }
  })
}
