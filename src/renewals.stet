// Issues each invoice as its day begins. One copy of the server takes each subscription.
import server/auth { Owner }
import server/db { Tx }
import server/jobs_sql
import ./access
import ./current_day
import ./ledger

pub fn run() {
  jobs_sql.times(access.subscriptions_for_job(), "renews_at", key: "customer_id")
    .when_due_as_owner(renew)
}

fn renew(customer: Owner, edit tx: Tx, _: Str) {
  var due = ledger.lock_and_load(edit tx, customer) else panic("the job locked its row")
  due.catch_up(edit tx, customer, current_day.by_clock())
}
