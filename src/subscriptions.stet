// The routes by which a customer subscribes. A subscription has the id of its customer's account.
import error
import json { Json }
import time { Date }
import server/db { Tx }
import server/http { Created, SignedIn }
import server/verbs { Verbs }
import ./access
import ./calendar
import ./catalog
import ./history
import ./ledger
import ./pricing { Plan }

pub fn add_routes(edit router: http.Router<Text>) {
  router.change("POST /subscriptions", subscribe)
}

fn offered_plan(edit tx: Tx, id: Int) -> Plan {
  catalog.find_plan(edit tx, id) else fail error.not_found("There's no such plan.")
}

data Signup is Json { plan_id: Int }
data Subscribed is Json { id: Int, started_on: Date, renews_on: Date }

fn subscribe(caller: SignedIn<Text>, edit tx: Tx, signup: Signup) -> Created<Subscribed> {
  customer = access.as_customer(caller)
  today = calendar.today()
  new = history.sign_up(offered_plan(edit tx, signup.plan_id), today)
  opened = ledger.open(edit tx, customer, new)
    else fail error.conflict("You have a subscription already.", code: "already_subscribed")

  Created(Subscribed {
    id: access.account_id(caller),
    started_on: today,
    renews_on: opened.renews_on(),
  })
}
