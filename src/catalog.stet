// The plans that staff offer, and their dated prices.
import error
import json { Json }
import time { Date }
import server/db { Page, Tx }
import server/http { Created, SignedIn, Staff }
import server/owned
import server/row_ids { Id }
import server/verbs { Verbs }
import ./access { PlanRow, PriceRow, Plans }
import ./current_day
import ./pricing { Cents, Plan, Price }
import ./pricing_lock

pub fn add_routes(edit router: http.Router<Text>) {
  router.query("GET /plans", list_plans)
  router.change("POST /plans", add_plan)
  router.change("POST /plans/:id/prices", publish_price)
  router.change("DELETE /plans/:id/prices/:starts_on", withdraw_price)
}

fn with_prices(edit tx: Tx, rows: [PlanRow]) -> List<Plan> {
  ids = rows.map(row => row.id.value)
  var prices = Map<Int, List<Price>>()
  for found in tx.all<PriceRow>(
    "select * from {access.prices()} where plan_id = any({ids}) order by starts_on"
  ) {
    prices.get_or_insert(found.plan_id, []).push(found.price)
  }

  rows.map(row => Plan {
    id: row.id.value,
    name: row.name,
    tier: row.tier,
    prices: prices.get(row.id.value) else panic("a plan is added with its first price"),
  })
}

pub fn find_plans(edit tx: Tx, ids: [Int]) -> List<Plan> {
  if ids.is_empty() { return [] }
  rows = tx.all<PlanRow>("select * from {access.plans()} where id = any({ids})")
  with_prices(edit tx, rows)
}

pub fn find_plan(edit tx: Tx, id: Int) -> Plan? { find_plans(edit tx, [id]).first() }

data PlanView is Json { id: Id<Plans>, name: Text, tier: Int, prices: List<Price> }

fn view(plan: Plan) -> PlanView {
  PlanView { id: Id(plan.id), name: plan.name, tier: plan.tier, prices: plan.prices }
}

fn list_plans(_: SignedIn<Text>, edit tx: Tx, paging: owned.Wanted<100>) -> Page<PlanView> {
  page = tx.page<PlanRow>(access.plans(), "tier", paging.page())
  Page { items: with_prices(edit tx, page.items).map(view), next: page.next }
}

type PlanName = Text where 1 <= it.char_count() <= 100 and not it.is_blank()
data NewPlan is Json { name: PlanName, tier: Int, cents: Cents }

fn add_plan(staff: Staff<Text>, edit tx: Tx, new: NewPlan) -> Created<PlanView> {
  added = tx.execute_one<PlanRow>("""
    insert into {access.plans_for_staff(staff)} (name, tier) values ({new.name}, {new.tier})
    on conflict do nothing returning *
    """)
    else fail error.conflict("Another plan has that name or tier.", code: "plan_exists")

  price = Price { starts_on: current_day.by_clock(), cents: new.cents }
  tx.insert(access.prices_for_staff(staff), PriceRow { plan_id: added.id.value, price })
  Created(PlanView { id: added.id, name: added.name, tier: added.tier, prices: [price] })
}

// ## Changing prices

// Every change to a plan's prices goes through here. `change` is given today, and writes the rows.
fn change_prices(
  staff: Staff<Text>,
  edit tx: Tx,
  id: Int,
  change: fn(edit Tx, Date) fails error.Error,
) {
  pricing_lock.take_exclusive(edit tx)
  before = error.found(find_plan(edit tx, id))
  change(edit tx, current_day.for_plan(staff, edit tx, before))

  after = find_plan(edit tx, id) else panic("a plan is never removed")
  if after.newly_spares_after_cut(before) {
    fail error.conflict(
      "A price with spares_before would come straight after a cut, so customers would keep the cut.",
      code: "spares_after_cut",
    )
  }
}

// A day that has begun keeps its price, so a new one starts tomorrow at the earliest.
fn publish_price(staff: Staff<Text>, edit tx: Tx, id: Int, price: Price) -> Created<Price> {
  change_prices(staff, edit tx, id, (same, today) => {
    if price.starts_on <= today {
      fail error.bad_request("A price has to start after today.", code: "too_early")
    }

    if price.spares_before is some(cutoff) and cutoff > price.starts_on {
      fail error.bad_request("spares_before can't be after starts_on.", code: "bad_cutoff")
    }

    _ = same.execute_one<Price>("""
      insert into {access.prices_for_staff(staff)} (plan_id, starts_on, cents, spares_before)
      values ({id}, {price.starts_on}, {price.cents}, {price.spares_before})
      on conflict do nothing returning *
      """)
      else fail error.conflict("The plan has a price for that day.", code: "price_exists")
  })

  Created(price)
}

fn withdraw_price(staff: Staff<Text>, edit tx: Tx, id: Int, starts_on: Date) {
  change_prices(staff, edit tx, id, (same, today) => {
    if starts_on <= today {
      fail error.conflict("Only a price that's still to come can be withdrawn.", code: "too_late")
    }

    same.must_change(
      "delete from {access.prices_for_staff(staff)} where plan_id = {id} and starts_on = {starts_on}"
    )
  })
}
