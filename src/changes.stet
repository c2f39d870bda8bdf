// How a history's changes are stored and shown.
import json { Json }
import sql { Row }
import time { Date }
import server/db { Tx }
import ./access { Books }
import ./catalog
import ./coupons
import ./history { Cancellation, Change, Effect, PlanChange, Stay }
import ./pricing { Plan }

pub type Kind = upgrade | downgrade | keep | pause | resume | redeem | cancel | reinstate
pub Kind is Json
pub Kind is Row

// Changes are numbered from 1. A check in the table says which columns each kind has.
pub data ChangeRow is Json, Row {
  number: Int,
  kind: Kind,
  requested_on: Date,
  first_day: Date,
  last_day: Date? = none,
  plan_id: Int? = none,
  on_plan_since: Date? = none,
  coupon_id: Int? = none,
  by: Int? = none,
}

table kind_of(plan_change: PlanChange) -> Kind {
  :upgrade   => :upgrade
  :downgrade => :downgrade
  :keep      => :keep
}

pub fn to_row(number: Int, change: Change) -> ChangeRow {
  row = ChangeRow {
    number,
    kind: :resume,
    requested_on: change.requested_on,
    first_day: change.first_day,
  }

  match change.effect {
    :change_plan(plan_change, stay) => ChangeRow {
      ..row,
      kind: kind_of(plan_change),
      plan_id: stay.plan.id,
      on_plan_since: stay.since,
    }
    :pause(last_day) => ChangeRow { ..row, kind: :pause, last_day }
    :resume => row
    :redeem(coupon) => ChangeRow { ..row, kind: :redeem, coupon_id: coupon.id }
    :cancel(Cancellation { last_day, by }) => ChangeRow { ..row, kind: :cancel, last_day, by }
    :reinstate(by) => ChangeRow { ..row, kind: :reinstate, by }
  }
}

fn ChangeRow.stay(self, plans: Map<Int, Frozen<Plan>>) -> Stay {
  id = @plan_id else panic("a change of plan has a plan")
  Stay {
    plan: plans.get(id) else panic("a foreign key keeps the plan"),
    since: @on_plan_since else panic("a change of plan has a date"),
  }
}

// The coupons that were redeemed by the changes up to this number.
pub fn redeemed_ids(edit tx: Tx, books: Books, up_to: Int) -> List<Int> {
  if up_to == 0 { return [] }
  tx.all<Int>(
    "select coupon_id from {books.changes} where coupon_id is not null and number <= {up_to}"
  )
}

// The changes after this number.
pub fn load(edit tx: Tx, books: Books, after: Int) -> List<Change> {
  rows = tx.all<ChangeRow>("select * from {books.changes} where number > {after} order by number")
  plan_ids = Set.of(rows.filter_map(row => row.plan_id)).keys()
  plans = Map.of(catalog.find_plans(edit tx, plan_ids), plan => (plan.id, Frozen.of(plan)))
  coupon_ids = rows.filter_map(row => row.coupon_id)
  redeemed = Map.of(coupons.find_all(edit tx, coupon_ids), coupon => (coupon.id, copy coupon))

  rows.map(row => {
    effect: Effect = match row.kind {
      :upgrade => :change_plan(:upgrade, row.stay(plans))
      :downgrade => :change_plan(:downgrade, row.stay(plans))
      :keep => :change_plan(:keep, row.stay(plans))
      :pause => :pause(row.last_day)
      :resume => :resume
      :redeem => {
        id = row.coupon_id else panic("a redemption has a coupon")
        :redeem(redeemed.get(id) else panic("a foreign key keeps the coupon"))
      }
      :cancel => :cancel(Cancellation {
        last_day: row.last_day else panic("a cancellation has a last day"),
        by: row.by else panic("a cancellation says who asked"),
      })
      :reinstate => :reinstate(row.by else panic("a reinstatement says who asked"))
    }

    Change { requested_on: row.requested_on, first_day: row.first_day, effect }
  })
}
