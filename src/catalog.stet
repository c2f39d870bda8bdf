// The plans that staff offer.
import error
import json { Json }
import server/db { Tx }
import server/http { Created, Staff }
import server/verbs { Verbs }
import ./access { PlanRow }

pub fn add_routes(edit router: http.Router<Text>) { router.change("POST /plans", add_plan) }

type PlanName = Text where 1 <= it.char_count() <= 100 and not it.is_blank()
data NewPlan is Json { name: PlanName, tier: Int }

fn add_plan(staff: Staff<Text>, edit tx: Tx, new: NewPlan) -> Created<PlanRow> {
  Created(
    tx.execute_one<PlanRow>("""
      insert into {access.plans_for_staff(staff)} (name, tier) values ({new.name}, {new.tier})
      on conflict do nothing returning *
      """)
      else fail error.conflict("Another plan has that name or tier.", code: "plan_exists")
  )
}
