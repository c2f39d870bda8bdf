// Staff publish coupons, and move their last days. A customer can't list them, and has to be told a
// code.
import error
import json { Json }
import time { Date }
import server/db { Page, Tx }
import server/http { Created, Staff }
import server/owned
import server/row_ids { Id }
import server/verbs { Verbs }
import ./access { CouponRow, Coupons }
import ./coupon { Coupon, Discount }
import ./current_day
import ./pricing_lock

pub fn add_routes(edit router: http.Router<Text>) {
  router.change("POST /coupons", publish)
  router.change("POST /coupons/:id/last_day", move_last_day)
  router.query("GET /coupons", list)
}

// Case doesn't matter, and a code is stored in capitals.
pub type Code = Text
  where 1 <= it.size <= 40
    and it.bytes.all(byte => byte is 'A'..='Z' | 'a'..='z' | '0'..='9' | '-' | '_')

fn from_row(row: CouponRow) -> Coupon {
  off: Discount = if row.percent_off is some(percent) {
    :percent(percent)
  } else {
    :cents(row.cents_off else panic("a check gives each coupon one kind of discount"))
  }

  Coupon {
    id: row.id.value,
    code: row.code,
    off,
    first_day: row.first_day,
    last_day: row.last_day,
    moves: row.moves.value,
  }
}

pub fn find_all(edit tx: Tx, ids: [Int]) -> List<Coupon> {
  if ids.is_empty() { return [] }
  tx.all<CouponRow>("select * from {access.coupons()} where id = any({ids})").map(from_row)
}

pub fn find_by_code(edit tx: Tx, code: Code) -> Coupon {
  from_row(
    tx.one<CouponRow>("select * from {access.coupons()} where code = {code.upper_ascii()}")
      else fail error.not_found("There's no such coupon.")
  )
}

data CouponView is Json {
  id: Id<Coupons>,
  code: Text,
  off: Discount,
  first_day: Date,
  last_day: Date,
}

fn view(row: CouponRow) -> CouponView {
  CouponView {
    id: row.id,
    code: row.code,
    off: from_row(row).off,
    first_day: row.first_day,
    last_day: row.last_day,
  }
}

data NewCoupon is Json { code: Code, off: Discount, first_day: Date? = none, last_day: Date }

fn publish(staff: Staff<Text>, edit tx: Tx, new: NewCoupon) -> Created<CouponView> {
  today = current_day.by_clock()
  first_day = new.first_day else today
  if first_day < today {
    fail error.bad_request("A coupon can't start before today.", code: "too_early")
  }

  if new.last_day < first_day {
    fail error.bad_request("last_day can't be before first_day.", code: "bad_days")
  }

  (percent_off, cents_off): (Int?, Int?) = match new.off {
    :percent(percent) => (percent, none)
    :cents(cents) => (none, cents)
  }

  added = tx.execute_one<CouponRow>("""
    insert into {access.coupons_for_staff(staff)} (code, percent_off, cents_off, first_day, last_day)
    values ({new.code.upper_ascii()}, {percent_off}, {cents_off}, {first_day}, {new.last_day})
    on conflict do nothing returning *
    """)
    else fail error.conflict("Another coupon has that code.", code: "coupon_exists")
  Created(view(added))
}

fn list(staff: Staff<Text>, edit tx: Tx, paging: owned.Wanted<100>) -> Page<CouponView> {
  page = tx.page<CouponRow>(access.coupons_for_staff(staff), "id", paging.page())
  Page { items: page.items.map(view), next: page.next }
}

// ## Moving a last day

data NewLastDay is Json { last_day: Date }

// A history is loaded with its coupons as they are now, so no customer's rows have to change.
fn move_last_day(staff: Staff<Text>, edit tx: Tx, id: Id<Coupons>, new: NewLastDay) -> CouponView {
  pricing_lock.take_exclusive(edit tx)
  rows = access.coupons_for_staff(staff)
  row = error.found(tx.find<CouponRow>(rows, id))
  var moved = from_row(row)
  today = current_day.for_coupon(staff, edit tx, moved)
  moved.move_last_day(new.last_day, today) catch refusal {
    fail match refusal {
      :too_early => error.bad_request("last_day can't be before today.", code: "too_early")
      :ends_first => error.bad_request("last_day can't be before first_day.", code: "bad_days")
    }
  }

  saved = CouponRow { ..row, last_day: moved.last_day, moves: json.AsText(moved.moves) }
  tx.save(rows, row, saved)
  view(saved)
}
