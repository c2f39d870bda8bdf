// Who is calling, and which rows they may reach. A statement takes each table from one of these
// functions, and the library adds the owner's condition, so a handler can't forget it.

import error
import json { Json }
import keys
import sql { Row }
import time { Date }
import server/auth
import server/http { MaybeStaff, SignedIn, Staff }
import server/owned
import server/rate
import server/row_ids { Id }
import server/tables
import server/verbs
import ./coupon { LastDayMove, Percent }
import ./history { Asker }
import ./pricing { Cents, Price }

// ## Callers

// In order of rank, since the library knows a role by its number.
pub type Role = customer | staff
pub Role is Json
pub Role is Row

// The first migration adds this account, which is staff.
pub const admin_id: Str = "1"

data TokenOwner is Row { id: Int, role: Role }

// The admin's token is a setting. Every other is stored, as its hash.
pub fn sign_in(request: http.SignInRequest, admin_token: keys.Key) -> auth.SignIn<Text> {
  // Whatever the database holds, only that setting signs in as the admin.
  claim if result is :known(caller) and caller.caller_id == admin_id {
    auth.verify_key(k: admin_token) returned some(_)
  }

  proof = auth.verify_key("ADMIN_TOKEN", request.bearer(), admin_token) catch e {
    return auth.key_unavailable(e)
  }

  if proof is not none {
    return auth.by_proof_lookup(proof, _ => :found(copy admin_id, Int(Role.staff)))
  }

  auth.by_hash(request.bearer(), hash => {
    owner = Accounts.whole().find_by_token<TokenOwner>("token_hash", hash) else return :unknown
    id = "{owner.id}"

    // An older build may have stored a token for the admin's account.
    if id == admin_id { :unknown } else { :found(id, Int(owner.role)) }
  })
}

fn account_id(caller: SignedIn<Text>) -> Int {
  caller.id.to_int() else panic("sign_in gives an account's id")
}

// Staff can read or cancel any subscription, but only a customer can have one or make other
// changes.
pub check Customer { pub readonly id: Int, pub readonly owner: auth.Owner }

// Refused requests count too, so that a customer can't find coupons by guessing at their codes.
const customer_writes = rate.Rate { name: "customer writes", n: 200, per: 1h }

pub Customer is verbs.Caller<Text> {
  checks = ["customer"]

  fn enter(by: SignedIn<Text>, _: http.Request) { rate.enforce(customer_writes, by.id) }

  fn admit(take by: SignedIn<Text>, _: (), edit _: verbs.NoDatabase) -> Customer {
    if by.role != Int(Role.customer) { fail error.forbidden("Only a customer can do that.") }
    Customer { id: account_id(by), owner: by.owner() }
  }
}

// The owner of the subscription with this id, if that's the caller. Anyone else's is a 404.
pub fn Customer.as_subscriber(self, id: Int) -> auth.Owner {
  if id != @id { fail error.not_found() }
  @owner
}

// Whoever may cancel or reinstate: staff, or a customer for their own subscription.
pub check CustomerOrStaff { user: MaybeStaff<Text> }

pub CustomerOrStaff is verbs.Caller<Text> {
  checks = []

  fn enter(by: MaybeStaff<Text>, _: http.Request) {
    if by.staff is none { rate.enforce(customer_writes, by.caller.id) }
  }

  fn admit(take by: MaybeStaff<Text>, _: (), edit _: verbs.NoDatabase) -> CustomerOrStaff {
    CustomerOrStaff { user: by }
  }
}

pub fn CustomerOrStaff.asker(self) -> Asker {
  Asker { id: account_id(@user.caller), is_staff: @user.staff is not none }
}

// The owner of the subscription with this id. To a customer, anyone else's is a 404.
pub fn CustomerOrStaff.for_subscriber(self, id: Int) -> auth.Owner {
  if @user.staff is some(staff) { return http.owner_for(staff, "{id}") }
  if id != account_id(@user.caller) { fail error.not_found() }
  @user.caller.owner()
}

// ## Tables

pub type Accounts {}

Accounts is tables.OfMember {
  name = "account"
  member_column = "id"
}

pub fn accounts_for_staff(staff: Staff<Text>) -> sql.Writable<Accounts, sql.Everyone> {
  Accounts.whole().for_staff(staff)
}

pub type Plans {}
pub data PlanRow is Row { id: Id<Plans>, name: Text, tier: Int }

Plans is tables.Unowned {
  name = "plan"
  Public = PlanRow
}

pub Plans is row_ids.Table {
  Key = Int
  fn column() -> row_ids.Column { Plans.whole().ids_in("id") }
}

pub fn plans() -> sql.Rows<PlanRow> { Plans.readable() }

pub fn plans_for_staff(staff: Staff<Text>) -> sql.Writable<Plans, sql.Everyone> {
  Plans.whole().for_staff(staff)
}

pub type Prices {}
pub data PriceRow is Row { plan_id: Int, price: Price }

Prices is tables.Unowned {
  name = "price"
  Public = PriceRow
}

pub fn prices() -> sql.Rows<PriceRow> { Prices.readable() }

pub fn prices_for_staff(staff: Staff<Text>) -> sql.Writable<Prices, sql.Everyone> {
  Prices.whole().for_staff(staff)
}

pub type Coupons {}

pub data CouponRow is Row {
  id: Id<Coupons>,
  code: Text,
  percent_off: Percent?,
  cents_off: Cents?,
  first_day: Date,
  last_day: Date,
  moves: json.AsText<List<LastDayMove>>,
}

Coupons is tables.Unowned {
  name = "coupon"
  Public = CouponRow
}

pub Coupons is row_ids.Table {
  Key = Int
  fn column() -> row_ids.Column { Coupons.whole().ids_in("id") }
}

// Codes aren't public, so package.stet lets only coupons.stet call this.
pub fn coupons() -> sql.Rows<CouponRow> { Coupons.readable() }

pub fn coupons_for_staff(staff: Staff<Text>) -> sql.Writable<Coupons, sql.Everyone> {
  Coupons.whole().for_staff(staff)
}

pub type Subscriptions {}

Subscriptions is tables.OfMember {
  name = "subscription"
  member_column = "customer_id"
}

pub type Changes {}

Changes is tables.OfMember {
  name = "change"
  member_column = "customer_id"
}

pub type Invoices {}

Invoices is tables.OfMember {
  name = "invoice"
  member_column = "customer_id"
}

pub type Lines {}

Lines is tables.OfMember {
  name = "invoice_line"
  member_column = "customer_id"
}

pub fn subscription_of(customer: auth.Owner) -> sql.Writable<Subscriptions> {
  Subscriptions.writable(customer)
}

pub fn subscriptions_for_staff(staff: Staff<Text>) -> sql.Rows<Subscriptions> {
  Subscriptions.whole().for_staff(staff).read_only()
}

// Everyone's, with no caller. package.stet lets only renewals.stet call this.
pub fn subscriptions_for_job() -> owned.Whole<Subscriptions, auth.MemberMarker> {
  Subscriptions.whole()
}

pub fn changes_of(customer: auth.Owner) -> sql.Writable<Changes> { Changes.writable(customer) }

pub fn invoices_of(customer: auth.Owner) -> sql.Writable<Invoices> { Invoices.writable(customer) }

pub fn invoices_for_staff(staff: Staff<Text>) -> sql.Rows<Invoices> {
  Invoices.whole().for_staff(staff).read_only()
}

pub fn lines_of(customer: auth.Owner) -> sql.Writable<Lines> { Lines.writable(customer) }

// One customer's rows, to read.
pub data Books {
  subscription: sql.Rows<Subscriptions>,
  changes: sql.Rows<Changes>,
  invoices: sql.Rows<Invoices>,
  lines: sql.Rows<Lines>,
}

pub fn books_of(customer: auth.Owner) -> Books {
  Books {
    subscription: Subscriptions.readable(customer),
    changes: Changes.readable(customer),
    invoices: Invoices.readable(customer),
    lines: Lines.readable(customer),
  }
}

// Staff see anyone's. To a customer, another's are a 404, as if they didn't exist.
pub fn visible_books(user: MaybeStaff<Text>, id: Int) -> Books {
  if user.staff is some(staff) {
    return Books {
      subscription: subscriptions_for_staff(staff).where("customer_id = {id}"),
      changes: Changes.whole().for_staff(staff).read_only().where("customer_id = {id}"),
      invoices: invoices_for_staff(staff).where("customer_id = {id}"),
      lines: Lines.whole().for_staff(staff).read_only().where("customer_id = {id}"),
    }
  }

  if id != account_id(user.caller) { fail error.not_found() }
  books_of(user.caller.owner())
}
