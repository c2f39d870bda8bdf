// The tables, and the order of the migrations. `stet test` checks every statement in the program
// against them. The rules that are in force are in database/rules.stet, and those that have been
// replaced are in database/retired.stet.
import server/db
import server/db_rules
import server/idempotency_sql
import server/jobs_sql
import ./database/retired
import ./database/rules

pub type Migrations {}

// At startup the server runs any of these that it hasn't run before. To change a table, add a step
// at the end, and never edit one that has run. For a rule that spans rows, such as a total, add a
// step from server/db_rules (`stet doc SQL-RULES.checked`).
//
// There's no going back to a build that lacks a step with `block_rollback`, since it won't start.
// That overrides the earlier steps that are marked `ignorable`.
pub Migrations is db.Schema {
  steps = [
    // Another app has another id, so neither starts on the other's database. Only change it if you
    // copy this project to begin a new app.
    db.app_id("5a21d682f0ffad1b"),
    idempotency_sql.create_table,
    jobs_sql.create_calls_table,
    db.step(
      "create_account",
      """
        create table account (
          id bigserial primary key,
          name text not null,
          role text not null,
          token_hash bytea unique);
        insert into account (name, role) values ('admin', 'staff')
        """,
    ),
    db.step(
      "create_plan",
      """
        create table plan (
          id bigserial primary key,
          name text not null unique,
          tier bigint not null unique)
        """,
    ),
    db.step(
      "create_price",
      """
        create table price (
          plan_id bigint not null references plan,
          starts_on date not null,
          cents bigint not null check (cents >= 0),
          spares_before date check (spares_before <= starts_on),
          primary key (plan_id, starts_on))
        """,
    ),
    db.step(
      "create_subscription",
      """
        create table subscription (
          customer_id bigint primary key references account,
          first_plan_id bigint not null references plan,
          started_on date not null,
          renews_at timestamptz not null);
        create index subscription_by_renewal on subscription (renews_at, customer_id)
        """,
    ),
    db.step(
      "create_invoice",
      """
        create table invoice (
          customer_id bigint not null references subscription,
          number bigint not null check (number >= 1),
          date date not null,
          total_cents bigint not null,
          credit_brought_cents bigint not null check (credit_brought_cents >= 0),
          due_cents bigint not null check (due_cents >= 0),
          credit_carried_cents bigint not null check (credit_carried_cents >= 0),
          primary key (customer_id, number));
        create table invoice_line (
          customer_id bigint not null,
          invoice_number bigint not null,
          position bigint not null,
          kind text not null check (kind in ('credit', 'correction', 'advance')),
          first_day date not null,
          last_day date not null check (last_day >= first_day),
          days_in_month bigint not null,
          terms jsonb not null,
          cents bigint not null check (case kind when 'credit' then cents <= 0 else cents >= 0 end),
          reasons text[] not null,
          explanation text not null,
          primary key (customer_id, invoice_number, position),
          foreign key (customer_id, invoice_number) references invoice)
        """,
    ),
    db.step(
      "create_change",
      """
        create table change (
          customer_id bigint not null references subscription,
          number bigint not null check (number >= 1),
          kind text not null,
          requested_on date not null,
          first_day date not null check (first_day >= requested_on),
          last_day date check (last_day >= first_day),
          plan_id bigint references plan,
          on_plan_since date,
          check ((kind in ('upgrade', 'downgrade', 'keep')) = (plan_id is not null)),
          check ((plan_id is null) = (on_plan_since is null)),
          primary key (customer_id, number))
        """,
    ),
    db.step(
      "create_coupon",
      """
        create table coupon (
          id bigserial primary key,
          code text not null unique,
          percent_off bigint check (percent_off between 1 and 100),
          cents_off bigint check (cents_off >= 0),
          first_day date not null,
          last_day date not null check (last_day >= first_day),
          check ((percent_off is null) <> (cents_off is null)));
        alter table change
          add coupon_id bigint references coupon,
          add check ((kind = 'redeem') = (coupon_id is not null));
        create unique index redeemed_once on change (customer_id, coupon_id) where coupon_id is not null
        """,
    ),

    // The rules as they first were.
    retired.day_billed_once,
    rules.credit_within_bill,
    rules.corrected_days_were_credited,
    retired.invoice_adds_up,
    rules.invoice_is_final,
    rules.invoice_is_kept,
    rules.line_is_final,
    rules.line_is_kept,
    retired.due_follows_from_total,
    retired.validate_due,
    rules.invoice_follows_the_last,
    retired.whole_month_is_billed,
    retired.credited_days_are_corrected,
    retired.line_costs_its_share,
    rules.credit_has_billed_terms,
    retired.lines_leave_no_room,
    rules.change_is_in_open_month,
    db.step(
      "index_invoice_by_date",
      "create index concurrently if not exists invoice_by_date on invoice (date)",
    ),

    // An older build can't read a history that has a cancellation, so it must not start.
    db.step(
      "add_change_by",
      """
        alter table change
          add by bigint,
          add check ((kind in ('cancel', 'reinstate')) = (by is not null)),
          add check (kind <> 'cancel' or last_day is not null)
        """,
    ).block_rollback(),
    db.step(
      "add_final_invoice",
      """
        alter table invoice
          add final boolean not null default false,
          add refund_cents bigint check (refund_cents >= 0),
          add check (final = (refund_cents is not null))
        """,
    ),

    // A final invoice refunds its credit, bills no month and may have no lines. These replace the
    // rules that would refuse it, and say the same as they did of any other invoice.
    rules.due_follows_from_total,
    db_rules.drop("invoice_adds_up"),
    rules.invoice_adds_up_2,
    db_rules.drop("whole_month_is_billed"),
    rules.whole_month_is_billed_2,
    db_rules.drop("credited_days_are_corrected"),
    rules.credited_days_are_corrected_2,
    db.step(
      "add_line_count",
      "alter table invoice add line_count bigint, add check (not final or line_count is not null)",
    ),
    rules.final_invoice_bills_nothing_ahead,
    rules.final_invoice_follows_last_day,
    rules.no_day_is_paid_after_the_last,
    db_rules.drop("line_costs_its_share"),
    rules.line_costs_its_share_2,
    db_rules.drop("lines_leave_no_room"),
    rules.lines_leave_no_room_2,

    // It's when the next invoice is due, and none follows a final one.
    db.step("allow_no_renewal", "alter table subscription alter renews_at drop not null"),

    // This is a copy of what the changes say, for the staff's list.
    db.step("add_subscription_last_day", "alter table subscription add last_day date"),
    db.step(
      "index_refunds",
      "create index concurrently if not exists refund_by_date on invoice (date, customer_id) where refund_cents > 0",
    ),

    // A subscription's row is about its latest signup. These count what came before that.
    db.step(
      "add_coming_back",
      """
        alter table subscription
          add invoices_before bigint not null default 0 check (invoices_before >= 0),
          add changes_before bigint not null default 0 check (changes_before >= 0)
        """,
    ),
    rules.only_a_signup_follows_an_ending,
    rules.day_billed_once,  // This drops the retired one, as `due_follows_from_total` does above.

    // An older build would apply a coupon's new last day to months that have been settled.
    db.step("add_coupon_moves", "alter table coupon add moves jsonb not null default '[]'")
      .block_rollback(),

    // An older build would let a customer call off staff's cancellation, once they've brought it
    // forward.
    db.step("bring_last_day_forward", "select 1 as bring_last_day_forward").block_rollback(),
  ]
}
