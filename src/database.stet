// The tables. `stet test` checks every statement in the program against them.
import server/db
import server/idempotency_sql
import server/jobs_sql

pub type Migrations {}

// At startup the server runs any of these that it hasn't run before. To change a table, add a step
// at the end, and never edit one that has run. For a rule that spans rows, such as a total, add a
// step from server/db_rules (`stet doc SQL-RULES.checked`).
pub Migrations is db.Schema {
  steps = [
    // Another app has another id, so neither starts on the other's database. Only change it if you
    // copy this project to begin a new app.
    db.app_id("5a21d682f0ffad1b"),
    idempotency_sql.create_table,
    jobs_sql.create_calls_table,
    db.step(
      "create_account",
      """
        create table account (
          id bigserial primary key,
          name text not null,
          role text not null,
          token_hash bytea unique);
        insert into account (name, role) values ('admin', 'staff')
        """,
    ),
    db.step(
      "create_plan",
      """
        create table plan (
          id bigserial primary key,
          name text not null unique,
          tier bigint not null unique)
        """,
    ),
    db.step(
      "create_price",
      """
        create table price (
          plan_id bigint not null references plan,
          starts_on date not null,
          cents bigint not null check (cents >= 0),
          spares_before date check (spares_before <= starts_on),
          primary key (plan_id, starts_on))
        """,
    ),
    db.step(
      "create_subscription",
      """
        create table subscription (
          customer_id bigint primary key references account,
          first_plan_id bigint not null references plan,
          started_on date not null,
          renews_at timestamptz not null);
        create index subscription_by_renewal on subscription (renews_at, customer_id)
        """,
    ),
    db.step(
      "create_invoice",
      """
        create table invoice (
          customer_id bigint not null references subscription,
          number bigint not null check (number >= 1),
          date date not null,
          total_cents bigint not null,
          credit_brought_cents bigint not null check (credit_brought_cents >= 0),
          due_cents bigint not null check (due_cents >= 0),
          credit_carried_cents bigint not null check (credit_carried_cents >= 0),
          primary key (customer_id, number));
        create table invoice_line (
          customer_id bigint not null,
          invoice_number bigint not null,
          position bigint not null,
          kind text not null check (kind in ('credit', 'correction', 'advance')),
          first_day date not null,
          last_day date not null check (last_day >= first_day),
          days_in_month bigint not null,
          terms jsonb not null,
          cents bigint not null check (case kind when 'credit' then cents <= 0 else cents >= 0 end),
          reasons text[] not null,
          explanation text not null,
          primary key (customer_id, invoice_number, position),
          foreign key (customer_id, invoice_number) references invoice)
        """,
    ),
    db.step(
      "create_change",
      """
        create table change (
          customer_id bigint not null references subscription,
          number bigint not null check (number >= 1),
          kind text not null,
          requested_on date not null,
          first_day date not null check (first_day >= requested_on),
          last_day date check (last_day >= first_day),
          plan_id bigint references plan,
          on_plan_since date,
          check ((kind in ('upgrade', 'downgrade', 'keep')) = (plan_id is not null)),
          check ((plan_id is null) = (on_plan_since is null)),
          primary key (customer_id, number))
        """,
    ),
    db.step(
      "create_coupon",
      """
        create table coupon (
          id bigserial primary key,
          code text not null unique,
          percent_off bigint check (percent_off between 1 and 100),
          cents_off bigint check (cents_off >= 0),
          first_day date not null,
          last_day date not null check (last_day >= first_day),
          check ((percent_off is null) <> (cents_off is null)));
        alter table change
          add coupon_id bigint references coupon,
          add check ((kind = 'redeem') = (coupon_id is not null));
        create unique index redeemed_once on change (customer_id, coupon_id) where coupon_id is not null
        """,
    ),
  ]
}
