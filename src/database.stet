// The tables. `stet test` checks every statement in the program against them.
import server/db
import server/idempotency_sql
import server/jobs_sql

pub type Migrations {}

// At startup the server runs any of these that it hasn't run before. To change a table, add a step
// at the end, and never edit one that has run. For a rule that spans rows, such as a total, add a
// step from server/db_rules (`stet doc SQL-RULES.checked`).
pub Migrations is db.Schema {
  steps = [
    // Another app has another id, so neither starts on the other's database. Only change it if you
    // copy this project to begin a new app.
    db.app_id("5a21d682f0ffad1b"),
    idempotency_sql.create_table,
    jobs_sql.create_calls_table,
    db.step(
      "create_account",
      """
        create table account (
          id bigserial primary key,
          name text not null,
          role text not null,
          token_hash bytea unique);
        insert into account (name, role) values ('admin', 'staff')
        """,
    ),
    db.step(
      "create_plan",
      """
        create table plan (
          id bigserial primary key,
          name text not null unique,
          tier bigint not null unique)
        """,
    ),
    db.step(
      "create_price",
      """
        create table price (
          plan_id bigint not null references plan,
          starts_on date not null,
          cents bigint not null check (cents >= 0),
          spares_before date check (spares_before <= starts_on),
          primary key (plan_id, starts_on))
        """,
    ),
  ]
}
