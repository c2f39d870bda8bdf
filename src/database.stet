// The tables. `stet test` checks every statement in the program against them.
import server/db
import server/db_rules
import server/idempotency_sql
import server/jobs_sql
import ./database/retired

pub type Migrations {}

// At startup the server runs any of these that it hasn't run before. To change a table, add a step
// at the end, and never edit one that has run. For a rule that spans rows, such as a total, add a
// step from server/db_rules (`stet doc SQL-RULES.checked`).
pub Migrations is db.Schema {
  steps = [
    // Another app has another id, so neither starts on the other's database. Only change it if you
    // copy this project to begin a new app.
    db.app_id("5a21d682f0ffad1b"),
    idempotency_sql.create_table,
    jobs_sql.create_calls_table,
    db.step(
      "create_account",
      """
        create table account (
          id bigserial primary key,
          name text not null,
          role text not null,
          token_hash bytea unique);
        insert into account (name, role) values ('admin', 'staff')
        """,
    ),
    db.step(
      "create_plan",
      """
        create table plan (
          id bigserial primary key,
          name text not null unique,
          tier bigint not null unique)
        """,
    ),
    db.step(
      "create_price",
      """
        create table price (
          plan_id bigint not null references plan,
          starts_on date not null,
          cents bigint not null check (cents >= 0),
          spares_before date check (spares_before <= starts_on),
          primary key (plan_id, starts_on))
        """,
    ),
    db.step(
      "create_subscription",
      """
        create table subscription (
          customer_id bigint primary key references account,
          first_plan_id bigint not null references plan,
          started_on date not null,
          renews_at timestamptz not null);
        create index subscription_by_renewal on subscription (renews_at, customer_id)
        """,
    ),
    db.step(
      "create_invoice",
      """
        create table invoice (
          customer_id bigint not null references subscription,
          number bigint not null check (number >= 1),
          date date not null,
          total_cents bigint not null,
          credit_brought_cents bigint not null check (credit_brought_cents >= 0),
          due_cents bigint not null check (due_cents >= 0),
          credit_carried_cents bigint not null check (credit_carried_cents >= 0),
          primary key (customer_id, number));
        create table invoice_line (
          customer_id bigint not null,
          invoice_number bigint not null,
          position bigint not null,
          kind text not null check (kind in ('credit', 'correction', 'advance')),
          first_day date not null,
          last_day date not null check (last_day >= first_day),
          days_in_month bigint not null,
          terms jsonb not null,
          cents bigint not null check (case kind when 'credit' then cents <= 0 else cents >= 0 end),
          reasons text[] not null,
          explanation text not null,
          primary key (customer_id, invoice_number, position),
          foreign key (customer_id, invoice_number) references invoice)
        """,
    ),
    db.step(
      "create_change",
      """
        create table change (
          customer_id bigint not null references subscription,
          number bigint not null check (number >= 1),
          kind text not null,
          requested_on date not null,
          first_day date not null check (first_day >= requested_on),
          last_day date check (last_day >= first_day),
          plan_id bigint references plan,
          on_plan_since date,
          check ((kind in ('upgrade', 'downgrade', 'keep')) = (plan_id is not null)),
          check ((plan_id is null) = (on_plan_since is null)),
          primary key (customer_id, number))
        """,
    ),
    db.step(
      "create_coupon",
      """
        create table coupon (
          id bigserial primary key,
          code text not null unique,
          percent_off bigint check (percent_off between 1 and 100),
          cents_off bigint check (cents_off >= 0),
          first_day date not null,
          last_day date not null check (last_day >= first_day),
          check ((percent_off is null) <> (cents_off is null)));
        alter table change
          add coupon_id bigint references coupon,
          add check ((kind = 'redeem') = (coupon_id is not null));
        create unique index redeemed_once on change (customer_id, coupon_id) where coupon_id is not null
        """,
    ),

    retired.day_billed_once,
    db_rules.on_insert(
      "credit_within_bill",
      "invoice_line",
      """
        new.kind <> 'credit' or exists (
          select 1 from invoice_line billed
          where billed.customer_id = new.customer_id and billed.invoice_number = new.invoice_number - 1
            and billed.kind = 'advance'
            and billed.first_day <= new.first_day and new.last_day <= billed.last_day
            and billed.cents + (
              select sum(credit.cents) from invoice_line credit
              where credit.customer_id = new.customer_id and credit.invoice_number = new.invoice_number
                and credit.kind = 'credit' and credit.first_day between billed.first_day and billed.last_day
            ) >= 0)
        """,
    ),
    db_rules.on_insert(
      "corrected_days_were_credited",
      "invoice_line",
      """
        new.kind <> 'correction' or new.last_day - new.first_day + 1 = (
          select sum(least(credit.last_day, new.last_day) - greatest(credit.first_day, new.first_day) + 1)
          from invoice_line credit
          where credit.customer_id = new.customer_id and credit.invoice_number = new.invoice_number
            and credit.kind = 'credit'
            and credit.first_day <= new.last_day and new.first_day <= credit.last_day)
        """,
    ),
    retired.invoice_adds_up,
    db_rules.on_update("invoice_is_final", "invoice", "false"),
    db_rules.on_delete("invoice_is_kept", "invoice", "false"),
    db_rules.on_update("line_is_final", "invoice_line", "false"),
    db_rules.on_delete("line_is_kept", "invoice_line", "false"),

    retired.due_follows_from_total,
    retired.validate_due,
    db_rules.on_insert(
      "invoice_follows_the_last",
      "invoice",
      """
        new.credit_brought_cents = case new.number when 1 then 0 else (
          select previous.credit_carried_cents from invoice previous
          where previous.customer_id = new.customer_id and previous.number = new.number - 1) end
        """,
    ).ignorable(),

    retired.whole_month_is_billed,
    retired.credited_days_are_corrected,

    retired.line_costs_its_share,
    db_rules.on_insert(
      "credit_has_billed_terms",
      "invoice_line",
      """
        new.kind <> 'credit' or exists (
          select 1 from invoice_line billed
          where billed.customer_id = new.customer_id and billed.invoice_number = new.invoice_number - 1
            and billed.kind = 'advance'
            and billed.first_day <= new.first_day and new.last_day <= billed.last_day
            and new.terms @> billed.terms)
        """,
    ).ignorable(),

    retired.lines_leave_no_room,
    db_rules.on_insert(
      "change_is_in_open_month",
      "change",
      """
        not exists (
          select 1 from invoice
          where invoice.customer_id = new.customer_id and invoice.date > new.requested_on)
        """,
    ).ignorable(),
    db.step(
      "index_invoice_by_date",
      "create index concurrently if not exists invoice_by_date on invoice (date)",
    ),

    // An older build can't read a history that has a cancellation, so it must not start.
    db.step(
      "add_change_by",
      """
        alter table change
          add by bigint,
          add check ((kind in ('cancel', 'reinstate')) = (by is not null)),
          add check (kind <> 'cancel' or last_day is not null)
        """,
    ).block_rollback(),
    db.step(
      "add_final_invoice",
      """
        alter table invoice
          add final boolean not null default false,
          add refund_cents bigint check (refund_cents >= 0),
          add check (final = (refund_cents is not null))
        """,
    ),

    // A final invoice refunds its credit, bills no month and may have no lines. These replace the
    // rules that would refuse it, and say the same as they did of any other invoice.
    db.step(
      "refund_follows_from_total",
      """
        alter table invoice
          drop constraint due_follows_from_total,
          add constraint due_follows_from_total check (
            due_cents = greatest(total_cents - credit_brought_cents, 0)
            and credit_carried_cents + coalesce(refund_cents, 0) = greatest(credit_brought_cents - total_cents, 0)
            and (not final or credit_carried_cents = 0))
        """,
    ),
    db_rules.drop("invoice_adds_up"),
    db_rules.always(
      "invoice_adds_up_2",
      "invoice",
      """
        total_cents = (
          select coalesce(sum(line.cents), 0) from invoice_line line
          where line.customer_id = invoice.customer_id and line.invoice_number = invoice.number)
        """,
    ),

    // Months are counted from the first invoice since the last ending. The subscription's row won't
    // do, since one transaction may issue late invoices and then sign the customer up again.
    db_rules.drop("whole_month_is_billed"),
    db_rules.on_insert(
      "whole_month_is_billed_2",
      "invoice",
      """
        new.final or exists (
          select 1 from invoice signup
          where signup.customer_id = new.customer_id
            and signup.number = 1 + (
              select coalesce(max(ending.number), 0) from invoice ending
              where ending.customer_id = new.customer_id and ending.final and ending.number < new.number)
            and new.date = (signup.date + (new.number - signup.number) * interval '1 month')::date
            and (signup.date + (new.number - signup.number + 1) * interval '1 month')::date - new.date = (
              select sum(line.last_day - line.first_day + 1) from invoice_line line
              where line.customer_id = new.customer_id and line.invoice_number = new.number
                and line.kind = 'advance'))
        """,
    ),
    db_rules.drop("credited_days_are_corrected"),
    db_rules.on_insert(
      "credited_days_are_corrected_2",
      "invoice",
      """
        0 = (
          select coalesce(sum((line.last_day - line.first_day + 1)
            * case line.kind when 'credit' then -1 when 'correction' then 1 else 0 end), 0)
          from invoice_line line
          where line.customer_id = new.customer_id and line.invoice_number = new.number)
        """,
    ),

    // With no month to end them, it takes a count to show that a final invoice has all its lines.
    db.step(
      "add_line_count",
      "alter table invoice add line_count bigint, add check (not final or line_count is not null)",
    ),
    db_rules.on_insert(
      "final_invoice_bills_nothing_ahead",
      "invoice",
      """
        not new.final or new.line_count = (
          select count(*) from invoice_line line
          where line.customer_id = new.customer_id and line.invoice_number = new.number
            and line.kind <> 'advance')
        """,
    ),

    // It's dated the day after the last, which is in the month that the invoice before it billed.
    db_rules.on_insert(
      "final_invoice_follows_last_day",
      "invoice",
      """
        not new.final or (
          new.date - 1 = (
            select change.last_day from change
            where change.customer_id = new.customer_id and change.kind in ('cancel', 'reinstate')
            order by change.number desc limit 1)
          and exists (
            select 1 from invoice_line billed
            where billed.customer_id = new.customer_id and billed.invoice_number = new.number - 1
              and billed.kind = 'advance' and new.date - 1 between billed.first_day and billed.last_day))
        """,
    ),

    // Once credits are taken off, no day from its date on stands charged on any terms but canceled.
    db_rules.on_insert(
      "no_day_is_paid_after_the_last",
      "invoice",
      """
        not new.final or 0 = (
          select coalesce(sum((line.last_day - greatest(line.first_day, new.date) + 1)
            * case line.kind when 'credit' then -1 else 1 end), 0)
          from invoice_line line
          where line.customer_id = new.customer_id and line.invoice_number in (new.number - 1, new.number)
            and line.last_day >= new.date and line.terms ->> 'status' <> 'canceled')
        """,
    ),

    // A final invoice has no month for a line to be in.
    db_rules.drop("line_costs_its_share"),
    db_rules.on_insert(
      "line_costs_its_share_2",
      "invoice_line",
      """
        exists (
          select 1 from invoice billing
          join invoice signup on signup.customer_id = billing.customer_id
          cross join (
            select coalesce((new.terms ->> 'price_cents')::bigint, 0)
              - coalesce((new.terms ->> 'discount_cents')::bigint, 0) as cents) rate
          where billing.customer_id = new.customer_id and not billing.final
            and billing.number = new.invoice_number - case new.kind when 'advance' then 0 else 1 end
            and signup.number = 1 + (
              select coalesce(max(ending.number), 0) from invoice ending
              where ending.customer_id = new.customer_id and ending.final and ending.number < new.invoice_number)
            and new.days_in_month
              = (signup.date + (billing.number - signup.number + 1) * interval '1 month')::date - billing.date
            and billing.date <= new.first_day and new.last_day - billing.date < new.days_in_month
            and abs(new.cents) = rate.cents * (new.last_day + 1 - billing.date) / new.days_in_month
              - rate.cents * (new.first_day - billing.date) / new.days_in_month)
        """,
    ),
    db_rules.drop("lines_leave_no_room"),
    db_rules.on_insert(
      "lines_leave_no_room_2",
      "invoice_line",
      """
        exists (
          select 1 from invoice
          where invoice.customer_id = new.customer_id and invoice.number = new.invoice_number
            and case when invoice.final then new.position between 0 and invoice.line_count - 1 else exists (
              select 1 from invoice_line closing
              where closing.customer_id = new.customer_id and closing.invoice_number = new.invoice_number
                and closing.kind = 'advance' and new.position between 0 and closing.position
                and closing.position + 1 = (
                  select count(*) from invoice_line line
                  where line.customer_id = new.customer_id and line.invoice_number = new.invoice_number)) end)
        """,
    ),

    // It's when the next invoice is due, and none follows a final one.
    db.step("allow_no_renewal", "alter table subscription alter renews_at drop not null"),

    // This is a copy of what the changes say, for the staff's list.
    db.step("add_subscription_last_day", "alter table subscription add last_day date"),
    db.step(
      "index_refunds",
      "create index concurrently if not exists refund_by_date on invoice (date, customer_id) where refund_cents > 0",
    ),

    // A subscription's row is about its latest signup. These count what came before that.
    db.step(
      "add_coming_back",
      """
        alter table subscription
          add invoices_before bigint not null default 0 check (invoices_before >= 0),
          add changes_before bigint not null default 0 check (changes_before >= 0)
        """,
    ),
    db_rules.on_insert(
      "only_a_signup_follows_an_ending",
      "invoice",
      """
        exists (
          select 1 from invoice previous
          where previous.customer_id = new.customer_id and previous.number = new.number - 1
            and not previous.final)
        or exists (
          select 1 from subscription s
          where s.customer_id = new.customer_id and s.invoices_before = new.number - 1
            and s.started_on = new.date)
        and not exists (
          select 1 from invoice previous
          where previous.customer_id = new.customer_id and previous.number = new.number - 1
            and previous.date > new.date)
        """,
    ),

    // Someone who comes back within their old month is billed again for days that were canceled, so
    // this now compares only one invoice's lines. The rules above keep each line within its month,
    // and let two months overlap only on days that a final invoice left canceled.
    db.step(
      "bill_canceled_days_again",
      """
        alter table invoice_line
          drop constraint day_billed_once,
          add constraint day_billed_once exclude using gist (
            int8range(customer_id, customer_id, '[]') with &&,
            int8range(invoice_number, invoice_number, '[]') with &&,
            (case kind when 'credit' then int4range(0, 1) when 'correction' then int4range(1, 2)
              else int4range(2, 3) end) with &&,
            daterange(first_day, last_day, '[]') with &&)
        """,
    ),

    // An older build would apply a coupon's new last day to months that have been settled.
    db.step("add_coupon_moves", "alter table coupon add moves jsonb not null default '[]'")
      .block_rollback(),

    // An older build would let a customer call off staff's cancellation, once they've brought it
    // forward.
    db.step("bring_last_day_forward", "select 1 as bring_last_day_forward").block_rollback(),
  ]
}
