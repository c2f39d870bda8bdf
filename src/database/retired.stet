// None of these rules is in force, since a later step replaces each. They're only here because a
// step that has run can't be changed or left out.
import server/db
import server/db_rules

// ## Replaced when customers could come back

// This compared all of a customer's invoices, and so refused to bill a canceled day again.
pub const day_billed_once = db.step(
  "bill_each_day_once",
  """
    alter table invoice_line add constraint day_billed_once exclude using gist (
      int8range(customer_id, customer_id, '[]') with &&,
      (case kind when 'credit' then int4range(0, 1) when 'correction' then int4range(1, 2)
        else int4range(2, 3) end) with &&,
      daterange(first_day, last_day, '[]') with &&)
    """,
)

// ## Replaced when there were final invoices

pub const invoice_adds_up = db_rules.always(
  "invoice_adds_up",
  "invoice",
  """
    total_cents = (
      select sum(line.cents) from invoice_line line
      where line.customer_id = invoice.customer_id and line.invoice_number = invoice.number)
    """,
)

pub const due_follows_from_total = db.step(
  "due_follows_from_total",
  """
    alter table invoice add constraint due_follows_from_total check (
      due_cents = greatest(total_cents - credit_brought_cents, 0)
      and credit_carried_cents = greatest(credit_brought_cents - total_cents, 0)) not valid
    """,
).ignorable()

pub const validate_due = db.step(
  "validate_due",
  "alter table invoice validate constraint due_follows_from_total",
).ignorable()

pub const whole_month_is_billed = db_rules.on_insert(
  "whole_month_is_billed",
  "invoice",
  """
    exists (
      select 1 from subscription s
      where s.customer_id = new.customer_id
        and new.date = (s.started_on + (new.number - 1) * interval '1 month')::date
        and (s.started_on + new.number * interval '1 month')::date - new.date = (
          select sum(line.last_day - line.first_day + 1) from invoice_line line
          where line.customer_id = new.customer_id and line.invoice_number = new.number
            and line.kind = 'advance'))
    """,
).ignorable()

pub const credited_days_are_corrected = db_rules.on_insert(
  "credited_days_are_corrected",
  "invoice",
  """
    0 = (
      select sum((line.last_day - line.first_day + 1)
        * case line.kind when 'credit' then -1 when 'correction' then 1 else 0 end)
      from invoice_line line
      where line.customer_id = new.customer_id and line.invoice_number = new.number)
    """,
).ignorable()

pub const line_costs_its_share = db_rules.on_insert(
  "line_costs_its_share",
  "invoice_line",
  """
    exists (
      select 1 from invoice billing
      join subscription s on s.customer_id = billing.customer_id
      cross join (
        select coalesce((new.terms ->> 'price_cents')::bigint, 0)
          - coalesce((new.terms ->> 'discount_cents')::bigint, 0) as cents) rate
      where billing.customer_id = new.customer_id
        and billing.number = new.invoice_number - case new.kind when 'advance' then 0 else 1 end
        and new.days_in_month = (s.started_on + billing.number * interval '1 month')::date - billing.date
        and billing.date <= new.first_day and new.last_day - billing.date < new.days_in_month
        and abs(new.cents) = rate.cents * (new.last_day + 1 - billing.date) / new.days_in_month
          - rate.cents * (new.first_day - billing.date) / new.days_in_month)
    """,
).ignorable()

pub const lines_leave_no_room = db_rules.on_insert(
  "lines_leave_no_room",
  "invoice_line",
  """
    exists (
      select 1 from invoice_line final
      where final.customer_id = new.customer_id and final.invoice_number = new.invoice_number
        and final.kind = 'advance' and new.position between 0 and final.position
        and final.position + 1 = (
          select count(*) from invoice_line line
          where line.customer_id = new.customer_id and line.invoice_number = new.invoice_number))
    """,
).ignorable()
