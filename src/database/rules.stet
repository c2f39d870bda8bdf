// The rules that Postgres enforces today, besides the keys and checks that come with each table's
// columns. They check each invoice as it's saved, apart from the code that worked it out.
//
// Each is a step of the migrations that has run, so it can't be edited. To replace one, move it to
// retired.stet, and add steps that drop it and add the new one.
import server/db
import server/db_rules

// ## Totals

pub const invoice_adds_up_2 = db_rules.always(
  "invoice_adds_up_2",
  "invoice",
  """
    total_cents = (
      select coalesce(sum(line.cents), 0) from invoice_line line
      where line.customer_id = invoice.customer_id and line.invoice_number = invoice.number)
    """,
)

// What's due, carried or refunded follows from the total and the credit that was brought.
pub const due_follows_from_total = db.step(
  "refund_follows_from_total",
  """
    alter table invoice
      drop constraint due_follows_from_total,
      add constraint due_follows_from_total check (
        due_cents = greatest(total_cents - credit_brought_cents, 0)
        and credit_carried_cents + coalesce(refund_cents, 0) = greatest(credit_brought_cents - total_cents, 0)
        and (not final or credit_carried_cents = 0))
    """,
)

pub const invoice_follows_the_last = db_rules.on_insert(
  "invoice_follows_the_last",
  "invoice",
  """
    new.credit_brought_cents = case new.number when 1 then 0 else (
      select previous.credit_carried_cents from invoice previous
      where previous.customer_id = new.customer_id and previous.number = new.number - 1) end
    """,
).ignorable()

// ## Days and their cents

// This only compares one invoice's lines, since someone who comes back within their old month is
// billed again for days that were canceled. Other rules keep each line within its month, and let
// two months overlap only on days that a final invoice left canceled. The first three ranges stand
// in for `=`, which would need an extension.
pub const day_billed_once = db.step(
  "bill_canceled_days_again",
  """
    alter table invoice_line
      drop constraint day_billed_once,
      add constraint day_billed_once exclude using gist (
        int8range(customer_id, customer_id, '[]') with &&,
        int8range(invoice_number, invoice_number, '[]') with &&,
        (case kind when 'credit' then int4range(0, 1) when 'correction' then int4range(1, 2)
          else int4range(2, 3) end) with &&,
        daterange(first_day, last_day, '[]') with &&)
    """,
)

// No two lines of a kind overlap, so counting days shows that none is left out. Months are counted
// from the first invoice since the last ending. The subscription's row won't do, since one
// transaction may issue late invoices and then sign the customer up again.
pub const whole_month_is_billed_2 = db_rules.on_insert(
  "whole_month_is_billed_2",
  "invoice",
  """
    new.final or exists (
      select 1 from invoice signup
      where signup.customer_id = new.customer_id
        and signup.number = 1 + (
          select coalesce(max(ending.number), 0) from invoice ending
          where ending.customer_id = new.customer_id and ending.final and ending.number < new.number)
        and new.date = (signup.date + (new.number - signup.number) * interval '1 month')::date
        and (signup.date + (new.number - signup.number + 1) * interval '1 month')::date - new.date = (
          select sum(line.last_day - line.first_day + 1) from invoice_line line
          where line.customer_id = new.customer_id and line.invoice_number = new.number
            and line.kind = 'advance'))
    """,
)

// A line is within the month that it's for, and has its days' share of its monthly rate. A final
// invoice has no month for a line to be in.
pub const line_costs_its_share_2 = db_rules.on_insert(
  "line_costs_its_share_2",
  "invoice_line",
  """
    exists (
      select 1 from invoice billing
      join invoice signup on signup.customer_id = billing.customer_id
      cross join (
        select coalesce((new.terms ->> 'price_cents')::bigint, 0)
          - coalesce((new.terms ->> 'discount_cents')::bigint, 0) as cents) rate
      where billing.customer_id = new.customer_id and not billing.final
        and billing.number = new.invoice_number - case new.kind when 'advance' then 0 else 1 end
        and signup.number = 1 + (
          select coalesce(max(ending.number), 0) from invoice ending
          where ending.customer_id = new.customer_id and ending.final and ending.number < new.invoice_number)
        and new.days_in_month
          = (signup.date + (billing.number - signup.number + 1) * interval '1 month')::date - billing.date
        and billing.date <= new.first_day and new.last_day - billing.date < new.days_in_month
        and abs(new.cents) = rate.cents * (new.last_day + 1 - billing.date) / new.days_in_month
          - rate.cents * (new.first_day - billing.date) / new.days_in_month)
    """,
)

// ## Credits and corrections

// With `line_costs_its_share_2`, this makes a credit exactly the cents that were billed for its
// days.
pub const credit_has_billed_terms = db_rules.on_insert(
  "credit_has_billed_terms",
  "invoice_line",
  """
    new.kind <> 'credit' or exists (
      select 1 from invoice_line billed
      where billed.customer_id = new.customer_id and billed.invoice_number = new.invoice_number - 1
        and billed.kind = 'advance'
        and billed.first_day <= new.first_day and new.last_day <= billed.last_day
        and new.terms @> billed.terms)
    """,
).ignorable()

pub const credit_within_bill = db_rules.on_insert(
  "credit_within_bill",
  "invoice_line",
  """
    new.kind <> 'credit' or exists (
      select 1 from invoice_line billed
      where billed.customer_id = new.customer_id and billed.invoice_number = new.invoice_number - 1
        and billed.kind = 'advance'
        and billed.first_day <= new.first_day and new.last_day <= billed.last_day
        and billed.cents + (
          select sum(credit.cents) from invoice_line credit
          where credit.customer_id = new.customer_id and credit.invoice_number = new.invoice_number
            and credit.kind = 'credit' and credit.first_day between billed.first_day and billed.last_day
        ) >= 0)
    """,
)

pub const corrected_days_were_credited = db_rules.on_insert(
  "corrected_days_were_credited",
  "invoice_line",
  """
    new.kind <> 'correction' or new.last_day - new.first_day + 1 = (
      select sum(least(credit.last_day, new.last_day) - greatest(credit.first_day, new.first_day) + 1)
      from invoice_line credit
      where credit.customer_id = new.customer_id and credit.invoice_number = new.invoice_number
        and credit.kind = 'credit'
        and credit.first_day <= new.last_day and new.first_day <= credit.last_day)
    """,
)

pub const credited_days_are_corrected_2 = db_rules.on_insert(
  "credited_days_are_corrected_2",
  "invoice",
  """
    0 = (
      select coalesce(sum((line.last_day - line.first_day + 1)
        * case line.kind when 'credit' then -1 when 'correction' then 1 else 0 end), 0)
      from invoice_line line
      where line.customer_id = new.customer_id and line.invoice_number = new.number)
    """,
)

// ## Endings

// With no month to end them, it takes a count to show that a final invoice has all its lines.
pub const final_invoice_bills_nothing_ahead = db_rules.on_insert(
  "final_invoice_bills_nothing_ahead",
  "invoice",
  """
    not new.final or new.line_count = (
      select count(*) from invoice_line line
      where line.customer_id = new.customer_id and line.invoice_number = new.number
        and line.kind <> 'advance')
    """,
)

// It's dated the day after the last, which is in the month that the invoice before it billed.
pub const final_invoice_follows_last_day = db_rules.on_insert(
  "final_invoice_follows_last_day",
  "invoice",
  """
    not new.final or (
      new.date - 1 = (
        select change.last_day from change
        where change.customer_id = new.customer_id and change.kind in ('cancel', 'reinstate')
        order by change.number desc limit 1)
      and exists (
        select 1 from invoice_line billed
        where billed.customer_id = new.customer_id and billed.invoice_number = new.number - 1
          and billed.kind = 'advance' and new.date - 1 between billed.first_day and billed.last_day))
    """,
)

// Once credits are taken off, no day from its date on stands charged on any terms but canceled.
pub const no_day_is_paid_after_the_last = db_rules.on_insert(
  "no_day_is_paid_after_the_last",
  "invoice",
  """
    not new.final or 0 = (
      select coalesce(sum((line.last_day - greatest(line.first_day, new.date) + 1)
        * case line.kind when 'credit' then -1 else 1 end), 0)
      from invoice_line line
      where line.customer_id = new.customer_id and line.invoice_number in (new.number - 1, new.number)
        and line.last_day >= new.date and line.terms ->> 'status' <> 'canceled')
    """,
)

pub const only_a_signup_follows_an_ending = db_rules.on_insert(
  "only_a_signup_follows_an_ending",
  "invoice",
  """
    exists (
      select 1 from invoice previous
      where previous.customer_id = new.customer_id and previous.number = new.number - 1
        and not previous.final)
    or exists (
      select 1 from subscription s
      where s.customer_id = new.customer_id and s.invoices_before = new.number - 1
        and s.started_on = new.date)
    and not exists (
      select 1 from invoice previous
      where previous.customer_id = new.customer_id and previous.number = new.number - 1
        and previous.date > new.date)
    """,
)

// ## What has been issued stays as it is

pub const invoice_is_final = db_rules.on_update("invoice_is_final", "invoice", "false")

pub const invoice_is_kept = db_rules.on_delete("invoice_is_kept", "invoice", "false")

pub const line_is_final = db_rules.on_update("line_is_final", "invoice_line", "false")

pub const line_is_kept = db_rules.on_delete("line_is_kept", "invoice_line", "false")

// Lines are numbered from 0, and end with the month that's billed or at a final invoice's count. So
// an invoice that has been issued has no room for another, even one that leaves its total alone.
pub const lines_leave_no_room_2 = db_rules.on_insert(
  "lines_leave_no_room_2",
  "invoice_line",
  """
    exists (
      select 1 from invoice
      where invoice.customer_id = new.customer_id and invoice.number = new.invoice_number
        and case when invoice.final then new.position between 0 and invoice.line_count - 1 else exists (
          select 1 from invoice_line closing
          where closing.customer_id = new.customer_id and closing.invoice_number = new.invoice_number
            and closing.kind = 'advance' and new.position between 0 and closing.position
            and closing.position + 1 = (
              select count(*) from invoice_line line
              where line.customer_id = new.customer_id and line.invoice_number = new.invoice_number)) end)
    """,
)

pub const change_is_in_open_month = db_rules.on_insert(
  "change_is_in_open_month",
  "change",
  """
    not exists (
      select 1 from invoice
      where invoice.customer_id = new.customer_id and invoice.date > new.requested_on)
    """,
).ignorable()
