// Postgres itself refuses a wrong invoice, whatever code sends it.
import error
import ../invoice { Summary }
import ../main { with_server }
import ../samples { on }
import ./forging { ForgedLine, april, forge_invoice, forged, line_inserts, refusal, totals_of }
import ./steps { add_plans, issued, send_sql, subscriber }

with main

fn expect_broken(rule: Str, refused: Text?) {
  why = refused else "it was saved"
  expect why.contains(rule)
}

test "the database refuses a day that's charged twice or left out" {
  with_server(() => {
    add_plans()
    _ = subscriber("ann", 1)
    credit = forged("credit", "03-11", "03-31", -2100)
    correction = forged("correction", "03-11", "03-31", 4200, price: 6200)
    expect_broken("whole_month_is_billed", forge_invoice([forged("advance", "03-31", "04-30", 1)]))
    expect_broken("line_costs_its_share", forge_invoice([
      forged("advance", "03-31", "04-29", 0, price: 0),
    ]))
    expect_broken("day_billed_once", forge_invoice([
      credit,
      forged("credit", "03-31", "03-31", -100),
      correction,
      april(),
    ]))
    expect_broken("corrected_days_were_credited", forge_invoice([
      credit,
      forged("correction", "03-10", "03-31", 2200),
      april(),
    ]))
    expect_broken("credited_days_are_corrected", forge_invoice([
      credit,
      forged("correction", "03-12", "03-31", 2000),
      april(),
    ]))
    expect_broken("credited_days_are_corrected", forge_invoice([credit, april()]))
    expect_broken("whole_month_is_billed", forge_invoice([
      forged("advance", "04-01", "04-02", 206),
    ]))
    expect_broken("whole_month_is_billed", forge_invoice([credit, correction]))
    expect_broken("line_costs_its_share", forge_invoice([
      forged("advance", "04-01", "04-29", 2996),
      forged("advance", "05-01", "05-01", 100),
    ]))
    expect forge_invoice([credit, correction, april()]) is none
  })
}

test "the database refuses a credit that isn't what was billed for its days" {
  with_server(() => {
    add_plans()
    _ = subscriber("ann", 1)
    for (rule, credits) in [
      ("line_costs_its_share", [forged("credit", "03-31", "03-31", -3100)][..]),
      ("line_costs_its_share", [forged("credit", "03-31", "03-31", -101)][..]),
      ("line_costs_its_share", [forged("credit", "03-31", "03-31", -99)][..]),
      ("credit_has_billed_terms", [forged("credit", "03-31", "03-31", -200, price: 6200)][..]),
      (
        "credit_within_bill",
        [forged("credit", "03-11", "03-31", -2100), forged("credit", "03-01", "03-10", -1001)][..],
      ),
      ("credit_within_bill", [forged("credit", "04-01", "04-01", -1)][..]),
    ] {
      corrections =
        credits.map(credit => forged("correction", credit.first_day, credit.last_day, 0, price: 0))
      expect_broken(rule, forge_invoice(credits + corrections + [april()]))
    }
  })
}

test "the database refuses totals that don't follow from the lines and the invoice before" {
  with_server(() => {
    add_plans()
    _ = subscriber("ann", 1)
    honest = totals_of([april()])
    for (rule, totals) in [
      ("invoice_adds_up", Summary { ..honest, total_cents: 3000, due_cents: 3000 }),
      ("due_follows_from_total", Summary { ..honest, due_cents: 3101 }),
      ("due_follows_from_total", Summary { ..honest, due_cents: 3101, credit_carried_cents: 1 }),
      (
        "invoice_follows_the_last",
        Summary { ..honest, credit_brought_cents: 100, due_cents: 3000 },
      ),
      ("whole_month_is_billed", Summary { ..honest, date: on("04-02") }),
      ("invoice_pkey", Summary { ..honest, number: 1 }),
    ] {
      expect_broken(rule, forge_invoice([april()], totals))
    }

    may = forged("advance", "05-01", "05-31", 3100)
    expect_broken("invoice_follows_the_last", forge_invoice([may], Summary {
      ..honest,
      number: 3,
      date: on("05-01"),
    }))

    expect forge_invoice([april()]) is none
  })
}

test "the database refuses to add to an invoice that has been issued, or to a settled month" {
  with_server(() => {
    add_plans()
    _ = subscriber("ann", 1)
    expect forge_invoice([april()]) is none

    // These two leave the total as it was.
    pair = [forged("credit", "03-31", "03-31", -100), forged("correction", "03-31", "03-31", 100)]
    for position in [-2, 1] {
      expect_broken("lines_leave_no_room", refusal(line_inserts(2, position, pair)))
    }

    extra_day = forged("advance", "05-01", "05-01", 0, price: 0)
    expect_broken("line_costs_its_share", refusal(line_inserts(2, 1, [extra_day])))
    expect_broken("change_is_in_open_month", refusal([
      "insert into change values (2, 1, 'resume', '2027-03-31', '2027-03-31')",
    ]))
  })
}

// The lines of a final invoice that takes back March from this day on.
fn canceling_from(first_day: Str) -> List<ForgedLine> {
  [
    forged("credit", first_day, "03-31", -100 * (32 - on(first_day).day)),
    ForgedLine { ..forged("correction", first_day, "03-31", 0), is_canceled: true },
  ]
}

fn final_totals(date: Str, lines: [ForgedLine]) -> Summary {
  usual = totals_of(lines)
  Summary {
    ..usual,
    date: on(date),
    credit_carried_cents: 0,
    final: true,
    refund_cents: usual.credit_carried_cents,
  }
}

fn forge_final(date: Str, lines: [ForgedLine]) -> Text? {
  forge_invoice(lines, final_totals(date, lines))
}

fn forge_cancellation(last_day: Str) {
  send_sql("""
    insert into change (customer_id, number, kind, requested_on, first_day, last_day, by)
    values (2, 1, 'cancel', '2027-03-01', '2027-03-01', {on(last_day)}, 1)
    """)
}

test "the database refuses a final invoice with the wrong date, days or refund" {
  with_server(() => {
    add_plans()
    _ = subscriber("ann", 1)
    lines = canceling_from("03-11")
    expect_broken("final_invoice_follows_last_day", forge_final("03-11", lines))

    forge_cancellation("03-10")
    expect_broken("final_invoice_follows_last_day", forge_final("03-12", canceling_from("03-12")))
    expect_broken("no_day_is_paid_after_the_last", forge_final("03-11", canceling_from("03-12")))
    expect_broken("no_day_is_paid_after_the_last", forge_final("03-11", []))
    expect_broken("final_invoice_bills_nothing_ahead", forge_final("03-11", lines + [april()]))

    honest = final_totals("03-11", lines)
    for totals in [
      Summary { ..honest, refund_cents: 2101 },
      Summary { ..honest, refund_cents: 2000, credit_carried_cents: 100 },
    ] {
      expect_broken("due_follows_from_total", forge_invoice(lines, totals))
    }

    expect forge_final("03-11", lines) is none
  })
}

test "the database refuses to add to a final invoice, or to renew after it" {
  with_server(() => {
    add_plans()
    _ = subscriber("ann", 1)
    forge_cancellation("03-31")
    expect forge_final("04-01", []) is none
    pair = [forged("credit", "03-31", "03-31", -100), forged("correction", "03-31", "03-31", 100)]
    expect_broken("lines_leave_no_room", refusal(line_inserts(2, 0, pair)))

    third = Summary { ..totals_of([april()]), number: 3 }
    expect_broken("only_a_signup_follows_an_ending", forge_invoice([april()], third))

    // Nor can a signup start on a day that was served.
    send_sql("update subscription set started_on = '2027-03-01', invoices_before = 2")
    march = forged("advance", "03-01", "03-31", 3100)
    expect_broken("only_a_signup_follows_an_ending", forge_invoice([march], Summary {
      ..third,
      date: on("03-01"),
    }))
  })
}

test "the database refuses to change an invoice that has been issued" {
  with_server(() => {
    add_plans()
    _ = subscriber("ann", 1)
    expect send_sql("update invoice set due_cents = 0") fails error.Error { .. }
    expect send_sql("update invoice_line set explanation = ''") fails error.Error { .. }
    expect send_sql(
      "with lines as (delete from invoice_line) delete from invoice"
    ) fails error.Error { .. }
    expect issued(1).int_at("due_cents") == 3100
  })
}
