// Writes invoices straight to the database, as a bug or an older build might.
import json
import sql
import time
import server/db
import server/test_db
import ../invoice { Summary }
import ../pricing { Cents }
import ../samples { on }
import ../terms { Deal, Terms }

// Each of these is for the first customer, who was billed $31.00 for March on Basic.
pub data ForgedLine {
  kind: Text,
  first_day: Text,
  last_day: Text,
  cents: Int,
  price: Cents,
  priced_on: Text = "03-01",
  is_canceled: Bool = false,
}

pub fn forged(
  kind: Str,
  first_day: Str,
  last_day: Str,
  cents: Int,
  price: Cents = 3100,
) -> ForgedLine {
  ForgedLine { kind, first_day, last_day, cents, price }
}

pub fn april() -> ForgedLine { forged("advance", "04-01", "04-30", 3100) }

pub fn line_inserts(number: Int, first_position: Int, lines: [ForgedLine]) -> List<sql.Statement> {
  var inserts = List<sql.Statement>()
  for at, line in lines {
    deal = Deal { plan: "Basic", tier: 1, priced_on: on(line.priced_on), price_cents: line.price }
    terms = json.AsText(if line.is_canceled { Terms.canceled } else { Terms.active(deal) })
    (first_day, last_day) = (on(line.first_day), on(line.last_day))
    days_in_month = time.days_in_month(2027, last_day.month)
    inserts.push("""
      insert into invoice_line values (2, {number}, {first_position + at}, {line.kind}, {first_day},
        {last_day}, {days_in_month}, {terms}, {line.cents}, '\{}', '')
      """)
  }

  inserts
}

// Returns why the database refused these writes, or none if it took them.
pub fn refusal(statements: [sql.Statement]) -> Text? {
  with db.Pool = db.new_pool(), db.Db = test_db.of_scene() {
    db.transaction(tx => for statement in statements { tx.execute(statement) }) catch e {
      return "{e.detail()}"
    }
  }

  none
}

// The totals that an honest second invoice with these lines would have.
pub fn totals_of(lines: [ForgedLine]) -> Summary {
  total_cents = lines.sum(line => line.cents)
  Summary {
    number: 2,
    date: on("04-01"),
    total_cents,
    credit_brought_cents: 0,
    due_cents: max(total_cents, 0),
    credit_carried_cents: max(-total_cents, 0),
  }
}

pub fn forge_invoice(lines: [ForgedLine], totals: Summary? = none) -> Text? {
  row = totals else totals_of(lines)
  header: sql.Statement = """
    insert into invoice values (2, {row.number}, {row.date}, {row.total_cents},
      {row.credit_brought_cents}, {row.due_cents}, {row.credit_carried_cents},
      {row.final}, {row.refund_cents}, {lines.size})
    """
  refusal([header] + line_inserts(row.number, 0, lines))
}
