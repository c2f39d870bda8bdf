// What a customer can read about their subscription, and staff about anyone's.
import error
import format { Flat }
import json { Json }
import server/db { Page, Tx }
import server/http { MaybeStaff }
import server/owned
import server/verbs { Verbs }
import ./access
import ./invoice { Invoice, Line, Summary }
import ./ledger

pub fn add_routes(edit router: http.Router<Text>) {
  router.query("GET /subscriptions/:id/invoices", list_invoices)
  router.query("GET /subscriptions/:id/invoices/:number", show_invoice)
  router.query("GET /subscriptions/:id/preview", preview)
}

type Paging = owned.Wanted<100>

data InvoiceView is Json { summary: Flat<Summary>, lines: List<Line> }

fn view(take shown: Invoice) -> InvoiceView {
  InvoiceView { summary: Flat(shown.summary), lines: shown.lines }
}

fn list_invoices(user: MaybeStaff<Text>, edit tx: Tx, id: Int, paging: Paging) -> Page<Summary> {
  books = access.visible_books(user, id)
  _ = error.found(tx.one<Int>("select customer_id from {books.subscription}"))
  tx.page<Summary>(books.invoices, "number desc", paging.page())
}

fn show_invoice(user: MaybeStaff<Text>, edit tx: Tx, id: Int, number: Int) -> InvoiceView {
  books = access.visible_books(user, id)
  summary = error.found(tx.one<Summary>("select * from {books.invoices} where number = {number}"))
  view(ledger.with_lines(edit tx, books, summary))
}

fn preview(user: MaybeStaff<Text>, edit tx: Tx, id: Int) -> InvoiceView {
  view(error.found(ledger.load(edit tx, access.visible_books(user, id))).next_invoice())
}
