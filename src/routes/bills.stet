// What builders owe. A bill follows its order until the plant issues it as an invoice.
import format
import json { Json }
import sql { Row }
import server/db { Tx }
import server/http { Created }
import server/verbs { Verbs }
import /src/access { Buyer, Dispatcher }
import /src/pours
import /src/rules/billing { Bill }
import /src/rules/pour { Pour }

pub fn add_routes(edit router: http.Router<Text>) {
  router.query("GET /orders/:id/bill", show_bill)
  router.change("POST /orders/:id/invoice", issue_invoice)
}

// The bill is saved whole, so that a later change to the rules leaves it as it was sent.
data Invoice is Row { invoiced_at: Moment, bill: json.AsText<Bill> }

data BillView is Json { invoiced_at: Moment?, bill: format.Flat<Bill> }

fn Invoice.view(self) -> BillView {
  BillView { invoiced_at: @invoiced_at, bill: format.Flat(@bill.value) }
}

data Preview is http.Query { if_corrected: Bool = false }

fn show_bill(buyer: Buyer, edit tx: Tx, id: Int, preview: Preview) -> BillView {
  issued = tx.one<Invoice>("select * from {buyer.invoices()} where order_id = {id}")
  if issued is some(invoice) { return invoice.view() }
  var pour = pours.load(edit tx, buyer.user, id)
  if preview.if_corrected { pour = pour.if_corrected() }
  BillView { invoiced_at: none, bill: format.Flat(billing.bill(pour)) }
}

fn issue_invoice(dispatcher: Dispatcher, edit tx: Tx, id: Int) -> Created<BillView> {
  pour = pours.change(edit tx, dispatcher.user, id, pour => pour.invoice())
  Created(save_invoice(edit tx, dispatcher, pour).view())
}

fn save_invoice(edit tx: Tx, dispatcher: Dispatcher, pour: Pour) -> Invoice {
  invoice = Invoice { invoiced_at: Clock.now(), bill: json.AsText(billing.bill(pour)) }
  tx.insert(dispatcher.invoices().under_parent(pour.order.id), invoice)
  invoice
}
