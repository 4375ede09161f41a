// What builders owe.
import server/db { Tx }
import server/http
import server/verbs { Verbs }
import /src/access { Buyer }
import /src/pours
import /src/rules/billing { Bill }

pub fn add_routes(edit router: http.Router<Text>) {
  router.query("GET /orders/:id/bill", show_bill)
}

fn show_bill(buyer: Buyer, edit tx: Tx, id: Int) -> Bill {
  billing.bill(pours.load(edit tx, buyer.user, id))
}
