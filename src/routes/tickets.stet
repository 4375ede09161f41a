// The plant asks what to send next, issues a ticket for each load, and cancels one that was a
// mistake. Foremen record what became of each load.
import error
import json { Json }
import server/db { Tx }
import server/http { Created }
import server/verbs { Verbs }
import /src/access { Dispatcher, User }
import /src/pours
import /src/rules/outcome { Outcome }
import /src/rules/pour { NextLoad, Truck }
import /src/rules/refusal { Refusal }
import /src/rules/units { LoadSize }
import ./views { OrderView, TicketView }

pub fn add_routes(edit router: http.Router<Text>) {
  router.query("GET /orders/:id/next-load", show_next_load)
  router.change("POST /orders/:id/tickets", issue_ticket)
  router.change("POST /orders/:id/tickets/:number/outcome", record_outcome)
  router.change("POST /orders/:id/tickets/:number/cancellation", cancel_ticket)
}

data InTruck is http.Query { truck_id: Int? = none }

// If no truck is named, this plans for the largest.
fn show_next_load(dispatcher: Dispatcher, edit tx: Tx, id: Int, query: InTruck) -> NextLoad {
  pour = pours.load(edit tx, dispatcher.user, id)
  var trucks = access.trucks_for_staff(dispatcher.staff)
  if query.truck_id is some(truck_id) { trucks = trucks.where("id = {truck_id}") }
  truck = tx.one<Truck>("select id, capacity from {trucks} order by capacity desc limit 1")
    else fail error.not_found("There's no such truck.")
  refusal.or_error(() => pour.next_load(truck.capacity, Clock.now()))
}

data NewTicket is Json { truck_id: Int, volume: LoadSize? }

fn issue_ticket(
  dispatcher: Dispatcher,
  edit tx: Tx,
  id: Int,
  new: NewTicket,
) -> Created<TicketView> {
  truck = tx.find<Truck>(access.trucks_for_staff(dispatcher.staff), new.truck_id)
    else fail error.not_found("There's no such truck.")
  if pours.is_truck_busy(edit tx, dispatcher, truck.id) { fail Refusal.truck_busy.error() }

  now = Clock.now()
  pour = pours.change(edit tx, dispatcher.user, id, pour => pour.batch(truck, new.volume, now))
  Created(views.of_ticket(pour, pour.tickets.size))
}

fn record_outcome(user: User, edit tx: Tx, id: Int, number: Int, outcome: Outcome) -> OrderView {
  now = Clock.now()
  views.of_order(pours.change(edit tx, user, id, pour => pour.record(number, outcome, now)))
}

fn cancel_ticket(dispatcher: Dispatcher, edit tx: Tx, id: Int, number: Int) -> OrderView {
  now = Clock.now()
  views.of_order(pours.change(edit tx, dispatcher.user, id, pour => pour.cancel(number, now)))
}
