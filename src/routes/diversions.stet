// The plant finds other orders that could use a refused load, and sends it to one.
import json { Json }
import server/db { Tx }
import server/http { Created }
import server/row
import server/verbs { Verbs }
import /src/access { Dispatcher }
import /src/pours
import /src/rules/pour { LoadHistory, Pour }
import /src/rules/refusal { Refusal }
import /src/rules/ticket { Source }
import /src/rules/units { LoadSize }
import ./mixes { Mix }
import ./sites
import ./views { TicketView }

pub fn add_routes(edit router: http.Router<Text>) {
  router.query("GET /orders/:id/tickets/:number/diversions", list_candidates)
  router.change("POST /orders/:id/tickets/:number/diversions", divert_load)
}

fn find_history(edit tx: Tx, dispatcher: Dispatcher, from: Pour, number: Int) -> LoadHistory {
  ticket = from.tickets[refusal.or_error(() => from.position_of(number))]
  source = Source { order_id: from.order.id, number }
  LoadHistory {
    grade: row.required(tx.find<Mix>(access.mixes(), ticket.load.mix_id)).grade,
    earlier: pours.earlier_tickets(edit tx, dispatcher, ticket),
    is_reloaded: pours.is_reloaded(edit tx, dispatcher, ticket.load.truck_id, source),
  }
}

data Candidate is Json {
  order_id: Int,
  site_id: Int,
  volume: LoadSize,
  expected_at: Moment,
  due_at: Moment,
}

data Candidates is Json { leftover: LoadSize, expires_at: Moment, orders: List<Candidate> }

// The order that would use the most comes first, and of those, the one that would pour it soonest.
fn list_candidates(dispatcher: Dispatcher, edit tx: Tx, id: Int, number: Int) -> Candidates {
  from = pours.load(edit tx, dispatcher.user, id)
  history = find_history(edit tx, dispatcher, from, number)
  leftover = refusal.or_error(() => from.leftover(number, history, Clock.now()))

  // The query only saves loading orders that couldn't take it. `could_take` decides.
  mix_ids = tx.all<Mix>("select * from {access.mixes()}")
    .filter(mix => leftover.grade.can_replace(mix.grade))
    .map(mix => mix.id)
  order_ids = tx.all<Int>("""
    select id from {pours.open_orders(dispatcher.user)}
    where mix_id = any({mix_ids}) and starts_at < {leftover.load.expires_at}
    """)

  var orders = List<Candidate>()
  for order_id in order_ids {
    to = pours.load(edit tx, dispatcher.user, order_id)
    travel = sites.travel_between(edit tx, dispatcher.staff, from.order, to.order)
    load = to.could_take(leftover, travel) catch Refusal(_) { continue }
    orders.push(Candidate {
      order_id,
      site_id: to.order.site_id,
      volume: load.volume,
      expected_at: load.expected_at,
      due_at: load.due_at,
    })
  }

  orders.sort_by(order => (-order.volume.units, order.due_at, order.order_id))
  Candidates { leftover: leftover.volume, expires_at: leftover.load.expires_at, orders }
}

data Destination is Json { order_id: Int }

// Replies with the receiving order's new ticket.
fn divert_load(
  dispatcher: Dispatcher,
  edit tx: Tx,
  id: Int,
  number: Int,
  destination: Destination,
) -> Created<TicketView> {
  // The drive that the rules are given is the one between these two orders.
  claim before pour.divert(giver, _, taker, _, drive, _) {
    sites.travel_between(_, _, giver.order, taker.order) returned drive
  }

  // The history that they're given is this ticket's.
  claim before pour.divert(giver, given_number, _, history, _, _) {
    find_history(_, _, giver, given_number) returned history
  }

  from_before = pours.load(edit tx, dispatcher.user, id)
  to_before = pours.load(edit tx, dispatcher.user, destination.order_id)
  now = Clock.now()
  history = find_history(edit tx, dispatcher, from_before, number)
  travel = sites.travel_between(edit tx, dispatcher.staff, from_before.order, to_before.order)

  var from = copy from_before, to = copy to_before
  refusal.or_error(() => pour.divert(edit from, number, edit to, history, travel, now))
  pours.save(edit tx, dispatcher.user, from_before, from)
  pours.save(edit tx, dispatcher.user, to_before, to)
  Created(views.of_ticket(to, to.tickets.size))
}
