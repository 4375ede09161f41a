// Loads and saves pours. Transactions are serializable, so a pour is saved only if the rows that it
// was loaded from are still as they were.
import error
import sql { Row }
import server/db { Tx }
import ./access { Dispatcher, User }
import ./rules/order { Order }
import ./rules/pour { Pour, Progress }
import ./rules/refusal { Refusal }
import ./rules/ticket { Ticket }

data OrderRow is Row { order: Order, progress: Progress }
data ProgressRow is Row { id: Int, progress: Progress }
data TicketRow { order_id: Int, number: Int, ticket: Ticket }
TicketRow is Row { keyed_by = ["order_id", "number"] }

// Someone else's order gets 404, as if it didn't exist.
pub fn load(edit tx: Tx, user: User, id: Int) -> Pour {
  row = error.found(tx.one<OrderRow>("""
    select pour_order.*, travel_minutes,
      strength_mpa, exposure_class, slump_class, aggregate_mm, life_minutes,
      minimum_load, small_load_fee, free_minutes, waiting_per_minute
    from {user.orders()}
      join {user.sites()} on site.id = pour_order.site_id
      join {access.mixes()} on mix.id = pour_order.mix_id
      join {access.tariffs()} on tariff.id = pour_order.tariff_id
    where pour_order.id = {id}
    """))
  tickets = tx.all<Ticket>("select * from {user.tickets()} where order_id = {id} order by number")
  Pour(row.order, row.progress, tickets)
}

// Loads an order, applies `update` to it, and saves the difference. A refusal becomes a 409.
pub fn change(edit tx: Tx, user: User, id: Int, update: fn(edit Pour) fails Refusal) -> Pour {
  before = load(edit tx, user, id)
  var after = copy before
  update(edit after) catch reason { fail reason.error() }

  tx.save(
    user.orders(),
    ProgressRow { id, progress: before.progress },
    ProgressRow { id, progress: after.progress },
  )
  for at, ticket in after.tickets {
    row = TicketRow { order_id: id, number: at + 1, ticket }
    if at >= before.tickets.size { tx.insert(user.tickets().under_parent(id), row) }
  }

  after
}

pub fn is_on_the_road(edit tx: Tx, dispatcher: Dispatcher, truck_id: Int) -> Bool {
  tx.one<Int>("select number from {dispatcher.user.tickets()} where truck_id = {truck_id}")
    is not none
}
