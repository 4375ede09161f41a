// Loads and saves pours. Transactions are serializable, so a pour is saved only if the rows that it
// was loaded from are still as they were.
import error
import sql { Row }
import server/db { Tx }
import ./access { Dispatcher, Orders, User }
import ./rules/order { Order }
import ./rules/outcome { Outcome, Reason, Visit }
import ./rules/pour { Leftover, Pour, Progress }
import ./rules/refusal { Refusal }
import ./rules/ticket { Load, Source, Ticket }
import ./rules/units { Volume }

data OrderRow is Row { order: Order, progress: Progress }
data ProgressRow is Row { id: Int, progress: Progress }

data TicketRow {
  order_id: Int,
  number: Int,
  load: Load,
  source_order_id: Int?,
  source_number: Int?,
  poured: Volume?,
  reason: Reason?,
  arrived_at: Moment?,
  finished_at: Moment?,
  diverted: Volume,
}

TicketRow is Row { keyed_by = ["order_id", "number"] }

fn TicketRow.new(order_id: Int, number: Int, ticket: Ticket) -> TicketRow {
  TicketRow {
    order_id,
    number,
    load: ticket.load,
    source_order_id: ticket.source?.order_id,
    source_number: ticket.source?.number,
    poured: ticket.outcome?.poured,
    reason: ticket.outcome?.reason,
    arrived_at: ticket.outcome?.visit?.arrived_at,
    finished_at: ticket.outcome?.visit?.finished_at,
    diverted: ticket.diverted,
  }
}

fn TicketRow.source(self) -> Source? {
  Source { order_id: try @source_order_id, number: try @source_number }
}

fn TicketRow.visit(self) -> Visit? {
  Visit { arrived_at: try @arrived_at, finished_at: try @finished_at }
}

fn TicketRow.outcome(self) -> Outcome? {
  Outcome { poured: try @poured, reason: @reason, visit: @visit() }
}

fn TicketRow.ticket(self) -> Ticket {
  Ticket { load: @load, source: @source(), outcome: @outcome(), diverted: @diverted }
}

// Someone else's order gets 404, as if it didn't exist.
pub fn load(edit tx: Tx, user: User, id: Int) -> Pour {
  row = error.found(tx.one<OrderRow>("""
    select pour_order.*, travel_minutes,
      strength_mpa, exposure_class, slump_class, aggregate_mm, life_minutes,
      minimum_load, small_load_fee, free_minutes, waiting_per_minute
    from {user.orders()}
      join {user.sites()} on site.id = pour_order.site_id
      join {access.mixes()} on mix.id = pour_order.mix_id
      join {access.tariffs()} on tariff.id = pour_order.tariff_id
    where pour_order.id = {id}
    """))
  tickets =
    tx.all<TicketRow>("select * from {user.tickets()} where order_id = {id} order by number")
  Pour(row.order, row.progress, tickets.map(each => each.ticket()))
}

// Loads an order, applies `update` to it, and saves the difference. A refusal becomes a 409.
pub fn change(edit tx: Tx, user: User, id: Int, update: fn(edit Pour) fails Refusal) -> Pour {
  before = load(edit tx, user, id)
  var after = copy before
  update(edit after) catch reason { fail reason.error() }
  save(edit tx, user, before, after)
  after
}

pub fn save(edit tx: Tx, user: User, before: Pour, after: Pour) {
  id = before.order.id
  tx.save(
    user.orders(),
    ProgressRow { id, progress: before.progress },
    ProgressRow { id, progress: after.progress },
  )

  tickets = user.tickets().under_parent(id)
  for at, ticket in after.tickets {
    row = TicketRow(id, at + 1, ticket)
    match before.tickets.get(at) {
      some(was) => tx.save(tickets, TicketRow(id, at + 1, was), row)
      none => tx.insert(tickets, row)
    }
  }
}

pub fn is_on_the_road(edit tx: Tx, dispatcher: Dispatcher, truck_id: Int) -> Bool {
  tickets = dispatcher.user.tickets()
  tx.one<Int>("select number from {tickets} where truck_id = {truck_id} and poured is null")
    is not none
}

// Whether the truck has had a later ticket, so that the leftover is no longer in it.
pub fn is_reloaded(edit tx: Tx, dispatcher: Dispatcher, leftover: Leftover) -> Bool {
  latest = tx.one<Source>("""
    select order_id, number from {dispatcher.user.tickets()}
    where truck_id = {leftover.load.truck_id} order by trip desc limit 1
    """)
  latest != leftover.source
}

// The orders that have concrete left to batch.
pub fn open_orders(user: User) -> sql.Writable<Orders, sql.Everyone> {
  user.orders().where("""
    not is_invoiced and quantity > (select coalesce(sum(coalesce(ticket.poured, ticket.volume)), 0)
      from {user.tickets()} where ticket.order_id = pour_order.id)
    """)
}
