// Loads and saves pours. Transactions are serializable, so a pour is saved only if the rows that it
// was loaded from are still as they were.
part pour_rows

import error
import sql { Row }
import server/db { Tx }
import ./access { Corrections, Dispatcher, Orders, User }
import ./rules/order { Order }
import ./rules/outcome { Outcome, Party, Reason, Visit }
import ./rules/pour { Correction, CorrectionStatus, EarlierTicket, Note, Pour, Progress }
import ./rules/refusal { Refusal }
import ./rules/ticket { Load, Proposal, Source, Ticket }
import ./rules/units { Volume }

fn open_corrections(user: User) -> sql.Rows<Corrections> {
  user.corrections().where("status = 'open'").read_only()
}

// Someone else's order gets 404, as if it didn't exist.
pub fn load(edit tx: Tx, user: User, id: Int) -> Pour {
  row = error.found(tx.one<OrderRow>("""
    select pour_order.*, travel_minutes,
      strength_mpa, exposure_class, slump_class, aggregate_mm, life_minutes,
      minimum_load, small_load_fee, free_minutes, waiting_per_minute,
      exists (select from {open_corrections(user)} where order_id = {id}) as is_disputed
    from {user.orders()}
      join {user.sites()} on site.id = pour_order.site_id
      join {access.mixes()} on mix.id = pour_order.mix_id
      join {access.tariffs()} on tariff.id = pour_order.tariff_id
    where pour_order.id = {id}
    """))
  var tickets = tx.all<TicketRow>(
    "select * from {user.tickets()} where order_id = {id} order by number"
  ).map(each => each.ticket())
  if row.is_disputed {
    proposals = tx.all<ProposalRow>("""
      select ticket_number, side, poured, reason, arrived_at, finished_at
      from {open_corrections(user)} where order_id = {id}
      """)
    for each in proposals { tickets[each.ticket_number - 1].proposal = each.proposal() }
  }

  Pour(row.order, row.progress, tickets)
}

// Loads an order, applies `update` to it, and saves the difference. A refusal becomes a 409.
pub fn change(edit tx: Tx, user: User, id: Int, update: fn(edit Pour) fails Refusal) -> Pour {
  before = load(edit tx, user, id)
  var after = copy before
  refusal.or_error(() => update(edit after))
  save(edit tx, user, before, after)
  after
}

pub fn save(edit tx: Tx, user: User, before: Pour, after: Pour) {
  id = before.order.id
  tx.save(
    user.orders(),
    ProgressRow { id, progress: before.progress },
    ProgressRow { id, progress: after.progress },
  )

  tickets = user.tickets().under_parent(id)
  for at, ticket in after.tickets {
    row = TicketRow(id, at + 1, ticket)
    match before.tickets.get(at) {
      some(was) => tx.save(tickets, TicketRow(id, at + 1, was), row)
      none => tx.insert(tickets, row)
    }
  }
}

// A ticket's corrections, oldest first.
pub fn load_corrections(edit tx: Tx, user: User, id: Int, number: Int) -> List<Correction> {
  rows = tx.all<CorrectionRow>("""
    select * from {user.corrections()}
    where order_id = {id} and ticket_number = {number} order by number
    """)
  rows.map(each => each.correction())
}

// Like `change`, but `update` is also given a ticket's corrections, and returns one to save.
pub fn change_correction(
  edit tx: Tx,
  user: User,
  id: Int,
  number: Int,
  update: fn(edit Pour, [Correction]) -> Correction fails Refusal,
) -> Correction {
  before = load(edit tx, user, id)
  corrections = load_corrections(edit tx, user, id, number)
  var after = copy before
  correction = refusal.or_error(() => update(edit after, corrections))
  save(edit tx, user, before, after)
  save_correction(edit tx, user, id, number, corrections, correction)
  correction
}

fn save_correction(
  edit tx: Tx,
  user: User,
  id: Int,
  number: Int,
  corrections: [Correction],
  correction: Correction,
) {
  rows = user.corrections().under_parent(id)
  row = CorrectionRow(number, correction)
  match corrections.get(correction.number - 1) {
    some(was) => tx.save(rows, CorrectionRow(number, was), row)
    none => tx.insert(rows, row)
  }
}

// Whether the truck has a load on the road, for any order.
pub fn is_truck_busy(edit tx: Tx, dispatcher: Dispatcher, truck_id: Int) -> Bool {
  tickets = dispatcher.user.tickets()
  tx.one<Int>("""
    select number from {tickets} where truck_id = {truck_id} and poured is null and not is_cancelled
    """)
    is not none
}

// Whether the truck has had a later ticket, so that this one's load is no longer in it. A cancelled
// one counts, since the drum may have been emptied for it.
pub fn is_reloaded(edit tx: Tx, dispatcher: Dispatcher, truck_id: Int, ticket: Source) -> Bool {
  latest = tx.one<Source>("""
    select order_id, number from {dispatcher.user.tickets()}
    where truck_id = {truck_id} order by trip desc limit 1
    """)
  latest != ticket
}

// The tickets that the same concrete had before this one, on any builder's orders.
pub fn earlier_tickets(edit tx: Tx, dispatcher: Dispatcher, ticket: Ticket) -> List<EarlierTicket> {
  source = ticket.source else return []
  user = dispatcher.user
  tx.all<EarlierTicket>("""
    with recursive earlier as (
      select order_id, number, source_order_id, source_number, reason from {user.tickets()}
      where order_id = {source.order_id} and number = {source.number}
      union all
      select ticket.order_id, ticket.number, ticket.source_order_id, ticket.source_number,
        ticket.reason
      from earlier join {user.tickets()}
        on ticket.order_id = earlier.source_order_id and ticket.number = earlier.source_number)
    select reason, exists (
      select from {open_corrections(user)}
      where correction.order_id = earlier.order_id and correction.ticket_number = earlier.number
    ) as has_open_correction
    from earlier
    """)
}

// The orders that have concrete left to batch.
pub fn open_orders(user: User) -> sql.Writable<Orders, sql.Everyone> {
  user.orders().where("""
    not is_invoiced and quantity > (select coalesce(sum(coalesce(ticket.poured, ticket.volume)), 0)
      from {user.tickets()} where ticket.order_id = pour_order.id and not ticket.is_cancelled)
    """)
}

// Whether an order has a ticket with an open correction.
pub fn is_disputed(user: User) -> sql.Where<Orders> {
  "exists (select from {open_corrections(user)} where correction.order_id = pour_order.id)"
}
