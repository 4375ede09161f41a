// How orders and tickets are shown. These have no prices, since foremen see them.
import format
import json { Json }
import /src/rules/outcome { Outcome }
import /src/rules/pour { Pour, Status }
import /src/rules/ticket { Load }
import /src/rules/units { CubicMetres, Rate, Volume }

// An order's tickets are numbered from 1. A diverted one doesn't name the other builder's order.
pub data TicketView is Json {
  order_id: Int,
  number: Int,
  load: format.Flat<Load>,
  is_diverted_here: Bool,
  outcome: Outcome?,
  diverted_away: Volume,
  has_open_correction: Bool,
  is_cancelled: Bool,
}

pub fn of_ticket(pour: Pour, number: Int) -> TicketView {
  ticket = pour.tickets[number - 1]
  TicketView {
    order_id: pour.order.id,
    number,
    load: format.Flat(ticket.load),
    is_diverted_here: ticket.source is not none,
    outcome: ticket.outcome,
    diverted_away: ticket.diverted,
    has_open_correction: ticket.proposal is not none,
    is_cancelled: ticket.is_cancelled,
  }
}

pub data OrderView is Json {
  id: Int,
  builder_id: Int,
  site_id: Int,
  mix_id: Int,
  quantity: Volume,
  is_final: Bool,
  rate: Rate,
  starts_at: Moment,
  status: Status,
  poured: CubicMetres,
  on_the_road: CubicMetres,
  remaining: Volume,
  tickets: List<TicketView>,
}

pub fn of_order(pour: Pour) -> OrderView {
  OrderView {
    id: pour.order.id,
    builder_id: pour.order.builder_id,
    site_id: pour.order.site_id,
    mix_id: pour.order.mix_id,
    quantity: pour.progress.quantity,
    is_final: pour.progress.is_final,
    rate: pour.order.rate,
    starts_at: pour.progress.starts_at,
    status: pour.status(),
    poured: pour.poured(),
    on_the_road: pour.on_the_road(),
    remaining: pour.remaining(),
    tickets: List.filled_by(pour.tickets.size, at => of_ticket(pour, at + 1)),
  }
}
