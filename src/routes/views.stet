// How orders and tickets are shown. These have no prices, since foremen see them.
import format
import json { Json }
import /src/rules/pour { Pour }
import /src/rules/ticket { Ticket }
import /src/rules/units { CubicMetres, Rate, Volume }

// An order's tickets are numbered from 1.
pub data TicketView is Json { order_id: Int, number: Int, ticket: format.Flat<Ticket> }

pub fn of_ticket(pour: Pour, number: Int) -> TicketView {
  TicketView { order_id: pour.order.id, number, ticket: format.Flat(pour.tickets[number - 1]) }
}

pub data OrderView is Json {
  id: Int,
  builder_id: Int,
  site_id: Int,
  mix_id: Int,
  quantity: Volume,
  is_final: Bool,
  rate: Rate,
  starts_at: Moment,
  on_the_road: CubicMetres,
  remaining: Volume,
  tickets: List<TicketView>,
}

pub fn of_order(pour: Pour) -> OrderView {
  OrderView {
    id: pour.order.id,
    builder_id: pour.order.builder_id,
    site_id: pour.order.site_id,
    mix_id: pour.order.mix_id,
    quantity: pour.progress.quantity,
    is_final: pour.progress.is_final,
    rate: pour.order.rate,
    starts_at: pour.progress.starts_at,
    on_the_road: pour.on_the_road(),
    remaining: pour.remaining(),
    tickets: List.filled_by(pour.tickets.size, at => of_ticket(pour, at + 1)),
  }
}
