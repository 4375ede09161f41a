// Builders place orders, follow them, and change their minds.
import error
import json { Json }
import sql { Row }
import server/db { Page, Tx }
import server/http { Created }
import server/row
import server/verbs { Verbs }
import /src/access { Buyer, User }
import /src/pours
import /src/rules/units { Rate, Volume }
import ./common { Added, Paging }
import ./mixes { Mix }
import ./sites { Site }
import ./tariffs
import ./views { OrderView }

pub fn add_routes(edit router: http.Router<Text>) {
  router.change("POST /orders", place_order)
  router.query("GET /orders", list_orders)
  router.query("GET /orders/:id", show_order)
  router.change("PUT /orders/:id/quantity", call_quantity)
  router.change("PUT /orders/:id/start", reschedule)
}

type OrderedVolume = Volume where it > 0, "must be more than 0"

// With an offset, a time at either end of the calendar would have a year that RFC 3339 can't show.
type StartTime = Moment
  where 0 <= it.seconds() < 32_503_680_000, "must be in the years 1970 to 2999"

data NewOrder is Json {
  site_id: Int,
  mix_id: Int,
  quantity: OrderedVolume,
  is_final: Bool = false,
  rate: Rate,
  starts_at: StartTime,
}

// How many orders one builder may have that haven't been invoiced.
const order_quota = 1000

fn place_order(buyer: Buyer, edit tx: Tx, new: NewOrder) -> Created<Added> {
  site = error.found(tx.find<Site>(buyer.user.sites(), new.site_id))
  mix = error.found(tx.find<Mix>(access.mixes(), new.mix_id))
  if site.travel_minutes >= mix.grade.life_minutes {
    fail error.conflict("That mix wouldn't last the drive to the site.", code: "too_far")
  }

  unsettled = row.required(tx.one<Int>("""
    select count(*) from {buyer.user.orders()} where builder_id = {site.builder_id} and not is_invoiced
    """))
  if unsettled >= order_quota {
    fail error.conflict("{order_quota} orders are waiting to be invoiced.", code: "too_many_orders")
  }

  tariff_id = tariffs.current(edit tx).id
  Created(row.required(tx.execute_one<Added>("""
    insert into {buyer.user.orders()}
      (builder_id, site_id, mix_id, tariff_id, price, rate, quantity, is_final, starts_at)
    values ({site.builder_id}, {site.id}, {mix.id}, {tariff_id}, {mix.price}, {new.rate},
      {new.quantity}, {new.is_final}, {new.starts_at})
    returning *
    """)))
}

data OrderSummary is Json, Row {
  id: Int,
  builder_id: Int,
  site_id: Int,
  mix_id: Int,
  quantity: Volume,
  is_final: Bool,
  rate: Rate,
  starts_at: Moment,
}

data Filter is http.Query { only_open: Bool = false, only_disputed: Bool = false }

fn list_orders(user: User, edit tx: Tx, filter: Filter, paging: Paging) -> Page<OrderSummary> {
  var orders = if filter.only_open { pours.open_orders(user) } else { user.orders() }
  if filter.only_disputed { orders = orders.where(pours.is_disputed(user)) }
  tx.page<OrderSummary>(orders, "id", paging.page())
}

fn show_order(user: User, edit tx: Tx, id: Int) -> OrderView {
  views.of_order(pours.load(edit tx, user, id))
}

data NewQuantity is Json { quantity: Volume, is_final: Bool }

fn call_quantity(user: User, edit tx: Tx, id: Int, new: NewQuantity) -> OrderView {
  views.of_order(
    pours.change(edit tx, user, id, pour => pour.call_quantity(new.quantity, new.is_final))
  )
}

data NewStart is Json { starts_at: StartTime }

fn reschedule(user: User, edit tx: Tx, id: Int, new: NewStart) -> OrderView {
  views.of_order(pours.change(edit tx, user, id, pour => pour.reschedule(new.starts_at)))
}
