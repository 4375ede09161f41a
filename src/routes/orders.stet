// Builders place orders, and follow them.
import error
import json { Json }
import sql { Row }
import server/db { Page, Tx }
import server/http { Created }
import server/row
import server/verbs { Verbs }
import /src/access { Buyer, User }
import /src/pours
import /src/rules/units { Rate, Volume }
import ./common { Added, Paging }
import ./mixes { Mix }
import ./sites { Site }
import ./tariffs
import ./views { OrderView }

pub fn add_routes(edit router: http.Router<Text>) {
  router.change("POST /orders", place_order)
  router.query("GET /orders", list_orders)
  router.query("GET /orders/:id", show_order)
}

type OrderedVolume = Volume where it > 0, "must be more than 0"

data NewOrder is Json {
  site_id: Int,
  mix_id: Int,
  quantity: OrderedVolume,
  is_final: Bool = false,
  rate: Rate,
  starts_at: Moment,
}

fn place_order(buyer: Buyer, edit tx: Tx, new: NewOrder) -> Created<Added> {
  site = error.found(tx.find<Site>(buyer.user.sites(), new.site_id))
  mix = error.found(tx.find<Mix>(access.mixes(), new.mix_id))
  if site.travel_minutes >= mix.grade.life_minutes {
    fail error.conflict("That mix wouldn't last the drive to the site.", code: "too_far")
  }

  tariff_id = tariffs.current(edit tx).id
  Created(row.required(tx.execute_one<Added>("""
    insert into {buyer.user.orders()}
      (builder_id, site_id, mix_id, tariff_id, price, rate, quantity, is_final, starts_at)
    values ({site.builder_id}, {site.id}, {mix.id}, {tariff_id}, {mix.price}, {new.rate},
      {new.quantity}, {new.is_final}, {new.starts_at})
    returning *
    """)))
}

data OrderSummary is Json, Row {
  id: Int,
  builder_id: Int,
  site_id: Int,
  mix_id: Int,
  quantity: Volume,
  is_final: Bool,
  rate: Rate,
  starts_at: Moment,
}

fn list_orders(user: User, edit tx: Tx, paging: Paging) -> Page<OrderSummary> {
  tx.page<OrderSummary>(user.orders(), "id", paging.page())
}

fn show_order(user: User, edit tx: Tx, id: Int) -> OrderView {
  views.of_order(pours.load(edit tx, user, id))
}
