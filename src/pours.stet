// Loads a Pour from the database.
import error
import sql { Row }
import server/db { Tx }
import ./access { User }
import ./rules/order { Order }
import ./rules/pour { Pour, Progress }

data OrderRow is Row { order: Order, progress: Progress }

// Someone else's order gets 404, as if it didn't exist.
pub fn load(edit tx: Tx, user: User, id: Int) -> Pour {
  row = error.found(tx.one<OrderRow>("""
    select pour_order.*, travel_minutes,
      strength_mpa, exposure_class, slump_class, aggregate_mm, life_minutes,
      minimum_load, small_load_fee, free_minutes, waiting_per_minute
    from {user.orders()}
      join {user.sites()} on site.id = pour_order.site_id
      join {access.mixes()} on mix.id = pour_order.mix_id
      join {access.tariffs()} on tariff.id = pour_order.tariff_id
    where pour_order.id = {id}
    """))
  Pour(row.order, row.progress, [])
}
