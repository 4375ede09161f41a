must only panic explicitly

import json { Json }
import sql { Row }
import ./grade { Grade }
import ./loads { pourable }
import ./tariff { Tariff }
import ./units { CubicMetres, Minutes, Price, Rate }

// What a builder and the plant agreed on. The price and the tariff are those of the day that the
// order was placed. Its quantity can change up to the last truck, so that's kept in a Pour.
pub data Order is Json, Row {
  id: Int,
  builder_id: Int,
  site_id: Int,
  mix_id: Int,
  rate: Rate,
  price: Price,
  travel_minutes: Minutes,
  grade: Grade,
  tariff: Tariff,
} where travel_minutes < grade.life_minutes

pub fn Order.travel_time(self) -> Duration { 1m * @travel_minutes }

// The most that the site can pour from one truck before the concrete is too old.
pub fn Order.largest_load(self) -> CubicMetres {
  claim result > 0

  pourable(@rate, @grade.working_life() - @travel_time())
}
