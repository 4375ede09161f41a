must only panic explicitly

import json { Json }
import sql { Row }
import ./grade { Grade }
import ./loads { pourable, pouring_time }
import ./tariff { Tariff }
import ./units { CubicMetres, LoadSize, Minutes, Price, Rate }

// What a builder and the plant agreed on. The price and the tariff are those of the day that the
// order was placed. Its quantity can change up to the last truck, so that's kept in a Pour.
pub data Order is Json, Row {
  id: Int,
  builder_id: Int,
  site_id: Int,
  mix_id: Int,
  rate: Rate,
  price: Price,
  travel_minutes: Minutes,
  grade: Grade,
  tariff: Tariff,
} where travel_minutes < grade.life_minutes

pub fn Order.travel_time(self) -> Duration { 1m * @travel_minutes }

// The drive from this order's site to another's. If the plant hasn't set a time for it, this takes
// the one route whose time is known, which is by way of the plant.
pub fn Order.travel_to(self, other: Order, set_minutes: Minutes?) -> Duration {
  claim if @site_id == other.site_id {
    result == 0s
  } else if set_minutes is some(minutes) {
    result == 1m * minutes
  } else {
    result == 1m * (@travel_minutes + other.travel_minutes)
  }

  if @site_id == other.site_id { return 0s }
  minutes = set_minutes else return @travel_time() + other.travel_time()
  1m * minutes
}

// The most that the site can pour from one truck before the concrete is too old.
pub fn Order.largest_load(self) -> CubicMetres {
  claim result > 0
  claim every volume: LoadSize {
    (volume <= result)
      == (pouring_time(volume, @rate) <= 1m * (@grade.life_minutes - @travel_minutes))
  }

  pourable(@rate, @grade.working_life() - @travel_time())
}
