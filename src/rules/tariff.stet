import json { Json }
import sql { Row }
import ./units { Minutes, Price, Volume }

// What the plant charges for besides concrete. A load is small if it's under `minimum_load`, and a
// truck may stay on site for `free_minutes` before its waiting is charged.
pub data Tariff is Json, Row {
  minimum_load: Volume,
  small_load_fee: Price,
  free_minutes: Minutes,
  waiting_per_minute: Price,
}
