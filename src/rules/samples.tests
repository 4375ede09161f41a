// Orders for the rules' tests. Times are given in minutes, and each order starts at minute 30.
import ./grade { Grade }
import ./order { Order }
import ./outcome { Outcome, Reason, Visit }
import ./pour { LoadHistory, Pour, Progress, Truck }
import ./tariff { Tariff }
import ./units { Minutes, Rate, Volume }

pub fn at(minute: Int) -> Moment { Moment.epoch() + 1m * minute }

pub const truck: Truck = Truck { id: 1, capacity: 8 }

pub const c30: Grade = Grade {
  strength_mpa: 30,
  exposure_class: "XC2",
  slump_class: "S3",
  aggregate_mm: 20,
  life_minutes: 90,
}

// A load of that grade which has been nowhere else.
pub const c30_load: LoadHistory = LoadHistory { grade: c30, earlier: [], is_reloaded: false }

const usual_tariff = Tariff {
  minimum_load: 4,
  small_load_fee: 75,
  free_minutes: 30,
  waiting_per_minute: 1.50,
}

// The site is 20 minutes away. At 16 m³ an hour, a full truck takes half an hour to pour.
pub fn new_pour(
  quantity: Volume,
  rate: Rate = 16,
  id: Int = 1,
  grade: Grade = c30,
  free_minutes: Minutes = 30,
) -> Pour {
  order = Order {
    id,
    builder_id: id,
    site_id: id,
    mix_id: grade.strength_mpa,
    rate,
    price: 100,
    travel_minutes: 20,
    grade,
    tariff: Tariff { ..usual_tariff, free_minutes },
  }

  Pour(order, Progress { quantity, is_final: false, starts_at: at(30) }, [])
}

pub fn visited(poured: Volume, reason: Reason?, from: Int, until: Int) -> Outcome {
  Outcome { poured, reason, visit: Visit { arrived_at: at(from), finished_at: at(until) } }
}

pub fn never_came(reason: Reason) -> Outcome { Outcome { poured: 0, reason, visit: none } }
