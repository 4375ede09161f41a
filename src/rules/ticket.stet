must only panic explicitly

import json { Json }
import sql { Row }
import ./units { LoadSize }

// One load, for one order.
pub data Ticket is Json, Row {
  truck_id: Int,
  mix_id: Int,
  volume: LoadSize,
  batched_at: Moment,
  expires_at: Moment,   // the end of its working life
  expected_at: Moment,  // when the truck should reach the site
  due_at: Moment,       // when the site should be ready for it, which is no earlier
}
