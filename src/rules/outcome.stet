// What became of a load, as the foreman records it.
must only panic explicitly

import json { Json }
import sql { Row }
import ./units { Volume }

pub type Party = builder | plant
pub Party is Json
pub Party is Row

// Why some of a load wasn't poured. The first is for sending it back, and the others refuse it.
// Concrete is sound if it's still in the truck, and is what its ticket says.
pub table Reason | fault: Party | is_replaced: Bool | is_sound: Bool {
  not_needed     | :builder     | false             | true
  site_not_ready | :builder     | true              | true
  late           | :plant       | true              | true
  wrong_mix      | :plant       | true              | false
  off_spec       | :plant       | true              | false
  short_load     | :plant       | true              | false
  breakdown      | :plant       | true              | false
}

pub Reason is Json
pub Reason is Row

// The truck's time on site.
pub data Visit is Json { arrived_at: Moment, finished_at: Moment }

// There's a reason unless all of the load was poured, and a visit unless the truck never came.
pub data Outcome is Json { poured: Volume, reason: Reason?, visit: Visit? }

pub fn Outcome.is_plants_fault(self) -> Bool {
  claim result == (@reason is some(:late | :wrong_mix | :off_spec | :short_load | :breakdown))

  @reason?.fault is some(:plant)
}

// Such a load never had the site's time. A broken truck may have, since it can't be sent away.
pub fn Outcome.is_refused_at_gate(self) -> Bool {
  @poured == 0 and @is_plants_fault() and @reason is not some(:breakdown)
}
