// The arithmetic of a load: how large to make it, and how long it takes to pour.
must only panic explicitly

import ./units { CubicMetres, LoadSize, Rate, Volume }

// Rounded up to a whole second.
pub fn pouring_time(volume: LoadSize, rate: Rate) -> Duration {
  claim result.seconds() * rate.units >= volume.units * 3600
  claim (result.seconds() - 1) * rate.units < volume.units * 3600

  Duration.from_seconds((volume.units * 3600).ceil_div(rate.units))
}

// The most that a site can pour in this time. It's nothing if the time has already run out.
pub fn pourable(rate: Rate, time: Duration) -> CubicMetres {
  claim result >= 0
  claim every volume: LoadSize { (volume <= result) == (pouring_time(volume, rate) <= time) }

  if time <= 0s { return 0 }
  CubicMetres.units(rate.units * time.seconds() / 3600)
}

// Fills the truck, unless holding some back keeps a later load from being small. So with trucks of
// 8 and a minimum of 4, an order of 17 goes as 8, 5 and 4, and not as 8, 8 and 1.
pub fn next_size(remaining: Volume, largest: LoadSize, minimum: Volume) -> LoadSize {
  require remaining > 0
  claim result <= remaining and result <= largest
  claim result >= min(remaining, min(largest, minimum))

  // Holding some back never takes an extra truck.
  claim trucks_for(remaining - result, largest) == trucks_for(remaining, largest) - 1

  // If those trucks can each carry the minimum, then they still can after this one.
  claim if remaining.units >= trucks_for(remaining, largest) * minimum.units {
    (remaining - result).units >= (trucks_for(remaining, largest) - 1) * minimum.units
  }

  // It holds back no more than brings each later load up to the minimum.
  claim result == min(remaining, largest)
    or (remaining - result).units == trucks_for(remaining - result, largest) * minimum.units

  if remaining <= largest { return remaining }
  later_trucks = (remaining.units - 1) / largest.units
  spare = remaining - minimum * later_trucks
  if spare >= minimum { min(spare, largest) } else { largest }
}

spec fn trucks_for(volume: CubicMetres, largest: LoadSize) -> Int {
  volume.units.ceil_div(largest.units)
}
