// What the ledger says that an order costs. Like the ledger, this calls nothing in rules/.
import ./ledger { Ledger }

pub data Charges { concrete: Int = 0, small_load: Int = 0, waiting: Int = 0 }

pub fn charges_of(order: Ledger) -> List<Charges> {
  var charges = List.filled(order.trips.size, Charges {})
  waited = order.minutes_waited()
  for index, trip in order.trips {
    record = trip.record else continue
    charges[index] = if record.blames_plant() {
      Charges { concrete: order.cost(record.poured) }
    } else {
      Charges {
        concrete: order.cost(trip.volume - trip.diverted),
        small_load: if trip.has_fee { order.terms.fee } else { 0 },
        waiting: waited[index] * order.terms.waiting,
      }
    }
  }

  charges
}

fn Ledger.cost(self, volume: Int) -> Int {
  exact = volume * @terms.price
  exact / 100 + if exact % 100 >= 50 { 1 } else { 0 }
}

// A truck that reached the site. It waits from when it's there and due.
data QueuedTruck {
  index: Int,
  arrived_at: Moment,
  waits_from: Moment,
  finished_at: Moment,
  poured: Int,
  is_broken: Bool,
  blames_plant: Bool,
  spare: Duration,  // what's left of its pouring time, if it was refused part way
}

fn QueuedTruck.takes_pump(self) -> Bool { @poured > 0 or @is_broken }

// When the site should be done with a truck whose turn comes at this time.
fn Ledger.done_at(self, truck: QueuedTruck, turn: Moment) -> Moment {
  if truck.is_broken { return truck.finished_at }
  min(turn + @pouring(truck.poured), truck.finished_at)
}

fn Ledger.begun_at(self, truck: QueuedTruck) -> Moment {
  max(truck.arrived_at, truck.finished_at - @pouring(truck.poured))
}

// Plays the trucks' visits at a site that keeps to its rate, and gives each one's charged minutes.
fn Ledger.minutes_waited(self) -> List<Int> {
  var queue = List<QueuedTruck>()
  for index, trip in @trips {
    record = trip.record else continue
    visit = record.visit else continue
    if record.is_refused_at_gate() { continue }
    queue.push(QueuedTruck {
      index,
      arrived_at: visit.arrived_at,
      waits_from: max(visit.arrived_at, trip.due_at),
      finished_at: visit.finished_at,
      poured: record.poured,
      is_broken: record.why is some(:breakdown),
      blames_plant: record.blames_plant(),
      spare: if record.why is some(:late | :off_spec) { @pouring(record.poured) } else { 0s },
    })
  }

  var minutes = List.filled(@trips.size, 0), site_free_at = Moment.epoch()
  while queue.min_by(truck => truck.waits_from) is some(longest) {
    var turn = max(site_free_at, longest.waits_from)
    pumped = queue.filter(truck => truck.takes_pump()).sorted_by(truck => truck.finished_at)

    // The first of those that's there may go ahead, if any before it only broke down in its queue.
    var next = longest
    if pumped.find_where(truck => truck.arrived_at <= turn) is some(place) {
      first = pumped[place]
      done_at = if first.blames_plant { first.finished_at } else { @done_at(first, turn) }
      was_next = pumped[..place].all(other => other.poured == 0 and other.finished_at <= done_at)
      is_behind = not longest.takes_pump() and turn < longest.finished_at
      if was_next and (first.finished_at < longest.finished_at or is_behind) { next = first }
    }

    // The site may leave that one until it's due, or an accepted one is.
    accepted = pumped.filter(truck => not truck.blames_plant)
    accepted_dues = accepted.map(truck => truck.waits_from)
    due_at = (accepted_dues + [next.waits_from, next.finished_at]).min() else turn
    is_early = turn < due_at
    if is_early and longest.blames_plant {
      site_free_at = due_at
      continue
    }

    // Until the next accepted load was begun, the site may have been pouring a load that it then
    // refused.
    until =
      min(accepted.first().map(truck => @begun_at(truck)) else next.finished_at, next.finished_at)
    standing =
      pumped.first_where(truck => truck.spare > 0s and truck.arrived_at <= turn < truck.finished_at)
    if not next.blames_plant and turn < until and standing is some(refused) {
      site_free_at = min(turn + refused.spare, min(until, refused.finished_at))
      for edit truck in queue {
        if truck.index == refused.index { truck.spare -= site_free_at - turn }
      }

      continue
    }

    // A truck that's sent away meanwhile is let off the time that those ahead of it should take.
    if is_early and not longest.takes_pump() and not next.blames_plant and turn < @begun_at(next) {
      next = longest
      for truck in pumped {
        if truck.arrived_at > turn and truck.poured > 0 { break }
        if truck.arrived_at <= turn { turn = max(turn, @done_at(truck, turn)) }
      }
    }

    charged_from = max(turn, next.waits_from) + 1m * @terms.free_minutes
    while charged_from + 1m * (minutes[next.index] + 1) <= next.finished_at {
      minutes[next.index] += 1
    }

    if next.takes_pump() { site_free_at = max(site_free_at, @done_at(next, turn)) }
    queue.retain(truck => truck.index != next.index)
  }

  minutes
}
