// What an order costs.
import json { Json }
import ./order { Order }
import ./pour { Pour }
import ./queue
import ./stay { Stay, is_in_queue, stay_of }
import ./ticket { Ticket }
import ./units { Money, Price, Volume }

// `unused` is what the builder sent back or turned away, and nobody else took.
pub data Line {
  ticket: Int,
  poured: Volume = 0,
  unused: Volume = 0,
  waiting_minutes: Int = 0,
  concrete: Money = 0,
  small_load: Money = 0,
  waiting: Money = 0,
}

pub data Bill { price: Price, lines: List<Line>, total: Money }
pub Bill is Json { is_saved = true }

// Has a line for each ticket. One that's on the road costs nothing yet, and a cancelled one never
// will.
pub fn bill(pour: Pour) -> Bill {
  claim result.lines.size == pour.tickets.size
  claim every at, line in result.lines { is_fair(line, pour.tickets[at], pour.order) }
  claim every at, line in result.lines {
    line.ticket == at + 1 and is_in_full(line, pour.tickets[at], pour.order, turns_of(pour)[at])
  }

  // The time that a truck spent behind a broken one is never charged.
  claim every at, line in result.lines {
    every other in pour.tickets {
      if since_breakdown(pour.tickets[at], other) is some(time) {
        line.waiting_minutes <= max(time / 1m - pour.order.tariff.free_minutes, 0)
      }
    }
  }

  // A cancelled ticket's line is all zeros.
  claim every at, ticket in pour.tickets {
    if ticket.is_cancelled { result.lines[at] == Line { ticket: at + 1 } }
  }

  claim result.price == pour.order.price
  claim result.total == result.lines.sum(line => line.concrete + line.small_load + line.waiting)

  turns = turns_of(pour)
  var lines = List<Line>()
  for at, ticket in pour.tickets { lines.push(line_for(pour.order, at + 1, ticket, turns[at])) }

  total = lines.sum(line => line.concrete + line.small_load + line.waiting)
  Bill { price: pour.order.price, lines, total }
}

// What a builder can count on, whatever happened to the load.
spec fn is_fair(line: Line, ticket: Ticket, order: Order) -> Bool {
  outcome =
    ticket.outcome else return line.concrete == 0 and line.small_load == 0 and line.waiting == 0
  volume = line.poured + line.unused

  // They pay for all that they poured, to the nearest cent, and for nothing that was sold on.
  line.poured == outcome.poured
    and volume + ticket.diverted <= ticket.load.volume
    and -50 < line.concrete.units * 100 - volume.units * order.price.units <= 50
    // They pay nothing more for a load that the plant got wrong.
    and (not outcome.is_plants_fault()
      or (line.unused == 0 and line.small_load == 0 and line.waiting == 0))
    and (line.small_load == 0
      or (ticket.load.has_small_load_fee and line.small_load == order.tariff.small_load_fee))
    // They pay for waiting only while the truck was on site and due, past its free minutes.
    and line.waiting == order.tariff.waiting_per_minute * line.waiting_minutes
    and (line.waiting_minutes == 0
      or (outcome.visit is some(visit)
        and 0
          < line.waiting_minutes
          <= (visit.finished_at - max(visit.arrived_at, ticket.load.due_at)) / 1m
            - order.tariff.free_minutes))
}

// What the plant can count on, unless the load was its own fault.
spec fn is_in_full(line: Line, ticket: Ticket, order: Order, turn: Turn?) -> Bool {
  outcome = ticket.outcome else return true
  if outcome.is_plants_fault() { return true }

  // All of the load is charged for, here or where it was diverted to, and so is its fee.
  line.poured + line.unused + ticket.diverted == ticket.load.volume
    and (not ticket.load.has_small_load_fee or line.small_load == order.tariff.small_load_fee)
    // So is each whole minute past the free ones, once the truck was there, due and next to pour.
    and (outcome.visit is not some(visit)
      or (turn is some(given)
        and line.waiting_minutes == max(
          (visit.finished_at - max(max(visit.arrived_at, ticket.load.due_at), given.comes_at)) / 1m
            - order.tariff.free_minutes,
          0,
        )))
}

// How long a truck stayed after a broken one had gone, if that one was there, and due, before it.
spec fn since_breakdown(ticket: Ticket, broken: Ticket) -> Duration? {
  (visit, stand) = (try ticket.outcome?.visit, try broken.outcome?.visit)
  is_behind = broken.outcome?.reason is some(:breakdown)
    and stand.arrived_at <= visit.arrived_at
    and max(stand.arrived_at, broken.load.due_at) < max(visit.arrived_at, ticket.load.due_at)
    and stand.finished_at < visit.finished_at
  if is_behind { visit.finished_at - stand.finished_at } else { none }
}

fn line_for(order: Order, number: Int, ticket: Ticket, turn: Turn?) -> Line {
  proved require turn?.stay == stay_of(ticket, order.rate)
  claim is_fair(result, ticket, order)
  claim result.ticket == number and is_in_full(result, ticket, order, turn)

  outcome = ticket.outcome else return Line { ticket: number }
  poured = outcome.poured
  if outcome.is_plants_fault() {
    return Line { ticket: number, poured, concrete: cost(poured, order.price) }
  }

  unused = ticket.load.volume - poured - ticket.diverted
  on_site = turn.map(given => given.time_on_site()) else 0s
  waiting_minutes = max(on_site / 1m - order.tariff.free_minutes, 0)
  Line {
    ticket: number,
    poured,
    unused,
    waiting_minutes,
    concrete: cost(poured + unused, order.price),
    small_load: if ticket.load.has_small_load_fee { order.tariff.small_load_fee } else { 0 },
    waiting: order.tariff.waiting_per_minute * waiting_minutes,
  }
}

fn cost(volume: Volume, price: Price) -> Money {
  Money.units((volume.units * price.units + 50) / 100)
}

// A truck's place in the queue.
data Turn { stay: Stay, comes_at: Moment }

// How long the truck stayed once it was there and due, and had its turn.
fn Turn.time_on_site(self) -> Duration { @stay.finished_at - max(@comes_at, @stay.waits_from) }

// Each ticket's turn, or none if it has no place in the queue.
fn turns_of(pour: Pour) -> List<Turn?> {
  spec queued = queue.turns(pour.tickets.filter_map(ticket => stay_of(ticket, pour.order.rate)))
  claim result.size == pour.tickets.size
  claim every at, ticket in pour.tickets { result[at]?.stay == stay_of(ticket, pour.order.rate) }

  claim every at, ticket in pour.tickets {
    if is_in_queue(ticket) {
      result[at]?.comes_at == queued[pour.tickets[..at].count(earlier => is_in_queue(earlier))]
    }
  }

  // No truck's turn comes while a broken one that was there, and due, before it is still on site.
  claim every at, ticket in pour.tickets {
    every other in pour.tickets {
      if since_breakdown(ticket, other) is some(time)
          and is_in_queue(ticket)
          and ticket.outcome?.visit is some(visit) {
        result[at] is some(turn) and visit.finished_at - turn.comes_at <= time
      }
    }
  }

  var stays = List<Stay>(), places = List<Int?>()
  for at, ticket in pour.tickets {
    invariant stays == pour.tickets[..at].filter_map(done => stay_of(done, pour.order.rate))
    invariant stays.size == pour.tickets[..at].count(done => is_in_queue(done))
    invariant every done in 0..at {
      if places[done] is some(place) {
        0 <= place < stays.size
          and place == pour.tickets[..done].count(earlier => is_in_queue(earlier))
          and some(stays[place]) == stay_of(pour.tickets[done], pour.order.rate)
      } else {
        not is_in_queue(pour.tickets[done])
      }
    }

    if stay_of(ticket, pour.order.rate) is some(stay) {
      places.push(stays.size)
      stays.push(stay)
    } else {
      places.push(none)
    }
  }

  turns = queue.turns(stays)

  // A broken truck that was there first keeps its turn until it has gone.
  prove every at, stay in stays {
    every other in 0..stays.size {
      if stays[other].is_broken()
          and stays[other].arrived_at <= stay.arrived_at
          and stays[other].waits_from < stay.waits_from
          and stays[other].finished_at < stay.finished_at {
        turns[at] >= stays[other].finished_at
      }
    }
  }

  places.map(place => place.map(at => Turn { stay: stays[at], comes_at: turns[at] }))
}
