// What an order costs.
import json { Json }
import ./loads { pouring_time }
import ./order { Order }
import ./outcome { Visit }
import ./pour { Pour }
import ./ticket { Ticket }
import ./units { LoadSize, Money, Price, Volume }

// `unused` is what the builder sent back or turned away, and nobody else took.
pub data Line {
  ticket: Int,
  poured: Volume = 0,
  unused: Volume = 0,
  waiting_minutes: Int = 0,
  concrete: Money = 0,
  small_load: Money = 0,
  waiting: Money = 0,
}

pub data Bill { price: Price, lines: List<Line>, total: Money }
pub Bill is Json { is_saved = true }

// Has a line for each ticket. One that's still on the road costs nothing yet.
pub fn bill(pour: Pour) -> Bill {
  claim result.lines.size == pour.tickets.size
  claim every at, line in result.lines { is_fair(line, pour.tickets[at], pour.order) }
  claim every at, line in result.lines {
    line.ticket == at + 1
      and is_in_full(line, pour.tickets[at], pour.order, turns_to_pour(pour)[at])
  }

  claim result.price == pour.order.price
  claim result.total == result.lines.sum(line => line.concrete + line.small_load + line.waiting)

  turns = turns_to_pour(pour)
  var lines = List<Line>()
  for at, ticket in pour.tickets { lines.push(line_for(pour.order, at + 1, ticket, turns[at])) }

  total = lines.sum(line => line.concrete + line.small_load + line.waiting)
  Bill { price: pour.order.price, lines, total }
}

// What a builder can count on, whatever happened to the load.
spec fn is_fair(line: Line, ticket: Ticket, order: Order) -> Bool {
  outcome =
    ticket.outcome else return line.concrete == 0 and line.small_load == 0 and line.waiting == 0
  volume = line.poured + line.unused

  // They pay for all that they poured, to the nearest cent, and for nothing that was sold on.
  line.poured == outcome.poured
    and volume + ticket.diverted <= ticket.load.volume
    and -50 < line.concrete.units * 100 - volume.units * order.price.units <= 50
    // They pay nothing more for a load that the plant got wrong.
    and (not outcome.is_plants_fault()
      or (line.unused == 0 and line.small_load == 0 and line.waiting == 0))
    and (line.small_load == 0
      or (ticket.load.has_small_load_fee and line.small_load == order.tariff.small_load_fee))
    // They pay for waiting only while the truck was on site and due, past its free minutes.
    and line.waiting == order.tariff.waiting_per_minute * line.waiting_minutes
    and (line.waiting_minutes == 0
      or (outcome.visit is some(visit)
        and 0
          < line.waiting_minutes
          <= (visit.finished_at - max(visit.arrived_at, ticket.load.due_at)) / 1m
            - order.tariff.free_minutes))
}

// What the plant can count on, unless the load was its own fault.
spec fn is_in_full(line: Line, ticket: Ticket, order: Order, turn: Moment) -> Bool {
  outcome = ticket.outcome else return true
  if outcome.is_plants_fault() { return true }

  // All of the load is charged for, here or where it was diverted to, and so is its fee.
  line.poured + line.unused + ticket.diverted == ticket.load.volume
    and (not ticket.load.has_small_load_fee or line.small_load == order.tariff.small_load_fee)
    // So is each whole minute past the free ones, once the truck was there, due and next to pour.
    and (outcome.visit is not some(visit)
      or line.waiting_minutes == max(
        (visit.finished_at - max(max(visit.arrived_at, ticket.load.due_at), turn)) / 1m
          - order.tariff.free_minutes,
        0,
      ))
}

fn line_for(order: Order, number: Int, ticket: Ticket, turn: Moment) -> Line {
  claim is_fair(result, ticket, order)
  claim result.ticket == number and is_in_full(result, ticket, order, turn)

  outcome = ticket.outcome else return Line { ticket: number }
  poured = outcome.poured
  if outcome.is_plants_fault() {
    return Line { ticket: number, poured, concrete: cost(poured, order.price) }
  }

  unused = ticket.load.volume - poured - ticket.diverted
  var waiting_minutes = 0
  if outcome.visit is some(visit) {
    on_site = visit.finished_at - max(turn, max(visit.arrived_at, ticket.load.due_at))
    waiting_minutes = max(on_site / 1m - order.tariff.free_minutes, 0)
  }

  Line {
    ticket: number,
    poured,
    unused,
    waiting_minutes,
    concrete: cost(poured + unused, order.price),
    small_load: if ticket.load.has_small_load_fee { order.tariff.small_load_fee } else { 0 },
    waiting: order.tariff.waiting_per_minute * waiting_minutes,
  }
}

fn cost(volume: Volume, price: Price) -> Money {
  Money.units((volume.units * price.units + 50) / 100)
}

// For each ticket, when a site that kept to its rate would have dealt with the trucks that came
// before it. So the builder doesn't pay for the queue that forms when the plant's trucks bunch up.
fn turns_to_pour(pour: Pour) -> List<Moment> {
  claim result.size == pour.tickets.size

  // A truck's turn comes as the last of those ahead of it should have been poured, and no later.
  claim every at in 0..result.size, other in 0..result.size {
    if is_ahead(pour, other, at) { result[at] >= cleared_at(pour, other, result[other]) }
  }

  claim every at in 0..result.size {
    result[at] == Moment.epoch() or any other in 0..result.size {
      is_ahead(pour, other, at) and result[at] == cleared_at(pour, other, result[other])
    }
  }

  var turns = List.filled(pour.tickets.size, Moment.epoch()), free_at = Moment.epoch()
  queue = arrivals_in_order(pour)
  for done, (arrived_at, at, finished_at) in queue {
    invariant every i in 0..done { free_at >= cleared_at(pour, queue[i].1, turns[queue[i].1]) }
    invariant free_at >= Moment.epoch()
    invariant free_at == Moment.epoch()
      or any i in 0..done { free_at == cleared_at(pour, queue[i].1, turns[queue[i].1]) }
    invariant every j in 0..done, i in 0..j {
      turns[queue[j].1] >= cleared_at(pour, queue[i].1, turns[queue[i].1])
    }

    invariant every k in 0..turns.size {
      turns[k] == Moment.epoch() or any i in 0..done {
        is_ahead(pour, queue[i].1, k)
          and turns[k] == cleared_at(pour, queue[i].1, turns[queue[i].1])
      }
    }

    turns[at] = free_at
    ticket = pour.tickets[at]
    poured = LoadSize.of(ticket.poured()) else continue
    starts_at = max(free_at, max(arrived_at, ticket.load.due_at))
    free_at = max(free_at, min(starts_at + pouring_time(poured, pour.order.rate), finished_at))
  }

  turns
}

// Each truck that reached the site, as its arrival, its place in `tickets` and its finish.
fn arrivals_in_order(pour: Pour) -> List<(Moment, Int, Moment)> {
  claim every arrival in result {
    pour.tickets.get(arrival.1)?.outcome?.visit
      == Visit { arrived_at: arrival.0, finished_at: arrival.2 }
  }

  claim every at, ticket in pour.tickets {
    ticket.outcome?.visit is none or any arrival in result { arrival.1 == at }
  }

  claim every j in 0..result.size, i in 0..j { is_ahead(pour, result[i].1, result[j].1) }

  var arrivals = List<(Moment, Int, Moment)>()
  for at, ticket in pour.tickets {
    invariant arrivals.all_distinct(arrival => arrival.1)

    if ticket.outcome?.visit is some(visit) {
      arrivals.push((visit.arrived_at, at, visit.finished_at))
    }
  }

  arrivals.sorted()
}

// Whether one ticket's truck reached the site before another's. A tie goes to the earlier ticket.
spec fn is_ahead(pour: Pour, at: Int, other: Int) -> Bool {
  visit = pour.tickets.get(at)?.outcome?.visit else return false
  other_visit = pour.tickets.get(other)?.outcome?.visit else return false
  visit.arrived_at < other_visit.arrived_at
    or (visit.arrived_at == other_visit.arrived_at and at < other)
}

// When a truck with this turn should have made way for the next. One that poured nothing holds
// nobody up.
spec fn cleared_at(pour: Pour, at: Int, turn: Moment) -> Moment {
  ticket = pour.tickets.get(at) else return Moment.epoch()
  outcome = ticket.outcome else return Moment.epoch()
  visit = outcome.visit else return Moment.epoch()
  if outcome.poured == 0 { return Moment.epoch() }
  starts_at = max(max(visit.arrived_at, ticket.load.due_at), turn)
  min(starts_at + pouring_time(outcome.poured, pour.order.rate), visit.finished_at)
}
