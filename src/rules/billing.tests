import ./outcome { Outcome, Reason, Visit }
import ./samples { at, c30_load, never_came, new_pour, truck, visited }
import ./units { LoadSize }

// Its one load is due at minute 30.
fn one_load(quantity: Volume = 8) -> Pour {
  var order = new_pour(quantity)
  order.batch(truck, none, at(10))
  order
}

expect cost(0.01, 0.49) == 0 and cost(0.01, 0.50) == 0.01 and cost(7.25, 112.35) == 814.54
expect bill(one_load(2)).total == 0

test "the builder pays for what they didn't pour, unless that was the plant's fault" {
  var order = one_load(3)
  reason = each(Reason.all)
  order.record(1, visited(1, reason, 30, 70), at(70))
  expect bill(order).total
    == if reason is :not_needed | :site_not_ready { 300 + 75 + 15 } else { 100 }
}

test "a load that's called off on its way is paid for" {
  var order = one_load()
  order.record(1, never_came(:not_needed), at(20))
  expect bill(order).lines == [Line { ticket: 1, unused: 8, concrete: 800 }]
}

test "what's diverted moves to the other builder's bill" {
  var first = one_load(), second = new_pour(3, id: 2)
  first.record(1, visited(1, :not_needed, 30, 40), at(40))
  expect bill(first).total == 800

  pour.divert(edit first, 1, edit second, c30_load, 10m, at(40))
  second.record(1, visited(3, none, 50, 60), at(60))
  expect bill(first).total == 500 and bill(second).total == 300
}

test "waiting runs from when a truck is there and due, after its free minutes" {
  var order = one_load()
  (arrived, finished, minutes) =
    each((30, 60, 0), (30, 61, 1), (15, 70, 10), (45, 80, 5), (12, 25, 0))
  order.record(1, visited(8, none, arrived, finished), at(90))
  expect bill(order).lines[0].waiting_minutes == minutes
  expect bill(order).total == 800 + Money.units(150) * minutes
}

test "a queue behind a late truck is free, and one behind a slow site isn't" {
  var order = new_pour(16)
  for minute in [10, 40] { order.batch(truck, none, at(minute)) }
  (first_arrived, minutes) = each((59, [0, 1]), (30, [29, 30]))
  order.record(1, visited(8, none, first_arrived, 89), at(120))
  order.record(2, visited(8, none, 60, 120), at(120))
  expect bill(order).lines.map(line => line.waiting_minutes) == minutes
}

test "a truck that overtakes another is poured first, at no cost" {
  var order = new_pour(16)
  for minute in [10, 40] { order.batch(truck, none, at(minute)) }
  order.record(2, visited(8, none, 60, 90), at(120))
  order.record(1, visited(8, none, 65, 120), at(120))
  expect bill(order).total == 1600
}

// Its loads are due at minutes 30 and 60.
fn two_loads() -> Pour {
  var order = new_pour(16)
  for minute in [10, 20] { order.batch(truck, none, at(minute)) }
  order
}

test "a site that pours a late truck before an early one, at its rate, pays for no waiting" {
  var order = two_loads()
  order.record(1, visited(8, none, 55, 85), at(120))
  order.record(2, visited(8, none, 50, 115), at(120))
  expect bill(order).lines.map(line => line.waiting_minutes) == [0, 0]
}

test "a truck that comes early doesn't excuse keeping the one before it waiting" {
  var order = two_loads()
  order.record(1, visited(8, none, 45, 120), at(150))
  order.record(2, visited(8, none, 40, 150), at(150))
  expect bill(order).lines.map(line => line.waiting_minutes) == [45, 45]
}

test "a truck that's sent back from the queue behind a late one pays for no waiting" {
  var order = new_pour(16, free_minutes: 0)
  for minute in [10, 20] { order.batch(truck, none, at(minute)) }
  order.record(1, visited(8, none, 60, 90), at(90))
  order.record(2, visited(0, :not_needed, 60, 85), at(90))
  expect bill(order).lines.map(line => line.waiting_minutes) == [30, 0]
}

test "a truck that's left standing at an idle site pays, even if a later one is poured first" {
  var order = two_loads()
  order.record(1, each(visited(8, none, 30, 120), visited(0, :site_not_ready, 30, 120)), at(120))
  order.record(2, visited(8, none, 60, 90), at(120))
  expect bill(order).lines.map(line => line.waiting_minutes) == [60, 0]
}

test "an early truck that stands at an idle site too excuses only its pouring time" {
  var order = two_loads()
  until = each(119, 121)
  order.record(1, visited(0, :site_not_ready, 30, until), at(121))
  order.record(2, visited(8, none, 25, 120), at(121))
  expect bill(order).lines.map(line => line.waiting_minutes) == [until - 90, 30]
}

test "a load that's refused part way, and then stands by, doesn't make the site pay" {
  var order = two_loads()
  order.record(1, visited(4, each(:late, :wrong_mix, :off_spec, :short_load), 60, 150), at(150))
  (finished, minutes) = each((105, 0), (115, 10))
  order.record(2, visited(8, none, 60, finished), at(150))
  expect bill(order).lines.map(line => line.waiting_minutes) == [0, minutes]
}

test "a broken truck that was taken out of turn excuses the one that had waited longer" {
  var order = two_loads()
  order.record(1, each(visited(8, none, 50, 160), visited(0, :not_needed, 50, 110)), at(160))
  order.record(2, visited(each(0, 2), :breakdown, 45, 130), at(160))
  expect bill(order).lines.map(line => line.waiting_minutes) == [0, 0]
}

test "a truck that breaks down in the queue doesn't upset the turns of the others" {
  var order = new_pour(24)
  for minute in [10, 20, 30] { order.batch(truck, none, at(minute)) }
  order.record(1, visited(8, none, 45, 105), at(105))
  order.record(2, visited(8, none, 40, 75), at(105))
  order.record(3, visited(0, :breakdown, 55, 65), at(105))
  expect bill(order).lines.map(line => line.waiting_minutes) == [0, 0, 0]
}

test "a broken truck is taken to have blocked all but a truck that was there and poured first" {
  var order = two_loads()
  (arrived, minutes) = each((31, 0), (30, 10))
  order.record(1, visited(0, :breakdown, 30, 120), at(120))
  order.record(2, visited(8, none, arrived, 100), at(120))
  expect bill(order).lines.map(line => line.waiting_minutes) == [0, minutes]
}

test "a truck that's left standing at an idle site pays, even if a later one breaks down" {
  var order = two_loads()
  order.record(1, visited(8, none, 30, 120), at(120))
  order.record(2, visited(0, :breakdown, 60, 90), at(120))
  expect bill(order).lines.map(line => line.waiting_minutes) == [60, 0]
}

test "a load that's sent on still pays for its waiting, and for its fee" {
  var first = one_load(3), second = new_pour(3, id: 2)
  first.record(1, visited(0, :site_not_ready, 30, 70), at(70))
  pour.divert(edit first, 1, edit second, c30_load, 10m, at(70))
  expect bill(first).lines == [Line { ticket: 1, waiting_minutes: 10, small_load: 75, waiting: 15 }]
}

// ## Pours whose waiting is known
// These play out a day on site, and don't use the bill's own idea of a turn.

type WholeLoad = Int where 1 <= it <= 8
type Lateness = Int where -30 <= it <= 90

// Of the trucks that are there, a site that may choose takes the one with the lowest `rank`.
data Delivery { volume: WholeLoad, minutes_late: Lateness, rank: u8 }
type Deliveries = List<Delivery> where it.size <= 6

// No minute is free. Each load is due as the last should end, and is batched in good time.
fn batched(deliveries: [Delivery]) -> Pour {
  var order = new_pour(100, free_minutes: 0)
  for delivery in deliveries {
    order.batch(truck, LoadSize.units(delivery.volume * 100), order.ready_at() - 1h)
  }

  order
}

// Pours all of a load at 16 m³ an hour, and returns when it's finished.
fn pour_load(edit order: Pour, index: Int, arrived_at: Moment, starts_at: Moment) -> Moment {
  poured = order.tickets[index].load.volume
  finished_at = starts_at + 1h * poured.units / 1600
  outcome = Outcome { poured, reason: none, visit: Visit { arrived_at, finished_at } }
  order.record(index + 1, outcome, finished_at)
  finished_at
}

type Standing = Int where 1 <= it <= 120

// A broken truck stands for some minutes. One that gives up is sent away if it's behind one of
// those at the pump, and is otherwise poured. One that's `sent_away` leaves up to some minutes
// before any truck that it's behind. One that's `found_wrong` is half poured, and stands by.
type Fate =
  | poured
  | breaks_at_pump(Standing, has_poured: Bool)
  | breaks_in_queue(Standing)
  | gives_up
  | sent_away(Standing)
  | found_wrong(Standing)

fn leave(
  edit order: Pour,
  index: Int,
  poured: Volume,
  reason: Reason,
  from: Moment,
  until: Moment,
) {
  visit = Visit { arrived_at: from, finished_at: until }
  order.record(index + 1, Outcome { poured, reason, visit }, until)
}

// Plays a day at a site that never stands idle while a sound truck is there and due. Returns the
// order, and the minutes that each truck spent being poured once it was due.
fn keep_up(deliveries: [Delivery], fates: [Fate], starts_early: Bool) -> (Pour, List<Int>) {
  var order = batched(deliveries)
  dues = order.tickets.map(ticket => ticket.load.due_at)
  arrivals = List.filled_by(dues.size, index => dues[index] + 1m * deliveries[index].minutes_late)
  start_times = List.filled_by(dues.size, index => if starts_early {
    arrivals[index]
  } else {
    max(arrivals[index], dues[index])
  })

  var left = List<Int>(), minutes = List.filled(dues.size, 0), now = at(0)

  var stands_until = at(-1440)  // Two wrong loads are never on site at once (README.md).
  for index, fate in fates {
    if fate is :breaks_in_queue(standing) {
      leave(edit order, index, 0, :breakdown, arrivals[index], arrivals[index] + 1m * standing)
    } else {
      left.push(index)
    }
  }

  while left.map(index => start_times[index]).min() is some(soonest) {
    starts_at = max(now, soonest)
    next = left
        .filter(index => arrivals[index] <= starts_at)
        .min_by(index => deliveries[index].rank)
      else panic("a truck is there")
    if fates[next] is :breaks_at_pump(standing, has_poured) {
      now = starts_at + 1m * standing
      leave(edit order, next, if has_poured { 0.25 } else { 0 }, :breakdown, arrivals[next], now)
      for index in left {
        if fates[index] is :gives_up and arrivals[index] < now {
          leave(edit order, index, 0, :not_needed, arrivals[index], max(arrivals[index], now - 1s))
        }
      }
    } else if fates[next] is :found_wrong(standing) and stands_until <= arrivals[next] {
      half = Volume.units(deliveries[next].volume * 50)
      now = starts_at + 1h * half.units / 1600
      stands_until = now + 1m * (standing - 1)
      leave(edit order, next, half, :off_spec, arrivals[next], stands_until)
    } else {
      now = pour_load(edit order, next, arrivals[next], starts_at)
      minutes[next] = max((now - max(starts_at, dues[next])) / 1m, 0)
    }

    for index in left {
      if fates[index] is :sent_away(sooner) and index != next and arrivals[index] <= now {
        until = max(arrivals[index], now - 1m * (sooner - 1))
        leave(edit order, index, 0, :site_not_ready, arrivals[index], until)
      }
    }

    left.retain(index => order.tickets[index].outcome is none)
  }

  (order, minutes)
}

test "a site that keeps up pays for no queue, however the trucks come and whichever it takes" (
  deliveries: Deliveries,
  starts_early: Bool,
) {
  (order, minutes) = keep_up(deliveries, deliveries.map(_ => Fate.poured), starts_early)
  expect bill(order).lines.map(line => line.waiting_minutes) == minutes
}

type TroubledDay = List<(Delivery, Fate)> where it.size <= 6

test "a site that keeps up pays for no queue, whatever trucks break down, stand by or are sent away" (
  day: TroubledDay,
  starts_early: Bool,
) {
  fates = day.map(pair => pair.1)
  (order, minutes) = keep_up(day.map(pair => pair.0), fates, starts_early)
  charged = bill(order).lines.map(line => line.waiting_minutes)

  // One that stands by may be taken to have had the site's time, which excuses more.
  if fates.any(fate => fate is :breaks_in_queue(_) | :found_wrong(_)) {
    for index, most in minutes { expect charged[index] <= most }
  } else {
    expect charged == minutes
  }
}

test "a site that's faster than its rate pays for no more than each truck's time at the rate" (
  day: TroubledDay,
  starts_early: Bool,
) {
  (order, _) = keep_up(day.map(pair => pair.0), day.map(pair => pair.1), starts_early)
  at_half_rate = Pour(Order { ..order.order, rate: 8 }, order.progress, order.tickets)
  for line in bill(at_half_rate).lines {
    expect line.waiting_minutes <= line.poured.units * 60 / 800
  }
}

test "a site that's behind pays for that on every truck, however early they come" (
  deliveries: Deliveries,
  minutes_behind: u8,
) {
  var order = batched(deliveries), minutes = List<Int>()
  for index, delivery in deliveries {
    due_at = order.tickets[index].load.due_at
    arrived_at = due_at - 1m * (delivery.minutes_late.abs() % 60)
    finished_at = pour_load(edit order, index, arrived_at, due_at + 1m * Int(minutes_behind))
    minutes.push((finished_at - due_at) / 1m)
  }

  expect bill(order).lines.map(line => line.waiting_minutes) == minutes
}

// A truck that's due at minute 65 stands broken from 30 to 100, beside one that's there and due at
// 60. If the cancelled one were waiting at 30, the broken one would be given that turn.
test "a cancelled ticket has no place in the queue" {
  var order = new_pour(24)
  if each(false, true) {
    order.batch(truck, none, at(10))
    order.cancel(1, at(10))
  }

  for start in [65, 30] {
    order.reschedule(at(start))
    order.batch(truck, none, at(10))
  }

  last = order.tickets.size
  order.record(last - 1, visited(0, :breakdown, 30, 100), at(100))
  order.record(last, visited(8, none, 60, 100), at(100))
  expect bill(order).total == 800 + 15
}

// ## Pours with any records

// Times are in quarters of an hour, so that they often tie.
type Quarter = Int where 0 <= it <= 8
type Portion = nothing | half

// A truck that `is_seen` comes at a time of its own, however that fits with the others.
data Trip {
  starts: Quarter,
  is_recorded: Bool,
  left: (Reason, Portion)?,
  is_seen: Bool,
  arrives: Quarter,
  stays: Quarter,
}

type Trips = List<Trip> where it.size <= 6

fn Trip.outcome(self) -> Outcome {
  (from, until) = (15 * @arrives, 15 * (@arrives + @stays))
  (reason, portion) = @left else return visited(8, none, from, until)
  if portion is :half { return visited(4, reason, from, until) }
  if @is_seen { visited(0, reason, from, until) } else { never_came(reason) }
}

fn Trip.ticket(self) -> Ticket {
  var order = new_pour(8)
  order.reschedule(at(15 * @starts))
  order.batch(truck, none, at(15 * @starts - 20))
  Ticket { ..order.tickets[0], outcome: if @is_recorded { @outcome() } else { none } }
}

fn minutes_charged(tickets: [Ticket]) -> List<Int> {
  order = new_pour(100, free_minutes: 0)
  bill(Pour(order.order, order.progress, tickets)).lines.map(line => line.waiting_minutes)
}

test "a load that hasn't come, or was refused at the gate, changes no other's waiting" (
  trips: Trips,
  extra: Trip,
  place: u8,
) {
  tickets = trips.map(trip => trip.ticket())
  outcome: Outcome? = match each(0..3) {
    0 => none
    1 => never_came(each(:not_needed, :late, :breakdown))
    else => {
      reason: Reason = each(:late, :wrong_mix, :off_spec, :short_load)
      visited(0, reason, 15 * extra.arrives, 15 * (extra.arrives + extra.stays))
    }
  }

  index = Int(place) % (tickets.size + 1)
  var with_it = copy tickets, expected = minutes_charged(tickets)
  with_it.insert(index, Ticket { ..extra.ticket(), outcome })
  expected.insert(index, 0)
  expect minutes_charged(with_it) == expected
}

test "a truck that's sent away is never charged less for being kept longer" (
  trips: Trips,
  extra: Trip,
  longer: Quarter,
) {
  minutes = [extra.stays, extra.stays + longer].map(stays => {
    outcome = visited(0, :not_needed, 15 * extra.arrives, 15 * (extra.arrives + stays))
    minutes_charged([Ticket { ..extra.ticket(), outcome }] + trips.map(trip => trip.ticket()))[0]
  })

  expect minutes[0] <= minutes[1] <= minutes[0] + 15 * longer
}
