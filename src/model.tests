// Runs generated days at the plant on the real server, beside a plain ledger that's written from
// the spec and NOTES.md, and calls nothing in rules/. Volumes are in hundredths of a cubic metre,
// and money is in cents.
import json
import keys
import server/db { Schema }
import server/scenarios { Reply, TestClient, kill, move_clock, start }
import server/test_db
import ./database
import ./helpers {
  Builder, add_builder, batch, cancel, divert, is_refused, open_plant, order_body, plant,
  set_travel,
}
import ./main
import ./rules/units { CubicMetres, Money }

with scenarios
with keys.Keys, KeyChecks = helpers.server_keys()

// Orders 1 and 2 are for C30 and C20, at two builders' sites. Both mixes last for 90 minutes.
type Site = first | second

table Pace | rate: Int {
  steady   | 16
  brisk    | 45
  slow     | 3
}

table Distance | minutes: Int {
  middling     | 20
  near         | 5
  far          | 35
}

// With a shortcut, the sites are 10 minutes apart.
data Setting { paces: (Pace, Pace), distances: (Distance, Distance), has_shortcut: Bool }

table Truck | capacity: Int {
  large     | 800
  medium    | 600
  mini      | 300
}

// The plant's trucks, whose ids start at 1.
const fleet: List<Truck> = [:large, :large, :large, :large, :medium, :mini]

type Sending = when_due | at_once | half_full
type Why = not_needed | site_not_ready | late | off_spec | breakdown
type Portion = nothing | half | most
type Result = poured | left(Why, Portion)

// How late a truck comes, how long it stays, and how far the foreman's phone is ahead.
table Timing  | late: Duration | length: Duration | ahead: Duration {
  brief       | 0m             | 5m               | 0m
  long        | 0m             | 47m + 30s        | 0m
  delayed     | 12m            | 31m              | 0m
  still_there | 0m             | 14m              | 4m
}

type Extra = Int where -300 <= it <= 900

type Side = builder | plant
type Which = oldest | newest
type Verdict = accepted | rejected | withdrawn

type Action =
  | send(Site, Truck, Sending)
  | record(Site, Result, Timing)
  | deliver(Site, Result, Timing)
  | deliver_two(Site, Result, Timing, Timing)
  | top_up(Site, Extra, Result, Timing)
  | turn_away(Site, Why, Portion, Timing)
  | call_off(Site, Why)
  | call_off_oldest(Site, Why)
  | divert_last(Site)
  | call_quantity(Site, Extra)
  | propose(Site, Which, Side, Result, Timing)
  | answer(Site, Verdict)
  | correct(Site, Which, Side, Result, Timing)
  | cancel(Site, Which)
  | postpone(Site)
  | pass_time
  | crash

type Day = List<Action> where it.size <= 14

const working_life = 90m

data Visit { arrived_at: Moment, finished_at: Moment }

// What became of a load. There's no visit if its truck never came.
data Record { poured: Int, why: Why?, visit: Visit? }

fn Record.is_refused_at_gate(self) -> Bool { @poured == 0 and @why is some(:late | :off_spec) }

fn Record.blames_plant(self) -> Bool { @why is some(:late | :off_spec | :breakdown) }

data Proposed { side: Side, record: Record }

data Trip {
  truck: Int,
  volume: Int,
  strength: Int,
  expires_at: Moment,
  expected_at: Moment,
  due_at: Moment,
  has_fee: Bool,
  record: Record? = none,
  diverted: Int = 0,
  taken_off: Int = 0,
  proposed: Proposed? = none,
  proposers: List<Side> = [],
  source: Int? = none,  // the other order's trip that this was diverted from
  is_cancelled: Bool = false,
}

fn Trip.is_on_the_road(self) -> Bool { @record is none and not @is_cancelled }

fn Trip.poured(self) -> Int { @record?.poured else 0 }

fn Trip.sent_back(self) -> Int {
  if @record?.why is some(:not_needed) { @volume - @poured() } else { 0 }
}

// Whether fees were excused once a trip had been sent. One with no trip is for a plant's fault.
data Excuse { trip: Int?, applies: Bool }

// What the plant was selling when an order was placed. `waiting` is the charge for a minute.
data Terms {
  mix_id: Int,
  strength: Int,
  price: Int,
  minimum: Int,
  fee: Int,
  free_minutes: Int,
  waiting: Int,
}

const first_terms = Terms {
  mix_id: 1,
  strength: 30,
  price: 11_235,
  minimum: 400,
  fee: 7500,
  free_minutes: 30,
  waiting: 150,
}

const second_terms = Terms {
  mix_id: 3,
  strength: 20,
  price: 8749,
  minimum: 450,
  fee: 6050,
  free_minutes: 10,
  waiting: 225,
}

// Neither order should notice these.
const later_terms = Terms {
  mix_id: 1,
  strength: 30,
  price: 20_000,
  minimum: 700,
  fee: 50_000,
  free_minutes: 0,
  waiting: 900,
}

data Ledger {
  id: Int,
  terms: Terms,
  rate: Int,
  drive: Duration,
  starts_at: Moment,
  quantity: Int,
  trips: List<Trip> = [],
  excuses: List<Excuse> = [],
}

// The latest has the say, as if the cancelled trips had never been sent.
fn Ledger.is_excused(self) -> Bool {
  for excuse in reverse @excuses {
    if excuse.trip is some(index) and @trips[index].is_cancelled { continue }
    return excuse.applies
  }

  false
}

fn Ledger.supplied(self) -> Int {
  @trips.filter(trip => not trip.is_cancelled).sum(trip => trip.record?.poured else trip.volume)
}

fn Ledger.remaining(self) -> Int { max(@quantity - @supplied(), 0) }

fn Ledger.find(self, which: Which, is_wanted: fn(Trip) -> Bool) -> Int? {
  match which {
    :oldest => @trips.find_where(is_wanted)
    :newest => @trips.find_last_where(is_wanted)
  }
}

// The ledger as it would be with this trip's open correction accepted, if it has one.
fn Ledger.accepting(self, index: Int) -> Ledger {
  before = @trips[index]
  new = before.proposed?.record else return self
  var order = copy self
  trip = Trip { ..before, record: new, proposed: none }
  order.trips[index] = trip
  for _ in before.sent_back()..trip.sent_back() {
    if order.remaining() == 0 { break }
    order.quantity -= 1
    order.trips[index].taken_off += 1
  }

  for _ in trip.sent_back()..before.sent_back() {
    if order.trips[index].taken_off == 0 { break }
    order.quantity += 1
    order.trips[index].taken_off -= 1
  }

  was_blamed = before.record is some(was) and was.blames_plant()
  if new.blames_plant() and (not was_blamed or new.poured < before.poured()) {
    order.blame_plant(index)
  }

  order
}

fn Ledger.is_held(self) -> Bool {
  for index, trip in @trips {
    if trip.proposed?.side is some(:builder) and @accepting(index).remaining() < @remaining() {
      return true
    }
  }

  false
}

fn Ledger.pouring(self, volume: Int) -> Duration { 1s * (volume * 36).ceil_div(@rate) }

// The most that the site can pour in this time, up to a limit.
fn Ledger.pourable(self, limit: Int, time: Duration) -> Int {
  for volume in reverse 1..limit + 1 {
    if @pouring(volume) <= time { return volume }
  }

  0
}

// The site pours the loads that are on the road in ticket order, and gives up on one that expires.
fn Ledger.ready_at(self) -> Moment {
  took_time =
    @trips.filter_map(trip => trip.record).filter(record => not record.is_refused_at_gate())
  var ready_at = took_time.filter_map(record => record.visit?.finished_at).max() else @starts_at
  ready_at = max(ready_at, @starts_at)
  for trip in @trips {
    if not trip.is_on_the_road() or trip.expires_at <= ready_at { continue }
    ready_at = min(max(ready_at, trip.expected_at) + @pouring(trip.volume), trip.expires_at)
  }

  ready_at
}

// How much of another order's leftover the site needs, and could pour while it's fresh, if it came
// at this time.
fn Ledger.takes(self, trip: Trip, comes_at: Moment) -> Int {
  wanted = min(trip.volume - trip.poured(), @remaining())
  @pourable(wanted, trip.expires_at - max(comes_at, @ready_at()))
}

// What the builder's quantity and rate call for in one load.
fn Ledger.called_for(self) -> Int { @pourable(@remaining(), working_life - @drive) }

// It uses the fewest trucks, and leaves the minimum for each later one if all can have that.
fn Ledger.next_volume(self, truck: Truck) -> Int {
  most = min(truck.capacity, @called_for())
  trucks = @remaining().ceil_div(most)
  if trucks * @terms.minimum > @remaining() { return most }
  min(most, @remaining() - (trucks - 1) * @terms.minimum)
}

fn Ledger.batching_refusal(self) -> Text? {
  if @remaining() == 0 { return "nothing_to_batch" }
  if @is_held() { return "correction_open" }
  none
}

fn Ledger.is_too_early(self, volume: Int, now: Moment) -> Bool {
  @ready_at() + @pouring(volume) > now + working_life
}

fn Ledger.batch(edit self, truck: Int, size: Truck, volume: Int, now: Moment) {
  has_fee = volume == @called_for() and volume < @terms.minimum and not @is_excused()
  left = @remaining() - volume
  holds_back = volume < size.capacity and volume < @called_for()
  starts_excuse = holds_back or (left < @terms.minimum and not has_fee)
  trip = Trip {
    truck,
    volume,
    strength: @terms.strength,
    expires_at: now + working_life,
    expected_at: now + @drive,
    due_at: max(now + @drive, @ready_at()),
    has_fee,
  }

  expect trip.due_at + @pouring(volume) <= trip.expires_at
  @add_trip(trip, is_excused: left > 0 and (@is_excused() or starts_excuse))
}

fn Ledger.add_trip(edit self, take trip: Trip, is_excused: Bool) {
  expect 0 < trip.volume <= @remaining()
  @excuses.push(Excuse { trip: @trips.size, applies: is_excused })
  @trips.push(trip)
}

fn Ledger.record(edit self, index: Int, record: Record) {
  was_remaining = @remaining()
  @trips[index].record = record
  if record.blames_plant() { @blame_plant(index) }
  if record.why is some(:not_needed) {
    lowered = min(@quantity, @supplied() + was_remaining)
    @trips[index].taken_off = @quantity - lowered
    @quantity = lowered
  }
}

fn Ledger.blame_plant(edit self, index: Int) {
  @excuses.push(Excuse { trip: none, applies: true })
  for later in index + 1..@trips.size { @trips[later].has_fee = false }
}

fn Ledger.quantity_refusal(self, quantity: Int) -> Text? {
  if quantity < @trips.sum(trip => trip.poured()) { "less_than_poured" } else { none }
}

fn Ledger.call_quantity(edit self, quantity: Int) {
  @quantity = quantity
  for edit trip in @trips { trip.taken_off = 0 }
}

// What stops this trip from being cancelled, apart from the time.
fn Ledger.cancelling_refusal(self, index: Int) -> Text? {
  if @trips[index].record is not none { return "already_recorded" }
  if @trips[index].source is not none { return "diverted_load" }
  if @trips[index..].count(trip => not trip.is_cancelled) > 1 { return "not_latest" }
  none
}

fn Trip.cancelling_ends_at(self) -> Moment { @expires_at - working_life + 10m }

fn Trip.proposal_refusal(self, new: Proposed) -> Text? {
  if @proposed is not none { return "correction_open" }
  if @proposers.count(side => side == new.side) == 10 { return "too_many_corrections" }
  if @record == new.record { return "no_change" }
  if @volume - new.record.poured < @diverted { return "already_diverted" }
  none
}

fn Ledger.propose(edit self, index: Int, new: Proposed) {
  @trips[index].proposed = new
  @trips[index].proposers.push(new.side)
}

fn Ledger.answer(edit self, index: Int, verdict: Verdict) {
  if verdict is :accepted { self = @accepting(index) } else { @trips[index].proposed = none }
}

// Whether no trip of this concrete, back to its batching, is disputed or recorded as unsound.
fn Ledger.is_trusted(self, index: Int, other: Ledger) -> Bool {
  trip = @trips[index]
  if trip.proposed is not none or trip.record?.why is some(:off_spec | :breakdown) { return false }
  other.is_trusted(trip.source else return true, self)
}

// Whether what's left of this trip may go there, if it's fresh enough and is still in its truck.
fn Ledger.may_divert(self, index: Int, to: Ledger) -> Bool {
  trip = @trips[index]
  @is_trusted(index, to)
    and (trip.record?.why is not some(:late) or trip.record?.visit is not none)
    and trip.strength >= to.terms.strength
    and to.remaining() > 0
    and not to.is_held()
}

// When the truck can leave its site, if it's diverted now.
fn Trip.leaves_at(self, now: Moment) -> Moment {
  max(now, @record?.visit?.finished_at else @expected_at)
}

fn Ledger.divert(edit self, index: Int, edit to: Ledger, expected_at: Moment) {
  edit trip = @trips[index]
  trip.diverted = to.takes(trip, expected_at)
  sent_on = Trip {
    truck: trip.truck,
    volume: trip.diverted,
    strength: trip.strength,
    expires_at: trip.expires_at,
    expected_at,
    due_at: max(expected_at, to.ready_at()),
    has_fee: false,
    source: index,
  }

  to.add_trip(sent_on, is_excused: trip.diverted < to.remaining())
}

data Charges { concrete: Int = 0, small_load: Int = 0, waiting: Int = 0 }

// A truck that reached the site. It waits from when it's there and due.
data QueuedTruck {
  index: Int,
  arrived_at: Moment,
  waits_from: Moment,
  finished_at: Moment,
  poured: Int,
  is_broken: Bool,
  blames_plant: Bool,
  spare: Duration,  // what's left of its pouring time, if it was refused part way
}

fn QueuedTruck.takes_pump(self) -> Bool { @poured > 0 or @is_broken }

// When the site should be done with a truck whose turn comes at this time.
fn Ledger.done_at(self, truck: QueuedTruck, turn: Moment) -> Moment {
  if truck.is_broken { return truck.finished_at }
  min(turn + @pouring(truck.poured), truck.finished_at)
}

fn Ledger.begun_at(self, truck: QueuedTruck) -> Moment {
  max(truck.arrived_at, truck.finished_at - @pouring(truck.poured))
}

// Plays the trucks' visits at a site that keeps to its rate, and gives each one's charged minutes.
fn Ledger.minutes_waited(self) -> List<Int> {
  var queue = List<QueuedTruck>()
  for index, trip in @trips {
    record = trip.record else continue
    visit = record.visit else continue
    if record.is_refused_at_gate() { continue }
    queue.push(QueuedTruck {
      index,
      arrived_at: visit.arrived_at,
      waits_from: max(visit.arrived_at, trip.due_at),
      finished_at: visit.finished_at,
      poured: record.poured,
      is_broken: record.why is some(:breakdown),
      blames_plant: record.blames_plant(),
      spare: if record.why is some(:late | :off_spec) { @pouring(record.poured) } else { 0s },
    })
  }

  var minutes = List.filled(@trips.size, 0), site_free_at = Moment.epoch()
  while queue.min_by(truck => truck.waits_from) is some(longest) {
    var turn = max(site_free_at, longest.waits_from)
    pumped = queue.filter(truck => truck.takes_pump()).sorted_by(truck => truck.finished_at)

    // The first of those that's there may go ahead, if any before it only broke down in its queue.
    var next = longest
    if pumped.find_where(truck => truck.arrived_at <= turn) is some(place) {
      first = pumped[place]
      done_at = if first.blames_plant { first.finished_at } else { @done_at(first, turn) }
      was_next = pumped[..place].all(other => other.poured == 0 and other.finished_at <= done_at)
      is_behind = not longest.takes_pump() and turn < longest.finished_at
      if was_next and (first.finished_at < longest.finished_at or is_behind) { next = first }
    }

    // The site may leave that one until it's due, or an accepted one is.
    accepted = pumped.filter(truck => not truck.blames_plant)
    accepted_dues = accepted.map(truck => truck.waits_from)
    due_at = (accepted_dues + [next.waits_from, next.finished_at]).min() else turn
    is_early = turn < due_at
    if is_early and longest.blames_plant {
      site_free_at = due_at
      continue
    }

    // Until the next accepted load was begun, the site may have been pouring a load that it then
    // refused.
    until =
      min(accepted.first().map(truck => @begun_at(truck)) else next.finished_at, next.finished_at)
    standing =
      pumped.first_where(truck => truck.spare > 0s and truck.arrived_at <= turn < truck.finished_at)
    if not next.blames_plant and turn < until and standing is some(refused) {
      site_free_at = min(turn + refused.spare, min(until, refused.finished_at))
      for edit truck in queue {
        if truck.index == refused.index { truck.spare -= site_free_at - turn }
      }

      continue
    }

    // A truck that's sent away meanwhile is let off the time that those ahead of it should take.
    if is_early and not longest.takes_pump() and not next.blames_plant and turn < @begun_at(next) {
      next = longest
      for truck in pumped {
        if truck.arrived_at > turn and truck.poured > 0 { break }
        if truck.arrived_at <= turn { turn = max(turn, @done_at(truck, turn)) }
      }
    }

    charged_from = max(turn, next.waits_from) + 1m * @terms.free_minutes
    while charged_from + 1m * (minutes[next.index] + 1) <= next.finished_at {
      minutes[next.index] += 1
    }

    if next.takes_pump() { site_free_at = max(site_free_at, @done_at(next, turn)) }
    queue.retain(truck => truck.index != next.index)
  }

  minutes
}

fn Ledger.charges(self) -> List<Charges> {
  var charges = List.filled(@trips.size, Charges {})
  waited = @minutes_waited()
  for index, trip in @trips {
    record = trip.record else continue
    charges[index] = if record.blames_plant() {
      Charges { concrete: @cost(record.poured) }
    } else {
      Charges {
        concrete: @cost(trip.volume - trip.diverted),
        small_load: if trip.has_fee { @terms.fee } else { 0 },
        waiting: waited[index] * @terms.waiting,
      }
    }
  }

  charges
}

fn Ledger.cost(self, volume: Int) -> Int {
  exact = volume * @terms.price
  exact / 100 + if exact % 100 >= 50 { 1 } else { 0 }
}

fn check_bill(order: Ledger, bill: Reply) {
  charges = order.charges()
  shown = List.filled_by(bill.int_at("lines.size"), at => Charges {
    concrete: hundredths(bill, "lines.{at}.concrete"),
    small_load: hundredths(bill, "lines.{at}.small_load"),
    waiting: hundredths(bill, "lines.{at}.waiting"),
  })

  expect shown == charges
  expect hundredths(bill, "total")
    == charges.sum(line => line.concrete + line.small_load + line.waiting)
}

fn check_order(order: Ledger) {
  shown = plant().get("/orders/{order.id}")
  expect hundredths(shown, "quantity") == order.quantity
  expect hundredths(shown, "remaining") == order.remaining()
  expect shown.int_at("tickets.size") == order.trips.size
  var corrected = copy order
  for at, trip in order.trips {
    corrected = corrected.accepting(at)
    expect shown.json_at("tickets.{at}.has_open_correction") == "{trip.proposed is not none}"
    expect shown.json_at("tickets.{at}.has_small_load_fee") == "{trip.has_fee}"
    expect shown.json_at("tickets.{at}.is_cancelled") == "{trip.is_cancelled}"
  }

  check_bill(order, plant().get("/orders/{order.id}/bill"))
  check_bill(corrected, plant().get("/orders/{order.id}/bill?if_corrected=true"))
}

fn hundredths(reply: Reply, path: Str) -> Int {
  reply.json_at(path).replace(".", "").to_int() else panic("that's a decimal")
}

fn moment(reply: Reply, path: Str) -> Moment { json.decode<Moment>(reply.json_at(path)) }

// Each order has its foreman. `last_tickets` has each truck's latest order and ticket number.
data Plant {
  orders: List<Ledger>,
  foremen: List<TestClient>,
  between: Duration,
  last_tickets: Map<Int, (Int, Int)> = Map(),
}

// Compares a new ticket with the trip that's just been added to its order.
fn Plant.check_ticket(edit self, at: Int, ticket: Reply) {
  order = @orders[at]
  trip = order.trips[order.trips.size - 1]
  expect hundredths(ticket, "volume") == trip.volume and ticket.int_at("truck_id") == trip.truck
  expect moment(ticket, "expires_at") == trip.expires_at
  expect moment(ticket, "expected_at") == trip.expected_at
  expect moment(ticket, "due_at") == trip.due_at
  expect ticket.json_at("has_small_load_fee") == "{trip.has_fee}"
  @last_tickets[trip.truck] = (order.id, order.trips.size)
}

// Batches the next load, in the first free truck of this size.
fn Plant.send(edit self, at: Int, size: Truck = :large, sending: Sending = :when_due) {
  truck = List.filled_by(fleet.size, index => index + 1).first_where(id => {
    fleet[id - 1] == size
      and @orders.all(
        order => order.trips.all(trip => trip.truck != id or not trip.is_on_the_road())
      )
  }) else return

  order = copy @orders[at]
  if order.batching_refusal() is some(code) {
    expect is_refused(plant().get("/orders/{order.id}/next-load"), code)
    expect is_refused(batch(order.id, truck), code)
    return
  }

  planned = order.next_volume(size)
  next = plant().get("/orders/{order.id}/next-load?truck_id={truck}")
  expect hundredths(next, "volume") == planned
  if sending is not :at_once { move_clock(max(moment(next, "batch_at") - Clock.now(), 0s)) }

  volume = if sending is :half_full { planned.ceil_div(2) } else { planned }
  var body = json.object().put("truck_id", truck)
  if sending is :half_full { body = body.put("volume", CubicMetres.units(volume)) }
  asked_at = Clock.now()
  ticket = plant().post("/orders/{order.id}/tickets", body.finish())
  if is_refused(ticket, "too_early") {
    expect sending is :at_once and order.is_too_early(volume, asked_at)
    return
  }

  // The server read its clock at some moment of the request.
  now = moment(ticket, "batched_at")
  expect asked_at <= now <= Clock.now()
  @orders[at].batch(truck, size, volume, now)
  @check_ticket(at, ticket)
}

fn Result.poured_of(self, volume: Int) -> Int {
  match self {
    :poured => volume
    :left(_, :nothing) => 0
    :left(_, :half) => volume / 2
    :left(_, :most) => volume * 9 / 10
  }
}

// What's recorded of a trip that ends this way. This waits until the foreman would send that.
fn await_record(trip: Trip, result: Result, timing: Timing?) -> Record {
  var visit: Visit? = none
  if timing is some(came) {
    arrived_at = trip.expected_at + came.late
    finished_at = arrived_at + came.length
    move_clock(max(finished_at - came.ahead - Clock.now(), 0s))
    visit = Visit { arrived_at, finished_at }
  }

  Record {
    poured: result.poured_of(trip.volume),
    why: if result is :left(why, _) { why } else { none },
    visit,
  }
}

fn outcome_body(record: Record) -> Text {
  var body = json.object().put("poured", CubicMetres.units(record.poured))
  if record.visit is some(visit) {
    times = json.object().put("arrived_at", visit.arrived_at).put("finished_at", visit.finished_at)
    body = body.object("visit", times)
  }

  if record.why is some(why) { body = body.put("reason", why.name) }
  body.finish()
}

// Records a load that's on the road, once its visit is over. With no timing, it never came.
fn Plant.record(edit self, at: Int, result: Result, timing: Timing?, which: Which = :newest) {
  edit order = @orders[at]
  index = order.find(which, trip => trip.is_on_the_road()) else return
  record = await_record(order.trips[index], result, timing)
  order.record(index, record)
  reply = plant().post("/orders/{order.id}/tickets/{index + 1}/outcome", outcome_body(record))
  expect reply.status() == 200
}

fn Plant.client(self, at: Int, side: Side) -> TestClient {
  if side is :plant { plant() } else { @foremen[at] }
}

// Proposes another record for one of the loads that have one.
fn Plant.propose(edit self, at: Int, which: Which, side: Side, result: Result, timing: Timing) {
  by = @client(at, side)
  edit order = @orders[at]
  index = order.find(which, trip => trip.record is not none) else return
  trip = copy order.trips[index]
  new = Proposed { side, record: await_record(trip, result, timing) }
  reply = helpers.propose(by, order.id, outcome_body(new.record), number: index + 1)
  if trip.proposal_refusal(new) is some(code) {
    expect is_refused(reply, code)
  } else {
    expect reply.int_at("number") == trip.proposers.size + 1
    order.propose(index, new)
  }
}

// Answers the open correction of the latest ticket that has one.
fn Plant.answer(edit self, at: Int, verdict: Verdict) {
  index = @orders[at].find(:newest, trip => trip.proposed is not none) else return
  trip = @orders[at].trips[index]
  number = trip.proposers.size
  proposer = trip.proposers[number - 1]
  other: Side = if proposer is :plant { :builder } else { :plant }
  by = @client(at, if verdict is :withdrawn { proposer } else { other })
  reply = helpers.answer(by, @orders[at].id, verdict.name, correction: number, number: index + 1)
  expect reply.text_at("status") == verdict.name
  expect trip.record?.poured == hundredths(reply, "was.poured")
  @orders[at].answer(index, verdict)
}

// Tries to send the newest load that wasn't all poured to the other order.
fn Plant.divert_last(edit self, at: Int) {
  (from, to) = (copy @orders[at], copy @orders[1 - at])
  index = from.find(:newest, trip => trip.record?.why is not none) else return
  trip = from.trips[index]
  is_reloaded = @last_tickets.get(trip.truck) != (from.id, index + 1)

  asked_at = Clock.now()
  offers = plant().get("/orders/{from.id}/tickets/{index + 1}/diversions")
  ticket = divert(from.id, to.id, index + 1)
  is_offered = offers.status() == 200 and offers.int_at("orders.size") == 1
  if is_reloaded or not from.may_divert(index, to) {
    expect ticket.status() == 409 and not is_offered
    return
  }

  // The server read its clock at some moment of each request, so the truck comes between these.
  (soonest, latest) = (trip.leaves_at(asked_at) + @between, trip.leaves_at(Clock.now()) + @between)
  if is_offered {
    offered_at = moment(offers, "orders.0.expected_at")
    expect soonest <= offered_at <= latest
    expect hundredths(offers, "orders.0.volume") == to.takes(trip, offered_at)
  } else {
    expect is_refused(ticket, "too_old")
  }

  if is_refused(ticket, "too_old") {
    expect to.takes(trip, latest) == 0
    return
  }

  expected_at = moment(ticket, "expected_at")
  expect soonest <= expected_at <= latest
  @orders.edit_two(at, 1 - at, (giver, taker) => giver.divert(index, edit taker, expected_at))
  @check_ticket(1 - at, ticket)
}

// Tries to cancel one of the trips that haven't been.
fn Plant.cancel(edit self, at: Int, which: Which) {
  edit order = @orders[at]
  index = order.find(which, trip => not trip.is_cancelled) else return
  (ends_at, asked_at) = (order.trips[index].cancelling_ends_at(), Clock.now())
  reply = cancel(order.id, index + 1)
  if order.cancelling_refusal(index) is some(code) {
    expect is_refused(reply, code)
  } else if is_refused(reply, "too_late") {
    // The server read its clock at some moment of the request.
    expect Clock.now() > ends_at
  } else {
    expect reply.status() == 200 and asked_at <= ends_at
    order.trips[index].is_cancelled = true
  }
}

// Calls for this much more than has been supplied.
fn Plant.call_quantity(edit self, at: Int, extra: Int) {
  edit order = @orders[at]
  quantity = max(order.supplied() + extra, 0)
  body = json.object().put("quantity", CubicMetres.units(quantity)).put("is_final", false)
  reply = plant().put("/orders/{order.id}/quantity", body.finish())
  if order.quantity_refusal(quantity) is some(code) {
    expect is_refused(reply, code)
  } else {
    order.call_quantity(quantity)
  }
}

fn Plant.postpone(edit self, at: Int) {
  edit order = @orders[at]
  order.starts_at = Clock.now() + 45m
  body = json.object().put("starts_at", order.starts_at).finish()
  expect plant().put("/orders/{order.id}/start", body).status() == 200
}

fn Plant.act(edit self, action: Action) {
  match action {
    :send(site, truck, sending) => @send(Int(site), truck, sending)
    :record(site, result, timing) => @record(Int(site), result, timing)
    :deliver(site, result, timing) => {
      @send(Int(site))
      @record(Int(site), result, timing)
    }
    :deliver_two(site, result, first_timing, second_timing) => {
      @send(Int(site))
      @send(Int(site), sending: :at_once)
      @record(Int(site), :poured, second_timing)
      @record(Int(site), result, first_timing)
    }
    :top_up(site, extra, result, timing) => {
      @send(Int(site))
      @call_quantity(Int(site), extra)
      @send(Int(site), sending: :at_once)
      @record(Int(site), :poured, timing)
      @record(Int(site), result, timing)
    }
    :turn_away(site, why, portion, timing) => {
      @send(Int(site))
      @record(Int(site), :left(why, portion), timing)
      @divert_last(Int(site))
    }
    :call_off(site, why) => {
      @send(Int(site))
      @record(Int(site), :left(why, :nothing), none)
      @divert_last(Int(site))
    }
    :call_off_oldest(site, why) => @record(Int(site), :left(why, :nothing), none, :oldest)
    :divert_last(site) => @divert_last(Int(site))
    :call_quantity(site, extra) => @call_quantity(Int(site), extra)
    :propose(site, which, side, result, timing) => @propose(Int(site), which, side, result, timing)
    :answer(site, verdict) => @answer(Int(site), verdict)
    :correct(site, which, side, result, timing) => {
      @propose(Int(site), which, side, result, timing)
      @answer(Int(site), :accepted)
    }
    :cancel(site, which) => @cancel(Int(site), which)
    :postpone(site) => @postpone(Int(site))
    :pass_time => move_clock(35m)
    :crash => {
      kill()
      start([])
    }
  }
}

// Accepts what's proposed, pours what's on the road, calls that the final quantity, and invoices
// it.
fn Plant.close(edit self, at: Int) {
  while @orders[at].trips.any(trip => trip.proposed is not none) { @answer(at, :accepted) }
  while @orders[at].trips.any(trip => trip.is_on_the_road()) { @record(at, :poured, :long) }
  order = @orders[at]
  body = json.object().put("quantity", CubicMetres.units(order.supplied())).put("is_final", true)
  expect plant().put("/orders/{order.id}/quantity", body.finish()).status() == 200
  check_bill(order, plant().post("/orders/{order.id}/invoice", ""))
}

fn set_terms(terms: Terms) {
  tariff = json.object()
    .put("minimum_load", CubicMetres.units(terms.minimum))
    .put("small_load_fee", Money.units(terms.fee))
    .put("free_minutes", terms.free_minutes)
    .put("waiting_per_minute", Money.units(terms.waiting))
  expect plant().put("/tariff", tariff.finish()).status() == 204
  price = json.object().put("price", Money.units(terms.price))
  expect plant().put("/mixes/{terms.mix_id}/price", price.finish()).status() == 204
}

fn place_order(
  builder: Builder,
  quantity: Int,
  terms: Terms,
  pace: Pace,
  distance: Distance,
) -> Ledger {
  set_terms(terms)
  body = order_body(builder, CubicMetres.units(quantity), terms.mix_id, pace.rate)
  Ledger {
    id: builder.buyer.post("/orders", body).int_at("id"),
    terms,
    rate: pace.rate,
    drive: 1m * distance.minutes,
    starts_at: json.decode<Moment>(`"2027-03-01T09:30:00Z"`),
    quantity,
  }
}

fn open_day(setting: Setting) -> Plant {
  open_plant()
  expect plant().post("/trucks", `{"name":"T6","capacity":3}`).status() == 201
  (first, second) = setting.distances
  (ann, bo) = (add_builder("ann", first.minutes), add_builder("bo", second.minutes))
  if setting.has_shortcut { set_travel(ann, bo, 10) }
  Plant {
    orders: [
      place_order(ann, 1700, first_terms, setting.paces.0, first),
      place_order(bo, 1000, second_terms, setting.paces.1, second),
    ],
    foremen: [ann.foreman, bo.foreman],
    between: if setting.has_shortcut { 10m } else { 1m * (first.minutes + second.minutes) },
  }
}

fn run_day(setting: Setting, day: [Action]) {
  test_db.run(main.main, database.Migrations.steps, () => {
    var model = open_day(setting)
    set_terms(later_terms)
    for action in day {
      model.act(action)
      for order in model.orders { check_order(order) }
    }

    for at in 0..2 { model.close(at) }
  })
}

test "the server agrees with a plain ledger" (setting: Setting, day: Day) {
  set_time_limit(5m)
  run_day(setting, day)
}

// A load is recorded and another record proposed, and the day goes on before any answer.
data Dispute {
  recorded: Result,
  which: Which,
  side: Side,
  proposed: Result,
  timing: Timing,
  meanwhile: Action,
  verdict: Verdict?,
}

type Disputes = List<Dispute> where it.size <= 4

test "the server agrees with the ledger on a day of disputes" (
  setting: Setting,
  disputes: Disputes,
) {
  set_time_limit(5m)
  var day = List<Action>()
  for dispute in disputes {
    day.push(:deliver(:first, dispute.recorded, :long))
    day.push(:propose(:first, dispute.which, dispute.side, dispute.proposed, dispute.timing))
    day.push(dispute.meanwhile)
    if dispute.verdict is some(verdict) { day.push(:answer(:first, verdict)) }
  }

  run_day(setting, day)
}

// A ticket is issued, and the day goes on a little before it's cancelled.
data Mistake { truck: Truck, is_half_full: Bool, called_off: Why?, extra: Extra? }

type Mistakes = List<Mistake> where it.size <= 3

test "the server agrees with the ledger on a day of mistakes" (
  setting: Setting,
  first: Result,
  mistakes: Mistakes,
) {
  set_time_limit(5m)
  var day: List<Action> = [:deliver(:first, first, :brief), :send(:first, :mini, :when_due)]
  for mistake in mistakes {
    day.push(:send(:first, mistake.truck, if mistake.is_half_full { :half_full } else { :at_once }))
    if mistake.called_off is some(why) { day.push(:call_off_oldest(:first, why)) }
    if mistake.extra is some(extra) { day.push(:call_quantity(:first, extra)) }
  }

  for _ in mistakes { day.push(:cancel(:first, :newest)) }

  // A small last load shows whether the order is excused.
  day.push(:call_quantity(:first, 100))
  day.push(:deliver(:first, :poured, :brief))
  run_day(setting, day)
}

test "a load that was recorded as poured is corrected, and then diverted" {
  setting = Setting { paces: (:steady, :steady), distances: (:near, :near), has_shortcut: true }
  run_day(setting, [
    :deliver(:first, :poured, :long),
    :correct(:first, :oldest, :plant, :left(each(Why.all), :half), :brief),
    :divert_last(:first),
    :deliver(:first, :poured, :brief),
  ])
}

test "a load goes there and back, and a shortfall is excused after a crash" {
  setting = Setting {
    paces: (:steady, :steady),
    distances: (:middling, :middling),
    has_shortcut: true,
  }

  run_day(setting, [
    :turn_away(:first, :site_not_ready, :nothing, :brief),
    :record(:second, :left(:not_needed, :half), :brief),
    :divert_last(:second),
    :record(:first, :left(:off_spec, :most), :brief),
    :call_quantity(:first, 150),
    :crash,
    :deliver(:first, :poured, :brief),
    :call_quantity(:first, 50),
    :deliver(:first, :poured, :brief),
  ])
}

test "a far site keeps a load waiting, and what's left of it is poured at a near one" {
  setting = Setting { paces: (:steady, :brisk), distances: (:far, :near), has_shortcut: false }
  run_day(setting, [
    :turn_away(:first, :site_not_ready, :half, each(:delayed, :still_there)),
    :record(:second, :poured, :long),
    :deliver_two(:first, :poured, :long, :long),
  ])
}

test "a truck that's sent early gets to the site before the one that's due" {
  setting = Setting { paces: (:steady, :steady), distances: (:near, :near), has_shortcut: false }
  run_day(setting, [:deliver_two(:second, :poured, :delayed, each(:brief, :long))])
}

test "a top-up is poured before the load ahead of it is recorded" {
  setting = Setting { paces: (:steady, :steady), distances: (:near, :near), has_shortcut: false }
  why: Why = each(:off_spec, :site_not_ready)
  run_day(setting, [:top_up(:first, 100, :left(why, :most), :brief), :crash])
}

test "the quantity comes down after a full truck, or one that held some back" {
  setting = Setting { paces: (:steady, :steady), distances: (:near, :near), has_shortcut: false }
  site: Site = each(:first, :second)
  run_day(setting, [
    :deliver(site, :poured, :brief),
    :call_quantity(site, 200),
    :crash,
    :deliver(site, :poured, :brief),
  ])
}

test "a truck waits behind one that has broken down" {
  setting = Setting { paces: (:steady, :brisk), distances: (:near, :near), has_shortcut: false }
  run_day(setting, [
    :pass_time,
    :deliver_two(:second, :left(:breakdown, each(:nothing, :half)), :long, :delayed),
  ])
}

test "a load is refused at the gate while the one before it is being poured" {
  setting = Setting { paces: (:steady, :steady), distances: (:near, :near), has_shortcut: true }
  run_day(setting, [
    :send(:first, :large, :when_due),
    :deliver(:first, :left(each(:late, :breakdown), each(:nothing, :half)), :brief),
    :send(:first, :large, :at_once),
  ])
}
