// Plays a day on the real server. Each action is also entered in the ledger, and the server's
// replies are compared with that.
import json
import server/scenarios { Reply, TestClient, kill, move_clock, start }
import /src/helpers {
  Builder, add_builder, batch, cancel, divert, is_refused, order_body, plant, set_travel,
  with_plant,
}
import /src/rules/units { CubicMetres, Money }
import ./actions {
  Action, Distance, Pace, Result, Sending, Setting, Side, Timing, Truck, Verdict, Which,
}
import ./charges { Charges, charges_of }
import ./ledger { Ledger, Proposed, Record, Terms, Trip, Visit }

// Each order has its foreman. `last_tickets` has each truck's latest order and ticket number.
data Runner {
  orders: List<Ledger>,
  foremen: List<TestClient>,
  between: Duration,
  last_tickets: Map<Int, (Int, Int)> = Map(),
}

pub fn run_day(setting: Setting, day: [Action]) {
  with_plant(() => {
    var runner = open_day(setting)
    set_terms(later_terms)
    for action in day {
      runner.act(action)
      for order in runner.orders { check_order(order) }
    }

    for at in 0..2 { runner.close(at) }
  })
}

// ## Setting up

// The plant's trucks, whose ids start at 1.
const fleet: List<Truck> = [:large, :large, :large, :large, :medium, :mini]

const first_terms = Terms {
  mix_id: 1,
  strength: 30,
  price: 11_235,
  minimum: 400,
  fee: 7500,
  free_minutes: 30,
  waiting: 150,
}

const second_terms = Terms {
  mix_id: 3,
  strength: 20,
  price: 8749,
  minimum: 450,
  fee: 6050,
  free_minutes: 10,
  waiting: 225,
}

// Neither order should notice these.
const later_terms = Terms {
  mix_id: 1,
  strength: 30,
  price: 20_000,
  minimum: 700,
  fee: 50_000,
  free_minutes: 0,
  waiting: 900,
}

fn set_terms(terms: Terms) {
  tariff = json.object()
    .put("minimum_load", CubicMetres.units(terms.minimum))
    .put("small_load_fee", Money.units(terms.fee))
    .put("free_minutes", terms.free_minutes)
    .put("waiting_per_minute", Money.units(terms.waiting))
  expect plant().put("/tariff", tariff.finish()).status() == 204
  price = json.object().put("price", Money.units(terms.price))
  expect plant().put("/mixes/{terms.mix_id}/price", price.finish()).status() == 204
}

fn place_order(
  builder: Builder,
  quantity: Int,
  terms: Terms,
  pace: Pace,
  distance: Distance,
) -> Ledger {
  set_terms(terms)
  body = order_body(builder, CubicMetres.units(quantity), terms.mix_id, pace.rate)
  Ledger {
    id: builder.buyer.post("/orders", body).int_at("id"),
    terms,
    rate: pace.rate,
    drive: 1m * distance.minutes,
    starts_at: helpers.at("09:30"),
    quantity,
  }
}

fn open_day(setting: Setting) -> Runner {
  expect plant().post("/trucks", `{"name":"T6","capacity":3}`).status() == 201
  (first, second) = setting.distances
  (ann, bo) = (add_builder("ann", first.minutes), add_builder("bo", second.minutes))
  if setting.has_shortcut { set_travel(ann, bo, 10) }
  Runner {
    orders: [
      place_order(ann, 1700, first_terms, setting.paces.0, first),
      place_order(bo, 1000, second_terms, setting.paces.1, second),
    ],
    foremen: [ann.foreman, bo.foreman],
    between: if setting.has_shortcut { 10m } else { 1m * (first.minutes + second.minutes) },
  }
}

// ## Sending requests

fn Runner.act(edit self, action: Action) {
  match action {
    :send(site, truck, sending) => @send(Int(site), truck, sending)
    :record(site, result, timing) => @record(Int(site), result, timing)
    :deliver(site, result, timing) => {
      @send(Int(site))
      @record(Int(site), result, timing)
    }
    :deliver_two(site, result, first_timing, second_timing) => {
      @send(Int(site))
      @send(Int(site), sending: :at_once)
      @record(Int(site), :poured, second_timing)
      @record(Int(site), result, first_timing)
    }
    :top_up(site, extra, result, timing) => {
      @send(Int(site))
      @call_quantity(Int(site), extra)
      @send(Int(site), sending: :at_once)
      @record(Int(site), :poured, timing)
      @record(Int(site), result, timing)
    }
    :turn_away(site, why, portion, timing) => {
      @send(Int(site))
      @record(Int(site), :left(why, portion), timing)
      @divert_last(Int(site))
    }
    :call_off(site, why) => {
      @send(Int(site))
      @record(Int(site), :left(why, :nothing), none)
      @divert_last(Int(site))
    }
    :call_off_oldest(site, why) => @record(Int(site), :left(why, :nothing), none, :oldest)
    :divert_last(site) => @divert_last(Int(site))
    :call_quantity(site, extra) => @call_quantity(Int(site), extra)
    :propose(site, which, side, result, timing) => @propose(Int(site), which, side, result, timing)
    :answer(site, verdict) => @answer(Int(site), verdict)
    :correct(site, which, side, result, timing) => {
      @propose(Int(site), which, side, result, timing)
      @answer(Int(site), :accepted)
    }
    :cancel(site, which) => @cancel(Int(site), which)
    :postpone(site) => @postpone(Int(site))
    :pass_time => move_clock(35m)
    :crash => {
      kill()
      start([])
    }
  }
}

// Batches the next load, in the first free truck of this size.
fn Runner.send(edit self, at: Int, size: Truck = :large, sending: Sending = :when_due) {
  truck = List.filled_by(fleet.size, index => index + 1).first_where(id => {
    fleet[id - 1] == size
      and @orders.all(
        order => order.trips.all(trip => trip.truck != id or not trip.is_on_the_road())
      )
  }) else return

  order = copy @orders[at]
  if order.batching_refusal() is some(code) {
    expect is_refused(plant().get("/orders/{order.id}/next-load"), code)
    expect is_refused(batch(order.id, truck), code)
    return
  }

  planned = order.next_volume(size)
  next = plant().get("/orders/{order.id}/next-load?truck_id={truck}")
  expect hundredths(next, "volume") == planned
  if sending is not :at_once { move_clock(max(moment(next, "batch_at") - Clock.now(), 0s)) }

  volume = if sending is :half_full { planned.ceil_div(2) } else { planned }
  var body = json.object().put("truck_id", truck)
  if sending is :half_full { body = body.put("volume", CubicMetres.units(volume)) }
  asked_at = Clock.now()
  ticket = plant().post("/orders/{order.id}/tickets", body.finish())
  if is_refused(ticket, "too_early") {
    expect sending is :at_once and order.is_too_early(volume, asked_at)
    return
  }

  // The server read its clock at some moment of the request.
  now = moment(ticket, "batched_at")
  expect asked_at <= now <= Clock.now()
  @orders[at].batch(truck, size, volume, now)
  @check_ticket(at, ticket)
}

// What's recorded of a trip that ends this way. This waits until the foreman would send that.
fn await_record(trip: Trip, result: Result, timing: Timing?) -> Record {
  var visit: Visit? = none
  if timing is some(came) {
    arrived_at = trip.expected_at + came.late
    finished_at = arrived_at + came.length
    move_clock(max(finished_at - came.ahead - Clock.now(), 0s))
    visit = Visit { arrived_at, finished_at }
  }

  Record {
    poured: result.poured_of(trip.volume),
    why: if result is :left(why, _) { why } else { none },
    visit,
  }
}

fn outcome_body(record: Record) -> Text {
  var body = json.object().put("poured", CubicMetres.units(record.poured))
  if record.visit is some(visit) {
    times = json.object().put("arrived_at", visit.arrived_at).put("finished_at", visit.finished_at)
    body = body.object("visit", times)
  }

  if record.why is some(why) { body = body.put("reason", why.name) }
  body.finish()
}

// Records a load that's on the road, once its visit is over. With no timing, it never came.
fn Runner.record(edit self, at: Int, result: Result, timing: Timing?, which: Which = :newest) {
  edit order = @orders[at]
  index = order.find(which, trip => trip.is_on_the_road()) else return
  record = await_record(order.trips[index], result, timing)
  order.record(index, record)
  reply = plant().post("/orders/{order.id}/tickets/{index + 1}/outcome", outcome_body(record))
  expect reply.status() == 200
}

fn Runner.client(self, at: Int, side: Side) -> TestClient {
  if side is :plant { plant() } else { @foremen[at] }
}

// Proposes another record for one of the loads that have one.
fn Runner.propose(edit self, at: Int, which: Which, side: Side, result: Result, timing: Timing) {
  by = @client(at, side)
  edit order = @orders[at]
  index = order.find(which, trip => trip.record is not none) else return
  trip = copy order.trips[index]
  new = Proposed { side, record: await_record(trip, result, timing) }
  reply = helpers.propose(by, order.id, outcome_body(new.record), number: index + 1)
  if trip.proposal_refusal(new) is some(code) {
    expect is_refused(reply, code)
  } else {
    expect reply.int_at("number") == trip.proposers.size + 1
    order.propose(index, new)
  }
}

// Answers the open correction of the latest ticket that has one.
fn Runner.answer(edit self, at: Int, verdict: Verdict) {
  index = @orders[at].find(:newest, trip => trip.proposed is not none) else return
  trip = @orders[at].trips[index]
  number = trip.proposers.size
  proposer = trip.proposers[number - 1]
  other: Side = if proposer is :plant { :builder } else { :plant }
  by = @client(at, if verdict is :withdrawn { proposer } else { other })
  reply = helpers.answer(by, @orders[at].id, verdict.name, correction: number, number: index + 1)
  expect reply.text_at("status") == verdict.name
  expect trip.record?.poured == hundredths(reply, "was.poured")
  @orders[at].answer(index, verdict)
}

// Tries to send the newest load that wasn't all poured to the other order.
fn Runner.divert_last(edit self, at: Int) {
  (from, to) = (copy @orders[at], copy @orders[1 - at])
  index = from.find(:newest, trip => trip.record?.why is not none) else return
  trip = from.trips[index]
  is_reloaded = @last_tickets.get(trip.truck) != (from.id, index + 1)

  asked_at = Clock.now()
  offers = plant().get("/orders/{from.id}/tickets/{index + 1}/diversions")
  ticket = divert(from.id, to.id, index + 1)
  is_offered = offers.status() == 200 and offers.int_at("orders.size") == 1
  if is_reloaded or not from.may_divert(index, to) {
    expect ticket.status() == 409 and not is_offered
    return
  }

  // The server read its clock at some moment of each request, so the truck comes between these.
  (soonest, latest) = (trip.leaves_at(asked_at) + @between, trip.leaves_at(Clock.now()) + @between)
  if is_offered {
    offered_at = moment(offers, "orders.0.expected_at")
    expect soonest <= offered_at <= latest
    expect hundredths(offers, "orders.0.volume") == to.takes(trip, offered_at)
  } else {
    expect is_refused(ticket, "too_old")
  }

  if is_refused(ticket, "too_old") {
    expect to.takes(trip, latest) == 0
    return
  }

  expected_at = moment(ticket, "expected_at")
  expect soonest <= expected_at <= latest
  @orders.edit_two(at, 1 - at, (giver, taker) => giver.divert(index, edit taker, expected_at))
  @check_ticket(1 - at, ticket)
}

// Tries to cancel one of the trips that haven't been.
fn Runner.cancel(edit self, at: Int, which: Which) {
  edit order = @orders[at]
  index = order.find(which, trip => not trip.is_cancelled) else return
  (ends_at, asked_at) = (order.trips[index].cancelling_ends_at(), Clock.now())
  reply = cancel(order.id, index + 1)
  if order.cancelling_refusal(index) is some(code) {
    expect is_refused(reply, code)
  } else if is_refused(reply, "too_late") {
    // The server read its clock at some moment of the request.
    expect Clock.now() > ends_at
  } else {
    expect reply.status() == 200 and asked_at <= ends_at
    order.trips[index].is_cancelled = true
  }
}

// Calls for this much more than has been supplied.
fn Runner.call_quantity(edit self, at: Int, extra: Int) {
  edit order = @orders[at]
  quantity = max(order.supplied() + extra, 0)
  body = json.object().put("quantity", CubicMetres.units(quantity)).put("is_final", false)
  reply = plant().put("/orders/{order.id}/quantity", body.finish())
  if order.quantity_refusal(quantity) is some(code) {
    expect is_refused(reply, code)
  } else {
    order.call_quantity(quantity)
  }
}

fn Runner.postpone(edit self, at: Int) {
  edit order = @orders[at]
  order.starts_at = Clock.now() + 45m
  body = json.object().put("starts_at", order.starts_at).finish()
  expect plant().put("/orders/{order.id}/start", body).status() == 200
}

// Accepts what's proposed, pours what's on the road, calls that the final quantity, and invoices
// it.
fn Runner.close(edit self, at: Int) {
  while @orders[at].trips.any(trip => trip.proposed is not none) { @answer(at, :accepted) }
  while @orders[at].trips.any(trip => trip.is_on_the_road()) { @record(at, :poured, :long) }
  order = @orders[at]
  body = json.object().put("quantity", CubicMetres.units(order.supplied())).put("is_final", true)
  expect plant().put("/orders/{order.id}/quantity", body.finish()).status() == 200
  check_bill(order, helpers.invoice(order.id))
}

// ## Comparing replies

// Compares a new ticket with the trip that's just been added to its order.
fn Runner.check_ticket(edit self, at: Int, ticket: Reply) {
  order = @orders[at]
  trip = order.trips[order.trips.size - 1]
  expect hundredths(ticket, "volume") == trip.volume and ticket.int_at("truck_id") == trip.truck
  expect moment(ticket, "expires_at") == trip.expires_at
  expect moment(ticket, "expected_at") == trip.expected_at
  expect moment(ticket, "due_at") == trip.due_at
  expect ticket.json_at("has_small_load_fee") == "{trip.has_fee}"
  @last_tickets[trip.truck] = (order.id, order.trips.size)
}

fn check_order(order: Ledger) {
  shown = plant().get("/orders/{order.id}")
  expect hundredths(shown, "quantity") == order.quantity
  expect hundredths(shown, "remaining") == order.remaining()
  expect shown.int_at("tickets.size") == order.trips.size
  var corrected = copy order
  for at, trip in order.trips {
    corrected = corrected.accepting(at)
    expect shown.json_at("tickets.{at}.has_open_correction") == "{trip.proposed is not none}"
    expect shown.json_at("tickets.{at}.has_small_load_fee") == "{trip.has_fee}"
    expect shown.json_at("tickets.{at}.is_cancelled") == "{trip.is_cancelled}"
  }

  check_bill(order, plant().get("/orders/{order.id}/bill"))
  check_bill(corrected, plant().get("/orders/{order.id}/bill?if_corrected=true"))
}

fn check_bill(order: Ledger, bill: Reply) {
  expected = charges_of(order)
  shown = List.filled_by(bill.int_at("lines.size"), at => Charges {
    concrete: hundredths(bill, "lines.{at}.concrete"),
    small_load: hundredths(bill, "lines.{at}.small_load"),
    waiting: hundredths(bill, "lines.{at}.waiting"),
  })

  expect shown == expected
  expect hundredths(bill, "total")
    == expected.sum(line => line.concrete + line.small_load + line.waiting)
}

fn hundredths(reply: Reply, path: Str) -> Int {
  reply.json_at(path).replace(".", "").to_int() else panic("that's a decimal")
}

fn moment(reply: Reply, path: Str) -> Moment { json.decode<Moment>(reply.json_at(path)) }
