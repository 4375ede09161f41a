// Runs generated days at the plant on the real server, beside a plain ledger that's written from
// the spec and NOTES.md, and calls nothing in rules/. Volumes are in hundredths of a cubic metre.
import json
import keys
import server/db { Schema }
import server/scenarios { Reply, kill, move_clock, start }
import server/test_db
import ./database
import ./helpers { add_builder, batch, divert, is_refused, open_plant, plant, set_travel }
import ./main
import ./rules/units { CubicMetres }

with scenarios
with keys.Keys, KeyChecks = helpers.server_keys()

// Orders 1 and 2 are for C30 and C20, at two builders' sites that are 10 minutes apart.
type Site = first | second
type Why = not_needed | site_not_ready | late | off_spec
type Portion = nothing | half | most
type Result = poured | left(Why, Portion)
type Extra = Int where -300 <= it <= 900

type Action =
  | send(Site)
  | record(Site, Result)
  | deliver(Site, Result)
  | turn_away(Site, Why, Portion)
  | divert_last(Site)
  | call_quantity(Site, Extra)
  | pass_time
  | crash

type Day = List<Action> where it.size <= 14

data Trip {
  truck: Int,
  volume: Int,
  strength: Int,
  expires_at: Moment,
  has_fee: Bool,
  poured: Int? = none,
  why: Why? = none,
  diverted: Int = 0,
}

data Ledger {
  id: Int,
  strength: Int,
  quantity: Int,
  trips: List<Trip> = [],
  is_excused: Bool = false,
}

fn Ledger.supplied(self) -> Int { @trips.sum(trip => trip.poured else trip.volume) }
fn Ledger.remaining(self) -> Int { max(@quantity - @supplied(), 0) }

// In cents, at 100.00 a cubic metre. No truck stays long enough to be charged for waiting.
fn Trip.cost(self) -> Int {
  poured = @poured else return 0
  if @why is some(:late | :off_spec) { return poured * 100 }
  (@volume - @diverted) * 100 + if @has_fee { 7500 } else { 0 }
}

fn hundredths(reply: Reply, path: Str) -> Int {
  reply.json_at(path).replace(".", "").to_int() else panic("that's a decimal")
}

// `last_tickets` has each truck's latest order and ticket number.
data Plant { orders: List<Ledger>, last_tickets: Map<Int, (Int, Int)> = Map() }

fn Plant.add_trip(edit self, at: Int, trip: Trip) {
  edit order = @orders[at]
  expect 0 < trip.volume <= order.remaining()
  order.trips.push(trip)
  @last_tickets[trip.truck] = (order.id, order.trips.size)
}

// Waits until the next load is due, and batches it in the first free truck of 8 m³.
fn Plant.send(edit self, at: Int) {
  truck = [1, 2, 3, 4].first_where(id => {
    @orders.all(order => order.trips.all(trip => trip.truck != id or trip.poured is not none))
  }) else return

  order = copy @orders[at]
  if order.remaining() == 0 {
    expect is_refused(batch(order.id, truck), "nothing_to_batch")
    return
  }

  batch_at = plant().get("/orders/{order.id}/next-load").json_at("batch_at")
  move_clock(max(json.decode<Moment>(batch_at) - Clock.now(), 0s))
  ticket = batch(order.id, truck)
  volume = hundredths(ticket, "volume")
  expect volume
    == if order.remaining() <= 800 { order.remaining() } else { min(800, order.remaining() - 400) }

  has_fee = volume < 400 and not order.is_excused
  expect ticket.json_at("has_small_load_fee") == "{has_fee}"
  @add_trip(at, Trip {
    truck,
    volume,
    strength: order.strength,
    expires_at: Clock.now() + 90m,
    has_fee,
  })

  if @orders[at].remaining() == 0 { @orders[at].is_excused = false }
}

// Records the newest load that's on the road.
fn Plant.record(edit self, at: Int, result: Result) {
  edit order = @orders[at]
  index = order.trips.find_last_where(trip => trip.poured is none) else return
  (volume, was_remaining) = (order.trips[index].volume, order.remaining())
  poured = match result {
    :poured => volume
    :left(_, :nothing) => 0
    :left(_, :half) => volume / 2
    :left(_, :most) => volume * 9 / 10
  }

  visit = json.object().put("arrived_at", Clock.now()).put("finished_at", Clock.now())
  var body = json.object().put("poured", CubicMetres.units(poured)).object("visit", visit)
  order.trips[index].poured = poured
  if result is :left(why, _) {
    body = body.put("reason", why.name)
    order.trips[index].why = why
    if why is :late | :off_spec { order.is_excused = true }
    if why is :not_needed {
      order.quantity = min(order.quantity, order.supplied() + was_remaining)
    }
  }

  expect plant().post("/orders/{order.id}/tickets/{index + 1}/outcome", body.finish()).status()
    == 200
}

// Tries to send the newest load that wasn't all poured to the other order.
fn Plant.divert_last(edit self, at: Int) {
  (from, to) = (copy @orders[at], copy @orders[1 - at])
  index = from.trips.find_last_where(trip => trip.why is not none) else return
  trip = from.trips[index]
  is_allowed = trip.why is not some(:off_spec)
    and @last_tickets.get(trip.truck) == (from.id, index + 1)
    and trip.strength >= to.strength
    and to.remaining() > 0
    and Clock.now() + 10m < trip.expires_at

  offers = plant().get("/orders/{from.id}/tickets/{index + 1}/diversions")
  ticket = divert(from.id, to.id, index + 1)
  expect (offers.status() == 200 and offers.int_at("orders.size") == 1) == (ticket.status() == 201)
  if not is_allowed {
    expect ticket.status() == 409
    return
  }

  // Only a queue at the other site, or the last seconds of the load's life, can stop it now.
  if is_refused(ticket, "too_old") {
    expect to.trips.any(other => other.poured is none) or Clock.now() + 10m + 5s > trip.expires_at
    return
  }

  volume = hundredths(ticket, "volume")
  expect volume <= trip.volume - (trip.poured else 0)
  expect Clock.now() + 10m + 2250ms * volume <= trip.expires_at + 1s  // at 16 m³ an hour
  @orders[at].trips[index].diverted = volume
  @add_trip(1 - at, Trip { ..trip, volume, has_fee: false, poured: none, why: none, diverted: 0 })
  @orders[1 - at].is_excused = @orders[1 - at].remaining() > 0
}

// Calls for this much more than has been supplied.
fn Plant.call_quantity(edit self, at: Int, extra: Int) {
  edit order = @orders[at]
  quantity = max(order.supplied() + extra, 0)
  body = json.object().put("quantity", CubicMetres.units(quantity)).put("is_final", false)
  reply = plant().put("/orders/{order.id}/quantity", body.finish())
  if quantity < order.trips.sum(trip => trip.poured else 0) {
    expect is_refused(reply, "less_than_poured")
  } else {
    order.quantity = quantity
  }
}

fn Plant.act(edit self, action: Action) {
  match action {
    :send(site) => @send(Int(site))
    :record(site, result) => @record(Int(site), result)
    :deliver(site, result) => {
      @send(Int(site))
      @record(Int(site), result)
    }
    :turn_away(site, why, portion) => {
      @send(Int(site))
      @record(Int(site), :left(why, portion))
      @divert_last(Int(site))
    }
    :divert_last(site) => @divert_last(Int(site))
    :call_quantity(site, extra) => @call_quantity(Int(site), extra)
    :pass_time => move_clock(35m)
    :crash => {
      kill()
      start([])
    }
  }
}

fn run_day(day: [Action]) {
  test_db.run(main.main, database.Migrations.steps, () => {
    open_plant()
    (ann, bo) = (add_builder("ann"), add_builder("bo"))
    set_travel(ann, bo, 10)
    var model = Plant {
      orders: [
        Ledger { id: ann.order(17), strength: 30, quantity: 1700 },
        Ledger { id: bo.order(10, mix_id: 3), strength: 20, quantity: 1000 },
      ],
    }

    for action in day {
      model.act(action)
      for order in model.orders {
        shown = plant().get("/orders/{order.id}")
        expect hundredths(shown, "quantity") == order.quantity
        expect hundredths(shown, "remaining") == order.remaining()
        expect shown.int_at("tickets.size") == order.trips.size
        expect hundredths(plant().get("/orders/{order.id}/bill"), "total")
          == order.trips.sum(trip => trip.cost())
      }
    }
  })
}

test "the server agrees with a plain ledger" (day: Day) {
  set_time_limit(5m)
  run_day(day)
}

test "a load goes there and back, and a shortfall is excused after a crash" {
  run_day([
    :turn_away(:first, :site_not_ready, :nothing),
    :record(:second, :left(:not_needed, :half)),
    :divert_last(:second),
    :record(:first, :left(:off_spec, :most)),
    :call_quantity(:first, 150),
    :crash,
    :deliver(:first, :poured),
    :call_quantity(:first, 50),
    :deliver(:first, :poured),
  ])
}
