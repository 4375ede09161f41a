import json
import keys
import tasks
import server/scenarios { move_clock }
import /src/helpers {
  Builder, add_builder, add_slow_mix, at, batch, divert, invoice, is_refused, outcome, plant,
  record_visit, tariff_body, total, wait_until, with_ann, with_plant,
}
import /src/rules/units { CubicMetres }

with scenarios
with keys.Keys, KeyChecks = helpers.server_keys()

test "a bill has concrete, small loads and waiting, at the prices of the day of the order" {
  with_plant(() => {
    (ann, bo) = (add_builder("ann"), add_builder("bo"))
    id = ann.order(8)
    _ = plant().put("/mixes/1/price", `{"price":200}`)
    _ = plant().put("/tariff", tariff_body.replace("75", "500"))

    // The plant leaves it 1 short, and makes that up. Then the foreman wants half a metre more.
    _ = batch(id, truck: 1)
    move_clock(1h)
    _ = ann.record(id, 1, outcome(7, "short_load", "09:30", "10:00"))
    _ = batch(id, truck: 1)
    move_clock(1h)
    _ = ann.record(id, 2, outcome(1, none, "10:10", "11:00"))
    _ = ann.call_final(id, 8.5)
    _ = batch(id, truck: 1)
    move_clock(1h)
    _ = ann.record(id, 3, outcome(0.5, none, "11:20", "11:30"))

    bill = ann.buyer.get("/orders/{id}/bill")
    expect bill.json_at("lines.0.concrete") == "700.00"
    expect bill.json_at("lines.1.small_load") == "0.00"
      and bill.json_at("lines.1.waiting") == "13.50"
    expect bill.json_at("lines.2.small_load") == "75.00"
    expect bill.json_at("total") == "938.50"
    expect ann.foreman.get("/orders/{id}/bill").status() == 403
    expect bo.buyer.get("/orders/{id}/bill").status() == 404
    expect ann.buyer.get("/orders/{ann.order(8)}/bill").json_at("price") == "200.00"
  })
}

test "the plant invoices a complete order once, and then nothing changes it" {
  with_plant(() => {
    ann = add_builder("ann")
    (id, other) = (ann.order(8), ann.order(8))
    _ = batch(id, truck: 1)
    move_clock(45m)
    expect is_refused(invoice(id), "not_complete")
    expect ann.record(id, 1, outcome(6, "not_needed", "09:30", "09:45")).text_at("status")
      == "awaiting_final"
    expect is_refused(invoice(id), "not_complete")
    expect ann.call_final(id, 6).text_at("status") == "complete"

    expect ann.buyer.post("/orders/{id}/invoice", "").status() == 403
    issued = invoice(id)
    expect issued.json_at("total") == "800.00"
    expect ann.foreman.get("/orders/{id}").text_at("status") == "invoiced"

    expect is_refused(invoice(id), "invoiced")
    expect is_refused(ann.call_final(id, 7), "invoiced")
    expect is_refused(divert(id, other), "invoiced")
    expect ann.buyer.get("/orders/{id}/bill").body == issued.body
    expect add_builder("bo").buyer.get("/orders/{id}/bill").status() == 404
  })
}

test "of an invoice and a top-up that come at once, one is refused" {
  with_plant(() => {
    ann = add_builder("ann")
    id = ann.order(8)
    _ = ann.call_final(id, 0)
    (issued, top_up) =
      simulate(only: [], () => tasks.all(() => invoice(id), () => ann.call_final(id, 5)))
    expect (issued.status() == 201 and is_refused(top_up, "invoiced"))
      or (top_up.status() == 200 and is_refused(issued, "not_complete"))
  })
}

// ## Small-load fees
// The visits here are too brief to be charged for.

// Whether the order shows a fee on each of its tickets.
fn Builder.fees(self, id: Int) -> List<Bool> {
  order = @foreman.get("/orders/{id}")
  List.filled_by(
    order.int_at("tickets.size"),
    place => order.json_at("tickets.{place}.has_small_load_fee") == "true",
  )
}

// An order of 8 m³ and a top-up of 1, which are both on the road.
fn Builder.topped_up_order(self) -> Int {
  id = @order(8)
  _ = batch(id, truck: 1)
  _ = @call_final(id, 9)
  _ = batch(id, truck: 2)
  expect @fees(id) == [false, true]
  id
}

test "a top-up loses its fee when the load before it is recorded as short" {
  with_plant(() => {
    ann = add_builder("ann", travel_minutes: 10)
    id = ann.topped_up_order()
    is_top_up_first = each(false, true)
    if is_top_up_first { record_visit(ann.foreman, id, 2, 1, none, "09:10", "09:15") }
    (from, until) = if is_top_up_first { ("09:25", "09:30") } else { ("09:10", "09:15") }
    record_visit(ann.foreman, id, 1, 7, "short_load", from, until)
    expect ann.fees(id) == [false, false]

    _ = ann.call_final(id, 8)
    if not is_top_up_first { record_visit(ann.foreman, id, 2, 1, none, "09:25", "09:30") }
    expect ann.fees(id) == [false, false] and total(id) == "800.00"
  })
}

test "a top-up that's batched just as the short load is recorded has no fee" {
  with_plant(() => {
    ann = add_builder("ann", travel_minutes: 10)
    id = ann.order(8)
    _ = batch(id, truck: 1)
    _ = ann.call_final(id, 9)
    move_clock(45m)
    short = outcome(7, "short_load", "09:30", "09:45")
    (top_up, record) =
      simulate(only: [], () => tasks.all(() => batch(id, truck: 2), () => ann.record(id, 1, short)))
    expect top_up.status() == 201 and record.status() == 200
    expect ann.fees(id) == [false, false]
  })
}

test "a top-up keeps its fee when the load before it is all poured" {
  with_plant(() => {
    ann = add_builder("ann", travel_minutes: 10)
    id = ann.topped_up_order()
    record_visit(ann.foreman, id, 1, 8, none, "09:10", "09:15")
    record_visit(ann.foreman, id, 2, 1, none, "09:25", "09:30")
    expect ann.fees(id) == [false, true] and total(id) == "975.00"
  })
}

test "a small load keeps its fee when the plant gets a later one wrong" {
  with_plant(() => {
    ann = add_builder("ann", travel_minutes: 10)
    id = ann.order(2)
    _ = batch(id, truck: 1)
    record_visit(ann.foreman, id, 1, 2, none, "09:10", "09:15")
    _ = ann.call_final(id, 10)
    _ = batch(id, truck: 1)
    record_visit(ann.foreman, id, 2, 0, "off_spec", "09:25", "09:30")
    _ = batch(id, truck: 1)
    record_visit(ann.foreman, id, 3, 8, none, "09:40", "09:45")
    expect ann.fees(id) == [true, false, false] and total(id) == "1075.00"
  })
}

test "what the plant held back has no fee, though the final quantity leaves a small load" {
  with_plant(() => {
    ann = add_builder("ann", travel_minutes: 10)
    id = ann.order(9)
    expect batch(id, truck: 1).json_at("volume") == "5.00"
    record_visit(ann.foreman, id, 1, 5, none, "09:10", "09:15")

    quantity: CubicMetres = each(8, 8.5)
    _ = ann.call_final(id, quantity)
    _ = batch(id, truck: 1)
    record_visit(ann.foreman, id, 2, quantity - 5, none, "09:25", "09:30")
    expect ann.fees(id) == [false, false]
    expect total(id) == if quantity == 8 { "800.00" } else { "850.00" }
  })
}

test "a top-up has its fee once what was held back has been batched" {
  with_plant(() => {
    ann = add_builder("ann", travel_minutes: 10)
    id = ann.order(9)
    for truck in [1, 2] { _ = batch(id, truck) }
    record_visit(ann.foreman, id, 1, 5, none, "09:10", "09:15")
    record_visit(ann.foreman, id, 2, 4, none, "09:25", "09:30")
    _ = ann.call_final(id, 10)
    _ = batch(id, truck: 1)
    record_visit(ann.foreman, id, 3, 1, none, "09:40", "09:45")
    expect ann.fees(id) == [false, false, true] and total(id) == "1075.00"
  })
}

test "a small load after a full truck has its fee" {
  with_plant(() => {
    ann = add_builder("ann", travel_minutes: 10)
    id = ann.order(16)
    _ = batch(id, truck: 1)
    record_visit(ann.foreman, id, 1, 8, none, "09:10", "09:15")
    _ = ann.call_final(id, 10)
    _ = batch(id, truck: 1)
    record_visit(ann.foreman, id, 2, 2, none, "09:25", "09:30")
    expect ann.fees(id) == [false, true] and total(id) == "1075.00"
  })
}

// ## Waiting

// Three loads of 8 m³ arrive as they're due, at 09:30, 10:00 and 10:30. The first stays to 10:40,
// and the second is then poured in half an hour. This returns what each pays for waiting.
fn waiting_behind(poured: CubicMetres, reason: Str, last_finish: Str) -> List<Text> {
  ann = add_builder("ann", travel_minutes: 10)
  id = ann.order(24)
  for truck, due_at in ["09:30", "10:00", "10:30"] {
    expect batch(id, truck + 1).text_at("due_at") == "2027-03-01T{due_at}:00.000Z"
    move_clock(30m)
  }

  move_clock(2h)
  record_visit(ann.foreman, id, 1, poured, reason, "09:30", "10:40")
  record_visit(ann.foreman, id, 2, 8, none, "10:00", "11:10")
  record_visit(ann.foreman, id, 3, 8, none, "10:30", last_finish)
  bill = ann.buyer.get("/orders/{id}/bill")
  List.filled_by(3, place => bill.json_at("lines.{place}.waiting"))
}

test "the queue behind a broken truck is free, whether or not that poured any" {
  with_plant(() => {
    expect waiting_behind(each(2, 0), "breakdown", "11:40") == ["0.00", "0.00", "0.00"]
  })
}

test "a site that's slow after a breakdown pays for its own delay" {
  with_plant(() => {
    expect waiting_behind(2, "breakdown", "11:50") == ["0.00", "0.00", "15.00"]
  })
}

test "the queue behind a truck that could have left is charged" {
  with_plant(() => {
    expect waiting_behind(2, "off_spec", "11:40") == ["0.00", "60.00", "60.00"]
  })
}

// ## Trucks that stand by, are sent away or never come

// Batches each load at the first of its times, and expects it to be due at the second.
fn Builder.batched_order(self, quantity: CubicMetres, rate: Int, times: [(Str, Str)]) -> Int {
  id = @order_at_nine(quantity, add_slow_mix(), rate)
  for place, (batched_at, due_at) in times {
    // The clock runs on during a request, which would put the load back by a fraction of a second.
    move_clock(at(batched_at) - 1s - Clock.now())
    expect batch(id, truck: place + 1).text_at("due_at") == "2027-03-01T{due_at}:00.000Z"
  }

  id
}

// Invoices what was poured, and returns each ticket's minutes of waiting, and the total.
fn Builder.settle(self, id: Int, quantity: CubicMetres) -> (List<Int>, Text) {
  _ = @call_final(id, quantity)
  issued = invoice(id)
  minutes = List.filled_by(
    issued.int_at("lines.size"),
    place => issued.int_at("lines.{place}.waiting_minutes"),
  )
  (minutes, issued.json_at("total"))
}

// Ticket 3 comes early, and is poured just when it's due. Ticket 2 comes late, and is poured next.
fn Builder.order_with_early_truck(self, last_finish: Str = "11:00") -> Int {
  id = @batched_order(24, 16, [("08:49", "09:00"), ("09:19", "09:30"), ("09:20", "10:00")])
  record_visit(@foreman, id, 3, 8, none, "09:30", "10:30")
  record_visit(@foreman, id, 2, 8, none, "10:05", last_finish)
  id
}

test "a load that's refused at the gate leaves the others' waiting as if it had never come" {
  with_ann(ann => {
    (last_finish, minutes, owed) = each(("11:00", 0, "1600.00"), ("11:10", 10, "1615.00"))
    id = ann.order_with_early_truck(last_finish)
    record_visit(
      ann.foreman,
      id,
      1,
      0,
      each("late", "wrong_mix", "off_spec", "short_load"),
      "09:30",
      "10:31",
    )
    expect ann.settle(id, 16) == ([0, minutes, 0], owed)
  })
}

test "a broken truck that stands by doesn't make the site pay for the others" {
  with_ann(ann => {
    id = ann.order_with_early_truck()
    expect total(id) == "1600.00"
    record_visit(ann.foreman, id, 1, 0, "breakdown", "09:40", "11:05")
    expect ann.settle(id, 16) == ([0, 0, 0], "1600.00")
  })
}

test "a part-poured load that stands by doesn't make the site pay for the others" {
  with_ann(ann => {
    id = ann.order_with_early_truck()
    record_visit(ann.foreman, id, 1, 2, "off_spec", "09:30", "10:31")
    expect ann.settle(id, 18) == ([0, 0, 0], "1800.00")
  })
}

test "two part-refused loads that stand by excuse just their own pouring time" {
  with_ann(ann => {
    id = ann.batched_order(24, 16, [("08:50", "09:00"), ("09:20", "09:30"), ("09:50", "10:00")])
    (last_finish, minutes, owed) = each(("11:00", 0, "1600.00"), ("11:10", 10, "1615.00"))
    record_visit(ann.foreman, id, 1, 4, "off_spec", "10:00", "11:20")
    record_visit(ann.foreman, id, 2, 4, "off_spec", "10:00", "11:30")
    record_visit(ann.foreman, id, 3, 8, none, "10:00", last_finish)
    expect ann.settle(id, 16) == ([0, 0, minutes], owed)
  })
}

test "a part-refused load is billed alike if it's late or off spec, but only a late one is offered" {
  with_ann(ann => {
    id = ann.batched_order(16, 16, [("08:50", "09:00"), ("09:20", "09:30")])
    reason = each("late", "off_spec")
    record_visit(ann.foreman, id, 2, 8, none, "09:30", "10:15")
    record_visit(ann.foreman, id, 1, 4, reason, "09:30", "10:20")

    bill = ann.buyer.get("/orders/{id}/bill")
    expect bill.json_at("total") == "1200.00"
    for line in 0..2 { expect bill.int_at("lines.{line}.waiting_minutes") == 0 }

    offers = plant().get("/orders/{id}/tickets/1/diversions")
    if reason == "late" {
      expect offers.json_at("leftover") == "4.00"
    } else {
      expect is_refused(offers, "unsound_load")
    }
  })
}

test "a truck that's sent away doesn't make the site pay for the others" {
  with_ann(ann => {
    id = ann.order_with_early_truck()
    record_visit(ann.foreman, id, 1, 0, "not_needed", "09:40", each("09:45", "10:29", "10:31"))
    expect ann.settle(id, 16) == ([0, 0, 0], "2400.00")
  })
}

fn Builder.slow_order(self) -> Int {
  @batched_order(16, 8, [("08:49", "09:00"), ("09:05", "10:00")])
}

test "a truck that's sent away waits behind the one being poured, whichever leaves first" {
  with_ann(ann => {
    id = ann.slow_order()
    record_visit(ann.foreman, id, 2, 8, none, "09:15", "10:15")
    record_visit(
      ann.foreman,
      id,
      1,
      0,
      each("not_needed", "site_not_ready"),
      "09:20",
      each("10:10", "10:16"),
    )
    expect ann.settle(id, 8) == ([0, 0], "1600.00")
  })
}

test "a truck that's sent away from an idle site is charged" {
  with_ann(ann => {
    id = ann.slow_order()
    record_visit(ann.foreman, id, 1, 0, "site_not_ready", "09:00", "10:00")
    record_visit(ann.foreman, id, 2, 8, none, "10:05", "10:35")
    expect ann.settle(id, 8) == ([30, 0], "1645.00")
  })
}

test "a load that never came doesn't change another truck's waiting" {
  with_ann(ann => {
    id = ann.order_at_nine(24, add_slow_mix())
    wait_until("09:10")
    extra = each("none", "broken", "on the road")
    if extra != "none" { _ = batch(id, truck: 3) }
    if extra == "broken" { _ = ann.record(id, 1, `{"poured":0,"reason":"breakdown"}`) }

    for place, start in ["10:05", "09:30"] {
      body = json.object().put("starts_at", at(start)).finish()
      expect ann.foreman.put("/orders/{id}/start", body).status() == 200
      _ = batch(id, truck: place + 1)
    }

    first = if extra == "none" { 1 } else { 2 }
    (from, until) = if extra == "on the road" { ("10:30", "11:10") } else { ("10:00", "10:40") }
    record_visit(ann.foreman, id, first, 0, "breakdown", "09:15", until)
    record_visit(ann.foreman, id, first + 1, 8, none, from, until)
    expect total(id) == "815.00"
  })
}
