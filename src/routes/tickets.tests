import json
import keys
import tasks
import server/scenarios { move_clock }
import /src/helpers {
  add_builder, add_slow_mix, answer, at, batch, cancel, corrections, divert, has_quantity, invoice,
  is_refused, outcome, plant, propose, record_visit, shown, total, wait_until, with_ann, with_plant,
}

with scenarios
with keys.Keys, KeyChecks = helpers.server_keys()

test "the plant fills an order truck by truck" {
  with_plant(() => {
    ann = add_builder("ann")
    id = ann.order(17)
    expect plant().get("/orders/{id}/next-load").body
      == `{"volume":8.00,"batch_at":"2027-03-01T09:10:00.000Z","due_at":"2027-03-01T09:30:00.000Z","is_last":false}`
    expect plant().get("/orders/{id}/next-load?truck_id=5").json_at("volume") == "6.00"
    expect plant().get("/orders/{id}/next-load?truck_id=9").status() == 404
    expect ann.buyer.post("/orders/{id}/tickets", `{"truck_id":1}`).status() == 403

    expect batch(id, truck: 1).json_at("volume") == "8.00"
    expect is_refused(batch(id, truck: 1), "truck_busy")
    expect batch(id, truck: 2).json_at("volume") == "5.00"
    expect is_refused(batch(id, truck: 3), "too_early")
    move_clock(1h)
    expect batch(id, truck: 3).int_at("number") == 3
    expect is_refused(batch(id, truck: 4), "nothing_to_batch")

    order = ann.foreman.get("/orders/{id}")
    expect order.json_at("on_the_road") == "17.00" and order.json_at("remaining") == "0.00"
    expect order.json_at("tickets.2.volume") == "4.00"
  })
}

test "a ticket's truck is checked before its order" {
  with_ann(ann => {
    mix_id = add_slow_mix()
    _ = batch(ann.order_at_nine(8, mix_id), truck: 1)
    closed = ann.order_at_nine(8, mix_id)
    _ = ann.call_final(closed, 0)
    expect invoice(closed).status() == 201

    expect is_refused(batch(closed, truck: 1), "truck_busy")
    expect is_refused(batch(closed, truck: 2), "invoiced")
    expect batch(closed, truck: 99).status() == 404
    expect is_refused(plant().get("/orders/{closed}/next-load"), "nothing_to_batch")
    expect is_refused(batch(99, truck: 1), "truck_busy")
    expect batch(99, truck: 2).status() == 404
  })
}

test "when three dispatchers batch the remainder at once, it's batched once" {
  with_plant(() => {
    id = add_builder("ann").order(6)
    replies = simulate(only: [], () => tasks.map_index(3, place => batch(id, truck: place + 1)))
    expect replies.count(reply => reply.status() == 201) == 1
    expect replies.count(reply => is_refused(reply, "nothing_to_batch")) == 2
    expect plant().get("/orders/{id}").json_at("on_the_road") == "6.00"
  })
}

test "when a truck is given two orders at once, it takes one" {
  with_plant(() => {
    ann = add_builder("ann")
    ids = [ann.order(8), ann.order(8)]
    replies = simulate(only: [], () => tasks.map_index(2, place => batch(ids[place], truck: 1)))
    expect replies.count(reply => reply.status() == 201) == 1
    expect replies.count(reply => is_refused(reply, "truck_busy")) == 1
  })
}

test "a foreman records each load, and a refused one is sent again" {
  with_plant(() => {
    (ann, bo) = (add_builder("ann"), add_builder("bo"))
    id = ann.order(8)
    _ = batch(id, truck: 1)
    move_clock(1h)

    refusal = outcome(3, "off_spec", "09:30", "09:45")
    expect bo.record(id, 1, refusal).status() == 404 and ann.record(id, 2, refusal).status() == 404
    order = ann.record(id, 1, refusal)
    expect order.json_at("poured") == "3.00" and order.json_at("remaining") == "5.00"
    expect ann.foreman.get("/orders/{id}").body == order.body
    expect is_refused(ann.record(id, 1, refusal), "already_recorded")

    // The truck is free again, but it breaks down on the way.
    expect batch(id, truck: 1).json_at("volume") == "5.00"
    lost = plant().post("/orders/{id}/tickets/2/outcome", `{"poured":0,"reason":"breakdown"}`)
    expect lost.json_at("remaining") == "5.00"
    expect ann.foreman.get("/orders/{id}").body == lost.body
  })
}

// The first load is being poured from 09:30 to 10:00 when the second is refused whole, at 09:45.
test "a truck that's refused at the gate doesn't hold up its replacement" {
  with_plant(() => {
    ann = add_builder("ann", travel_minutes: 10)
    id = ann.order(24)
    move_clock(20m)
    _ = batch(id, truck: 1)
    move_clock(10m)
    _ = batch(id, truck: 2)
    move_clock(15m)
    (reason, batch_at, due_at) = each(
      ("off_spec", "09:50", "10:00"),
      ("site_not_ready", "10:05", "10:15"),
      ("breakdown", "10:05", "10:15"),
    )
    record_visit(ann.foreman, id, 2, 0, reason, "09:40", "09:45")

    next = plant().get("/orders/{id}/next-load")
    expect next.json_at("volume") == "8.00"
    expect next.text_at("batch_at").starts_with("2027-03-01T{batch_at}:00")
    expect next.text_at("due_at").starts_with("2027-03-01T{due_at}:00")
    expect batch(id, truck: 3).text_at("due_at") == next.text_at("due_at")
  })
}

// ## Cancelling

fn next_load(id: Int, path: Str) -> Text { plant().get("/orders/{id}/next-load").json_at(path) }

// The clock runs on a little with each request.
fn is_planned(id: Int, path: Str, time: Str) -> Bool {
  0s <= json.decode<Moment>(next_load(id, path)) - at(time) < 1s
}

test "a cancelled ticket stays on its order, and gives back its volume, time and truck" {
  with_ann(ann => {
    id = ann.order_at_nine(16)
    wait_until("08:50")
    _ = batch(id, truck: 1)
    wait_until("08:52")
    order = cancel(id, 1)
    expect order.status() == 200 and order.body == ann.foreman.get("/orders/{id}").body
    expect order.text_at("status") == "open" and order.json_at("on_the_road") == "0.00"
    expect has_quantity(id, 16, to_batch: 16)
    expect order.json_at("tickets.0.is_cancelled") == "true" and not order.contains("outcome")
    expect next_load(id, "volume") == "8.00" and is_planned(id, "due_at", "09:02")

    ticket = batch(id, truck: 1)
    expect ticket.int_at("number") == 2 and ticket.json_at("is_cancelled") == "false"
  })
}

test "tickets are cancelled from the latest back" {
  with_ann(ann => {
    id = ann.order_at_nine(24)
    for place, time in ["08:50", "08:52"] {
      wait_until(time)
      _ = batch(id, truck: place + 1)
    }

    expect is_planned(id, "due_at", "10:00")
    wait_until("08:55")
    expect is_refused(cancel(id, 1), "not_latest")
    expect cancel(id, 2).json_at("remaining") == "16.00"
    expect is_planned(id, "batch_at", "09:20") and is_planned(id, "due_at", "09:30")
    expect cancel(id, 1).json_at("remaining") == "24.00" and is_planned(id, "due_at", "09:05")
  })
}

test "a cancelled ticket isn't billed, and doesn't give away the fee" {
  with_ann(ann => {
    id = ann.order_at_nine(3)
    _ = ann.call_final(id, 3)
    expect batch(id, truck: 1).json_at("has_small_load_fee") == "true"
    _ = cancel(id, 1)
    expect batch(id, truck: 1).json_at("has_small_load_fee") == "true"
    expect ann.record(id, 2, outcome(3)).text_at("status") == "complete"

    bill = invoice(id)
    expect bill.int_at("lines.size") == 2 and bill.json_at("total") == "375.00"
    expect bill.json_at("lines.0")
      == `{"ticket":1,"poured":0.00,"unused":0.00,"waiting_minutes":0,"concrete":0.00,"small_load":0.00,"waiting":0.00}`
  })
}

test "an open correction doesn't stop a cancellation" {
  with_ann(ann => {
    id = ann.order_at_nine(8)
    _ = batch(id, truck: 1)
    _ = ann.record(id, 1, outcome(8))
    _ = ann.call_final(id, 9)
    _ = batch(id, truck: 1)
    expect propose(ann.foreman, id, outcome(8, until: "09:25")).status() == 201
    expect cancel(id, 2).status() == 200
    expect answer(plant(), id, "rejected").status() == 200
    expect batch(id, truck: 1).json_at("volume") == "1.00"
    _ = ann.record(id, 3, outcome(1, none, "09:35", "09:40"))
    expect total(id) == "975.00"
  })
}

test "nothing more can be done with a cancelled ticket, and it doesn't hold up the invoice" {
  with_ann(ann => {
    (id, other) = (ann.order_at_nine(8), ann.order_at_nine(8))
    _ = batch(id, truck: 1)
    _ = cancel(id, 1)
    code = each("cancelled", "invoiced")
    if code == "invoiced" {
      expect ann.call_final(id, 0).text_at("status") == "complete"
      expect invoice(id).json_at("total") == "0.00"
    }

    expect is_refused(cancel(id, 1), code)
    expect is_refused(ann.record(id, 1, outcome(8)), code)
    expect is_refused(propose(ann.foreman, id, outcome(8)), code)
    expect is_refused(plant().get("/orders/{id}/tickets/1/diversions"), code)
    expect is_refused(divert(id, other), code)
    expect ann.foreman.get(corrections(id)).body == `{"items":[]}`
  })
}

test "a ticket can be cancelled for 10 minutes, unless it's been recorded" {
  with_ann(ann => {
    id = ann.order_at_nine(8)
    wait_until("08:50")
    _ = batch(id, truck: 1)
    (is_recorded, is_late) = (each(false, true), each(false, true))
    wait_until("08:55")
    if is_recorded { _ = ann.record(id, 1, `{"poured":0,"reason":"breakdown"}`) }
    wait_until("09:00")
    if is_late { move_clock(1s) }

    reply = cancel(id, 1)
    if is_recorded {
      expect is_refused(reply, "already_recorded")
    } else if is_late {
      expect is_refused(reply, "too_late") and shown(id, "on_the_road") == "8.00"
    } else {
      expect reply.status() == 200
    }
  })
}

test "only the plant cancels, and only a ticket that the order has" {
  with_ann(ann => {
    id = ann.order_at_nine(8)
    _ = batch(id, truck: 1)
    for by in [ann.foreman, ann.buyer] {
      expect by.post("/orders/{id}/tickets/1/cancellation", "").status() == 403
    }

    for missing in [0, 2] { expect cancel(id, missing).status() == 404 }
    expect shown(id, "on_the_road") == "8.00"
  })
}

test "a cancellation opens its order to a leftover, unless that truck was reloaded" {
  with_ann(ann => {
    (id, other) = (ann.order_at_nine(8), ann.order_at_nine(4))
    offers = "/orders/{id}/tickets/1/diversions"
    _ = batch(id, truck: 1)
    _ = ann.record(id, 1, outcome(3, "not_needed", until: "09:10"))
    truck = each(1, 2)
    _ = batch(other, truck)
    if truck == 2 { expect plant().get(offers).int_at("orders.size") == 0 }
    expect plant().get("/orders?only_open=true").int_at("items.size") == 0

    _ = cancel(other, 1)
    expect plant().get("/orders?only_open=true").int_at("items.0.id") == other
    if truck == 1 {
      expect is_refused(plant().get(offers), "truck_reloaded")
      expect is_refused(divert(id, other), "truck_reloaded")
    } else {
      expect plant().get(offers).json_at("orders.0.volume") == "4.00"
      expect divert(id, other).int_at("number") == 2
      expect is_refused(cancel(other, 2), "diverted_load")
    }
  })
}

test "a plant's shortfall brings no fee, whenever it's found, if its make-up load is cancelled" {
  with_ann(ann => {
    id = ann.order_at_nine(8)
    _ = batch(id, truck: 1)
    (short, found) = (outcome(7, "short_load"), each("before", "meanwhile", "by a correction"))
    if found == "before" { _ = ann.record(id, 1, short) }
    _ = ann.call_final(id, 9)
    _ = batch(id, truck: 2)
    if found == "meanwhile" { _ = ann.record(id, 1, short) }
    if found == "by a correction" {
      _ = ann.record(id, 1, outcome(8))
      _ = propose(ann.foreman, id, short)
      _ = answer(plant(), id, "accepted")
    }

    expect cancel(id, 2).json_at("remaining") == "2.00"
    expect batch(id, truck: 2).json_at("has_small_load_fee") == "false"
  })
}

test "a ticket that's cancelled as it's recorded is never both" {
  with_ann(ann => {
    id = ann.order_at_nine(8)
    _ = batch(id, truck: 1)
    (cancelled, recorded) = simulate(only: [], () => {
      tasks.all(() => cancel(id, 1), () => ann.record(id, 1, `{"poured":0,"reason":"not_needed"}`))
    })

    if cancelled.status() == 200 {
      expect is_refused(recorded, "cancelled") and total(id) == "0.00"
    } else {
      expect is_refused(cancelled, "already_recorded") and total(id) == "800.00"
    }
  })
}

test "a ticket that's cancelled as the next is batched leaves no gap at the site" {
  with_ann(ann => {
    id = ann.order_at_nine(16)
    _ = batch(id, truck: 1)
    (cancelled, next) =
      simulate(only: [], () => tasks.all(() => cancel(id, 1), () => batch(id, truck: 2)))
    is_cancelled = cancelled.status() == 200
    expect is_cancelled or is_refused(cancelled, "not_latest")
    expect next.json_at("due_at") == json.encode(at(if is_cancelled { "09:00" } else { "09:30" }))
  })
}
