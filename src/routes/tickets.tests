import keys
import tasks
import server/db { Schema }
import server/scenarios { move_clock }
import server/test_db
import /src/database
import /src/helpers { add_builder, batch, is_refused, open_plant, outcome_body, plant }
import /src/main

with scenarios
with keys.Keys, KeyChecks = helpers.server_keys()

fn with_plant(scene: fn()) {
  test_db.run(main.main, database.Migrations.steps, () => {
    open_plant()
    scene()
  })
}

test "the plant fills an order truck by truck" {
  with_plant(() => {
    ann = add_builder("ann")
    id = ann.order(17)
    expect plant().get("/orders/{id}/next-load").body
      == `{"volume":8.00,"batch_at":"2027-03-01T09:10:00.000Z","due_at":"2027-03-01T09:30:00.000Z","is_last":false}`
    expect plant().get("/orders/{id}/next-load?truck_id=5").json_at("volume") == "6.00"
    expect plant().get("/orders/{id}/next-load?truck_id=9").status() == 404
    expect ann.buyer.post("/orders/{id}/tickets", `{"truck_id":1}`).status() == 403

    expect batch(id, truck: 1).json_at("volume") == "8.00"
    expect is_refused(batch(id, truck: 1), "truck_busy")
    expect batch(id, truck: 2).json_at("volume") == "5.00"
    expect is_refused(batch(id, truck: 3), "too_early")
    move_clock(1h)
    expect batch(id, truck: 3).int_at("number") == 3
    expect is_refused(batch(id, truck: 4), "nothing_to_batch")

    order = ann.foreman.get("/orders/{id}")
    expect order.json_at("on_the_road") == "17.00" and order.json_at("remaining") == "0.00"
    expect order.json_at("tickets.2.volume") == "4.00"
  })
}

test "when three dispatchers batch the remainder at once, it's batched once" {
  with_plant(() => {
    id = add_builder("ann").order(6)
    replies = simulate(only: [], () => tasks.map_index(3, at => batch(id, truck: at + 1)))
    expect replies.count(reply => reply.status() == 201) == 1
    expect replies.count(reply => is_refused(reply, "nothing_to_batch")) == 2
    expect plant().get("/orders/{id}").json_at("on_the_road") == "6.00"
  })
}

test "when a truck is given two orders at once, it takes one" {
  with_plant(() => {
    ann = add_builder("ann")
    ids = [ann.order(8), ann.order(8)]
    replies = simulate(only: [], () => tasks.map_index(2, at => batch(ids[at], truck: 1)))
    expect replies.count(reply => reply.status() == 201) == 1
    expect replies.count(reply => is_refused(reply, "truck_busy")) == 1
  })
}

test "a foreman records each load, and a refused one is sent again" {
  with_plant(() => {
    (ann, bo) = (add_builder("ann"), add_builder("bo"))
    id = ann.order(8)
    _ = batch(id, truck: 1)
    move_clock(1h)

    refusal = outcome_body(3, "off_spec", "09:30", "09:45")
    expect bo.record(id, 1, refusal).status() == 404 and ann.record(id, 2, refusal).status() == 404
    order = ann.record(id, 1, refusal)
    expect order.json_at("poured") == "3.00" and order.json_at("remaining") == "5.00"
    expect ann.foreman.get("/orders/{id}").body == order.body
    expect is_refused(ann.record(id, 1, refusal), "already_recorded")

    // The truck is free again, but it breaks down on the way.
    expect batch(id, truck: 1).json_at("volume") == "5.00"
    lost = plant().post("/orders/{id}/tickets/2/outcome", `{"poured":0,"reason":"breakdown"}`)
    expect lost.json_at("remaining") == "5.00"
    expect ann.foreman.get("/orders/{id}").body == lost.body
  })
}

// The first load is being poured from 09:30 to 10:00 when the second is refused whole, at 09:45.
test "a truck that's refused at the gate doesn't hold up its replacement" {
  with_plant(() => {
    ann = add_builder("ann", travel_minutes: 10)
    id = ann.order(24)
    move_clock(20m)
    _ = batch(id, truck: 1)
    move_clock(10m)
    _ = batch(id, truck: 2)
    move_clock(15m)
    (reason, batch_at, due_at) = each(
      ("off_spec", "09:50", "10:00"),
      ("site_not_ready", "10:05", "10:15"),
      ("breakdown", "10:05", "10:15"),
    )
    expect ann.record(id, 2, outcome_body(0, reason, "09:40", "09:45")).status() == 200

    next = plant().get("/orders/{id}/next-load")
    expect next.json_at("volume") == "8.00"
    expect next.text_at("batch_at").starts_with("2027-03-01T{batch_at}:00")
    expect next.text_at("due_at").starts_with("2027-03-01T{due_at}:00")
    expect batch(id, truck: 3).text_at("due_at") == next.text_at("due_at")
  })
}
