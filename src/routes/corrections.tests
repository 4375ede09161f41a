// Ann's site is 10 minutes away. Orders start at 09:00 on the scene's second day, since its first
// begins too late to batch for that time.
import json
import keys
import server/db { Schema }
import server/scenarios { Reply, TestClient, move_clock }
import server/test_db
import /src/database
import /src/helpers { Builder, add_builder, batch, divert, is_refused, open_plant, plant }
import /src/main
import /src/rules/units { CubicMetres }

with scenarios
with keys.Keys, KeyChecks = helpers.server_keys()

fn at(time: Str) -> Moment { json.decode<Moment>(json.quote("2027-03-02T{time}:00Z")) }

fn wait_until(time: Str) { move_clock(max(at(time) - Clock.now(), 0s)) }

fn with_ann(scene: fn(Builder)) {
  test_db.run(main.main, database.Migrations.steps, () => {
    open_plant()
    ann = add_builder("ann", travel_minutes: 10)
    wait_until("08:45")
    scene(ann)
  })
}

fn Builder.order_at_nine(self, quantity: CubicMetres) -> Int {
  body = helpers.order_body(self, quantity).replace("03-01T09:30", "03-02T09:00")
  @buyer.post("/orders", body).int_at("id")
}

// Waits for the visit to end, so that it can be recorded.
fn outcome(
  poured: CubicMetres,
  reason: Str? = none,
  from: Str = "09:00",
  until: Str = "09:20",
) -> Text {
  wait_until(until)
  helpers.outcome_body(poured, reason, from, until).replace("03-01T", "03-02T")
}

// An order whose first load, in truck 1, has been recorded.
fn Builder.recorded_order(
  self,
  quantity: CubicMetres,
  poured: CubicMetres,
  reason: Str? = none,
) -> Int {
  id = @order_at_nine(quantity)
  expect batch(id, truck: 1).status() == 201
  expect @record(id, 1, outcome(poured, reason)).status() == 200
  id
}

fn corrections(id: Int, number: Int = 1) -> Text { "/orders/{id}/tickets/{number}/corrections" }

fn propose(by: TestClient, id: Int, new: Str, note: Str = "a slip", number: Int = 1) -> Reply {
  by.post(corrections(id, number), helpers.correction_body(new, note))
}

fn shown(id: Int, path: Str) -> Text { plant().get("/orders/{id}").json_at(path) }

// ## Proposing

test "a proposal is kept beside the record, and changes nothing else" {
  with_ann(ann => {
    id = ann.recorded_order(16, 5, "not_needed")
    (order, bill) = (plant().get("/orders/{id}"), plant().get("/orders/{id}/bill"))
    expect ann.foreman.get(corrections(id)).body == `{"items":[]}`

    (by, name, side) = match each(0..3) {
      0 => (ann.foreman, "ann's foreman", "builder")
      1 => (ann.buyer, "ann's buyer", "builder")
      else => (plant(), "admin", "plant")
    }

    proposed = propose(by, id, outcome(4, "off_spec"))
    expect proposed.status() == 201 and proposed.int_at("number") == 1
    expect proposed.text_at("side") == side and proposed.text_at("proposed_by") == name
    expect proposed.text_at("proposed_at").starts_with("2027-03-02T09:20:00")
    expect proposed.text_at("note") == "a slip" and proposed.text_at("status") == "open"
    expect proposed.json_at("outcome.poured") == "4.00"
    expect proposed.json_at("was") == order.json_at("tickets.0.outcome")
    expect ann.foreman.get(corrections(id)).json_at("items") == "[{proposed.body}]"

    expect shown(id, "tickets.0.has_open_correction") == "true"
    expect plant().get("/orders/{id}").body.replace(`correction":true`, `correction":false`)
      == order.body
    expect plant().get("/orders/{id}/bill").body == bill.body
  })
}

test "a proposal needs a record, a note, and another outcome that could have happened" {
  with_ann(ann => {
    id = ann.order_at_nine(8)
    _ = batch(id, truck: 1)
    expect is_refused(propose(ann.foreman, id, outcome(8)), "not_recorded")

    _ = ann.record(id, 1, outcome(8))
    expect is_refused(propose(ann.foreman, id, outcome(8)), "no_change")
    expect is_refused(propose(ann.foreman, id, outcome(9)), "more_than_carried")
    expect is_refused(propose(ann.foreman, id, outcome(7)), "wrong_reason")
    expect is_refused(propose(ann.foreman, id, outcome(8, from: "08:00")), "impossible_visit")

    short = outcome(7, "short_load")
    for note in ["", "é".repeat(501), "\0"] {
      expect propose(ann.foreman, id, short, note).status() == 400
    }

    expect propose(ann.foreman, id, short, number: 2).status() == 404
    expect ann.foreman.get(corrections(id, number: 2)).status() == 404

    expect propose(ann.foreman, id, short, "é".repeat(500)).int_at("number") == 1
    for by in [ann.foreman, plant()] {
      expect is_refused(propose(by, id, outcome(6, "short_load")), "correction_open")
    }
  })
}

test "a proposal that's sent again with its key is made once" {
  with_ann(ann => {
    id = ann.recorded_order(8, 7, "short_load")
    retrying = ann.foreman.with_header("idempotency-key", "the first proposal")
    (first, again) = (propose(retrying, id, outcome(8)), propose(retrying, id, outcome(8)))
    expect again.status() == 201 and again.body == first.body
    expect plant().get(corrections(id)).int_at("items.size") == 1
  })
}

test "a load can't be offered or diverted while it has an open correction" {
  with_ann(ann => {
    (id, other) = (ann.recorded_order(8, 3, "not_needed"), ann.order_at_nine(4))
    _ = propose(if each(true, false) { plant() } else { ann.foreman }, id, outcome(8))
    expect is_refused(plant().get("/orders/{id}/tickets/1/diversions"), "correction_open")
    expect is_refused(divert(id, other), "correction_open")
  })
}
