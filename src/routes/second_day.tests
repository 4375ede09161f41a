// What the scenes that keep to a timetable share.
// Ann's site is 10 minutes away. Orders start at 09:00 on the scene's second day, since its first
// begins too late to batch for that time.
import json
import server/db { Schema }
import server/scenarios { Reply, TestClient, move_clock }
import server/test_db
import /src/database
import /src/helpers { Builder, add_builder, open_plant, plant }
import /src/main
import /src/rules/units { CubicMetres }

pub fn at(time: Str) -> Moment { json.decode<Moment>(json.quote("2027-03-02T{time}:00Z")) }

pub fn wait_until(time: Str) { move_clock(max(at(time) - Clock.now(), 0s)) }

pub fn with_ann(scene: fn(Builder)) {
  test_db.run(main.main, database.Migrations.steps, () => {
    open_plant()
    ann = add_builder("ann", travel_minutes: 10)
    wait_until("08:45")
    scene(ann)
  })
}

// Returns the id of a new mix that lives for 180 minutes.
pub fn add_slow_mix() -> Int {
  plant().post("/mixes", helpers.mix_body("C30, retarded", life_minutes: 180)).int_at("id")
}

// Waits for the visit to end, so that it can be recorded.
pub fn outcome(
  poured: CubicMetres,
  reason: Str? = none,
  from: Str = "09:00",
  until: Str = "09:20",
) -> Text {
  wait_until(until)
  helpers.outcome_body(poured, reason, from, until).replace("03-01T", "03-02T")
}

pub fn corrections(id: Int, number: Int = 1) -> Text { "/orders/{id}/tickets/{number}/corrections" }

pub fn propose(by: TestClient, id: Int, new: Str, note: Str = "a slip", number: Int = 1) -> Reply {
  by.post(corrections(id, number), helpers.correction_body(new, note))
}

pub fn shown(id: Int, path: Str) -> Text { plant().get("/orders/{id}").json_at(path) }

pub fn answer(by: TestClient, id: Int, status: Str, correction: Int = 1, number: Int = 1) -> Reply {
  by.put(
    "{corrections(id, number)}/{correction}/status",
    json.object().put("status", status).finish(),
  )
}

pub fn has_quantity(id: Int, quantity: CubicMetres, to_batch: CubicMetres) -> Bool {
  shown(id, "quantity") == "{quantity}" and shown(id, "remaining") == "{to_batch}"
}

pub fn total(id: Int) -> Text { plant().get("/orders/{id}/bill").json_at("total") }

pub fn invoice(id: Int) -> Reply { plant().post("/orders/{id}/invoice", "") }
