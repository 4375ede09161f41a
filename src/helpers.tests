// What the scenes share. They run the real server beside an empty database, on a simulated network
// and clock, which starts on 2027-03-01 just after 09:00 UTC.
import json
import keys { FakeKeys }
import server/db { Schema }
import server/scenarios { Reply, TestClient, as_user, move_clock }
import server/test_db
import ./database
import ./main
import ./rules/units { CubicMetres }

// ## The clock

// How a request gives a time of that day, such as "09:30". If it's spelled just as replies spell
// it, with milliseconds, the request search in main.tests reaches fewer routes.
fn timestamp(time: Str) -> Text { "2027-03-01T{time}:00Z" }

pub fn at(time: Str) -> Moment {
  json.try_decode<Moment>(json.quote(timestamp(time))) else panic("that's a time of day")
}

pub fn wait_until(time: Str) {
  if Clock.now() < at(time) { move_clock(at(time) - Clock.now()) }
}

// ## The plant and its builders

const admin_token: Str = "the admin's token for tests"

// The test database accepts any client, so its password is empty.
pub fn server_keys() -> FakeKeys {
  FakeKeys.with_keys([("DATABASE_URL", "".bytes), ("ADMIN_TOKEN", admin_token.bytes)])
}

pub fn with_token(name: Str, token: Str) -> TestClient {
  as_user(name).with_header("authorization", "Bearer {token}")
}

pub fn plant() -> TestClient { with_token("plant", admin_token) }

fn add_account(name: Str, role: Str, builder_id: Int) -> TestClient {
  body = json.object().put("name", name).put("role", role).put("builder_id", builder_id).finish()
  id = plant().post("/accounts", body).int_at("id")
  with_token(name, plant().post("/accounts/{id}/token", "").text_at("token"))
}

pub data Builder { id: Int, site_id: Int, buyer: TestClient, foreman: TestClient }

// Adds a builder, with two accounts and a site.
pub fn add_builder(name: Str, travel_minutes: Int = 20) -> Builder {
  id = plant().post("/builders", json.object().put("name", name).finish()).int_at("id")
  site = json.object()
    .put("builder_id", id)
    .put("name", "{name}'s site")
    .put("travel_minutes", travel_minutes)
    .finish()
  Builder {
    id,
    site_id: plant().post("/sites", site).int_at("id"),
    buyer: add_account("{name}'s buyer", "buyer", id),
    foreman: add_account("{name}'s foreman", "foreman", id),
  }
}

pub fn set_travel(from: Builder, to: Builder, minutes: Int) {
  body = json.object().put("travel_minutes", minutes).finish()
  expect plant().put("/sites/{from.site_id}/travel/{to.site_id}", body).status() == 204
}

// A mix that costs 100.00 a cubic metre.
pub fn mix_body(name: Str, strength_mpa: Int = 30, life_minutes: Int = 90) -> Text {
  grade = json.object()
    .put("strength_mpa", strength_mpa)
    .put("exposure_class", "XC2")
    .put("slump_class", "S3")
    .put("aggregate_mm", 20)
    .put("life_minutes", life_minutes)
  json.object().put("name", name).put("price", 100).object("grade", grade).finish()
}

pub const tariff_body: Str =
  `{"minimum_load":4.00,"small_load_fee":75.00,"free_minutes":30,"waiting_per_minute":1.50}`

// Sets the tariff, and adds the mixes C30, C40 and C20, trucks 1 to 4 of 8 m³, and truck 5 of 6 m³.
pub fn open_plant() {
  expect plant().put("/tariff", tariff_body).status() == 204
  for strength in [30, 40, 20] {
    expect plant().post("/mixes", mix_body("C{strength}", strength)).status() == 201
  }

  for place, capacity in [8, 8, 8, 8, 6] {
    truck = json.object().put("name", "T{place + 1}").put("capacity", capacity).finish()
    expect plant().post("/trucks", truck).status() == 201
  }
}

// Returns the id of a new mix that lives for 180 minutes.
pub fn add_slow_mix() -> Int {
  plant().post("/mixes", mix_body("C30, retarded", life_minutes: 180)).int_at("id")
}

pub fn with_plant(scene: fn()) {
  test_db.run(main.main, database.Migrations.steps, () => {
    open_plant()
    scene()
  })
}

// Ann's site is 10 minutes away. The clock is set back to 08:45, in time to batch for 09:00.
pub fn with_ann(scene: fn(Builder)) {
  with_plant(() => {
    ann = add_builder("ann", travel_minutes: 10)
    move_clock(at("08:45") - Clock.now())
    scene(ann)
  })
}

// ## Orders

// At 16 m³ an hour, a full truck takes half an hour to pour.
pub fn order_body(
  builder: Builder,
  quantity: CubicMetres,
  mix_id: Int = 1,
  rate: Int = 16,
  start: Str = "09:30",
) -> Text {
  json.object()
    .put("site_id", builder.site_id)
    .put("mix_id", mix_id)
    .put("quantity", quantity)
    .put("rate", rate)
    .put("starts_at", timestamp(start))
    .finish()
}

pub fn Builder.order(self, quantity: CubicMetres, mix_id: Int = 1) -> Int {
  @buyer.post("/orders", order_body(self, quantity, mix_id)).int_at("id")
}

pub fn Builder.order_at_nine(self, quantity: CubicMetres, mix_id: Int = 1, rate: Int = 16) -> Int {
  @buyer.post("/orders", order_body(self, quantity, mix_id, rate, "09:00")).int_at("id")
}

pub fn Builder.call_final(self, order_id: Int, quantity: CubicMetres) -> Reply {
  body = json.object().put("quantity", quantity).put("is_final", true).finish()
  @foreman.put("/orders/{order_id}/quantity", body)
}

pub fn invoice(id: Int) -> Reply { plant().post("/orders/{id}/invoice", "") }

// ## Tickets

pub fn batch(order_id: Int, truck: Int) -> Reply {
  plant().post("/orders/{order_id}/tickets", json.object().put("truck_id", truck).finish())
}

pub fn cancel(order_id: Int, number: Int) -> Reply {
  plant().post("/orders/{order_id}/tickets/{number}/cancellation", "")
}

// The body of an outcome. This waits for the visit to end, so that it can be recorded.
pub fn outcome(
  poured: CubicMetres,
  reason: Str? = none,
  from: Str = "09:00",
  until: Str = "09:20",
) -> Text {
  wait_until(until)
  visit = json.object().put("arrived_at", timestamp(from)).put("finished_at", timestamp(until))
  var body = json.object().put("poured", poured).object("visit", visit)
  if reason is some(name) { body = body.put("reason", name) }
  body.finish()
}

pub fn Builder.record(self, order_id: Int, number: Int, body: Str) -> Reply {
  @foreman.post("/orders/{order_id}/tickets/{number}/outcome", body)
}

// Records a truck's visit once it's over, and expects that to be accepted.
pub fn record_visit(
  by: TestClient,
  id: Int,
  number: Int,
  poured: CubicMetres,
  reason: Str? = none,
  from: Str = "09:00",
  until: Str = "09:20",
) {
  body = outcome(poured, reason, from, until)
  expect by.post("/orders/{id}/tickets/{number}/outcome", body).status() == 200
}

pub fn divert(from_id: Int, to_id: Int, number: Int = 1) -> Reply {
  body = json.object().put("order_id", to_id).finish()
  plant().post("/orders/{from_id}/tickets/{number}/diversions", body)
}

// ## Corrections

pub fn corrections(id: Int, number: Int = 1) -> Text { "/orders/{id}/tickets/{number}/corrections" }

pub fn propose(by: TestClient, id: Int, new: Str, note: Str = "a slip", number: Int = 1) -> Reply {
  by.post(corrections(id, number), `{"outcome":` + new + `,"note":` + json.quote(note) + `}`)
}

pub fn answer(by: TestClient, id: Int, status: Str, correction: Int = 1, number: Int = 1) -> Reply {
  by.put(
    "{corrections(id, number)}/{correction}/status",
    json.object().put("status", status).finish(),
  )
}

// The foreman proposes this outcome for ticket 1, and the plant accepts.
pub fn Builder.correct(self, id: Int, new: Str) {
  correction = propose(@foreman, id, new).int_at("number")
  expect answer(plant(), id, "accepted", correction).status() == 200
}

// ## Reading back

pub fn shown(id: Int, path: Str) -> Text { plant().get("/orders/{id}").json_at(path) }

pub fn has_quantity(id: Int, quantity: CubicMetres, to_batch: CubicMetres) -> Bool {
  shown(id, "quantity") == "{quantity}" and shown(id, "remaining") == "{to_batch}"
}

pub fn total(id: Int) -> Text { plant().get("/orders/{id}/bill").json_at("total") }

pub fn is_refused(reply: Reply, code: Str) -> Bool {
  reply.status() == 409 and reply.text_at("code") == code
}
