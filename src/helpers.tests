// What the scenes share. They run the real server beside an empty database, on a simulated network
// and clock, which starts on 2027-03-01 just after 09:00 UTC.
import json
import keys { FakeKeys }
import server/scenarios { Reply, TestClient, as_user }
import ./rules/units { CubicMetres }

const admin_token: Str = "the admin's token for tests"

// The test database accepts any client, so its password is empty.
pub fn server_keys() -> FakeKeys {
  FakeKeys.with_keys([("DATABASE_URL", "".bytes), ("ADMIN_TOKEN", admin_token.bytes)])
}

pub fn with_token(name: Str, token: Str) -> TestClient {
  as_user(name).with_header("authorization", "Bearer {token}")
}

pub fn plant() -> TestClient { with_token("plant", admin_token) }

fn add_account(name: Str, role: Str, builder_id: Int) -> TestClient {
  body = json.object().put("name", name).put("role", role).put("builder_id", builder_id).finish()
  id = plant().post("/accounts", body).int_at("id")
  with_token(name, plant().post("/accounts/{id}/token", "").text_at("token"))
}

pub data Builder { id: Int, site_id: Int, buyer: TestClient, foreman: TestClient }

// Adds a builder, with two accounts and a site.
pub fn add_builder(name: Str, travel_minutes: Int = 20) -> Builder {
  id = plant().post("/builders", json.object().put("name", name).finish()).int_at("id")
  site = json.object()
    .put("builder_id", id)
    .put("name", "{name}'s site")
    .put("travel_minutes", travel_minutes)
    .finish()
  Builder {
    id,
    site_id: plant().post("/sites", site).int_at("id"),
    buyer: add_account("{name}'s buyer", "buyer", id),
    foreman: add_account("{name}'s foreman", "foreman", id),
  }
}

// A mix that costs 100.00 a cubic metre.
pub fn mix_body(name: Str, strength_mpa: Int = 30, life_minutes: Int = 90) -> Text {
  grade = json.object()
    .put("strength_mpa", strength_mpa)
    .put("exposure_class", "XC2")
    .put("slump_class", "S3")
    .put("aggregate_mm", 20)
    .put("life_minutes", life_minutes)
  json.object().put("name", name).put("price", 100).object("grade", grade).finish()
}

pub const tariff_body: Str =
  `{"minimum_load":4.00,"small_load_fee":75.00,"free_minutes":30,"waiting_per_minute":1.50}`

// Sets the tariff, and adds the mixes C30, C40 and C20, trucks 1 to 4 of 8 m³, and truck 5 of 6 m³.
pub fn open_plant() {
  expect plant().put("/tariff", tariff_body).status() == 204
  for strength in [30, 40, 20] {
    expect plant().post("/mixes", mix_body("C{strength}", strength)).status() == 201
  }

  for at, capacity in [8, 8, 8, 8, 6] {
    truck = json.object().put("name", "T{at + 1}").put("capacity", capacity).finish()
    expect plant().post("/trucks", truck).status() == 201
  }
}

// An order that starts at 09:30. At 16 m³ an hour, a full truck takes half an hour to pour.
pub fn order_body(
  builder: Builder,
  quantity: CubicMetres,
  mix_id: Int = 1,
  rate: Int = 16,
) -> Text {
  json.object()
    .put("site_id", builder.site_id)
    .put("mix_id", mix_id)
    .put("quantity", quantity)
    .put("rate", rate)
    .put("starts_at", "2027-03-01T09:30:00Z")
    .finish()
}

pub fn Builder.order(self, quantity: CubicMetres, mix_id: Int = 1) -> Int {
  @buyer.post("/orders", order_body(self, quantity, mix_id)).int_at("id")
}

// This one starts at 09:00 on the scene's second day.
pub fn Builder.order_at_nine(self, quantity: CubicMetres, mix_id: Int = 1, rate: Int = 16) -> Int {
  body = order_body(self, quantity, mix_id, rate).replace("03-01T09:30", "03-02T09:00")
  @buyer.post("/orders", body).int_at("id")
}

pub fn batch(order_id: Int, truck: Int) -> Reply {
  plant().post("/orders/{order_id}/tickets", json.object().put("truck_id", truck).finish())
}

pub fn cancel(order_id: Int, number: Int) -> Reply {
  plant().post("/orders/{order_id}/tickets/{number}/cancellation", "")
}

// The times are of the scene's first day, as in "09:30".
pub fn outcome_body(poured: CubicMetres, reason: Str?, from: Str, until: Str) -> Text {
  visit = json.object()
    .put("arrived_at", "2027-03-01T{from}:00Z")
    .put("finished_at", "2027-03-01T{until}:00Z")
  var body = json.object().put("poured", poured).object("visit", visit)
  if reason is some(name) { body = body.put("reason", name) }
  body.finish()
}

pub fn Builder.record(self, order_id: Int, number: Int, body: Str) -> Reply {
  @foreman.post("/orders/{order_id}/tickets/{number}/outcome", body)
}

pub fn correction_body(outcome: Str, note: Str) -> Text {
  `{"outcome":` + outcome + `,"note":` + json.quote(note) + `}`
}

pub fn Builder.call_final(self, order_id: Int, quantity: CubicMetres) -> Reply {
  body = json.object().put("quantity", quantity).put("is_final", true).finish()
  @foreman.put("/orders/{order_id}/quantity", body)
}

pub fn set_travel(from: Builder, to: Builder, minutes: Int) {
  body = json.object().put("travel_minutes", minutes).finish()
  expect plant().put("/sites/{from.site_id}/travel/{to.site_id}", body).status() == 204
}

pub fn divert(from_id: Int, to_id: Int, number: Int = 1) -> Reply {
  body = json.object().put("order_id", to_id).finish()
  plant().post("/orders/{from_id}/tickets/{number}/diversions", body)
}

pub fn is_refused(reply: Reply, code: Str) -> Bool {
  reply.status() == 409 and reply.text_at("code") == code
}
