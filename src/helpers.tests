// What the scenes share. They run the real server beside an empty database, on a simulated network
// and clock, which starts on 2027-03-01 just after 09:00 UTC.
import json
import keys { FakeKeys }
import server/scenarios { Reply, TestClient, as_user }

const admin_token: Str = "the admin's token for tests"

// The test database accepts any client, so its password is empty.
pub fn server_keys() -> FakeKeys {
  FakeKeys.with_keys([("DATABASE_URL", "".bytes), ("ADMIN_TOKEN", admin_token.bytes)])
}

fn with_token(name: Str, token: Str) -> TestClient {
  as_user(name).with_header("authorization", "Bearer {token}")
}

pub fn plant() -> TestClient { with_token("plant", admin_token) }

fn add_account(name: Str, role: Str, builder_id: Int) -> TestClient {
  body = json.object().put("name", name).put("role", role).put("builder_id", builder_id).finish()
  id = plant().post("/accounts", body).int_at("id")
  with_token(name, plant().post("/accounts/{id}/token", "").text_at("token"))
}

pub data Builder { id: Int, site_id: Int, buyer: TestClient, foreman: TestClient }

// Adds a builder, with two accounts and a site.
pub fn add_builder(name: Str, travel_minutes: Int = 20) -> Builder {
  id = plant().post("/builders", json.object().put("name", name).finish()).int_at("id")
  site = json.object()
    .put("builder_id", id)
    .put("name", "{name}'s site")
    .put("travel_minutes", travel_minutes)
    .finish()
  Builder {
    id,
    site_id: plant().post("/sites", site).int_at("id"),
    buyer: add_account("{name}'s buyer", "buyer", id),
    foreman: add_account("{name}'s foreman", "foreman", id),
  }
}

// A mix that costs 100.00 a cubic metre, and lasts for 90 minutes.
pub fn mix_body(name: Str, strength_mpa: Int = 30) -> Text {
  grade = json.object()
    .put("strength_mpa", strength_mpa)
    .put("exposure_class", "XC2")
    .put("slump_class", "S3")
    .put("aggregate_mm", 20)
    .put("life_minutes", 90)
  json.object().put("name", name).put("price", 100).object("grade", grade).finish()
}

pub const tariff_body: Str =
  `{"minimum_load":4.00,"small_load_fee":75.00,"free_minutes":30,"waiting_per_minute":1.50}`

pub fn is_refused(reply: Reply, code: Str) -> Bool {
  reply.status() == 409 and reply.text_at("code") == code
}
