// Scenes about accounts, about what the plant sets up before it takes orders, and about every
// route.
import json
import sql
import server/access_test { Customer }
import server/db { Schema }
import server/request_search
import server/scenarios { Reply, anonymous }
import server/test_db
import server/two_worlds
import ./helpers { Builder, add_builder, is_refused, mix_body, plant, tariff_body }

with scenarios
with Keys, KeyChecks = helpers.server_keys()

fn with_server(scene: fn()) { test_db.run(main, database.Migrations.steps, scene) }

test "only the plant hands out tokens, and a new token ends the last one" {
  with_server(() => {
    ann = add_builder("ann").buyer
    expect anonymous().post("/accounts/2/token", "").status() == 401
    expect ann.post("/accounts/2/token", "").status() == 403
    expect plant().post("/accounts/2/token", "").status() == 201
    expect ann.post("/accounts/2/token", "").status() == 401
  })
}

test "only the health check needs no token" {
  with_server(() => {
    expect anonymous().get("/healthz").status() == 200
    expect anonymous().get("/mixes").status() == 401
  })
}

test "ADMIN_TOKEN goes on working when its account is given new tokens" {
  with_server(() => {
    first = plant().post("/accounts/1/token", "").text_at("token")
    second = plant().post("/accounts/1/token", "").text_at("token")
    expect helpers.with_token("first", first).get("/trucks").status() == 401
    expect helpers.with_token("second", second).get("/trucks").status() == 200
    expect plant().get("/trucks").status() == 200
  })
}

test "the plant adds mixes, each under its own name" {
  with_server(() => {
    expect add_builder("ann").buyer.post("/mixes", mix_body("C30")).status() == 403
    expect plant().post("/mixes", mix_body("C30")).status() == 201
    expect is_refused(plant().post("/mixes", mix_body("C30")), "name_taken")
    expect plant().post("/mixes", mix_body("C0", strength_mpa: 0)).status() == 400
  })
}

test "an account works for the plant or for one builder" {
  with_server(() => {
    expect plant().post("/accounts", `{"name":"al","role":"foreman"}`).status() == 400
    expect plant().post("/accounts", `{"name":"al","role":"buyer","builder_id":1}`).status() == 404
    expect plant().post("/accounts", `{"name":"al","role":"plant"}`).status() == 201

    _ = add_builder("ann")
    expect plant().post("/accounts", `{"name":"al","role":"plant","builder_id":1}`).status() == 400
  })
}

test "the plant can look up its builders and their accounts" {
  with_server(() => {
    _ = add_builder("ann")
    expect plant().get("/builders").json_at("items") == `[{"id":1,"name":"ann"}]`
    expect plant().get("/accounts").json_at("items.2")
      == `{"id":3,"name":"ann's foreman","role":"foreman","builder_id":1}`
  })
}

test "the plant sees every site, and a builder only their own" {
  with_server(() => {
    _ = add_builder("ann")
    sites = add_builder("bo").foreman.get("/sites")
    expect sites.int_at("items.size") == 1 and sites.text_at("items.0.name") == "bo's site"
    expect plant().get("/sites").int_at("items.size") == 2
  })
}

test "builders read the prices, and only the plant sets them" {
  with_server(() => {
    ann = add_builder("ann").buyer
    _ = plant().post("/mixes", mix_body("C30"))
    expect ann.put("/mixes/1/price", `{"price":1}`).status() == 403
    expect plant().put("/mixes/1/price", `{"price":112.5}`).status() == 204
    expect plant().put("/mixes/1/price", `{"price":-1}`).status() == 400
    expect plant().put("/mixes/2/price", `{"price":1}`).status() == 404
    expect ann.get("/mixes").json_at("items.0.price") == "112.50"

    expect is_refused(ann.get("/tariff"), "no_tariff")
    expect ann.put("/tariff", tariff_body).status() == 403
    expect plant().put("/tariff", tariff_body.replace("75", "60")).status() == 204
    expect plant().put("/tariff", tariff_body).status() == 204
    expect ann.get("/tariff").body == tariff_body
  })
}

test "the plant keeps a list of its trucks" {
  with_server(() => {
    expect plant().post("/trucks", `{"name":"T1","capacity":7.5}`).status() == 201
    expect is_refused(plant().post("/trucks", `{"name":"T1","capacity":8}`), "name_taken")
    expect plant().post("/trucks", `{"name":"T2","capacity":0}`).status() == 400
    expect plant().get("/trucks").json_at("items") == `[{"id":1,"name":"T1","capacity":7.50}]`
    expect add_builder("ann").buyer.get("/trucks").status() == 403
  })
}

test "a list is given a page at a time" {
  with_server(() => {
    for name in ["T1", "T2", "T3"] { _ = add_truck(name) }
    first = plant().get("/trucks?limit=2")
    expect first.int_at("items.size") == 2
    expect first.int_at("items.0.id") == 1 and first.int_at("items.1.id") == 2

    last = plant().get("/trucks?limit=2&after={first.text_at("next")}")
    expect last.int_at("items.size") == 1 and last.int_at("items.0.id") == 3
    expect not last.body.contains("next")
  })
}

test "no order is taken before there's a tariff, but a site that's too far is told so first" {
  with_server(() => {
    _ = plant().post("/mixes", mix_body("C30", life_minutes: 180))
    (minutes, code) = each((10, "no_tariff"), (180, "too_far"))
    ann = add_builder("ann", travel_minutes: minutes)
    expect is_refused(ann.buyer.post("/orders", helpers.order_body(ann, 8)), code)
  })
}

test "a drive is set between two different sites that exist" {
  with_server(() => {
    _ = add_builder("ann")
    expect plant().put("/sites/1/travel/1", `{"travel_minutes":10}`).status() == 400
    expect plant().put("/sites/1/travel/2", `{"travel_minutes":10}`).status() == 404
  })
}

// An order is shown without any names, so a leak of one is known by its long id.
fn with_long_ids(scene: fn()) {
  long_ids: Sql = "select setval('pour_order_id_seq', 731905482616000)"
  test_db.run(main, database.Migrations.steps, inserts: [long_ids], () => {
    helpers.open_plant()
    scene()
  })
}

// Tries to propose a correction for the order's first load, and then to withdraw it.
fn Builder.dispute(self, id: Int) -> Reply {
  _ = helpers.propose(@foreman, id, `{"poured":0,"reason":"late"}`, "late")
  helpers.answer(@foreman, id, "withdrawn")
}

fn add_truck(name: Str) -> Int {
  plant().post("/trucks", json.object().put("name", name).put("capacity", 8).finish()).int_at("id")
}

// Leaves the builder with an invoice, a cancelled ticket, a refused load, a load on the road and
// orders to fill.
fn set_up_builder(name: Str) -> Customer {
  builder = add_builder(name)
  _ = plant().post("/accounts", `{"name":"dispatcher","role":"plant"}`)
  canceled = builder.order(8)
  _ = builder.call_final(canceled, 0)
  _ = plant().post("/orders/{canceled}/invoice", "")

  (id, other) = (builder.order(17), builder.order(9))
  truck = add_truck("truck {builder.id}")
  _ = plant()
    .post("/orders/{id}/tickets", json.object().put("truck_id", truck).put("volume", 7).finish())
  _ = builder.record(id, 1, `{"poured":0,"reason":"not_needed"}`)
  _ = plant().get("/orders/{id}/tickets/1/diversions")
  _ = helpers.divert(id, other)
  expect builder.dispute(id).status() == 200
  _ = builder.foreman.put("/orders/{id}/start", `{"starts_at":"2027-03-01T09:40:00Z"}`)
  _ = builder.buyer.get("/orders?after={builder.buyer.get("/orders?limit=1").text_at("next")}")
  mistake = helpers.batch(id, add_truck("spare {builder.id}")).int_at("number")
  expect helpers.cancel(id, mistake).status() == 200

  Customer {
    people: [builder.buyer, builder.foreman],
    staff: [plant()],
    staff_only: [
      "/builders", "/accounts/*", "POST /mixes", "/mixes/:id/price", "PUT /tariff", "/trucks",
      "POST /sites", "/sites/:id/travel/:other_id", "/orders/:id/next-load",
      "/orders/:id/tickets", "/orders/:id/tickets/:number/diversions", "/orders/:id/invoice",
      "/orders/:id/tickets/:number/cancellation",
    ],
    refused: [(builder.foreman, "POST /orders"), (builder.foreman, "GET /orders/:id/bill")],
  }
}

// This finds each route by itself, and fails if one builder can see or change another's data.
test "each route keeps builders apart" {
  set_time_limit(5m)
  access_test.run(with_long_ids, set_up_builder, [
    :shared("GET /mixes"),
    :shared("GET /tariff"),
    :shared_input("POST /orders", "mix_id"),
  ])
}

// Fills an order of 3 m³, disputes it, and invoices it.
fn Builder.finish(self, id: Int) -> Reply {
  _ = helpers.batch(id, truck: 2)
  _ = @record(id, 1, `{"poured":0,"reason":"not_needed"}`)
  expect @dispute(id).status() == 200
  _ = @call_final(id, 0)
  invoice = plant().post("/orders/{id}/invoice", "")
  expect invoice.status() == 201
  invoice
}

// two_worlds takes many minutes to search for these routes' arguments, so the scenes send them with
// `dispute`, and those replies are compared.
const proposing: Str = "POST /orders/:id/tickets/:number/corrections"
const answering: Str = "PUT /orders/:id/tickets/:number/corrections/:correction/status"

test "a builder can't tell what another has ordered, been sent or been billed" {
  set_time_limit(5m)
  two_worlds.run(with_long_ids, except: [proposing, answering], worlds => {
    (ann, bo) = (add_builder("ann"), add_builder("bo"))
    own = bo.order(17)
    _ = helpers.batch(own, truck: 1)
    _ = worlds.secretly_either(
      owner: ann.buyer,
      outsiders: [bo.buyer, bo.foreman, anonymous()],
      () => ann.finish(ann.order(3)),
      () => ann.buyer.post("/orders", helpers.order_body(ann, 40, mix_id: 2, rate: 25)),
    )
    expect bo.dispute(own + 1).status() == 404
    worlds.also_get(["/orders?only_open=true", "/orders?only_disputed=true", "/orders?limit=1"])
  })
}

// The id of a new order does tell how many the plant has taken (README.md).
test "a builder can't tell another's order from one that doesn't exist" {
  set_time_limit(5m)
  two_worlds.run(with_long_ids, except: ["POST /orders", proposing, answering], worlds => {
    (ann, bo) = (add_builder("ann"), add_builder("bo"))
    _ = helpers.batch(bo.order(17), truck: 1)
    secret = worlds.secretly(
      owner: ann.buyer,
      outsiders: [bo.buyer, bo.foreman, anonymous()],
      () => {
        placed = ann.buyer.post("/orders", helpers.order_body(ann, 3))
        _ = ann.finish(placed.int_at("id"))
        placed
      },
    )

    expect bo.dispute(secret.int_at("id")).status() == 404
    worlds.also_get(["/orders?only_open=true", "/orders?only_disputed=true", "/orders?limit=1"])
  })
}

// Each seed takes about 20 s, so this keeps to a few of the 128.
type SearchSeed = u8 where it < 8

test "no request gets a 500, or breaks a rule of the database" (seed: SearchSeed) {
  set_time_limit(5m)
  request_search.run(with_long_ids, seed, set_up_builder, requests: 150)
}
