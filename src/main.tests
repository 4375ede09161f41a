// Scenes about accounts, and about what the plant sets up before it takes orders.
import server/db { Schema }
import server/scenarios { anonymous }
import server/test_db
import ./helpers { add_builder, is_refused, mix_body, plant, tariff_body }

with scenarios
with Keys, KeyChecks = helpers.server_keys()

fn with_server(scene: fn()) { test_db.run(main, database.Migrations.steps, scene) }

test "only the plant hands out tokens, and a new token ends the last one" {
  with_server(() => {
    ann = add_builder("ann").buyer
    expect anonymous().post("/accounts/2/token", "").status() == 401
    expect ann.post("/accounts/2/token", "").status() == 403
    expect plant().post("/accounts/2/token", "").status() == 201
    expect ann.post("/accounts/2/token", "").status() == 401
  })
}

test "the plant adds mixes, each under its own name" {
  with_server(() => {
    expect add_builder("ann").buyer.post("/mixes", mix_body("C30")).status() == 403
    expect plant().post("/mixes", mix_body("C30")).status() == 201
    expect is_refused(plant().post("/mixes", mix_body("C30")), "name_taken")
    expect plant().post("/mixes", mix_body("C0", strength_mpa: 0)).status() == 400
  })
}

test "an account works for the plant or for one builder" {
  with_server(() => {
    expect plant().post("/accounts", `{"name":"al","role":"foreman"}`).status() == 400
    expect plant().post("/accounts", `{"name":"al","role":"buyer","builder_id":1}`).status() == 404
    expect plant().post("/accounts", `{"name":"al","role":"plant"}`).status() == 201

    _ = add_builder("ann")
    expect plant().post("/accounts", `{"name":"al","role":"plant","builder_id":1}`).status() == 400
  })
}

test "the plant sees every site, and a builder only their own" {
  with_server(() => {
    _ = add_builder("ann")
    sites = add_builder("bo").foreman.get("/sites")
    expect sites.int_at("items.size") == 1 and sites.text_at("items.0.name") == "bo's site"
    expect plant().get("/sites").int_at("items.size") == 2
  })
}

test "builders read the prices, and only the plant sets them" {
  with_server(() => {
    ann = add_builder("ann").buyer
    _ = plant().post("/mixes", mix_body("C30"))
    expect ann.put("/mixes/1/price", `{"price":1}`).status() == 403
    expect plant().put("/mixes/1/price", `{"price":112.5}`).status() == 204
    expect plant().put("/mixes/1/price", `{"price":-1}`).status() == 400
    expect plant().put("/mixes/2/price", `{"price":1}`).status() == 404
    expect ann.get("/mixes").json_at("items.0.price") == "112.50"

    expect is_refused(ann.get("/tariff"), "no_tariff")
    expect ann.put("/tariff", tariff_body).status() == 403
    expect plant().put("/tariff", tariff_body.replace("75", "60")).status() == 204
    expect plant().put("/tariff", tariff_body).status() == 204
    expect ann.get("/tariff").body == tariff_body
  })
}

test "the plant keeps a list of its trucks" {
  with_server(() => {
    expect plant().post("/trucks", `{"name":"T1","capacity":7.5}`).status() == 201
    expect is_refused(plant().post("/trucks", `{"name":"T1","capacity":8}`), "name_taken")
    expect plant().post("/trucks", `{"name":"T2","capacity":0}`).status() == 400
    expect plant().get("/trucks").json_at("items") == `[{"id":1,"name":"T1","capacity":7.50}]`
    expect add_builder("ann").buyer.get("/trucks").status() == 403
  })
}
