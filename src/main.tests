// Scenes about accounts, and about what the plant sets up before it takes orders.
import server/db { Schema }
import server/scenarios { anonymous }
import server/test_db
import ./helpers { add_member, is_refused, mix_body, plant }

with scenarios
with Keys, KeyChecks = helpers.server_keys()

fn with_server(scene: fn()) { test_db.run(main, database.Migrations.steps, scene) }

test "only the plant hands out tokens, and a new token ends the last one" {
  with_server(() => {
    ann = add_member("ann")
    expect anonymous().post("/accounts/2/token", "").status() == 401
    expect ann.post("/accounts/2/token", "").status() == 403
    expect plant().post("/accounts/2/token", "").status() == 201
    expect ann.post("/accounts/2/token", "").status() == 401
  })
}

test "the plant adds mixes, each under its own name" {
  with_server(() => {
    expect add_member("ann").post("/mixes", mix_body("C30")).status() == 403
    expect plant().post("/mixes", mix_body("C30")).status() == 201
    expect is_refused(plant().post("/mixes", mix_body("C30")), "name_taken")
    expect plant().post("/mixes", mix_body("C0", strength_mpa: 0)).status() == 400
  })
}
