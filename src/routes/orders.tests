import json
import keys
import server/scenarios
import /src/helpers { add_builder, batch, is_refused, order_body, plant, with_plant }

with scenarios
with Keys, keys.KeyChecks = helpers.server_keys()

test "a buyer places an order, which only their own people and the plant see" {
  with_plant(() => {
    (ann, bo) = (add_builder("ann"), add_builder("bo"))
    expect ann.foreman.post("/orders", order_body(ann, 17)).status() == 403
    expect bo.buyer.post("/orders", order_body(ann, 17)).status() == 404
    id = ann.order(17)

    order = ann.foreman.get("/orders/{id}")
    expect order.json_at("quantity") == "17.00" and order.json_at("is_final") == "false"
    expect plant().get("/orders/{id}").body == order.body
    expect bo.buyer.get("/orders/{id}").status() == 404
    expect ann.buyer.get("/orders").int_at("items.size") == 1
    expect bo.buyer.get("/orders").int_at("items.size") == 0
  })
}

test "an order that can't be filled is refused" {
  with_plant(() => {
    (ann, far) = (add_builder("ann"), add_builder("far", travel_minutes: 90))
    expect is_refused(far.buyer.post("/orders", order_body(far, 8)), "too_far")
    expect ann.buyer.post("/orders", order_body(ann, 0)).status() == 400
    expect ann.buyer.post("/orders", order_body(ann, 8, rate: 0)).status() == 400
    expect ann.buyer.post("/orders", order_body(ann, 8, mix_id: 9)).status() == 404
  })
}

test "a retry doesn't order twice, even if a reply is lost" {
  with_plant(() => {
    ann = add_builder("ann")
    buyer = ann.buyer.with_header("idempotency-key", "k")
    _ = simulate(only: [:lost_reply], () => buyer.post("/orders", order_body(ann, 8)))
    expect buyer.post("/orders", order_body(ann, 8)).status() == 201
    expect ann.buyer.get("/orders").int_at("items.size") == 1
  })
}

test "a foreman calls the final quantity, and puts the pour back" {
  with_plant(() => {
    (ann, bo) = (add_builder("ann"), add_builder("bo"))
    id = ann.order(8)
    _ = batch(id, truck: 1)
    expect plant().get("/orders?only_open=true").int_at("items.size") == 0

    expect bo.call_final(id, 10).status() == 404
    expect ann.call_final(id, 10).json_at("remaining") == "2.00"
    expect plant().get("/orders?only_open=true").int_at("items.size") == 1

    expect ann.foreman.put("/orders/{id}/start", `{"starts_at":"2027-03-01T14:00:00+01:00"}`)
        .status()
      == 200
    next = plant().get("/orders/{id}/next-load")
    expect next.json_at("volume") == "2.00" and next.text_at("due_at") == "2027-03-01T13:00:00.000Z"
  })
}

test "a final quantity of nothing cancels an order" {
  with_plant(() => {
    ann = add_builder("ann")
    id = ann.order(8)
    expect ann.call_final(id, 0).text_at("status") == "complete"
    expect is_refused(batch(id, truck: 1), "nothing_to_batch")
  })
}

test "a start at either end of the calendar is refused" {
  with_plant(() => {
    ann = add_builder("ann")
    id = ann.order(8)
    for time in ["0000-01-01T00:00:00+23:00", "9999-12-31T23:59:59-23:00"] {
      body = json.object().put("starts_at", time).finish()
      expect ann.foreman.put("/orders/{id}/start", body).status() == 400
    }
  })
}
