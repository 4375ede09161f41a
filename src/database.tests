// The database keeps the main rules too. These send it writes that no route would.
import keys
import sql
import server/scenarios { move_clock }
import server/test_db
import ./helpers { add_builder, batch, outcome, plant, propose, with_plant }
import ./main

with scenarios
with keys.Keys, KeyChecks = helpers.server_keys()

// Order 1 has turned away its 8 m³ of C30. Orders 2 and 3 are for 8 m³ of C30 and of C40.
fn with_orders(scene: fn()) {
  with_plant(() => {
    ann = add_builder("ann")
    _ = batch(ann.order(8), truck: 1)
    _ = (ann.order(8), ann.order(8, mix_id: 2))
    move_clock(30m)
    _ = ann.record(1, 1, outcome(0, "site_not_ready", "09:20", "09:30"))
    scene()
  })
}

fn is_accepted(statements: [Sql]) -> Bool {
  with db.Pool = db.new_pool(), db.Db = test_db.of_scene() {
    db.transaction(
      tx => for statement in statements { tx.execute(db.unchecked(statement)) }
    ) catch _ {
      return false
    }
  }

  true
}

fn ticket_for(order_id: Int, volume: Int, due_in: Duration = 30m, source: Int? = none) -> Sql {
  """
    insert into ticket (order_id, number, truck_id, mix_id, volume, batched_at, expires_at,
      expected_at, due_at, source_order_id, source_number)
    select {order_id}, 1, truck_id, mix_id, {volume}, batched_at, expires_at,
      expected_at, batched_at + {due_in}, {source}::bigint, {source}::bigint
    from ticket where order_id = 1
    """
}

test "a ticket can't take an order past its quantity" {
  with_orders(() => {
    expect not is_accepted([ticket_for(2, 9)])
    expect is_accepted([ticket_for(2, 8)])
  })
}

test "a diverted load has to suit the order, be fresh, and come off its first ticket" {
  with_orders(() => {
    take_off: Sql = "update ticket set diverted = 8 where order_id = 1"
    expect not is_accepted([take_off, ticket_for(3, 8, source: 1)])
    expect not is_accepted([take_off, ticket_for(2, 8, due_in: 61m, source: 1)])
    expect not is_accepted([ticket_for(2, 8, source: 1)])
    expect not is_accepted([take_off])
    expect is_accepted([take_off, ticket_for(2, 8, due_in: 60m, source: 1)])
  })
}

test "an invoiced order and its invoice can't change" {
  with_orders(() => {
    _ = plant().put("/orders/2/quantity", `{"quantity":0,"is_final":true}`)
    expect plant().post("/orders/2/invoice", "").status() == 201
    expect not is_accepted(["update pour_order set quantity = 1 where id = 2"])
    expect not is_accepted(["update invoice set invoiced_at = now()"])
    expect not is_accepted(["delete from invoice"])
    expect is_accepted(["update pour_order set quantity = 1 where id = 3"])
  })
}

test "a record changes only to what was accepted, and the correction is kept" {
  with_orders(() => {
    expect propose(plant(), 1, outcome(0, "late", "09:20", "09:30"), "it was late").status() == 201

    accept: Sql = "update correction set status = 'accepted'"
    expect not is_accepted(["update ticket set reason = 'late'"])
    expect not is_accepted([accept, "update ticket set reason = 'off_spec'"])
    expect not is_accepted([accept, "update ticket set reason = 'late', finished_at = null"])
    expect is_accepted([accept, "update ticket set reason = 'late'"])
    expect not is_accepted(["update correction set status = 'rejected'"])
    expect not is_accepted(["delete from correction"])
  })
}

test "a cancelled ticket never comes back, and a recorded load is never cancelled" {
  with_orders(() => {
    _ = batch(2, truck: 2)
    expect not is_accepted(["update ticket set is_cancelled = true where order_id = 1"])
    expect not is_accepted(["update ticket set is_cancelled = true, poured = null"])
    expect is_accepted(["update ticket set is_cancelled = true where order_id = 2"])
    expect not is_accepted(["update ticket set is_cancelled = false where order_id = 2"])
    expect not is_accepted(["update ticket set poured = 8 where order_id = 2"])
  })
}

// Each order has a small load on the road: one to make up a shortfall, a top-up, and a first load
// that the plant under-filled.
const before_cancellations: Sql = """
  insert into builder (name) values ('ann');
  insert into site values (1, 1, 'yard', 20);
  insert into mix values (1, 'C30', 100, 30, 'XC2', 'S3', 20, 90);
  insert into tariff values (1, 4, 75, 30, 1.5);
  insert into truck select id, 'T' || id, 8 from generate_series(1, 3) id;
  insert into pour_order
    select id, 1, 1, 1, 1, 100, 16, quantity, true, '2027-03-01 08:00Z', is_making_up
    from (values (1, 8, false), (2, 9, false), (3, 3, true)) o (id, quantity, is_making_up);
  insert into ticket (order_id, number, volume, poured, reason, has_small_load_fee, truck_id,
      mix_id, batched_at, expires_at, expected_at, due_at)
    select t.*, t.order_id, 1,
      '2027-03-01 08:55Z', '2027-03-01 10:25Z', '2027-03-01 09:15Z', '2027-03-01 09:15Z'
    from (values
      (1, 1, 8, 7, 'short_load', false), (1, 2, 1, null, null, false),
      (2, 1, 8, 8, null, false), (2, 2, 1, null, null, true),
      (3, 1, 2, null, null, false)) t (order_id)
  """

test "a ticket from before there were cancellations can be cancelled, and keeps its excuse" {
  // These are the steps before add_cancellations.
  test_db.run(main.main, Migrations.steps[..26], inserts: [before_cancellations], () => {
    for (id, number, has_fee) in [(1, 2, false), (2, 2, true), (3, 1, true)] {
      expect helpers.cancel(id, number).status() == 200
      expect batch(id, truck: id).json_at("has_small_load_fee") == "{has_fee}"
    }
  })
}
