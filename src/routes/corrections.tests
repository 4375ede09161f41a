import json
import keys
import tasks
import server/scenarios { Reply, TestClient }
import /src/helpers {
  Builder, add_builder, answer, at, batch, corrections, divert, has_quantity, invoice, is_refused,
  outcome, plant, propose, record_visit, shown, total, wait_until, with_ann,
}
import /src/rules/units { CubicMetres }

with scenarios
with keys.Keys, KeyChecks = helpers.server_keys()

// An order whose first load, in truck 1, has been recorded.
fn Builder.recorded_order(
  self,
  quantity: CubicMetres,
  poured: CubicMetres,
  reason: Str? = none,
) -> Int {
  id = @order_at_nine(quantity)
  expect batch(id, truck: 1).status() == 201
  record_visit(@foreman, id, 1, poured, reason)
  id
}

// ## Proposing

test "a proposal is kept beside the record, and changes nothing else" {
  with_ann(ann => {
    id = ann.recorded_order(16, 5, "not_needed")
    (order, bill) = (plant().get("/orders/{id}"), plant().get("/orders/{id}/bill"))
    expect ann.foreman.get(corrections(id)).body == `{"items":[]}`

    (by, name, side) = match each(0..3) {
      0 => (ann.foreman, "ann's foreman", "builder")
      1 => (ann.buyer, "ann's buyer", "builder")
      else => (plant(), "admin", "plant")
    }

    proposed = propose(by, id, outcome(4, "off_spec"))
    expect proposed.status() == 201 and proposed.int_at("number") == 1
    expect proposed.text_at("side") == side and proposed.text_at("proposed_by") == name
    expect proposed.text_at("proposed_at").starts_with("2027-03-01T09:20:00")
    expect proposed.text_at("note") == "a slip" and proposed.text_at("status") == "open"
    expect proposed.json_at("outcome.poured") == "4.00"
    expect proposed.json_at("was") == order.json_at("tickets.0.outcome")
    expect ann.foreman.get(corrections(id)).json_at("items") == "[{proposed.body}]"

    expect shown(id, "tickets.0.has_open_correction") == "true"
    expect plant().get("/orders/{id}").body.replace(`correction":true`, `correction":false`)
      == order.body
    expect plant().get("/orders/{id}/bill").body == bill.body
  })
}

test "a proposal needs a record, a note, and another outcome that could have happened" {
  with_ann(ann => {
    id = ann.order_at_nine(8)
    _ = batch(id, truck: 1)
    expect is_refused(propose(ann.foreman, id, outcome(8)), "not_recorded")

    _ = ann.record(id, 1, outcome(8))
    expect is_refused(propose(ann.foreman, id, outcome(8)), "no_change")
    expect is_refused(propose(ann.foreman, id, outcome(9)), "more_than_carried")
    expect is_refused(propose(ann.foreman, id, outcome(7)), "wrong_reason")
    expect is_refused(propose(ann.foreman, id, outcome(8, from: "08:00")), "impossible_visit")

    short = outcome(7, "short_load")
    for note in ["", "é".repeat(501), "\0"] {
      expect propose(ann.foreman, id, short, note).status() == 400
    }

    expect propose(ann.foreman, id, short, number: 2).status() == 404
    expect ann.foreman.get(corrections(id, number: 2)).status() == 404

    expect propose(ann.foreman, id, short, "é".repeat(500)).int_at("number") == 1
    for by in [ann.foreman, plant()] {
      expect is_refused(propose(by, id, outcome(6, "short_load")), "correction_open")
    }
  })
}

test "a proposal that's sent again with its key is made once" {
  with_ann(ann => {
    id = ann.recorded_order(8, 7, "short_load")
    retrying = ann.foreman.with_header("idempotency-key", "the first proposal")
    (first, again) = (propose(retrying, id, outcome(8)), propose(retrying, id, outcome(8)))
    expect again.status() == 201 and again.body == first.body
    expect plant().get(corrections(id)).int_at("items.size") == 1
  })
}

test "a load can't be offered or diverted while it has an open correction" {
  with_ann(ann => {
    (id, other) = (ann.recorded_order(8, 3, "not_needed"), ann.order_at_nine(4))
    _ = propose(if each(true, false) { plant() } else { ann.foreman }, id, outcome(8))
    expect is_refused(plant().get("/orders/{id}/tickets/1/diversions"), "correction_open")
    expect is_refused(divert(id, other), "correction_open")
  })
}

// ## Answering

test "the other side accepts or rejects, the proposing side withdraws, and each does so once" {
  with_ann(ann => {
    id = ann.recorded_order(8, 7, "short_load")
    (is_plants, status) = (each(false, true), each("accepted", "rejected", "withdrawn"))
    proposed = propose(if is_plants { plant() } else { ann.foreman }, id, outcome(8))
    (right, name, wrong) = if is_plants == (status == "withdrawn") {
      (plant(), "admin", ann.buyer)
    } else {
      (ann.buyer, "ann's buyer", plant())
    }

    expect answer(wrong, id, status).status() == 403
    expect answer(right, id, "open").status() == 400
    wait_until("09:25")
    answered = answer(right, id, status)
    expect answered.status() == 200 and answered.text_at("status") == status
    expect answered.text_at("answered_by") == name
    expect answered.text_at("answered_at").starts_with("2027-03-01T09:25:00")
    expect plant().get(corrections(id)).json_at("items") == "[{answered.body}]"
    expect shown(id, "tickets.0.has_open_correction") == "false"
    expect shown(id, "tickets.0.outcome")
      == proposed.json_at(if status == "accepted" { "outcome" } else { "was" })

    expect answer(wrong, id, status).status() == 403
    expect is_refused(answer(right, id, status), "already_answered")
  })
}

test "an answer to a withdrawn correction isn't taken for the next one" {
  with_ann(ann => {
    id = ann.recorded_order(8, 8)
    _ = propose(ann.foreman, id, outcome(7, "short_load"))
    _ = answer(ann.foreman, id, "withdrawn")
    expect propose(ann.foreman, id, outcome(1, "short_load")).int_at("number") == 2
    expect is_refused(answer(plant(), id, "accepted"), "already_answered")
    for missing in [0, 3] {
      expect answer(plant(), id, "accepted", missing).status() == 404
    }

    expect answer(plant(), id, "accepted", 2, number: 2).status() == 404

    bo = add_builder("bo").buyer
    expect bo.get(corrections(id)).status() == 404
    expect propose(bo, id, outcome(2, "short_load")).status() == 404
    for status in ["accepted", "rejected", "withdrawn"] {
      expect answer(bo, id, status, 2).status() == 404
    }

    expect shown(id, "poured") == "8.00"
  })
}

test "each side may propose ten corrections for a ticket" {
  with_ann(ann => {
    id = ann.recorded_order(8, 8)
    short = outcome(7, "short_load")
    for (by, other) in [(ann.foreman, plant()), (plant(), ann.buyer)] {
      for _ in 0..5 {
        _ = answer(by, id, "withdrawn", propose(by, id, short).int_at("number"))
        _ = answer(other, id, "rejected", propose(by, id, short).int_at("number"))
      }

      expect is_refused(propose(by, id, short), "too_many_corrections")
      expect is_refused(propose(ann.buyer, id, short), "too_many_corrections")
    }

    history = ann.foreman.get(corrections(id))
    expect history.int_at("items.size") == 20
    for place in 0..20 { expect history.int_at("items.{place}.number") == place + 1 }
  })
}

// ## What follows the new record

test "the quantity follows what's sent back" {
  with_ann(ann => {
    id = ann.recorded_order(16, 5, "not_needed")
    ann.correct(id, outcome(5, "not_needed", until: "09:25"))
    expect has_quantity(id, 13, to_batch: 8)
    ann.correct(id, outcome(4, "not_needed"))
    expect has_quantity(id, 12, to_batch: 8)
    ann.correct(id, outcome(6, "not_needed"))
    expect has_quantity(id, 14, to_batch: 8)
    ann.correct(id, outcome(6, "off_spec"))
    expect has_quantity(id, 16, to_batch: 10)
    ann.correct(id, outcome(7, "not_needed"))
    expect has_quantity(id, 15, to_batch: 8)

    history = ann.foreman.get(corrections(id))
    for place, poured in ["5.00", "5.00", "4.00", "6.00", "6.00"] {
      expect history.json_at("items.{place}.was.poured") == poured
    }
  })
}

test "nothing goes back on a quantity that was called after the record" {
  with_ann(ann => {
    id = ann.recorded_order(16, 5, "not_needed")
    _ = ann.call_final(id, 13)
    ann.correct(id, outcome(5, "not_needed", until: "09:25"))
    expect has_quantity(id, 13, to_batch: 8)
    ann.correct(id, outcome(6, "off_spec"))
    expect has_quantity(id, 13, to_batch: 7)
  })
}

test "no more goes back on the quantity than came off it" {
  with_ann(ann => {
    id = ann.order_at_nine(8)
    _ = batch(id, truck: 1)
    _ = ann.call_final(id, 7)
    _ = ann.record(id, 1, outcome(5, "not_needed"))
    expect has_quantity(id, 5, to_batch: 0)
    ann.correct(id, outcome(5, "off_spec"))
    expect has_quantity(id, 7, to_batch: 2)
  })
}

// Batches the 1 m³ that's left, and pours it.
fn Builder.top_up(self, id: Int, from: Str, until: Str) {
  number = batch(id, truck: 1).int_at("number")
  record_visit(@foreman, id, number, 1, none, from, until)
}

test "a load that becomes the plant's fault drops a later fee for good" {
  with_ann(ann => {
    id = ann.recorded_order(8, 8)
    _ = ann.call_final(id, 9)
    ann.top_up(id, "09:35", "09:40")
    expect total(id) == "975.00"

    ann.correct(id, outcome(7, "short_load"))
    expect shown(id, "tickets.1.has_small_load_fee") == "false"
    expect has_quantity(id, 9, to_batch: 1) and total(id) == "800.00"
    ann.correct(id, outcome(8))
    expect total(id) == "900.00"
  })
}

test "a load that stays the plant's fault drops a later fee only if less was poured" {
  with_ann(ann => {
    id = ann.recorded_order(8, 7, "short_load")
    ann.top_up(id, "09:35", "09:40")
    _ = ann.call_final(id, 9)
    ann.top_up(id, "09:55", "10:00")
    ann.correct(id, outcome(7, "short_load", until: "09:25"))
    expect total(id) == "975.00"
    ann.correct(id, outcome(6, "short_load"))
    expect total(id) == "800.00"
    expect batch(id, truck: 1).json_at("has_small_load_fee") == "false"
  })
}

test "a load's own fee is billed by its latest record" {
  with_ann(ann => {
    id = ann.recorded_order(2, 2)
    ann.correct(id, outcome(1, "off_spec"))
    expect total(id) == "100.00"
    ann.correct(id, outcome(2))
    expect total(id) == "275.00"
  })
}

test "a correction leaves unpoured what has been diverted" {
  with_ann(ann => {
    (id, other) = (ann.recorded_order(8, 3, "not_needed"), ann.order_at_nine(4))
    _ = propose(plant(), id, outcome(8))
    _ = answer(plant(), id, "withdrawn")
    expect divert(id, other).json_at("volume") == "4.00" and total(id) == "400.00"
    receiver = plant().get("/orders/{other}").body

    expect is_refused(propose(ann.foreman, id, outcome(5, "not_needed")), "already_diverted")
    ann.correct(id, outcome(4, "not_needed"))
    bill = ann.buyer.get("/orders/{id}/bill")
    expect bill.json_at("lines.0.poured") == "4.00" and bill.json_at("lines.0.unused") == "0.00"
    expect total(id) == "400.00" and plant().get("/orders/{other}").body == receiver
  })
}

test "the trucks behind one that turns out to have broken down wait for free" {
  with_ann(ann => {
    id = ann.order_at_nine(24)
    for place, (batch_at, due_at) in [("08:45", "09:00"), ("09:15", "09:30"), ("09:45", "10:00")] {
      wait_until(batch_at)
      expect batch(id, truck: place + 1).json_at("due_at") == json.encode(at(due_at))
    }

    _ = ann.record(id, 1, outcome(2, "off_spec", "09:00", "10:10"))
    _ = ann.record(id, 2, outcome(8, none, "09:30", "10:40"))
    _ = ann.record(id, 3, outcome(8, none, "10:00", "11:10"))
    expect total(id) == "1920.00"
    ann.correct(id, outcome(2, "breakdown", "09:00", "10:10"))
    expect total(id) == "1800.00"
  })
}

test "a replacement that's already on the road stands, and is the builder's to send back" {
  with_ann(ann => {
    id = ann.recorded_order(8, 0, "site_not_ready")
    expect batch(id, truck: 1).json_at("volume") == "8.00"
    ann.correct(id, outcome(8))
    expect has_quantity(id, 8, to_batch: 0)
    expect shown(id, "poured") == "8.00" and shown(id, "on_the_road") == "8.00"

    _ = ann.record(id, 2, outcome(0, "not_needed", "09:35", "09:40"))
    expect has_quantity(id, 8, to_batch: 0) and total(id) == "1600.00"
  })
}

// ## What an open correction holds up

test "nothing is sent while the builder says that less is needed" {
  with_ann(ann => {
    (id, other) = (ann.order_at_nine(16), ann.order_at_nine(8))
    _ = (batch(id, truck: 1), batch(other, truck: 2))
    _ = ann.record(id, 1, outcome(0.8, "site_not_ready"))
    _ = ann.record(other, 1, outcome(3, "not_needed"))
    offers = "/orders/{other}/tickets/1/diversions"

    _ = propose(ann.foreman, id, outcome(8))
    expect has_quantity(id, 16, to_batch: 15.2) and disputed(ann.foreman) == [id]
    expect is_refused(plant().get("/orders/{id}/next-load"), "correction_open")
    expect is_refused(batch(id, truck: 1), "correction_open")
    expect plant().get(offers).int_at("orders.size") == 0
    expect is_refused(divert(other, id), "correction_open")
    expect answer(ann.buyer, id, "accepted").status() == 403

    status = each("accepted", "rejected")
    _ = answer(plant(), id, status)
    expect has_quantity(id, 16, to_batch: if status == "accepted" { 8 } else { 15.2 })
    expect plant().get("/orders/{id}/next-load").json_at("volume") == "8.00"
    expect plant().get(offers).int_at("orders.0.order_id") == id
    expect batch(id, truck: 1).status() == 201

    history = plant().get(corrections(id))
    expect history.int_at("items.size") == 1 and history.int_at("items.0.number") == 1
    expect history.text_at("items.0.side") == "builder"
    expect history.text_at("items.0.status") == status
    expect history.json_at("items.0.was.poured") == "0.80"
  })
}

test "batching goes on if the plant proposed it, or if it would leave no less to batch" {
  with_ann(ann => {
    id = ann.recorded_order(16, 0.8, "site_not_ready")
    proposed = match each(0..3) {
      0 => propose(plant(), id, outcome(8))
      1 => propose(ann.foreman, id, outcome(0.8, "off_spec"))
      else => propose(ann.foreman, id, outcome(0, "site_not_ready"))
    }

    expect proposed.status() == 201 and plant().get("/orders/{id}/next-load").status() == 200
    expect batch(id, truck: 1).status() == 201
  })
}

test "whether a correction holds its order depends on the quantity as it is now" {
  with_ann(ann => {
    id = ann.recorded_order(16, 5, "not_needed")
    _ = propose(ann.foreman, id, outcome(8))
    expect plant().get("/orders/{id}/next-load").status() == 200
    _ = ann.call_final(id, 13)
    expect is_refused(batch(id, truck: 1), "correction_open")
    _ = ann.call_final(id, 5)
    expect is_refused(batch(id, truck: 1), "nothing_to_batch")
  })
}

test "an order isn't invoiced until its correction is answered, or corrected afterwards" {
  with_ann(ann => {
    id = ann.order_at_nine(8)
    _ = batch(id, truck: 1)
    _ = ann.record(id, 1, outcome(7.99, "off_spec", until: "10:10"))
    _ = ann.call_final(id, 7.99)
    _ = propose(plant(), id, outcome(8, until: "10:10"))
    expect total(id) == "799.00" and bill_if_corrected(id).json_at("total") == "860.00"
    expect is_refused(invoice(id), "correction_open")
    expect answer(plant(), id, "accepted").status() == 403

    status = each("accepted", "rejected", "withdrawn")
    by = if status == "withdrawn" { plant() } else { ann.buyer }
    _ = answer(by, id, status)
    expect invoice(id).json_at("total") == if status == "accepted" { "860.00" } else { "799.00" }
    expect is_refused(propose(plant(), id, outcome(7, "late")), "invoiced")
    expect is_refused(answer(by, id, status), "already_answered")
    expect bill_if_corrected(id).body == ann.buyer.get("/orders/{id}/bill").body
  })
}

// ## Finding disputes, and what they would cost

fn disputed(by: TestClient, only_open: Bool = false) -> List<Int> {
  page = by.get("/orders?only_disputed=true&only_open={only_open}")
  List.filled_by(page.int_at("items.size"), place => page.int_at("items.{place}.id"))
}

test "an order is listed as disputed while it has an open correction, but not to another builder" {
  with_ann(ann => {
    ids = [ann.order_at_nine(8), ann.order_at_nine(16), ann.order_at_nine(16)]
    for id in ids { _ = batch(id, truck: id) }
    for id in ids {
      _ = ann.record(id, 1, outcome(8))
      _ = propose(ann.foreman, id, outcome(7, "short_load"))
    }

    _ = answer(plant(), 3, "rejected")
    expect disputed(ann.foreman) == [1, 2] and disputed(plant()) == [1, 2]
    expect disputed(plant(), only_open: true) == [2]
    expect disputed(add_builder("bo").buyer).is_empty()
  })
}

fn bill_if_corrected(id: Int) -> Reply { plant().get("/orders/{id}/bill?if_corrected=true") }

test "the bill if corrected is the one that accepting gives, in either order" {
  with_ann(ann => {
    id = ann.recorded_order(8, 8)
    _ = ann.call_final(id, 9)
    ann.top_up(id, "09:35", "09:40")
    _ = propose(ann.foreman, id, outcome(7, "short_load"))
    _ = propose(plant(), id, outcome(1, none, "09:35", "10:15"), number: 2)
    preview = bill_if_corrected(id)
    expect preview.json_at("total") == "815.00" and total(id) == "975.00"

    for number in each([1, 2], [2, 1]) {
      _ = answer(if number == 1 { plant() } else { ann.buyer }, id, "accepted", number: number)
    }

    expect ann.buyer.get("/orders/{id}/bill").body == preview.body
  })
}

// ## Both sides at once

test "when both sides propose at once, one correction is opened" {
  with_ann(ann => {
    id = ann.recorded_order(8, 7, "late")
    (sides, new) = ([ann.foreman, plant()], outcome(8))
    replies = simulate(only: [], () => tasks.map_index(2, side => propose(sides[side], id, new)))
    expect replies.count(reply => reply.status() == 201) == 1
    expect replies.count(reply => is_refused(reply, "correction_open")) == 1
  })
}

test "a correction that's accepted as it's withdrawn ends one way, and the record agrees" {
  with_ann(ann => {
    id = ann.recorded_order(8, 7, "late")
    _ = propose(ann.foreman, id, outcome(8))
    (accepted, withdrawn) = simulate(only: [], () => {
      tasks.all(() => answer(plant(), id, "accepted"), () => answer(ann.buyer, id, "withdrawn"))
    })

    is_accepted = accepted.status() == 200
    (first, second) = if is_accepted { (accepted, withdrawn) } else { (withdrawn, accepted) }
    expect is_refused(second, "already_answered")
    expect plant().get(corrections(id)).json_at("items") == "[{first.body}]"
    expect shown(id, "poured") == if is_accepted { "8.00" } else { "7.00" }
  })
}

test "an order that's disputed as it's invoiced is never both" {
  with_ann(ann => {
    id = ann.recorded_order(8, 8)
    _ = ann.call_final(id, 8)
    short = outcome(7, "short_load")
    (issued, proposed) =
      simulate(only: [], () => tasks.all(() => invoice(id), () => propose(ann.buyer, id, short)))
    expect (issued.status() == 201 and is_refused(proposed, "invoiced"))
      or (proposed.status() == 201 and is_refused(issued, "correction_open"))
  })
}
