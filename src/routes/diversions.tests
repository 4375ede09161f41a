import keys
import tasks
import server/scenarios { Reply, TestClient, move_clock }
import /src/helpers {
  Builder, add_builder, add_slow_mix, answer, batch, corrections, divert, invoice, is_refused,
  outcome, plant, propose, record_visit, set_travel, shown, wait_until, with_ann, with_plant,
}
import /src/rules/outcome as outcomes { Reason }

with scenarios
with keys.Keys, KeyChecks = helpers.server_keys()

// At 09:30, ann's site turns away the 8 m³ of C30 for order 1. It's in truck 1, and lasts to 10:30.
fn with_refused_load(scene: fn(Builder)) {
  with_plant(() => {
    ann = add_builder("ann")
    _ = batch(ann.order(8), truck: 1)
    move_clock(30m)
    record_visit(ann.foreman, 1, 1, 0, "site_not_ready", "09:20", "09:30")
    scene(ann)
  })
}

fn candidate_ids(order_id: Int) -> List<Int> {
  reply = plant().get("/orders/{order_id}/tickets/1/diversions")
  List.filled_by(reply.int_at("orders.size"), place => reply.int_at("orders.{place}.order_id"))
}

test "the plant is offered the open orders that suit a load, best first" {
  with_refused_load(ann => {
    (bo, far) = (add_builder("bo"), add_builder("far", travel_minutes: 41))
    (small, weaker, stronger, distant) =
      (bo.order(3), bo.order(20, mix_id: 3), bo.order(8, mix_id: 2), far.order(8))
    next_door = ann.order(3)
    filled = bo.order(8)
    _ = batch(filled, truck: 2)

    // By way of the plant, bo is 40 minutes away, which leaves time to pour about 5 m³.
    expect candidate_ids(1) == [weaker, next_door, small]
    expect ann.buyer.get("/orders/1/tickets/1/diversions").status() == 403
    expect is_refused(divert(1, stronger), "incompatible_mix")
    expect is_refused(divert(1, distant), "too_old")
    expect is_refused(divert(1, filled), "nothing_to_batch")
    expect is_refused(divert(1, 1), "same_order")
    expect divert(1, 99).status() == 404

    set_travel(far, ann, 50)
    set_travel(ann, far, 10)
    expect candidate_ids(1) == [distant, weaker, next_door, small]

    move_clock(1h)
    expect candidate_ids(1).is_empty()
  })
}

test "a load from a far site has to last both drives, unless the plant knows a shorter way" {
  with_refused_load(ann => {
    (far, near) = (add_builder("far", travel_minutes: 50), add_builder("near", travel_minutes: 5))
    (from, to) = (far.order(8), near.order(8))
    _ = batch(from, truck: 2)
    move_clock(50m)
    _ = far.record(from, 1, outcome(0, "site_not_ready", "10:20", "10:20"))

    // It has 40 minutes to live, and the way by the plant takes 55. Other drives don't count.
    set_travel(ann, each(far, near), 1)
    expect is_refused(divert(from, to), "too_old")
    expect not candidate_ids(from).has(to)

    set_travel(near, far, 20)
    expect candidate_ids(from).has(to)
    expect divert(from, to).text_at("expected_at").starts_with("2027-03-01T10:40:")
  })
}

test "a diverted load is on the road to its new order, and isn't offered again" {
  with_refused_load(ann => {
    bo = add_builder("bo")
    set_travel(ann, bo, 10)
    id = bo.order(6)
    ticket = divert(1, id)
    expect ticket.json_at("volume") == "6.00" and ticket.json_at("is_diverted_here") == "true"
    expect bo.foreman.get("/orders/{id}").json_at("tickets.0") == ticket.body
    expect bo.foreman.get("/orders/{id}").json_at("remaining") == "0.00"

    first = ann.foreman.get("/orders/1")
    expect first.json_at("tickets.0.diverted_away") == "6.00"
      and first.json_at("remaining") == "8.00"
    expect is_refused(plant().get("/orders/1/tickets/1/diversions"), "already_diverted")
    expect is_refused(batch(1, truck: 1), "truck_busy")
  })
}

test "a load that's refused twice goes by its own mix, and not the order's" {
  with_refused_load(ann => {
    (weaker, same) = (ann.order(8, mix_id: 3), ann.order(8))
    expect divert(1, weaker).status() == 201
    move_clock(5m)
    _ = ann.record(weaker, 1, outcome(0, "site_not_ready", "09:31", "09:35"))
    expect divert(weaker, same).int_at("mix_id") == 1
  })
}

test "a truck that has been loaded again has nothing to divert" {
  with_refused_load(ann => {
    id = ann.order(8)
    _ = batch(1, truck: 1)
    expect is_refused(divert(1, id), "truck_reloaded")
    _ = ann.record(1, 2, `{"poured":0,"reason":"breakdown"}`)
    expect is_refused(divert(1, id), "truck_reloaded")
  })
}

test "a load that's diverted to two orders at once goes to one" {
  with_refused_load(ann => {
    ids = [ann.order(3), ann.order(3)]
    replies = simulate(only: [], () => tasks.map_index(2, place => divert(1, ids[place])))
    expect replies.count(reply => reply.status() == 201) == 1
    expect replies.count(reply => is_refused(reply, "already_diverted")) == 1
  })
}

test "a remainder that's batched and sent a diverted load at once is filled once" {
  with_refused_load(ann => {
    id = ann.order(5)
    replies = simulate(only: [], () => tasks.map_index(2, place => if place == 0 {
      divert(1, id)
    } else {
      batch(id, truck: 2)
    }))

    expect replies.count(reply => reply.status() == 201) == 1
    expect replies.count(reply => is_refused(reply, "nothing_to_batch")) == 1
  })
}

// ## What each builder pays

// Bo's site is 10 minutes from ann's. At 09:05, ann has poured none of the 8 m³ for order 1.
fn with_unpoured_load(reason: Str, scene: fn(Builder, Builder, Int)) {
  with_ann(ann => {
    (bo, mix_id) = (add_builder("bo", travel_minutes: 10), add_slow_mix())
    set_travel(ann, bo, 10)
    id = ann.order_at_nine(8, mix_id)
    wait_until("08:50")
    _ = batch(id, truck: 1)
    record_visit(ann.foreman, id, 1, 0, reason, "09:00", "09:05")
    scene(ann, bo, mix_id)
  })
}

test "a load stands in for a dearer mix of its grade, but not for another exposure class" {
  with_unpoured_load("site_not_ready", (ann, bo, mix_id) => {
    ids = [("Fibres", "XC2"), ("Apart", "XF1")].map(((name, exposure_class)) => {
      body = helpers.mix_body(name, life_minutes: 180).replace("XC2", exposure_class)
      dearer = plant().post("/mixes", body).int_at("id")
      expect plant().put("/mixes/{dearer}/price", `{"price":150}`).status() == 204
      bo.order_at_nine(8, dearer)
    })

    (fibres, apart) = (ids[0], ids[1])
    expect is_refused(divert(1, apart), "incompatible_mix")
    expect divert(1, fibres).int_at("mix_id") == mix_id
    record_visit(bo.foreman, fibres, 1, 8, none, "09:15", "09:45")

    _ = (bo.call_final(fibres, 8), ann.call_final(1, 0))
    expect invoice(fibres).json_at("total") == "1200.00" and invoice(1).json_at("total") == "0.00"
  })
}

test "a load that's found wrong at its second site is billed at its first by the record there" {
  with_unpoured_load("not_needed", (ann, bo, mix_id) => {
    id = bo.order_at_nine(3, mix_id)
    expect divert(1, id).json_at("volume") == "3.00"
    record_visit(bo.foreman, id, 1, 0, "wrong_mix", "09:15", "09:20")

    _ = (bo.call_final(id, 0), ann.call_final(1, 0))
    expect invoice(id).json_at("total") == "0.00" and invoice(1).json_at("total") == "500.00"
  })
}

// ## Concrete that's been to other sites

// Builders A, B, C and D, whose sites are 10 minutes apart, each have an order of 8 m³.
const order_a = 1
const order_b = 2
const order_c = 3
const order_d = 4

// A refuses its ticket 1, which is then on its way to B.
fn with_passed_on_load(scene: fn([Builder])) {
  with_ann(ann => {
    builders = [ann] + ["bo", "cy", "di"].map(name => add_builder(name, travel_minutes: 10))
    mix_id = add_slow_mix()
    for place, builder in builders {
      _ = builder.order_at_nine(8, mix_id)
      for other in builders[..place] { set_travel(builder, other, 10) }
    }

    _ = batch(order_a, truck: 1)
    record_visit(plant(), order_a, 1, 0, "site_not_ready")
    expect divert(order_a, order_b).status() == 201
    scene(builders)
  })
}

// Nothing was poured. A visit's times are believed, so the same ones do for every site.
fn refusal(reason: Str = "site_not_ready") -> Text { outcome(0, reason) }

// Whether the order's ticket 1 is neither offered nor diverted, for this reason.
fn is_kept_back(from: Int, to: Int, code: Str) -> Bool {
  is_refused(plant().get("/orders/{from}/tickets/1/diversions"), code)
    and is_refused(divert(from, to), code)
}

test "concrete that's disputed or condemned at its first site isn't diverted from its second" {
  with_passed_on_load(builders => {
    (a, b) = (builders[0], builders[1])
    record_visit(plant(), order_b, 1, 0, "site_not_ready")
    seen_by_b = b.buyer.get("/orders/{order_b}").body
    reason = each("wrong_mix", "off_spec", "short_load", "breakdown")
    expect propose(a.foreman, order_a, refusal(reason)).status() == 201
    expect is_kept_back(order_b, order_c, "correction_open")
    expect b.buyer.get("/orders/{order_b}").body == seen_by_b

    expect answer(plant(), order_a, "accepted").status() == 200
    for to in [order_c, order_a] { expect is_kept_back(order_b, to, "unsound_load") }
    expect b.buyer.get("/orders/{order_b}").body == seen_by_b

    _ = a.call_final(order_a, 0)
    expect invoice(order_a).json_at("total") == "0.00"
    for to in [order_c, order_a] { expect is_kept_back(order_b, to, "unsound_load") }
  })
}

test "a dispute at the first site doesn't hold up the second's order, and its own refusals lead" {
  with_passed_on_load(builders => {
    expect propose(builders[0].foreman, order_a, refusal("wrong_mix")).status() == 201
    expect is_kept_back(order_b, order_c, "nothing_to_divert")

    record_visit(plant(), order_b, 1, 0, "site_not_ready")
    expect shown(order_b, "tickets.0.has_open_correction") == "false"
    expect batch(order_b, truck: 1).status() == 201
    expect is_kept_back(order_b, order_c, "truck_reloaded")

    _ = helpers.cancel(order_b, 2)
    _ = builders[1].call_final(order_b, 0)
    expect invoice(order_b).json_at("total") == "800.00"
    expect is_kept_back(order_b, order_c, "invoiced")
  })
}

test "concrete is diverted again once its first site's record leaves it sound" {
  with_passed_on_load(builders => {
    a = builders[0]
    record_visit(plant(), order_b, 1, 0, "site_not_ready")
    match each("rejected", "withdrawn", "late", "corrected back", "another load") {
      "late" => a.correct(order_a, refusal("late"))
      "corrected back" => for reason in ["wrong_mix", "site_not_ready"] {
        a.correct(order_a, refusal(reason))
      }
      "another load" => {
        _ = batch(order_a, truck: 2)
        visit = outcome(0, "site_not_ready", "09:35", "09:40")
        expect a.record(order_a, 2, visit).status() == 200
        _ = propose(a.foreman, order_a, visit.replace("site_not_ready", "wrong_mix"), number: 2)
        expect answer(plant(), order_a, "accepted", number: 2).status() == 200
      }
      status => {
        _ = propose(a.foreman, order_a, refusal("wrong_mix"))
        by = if status == "rejected" { plant() } else { a.foreman }
        expect answer(by, order_a, status).status() == 200
      }
    }

    offers = plant().get("/orders/{order_b}/tickets/1/diversions")
    place = candidate_ids(order_b).find(order_c) else panic("C is offered it")
    expect offers.json_at("orders.{place}.volume") == "8.00"
    expect divert(order_b, order_c).status() == 201
  })
}

test "concrete that was condemned one or two sites back isn't diverted from its third" {
  with_passed_on_load(builders => {
    record_visit(plant(), order_b, 1, 0, "site_not_ready")
    expect divert(order_b, order_c).status() == 201
    record_visit(plant(), order_c, 1, 0, "site_not_ready")
    id = each(order_a, order_b)
    builders[id - 1].correct(id, refusal("off_spec"))
    expect is_kept_back(order_c, order_d, "unsound_load")
  })
}

test "a ticket stands when its concrete is condemned on the way" {
  with_passed_on_load(builders => {
    builders[0].correct(order_a, refusal("off_spec"))
    expect shown(order_b, "on_the_road") == "8.00"
    record_visit(plant(), order_b, 1, 0, "site_not_ready")
    expect is_kept_back(order_b, order_c, "unsound_load")
  })
}

test "a diversion that races an earlier ticket's correction finds it open or condemned" {
  with_passed_on_load(builders => {
    record_visit(plant(), order_b, 1, 0, "site_not_ready")
    _ = propose(builders[0].foreman, order_a, refusal("wrong_mix"))
    (ticket, accepted) = simulate(
      only: [],
      () => tasks.all(() => divert(order_b, order_c), () => answer(plant(), order_a, "accepted")),
    )
    expect accepted.status() == 200
    expect is_refused(ticket, "correction_open") or is_refused(ticket, "unsound_load")
  })
}

// One of the tickets that a load has had, and what it's recorded or proposed as.
data Leg { id: Int, number: Int, reason: Reason = :site_not_ready, proposed: Reason? = none }

type Verdict = accepted | rejected | withdrawn
type Position = Int where 0 <= it <= 5

// A `leg` counts from the load's first ticket, and wraps around.
type Event = pass_on(Position) | correct(leg: Position, Reason, Verdict?)
type Journey = List<Event> where it.size <= 8

// What stops a load that has been these ways. Its latest ticket has the first say.
fn obstacle(legs: [Leg]) -> Str? {
  for part in [legs.last_items(1), legs] {
    if part.any(leg => leg.proposed is not none) { return "correction_open" }
    if part.any(leg => leg.reason is not (:not_needed | :site_not_ready | :late)) {
      return "unsound_load"
    }
  }

  none
}

// Proposes the reason, unless a correction is open already, and then gives any answer.
fn Leg.correct(edit self, foreman: TestClient, reason: Reason, verdict: Verdict?) {
  if @proposed is none {
    if reason == @reason { return }
    expect propose(foreman, @id, refusal(reason.name), number: @number).status() == 201
    @proposed = reason
  }

  status = verdict else return
  latest = plant().get(corrections(@id, @number)).int_at("items.size")
  by = if status is :withdrawn { foreman } else { plant() }
  expect answer(by, @id, status.name, latest, @number).status() == 200
  if @proposed.take() is some(new) and status is :accepted { @reason = new }
}

test "a load is diverted just while none of its tickets is unsound or disputed" (journey: Journey) {
  set_time_limit(5m)
  with_passed_on_load(builders => {
    record_visit(plant(), order_b, 1, 0, "site_not_ready")
    var legs: List<Leg> = [Leg { id: order_a, number: 1 }, Leg { id: order_b, number: 1 }]
    for event in journey + [:pass_on(0)] {
      match event {
        :correct(position, reason, verdict) => {
          edit leg = legs[position % legs.size]
          leg.correct(builders[leg.id - 1].foreman, reason, verdict)
        }
        :pass_on(position) => {
          from = legs[legs.size - 1]
          to = (from.id + position % 3) % 4 + 1
          _ = builders[to - 1].call_final(to, 8)
          offers = plant().get("/orders/{from.id}/tickets/{from.number}/diversions")
          ticket = divert(from.id, to, from.number)
          if obstacle(legs) is some(code) {
            expect is_refused(offers, code) and is_refused(ticket, code)
            continue
          }

          expect offers.status() == 200 and ticket.status() == 201
          legs.push(Leg { id: to, number: ticket.int_at("number") })
          record_visit(plant(), to, ticket.int_at("number"), 0, "site_not_ready")
        }
      }
    }
  })
}
