import ./samples { at, never_came, new_pour, truck, visited }

fn Pour.plan(self, minute: Int) -> NextLoad { @next_load(8, at(minute)) }

test "loads are timed to keep the site pouring, and count against the order" {
  var pour = new_pour(17)
  expect pour.plan(0) is NextLoad { volume: 8, is_last: false, .. }
  expect pour.plan(0).batch_at == at(10) and pour.plan(0).due_at == at(30)

  pour.batch(truck, none, at(10))
  expect pour.plan(10).volume == 5 and pour.plan(10).due_at == at(60)

  pour.batch(truck, none, at(40))
  expect pour.plan(40) is NextLoad { volume: 4, is_last: true, .. }
  expect pour.plan(40).due_at == at(78) + 45s

  pour.batch(truck, none, at(60))
  expect pour.on_the_road() == 17
  expect pour.next_load(8, at(60)) fails :nothing_to_batch
  expect pour.batch(truck, none, at(60)) fails :nothing_to_batch
}

test "a late truck puts back the loads after it" {
  var pour = new_pour(16)
  expect pour.plan(25).batch_at == at(25) and pour.plan(25).due_at == at(45)
  pour.batch(truck, none, at(25))
  expect pour.plan(25).due_at == at(75)
}

test "a slow pour gets only as much as it can use in time" {
  var pour = new_pour(20, rate: 6)
  expect pour.plan(0).volume == 7
  expect pour.batch(truck, none, at(10) - 1s) fails :too_early
  pour.batch(truck, none, at(10))
}

test "the plant may batch less than the next load, but not more" {
  var pour = new_pour(17)
  expect pour.batch(truck, 8.01, at(10)) fails :load_too_large
  pour.batch(truck, 6, at(10))
  expect pour.remaining() == 11
}

test "a site that runs slow or fast moves the next load" {
  var pour = new_pour(32)
  pour.batch(truck, none, at(10))
  pour.batch(truck, none, at(30))
  expect pour.plan(30).due_at == at(90)

  (finished, expected) = each((75, 105), (52, 82))
  pour.record(1, visited(8, none, 30, finished), at(finished))
  expect pour.plan(finished).due_at == at(expected)
}

type Minute = Int where 30 <= it <= 150
type Finishes = List<Minute?> where it.size <= 4

// Each of the other loads is poured by its finish, or is still on the road.
test "a load that's refused at the gate leaves the site as ready as if it had never come" (
  finishes: Finishes,
  refused_at: Minute,
) {
  var pour = new_pour(40, rate: 60)
  for _ in 0..=finishes.size { pour.batch(truck, none, at(10)) }
  refused = each(0..=finishes.size)
  for index, finish in finishes {
    number = if index < refused { index + 1 } else { index + 2 }
    if finish is some(until) { pour.record(number, visited(8, none, 30, until), at(150)) }
  }

  reason: outcome.Reason = each(:late, :wrong_mix, :off_spec, :short_load)
  var unseen = copy pour
  unseen.record(refused + 1, never_came(reason), at(150))
  pour.record(refused + 1, visited(0, reason, 30, refused_at), at(150))
  expect pour.ready_at() == unseen.ready_at()
}

test "what's refused is batched again, and what's sent back isn't" {
  var pour = new_pour(8)
  pour.batch(truck, none, at(10))
  reason = each(outcome.Reason.all)
  pour.record(1, visited(5.5, reason, 30, 50), at(50))

  expect pour.poured() == 5.5 and pour.on_the_road() == 0
  expect pour.remaining() == if reason is :not_needed { 0 } else { 2.5 }
  expect pour.progress.quantity == if reason is :not_needed { 5.5 } else { 8 }
}

test "a ticket keeps what it took off the quantity, until another is called" {
  var pour = new_pour(8)
  pour.batch(truck, none, at(10))
  pour.call_quantity(7, false)
  pour.record(1, visited(5, :not_needed, 30, 50), at(50))
  expect pour.progress.quantity == 5 and pour.tickets[0].taken_off == 2

  pour.call_quantity(5, true)
  expect pour.tickets[0].taken_off == 0
}

test "a load is recorded once, and only as it could have happened" {
  var pour = new_pour(8)
  pour.batch(truck, none, at(10))
  now = at(50)
  expect pour.record(each(0, 2), visited(8, none, 30, 50), now) fails :no_such_ticket
  expect pour.record(1, visited(8.01, none, 30, 50), now) fails :more_than_carried
  expect pour.record(1, visited(7, none, 30, 50), now) fails :wrong_reason
  expect pour.record(1, visited(8, :late, 30, 50), now) fails :wrong_reason
  expect pour.record(1, visited(8, none, 9, 50), now) fails :impossible_visit
  expect pour.record(1, visited(8, none, 40, 30), now) fails :impossible_visit
  expect pour.record(1, visited(8, none, 30, 56), now) fails :impossible_visit
  expect pour.record(
    1,
    Outcome { poured: 8, reason: none, visit: none },
    now,
  ) fails :impossible_visit

  pour.record(1, never_came(:breakdown), now)
  expect pour.remaining() == 8
  expect pour.record(1, visited(8, none, 30, 50), now) fails :already_recorded
}

test "an order waits for its final quantity, which may need one more truck" {
  var pour = new_pour(8)
  expect pour.status() is :open
  pour.batch(truck, none, at(10))
  expect pour.status() is :on_the_road
  pour.record(1, visited(8, none, 30, 60), at(60))
  expect pour.status() is :awaiting_final

  expect pour.call_quantity(7.99, true) fails :less_than_poured
  pour.call_quantity(9.5, true)
  expect pour.status() is :open and pour.plan(60).volume == 1.5
  pour.call_quantity(8, true)
  expect pour.status() is :complete
}

test "a final quantity that the trucks on the road cover needs no more" {
  var pour = new_pour(24)
  for minute in [10, 40] { pour.batch(truck, none, at(minute)) }
  pour.call_quantity(12, true)
  expect pour.remaining() == 0

  // Only what the spare 4 m³ doesn't cover is batched again.
  pour.record(1, visited(2, :off_spec, 30, 40), at(40))
  expect pour.remaining() == 2
}

// ## Small-load fees

// Batches the next load when it's due, and returns whether it has the fee.
fn Pour.send(edit self, volume: LoadSize? = none) -> Bool {
  @batch(truck, volume, @plan(0).batch_at)
  @tickets[@tickets.size - 1].load.has_small_load_fee
}

test "a small order pays the fee, and one at the minimum doesn't" {
  quantity: Volume = each(3.99, 4)
  var pour = new_pour(quantity)
  expect pour.send() == (quantity < 4)
}

test "a final quantity that leaves a small last load pays the fee" {
  var pour = new_pour(each(8, 16))
  expect not pour.send()
  pour.call_quantity(9, true)
  expect pour.send()
}

test "replacing a little pays the fee only if the site was at fault" {
  var pour = new_pour(8)
  _ = pour.send()
  reason = each(outcome.Reason.all.filter(reason => reason is not :not_needed))
  pour.record(1, visited(7, reason, 30, 60), at(60))
  expect pour.send() == (reason is :site_not_ready)
}

test "a shortfall is still excused several loads later, and after a new quantity" {
  var pour = new_pour(24)
  _ = pour.send()
  pour.record(1, visited(7, :short_load, 30, 60), at(60))
  pour.call_quantity(32, false)
  expect not pour.send() and not pour.send()
  pour.call_quantity(24, true)
  expect pour.remaining() == 1 and not pour.send()

  // The plant has made it up, so a top-up is the builder's own.
  pour.call_quantity(25, true)
  expect pour.send()
}

test "a truck that the plant under-fills brings no fee, and nor does the rest" {
  var pour = new_pour(each(3, 8))
  expect not pour.send(2) and not pour.send()
  expect pour.remaining() == 0
}

test "a pour that's too slow for a minimum load pays for each" {
  var pour = new_pour(7, rate: 3)
  expect pour.send() and pour.send() and pour.remaining() == 0
}

test "a load that's all the site can pour in time holds nothing back" {
  var pour = new_pour(20, rate: 6)
  expect not pour.send() and pour.on_the_road() == 7
  pour.call_quantity(8, true)
  expect pour.send()
}

// ## Cancelling

test "a cancelled ticket doesn't count against the order, take the site's time or hold the invoice" {
  var pour = new_pour(16)
  pour.batch(truck, none, at(10))
  pour.cancel(1, at(12))
  expect pour.status() is :open and pour.on_the_road() == 0 and pour.remaining() == 16
  expect pour.plan(12) == new_pour(16).plan(12)

  pour.call_quantity(0, true)
  pour.invoice()
  expect pour.cancel(1, at(12)) fails :invoiced
}

test "a ticket can be cancelled for just 10 minutes" {
  var pour = new_pour(8)
  pour.batch(truck, none, at(10))
  expect pour.cancel(1, at(20) + each(1us, 1s)) fails :too_late
  pour.cancel(1, at(20))
}

test "a cancellation is refused for the first reason that applies" {
  var other = new_pour(8, id: 2), pour = new_pour(40, rate: 60)
  other.batch(truck, none, at(10))
  other.record(1, never_came(:not_needed), at(10))
  divert(edit other, 1, edit pour, samples.c30_load, 0m, at(10))
  for _ in 0..3 { pour.batch(truck, none, at(10)) }
  pour.cancel(4, at(10))
  pour.batch(truck, none, at(10))

  now = at(25)
  expect pour.cancel(each(0, 6), now) fails :no_such_ticket
  expect pour.cancel(5, now) fails :too_late
  expect pour.cancel(4, now) fails :cancelled
  expect pour.cancel(3, now) fails :not_latest
  expect pour.cancel(1, now) fails :diverted_load

  for number in [1, 5] { pour.record(number, never_came(:breakdown), now) }
  expect pour.cancel(1, now) fails :already_recorded
  expect pour.cancel(3, now) fails :not_latest
}

test "what a cancelled ticket covered is batched again, even if some was sent back meanwhile" {
  var pour = new_pour(16, rate: 60)
  for _ in 0..2 { pour.batch(truck, none, at(10)) }
  (called, quantity, to_batch): (Volume, Volume, Volume) = each((16, 13, 8), (13, 13, 8), (8, 8, 3))
  pour.call_quantity(called, true)
  pour.record(1, visited(5, :not_needed, 12, 15), at(15))
  pour.cancel(2, at(15))
  expect pour.progress.quantity == quantity and pour.remaining() == to_batch
}

fn Pour.cancel_at_once(edit self, number: Int) {
  @cancel(number, @tickets[number - 1].load.batched_at)
}

test "a make-up load that's cancelled is replaced with no fee" {
  var pour = new_pour(8)
  _ = pour.send()
  pour.record(1, visited(7, :short_load, 30, 60), at(60))
  for number in [2, 3] {
    expect not pour.send() and pour.remaining() == 0
    pour.cancel_at_once(number)
  }

  expect not pour.send()
  pour.call_quantity(9, true)
  expect pour.send()
}

test "an under-filled truck excuses a fee only until it's cancelled" {
  var pour = new_pour(3)
  expect not pour.send(2) and not pour.send()
  pour.cancel_at_once(2)
  expect not pour.send()
  for number in [3, 1] { pour.cancel_at_once(number) }
  expect pour.send()
}

test "a fault still excuses a fee once the tickets that were on the road are cancelled" {
  var pour = new_pour(24, rate: 60)
  for _ in 0..3 { pour.batch(truck, none, at(10)) }
  reason: outcome.Reason = each(:short_load, :site_not_ready)
  pour.record(1, visited(7, reason, 12, 15), at(15))
  for number in [3, 2] { pour.cancel(number, at(15)) }
  pour.call_quantity(8, true)
  expect pour.send() == (reason is :site_not_ready)
}

test "cancelling a top-up doesn't bring back an excuse that was used up" {
  var pour = new_pour(8)
  _ = pour.send()
  pour.record(1, visited(7, :short_load, 30, 60), at(60))
  expect not pour.send()
  pour.call_quantity(9, true)
  expect pour.send()
  pour.cancel_at_once(3)
  expect pour.send()
}
