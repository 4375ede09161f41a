import ./outcome { Reason }
import ./samples { at, c30, c30_load, never_came, new_pour, truck, visited }

// Its one load was batched at minute 10, so it lasts until 100. The truck is free at 40.
fn refused(reason: Reason = :site_not_ready, poured: Volume = 0) -> Pour {
  var pour = new_pour(8)
  pour.batch(truck, none, at(10))
  pour.record(1, visited(poured, reason, 30, 40), at(40))
  pour
}

test "a refused load goes to another order, and counts against that one" {
  var from = refused(), to = new_pour(20, id: 2)
  divert(edit from, 1, edit to, c30_load, 15m, at(45))
  expect to.tickets[0].load is Load { volume: 8, has_small_load_fee: false, .. }
  expect to.tickets[0].load.due_at == at(60) and to.tickets[0].load.expires_at == at(100)
  expect to.remaining() == 12 and from.remaining() == 8
  expect divert(edit from, 1, edit to, c30_load, 15m, at(45)) fails :already_diverted
}

test "an order takes only what's left, what it needs and what it can pour in time" {
  leftover = refused(poured: 2).leftover(1, c30_load, at(40))
  expect new_pour(20, id: 2).could_take(leftover, 15m).volume == 6
  expect new_pour(2.5, id: 2).could_take(leftover, 15m).volume == 2.5
  expect new_pour(20, id: 2).could_take(leftover, 45m).volume == 4
  expect new_pour(20, id: 2).could_take(leftover, 60m) fails :too_old
  expect new_pour(0, id: 2).could_take(leftover, 15m) fails :nothing_to_batch
  expect new_pour(20, id: 1).could_take(leftover, 15m) fails :same_order
}

test "a site that's near isn't sent a load that would go off in its queue" {
  var busy = new_pour(40, id: 2)
  for minute in [10, 30, 60] { busy.batch(truck, none, at(minute)) }
  expect busy.could_take(refused().leftover(1, c30_load, at(60)), 1m) fails :too_old
}

test "a load that overtakes a diverted one doesn't leave room for a third" {
  var far = refused(), next_door = new_pour(8, id: 3), busy = new_pour(40, id: 2)
  divert(edit far, 1, edit busy, c30_load, 30m, at(40))
  busy.batch(truck, none, at(40))
  expect busy.tickets.map(ticket => (ticket.load.expected_at, ticket.load.due_at))
    == [(at(70), at(70)), (at(60), at(100))]

  // Those two keep the site pouring until minute 130, which is when this one expires.
  next_door.batch(truck, none, at(40))
  next_door.record(1, never_came(:not_needed), at(45))
  expect divert(edit next_door, 1, edit busy, c30_load, 1m, at(45)) fails :too_old
  expect busy.next_load(8, at(45)).due_at == at(130)
}

test "a diverted load doesn't wait for one that was refused at the gate" {
  var from = refused(), to = new_pour(24, id: 2)
  for minute in [10, 20] { to.batch(truck, none, at(minute)) }
  poured: Volume = each(0, 1)
  to.record(2, visited(poured, :off_spec, 40, 45), at(45))
  divert(edit from, 1, edit to, c30_load, 5m, at(45))
  expect to.tickets[2].load.due_at == at(if poured == 0 { 60 } else { 75 })
}

test "a load stands in only for the same mix, or a weaker one" {
  leftover = refused().leftover(1, c30_load, at(40))
  expect new_pour(8, id: 2, grade: Grade { ..c30, strength_mpa: 20 })
      .could_take(leftover, 5m).mix_id
    == 30

  grade = each(
    Grade { ..c30, strength_mpa: 31 },
    Grade { ..c30, exposure_class: "XF4" },
    Grade { ..c30, slump_class: "S4" },
    Grade { ..c30, aggregate_mm: 10 },
  )
  expect new_pour(8, id: 2, grade: grade).could_take(leftover, 5m) fails :incompatible_mix
}

test "concrete that's in doubt isn't passed on" {
  pour = refused(each(:wrong_mix, :off_spec, :short_load, :breakdown))
  expect pour.leftover(1, c30_load, at(40)) fails :unsound_load
}

test "an earlier ticket's open correction comes before another's bad record" {
  condemned = EarlierTicket { reason: :off_spec, has_open_correction: false }
  disputed = EarlierTicket { reason: :site_not_ready, has_open_correction: true }
  history = LoadHistory { ..c30_load, earlier: each([condemned, disputed], [disputed, condemned]) }
  expect refused().leftover(1, history, at(40)) fails :correction_open
  expect refused(:wrong_mix).leftover(1, history, at(40)) fails :unsound_load
}

test "a truck that never came leaves from the site, unless it was late" {
  var pour = new_pour(16)
  for minute in [10, 30] { pour.batch(truck, none, at(minute)) }
  expect pour.leftover(1, c30_load, at(35)) fails :nothing_to_divert

  pour.record(1, never_came(:late), at(35))
  pour.record(2, never_came(:not_needed), at(35))
  expect pour.leftover(1, c30_load, at(35)) fails :truck_not_seen
  expect pour.leftover(2, c30_load, at(35)).free_at == at(50)
}

test "a load that's diverted twice gets no younger" {
  var first = refused(), second = new_pour(8, id: 2), third = new_pour(8, id: 3)
  divert(edit first, 1, edit second, c30_load, 10m, at(40))
  second.record(1, visited(0, :site_not_ready, 50, 60), at(60))
  expect divert(edit second, 1, edit third, c30_load, 10m, at(90)) fails :too_old

  divert(edit second, 1, edit third, c30_load, 10m, at(75))
  expect third.tickets[0].load.volume == 4 and second.tickets[0].diverted == 4
}

test "the small load that a diversion leaves to batch has no fee" {
  var from = refused(), to = new_pour(9, id: 2)
  divert(edit from, 1, edit to, c30_load, 10m, at(40))
  to.batch(truck, none, at(60))
  expect to.tickets[1].load is Load { volume: 1, has_small_load_fee: false, .. }
}

test "a truck doesn't leave before its recorded finish, even if that's still to come" {
  var from = new_pour(8), to = new_pour(8, id: 2)
  from.batch(truck, none, at(10))
  from.record(1, visited(0, each(:site_not_ready, :late), 30, 45), at(40))
  expect divert(edit from, 1, edit to, c30_load, 55m, at(40)) fails :too_old

  divert(edit from, 1, edit to, c30_load, 40m, at(40))
  expect to.tickets[0].load.expected_at == at(85) and to.tickets[0].load.volume == 4
}
