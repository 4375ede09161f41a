import ./outcome { Reason }
import ./samples { at, c30, never_came, new_pour, truck, visited }

// Its one load is due at minute 30.
fn one_load(quantity: Volume = 8) -> Pour {
  var order = new_pour(quantity)
  order.batch(truck, none, at(10))
  order
}

expect cost(0.01, 0.49) == 0 and cost(0.01, 0.50) == 0.01 and cost(7.25, 112.35) == 814.54
expect bill(one_load(2)).total == 0

test "the builder pays for what they didn't pour, unless that was the plant's fault" {
  var order = one_load(3)
  reason = each(Reason.all)
  order.record(1, visited(1, reason, 30, 70), at(70))
  expect bill(order).total
    == if reason is :not_needed | :site_not_ready { 300 + 75 + 15 } else { 100 }
}

test "a load that's called off on its way is paid for" {
  var order = one_load()
  order.record(1, never_came(:not_needed), at(20))
  expect bill(order).lines == [Line { ticket: 1, unused: 8, concrete: 800 }]
}

test "what's diverted moves to the other builder's bill" {
  var first = one_load(), second = new_pour(3, id: 2)
  first.record(1, visited(1, :not_needed, 30, 40), at(40))
  expect bill(first).total == 800

  pour.divert(edit first, 1, edit second, c30, 10m, at(40))
  second.record(1, visited(3, none, 50, 60), at(60))
  expect bill(first).total == 500 and bill(second).total == 300
}

test "waiting runs from when a truck is there and due, after its free minutes" {
  var order = one_load()
  (arrived, finished, minutes) =
    each((30, 60, 0), (30, 61, 1), (15, 70, 10), (45, 80, 5), (12, 25, 0))
  order.record(1, visited(8, none, arrived, finished), at(90))
  expect bill(order).lines[0].waiting_minutes == minutes
  expect bill(order).total == 800 + Money.units(150) * minutes
}

test "a queue behind a late truck is free, and one behind a slow site isn't" {
  var order = new_pour(16)
  for minute in [10, 40] { order.batch(truck, none, at(minute)) }
  (first_arrived, minutes) = each((59, [0, 1]), (30, [29, 30]))
  order.record(1, visited(8, none, first_arrived, 89), at(120))
  order.record(2, visited(8, none, 60, 120), at(120))
  expect bill(order).lines.map(line => line.waiting_minutes) == minutes
}

test "a truck that overtakes another is poured first, at no cost" {
  var order = new_pour(16)
  for minute in [10, 40] { order.batch(truck, none, at(minute)) }
  order.record(2, visited(8, none, 60, 90), at(120))
  order.record(1, visited(8, none, 65, 120), at(120))
  expect bill(order).total == 1600
}

// Its loads are due at minutes 30 and 60.
fn two_loads() -> Pour {
  var order = new_pour(16)
  for minute in [10, 20] { order.batch(truck, none, at(minute)) }
  order
}

test "a site that pours a late truck before an early one, at its rate, pays for no waiting" {
  var order = two_loads()
  order.record(1, visited(8, none, 55, 85), at(120))
  order.record(2, visited(8, none, 50, 115), at(120))
  expect bill(order).lines.map(line => line.waiting_minutes) == [0, 0]
}

test "a truck that comes early doesn't excuse keeping the one before it waiting" {
  var order = two_loads()
  order.record(1, visited(8, none, 45, 120), at(150))
  order.record(2, visited(8, none, 40, 150), at(150))
  expect bill(order).lines.map(line => line.waiting_minutes) == [45, 45]
}

test "a load that's sent on still pays for its waiting, and for its fee" {
  var first = one_load(3), second = new_pour(3, id: 2)
  first.record(1, visited(0, :site_not_ready, 30, 70), at(70))
  pour.divert(edit first, 1, edit second, c30, 10m, at(70))
  expect bill(first).lines == [Line { ticket: 1, waiting_minutes: 10, small_load: 75, waiting: 15 }]
}
