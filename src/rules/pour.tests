import ./samples { at, new_pour, truck }

fn Pour.plan(self, minute: Int) -> NextLoad {
  @next_load(8, at(minute)) else panic("there should be a next load")
}

test "loads are timed to keep the site pouring, and count against the order" {
  var pour = new_pour(17)
  expect pour.plan(0) is NextLoad { volume: 8, is_last: false, .. }
  expect pour.plan(0).batch_at == at(10) and pour.plan(0).due_at == at(30)

  pour.batch(truck, none, at(10))
  expect pour.plan(10).volume == 5 and pour.plan(10).due_at == at(60)

  pour.batch(truck, none, at(40))
  expect pour.plan(40) is NextLoad { volume: 4, is_last: true, .. }
  expect pour.plan(40).due_at == at(78) + 45s

  pour.batch(truck, none, at(60))
  expect pour.on_the_road() == 17 and pour.next_load(8, at(60)) is none
  expect pour.batch(truck, none, at(60)) fails :nothing_to_batch
}

test "a late truck puts back the loads after it" {
  var pour = new_pour(16)
  expect pour.plan(25).batch_at == at(25) and pour.plan(25).due_at == at(45)
  pour.batch(truck, none, at(25))
  expect pour.plan(25).due_at == at(75)
}

test "a slow pour gets only as much as it can use in time" {
  var pour = new_pour(20, rate: 6)
  expect pour.plan(0).volume == 7
  expect pour.batch(truck, none, at(10) - 1s) fails :too_early
  pour.batch(truck, none, at(10))
}

test "the plant may batch less than the next load, but not more" {
  var pour = new_pour(17)
  expect pour.batch(truck, 8.01, at(10)) fails :load_too_large
  pour.batch(truck, 6, at(10))
  expect pour.remaining() == 11
}
