fn sizes(quantity: Volume, largest: LoadSize, minimum: Volume) -> Text {
  var left = quantity, loads = List<Text>()
  while left > 0 {
    load = next_size(left, largest, minimum)
    loads.push(load.text().without_trailing_zeros())
    left -= load
  }

  loads.join(" ")
}

expect sizes(16, 8, 4) == "8 8"
expect sizes(20, 8, 4) == "8 8 4"
expect sizes(17, 8, 4) == "8 5 4"
expect sizes(8.01, 8, 4) == "4.01 4"
expect sizes(12, 5, 4) == "4 4 4"
expect sizes(2, 8, 4) == "2"
expect sizes(17, 8, 0) == "8 8 1"

// Here a small load can't be avoided.
expect sizes(9, 8, 5) == "8 1"
expect sizes(7, 3, 4) == "3 3 1"

expect pouring_time(8, 16) == 30m
expect pouring_time(0.01, 1000) == 1s
expect pourable(6, 70m) == 7
expect pourable(1, 1m) == 0.01
expect pourable(16, -1m) == 0
