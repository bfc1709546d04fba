test "a change holds from its own tone until a later one, in whatever order they were given" {
  schedule = Schedule<Int> { first: 7, changes: Map.of_pairs([(5, 1), (2, 9), (4, 3)]) }
  expect List.filled_by(6, at => schedule.on(at + 1)) == [7, 9, 9, 3, 1, 1]
  expect schedule.on(Int.max_value()) == 1
}
