test "a move goes one way only" {
  paths = paths_from(1, [(1, 2), (3, 2)])
  expect paths.keys() == [1, 2]
}

test "the shorter way round a loop is taken" {
  paths = paths_from(1, [(1, 2), (2, 3), (3, 4), (4, 1), (1, 5), (5, 4)])
  expect paths[4] == [1, 5, 4]
  expect paths[1] == [1]
}
