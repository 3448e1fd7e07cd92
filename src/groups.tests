test "the smaller of two groups is absorbed, with all its members" {
  var groups = Groups()
  expect groups.join(5, 1) == (1, 5) and groups.join(1, 2) == (2, 5) and groups.join(3, 9) == (9, 3)
  expect groups.join(2, 5) is none
  expect groups.join(9, 1) == (3, 5)
  expect List.filled_by(11, it => groups.of(it)) == [0, 5, 5, 5, 4, 5, 6, 7, 8, 5, 10]
}

test "a group that's dissolved leaves the others as they were, and its members can join again" {
  var groups = Groups()
  for (a, b) in [(0, 1), (0, 2), (3, 4)] { _ = groups.join(a, b) }
  expect groups.members(0) == [0, 1, 2] and groups.members(7) == [7]

  groups.dissolve(0)
  expect List.filled_by(5, it => groups.of(it)) == [0, 1, 2, 3, 3]
  _ = groups.join(2, 4)
  expect groups.members(0) == [0] and groups.members(3) == [3, 4, 2]
}
