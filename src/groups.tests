test "the smaller of two groups is absorbed, with all its members" {
  var groups = Groups()
  expect groups.join(5, 1) == (1, 5) and groups.join(1, 2) == (2, 5) and groups.join(3, 9) == (9, 3)
  expect groups.join(2, 5) is none
  expect groups.join(9, 1) == (3, 5)
  expect List.filled_by(11, it => groups.of(it)) == [0, 5, 5, 5, 4, 5, 6, 7, 8, 5, 10]
}
