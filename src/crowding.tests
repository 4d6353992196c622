test "the oldest goes, among those of the addresses that made the most" {
  (a, b, c) = (Address(1), Address(2), Address(3))
  expect first_to_go([(a, 1), (b, 3), (b, 2)]) == 2
  expect first_to_go([(c, 1), (a, 5), (a, 3), (b, 2), (b, 4)]) == 3
  expect first_to_go([(a, 3), (b, 1), (c, 2)]) == 1
}
