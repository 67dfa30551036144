test "weights are rounded with halves up, and are at least 1" {
  sizes: List<Size> = [2, 6, 8, 15, 47, 48, 79, 80, 239, 240, 20_000]
  expect sizes.map(size => Method { is_weighted: true }.weight(size))
    == [40, 17, 13, 8, 3, 2, 2, 1, 1, 1, 1]
}
