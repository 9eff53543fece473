test "a layout puts each index where the tree said that it was" (ranges: List<(u8, u8)>) {
  size = each(1, 16, 33, 255)
  var tree = Tree.new(size)
  for (a, b) in ranges {
    (start, end) = (Int(min(a, b)) % size, Int(max(a, b)) % size + 1)
    if start < end { tree.reverse(start, end) }
  }

  before = List.filled_by(size, index => Signed.new(i32(index), -i32(index % 3 == 0)))
  var expected_items = copy before, expected_indexes = copy before
  for index, signed in before {
    run = tree.run_of(index)
    expected_items[run.position_of(index)] = signed.flipped(run.flip)
    expected_indexes[index] = Signed.new(i32(run.position_of(index)), signed.flip() ^ run.flip)
  }

  var items = copy before, indexes = copy before
  move_items(tree, before, edit items)
  index_items(items, edit indexes)
  expect items == expected_items and indexes == expected_indexes
}
