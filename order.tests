import random

test "the tree and the list stay in proportion to the size, however long the edits go on" {
  var order = Order.new(600), rng = random.new(1)
  for _ in 0..2000 {
    order.reverse(rng.below(300), 300 + rng.below(300))
    id = Id(1 + rng.below(600))
    order.remove(id)
    order.insert(rng.below(600), id, is_flipped: false)
    expect order.tree.run_count() <= 100 and order.entries.size <= 700
  }
}

test "an entry can hold the largest number, facing either way" {
  flip: Flip = each(0, -1)
  entry = Entry { bits: max_size }.flipped(flip)
  expect entry.id() == max_size and entry.flip() == flip
}
