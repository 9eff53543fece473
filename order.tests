import random

test "the tree and the list stay in proportion to the size, however long the edits go on" {
  var order = Order.new(600), rng = random.new(1)
  for _ in 0..2000 {
    order.reverse(rng.below(300), 300 + rng.below(300))
    id = Id(1 + rng.below(600))
    order.remove(id)
    order.insert(rng.below(600), id, is_flipped: false)
    expect order.tree.run_count() <= 100 and order.entries.size <= 700
  }
}

test "an entry can hold the largest number, facing either way" {
  flip: Flip = each(0, -1)
  entry = Entry { bits: max_size }.flipped(flip)
  expect entry.id() == max_size and entry.flip() == flip
}

test "a run that was remembered isn't used after an edit" {
  var order = Order.new(600)
  expect order.position_of(300) == 299 and order.at(299).id() == 300
  moved_to = match each(0..4) {
    0 => {
      order.reverse(100, 600)
      400
    }
    1 => {
      order.exchange(0, 200, 600)
      99
    }
    2 => {
      order.insert(0, 601, is_flipped: false)
      300
    }
    else => {
      order.remove(1)
      298
    }
  }

  expect order.at(moved_to).id() == 300 and order.position_of(300) == moved_to
}
