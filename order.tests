import random

test "the tree and the list stay in proportion to the size, however long the edits go on" {
  var order = Order.new(600), rng = random.new(1)
  for _ in 0..2000 {
    order.reverse(rng.below(300), 300 + rng.below(300))
    id = Id(rng.below(600))
    order.remove(id)
    order.insert(rng.below(600), id, flip: 0)
    expect order.tree.run_count() <= 100 and order.items.size == 600
  }
}

test "the largest number can be stored, facing either way" {
  flip: Flip = each(0, -1)
  id = Signed.new(max_size, 0).flipped(flip)
  expect id.number() == max_size and id.flip() == flip
}

test "a run that was remembered isn't used after an edit" {
  var order = Order.new(600)
  expect order.locate(299, _ => {}).number() == 299 and order.at(299).number() == 299
  moved_to = match each(0..4) {
    0 => {
      order.reverse(100, 600)
      400
    }
    1 => {
      order.exchange(0, 200, 600)
      99
    }
    2 => {
      order.insert(0, 600, flip: 0)
      300
    }
    else => {
      order.remove(0)
      298
    }
  }

  expect order.at(moved_to).number() == 299 and order.locate(299, _ => {}).number() == moved_to
}

test "items that are added one after another become one run" {
  var order = Order.new(10)
  start = each(0, 4, 10)
  for k in 0..100 { order.insert(start + k, Id(10 + k), flip: -i32(k % 2)) }
  for k in 0..100 {
    expect order.at(start + k) == Signed.new(i32(10 + k), -i32(k % 2))
  }

  expect order.tree.run_of(10).size() == 100
}

test "the list is one run again once it's been written out" {
  var order = Order.new(600)
  order.reverse(100, 500)
  order.catch_up()
  order.flatten()
  expect order.tree.run_at(0) == whole_list(600)
  expect order.items[100] == Signed.new(499, -1) and order.indexes[499] == Signed.new(100, -1)
}

test "once the edits stop, lookups stop walking through the tree" {
  var order = Order.new(600), rng = random.new(1)
  for _ in 0..8 { order.reverse(rng.below(300), 300 + rng.below(300)) }
  var ids = List<Signed>()
  order.each((_, id) => ids.push(id))
  expect order.tree.run_count() > 10

  is_by_position = each(true, false)
  for _ in 0..200 {
    position = rng.below(600)
    id = ids[position]
    if is_by_position {
      expect order.at(position) == id
    } else {
      expect order.locate(Id(id.number()), _ => {}) == Signed.new(i32(position), id.flip())
    }
  }

  expect order.walks == 0 and order.items == ids
}

test "no edit is left waiting once nearly all the items are gone" {
  var order = Order.new(6400)
  for id in reverse 100..6400 { order.remove(Id(id)) }
  match each(0..3) {
    0 => order.reverse(0, 100)
    1 => order.remove(0)
    else => order.insert(0, 100, flip: 0)
  }

  expect order.pending is :nothing
}

// Each of these edits leaves the list alone, so a change to it is the list being written out.
test "writing the list out moves a constant number of items for each call" {
  size = each(1000, 8000)
  lookups = each(0, 3)
  edits = 600
  var order = Order.new(size), rng = random.new(1), rewrites = 0
  for _ in 0..edits {
    before = copy order.items
    order.reverse(rng.below(size / 4), size - rng.below(size / 4))
    for _ in 0..lookups { _ = order.at(rng.below(size)) }
    rewrites += Int(order.items != before)
  }

  expect 0 < rewrites * size <= 64 * edits * (1 + lookups)
}

test "no lengths are kept while they're all 1, even if they're asked about" {
  var order = Order.new(600)
  order.reverse(100, 500)
  order.remove(7)
  order.insert(0, 7, flip: 0, length: 1)
  order.insert(9, 600, flip: 0)
  order.set_length(3, 1)
  expect order.offset_at(300) == 300 and order.position_at(300) == (300, 0)
  expect order.total_length() == 601 and order.length_of(3) == 1
  expect order.ruler is none
}

test "the first length can come while an edit is waiting and an item is parked" {
  var order = Order.new(600)
  order.remove(0)
  if each(true, false) { order.reverse(0, 599) } else { order.insert(0, 600, flip: 0) }
  expect order.pending is not :nothing
  order.set_length(300, 11)
  position = order.locate(300, _ => {}).number()
  expect order.offset_at(position) == position and order.offset_at(position + 1) == position + 11
  expect order.position_at(position + 10) == (position, 10)
  expect order.total_length() == order.size + 10
  expect order.ruler is some(ruler) and ruler.lengths.sum() == order.size + 10
}

test "offsets are the same once the list has been written out" {
  var order = Order.new(600)
  for id in 0..600 { order.set_length(Id(id), id % 3) }
  order.reverse(100, 500)
  offsets = List.filled_by(601, position => order.offset_at(position))
  order.catch_up()
  order.flatten()
  for position, offset in offsets { expect order.offset_at(position) == offset }
  expect offsets[100..104] == [99, 100, 100, 102] and offsets[600] == 600
}

test "items that are added one after another become one run, whatever their lengths" {
  var order = Order.new(0)
  for id in 0..1000 { order.insert(id, Id(id), flip: 0, length: id) }
  expect order.pending == :apply(:insert(0, 1000)) and order.offset_at(999) == 998 * 999 / 2
}
